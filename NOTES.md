# Notes

## Open questions
- **Should a rule see through a tie-line?** The spec checks each expanded crosspoint. But a program source on one router and a transmitter on another never meet in one crosspoint, so that alone would let a tie-line defeat the spec's own example. We chose the safer reading: a take that spans routers is checked as its two crosspoints, and also as its source against its destination.

## Rules that must always hold
1. A salvo changes all of its crosspoints or none.
2. The log holds exactly one entry for each crosspoint that a salvo changed, and no entry is ever edited or removed.
3. A tie-line is never used by two routes at once.
4. A panel never makes a route that one of its rules forbids, or that one of them can't be decided for. The refusal names the take and the rule.
5. After a salvo, each destination that it names carries the source that was asked for, and every other carries what it did before.
6. Only a panel with a live key routes, and only an engineer reads the log or edits the rules.
