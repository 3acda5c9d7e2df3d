# Notes

## Rules that must always hold
1. A salvo changes all of its crosspoints and holds or none, and a release frees all of its holds or none.
2. The log has exactly one entry for each crosspoint that a salvo changed, and the holds' history has exactly one for each placing, change and release. A refused call leaves none, and no entry is ever edited or removed.
3. A tie-line is never used by two routes at once, even for the same source.
4. A panel never makes a route that one of its rules forbids, or that one of them can't be decided for, whichever tie-line it's given. The refusal names the take and the rule.
5. After a salvo, each destination that it names shows the source that was asked for, and every other shows what it did before, unless it feeds a tie-line. For a `same_as`, that's the picture that the other destination had just before the salvo, on any copy of the server.
6. A take is never refused over one tie-line while another that suits it is still spare, unless a hold keeps its destination where it is.
7. Only a panel with a live key routes, and only an engineer reads the log or the holds' history, or edits the rules.
8. Once an engineer is told that a key is revoked, or that an edit to a rule, a port or a tie-line is saved, no salvo goes to air under the old ones, even one that was already waiting.
9. Once a panel is told that it holds a destination, no crosspoint of that route changes until it's released, except by the holder's own take under `protect`. That goes for salvos that were already waiting, on any copy of the server.
10. A destination has at most one hold. Only its panel changes it, and only its panel or an engineer releases it.
11. A call that's slow or waiting holds up neither another panel's takes on routers that it doesn't name, nor the revoking of another panel's key. One that's only waiting doesn't hold up the revoking of its own. README.md gives the limits of this.
12. Within a day, a panel's call under one `Idempotency-Key` is applied at most once, whichever of its keys sends it.
13. A list is never given for a search that was partly ignored.

## Other rules

### Salvos and rules
- If a salvo has several faults, one is reported: a bad port first, then a `same_as` with nothing routed to it, then a rule on a take's own two ports, then a hold, then a lack of tie-lines, then a rule on a tie-line's crosspoints. Within those it's the earliest take and the oldest rule.
- A salvo can't name a destination twice, and no take may name a tie-line's own ports.
- A `source_id`, a `same_as` or a `hold` that's null counts as left out.
- A take that changes nothing is still checked against the rules.
- A panel with no rules may route anything. A change to a rule or a port doesn't undo routes that are already made.

### Tie-lines
- A route uses at most one tie-line, so routers with no line between them can't be reached through a third.
- A tie-line is free once its destination is switched to something else, or to another line. There's no take that clears a destination, so give each router a black source. The line's far crosspoint stays as it was.
- A `same_as` finds the source at the far end of any tie-line, so its take may need a line of its own from that source's router.
- A tie-line can't be removed while it's in use, or added while a destination is switched to its source, or while its own destination is using another tie-line. A hold on its destination is reported after those.

### Holds
- A new `hold` without a reason clears the old reason. The holder's take without a `hold` leaves it as it is.
- A release that's refused names the first bad id in the order that they were sent. A tie-line's own destination counts as a destination that isn't held.
- A `released` entry has the hold as it last was, with its holder's `panel_id`, whoever released it. A salvo's entries are made in the order of its takes, and a release's in order of destination.

### Who waits for whom
- Panels' calls take turns, and engineers' calls go ahead of them:
  - Salvos, panels' releases and their repeats take turns if they're from one panel or name ports of one router. One that names several routers may keep its turn at some while it waits for the rest. A `same_as` names its destination's router. The router of the source that it finds only counts once the salvo has its other turns, and the salvo then goes ahead of the calls that are waiting there.
  - An engineer's edit, release or revocation waits only for the salvo that's under way, which is one on each copy of the server. So a revoked key's waiting calls get 401, and a release doesn't free a hold that a waiting salvo goes on to place. An edit to a tie-line names both of its routers, so takes on either may wait behind it.
  - Only eight waiting calls on each copy (half of `SQL_POOL`) keep their place against another copy's salvos. The rest still go as soon as their own routers are free.
  - Logging out, changing a password and removing an engineer take turns, and may wait for that engineer's waiting edits.

### The plant and the log
- All engineers may edit everything. An admin can't be removed, even by themselves.
- Routers, ports and panels can't be removed, since the log refers to them. To retire a panel, revoke its keys.
- The log shows ports by the names that they have now. Searching it by a destination also finds the changes at the far end of that destination's tie-line. `since` includes its moment, and `before` doesn't.
