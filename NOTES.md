# Notes

## Rules that must always hold
1. A salvo changes all of its crosspoints and holds or none, and a release frees all of its holds or none.
2. The log holds exactly one entry for each crosspoint that a salvo changed, and no entry is ever edited or removed.
3. A tie-line is never used by two routes at once.
4. A panel never makes a route that one of its rules forbids, or that one of them can't be decided for, whichever tie-line it's given. The refusal names the take and the rule.
5. After a salvo, each destination that it names carries the source that was asked for, and every other carries what it did before, unless it feeds a tie-line.
6. Only a panel with a live key routes, and only an engineer reads the log or the holds' history, or edits the rules.
7. Once an engineer is told that a rule is saved or a key is revoked, no salvo goes to air under the old ones, even one that was already waiting.
8. A call that's slow or waiting holds up neither another panel's takes on routers that it doesn't name, nor the revoking of another panel's key. One that's only waiting doesn't hold up the revoking of its own. README.md says for how many slow salvos at once.
9. A take is never refused over one tie-line while another that suits it is still spare, unless a hold keeps its destination where it is.
10. Once a panel is told that it holds a destination, no crosspoint of that route changes until it's released, except by the holder's own take under `protect`. That goes for salvos that were already waiting, on any copy of the server.
11. Each placing, change and release of a hold has exactly one entry in the history, and no entry is ever edited or removed. A refused call leaves none.
12. A destination has at most one hold. Only its panel changes it, and only its panel or an engineer releases it.
13. Once a take with `same_as` is accepted, its destination shows the picture that the other had just before that salvo, on any copy of the server.
14. Within a day, a panel's call under one `Idempotency-Key` is applied at most once, whichever of its keys sends it.
15. A list is never given for a search that was partly ignored.

## Other rules
- A rule sees through a tie-line. A take that spans routers is checked as its two crosspoints, and also as its source against its destination.
- The service doesn't drive the routers. Applying a crosspoint means saving it here, where `GET /routers/:id/crosspoints` shows it.
- A tie-line carries one way, and a route uses only one. Routers with no line between them can't be reached through a third.
- Two destinations never share a tie-line, even for the same source.
- A tie-line is free once its destination is switched to something else, or to another line. There's no take that clears a destination, so give each router a black source. The line's far crosspoint stays as it was.
- A salvo's takes happen together, so a line that one gives up is free for any other. It can't name a destination twice, and no take may name a tie-line's own ports.
- A `same_as` finds the source that its destination shows, at the far end of its tie-line if it's on one. The take is then judged and routed as a take of that source, so it may need a tie-line of its own from that source's router.
- A `source_id` or a `same_as` that's null counts as left out.
- A take that changes nothing is still checked against the rules, and adds nothing to the log. Nor does a refusal.
- If a salvo has several faults, one is reported: a bad port first, then a `same_as` with nothing routed to it, then a rule on a take's own two ports, then a hold, then a lack of tie-lines, then a rule on a tie-line's crosspoints. Within those it's the earliest take and the oldest rule.
- A panel with no rules may route anything. A change to a rule or a port doesn't undo routes that are already made.
- A repeat has to have the same path, query and body, byte for byte, and waits its turn like any other call. An engineer's `Idempotency-Key` belongs to that engineer.
- Salvos and panels' releases take turns if they're from one panel or name ports of one router. One that names several routers may keep its turn at some while it waits for the rest.
- A `same_as` names its destination's router. The router of the source that it finds only counts as named once the salvo has its turn at the others, and the salvo then goes ahead of the calls that are waiting there.
- An edit to a panel's rules, or to a router's ports or tie-lines, waits for the salvo that's under way (one on each copy of the server), and goes ahead of those that are waiting. So once the engineer has an answer, no salvo is applied by the old ones.
- Only eight calls on each copy (half of `SQL_POOL`) keep their place at the database at once. Any more still go ahead as soon as their own routers are free, but another copy's waiting salvos may pass them until they have a place.
- An edit or a revocation that has to wait has the same time limits as a salvo.
- An edit to a tie-line names both of its routers, so takes on either may wait behind it.
- An engineer's release also waits only for the salvo that's under way, so it doesn't free a hold that a waiting salvo goes on to place.
- Revoking a key waits in the same way, and that key's waiting calls then get 401.
- Logging out, changing a password and removing an engineer take turns, and may wait for that engineer's waiting edits.
- A tie-line can't be removed while it's in use, or added while a destination is switched to its source, or while its own destination is using another tie-line. If none of those stops it, a hold on its destination does.
- A new `hold` replaces both the mode and the reason, so one without a reason clears the old one. The holder's take without a `hold` leaves it as it is.
- Changing a hold needs a take that the panel's rules allow. Releasing one doesn't.
- A release that's refused names the first bad id in the order that they were sent. A tie-line's own destination counts as a destination that isn't held.
- A `released` entry has the hold as it last was, with its holder's `panel_id`, whoever released it. A salvo's entries are made in the order of its takes, and a release's in order of destination.
- Routers, ports and panels can't be removed, since the log refers to them. To retire a panel, revoke its keys.
- The log shows ports by the names that they have now. Searching it by a destination also finds the changes at the far end of that destination's tie-line.
- All engineers may edit everything, and every panel may read the routers, ports, crosspoints and holds. The admin can't be removed.
- A panel has at most 100 rules, of 1,000 characters each. A port has at most 32 attributes. Names and attributes' texts have at most 100 characters.
- A salvo that needs over 5 s of CPU time gets 500 and changes nothing. Hundreds of takes under 100 rules can get there, if the rules are slow or few tie-lines suit each take. One whose planning takes over 10 s, because the machine is busy, gets 503.
