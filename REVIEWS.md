# Reviews

## 2027-01-07, at ef83146

I ran two copies of the built server on one database, and tried:
- about 21,000 random salvos, among releases and edits to rules, ports and tie-lines, against a model of my own that was written from README.md and NOTES.md. Every answer agreed;
- odd JSON, texts, numbers, conditions and log searches, and each kind of wrong caller;
- repeats, dropped connections, and a copy that's killed or stopped with 40 calls open;
- 1,920 waiting calls, a salvo over 3,000 routers, a router with 70,000 crosspoints, and ports with the most attributes.

I found no wrong route, no way round a rule or a hold, and no lost or extra entry. I found two bugs, and neither changes any data.

### Bugs

**1. Sixteen waiting calls hold up takes on other routers, and the revoking of keys.**
- *Input:* There are 16 studio routers with 63 destinations each, and a router Master with no tie-lines. Each source has a `note` of 100 a's. The panel Big has 50 rules, each of which is `source.note like "%aab%"` 35 times, joined by `or`. It sends copy 1 a salvo of 1,000 takes across all 16 studios, which takes 2.7 s. After 0.3 s, 16 other panels each send copy 2 one take, each in a different studio. After 0.3 s more, copy 2 gets a take on Master from another panel, and an engineer's revocation of an idle panel's key.
- *Right answer:* Both are answered at once. By rule 8 in NOTES.md, a call that's only waiting its turn doesn't hold up takes on routers that it doesn't name, or a revocation. They do take under 0.05 s if only 8 panels are waiting, or if everything is sent to copy 1.
- *What it did:* Both took 2.0 to 2.1 s, and were only answered when Big's salvo ended.
- *It doesn't need slow rules.* With no rules, and Big and the 16 panels sending continuously, every take on Master took 0.36 to 0.56 s. With the 16 on copy 1, it took 0.01 to 0.06 s.
- *It doesn't need two copies.* In place of the 16 takes, send Big's own copy 16 `PUT /ports/:id` at once, for ports of one studio. The take on Master and the revocation each took 2.1 s, against 0.03 s or less beside 8 edits.

**2. The largest salvo gets 500 if its ports' attributes are at their limits.** A real plant is unlikely to get there.
- *Input:* Two routers each have 1,000 sources and 1,000 destinations, and 1,000 tie-lines go from one to the other. Every port has 32 attributes, each with a name of 40 characters and a text of 100 `Ж`. A panel with no rules sends 1,000 takes across.
- *Right answer:* 200. It's within every limit in README.md and NOTES.md, whose only salvo that's too large is one that needs over 5 s of CPU time. It does get 200 with `A` for `Ж`, with only 750 of the takes on tie-lines, or as two salvos of 500.
- *What it did:* After 1 s, 500 "this needs more than a request's memory limit of 268435456 bytes: it may have been done, so check before you try again". Nothing changed, and a repeat got the same.

### For the owner to decide

I saw each of these. They look deliberate, but could hurt a user.
- **A refused call isn't remembered under its `Idempotency-Key`.** MON same as TX got 409 `nothing_routed`. Once TX was routed, a repeat under that key got 200 and switched MON. README.md says that a repeat "gets the first reply", with no exception for a refusal.
- **An `Idempotency-Key` belongs to one of a panel's keys, and not to the panel.** A take that was repeated under the panel's other key was applied again, and its `same_as` was looked up afresh. That could happen while a key is being replaced.
- **A waiting take goes to air even after its panel has hung up.** A call may wait for 10 minutes, so that could be long after the operator has given up on it.
- **A `same_as` can fail for lack of a tie-line, though the picture is already on that router.** If TX is on the last line from Studio, MON same as TX gets 409 `no_free_tie_line`. That follows from SPEC.md, but it's the button that the ticket wants for when something is wrong on air.
- **A `same_as` can't be a tie-line's own destination** (422 `tie_line_port`). That's the open question in NOTES.md.
- **A salvo that could be routed may be refused for its order.** With a UHD line and then an HD line, and a rule against UHD on HD, [HD, UHD] got 403 and [UHD, HD] got 200.
- **A removed engineer can still route, by any panel key that they made and kept.** README.md tells the admin to replace those, but nothing prompts it.
