# Reviews

## 2027-01-07, at ef83146

I ran two copies of the built server on one database, and tried:
- about 21,000 random salvos, among releases and edits to rules, ports and tie-lines, against a model of my own that was written from README.md and NOTES.md. Every answer agreed;
- odd JSON, texts, numbers, conditions and log searches, and each kind of wrong caller;
- repeats, dropped connections, and a copy that's killed or stopped with 40 calls open;
- 1,920 waiting calls, a salvo over 3,000 routers, a router with 70,000 crosspoints, and ports with the most attributes.

I found no wrong route, no way round a rule or a hold, and no lost or extra entry. I found two bugs, and neither changes any data.

### Bugs

**1. Sixteen waiting calls hold up takes on other routers, and the revoking of keys.**
- *Input:* There are 16 studio routers with 63 destinations each, and a router Master with no tie-lines. Each source has a `note` of 100 a's. The panel Big has 50 rules, each of which is `source.note like "%aab%"` 35 times, joined by `or`. It sends copy 1 a salvo of 1,000 takes across all 16 studios, which takes 2.7 s. After 0.3 s, 16 other panels each send copy 2 one take, each in a different studio. After 0.3 s more, copy 2 gets a take on Master from another panel, and an engineer's revocation of an idle panel's key.
- *Right answer:* Both are answered at once. By rule 8 in NOTES.md, a call that's only waiting its turn doesn't hold up takes on routers that it doesn't name, or a revocation. They do take under 0.05 s if only 8 panels are waiting, or if everything is sent to copy 1.
- *What it did:* Both took 2.0 to 2.1 s, and were only answered when Big's salvo ended.
- *It doesn't need slow rules.* With no rules, and Big and the 16 panels sending continuously, every take on Master took 0.36 to 0.56 s. With the 16 on copy 1, it took 0.01 to 0.06 s.
- *It doesn't need two copies.* In place of the 16 takes, send Big's own copy 16 `PUT /ports/:id` at once, for ports of one studio. The take on Master and the revocation each took 2.1 s, against 0.03 s or less beside 8 edits.

**2. The largest salvo gets 500 if its ports' attributes are at their limits.** A real plant is unlikely to get there.
- *Input:* Two routers each have 1,000 sources and 1,000 destinations, and 1,000 tie-lines go from one to the other. Every port has 32 attributes, each with a name of 40 characters and a text of 100 `Ж`. A panel with no rules sends 1,000 takes across.
- *Right answer:* 200. It's within every limit in README.md and NOTES.md, whose only salvo that's too large is one that needs over 5 s of CPU time. It does get 200 with `A` for `Ж`, with only 750 of the takes on tie-lines, or as two salvos of 500.
- *What it did:* After 1 s, 500 "this needs more than a request's memory limit of 268435456 bytes: it may have been done, so check before you try again". Nothing changed, and a repeat got the same.

### For the owner to decide

I saw each of these. They look deliberate, but could hurt a user.
- **A refused call isn't remembered under its `Idempotency-Key`.** MON same as TX got 409 `nothing_routed`. Once TX was routed, a repeat under that key got 200 and switched MON. README.md says that a repeat "gets the first reply", with no exception for a refusal.
- **An `Idempotency-Key` belongs to one of a panel's keys, and not to the panel.** A take that was repeated under the panel's other key was applied again, and its `same_as` was looked up afresh. That could happen while a key is being replaced.
- **A waiting take goes to air even after its panel has hung up.** A call may wait for 10 minutes, so that could be long after the operator has given up on it.
- **A `same_as` can fail for lack of a tie-line, though the picture is already on that router.** If TX is on the last line from Studio, MON same as TX gets 409 `no_free_tie_line`. That follows from SPEC.md, but it's the button that the ticket wants for when something is wrong on air.
- **A `same_as` can't be a tie-line's own destination** (422 `tie_line_port`). That's the open question in NOTES.md.
- **A salvo that could be routed may be refused for its order.** With a UHD line and then an HD line, and a rule against UHD on HD, [HD, UHD] got 403 and [UHD, HD] got 200.
- **A removed engineer can still route, by any panel key that they made and kept.** README.md tells the admin to replace those, but nothing prompts it.

## 2027-01-07, at d4839bb

This looked where the review above didn't, and the code is the same. On four cores, I tried:
- ten panels that retried salvos, holds and releases on two copies, while about 1,000 database connections were cut (389 just after a commit), the database was out of reach for 8 s, and a copy was frozen twice. The log, the history's releases and the crosspoints agreed with the replies to all 3,009 salvos that were applied;
- a backlog of over 10 minutes, the order of waiting calls, and each kind of edit against one key's backlog on two copies;
- up to 13 slow salvos at once, and connections that are kept open;
- a log of 5 million entries, whose slowest search took 2 s, and routers with up to 16,384 destinations. I loaded those by SQL;
- about 140 conditions, with keywords as attributes' names, deep nesting, huge numbers and hard `like` patterns;
- engineers' accounts across two copies, and repeats of their edits.

I found no wrong route, no way round a rule or a hold, and no lost or extra entry. I found three bugs, and none changes any data.

### Bugs

**1. One slow salvo can hold up another panel's take on an unrelated router, until the salvo ends.** Unlike bug 1 above, it needs only one copy, and no waiting calls.
- *Input:* The panel Big has 100 rules, each of which is `source.note like "%aab%"` 35 times, joined by `or`. It sends 1,000 takes on one router, of a source whose `note` is 100 a's, which takes 3 s. Eight other panels have no rules, and a router each with no tie-lines. Each keeps a connection open, and sends a take at the moment that Big sends its salvo, and every 0.2 s after that.
- *Right answer:* Those takes are answered in about 0.01 s, as usual. By NOTES.md, salvos only take turns if they share a panel or a router. The ticket in e8f0b59 calls 0.4 s on an unrelated router a fault: "An operator can't cut on a cue like that."
- *What it did:* In 16 of 24 tries, at least one of the eight waited 2.4 to 3.0 s. Beside four such salvos, from four panels on four routers, all eight waited 2.7 to 3.1 s.
- *It's rarer at random times.* With each of the eight sending about ten takes a second on new connections, 2 of 7,773 takes were held up, in the course of 30 salvos.
- *It doesn't need `like`.* Beside the reversed salvo that's described under "For the owner to decide", with 50 clients and only the first half of each rule, 3 of 5,087 takes waited 0.9 to 1.1 s.

**2. The error for a blank rule advises a rule that stops the panel altogether.**
- *Input:* `POST /panels/1/rules` with `{"name": "Anything goes", "forbids": ""}`.
- *Right answer:* 400, with no advice or with true advice. In `forbids`, it's `false` that lets everything through.
- *What it did:* 400 "forbids: the filter is blank. To let every row through, write true". Doing so gets 201, and the panel's next take got 403 `forbidden`, as every take would.

**3. On a very large router, tie-lines can't be added or removed.** A real plant is unlikely to get there.
- *Input:* Two routers each have 16,384 sources and destinations, with about 4,096 tie-lines each way, and the rest of the destinations are all routed. An engineer adds a line between two free ports, or removes an idle one.
- *Right answer:* 201 or 204. No limit on a router's size or its lines is stated, and salvos on those routers get 200. Both calls work with 2,048 lines each way.
- *What it did:* 500 "this needs more CPU time than a request's limit of 250 ms", on a repeat too. Nothing changed.

### For the owner to decide

I saw each of these. They look deliberate, but could hurt a user.
- **A salvo's 5 s limit is nearer than NOTES.md says.** It says that it takes about 1,000 takes under slow `like` patterns, but 500 takes with no `like` got 500. There were 100 clients, each with ten sources, ten destinations and ten tie-lines, marked by a `client` attribute. Each had the rule `source.client = "client 1" and destination.client != "client 1" or destination.client = "client 1" and source.client != "client 1"`, with its own number. All 1,000 takes across got 200 in 0.9 s in the order that the lines were added. In reverse they got 500, and so did the first half of those.
- **One wrong id in a new tie-line puts the transmitter at any panel's disposal.** With PGM on TX and no hold, a line that leaves by TX got 201. A take of CAM to a monitor on the other router then switched TX to CAM, and PGM to TX got 422 `tie_line_port`.
- **A search ignores a name that it doesn't know.** `GET /log?source_id=1` got 200 with every source's entries, and `GET /hold-log` takes a `router_id` in the same way. After an incident, that could pass for the answer.
- **A rule that can never be decided is saved without a warning.** `source.kind = "source"` and `source.d = 2026-01-01` both got 201, and the next take got 403 `undecided`. No attribute is ever a date, and `kind` isn't a field, though a port shows one.
- **An admin who leaves can't be shut out.** A restart with a new `ADMIN_PASSWORD` leaves the old one working. A new `ADMIN_NAME` adds a second admin, who gets 403 on removing the first.
- **Two routers, or two ports of one router, can have names that look the same.** "Régie" was accepted twice, with its accent typed each way, though no rule can tell those names apart. A router can't be renamed or removed to put that right.
