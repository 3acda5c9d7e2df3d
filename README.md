# Panel route rules service

This HTTP service keeps the operators of a broadcast plant from making routes that they shouldn't, and logs the ones that they do make. Engineers give each control panel rules, such as "never put a program on a transmitter". A panel asks for some routes, and the service makes all of them or none.

- A **router** connects its inputs, called **sources**, to its outputs, called **destinations**. Both are **ports**.
- A **crosspoint** is the connection of one destination to one source of the same router.
- A **tie-line** is a cable from a destination of one router to a source of another. It carries one route at a time, in that direction.
- A **take** asks for a source to be shown at a destination. If they're on different routers, it needs a free tie-line between the two, and a crosspoint at each end of that.
- A **salvo** is a list of takes that happen together. If any of them is refused, nothing changes.
- A **hold** keeps a destination from being switched, as while it's on air.

The service doesn't drive the routers themselves. It saves their crosspoints in Postgres, and shows them at `GET /routers/:id/crosspoints`. Several copies of the server can share one database.

## Running it

`stet build` writes the server to tmp/main, and `stet release` writes a release to out/. The server needs Postgres 14 or later, and creates its tables at startup. Set `DATABASE_URL`, or run it on a development database:

    export ADMIN_NAME=chief ADMIN_PASSWORD='choose a long password'
    kit/bin/with-database tmp/main

That adds the first engineer, who is the admin, and listens on 127.0.0.1:8080 unless `HOST` and `PORT` say otherwise. Once it's deployed, `HOSTS` lists the names that it answers to.

On an empty database, run this in another shell. It links two routers, gives a panel a rule, tries to put a camera and then a program on the transmitter, and reads the log:

    post() { curl -s "127.0.0.1:8080$2" -H "Authorization: Bearer $1" --json "$3"; echo; }
    field() { python3 -c "import json, sys; print(json.load(sys.stdin)['$1'])"; }
    ME=$(curl -s 127.0.0.1:8080/login --json '{"name": "chief", "password": "choose a long password"}' | field token)

    post $ME /routers '{"name": "Studio"}'
    post $ME /routers '{"name": "Master"}'
    post $ME /routers/1/ports '{"kind": "source", "name": "PGM", "attributes": {"category": "program"}}'
    post $ME /routers/1/ports '{"kind": "source", "name": "CAM", "attributes": {"category": "camera"}}'
    post $ME /routers/1/ports '{"kind": "destination", "name": "TL 1", "attributes": {"level": "tie"}}'
    post $ME /routers/2/ports '{"kind": "source", "name": "TL 1", "attributes": {"category": "tie"}}'
    post $ME /routers/2/ports '{"kind": "destination", "name": "TX", "attributes": {"level": "transmitter"}}'
    post $ME /tie-lines '{"destination_id": 3, "source_id": 4}'
    post $ME /panels '{"name": "Studio 1"}'
    post $ME /panels/1/rules '{"name": "Not on air", "forbids": "source.category = \"program\" and destination.level = \"transmitter\""}'
    PANEL=$(post $ME /panels/1/keys '{"label": "desk", "password": "choose a long password"}' | field key)

    post $PANEL /takes '{"source_id": 2, "destination_id": 5}'
    post $PANEL /salvos '{"takes": [{"source_id": 1, "destination_id": 5}]}'
    curl -s 127.0.0.1:8080/log -H "Authorization: Bearer $ME"

The camera's take changes two crosspoints. The program's is refused:

    {"error":"take 0 is forbidden by the rule \"Not on air\"","code":"forbidden",
     "take":{"position":0,"source_id":1,"destination_id":5},
     "rule":{"id":1,"name":"Not on air"},"checked":{"source_id":1,"destination_id":5}}

## Routes

Send an engineer's session or a panel's key as a bearer token. A long list takes `limit` and `after`, which is the last page's `next`. A panel's rules and keys are listed whole, and take neither. Every list refuses a query name that it doesn't take, with 400 and that name as its `field`. A name that it does take counts as left out if its value is empty, as in `GET /log?panel_id=`.

| Who | Route | Body or query |
|-|-|-|
| Panel | `POST /takes` | `source_id` or `same_as`, `destination_id`, and optionally a `hold` |
| Panel | `POST /salvos` | `takes`, a list of those |
| Panel or engineer | `POST /releases` | `destination_ids` |
| Panel or engineer | `GET /holds`, in order of destination | Any of `panel_id`, `router_id` |
| Panel or engineer | `GET /routers`, `/routers/:id/ports`, `/routers/:id/crosspoints` | |
| Engineer | `GET /log`, newest first | Any of `salvo_id`, `panel_id`, `router_id`, `destination_id`, `since`, `before` |
| Engineer | `GET /hold-log`, newest first | Any of `destination_id`, `panel_id` |
| Engineer | `GET`, `POST /panels/:id/rules`; `PUT`, `DELETE /panels/:id/rules/:id` | `name`, `forbids` |
| Engineer | `GET`, `POST /panels` | `name` |
| Engineer | `GET`, `POST /panels/:id/keys`; `DELETE /panels/:id/keys/:id` | `label`, and the engineer's `password` |
| Engineer | `POST /routers` | `name` |
| Engineer | `POST /routers/:id/ports`; `PUT /ports/:id` | `kind` (only when adding), `name`, `attributes` |
| Engineer | `GET`, `POST /tie-lines`; `DELETE /tie-lines/:id` | The `destination_id` that it leaves by, and the `source_id` that it arrives at |
| Engineer | `POST /password`, `POST /logout` | `password`, `new_password` |
| Admin | `GET`, `POST /engineers`; `DELETE /engineers/:id` | `name`, `password` |
| Anyone | `POST /login`, `GET /healthz` | `name`, `password` |

An applied salvo gets 200, with its `salvo_id` and `changes`. A refusal names the `take`, counting from 0, and has a `code`:

| Status | Code |
|-|-|
| 403 | `forbidden` or `undecided`, with the `rule` and the two ports that were `checked` |
| 409 | `held`, with the `hold`, `nothing_routed` or `no_free_tie_line` |
| 422 | `unknown_source`, `unknown_destination`, `tie_line_port` or `repeated_destination` |

## Sending a call again

A panel that may retry should send an `Idempotency-Key` header, with a new one for each new call, even after it restarts. Within a day, a repeat of an accepted call gets the first reply and changes nothing, on any copy and by any of that panel's live keys, even if the first key has been revoked. A repeat has to have the same path, query and body, byte for byte, or it gets 409 `key_reused`. Each panel and each engineer has their own `Idempotency-Key`s, so others may use the same text. **A refused call isn't remembered, so its repeat is judged afresh, and may be applied.**

## Rules

A rule's `forbids` is a condition on `source.FIELD` and `destination.FIELD`. A field is `id`, `name`, `router` (its name), or one of the port's attributes, which are texts, whole numbers and booleans. Use `=`, `!=`, `<`, `<=`, `>`, `>=`, `in (…)`, `contains`, `starts_with` and `like`, joined by `and`, `or` and `not`. A `like` has to match the whole text, with `%` for any run of characters and `_` for one.

Only `contains`, `starts_with` and `like` ignore case. They do so in every alphabet, one letter for one (Unicode's simple case folding), so "régie" finds "RÉGIE" but "straße" doesn't find "STRASSE". Accents always count. In every comparison, an accented letter is the same whether it's typed as one code point or as a letter and a mark (NFC). Texts are kept and shown as they were typed.

A rule is undecided if its answer hangs on an attribute that the port lacks, or on values of different types. An `in` means the same as `=` on each of its values, joined by `or`.

A take that spans routers is checked three times: as its source against its destination, and as each of its two crosspoints. So give a tie-line's ports the attributes that the rules ask about.

## Which tie-line a take gets

A line suits a take if the panel's rules allow both of its crosspoints. Undecided doesn't count as allowed.

A destination keeps its line if that suits its new take. If not, it gives the line up, and any take in the salvo may have it. Then each other take that spans routers, in the salvo's order, gets the oldest spare line that suits it. **No other arrangement is tried, so a salvo that's refused may pass in another order.** Put the takes that fewer lines suit first. A line that's kept stays kept in any order, even if it's the only one that suits another take.

If there are too few lines whatever the rules say of them, the salvo gets 409. Otherwise the first take that no spare line suits gets 403, with the rule and the ports that refuse the oldest line that's still spare.

## The same picture as another destination

Any take may have `same_as`, a destination's id, in place of `source_id`. One with both, or neither, gets 400. This gives destination 6 the source that 5 shows, which is its `origin_id` in the list of crosspoints:

    {"same_as": 5, "destination_id": 6}

The source is looked up once, when the salvo gets its turn and before any of its takes are made. So a salvo can swap two destinations, and 6 doesn't follow later changes to 5. From there on it's a take of that source, under the same rules, holds and tie-lines, and the log has that source as its `take_source_id`. Destination 5 is only looked at, so it may be held, and its hold isn't passed on.

A `same_as` that isn't a destination gets 422 `unknown_destination`, and one that a tie-line leaves by gets 422 `tie_line_port`. One that has nothing routed to it gets 409 `nothing_routed`, after any bad port and before any rule. A refusal's `take` has the `same_as` if one was sent, and then its `source_id` is the source that was found, or null.

## Holds

A take may have `"hold": {"mode": "protect", "reason": "News"}`. The mode is `protect` or `lock`, and the reason is optional. The take is checked as ever, so to hold what's already there, take that source again. The hold belongs to the panel, and lasts until it's released, through restarts, revoked keys and edited rules.

A take *disturbs* a destination if it would change the source that it shows, or make it give up its tie-line. Even a take of the same source does that, if the panel's rules don't allow the line that it's on.

| A take that | From the holder | From another panel |
|-|-|-|
| Disturbs it | Is allowed under `protect`, and the hold stays. It's refused under `lock` | Is refused |
| Doesn't disturb it | Is allowed | Is allowed, unless it has a `hold` |

The holder's take with a new `hold` replaces the mode and the reason, and is judged by the hold as it was. So to switch a locked destination, first take its present source with `protect`. Adding a tie-line that leaves by a held destination also gets 409 `held`.

A hold is shown as `destination_id`, `panel_id`, `panel` (its name), `mode`, `reason` and `since`, which a new mode or reason doesn't move. Each crosspoint in a router's list has its `hold`, or null.

`POST /releases` frees all of its destinations or none, and changes no crosspoint. A panel may release its own holds, whatever its rules say. An engineer may release any, and doesn't wait for a backlog. The reply is 200 with `released`, the ids that were freed, in ascending order. Ids that are repeated or aren't held do no harm. A refusal is 422 `unknown_destination`, or else 403 `not_holder`, with the first such `destination_id`.

`Idempotency-Key` works for a release as for a salvo. A repeat of either gets the first reply, which says what happened then, so ask `GET /holds` what's held now.

Each entry in `GET /hold-log` has an `id`, an `action` (`placed`, `changed` or `released`), `made_at`, and the hold's `destination_id`, `panel_id`, `mode` and `reason`. Its `salvo_id` is null for a release. Its `engineer` is the name of the one who released the hold, even after they're removed, and is otherwise null. A hold that's repeated unchanged adds no entry.

## Limits

### Sizes

- A salvo has 1 to 1,000 takes, and a release has 1 to 1,000 ids. A page of a list has up to 500 items.
- A panel has at most 100 rules, of up to 1,000 characters each. A port has at most 32 attributes.
- The name of a router, a port, a panel or a rule has 1 to 100 characters, and so does a hold's reason. An attribute's text has at most 100.

### Work that's too large

- A salvo that needs over 5 s of CPU time gets 500 and changes nothing. Hundreds of takes under 100 rules can get there if the rules are slow, as `like` can be. They can also get there without `like`, under many rules and many tie-lines that don't suit.
- A salvo whose planning takes over 10 s, because the machine is busy, gets 503.
- A salvo of 1,000 takes over 1,000 tie-lines gets 500, for memory, if every port has 32 attributes of 100 emoji.
- Editing a tie-line may get 500 on routers with about 16,000 destinations and 4,000 lines each way.

### Waiting

- A panel may have 64 calls to `/takes`, `/salvos` and `/releases` open at once on each copy of the server, by all of its keys together, and they're served in turn. An extra one gets 429 `too_many_calls`. That changes nothing, and can be sent again with the same `Idempotency-Key`.
- A call may wait up to 10 minutes for its turn, and then has up to 30 s, or else it gets 503. That goes for an engineer's edit or revocation too.
- **A waiting take is applied even if its panel has hung up.**
- A call that's slow or waiting holds up neither another panel's takes on routers that it doesn't name, nor the revoking of another panel's key. That's so however many calls and edits are waiting, and **for up to four slow salvos at once on each copy.** Each of those uses one of the copy's 16 database connections, and waiting calls may use half of them. For each further slow salvo, add two to `SQL_POOL`.
- There's one exception. If an engineer is removed, logs out or changes their password while an edit of theirs is waiting, each further write that they send may use a connection until that edit ends. Only their edits to ports, rules and tie-lines are limited, to two connections.

### What the service doesn't prevent

- **A tie-line may leave by a destination that's on air, and any panel's take can then switch that.** A hold on the destination prevents it.
- A new `ADMIN_PASSWORD` doesn't replace the old one, and no admin can remove another.
- **After removing an engineer, the admin should replace the panel keys that they made.** Those stay live, so that no panel goes dead on air, but whoever kept a copy can still route with one. `GET /panels/:id/keys` shows each key's `creator`, which is that engineer's id. Add a new key, put it in the panel, and then revoke the old one.

## Upgrading

**When upgrading from a build that has no holds, stop all of its copies before any panel places one.** One that's still running would ignore holds. It can't start again once the new build has run.

**When upgrading from a build in which an `Idempotency-Key` belonged to one of a panel's keys, a panel's call from before the upgrade isn't recognised, so its repeat is applied again,** even by the same key. Nor does an old copy recognise a new one's calls. So let the panels finish their retries, and stop all of the old copies before you start a new one.

## What's proved and what's tested

**This is proved of a salvo's plan** (src/wiring.stet and src/planning.stet), for any plant, holds, rules and takes:
- Each take's destination gets the source that was asked for, or that was found for its `same_as`. Every other destination shows what it did before, unless it feeds a tie-line.
- No tie-line has two routes, and a take only spans routers by a tie-line. A destination stays on a line that suits its new take.
- The panel's rules allow every take from end to end, both crosspoints of each tie-line that it uses, and every crosspoint that changes.
- No panel takes over another's hold, and a held route only changes by its holder's own take under `protect`. That assumes that no tie-line leaves by the held destination, which is only tested.
- The plan lists each crosspoint that differs exactly once, and no other.
- The planner refuses a salvo only for a bad port, a `same_as` that found no source, a rule on a take's own ports, a hold, too few spare tie-lines, or a take whose suitable lines could all have gone to other routes. The refusal is true of the take that it names, and is the first in NOTES.md's order. For a rule on a tie-line's crosspoints, it's only tested that the take is the earliest.

**This is proved of the code around the plan:**
- A salvo admits its panel and asks for that panel's lock before it loads the rules. It asks for its routers' locks before it loads the plant or settles any `same_as`. The planner gets all of the rules, tie-lines, crosspoints and holds that were loaded. Adding or removing a tie-line asks for a router's lock too.
- The loaded routers are switched by just the plan's changes, and the log is handed one entry for each. The panel's receipt has those changes, and a salvo that was applied never gets one of the refusals above.
- Only an accepted salvo uses the write access to the log, or places holds. Holds are only released once the caller is admitted.
- The functions that decide about holds give one entry in the history for each hold that's placed, changed or released, and refuse a release just when a panel names another's hold. It's only tested that they get the right caller and holds, and that their answers are acted on.

The proofs are about calls that finish, so they don't rule out a panic, which gives a 500 and saves nothing. They take a condition's answer as given, and they can't see which rows a statement reads or writes.

**This is checked on every call.** A router isn't saved with a shared tie-line. A plan isn't applied unless it was made with every line into its routers, and from just the crosspoints that they have. The database refuses a change to a crosspoint or a hold without a matching new entry, an entry that doesn't match or is repeated, and any edit or removal of an entry.

**The rest is only tested,** including:
- What a rule's condition means, which is compared with a plain model.
- That a take gets the oldest spare tie-line that suits it, and that a `same_as` finds the right source.
- That the right rows are loaded and saved, and the replies reach the panel. The whole server is compared with a model (src/model.tests) while engineers edit the plant and the rules.
- That a salvo or a release is saved whole or not at all through crashes, and is applied once under an `Idempotency-Key`.
- That the locks work, so that no edit, revocation or other copy of the server overtakes a salvo.
- Who waits for whom, and that slow or waiting calls hold up nobody else.
- When a tie-line may be added or removed, which query names each list takes, and who may call each route.

## Running the checks

`stet prove --thorough` proves the claims. `stet test --thorough --scripts` runs the tests, and then the scripts in test/, which try the largest calls and races between two copies of the built server.

slow/at_once.py and slow/backlog.py time calls beside slow salvos and backlogs. They need a quiet machine, so run each by hand, after `stet build`:

    DATA=$(mktemp -d) PROGRAM=$PWD/tmp/main PORT=8090 kit/bin/with-database slow/backlog.py
