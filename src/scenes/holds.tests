// Protecting and locking destinations.
import json
import server/scenarios { wait }
import /src/holds { Mode }
import /src/main
import /src/sample_plant { by_source, holding }
import ./helpers/requests {
  add_destination, add_key, add_rule, created_id, held_ids, link, log_in, login_of, refusal_in,
  refusal_of_release, release, released, revoke, rule, send_pairs, send_salvo, send_take, with_key,
}
import ./helpers/sample_station { Station, TwoPanels, with_station }
import ./helpers/saved_rows { crosspoints, holds_saved, logged }

with main

// ## Placing a hold

test "only its holder disturbs a protected destination, and the hold stays" {
  with_station(station => {
    Station { program, camera, black, wall, transmitter, .. } = station
    TwoPanels { mcr, mcr_id, desk, .. } = station.add_two_panels()
    (older, _) = station.add_two_ties()
    expect send_take(mcr, holding(program, transmitter, :protect, "News")).int_at("changes.size")
      == 2

    refused = send_pairs(desk, [(black, wall), (camera, transmitter)])
    expect refusal_in(refused) == "409 held for take 1"
    expect refused.text_at("hold.panel") == "MCR" and refused.text_at("hold.reason") == "News"
    expect crosspoints() == [(older.arrives, transmitter), (program, older.leaves)]

    expect send_pairs(desk, [(program, transmitter)]).int_at("changes.size") == 0
    expect refusal_in(send_take(desk, holding(program, transmitter, each(Mode.all))))
      == "409 held for take 0"
    expect send_pairs(mcr, [(camera, transmitter)]).int_at("changes.size") == 1
    expect holds_saved() == ["{transmitter} {mcr_id} protect News"]
    expect desk.get("/routers/{station.master}/crosspoints").json_at("items.0.hold")
      == refused.json_at("hold")
  })
}

test "a lock stops even its holder, until it's changed by a take that disturbs nothing" {
  with_station(station => {
    Station { program, camera, black, transmitter, .. } = station
    TwoPanels { mcr, desk, .. } = station.add_two_panels()
    _ = station.add_two_ties()
    for _ in 0..2 {
      expect send_take(mcr, holding(program, transmitter, :lock)).status() == 200
    }

    refused = send_pairs(mcr, [(camera, transmitter)])
    expect refusal_in(refused) == "409 held for take 0"
    expect refusal_in(send_take(mcr, holding(camera, transmitter, :protect)))
      == "409 held for take 0"

    wait(1h)
    expect send_take(mcr, holding(program, transmitter, :protect)).int_at("changes.size") == 0
    expect send_pairs(desk, [(black, transmitter)]).text_at("hold.since")
      == refused.text_at("hold.since")
    expect send_pairs(mcr, [(camera, transmitter)]).status() == 200
    expect logged().size == 3 and station.history("action") == `"changed" "placed"`
  })
}

test "a hold is the panel's by any key, and a take that replaces it is judged by the old one" {
  with_station(station => {
    Station { chief, program, black, transmitter, .. } = station
    TwoPanels { mcr, mcr_id, .. } = station.add_two_panels()
    _ = station.add_two_ties()
    expect send_take(mcr, holding(program, transmitter, :protect, "News")).status() == 200
    spare = with_key("spare", add_key(chief, mcr_id))
    expect send_take(spare, holding(black, transmitter, :lock)).int_at("changes.size") == 1
    expect holds_saved() == ["{transmitter} {mcr_id} lock"]
  })
}

test "a held destination isn't moved to another tie-line, and a rule on its take comes first" {
  with_station(station => {
    Station { chief, program, black, transmitter, .. } = station
    TwoPanels { mcr, mcr_id, desk, desk_id } = station.add_two_panels()
    _ = station.add_two_ties()
    expect send_take(mcr, holding(program, transmitter, :protect)).status() == 200
    rules = "/panels/{desk_id}/rules"
    id = created_id(chief.post(rules, rule("Not by TL 1", `source.name = "TL 1"`)))
    expect refusal_in(send_pairs(desk, [(program, transmitter)])) == "409 held for take 0"

    not_on_air = rule("Not on air", `destination.name = "TX 1"`)
    expect chief.put("{rules}/{id}", not_on_air).status() == 200
    expect refusal_in(send_pairs(desk, [(black, transmitter)])) == "403 forbidden for take 0"

    // A rule stops a panel from placing a hold, but not from releasing one.
    _ = add_rule(chief, mcr_id, not_on_air)
    expect released(mcr, [transmitter]) == [transmitter]
    expect refusal_in(send_take(desk, holding(program, transmitter, :lock)))
      == "403 forbidden for take 0"
    expect holds_saved() == []
  })
}

test "a refused salvo places no hold, and a hold is reported before a lack of tie-lines" {
  with_station(station => {
    Station { chief, program, camera, black, wall, transmitter, .. } = station
    TwoPanels { mcr, desk, .. } = station.add_two_panels()
    (_, newer) = station.add_two_ties()
    expect chief.delete("/tie-lines/{newer.id}").status() == 204
    takes = [holding(program, transmitter, :lock), by_source(camera, wall)]
    expect refusal_in(send_salvo(mcr, takes)) == "409 no_free_tie_line for take 1"
    expect holds_saved() == [] and station.history("action") == ""

    expect send_take(mcr, holding(program, transmitter, :lock)).status() == 200
    expect refusal_in(send_pairs(desk, [(camera, wall), (each(camera, black), transmitter)]))
      == "409 held for take 1"
  })
}

test "a hold needs a known mode, and any reason has 1 to 100 characters" {
  with_station(station => {
    Station { black, transmitter, .. } = station
    TwoPanels { mcr, mcr_id, .. } = station.add_two_panels()
    longest = "📺".repeat(100)
    cases: List<(Text, Int)> = [
      (`{}`, 400),
      (`{"mode": "park"}`, 400),
      (`{"mode": "lock", "reason": ""}`, 400),
      (`{"mode": "lock", "reason": "\u0000"}`, 400),
      (json.object().put("mode", "lock").put("reason", "{longest}!").finish(), 400),
      (json.object().put("mode", "lock").put("reason", longest).finish(), 200),
    ]
    for (terms, status) in cases {
      expect crosspoints() == []
      body = "\{\"source_id\": {black}, \"destination_id\": {transmitter}, \"hold\": {terms}}"
      expect (terms, Int(mcr.post("/takes", body).status())) == (terms, status)
    }

    expect holds_saved() == ["{transmitter} {mcr_id} lock {longest}"]
  })
}

test "a hold outlasts its key and a restart, and no tie-line can leave by its destination" {
  with_station(station => {
    Station { chief, panel, panel_id, camera, black, wall, .. } = station
    expect send_take(panel, holding(black, wall, :lock)).status() == 200
    revoke(chief, panel_id, station.key)
    scenarios.kill()
    scenarios.start([])

    expect chief.get("/holds").text_at("items.0.mode") == "lock"
    refused = link(chief, wall, camera)
    expect refused.status() == 409 and refused.text_at("code") == "held"

    expect release(panel, [wall]).status() == 401
    expect released(with_key("new", add_key(chief, panel_id)), [wall]) == [wall]
    expect link(chief, wall, camera).status() == 201
  })
}

// ## Releasing

test "a panel releases only its own holds, and an engineer's release keeps their name" {
  with_station(station => {
    Station { chief, program, black, wall, transmitter, .. } = station
    TwoPanels { mcr, mcr_id, desk, desk_id } = station.add_two_panels()
    _ = station.add_two_ties()
    ann_id = chief.post("/engineers", login_of("ann")).text_at("id")
    ann = log_in("ann")
    expect send_take(mcr, holding(program, wall, :lock, "News")).status() == 200
    expect send_take(desk, holding(black, transmitter, :protect)).status() == 200
    routed = crosspoints()

    expect refusal_of_release(release(desk, [transmitter, wall])) == "403 not_holder for {wall}"
    for caller in [desk, ann] {
      expect refusal_of_release(release(caller, [transmitter, wall, black]))
        == "422 unknown_destination for {black}"
    }

    expect held_ids(desk.get("/holds")) == [wall, transmitter]
    expect released(ann, [transmitter, wall, wall]) == [wall, transmitter]
      and released(ann, [transmitter, wall, wall]) == []
    expect holds_saved() == [] and crosspoints() == routed and logged().size == 3

    expect chief.delete("/engineers/{ann_id}").status() == 204
    expect station.history("action") == `"released" "released" "placed" "placed"`
    expect station.history("engineer") == `"ann" "ann" null null`
    expect station.history("salvo_id", "limit=2") == "null null"
    expect station.history("panel_id", "limit=2") == "{desk_id} {mcr_id}"
    expect station.history("mode", "limit=2") == `"protect" "lock"`
    expect station.history("reason", "limit=2") == `null "News"`
    expect desk.get("/hold-log").status() == 401
  })
}

test "a release has 1 to 1,000 ids, and its refusal names the first that was sent" {
  with_station(station => {
    Station { black, wall, transmitter, .. } = station
    TwoPanels { mcr, desk, .. } = station.add_two_panels()
    (older, _) = station.add_two_ties()
    expect send_salvo(mcr, [holding(black, wall, :lock), holding(black, transmitter, :lock)])
        .status()
      == 200
    expect release(mcr, []).status() == 400
      and release(mcr, List.filled(1_001, wall)).status() == 400
    expect refusal_of_release(release(desk, [transmitter, wall]))
      == "403 not_holder for {transmitter}"
    expect refusal_of_release(release(mcr, [wall, 999, black])) == "422 unknown_destination for 999"

    expect released(mcr, List.filled(999, wall) + [older.leaves]) == [wall]
    expect held_ids(mcr.get("/holds")) == [transmitter]
      and station.history("engineer", "limit=1") == "null"
    expect send_take(desk, holding(black, wall, :protect)).status() == 200
  })
}

// ## Listing holds and their history

test "panels and engineers see the holds, in a list and on the crosspoints" {
  with_station(station => {
    Station { chief, studio, camera, master, black, wall, transmitter, .. } = station
    TwoPanels { mcr, mcr_id, desk, desk_id } = station.add_two_panels()
    _ = station.add_two_ties()
    booth = add_destination(chief, studio, "BOOTH", "monitor")
    expect send_salvo(mcr, [holding(camera, booth, :protect), holding(camera, wall, :lock)])
        .status()
      == 200
    expect send_pairs(desk, [(black, transmitter)]).status() == 200
    shown = desk.get("/routers/{master}/crosspoints")
    since = shown.text_at("items.0.hold.since")
    expect since.starts_with("2027-03-01T09:00") and shown.json_at("items.1.hold") == "null"

    expect send_take(desk, holding(black, transmitter, :protect)).status() == 200
    for caller in [chief, desk] {
      first = caller.get("/holds?limit=2")
      expect first.json_at("items.0") == shown.json_at("items.0.hold")
      expect first.json_at("items.0") == """
        \{"destination_id":{wall},"panel_id":{mcr_id},"panel":"MCR","mode":"lock","reason":null,"since":"{since}"}
        """
      expect held_ids(first) == [wall, transmitter]
      expect held_ids(caller.get("/holds?after={first.text_at("next")}")) == [booth]
      expect held_ids(caller.get("/holds?panel_id={mcr_id}")) == [wall, booth]
      expect held_ids(caller.get("/holds?router_id={master}")) == [wall, transmitter]
      expect held_ids(caller.get("/holds?router_id={studio}&panel_id={desk_id}")) == []
    }
  })
}

test "the history has each new mode or reason, and can be searched a page at a time" {
  with_station(station => {
    Station { chief, black, wall, transmitter, .. } = station
    TwoPanels { mcr, mcr_id, desk, desk_id } = station.add_two_panels()
    first = send_take(mcr, holding(black, wall, :lock, "News")).int_at("salvo_id")
    wait(1h)
    expect send_take(desk, holding(black, transmitter, :protect)).status() == 200
    expect send_take(mcr, holding(black, wall, :lock, "News")).status() == 200
    last = send_take(mcr, holding(black, wall, :lock, "Sport")).int_at("salvo_id")

    expect station.history("action") == `"changed" "placed" "placed"`
    expect station.history("destination_id") == "{wall} {transmitter} {wall}"
    expect station.history("panel_id") == "{mcr_id} {desk_id} {mcr_id}"
    expect station.history("mode") == `"lock" "protect" "lock"`
    expect station.history("reason") == `"Sport" null "News"`
    expect station.history("engineer") == "null null null"
    expect station.history("salvo_id", "destination_id={wall}") == "{last} {first}"
    expect station.history("destination_id", "panel_id={desk_id}") == "{transmitter}"

    newest = chief.get("/hold-log?limit=2")
    expect newest.text_at("items.0.made_at").starts_with("2027-03-01T10:00")
    expect station.history("made_at", "after={newest.text_at("next")}")
      == chief.get("/holds").json_at("items.0.since")
    expect logged() == [(black, wall), (black, transmitter)]
  })
}
