// Calls that are sent again under an Idempotency-Key.
import random
import tasks
import server/scenarios { Reply, TestClient, wait }
import server/test_db
import /src/main { with_server }
import /src/sample_plant { by_source, holding, same_as }
import ./helpers/requests {
  add_destination, add_key, add_panel, add_router, add_rule, add_source, created_id, held_ids,
  log_in, refusal_in, release, released, revoke, rule, send_pairs, send_salvo, send_take, under,
  with_key,
}
import ./helpers/sample_station { Station, TwoPanels, with_station }
import ./helpers/saved_rows { crosspoints, holds_saved, logged, saved_pairs }

with main

// ## What a repeat gets

test "a salvo that's sent again under its key isn't applied again" {
  with_station(station => {
    Station { panel, program, camera, monitor, .. } = station
    retrying = under(panel, "first")
    first = send_pairs(retrying, [(program, monitor)])
    _ = send_pairs(panel, [(camera, monitor)])
    expect send_pairs(retrying, [(program, monitor)]).body == first.body
    expect logged() == [(program, monitor), (camera, monitor)]
  })
}

test "a same_as that's sent again under its key isn't looked up again" {
  with_station(station => {
    Station { program, camera, monitor, spare_transmitter, .. } = station
    TwoPanels { mcr, desk, .. } = station.add_two_panels()
    retrying = under(desk, "k")
    expect send_pairs(mcr, [(program, spare_transmitter)]).status() == 200
    first = send_take(retrying, same_as(spare_transmitter, monitor))
    expect first.status() == 200 and send_pairs(mcr, [(camera, spare_transmitter)]).status() == 200
    expect send_take(retrying, same_as(spare_transmitter, monitor)).body == first.body
    expect crosspoints() == [(program, monitor), (camera, spare_transmitter)]
  })
}

test "a salvo or a release that's sent again under its key doesn't undo what came after it" {
  with_station(station => {
    Station { chief, black, transmitter, .. } = station
    TwoPanels { mcr, .. } = station.add_two_panels()
    (locking, lock) = (under(mcr, "lock"), holding(black, transmitter, :lock))
    freeing = under(each(mcr, chief), "free")
    first = send_take(locking, lock)
    expect released(freeing, [transmitter]) == [transmitter]
    expect send_take(locking, lock).body == first.body and holds_saved() == []

    expect send_take(mcr, lock).status() == 200
    expect released(freeing, [transmitter]) == [transmitter] and holds_saved().size == 1
    expect station.history("action") == `"placed" "released" "placed"`
  })
}

test "a refused call is judged afresh when it's repeated, and an empty idempotency key is refused" {
  with_station(station => {
    Station { black, wall, transmitter, .. } = station
    TwoPanels { mcr, .. } = station.add_two_panels()
    expect send_take(under(mcr, "k"), same_as(transmitter, wall)).text_at("code")
      == "nothing_routed"
    expect send_take(mcr, by_source(black, transmitter)).status() == 200
    expect send_take(under(mcr, " "), same_as(transmitter, wall)).text_at("code") == "odd_key"
    expect send_take(under(mcr, "k"), same_as(transmitter, wall)).int_at("changes.size") == 1
  })
}

test "an engineer's repeat gets the first reply, until the rule that it shows is removed" {
  with_station(station => {
    (rules, form) = ("/panels/{add_panel(station.chief, "MCR")}/rules", rule("Idle", "false"))
    retrying = under(station.chief, "k")
    first = retrying.post(rules, form)
    expect retrying.post(rules, form).body == first.body
    expect station.chief.delete("{rules}/{created_id(first)}").status() == 204
    expect retrying.post(rules, form).text_at("code") == "already_done"
    expect station.chief.get(rules).int_at("items.size") == 0
  })
}

test "a panel that reuses an idempotency key is refused just as an engineer is" {
  with_station(station => {
    refusals = [station.chief, station.panel].map(caller => {
      expect released(under(caller, "k"), [station.transmitter]) == []
      refused = release(under(caller, "k"), [station.wall])
      "{refused.status()} {refused.header("x-key-conflict")} {refused.body}"
    })

    expect refusals[0].starts_with("409 key_reused") and refusals[1] == refusals[0]
  })
}

test "a repeat must match byte for byte, and the log and the rules go by the names that ports have now" {
  with_server(() => {
    chief = log_in("chief")
    master = add_router(chief, "Master")
    cam_1 = add_source(chief, master, "CAM 1", "camera")
    cam_2 = add_source(chief, master, "CAM 2", "camera")
    transmitter = add_destination(chief, master, "TX", "transmitter")
    a_id = add_panel(chief, "A")
    b_id = add_panel(chief, "B")
    (a, b) = (with_key("a", add_key(chief, a_id)), with_key("b", add_key(chief, b_id)))

    // A field that's null counts as left out.
    fields: List<Text> = [
      "\"source_id\": {cam_1}",
      "\"destination_id\": {transmitter}",
      `"same_as": null`,
      `"hold": null`,
    ]
    body = "\{{fields.join(", ")}}"
    first = under(a, "cue-1").post("/takes", body)
    expect first.status() == 200 and first.int_at("changes.size") == 1
    expect held_ids(chief.get("/holds")) == []

    // The same fields in another order are another request.
    expect send_pairs(b, [(cam_2, transmitter)]).int_at("changes.size") == 1
    reordered = under(a, "cue-1").post("/takes", "\{{fields.reversed().join(", ")}}")
    expect reordered.status() == 409 and reordered.text_at("code") == "key_reused"
    expect crosspoints() == [(cam_2, transmitter)]

    // A new rule stops a new call, but not the reply to a repeat.
    _ = add_rule(chief, a_id, rule("Locked", "true"))
    again = under(a, "cue-1").post("/takes", body)
    expect again.status() == 200 and again.body == first.body
    expect refusal_in(under(a, "cue-2").post("/takes", body)) == "403 forbidden for take 0"
    expect crosspoints() == [(cam_2, transmitter)] and logged().size == 2

    // `since` includes its moment, and `before` doesn't. An empty value counts as left out.
    made_at = chief.get("/log").text_at("items.0.made_at")
    searches: List<(Text, Str)> = [
      ("since={made_at}", "B"),
      ("before={made_at}", "A"),
      ("since={made_at}&before={made_at}", ""),
      ("panel_id=", "B A"),
      ("panel_id=999", ""),
    ]
    for (search, expected) in searches {
      page = chief.get("/log?{search}")
      found = List.filled_by(page.int_at("items.size"), i => page.text_at("items.{i}.panel"))
      expect page.status() == 200 and found.join(" ") == expected
    }

    for (search, field) in [
      ("panel_id=1&panel_id=2", "panel_id"),
      ("limit=0", "limit"),
      ("limit=501", "limit"),
    ] {
      refused = chief.get("/log?{search}")
      expect refused.status() == 400 and refused.text_at("field") == field
    }

    // A new name shows in the old entries, and a rule on the old name no longer applies.
    expect chief.put("/ports/{cam_2}", `{"name": "STUDIO B", "attributes": {}}`).status() == 200
    log = chief.get("/log")
    expect log.int_at("items.size") == 2 and log.text_at("items.0.source") == "STUDIO B"
    _ = add_rule(chief, b_id, rule("Old name", `source.name = "CAM 2"`))
    expect send_pairs(b, [(cam_2, transmitter)]).int_at("changes.size") == 0
    id = add_rule(chief, b_id, rule("New name", `source.name = "STUDIO B"`))
    forbidden = send_pairs(b, [(cam_2, transmitter)])
    expect refusal_in(forbidden) == "403 forbidden for take 0" and forbidden.int_at("rule.id") == id
    expect crosspoints() == [(cam_2, transmitter)]
  })
}

// ## By another of the panel's keys

test "a repeat by another of its panel's keys gets the first reply, and changes nothing" {
  with_station(station => {
    Station { chief, master, transmitter, .. } = station
    TwoPanels { mcr, mcr_id, desk, .. } = station.add_two_panels()
    (cam_1, cam_2) =
      (add_source(chief, master, "CAM 1", "camera"), add_source(chief, master, "CAM 2", "camera"))
    old_key = add_key(chief, mcr_id)
    (by_old, by_other) = (under(with_key("old", old_key), "cue-7"), under(mcr, "cue-7"))
    first = send_take(by_old, by_source(cam_1, transmitter))
    expect first.status() == 200
    expect send_take(under(desk, "cue-7"), by_source(cam_2, transmitter)).int_at("changes.size")
      == 1
    expect send_take(by_other, by_source(cam_1, transmitter)).body == first.body

    revoke(chief, mcr_id, old_key)
    expect send_take(by_old, by_source(cam_1, transmitter)).status() == 401
    again = send_take(by_other, by_source(cam_1, transmitter))
    expect again.body == first.body and again.header("x-already-done") == "1"
    reused = send_take(by_other, by_source(cam_2, transmitter))
    expect reused.status() == 409 and reused.text_at("code") == "key_reused"
    expect crosspoints() == [(cam_2, transmitter)]
      and logged() == [(cam_1, transmitter), (cam_2, transmitter)]
  })
}

test "a release that's repeated by a new key doesn't free a lock that was placed since" {
  with_station(station => {
    Station { chief, black, transmitter, .. } = station
    TwoPanels { mcr, mcr_id, .. } = station.add_two_panels()
    expect send_take(mcr, holding(black, transmitter, :lock)).status() == 200
    expect released(under(mcr, "free-1"), [transmitter]) == [transmitter]
    expect send_take(mcr, holding(black, transmitter, :lock)).status() == 200

    expect released(under(with_key("new", add_key(chief, mcr_id)), "free-1"), [transmitter])
      == [transmitter]
    expect holds_saved() == ["{transmitter} {mcr_id} lock"]
    expect station.history("action") == `"placed" "released" "placed"`
  })
}

// Each route by which a panel can change something.
type PanelCall = single | salvo | release

fn Station.make_call(self, client: TestClient, call: PanelCall, destination_id: Int) -> Reply {
  match call {
    :single => send_take(client, holding(@black, destination_id, :lock))
    :salvo => send_salvo(client, [holding(@black, destination_id, :protect)])
    :release => release(client, [destination_id])
  }
}

// Any salvo that's judged changes this, and so does any release that frees something.
fn marks_left() -> List<(Int, Int)> {
  saved_pairs("select last_value, (select count(*) from hold_entry) from salvo_id")
}

test "whichever keys send it, a panel's call under one idempotency key is applied once a day" (
  seed: u32,
) {
  set_time_limit(5m)
  with_station(station => {
    Station { chief, wall, transmitter, .. } = station
    TwoPanels { mcr, mcr_id, desk, desk_id } = station.add_two_panels()
    var rng = random.new(seed)
    var spare_keys = [add_key(chief, mcr_id), add_key(chief, desk_id)]
    var accepted = Map<(Int, Text), (PanelCall, Text)>()
    for _ in 0..30 {
      at = rng.below(2)
      (panel_id, usual, destination_id) = [(mcr_id, mcr, transmitter), (desk_id, desk, wall)][at]
      if rng.below(8) == 0 {
        revoke(chief, panel_id, spare_keys[at])
        spare_keys[at] = add_key(chief, panel_id)
      }

      // It's sent by either of the panel's keys, or by both at once.
      spare = with_key("spare {at}", spare_keys[at])
      choices: List<List<TestClient>> = [[usual], [spare], [usual, spare]]
      (text, call) = ("cue-{rng.below(4)}", PanelCall.all[rng.below(3)])
      marks = marks_left()
      replies = tasks.map(
        choices[rng.below(3)],
        client => station.make_call(under(client, text), call, destination_id),
      )

      if accepted.has((at, text)) { expect marks_left() == marks }
      (first_call, first_body) = accepted.get_or_insert((at, text), (call, replies[0].body))
      for reply in replies {
        if call == first_call {
          expect reply.status() == 200 and reply.body == first_body
        } else {
          expect reply.status() == 409 and reply.text_at("code") == "key_reused"
        }
      }
    }

    first = station.make_call(under(mcr, "last"), :single, transmitter)
    late = under(with_key("spare 0", spare_keys[0]), "last")
    wait(24h - 1m)
    expect station.make_call(late, :single, transmitter).body == first.body
    wait(2m)
    expect station.make_call(late, :single, transmitter).int_at("salvo_id")
      == first.int_at("salvo_id") + 1
    expect test_db.rows("select count(*) from reply join panel on id = panel_id where name = 'MCR'")
      == [["1"]]
  })
}
