// Calls that want the same thing at the same time.
import json
import sql
import tasks
import server/scenarios { Reply, wait }
import /src/main
import /src/sample_plant { holding, same_as }
import ./helpers/overlaps { db_lock_time, keep_db_lock, overlap, race }
import ./helpers/requests {
  add_router, add_rule, add_source, created_id, link, released, revoke, rule, send_pairs, send_take,
}
import ./helpers/sample_station { Station, Tie, TwoPanels, no_program_on_air, with_station }
import ./helpers/saved_rows { crosspoints, holds_saved, logged }

with main

// ## Salvos against each other

test "when several panels want the last tie-line at once, one gets it" {
  with_station(station => {
    Station { program, camera, master, wall, transmitter, .. } = station
    tie = station.add_tie("TL 1")
    panels = ["A", "B", "C"].map(name => station.add_free_panel(name))
    pairs = [(program, wall), (camera, transmitter), (camera, station.add_recorder(master))]
    statuses = tasks.map_index(3, i => send_pairs(panels[i], [pairs[i]]).status())
    expect statuses.sorted() == [200, 409, 409]

    (source, destination) = pairs[statuses.find(200) else panic("one won")]
    expect Set.of(crosspoints()) == Set.of([(source, tie.leaves), (tie.arrives, destination)])
    expect logged().size == 2
  })
}

test "salvos that are sent at once are applied one after the other" {
  with_station(station => {
    Station { program, camera, unlabeled, monitor, wall, .. } = station
    tie = station.add_tie("TL 1")
    panels = ["A", "B", "C"].map(name => station.add_free_panel(name))
    sources = [program, camera, unlabeled]
    statuses = tasks.map_index(
      3,
      i => send_pairs(panels[i], [(sources[i], monitor), (sources[i], wall)]).status(),
    )
    expect statuses == [200, 200, 200]

    last = crosspoints()[0].0
    expect crosspoints() == [(last, monitor), (tie.arrives, wall), (last, tie.leaves)]

    // Each of the monitor's entries goes on from the one before it.
    log = station.chief.get("/log?destination_id={monitor}")
    expect log.int_at("items.size") == 3 and log.int_at("items.0.source_id") == last
    for i in 0..2 {
      expect log.int_at("items.{i}.previous_source_id") == log.int_at("items.{i + 1}.source_id")
    }
  })
}

// ## Salvos against edits

fn Station.forbid_on_air(self, category: Str) {
  forbids = no_program_on_air.replace("program", category)
  _ = add_rule(@chief, @panel_id, rule("No {category}", forbids))
}

fn Station.set_category(self, source_id: Int, category: Str) {
  body =
    json.object().put("name", "New").object("attributes", json.object().put("category", category))
  expect @chief.put("/ports/{source_id}", body.finish()).status() == 200
}

test "a new rule or attribute waits for a salvo that's under way, and stops the next" {
  set_time_limit(5m)
  with_station(station => {
    Station { panel, camera, monitor, spare_transmitter, .. } = station
    is_rule = each(true, false)
    pairs = [(camera, monitor), (camera, spare_transmitter)]
    (sent, (shown_then, next)) = race(panel, pairs, () => {
      if is_rule {
        station.forbid_on_air("camera")
      } else {
        station.set_category(camera, "program")
      }

      (crosspoints(), send_pairs(panel, pairs))
    })

    expect next.text_at("code") == "forbidden" and crosspoints() == shown_then
    expect sent.status() == 200 or sent.text_at("code") == "forbidden"
    expect crosspoints() == if sent.status() == 200 { pairs[..] } else { [] }
    expect logged() == crosspoints()
  })
}

// Every kind of edit that can turn a fair take into one that has to be refused.
type Edit =
  | add_rule
  | replace_rule
  | relabel_source
  | relabel_destination
  | relabel_line_start
  | relabel_line_end
  | link_destination
  | remove_line

fn Station.make(self, change: Edit, tie: Tie) -> Reply {
  rules = "/panels/{@panel_id}/rules"
  match change {
    :add_rule => @chief.post(rules, rule("Locked", "true"))
    :replace_rule => @chief.put("{rules}/{@rule_id}", rule("Locked", "true"))
    :relabel_source => @clear_attributes(@camera, "CAM")
    :relabel_destination => @clear_attributes(@transmitter, "TX 1")
    :relabel_line_start => @clear_attributes(tie.leaves, "TL 1")
    :relabel_line_end => @clear_attributes(tie.arrives, "TL 1")
    :link_destination => link(@chief, @monitor, @black)
    :remove_line => @chief.delete("/tie-lines/{tie.id}")
  }
}

test "no edit overtakes a salvo that was judged by what it changes" {
  with_station(station => {
    Station { chief, panel, camera, monitor, transmitter, .. } = station
    tie = station.add_tie("TL 1")
    needs_labels = rule("Labeled", `source.category = "" or destination.level = ""`)
    _ = add_rule(chief, station.panel_id, needs_labels)
    change = each(Edit.all)
    pairs = if change is :link_destination { [(camera, monitor)] } else { [(camera, transmitter)] }

    // The salvo is held up once it has read the plant, or as it logs its changes.
    lock =
      each<sql.Statement>("lock st_group in exclusive mode", "lock log_entry in exclusive mode")
    (sent, (edited, shown_then)) = overlap(
      lock,
      () => send_pairs(panel, pairs),
      () => (station.make(change, tie), crosspoints()),
    )
    expect sent.status() == 200 and crosspoints() == shown_then
    if change is :remove_line {
      expect edited.text_at("code") == "in_use"
    } else {
      expect send_pairs(panel, pairs).status() is 403 | 422
    }
  })
}

// The take is forbidden at every moment, but not by the old rule of the new port, or the reverse.
test "a salvo never mixes the rules of one moment with the attributes of another" {
  set_time_limit(5m)
  with_station(station => {
    Station { chief, panel, program, spare_transmitter, .. } = station
    (sent, _) = race(panel, [(program, spare_transmitter)], () => {
      station.forbid_on_air("live")
      station.set_category(program, "live")
      expect chief.delete("/panels/{station.panel_id}/rules/{station.rule_id}").status() == 204
    })

    expect sent.status() == 403 and sent.text_at("code") == "forbidden"
    expect crosspoints() == [] and logged() == []
  })
}

test "once an engineer is told that a key is revoked, no salvo of that key's is saved" {
  set_time_limit(5m)
  with_station(station => {
    Station { chief, panel, camera, monitor, .. } = station
    (sent, entries_then) = race(panel, [(camera, monitor)], () => {
      revoke(chief, station.panel_id, station.key)
      logged().size
    })

    expect (sent.status(), entries_then, logged().size, crosspoints().size) is (200, 1, 1, 1)
      | (401, 0, 0, 0)
  })
}

test "a salvo that's waiting for one router doesn't use a port that's added to another" {
  with_station(station => {
    Station { panel, studio, wall, .. } = station
    next_id = station.add_tie("TL 1").arrives + 1
    add: sql.Statement = """
      insert into port (router_id, kind, name, attributes)
      values ({studio}, 'source', 'NEW', '\{"category": "camera"}')
      """
    (_, sent) = tasks.all(
      () => keep_db_lock("lock router in exclusive mode", db_lock_time, [add]),
      () => {
        wait(500ms)
        send_pairs(panel, [(next_id, wall)])
      },
    )
    expect sent.text_at("code") == "unknown_source"
    expect send_pairs(panel, [(next_id, wall)]).status() == 200
  })
}

test "a tie-line isn't removed from under a take that's sent at the same time" {
  with_station(station => {
    tie = station.add_tie("TL 1")
    remover = each(0, 1)
    statuses = tasks.map_index(2, i => {
      if i == remover { return station.chief.delete("/tie-lines/{tie.id}").status() }
      send_pairs(station.panel, [(station.camera, station.wall)]).status()
    })

    expect (statuses[remover], statuses[1 - remover], crosspoints().size) is (204, 409, 0)
      | (409, 200, 2)
  })
}

test "a take and a new tie-line that can't both have a port don't both get it" {
  set_time_limit(5m)
  with_station(station => {
    Station { chief, panel, camera, unlabeled, monitor, black, wall, .. } = station
    _ = station.add_tie("TL 1")

    // The new line arrives at the take's source, or leaves by a destination that the take would put
    // on the other line.
    (source, leaves, arrives) = each((black, monitor, black), (camera, wall, unlabeled))
    (sent, linked) = race(panel, [(source, wall)], () => link(chief, leaves, arrives))
    if sent.status() == 200 {
      expect linked.text_at("code") == "in_use"
        and chief.get("/tie-lines").int_at("items.size") == 1
    } else {
      expect sent.text_at("code") == "tie_line_port" and linked.status() == 201
      expect crosspoints() == [] and logged() == []
    }
  })
}

test "a take that's under way can't put a program on air through a new tie-line" {
  set_time_limit(5m)
  with_station(station => {
    Station { chief, panel, program, camera, monitor, black, transmitter, .. } = station
    (sent, _) = race(panel, [(program, monitor)], () => {
      expect link(chief, monitor, black).status() == 201
      expect send_pairs(panel, [(camera, transmitter)]).status() == 200
    })

    expect sent.status() == 200 or sent.text_at("code") == "tie_line_port"
    expect crosspoints() == [(camera, monitor), (black, transmitter)]
  })
}

// ## Edits against each other

test "engineers who edit at once can't pass the limit on rules, or give a port two tie-lines" {
  with_station(station => {
    Station { chief, monitor, black, .. } = station
    (rules, form) = ("/panels/{station.panel_id}/rules", rule("Idle", "false"))
    for _ in 1..99 { _ = created_id(chief.post(rules, form)) }
    (last, extra) = overlap(
      "lock rule in exclusive mode",
      () => chief.post(rules, form),
      () => chief.post(rules, form),
    )
    expect last.status() == 201 and extra.text_at("code") == "too_many_rules"

    elsewhere = add_source(chief, add_router(chief, "Other"), "TL", "tie")
    (linked, clash) = overlap(
      "lock tie_line in exclusive mode",
      () => link(chief, monitor, black),
      () => link(chief, monitor, elsewhere),
    )
    expect linked.status() == 201 and clash.text_at("code") == "port_taken"
  })
}

// ## A same_as against edits and other copies

// Does what another copy of the server would to put the camera on the wall, over `db_lock_time`.
fn Station.switch_elsewhere(self, tie: Tie) {
  switch: sql.Statement = """
    insert into crosspoint values
      ({@studio}, {tie.leaves}, {@camera}, 99), ({@master}, {@wall}, {tie.arrives}, 99)
    """
  log: sql.Statement = """
    insert into log_entry (salvo_id, panel_id, made_at, router_id, destination_id, source_id,
      take_source_id, take_destination_id)
    select 99, {@panel_id}, now(), router_id, destination_id, source_id, {@camera}, {@wall}
    from crosspoint where salvo_id = 99
    """
  keep_db_lock("select from router order by id for no key update", db_lock_time, [switch, log])
}

test "a same_as finds a picture that another copy switches while it waits, and locks its router" {
  with_station(station => {
    Station { panel, camera, wall, transmitter, .. } = station
    (tie, spare) = station.add_two_ties()
    (_, _, sent, shown_then) = tasks.all(
      () => station.switch_elsewhere(tie),
      () => keep_db_lock("select from port where id = {transmitter} for update", 2 * db_lock_time),
      () => {
        wait(500ms)
        send_take(panel, same_as(wall, transmitter))
      },
      () => {
        // The take is now under way, so an edit on the camera's router has to wait for it.
        wait(db_lock_time + 1s)
        expect station.clear_attributes(station.unlabeled, "AUX").status() == 200
        crosspoints()
      },
    )
    expect sent.status() == 200 and crosspoints() == shown_then
    expect shown_then == [
      (tie.arrives, wall),
      (spare.arrives, transmitter),
      (camera, tie.leaves),
      (camera, spare.leaves),
    ]
  })
}

// If it kept the later router's lock, it could deadlock with a salvo that has the earlier one's.
test "a same_as that finds it needs an earlier router's lock gives back the one that it has" {
  with_station(station => {
    Station { panel, studio, black, wall, transmitter, .. } = station
    (tie, _) = station.add_two_ties()
    began = Clock.monotonic()
    (_, _, sent, edited_at) = tasks.all(
      () => station.switch_elsewhere(tie),
      () => {
        wait(250ms)
        keep_db_lock("select from router where id = {studio} for no key update", db_lock_time)
      },
      () => {
        wait(500ms)
        send_take(panel, same_as(wall, transmitter))
      },
      () => {
        wait(db_lock_time + 1s)
        expect station.clear_attributes(black, "BLACK").status() == 200
        expect crosspoints().size == 2
        Clock.monotonic()
      },
    )
    expect sent.int_at("changes.size") == 2 and edited_at - began < 2 * db_lock_time
  })
}

test "no edit to the source that a same_as found overtakes its salvo" {
  with_station(station => {
    Station { panel, camera, wall, transmitter, .. } = station
    _ = station.add_two_ties()
    expect send_pairs(panel, [(camera, wall)]).status() == 200
    (sent, shown_then) = overlap(
      "lock st_group in exclusive mode",
      () => send_take(panel, same_as(wall, transmitter)),
      () => {
        expect station.clear_attributes(camera, "CAM").status() == 200
        crosspoints()
      },
    )
    expect sent.int_at("changes.size") == 2 and crosspoints() == shown_then
    expect send_take(panel, same_as(wall, transmitter)).text_at("code") == "undecided"
  })
}

// ## Holds

test "when ten panels protect one destination at once, one gets it" {
  with_station(station => {
    Station { chief, master, transmitter, .. } = station
    TwoPanels { .. } = station.add_two_panels()
    rivals = List.filled_by(10, i => {
      (station.add_free_panel("Panel {i}"), add_source(chief, master, "VTR {i}", "tape"))
    })

    replies = tasks.map(
      rivals,
      ((panel, source)) => send_take(panel, holding(source, transmitter, :protect)),
    )
    winner = replies.find_where(reply => reply.status() == 200) else panic("one won")
    expect replies.count(reply => reply.status() == 409 and reply.text_at("code") == "held") == 9
    expect logged() == [(rivals[winner].1, transmitter)] and station.history("action") == `"placed"`
  })
}

// An engineer's calls don't wait in a salvo's queues, so only the router's lock keeps these apart.
test "neither a tie-line nor a release overtakes a hold that's being placed or changed" {
  with_station(station => {
    Station { chief, camera, black, wall, .. } = station
    TwoPanels { mcr, .. } = station.add_two_panels()
    lock =
      each<sql.Statement>("lock st_group in exclusive mode", "lock hold_entry in exclusive mode")
    (placed, linked) = overlap(
      lock,
      () => send_take(mcr, holding(black, wall, :lock)),
      () => link(chief, wall, camera),
    )
    expect placed.status() == 200 and linked.text_at("code") == "held"

    (changed, freed) = overlap(
      lock,
      () => send_take(mcr, holding(black, wall, :protect)),
      () => released(chief, [wall]),
    )
    expect changed.status() == 200 and freed == [wall] and holds_saved() == []
    expect station.history("action") == `"released" "changed" "placed"`
    expect station.history("mode") == `"protect" "protect" "lock"`
  })
}

test "when a panel and an engineer release one hold at once, only one of them frees it" {
  with_station(station => {
    Station { chief, black, wall, .. } = station
    TwoPanels { mcr, .. } = station.add_two_panels()
    expect send_take(mcr, holding(black, wall, :lock)).status() == 200
    (first, second) = each((mcr, chief), (chief, mcr))
    expect overlap(
      "lock hold in exclusive mode",
      () => released(first, [wall]),
      () => released(second, [wall]),
    ) == ([wall], [])
    expect station.history("action") == `"released" "placed"`
  })
}
