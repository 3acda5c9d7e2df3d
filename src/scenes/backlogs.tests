// Calls that wait for their turn behind a salvo on the same copy of the server.
import tasks
import server/scenarios { TestClient, wait }
import server/test_db
import /src/main
import /src/sample_plant { by_source, holding, same_as }
import /src/wiring { SentTake }
import ./helpers/overlaps { in_order, keep_db_lock, overlap }
import ./helpers/requests {
  add_destination, add_key, add_panel, add_router, add_rule, add_source, created_id, link,
  refusal_in, release, released, revoke, rule, send_pairs, send_salvo, send_take, under, with_key,
}
import ./helpers/sample_station { Station, TwoPanels, with_station }
import ./helpers/saved_rows { crosspoints, holds_saved, logged }

with main

// ## Who is held up

test "64 calls at once from one panel are all served, and don't hold up another router's take" {
  with_station(station => {
    Station { panel, camera, monitor, black, wall, .. } = station
    other = station.add_free_panel("MCR")
    (statuses, status, was_prompt) = station.during_backlog(
      () => tasks.map_index(64, _ => send_pairs(panel, [(camera, monitor)]).status()),
      () => send_pairs(other, [(black, wall)]).status(),
    )
    expect status == 200 and was_prompt
    expect statuses == List.filled(64, 200)
  })
}

// What the calls of a backlog share with the one that's under way, and so have to wait for. Those
// that share only the panel each name a router of their own.
type Sharing = key | panel | router | idempotency_key

// Each is a client and its take. There are more than the server has connections to the database.
fn Station.backlog(self, sharing: Sharing) -> List<(TestClient, SentTake)> {
  on_studio = by_source(@camera, @monitor)
  List.filled_by(20, i => match sharing {
    :key => (@panel, on_studio)
    :panel => {
      booth = add_router(@chief, "Booth {i}")
      source_id = add_source(@chief, booth, "CAM", "camera")
      destination_id = add_destination(@chief, booth, "MON", "monitor")
      (with_key("key {i}", add_key(@chief, @panel_id)), by_source(source_id, destination_id))
    }
    :router => (@add_free_panel("Panel {i}"), on_studio)
    :idempotency_key => (under(@panel, "same"), on_studio)
  })
}

test "whatever calls are waiting for, they hold up nobody who isn't waiting for the same" {
  set_time_limit(5m)
  with_station(station => {
    Station { chief, panel, camera, monitor, master, black, wall, .. } = station
    (sharing, is_salvo) = (each(Sharing.all), each(true, false))
    waiting = station.backlog(sharing)
    other = station.add_free_panel("MCR")

    // This key's only call is waiting too.
    doomed_id = if sharing is :router { add_panel(chief, "Doomed") } else { station.panel_id }

    doomed = add_key(chief, doomed_id)
    ((first, statuses, revoked), _, was_prompt) = station.during_backlog(
      () => tasks.all(
        () => send_pairs(panel, [(camera, monitor)]).status(),
        () => tasks.map(waiting, ((client, wanted)) => {
          wait(100ms)
          if is_salvo { return send_salvo(client, [wanted]).status() }
          send_take(client, wanted).status()
        }),
        () => {
          wait(100ms)
          send_pairs(with_key("doomed", doomed), [(camera, monitor)]).status()
        },
      ),
      () => {
        expect send_pairs(other, [(black, wall)]).status() == 200
        expect other.get("/routers/{master}/crosspoints").status() == 200
        revoke(chief, doomed_id, doomed)
      },
    )
    expect was_prompt
    expect first == 200 and statuses.all(status => status == 200) and revoked == 401
  })
}

// ## What goes ahead of a backlog

test "revoking a key waits only for the salvo that's under way, and stops those that are waiting" {
  with_station(station => {
    Station { chief, panel, program, camera, monitor, .. } = station
    (statuses, logged_then, _) = station.during_backlog(
      () => tasks.map_index(
        64,
        i => send_pairs(panel, [([program, camera][i % 2], monitor)]).status(),
      ),
      () => {
        revoke(chief, station.panel_id, station.key)
        logged()
      },
    )
    expect statuses.sorted() == [200] + List.filled(63, 401)
    expect logged_then.size == 1 and logged() == logged_then
  })
}

test "a salvo that's waiting its turn is held to a rule that's saved meanwhile" {
  with_station(station => {
    Station { panel, program, camera, monitor, .. } = station
    (statuses, logged_then, _) = station.during_backlog(
      () => tasks.map_index(
        64,
        i => send_pairs(panel, [([program, camera][i % 2], monitor)]).status(),
      ),
      () => {
        _ = add_rule(station.chief, station.panel_id, rule("Locked", "true"))
        logged()
      },
    )
    expect statuses.sorted() == [200] + List.filled(63, 403)
    expect logged_then.size == 1 and logged() == logged_then
  })
}

test "salvos that were already waiting are stopped by a hold that's placed ahead of them" {
  with_station(station => {
    Station { panel, program, camera, monitor, .. } = station
    other = station.add_free_panel("Desk")
    (placed, refusals, _) = station.during_backlog(
      () => send_take(panel, holding(program, monitor, :lock)),
      () => tasks.map([panel, other, other], client => refusal_in(send_pairs(client, [
        (camera, monitor),
      ]))),
    )
    expect placed.status() == 200 and refusals.all(refusal => refusal == "409 held for take 0")
    expect logged() == [(program, monitor)]
  })
}

// ## Limits

test "a panel's calls beyond 64 get 429, by any of its keys, and can be sent again" {
  with_station(station => {
    Station { chief, panel, camera, monitor, black, wall, .. } = station
    extra = under(with_key("extra", add_key(chief, station.panel_id)), "k")
    (statuses, refused, was_prompt) = station.during_backlog(
      () => tasks.map_index(64, _ => send_pairs(panel, [(camera, monitor)]).status()),
      () => send_pairs(extra, [(black, wall)]),
    )
    expect refused.status() == 429 and refused.text_at("code") == "too_many_calls" and was_prompt
    expect statuses == List.filled(64, 200) and logged() == [(camera, monitor)]

    expect send_pairs(extra, [(black, wall)]).status() == 200
    expect logged() == [(camera, monitor), (black, wall)]
  })
}

test "a salvo has 30 s once it's its turn, however long it waited for that" {
  with_station(station => {
    Station { panel, camera, monitor, black, wall, .. } = station
    (_, _, stuck, next) = tasks.all(
      () => keep_db_lock("select from port where id = {monitor} for update", 40s),
      () => keep_db_lock("select from port where id = {wall} for update", 50s),
      () => {
        wait(1s)
        send_pairs(panel, [(camera, monitor)]).status()
      },
      () => {
        wait(2s)
        send_pairs(panel, [(black, wall)]).status()
      },
    )
    expect (stuck, next) == (503, 200) and logged() == [(black, wall)]
  })
}

// ## Releases

test "a panel's release waits behind its salvos, and counts as one of its 64 calls" {
  with_station(station => {
    Station { panel, camera, monitor, black, wall, .. } = station

    // The hold is on another router, and isn't there until the last of the salvos has its turn.
    (statuses, (freed, extra), _) = station.during_backlog(
      () => tasks.map_index(63, i => {
        if i < 62 { return send_pairs(panel, [(camera, monitor)]).status() }
        wait(300ms)
        send_take(panel, holding(black, wall, :lock)).status()
      }),
      () => tasks.all(
        () => released(panel, [wall]),
        () => {
          wait(200ms)
          [release(panel, [wall]).status(), send_pairs(panel, [(black, wall)]).status()]
        },
      ),
    )
    expect statuses == List.filled(63, 200) and freed == [wall] and extra == [429, 429]
  })
}

test "a release that's waiting frees nothing once its key is revoked" {
  with_station(station => {
    Station { chief, panel, camera, monitor, black, wall, .. } = station
    doomed = add_key(chief, station.panel_id)
    expect send_take(panel, holding(black, wall, :lock)).status() == 200
    (_, (status, _), _) = station.during_backlog(
      () => send_pairs(panel, [(camera, monitor)]),
      () => tasks.all(
        () => release(with_key("doomed", doomed), [wall]).status(),
        () => {
          wait(200ms)
          revoke(chief, station.panel_id, doomed)
        },
      ),
    )
    expect status == 401 and holds_saved().size == 1
  })
}

// There are more of them than the server has connections to the database.
test "engineers' releases go ahead of a backlog, and hold up no other router while they wait" {
  with_station(station => {
    Station { chief, panel, program, camera, monitor, black, wall, .. } = station
    other = station.add_free_panel("MCR")
    ((statuses, freed), status, was_prompt) = station.during_backlog(
      () => tasks.all(
        () => tasks.map_index(20, i => {
          send_take(panel, holding([program, camera][i % 2], monitor, :protect)).status()
        }),
        () => tasks.map_index(20, _ => {
          wait(300ms)
          released(chief, [monitor])
        }),
      ),
      () => send_pairs(other, [(black, wall)]).status(),
    )
    expect status == 200 and was_prompt and statuses == List.filled(20, 200)

    // They all came between the first salvo and the second, which placed the hold again.
    expect freed.flat_map(ids => ids) == [monitor] and holds_saved().size == 1
    salvo_ids = test_db.rows("select salvo_id from hold_entry order by id")
    expect salvo_ids == [["1"], [none], ["3"]]
  })
}

// ## Takes with a same_as

test "a same_as is looked up at its turn, after the salvos that were waiting ahead of it" {
  with_station(station => {
    Station { program, camera, unlabeled, monitor, spare_transmitter, .. } = station
    TwoPanels { mcr, desk, .. } = station.add_two_panels()
    recorder = station.add_recorder(station.studio)
    expect send_pairs(mcr, [(program, spare_transmitter)]).status() == 200
    (_, statuses) = overlap(
      "select from port where id = {recorder} for update",
      () => send_pairs(mcr, [(unlabeled, recorder)]),
      () => in_order([
        (desk, by_source(camera, spare_transmitter)),
        (desk, same_as(spare_transmitter, monitor)),
      ]),
    )
    expect statuses == [200, 200]
      and crosspoints() == [(camera, monitor), (camera, spare_transmitter), (unlabeled, recorder)]
  })
}

test "a same_as keeps its place, even if the picture moves to another router while it waits" {
  with_station(station => {
    Station { panel, camera, master, black, wall, transmitter, .. } = station
    (tie, spare) = station.add_two_ties()
    [mcr, desk, late] = ["MCR", "Desk", "Late"].map(name => station.add_free_panel(name))
      else panic("there are three")
    recorder = station.add_recorder(master)
    expect send_pairs(mcr, [(black, transmitter)]).status() == 200
    (_, statuses) = overlap(
      "select from port where id = {recorder} for update",
      () => send_pairs(panel, [(black, recorder)]),
      () => in_order([
        (mcr, by_source(camera, transmitter)),
        (desk, same_as(transmitter, wall)),
        (late, by_source(black, transmitter)),
      ]),
    )
    expect statuses == [200, 200, 200]
    expect crosspoints() == [
      (spare.arrives, wall),
      (black, transmitter),
      (camera, tie.leaves),
      (camera, spare.leaves),
      (black, recorder),
    ]
  })
}

test "a same_as that's waiting doesn't hold up the router that the picture comes from" {
  with_station(station => {
    Station { chief, studio, program, camera, master, black, wall, transmitter, .. } = station
    TwoPanels { mcr, desk, .. } = station.add_two_panels()
    (_, newer) = station.add_two_ties()
    booth = add_destination(chief, studio, "BOOTH", "monitor")
    recorder = station.add_recorder(master)
    other = station.add_free_panel("Other")
    expect send_pairs(mcr, [(program, transmitter)]).status() == 200
    (statuses, shown_then) = overlap(
      "select from port where id = {recorder} for update",
      () => in_order([(mcr, by_source(black, recorder)), (desk, same_as(transmitter, wall))]),
      () => {
        expect send_pairs(other, [(camera, booth)]).status() == 200
        crosspoints()
      },
    )
    expect statuses == [200, 200] and not shown_then.has((black, recorder))
    expect crosspoints().has((program, newer.leaves)) and crosspoints().has((newer.arrives, wall))
  })
}

// Each booth has a router, a panel, and a monitor that shows the studio's camera. There are more of
// them than the server has connections to the database.
test "calls that wait for the router of a source that they found hold up nobody else" {
  with_station(station => {
    Station { chief, panel, studio, program, camera, monitor, black, wall, .. } = station
    other = station.add_free_panel("MCR")
    booths = List.filled_by(20, i => {
      booth = add_router(chief, "Booth {i}")
      leaves = add_destination(chief, studio, "TL {i}", "tie")
      _ = created_id(link(chief, leaves, add_source(chief, booth, "TL", "tie")))
      shown = add_destination(chief, booth, "MON", "monitor")
      expect send_pairs(panel, [(camera, shown)]).status() == 200
      panel_id = add_panel(chief, "Booth {i}")
      (panel_id, add_key(chief, panel_id), same_as(shown, shown))
    })

    ((_, statuses), _, was_prompt) = station.during_backlog(
      () => tasks.all(
        () => send_pairs(panel, [(program, monitor)]),
        () => tasks.map(booths, ((panel_id, key, asked)) => {
          wait(100ms)
          send_take(with_key("booth {panel_id}", key), asked).status()
        }),
      ),
      () => {
        expect send_pairs(other, [(black, wall)]).status() == 200
        (doomed_id, doomed, _) = booths[0]
        revoke(chief, doomed_id, doomed)
      },
    )
    expect was_prompt and statuses == [401] + List.filled(19, 200)
  })
}
