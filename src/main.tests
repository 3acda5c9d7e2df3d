// These tests run the real server beside an empty database, on a simulated network and clock.
import json
import sql
import tasks
import server/scenarios { Reply, TestClient, wait }
import server/test_db
import ./sample_plant { by_source, holding, same_as }
import ./wiring { SentTake }
import ./scenes/helpers/overlaps { db_lock_time, in_order, keep_db_lock, overlap }
import ./scenes/helpers/requests {
  add_destination, add_key, add_panel, add_router, add_rule, add_source, created_id, link, log_in,
  login_of, refusal_in, release, released, revoke, rule, send_pairs, send_salvo, send_take, under,
  with_key,
}
import ./scenes/helpers/sample_station { Station, TwoPanels, with_station }
import ./scenes/helpers/saved_rows { crosspoints, holds_saved, logged }

with main

// ## The same picture as another destination

test "a same_as is looked up at its turn, after the salvos that were waiting ahead of it" {
  with_station(station => {
    Station { program, camera, unlabeled, monitor, spare_transmitter, .. } = station
    TwoPanels { mcr, desk, .. } = station.add_two_panels()
    recorder = station.add_recorder(station.studio)
    expect send_pairs(mcr, [(program, spare_transmitter)]).status() == 200
    (_, statuses) = overlap(
      "select from port where id = {recorder} for update",
      () => send_pairs(mcr, [(unlabeled, recorder)]),
      () => in_order([
        (desk, by_source(camera, spare_transmitter)),
        (desk, same_as(spare_transmitter, monitor)),
      ]),
    )
    expect statuses == [200, 200]
      and crosspoints() == [(camera, monitor), (camera, spare_transmitter), (unlabeled, recorder)]
  })
}

// ## Backlogs

test "64 calls at once from one panel are all served, and don't hold up another router's take" {
  with_station(station => {
    Station { panel, camera, monitor, black, wall, .. } = station
    other = station.add_free_panel("MCR")
    (statuses, status, was_prompt) = station.during_backlog(
      () => tasks.map_index(64, _ => send_pairs(panel, [(camera, monitor)]).status()),
      () => send_pairs(other, [(black, wall)]).status(),
    )
    expect status == 200 and was_prompt
    expect statuses == List.filled(64, 200)
  })
}

test "revoking a key waits only for the salvo that's under way, and stops those that are waiting" {
  with_station(station => {
    Station { chief, panel, program, camera, monitor, .. } = station
    (statuses, logged_then, _) = station.during_backlog(
      () => tasks.map_index(
        64,
        i => send_pairs(panel, [([program, camera][i % 2], monitor)]).status(),
      ),
      () => {
        revoke(chief, station.panel_id, station.key)
        logged()
      },
    )
    expect statuses.sorted() == [200] + List.filled(63, 401)
    expect logged_then.size == 1 and logged() == logged_then
  })
}

// What the calls of a backlog share with the one that's under way, and so have to wait for. Those
// that share only the panel each name a router of their own.
type Sharing = key | panel | router | idempotency_key

// Each is a client and its take. There are more than the server has connections to the database.
fn Station.backlog(self, sharing: Sharing) -> List<(TestClient, SentTake)> {
  on_studio = by_source(@camera, @monitor)
  List.filled_by(20, i => match sharing {
    :key => (@panel, on_studio)
    :panel => {
      booth = add_router(@chief, "Booth {i}")
      source_id = add_source(@chief, booth, "CAM", "camera")
      destination_id = add_destination(@chief, booth, "MON", "monitor")
      (with_key("key {i}", add_key(@chief, @panel_id)), by_source(source_id, destination_id))
    }
    :router => (@add_free_panel("Panel {i}"), on_studio)
    :idempotency_key => (under(@panel, "same"), on_studio)
  })
}

test "whatever calls are waiting for, they hold up nobody who isn't waiting for the same" {
  set_time_limit(5m)
  with_station(station => {
    Station { chief, panel, camera, monitor, master, black, wall, .. } = station
    (sharing, is_salvo) = (each(Sharing.all), each(true, false))
    waiting = station.backlog(sharing)
    other = station.add_free_panel("MCR")

    // This key's only call is waiting too.
    doomed_id = if sharing is :router { add_panel(chief, "Doomed") } else { station.panel_id }

    doomed = add_key(chief, doomed_id)
    ((first, statuses, revoked), _, was_prompt) = station.during_backlog(
      () => tasks.all(
        () => send_pairs(panel, [(camera, monitor)]).status(),
        () => tasks.map(waiting, ((client, wanted)) => {
          wait(100ms)
          if is_salvo { return send_salvo(client, [wanted]).status() }
          send_take(client, wanted).status()
        }),
        () => {
          wait(100ms)
          send_pairs(with_key("doomed", doomed), [(camera, monitor)]).status()
        },
      ),
      () => {
        expect send_pairs(other, [(black, wall)]).status() == 200
        expect other.get("/routers/{master}/crosspoints").status() == 200
        revoke(chief, doomed_id, doomed)
      },
    )
    expect was_prompt
    expect first == 200 and statuses.all(status => status == 200) and revoked == 401
  })
}

test "a salvo that's waiting its turn is held to a rule that's saved meanwhile" {
  with_station(station => {
    Station { panel, program, camera, monitor, .. } = station
    (statuses, logged_then, _) = station.during_backlog(
      () => tasks.map_index(
        64,
        i => send_pairs(panel, [([program, camera][i % 2], monitor)]).status(),
      ),
      () => {
        _ = add_rule(station.chief, station.panel_id, rule("Locked", "true"))
        logged()
      },
    )
    expect statuses.sorted() == [200] + List.filled(63, 403)
    expect logged_then.size == 1 and logged() == logged_then
  })
}

test "a panel's calls beyond 64 get 429, by any of its keys, and can be sent again" {
  with_station(station => {
    Station { chief, panel, camera, monitor, black, wall, .. } = station
    extra = under(with_key("extra", add_key(chief, station.panel_id)), "k")
    (statuses, refused, was_prompt) = station.during_backlog(
      () => tasks.map_index(64, _ => send_pairs(panel, [(camera, monitor)]).status()),
      () => send_pairs(extra, [(black, wall)]),
    )
    expect refused.status() == 429 and refused.text_at("code") == "too_many_calls" and was_prompt
    expect statuses == List.filled(64, 200) and logged() == [(camera, monitor)]

    expect send_pairs(extra, [(black, wall)]).status() == 200
    expect logged() == [(camera, monitor), (black, wall)]
  })
}

test "a salvo has 30 s once it's its turn, however long it waited for that" {
  with_station(station => {
    Station { panel, camera, monitor, black, wall, .. } = station
    (_, _, stuck, next) = tasks.all(
      () => keep_db_lock("select from port where id = {monitor} for update", 40s),
      () => keep_db_lock("select from port where id = {wall} for update", 50s),
      () => {
        wait(1s)
        send_pairs(panel, [(camera, monitor)]).status()
      },
      () => {
        wait(2s)
        send_pairs(panel, [(black, wall)]).status()
      },
    )
    expect (stuck, next) == (503, 200) and logged() == [(black, wall)]
  })
}

// Each booth has a router, a panel, and a monitor that shows the studio's camera. There are more of
// them than the server has connections to the database.
test "calls that wait for the router of a source that they found hold up nobody else" {
  with_station(station => {
    Station { chief, panel, studio, program, camera, monitor, black, wall, .. } = station
    other = station.add_free_panel("MCR")
    booths = List.filled_by(20, i => {
      booth = add_router(chief, "Booth {i}")
      leaves = add_destination(chief, studio, "TL {i}", "tie")
      _ = created_id(link(chief, leaves, add_source(chief, booth, "TL", "tie")))
      shown = add_destination(chief, booth, "MON", "monitor")
      expect send_pairs(panel, [(camera, shown)]).status() == 200
      panel_id = add_panel(chief, "Booth {i}")
      (panel_id, add_key(chief, panel_id), same_as(shown, shown))
    })

    ((_, statuses), _, was_prompt) = station.during_backlog(
      () => tasks.all(
        () => send_pairs(panel, [(program, monitor)]),
        () => tasks.map(booths, ((panel_id, key, asked)) => {
          wait(100ms)
          send_take(with_key("booth {panel_id}", key), asked).status()
        }),
      ),
      () => {
        expect send_pairs(other, [(black, wall)]).status() == 200
        (doomed_id, doomed, _) = booths[0]
        revoke(chief, doomed_id, doomed)
      },
    )
    expect was_prompt and statuses == [401] + List.filled(19, 200)
  })
}

test "a same_as that's waiting doesn't hold up the router that the picture comes from" {
  with_station(station => {
    Station { chief, studio, program, camera, master, black, wall, transmitter, .. } = station
    TwoPanels { mcr, desk, .. } = station.add_two_panels()
    (_, newer) = station.add_two_ties()
    booth = add_destination(chief, studio, "BOOTH", "monitor")
    recorder = station.add_recorder(master)
    other = station.add_free_panel("Other")
    expect send_pairs(mcr, [(program, transmitter)]).status() == 200
    (statuses, shown_then) = overlap(
      "select from port where id = {recorder} for update",
      () => in_order([(mcr, by_source(black, recorder)), (desk, same_as(transmitter, wall))]),
      () => {
        expect send_pairs(other, [(camera, booth)]).status() == 200
        crosspoints()
      },
    )
    expect statuses == [200, 200] and not shown_then.has((black, recorder))
    expect crosspoints().has((program, newer.leaves)) and crosspoints().has((newer.arrives, wall))
  })
}

test "a same_as keeps its place, even if the picture moves to another router while it waits" {
  with_station(station => {
    Station { panel, camera, master, black, wall, transmitter, .. } = station
    (tie, spare) = station.add_two_ties()
    [mcr, desk, late] = ["MCR", "Desk", "Late"].map(name => station.add_free_panel(name))
      else panic("there are three")
    recorder = station.add_recorder(master)
    expect send_pairs(mcr, [(black, transmitter)]).status() == 200
    (_, statuses) = overlap(
      "select from port where id = {recorder} for update",
      () => send_pairs(panel, [(black, recorder)]),
      () => in_order([
        (mcr, by_source(camera, transmitter)),
        (desk, same_as(transmitter, wall)),
        (late, by_source(black, transmitter)),
      ]),
    )
    expect statuses == [200, 200, 200]
    expect crosspoints() == [
      (spare.arrives, wall),
      (black, transmitter),
      (camera, tie.leaves),
      (camera, spare.leaves),
      (black, recorder),
    ]
  })
}

// ## Waiting for the database's locks

// A router with a panel of its own. `key` is the reply that gave the panel its key.
data Booth { router_id: Int, camera: Int, monitor: Int, panel_id: Int, key: Reply }

fn add_booth(chief: TestClient, name: Str) -> Booth {
  router_id = add_router(chief, name)
  panel_id = add_panel(chief, name)
  Booth {
    router_id,
    camera: add_source(chief, router_id, "CAM", "camera"),
    monitor: add_destination(chief, router_id, "MON", "monitor"),
    panel_id,
    key: add_key(chief, panel_id),
  }
}

fn Booth.panel(self) -> TestClient { with_key("booth {@panel_id}", @key) }
fn Booth.take_camera(self) -> Reply { send_pairs(@panel(), [(@camera, @monitor)]) }

// Runs `calls` while these locks are held, and expects that they hold up neither a take on another
// router nor the revoking of an idle panel's key.
fn Station.expect_no_hold_up<T: Owned>(
  self,
  locks: sql.Statement,
  calls: concurrent fn() -> T,
) -> T {
  other = add_booth(@chief, "Unrelated")
  began = Clock.monotonic()
  (answers, _) = overlap(locks, calls, () => {
    expect other.take_camera().status() == 200
    revoke(@chief, other.panel_id, other.key)
    expect Clock.monotonic() - began < db_lock_time
  })

  answers
}

test "takes that wait for another copy's salvo hold up neither other routers nor a revocation" {
  with_station(station => {
    booths = List.filled_by(16, i => add_booth(station.chief, "Booth {i}"))
    statuses = station.expect_no_hold_up(
      "select from router where name like 'Booth%' for no key update",
      () => tasks.map(booths, booth => booth.take_camera().status()),
    )
    expect statuses == List.filled(16, 200)
  })
}

test "60 edits that wait for a salvo hold up neither other routers nor a revocation" {
  with_station(station => {
    Station { chief, panel, studio, camera, monitor, .. } = station
    ids = List.filled_by(60, i => add_destination(chief, studio, "Old {i}", "monitor"))
    (sent, edits) = station.expect_no_hold_up(
      "select from port where id = {monitor} for update",
      () => tasks.all(
        () => send_pairs(panel, [(camera, monitor)]).status(),
        () => tasks.map(ids, id => {
          wait(300ms)  // On a new connection, the salvo needs over 100 ms to get its locks.
          (station.clear_attributes(id, "New {id}").status(), logged().has((camera, monitor)))
        }),
      ),
    )
    expect sent == 200 and edits == List.filled(60, (200, true))
  })
}

// Every kind of call that may have to wait for a salvo, and what it gets in the end.
table Waiter       | status: Int {
  take_source      | 200
  take_same_as     | 200
  take_elsewhere   | 200
  panel_release    | 200
  engineer_release | 200
  add_port         | 201
  relabel_port     | 200
  add_rule         | 201
  replace_rule     | 200
  remove_rule      | 204
  add_line         | 201
  remove_line      | 204
  revoke_key       | 204
}

data Prepared { client: TestClient, method: Text, path: Text, body: Text = "" }

// Adds what the call needs to the booth. `name` is different for each call.
fn Booth.prepare(self, chief: TestClient, waiter: Waiter, name: Str) -> Prepared {
  (rules, form) = ("/panels/{@panel_id}/rules", rule(name, "false"))
  release_body = json.object().put("destination_ids", [@monitor][..]).finish()
  other = add_booth(chief, "Beside {name}")
  (client, method, path, body): (TestClient, Text, Text, Text) = match waiter {
    :take_source => (other.panel(), "POST", "/takes", json.encode(by_source(@camera, @monitor)))
    :take_same_as => {
      expect @take_camera().status() == 200
      (other.panel(), "POST", "/takes", json.encode(same_as(@monitor, @monitor)))
    }
    :take_elsewhere =>
      (@panel(), "POST", "/takes", json.encode(by_source(other.camera, other.monitor)))
    :panel_release => (other.panel(), "POST", "/releases", release_body)
    :engineer_release => (chief, "POST", "/releases", release_body)
    :add_port => {
      new = json.object().put("kind", "source").put("name", name).finish()
      (chief, "POST", "/routers/{@router_id}/ports", new)
    }
    :relabel_port => (chief, "PUT", "/ports/{@camera}", `{"name": "CAM", "attributes": {}}`)
    :add_rule => (chief, "POST", rules, form)
    :replace_rule => (chief, "PUT", "{rules}/{created_id(chief.post(rules, form))}", form)
    :remove_rule => (chief, "DELETE", "{rules}/{created_id(chief.post(rules, form))}", "")
    :add_line => {
      leaves = add_destination(chief, @router_id, name, "tie")
      new = json.object().put("destination_id", leaves).put("source_id", other.camera).finish()
      (chief, "POST", "/tie-lines", new)
    }
    :remove_line => {
      leaves = add_destination(chief, @router_id, name, "tie")
      (chief, "DELETE", "/tie-lines/{created_id(link(chief, leaves, other.camera))}", "")
    }
    :revoke_key => (chief, "DELETE", "/panels/{@panel_id}/keys/{@key.text_at("id")}", "")
  }

  Prepared { client, method, path, body }
}

// The locks that another copy of the server holds while each of these booths has a salvo under way.
fn salvos_elsewhere(booths: [Booth]) -> sql.Statement {
  """
    select pg_advisory_xact_lock(hashtextextended(current_schema() || st_key.id, 0))
    from router, panel, st_key
    where router.id = any({booths.map(booth => booth.router_id)})
      and panel.id = any({booths.map(booth => booth.panel_id)})
      and st_key.id = any({booths.map(booth => booth.key.text_at("id"))})
    for no key update of router, panel for key share of st_key
    """
}

// There are more of them than the server has connections to the database.
test "no kind of call holds up others while it waits, whether for one salvo or for many" {
  set_time_limit(5m)
  with_station(station => {
    (waiter, salvos) = (each(Waiter.all), each(1, 18))
    booths = List.filled_by(salvos, i => add_booth(station.chief, "Booth {i}"))
    calls = List.filled_by(18, i => booths[i % salvos].prepare(station.chief, waiter, "Call {i}"))
    answers = station.expect_no_hold_up(salvos_elsewhere(booths), () => tasks.map(calls, call => {
      began = Clock.monotonic()
      status = call.client.call(call.method, call.path, call.body).status()
      (status, Clock.monotonic() - began)
    }))

    expect answers.all(((status, waited)) => status == waiter.status and waited > 1s)
  })
}

// The library keeps a session from ending during its edit's transaction.
test "calls that wait to end the session of a waiting edit hold up nobody else" {
  with_station(station => {
    Station { chief, camera, .. } = station
    ann_id = chief.post("/engineers", login_of("ann")).text_at("id")
    (ann, is_removed) = (log_in("ann"), each(true, false))
    (edits, endings) = station.expect_no_hold_up(
      "select from router where id = {station.studio} for no key update",
      () => tasks.all(
        () => tasks.map_index(36, i => {
          wait(10ms * i)
          ann.put("/ports/{camera}", `{"name": "CAM", "attributes": {}}`).status()
        }),
        () => tasks.map_index(18, _ => {
          wait(100ms)
          if is_removed { return chief.delete("/engineers/{ann_id}").status() }
          ann.post("/logout", "").status()
        }),
      ),
    )
    expect edits[0] == 200 and edits[35] == 401 and endings.has(204)
    expect ann.get("/routers").status() == 401
  })
}

// Runs `scene` while takes that are waiting for another copy have all of the seats.
fn Station.with_no_seat(self, scene: concurrent fn()) {
  booths = List.filled_by(9, i => add_booth(@chief, "Booth {i}"))
  (statuses, _) = overlap(
    salvos_elsewhere(booths),
    () => tasks.map(booths, booth => booth.take_camera().status()),
    scene,
    time: 3 * db_lock_time,
  )
  expect statuses == List.filled(9, 200)
}

test "a call that finds no seat waits only for its own router" {
  with_station(station => station.with_no_seat(() => {
    began = Clock.monotonic()
    (sent, edited) = overlap(
      "select from router where id = {station.master} for no key update",
      () => send_pairs(station.panel, [(station.black, station.wall)]).status(),
      () => station.clear_attributes(station.transmitter, "TX 1").status(),
    )
    expect (sent, edited) == (200, 200) and Clock.monotonic() - began < db_lock_time + 500ms
  }))
}

test "an edit or a revocation that finds no seat still goes ahead of a backlog" {
  with_station(station => station.with_no_seat(() => {
    Station { chief, panel, program, camera, monitor, .. } = station
    (own, kind) = ("/panels/{station.panel_id}", each(0..3))
    (statuses, edited, _) = station.during_backlog(
      () => tasks.map_index(8, i => {
        wait(50ms * i)  // The first has to arrive first, even if it needs a new connection.
        send_pairs(panel, [(if i == 0 { camera } else { program }, monitor)]).status()
      }),
      () => match kind {
        0 => chief.delete("{own}/keys/{station.key.text_at("id")}")
        1 => chief.post("{own}/rules", rule("Locked", "true"))
        else => station.clear_attributes(monitor, "MON")
      },
    )
    expect edited.status() == [204, 201, 200][kind]
    expect statuses == [200] + List.filled(7, [401, 403, 403][kind])
  }))
}

test "a key is revoked at once, though its take is waiting for another copy's salvo" {
  with_station(station => {
    booth = add_booth(station.chief, "Booth")
    began = Clock.monotonic()
    (sent, _) = overlap(
      "select from router for no key update",
      () => booth.take_camera(),
      () => {
        revoke(station.chief, booth.panel_id, booth.key)
        expect Clock.monotonic() - began < db_lock_time
      },
    )
    expect sent.status() == 401 and logged() == []
  })
}

test "calls get 503 if a lock is held for over 30 s, with a seat or without" {
  with_station(station => {
    booths = List.filled_by(9, i => add_booth(station.chief, "Booth {i}"))
    (statuses, edited) = overlap(
      "select from router for no key update",
      () => tasks.map(booths, booth => booth.take_camera().status()),
      () => station.clear_attributes(station.camera, "CAM").status(),
      time: 35s,
    )
    expect statuses == List.filled(9, 503) and edited == 503 and logged() == []
  })
}

// ## Holds under races and failures

test "salvos that were already waiting are stopped by a hold that's placed ahead of them" {
  with_station(station => {
    Station { panel, program, camera, monitor, .. } = station
    other = station.add_free_panel("Desk")
    (placed, refusals, _) = station.during_backlog(
      () => send_take(panel, holding(program, monitor, :lock)),
      () => tasks.map([panel, other, other], client => refusal_in(send_pairs(client, [
        (camera, monitor),
      ]))),
    )
    expect placed.status() == 200 and refusals.all(refusal => refusal == "409 held for take 0")
    expect logged() == [(program, monitor)]
  })
}

test "a panel's release waits behind its salvos, and counts as one of its 64 calls" {
  with_station(station => {
    Station { panel, camera, monitor, black, wall, .. } = station

    // The hold is on another router, and isn't there until the last of the salvos has its turn.
    (statuses, (freed, extra), _) = station.during_backlog(
      () => tasks.map_index(63, i => {
        if i < 62 { return send_pairs(panel, [(camera, monitor)]).status() }
        wait(300ms)
        send_take(panel, holding(black, wall, :lock)).status()
      }),
      () => tasks.all(
        () => released(panel, [wall]),
        () => {
          wait(200ms)
          [release(panel, [wall]).status(), send_pairs(panel, [(black, wall)]).status()]
        },
      ),
    )
    expect statuses == List.filled(63, 200) and freed == [wall] and extra == [429, 429]
  })
}

test "a release that's waiting frees nothing once its key is revoked" {
  with_station(station => {
    Station { chief, panel, camera, monitor, black, wall, .. } = station
    doomed = add_key(chief, station.panel_id)
    expect send_take(panel, holding(black, wall, :lock)).status() == 200
    (_, (status, _), _) = station.during_backlog(
      () => send_pairs(panel, [(camera, monitor)]),
      () => tasks.all(
        () => release(with_key("doomed", doomed), [wall]).status(),
        () => {
          wait(200ms)
          revoke(chief, station.panel_id, doomed)
        },
      ),
    )
    expect status == 401 and holds_saved().size == 1
  })
}

// There are more of them than the server has connections to the database.
test "engineers' releases go ahead of a backlog, and hold up no other router while they wait" {
  with_station(station => {
    Station { chief, panel, program, camera, monitor, black, wall, .. } = station
    other = station.add_free_panel("MCR")
    ((statuses, freed), status, was_prompt) = station.during_backlog(
      () => tasks.all(
        () => tasks.map_index(20, i => {
          send_take(panel, holding([program, camera][i % 2], monitor, :protect)).status()
        }),
        () => tasks.map_index(20, _ => {
          wait(300ms)
          released(chief, [monitor])
        }),
      ),
      () => send_pairs(other, [(black, wall)]).status(),
    )
    expect status == 200 and was_prompt and statuses == List.filled(20, 200)

    // They all came between the first salvo and the second, which placed the hold again.
    expect freed.flat_map(ids => ids) == [monitor] and holds_saved().size == 1
    salvo_ids = test_db.rows("select salvo_id from hold_entry order by id")
    expect salvo_ids == [["1"], [none], ["3"]]
  })
}
