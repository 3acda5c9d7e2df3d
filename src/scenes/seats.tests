// Calls that wait for a lock of the database's, with a seat or without (see turns.stet).
import json
import sql
import tasks
import server/scenarios { Reply, TestClient, wait }
import /src/main
import /src/sample_plant { by_source, same_as }
import ./helpers/overlaps { db_lock_time, overlap }
import ./helpers/requests {
  add_destination, add_key, add_panel, add_router, add_source, created_id, link, log_in, login_of,
  revoke, rule, send_pairs, with_key,
}
import ./helpers/sample_station { Station, with_station }
import ./helpers/saved_rows { logged }

with main

// A router with a panel of its own. `key` is the reply that gave the panel its key.
data Booth { router_id: Int, camera: Int, monitor: Int, panel_id: Int, key: Reply }

fn add_booth(chief: TestClient, name: Str) -> Booth {
  router_id = add_router(chief, name)
  panel_id = add_panel(chief, name)
  Booth {
    router_id,
    camera: add_source(chief, router_id, "CAM", "camera"),
    monitor: add_destination(chief, router_id, "MON", "monitor"),
    panel_id,
    key: add_key(chief, panel_id),
  }
}

fn Booth.panel(self) -> TestClient { with_key("booth {@panel_id}", @key) }
fn Booth.take_camera(self) -> Reply { send_pairs(@panel(), [(@camera, @monitor)]) }

// Runs `calls` while these locks are held, and expects that they hold up neither a take on another
// router nor the revoking of an idle panel's key.
fn Station.expect_no_hold_up<T: Owned>(
  self,
  locks: sql.Statement,
  calls: concurrent fn() -> T,
) -> T {
  other = add_booth(@chief, "Unrelated")
  began = Clock.monotonic()
  (answers, _) = overlap(locks, calls, () => {
    expect other.take_camera().status() == 200
    revoke(@chief, other.panel_id, other.key)
    expect Clock.monotonic() - began < db_lock_time
  })

  answers
}

test "takes that wait for another copy's salvo hold up neither other routers nor a revocation" {
  with_station(station => {
    booths = List.filled_by(16, i => add_booth(station.chief, "Booth {i}"))
    statuses = station.expect_no_hold_up(
      "select from router where name like 'Booth%' for no key update",
      () => tasks.map(booths, booth => booth.take_camera().status()),
    )
    expect statuses == List.filled(16, 200)
  })
}

test "60 edits that wait for a salvo hold up neither other routers nor a revocation" {
  with_station(station => {
    Station { chief, panel, studio, camera, monitor, .. } = station
    ids = List.filled_by(60, i => add_destination(chief, studio, "Old {i}", "monitor"))
    (sent, edits) = station.expect_no_hold_up(
      "select from port where id = {monitor} for update",
      () => tasks.all(
        () => send_pairs(panel, [(camera, monitor)]).status(),
        () => tasks.map(ids, id => {
          wait(300ms)  // On a new connection, the salvo needs over 100 ms to get its locks.
          (station.clear_attributes(id, "New {id}").status(), logged().has((camera, monitor)))
        }),
      ),
    )
    expect sent == 200 and edits == List.filled(60, (200, true))
  })
}

// Every kind of call that may have to wait for a salvo, and what it gets in the end.
table Waiter       | status: Int {
  take_source      | 200
  take_same_as     | 200
  take_elsewhere   | 200
  panel_release    | 200
  engineer_release | 200
  add_port         | 201
  relabel_port     | 200
  add_rule         | 201
  replace_rule     | 200
  remove_rule      | 204
  add_line         | 201
  remove_line      | 204
  revoke_key       | 204
}

data Prepared { client: TestClient, method: Text, path: Text, body: Text = "" }

// Adds what the call needs to the booth. `name` is different for each call.
fn Booth.prepare(self, chief: TestClient, waiter: Waiter, name: Str) -> Prepared {
  (rules, form) = ("/panels/{@panel_id}/rules", rule(name, "false"))
  release_body = json.object().put("destination_ids", [@monitor][..]).finish()
  other = add_booth(chief, "Beside {name}")
  (client, method, path, body): (TestClient, Text, Text, Text) = match waiter {
    :take_source => (other.panel(), "POST", "/takes", json.encode(by_source(@camera, @monitor)))
    :take_same_as => {
      expect @take_camera().status() == 200
      (other.panel(), "POST", "/takes", json.encode(same_as(@monitor, @monitor)))
    }
    :take_elsewhere =>
      (@panel(), "POST", "/takes", json.encode(by_source(other.camera, other.monitor)))
    :panel_release => (other.panel(), "POST", "/releases", release_body)
    :engineer_release => (chief, "POST", "/releases", release_body)
    :add_port => {
      new = json.object().put("kind", "source").put("name", name).finish()
      (chief, "POST", "/routers/{@router_id}/ports", new)
    }
    :relabel_port => (chief, "PUT", "/ports/{@camera}", `{"name": "CAM", "attributes": {}}`)
    :add_rule => (chief, "POST", rules, form)
    :replace_rule => (chief, "PUT", "{rules}/{created_id(chief.post(rules, form))}", form)
    :remove_rule => (chief, "DELETE", "{rules}/{created_id(chief.post(rules, form))}", "")
    :add_line => {
      leaves = add_destination(chief, @router_id, name, "tie")
      new = json.object().put("destination_id", leaves).put("source_id", other.camera).finish()
      (chief, "POST", "/tie-lines", new)
    }
    :remove_line => {
      leaves = add_destination(chief, @router_id, name, "tie")
      (chief, "DELETE", "/tie-lines/{created_id(link(chief, leaves, other.camera))}", "")
    }
    :revoke_key => (chief, "DELETE", "/panels/{@panel_id}/keys/{@key.text_at("id")}", "")
  }

  Prepared { client, method, path, body }
}

// The locks that another copy of the server holds while each of these booths has a salvo under way.
fn salvos_elsewhere(booths: [Booth]) -> sql.Statement {
  """
    select pg_advisory_xact_lock(hashtextextended(current_schema() || st_key.id, 0))
    from router, panel, st_key
    where router.id = any({booths.map(booth => booth.router_id)})
      and panel.id = any({booths.map(booth => booth.panel_id)})
      and st_key.id = any({booths.map(booth => booth.key.text_at("id"))})
    for no key update of router, panel for key share of st_key
    """
}

// There are more of them than the server has connections to the database.
test "no kind of call holds up others while it waits, whether for one salvo or for many" {
  set_time_limit(5m)
  with_station(station => {
    (waiter, salvos) = (each(Waiter.all), each(1, 18))
    booths = List.filled_by(salvos, i => add_booth(station.chief, "Booth {i}"))
    calls = List.filled_by(18, i => booths[i % salvos].prepare(station.chief, waiter, "Call {i}"))
    answers = station.expect_no_hold_up(salvos_elsewhere(booths), () => tasks.map(calls, call => {
      began = Clock.monotonic()
      status = call.client.call(call.method, call.path, call.body).status()
      (status, Clock.monotonic() - began)
    }))

    expect answers.all(((status, waited)) => status == waiter.status and waited > 1s)
  })
}

// The library keeps a session from ending during its edit's transaction.
test "calls that wait to end the session of a waiting edit hold up nobody else" {
  with_station(station => {
    Station { chief, camera, .. } = station
    ann_id = chief.post("/engineers", login_of("ann")).text_at("id")
    (ann, is_removed) = (log_in("ann"), each(true, false))
    (edits, endings) = station.expect_no_hold_up(
      "select from router where id = {station.studio} for no key update",
      () => tasks.all(
        () => tasks.map_index(36, i => {
          wait(10ms * i)
          ann.put("/ports/{camera}", `{"name": "CAM", "attributes": {}}`).status()
        }),
        () => tasks.map_index(18, _ => {
          wait(100ms)
          if is_removed { return chief.delete("/engineers/{ann_id}").status() }
          ann.post("/logout", "").status()
        }),
      ),
    )
    expect edits[0] == 200 and edits[35] == 401 and endings.has(204)
    expect ann.get("/routers").status() == 401
  })
}

// Runs `scene` while takes that are waiting for another copy have all of the seats.
fn Station.with_no_seat(self, scene: concurrent fn()) {
  booths = List.filled_by(9, i => add_booth(@chief, "Booth {i}"))
  (statuses, _) = overlap(
    salvos_elsewhere(booths),
    () => tasks.map(booths, booth => booth.take_camera().status()),
    scene,
    time: 3 * db_lock_time,
  )
  expect statuses == List.filled(9, 200)
}

test "a call that finds no seat waits only for its own router" {
  with_station(station => station.with_no_seat(() => {
    began = Clock.monotonic()
    (sent, edited) = overlap(
      "select from router where id = {station.master} for no key update",
      () => send_pairs(station.panel, [(station.black, station.wall)]).status(),
      () => station.clear_attributes(station.transmitter, "TX 1").status(),
    )
    expect (sent, edited) == (200, 200) and Clock.monotonic() - began < db_lock_time + 500ms
  }))
}

test "an edit or a revocation that finds no seat still goes ahead of a backlog" {
  with_station(station => station.with_no_seat(() => {
    Station { chief, panel, program, camera, monitor, .. } = station
    (own, kind) = ("/panels/{station.panel_id}", each(0..3))
    (statuses, edited, _) = station.during_backlog(
      () => tasks.map_index(8, i => {
        wait(50ms * i)  // The first has to arrive first, even if it needs a new connection.
        send_pairs(panel, [(if i == 0 { camera } else { program }, monitor)]).status()
      }),
      () => match kind {
        0 => chief.delete("{own}/keys/{station.key.text_at("id")}")
        1 => chief.post("{own}/rules", rule("Locked", "true"))
        else => station.clear_attributes(monitor, "MON")
      },
    )
    expect edited.status() == [204, 201, 200][kind]
    expect statuses == [200] + List.filled(7, [401, 403, 403][kind])
  }))
}

test "a key is revoked at once, though its take is waiting for another copy's salvo" {
  with_station(station => {
    booth = add_booth(station.chief, "Booth")
    began = Clock.monotonic()
    (sent, _) = overlap(
      "select from router for no key update",
      () => booth.take_camera(),
      () => {
        revoke(station.chief, booth.panel_id, booth.key)
        expect Clock.monotonic() - began < db_lock_time
      },
    )
    expect sent.status() == 401 and logged() == []
  })
}

test "calls get 503 if a lock is held for over 30 s, with a seat or without" {
  with_station(station => {
    booths = List.filled_by(9, i => add_booth(station.chief, "Booth {i}"))
    (statuses, edited) = overlap(
      "select from router for no key update",
      () => tasks.map(booths, booth => booth.take_camera().status()),
      () => station.clear_attributes(station.camera, "CAM").status(),
      time: 35s,
    )
    expect statuses == List.filled(9, 503) and edited == 503 and logged() == []
  })
}
