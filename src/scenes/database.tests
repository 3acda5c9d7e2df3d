// The database's own rules, and opening one that an older build made.
import error
import sql
import server/db
import server/test_db
import /src/main { with_older_database }
import /src/sample_plant { holding }
import ./helpers/requests { add_key, log_in, send_pairs, send_take, with_key }
import ./helpers/sample_station { Station, TwoPanels, with_station }
import ./helpers/saved_rows { crosspoints, holds_saved, logged }

with main

// The message names the rule or the constraint that refused the write.
fn failure_of<T: Owned>(write: fn() -> T fails error.Error) -> Text {
  _ = write() catch e { return e.operator_message() }
  "nothing"
}

test "the database refuses a write that would make the log wrong" {
  with_station(station => {
    Station { program, camera, monitor, .. } = station
    _ = send_pairs(station.panel, [(camera, monitor)])
    _ = send_pairs(station.panel, [(program, monitor)])
    with db.Pool = db.new_pool(), db.Db = test_db.of_scene() {
      expect failure_of(() => db.execute("update crosspoint set source_id = {camera}"))
        .contains("each_change_has_a_new_entry")
      expect failure_of(
        () => db.execute("update crosspoint set source_id = {camera}, salvo_id = 99")
      ).contains("change_is_logged")
      expect failure_of(() => db.execute("update log_entry set made_at = now()"))
        .contains("entry_is_never_edited")
      expect failure_of(() => db.execute("delete from log_entry where salvo_id = 1"))
        .contains("entry_is_never_removed")
      for (salvo_id, refuser) in [
        (2, "one_entry_for_each_change"),
        (99, "entry_matches_its_crosspoint"),
      ] {
        expect failure_of(() => db.execute("""
          insert into log_entry (salvo_id, panel_id, made_at, router_id, destination_id, source_id,
            take_source_id, take_destination_id)
          select {salvo_id}, panel_id, made_at, router_id, destination_id, source_id,
            take_source_id, take_destination_id from log_entry where salvo_id = 2
          """))
          .contains(refuser)
      }
    }

    expect logged() == [(camera, monitor), (program, monitor)]
  })
}

// Makes a change to the crosspoints by hand, with its entry in the log under the salvo 99.
fn Station.log_by_hand(
  self,
  change: sql.Statement,
  destination_id: Int,
  previous_id: Int?,
  source_id: Int,
) {
  db.transaction(tx => {
    tx.execute(change)
    tx.execute("""
      insert into log_entry (salvo_id, panel_id, made_at, router_id, destination_id,
        previous_source_id, source_id, take_source_id, take_destination_id)
      values (99, {@panel_id}, now(), {@studio}, {destination_id},
        {previous_id}, {source_id}, {source_id}, {destination_id})
      """)
  })
}

test "the database holds an entry's previous source to what its crosspoint had" {
  with_station(station => {
    Station { studio, program, camera, unlabeled, monitor, spare_transmitter, .. } = station
    _ = send_pairs(station.panel, [(camera, monitor)])
    with db.Pool = db.new_pool(), db.Db = test_db.of_scene() {
      update: sql.Statement = "update crosspoint set source_id = {program}, salvo_id = 99"
      for wrong in [some(unlabeled), none] {
        expect failure_of(() => station.log_by_hand(update, monitor, wrong, program))
          .contains("entry_describes_the_change")
      }

      insert: sql.Statement =
        "insert into crosspoint values ({studio}, {spare_transmitter}, {program}, 99)"
      expect failure_of(() => station.log_by_hand(insert, spare_transmitter, camera, program))
        .contains("first_entry_has_no_previous_source")

      station.log_by_hand(update, monitor, camera, program)
      station.log_by_hand(insert, spare_transmitter, none, program)
    }

    expect logged() == [(camera, monitor), (program, monitor), (program, spare_transmitter)]
  })
}

test "the database doesn't let a crosspoint be removed, moved or put back under an old entry" {
  with_station(station => {
    Station { program, camera, monitor, spare_transmitter, .. } = station
    salvo_ids = [camera, program, camera].map(
      source => send_pairs(station.panel, [(source, monitor)]).int_at("salvo_id")
    )
    with db.Pool = db.new_pool(), db.Db = test_db.of_scene() {
      expect failure_of(() => db.execute("delete from crosspoint"))
        .contains("crosspoint_is_never_removed")
      expect db.execute("truncate crosspoint, log_entry") fails error.Error { status: 500, .. }

      move: sql.Statement = "update crosspoint set destination_id = {spare_transmitter}, source_id = {program}, salvo_id = 99"
      expect failure_of(() => station.log_by_hand(move, spare_transmitter, camera, program))
        .contains("entry_describes_the_change")

      // That salvo's entry is for just this change, from the camera to the program.
      expect failure_of(
        () => db.execute("update crosspoint set source_id = {program}, salvo_id = {salvo_ids[1]}")
      ).contains("entry_describes_the_change")
    }

    expect crosspoints() == [(camera, monitor)] and logged().size == 3
  })
}

test "the database refuses a write that would make the holds' history wrong" {
  with_station(station => {
    Station { black, wall, transmitter, .. } = station
    TwoPanels { mcr, mcr_id, .. } = station.add_two_panels()
    expect send_take(mcr, holding(black, transmitter, :lock)).status() == 200
    writes: List<(sql.Statement, Str)> = [
      ("update hold_entry set reason = 'News'", "hold_entry_is_never_edited"),
      ("delete from hold_entry", "hold_entry_is_never_removed"),
      ("insert into hold values ({wall}, {mcr_id}, 'lock', null, now())", "placing_has_an_entry"),
      ("update hold set mode = 'protect'", "change_of_hold_has_an_entry"),
      ("delete from hold", "release_has_an_entry"),
    ]
    entries: List<(Str, Int, Int?, Str)> = [
      ("placed", wall, 99, "hold_entry_matches_its_hold"),
      ("released", transmitter, none, "hold_entry_matches_its_hold"),
      ("placed", transmitter, 99, "hold_entry_follows_the_last"),
      ("changed", transmitter, 99, "hold_entry_follows_the_last"),
      ("released", wall, none, "hold_entry_follows_the_last"),
    ]
    with db.Pool = db.new_pool(), db.Db = test_db.of_scene() {
      for (write, refuser) in writes {
        expect failure_of(() => db.execute(write)).contains(refuser)
      }

      for (action, destination_id, salvo_id, refuser) in entries {
        expect failure_of(() => db.execute("""
          insert into hold_entry (action, made_at, destination_id, panel_id, mode, salvo_id)
          values ({action}, now(), {destination_id}, {mcr_id}, 'lock', {salvo_id})
          """))
          .contains(refuser)
      }
    }

    expect holds_saved() == ["{transmitter} {mcr_id} lock"]
      and station.history("action") == `"placed"`
  })
}

// How many steps come before create_hold. New ones go at the end, so this never changes.
const steps_before_holds = 21

test "a database from before holds opens with its routes, and nothing held" {
  inserts: Sql = """
    insert into router (name) values ('Master');
    insert into panel (name) values ('MCR');
    insert into port (router_id, kind, name, attributes)
      values (1, 'source', 'BLK', '\{}'), (1, 'destination', 'TX', '\{}');
    with switched as (insert into crosspoint values (1, 2, 1, nextval('salvo_id')))
    insert into log_entry (salvo_id, panel_id, made_at, router_id, destination_id, source_id,
      take_source_id, take_destination_id) values (1, 1, now(), 1, 2, 1, 1, 2)
    """
  with_older_database(steps_before_holds, inserts, () => {
    chief = log_in("chief")
    expect chief.get("/routers/1/crosspoints").json_at("items")
      == `[{"destination_id":2,"source_id":1,"origin_id":1,"hold":null}]`
    mcr = with_key("mcr", add_key(chief, 1))
    expect send_take(mcr, holding(1, 2, :lock)).int_at("changes.size") == 0
    expect holds_saved() == ["2 1 lock"]
  })
}
