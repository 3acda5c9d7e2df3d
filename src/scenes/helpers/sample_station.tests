// The plant that most scenes run on. A simulation builds it again for each fault that it tries, so
// it's kept small, and each scene adds whatever else it needs.
import sql
import server/scenarios { Reply, TestClient }
import /src/main { with_server }
import ./overlaps { db_lock_time, overlap }
import ./requests {
  add_destination, add_key, add_panel, add_port, add_router, add_rule, add_source, created_id, link,
  log_in, rule, with_key,
}

pub const no_program_on_air: Str =
  `source.category = "program" and destination.level = "transmitter"`

// Two routers, each followed by its ports, with no tie-lines yet. The panel may not put a program
// on a transmitter, and `key` is the reply that gave it its key. The Ints are ids.
pub data Station {
  chief: TestClient,
  panel: TestClient,
  panel_id: Int,
  key: Reply,
  rule_id: Int,
  studio: Int,
  program: Int,
  camera: Int,
  unlabeled: Int,
  monitor: Int,
  spare_transmitter: Int,
  master: Int,
  black: Int,
  wall: Int,
  transmitter: Int,
}

fn build_station() -> Station {
  chief = log_in("chief")
  studio = add_router(chief, "Studio")
  master = add_router(chief, "Master")
  panel_id = add_panel(chief, "Studio 1")
  key = add_key(chief, panel_id)
  Station {
    chief,
    panel: with_key("panel", key),
    panel_id,
    key,
    rule_id: add_rule(chief, panel_id, rule("Not on air", no_program_on_air)),
    studio,
    program: add_source(chief, studio, "PGM", "program"),
    camera: add_source(chief, studio, "CAM", "camera"),
    unlabeled: created_id(add_port(chief, studio, "source", "AUX", `{}`)),
    monitor: add_destination(chief, studio, "MON", "monitor"),
    spare_transmitter: add_destination(chief, studio, "TX 2", "transmitter"),
    master,
    black: add_source(chief, master, "BLACK", "test"),
    wall: add_destination(chief, master, "WALL", "monitor"),
    transmitter: add_destination(chief, master, "TX 1", "transmitter"),
  }
}

pub fn with_station(scene: fn(Station)) { with_server(() => scene(build_station())) }

// ## Adding to it

pub data Tie { id: Int, leaves: Int, arrives: Int }

// Adds a tie-line from the studio's router to master control's.
pub fn Station.add_tie(self, name: Str) -> Tie {
  (leaves, arrives) =
    (add_destination(@chief, @studio, name, "tie"), add_source(@chief, @master, name, "tie"))
  Tie { id: created_id(link(@chief, leaves, arrives)), leaves, arrives }
}

// The older is first.
pub fn Station.add_two_ties(self) -> (Tie, Tie) { (@add_tie("TL 1"), @add_tie("TL 2")) }

pub fn Station.add_recorder(self, router_id: Int) -> Int {
  add_destination(@chief, router_id, "REC", "tape")
}

// It has no rules.
pub fn Station.add_free_panel(self, name: Str) -> TestClient {
  with_key(name, add_key(@chief, add_panel(@chief, name)))
}

// Neither has any rules.
pub data TwoPanels { mcr: TestClient, mcr_id: Int, desk: TestClient, desk_id: Int }

pub fn Station.add_two_panels(self) -> TwoPanels {
  (mcr_id, desk_id) = (add_panel(@chief, "MCR"), add_panel(@chief, "Desk"))
  mcr = with_key("mcr", add_key(@chief, mcr_id))
  desk = with_key("desk", add_key(@chief, desk_id))
  TwoPanels { mcr, mcr_id, desk, desk_id }
}

// ## Using it

// It keeps its name, since the database would hold up a new one whether or not we took a lock.
pub fn Station.clear_attributes(self, port_id: Int, name: Str) -> Reply {
  @chief.put("/ports/{port_id}", "\{\"name\": \"{name}\", \"attributes\": \{}}")
}

// Returns one field of each entry that this search finds, as JSON, newest first.
pub fn Station.history(self, field: Str, search: Str = "") -> Text {
  page = @chief.get("/hold-log?{search}")
  List.filled_by(page.int_at("items.size"), i => page.json_at("items.{i}.{field}")).join(" ")
}

// Runs `calls` while the studio's monitor can't be switched, as if the first of them were a slow
// salvo. `meanwhile` starts once they're all waiting, and this also returns whether it ended before
// the monitor was let go.
pub fn Station.during_backlog<A: Owned, B: Owned>(
  self,
  calls: concurrent fn() -> A,
  meanwhile: concurrent fn() -> B,
) -> (A, B, Bool) {
  lock: sql.Statement = "select from port where id = {@monitor} for update"
  began = Clock.monotonic()
  (a, (b, ended)) = overlap(lock, calls, () => (meanwhile(), Clock.monotonic()))
  (a, b, ended - began < db_lock_time)
}
