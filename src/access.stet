// Who is calling, and which rows they may reach. A statement takes each table from one of these
// functions, so a handler can't reach a table without the caller that it asks for.

import error
import sql
import server/api_keys_sql
import server/auth
import server/db { Tx }
import server/http { SignedIn }
import server/members_sql
import server/row_ids
import server/tables
import server/verbs
import ./database

// ## Callers

// The bearer token is an engineer's session or a panel's key.
pub fn sign_in(request: http.SignInRequest) -> auth.SignIn<Text> {
  by_session = members_sql.identify_caller(request, database.accounts)
  if by_session is not :unknown { return by_session }
  api_keys_sql.by_api_key(request.bearer(), members_sql.account_of)
}

// A panel's key only works on a route that's under options which name its kind.
pub const engineers_and_panels = http.Options { caller_kinds: ["_", "device"] }
pub const panels_only = http.Options { caller_kinds: ["device"] }

pub fn has_a_key(caller: SignedIn<Text>) -> Bool { api_keys_sql.caller_key_id(caller) is not none }

pub fn key_id_of(caller: SignedIn<Text>) -> Text {
  api_keys_sql.caller_key_id(caller) else panic("a panel signs in with a key")
}

pub fn panel_id_of(device: Str) -> Int {
  device.to_int() else panic("a key's device is the id of its panel")
}

// A person who has logged in. All engineers share the whole plant.
pub check Engineer { pub readonly session: SignedIn<Text> }

pub Engineer is verbs.Caller<Text> {
  checks = ["engineer"]

  fn admit(take by: SignedIn<Text>, _given: (), edit _tx: verbs.NoDatabase) -> Engineer {
    // A key gets this far only if the route is put under options that name its kind by mistake.
    if has_a_key(by) { fail error.forbidden() }
    Engineer { session: by }
  }
}

// A panel whose key is live, and whose lock this transaction holds.
pub check Panel { pub readonly id: Int }

// Fails with 401 for any other caller. Revoking the key, or editing the panel's rules, then waits
// for this transaction to end.
pub fn admit_panel(edit tx: Tx, caller: SignedIn<Text>) -> Panel {
  claim if succeeds { lock_panel(_, result.id) returned _ }

  id = panel_id_of(api_keys_sql.lock_device(edit tx, caller))
  lock_panel(edit tx, id)
  lock_key(edit tx, key_id_of(caller))
  Panel { id }
}

// A panel by its id, or an engineer by their name.
pub type Who = panel(Int) | engineer(Text)

// An engineer, or a panel that `admit_panel` has let in.
pub check Releaser { pub readonly who: Who }

pub fn Panel.as_releaser(self) -> Releaser { Releaser { who: :panel(@id) } }

// Fails with 401 unless the caller is an engineer who still has an account.
pub fn admit_engineer_releaser(edit tx: Tx, caller: SignedIn<Text>) -> Releaser {
  if has_a_key(caller) { fail error.new(401) }
  name = tx.one<Text>("select name from {members_sql.member_names()} member where id = {caller.id}")
  Releaser { who: :engineer(name else fail error.new(401)) }
}

// ## Locks
// A panel's lock covers its rules and its replies. A router's covers its ports, its crosspoints,
// the holds on its destinations, and the tie-lines that enter or leave it. A key's keeps it from
// being revoked. Take the lock before you read what you'll act on. Each lasts until the transaction
// ends.
pub type Lock = panel(Int) | key(Text) | router(Int)

// A wait for a lock would hold a database connection. So if another transaction has any of those
// that it's asked for, a function fails with this, and leaves the waiting to turns.stet.
pub data Busy { locks: List<Lock> }

// Fails with 404 if there's no such panel.
fn lock_panel(edit tx: Tx, id: Int) {
  rows = Panels.rows().where("id = {id}")
  if tx.one<Int>("select id from {rows} for no key update skip locked") is not none { return }
  _ = error.found(tx.one<Int>("select id from {rows}"))
  fail Busy { locks: [:panel(id)] }
}

// They all have to exist.
pub fn lock_routers(edit tx: Tx, ids: [Int]) {
  locks = routers_locks(ids)
  locked = tx.all<Int>(
    "select id from {Routers.rows()} where id = any({ids}) for no key update skip locked"
  )
  if locked.size < locks.size { fail Busy { locks } }
}

// They're in order, with no repeats.
pub fn routers_locks(ids: [Int]) -> List<Lock> {
  Set.of(ids).keys().sorted().map(id => Lock.router(id))
}

// `lock_device` holds a key's row too, but the library can only wait for that.
pub fn lock_key(edit tx: Tx, id: Str) {
  if tx.one<Bool>("select pg_try_advisory_xact_lock({number_of_key(id)})") != true {
    fail Busy { locks: [:key(id)] }
  }
}

fn number_of_key(id: Str) -> sql.Fragment<Lock> { "hashtextextended(current_schema() || {id}, 0)" }

// Takes these locks, and waits for any that are held. Call it before the transaction holds any.
// Everyone then waits for them in the same order, so nobody deadlocks.
pub fn wait_for(edit tx: Tx, locks: [Lock]) {
  for lock in locks.sorted_by(each_lock => "{each_lock}") {
    match lock {
      :panel(id) =>
        _ = tx.one<Int>("select id from {Panels.rows()} where id = {id} for no key update")
      :key(id) => _ = tx.one<Text>("select pg_advisory_xact_lock({number_of_key(id)})")
      :router(_) => {}
    }
  }

  ids = routers_in(locks)
  if ids.is_empty() { return }
  _ = tx.all<Int>(
    "select id from {Routers.rows()} where id = any({ids}) order by id for no key update"
  )
}

// Fails with `Busy` if any of these locks is held.
pub fn check_free(edit tx: Tx, locks: [Lock]) {
  for lock in locks {
    match lock {
      :panel(id) => lock_panel(edit tx, id)
      :key(id) => lock_key(edit tx, id)
      :router(_) => {}
    }
  }

  lock_routers(edit tx, routers_in(locks))
}

fn routers_in(locks: [Lock]) -> List<Int> {
  locks.filter_map(lock => if lock is :router(id) { some(id) } else { none })
}

// ## Tables

type Everything<T> = sql.Writable<T, sql.Everyone>

pub type Routers {}
Routers is tables.Shared { name = "router" }

pub Routers is row_ids.Table {
  Key = Int
  fn column() -> row_ids.Column { Routers.whole().ids_in("id") }
}

pub fn routers() -> sql.Rows<Routers> { Routers.rows().read_only() }
pub fn Engineer.routers(self) -> Everything<Routers> { Routers.rows() }

pub type Ports {}

Ports is tables.Shared {
  name = "port"
  fixed = ["router_id", "kind"]
}

pub Ports is row_ids.Table {
  Key = Int
  fn column() -> row_ids.Column { Ports.whole().ids_in("id") }
}

pub fn ports() -> sql.Rows<Ports> { Ports.rows().read_only() }

// A port never moves to another router, so this needs no lock.
pub fn routers_of(edit tx: Tx, port_ids: [Int]) -> List<Int> {
  tx.all<Int>("select distinct router_id from {ports()} where id = any({port_ids})")
}

pub fn Engineer.lock_ports(self, edit tx: Tx, router_id: Int) -> Everything<Ports> {
  lock_routers(edit tx, [router_id])
  Ports.rows().restrict_to("router_id = {router_id}")
}

pub type Panels {}
Panels is tables.Shared { name = "panel" }

pub Panels is row_ids.Table {
  Key = Int
  fn column() -> row_ids.Column { Panels.whole().ids_in("id") }
}

pub fn Engineer.panels(self) -> Everything<Panels> { Panels.rows() }

// A hold shows its panel's name to every caller.
pub data PanelName is sql.Row { id: Int, name: Text }
pub fn panel_names() -> sql.Rows<PanelName> { "select id, name from {Panels.rows()}" }

pub type Rules {}

Rules is tables.Shared {
  name = "rule"
  fixed = ["panel_id"]
}

pub Rules is row_ids.Table {
  Key = Int
  fn column() -> row_ids.Column { Rules.whole().ids_in("id") }
}

pub fn Engineer.rules(self) -> sql.Rows<Rules> { Rules.rows().read_only() }

// Fails with 404 if there's no such panel.
pub fn Engineer.lock_rules(self, edit tx: Tx, panel_id: Int) -> Everything<Rules> {
  lock_panel(edit tx, panel_id)
  Rules.rows().restrict_to("panel_id = {panel_id}")
}

pub fn Panel.rules(self) -> sql.Rows<Rules> { Rules.rows().where("panel_id = {@id}").read_only() }

pub type Replies {}
Replies is tables.Shared { name = "reply" }
pub fn Panel.replies(self) -> Everything<Replies> { Replies.rows().restrict_to("panel_id = {@id}") }

pub type LogEntries {}
LogEntries is tables.Shared { name = "log_entry" }

pub fn Engineer.log(self) -> sql.Rows<LogEntries> { LogEntries.rows().read_only() }

pub fn Panel.log(self) -> Everything<LogEntries> {
  LogEntries.rows().restrict_to("panel_id = {@id}")
}

// These two are only written through switching.stet, under their router's lock.
pub type CrosspointRows {}
CrosspointRows is tables.Shared { name = "crosspoint" }
pub fn crosspoints() -> sql.Rows<CrosspointRows> { CrosspointRows.rows().read_only() }

pub type TieLines {}
TieLines is tables.Shared { name = "tie_line" }
pub fn tie_lines() -> sql.Rows<TieLines> { TieLines.rows().read_only() }

pub type HoldRows {}

HoldRows is tables.Shared {
  name = "hold"
  fixed = ["destination_id", "panel_id", "since"]
}

pub fn holds() -> sql.Rows<HoldRows> { HoldRows.rows().read_only() }
pub fn Panel.holds(self) -> Everything<HoldRows> { HoldRows.rows().restrict_to("panel_id = {@id}") }

pub fn Releaser.holds(self) -> Everything<HoldRows> {
  :panel(id) = @who else return HoldRows.rows()
  HoldRows.rows().restrict_to("panel_id = {id}")
}

pub type HoldEntries {}
HoldEntries is tables.Shared { name = "hold_entry" }

pub fn Engineer.history(self) -> sql.Rows<HoldEntries> { HoldEntries.rows().read_only() }

pub fn Panel.history_to_write(self) -> Everything<HoldEntries> {
  HoldEntries.rows().restrict_to("panel_id = {@id}")
}

pub fn Releaser.history_to_write(self) -> Everything<HoldEntries> {
  :panel(id) = @who else return HoldEntries.rows()
  HoldEntries.rows().restrict_to("panel_id = {id}")
}
