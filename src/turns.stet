// Where a salvo or a release waits for its turn. It would wait for the locks in access.stet anyway,
// but it would then hold one of the few database connections that everyone shares, and the lock on
// its key. The lines here are one copy's, so it's still those locks that keep it safe.
import error
import tasks
import server/api_keys_sql
import server/db
import server/http { SignedIn }
import server/slots
import ./access
import ./origins

const open_calls = slots.Limit { name: "calls of a panel", max_per_key: 64 }

// This is long enough for a full line of salvos that each take all the CPU time that they may.
pub const time_limit = 10m

// Those behind a salvo wait for it, so once it has its turn, it has only a usual request's time.
const turn_limit = 30s

// Runs `work` once it's the turn of the caller's panel, and of each router that has one of these
// ports. It also waits for the call that's under way on any router whose source one of
// `same_as_ids` shows. Fails with 429 if that panel has too many calls open.
pub fn wait_then<R: Owned>(
  caller: SignedIn<Text>,
  port_ids: [Int],
  same_as_ids: [Int],
  work: fn() -> R fails error.Error,
) -> R {
  panel = "panel {api_keys_sql.device_of(caller)}"
  slots.try_run(open_calls, panel, () => in_line(panel, () => {
    named = routers_in_order(port_ids)
    in_routers_lines("turn", named, () => use_routers(named, same_as_ids, work))
  })) else fail too_many_calls()
}

// Where a `same_as` leads isn't settled until the call has its turn, and by then it's too late to
// join another router's line without a deadlock. So each router has a second line, which a call
// only joins once it has all of its turns.
fn use_routers<R: Owned>(named: [Int], same_as_ids: [Int], work: fn() -> R fails error.Error) -> R {
  var ids = Set.of(named)
  if not same_as_ids.is_empty() {
    ids.extend(db.snapshot(tx => origins.routers(edit tx, same_as_ids)))
  }

  in_routers_lines("use", ids.keys().sorted(), () => tasks.limit_waits(turn_limit, work))
}

// Runs an engineer's `work` ahead of the panels' calls that are waiting for these ports' routers.
pub fn go_ahead<R: Owned>(port_ids: [Int], work: fn() -> R fails error.Error) -> R {
  in_engineers_lines(routers_in_order(port_ids), work)
}

// As with the locks, everyone goes in the same order, so nobody deadlocks.
fn routers_in_order(port_ids: [Int]) -> List<Int> {
  db.snapshot(tx => access.routers_of(edit tx, port_ids)).sorted()
}

fn in_routers_lines<R>(kind: Str, ids: [Int], work: fn() -> R fails error.Error) -> R
    fails error.Error {
  first = ids.first() else return work()
  in_line("{kind} of router {first}", () => {
    in_gate(first, whole_gate, () => {})

    // allow(may-not-terminate): each call has one id fewer, and a salvo needs at most 3,000.
    in_routers_lines(kind, ids[1..], work)
  })
}

// Engineers have a line of their own, so that only one of them waits at a router's lock.
fn in_engineers_lines<R>(ids: [Int], work: fn() -> R fails error.Error) -> R fails error.Error {
  first = ids.first() else return tasks.limit_waits(turn_limit, work)

  // allow(may-not-terminate): each call has one id fewer, and a release names at most 1,000.
  in_gate(first, 1, () => in_line("engineers {first}", () => in_engineers_lines(ids[1..], work)))
}

fn in_line<R>(name: Str, work: fn() -> R fails error.Error) -> R {
  slots.run_when_free(name, () => 1, time_limit, work) else fail too_late()
}

// An engineer's call stands in a router's gate until it's done, and a panel's needs the whole gate
// to pass. One line for both wouldn't do, since a line has its callers take turns.
const whole_gate = 1 << 30

fn in_gate<R>(router_id: Int, width: Size, work: fn() -> R fails error.Error) -> R {
  slots.run_when_free_by_size("gate {router_id}", width, whole_gate, time_limit, work)
    else fail too_late()
}

fn too_late() -> error.Error { error.unavailable("a call's turn didn't come in time") }

fn too_many_calls() -> error.Error {
  refusal =
    error.new(429, "a panel can have {open_calls.max_per_key} calls open", code: "too_many_calls")
  error.with_retry_after(refusal, 1s)
}
