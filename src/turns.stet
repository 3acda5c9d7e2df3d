// Where a salvo waits for its turn. It would wait for the locks in access.stet anyway, but it would
// then hold one of the few database connections that everyone shares, and the lock on its key. The
// lines here are one copy's, so it's still those locks that keep a salvo safe.
import error
import tasks
import server/api_keys_sql
import server/db
import server/http { SignedIn }
import server/slots
import ./access

const open_calls = slots.Limit { name: "calls of a panel", max_per_key: 64 }

// This is long enough for a full line of salvos that each take all the CPU time that they may.
pub const time_limit = 10m

// Those behind a salvo wait for it, so once it has its turn, it has only a usual request's time.
const turn_limit = 30s

// Runs `work` once it's the turn of the caller's panel, and of each router that has one of these
// ports. Fails with 429 if that panel has too many calls open.
pub fn wait_then<R: Owned>(
  caller: SignedIn<Text>,
  port_ids: [Int],
  work: fn() -> R fails error.Error,
) -> R {
  panel = "panel {api_keys_sql.device_of(caller)}"
  slots.try_run(open_calls, panel, () => in_line(panel, () => {
    router_ids = db.snapshot(tx => access.routers_of(edit tx, port_ids)).sorted()
    in_routers_lines(router_ids, work)
  })) else fail too_many_calls()
}

// As with the locks, everyone goes in the same order, so nobody deadlocks.
fn in_routers_lines<R>(ids: [Int], work: fn() -> R fails error.Error) -> R fails error.Error {
  first = ids.first() else return tasks.limit_waits(turn_limit, work)

  // allow(may-not-terminate): each call has one id fewer, and a salvo names at most 2,000.
  in_line("router {first}", () => in_routers_lines(ids[1..], work))
}

fn in_line<R>(name: Str, work: fn() -> R fails error.Error) -> R {
  slots.run_when_free(name, () => 1, time_limit, work)
    else fail error.unavailable("a salvo's turn didn't come in time")
}

fn too_many_calls() -> error.Error {
  refusal =
    error.new(429, "a panel can have {open_calls.max_per_key} calls open", code: "too_many_calls")
  error.with_retry_after(refusal, 1s)
}
