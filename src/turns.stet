// Where a call waits for its turn. It could just wait for the locks in access.stet, but it would
// then hold one of the few database connections that everyone shares. The lines here are one
// copy's, so it's still those locks that keep it safe.
import error
import settings
import tasks
import server/api_keys_sql
import server/db
import server/http { SignedIn }
import server/slots
import ./access { Busy, Lock }
import ./origins

const open_calls = slots.Limit { name: "calls of a panel", max_per_key: 64 }

// This is long enough for a full line of salvos that each take all the CPU time that they may.
pub const time_limit = 10m

// With a time limit of its own, a waiting call doesn't use up one of the usual requests' slots.
pub const may_wait = http.Options { time_limit }

// Those behind a salvo wait for it, so once it has its turn, it has only a usual request's time.
const turn_limit = 30s

// One try at a call. It's a transaction, which begins by passing these locks to `access.wait_for`.
type Work<R> = fn([Lock]) -> R fails error.Error | Busy

// ## Panels

// Runs `work` once it's the turn of the caller's panel, and of each router that has one of these
// ports. It also waits for the call that's under way on any router whose source one of
// `same_as_ids` shows. Fails with 429 if that panel has too many calls open.
pub fn wait_then<R: Owned>(
  caller: SignedIn<Text>,
  port_ids: [Int],
  same_as_ids: [Int],
  work: Work<R>,
) -> R {
  panel = Lock.panel(access.panel_id_of(api_keys_sql.device_of(caller)))
  key = Lock.key(access.key_id_of(caller))
  slots.try_run(open_calls, "{panel}", () => in_lines("turn", [panel, key], () => {
    named = db.snapshot(tx => access.routers_of(edit tx, port_ids))
    in_lines("turn", access.routers_locks(named), () => use_routers(named, same_as_ids, work))
  })) else fail too_many_calls()
}

// Where a `same_as` leads isn't settled until the call has its turn, and by then it's too late to
// join another router's line without a deadlock. So each router has a second line, which a call
// only joins once it has all of its turns.
fn use_routers<R: Owned>(named: [Int], same_as_ids: [Int], work: Work<R>) -> R {
  var ids: List<Int> = named
  if not same_as_ids.is_empty() {
    ids += db.snapshot(tx => origins.routers(edit tx, same_as_ids))
  }

  in_lines("use", access.routers_locks(ids), () => tasks.limit_waits(turn_limit, () => {
    // The library's check would keep the key from being revoked for the whole of a wait.
    // `access.admit_panel` checks it afterward.
    db.skip_caller_check(() => work([]) catch Busy(busy) { when_free(busy.locks, work) })
  }))
}

// As with the locks, everyone goes in the same order, so nobody deadlocks.
fn in_lines<R>(kind: Str, locks: [Lock], work: fn() -> R fails error.Error) -> R fails error.Error {
  first = locks.first() else return work()
  in_line("{kind} of {first}", 1, () => {
    in_gate(first, whole_gate, () => {})

    // allow(may-not-terminate): each call has one lock fewer, and a salvo needs at most 3,000.
    in_lines(kind, locks[1..], work)
  })
}

// ## Engineers

// Runs an engineer's `work`. If it has to wait, it goes ahead of the panels' calls that are
// waiting.
pub fn go_ahead<R: Owned>(work: Work<R>) -> R {
  tasks.limit_waits(turn_limit, () => work([])) catch Busy(busy) {
    in_engineers_lines(
      busy.locks,
      () => tasks.limit_waits(turn_limit, () => when_free(busy.locks, work)),
    )
  }
}

// Engineers have a line of their own, which lets through as many as could have seats. If it were
// only one, another copy's backlog would get a salvo in between every two edits.
fn in_engineers_lines<R>(locks: [Lock], work: fn() -> R fails error.Error) -> R fails error.Error {
  first = locks.first() else return work()
  in_gate(first, 1, () => in_line("engineers at {first}", seat_count(), () => {
    // allow(may-not-terminate): each call has one lock fewer, and a release needs at most 1,000.
    in_engineers_lines(locks[1..], work)
  }))
}

// Runs `work`, which ends an engineer's sessions. The library has that wait for any of their edits
// that has a seat, and holds a connection meanwhile, so only one such call runs at a time.
pub fn end_sessions<R>(work: fn() -> R fails error.Error) -> R { in_line("sessions", 1, work) }

// Like `go_ahead`, for calls that an engineer may send in bulk. While their sessions are being
// ended, each try waits inside the library, so they get only two at a time without a seat.
pub fn go_ahead_in_pairs<R: Owned>(engineer_id: Str, work: Work<R>) -> R {
  go_ahead(locks => {
    if not locks.is_empty() { return work(locks) }
    in_line("tries of {engineer_id}", 2, () => work(locks))
  })
}

// ## Locks that are held

// A call with a seat may hold a connection while it waits for locks. That keeps its place at the
// database, so another copy's backlog can't shut it out.
pub data Seats { count: Int }

fn seat_count() -> Int { settings.Given<Seats>.get().count }

// Tries `work` again, once it can have the locks that it was refused. The seats may all be held for
// as long as some unrelated salvo takes, so until it gets one, it keeps looking at those locks.
fn when_free<R: Owned>(refused: [Lock], work: Work<R>) -> R {
  var locks: List<Lock> = refused
  var pause = 5ms
  while not tasks.is_canceled() {
    return try_again(locks, pause, work) catch Busy(busy) {
      locks = Set.of(locks + busy.locks).keys()
      pause = min(2 * pause, 100ms)
      continue
    }
  }

  fail too_late()
}

fn try_again<R: Owned>(locks: [Lock], pause: Duration, work: Work<R>) -> R {
  seated = slots.run_when_free("seats", () => seat_count(), pause, () => work(locks))
  if take seated is some(reply) { return reply }

  // However many calls have no seat, they look on one connection.
  in_line("looks", 1, () => db.skip_caller_check(() => db.transaction(tx => {
    tx.rollback()
    access.check_free(edit tx, locks)
  })))

  work([])
}

// ## Lines and gates

fn in_line<R, E>(name: Str, width: Int, work: fn() -> R fails E) -> R {
  slots.run_when_free(name, () => width, time_limit, work) else fail too_late()
}

// An engineer's call stands in a lock's gate until it's done, and a panel's needs the whole gate
// to pass. One line for both wouldn't do, since a line has its callers take turns.
const whole_gate = 1 << 30

fn in_gate<R>(lock: Lock, width: Size, work: fn() -> R fails error.Error) -> R {
  slots.run_when_free_by_size("gate of {lock}", width, whole_gate, time_limit, work)
    else fail too_late()
}

fn too_late() -> error.Error { error.unavailable("a call's turn didn't come in time") }

fn too_many_calls() -> error.Error {
  refusal =
    error.new(429, "a panel can have {open_calls.max_per_key} calls open", code: "too_many_calls")
  error.with_retry_after(refusal, 1s)
}
