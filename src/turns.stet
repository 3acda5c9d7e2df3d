// Where a call waits for its turn. It could just wait for the locks in access.stet, but it would
// then hold one of the few database connections that everyone shares. The queues here are one
// copy's, so it's still those locks that keep the data safe.
//
// A panel's call goes this way:
// 1. It's counted among its panel's open calls, or refused with 429.
// 2. It waits for its turn at its panel, at its key, and at each router that it names. It keeps
//    each turn until it's done.
// 3. It waits for the use of those routers, and of any that its `same_as` takes lead to.
// 4. At the head of each of those queues, it also waits until that lock's gate is empty.
// 5. It's tried, in a transaction.
//
// An engineer's call is tried at once. If that fails with `Busy`, the call stands in the gates of
// the locks that it was refused until it's done. That stops the panels' calls at step 4, so it only
// has to wait for the one that's under way.
//
// Either kind of call that has failed with `Busy` then asks for a seat, which is the right to hold
// a connection while it waits:
// - With a seat, it's tried again, and its transaction begins by waiting for those locks. That
//   keeps its place at the database, so another copy's backlog can't shut it out.
// - Without one, it looks at the locks now and then, and is tried again once they're free.
import error
import settings
import tasks
import server/api_keys_sql
import server/db
import server/http { SignedIn }
import server/slots
import ./access { Busy, Lock }
import ./origins

const open_calls = slots.Limit { name: "calls of a panel", max_per_key: 64 }

// This is long enough for a full queue of salvos that each take all the CPU time that they may.
pub const time_limit = 10m

// With a time limit of its own, a waiting call doesn't use up one of the usual requests' slots.
pub const may_wait = http.Options { time_limit }

// Those behind a salvo wait for it, so once it has its turn, it has only a usual request's time.
const turn_limit = 30s

// One try at a call. It's a transaction, which begins by passing these locks to `access.wait_for`.
type Work<R> = fn([Lock]) -> R fails error.Error | Busy

// ## Panels' calls

// Runs `work` at the turn of a call that names these ports, and wants the pictures that
// `same_as_ids` show. Fails with 429 if the caller's panel has too many calls open.
pub fn run_panel_call<R: Owned>(
  caller: SignedIn<Text>,
  port_ids: [Int],
  same_as_ids: [Int],
  work: Work<R>,
) -> R {
  panel = Lock.panel(access.panel_id_of(api_keys_sql.device_of(caller)))
  key = Lock.key(access.key_id_of(caller))
  slots.try_run(open_calls, "{panel}", () => in_panels_queues(:turn, [panel, key], () => {
    named = db.snapshot(tx => access.routers_of(edit tx, port_ids))
    in_panels_queues(
      :turn,
      access.routers_locks(named),
      () => use_routers(named, same_as_ids, work),
    )
  })) else fail too_many_calls()
}

fn use_routers<R: Owned>(named: [Int], same_as_ids: [Int], work: Work<R>) -> R {
  var ids: List<Int> = named
  if not same_as_ids.is_empty() {
    ids += db.snapshot(tx => origins.routers(edit tx, same_as_ids))
  }

  in_panels_queues(:use, access.routers_locks(ids), () => tasks.limit_waits(turn_limit, () => {
    // The library's check would keep the key from being revoked for the whole of a wait.
    // `access.admit_panel` checks it afterward.
    db.skip_caller_check(() => work([]) catch Busy(busy) { when_free(busy.locks, work) })
  }))
}

// Where a `same_as` leads isn't settled until the call has its turn, and by then it's too late to
// wait for a turn at another router without a deadlock. So each router has a second queue, for its
// use, which a call only joins once it has all of its turns.
type Stage = turn | use

// As with the locks, everyone goes in the same order, so nobody deadlocks.
fn in_panels_queues<R>(stage: Stage, locks: [Lock], work: fn() -> R fails error.Error) -> R
    fails error.Error {
  first = locks.first() else return work()
  in_queue(:panels(stage, first), () => {
    wait_for_empty_gate(first)

    // allow(may-not-terminate): each call has one lock fewer, and a salvo needs at most 3,000.
    in_panels_queues(stage, locks[1..], work)
  })
}

fn too_many_calls() -> error.Error {
  refusal =
    error.new(429, "a panel can have {open_calls.max_per_key} calls open", code: "too_many_calls")
  error.with_retry_after(refusal, 1s)
}

// ## Engineers' calls

// Runs `work`. If it has to wait, it goes ahead of the panels' calls that are waiting.
pub fn run_engineer_call<R: Owned>(work: Work<R>) -> R {
  tasks.limit_waits(turn_limit, () => work([])) catch Busy(busy) {
    in_engineers_queues(
      busy.locks,
      () => tasks.limit_waits(turn_limit, () => when_free(busy.locks, work)),
    )
  }
}

// Like `run_engineer_call`, for the edits that an engineer may send in bulk. While their sessions
// are being ended, each try waits inside the library, so only a few may be tried without a seat.
pub fn run_engineer_edit<R: Owned>(engineer_id: Str, work: Work<R>) -> R {
  run_engineer_call(locks => {
    has_a_seat = not locks.is_empty()
    if has_a_seat { return work(locks) }
    in_queue(:unseated_edits(engineer_id), () => work(locks))
  })
}

// Runs `work`, which ends an engineer's sessions. The library has that wait for any of their edits
// that has a seat, and holds a connection meanwhile, so only one such call runs at a time.
pub fn end_sessions<R: Owned>(work: fn() -> R fails error.Error) -> R {
  in_queue(:session_endings, work)
}

fn in_engineers_queues<R>(locks: [Lock], work: fn() -> R fails error.Error) -> R fails error.Error {
  first = locks.first() else return work()
  stand_in_gate(first, () => in_queue(:engineers(first), () => {
    // allow(may-not-terminate): each call has one lock fewer, and a release needs at most 1,000.
    in_engineers_queues(locks[1..], work)
  }))
}

// ## Seats

pub data Seats { count: Int }

// Tries `work` again, once it can have the locks that it was refused. The seats may all be held for
// as long as some unrelated salvo takes, so until it gets one, it keeps looking at those locks.
fn when_free<R: Owned>(refused: [Lock], work: Work<R>) -> R {
  var locks: List<Lock> = refused
  var pause = 5ms
  while not tasks.is_canceled() {
    return try_again(locks, pause, work) catch Busy(busy) {
      locks = Set.of(locks + busy.locks).keys()
      pause = min(2 * pause, 100ms)
      continue
    }
  }

  fail too_late()
}

fn try_again<R: Owned>(locks: [Lock], pause: Duration, work: Work<R>) -> R {
  seated = Queue.seats.run_within(pause, () => work(locks))
  if take seated is some(reply) { return reply }

  look_at(locks)
  work([])
}

// Fails with `Busy` if any of them is held. However many calls look, they share one connection.
fn look_at(locks: [Lock]) {
  in_queue(:looks, () => db.skip_caller_check(() => db.transaction(tx => {
    // A look takes the locks that are free, but has nothing to commit. This only marks the
    // transaction, which is rolled back when it ends, and so gives them straight back.
    tx.rollback()
    access.check_free(edit tx, locks)
  })))
}

// ## Queues

type Queue =
  | panels(Stage, Lock)
  | engineers(Lock)
  | unseated_edits(engineer_id: Text)
  | session_endings
  | seats
  | looks

// How many calls it lets through at once.
fn Queue.width(self) -> Int {
  match self {
    :panels(_, _) | :session_endings | :looks => 1
    :unseated_edits(_) => 2
    // If engineers went one at a time, another copy's backlog would get a salvo in after each.
    :engineers(_) | :seats => settings.Given<Seats>.get().count
  }
}

// Returns none, without running `work`, if the call isn't let through in that time.
fn Queue.run_within<R, E>(self, wait: Duration, work: fn() -> R fails E) -> R? {
  slots.run_when_free("{self}", () => @width(), wait, work)
}

fn in_queue<R, E>(queue: Queue, work: fn() -> R fails E) -> R {
  queue.run_within(time_limit, work) else fail too_late()
}

fn too_late() -> error.Error { error.unavailable("a call's turn didn't come in time") }

// ## Gates
// Any number of engineers' calls can stand in a lock's gate, and a panel's needs the whole of it to
// pass. One queue for both wouldn't do, since a queue has its callers take turns.

const whole_gate = 1 << 30

fn stand_in_gate<R>(lock: Lock, work: fn() -> R fails error.Error) -> R { in_gate(lock, 1, work) }

// It does no work in there, so that engineers can enter the gate while the call is under way.
fn wait_for_empty_gate(lock: Lock) {
  in_gate(lock, whole_gate, () => {})
}

fn in_gate<R>(lock: Lock, width: Size, work: fn() -> R fails error.Error) -> R {
  slots.run_when_free_by_size("gate of {lock}", width, whole_gate, time_limit, work)
    else fail too_late()
}
