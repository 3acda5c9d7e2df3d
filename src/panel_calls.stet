// What every call that changes something for a panel goes through: it waits for its turn, its key
// is checked, and it's answered at most once under its Idempotency-Key. These can't be `change`
// routes, since those would have begun their transaction before the wait.
import error
import server/db { Tx }
import server/http { Body, Request, Response, SignedIn }
import ./access { Busy, Lock, Panel }
import ./once
import ./turns

// One try at a call. `locks` are those that it has a seat to wait for.
pub type Turn { caller: read SignedIn<Text>, key: once.Key?, locks: [Lock] }

// Waits as `turns.run_panel_call` does. Routes need different kinds of transaction, so `transact`
// opens its own, and calls `Turn.answer` in it.
pub fn serve(
  caller: SignedIn<Text>,
  request: Request,
  body: Body,
  port_ids: [Int],
  same_as_ids: [Int],
  transact: fn(Turn) -> Response fails error.Error | Busy,
) -> Response {
  key = once.key_of(request, body)
  turns.run_panel_call(caller, port_ids, same_as_ids, locks => {
    transact(Turn { caller, key, locks })
  })
}

// Admits the panel, and returns the first reply if the call is a repeat, and otherwise `judge`'s.
pub fn Turn.answer<E>(
  self,
  edit tx: Tx,
  judge: fn(Panel, edit Tx) -> Response fails E | error.Error,
) -> Response {
  access.wait_for(edit tx, @locks)
  panel = access.admit_panel(edit tx, @caller)
  once.answer(edit tx, panel, @key, same => judge(panel, edit same))
}
