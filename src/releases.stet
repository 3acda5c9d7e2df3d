// The route by which a panel releases its own holds, or an engineer releases any.
import json { Json }
import sql { Row }
import server/db { Tx }
import server/http { Body, Request, Response, SignedIn }
import server/verbs { Verbs }
import ./access { Releaser }
import ./engineer_calls
import ./holds { NotHolder }
import ./panel_calls
import ./turns

pub fn add_routes(edit router: http.Router<Text>) {
  options = http.Options { ..access.engineers_and_panels, time_limit: turns.time_limit }
  router.with(options, group => group.write("POST /releases", send_release))
}

type Ids = List<Int> where 1 <= it.size <= 1_000, "must have 1 to 1000 ids"
data Release is Json { destination_ids: Ids }

fn send_release(
  caller: SignedIn<Text>,
  request: Request,
  body: Body,
  release: Release,
) -> Response {
  ids = release.destination_ids
  if not access.has_a_key(caller) { return release_for_engineer(caller, request, ids) }

  panel_calls.serve(caller, request, body, ids, [], turn => db.transaction(tx => {
    turn.answer(edit tx, (panel, same) => judge_and_release(panel.as_releaser(), edit same, ids))
  }))
}

fn release_for_engineer(caller: SignedIn<Text>, request: Request, ids: [Int]) -> Response {
  engineer_calls.write_once(request, caller, tx => {
    releaser = access.admit_engineer_releaser(edit tx, caller)

    // What's kept for repeats has only numbers.
    judge_and_release(releaser, edit tx, ids).any_repeat()
  })
}

data Destination is Row { id: Int, router_id: Int }
data Receipt is Json { released: List<Int> }

fn judge_and_release(releaser: Releaser, edit tx: Tx, ids: [Int]) -> Response {
  // A port never goes, or changes its kind or its router, so this can be read before the lock.
  found = tx.all<Destination>(
    "select * from {access.ports()} where id = any({ids}) and kind = 'destination'"
  )
  router_of = Map.of(found, destination => (destination.id, destination.router_id))
  if ids.first_where(id => not router_of.has(id)) is some(id) {
    return refuse(:unknown_destination, id)
  }

  access.lock_routers(edit tx, router_of.values())
  released = holds.release(edit tx, releaser, ids) catch NotHolder(refusal) {
    return refuse(:not_holder, refusal.destination_id)
  }

  http.json(200, json.encode(Receipt { released }))
}

table Code            | status: u16 | meaning: Str {
  not_holder          | 403         | "is held by another panel"
  unknown_destination | 422         | "isn't a destination"
}

// `error` and `code` are as in the server's other failures.
data Refusal is Json { error: Text, code: Code, destination_id: Int }

fn refuse(code: Code, destination_id: Int) -> Response {
  refusal = Refusal { error: "port {destination_id} {code.meaning}", code, destination_id }
  http.json(code.status, json.encode(refusal))
}
