// The transactions of engineers' calls that take a lock, and so may have to wait for a salvo. If
// one fails with `Busy`, it waits in turns.stet and is run again.
import error
import type_parts
import server/db { Tx }
import server/http { Input, Request, Response, SignedIn }
import server/idempotency_sql
import server/marks
import server/repeats
import server/row_ids { Searchable }
import server/verbs { Caller, Outcome }
import ./access { Busy, Engineer }
import ./turns

// Use this in place of `db.transaction`.
pub fn transaction<R: Owned>(work: marks.Change<Tx, R, Busy>) -> R {
  turns.run_engineer_call(locks => db.transaction(tx => {
    access.wait_for(edit tx, locks)
    work(edit tx)
  }))
}

// Use this in place of `idempotency_sql.write`.
pub fn write_once(
  request: Request,
  caller: SignedIn<Text>,
  work: marks.Change<Tx, Response, Busy>,
) -> Response {
  turns.run_engineer_call(locks => idempotency_sql.write(request, caller, tx => {
    access.wait_for(edit tx, locks)
    work(edit tx)
  }))
}

// Use this in place of `router.change`.
pub inline fn add_edit_route<A: record of Input, R: Searchable + Outcome of db.Recorded>(
  edit router: http.Router<Text>,
  route: Route<A>,
  handler: pure fn(Engineer, edit Tx, ..A) -> R fails error.Error | Busy allowing marks.InTx,
) {
  from handler

  router.with(turns.may_wait, group => group.writes(route.planned, call => {
    key = repeats.key_sent(call)
    turns.run_engineer_edit(call.by.id, locks => {
      verbs.change_once<http.Router<Text>, Engineer, A, R>(call, key, :optional, (engineer, tx) => {
        inputs = call.inputs<A>()
        access.wait_for(edit tx, locks)
        handler(engineer, edit tx, ..inputs)
      })
    })
  }))
}

type Planned = http.Planned<http.Writes, SignedIn<Text>>

// A method and a path, as in "PUT /ports/:id", for a handler whose inputs are A.
pub type Route<A> { planned: read Planned }

pub Route<A: record of Input> is FromLiteral<()> {
  fn plan(pieces: [Str], _known: [type_parts.Nothing?]) -> Planned fails type_parts.Refused {
    http.plan<http.Writes, Text, SignedIn<Text>>(pieces[0], Engineer.checks, http.taken_by<A>)
  }

  fn fill(plan: Planned, .._holes: ()) -> Route<A> { Route { planned: plan } }
}
