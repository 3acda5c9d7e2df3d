// Engineers' accounts and sessions. The admin is the engineer who adds and removes the others.
import json { Json }
import server/account { Password }
import server/db { Page }
import server/http { Anyone, Created, NoLimit, Request, Response, Staff }
import server/idempotency_sql
import server/members
import server/members_sql
import server/verbs { Verbs }
import ./access { Engineer }
import ./api { NoSearch, Paged }
import ./database { accounts }
import ./turns

pub fn add_routes(edit router: http.Router<Text>) {
  router.with(members.slow, group => {
    group.write("POST /login", log_in)
    group.write("POST /password", change_password)
    group.write("POST /engineers", add_engineer)
  })

  router.read("GET /engineers", list_engineers)
  router.with(turns.may_wait, group => {
    group.write("POST /logout", log_out)
    group.write("DELETE /engineers/:id", remove_engineer)
  })
}

// The library slows down anyone who guesses at passwords.
fn log_in(_: Anyone<NoLimit>, request: Request) -> Response {
  members.log_in_by_name(request, accounts)
}

fn log_out(engineer: Engineer, request: Request) -> Response {
  turns.end_sessions(() => members.log_out(request, engineer.session, accounts))
}

data PasswordChange is Json { password: Password, new_password: Password }

// This ends the engineer's sessions, and replies with a new one.
fn change_password(engineer: Engineer, request: Request, change: PasswordChange) -> Response {
  turns.end_sessions(
    () => members.new_password(
      request,
      engineer.session,
      change.password,
      change.new_password,
      accounts,
      (_, member) => member.to_response(),
    )
  )
}

data NewEngineer is Json { name: Text, password: Text }

fn add_engineer(_: Staff<Text>, new: NewEngineer) -> Created<members.Member> {
  hash = members.hash_password(new.password, accounts)
  Created(db.transaction(tx => members.add_account(edit tx, new.name, hash, accounts).to_member()))
}

fn list_engineers(_: Staff<Text>, query: Paged<NoSearch>) -> Page<members.Member> {
  wanted = query.page
  found = members_sql.list(wanted.after else "", wanted.limit)
  Page { items: found.items, next: found.next }
}

// The panels' keys that this engineer made go on working, since those belong to the panels.
fn remove_engineer(admin: Staff<Text>, request: Request, id: Str) -> Response {
  turns.end_sessions(() => idempotency_sql.write(request, http.caller_of_staff(admin), tx => {
    members.remove_account(edit tx, id, members.as_staff(admin), accounts)
    http.empty(204)
  }))
}
