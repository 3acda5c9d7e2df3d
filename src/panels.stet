// Control panels, and the keys that they sign in with.
import error
import json { Json }
import sql { Row }
import server/account { Password }
import server/api_keys_sql { Key }
import server/auth
import server/db { Page, Tx }
import server/http { Created, Request, Response }
import server/idempotency_sql
import server/members
import server/row_ids { Id }
import server/verbs { Verbs }
import ./access { Engineer, Panels }
import ./api { Name, NoQuery, NoSearch, Paged }
import ./database { accounts }
import ./engineer_calls
import ./turns

pub fn add_routes(edit router: http.Router<Text>) {
  router.change("POST /panels", add_panel)
  router.read("GET /panels", list_panels)
  router.with(members.slow, group => group.write("POST /panels/:id/keys", add_key))
  router.read("GET /panels/:id/keys", list_keys)
  router.with(turns.may_wait, group => group.write("DELETE /panels/:id/keys/:key_id", revoke_key))
}

data NewPanel is Json { name: Name }
data PanelView is Json, Row { id: Id<Panels>, name: Text }

fn add_panel(engineer: Engineer, edit tx: Tx, new: NewPanel) -> Created<PanelView> {
  added = tx.execute_one<PanelView>("""
    insert into {engineer.panels()} (name) values ({new.name})
    on conflict (name) do nothing returning *
    """)
  Created(added else fail error.conflict("another panel has that name", code: "name_taken"))
}

fn list_panels(engineer: Engineer, query: Paged<NoSearch>) -> Page<PanelView> {
  db.page<PanelView>(engineer.panels(), "id", query.page)
}

pub fn check_exists(engineer: Engineer, edit tx: Tx, id: Int) {
  _ = error.found(tx.find<PanelView>(engineer.panels(), id))
}

// A key outlasts the session that makes it, so this takes the engineer's password too.
data NewKey is Json { label: Name, password: Password }

// The reply's "key" is the only time that it's shown.
fn add_key(engineer: Engineer, request: Request, id: Int, new: NewKey) -> Response {
  members.confirm_caller(request, engineer.session, new.password, accounts)
  idempotency_sql.write(request, engineer.session, tx => {
    check_exists(engineer, edit tx, id)
    token = auth.new_prefixed_token("panel_")
    options = api_keys_sql.Options { sessions: accounts.sessions() }
    rights = api_keys_sql.device_key_rights("{id}")
    key = api_keys_sql.add(edit tx, engineer.session, new.label, token, options, rights)
    http.json(201, json.encode(key)).with_token("key", token)
  })
}

data Keys is Json { items: List<Key> }

fn list_keys(engineer: Engineer, id: Int, _: NoQuery) -> Keys {
  Keys { items: keys_of(engineer, id) }
}

fn keys_of(engineer: Engineer, id: Int) -> List<Key> {
  _ = error.found(db.find<PanelView>(engineer.panels(), id))
  api_keys_sql.list_device_keys("{id}")
}

// The library doesn't say whether there was such a key. An engineer who mistypes one has to be
// told, or they'd believe that it was revoked.
fn revoke_key(engineer: Engineer, id: Int, key_id: Str) {
  if not keys_of(engineer, id).any(key => key.id == key_id) { fail error.not_found() }
  engineer_calls.transaction(tx => {
    access.lock_key(edit tx, key_id)
    api_keys_sql.revoke_device_keys(edit tx, "{id}", key_id)
  })
}
