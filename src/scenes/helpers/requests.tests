// The calls that scenes make, and ways to read their replies. A helper that returns an id expects
// 201.
import json
import server/scenarios { Reply, TestClient, anonymous, as_user }
import /src/holds { Hold }
import /src/sample_plant { as_sent, takes_of }
import /src/wiring { SentTake }

// ## Engineers

pub fn login_of(name: Str) -> Text {
  json.object().put("name", name).put("password", "the password of {name}").finish()
}

pub fn log_in(name: Str) -> TestClient {
  as_user(name).with_login(anonymous().post("/login", login_of(name)))
}

// ## Routers, ports and tie-lines

pub fn named(name: Str) -> Text { json.object().put("name", name).finish() }

pub fn add_router(engineer: TestClient, name: Str) -> Int {
  created_id(engineer.post("/routers", named(name)))
}

pub fn add_port(
  engineer: TestClient,
  router_id: Int,
  kind: Str,
  name: Str,
  attributes: Str,
) -> Reply {
  body = "\{\"kind\": \"{kind}\", \"name\": {json.quote(name)}, \"attributes\": {attributes}}"
  engineer.post("/routers/{router_id}/ports", body)
}

pub fn add_source(chief: TestClient, router_id: Int, name: Str, category: Str) -> Int {
  created_id(
    add_port(chief, router_id, "source", name, json.object().put("category", category).finish())
  )
}

pub fn add_destination(chief: TestClient, router_id: Int, name: Str, level: Str) -> Int {
  created_id(
    add_port(chief, router_id, "destination", name, json.object().put("level", level).finish())
  )
}

// Asks for a new tie-line.
pub fn link(chief: TestClient, destination_id: Int, source_id: Int) -> Reply {
  chief.post(
    "/tie-lines",
    json.object().put("destination_id", destination_id).put("source_id", source_id).finish(),
  )
}

// ## Panels, keys and rules

pub fn add_panel(engineer: TestClient, name: Str) -> Int {
  created_id(engineer.post("/panels", named(name)))
}

pub fn add_key(
  engineer: TestClient,
  panel_id: Int,
  password: Str = "the password of chief",
) -> Reply {
  body = json.object().put("label", "desk").put("password", password).finish()
  engineer.post("/panels/{panel_id}/keys", body)
}

// A panel that signs in with the key in this reply to `add_key`.
pub fn with_key(name: Str, added: Reply) -> TestClient {
  as_user(name).with_header("authorization", "Bearer {added.text_at("key")}")
}

// Revokes the key in this reply to `add_key`, and expects that to work.
pub fn revoke(chief: TestClient, panel_id: Int, added: Reply) {
  expect chief.delete("/panels/{panel_id}/keys/{added.text_at("id")}").status() == 204
}

pub fn rule(name: Str, forbids: Str) -> Text {
  json.object().put("name", name).put("forbids", forbids).finish()
}

// `form` comes from `rule`.
pub fn add_rule(engineer: TestClient, panel_id: Int, form: Str) -> Int {
  created_id(engineer.post("/panels/{panel_id}/rules", form))
}

// ## Takes and releases

// POST /takes
pub fn send_take(panel: TestClient, asked: SentTake) -> Reply {
  panel.post("/takes", json.encode(asked))
}

// POST /salvos
pub fn send_salvo(panel: TestClient, takes: [SentTake]) -> Reply {
  panel.post("/salvos", json.object().put("takes", takes).finish())
}

// Sends a salvo of plain takes, each of which is a source and a destination.
pub fn send_pairs(panel: TestClient, pairs: [(Int, Int)]) -> Reply {
  send_salvo(panel, as_sent(takes_of(pairs)))
}

pub fn release(caller: TestClient, ids: [Int]) -> Reply {
  caller.post("/releases", json.object().put("destination_ids", ids).finish())
}

// Sends a release that has to be accepted, and returns the ids that it freed.
pub fn released(caller: TestClient, ids: [Int]) -> List<Int> {
  reply = release(caller, ids)
  expect reply.status() == 200
  json.decode<List<Int>>(reply.json_at("released"))
}

// The same caller, sending this Idempotency-Key.
pub fn under(client: TestClient, text: Str) -> TestClient {
  client.with_header("idempotency-key", text)
}

// ## Replies

pub fn created_id(reply: Reply) -> Int {
  expect reply.status() == 201
  reply.int_at("id")
}

pub fn refusal_in(reply: Reply) -> Text {
  "{reply.status()} {reply.text_at("code")} for take {reply.int_at("take.position")}"
}

pub fn refusal_of_release(reply: Reply) -> Text {
  "{reply.status()} {reply.text_at("code")} for {reply.int_at("destination_id")}"
}

// The destinations in a reply to GET /holds.
pub fn held_ids(page: Reply) -> List<Int> {
  json.decode<List<Hold>>(page.json_at("items")).map(item => item.destination_id)
}
