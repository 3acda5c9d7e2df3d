// Applies a panel's call at most once under each Idempotency-Key. The library's usual idempotency
// keys belong to the API key that sent them, and its others can't be used in a salvo's kind of
// transaction.
import error
import sha256
import sql { Row }
import server/db { Tx }
import server/http { Body, Request, Response }
import ./access { Panel }

const lifetime = 24h

// Hashes of an Idempotency-Key, and of the request that came with it.
pub type Key { sum: List<u8>, request_sum: List<u8> }

// Returns none if the panel sent no Idempotency-Key.
pub fn key_of(request: Request, body: Body) -> Key? {
  text = try (request.header("idempotency-key") catch _ { fail odd_key() })
  if text.is_empty() { fail odd_key() }
  Key {
    sum: sha256.sha256(text),
    request_sum: sha256.sha256(concat([request.target(), "\n", body.bytes])),
  }
}

// This is the library's refusal on the other routes.
fn odd_key() -> error.Error {
  refusal = error.bad_request("must be sent once, and can't be empty", code: "odd_key")
  error.with_field(refusal, "idempotency-key")
}

data Earlier is Row { request_sum: List<u8>, body: Text }

// Returns the first reply to a repeat, and otherwise `judge`'s. A refusal is rolled back, and isn't
// remembered. The panel's lock keeps a twin out until this transaction ends.
pub fn answer<E>(
  edit tx: Tx,
  panel: Panel,
  key: Key?,
  judge: fn(edit Tx) -> Response fails E | error.Error,
) -> Response {
  if key is some(sent) and recall(edit tx, panel, sent) is some(earlier) {
    tx.rollback()
    if earlier.request_sum != sent.request_sum { return key_reused() }
    return http.json(200, earlier.body).as_repeat()
  }

  response = judge(edit tx)
  if response.status != 200 {
    tx.rollback()
  } else if key is some(sent) {
    remember(edit tx, panel, sent, response.bytes()?.utf8() else panic("a receipt is JSON"))
  }

  response
}

// This is the library's reply on engineers' routes, byte for byte. It's written out because the
// library only makes it for its own keys.
fn key_reused() -> Response {
  body = `{"error":"this key was already used for a different request","code":"key_reused"}`
  http.json(409, body).header("x-key-conflict", "key_reused")
}

fn recall(edit tx: Tx, panel: Panel, key: Key) -> Earlier? {
  tx.one<Earlier>(
    "select * from {panel.replies()} where key_sum = {key.sum} and made_at > now() - {lifetime}"
  )
}

// It also clears a few of the panel's expired replies, so that no take waits for a whole day's.
fn remember(edit tx: Tx, panel: Panel, key: Key, body: Str) {
  tx.execute("""
    delete from {panel.replies()}
    where made_at <= now() - {lifetime} and key_sum = any({key.sum}::bytea || array(
      select expired.key_sum from {panel.replies()} expired
      where expired.made_at <= now() - {lifetime} order by expired.made_at limit 10))
    """)
  tx.execute("""
    insert into {panel.replies()} (panel_id, key_sum, request_sum, body, made_at)
    values ({panel.id}, {key.sum}, {key.request_sum}, {body}, now())
    """)
}
