// Applies a panel's call at most once under each Idempotency-Key. The library's usual idempotency
// keys belong to the API key that sent them, and these belong to its panel.
import error
import json
import server/api_keys_sql
import server/db { Tx }
import server/http { Body, Request, Response, SignedIn }
import server/repeats { Key, SavedResponse }

// Returns none if the panel sent no Idempotency-Key.
pub fn key_of(caller: SignedIn<Text>, request: Request, body: Body) -> Key? {
  text = try (request.header("idempotency-key") catch _ { fail odd_key() })
  if text.is_empty() { fail odd_key() }
  whose = "panel {api_keys_sql.device_of(caller)}"
  repeats.key(request, whose, text, compared: (request.target(), body.bytes))
}

// This is the library's refusal on the other routes.
fn odd_key() -> error.Error {
  refusal = error.bad_request("must be sent once, and can't be empty", code: "odd_key")
  error.with_field(refusal, "idempotency-key")
}

// Returns the first reply to a repeat, and otherwise `judge`'s. A refusal is rolled back, and isn't
// remembered. Admit the panel first, so that a twin waits at its lock, and a revoked key gets 401.
pub fn answer<E>(
  edit tx: Tx,
  key: Key?,
  judge: fn(edit Tx) -> Response fails E | error.Error,
) -> Response {
  match tx.claim_key(key) {
    :first | :lapsed => {}
    :same(kept) => {
      saved = json.try_decode<SavedResponse>(kept.text()) else panic("it was encoded below")
      return saved.replay()
    }
    :different(refusal) => fail refusal
    :running => fail repeats.still_running()
    :unsettled => fail repeats.unsettled()
  }

  response = judge(edit tx)
  if response.status >= 400 {
    tx.rollback()
  } else {
    tx.remember(json.encode(SavedResponse.of(response)))
  }

  response
}
