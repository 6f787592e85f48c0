// Keeps a request that's sent again from being signed twice, however late it comes.
import sha256
import server/http { Body, Request, Response, SignedIn }
import server/saved_state
import ./state { State, database }

// Makes a route's change, unless the caller has used its `idempotency-key` already. The store
// answers a repeat with the first reply for a day, and then forgets the key. State never does.
pub fn write_once(
  request: Request,
  caller: SignedIn<Text>,
  sent: Body,
  change: saved_state.Edit<State, Response>,
) -> Response {
  asked = sha256.sha256(concat(["{request.method} {request.target()}\n", sent.bytes]))
  database.write(request, caller, (state, tx) => {
    if request.header("idempotency-key") is some(key) {
      state.use_key(tx, sha256.sha256(key), asked)
    }

    change(edit state, edit tx)
  })
}
