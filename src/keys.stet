// API keys, which let an administrator's office tools work on that administrator's estates.
import json { Json }
import server/account
import server/api_keys
import server/http { Request, Response, SignedIn }
import server/members
import server/verbs { Verbs }
import ./state { database }

// Routes that are added under these options accept a key as well as a session.
pub const accepted = http.Options { caller_kinds: ["_", "key"] }

pub fn add_routes(edit router: http.Router<Text>) {
  router.with(members.slow, group => group.write("POST /keys", create))
  router.read("GET /keys", list)
  router.write("DELETE /keys/:id", revoke)
}

// This always needs the password, so that a stolen session can't make a key that outlasts it. The
// library adds the key to the reply as "key", and that's the only time it's shown.
fn create(caller: SignedIn<Text>, request: Request) -> Response {
  (password, label) = (account.password_if_sent(request), account.text_in(request, "label"))
  api_keys.create(request, caller, password, label, database, password_grace: 0s, (_, _, key) => {
    http.json_of(201, key)
  })
}

data KeysResponse is Json { keys: List<api_keys.Key> }

fn list(caller: SignedIn<Text>) -> KeysResponse {
  KeysResponse { keys: api_keys.list(database.members(), :member(caller.id)) }
}

fn revoke(caller: SignedIn<Text>, request: Request, id: Str) -> Response {
  database.write(request, caller, (_, tx) => {
    api_keys.revoke(edit tx, :member(tx.caller_id), id)
    http.empty(204)
  })
}
