// The routes that record and show estates.
import json { Json }
import server/http { Created, Request, Response, SignedIn }
import server/private_rows { Private }
import server/verbs { Verbs }
import ./access
import ./estate { Cents, Estate, Name }
import ./state { database }

pub fn add_routes(edit router: http.Router<Text>) { router.write("POST /estates", create) }

data EstateRequest is Json { decedent: Name, net_cents: Cents }

// Responses have their own types, so that a field added to a stored row isn't sent by accident.
data EstateResponse is Json { id: Text, decedent: Text, net_cents: Int }

fn response_for(id: Str, estate: Estate) -> EstateResponse {
  EstateResponse { id, decedent: estate.decedent, net_cents: estate.net_cents }
}

fn create(caller: SignedIn<Text>, request: Request, sent: EstateRequest) -> Response {
  database.write(request, caller, (state, tx) => {
    id = tx.new_id()
    estate = Estate { decedent: sent.decedent, net_cents: sent.net_cents }
    state.estates.insert(access.writer_for(tx).key(id), Private(tx.user_id, estate))
    Created(response_for(id, estate)).respond()
  })
}
