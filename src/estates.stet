// The routes that record and show estates.
import json { Json }
import server/http { Created, Request, Response, SignedIn }
import server/private_rows { Private }
import server/verbs { Verbs }
import ./access
import ./estate { Estate, Name }
import ./hotchpot { Cents }
import ./state { database }

pub fn add_routes(edit router: http.Router<Text>) {
  router.write("POST /estates", create)
  router.read("GET /estates", list)
  router.read("GET /estates/:id", show)
  router.write("DELETE /estates/:id", delete)
}

data EstateRequest is Json { decedent: Name, net_cents: Cents }

// Responses have their own types, so that a field added to a stored row isn't sent by accident.
data EstateResponse is Json { id: Text, decedent: Text, net_cents: Int }

fn response_for(id: Str, estate: Estate) -> EstateResponse {
  EstateResponse { id, decedent: estate.decedent, net_cents: estate.net_cents }
}

fn create(caller: SignedIn<Text>, request: Request, sent: EstateRequest) -> Response {
  database.write(request, caller, (state, tx) => {
    id = tx.new_id()
    estate = Estate { decedent: sent.decedent, net_cents: sent.net_cents }
    state.estates.insert(access.writer_for(tx).key(id), Private(tx.user_id, estate))
    Created(response_for(id, estate)).respond()
  })
}

type PageSize = Int where 1 <= it <= 200
data PageRequest is http.Query { from: Text = "", limit: PageSize = 50 }

data Summary is Json { id: Text, decedent: Text, net_cents: Int }
data PageResponse { estates: List<Summary>, next: Text? }
PageResponse is Json { writes_null = true }

fn list(caller: SignedIn<Text>, request: Request, wanted: PageRequest) -> PageResponse {
  database.read(request, state => {
    viewer = access.viewer_for(caller)
    rows = state.estates.all().under(viewer.administrator())
    page = rows.page(wanted.from, wanted.limit, ((_, id), stored) => {
      estate = try access.read_estate(viewer, stored)
      Summary { id, decedent: estate.decedent, net_cents: estate.net_cents }
    })

    PageResponse { estates: page.items, next: page.next }
  })
}

fn show(caller: SignedIn<Text>, request: Request, id: Str) -> EstateResponse {
  database.read(request, state => {
    response_for(id, access.find_estate(state, access.viewer_for(caller), id))
  })
}

fn delete(caller: SignedIn<Text>, request: Request, id: Str) -> Response {
  database.write(request, caller, (state, tx) => {
    viewer = access.writer_for(tx)
    _ = access.find_estate(state, viewer, id)  // This fails unless the viewer has such an estate.
    state.estates.remove(viewer.key(id))
    http.empty(204)
  })
}
