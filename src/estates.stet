// The routes that record and show estates. A write is read as requests.stet says, made by
// saving.stet, and answered as replies.stet says.
import error
import server/http { Created, Request, Response, SignedIn }
import server/sheets
import server/verbs { Verbs }
import ./access { Viewer }
import ./distribution { Distribution }
import ./keys
import ./replies { EstateResponse, PageResponse, Summary }
import ./requests { Correction, NewEstate, PageRequest }
import ./saving
import ./state { database, State }
import ./statement

pub fn add_routes(edit router: http.Router<Text>) {
  router.with(keys.accepted, group => {
    group.read("GET /estates", list)
    group.read("GET /estates/:id", show)
    group.read("GET /estates/:id/distribution", show_distribution)
    group.read("GET /estates/:id/statement.csv", download_statement)

    // A body may list a thousand heirs.
    group.with(http.Options { max_body: 3_000_000 }, large => {
      large.write("POST /estates", create)
      large.write("PUT /estates/:id", correct)
    })
  })

  // Keys are for recording, so only the administrator in person can delete a whole estate.
  router.write("DELETE /estates/:id", delete)
}

fn create(caller: SignedIn<Text>, request: Request, sent: NewEstate) -> Response {
  database.write(request, caller, (state, tx) => {
    id = tx.new_id()
    new_ids = requests.make_ids(edit tx, sent.heirs)
    estate = saving.save_new(edit state, access.writer_for(tx), id, new_ids, sent)
    Created(replies.response_for(id, estate)).respond()
  })
}

// The reply lists every gift, so keeping it for retries would let short requests fill memory. A
// retry is shown the estate as it is now instead.
fn correct(caller: SignedIn<Text>, request: Request, id: Str, sent: Correction) -> Response {
  database.write(request, caller, (state, tx) => {
    tx.mark_response_secret()
    new_ids = requests.make_ids(edit tx, sent.heirs)
    estate = saving.save_correction(edit state, access.writer_for(tx), id, new_ids, sent)
    http.json_of(200, replies.response_for(id, estate))
  }) catch error.Error { code: "already_done", .. } {
    http.json_of(200, show(caller, request, id))
  }
}

fn delete(caller: SignedIn<Text>, request: Request, id: Str) -> Response {
  database.write(request, caller, (state, tx) => {
    saving.remove(edit state, access.writer_for(tx), id)
    http.empty(204)
  })
}

fn list(caller: SignedIn<Text>, request: Request, wanted: PageRequest) -> PageResponse {
  database.read(request, state => {
    viewer = access.viewer_for(caller)
    rows = state.estates.all().under(viewer.administrator())
    page = rows.page(wanted.from, wanted.limit, ((_, id), stored) => {
      estate = try access.read_estate(viewer, stored)
      Summary { id, decedent: estate.decedent, net_cents: estate.net_cents }
    })

    PageResponse { estates: page.items, next: page.next }
  })
}

fn show(caller: SignedIn<Text>, request: Request, id: Str) -> EstateResponse {
  database.read(request, state => estate_reply(state, access.viewer_for(caller), id))
}

fn show_distribution(caller: SignedIn<Text>, request: Request, id: Str) -> Distribution {
  database.read(request, state => distribution_reply(state, access.viewer_for(caller), id))
}

fn download_statement(caller: SignedIn<Text>, request: Request, id: Str) -> Response {
  database.read(request, state => statement_reply(state, access.viewer_for(caller), id))
}

// privacy.stet covers these three, so put new logic in them and not in their handlers.
pub fn estate_reply(state: State, viewer: Viewer, id: Str) -> EstateResponse {
  replies.response_for(id, access.find_estate(state, viewer, id))
}

pub fn distribution_reply(state: State, viewer: Viewer, id: Str) -> Distribution {
  claim if succeeds {
    viewer.saved(state, id) is some(estate) and result == distribution.for_estate(estate)
  } else {
    viewer.saved(state, id) is none
  }

  distribution.for_estate(access.find_estate(state, viewer, id))
}

pub fn statement_reply(state: State, viewer: Viewer, id: Str) -> Response {
  sheets.download("statement-{id}.csv", statement.for_estate(access.find_estate(state, viewer, id)))
}
