// The routes that record and show estates. A claim can't see through `database.write`, so each
// change is made by a function whose claims say what it saves.
import error
import format { Flat }
import json { Json }
import server/http { Created, Request, Response, SignedIn }
import server/saved_state { Tx }
import server/sheets
import server/verbs { Verbs }
import ./access { Viewer }
import ./distribution { Distribution }
import ./estate { Estate, Heir, Listed, ListedIssue, Spouse, Version, names_stay_clean, interim_of }
import ./gifts { GiftResponse }
import ./hotchpot { Cents }
import ./keys
import ./shares { Share }
import ./state { database, State }
import ./statement
import ./text { CleanName }

pub fn add_routes(edit router: http.Router<Text>) {
  router.with(keys.accepted, group => {
    group.read("GET /estates", list)
    group.read("GET /estates/:id", show)
    group.read("GET /estates/:id/distribution", show_distribution)
    group.read("GET /estates/:id/statement.csv", download_statement)

    // A body may list a thousand heirs.
    group.with(http.Options { max_body: 3_000_000 }, large => {
      large.write("POST /estates", create)
      large.write("PUT /estates/:id", correct)
    })
  })

  // Keys are for recording, so only the administrator in person can delete a whole estate.
  router.write("DELETE /estates/:id", delete)
}

// An empty list of issue is refused, so it has to be told from one that's left out.
pub data NewHeir {
  name: CleanName,
  share: Share,
  issue: List<NewIssue>? = none,
  interim_cents: Cents = 0,
}

pub data NewIssue { name: CleanName, share: Share, interim_cents: Cents = 0 }

pub data NewSpouse {
  name: CleanName,
  share: Share,
  first_cents: Cents = 0,
  interim_cents: Cents = 0,
}

pub data NewEstate is Json {
  decedent: CleanName,
  net_cents: Cents,
  spouse: NewSpouse? = none,
  heirs: List<NewHeir>,
}

fn spouse_for(sent: NewSpouse) -> Spouse {
  NewSpouse { name, share, first_cents, interim_cents } = sent
  Spouse { name, share, first_cents, interim_cents }
}

// Responses have their own types, so that a field added to a stored row isn't sent by accident.
pub data HeirResponse {
  id: Text,
  name: Text,
  share: Share,
  interim_cents: Int?,
  issue: List<IssueResponse>?,
}

pub data IssueResponse { id: Text, name: Text, share: Share, interim_cents: Int? }
pub data SpouseResponse { name: Text, share: Share, first_cents: Int, interim_cents: Int? }

pub data EstateResponse is Json {
  id: Text,
  version: Int,
  decedent: Text,
  net_cents: Int,
  spouse: SpouseResponse?,
  heirs: List<HeirResponse>,
  gifts: List<GiftResponse>,
}

fn unless_zero(cents: Cents) -> Int? {
  if cents > 0 { cents } else { none }
}

fn issue_response_for(heir: Heir) -> List<IssueResponse>? {
  if heir.issue.is_empty() { return none }
  heir.issue.map(one => IssueResponse {
    id: one.id,
    name: one.name,
    share: heir.fraction_for(one),
    interim_cents: unless_zero(one.interim_cents),
  })
}

fn response_for(id: Str, estate: Estate) -> EstateResponse {
  heirs = estate.heirs.map(heir => HeirResponse {
    id: heir.id,
    name: heir.name,
    share: estate.share_of(heir),
    interim_cents: unless_zero(heir.interim_cents),
    issue: issue_response_for(heir),
  })

  EstateResponse {
    id,
    version: estate.version,
    decedent: estate.decedent,
    net_cents: estate.net_cents,
    spouse: estate.spouse.map(spouse => SpouseResponse {
      name: spouse.name,
      share: spouse.share.in_lowest_terms(),
      first_cents: spouse.first_cents,
      interim_cents: unless_zero(spouse.interim_cents),
    }),
    heirs,
    gifts: estate.gifts.map(gifts.response_for),
  }
}

// The ids that the store has made for one heir in a request, and for each of their issue.
pub data NewIds { heir: Text, issue: List<Text> }

fn make_ids(edit tx: Tx, issue_count: Size) -> NewIds {
  NewIds { heir: tx.new_id(), issue: List.filled_by(issue_count, _ => tx.new_id()) }
}

fn NewHeir.listed(self, ids: NewIds) -> Listed {
  claim result.has_clean_names()

  issue = @issue.map(sent => List.filled_by(sent.size, at => {
    ListedIssue {
      id: ids.issue[at],
      name: sent[at].name,
      share: sent[at].share,
      interim_cents: sent[at].interim_cents,
    }
  }))

  Listed { id: ids.heir, name: @name, share: @share, issue, interim_cents: @interim_cents }
}

fn create(caller: SignedIn<Text>, request: Request, sent: NewEstate) -> Response {
  database.write(request, caller, (state, tx) => {
    id = tx.new_id()
    new_ids = sent.heirs.map(heir => make_ids(edit tx, heir.issue?.size else 0))
    estate = save_new(edit state, access.writer_for(tx), id, new_ids, sent)
    Created(response_for(id, estate)).respond()
  })
}

// The estate has an heir at this place, with this name and exactly this share.
spec fn has_heir_at(estate: Estate, at: Int, name: Str, share: Share) -> Bool {
  estate.heirs.get(at) is some(heir)
    and heir.name == name
    and share.equals(heir.weight, estate.heirs.sum(each => each.weight))
}

// The same for one of a parent's issue, whose share is a fraction of the parent's.
spec fn has_issue_at(parent: Heir, at: Int, name: Str, share: Share) -> Bool {
  parent.issue.get(at) is some(one) and one.name == name and share.equals(one.weight, parent.weight)
}

// The estate has the spouse who was sent, or else has none.
spec fn has_spouse(estate: Estate, sent: NewSpouse?) -> Bool {
  NewSpouse { name, share, first_cents, interim_cents } = sent else return estate.spouse is none
  estate.spouse == Spouse { name, share, first_cents, interim_cents }
}

// `new_ids` has an entry for each heir.
pub fn save_new(
  edit state: State,
  viewer: Viewer,
  id: Str,
  new_ids: [NewIds],
  sent: NewEstate,
) -> Estate {
  require new_ids.size == sent.heirs.size
  claim if succeeds {
    viewer.saved(state, id) == result and viewer.changed_only(id, old state, state)
  }

  claim if succeeds { result.has_clean_names() }
  claim if succeeds {
    viewer.saved(old state, id) is none
      and result.decedent == sent.decedent
      and result.net_cents == sent.net_cents
      and has_spouse(result, sent.spouse)
      and result.gifts.is_empty()
      and result.version == 1
      and result.heirs.size == sent.heirs.size
      and every at, heir in sent.heirs { has_heir_at(result, at, heir.name, heir.share) }
  }

  claim if succeeds {
    every at, heir in sent.heirs {
      result.heirs[at].interim_cents == heir.interim_cents
        and result.heirs[at].issue.size == (heir.issue?.size else 0)
        and every i, one in (heir.issue else []) {
          has_issue_at(result.heirs[at], i, one.name, one.share)
            and result.heirs[at].issue[i].interim_cents == one.interim_cents
        }
    }
  }

  listed = List.filled_by(sent.heirs.size, at => sent.heirs[at].listed(new_ids[at]))
  estate = Estate(sent.decedent, sent.net_cents, listed, sent.spouse.map(spouse_for))
  proof names_stay_clean(estate.heirs, listed)
  access.add_estate(edit state, viewer, id, estate)
  estate
}

// A payment that a correction leaves out has to be told from 0. It's a record of its own since it
// can't be null, and the fields around it can.
pub data SentPayment { interim_cents: Cents? = none }
pub SentPayment is Json { null_is_none = false }

// An heir who is sent with their id keeps their gifts, and their payment unless another is sent.
// One without an id is new.
pub data CorrectedHeir {
  id: Text?,
  name: CleanName,
  share: Share,
  issue: List<CorrectedIssue>? = none,
  payment: Flat<SentPayment>,
}

pub data CorrectedIssue { id: Text?, name: CleanName, share: Share, payment: Flat<SentPayment> }

pub data CorrectedSpouse {
  name: CleanName,
  share: Share,
  first_cents: Cents = 0,
  payment: Flat<SentPayment>,
}

fn CorrectedSpouse.replacing(self, was: Spouse?) -> Spouse {
  Spouse {
    name: @name,
    share: @share,
    first_cents: @first_cents,
    interim_cents: @payment.value.interim_cents else was?.interim_cents else 0,
  }
}

// `paid` has the payments that are stored, so it has nothing for someone new.
fn CorrectedHeir.listed(self, ids: NewIds, paid: Map<Str, Cents>) -> Listed {
  claim result.has_clean_names()
  claim (result.issue else []).size == (@issue else []).size
    and every i, one in (result.issue else []) {
      one.interim_cents
        == ((@issue else [])[i].payment.value.interim_cents else paid.get(one.id) else 0)
    }

  issue = @issue.map(sent => List.filled_by(sent.size, at => {
    id = sent[at].id else ids.issue[at]
    interim_cents = sent[at].payment.value.interim_cents else paid.get(id) else 0
    ListedIssue { id, name: sent[at].name, share: sent[at].share, interim_cents }
  }))

  id = @id else ids.heir
  interim_cents = @payment.value.interim_cents else paid.get(id) else 0
  Listed { id, name: @name, share: @share, issue, interim_cents }
}

fn ids_sent_in(heirs: [CorrectedHeir]) -> List<Text> {
  heirs.filter_map(heir => heir.id)
    + heirs.flat_map(heir => (heir.issue else []).filter_map(one => one.id))
}

pub data Correction is Json {
  version: Version,  // The one that it's based on.
  decedent: CleanName,
  net_cents: Cents,
  spouse: CorrectedSpouse? = none,
  heirs: List<CorrectedHeir>,
}

// The reply lists every gift, so keeping it for retries would let short requests fill memory. A
// retry is shown the estate as it is now instead.
fn correct(caller: SignedIn<Text>, request: Request, id: Str, sent: Correction) -> Response {
  database.write(request, caller, (state, tx) => {
    tx.mark_response_secret()
    new_ids = sent.heirs.map(heir => make_ids(edit tx, heir.issue?.size else 0))
    estate = save_correction(edit state, access.writer_for(tx), id, new_ids, sent)
    http.json_of(200, response_for(id, estate))
  }) catch error.Error { code: "already_done", .. } {
    http.json_of(200, show(caller, request, id))
  }
}

// The estate has the spouse who was sent, or else has none. Their payment is the one that was sent,
// or else the one that the estate had.
spec fn has_corrected_spouse(estate: Estate, was: Estate, sent: CorrectedSpouse?) -> Bool {
  CorrectedSpouse { name, share, first_cents, payment } = sent else return estate.spouse is none
  interim_cents = payment.value.interim_cents else was.spouse?.interim_cents else 0
  estate.spouse == Spouse { name, share, first_cents, interim_cents }
}

// `new_ids` has an entry for each heir. Its ids are used for those who weren't sent with one.
pub fn save_correction(
  edit state: State,
  viewer: Viewer,
  id: Str,
  new_ids: [NewIds],
  sent: Correction,
) -> Estate {
  require new_ids.size == sent.heirs.size
  claim if succeeds {
    viewer.saved(state, id) == result and viewer.changed_only(id, old state, state)
  }

  // Old figures are refused as such, whatever else is wrong with them.
  claim (fails error.Error { status: 409, code: "stale_version", .. })
    == (viewer.saved(old state, id) is some(was) and was.version != sent.version)

  claim if fails { identical(state, old state) }
  claim if succeeds { result.has_clean_names() }
  claim if succeeds {
    viewer.saved(old state, id) is some(was)
      and was.version == sent.version
      and result.version == was.version + 1
      and result.gifts == was.gifts
      and result.decedent == sent.decedent
      and result.net_cents == sent.net_cents
      and has_corrected_spouse(result, was, sent.spouse)
      and result.heirs.size == sent.heirs.size
      and every at, heir in sent.heirs {
        has_heir_at(result, at, heir.name, heir.share)
          and result.heirs[at].id == (heir.id else new_ids[at].heir)
      }
  }

  claim if succeeds {
    every at, heir in sent.heirs {
      result.heirs[at].issue.size == (heir.issue?.size else 0)
        and every i, one in (heir.issue else []) {
          has_issue_at(result.heirs[at], i, one.name, one.share)
            and result.heirs[at].issue[i].id == (one.id else new_ids[at].issue[i])
        }
    }
  }

  // Nobody who was paid is dropped, and a payment stays as it was unless another amount is sent.
  claim if succeeds {
    viewer.saved(old state, id) is some(was)
      and result.has_payees_of(was)
      and every at, heir in sent.heirs {
        result.heirs[at].interim_cents
            == (heir.payment.value.interim_cents else interim_of(result.heirs[at].id, was.heirs))
          and every i, one in (heir.issue else []) {
            result.heirs[at].issue[i].interim_cents
              == (one.payment.value.interim_cents
                else interim_of(result.heirs[at].issue[i].id, was.heirs))
          }
      }
  }

  current = access.find_estate(state, viewer, id)
  if sent.version != current.version {
    fail error.conflict(
      "That isn't the estate's present version. Read the estate again.",
      code: "stale_version",
    )
  }

  current.check_heirs(ids_sent_in(sent.heirs))
  paid = current.interim_payments()
  listed = List.filled_by(sent.heirs.size, at => sent.heirs[at].listed(new_ids[at], paid))
  spouse = sent.spouse.map(it => it.replacing(current.spouse))
  estate = current.corrected(sent.decedent, sent.net_cents, listed, spouse)
  proof names_stay_clean(estate.heirs, listed)
  access.save_estate(edit state, viewer, id, estate)
  estate
}

type PageSize = Int where 1 <= it <= 200
data PageRequest is http.Query { from: Text = "", limit: PageSize = 50 }

data Summary is Json { id: Text, decedent: Text, net_cents: Int }
data PageResponse { estates: List<Summary>, next: Text? }
PageResponse is Json { writes_null = true }

fn list(caller: SignedIn<Text>, request: Request, wanted: PageRequest) -> PageResponse {
  database.read(request, state => {
    viewer = access.viewer_for(caller)
    rows = state.estates.all().under(viewer.administrator())
    page = rows.page(wanted.from, wanted.limit, ((_, id), stored) => {
      estate = try access.read_estate(viewer, stored)
      Summary { id, decedent: estate.decedent, net_cents: estate.net_cents }
    })

    PageResponse { estates: page.items, next: page.next }
  })
}

fn show(caller: SignedIn<Text>, request: Request, id: Str) -> EstateResponse {
  database.read(request, state => estate_reply(state, access.viewer_for(caller), id))
}

fn show_distribution(caller: SignedIn<Text>, request: Request, id: Str) -> Distribution {
  database.read(request, state => distribution_reply(state, access.viewer_for(caller), id))
}

fn download_statement(caller: SignedIn<Text>, request: Request, id: Str) -> Response {
  database.read(request, state => statement_reply(state, access.viewer_for(caller), id))
}

// privacy.stet covers these three, so put new logic in them and not in their handlers.
pub fn estate_reply(state: State, viewer: Viewer, id: Str) -> EstateResponse {
  response_for(id, access.find_estate(state, viewer, id))
}

pub fn distribution_reply(state: State, viewer: Viewer, id: Str) -> Distribution {
  claim if succeeds {
    viewer.saved(state, id) is some(estate) and result == distribution.for_estate(estate)
  } else {
    viewer.saved(state, id) is none
  }

  distribution.for_estate(access.find_estate(state, viewer, id))
}

pub fn statement_reply(state: State, viewer: Viewer, id: Str) -> Response {
  sheets.download("statement-{id}.csv", statement.for_estate(access.find_estate(state, viewer, id)))
}

fn delete(caller: SignedIn<Text>, request: Request, id: Str) -> Response {
  database.write(request, caller, (state, tx) => {
    remove(edit state, access.writer_for(tx), id)
    http.empty(204)
  })
}

pub fn remove(edit state: State, viewer: Viewer, id: Str) {
  claim succeeds == (viewer.saved(old state, id) is not none)
  claim if succeeds {
    state.estates.row(viewer.key(id)) is none and viewer.changed_only(id, old state, state)
  }

  _ = access.find_estate(state, viewer, id)  // This fails unless the viewer has such an estate.
  state.estates.remove(viewer.key(id))
}
