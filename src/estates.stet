// The routes that record and show estates. A claim can't see through `database.write`, so each
// change is made by a function whose claims say what it saves.
import bytes
import error
import format { Flat }
import json { Json }
import server/http { Created, Request, Response, SignedIn }
import server/saved_state { Tx }
import server/sheets
import server/verbs { Verbs }
import ./access { Viewer }
import ./distribution { Distribution }
import ./estate { Estate, Heir, Listed, ListedIssue, Spouse, Version, names_stay_clean, interim_of }
import ./gifts { GiftResponse }
import ./hotchpot { Cents }
import ./keys
import ./shares { Share }
import ./state { database, State }
import ./statement
import ./text { CleanName }

pub fn add_routes(edit router: http.Router<Text>) {
  router.with(keys.accepted, group => {
    group.read("GET /estates", list)
    group.read("GET /estates/:id", show)
    group.read("GET /estates/:id/distribution", show_distribution)
    group.read("GET /estates/:id/statement.csv", download_statement)

    // A body may list a thousand heirs.
    group.with(http.Options { max_body: 3_000_000 }, large => {
      large.write("POST /estates", create)
      large.write("PUT /estates/:id", correct)
    })
  })

  // Keys are for recording, so only the administrator in person can delete a whole estate.
  router.write("DELETE /estates/:id", delete)
}

pub data NewEstate is Json {
  decedent: CleanName,
  net_cents: Cents,
  spouse: SentSpouse<Recording>? = none,
  heirs: List<SentHeir<Recording>>,
}

pub data Correction is Json {
  version: Version,  // The one that it's based on.
  decedent: CleanName,
  net_cents: Cents,
  spouse: SentSpouse<Correcting>? = none,
  heirs: List<SentHeir<Correcting>>,
}

pub data SentSpouse<P: Purpose> {
  name: CleanName,
  share: Share,
  first_cents: Cents = 0,
  interim_cents: P.Interim = P.left_out(),
}

// An heir who is sent with their id keeps their gifts, and one without an id is new. An empty list
// of issue is refused, so it has to be told from one that's left out.
pub data SentHeir<P: Purpose> {
  id: P.Id,
  name: CleanName,
  share: Share,
  issue: List<SentIssue<P>>? = none,
  interim_cents: P.Interim = P.left_out(),
}

pub data SentIssue<P: Purpose> {
  id: P.Id,
  name: CleanName,
  share: Share,
  interim_cents: P.Interim = P.left_out(),
}

// Recording and correcting read a family alike, apart from a person's `id` and `interim_cents`. A
// purpose gives the types of those two fields, and says what was sent in them.
pub trait Purpose {
  type Id
  type Interim
  left_out() -> Self.Interim uses nothing
  sent_id(field: Self.Id) -> Text? uses nothing
  sent_cents(field: Self.Interim) -> Cents? uses nothing
}

pub data Recording {}

// Nobody has an id yet. A `bytes.Unknown` is no part of a record's JSON, so `id` is refused like
// any other unknown field.
pub Recording is Purpose {
  Id = bytes.Unknown
  Interim = Cents
  fn left_out() -> Cents { 0 }
  fn sent_id(_field: bytes.Unknown) -> Text? { none }
  fn sent_cents(field: Cents) -> Cents? { field }
}

pub data Correcting {}

pub Correcting is Purpose {
  Id = Text?
  Interim = Flat<SentInterim>
  fn left_out() -> Flat<SentInterim> { Flat(SentInterim {}) }
  fn sent_id(field: Text?) -> Text? { field }
  fn sent_cents(field: Flat<SentInterim>) -> Cents? { field.value.cents }
}

// A payment that a correction leaves out has to be told from 0. It's a record of its own since it
// can't be null, and the fields around it can.
pub data SentInterim { cents: Cents? = none }

pub SentInterim is Json {
  cents as "interim_cents"
  null_is_none = false
}

// The ids that the store has made for one heir in a request, and for each of their issue.
pub data NewIds { heir: Text, issue: List<Text> }

fn make_ids<P: Purpose>(edit tx: Tx, heirs: [SentHeir<P>]) -> List<NewIds> {
  heirs.map(heir => NewIds {
    heir: tx.new_id(),
    issue: List.filled_by(heir.issue?.size else 0, _ => tx.new_id()),
  })
}

fn ids_sent_in(heirs: [SentHeir<Correcting>]) -> List<Text> {
  heirs.filter_map(heir => heir.id)
    + heirs.flat_map(heir => (heir.issue else []).filter_map(one => one.id))
}

// An interim payment stays as it's stored unless another amount is sent. Someone new has had none.
fn interim_for(sent: Cents?, stored: Cents?) -> Cents { sent else stored else 0 }

// A spouse has no id, so whoever is sent as the spouse keeps the stored spouse's payment.
fn SentSpouse.replacing(self, stored: Spouse?) -> Spouse {
  interim_cents = interim_for(P.sent_cents(@interim_cents), stored?.interim_cents)
  Spouse { name: @name, share: @share, first_cents: @first_cents, interim_cents }
}

// `stored` has the estate's interim payments by id.
fn SentHeir.listed(self, new_ids: NewIds, stored: Map<Str, Cents>) -> Listed {
  claim result.has_clean_names()

  id = P.sent_id(@id) else new_ids.heir
  interim_cents = interim_for(P.sent_cents(@interim_cents), stored.get(id))
  issue =
    @issue.map(sent => List.filled_by(sent.size, at => sent[at].listed(new_ids.issue[at], stored)))
  Listed { id, name: @name, share: @share, issue, interim_cents }
}

fn SentIssue.listed(self, new_id: Str, stored: Map<Str, Cents>) -> ListedIssue {
  id = P.sent_id(@id) else new_id
  interim_cents = interim_for(P.sent_cents(@interim_cents), stored.get(id))
  ListedIssue { id, name: @name, share: @share, interim_cents }
}

// Responses have their own types, so that a field added to a stored row isn't sent by accident.
pub data HeirResponse {
  id: Text,
  name: Text,
  share: Share,
  interim_cents: Int?,
  issue: List<IssueResponse>?,
}

pub data IssueResponse { id: Text, name: Text, share: Share, interim_cents: Int? }
pub data SpouseResponse { name: Text, share: Share, first_cents: Int, interim_cents: Int? }

pub data EstateResponse is Json {
  id: Text,
  version: Int,
  decedent: Text,
  net_cents: Int,
  spouse: SpouseResponse?,
  heirs: List<HeirResponse>,
  gifts: List<GiftResponse>,
}

fn unless_zero(cents: Cents) -> Int? {
  if cents > 0 { cents } else { none }
}

fn issue_response_for(heir: Heir) -> List<IssueResponse>? {
  if heir.issue.is_empty() { return none }
  heir.issue.map(one => IssueResponse {
    id: one.id,
    name: one.name,
    share: heir.fraction_for(one),
    interim_cents: unless_zero(one.interim_cents),
  })
}

fn response_for(id: Str, estate: Estate) -> EstateResponse {
  heirs = estate.heirs.map(heir => HeirResponse {
    id: heir.id,
    name: heir.name,
    share: estate.share_of(heir),
    interim_cents: unless_zero(heir.interim_cents),
    issue: issue_response_for(heir),
  })

  EstateResponse {
    id,
    version: estate.version,
    decedent: estate.decedent,
    net_cents: estate.net_cents,
    spouse: estate.spouse.map(spouse => SpouseResponse {
      name: spouse.name,
      share: spouse.share.in_lowest_terms(),
      first_cents: spouse.first_cents,
      interim_cents: unless_zero(spouse.interim_cents),
    }),
    heirs,
    gifts: estate.gifts.map(gifts.response_for),
  }
}

fn create(caller: SignedIn<Text>, request: Request, sent: NewEstate) -> Response {
  database.write(request, caller, (state, tx) => {
    id = tx.new_id()
    new_ids = make_ids(edit tx, sent.heirs)
    estate = save_new(edit state, access.writer_for(tx), id, new_ids, sent)
    Created(response_for(id, estate)).respond()
  })
}

// The estate has an heir at this place, with this name and exactly this share.
spec fn has_heir_at(estate: Estate, at: Int, name: Str, share: Share) -> Bool {
  estate.heirs.get(at) is some(heir)
    and heir.name == name
    and share.equals(heir.weight, estate.heirs.sum(each => each.weight))
}

// The same for one of a parent's issue, whose share is a fraction of the parent's.
spec fn has_issue_at(parent: Heir, at: Int, name: Str, share: Share) -> Bool {
  parent.issue.get(at) is some(one) and one.name == name and share.equals(one.weight, parent.weight)
}

// The estate has the spouse who was sent, or else has none.
spec fn has_spouse(estate: Estate, sent: SentSpouse<Recording>?) -> Bool {
  SentSpouse { name, share, first_cents, interim_cents } = sent else return estate.spouse is none
  estate.spouse == Spouse { name, share, first_cents, interim_cents }
}

// `new_ids` has an entry for each heir.
pub fn save_new(
  edit state: State,
  viewer: Viewer,
  id: Str,
  new_ids: [NewIds],
  sent: NewEstate,
) -> Estate {
  require new_ids.size == sent.heirs.size
  claim if succeeds {
    viewer.saved(state, id) == result and viewer.changed_only(id, old state, state)
  }

  claim if succeeds { result.has_clean_names() }
  claim if succeeds {
    viewer.saved(old state, id) is none
      and result.decedent == sent.decedent
      and result.net_cents == sent.net_cents
      and has_spouse(result, sent.spouse)
      and result.gifts.is_empty()
      and result.version == 1
      and result.heirs.size == sent.heirs.size
      and every at, heir in sent.heirs { has_heir_at(result, at, heir.name, heir.share) }
  }

  claim if succeeds {
    every at, heir in sent.heirs {
      result.heirs[at].interim_cents == heir.interim_cents
        and result.heirs[at].issue.size == (heir.issue?.size else 0)
        and every i, one in (heir.issue else []) {
          has_issue_at(result.heirs[at], i, one.name, one.share)
            and result.heirs[at].issue[i].interim_cents == one.interim_cents
        }
    }
  }

  stored = Map<Str, Cents>()
  listed = List.filled_by(sent.heirs.size, at => sent.heirs[at].listed(new_ids[at], stored))
  estate = Estate(sent.decedent, sent.net_cents, listed, sent.spouse.map(it => it.replacing(none)))
  proof names_stay_clean(estate.heirs, listed)
  access.add_estate(edit state, viewer, id, estate)
  estate
}

// The reply lists every gift, so keeping it for retries would let short requests fill memory. A
// retry is shown the estate as it is now instead.
fn correct(caller: SignedIn<Text>, request: Request, id: Str, sent: Correction) -> Response {
  database.write(request, caller, (state, tx) => {
    tx.mark_response_secret()
    new_ids = make_ids(edit tx, sent.heirs)
    estate = save_correction(edit state, access.writer_for(tx), id, new_ids, sent)
    http.json_of(200, response_for(id, estate))
  }) catch error.Error { code: "already_done", .. } {
    http.json_of(200, show(caller, request, id))
  }
}

// The estate has the spouse who was sent, or else has none. Their payment is the one that was sent,
// or else the one that the estate had.
spec fn has_corrected_spouse(estate: Estate, was: Estate, sent: SentSpouse<Correcting>?) -> Bool {
  SentSpouse { name, share, first_cents, interim_cents } = sent else return estate.spouse is none
  kept = interim_cents.value.cents else was.spouse?.interim_cents else 0
  estate.spouse == Spouse { name, share, first_cents, interim_cents: kept }
}

// `new_ids` has an entry for each heir. Its ids are used for those who weren't sent with one.
pub fn save_correction(
  edit state: State,
  viewer: Viewer,
  id: Str,
  new_ids: [NewIds],
  sent: Correction,
) -> Estate {
  require new_ids.size == sent.heirs.size
  claim if succeeds {
    viewer.saved(state, id) == result and viewer.changed_only(id, old state, state)
  }

  // Old figures are refused as such, whatever else is wrong with them.
  claim (fails error.Error { status: 409, code: "stale_version", .. })
    == (viewer.saved(old state, id) is some(was) and was.version != sent.version)

  claim if fails { identical(state, old state) }
  claim if succeeds { result.has_clean_names() }
  claim if succeeds {
    viewer.saved(old state, id) is some(was)
      and was.version == sent.version
      and result.version == was.version + 1
      and result.gifts == was.gifts
      and result.decedent == sent.decedent
      and result.net_cents == sent.net_cents
      and has_corrected_spouse(result, was, sent.spouse)
      and result.heirs.size == sent.heirs.size
      and every at, heir in sent.heirs {
        has_heir_at(result, at, heir.name, heir.share)
          and result.heirs[at].id == (heir.id else new_ids[at].heir)
      }
  }

  claim if succeeds {
    every at, heir in sent.heirs {
      result.heirs[at].issue.size == (heir.issue?.size else 0)
        and every i, one in (heir.issue else []) {
          has_issue_at(result.heirs[at], i, one.name, one.share)
            and result.heirs[at].issue[i].id == (one.id else new_ids[at].issue[i])
        }
    }
  }

  // Nobody who was paid is dropped, and a payment stays as it was unless another amount is sent.
  claim if succeeds {
    viewer.saved(old state, id) is some(was)
      and result.has_payees_of(was)
      and every at, heir in sent.heirs {
        result.heirs[at].interim_cents
            == (heir.interim_cents.value.cents else interim_of(result.heirs[at].id, was.heirs))
          and every i, one in (heir.issue else []) {
            result.heirs[at].issue[i].interim_cents
              == (one.interim_cents.value.cents
                else interim_of(result.heirs[at].issue[i].id, was.heirs))
          }
      }
  }

  current = access.find_estate(state, viewer, id)
  if sent.version != current.version {
    fail error.conflict(
      "That isn't the estate's present version. Read the estate again.",
      code: "stale_version",
    )
  }

  current.check_heirs(ids_sent_in(sent.heirs))
  stored = current.interim_payments()
  listed = List.filled_by(sent.heirs.size, at => sent.heirs[at].listed(new_ids[at], stored))
  spouse = sent.spouse.map(it => it.replacing(current.spouse))
  estate = current.corrected(sent.decedent, sent.net_cents, listed, spouse)
  proof names_stay_clean(estate.heirs, listed)
  access.save_estate(edit state, viewer, id, estate)
  estate
}

type PageSize = Int where 1 <= it <= 200
data PageRequest is http.Query { from: Text = "", limit: PageSize = 50 }

data Summary is Json { id: Text, decedent: Text, net_cents: Int }
data PageResponse { estates: List<Summary>, next: Text? }
PageResponse is Json { writes_null = true }

fn list(caller: SignedIn<Text>, request: Request, wanted: PageRequest) -> PageResponse {
  database.read(request, state => {
    viewer = access.viewer_for(caller)
    rows = state.estates.all().under(viewer.administrator())
    page = rows.page(wanted.from, wanted.limit, ((_, id), stored) => {
      estate = try access.read_estate(viewer, stored)
      Summary { id, decedent: estate.decedent, net_cents: estate.net_cents }
    })

    PageResponse { estates: page.items, next: page.next }
  })
}

fn show(caller: SignedIn<Text>, request: Request, id: Str) -> EstateResponse {
  database.read(request, state => estate_reply(state, access.viewer_for(caller), id))
}

fn show_distribution(caller: SignedIn<Text>, request: Request, id: Str) -> Distribution {
  database.read(request, state => distribution_reply(state, access.viewer_for(caller), id))
}

fn download_statement(caller: SignedIn<Text>, request: Request, id: Str) -> Response {
  database.read(request, state => statement_reply(state, access.viewer_for(caller), id))
}

// privacy.stet covers these three, so put new logic in them and not in their handlers.
pub fn estate_reply(state: State, viewer: Viewer, id: Str) -> EstateResponse {
  response_for(id, access.find_estate(state, viewer, id))
}

pub fn distribution_reply(state: State, viewer: Viewer, id: Str) -> Distribution {
  claim if succeeds {
    viewer.saved(state, id) is some(estate) and result == distribution.for_estate(estate)
  } else {
    viewer.saved(state, id) is none
  }

  distribution.for_estate(access.find_estate(state, viewer, id))
}

pub fn statement_reply(state: State, viewer: Viewer, id: Str) -> Response {
  sheets.download("statement-{id}.csv", statement.for_estate(access.find_estate(state, viewer, id)))
}

fn delete(caller: SignedIn<Text>, request: Request, id: Str) -> Response {
  database.write(request, caller, (state, tx) => {
    remove(edit state, access.writer_for(tx), id)
    http.empty(204)
  })
}

pub fn remove(edit state: State, viewer: Viewer, id: Str) {
  claim succeeds == (viewer.saved(old state, id) is not none)
  claim if succeeds {
    state.estates.row(viewer.key(id)) is none and viewer.changed_only(id, old state, state)
  }

  _ = access.find_estate(state, viewer, id)  // This fails unless the viewer has such an estate.
  state.estates.remove(viewer.key(id))
}
