// What the routes in estates.stet read, and how a family that's sent becomes one to store.
import bytes
import format { Flat }
import json { Json }
import server/http
import server/saved_state { Tx }
import ./estate { Listed, ListedIssue, Spouse, Version }
import ./hotchpot { Cents }
import ./shares { Share }
import ./text { CleanName }

pub type PageSize = Int where 1 <= it <= 200
pub data PageRequest is http.Query { from: Text = "", limit: PageSize = 50 }

pub data NewEstate is Json {
  decedent: CleanName,
  net_cents: Cents,
  spouse: SentSpouse<Recording>? = none,
  heirs: List<SentHeir<Recording>>,
}

pub data Correction is Json {
  version: Version,  // The one that it's based on.
  decedent: CleanName,
  net_cents: Cents,
  spouse: SentSpouse<Correcting>? = none,
  heirs: List<SentHeir<Correcting>>,
}

pub data SentSpouse<P: Purpose> {
  name: CleanName,
  share: Share,
  first_cents: Cents = 0,
  interim_cents: P.Interim = P.left_out(),
}

// An heir who is sent with their id keeps their gifts, and one without an id is new. An empty list
// of issue is refused, so it has to be told from one that's left out.
pub data SentHeir<P: Purpose> {
  id: P.Id,
  name: CleanName,
  share: Share,
  issue: List<SentIssue<P>>? = none,
  interim_cents: P.Interim = P.left_out(),
}

pub data SentIssue<P: Purpose> {
  id: P.Id,
  name: CleanName,
  share: Share,
  interim_cents: P.Interim = P.left_out(),
}

// Recording and correcting read a family alike, apart from a person's `id` and `interim_cents`. A
// purpose gives the types of those two fields, and says what was sent in them.
pub trait Purpose {
  type Id
  type Interim
  left_out() -> Self.Interim uses nothing
  sent_id(field: Self.Id) -> Text? uses nothing
  sent_cents(field: Self.Interim) -> Cents? uses nothing
}

pub data Recording {}

// Nobody has an id yet. A `bytes.Unknown` is no part of a record's JSON, so `id` is refused like
// any other unknown field.
pub Recording is Purpose {
  Id = bytes.Unknown
  Interim = Cents
  fn left_out() -> Cents { 0 }
  fn sent_id(_field: bytes.Unknown) -> Text? { none }
  fn sent_cents(field: Cents) -> Cents? { field }
}

pub data Correcting {}

pub Correcting is Purpose {
  Id = Text?
  Interim = Flat<SentInterim>
  fn left_out() -> Flat<SentInterim> { Flat(SentInterim {}) }
  fn sent_id(field: Text?) -> Text? { field }
  fn sent_cents(field: Flat<SentInterim>) -> Cents? { field.value.cents }
}

// A payment that a correction leaves out has to be told from 0. It's a record of its own since it
// can't be null, and the fields around it can.
pub data SentInterim { cents: Cents? = none }

pub SentInterim is Json {
  cents as "interim_cents"
  null_is_none = false
}

// The ids that the store has made for one heir in a request, and for each of their issue.
pub data NewIds { heir: Text, issue: List<Text> }

pub fn make_ids<P: Purpose>(edit tx: Tx, heirs: [SentHeir<P>]) -> List<NewIds> {
  heirs.map(heir => NewIds {
    heir: tx.new_id(),
    issue: List.filled_by(heir.issue?.size else 0, _ => tx.new_id()),
  })
}

pub fn ids_sent_in(heirs: [SentHeir<Correcting>]) -> List<Text> {
  heirs.filter_map(heir => heir.id)
    + heirs.flat_map(heir => (heir.issue else []).filter_map(one => one.id))
}

// An interim payment stays as it's stored unless another amount is sent. Someone new has had none.
fn interim_for(sent: Cents?, stored: Cents?) -> Cents { sent else stored else 0 }

// A spouse has no id, so whoever is sent as the spouse keeps the stored spouse's payment.
pub fn SentSpouse.replacing(self, stored: Spouse?) -> Spouse {
  interim_cents = interim_for(P.sent_cents(@interim_cents), stored?.interim_cents)
  Spouse { name: @name, share: @share, first_cents: @first_cents, interim_cents }
}

// `new_ids` has an entry for each heir, and `stored` has the estate's interim payments by id.
pub fn listed_in<P: Purpose>(
  heirs: [SentHeir<P>],
  new_ids: [NewIds],
  stored: Map<Str, Cents>,
) -> List<Listed> {
  List.filled_by(heirs.size, at => heirs[at].listed(new_ids[at], stored))
}

fn SentHeir.listed(self, new_ids: NewIds, stored: Map<Str, Cents>) -> Listed {
  claim result.has_clean_names()
  claim (result.issue else []).size == (@issue else []).size
    and every i, one in (result.issue else []) {
      one.interim_cents
        == (P.sent_cents((@issue else [])[i].interim_cents) else stored.get(one.id) else 0)
    }

  id = P.sent_id(@id) else new_ids.heir
  interim_cents = interim_for(P.sent_cents(@interim_cents), stored.get(id))
  issue =
    @issue.map(sent => List.filled_by(sent.size, at => sent[at].listed(new_ids.issue[at], stored)))
  Listed { id, name: @name, share: @share, issue, interim_cents }
}

fn SentIssue.listed(self, new_id: Str, stored: Map<Str, Cents>) -> ListedIssue {
  id = P.sent_id(@id) else new_id
  interim_cents = interim_for(P.sent_cents(@interim_cents), stored.get(id))
  ListedIssue { id, name: @name, share: @share, interim_cents }
}
