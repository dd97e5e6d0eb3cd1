// How the routes in estates.stet show an estate. Responses have their own types, so that a field
// added to a stored row isn't sent by accident.
import json { Json }
import ./estate { Estate, Heir }
import ./gifts { GiftResponse }
import ./hotchpot { Cents }
import ./shares { Share }

pub data Summary is Json { id: Text, decedent: Text, net_cents: Int }
pub data PageResponse { estates: List<Summary>, next: Text? }
pub PageResponse is Json { writes_null = true }

pub data HeirResponse {
  id: Text,
  name: Text,
  share: Share,
  interim_cents: Int?,
  issue: List<IssueResponse>?,
}

pub data IssueResponse { id: Text, name: Text, share: Share, interim_cents: Int? }
pub data SpouseResponse { name: Text, share: Share, first_cents: Int, interim_cents: Int? }

pub data EstateResponse is Json {
  id: Text,
  version: Int,
  decedent: Text,
  net_cents: Int,
  spouse: SpouseResponse?,
  heirs: List<HeirResponse>,
  gifts: List<GiftResponse>,
}

fn unless_zero(cents: Cents) -> Int? {
  if cents > 0 { cents } else { none }
}

fn issue_response_for(heir: Heir) -> List<IssueResponse>? {
  if heir.issue.is_empty() { return none }
  heir.issue.map(one => IssueResponse {
    id: one.id,
    name: one.name,
    share: heir.fraction_for(one),
    interim_cents: unless_zero(one.interim_cents),
  })
}

pub fn response_for(id: Str, estate: Estate) -> EstateResponse {
  heirs = estate.heirs.map(heir => HeirResponse {
    id: heir.id,
    name: heir.name,
    share: estate.share_of(heir),
    interim_cents: unless_zero(heir.interim_cents),
    issue: issue_response_for(heir),
  })

  EstateResponse {
    id,
    version: estate.version,
    decedent: estate.decedent,
    net_cents: estate.net_cents,
    spouse: estate.spouse.map(spouse => SpouseResponse {
      name: spouse.name,
      share: spouse.share.in_lowest_terms(),
      first_cents: spouse.first_cents,
      interim_cents: unless_zero(spouse.interim_cents),
    }),
    heirs,
    gifts: estate.gifts.map(gifts.response_for),
  }
}
