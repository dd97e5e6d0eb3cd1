// Who takes a line of the distribution, and what gifts they're charged with. A parent's issue take
// the parent's place, and are charged with the parent's gifts.
part proofs/family

import ./estate { Estate, Gift, Heir, are_same_heirs, everyone }
import ./hotchpot { Cents, Weight, max_cents, max_heirs }

// An heir who isn't a parent, or one of the issue. `gifts` includes `parent_gifts`.
pub data Taker {
  id: Str,
  name: Str,
  weight: Weight,
  gifts: Int,
  interim_cents: Cents,
  parent_id: Text? = none,
  parent_gifts: Int = 0,
}

pub spec fn given_to(id: Str, gifts: [Gift]) -> Int {
  gifts.sum(gift => if gift.heir_id == id { gift.cents } else { 0 })
}

pub spec fn passed_on_by(heir: Heir, gifts: [Gift]) -> Int {
  if heir.issue.is_empty() { 0 } else { given_to(heir.id, gifts) }
}

pub fn gifts_of(estate: Estate, id: Str) -> Cents {
  claim result == given_to(id, estate.gifts)

  estate.gifts.sum(gift => if gift.heir_id == id { Int(gift.cents) } else { 0 })
}

// An heir who isn't a parent takes their own place, with their own gifts and no others.
spec fn Taker.is_just(self, heir: Heir, gifts: [Gift]) -> Bool {
  @id == heir.id
    and @name == heir.name
    and @weight == heir.weight
    and @gifts == given_to(heir.id, gifts)
    and @interim_cents == heir.interim_cents
    and @parent_id is none
    and @parent_gifts == 0
}

// Each of the issue has their own gifts and a part of the parent's, which are split by weight.
spec fn are_issue_of(takers: [Taker], parent: Heir, gifts: [Gift]) -> Bool {
  takers.size == parent.issue.size
    and (every i, one in parent.issue {
      takers[i].id == one.id
        and takers[i].name == one.name
        and takers[i].weight == one.weight
        and takers[i].gifts == given_to(one.id, gifts) + takers[i].parent_gifts
        and takers[i].interim_cents == one.interim_cents
        and takers[i].parent_id == parent.id
    })
    and hotchpot.is_split(
      takers.map(taker => taker.parent_gifts),
      given_to(parent.id, gifts),
      parent.issue.map(one => one.weight),
    )
}

spec fn take_place_of(takers: [Taker], heir: Heir, gifts: [Gift]) -> Bool {
  if heir.issue.is_empty() {
    takers.size == 1 and takers[0].is_just(heir, gifts)
  } else {
    are_issue_of(takers, heir, gifts)
  }
}

// The takers are those who take each heir's place, in the heirs' order, and nobody else.
pub spec fn are_takers(takers: [Taker], heirs: [Heir], gifts: [Gift]) -> Bool {
  last = heirs.last() else return takers.is_empty()
  start = takers.size - max(last.issue.size, 1)
  start >= 0
    and take_place_of(takers[start..], last, gifts)
    and are_takers(takers[..start], heirs[..heirs.size - 1], gifts)
}

fn takers_for(estate: Estate, heir: Heir) -> List<Taker> {
  proved require estate.heirs.has(heir)
  claim take_place_of(result, heir, estate.gifts)

  gifts = gifts_of(estate, heir.id)
  if heir.issue.is_empty() {
    Heir { id, name, weight, interim_cents, .. } = heir
    return [Taker { id, name, weight, gifts, interim_cents }]
  }

  proof issue_are_counted(estate.heirs, heir)
  parts = hotchpot.split(gifts, heir.issue.map(one => one.weight))
  List.filled_by(heir.issue.size, at => {
    one = heir.issue[at]
    Taker {
      id: one.id,
      name: one.name,
      weight: one.weight,
      gifts: gifts_of(estate, one.id) + parts[at],
      interim_cents: one.interim_cents,
      parent_id: heir.id,
      parent_gifts: parts[at],
    }
  })
}

pub fn takers_of(estate: Estate) -> List<Taker> {
  claim never panics
  claim terminates
  claim are_takers(result, estate.heirs, estate.gifts)
  claim result.size <= max_heirs and every taker in result { taker.gifts >= 0 }
  claim result.sum(taker => taker.weight) == estate.heirs.sum(heir => heir.weight)
  claim result.sum(taker => taker.gifts) == estate.gifts.sum(gift => gift.cents)
  claim every taker in result { taker.gifts <= max_cents }
  claim result.sum(taker => taker.interim_cents) == estate.heirs.sum(heir => heir.family_interim())

  var takers = List<Taker>()
  for at, heir in estate.heirs {
    // The places of the heirs so far have been taken.
    invariant are_takers(takers, estate.heirs[..at], estate.gifts)
    invariant takers.size <= everyone(estate.heirs[..at]).size
    invariant takers.sum(taker => taker.gifts)
      == estate.heirs[..at].sum(each => given_to_family(each, estate.gifts))
    invariant takers.sum(taker => taker.interim_cents)
      == estate.heirs[..at].sum(each => each.family_interim())

    next = takers_for(estate, heir)
    proof family_adds_up(next, heir, estate.gifts)
    takers.append(next)
  }

  proof families_have_every_gift(estate.heirs, estate.gifts)
  takers
}
