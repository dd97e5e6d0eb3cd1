// The lemmas behind the claims in family.stet.
part of family

spec fn given_to_family(heir: Heir, gifts: [Gift]) -> Int {
  given_to(heir.id, gifts) + heir.issue.sum(one => given_to(one.id, gifts))
}

// Those who take an heir's place have that heir's weight, and all of the family's gifts and
// interim payments.
proof fn family_adds_up(takers: [Taker], heir: Heir, gifts: [Gift]) {
  require take_place_of(takers, heir, gifts)
  require heir.is_shared_out(), heir.issue.is_empty() or heir.interim_cents == 0
  claim takers.sum(taker => taker.weight) == heir.weight
  claim takers.sum(taker => taker.gifts) == given_to_family(heir, gifts)
  claim takers.sum(taker => taker.interim_cents) == heir.family_interim()
  claim every taker in takers { taker.gifts >= 0 }
}

proof fn issue_are_counted(heirs: [Heir], heir: Heir) {
  require heirs.has(heir)
  claim heir.issue.size <= everyone(heirs).size
}

proof fn families_have_every_gift(heirs: [Heir], gifts: [Gift]) {
  require everyone(heirs).all_distinct(id => id)
  require every gift in gifts { everyone(heirs).has(gift.heir_id) }
  claim heirs.sum(heir => given_to_family(heir, gifts)) == gifts.sum(gift => gift.cents)

  families_are_everyone(heirs, gifts)
  each_gift_counts_once(everyone(heirs), gifts)
}

proof fn families_are_everyone(heirs: [Heir], gifts: [Gift]) {
  claim heirs.sum(heir => given_to_family(heir, gifts))
    == everyone(heirs).sum(id => given_to(id, gifts))
}

proof fn each_gift_counts_once(ids: [Text], gifts: [Gift]) {
  require every gift in gifts { ids.count(id => id == gift.heir_id) == 1 }
  claim ids.sum(id => given_to(id, gifts)) == gifts.sum(gift => gift.cents)

  if gifts.last() is some(last) {
    each_gift_counts_once(ids, gifts[..gifts.size - 1])
    one_more_gift(ids, gifts[..gifts.size - 1], last)
  }
}

proof fn one_more_gift(ids: [Text], gifts: [Gift], gift: Gift) {
  claim ids.sum(id => given_to(id, gifts + [gift]))
    == ids.sum(id => given_to(id, gifts)) + gift.cents * ids.count(id => id == gift.heir_id)
}

pub spec fn charged_for(parent_id: Text, takers: [Taker]) -> Int {
  takers.sum(taker => if taker.parent_id == parent_id { taker.parent_gifts } else { 0 })
}

// The parts that are charged in an heir's name, across all of the takers, are that heir's gifts.
pub proof fn parts_add_up_for(heir: Heir, takers: [Taker], heirs: [Heir], gifts: [Gift]) {
  require are_takers(takers, heirs, gifts), heirs.has(heir), everyone(heirs).all_distinct(id => id)
  claim charged_for(heir.id, takers) == passed_on_by(heir, gifts)

  charges_add_up(heir.id, takers, heirs, gifts)
  heirs_are_counted(heir.id, heirs)
  prove everyone(heirs).count(id => id == heir.id) <= 1
  only_one_has_id(heir, heirs, gifts)
}

spec fn passed_on_as(id: Text, heirs: [Heir], gifts: [Gift]) -> Int {
  heirs.sum(heir => if heir.id == id { passed_on_by(heir, gifts) } else { 0 })
}

proof fn charges_add_up(id: Text, takers: [Taker], heirs: [Heir], gifts: [Gift]) {
  require are_takers(takers, heirs, gifts)
  claim charged_for(id, takers) == passed_on_as(id, heirs, gifts)

  if heirs.last() is some(last) {
    start = takers.size - max(last.issue.size, 1)
    charges_add_up(id, takers[..start], heirs[..heirs.size - 1], gifts)
    family_is_charged(id, takers[start..], last, gifts)
  }
}

proof fn family_is_charged(id: Text, takers: [Taker], heir: Heir, gifts: [Gift]) {
  require take_place_of(takers, heir, gifts)
  claim charged_for(id, takers) == if heir.id == id { passed_on_by(heir, gifts) } else { 0 }
}

proof fn heirs_are_counted(id: Text, heirs: [Heir]) {
  claim heirs.count(heir => heir.id == id) <= everyone(heirs).count(each => each == id)
}

proof fn only_one_has_id(heir: Heir, heirs: [Heir], gifts: [Gift]) {
  require heirs.has(heir), heirs.count(each => each.id == heir.id) <= 1
  claim passed_on_as(heir.id, heirs, gifts) == passed_on_by(heir, gifts)
}

pub spec fn are_same_takers(takers: [Taker], others: [Taker]) -> Bool {
  takers.size == others.size and every i, taker in takers {
    Taker { ..taker, interim_cents: 0 } == Taker { ..others[i], interim_cents: 0 }
  }
}

// Interim payments make no difference to who takes a line, or to what they're charged with.
pub proof fn same_heirs_have_same_takers(
  takers: [Taker],
  heirs: [Heir],
  other_takers: [Taker],
  other_heirs: [Heir],
  gifts: [Gift],
) {
  require are_takers(takers, heirs, gifts), are_takers(other_takers, other_heirs, gifts)
  require are_same_heirs(heirs, other_heirs)
  claim are_same_takers(takers, other_takers)

  if heirs.last() is some(last) {
    (at, count) = (heirs.size - 1, max(last.issue.size, 1))
    (start, other_start) = (takers.size - count, other_takers.size - count)
    same_heirs_have_same_takers(
      takers[..start],
      heirs[..at],
      other_takers[..other_start],
      other_heirs[..at],
      gifts,
    )
    same_heir_has_same_takers(
      takers[start..],
      last,
      other_takers[other_start..],
      other_heirs[at],
      gifts,
    )
  }
}

proof fn same_heir_has_same_takers(
  takers: [Taker],
  heir: Heir,
  other_takers: [Taker],
  other: Heir,
  gifts: [Gift],
) {
  require take_place_of(takers, heir, gifts), take_place_of(other_takers, other, gifts)
  require heir.is_same_as(other)
  claim are_same_takers(takers, other_takers)

  if not heir.issue.is_empty() {
    prove heir.issue.map(one => one.weight) == other.issue.map(one => one.weight)
    hotchpot.splits_agree(
      takers.map(taker => taker.parent_gifts),
      other_takers.map(taker => taker.parent_gifts),
      given_to(heir.id, gifts),
      heir.issue.map(one => one.weight),
    )
  }
}
