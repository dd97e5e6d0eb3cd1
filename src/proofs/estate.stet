// The lemmas behind the claims in estate.stet and its parts.
part of estate

pub proof fn names_stay_clean(heirs: [Heir], listed: [Listed]) {
  require are_as_listed(heirs, listed), every heir in listed { heir.has_clean_names() }
  claim every heir in heirs { heir.has_clean_names() }
}

spec fn interims_of(heirs: [Heir]) -> [Interim] {
  heirs.flat_map(heir => {
    [Interim { id: heir.id, cents: heir.interim_cents }]
      + heir.issue.map(one => Interim { id: one.id, cents: one.interim_cents })
  })
}

proof fn interims_have_the_ids(heirs: [Heir]) {
  claim interims_of(heirs).map(interim => interim.id) == everyone(heirs)
}

spec fn sum_for(id: Str, interims: [Interim]) -> Int {
  interims.sum(interim => if interim.id == id { interim.cents } else { 0 })
}

proof fn interims_add_up(heirs: [Heir]) {
  claim interims_of(heirs).sum(interim => interim.cents) == heirs.sum(heir => heir.family_interim())
  claim every id: Text { sum_for(id, interims_of(heirs)) == interim_of(id, heirs) }
}

proof fn each_id_has_one(interims: [Interim]) {
  require interims.all_distinct(interim => interim.id)
  claim every interim in interims { sum_for(interim.id, interims) == interim.cents }
}

proof fn payees_are_among(ids: [Text], heirs: [Heir]) {
  claim (every interim in interims_of(heirs) { interim.cents == 0 or ids.has(interim.id) })
    == every heir in heirs {
      (heir.interim_cents == 0 or ids.has(heir.id))
        and every one in heir.issue { one.interim_cents == 0 or ids.has(one.id) }
    }
}

proof fn filter_drops_one(gifts: [Gift], at: Int) {
  require gifts.all_distinct(gift => gift.id), 0 <= at < gifts.size
  claim gifts.filter(gift => gift.id != gifts[at].id) == gifts.without(at)
}
