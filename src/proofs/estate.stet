// The lemmas behind the claims in estate.stet and its parts.
part of estate

pub proof fn names_stay_clean(heirs: [Heir], listed: [Listed]) {
  require are_as_listed(heirs, listed), every heir in listed { heir.has_clean_names() }
  claim every heir in heirs { heir.has_clean_names() }
}

spec fn sum_for(id: Str, payments: [(Text, Cents)]) -> Int {
  payments.sum(payment => if payment.0 == id { payment.1 } else { 0 })
}

proof fn each_id_has_one(payments: [(Text, Cents)]) {
  require payments.all_distinct(payment => payment.0)
  claim every payment in payments { sum_for(payment.0, payments) == payment.1 }
}

proof fn filter_drops_one(gifts: [Gift], at: Int) {
  require gifts.all_distinct(gift => gift.id), 0 <= at < gifts.size
  claim gifts.filter(gift => gift.id != gifts[at].id) == gifts.without(at)
}
