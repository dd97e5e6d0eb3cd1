// The lemmas behind the claims in hotchpot.stet.
part of hotchpot

// There's only one way to split an amount.
pub proof fn splits_agree(parts: [Int], others: [Int], cents: Int, weights: [Weight]) {
  require is_split(parts, cents, weights), is_split(others, cents, weights)
  claim parts == others

  // If one were ahead at one place and behind at another, one of them would be out of order.
  prove (every i in 0..parts.size { parts[i] <= others[i] })
    or every i in 0..parts.size { parts[i] >= others[i] }
}

proof fn stays_over_share(stake: Stake, pot: Pot, next: Pot) {
  require next.cents * pot.weight <= pot.cents * next.weight
  claim if is_over_share(stake, pot) { is_over_share(stake, next) }
}

proof fn remaining_are_in(heirs: [Standing], round: Int) {
  require every heir in heirs { heir.is_in(round) == heir.remains() }
  claim gifts_in(heirs, round) == remaining_gifts(heirs)
  claim weight_in(heirs, round) == remaining_weight(heirs)
}

// A later exclusion doesn't change what an earlier round added up.
proof fn same_heirs_in(round: Int, earlier: [Standing], later: [Standing]) {
  require earlier.size == later.size
  require every i, heir in later {
    heir.stake == earlier[i].stake and heir.is_in(round) == earlier[i].is_in(round)
  }

  claim gifts_in(later, round) == gifts_in(earlier, round)
  claim weight_in(later, round) == weight_in(earlier, round)
}

// What the heirs lose by rounding down is what's left of the pot.
proof fn fractions_add_up(heirs: [Standing], pot: Pot) {
  claim heirs.sum(heir => fraction(heir, pot))
    == pot.cents * remaining_weight(heirs)
      - (heirs.sum(heir => rounded_down(heir, pot)) + remaining_gifts(heirs)) * pot.weight
}
