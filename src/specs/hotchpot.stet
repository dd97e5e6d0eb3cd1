// The terms that the claims in hotchpot.stet use. None of this runs.
part of hotchpot

// Whether the gifts are more than weight / pot.weight of the pot, with nothing rounded.
spec fn is_over_share(stake: Stake, pot: Pot) -> Bool {
  stake.gifts * pot.weight > pot.cents * stake.weight
}

spec fn Standing.was_excluded_from(self, pot: Pot) -> Bool {
  @stake.weight <= pot.weight and is_over_share(@stake, pot)
}

spec fn remaining_gifts(heirs: [Standing]) -> Int {
  heirs.sum(heir => if heir.excluded_in is none { heir.stake.gifts } else { 0 })
}

pub spec fn remaining_weight(heirs: [Standing]) -> Int {
  heirs.sum(heir => if heir.excluded_in is none { heir.stake.weight } else { 0 })
}

// The pot has the net estate and the remaining heirs' gifts, and no excluded heir's.
spec fn is_pot_of(pot: Pot, net: Int, heirs: [Standing]) -> Bool {
  pot.cents == net + remaining_gifts(heirs) and pot.weight == remaining_weight(heirs)
}

// Whether the heir has a share in this round, which they do in the one that excludes them.
pub spec fn Standing.is_in(self, round: Int) -> Bool {
  if @excluded_in is some(last) { round <= last } else { true }
}

pub spec fn gifts_in(heirs: [Standing], round: Int) -> Int {
  heirs.sum(heir => if heir.is_in(round) { heir.stake.gifts } else { 0 })
}

pub spec fn weight_in(heirs: [Standing], round: Int) -> Int {
  heirs.sum(heir => if heir.is_in(round) { heir.stake.weight } else { 0 })
}

// The pot is that of the heirs who are in this round, and it excludes just those who are over their
// share of it.
spec fn is_round(round: Int, pot: Pot, net: Int, heirs: [Standing]) -> Bool {
  pot.cents == net + gifts_in(heirs, round)
    and pot.weight == weight_in(heirs, round)
    and every heir in heirs {
      if heir.is_in(round) { heir.is_in(round + 1) != is_over_share(heir.stake, pot) }
    }
}

// Each round is right, and they go on until one excludes nobody.
pub spec fn are_rounds(rounds: [Pot], net: Int, heirs: [Standing]) -> Bool {
  (every round, pot in rounds { is_round(round, pot, net, heirs) })
    and (every round in 1..rounds.size { rounds[round].weight < rounds[round - 1].weight })
    and every heir in heirs { heir.is_in(rounds.size - 1) == heir.remains() }
}

pub spec fn can_divide(stakes: [Stake]) -> Bool {
  stakes.size <= max_heirs
    and 1 <= stakes.sum(stake => stake.weight) <= max_weight
    and stakes.sum(stake => stake.gifts) <= max_cents
}

// How far a distribution and the gifts are above the exact share, in units of 1 / pot.weight of a
// cent.
spec fn excess(stake: Stake, cents: Int, pot: Pot) -> Int {
  (cents + stake.gifts) * pot.weight - pot.cents * stake.weight
}

spec fn is_fair(heir: Standing, distribution: HeirDistribution, pot: Pot) -> Bool {
  if heir.excluded_in is none {
    distribution.cents >= 0
      and distribution.cents
        == rounded_down(heir, pot) + if distribution.has_leftover_cent { 1 } else { 0 }
      and -pot.weight < excess(heir.stake, distribution.cents, pot) < pot.weight
      and distribution.has_leftover_cent == (excess(heir.stake, distribution.cents, pot) > 0)
  } else {
    distribution.cents == 0 and not distribution.has_leftover_cent
  }
}

spec fn is_short(heir: Standing, distribution: HeirDistribution, pot: Pot) -> Bool {
  heir.excluded_in is none and excess(heir.stake, distribution.cents, pot) < 0
}

// The part of a cent that an heir loses by rounding down, in the same units as `excess`.
spec fn fraction(heir: Standing, pot: Pot) -> Int {
  if heir.excluded_in is none { pot.cents * heir.stake.weight % pot.weight } else { 0 }
}

spec fn rounded_down(heir: Standing, pot: Pot) -> Int {
  if heir.excluded_in is none {
    pot.cents * heir.stake.weight / pot.weight - heir.stake.gifts
  } else {
    0
  }
}

pub spec fn Division.is_right_for(self, net: Int, stakes: [Stake]) -> Bool {
  @heirs.size == stakes.size
    and @distributions.size == stakes.size
    and (every i in 0..stakes.size { @heirs[i].stake == stakes[i] })
    // The distributions add up to the net estate, and none is negative.
    and @distributions.sum(distribution => distribution.cents) == net
    and (every distribution in @distributions { distribution.cents >= 0 })
    // Just those heirs are excluded whose gifts exceed their share, and the pot has none of those.
    and (every heir in @heirs { heir.remains() != is_over_share(heir.stake, @pot) })
    and is_pot_of(@pot, net, @heirs)
    // An excluded heir gets nothing, and each of the others is less than a cent from their share.
    and (every i in 0..stakes.size { is_fair(@heirs[i], @distributions[i], @pot) })
    // Nobody gets a leftover cent while an earlier heir is short of their share.
    and every j in 0..stakes.size {
      every i in 0..j {
        not (@distributions[j].has_leftover_cent and is_short(@heirs[i], @distributions[i], @pot))
      }
    }
}

// The parts add up to the cents, and each is less than a cent from its weight's share of them. None
// is rounded up while an earlier one is rounded down.
pub spec fn is_split(parts: [Int], cents: Int, weights: [Weight]) -> Bool {
  whole = weights.sum()
  parts.size == weights.size
    and parts.sum() == cents
    and (every i, part in parts {
      part >= 0 and -whole < part * whole - cents * weights[i] < whole
    })
    and every j in 0..parts.size {
      every i in 0..j {
        not (parts[j] * whole > cents * weights[j] and parts[i] * whole < cents * weights[i])
      }
    }
}
