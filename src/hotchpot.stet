// The arithmetic of hotchpot: gifts are added back to the estate, heirs who have already had
// more than their share drop out, and the others share it. It's exact, and knows nothing of names
// or storage.
part specs/hotchpot, proofs/hotchpot

// Every amount is below 2^53, even with an estate's gifts added, so any JSON reader gets it
// exactly. Only the sum of ten or more overpayments can be larger.
pub const max_cents = 1_000_000_000_000_000
pub const max_heirs = 1_000
pub const max_weight = 1_000_000_000_000_000_000

pub type Cents = Int where 0 <= it <= max_cents

// Heirs share in proportion to their weights, so 1/2, 1/3 and 1/6 are the weights 3, 2 and 1.
pub type Weight = Int where 1 <= it <= max_weight

// One heir's weight, and the sum of their gifts.
pub data Stake { weight: Weight, gifts: Cents }

// What one round divides: the net estate plus the remaining heirs' gifts, and those heirs' weights.
pub data Pot { cents: Int, weight: Weight } where 0 <= cents <= 2 * max_cents

// `excluded_in` is an index into the rounds.
pub data Standing { stake: Stake, excluded_in: Size? = none }

pub fn Standing.remains(self) -> Bool { @excluded_in is none }

fn Stake.exceeds_share_of(self, pot: Pot) -> Bool {
  claim result == is_over_share(self, pot)

  i128(@gifts) * pot.weight > i128(pot.cents) * @weight
}

// Excludes every remaining heir whose gifts exceed their share of `pot`, and returns the pot that's
// left for the others.
fn exclude_once(edit heirs: List<Standing>, net: Cents, pot: Pot, round: Size) -> Pot {
  proved require is_pot_of(pot, net, heirs)
  claim is_pot_of(result, net, heirs)
  claim heirs.size == (old heirs).size
  claim every i in 0..heirs.size {
    heirs[i].stake == (old heirs)[i].stake
      and heirs[i].excluded_in
        == if (old heirs)[i].remains() and is_over_share(heirs[i].stake, pot) {
          some(round)
        } else {
          (old heirs)[i].excluded_in
        }
  }

  // Nobody's share grows, so an heir who was excluded earlier never has to be let back in.
  claim result.cents * pot.weight <= pot.cents * result.weight

  claim if (old heirs).any(heir => heir.remains() and is_over_share(heir.stake, pot)) {
    result.weight < pot.weight
      and heirs.count(heir => heir.remains()) < (old heirs).count(heir => heir.remains())
  }

  var cents = pot.cents, weight: Int = pot.weight
  for at in 0..heirs.size {
    invariant cents == net + remaining_gifts(heirs) and weight == remaining_weight(heirs)
    invariant cents * pot.weight <= pot.cents * weight
    invariant 1 <= weight <= pot.weight and cents <= pot.cents

    stake = heirs[at].stake
    if heirs[at].remains() and stake.exceeds_share_of(pot) {
      heirs[at].excluded_in = round
      cents -= stake.gifts
      weight -= stake.weight
    }
  }

  Pot { cents, weight }
}

// `rounds` has each round's pot. Nobody is excluded in the last, which is the one that's shared
// out.
data Exclusions { heirs: List<Standing>, rounds: List<Pot> }

// An exclusion lowers everyone else's share, which may exclude another heir, so this repeats until
// nobody's gifts exceed their share.
fn exclude(net: Cents, stakes: [Stake]) -> Exclusions {
  proved require can_divide(stakes)
  claim never panics
  claim terminates
  claim result.heirs.size == stakes.size and result.rounds.size > 0
  claim every i in 0..stakes.size { result.heirs[i].stake == stakes[i] }
  claim every pot in result.rounds { pot.weight <= stakes.sum(stake => stake.weight) }
  claim is_pot_of(result.rounds[result.rounds.size - 1], net, result.heirs)
  claim are_rounds(result.rounds, net, result.heirs)
  claim every heir in result.heirs {
    heir.remains() != is_over_share(heir.stake, result.rounds[result.rounds.size - 1])
  }

  claim every heir in result.heirs {
    if heir.excluded_in is some(round) {
      round < result.rounds.size and heir.was_excluded_from(result.rounds[round])
    }
  }

  var heirs = stakes.map(stake => Standing { stake })
  var pot = Pot {
    cents: net + stakes.sum(stake => stake.gifts),
    weight: stakes.sum(stake => stake.weight),
  }

  var rounds: List<Pot> = [pot]
  while heirs.any(heir => heir.remains() and heir.stake.exceeds_share_of(pot)) {
    decreases pot.weight
    invariant rounds.size + heirs.count(heir => heir.remains()) <= stakes.size + 1
    invariant heirs.size == stakes.size
      and every i in 0..stakes.size { heirs[i].stake == stakes[i] }
    invariant every each in rounds { each.weight <= stakes.sum(stake => stake.weight) }
    invariant is_pot_of(pot, net, heirs)
    invariant rounds.size > 0 and rounds[rounds.size - 1] == pot
    invariant every heir in heirs { heir.is_in(rounds.size - 1) == heir.remains() }
    invariant every round in 0..rounds.size - 1 { is_round(round, rounds[round], net, heirs) }
    invariant every round in 1..rounds.size { rounds[round].weight < rounds[round - 1].weight }
    invariant every heir in heirs { heir.remains() or is_over_share(heir.stake, pot) }
    invariant every heir in heirs {
      if heir.excluded_in is some(round) {
        round < rounds.size and heir.was_excluded_from(rounds[round])
      }
    }

    prove every heir in heirs {
      if heir.remains() { heir.stake.weight <= pot.weight }
    }

    spec earlier = heirs
    proof remaining_are_in(heirs, rounds.size - 1)
    next = exclude_once(edit heirs, net, pot, rounds.size - 1)
    prove every round in 0..rounds.size { is_round(round, rounds[round], net, heirs) } by {
      same_heirs_in(round, earlier, heirs)
    }

    prove every heir in heirs { heir.remains() or is_over_share(heir.stake, next) } by {
      stays_over_share(heir.stake, pot, next)
    }

    pot = next
    rounds.push(pot)
  }

  proof remaining_are_in(heirs, rounds.size - 1)
  Exclusions { heirs, rounds }
}

// A weight's share of the pot, rounded down to a cent.
pub fn Pot.share_for(self, weight: Weight) -> Int {
  require weight <= @weight
  claim result == @cents * weight / @weight
  claim 0 <= result <= @cents

  Int(i128(@cents) * weight / @weight)
}

fn Pot.has_fraction_for(self, weight: Weight) -> Bool { i128(@cents) * weight % @weight != 0 }

// All that an heir should get from the net estate, whatever they've been paid so far. `cents`
// includes their leftover cent, if they get one.
pub data HeirDistribution { cents: Int, has_leftover_cent: Bool = false }

// The heir's share, rounded down, less their gifts.
fn Standing.before_leftover_cent(self, pot: Pot) -> Int {
  proved require if @remains() {
    @stake.weight <= pot.weight and not is_over_share(@stake, pot)
  }

  claim result == rounded_down(self, pot)
  claim 0 <= result <= pot.cents

  if @remains() { pot.share_for(@stake.weight) - @stake.gifts } else { 0 }
}

// Rounds everyone down, and gives the cents that are left to the first heirs who lost by it.
fn distribute(net: Cents, heirs: [Standing], pot: Pot) -> List<HeirDistribution> {
  proved require heirs.size <= max_heirs and is_pot_of(pot, net, heirs)
  proved require every heir in heirs { heir.remains() != is_over_share(heir.stake, pot) }
  claim result.size == heirs.size
  claim result.sum(distribution => distribution.cents) == net
  claim every i in 0..heirs.size { is_fair(heirs[i], result[i], pot) }
  claim every j in 0..heirs.size {
    every i in 0..j {
      not (result[j].has_leftover_cent and is_short(heirs[i], result[i], pot))
    }
  }

  prove every heir in heirs {
    if heir.remains() { heir.stake.weight <= pot.weight }
  }

  var leftover: Int = net
  for at, heir in heirs {
    invariant leftover == net - heirs[..at].sum(each => rounded_down(each, pot))
    invariant net - at * 2 * max_cents <= leftover <= net

    leftover -= heir.before_leftover_cent(pot)
  }

  proof fractions_add_up(heirs, pot)
  var distributions = List<HeirDistribution>()
  for at, heir in heirs {
    // There are always enough fractions of a cent to come to use up what's left.
    invariant 0 <= leftover * pot.weight <= heirs[at..].sum(each => fraction(each, pot))
    invariant distributions.size == at
    invariant distributions.sum(distribution => distribution.cents)
        + leftover
        + heirs[at..].sum(each => rounded_down(each, pot))
      == net
    invariant every i in 0..at { is_fair(heirs[i], distributions[i], pot) }
    invariant every i in 0..at {
      leftover == 0 or not is_short(heirs[i], distributions[i], pot)
    }

    invariant every j in 0..at {
      every i in 0..j {
        not (distributions[j].has_leftover_cent and is_short(heirs[i], distributions[i], pot))
      }
    }

    cents = heir.before_leftover_cent(pot)
    if leftover > 0 and heir.remains() and pot.has_fraction_for(heir.stake.weight) {
      distributions.push(HeirDistribution { cents: cents + 1, has_leftover_cent: true })
      leftover -= 1
    } else {
      distributions.push(HeirDistribution { cents })
    }
  }

  distributions
}

// `heirs` and `distributions` are in the order of the stakes, and `pot` is the last of the rounds.
pub data Division {
  rounds: List<Pot>,
  pot: Pot,
  heirs: List<Standing>,
  distributions: List<HeirDistribution>,
}

pub fn divide(net: Cents, stakes: [Stake]) -> Division {
  proved require can_divide(stakes)
  claim result.is_right_for(net, stakes)
  claim are_rounds(result.rounds, net, result.heirs) and result.rounds.last() == result.pot
  claim every pot in result.rounds { pot.weight <= stakes.sum(stake => stake.weight) }
  claim every heir in result.heirs {
    match heir.excluded_in {
      some(round) => round < result.rounds.size and heir.was_excluded_from(result.rounds[round])
      none => heir.stake.weight <= result.pot.weight
    }
  }

  claim never panics
  claim terminates

  Exclusions { heirs, rounds } = exclude(net, stakes)
  pot = rounds[rounds.size - 1]
  Division { rounds, pot, heirs, distributions: distribute(net, heirs, pot) }
}

// Splits an amount as an estate is distributed to heirs who have had no gifts.
pub fn split(cents: Cents, weights: [Weight]) -> List<Int> {
  proved require weights.size <= max_heirs and 1 <= weights.sum() <= max_weight
  claim is_split(result, cents, weights)

  heirs = weights.map(weight => Standing { stake: Stake { weight, gifts: 0 } })
  distribute(cents, heirs, Pot { cents, weight: weights.sum() })
    .map(distribution => distribution.cents)
}
