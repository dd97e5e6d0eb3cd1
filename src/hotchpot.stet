// The arithmetic of hotchpot: gifts are added back to the estate, heirs who have already had
// more than their share drop out, and the others are paid. It's exact, and knows nothing of names
// or storage.

// Every amount is below 2^53, even with an estate's gifts added, so any JSON reader gets it
// exactly. Only the sum of ten or more overpayments can be larger.
pub const max_cents = 1_000_000_000_000_000
pub const max_heirs = 1_000
pub const max_weight = 1_000_000_000_000_000_000

pub type Cents = Int where 0 <= it <= max_cents

// Heirs share in proportion to their weights, so 1/2, 1/3 and 1/6 are the weights 3, 2 and 1.
pub type Weight = Int where 1 <= it <= max_weight

// One heir's weight, and the sum of their gifts.
pub data Stake { weight: Weight, gifts: Cents }

// What one round divides: the net estate plus the remaining heirs' gifts, and those heirs' weights.
pub data Pot { cents: Int, weight: Weight } where 0 <= cents <= 2 * max_cents

// `excluded_in` is an index into the rounds.
pub data Standing { stake: Stake, excluded_in: Size? = none }

pub fn Standing.remains(self) -> Bool { @excluded_in is none }

// Whether the gifts are more than weight / pot.weight of the pot, with nothing rounded.
spec fn is_over_share(stake: Stake, pot: Pot) -> Bool {
  stake.gifts * pot.weight > pot.cents * stake.weight
}

spec fn Standing.was_excluded_from(self, pot: Pot) -> Bool {
  @stake.weight <= pot.weight and is_over_share(@stake, pot)
}

spec fn remaining_gifts(heirs: [Standing]) -> Int {
  heirs.sum(heir => if heir.excluded_in is none { heir.stake.gifts } else { 0 })
}

pub spec fn remaining_weight(heirs: [Standing]) -> Int {
  heirs.sum(heir => if heir.excluded_in is none { heir.stake.weight } else { 0 })
}

// The pot has the net estate and the remaining heirs' gifts, and no excluded heir's.
spec fn is_pot_of(pot: Pot, net: Int, heirs: [Standing]) -> Bool {
  pot.cents == net + remaining_gifts(heirs) and pot.weight == remaining_weight(heirs)
}

// Whether the heir has a share in this round, which they do in the one that excludes them.
pub spec fn Standing.is_in(self, round: Int) -> Bool {
  if @excluded_in is some(last) { round <= last } else { true }
}

pub spec fn gifts_in(heirs: [Standing], round: Int) -> Int {
  heirs.sum(heir => if heir.is_in(round) { heir.stake.gifts } else { 0 })
}

pub spec fn weight_in(heirs: [Standing], round: Int) -> Int {
  heirs.sum(heir => if heir.is_in(round) { heir.stake.weight } else { 0 })
}

// The pot is that of the heirs who are in this round, and it excludes just those who are over their
// share of it.
spec fn is_round(round: Int, pot: Pot, net: Int, heirs: [Standing]) -> Bool {
  pot.cents == net + gifts_in(heirs, round)
    and pot.weight == weight_in(heirs, round)
    and every heir in heirs {
      if heir.is_in(round) { heir.is_in(round + 1) != is_over_share(heir.stake, pot) }
    }
}

// Each round is right, and they go on until one excludes nobody.
pub spec fn are_rounds(rounds: [Pot], net: Int, heirs: [Standing]) -> Bool {
  (every round, pot in rounds { is_round(round, pot, net, heirs) })
    and (every round in 1..rounds.size { rounds[round].weight < rounds[round - 1].weight })
    and every heir in heirs { heir.is_in(rounds.size - 1) == heir.remains() }
}

fn Stake.exceeds_share_of(self, pot: Pot) -> Bool {
  claim result == is_over_share(self, pot)

  i128(@gifts) * pot.weight > i128(pot.cents) * @weight
}

// Excludes every remaining heir whose gifts exceed their share of `pot`, and returns the pot that's
// left for the others.
fn exclude_once(edit heirs: List<Standing>, net: Cents, pot: Pot, round: Size) -> Pot {
  proved require is_pot_of(pot, net, heirs)
  claim is_pot_of(result, net, heirs)
  claim heirs.size == (old heirs).size
  claim every i in 0..heirs.size {
    heirs[i].stake == (old heirs)[i].stake
      and heirs[i].excluded_in
        == if (old heirs)[i].remains() and is_over_share(heirs[i].stake, pot) {
          some(round)
        } else {
          (old heirs)[i].excluded_in
        }
  }

  // Nobody's share grows, so an heir who was excluded earlier never has to be let back in.
  claim result.cents * pot.weight <= pot.cents * result.weight

  claim if (old heirs).any(heir => heir.remains() and is_over_share(heir.stake, pot)) {
    result.weight < pot.weight
      and heirs.count(heir => heir.remains()) < (old heirs).count(heir => heir.remains())
  }

  var cents = pot.cents, weight: Int = pot.weight
  for at in 0..heirs.size {
    invariant cents == net + remaining_gifts(heirs) and weight == remaining_weight(heirs)
    invariant cents * pot.weight <= pot.cents * weight
    invariant 1 <= weight <= pot.weight and cents <= pot.cents

    stake = heirs[at].stake
    if heirs[at].remains() and stake.exceeds_share_of(pot) {
      heirs[at].excluded_in = round
      cents -= stake.gifts
      weight -= stake.weight
    }
  }

  Pot { cents, weight }
}

// `rounds` has each round's pot. Nobody is excluded in the last, which is the one that's paid out.
data Exclusions { heirs: List<Standing>, rounds: List<Pot> }

pub spec fn can_divide(stakes: [Stake]) -> Bool {
  stakes.size <= max_heirs
    and 1 <= stakes.sum(stake => stake.weight) <= max_weight
    and stakes.sum(stake => stake.gifts) <= max_cents
}

// An exclusion lowers everyone else's share, which may exclude another heir, so this repeats until
// nobody's gifts exceed their share.
fn exclude(net: Cents, stakes: [Stake]) -> Exclusions {
  proved require can_divide(stakes)
  claim never panics
  claim terminates
  claim result.heirs.size == stakes.size and result.rounds.size > 0
  claim every i in 0..stakes.size { result.heirs[i].stake == stakes[i] }
  claim every pot in result.rounds { pot.weight <= stakes.sum(stake => stake.weight) }
  claim is_pot_of(result.rounds[result.rounds.size - 1], net, result.heirs)
  claim are_rounds(result.rounds, net, result.heirs)
  claim every heir in result.heirs {
    heir.remains() != is_over_share(heir.stake, result.rounds[result.rounds.size - 1])
  }

  claim every heir in result.heirs {
    if heir.excluded_in is some(round) {
      round < result.rounds.size and heir.was_excluded_from(result.rounds[round])
    }
  }

  var heirs = stakes.map(stake => Standing { stake })
  var pot = Pot {
    cents: net + stakes.sum(stake => stake.gifts),
    weight: stakes.sum(stake => stake.weight),
  }

  var rounds: List<Pot> = [pot]
  while heirs.any(heir => heir.remains() and heir.stake.exceeds_share_of(pot)) {
    decreases pot.weight
    invariant rounds.size + heirs.count(heir => heir.remains()) <= stakes.size + 1
    invariant heirs.size == stakes.size
      and every i in 0..stakes.size { heirs[i].stake == stakes[i] }
    invariant every each in rounds { each.weight <= stakes.sum(stake => stake.weight) }
    invariant is_pot_of(pot, net, heirs)
    invariant rounds.size > 0 and rounds[rounds.size - 1] == pot
    invariant every heir in heirs { heir.is_in(rounds.size - 1) == heir.remains() }
    invariant every round in 0..rounds.size - 1 { is_round(round, rounds[round], net, heirs) }
    invariant every round in 1..rounds.size { rounds[round].weight < rounds[round - 1].weight }
    invariant every heir in heirs { heir.remains() or is_over_share(heir.stake, pot) }
    invariant every heir in heirs {
      if heir.excluded_in is some(round) {
        round < rounds.size and heir.was_excluded_from(rounds[round])
      }
    }

    prove every heir in heirs {
      if heir.remains() { heir.stake.weight <= pot.weight }
    }

    spec earlier = heirs
    proof remaining_are_in(heirs, rounds.size - 1)
    next = exclude_once(edit heirs, net, pot, rounds.size - 1)
    prove every round in 0..rounds.size { is_round(round, rounds[round], net, heirs) } by {
      same_heirs_in(round, earlier, heirs)
    }

    prove every heir in heirs { heir.remains() or is_over_share(heir.stake, next) } by {
      stays_over_share(heir.stake, pot, next)
    }

    pot = next
    rounds.push(pot)
  }

  proof remaining_are_in(heirs, rounds.size - 1)
  Exclusions { heirs, rounds }
}

// A weight's share of the pot, rounded down to a cent.
pub fn Pot.share_for(self, weight: Weight) -> Int {
  require weight <= @weight
  claim result == @cents * weight / @weight
  claim 0 <= result <= @cents

  Int(i128(@cents) * weight / @weight)
}

fn Pot.has_fraction_for(self, weight: Weight) -> Bool { i128(@cents) * weight % @weight != 0 }

// What an heir is paid from the net estate. `cents` includes their leftover cent, if they get one.
pub data Payment { cents: Int, has_leftover_cent: Bool = false }

// How far a payment and the gifts are above the exact share, in units of 1 / pot.weight of a cent.
spec fn excess(stake: Stake, paid: Int, pot: Pot) -> Int {
  (paid + stake.gifts) * pot.weight - pot.cents * stake.weight
}

spec fn is_fair(heir: Standing, payment: Payment, pot: Pot) -> Bool {
  if heir.excluded_in is none {
    payment.cents >= 0
      and payment.cents == rounded_down(heir, pot) + if payment.has_leftover_cent { 1 } else { 0 }
      and -pot.weight < excess(heir.stake, payment.cents, pot) < pot.weight
      and payment.has_leftover_cent == (excess(heir.stake, payment.cents, pot) > 0)
  } else {
    payment.cents == 0 and not payment.has_leftover_cent
  }
}

spec fn is_short(heir: Standing, payment: Payment, pot: Pot) -> Bool {
  heir.excluded_in is none and excess(heir.stake, payment.cents, pot) < 0
}

// The part of a cent that an heir loses by rounding down, in the same units as `excess`.
spec fn fraction(heir: Standing, pot: Pot) -> Int {
  if heir.excluded_in is none { pot.cents * heir.stake.weight % pot.weight } else { 0 }
}

spec fn rounded_down(heir: Standing, pot: Pot) -> Int {
  if heir.excluded_in is none {
    pot.cents * heir.stake.weight / pot.weight - heir.stake.gifts
  } else {
    0
  }
}

// The heir's share, rounded down, less their gifts.
fn Standing.due_from(self, pot: Pot) -> Int {
  proved require if @remains() {
    @stake.weight <= pot.weight and not is_over_share(@stake, pot)
  }

  claim result == rounded_down(self, pot)
  claim 0 <= result <= pot.cents

  if @remains() { pot.share_for(@stake.weight) - @stake.gifts } else { 0 }
}

// Rounds everyone down, and gives the cents that are left to the first heirs who lost by it.
fn pay(net: Cents, heirs: [Standing], pot: Pot) -> List<Payment> {
  proved require heirs.size <= max_heirs and is_pot_of(pot, net, heirs)
  proved require every heir in heirs { heir.remains() != is_over_share(heir.stake, pot) }
  claim result.size == heirs.size
  claim result.sum(payment => payment.cents) == net
  claim every i in 0..heirs.size { is_fair(heirs[i], result[i], pot) }
  claim every j in 0..heirs.size {
    every i in 0..j {
      not (result[j].has_leftover_cent and is_short(heirs[i], result[i], pot))
    }
  }

  prove every heir in heirs {
    if heir.remains() { heir.stake.weight <= pot.weight }
  }

  var leftover: Int = net
  for at, heir in heirs {
    invariant leftover == net - heirs[..at].sum(each => rounded_down(each, pot))
    invariant net - at * 2 * max_cents <= leftover <= net

    leftover -= heir.due_from(pot)
  }

  proof fractions_add_up(heirs, pot)
  var payments = List<Payment>()
  for at, heir in heirs {
    // There are always enough fractions of a cent to come to use up what's left.
    invariant 0 <= leftover * pot.weight <= heirs[at..].sum(each => fraction(each, pot))
    invariant payments.size == at
    invariant payments.sum(payment => payment.cents)
        + leftover
        + heirs[at..].sum(each => rounded_down(each, pot))
      == net
    invariant every i in 0..at { is_fair(heirs[i], payments[i], pot) }
    invariant every i in 0..at { leftover == 0 or not is_short(heirs[i], payments[i], pot) }
    invariant every j in 0..at {
      every i in 0..j {
        not (payments[j].has_leftover_cent and is_short(heirs[i], payments[i], pot))
      }
    }

    due = heir.due_from(pot)
    if leftover > 0 and heir.remains() and pot.has_fraction_for(heir.stake.weight) {
      payments.push(Payment { cents: due + 1, has_leftover_cent: true })
      leftover -= 1
    } else {
      payments.push(Payment { cents: due })
    }
  }

  payments
}

// `heirs` and `payments` are in the order of the stakes, and `pot` is the last of the rounds.
pub data Division { rounds: List<Pot>, pot: Pot, heirs: List<Standing>, payments: List<Payment> }

pub spec fn Division.is_right_for(self, net: Int, stakes: [Stake]) -> Bool {
  @heirs.size == stakes.size
    and @payments.size == stakes.size
    and (every i in 0..stakes.size { @heirs[i].stake == stakes[i] })
    // The payments add up to the net estate, and none is negative.
    and @payments.sum(payment => payment.cents) == net
    and (every payment in @payments { payment.cents >= 0 })
    // Just those heirs are excluded whose gifts exceed their share, and the pot has none of those.
    and (every heir in @heirs { heir.remains() != is_over_share(heir.stake, @pot) })
    and is_pot_of(@pot, net, @heirs)
    // An excluded heir gets nothing, and each of the others is less than a cent from their share.
    and (every i in 0..stakes.size { is_fair(@heirs[i], @payments[i], @pot) })
    // Nobody gets a leftover cent while an earlier heir is short of their share.
    and every j in 0..stakes.size {
      every i in 0..j {
        not (@payments[j].has_leftover_cent and is_short(@heirs[i], @payments[i], @pot))
      }
    }
}

pub fn divide(net: Cents, stakes: [Stake]) -> Division {
  proved require can_divide(stakes)
  claim result.is_right_for(net, stakes)
  claim are_rounds(result.rounds, net, result.heirs) and result.rounds.last() == result.pot
  claim every pot in result.rounds { pot.weight <= stakes.sum(stake => stake.weight) }
  claim every heir in result.heirs {
    match heir.excluded_in {
      some(round) => round < result.rounds.size and heir.was_excluded_from(result.rounds[round])
      none => heir.stake.weight <= result.pot.weight
    }
  }

  claim never panics
  claim terminates

  Exclusions { heirs, rounds } = exclude(net, stakes)
  pot = rounds[rounds.size - 1]
  Division { rounds, pot, heirs, payments: pay(net, heirs, pot) }
}

// The parts add up to the cents, and each is less than a cent from its weight's share of them. None
// is rounded up while an earlier one is rounded down.
pub spec fn is_split(parts: [Int], cents: Int, weights: [Weight]) -> Bool {
  whole = weights.sum()
  parts.size == weights.size
    and parts.sum() == cents
    and (every i, part in parts {
      part >= 0 and -whole < part * whole - cents * weights[i] < whole
    })
    and every j in 0..parts.size {
      every i in 0..j {
        not (parts[j] * whole > cents * weights[j] and parts[i] * whole < cents * weights[i])
      }
    }
}

// Splits an amount as an estate is paid out to heirs who have had no gifts.
pub fn split(cents: Cents, weights: [Weight]) -> List<Int> {
  proved require weights.size <= max_heirs and 1 <= weights.sum() <= max_weight
  claim is_split(result, cents, weights)

  heirs = weights.map(weight => Standing { stake: Stake { weight, gifts: 0 } })
  pay(cents, heirs, Pot { cents, weight: weights.sum() }).map(payment => payment.cents)
}

// There's only one way to split an amount.
pub proof fn splits_agree(parts: [Int], others: [Int], cents: Int, weights: [Weight]) {
  require is_split(parts, cents, weights), is_split(others, cents, weights)
  claim parts == others

  // If one were ahead at one place and behind at another, one of them would be out of order.
  prove (every i in 0..parts.size { parts[i] <= others[i] })
    or every i in 0..parts.size { parts[i] >= others[i] }
}

proof fn stays_over_share(stake: Stake, pot: Pot, next: Pot) {
  require next.cents * pot.weight <= pot.cents * next.weight
  claim if is_over_share(stake, pot) { is_over_share(stake, next) }
}

proof fn remaining_are_in(heirs: [Standing], round: Int) {
  require every heir in heirs { heir.is_in(round) == heir.remains() }
  claim gifts_in(heirs, round) == remaining_gifts(heirs)
  claim weight_in(heirs, round) == remaining_weight(heirs)
}

// A later exclusion doesn't change what an earlier round added up.
proof fn same_heirs_in(round: Int, earlier: [Standing], later: [Standing]) {
  require earlier.size == later.size
  require every i, heir in later {
    heir.stake == earlier[i].stake and heir.is_in(round) == earlier[i].is_in(round)
  }

  claim gifts_in(later, round) == gifts_in(earlier, round)
  claim weight_in(later, round) == weight_in(earlier, round)
}

// What the heirs lose by rounding down is what's left of the pot.
proof fn fractions_add_up(heirs: [Standing], pot: Pot) {
  claim heirs.sum(heir => fraction(heir, pot))
    == pot.cents * remaining_weight(heirs)
      - (heirs.sum(heir => rounded_down(heir, pot)) + remaining_gifts(heirs)) * pot.weight
}
