// The arithmetic of hotchpot: gifts are added back to the estate, and heirs who have already had
// more than their share drop out. It's exact, and knows nothing of names or storage.

// Every amount is below 2^53, even with an estate's gifts added, so any JSON reader gets it
// exactly.
pub const max_cents = 1_000_000_000_000_000
pub const max_heirs = 1_000
pub const max_weight = 1_000_000_000_000_000_000

pub type Cents = Int where 0 <= it <= max_cents

// Heirs share in proportion to their weights, so 1/2, 1/3 and 1/6 are the weights 3, 2 and 1.
pub type Weight = Int where 1 <= it <= max_weight

// One heir's weight, and the sum of their gifts.
pub data Stake { weight: Weight, gifts: Cents }

// What one round divides: the net estate plus the remaining heirs' gifts, and those heirs' weights.
pub data Pot { cents: Int, weight: Weight } where 0 <= cents <= 2 * max_cents

// `excluded_in` is an index into the rounds.
pub data Standing { stake: Stake, excluded_in: Size? = none }

pub fn Standing.remains(self) -> Bool { @excluded_in is none }

// Whether the gifts are more than weight / pot.weight of the pot, with nothing rounded.
spec fn is_over_share(stake: Stake, pot: Pot) -> Bool {
  stake.gifts * pot.weight > pot.cents * stake.weight
}

spec fn remaining_gifts(heirs: [Standing]) -> Int {
  heirs.sum(heir => if heir.excluded_in is none { heir.stake.gifts } else { 0 })
}

spec fn remaining_weight(heirs: [Standing]) -> Int {
  heirs.sum(heir => if heir.excluded_in is none { heir.stake.weight } else { 0 })
}

// The pot has the net estate and the remaining heirs' gifts, and no excluded heir's.
spec fn is_pot_of(pot: Pot, net: Int, heirs: [Standing]) -> Bool {
  pot.cents == net + remaining_gifts(heirs) and pot.weight == remaining_weight(heirs)
}

fn Stake.exceeds_share_of(self, pot: Pot) -> Bool {
  claim result == is_over_share(self, pot)

  i128(@gifts) * pot.weight > i128(pot.cents) * @weight
}

// Excludes every remaining heir whose gifts exceed their share of `pot`, and returns the pot that's
// left for the others.
fn exclude_once(edit heirs: List<Standing>, net: Cents, pot: Pot, round: Size) -> Pot {
  proved require is_pot_of(pot, net, heirs)
  claim is_pot_of(result, net, heirs)
  claim heirs.size == (old heirs).size
  claim every i in 0..heirs.size {
    heirs[i].stake == (old heirs)[i].stake
      and heirs[i].excluded_in
        == if (old heirs)[i].remains() and is_over_share(heirs[i].stake, pot) {
          some(round)
        } else {
          (old heirs)[i].excluded_in
        }
  }

  // Nobody's share grows, so an heir who was excluded earlier never has to be let back in.
  claim result.cents * pot.weight <= pot.cents * result.weight

  claim if (old heirs).any(heir => heir.remains() and is_over_share(heir.stake, pot)) {
    result.weight < pot.weight
      and heirs.count(heir => heir.remains()) < (old heirs).count(heir => heir.remains())
  }

  var cents = pot.cents, weight: Int = pot.weight
  for at in 0..heirs.size {
    invariant cents == net + remaining_gifts(heirs) and weight == remaining_weight(heirs)
    invariant cents * pot.weight <= pot.cents * weight
    invariant 1 <= weight <= pot.weight and cents <= pot.cents

    stake = heirs[at].stake
    if heirs[at].remains() and stake.exceeds_share_of(pot) {
      heirs[at].excluded_in = round
      cents -= stake.gifts
      weight -= stake.weight
    }
  }

  Pot { cents, weight }
}

// `rounds` has each round's pot. Nobody is excluded in the last, which is the one that's paid out.
pub data Exclusions { heirs: List<Standing>, rounds: List<Pot> }

pub spec fn can_divide(stakes: [Stake]) -> Bool {
  stakes.size <= max_heirs
    and 1 <= stakes.sum(stake => stake.weight) <= max_weight
    and stakes.sum(stake => stake.gifts) <= max_cents
}

// An exclusion lowers everyone else's share, which may exclude another heir, so this repeats until
// nobody's gifts exceed their share.
pub fn exclude(net: Cents, stakes: [Stake]) -> Exclusions {
  proved require can_divide(stakes)
  claim never panics
  claim terminates
  claim result.heirs.size == stakes.size and result.rounds.size > 0
  claim every i in 0..stakes.size { result.heirs[i].stake == stakes[i] }
  claim is_pot_of(result.rounds[result.rounds.size - 1], net, result.heirs)
  claim every heir in result.heirs {
    heir.remains() != is_over_share(heir.stake, result.rounds[result.rounds.size - 1])
  }

  claim every heir in result.heirs {
    if heir.excluded_in is some(round) {
      round < result.rounds.size and is_over_share(heir.stake, result.rounds[round])
    }
  }

  var heirs = stakes.map(stake => Standing { stake })
  var pot = Pot {
    cents: net + stakes.sum(stake => stake.gifts),
    weight: stakes.sum(stake => stake.weight),
  }

  var rounds: List<Pot> = [pot]
  while heirs.any(heir => heir.remains() and heir.stake.exceeds_share_of(pot)) {
    decreases pot.weight
    invariant rounds.size + heirs.count(heir => heir.remains()) <= stakes.size + 1
    invariant heirs.size == stakes.size
      and every i in 0..stakes.size { heirs[i].stake == stakes[i] }
    invariant is_pot_of(pot, net, heirs)
    invariant rounds.size > 0 and rounds[rounds.size - 1] == pot
    invariant every heir in heirs { heir.remains() or is_over_share(heir.stake, pot) }
    invariant every heir in heirs {
      if heir.excluded_in is some(round) {
        round < rounds.size and is_over_share(heir.stake, rounds[round])
      }
    }

    next = exclude_once(edit heirs, net, pot, rounds.size - 1)
    prove every heir in heirs { heir.remains() or is_over_share(heir.stake, next) } by {
      stays_over_share(heir.stake, pot, next)
    }

    pot = next
    rounds.push(pot)
  }

  Exclusions { heirs, rounds }
}

proof fn stays_over_share(stake: Stake, pot: Pot, next: Pot) {
  require next.cents * pot.weight <= pot.cents * next.weight
  claim if is_over_share(stake, pot) { is_over_share(stake, next) }
}
