// An estate's distribution, as it's shown to the administrator. It's worked out afresh each time.
//
// Here and elsewhere, someone's "distribution" is all that they should get from the estate, and
// their "interim" payment is all that they've been paid so far. What's left of the distribution is
// "due", and anything that they've had above it is "overpaid".
part specs/distribution, proofs/distribution

import format { Flat }
import json { Json }
import ./estate { Estate, Spouse }
import ./family { Taker }
import ./hotchpot { Cents, Division, Pot, Stake, Standing, Weight, max_cents, max_heirs }
import ./shares { Share }

// `shares` is the sum of the original shares of the heirs who are still in.
pub data Round { total_cents: Int, shares: Share }

// What someone has been paid so far, and what's left of their distribution. If anyone has had an
// interim payment, every line shows both, and otherwise no line shows either.
pub data Balance { interim_cents: Int? = none, due_cents: Int? = none }
  where (interim_cents is none) == (due_cents is none)

// Only a line for one of the issue has the two fields about a parent, and they're never null.
pub data Line {
  heir_id: Text,
  parent_id: Text??,
  name: Text,
  share: Share,
  gifts_cents: Int,
  parent_gifts_cents: Int??,  // which gifts_cents includes
  excluded_in_round: Int?,    // counting from 1
  recomputed_share: Share?,   // of the last round's total, unless they're excluded
  share_cents: Int,           // of the last total that they had a share in, rounded down
  has_leftover_cent: Bool,
  distribution_cents: Int,
  balance: Flat<Balance> = Flat(Balance {}),
}

Line is Json { writes_null = true }

// `first_paid_cents` is the part of the first sum that's payable, whether or not it has been paid.
// `distribution_cents` includes it.
pub data SpouseLine {
  name: Text,
  first_paid_cents: Int,
  distribution_cents: Int,
  balance: Flat<Balance> = Flat(Balance {}),
}

pub data Distribution {
  net_cents: Int,  // including the spouse's distribution
  spouse: SpouseLine?,
  total_cents: Int,  // the recomputed total, which is the last round's
  rounds: List<Round>,
  heirs: List<Line>,
  overpaid_cents: Int? = none,  // to everyone together, if anyone has had an interim payment
}

pub Distribution is Json

// Nobody is asked to pay anything back, even if they've had more than their distribution.
fn balance_for(distribution_cents: Int, interim_cents: Cents) -> Flat<Balance> {
  due_cents = if distribution_cents > interim_cents {
    distribution_cents - interim_cents
  } else {
    0
  }

  Flat(Balance { interim_cents, due_cents })
}

pub fn overpaid(distribution_cents: Int, interim_cents: Int) -> Int {
  if interim_cents > distribution_cents { interim_cents - distribution_cents } else { 0 }
}

fn overpaid_to(heirs: [Line]) -> Int {
  proved require heirs.size <= max_heirs
  proved require every line in heirs {
    line.distribution_cents >= 0 and line.interim() <= max_cents
  }

  claim never panics
  claim terminates
  claim result == heirs.sum(line => max(line.interim() - line.distribution_cents, 0))
  claim 0 <= result <= max_heirs * max_cents

  heirs.sum(line => overpaid(line.distribution_cents, line.balance.value.interim_cents else 0))
}

// Shows what each person has had and is due, and what was overpaid to all of them together.
fn Distribution.add_balances(edit self, spouse: Spouse?, takers: [Taker]) {
  proved require @heirs.size == takers.size <= max_heirs
  proved require every line in @heirs { line.distribution_cents >= 0 }
  proved require @spouse_distribution() >= 0
  claim @rounds == old @rounds and @heirs.size == (old @heirs).size
  claim every i, line in @heirs {
    line == Line { ..(old @heirs)[i], balance: line.balance }
      and line.balance.value.shows(line.distribution_cents, takers[i].interim_cents)
  }

  claim if old @spouse is some(was) {
    @spouse is some(line)
      and line == SpouseLine { ..was, balance: line.balance }
      and line.balance.value.shows(line.distribution_cents, spouse?.interim_cents else 0)
  } else {
    @spouse is none
  }

  claim @overpaid_cents is some(cents)
    and cents
      == max(@spouse_interim() - @spouse_distribution(), 0)
        + @heirs.sum(line => max(line.interim() - line.distribution_cents, 0))

  for at, edit line in @heirs {
    line.balance = balance_for(line.distribution_cents, takers[at].interim_cents)
  }

  var overpaid_cents = overpaid_to(@heirs)
  if edit @spouse is some(line) {
    interim_cents = spouse?.interim_cents else 0
    line.balance = balance_for(line.distribution_cents, interim_cents)
    overpaid_cents += overpaid(line.distribution_cents, interim_cents)
  }

  @overpaid_cents = overpaid_cents
}

fn spouse_line(spouse: Spouse, net: Cents) -> SpouseLine {
  claim result.distribution_cents == distribution_for(spouse, net)
  claim result.first_paid_cents <= result.distribution_cents <= net

  first = min(spouse.first_cents, net)
  of_rest = Int(i128(net - first) * spouse.share.numerator / spouse.share.denominator)
  SpouseLine { name: spouse.name, first_paid_cents: first, distribution_cents: first + of_rest }
}

pub fn Distribution.spouse_distribution(self) -> Int { @spouse?.distribution_cents else 0 }

fn stakes_of(takers: [Taker]) -> List<Stake> {
  takers.map(taker => Stake { weight: taker.weight, gifts: taker.gifts })
}

fn line_for(takers: [Taker], whole: Weight, division: Division, at: Size) -> Line {
  (heir, standing, distribution) = (takers[at], division.heirs[at], division.distributions[at])
  last_pot = if standing.excluded_in is some(round) { division.rounds[round] } else { division.pot }
  Line {
    heir_id: heir.id,
    parent_id: heir.parent_id.map(id => some(id)),
    name: heir.name,
    share: shares.reduced(heir.weight, whole),
    gifts_cents: standing.stake.gifts,
    parent_gifts_cents: heir.parent_id.map(_ => some(heir.parent_gifts)),
    excluded_in_round: standing.excluded_in.map(round => round + 1),
    recomputed_share: if standing.remains() {
      shares.reduced(heir.weight, last_pot.weight)
    } else {
      none
    },
    share_cents: last_pot.share_for(heir.weight),
    has_leftover_cent: distribution.has_leftover_cent,
    distribution_cents: distribution.cents,
  }
}

fn rounds_for(pots: [Pot], whole: Weight) -> List<Round> {
  proved require every pot in pots { pot.weight <= whole }
  claim shows_pots(result, pots, whole)

  pots.map(pot => Round { total_cents: pot.cents, shares: shares.reduced(pot.weight, whole) })
}

// These claims state NOTES.md's rules about distributions, gifts, interim payments and the working,
// of the figures that are sent. specs/distribution.stet has their terms, and the claims that no
// gift changes the spouse's distribution and no interim payment changes anyone's.
pub fn for_estate(estate: Estate) -> Distribution {
  spec takers = family.takers_of(estate)
  claim never panics
  claim terminates
  claim family.are_takers(takers, estate.heirs, estate.gifts)
  claim result.net_cents == estate.net_cents and result.heirs.size == takers.size
  claim every i, taker in takers { result.heirs[i].is_for(taker) }

  // No gift is lost, or counted twice.
  claim result.heirs.sum(line => line.gifts_cents) == estate.gifts.sum(gift => gift.cents)

  // Every cent of a parent's gifts is charged once, and nobody else's gifts are passed on.
  claim every heir in estate.heirs {
    result.heirs.sum(line => line.part_from(heir.id)) == family.passed_on_by(heir, estate.gifts)
  }

  claim result.shows_spouse_of(estate)
  claim result.spouse_distribution() + result.heirs.sum(line => line.distribution_cents)
    == estate.net_cents
  claim result.spouse_distribution() >= 0
  claim every line in result.heirs { line.distribution_cents >= 0 }
  claim result.total_cents
    == left_for_heirs(estate)
      + result.heirs.sum(line => if line.excluded_in_round is none { line.gifts_cents } else { 0 })

  claim every i, line in result.heirs {
    (line.excluded_in_round is not none)
      == (result.above_share(takers, takers[i], line.gifts_cents) > 0)
  }

  claim every i, line in result.heirs {
    if line.excluded_in_round is none {
      -parts(takers, result.heirs)
        < result.above_share(takers, takers[i], line.distribution_cents + line.gifts_cents)
        < parts(takers, result.heirs)
    } else {
      line.distribution_cents == 0
    }
  }

  // Nobody is rounded up while an earlier heir is rounded down.
  claim every j, later in result.heirs {
    every i in 0..j {
      if later.excluded_in_round is none
          and result.heirs[i].excluded_in_round is none
          and result.above_share(takers, takers[j], later.distribution_cents + later.gifts_cents)
            > 0 {
        result.above_share(
          takers,
          takers[i],
          result.heirs[i].distribution_cents + result.heirs[i].gifts_cents,
        ) >= 0
      }
    }
  }

  // The distributions and the rounds depend on nothing but the stakes, which have no interim
  // payments.
  claim result.heirs.map(line => line.distribution_cents)
    == hotchpot.divide(left_for_heirs(estate), stakes_of(takers)).distributions
      .map(distribution => distribution.cents)

  claim result.rounds == rounds_for(
    hotchpot.divide(left_for_heirs(estate), stakes_of(takers)).rounds,
    estate.heirs.sum(heir => heir.weight),
  )

  claim result.shows_balances_of(estate, takers)

  // Nobody is asked to pay back, and nobody is due what would take them past their distribution.
  claim every line in result.heirs {
    line.due() == 0 or 0 < line.due() <= line.distribution_cents - line.interim()
  }

  claim result.spouse_due() == 0
    or 0 < result.spouse_due() <= result.spouse_distribution() - result.spouse_interim()

  // No interim payment is overlooked, and what's due is just what's left plus what was overpaid.
  claim result.spouse_interim() + result.heirs.sum(line => line.interim()) == estate.total_interim()
  claim result.shows_overpaid(estate)
  claim estate.total_interim() + result.spouse_due() + result.heirs.sum(line => line.due())
    == estate.net_cents + (result.overpaid_cents else 0)

  // The working is true as well.
  claim result.shows_rounds_of(estate, takers)
  claim result.shows_exclusions_of(takers)
  claim every i, heir in takers {
    result.shows_working_for(estate, takers, heir, result.heirs[i])
  }

  spouse = estate.spouse.map(each => spouse_line(each, estate.net_cents))
  left = estate.net_cents - (spouse?.distribution_cents else 0)
  people = family.takers_of(estate)
  whole = estate.heirs.sum(heir => heir.weight)
  division = hotchpot.divide(left, stakes_of(people))
  var shown = Distribution {
    net_cents: estate.net_cents,
    spouse,
    total_cents: division.pot.cents,
    rounds: rounds_for(division.rounds, whole),
    heirs: List.filled_by(people.size, at => line_for(people, whole, division, at)),
  }

  if estate.has_interim_payments() { shown.add_balances(estate.spouse, people) }

  prove every i, line in shown.heirs { line.shows(takers, division, i) }
  prove parts(takers, shown.heirs) == division.pot.weight by {
    parts_add_up(takers, shown.heirs, division.heirs)
  }

  prove every heir in estate.heirs {
    shown.heirs.sum(line => line.part_from(heir.id)) == family.passed_on_by(heir, estate.gifts)
  } by {
    parts_are_shown(takers, shown.heirs, heir.id)
    family.parts_add_up_for(heir, takers, estate.heirs, estate.gifts)
  }

  proof distributions_are_right(left, takers, division, shown)
  proof balances_add_up(estate, takers, shown)
  proof working_is_right(estate, takers, division, shown)
  shown
}
