// An estate's distribution, as it's shown to the administrator. It's worked out afresh each time.
part proofs/distribution

import json { Json }
import ./estate { Estate, Spouse }
import ./family { Taker }
import ./hotchpot {
  Cents, Division, Pot, Stake, Standing, Weight, can_divide, max_cents, max_heirs,
}
import ./shares { Share }

// `shares` is the sum of the original shares of the heirs who are still in.
pub data Round { total_cents: Int, shares: Share }

// Only a line for one of the issue has the two fields about a parent, and they're never null. Nor
// are the last two, which every line has if anyone has had an interim payment.
pub data Line {
  heir_id: Text,
  parent_id: Text??,
  name: Text,
  share: Share,
  gifts_cents: Int,
  parent_gifts_cents: Int??,  // which gifts_cents includes
  excluded_in_round: Int?,    // counting from 1
  recomputed_share: Share?,   // of the last round's total, unless they're excluded
  share_cents: Int,           // of the last total that they had a share in, rounded down
  has_leftover_cent: Bool,
  distribution_cents: Int,
  interim_cents: Int??,
  due_cents: Int??,
}

Line is Json { writes_null = true }

// `distribution_cents` is the whole payment, so it includes the first sum.
pub data SpouseLine {
  name: Text,
  first_paid_cents: Int,
  distribution_cents: Int,
  interim_cents: Int?,
  due_cents: Int?,
}

pub data Distribution {
  net_cents: Int,  // including what the spouse is paid
  spouse: SpouseLine?,
  total_cents: Int,  // the recomputed total, which is the last round's
  rounds: List<Round>,
  heirs: List<Line>,
  overpaid_cents: Int?,  // to everyone together, if anyone has had an interim payment
}

pub Distribution is Json

// The first sum, as far as the estate goes, and a share of the balance, rounded down.
spec fn due_to(spouse: Spouse, net: Int) -> Int {
  first = min(spouse.first_cents, net)
  first + (net - first) * spouse.share.numerator / spouse.share.denominator
}

// What the heirs divide, as if it were the net estate.
spec fn left_for_heirs(estate: Estate) -> Int {
  estate.net_cents
    - if estate.spouse is some(spouse) { due_to(spouse, estate.net_cents) } else { 0 }
}

// Nobody is asked to pay anything back, even if they've had more than their distribution.
fn still_to_pay(distribution_cents: Int, interim_cents: Cents) -> Int {
  if distribution_cents > interim_cents { distribution_cents - interim_cents } else { 0 }
}

pub fn overpaid(distribution_cents: Int, interim_cents: Int) -> Int {
  if interim_cents > distribution_cents { interim_cents - distribution_cents } else { 0 }
}

fn overpaid_to(heirs: [Line]) -> Int {
  proved require heirs.size <= max_heirs
  proved require every line in heirs { line.distribution_cents >= 0 and line.paid() <= max_cents }
  claim never panics
  claim terminates
  claim result == heirs.sum(line => max(line.paid() - line.distribution_cents, 0))
  claim 0 <= result <= max_heirs * max_cents

  heirs.sum(line => {
    if line.interim_cents is some(some(paid)) { overpaid(line.distribution_cents, paid) } else { 0 }
  })
}

fn spouse_line(spouse: Spouse, net: Cents, shows_interim: Bool) -> SpouseLine {
  claim result.distribution_cents == due_to(spouse, net)
  claim result.first_paid_cents <= result.distribution_cents <= net

  first = min(spouse.first_cents, net)
  of_balance = Int(i128(net - first) * spouse.share.numerator / spouse.share.denominator)
  cents = first + of_balance
  SpouseLine {
    name: spouse.name,
    first_paid_cents: first,
    distribution_cents: cents,
    interim_cents: if shows_interim { spouse.interim_cents } else { none },
    due_cents: if shows_interim { still_to_pay(cents, spouse.interim_cents) } else { none },
  }
}

spec fn Distribution.shows_spouse_of(self, estate: Estate) -> Bool {
  spouse = estate.spouse else return @spouse is none
  @spouse is some(line)
    and line.name == spouse.name
    and line.first_paid_cents == min(spouse.first_cents, estate.net_cents)
    and line.distribution_cents == due_to(spouse, estate.net_cents)
}

pub fn Distribution.paid_to_spouse(self) -> Int { @spouse?.distribution_cents else 0 }

// The line is this taker's, and has the gifts that they're charged with.
spec fn Line.is_for(self, taker: Taker) -> Bool {
  @heir_id == taker.id
    and @name == taker.name
    and @gifts_cents == taker.gifts
    and if taker.parent_id is some(id) {
      @parent_id == some(some(id)) and @parent_gifts_cents == some(some(taker.parent_gifts))
    } else {
      @parent_id is none and @parent_gifts_cents is none
    }
}

// How much of this parent's gifts the line is charged with.
spec fn Line.part_from(self, parent_id: Text) -> Int {
  if @parent_id == some(some(parent_id)) and @parent_gifts_cents is some(some(cents)) {
    cents
  } else {
    0
  }
}

fn stakes_of(takers: [Taker]) -> List<Stake> {
  takers.map(taker => Stake { weight: taker.weight, gifts: taker.gifts })
}

fn line_for(
  takers: [Taker],
  whole: Weight,
  division: Division,
  at: Size,
  shows_interim: Bool,
) -> Line {
  (heir, standing, payment) = (takers[at], division.heirs[at], division.payments[at])
  last_pot = if standing.excluded_in is some(round) { division.rounds[round] } else { division.pot }
  due = still_to_pay(payment.cents, heir.interim_cents)
  Line {
    heir_id: heir.id,
    parent_id: heir.parent_id.map(id => some(id)),
    name: heir.name,
    share: shares.reduced(heir.weight, whole),
    gifts_cents: standing.stake.gifts,
    parent_gifts_cents: heir.parent_id.map(_ => some(heir.parent_gifts)),
    excluded_in_round: standing.excluded_in.map(round => round + 1),
    recomputed_share: if standing.remains() {
      shares.reduced(heir.weight, last_pot.weight)
    } else {
      none
    },
    share_cents: last_pot.share_for(heir.weight),
    has_leftover_cent: payment.has_leftover_cent,
    distribution_cents: payment.cents,
    interim_cents: if shows_interim { some(some(heir.interim_cents)) } else { none },
    due_cents: if shows_interim { some(some(due)) } else { none },
  }
}

spec fn shows_pots(rounds: [Round], pots: [Pot], whole: Int) -> Bool {
  rounds.size == pots.size and every at, pot in pots {
    rounds[at].total_cents == pot.cents and rounds[at].shares.equals(pot.weight, whole)
  }
}

fn rounds_for(pots: [Pot], whole: Weight) -> List<Round> {
  proved require every pot in pots { pot.weight <= whole }
  claim shows_pots(result, pots, whole)

  pots.map(pot => Round { total_cents: pot.cents, shares: shares.reduced(pot.weight, whole) })
}

// The sum of the remaining heirs' weights. Each has heir.weight parts in that many.
spec fn parts(takers: [Taker], lines: [Line]) -> Int {
  range_list(0, lines.size).sum(i => if lines[i].excluded_in_round is none and i < takers.size {
    takers[i].weight
  } else {
    0
  })
}

// How far `cents` is above an heir's exact share of the recomputed total, multiplied by `parts`.
spec fn Distribution.above_share(self, takers: [Taker], heir: Taker, cents: Int) -> Int {
  cents * parts(takers, @heirs) - @total_cents * heir.weight
}

// Whether the heir has a share in a round, counting from 1. They do in the one that excludes them.
spec fn Line.is_in(self, round: Int) -> Bool {
  if @excluded_in_round is some(last) { round <= last } else { true }
}

// The sum of the weights of the heirs who are in a round.
spec fn parts_in(takers: [Taker], lines: [Line], round: Int) -> Int {
  range_list(0, lines.size)
    .sum(i => if lines[i].is_in(round) and i < takers.size { takers[i].weight } else { 0 })
}

// What's left for the heirs, plus the gifts of those who are in a round.
spec fn total_in(estate: Estate, lines: [Line], round: Int) -> Int {
  left_for_heirs(estate) + lines.sum(line => if line.is_in(round) { line.gifts_cents } else { 0 })
}

// Each round shows the total and the shares of the heirs who are in it, and the last one is paid.
spec fn Distribution.shows_rounds_of(self, estate: Estate, takers: [Taker]) -> Bool {
  @rounds.last()?.total_cents == @total_cents and every at, round in @rounds {
    round.total_cents == total_in(estate, @heirs, at + 1)
      and round.shares.equals(parts_in(takers, @heirs, at + 1), takers.sum(h => h.weight))
  }
}

// An heir is excluded in the first round in which their gifts exceed their share. Every round but
// the last excludes someone.
spec fn Distribution.shows_exclusions_of(self, takers: [Taker]) -> Bool {
  @heirs.size == takers.size
    and (every line in @heirs {
      if line.excluded_in_round is some(round) { 1 <= round < @rounds.size }
    })
    and (every round in 1..@rounds.size {
      parts_in(takers, @heirs, round + 1) < parts_in(takers, @heirs, round)
    })
    and every at, round in @rounds {
      every i, line in @heirs {
        if line.is_in(at + 1) {
          (line.excluded_in_round == at + 1)
            == (line.gifts_cents * parts_in(takers, @heirs, at + 1)
              > round.total_cents * takers[i].weight)
        }
      }
    }
}

// An heir's shares are exact. The value is of the last round that they're in, rounded down, and the
// payment is that value less their gifts, plus the cent if it's marked.
spec fn Distribution.shows_working_for(
  self,
  estate: Estate,
  takers: [Taker],
  heir: Taker,
  line: Line,
) -> Bool {
  last = line.excluded_in_round else @rounds.size
  (total, among) = (total_in(estate, @heirs, last), parts_in(takers, @heirs, last))
  line.share.equals(heir.weight, takers.sum(each => each.weight))
    and line.share_cents * among <= total * heir.weight < (line.share_cents + 1) * among
    and if line.excluded_in_round is none {
      line.recomputed_share is some(share)
        and share.equals(heir.weight, among)
        and line.distribution_cents
          == line.share_cents - line.gifts_cents + if line.has_leftover_cent { 1 } else { 0 }
    } else {
      line.recomputed_share is none and not line.has_leftover_cent
    }
}

// If anyone has had an interim payment, every line has its own and what's due. Otherwise none does.
spec fn Distribution.shows_balances_of(self, estate: Estate, takers: [Taker]) -> Bool {
  @heirs.size == takers.size
    and (every i, line in @heirs {
      if estate.paid_so_far() > 0 {
        line.interim_cents is some(some(paid))
          and line.due_cents is some(some(due))
          and paid == takers[i].interim_cents
          and due == max(line.distribution_cents - paid, 0)
      } else {
        line.interim_cents is none and line.due_cents is none
      }
    })
    and if @spouse is some(line) {
      if estate.paid_so_far() > 0 {
        line.interim_cents is some(paid)
          and line.due_cents is some(due)
          and paid == estate.spouse?.interim_cents
          and due == max(line.distribution_cents - paid, 0)
      } else {
        line.interim_cents is none and line.due_cents is none
      }
    } else {
      true
    }
}

// What a reader takes from a line. One that shows no interim payment is due in full.
spec fn Line.paid(self) -> Int {
  if @interim_cents is some(some(cents)) { cents } else { 0 }
}

spec fn Line.due(self) -> Int {
  if @due_cents is some(some(cents)) { cents } else { @distribution_cents }
}

spec fn Distribution.spouse_paid(self) -> Int { @spouse?.interim_cents else 0 }
spec fn Distribution.spouse_due(self) -> Int { @spouse?.due_cents else @paid_to_spouse() }

// If anyone has had an interim payment, it shows all that people have had above their
// distributions.
spec fn Distribution.shows_overpaid(self, estate: Estate) -> Bool {
  cents = @overpaid_cents else return estate.paid_so_far() == 0
  estate.paid_so_far() > 0
    and cents
      == max(@spouse_paid() - @paid_to_spouse(), 0)
        + @heirs.sum(line => max(line.paid() - line.distribution_cents, 0))
}

// These claims are rules 1 to 6, 8, 12 and 13 of NOTES.md, stated of the figures that are sent.
pub fn for_estate(estate: Estate) -> Distribution {
  spec takers = family.takers_of(estate)
  claim never panics
  claim terminates
  claim family.are_takers(takers, estate.heirs, estate.gifts)
  claim result.net_cents == estate.net_cents and result.heirs.size == takers.size
  claim every i, taker in takers { result.heirs[i].is_for(taker) }

  // No gift is lost, or counted twice.
  claim result.heirs.sum(line => line.gifts_cents) == estate.gifts.sum(gift => gift.cents)

  // Every cent of a parent's gifts is charged once, and nobody else's gifts are passed on.
  claim every heir in estate.heirs {
    result.heirs.sum(line => line.part_from(heir.id)) == family.passed_on_by(heir, estate.gifts)
  }

  claim result.shows_spouse_of(estate)
  claim result.paid_to_spouse() + result.heirs.sum(line => line.distribution_cents)
    == estate.net_cents
  claim result.paid_to_spouse() >= 0
  claim every line in result.heirs { line.distribution_cents >= 0 }
  claim result.total_cents
    == left_for_heirs(estate)
      + result.heirs.sum(line => if line.excluded_in_round is none { line.gifts_cents } else { 0 })

  claim every i, line in result.heirs {
    (line.excluded_in_round is not none)
      == (result.above_share(takers, takers[i], line.gifts_cents) > 0)
  }

  claim every i, line in result.heirs {
    if line.excluded_in_round is none {
      -parts(takers, result.heirs)
        < result.above_share(takers, takers[i], line.distribution_cents + line.gifts_cents)
        < parts(takers, result.heirs)
    } else {
      line.distribution_cents == 0
    }
  }

  // Nobody is rounded up while an earlier heir is rounded down.
  claim every j, later in result.heirs {
    every i in 0..j {
      if later.excluded_in_round is none
          and result.heirs[i].excluded_in_round is none
          and result.above_share(takers, takers[j], later.distribution_cents + later.gifts_cents)
            > 0 {
        result.above_share(
          takers,
          takers[i],
          result.heirs[i].distribution_cents + result.heirs[i].gifts_cents,
        ) >= 0
      }
    }
  }

  // The payments depend on nothing but the stakes, which have no interim payments.
  claim result.heirs.map(line => line.distribution_cents)
    == hotchpot.divide(left_for_heirs(estate), stakes_of(takers)).payments
      .map(payment => payment.cents)

  claim result.shows_balances_of(estate, takers)

  // Nobody is asked to pay back, and nobody is due what would take them past their distribution.
  claim every line in result.heirs {
    line.due() == 0 or 0 < line.due() <= line.distribution_cents - line.paid()
  }

  claim result.spouse_due() == 0
    or 0 < result.spouse_due() <= result.paid_to_spouse() - result.spouse_paid()

  // No interim payment is overlooked, and what's due is just what's left plus what was overpaid.
  claim result.spouse_paid() + result.heirs.sum(line => line.paid()) == estate.paid_so_far()
  claim result.shows_overpaid(estate)
  claim estate.paid_so_far() + result.spouse_due() + result.heirs.sum(line => line.due())
    == estate.net_cents + (result.overpaid_cents else 0)

  // The working is true as well.
  claim result.shows_rounds_of(estate, takers)
  claim result.shows_exclusions_of(takers)
  claim every i, heir in takers {
    result.shows_working_for(estate, takers, heir, result.heirs[i])
  }

  shows_interim = estate.has_interim_payments()
  spouse = estate.spouse.map(each => spouse_line(each, estate.net_cents, shows_interim))
  left = estate.net_cents - (spouse?.distribution_cents else 0)
  paid = family.takers_of(estate)
  whole = estate.heirs.sum(heir => heir.weight)
  division = hotchpot.divide(left, stakes_of(paid))
  heirs = List.filled_by(paid.size, at => line_for(paid, whole, division, at, shows_interim))
  to_spouse = spouse.map(line => overpaid(line.distribution_cents, line.interim_cents else 0))
  overpaid_cents = (to_spouse else 0) + overpaid_to(heirs)
  shown = Distribution {
    net_cents: estate.net_cents,
    spouse,
    total_cents: division.pot.cents,
    rounds: rounds_for(division.rounds, whole),
    heirs,
    overpaid_cents: if shows_interim { overpaid_cents } else { none },
  }

  prove every i, line in shown.heirs { line.shows(takers, division, i) }
  prove parts(takers, shown.heirs) == division.pot.weight by {
    parts_add_up(takers, shown.heirs, division.heirs)
  }

  prove every heir in estate.heirs {
    shown.heirs.sum(line => line.part_from(heir.id)) == family.passed_on_by(heir, estate.gifts)
  } by {
    parts_are_shown(takers, shown.heirs, heir.id)
    family.parts_add_up_for(heir, takers, estate.heirs, estate.gifts)
  }

  proof payments_are_right(left, takers, division, shown)
  proof balances_add_up(estate, takers, shown)
  proof working_is_right(estate, takers, division, shown)
  shown
}

// The spouse's line, without the two fields about interim payments.
spec fn Distribution.spouse_figures(self) -> SpouseLine? {
  @spouse.map(line => SpouseLine { ..line, interim_cents: none, due_cents: none })
}

// Whatever the gifts and the heirs are, the spouse is paid the same. The heirs' interim payments
// only decide whether those two fields are shown.
pub proof fn no_gift_changes_the_spouse(one: Estate, other: Estate) {
  require one.net_cents == other.net_cents and one.spouse == other.spouse
  claim for_estate(one).spouse_figures() == for_estate(other).spouse_figures()
  claim if (one.paid_so_far() > 0) == (other.paid_so_far() > 0) {
    for_estate(one).spouse == for_estate(other).spouse
  }
}

// Whatever anyone has been paid so far, everyone's distribution is the same, and so are the rounds.
pub proof fn no_interim_payment_changes_a_distribution(one: Estate, other: Estate) {
  require one.differs_only_in_interim(other)
  claim for_estate(one).spouse_figures() == for_estate(other).spouse_figures()
  claim for_estate(one).rounds == for_estate(other).rounds
  claim for_estate(one).heirs.map(line => line.heir_id)
    == for_estate(other).heirs.map(line => line.heir_id)
  claim for_estate(one).heirs.map(line => line.distribution_cents)
    == for_estate(other).heirs.map(line => line.distribution_cents)

  if family.takers_of(one) returns takers and family.takers_of(other) returns others {
    family.same_heirs_have_same_takers(takers, one.heirs, others, other.heirs, one.gifts)
    prove stakes_of(takers) == stakes_of(others)
    prove one.heirs.sum(heir => heir.weight) == other.heirs.sum(heir => heir.weight)
  }
}
