// The terms that the claims in distribution.stet use, and the claims that compare two estates.
// None of this runs.
part of distribution

// The first sum, as far as the estate goes, and a share of the balance, rounded down.
spec fn distribution_for(spouse: Spouse, net: Int) -> Int {
  first = min(spouse.first_cents, net)
  first + (net - first) * spouse.share.numerator / spouse.share.denominator
}

// What the heirs divide, as if it were the net estate.
spec fn left_for_heirs(estate: Estate) -> Int {
  estate.net_cents
    - if estate.spouse is some(spouse) { distribution_for(spouse, estate.net_cents) } else { 0 }
}

spec fn Distribution.shows_spouse_of(self, estate: Estate) -> Bool {
  spouse = estate.spouse else return @spouse is none
  @spouse is some(line)
    and line.name == spouse.name
    and line.first_paid_cents == min(spouse.first_cents, estate.net_cents)
    and line.distribution_cents == distribution_for(spouse, estate.net_cents)
}

// The line is this taker's, and has the gifts that they're charged with.
spec fn Line.is_for(self, taker: Taker) -> Bool {
  @heir_id == taker.id
    and @name == taker.name
    and @gifts_cents == taker.gifts
    and if taker.parent_id is some(id) {
      @parent_id == some(some(id)) and @parent_gifts_cents == some(some(taker.parent_gifts))
    } else {
      @parent_id is none and @parent_gifts_cents is none
    }
}

// How much of this parent's gifts the line is charged with.
spec fn Line.part_from(self, parent_id: Text) -> Int {
  if @parent_id == some(some(parent_id)) and @parent_gifts_cents is some(some(cents)) {
    cents
  } else {
    0
  }
}

spec fn shows_pots(rounds: [Round], pots: [Pot], whole: Int) -> Bool {
  rounds.size == pots.size and every at, pot in pots {
    rounds[at].total_cents == pot.cents and rounds[at].shares.equals(pot.weight, whole)
  }
}

// The sum of the remaining heirs' weights. Each has heir.weight parts in that many.
spec fn parts(takers: [Taker], lines: [Line]) -> Int {
  range_list(0, lines.size).sum(i => if lines[i].excluded_in_round is none and i < takers.size {
    takers[i].weight
  } else {
    0
  })
}

// How far `cents` is above an heir's exact share of the recomputed total, multiplied by `parts`.
spec fn Distribution.above_share(self, takers: [Taker], heir: Taker, cents: Int) -> Int {
  cents * parts(takers, @heirs) - @total_cents * heir.weight
}

// Whether the heir has a share in a round, counting from 1. They do in the one that excludes them.
spec fn Line.is_in(self, round: Int) -> Bool {
  if @excluded_in_round is some(last) { round <= last } else { true }
}

// The sum of the weights of the heirs who are in a round.
spec fn parts_in(takers: [Taker], lines: [Line], round: Int) -> Int {
  range_list(0, lines.size)
    .sum(i => if lines[i].is_in(round) and i < takers.size { takers[i].weight } else { 0 })
}

// What's left for the heirs, plus the gifts of those who are in a round.
spec fn total_in(estate: Estate, lines: [Line], round: Int) -> Int {
  left_for_heirs(estate) + lines.sum(line => if line.is_in(round) { line.gifts_cents } else { 0 })
}

// Each round shows the total and the shares of the heirs who are in it, and the last is shared out.
spec fn Distribution.shows_rounds_of(self, estate: Estate, takers: [Taker]) -> Bool {
  @rounds.last()?.total_cents == @total_cents and every at, round in @rounds {
    round.total_cents == total_in(estate, @heirs, at + 1)
      and round.shares.equals(parts_in(takers, @heirs, at + 1), takers.sum(h => h.weight))
  }
}

// An heir is excluded in the first round in which their gifts exceed their share. Every round but
// the last excludes someone.
spec fn Distribution.shows_exclusions_of(self, takers: [Taker]) -> Bool {
  @heirs.size == takers.size
    and (every line in @heirs {
      if line.excluded_in_round is some(round) { 1 <= round < @rounds.size }
    })
    and (every round in 1..@rounds.size {
      parts_in(takers, @heirs, round + 1) < parts_in(takers, @heirs, round)
    })
    and every at, round in @rounds {
      every i, line in @heirs {
        if line.is_in(at + 1) {
          (line.excluded_in_round == at + 1)
            == (line.gifts_cents * parts_in(takers, @heirs, at + 1)
              > round.total_cents * takers[i].weight)
        }
      }
    }
}

// An heir's shares are exact. The value is of the last round that they're in, rounded down, and the
// distribution is that value less their gifts, plus the cent if it's marked.
spec fn Distribution.shows_working_for(
  self,
  estate: Estate,
  takers: [Taker],
  heir: Taker,
  line: Line,
) -> Bool {
  last = line.excluded_in_round else @rounds.size
  (total, among) = (total_in(estate, @heirs, last), parts_in(takers, @heirs, last))
  line.share.equals(heir.weight, takers.sum(each => each.weight))
    and line.share_cents * among <= total * heir.weight < (line.share_cents + 1) * among
    and if line.excluded_in_round is none {
      line.recomputed_share is some(share)
        and share.equals(heir.weight, among)
        and line.distribution_cents
          == line.share_cents - line.gifts_cents + if line.has_leftover_cent { 1 } else { 0 }
    } else {
      line.recomputed_share is none and not line.has_leftover_cent
    }
}

spec fn Balance.shows(self, distribution: Int, interim: Int) -> Bool {
  @interim_cents is some(shown)
    and @due_cents is some(due)
    and shown == interim
    and due == max(distribution - interim, 0)
}

// If anyone has had an interim payment, a balance has this person's own and what's due. Otherwise
// it has neither.
spec fn Balance.is_for(self, estate: Estate, distribution: Int, interim: Int) -> Bool {
  if estate.total_interim() > 0 {
    @shows(distribution, interim)
  } else {
    @interim_cents is none and @due_cents is none
  }
}

spec fn Distribution.shows_balances_of(self, estate: Estate, takers: [Taker]) -> Bool {
  @heirs.size == takers.size
    and (every i, line in @heirs {
      line.balance.value.is_for(estate, line.distribution_cents, takers[i].interim_cents)
    })
    and if @spouse is some(line) {
      estate.spouse is some(spouse)
        and line.balance.value.is_for(estate, line.distribution_cents, spouse.interim_cents)
    } else {
      true
    }
}

// What a reader takes from a line. One that shows no interim payment is due in full.
spec fn Line.interim(self) -> Int { @balance.value.interim_cents else 0 }
spec fn Line.due(self) -> Int { @balance.value.due_cents else @distribution_cents }

spec fn Distribution.spouse_interim(self) -> Int { @spouse?.balance.value.interim_cents else 0 }

spec fn Distribution.spouse_due(self) -> Int {
  @spouse?.balance.value.due_cents else @spouse_distribution()
}

// If anyone has had an interim payment, it shows all that people have had above their
// distributions.
spec fn Distribution.shows_overpaid(self, estate: Estate) -> Bool {
  cents = @overpaid_cents else return estate.total_interim() == 0
  estate.total_interim() > 0
    and cents
      == max(@spouse_interim() - @spouse_distribution(), 0)
        + @heirs.sum(line => max(line.interim() - line.distribution_cents, 0))
}

// The spouse's line, without its balance.
spec fn Distribution.spouse_figures(self) -> SpouseLine? {
  @spouse.map(line => SpouseLine { ..line, balance: Flat(Balance {}) })
}

// Whatever the gifts and the heirs are, the spouse's distribution is the same. The heirs' interim
// payments only decide whether their balance is shown.
pub proof fn no_gift_changes_the_spouse(one: Estate, other: Estate) {
  require one.net_cents == other.net_cents and one.spouse == other.spouse
  claim for_estate(one).spouse_figures() == for_estate(other).spouse_figures()
  claim if (one.total_interim() > 0) == (other.total_interim() > 0) {
    for_estate(one).spouse == for_estate(other).spouse
  }
}

// Whatever anyone has been paid so far, everyone's distribution is the same, and so are the rounds.
pub proof fn no_interim_payment_changes_a_distribution(one: Estate, other: Estate) {
  require one.differs_only_in_interim(other)
  claim for_estate(one).spouse_figures() == for_estate(other).spouse_figures()
  claim for_estate(one).rounds == for_estate(other).rounds
  claim for_estate(one).heirs.map(line => line.heir_id)
    == for_estate(other).heirs.map(line => line.heir_id)
  claim for_estate(one).heirs.map(line => line.distribution_cents)
    == for_estate(other).heirs.map(line => line.distribution_cents)

  if family.takers_of(one) returns takers and family.takers_of(other) returns others {
    family.same_heirs_have_same_takers(takers, one.heirs, others, other.heirs, one.gifts)
    prove stakes_of(takers) == stakes_of(others)
  }
}
