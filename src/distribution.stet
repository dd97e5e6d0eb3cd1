// An estate's distribution, as it's shown to the administrator. It's worked out afresh each time.
import json { Json }
import ./estate { Estate, Gift, Heir }
import ./hotchpot { Cents, Division, Stake, can_divide, max_cents }
import ./shares { Share }

// `shares` is the sum of the original shares of the heirs who are still in.
pub data Round { total_cents: Int, shares: Share }

pub data Line {
  heir_id: Text,
  name: Text,
  share: Share,
  gifts_cents: Int,
  excluded_in_round: Int?,   // counting from 1
  recomputed_share: Share?,  // of the last round's total, unless they're excluded
  share_cents: Int,          // of the last total that they had a share in, rounded down
  has_leftover_cent: Bool,
  distribution_cents: Int,
}

Line is Json { writes_null = true }

// `total_cents` is the recomputed total, which is the last round's.
pub data Distribution { net_cents: Int, total_cents: Int, rounds: List<Round>, heirs: List<Line> }
pub Distribution is Json

spec fn given_to(heir: Heir, gifts: [Gift]) -> Int {
  gifts.sum(gift => if gift.heir_id == heir.id { gift.cents } else { 0 })
}

fn stake_of(estate: Estate, heir: Heir) -> Stake {
  claim result.weight == heir.weight and result.gifts == given_to(heir, estate.gifts)

  gifts = estate.gifts.sum(gift => if gift.heir_id == heir.id { Int(gift.cents) } else { 0 })
  Stake { weight: heir.weight, gifts }
}

fn stakes_of(estate: Estate) -> List<Stake> {
  claim result.size == estate.heirs.size and can_divide(result)
  claim every i, heir in estate.heirs {
    result[i].weight == heir.weight and result[i].gifts == given_to(heir, estate.gifts)
  }

  // No gift is lost, or counted twice.
  claim result.sum(stake => stake.gifts) == estate.gifts.sum(gift => gift.cents)

  proof each_gift_counts_once(estate.heirs, estate.gifts)
  estate.heirs.map(heir => stake_of(estate, heir))
}

fn line_for(estate: Estate, division: Division, at: Size) -> Line {
  (heir, standing, payment) = (estate.heirs[at], division.heirs[at], division.payments[at])
  last_pot = if standing.excluded_in is some(round) { division.rounds[round] } else { division.pot }
  Line {
    heir_id: heir.id,
    name: heir.name,
    share: estate.share_of(heir),
    gifts_cents: standing.stake.gifts,
    excluded_in_round: standing.excluded_in.map(round => round + 1),
    recomputed_share: if standing.remains() {
      shares.reduced(heir.weight, last_pot.weight)
    } else {
      none
    },
    share_cents: last_pot.share_for(heir.weight),
    has_leftover_cent: payment.has_leftover_cent,
    distribution_cents: payment.cents,
  }
}

// The sum of the remaining heirs' weights. Each has heir.weight parts in that many.
spec fn parts(estate: Estate, lines: [Line]) -> Int {
  range_list(0, lines.size)
    .sum(i => if lines[i].excluded_in_round is none and i < estate.heirs.size {
      estate.heirs[i].weight
    } else {
      0
    })
}

// How far `cents` is above an heir's exact share of the recomputed total, multiplied by `parts`.
spec fn Distribution.above_share(self, estate: Estate, heir: Heir, cents: Int) -> Int {
  cents * parts(estate, @heirs) - @total_cents * heir.weight
}

// These claims are rules 1 to 6 of NOTES.md, stated of the figures that are sent.
pub fn for_estate(estate: Estate) -> Distribution {
  claim never panics
  claim terminates
  claim result.net_cents == estate.net_cents and result.heirs.size == estate.heirs.size
  claim every i, heir in estate.heirs {
    result.heirs[i].heir_id == heir.id
      and result.heirs[i].name == heir.name
      and result.heirs[i].gifts_cents == given_to(heir, estate.gifts)
  }

  claim result.heirs.sum(line => line.distribution_cents) == estate.net_cents
  claim every line in result.heirs { line.distribution_cents >= 0 }
  claim result.total_cents
    == estate.net_cents
      + result.heirs.sum(line => if line.excluded_in_round is none { line.gifts_cents } else { 0 })

  claim every i, line in result.heirs {
    (line.excluded_in_round is not none)
      == (result.above_share(estate, estate.heirs[i], line.gifts_cents) > 0)
  }

  claim every i, line in result.heirs {
    if line.excluded_in_round is none {
      -parts(estate, result.heirs)
        < result.above_share(estate, estate.heirs[i], line.distribution_cents + line.gifts_cents)
        < parts(estate, result.heirs)
    } else {
      line.distribution_cents == 0
    }
  }

  // Nobody is rounded up while an earlier heir is rounded down.
  claim every j, later in result.heirs {
    every i in 0..j {
      if later.excluded_in_round is none
          and result.heirs[i].excluded_in_round is none
          and result.above_share(
            estate,
            estate.heirs[j],
            later.distribution_cents + later.gifts_cents,
          ) > 0 {
        result.above_share(
          estate,
          estate.heirs[i],
          result.heirs[i].distribution_cents + result.heirs[i].gifts_cents,
        ) >= 0
      }
    }
  }

  division = hotchpot.divide(estate.net_cents, stakes_of(estate))
  whole = estate.heirs.sum(heir => heir.weight)
  heirs = List.filled_by(estate.heirs.size, at => line_for(estate, division, at))
  prove parts(estate, heirs) == division.pot.weight
  Distribution {
    net_cents: estate.net_cents,
    total_cents: division.pot.cents,
    rounds: division.rounds.map(pot => Round {
      total_cents: pot.cents,
      shares: shares.reduced(pot.weight, whole),
    }),
    heirs,
  }
}

proof fn each_gift_counts_once(heirs: [Heir], gifts: [Gift]) {
  require every gift in gifts { heirs.count(heir => heir.id == gift.heir_id) == 1 }
  claim heirs.sum(heir => given_to(heir, gifts)) == gifts.sum(gift => gift.cents)

  if gifts.last() is some(last) {
    each_gift_counts_once(heirs, gifts[..gifts.size - 1])
    one_more_gift(heirs, gifts[..gifts.size - 1], last)
  }
}

proof fn one_more_gift(heirs: [Heir], gifts: [Gift], gift: Gift) {
  claim heirs.sum(heir => given_to(heir, gifts + [gift]))
    == heirs.sum(heir => given_to(heir, gifts))
      + gift.cents * heirs.count(heir => heir.id == gift.heir_id)
}
