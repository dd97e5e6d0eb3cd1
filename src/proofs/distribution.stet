// The lemmas behind the claims in distribution.stet.
part of distribution

// The line has the figures that the division gives its heir.
spec fn Line.shows(self, takers: [Taker], division: Division, at: Int) -> Bool {
  if not (0 <= at < min(takers.size, min(division.heirs.size, division.distributions.size))) {
    return false
  }

  (weight, standing, distribution) =
    (takers[at].weight, division.heirs[at], division.distributions[at])
  pot = division.rounds.get(standing.excluded_in else division.rounds.size - 1) else return false
  standing.stake.weight == weight
    and @gifts_cents == standing.stake.gifts
    and @share.equals(weight, takers.sum(heir => heir.weight))
    and @share_cents * pot.weight <= pot.cents * weight < (@share_cents + 1) * pot.weight
    and @has_leftover_cent == distribution.has_leftover_cent
    and @distribution_cents == distribution.cents
    and match standing.excluded_in {
      some(round) => @excluded_in_round is some(shown)
        and shown == round + 1
        and @recomputed_share is none
        and not @has_leftover_cent
      none => @excluded_in_round is none
        and @recomputed_share is some(share)
        and share.equals(weight, pot.weight)
        and @distribution_cents
          == @share_cents - @gifts_cents + if @has_leftover_cent { 1 } else { 0 }
    }
}

// What's true of the division's rounds is true of the rounds and lines that are shown.
proof fn working_is_right(
  estate: Estate,
  takers: [Taker],
  division: Division,
  shown: Distribution,
) {
  require hotchpot.are_rounds(division.rounds, left_for_heirs(estate), division.heirs)
  require shown.heirs.size == division.heirs.size == takers.size
  require every i, line in shown.heirs { line.shows(takers, division, i) }
  require shows_pots(shown.rounds, division.rounds, takers.sum(heir => heir.weight))
  require division.rounds.last()?.cents == shown.total_cents
  claim shown.shows_rounds_of(estate, takers)
  claim shown.shows_exclusions_of(takers)
  claim every i, heir in takers {
    shown.shows_working_for(estate, takers, heir, shown.heirs[i])
  }

  prove every at, pot in division.rounds {
    pot.cents == total_in(estate, shown.heirs, at + 1)
      and pot.weight == parts_in(takers, shown.heirs, at + 1)
  } by {
    lines_add_up(estate, takers, shown.heirs, division.heirs, at)
  }
}

// The lines add up, and are rounded, as the division's distributions are.
proof fn distributions_are_right(
  left: Int,
  takers: [Taker],
  division: Division,
  shown: Distribution,
) {
  require shown.heirs.size == division.heirs.size == takers.size
  require division.is_right_for(left, division.heirs.map(heir => heir.stake))
  require every i, line in shown.heirs { line.shows(takers, division, i) }
  require parts(takers, shown.heirs) == division.pot.weight, shown.total_cents == division.pot.cents
  claim shown.heirs.sum(line => line.distribution_cents) == left
  claim shown.total_cents
    == left
      + shown.heirs.sum(line => if line.excluded_in_round is none { line.gifts_cents } else { 0 })

  claim every i, line in shown.heirs {
    if line.excluded_in_round is none {
      -parts(takers, shown.heirs)
        < shown.above_share(takers, takers[i], line.distribution_cents + line.gifts_cents)
        < parts(takers, shown.heirs)
    } else {
      line.distribution_cents == 0
    }
  }

  claim every j, later in shown.heirs {
    every i in 0..j {
      if later.excluded_in_round is none
          and shown.heirs[i].excluded_in_round is none
          and shown.above_share(takers, takers[j], later.distribution_cents + later.gifts_cents)
            > 0 {
        shown.above_share(
          takers,
          takers[i],
          shown.heirs[i].distribution_cents + shown.heirs[i].gifts_cents,
        ) >= 0
      }
    }
  }
}

proof fn lines_add_up(
  estate: Estate,
  takers: [Taker],
  lines: [Line],
  standings: [Standing],
  at: Int,
) {
  require lines.size == standings.size == takers.size
  require every i, standing in standings {
    lines[i].is_in(at + 1) == standing.is_in(at)
      and lines[i].gifts_cents == standing.stake.gifts
      and takers[i].weight == standing.stake.weight
  }

  claim total_in(estate, lines, at + 1) == left_for_heirs(estate) + hotchpot.gifts_in(standings, at)
  claim parts_in(takers, lines, at + 1) == hotchpot.weight_in(standings, at)
}

proof fn parts_add_up(takers: [Taker], lines: [Line], standings: [Standing]) {
  require lines.size == standings.size == takers.size
  require every i, standing in standings {
    (lines[i].excluded_in_round is none) == standing.remains()
      and takers[i].weight == standing.stake.weight
  }

  claim parts(takers, lines) == hotchpot.remaining_weight(standings)
}

proof fn parts_are_shown(takers: [Taker], lines: [Line], parent_id: Text) {
  require lines.size == takers.size, every i, taker in takers { lines[i].is_for(taker) }
  claim lines.sum(line => line.part_from(parent_id)) == family.charged_for(parent_id, takers)
}

proof fn balances_add_up(estate: Estate, takers: [Taker], shown: Distribution) {
  require shown.shows_balances_of(estate, takers)
  require takers.sum(taker => taker.interim_cents)
    == estate.heirs.sum(heir => heir.family_interim())
  claim shown.heirs.sum(line => line.interim()) == takers.sum(taker => taker.interim_cents)
  claim if shown.heirs.all(line => line.distribution_cents >= 0) {
    shown.heirs.sum(line => line.due()) + shown.heirs.sum(line => line.interim())
      == shown.heirs.sum(line => line.distribution_cents)
        + shown.heirs.sum(line => max(line.interim() - line.distribution_cents, 0))
  }
}
