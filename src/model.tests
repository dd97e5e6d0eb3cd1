// An estate as a clerk would keep it, and what the service should show for it. This is written from
// SPEC.md and NOTES.md, and uses none of the service's code, so that one slip can't be in both.
import csv
import json { Json }

// An heir's share is their parts out of those of everyone who's in the same list.
pub data Heir { id: Text, name: Text, parts: Int, issue: List<Heir> = [], interim: Int = 0 }
pub data Gift is Json { id: Text, heir_id: Text, cents: Int, description: Text }
pub data Spouse { name: Text, first_cents: Int, parts: Int, out_of: Int, interim: Int = 0 }

pub data Estate {
  decedent: Text,
  net_cents: Int,
  spouse: Spouse? = none,
  heirs: List<Heir>,
  gifts: List<Gift> = [],
}

pub fn Spouse.share(self) -> Text { fraction(@parts, @out_of) }

fn Spouse.balance(self, net: Int) -> Int {
  if net > @first_cents { net - @first_cents } else { 0 }
}

fn Spouse.value(self, net: Int) -> Int { Int(i128(@balance(net)) * @parts / @out_of) }
fn Spouse.distribution(self, net: Int) -> Int { net - @balance(net) + @value(net) }

fn Estate.left(self) -> Int {
  @net_cents - (@spouse.map(it => it.distribution(@net_cents)) else 0)
}

pub fn Heir.share_among(self, heirs: [Heir]) -> Text { fraction(@parts, parts_of(heirs)) }

// Each parent comes just before their issue.
pub fn Estate.everyone(self) -> List<Heir> { @heirs.flat_map(heir => [heir] + heir.issue) }

// What a correction keeps for someone who is sent with this id, and with no amount.
pub fn Estate.interim_of(self, id: Str) -> Int {
  @everyone().first_where(heir => heir.id == id)?.interim else 0
}

// The status and code of the first refusal that a correction to these particulars gets.
pub fn Estate.refusal_of(self, sent: Estate) -> (Int, Text)? {
  if sent.heirs.any(heir => heir.issue.size > 0 and heir.interim > 0) {
    return (400, "parent_has_interim")
  }

  dropped = @everyone().filter(heir => not sent.everyone().any(other => other.id == heir.id))
  if dropped.any(heir => @given_to(heir.id) > 0) { return (409, "heir_has_gifts") }

  lost = dropped.sum(heir => heir.interim)
    + if sent.spouse is none { @spouse?.interim else 0 } else { 0 }
  if lost > 0 { (409, "payee_has_interim") } else { none }
}

fn parts_of(heirs: [Heir]) -> Int { heirs.sum(heir => heir.parts) }
fn Estate.gifts_to(self, id: Str) -> List<Gift> { @gifts.filter(it => it.heir_id == id) }
fn Estate.given_to(self, id: Str) -> Int { @gifts_to(id).sum(gift => gift.cents) }

// What each of a parent's issue is charged of the parent's gifts.
fn Estate.charges(self, parent: Heir) -> List<Int> {
  (gifts, whole) = (i128(@given_to(parent.id)), parts_of(parent.issue))
  var charges = parent.issue.map(child => Int(gifts * child.parts / whole))
  for at, child in parent.issue {
    if charges.sum() < gifts and gifts * child.parts % whole != 0 { charges[at] += 1 }
  }

  charges
}

// Someone who has a line. Their parts are out of all of the others', whatever their family.
data Payee {
  id: Text,
  name: Text,
  parts: Int,
  gifts: Int,
  interim: Int,
  charged: (Text, Int)? = none,
}

fn Estate.payees(self) -> List<Payee> {
  var scale = 1, payees = List<Payee>()
  for parent in @heirs.filter(heir => heir.issue.size > 0) { scale *= parts_of(parent.issue) }
  for heir in @heirs {
    parts = heir.parts * scale
    if heir.issue.is_empty() {
      payees.push(Payee {
        id: heir.id,
        name: heir.name,
        parts,
        gifts: @given_to(heir.id),
        interim: heir.interim,
      })
    }

    for at, charge in @charges(heir) {
      child = heir.issue[at]
      payees.push(Payee {
        id: child.id,
        name: child.name,
        parts: parts / parts_of(heir.issue) * child.parts,
        gifts: @given_to(child.id) + charge,
        interim: child.interim,
        charged: (heir.id, charge),
      })
    }
  }

  payees
}

fn Estate.all_parts(self) -> Int { @payees().sum(heir => heir.parts) }
fn Estate.share_of(self, heir: Payee) -> Text { fraction(heir.parts, @all_parts()) }

fn fraction(part: Int, whole: Int) -> Text { "{part / part.gcd(whole)}/{whole / part.gcd(whole)}" }
fn money(cents: Int) -> Text { "{cents / 100}.{(cents % 100).zero_pad(2)}" }

data Round { heirs: List<Payee>, total: Int, parts: Int }

fn Round.value_for(self, heir: Payee) -> Int { Int(i128(@total) * heir.parts / @parts) }
fn Round.is_exact_for(self, heir: Payee) -> Bool { i128(@total) * heir.parts % @parts == 0 }

fn Estate.rounds(self) -> List<Round> {
  var rounds = List<Round>(), heirs = @payees()
  loop {
    total = @left() + heirs.sum(heir => heir.gifts)
    round = Round { heirs, total, parts: heirs.sum(heir => heir.parts) }
    rounds.push(round)

    // Whole cents exceed a share just when they exceed it rounded down.
    heirs.retain(heir => heir.gifts <= round.value_for(heir))
    if heirs == round.heirs { return rounds }
  }
}

data Line {
  heir: Payee,
  gifts: Int,
  value: Int,
  excluded_in: Int? = none,
  new_share: Text? = none,
  has_cent: Bool = false,
  distribution: Int = 0,
}

fn Estate.lines(self) -> List<Line> {
  rounds = @rounds()
  last = rounds[rounds.size - 1]
  leftover = last.total - last.heirs.sum(heir => last.value_for(heir))
  lucky = last.heirs.filter(heir => not last.is_exact_for(heir))
  @payees().map(heir => {
    count = rounds.count(round => round.heirs.has(heir))
    line = Line { heir, gifts: heir.gifts, value: rounds[count - 1].value_for(heir) }
    if count < rounds.size { return Line { ..line, excluded_in: count } }

    has_cent = lucky[..leftover].has(heir)
    distribution = line.value - line.gifts + if has_cent { 1 } else { 0 }
    Line { ..line, new_share: fraction(heir.parts, last.parts), has_cent, distribution }
  })
}

fn Estate.total_interim(self) -> Int {
  @everyone().sum(heir => heir.interim) + (@spouse?.interim else 0)
}

// Only as much of an interim payment is set off as the distribution covers.
fn due(distribution: Int, interim: Int) -> Int { distribution - min(interim, distribution) }

fn Estate.balance_json(self, distribution: Int, interim: Int) -> Text {
  if @total_interim() == 0 { return "" }
  ",\"interim_cents\":{interim},\"due_cents\":{due(distribution, interim)}"
}

// Each payee's label, distribution and interim payment.
fn Estate.balances(self) -> List<(Text, Int, Int)> {
  var rows = List<(Text, Int, Int)>()
  for at, line in @lines() {
    rows.push(("{at + 1}. {line.heir.name}", line.distribution, line.heir.interim))
  }

  if @spouse is some(it) {
    rows.push(("Spouse: {it.name}", it.distribution(@net_cents), it.interim))
  }

  rows
}

fn Estate.overpaid(self) -> Int {
  @balances().sum(((_, distribution, interim)) => max(interim - distribution, 0))
}

// The amount that the statement's method has to warn of.
pub fn Estate.excess(self) -> Text? {
  if @overpaid() > 0 { money(@overpaid()) } else { none }
}

fn Estate.if_overpaid(self, cell: Str) -> Text {
  if @overpaid() > 0 { "|{cell}" } else { "" }
}

fn Estate.balance_rows(self) -> List<Text> {
  if @total_interim() == 0 { return [] }
  var rows: List<Text> = ["\nPayee|Distribution|Paid so far|Still to pay{@if_overpaid("Overpaid")}"]
  for (label, distribution, interim) in @balances() {
    rows.push(
      "{label}|{money(distribution)}|{money(interim)}|{money(due(distribution, interim))}"
        + @if_overpaid(money(max(interim - distribution, 0)))
    )
  }

  left = @net_cents - @total_interim() + @overpaid()
  rows.push(
    "Total|{money(@net_cents)}|{money(@total_interim())}|{money(left)}"
      + @if_overpaid(money(@overpaid()))
  )
  rows
}

pub fn Estate.distribution_json(self) -> Text {
  rounds = @rounds().map(round => {
    "\{\"total_cents\":{round.total},\"shares\":\"{fraction(round.parts, @all_parts())}\"}"
  })

  lines = @lines().map(line => {
    excluded_in = line.excluded_in.map(round => "{round}") else "null"
    new_share = line.new_share.map(share => "\"{share}\"") else "null"
    parent = line.heir.charged.map(((id, _)) => "\"parent_id\":\"{id}\",") else ""
    part = line.heir.charged.map(((_, cents)) => "\"parent_gifts_cents\":{cents},") else ""
    "\{\"heir_id\":\"{line.heir.id}\",{parent}\"name\":\"{line.heir.name}\","
      + "\"share\":\"{@share_of(line.heir)}\",\"gifts_cents\":{line.gifts},{part}"
      + "\"excluded_in_round\":{excluded_in},\"recomputed_share\":{new_share},"
      + "\"share_cents\":{line.value},\"has_leftover_cent\":{line.has_cent},"
      + "\"distribution_cents\":{line.distribution}{@balance_json(line.distribution, line.heir.interim)}}"
  })

  spouse = @spouse.map(it => {
    "\"spouse\":\{\"name\":\"{it.name}\",\"first_paid_cents\":{@net_cents - it.balance(@net_cents)},"
      + "\"distribution_cents\":{it.distribution(@net_cents)}"
      + "{@balance_json(it.distribution(@net_cents), it.interim)}},"
  })

  overpaid = if @total_interim() > 0 { ",\"overpaid_cents\":{@overpaid()}" } else { "" }
  total = @rounds().last()?.total else panic("there's always a round")
  "\{\"net_cents\":{@net_cents},{spouse else ""}\"total_cents\":{total},"
    + "\"rounds\":[{rounds.join(",")}],\"heirs\":[{lines.join(",")}]{overpaid}}"
}

fn Spouse.rows(self, net: Int) -> List<Text> {
  [
    "\nSpouse: {@name}",
    "First sum|{money(@first_cents)}",
    "First sum payable|{money(net - @balance(net))}",
    "Balance of the net estate|{money(@balance(net))}",
    "Share of the balance|{@share()} share",
    "Value of that share|{money(@value(net))}",
    "Spouse's distribution|{money(@distribution(net))}",
  ]
}

fn Estate.label(self, heir: Heir) -> Text {
  ids = @payees().map(payee => payee.id)
  places = ([heir] + heir.issue).filter_map(it => ids.find(it.id)).map(at => at + 1)
  if heir.issue.is_empty() { return "{places[0]}. {heir.name}" }
  if places.size == 1 { return "Parent of {places[0]}: {heir.name}" }
  "Parent of {places[0]} to {places[places.size - 1]}: {heir.name}"
}

fn Estate.rows_for(self, parent: Heir) -> List<Text> {
  var rows: List<Text> = [
    "{@label(parent)}|{parent.share_among(@heirs)} share||{money(@given_to(parent.id))}",
  ]

  for at, charge in @charges(parent) {
    child = parent.issue[at]
    share = fraction(parent.parts * child.parts, parts_of(@heirs) * parts_of(parent.issue))
    own = @given_to(child.id)
    rows.push(
      "{@label(child)}|{share} share|{child.share_among(parent.issue)} share|"
        + "{money(charge)}|{money(own)}|{money(own + charge)}"
    )
  }

  rows
}

// The statement up to its method, in the form that `figures_in` returns.
pub fn Estate.statement(self) -> Text {
  lines = @lines()
  gifts = @gifts.sum(gift => gift.cents)
  left_out = lines.filter(line => line.excluded_in is not none).sum(line => line.gifts)
  var rows: List<Text> = [
    "Statement of distribution for the estate of {@decedent}",
    "\nNet estate|{money(@net_cents)}",
  ]

  if @spouse is some(it) {
    rows.push("Less the spouse's distribution|{money(it.distribution(@net_cents))}")
  }

  rows.push("Plus all gifts|{money(gifts)}")
  rows.push("Less gifts to excluded heirs|{money(left_out)}")
  rows.push("Total to be shared|{money(@left() + gifts - left_out)}")
  if @spouse is some(it) { rows.append(it.rows(@net_cents)) }

  for at, parent in @heirs.filter(heir => heir.issue.size > 0) {
    columns = "Share|Fraction of parent's share|Parent's gifts|Own gifts|Gifts in all"
    if at == 0 { rows.push("\nParents and their issue|{columns}") }
    rows.append(@rows_for(parent))
  }

  rows.push("\nHeir|Share|Gifts|Status|Recomputed share|Value of share|Leftover cent|Distribution")
  for at, line in lines {
    status = line.excluded_in.map(round => "Excluded in round {round}") else "Remains"
    new_share = line.new_share.map(share => "{share} share") else ""
    cent = if line.has_cent { "0.01" } else { "" }
    rows.push(
      "{at + 1}. {line.heir.name}|{@share_of(line.heir)} share|{money(line.gifts)}|{status}|"
        + "{new_share}|{money(line.value)}|{cent}|{money(line.distribution)}"
    )
  }

  if @spouse is some(it) {
    rows.push("Spouse: {it.name}|||||||{money(it.distribution(@net_cents))}")
  }

  rows.push("Total distributed|||||||{money(@net_cents)}")
  rows.append(@balance_rows())
  rows.push("\nRound|Total|Held by the remaining heirs")
  for at, round in @rounds() {
    rows.push("Round {at + 1}|{money(round.total)}|{fraction(round.parts, @all_parts())} share")
  }

  rows.push("\nGift|Amount|Heir")
  for heir in @everyone() {
    for gift in @gifts_to(heir.id) {
      rows.push("{gift.description}|{money(gift.cents)}|{@label(heir)}")
    }
  }

  rows.join("\n")
}

// Each row's cells joined by bars, without the empty ones at its end.
pub fn rows_in(sheet: Str) -> List<Text> {
  rows = csv.rows(sheet, ',')
  expect rows.all(row => row.size == 8)
  rows.map(row => row[..(row.find_last_where(cell => cell != "") else -1) + 1].join("|"))
}

pub fn figures_in(sheet: Str) -> Text { rows_in(sheet).join("\n").cut_text("\n\nMethod\n").0 }

pub fn excess_in(sheet: Str) -> Text? {
  rest = try sheet.cut_text("Paid so far and still to pay come to ").1
  rest.cut(' ').0
}

// The rows that speak of money as paid, though they aren't about the interim payments. The court
// would take any of them to say that someone has had it. Saying "paid nothing" does no harm.
pub fn Estate.false_payments_in(self, sheet: Str) -> List<Text> {
  rows_in(sheet).filter(row => {
    words = row.lower_ascii().replace("paid nothing", "")
    is_about_interim = @total_interim() > 0 and words.contains("so far")
    (words.contains("paid") or words.contains("payment")) and not is_about_interim
  })
}
