// The statement for the court, as a CSV sheet. It shows enough to check each figure by hand.
import csv
import ./distribution { Balance, Distribution, Line, SpouseLine }
import ./estate { Estate, Heir, Spouse }
import ./family
import ./shares { Share }

type Amount = Decimal(2)

const heir_columns: List<Text> = [
  "Heir", "Share", "Gifts", "Status", "Recomputed share", "Value of share", "Leftover cent",
  "Distribution",
]

const issue_columns: List<Text> = [
  "Parents and their issue",
  "Share",
  "Fraction of parent's share",
  "Parent's gifts",
  "Own gifts",
  "Gifts in all",
]

const balance_columns: List<Text> = ["Payee", "Distribution", "Paid so far", "Still to pay"]

const spouse_method: List<Text> = [
  "The spouse's distribution is the first sum, or the whole net estate if that is less, plus their share of the balance, rounded down to a cent.",
  "No gift changes that amount, and the spouse gets no leftover cent. The heirs divide what is left as if it were the net estate.",
]

const issue_method: List<Text> = [
  "A parent died first, and is paid nothing. Their issue take their place in the order, each with their fraction times the parent's share.",
  "A parent's gifts are added together, and charged to the issue by their fractions. Each part is rounded down to a cent.",
  "The cents left over from those parts are charged one each in the order listed, passing over any whose part was exact.",
  "A part counts as that heir's own gift. If they are excluded, it leaves the total with them, and their share goes to all the remaining heirs.",
]

const method: List<Text> = [
  "Each round adds the remaining heirs' gifts to the net estate, and divides that total by their shares.",
  "An heir whose gifts exceed their share keeps the gifts, takes nothing more, and is left out of later rounds.",
  "The value of a share is rounded down to a cent. An excluded heir's is from the round that excluded them.",
  "Leftover cents go one each to the remaining heirs in the order listed, passing over any whose share was exact.",
]

const interim_method: Text = "Still to pay is a payee's distribution less all that they have been paid from the estate so far, or nothing if they have already been paid more."

// Where each heir's line is in the distribution, by their id. Every section numbers heirs by that.
type Places { by_id: Map<Str, Size> }

fn Places.new(lines: [Line]) -> Places {
  var by_id = Map<Str, Size>()
  for at, line in lines { by_id[line.heir_id] = at }
  Places { by_id }
}

fn Places.of(self, id: Str) -> Size { @by_id.get(id) else panic("that heir has no line") }

pub fn for_estate(estate: Estate) -> csv.Writer {
  divided = distribution.for_estate(estate)
  places = Places(divided.heirs)

  // Only the first column has cells that begin with what a user wrote.
  var sheet = csv.Writer.for_people(',', [:words])
  add_row(edit sheet, ["Statement of distribution for the estate of {estate.decedent}"])
  add_totals(edit sheet, divided)
  if estate.spouse is some(spouse) and divided.spouse is some(line) {
    add_spouse(edit sheet, spouse, line, divided.net_cents)
  }

  if has_parents(estate) { add_parents(edit sheet, estate, divided.heirs, places) }
  add_heirs(edit sheet, divided)
  balances = if estate.has_interim_payments() { balances_in(divided) } else { [] }
  if not balances.is_empty() { add_balances(edit sheet, balances) }
  add_rounds(edit sheet, divided)
  add_gifts(edit sheet, estate, places)
  add_method(edit sheet, estate)
  if not balances.is_empty() { explain_balances(edit sheet, balances) }
  sheet
}

fn add_totals(edit sheet: csv.Writer, divided: Distribution) {
  gifts = divided.heirs.sum(line => line.gifts_cents)
  excluded = divided.heirs.filter(line => line.excluded_in_round is not none)
  begin_section(edit sheet, ["Net estate", amount(divided.net_cents)])
  if divided.spouse is some(line) {
    add_row(edit sheet, ["Less the spouse's distribution", amount(line.distribution_cents)])
  }

  add_row(edit sheet, ["Plus all gifts", amount(gifts)])
  add_row(edit sheet, [
    "Less gifts to excluded heirs",
    amount(excluded.sum(line => line.gifts_cents)),
  ])
  add_row(edit sheet, ["Total to be shared", amount(divided.total_cents)])
}

fn add_spouse(edit sheet: csv.Writer, spouse: Spouse, line: SpouseLine, net_cents: Int) {
  begin_section(edit sheet, [spouse_label(line.name)])
  add_row(edit sheet, ["First sum", amount(spouse.first_cents)])
  add_row(edit sheet, ["First sum payable", amount(line.first_paid_cents)])
  add_row(edit sheet, ["Balance of the net estate", amount(net_cents - line.first_paid_cents)])
  add_row(edit sheet, ["Share of the balance", share_label(spouse.share.in_lowest_terms())])
  add_row(edit sheet, [
    "Value of that share",
    amount(line.distribution_cents - line.first_paid_cents),
  ])
  add_row(edit sheet, ["Spouse's distribution", amount(line.distribution_cents)])
}

fn has_parents(estate: Estate) -> Bool { estate.heirs.any(heir => not heir.issue.is_empty()) }

fn add_parents(edit sheet: csv.Writer, estate: Estate, lines: [Line], places: Places) {
  begin_section(edit sheet, issue_columns)
  for heir in estate.heirs {
    if not heir.issue.is_empty() { add_parent(edit sheet, estate, heir, lines, places) }
  }
}

fn add_parent(edit sheet: csv.Writer, estate: Estate, parent: Heir, lines: [Line], places: Places) {
  gifts = family.gifts_of(estate, parent.id)
  add_row(edit sheet, [
    parent_label(parent, places),
    share_label(estate.share_of(parent)),
    "",
    amount(gifts),
  ])
  for one in parent.issue {
    place = places.of(one.id)
    line = lines[place]
    some(some(part)) = line.parent_gifts_cents else panic("that isn't a line for one of the issue")
    add_row(edit sheet, [
      heir_label(place, line.name),
      share_label(line.share),
      share_label(parent.fraction_for(one)),
      amount(part),
      amount(line.gifts_cents - part),
      amount(line.gifts_cents),
    ])
  }
}

fn add_heirs(edit sheet: csv.Writer, divided: Distribution) {
  begin_section(edit sheet, heir_columns)
  for at, line in divided.heirs {
    add_row(edit sheet, [
      heir_label(at, line.name),
      share_label(line.share),
      amount(line.gifts_cents),
      if line.excluded_in_round is some(round) { "Excluded in round {round}" } else { "Remains" },
      if line.recomputed_share is some(share) { share_label(share) } else { "" },
      amount(line.share_cents),
      if line.has_leftover_cent { amount(1) } else { "" },
      amount(line.distribution_cents),
    ])
  }

  if divided.spouse is some(line) {
    add_distribution(edit sheet, spouse_label(line.name), line.distribution_cents)
  }

  total = divided.spouse_distribution() + divided.heirs.sum(line => line.distribution_cents)
  add_distribution(edit sheet, "Total distributed", total)
}

fn add_distribution(edit sheet: csv.Writer, label: Str, cents: Int) {
  add_row(edit sheet, [label, "", "", "", "", "", "", amount(cents)])
}

// A row of the section on what's still to be paid.
data BalanceRow { label: Text, distribution: Int, interim: Int, due: Int, overpaid: Int }

fn balance_row(take label: Text, cents: Int, balance: Balance) -> BalanceRow {
  (some(interim), some(due)) =
    (balance.interim_cents, balance.due_cents) else panic("that line doesn't say what's due")
  BalanceRow {
    label,
    distribution: cents,
    interim,
    due,
    overpaid: distribution.overpaid(cents, interim),
  }
}

fn balances_in(divided: Distribution) -> List<BalanceRow> {
  var rows = List<BalanceRow>()
  for at, line in divided.heirs {
    rows.push(balance_row(heir_label(at, line.name), line.distribution_cents, line.balance.value))
  }

  if divided.spouse is some(line) {
    rows.push(balance_row(spouse_label(line.name), line.distribution_cents, line.balance.value))
  }

  rows
}

fn total_of(balances: [BalanceRow]) -> BalanceRow {
  BalanceRow {
    label: "Total",
    distribution: balances.sum(each => each.distribution),
    interim: balances.sum(each => each.interim),
    due: balances.sum(each => each.due),
    overpaid: balances.sum(each => each.overpaid),
  }
}

// The last column is left blank unless someone has been overpaid.
fn add_balances(edit sheet: csv.Writer, balances: [BalanceRow]) {
  total = total_of(balances)
  has_overpaid = total.overpaid > 0
  begin_section(edit sheet, balance_columns + [if has_overpaid { "Overpaid" } else { "" }])
  for row in balances + [total] {
    add_row(edit sheet, [
      row.label,
      amount(row.distribution),
      amount(row.interim),
      amount(row.due),
      if has_overpaid { amount(row.overpaid) } else { "" },
    ])
  }
}

// After an overpayment the estate can't cover what's still to pay, and whoever pays has to know
// that.
fn explain_balances(edit sheet: csv.Writer, balances: [BalanceRow]) {
  add_row(edit sheet, [interim_method])
  excess = total_of(balances).overpaid
  if excess > 0 {
    add_row(edit sheet, [
      "Paid so far and still to pay come to {amount(excess)} more than the net estate, since that much was overpaid and nobody is asked to pay it back.",
    ])
  }
}

fn add_rounds(edit sheet: csv.Writer, divided: Distribution) {
  begin_section(edit sheet, ["Round", "Total", "Held by the remaining heirs"])
  for at, round in divided.rounds {
    add_row(edit sheet, ["Round {at + 1}", amount(round.total_cents), share_label(round.shares)])
  }
}

fn add_gifts(edit sheet: csv.Writer, estate: Estate, places: Places) {
  begin_section(edit sheet, ["Gift", "Amount", "Heir"])
  for heir in estate.heirs {
    add_gifts_to(edit sheet, estate, heir.id, () => if heir.issue.is_empty() {
      heir_label(places.of(heir.id), heir.name)
    } else {
      parent_label(heir, places)
    })

    for one in heir.issue {
      add_gifts_to(edit sheet, estate, one.id, () => heir_label(places.of(one.id), one.name))
    }
  }
}

// Most people have no gifts, so a label is only made where it's needed.
fn add_gifts_to(edit sheet: csv.Writer, estate: Estate, id: Str, label: fn() -> Text) {
  for gift in estate.gifts {
    if gift.heir_id == id {
      add_row(edit sheet, [gift.description, amount(gift.cents), label()])
    }
  }
}

fn add_method(edit sheet: csv.Writer, estate: Estate) {
  begin_section(edit sheet, ["Method"])
  if estate.spouse is not none { add_sentences(edit sheet, spouse_method) }
  if has_parents(estate) { add_sentences(edit sheet, issue_method) }
  add_sentences(edit sheet, method)
}

fn add_sentences(edit sheet: csv.Writer, sentences: [Text]) {
  for sentence in sentences { add_row(edit sheet, [sentence]) }
}

fn amount(cents: Int) -> Text { Amount.units(cents).text() }

// The number is the heir's place in line for a leftover cent, and tells namesakes apart.
fn heir_label(at: Size, name: Str) -> Text { "{at + 1}. {name}" }

// A parent has no place in that line, so they're told apart by their issue's.
fn parent_label(parent: Heir, places: Places) -> Text {
  first = places.of(parent.issue[0].id)
  last = if parent.issue.size > 1 { " to {first + parent.issue.size}" } else { "" }
  "Parent of {first + 1}{last}: {parent.name}"
}

fn spouse_label(name: Str) -> Text { "Spouse: {name}" }

// A spreadsheet would turn a bare 1/3 into a date.
fn share_label(share: Share) -> Text { "{share} share" }

fn begin_section(edit sheet: csv.Writer, first_row: [Text]) {
  add_row(edit sheet, [])
  add_row(edit sheet, first_row)
}

// Strict readers want the same number of cells in every row.
fn add_row(edit sheet: csv.Writer, cells: [Text]) {
  for cell in cells { sheet.write_cell(cell) }
  for _ in cells.size..heir_columns.size { sheet.write_cell("") }
  sheet.end_row()
}
