// Compares every figure in the JSON and the statement with the model's, for many estates.
import json
import ./distribution
import ./estate { Estate, Gift, Listed, ListedIssue, Spouse }
import ./hotchpot { max_cents, max_weight }
import ./model
import ./shares { Share }
import ./statement

// Each heir is their parts and their gifts. They share a name, so only their places tell them
// apart, and the last heir's gifts are recorded first.
fn model_of(net_cents: Int, heirs: [(Int, List<Int>)]) -> model.Estate {
  var plain = model.Estate { decedent: "Dora", net_cents, heirs: [] }
  for at, (parts, gifts) in heirs {
    plain.heirs.push(model.Heir { id: "heir {at}", name: "Eve", parts })
    for cents in gifts.filter(cents => cents > 0) {
      id = "gift {plain.gifts.size}"
      plain.gifts.insert(0, model.Gift { id, heir_id: "heir {at}", cents, description: id })
    }
  }

  plain
}

fn issue_of(heir: model.Heir) -> List<ListedIssue>? {
  if heir.issue.is_empty() { return none }
  whole = heir.issue.sum(one => one.parts)
  heir.issue.map(one => ListedIssue {
    id: one.id,
    name: one.name,
    share: shares.reduced(one.parts, whole),
    interim_cents: one.interim,
  })
}

fn recorded(plain: model.Estate) -> Estate {
  whole = plain.heirs.sum(heir => heir.parts)
  spouse = plain.spouse.map(it => Spouse {
    name: it.name,
    share: Share { numerator: it.parts, denominator: it.out_of },
    first_cents: it.first_cents,
    interim_cents: it.interim,
  })

  var estate = Estate(
    plain.decedent,
    plain.net_cents,
    plain.heirs.map(heir => Listed {
      id: heir.id,
      name: heir.name,
      share: shares.reduced(heir.parts, whole),
      issue: issue_of(heir),
      interim_cents: heir.interim,
    }),
    spouse,
  )

  for model.Gift { id, heir_id, cents, description } in plain.gifts {
    estate.add_gift(Gift { id, heir_id, cents, description })
  }

  estate
}

// Returns the number of rounds, so that a test can say what it reached.
fn check_against_model(
  net_cents: Int,
  heirs: [(Int, List<Int>)],
  spouse: model.Spouse? = none,
) -> Int {
  check_estate(model.Estate { ..model_of(net_cents, heirs), spouse })
}

fn check_estate(plain: model.Estate) -> Int {
  estate = recorded(plain)
  divided = distribution.for_estate(estate)
  expect json.encode(divided) == plain.distribution_json()

  var sheet = statement.for_estate(estate)
  text = sheet.take_text()
  expect model.figures_in(text) == plain.statement() and model.excess_in(text) == plain.excess()
  expect plain.false_payments_in(text) == []
  divided.rounds.size
}

type Gifts = List<u16> where it.size <= 3

test "the figures are the model's" (net: u16, first: (u8, Gifts), others: List<(u8, Gifts)>) {
  heirs = ([first] + others).map(((parts, gifts)) => (Int(parts) + 1, gifts.map(it => Int(it))))
  _ = check_against_model(net, heirs)
}

test "the figures are the model's for every small estate of three heirs" {
  var kinds = List<(Int, List<Int>)>()
  for parts in [1, 2] {
    for cents in [0, 3, 4, 12] { kinds.push((parts, [cents])) }
  }

  var rounds = Set<Int>()
  for net in [0, 1, 5] {
    for a in kinds {
      for b in kinds {
        for c in kinds { rounds.add(check_against_model(net, [a, b, c])) }
      }
    }
  }

  expect rounds == Set.of([1, 2, 3])
}

test "the figures are the model's when each round excludes one more heir" {
  // Each heir has most of the parts that are left, and has had a cent a part more than the next.
  var heirs = List<(Int, List<Int>)>()
  for i in reverse 0..11 { heirs.push((20.pow(i), [(i + 1) * 20.pow(i)])) }
  expect check_against_model(0, heirs) == 11
}

test "the figures are the model's for the largest amounts and the finest shares" {
  expect check_against_model(max_cents, [(max_weight - 1, [max_cents]), (1, [])]) == 1
  expect check_against_model(max_cents, [(1, [max_cents]), (max_weight - 2, []), (1, [])]) == 2
}

test "the figures are the model's with a spouse" (
  net: u16,
  first_cents: u16,
  parts: u8,
  others: u8,
  gifts: (u16, u16),
) {
  out_of = Int(parts) + 1 + others
  spouse = model.Spouse { name: "Sam", first_cents, parts: Int(parts) + 1, out_of }
  _ = check_against_model(net, [(2, [gifts.0]), (1, [gifts.1])], spouse)
}

test "the figures are the model's for a spouse of the largest and the smallest estates" {
  (net, first_cents) = (each(0, 1, max_cents), each(0, 1, max_cents))
  parts = each(1, max_weight - 1, max_weight)
  spouse = model.Spouse { name: "Sam", first_cents, parts, out_of: max_weight }
  _ = check_against_model(net, [(1, [max_cents]), (2, [])], spouse)
}

// Each family is an heir followed by their issue, and each of those is their parts and their gifts.
fn check_families(net_cents: Int, families: [List<(Int, List<Int>)>]) -> Int {
  var plain = model_of(net_cents, families.flat_map(family => family))
  var people = replace(edit plain.heirs, [])
  for family in families {
    plain.heirs.push(model.Heir { ..people[0], issue: people[1..family.size] })
    people.remove_range(0, family.size)
  }

  check_estate(plain)
}

type Family = List<(u8, Gifts)> where 1 <= it.size <= 5
type Families = List<Family> where 1 <= it.size <= 5

test "the figures are the model's for parents and their issue" (net: u16, families: Families) {
  _ = check_families(net, families.map(family => {
    family.map(((parts, gifts)) => (Int(parts) + 1, gifts.map(it => Int(it))))
  }))
}

test "the figures are the model's for every small gift to a parent of three" {
  var rounds = Set<Int>()
  for cents in 0..=12 {
    for (a, b, c) in [(1, 1, 1), (3, 2, 1), (1, 2, 3), (2, 1, 1), (1, 4, 1)] {
      family: List<(Int, List<Int>)> = [(2, [cents]), (a, []), (b, [2]), (c, [])]
      for net in [0, 7] { rounds.add(check_families(net, [[(1, [3])], family])) }
    }
  }

  expect rounds.has_all(Set.of([1, 2, 3]))
}

test "the figures are the model's for the largest gift to a parent, and the finest shares" {
  billion = 1_000_000_000
  family: List<(Int, List<Int>)> = [(billion - 1, [max_cents - 1]), (1, [1]), (billion - 1, [])]
  _ = check_families(each(0, max_cents), [family, [(1, [])]])
}

// Sam is the spouse, and the second heir is a parent of two. `interim` is in the order of the
// payees.
fn paid_family(net_cents: Int, gifts: [Int], interim: [Int]) -> model.Estate {
  var plain = model_of(net_cents, gifts.map(cents => (1, [cents])))
  for at, place in [0, 2, 3] { plain.heirs[place].interim = interim[at] }
  issue = plain.heirs.split_off(2)
  plain.heirs[1].issue = issue
  plain.spouse = model.Spouse {
    name: "Sam",
    first_cents: 1,
    parts: 1,
    out_of: 3,
    interim: interim[3],
  }

  plain
}

test "the figures are the model's with interim payments" (
  net: u16,
  gifts: [u16; 4],
  interim: [u16; 4],
) {
  _ = check_estate(paid_family(net, gifts.map(it => Int(it)), interim.map(it => Int(it))))
}

test "the figures are the model's as one interim payment passes the distribution" {
  for payee in 0..4 {
    for cents in [0, 1, 2, 3, 4, 5, 6, max_cents] {
      var interim = [0; 4]
      interim[payee] = cents
      for gift in [0, 9] { _ = check_estate(paid_family(12, [0, 1, gift, 0], interim)) }
    }
  }
}
