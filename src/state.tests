// These tests break each rule in `State.rules` on purpose. The routes never do, so nothing else
// would notice if a rule were weakened or removed.
import ./estate { Gift, Listed, ListedIssue, Spouse }
import ./shares { Share }

// Returns whether the rules let `user_id` make this edit, starting from a State in which Ann has
// one estate.
fn is_allowed(user_id: Str, make_edit: fn(edit State)) -> Bool {
  var before = State {}
  add_estate(edit before, "ann", 0)
  is_allowed_from(before, user_id, make_edit)
}

fn is_allowed_from(before: State, user_id: Str, make_edit: fn(edit State)) -> Bool {
  var after = copy before, tx = saved_state.fake_tx(user_id, Moment.epoch())
  make_edit(edit after)
  saved_state.run_rules(before, after, edit tx)
  tx.broken_rule is none  // It's an Error, whose text() is the rule's message, or else its name.
}

fn any_estate() -> Estate {
  heir = Listed { id: "1", name: "Eve", share: Share { numerator: 1, denominator: 1 } }
  Estate("Dora", 100, [heir]) catch _ { panic("that's a valid estate") }
}

fn add_estate(edit state: State, owner: Str, number: Int) {
  state.estates.put((owner, "{number}"), Private(owner, any_estate()))
}

test "an administrator can change only their own estates" {
  expect is_allowed("ann", state => state.estates.remove(("ann", "0")))
  expect not is_allowed("bo", state => state.estates.remove(("ann", "0")))
  expect not is_allowed("bo", state => add_estate(edit state, "ann", 1))
}

test "an estate belongs to whoever recorded it" {
  estate = Private("ann", any_estate())
  expect not is_allowed("bo", state => state.estates.insert(("bo", "1"), estate))
}

fn two_heirs(name: Str = "Eve") -> List<Listed> {
  ["1", "2"].map(id => Listed { id, name, share: Share { numerator: 1, denominator: 2 } })
}

fn parent_of(name: Str) -> List<Listed> {
  var heirs = two_heirs()
  heirs[0].issue = [ListedIssue { id: "3", name, share: Share { numerator: 1, denominator: 1 } }]
  heirs
}

fn spouse_named(name: Str) -> Spouse {
  Spouse { name, share: Share { numerator: 1, denominator: 2 }, first_cents: 0 }
}

// An estate with a gift for each pair of an id and cents. Any other net value is a correction.
fn with_gifts(gifts: [(Str, Int)], net_cents: Int = 100, heir_id: Str = "1") -> Estate {
  var estate = Estate("Dora", 100, two_heirs())
  if net_cents != 100 { estate = estate.corrected("Dora", net_cents, two_heirs()) }
  for (id, cents) in gifts {
    estate.add_gift(Gift { id, heir_id, cents, description: "" })
  }

  estate
}

fn may_replace(was: Estate, now: Estate) -> Bool {
  var before = State {}
  before.estates.put(("ann", "0"), Private("ann", was))
  is_allowed_from(before, "ann", state => state.estates.put(("ann", "0"), Private("ann", now)))
}

test "a gift stays as recorded, unless removing it is the whole change" {
  [a, b, c, d] = [("a", 5), ("b", 5), ("c", 7), ("d", 1)]
  for (now, is_fair) in [
    (with_gifts([a, b, c, d]), true),
    (with_gifts([a, b, c], net_cents: 99), true),
    (with_gifts([b, c]), true),
    (with_gifts([a, c]), true),
    (with_gifts([a, b]), true),
    (with_gifts([a, b], net_cents: 99), false),
    (with_gifts([a]), false),
    (with_gifts([]), false),
    (with_gifts([a, b, d]), false),
    (with_gifts([b, a, c]), false),
    (with_gifts([a, b, ("c", 8)]), false),
    (with_gifts([a, b, c], heir_id: "2"), false),
  ] {
    expect may_replace(with_gifts([a, b, c]), now) == is_fair
  }
}

test "particulars change only with the next version, and a version never comes back" {
  first = Estate("Dora", 100, two_heirs())
  second = first.corrected("Dora", 100, two_heirs())
  third = second.corrected("Zoe", 99, two_heirs())
  for (was, now, is_fair) in [
    (first, second, true),
    (second, third, true),
    (first, third, false),
    (second, first, false),
    (first, Estate("Zoe", 100, two_heirs()), false),
    (first, Estate("Dora", 99, two_heirs()), false),
    (first, Estate("Dora", 100, two_heirs("Eva")), false),
    (first, Estate("Dora", 100, two_heirs(), spouse_named("Sam")), false),
    (first, Estate("Dora", 100, parent_of("Gus")), false),
  ] {
    expect may_replace(was, now) == is_fair
  }
}

type Payee = spouse | heir | issue

fn family_paying(payee: Payee) -> (List<Listed>, Spouse) {
  var heirs = parent_of("Gus"), spouse = spouse_named("Sam")
  match payee {
    :spouse => spouse.interim_cents = 1
    :heir => heirs[1].interim_cents = 1
    :issue =>
      heirs[0].issue = heirs[0].issue.map(issue => [ListedIssue { ..issue[0], interim_cents: 1 }])
  }

  (heirs, spouse)
}

test "an interim payment changes only with the next version" {
  was = Estate("Dora", 100, parent_of("Gus"), spouse_named("Sam"))
  (heirs, spouse) = family_paying(each(Payee.all))
  expect not may_replace(was, Estate("Dora", 100, heirs, spouse))
  expect may_replace(was, was.corrected("Dora", 100, heirs, spouse))
}

test "no change may drop someone who has been paid" {
  unpaid = Estate("Dora", 100, parent_of("Gus"), spouse_named("Sam"))
  (heirs, spouse) = family_paying(each(Payee.all))

  // This is a second version that has only the first heir.
  alone = [Listed { id: "1", name: "Eve", share: Share { numerator: 1, denominator: 1 } }]
  now = unpaid.corrected("Dora", 100, alone)
  expect may_replace(unpaid, now)
  expect not may_replace(Estate("Dora", 100, heirs, spouse), now)
}

fn with_gift(take estate: Estate, id: Str, description: Str) -> Estate {
  estate.add_gift(Gift { id, heir_id: "1", cents: 1, description })
  estate
}

test "control characters may stay in an estate, but no change may bring one in" {
  clean = Estate("Dora", 100, two_heirs())
  older = with_gift(Estate("Dora", 100, two_heirs("Eve\0")), "a", "Car\0")
  for (was, now, is_fair) in [
    (older, with_gift(older, "b", "Fees\n"), true),
    (with_gift(older, "b", "Fees\0"), older, true),
    (older, older.corrected("Dora", 100, two_heirs()), true),
    (older, older.corrected("Dora", 100, two_heirs("Eve\0")), false),
    (older, with_gift(older, "b", "Car\0"), false),
    (clean, clean.corrected("Do\nra", 100, two_heirs()), false),
  ] {
    expect may_replace(was, now) == is_fair
  }

  for new in [
    Estate("Do\nra", 100, two_heirs()),
    Estate("Dora", 100, two_heirs("Eve\0")),
    Estate("Dora", 100, two_heirs(), spouse_named("Sa\nm")),
    Estate("Dora", 100, parent_of("Gus\0")),
    with_gift(clean, "a", "Car\0"),
  ] {
    expect not is_allowed("ann", state => state.estates.put(("ann", "1"), Private("ann", new)))
  }
}

test "an administrator has at most 10,000 estates" {
  expect is_allowed("ann", state => for i in 1..10_000 { add_estate(edit state, "ann", i) })
  expect not is_allowed("ann", state => for i in 1..10_001 { add_estate(edit state, "ann", i) })
}

test "a removed member's estates are deleted, and nobody else's are" {
  var state = State {}, tx = saved_state.fake_tx("ann", Moment.epoch())
  for owner in ["ann", "bo"] { add_estate(edit state, owner, 0) }
  state.remove_member(edit tx, "ann")
  expect state.estates.size() == 1 and state.estates.has(("bo", "0"))
}
