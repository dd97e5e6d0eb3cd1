// Each heir is a weight and the sum of their gifts.
fn stakes_of(heirs: [(Weight, Cents)]) -> List<Stake> {
  heirs.map(((weight, gifts)) => Stake { weight, gifts })
}

fn rounds_excluded(net: Cents, heirs: [(Weight, Cents)]) -> List<Size?> {
  exclude(net, stakes_of(heirs)).heirs.map(heir => heir.excluded_in)
}

test "a gift that equals the share doesn't exclude, and one cent more does" {
  expect rounds_excluded(100, [(1, 100), (1, 0)]) == [none, none]
  expect rounds_excluded(100, [(1, 101), (1, 0)]) == [some(0), none]
}

test "one exclusion can lead to another" {
  // The first pot is 210, so 70 each. Without the first heir it's 110, so 55 each.
  found = exclude(50, stakes_of([(1, 100), (1, 60), (1, 0)]))
  expect found.heirs.map(heir => heir.excluded_in) == [some(0), some(1), none]
  expect found.rounds.map(pot => pot.cents) == [210, 110, 50]
}

test "heirs who exceed the same pot go in the same round" {
  expect rounds_excluded(10, [(1, 100), (1, 0), (1, 90)]) == [some(0), none, some(0)]
}

test "someone remains even when the estate is empty" {
  expect rounds_excluded(0, [(1, 500)]) == [none]
  expect rounds_excluded(0, [(1, 500), (2, 500)]) == [some(0), none]
}
