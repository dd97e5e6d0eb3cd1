// Each heir is a weight and the sum of their gifts.
fn stakes_of(heirs: [(Weight, Cents)]) -> List<Stake> {
  heirs.map(((weight, gifts)) => Stake { weight, gifts })
}

fn rounds_excluded(net: Cents, heirs: [(Weight, Cents)]) -> List<Size?> {
  exclude(net, stakes_of(heirs)).heirs.map(heir => heir.excluded_in)
}

test "a gift that equals the share doesn't exclude, and one cent more does" {
  expect rounds_excluded(100, [(1, 100), (1, 0)]) == [none, none]
  expect rounds_excluded(100, [(1, 101), (1, 0)]) == [some(0), none]
}

test "one exclusion can lead to another" {
  // The first pot is 210, so 70 each. Without the first heir it's 110, so 55 each.
  found = exclude(50, stakes_of([(1, 100), (1, 60), (1, 0)]))
  expect found.heirs.map(heir => heir.excluded_in) == [some(0), some(1), none]
  expect found.rounds.map(pot => pot.cents) == [210, 110, 50]
}

test "heirs who exceed the same pot go in the same round" {
  expect rounds_excluded(10, [(1, 100), (1, 0), (1, 90)]) == [some(0), none, some(0)]
}

test "someone remains even when the estate is empty" {
  expect rounds_excluded(0, [(1, 500)]) == [none]
  expect rounds_excluded(0, [(1, 500), (2, 500)]) == [some(0), none]
}

fn distributed(net: Cents, heirs: [(Weight, Cents)]) -> List<Int> {
  divide(net, stakes_of(heirs)).distributions.map(distribution => distribution.cents)
}

test "gifts are added back, and each heir's are taken from their part" {
  expect distributed(9000, [(1, 3000), (1, 0), (1, 0)]) == [1000, 4000, 4000]
}

test "those who remain keep their proportions" {
  expect distributed(900, [(3, 5000), (2, 0), (1, 0)]) == [0, 600, 300]
}

test "leftover cents go to the first heirs, and not to the largest fractions" {
  expect distributed(101, [(1, 0), (1, 0), (1, 0)]) == [34, 34, 33]
  expect distributed(100, [(1, 0), (2, 0)]) == [34, 66]
}

test "a leftover cent passes over an excluded heir, and one whose share is exact" {
  expect distributed(101, [(1, 999), (1, 0), (1, 0)]) == [0, 51, 50]
  expect distributed(102, [(2, 0), (1, 0), (1, 0)]) == [51, 26, 25]
}

test "a gift that's over the share by a fraction of a cent excludes" {
  expect rounds_excluded(66, [(1, 34), (1, 0), (1, 0)]) == [some(0), none, none]
  expect distributed(66, [(1, 34), (1, 0), (1, 0)]) == [0, 33, 33]
}

test "the largest amounts and weights are exact" {
  expect distributed(max_cents, [(max_weight - 1, max_cents), (1, 0)]) == [max_cents, 0]
  expect distributed(max_cents, [(1, 0), (max_weight - 1, max_cents)]) == [1, max_cents - 1]
}

test "a split's leftover cents go to the first parts that weren't exact" {
  expect split(8, [3, 2, 1]) == [4, 3, 1]
  expect split(2, [1, 1, 1]) == [1, 1, 0]
  expect split(0, [1, 2]) == [0, 0]
  expect split(max_cents, [1, max_weight - 1]) == [1, max_cents - 1]
}

// The spec's words, followed slowly: one heir drops out at a time, the last that can.
fn distributed_by_model(net: Int, heirs: [(Weight, Cents)]) -> List<Int> {
  var staying = List.filled_by(heirs.size, i => i)
  loop {
    total = net + staying.sum(i => heirs[i].1)
    shares = staying.sum(i => heirs[i].0)
    if staying.find_last_where(i => heirs[i].1 * shares > total * heirs[i].0) is some(at) {
      _ = staying.remove(at)
      continue
    }

    var cents: List<Int> = List.filled(heirs.size, 0)
    for i in staying { cents[i] = total * heirs[i].0 / shares - heirs[i].1 }
    for i in staying {
      if cents.sum() < net and total * heirs[i].0 % shares != 0 { cents[i] += 1 }
    }

    return cents
  }
}

test "it pays what the model does" (net: u16, first: (u8, u16), others: List<(u8, u16)>) {
  var heirs = List<(Weight, Cents)>()
  for (weight, gifts) in [first] + others { heirs.push((Int(weight) + 1, gifts)) }
  expect distributed(net, heirs) == distributed_by_model(net, heirs)
}
