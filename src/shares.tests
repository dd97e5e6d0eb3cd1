fn share_of(text: Str) -> Share { Share.read(text) else panic("that isn't a share") }

fn weights_of(texts: Str) -> List<Weight> {
  shares = texts.words().map(share_of)
  weights_for(shares, common_denominator(shares))
}

expect weights_of("1") == [1]
expect weights_of("1/2 1/3 1/6") == [3, 2, 1]
expect weights_of("50/100 2/8 1/4") == [2, 1, 1]

test "shares have to add up to exactly 1" {
  expect weights_of(each("", "1/2", "1/2 2/3", "1 1", "333/1000 1/3 1/3")) fails :not_one
}

test "the common denominator may be as large as the limit, and no larger" {
  expect weights_of("1/{max_weight} {max_weight - 1}/{max_weight}") == [1, max_weight - 1]
  expect weights_of("1/{max_weight} 1/3") fails :too_fine
  expect weights_of("1/{max_weight} 1/{max_weight - 1}") fails :too_fine
}

test "only a fraction above 0 and up to 1 is a share" {
  text =
    each("", "0", "0/3", "1/0", "4/3", "2", "-1/3", "-1/-3", "0.5", "1/", "/3", "1/2/3", "1 / 3")
  expect Share.read(text) is none
}

test "a share reads back from its text" (share: Share) { expect Share.read("{share}") == share }

test "shares that add up to 1 are accepted" (first: u32, others: List<u32>) {
  parts = ([first] + others).map(part => Int(part) + 1)
  shares = parts.map(part => reduced(part, parts.sum()))
  expect weights_for(shares, common_denominator(shares)).size == parts.size
}

test "a whole isn't divided by shares that only add up once they're rounded" {
  expect weights_for([share_of("1/2"), share_of("2/3")], 2) fails :not_one
}

test "a product is too fine only if it is in its lowest terms" (a: Share, b: Share) {
  (above, below) = (i128(a.numerator) * b.numerator, i128(a.denominator) * b.denominator)
  var divisor = above, rest = below
  while rest != 0 { (divisor, rest) = (rest, divisor % rest) }

  if below / divisor > max_weight {
    expect a.times(b) fails :too_fine
  } else {
    expect a.times(b) == share_of("{above / divisor}/{below / divisor}")
  }
}

expect share_of("{max_weight - 1}/{max_weight}").times(share_of("1/{max_weight - 1}"))
  == share_of("1/{max_weight}")
