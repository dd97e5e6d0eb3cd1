fn weights_of(texts: Str) -> List<Weight> {
  weights_for(texts.words().map(text => Share.read(text) else panic("that isn't a share")))
}

expect weights_of("1") == [1]
expect weights_of("1/2 1/3 1/6") == [3, 2, 1]
expect weights_of("50/100 2/8 1/4") == [2, 1, 1]

test "shares have to add up to exactly 1" {
  expect weights_of(each("", "1/2", "1/2 2/3", "1 1", "333/1000 1/3 1/3")) fails :not_one
}

test "the common denominator may be as large as the limit, and no larger" {
  expect weights_of("1/{max_weight} {max_weight - 1}/{max_weight}") == [1, max_weight - 1]
  expect weights_of("1/{max_weight} 1/3") fails :too_fine
  expect weights_of("1/{max_weight} 1/{max_weight - 1}") fails :too_fine
}

test "only a fraction above 0 and up to 1 is a share" {
  text =
    each("", "0", "0/3", "1/0", "4/3", "2", "-1/3", "-1/-3", "0.5", "1/", "/3", "1/2/3", "1 / 3")
  expect Share.read(text) is none
}

test "a share reads back from its text" (share: Share) { expect Share.read("{share}") == share }

test "shares that add up to 1 are accepted" (first: u32, others: List<u32>) {
  parts = ([first] + others).map(part => Int(part) + 1)
  expect weights_for(parts.map(part => reduced(part, parts.sum()))).size == parts.size
}
