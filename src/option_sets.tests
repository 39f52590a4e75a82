test "smaller sets come first, and then they're in dictionary order" {
  expect all([2, 5, 7], 3).map(set => set.map(mixin => "{mixin}").join(""))
    == ["", "2", "5", "7", "25", "27", "57", "257"]
  expect all([2, 5, 7], 0).size == 1 and all([], 9).size == 1
}

test "the sets are counted exactly, up to the limit and no further" {
  mixins = List.filled_by(each(0..8), mixin => Size(mixin))
  up_to = Size(each(0..10))
  total = all(mixins, up_to).size
  expect count(mixins.size, up_to, limit: total) == total
  expect count(mixins.size, up_to, limit: total - 1) is none
}

test "a count that's far too large doesn't overflow" {
  expect count(26, 3, limit: 1_000_000) == 2952
  expect count(1 << 56, 1 << 56, limit: 1 << 56) is none
}
