// The sets of options that a check tries. A set lists its mixins in layer order.

// Returns every set of at most `up_to` of these mixins. Smaller sets come first, and those of one
// size are in dictionary order.
pub fn all(mixins: [Size], up_to: Size) -> List<List<Size>> {
  var sets: List<List<Size>> = [[]], largest: List<List<Size>> = [[]]
  for _ in 0..min(up_to, mixins.size) {
    largest = largest.flat_map(set => with_one_more(set, mixins))
    sets.extend(largest)
  }

  sets
}

fn with_one_more(set: [Size], mixins: [Size]) -> List<List<Size>> {
  mixins.filter(mixin => set.all(member => member < mixin)).map(mixin => set + [mixin])
}

// Returns how many sets there are of at most `up_to` mixins, or none if that's over the limit.
pub fn count(mixin_count: Size, up_to: Size, limit: Size) -> Size? {
  var total: i128 = 1, of_this_size: i128 = 1
  for size in 0..min(up_to, mixin_count) {
    if total > limit { break }
    of_this_size = of_this_size * (mixin_count - size) / (size + 1)
    total += of_this_size
  }

  if total > limit { none } else { Size(total) }
}
