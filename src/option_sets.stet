// The sets of options that a check tries. A set lists its mixins in layer order.
import ./stacking { rises }

// Returns every set of at most `up_to` of these mixins. Smaller sets come first, and those of one
// size are in dictionary order.
pub fn all(mixins: [Size], up_to: Size) -> List<List<Size>> {
  claim every set: List<Size> {
    if is_set_of(set, mixins) and set.size <= up_to { result.has(set) }
  }

  var sets: List<List<Size>> = [[]], largest: List<List<Size>> = [[]]
  var size = 0
  while size < up_to and not largest.is_empty() {
    invariant every set: List<Size> {
      if is_set_of(set, mixins) and set.size >= size { largest.has(set[..size]) }
    }

    largest = with_one_more(largest, mixins)
    size += 1
    sets.extend(largest)
  }

  sets
}

pub spec fn is_set_of(set: [Size], mixins: [Size]) -> Bool {
  rises(set) and every member in set { mixins.has(member) }
}

fn with_one_more(sets: [List<Size>], mixins: [Size]) -> List<List<Size>> {
  claim every set in sets {
    every mixin in mixins {
      if every member in set { member < mixin } { result.has(set + [mixin]) }
    }
  }

  var larger = List<List<Size>>()
  for set in sets {
    for mixin in mixins {
      if set.all(member => member < mixin) { larger.push(set + [mixin]) }
    }
  }

  larger
}

// Returns how many sets there are of at most `up_to` mixins, or none if that's over the limit.
pub fn count(mixin_count: Size, up_to: Size, limit: Size) -> Size? {
  var total: i128 = 1, of_this_size: i128 = 1
  for size in 0..min(up_to, mixin_count) {
    if total > limit { break }
    of_this_size = of_this_size * (mixin_count - size) / (size + 1)
    total += of_this_size
  }

  if total > limit { none } else { Size(total) }
}
