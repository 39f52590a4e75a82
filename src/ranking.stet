// Says which layers the menu's rules put in order. The rest are only in the order of the file.
import ./menu { Layer }

// Each layer has a flag for every layer beneath it.
pub type Ranking { is_above: List<List<Bool>> }

pub fn Ranking.of(layers: [Layer]) -> Ranking {
  var is_above = List<List<Bool>>()
  for upper in 0..layers.size {
    nearest =
      List.filled_by(upper, lower => Size(lower)).filter(lower => has_rule(layers, lower, upper))
    row = List.filled_by(
      upper,
      lower => nearest.any(near => near == lower or (lower < near and is_above[near][lower])),
    )
    is_above.push(row)
  }

  Ranking { is_above }
}

// Whether `extends`, `after` and `before` keep one layer beneath the other, even through others.
pub fn Ranking.ranks(self, lower: Size, upper: Size) -> Bool {
  lower < upper and @is_above[upper][lower]
}

fn has_rule(layers: [Layer], lower: Size, upper: Size) -> Bool {
  layers[upper].parents.has(lower)
    or layers[upper].after.has(lower)
    or layers[lower].before.has(upper)
}
