// Says which layers the menu's rules put in order. The rest are only in the order of the file.
import ./menu { Layer }

// Each layer has a flag for every layer beneath it.
pub type Ranking { is_above: List<List<Bool>>, pub readonly layers: ProofOnly<List<Layer>> }
  claim @is_above.size == @layers.size and every upper, row in @is_above {
    row.size == upper and every lower in 0..upper { row[lower] == is_ranked(@layers, lower, upper) }
  }

// A chain of rules leads down from the upper layer to the lower.
pub spec fn is_ranked(layers: [Layer], lower: Int, upper: Int) -> Bool {
  decreases upper - lower

  0 <= lower < upper < layers.size and any near in lower..upper {
    (layers[upper].parents.has(near)
        or layers[upper].after.has(near)
        or (layers[upper].only_for.has(near) and layers[near].kind == :mixin)
        or layers[near].before.has(upper))
      and (near == lower or is_ranked(layers, lower, near))
  }
}

pub fn Ranking.of(layers: [Layer]) -> Ranking {
  claim identical(result.layers[..], layers)

  var is_above = List<List<Bool>>()
  for upper in 0..layers.size {
    invariant is_above.size == upper and every done, flags in is_above {
      flags.size == done
        and every lower in 0..done { flags[lower] == is_ranked(layers, lower, done) }
    }

    nearest =
      List.filled_by(upper, lower => Size(lower)).filter(lower => has_rule(layers, lower, upper))
    row = List.filled_by(
      upper,
      lower => nearest.any(near => near == lower or (lower < near and is_above[near][lower])),
    )
    is_above.push(row)
  }

  Ranking { is_above, layers: proof_only(layers) }
}

// Whether `extends`, `after`, `before` and being `for` a mixin keep one layer beneath the other,
// even through others.
pub fn Ranking.ranks(self, lower: Size, upper: Size) -> Bool {
  claim result == is_ranked(@layers, lower, upper)

  lower < upper and @is_above[upper][lower]
}

fn has_rule(layers: [Layer], lower: Size, upper: Size) -> Bool {
  layers[upper].parents.has(lower)
    or layers[upper].after.has(lower)
    or (layers[upper].only_for.has(lower) and layers[lower].kind == :mixin)
    or layers[lower].before.has(upper)
}
