// Finds the one order in which a menu's layers apply. Layers are numbered here, and `beneath[n]`
// lists the layers that have to apply before layer n.

// Each of these layers has to apply after the next one, and the last after the first.
pub data Circle { layers: List<Size> }

// Returns every layer, in the order that they apply. Of the layers that could come next, the one
// with the lowest number does.
pub fn linearize(beneath: [List<Size>]) -> List<Size> {
  require beneath.all(lowers => lowers.all(lower => lower < beneath.size))

  // Every layer has exactly one place.
  claim if succeeds {
    result.size == beneath.size and every layer in result { layer < beneath.size }
  }

  claim if succeeds {
    every i in 0..result.size { not result[..i].has(result[i]) }
  }

  claim if succeeds {
    every layer in 0..beneath.size { result.has(layer) }
  }

  // A layer comes after all that has to be beneath it.
  claim if succeeds {
    every i in 0..result.size {
      every lower in beneath[result[i]] { result[..i].has(lower) }
    }
  }

  // No layer with a lower number could have come next.
  claim if succeeds {
    every i in 0..result.size {
      every other in 0..result[i] { not could_follow(beneath, result[..i], other) }
    }
  }

  // Rules are only refused if they really go in a circle.
  claim if fails circle { is_circle(beneath, circle.layers) }

  var order = List<Size>(), is_placed = List.filled(beneath.size, false)
  while order.size < beneath.size {
    invariant every layer in 0..beneath.size { is_placed[layer] == order.has(layer) }
    invariant is_placed.count(flag => flag) == order.size

    layer = first_ready(beneath, is_placed) else fail find_circle(beneath, is_placed)
    order.push(layer)
    is_placed[layer] = true
  }

  order
}

spec fn could_follow(beneath: [List<Size>], placed: [Size], layer: Int) -> Bool {
  not placed.has(layer)
    and beneath.get(layer) is some(lowers)
    and every lower in lowers { placed.has(lower) }
}

spec fn waits_for(beneath: [List<Size>], upper: Size, lower: Size) -> Bool {
  upper < beneath.size and beneath[upper].has(lower)
}

spec fn is_circle(beneath: [List<Size>], layers: [Size]) -> Bool {
  layers.last() is some(last)
    and waits_for(beneath, last, layers[0])
    and every i in 1..layers.size { waits_for(beneath, layers[i - 1], layers[i]) }
}

fn first_ready(beneath: [List<Size>], is_placed: [Bool]) -> Size? {
  for layer, lowers in beneath {
    if not is_placed[layer] and lowers.all(lower => is_placed[lower]) { return layer }
  }

  none
}

// When no layer is ready, each one that's left waits for another that's left, so following the
// waits has to come back around.
fn find_circle(beneath: [List<Size>], is_placed: [Bool]) -> Circle {
  claim is_circle(beneath, result.layers)

  var path = List<Size>()
  var layer: Size = is_placed.find(false) else panic("a layer is left")
  loop {
    invariant every i in 1..path.size { waits_for(beneath, path[i - 1], path[i]) }
    invariant if path.last() is some(last) { waits_for(beneath, last, layer) }

    if path.find(layer) is some(start) { return Circle { layers: copy path[start..] } }
    path.push(layer)
    layer = beneath[layer].first_where(lower => not is_placed[lower])
      else panic("a layer that isn't ready waits for another")
  }
}
