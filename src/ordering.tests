type Layer = Int where 0 <= it < 5

test "layers that no rule relates keep their order" {
  expect linearize([]).is_empty()
  expect linearize([[], [], []]) == [0, 1, 2]
}

test "a layer waits for what's beneath it, and no longer" {
  expect linearize([[2], [], [], []]) == [1, 2, 0, 3]
}

test "the base of a diamond comes once" { expect linearize([[1, 2], [3], [3], []]) == [3, 1, 2, 0] }

test "a circle is reported without the layers that only lead to it" {
  expect linearize([[0]]) fails Circle { layers: [0] }
  expect linearize([[1], [2], [3], [1]]) fails Circle { layers: [1, 2, 3] }
}

test "rules are refused only if they really go in a circle" (rules: [(Layer, Layer)]) {
  var beneath = List.filled(5, List<Size>())
  for (upper, lower) in rules { beneath[upper].push(lower) }

  _ = linearize(beneath) catch circle {
    expect not circle.layers.is_empty()
    for i, layer in circle.layers {
      expect beneath[layer].has(circle.layers[(i + 1) % circle.layers.size])
    }

    return
  }
}
