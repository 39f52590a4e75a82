import ./menu { load }

// Returns each ranked pair, as in "a<b".
fn ranked_pairs(source: Str) -> Text {
  layers = load(source).layers
  ranking = Ranking.of(layers)
  var pairs = List<Text>()
  for lower, low in layers {
    for upper, high in layers {
      if ranking.ranks(lower, upper) { pairs.push("{low.name}<{high.name}") }
    }
  }

  pairs.join(" ")
}

test "extends, after, before and being for a mixin each rank a pair, and nothing else does" {
  expect ranked_pairs(`mixin a extends b {} mixin b {}`) == "b<a"
  expect ranked_pairs(`mixin a after b {} mixin b {}`) == "b<a"
  expect ranked_pairs(`mixin a {} mixin b before a {}`) == "b<a"
  expect ranked_pairs(`dish d {} mixin a for b, d, c {} mixin b {} mixin c {}`) == "b<a c<a"
  expect ranked_pairs(`dish d with a, b {} mixin a for d {} mixin b excludes a {}`) == ""
}

test "a rank holds through other layers" {
  expect ranked_pairs(`mixin a before b {} mixin b {} mixin c extends b {} mixin d after c {}`)
    == "a<b a<c a<d b<c b<d c<d"
  expect ranked_pairs(`mixin a {} mixin b for a {} mixin c after b {}`) == "a<b a<c b<c"
}

test "two layers aren't ranked by being on the same side of a third" {
  expect ranked_pairs(`mixin a {} mixin b after a {} mixin c after a {} mixin d after b, c {}`)
    == "a<b a<c a<d b<d c<d"
}
