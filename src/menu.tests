// Returns the menu's layers in order, or else its mistake.
fn loaded(source: Str) -> Text {
  menu = load(source) catch mistake { return mistake.message }
  menu.layers.map(layer => layer.name).join(" ")
}

test "dishes apply before mixins, and otherwise the file's order holds" {
  expect loaded(`mixin z {} dish d {} mixin a {} dish c {}`) == "d c z a"
}

test "extends, after and before each override the file's order" {
  expect loaded(`mixin a extends b {} mixin b {}`) == "b a"
  expect loaded(`mixin a after b {} mixin b {}`) == "b a"
  expect loaded(`mixin a {} mixin b before a {}`) == "b a"
  expect loaded(`mixin m {} dish a extends b {} dish b {}`) == "b a m"
}

test "a mixin applies after every mixin that it's for" {
  expect loaded(`mixin a for c, d, b {} mixin b {} mixin c {} mixin z {} dish d {}`) == "d b c a z"
  expect loaded(`mixin a for b {} mixin b after a {}`)
    == "the layers have no consistent order: a applies after b, which applies after a"
  expect loaded(`dish d {} mixin a for d, a {}`)
    == "the layers have no consistent order: a applies after a"
}

test "a layer's links follow the layers to their new positions" {
  menu = load(`mixin a extends b for d excludes c {} mixin b {} mixin c {} dish d with c {}`)
  expect menu.names([0, 1, 2, 3]) == ["d", "b", "a", "c"]
  expect menu.layers[0].comes_with == [3]
  expect menu.layers[2] is Layer { parents: [1], only_for: [0], excludes: [3], .. }
}

test "rules that contradict each other are refused" {
  expect loaded(`mixin a extends b before c {} mixin b after c {} mixin c {}`)
    == "the layers have no consistent order: a applies after b, which applies after c, "
      + "which applies after a"
  expect loaded(`dish a extends a {}`) == "the layers have no consistent order: a applies after a"
}

test "a name is defined once, and used as what it is" {
  expect loaded(`dish a {} mixin a {}`) == "`a` is defined twice"
  expect loaded("ingredient a group a = a") == "`a` is defined twice"
  expect loaded(`dish a { price = $1 price = $2 }`) == "`price` is defined twice"
  expect loaded("ingredient a group g = a group h = g") == "no ingredient is named `g`"
  expect loaded(`mixin a after b {}`) == "no mixin is named `b`"
  expect loaded(`mixin crispy for bacn {}`) == "no dish or mixin is named `bacn`"
  expect loaded(`mixin a {} dish b extends a {}`) == "no dish is named `a`"
  expect loaded(`ingredient bacon mixin bacon {}`) == "bacon"
}

// Each has an `x` in another part of an expression.
const places: List<Text> = [
  "x",
  "[1, x]",
  "not x",
  "1 + x",
  "true and x",
  "[].replace(1, x)",
  "x.count(1)",
  `if x { 1 } else { 1 }`,
  `if true { x } else { 1 }`,
  `if true { 1 } else { x }`,
  `for y in x { 1 }`,
  `for y in 1 { x }`,
]

test "a misspelled name is found wherever it is in a method" {
  body = each(places + [`for x in x { 1 }`, `[for x in 1 { x }, x]`])
  expect loaded("dish a \{ price = {body} }") == "no ingredient or group is named `x`"
}

test "a layer asks for a helper wherever `self.` is written before it" {
  body = each(places).replace("x", "self.x")
  menu = load("dish a \{ x = 1  price = {body} }  mixin b \{ x = \"self.x\" }")
  expect menu.layers.map(layer => layer.asks_for.keys()) == [["x"], []]
}

test "a method has to be both defined and called" {
  expect loaded(`dish a { price = self.cost }`) == "no layer defines `cost`"
  expect loaded(`mixin a { prise = next + $1 }`) == "nothing calls the method `prise`"
  expect loaded(`dish a { price = cost cost = $1 }`)
    == "no ingredient or group is named `cost`: to call the method, write self.cost"
  expect loaded(`dish a { price = self.cost } mixin b { cost = for x in next { x } }`) == "a b"
}

test "of several unknown names, the one that's written first is reported, however deep it is" {
  body = each(places)
  expect loaded("dish a \{ price = [{body}, self.z, z] }") == "no ingredient or group is named `x`"
  expect loaded("dish a \{ price = [{body.replace("x", "self.x")}, z] }") == "no layer defines `x`"
  expect loaded(`mixin m { price = [[y]] } dish a { price = x }`)
    == "no ingredient or group is named `y`"
}

test "an unknown name comes before a method that nothing calls, and that before a heading's" {
  expect loaded(`mixin a after b { prise = 1 } dish d { price = self.x }`) == "no layer defines `x`"
  expect loaded(`mixin a after b { prise = 1  cost = 1 }`) == "nothing calls the method `prise`"
}
