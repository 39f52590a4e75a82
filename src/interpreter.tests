import ./menu { load }
import ./value { ListMethod, Operator, texts_of }

// Cooks all of a menu's layers, on top of a plain burger.
fn cook_all(layers: Str) -> Plate {
  menu = load(
    `
      ingredient bun, beef, tofu, cheese
      group patties = beef, tofu
      dish burger { patty = beef  ingredients = [bun, self.patty]  price = $5 }
      `
      + layers
  )
  cook(menu, List.filled_by(menu.layers.size, layer => layer))
}

fn refusal(layers: Str) -> Text {
  _ = cook_all(layers) catch mistake { return mistake.message }
  "accepted"
}

test "next calls the nearest layer beneath that has the method" {
  expect cook_all(`mixin a { price = next + $1 } mixin b {} mixin c { price = next * 2 }`).price
    == 12
  expect cook_all(`mixin c { price = next * 2 } mixin a { price = next + $1 }`).price == 11
}

test "self calls the topmost layer, even from the bottom one" {
  expect texts_of(cook_all(`mixin meatless { patty = tofu }`).ingredients) == ["bun", "tofu"]
}

test "instructions start empty" {
  expect cook_all("").instructions.is_empty()
  plate = cook_all(`mixin a { instructions = [next, "Grill the " + self.patty] }`)
  expect texts_of(plate.instructions) == ["Grill the beef"]
}

test "loops and choices splice their lists" {
  plate = cook_all(`
    mixin a {
      ingredients = for x in next {
        if patties.has(x) { for x in [x, cheese] { [x, x] } } else { [] }
      }
    }
    `)
  expect texts_of(plate.ingredients) == ["beef", "beef", "cheese", "cheese"]
}

test "an ingredient equals itself, wherever each was called for" {
  plate = cook_all(`
    mixin a {
      is_same = self.patty == beef and not (self.patty != beef) and self.ingredients == [bun, beef]
      is_other = self.patty == bun or patties == [beef, bun] or patties == [beef]
      price = if self.is_same and not self.is_other { $1 } else { $2 }
    }
    `)
  expect plate.price == 1
}

test "a text equals itself, wherever each was written" {
  plate = cook_all(`
    mixin a {
      instructions = ["Grill beef", "Grill " + beef, "Wrap"].without("Grill beef")
      price = if self.instructions == ["Wrap"] and not ("Wrap" != "Wr" + "ap") { $1 } else { $2 }
    }
    `)
  expect plate.price == 1
}

test "one ingredient can be compared with a list" {
  discount = `mixin a { price = if self.patty == [] { next - $2 } else { next } }`
  expect cook_all(discount).price == 5
  expect cook_all(discount + `mixin b { patty = [] }`).price == 3

  surcharge = `mixin a { price = if self.patty != beef { next + $1 } else { next } }`
  expect cook_all(surcharge + `mixin b { patty = [beef, tofu] }`).price == 6
}

// Returns the words that an expression comes to, or none if it's refused.
fn outcome(expression: Str) -> List<Text>? {
  mixin = "mixin a \{ instructions = for x in ({expression}) \{ \"\" + x } }"
  texts_of((cook_all(mixin) catch _ { return none }).instructions)
}

test "one value does the same as a list of it, wherever a list can go" {
  one = each("beef", "self.patty", `"Grill"`, "2", "$2", "true")
  list = each("[]", "[{one}]", "[{one}, {one}]", "[bun]", "patties")
  var places: List<Text> = ["@", "[@, {list}]", "for y in @ \{ [y, y] }", "for y in {list} \{ @ }"]
  for operator in Operator.all {
    places.append(["@ {operator.symbol} {list}", "{list} {operator.symbol} @"])
  }

  for method in ListMethod.all {
    rest = ", @".repeat(method.arity - 1)
    places.append(["@.{method.name}({list}{rest})", "{list}.{method.name}(@{rest})"])
  }

  expect outcome("[{one}]") is not none
  for place in places {
    expect (place, outcome(place.replace("@", one)))
      == (place, outcome(place.replace("@", "[{one}]")))
  }
}

test "and, or and if only run what they need" {
  plate = cook_all(`
    mixin a {
      price = if (false and 1 / 0 == 1) or not (true or 1 / 0 == 1) { $1 / 0 } else { $2 }
    }
    `)
  expect plate.price == 2
}

test "a method runs once, however often it's called" {
  plate = cook_all(`mixin a { price = next + next + $1 * self.ingredients.count(self.patty) }`)
  expect plate.price == 11
  expect plate.calls.map(call => (call.layer, call.method, call.depth))
    == [(0, "ingredients", 0), (0, "patty", 1), (1, "price", 0), (0, "price", 1)]
}

test "a layer that doesn't call next hides those beneath" {
  plate = cook_all(`mixin a { price = next / 0 } mixin b { price = $0 }`)
  expect plate.price == 0 and not plate.calls.any(call => call.layer == 1)
}

test "a dish that can't be made is refused" {
  expect refusal(`mixin a { price = next - $5.01 }`) == "`price` is below zero: -$0.01"
  expect refusal(`mixin a { price = 5 }`) == "`price` has to be money, not a number"
  expect refusal(`mixin a { ingredients = [next, "ham"] }`)
    == "`ingredients` can't hold text: \"ham\""
  expect refusal(`mixin a { instructions = bun }`) == "`instructions` can't hold an ingredient: bun"
  expect refusal(`mixin a { price = next + 1 }`) == "can't use + on money and a number"
  expect refusal(`mixin a { price = not 1 }`) == "expected true or false, but this is a number"
  expect refusal(`mixin a { price = self.fee  fee = next }`) == "no layer beneath a defines `fee`"
  expect refusal(`mixin a { patty = self.ingredients }`)
    == "burger.ingredients needs its own answer"
  expect cook(load(`dish a { ingredients = [] }`), [0]) fails Mistake {
    at: none,
    message: "no layer of this dish defines `price`",
  }
}

test "calls that are nested too deeply are refused, and don't overflow the stack" {
  layers = List.filled_by(2000, n => "mixin m{n} \{ price = next }").join("\n")
  expect refusal(layers) == "`price` makes calls that are nested too deeply"
}
