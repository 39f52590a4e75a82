import ./menu { load }
import ./stacking
import ./test_support { order_of }

// Returns the layers after each passing, with "!" if it changed the contents.
fn passings_of(source: Str, words: Str) -> List<Text> {
  menu = load(source)
  order = stacking.select(menu, order_of(words))
  ranking = Ranking.of(menu.layers)
  standard = stacking.stack(menu, order.dish, [])
  slider = Slider { menu, ranking, standard }
  slider.passings(stacking.stack(menu, order.dish, order.options)).map(passing => {
    menu.names(passing.after.layers).join("") + if passing.changes_contents() { "!" } else { "" }
  })
}

const toppings = `
  ingredient bun, ham, egg
  dish d { ingredients = bun  price = $1 }
  mixin a { ingredients = [next, ham] }
  mixin b { ingredients = [next, egg] }
  mixin c { ingredients = next.replace(ham, [ham, ham]) }
  mixin x after a {}
  mixin y after x { ingredients = [next, bun] }
  mixin z { ingredients = [next, ham] }
  `

test "each mixin slides up and then down, and is compared with its last place" {
  expect passings_of(toppings, "d a b c") == ["dbac", "dbca!", "dbac", "dcab!"]
}

test "a mixin stops at one that it's ranked against, even through a layer that isn't there" {
  expect passings_of(toppings, "d a y").is_empty()
  expect passings_of(toppings, "d a y z") == ["dazy", "dazy"]
}

test "it makes no difference which layer put in an ingredient, or why an order is refused" {
  expect passings_of(toppings, "d a z").is_empty()
  expect passings_of(
    `dish d { ingredients = []  price = $1 }  mixin a { price = 1 / 0 }  mixin b { price = true }`,
    "d a b",
  ).is_empty()
}

test "an order is refused once a slide leaves its standard dish unable to be made" {
  // With `c` the price is always above zero, but without it, not when `b` is beneath `a`.
  source = `
    dish d with a, b { ingredients = []  price = $2 }
    mixin a { price = next * 2 }
    mixin b { price = next - $3 }
    mixin c { price = next + $9 }
    `
  expect passings_of(source, "d c") == ["dbac!", "dbac!", "dcab!"]
}
