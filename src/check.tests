import ./menu { load }

fn check_all(menu: Menu, up_to: Size) -> Findings {
  run(menu, stacking.all_of_kind(menu, :dish), up_to)
}

fn refused_orders(source: Str) -> List<Text> {
  menu = load(source)
  check_all(menu, 4).refusals
    .map(refusal => menu.names([refusal.order.dish] + refusal.order.options).join(" "))
}

test "a refused order is left out if a listed one of its dish has just some of its options" {
  // Soup with `coupon` and one other option is served, and with all three it's refused again.
  expect refused_orders(`
    dish soup { ingredients = []  price = $1 }
    dish stew extends soup { price = $2 }
    mixin coupon { price = next - $2 }
    mixin a { price = if next < $0 { $0 } else { next } }
    mixin b { price = if next < $0 { $0 } else { next - $1 } }
    `)
    == ["soup coupon", "stew coupon b"]
}

test "options are compared as they're tapped, and not with what they inherit" {
  expect refused_orders(`
    dish soup { ingredients = []  price = $1 }
    mixin coupon { price = next - $2 }
    mixin member extends coupon {}
    `)
    == ["soup coupon", "soup member"]
}

test "an option is tried with what it's for, however that gets there, and not without" {
  expect refused_orders(`
    dish soup { ingredients = []  price = $1 }
    mixin a {}
    mixin b for a {}
    mixin coupon for b { price = next - $2 }
    mixin c extends b {}
    `)
    == ["soup a b coupon", "soup a coupon c"]
}

test "a listed order covers a larger one, even if no order between them is allowed" {
  expect refused_orders(`
    dish soup { ingredients = []  price = $1 }
    mixin coupon { price = next - $2 }
    mixin a {}
    mixin b {}
    mixin x extends a for b {}
    mixin y extends b for a {}
    `)
    == ["soup coupon"]
}

// Each dish allows that many mixins. None can be made, so their sets are only counted.
fn menu_allowing(counts: [Size]) -> Menu {
  var source = ""
  for dish, count in counts {
    source.add("dish d{dish} \{}\n")
    for mixin in 0..count { source.add("mixin m{dish}_{mixin} for d{dish} \{}\n") }
  }

  load(source)
}

test "the limit is 1,000,000 sets for all the dishes, of the mixins that each allows" {
  counts: List<Size> = [19, 18, 17, 16, 14, 9, 6]
  expect counts.sum(count => 1 << count) == 1_000_000
  expect check_all(menu_allowing(counts), 99).order_count == 7
  expect check_all(menu_allowing(counts + [0]), 99) fails TooManySets {}
}

test "an option counts toward the limit on just the dishes that might take what it's for" {
  extras = List.filled_by(19, n => "mixin extra{n} for crispy \{}\n").join("")
  menu = load(
    extras + `
      dish burger {}
      dish salad {}
      dish veggie extends burger with meatless {}
      dish needy extends burger with crispy {}
      mixin bacon for burger {}
      mixin crispy for bacon {}
      mixin meatless excludes bacon {}
      `
  )
  expect run(menu, [0], 99) fails TooManySets {}
  expect run(menu, [1, 2, 3], 99).order_count == 3
}
