fn texts(names: [Name]) -> List<Text> { names.map(name => name.text) }

test "each kind of declaration is parsed" {
  found = parse(`
    ingredient bun, beef
    ingredient tofu
    group patties = beef, tofu
    dish burger { ingredients = [bun, beef] price = $5 }
    mixin feast extends double, cheesy for burger before meatless {}
    order burger
    order burger with feast, meatless
    `)
  expect texts(found.ingredients) == ["bun", "beef", "tofu"]
  expect found.groups.map(group => texts(group.members)) == [["beef", "tofu"]]
  expect found.layers.map(layer => layer.kind) == [:dish, :mixin]
  expect found.layers[0].methods.map(method => method.name.text) == ["ingredients", "price"]
  expect found.layers[1].links.map(link => "{link.relation.keyword} {link.target.text}")
    == ["extends double", "extends cheesy", "for burger", "before meatless"]
  expect found.orders.map(order => texts(order.taps)) == [[], ["feast", "meatless"]]
}

test "a mistake says what's wrong, and where" {
  expect parse(`dish a for b {}`) fails Mistake { at: 7, message: "a dish can't have `for`" }
  expect parse(`mixin a with b {}`) fails Mistake { at: 8, message: "a mixin can't have `with`" }
  expect parse(`dish next {}`) fails Mistake {
    at: 5,
    message: "expected a dish's name, but found `next`",
  }

  expect parse(`mixin a for {}`) fails Mistake {
    at: 12,
    message: "expected a dish or mixin's name, but found `\{`",
  }

  expect parse(`dish a { price = $1`) fails Mistake {
    at: 19,
    message: "expected a method's name or `}`, but found the end of the file",
  }

  expect parse("order a b") fails Mistake {
    at: 8,
    message: "expected `ingredient`, `group`, `dish`, `mixin` or `order`, but found `b`",
  }
}
