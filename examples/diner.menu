ingredient bottom_bun, top_bun, lettuce_leaf, beef_patty, veggie_patty
ingredient cheese, bacon, tomato, onion, pickles

group patties = beef_patty, veggie_patty
group buns = bottom_bun, top_bun

dish burger {
  patty = beef_patty
  toppings = [tomato, onion, pickles]
  ingredients = [bottom_bun, self.patty, self.toppings, top_bun]
  instructions = ["Toast the bun", "Grill each " + self.patty]
  price = $6.50
}

dish bacon_burger extends burger with bacon {
  toppings = next.without(pickles)
}

# Both double and bacon inherit this. An order with both pays for it once.
mixin heavy {
  instructions = [next, "Hold it together with a skewer"]
  price = next + $0.25
}

mixin double extends heavy for burger {
  ingredients = for item in next { if patties.has(item) { [item, item] } else { item } }
  price = next + $2.00
}

mixin bacon extends heavy for burger {
  ingredients = next.add_before(tomato, bacon)
  price = next + $1.25
}

# The burger asks `self` for its patty, so this reaches beneath every other mixin.
mixin meatless for burger excludes bacon {
  patty = veggie_patty
  instructions = ["Use the meat-free grill", next]
  price = next + $0.50 * self.ingredients.count(patties)
}

# Every patty gets a slice, so the second patty has to be there first.
mixin extra_cheesy for burger after double {
  ingredients = next.add_after(patties, cheese)
  price = next + $0.60 * self.ingredients.count(patties)
}

mixin no_onion {
  ingredients = next.without(onion)
}

mixin lettuce_wrap for burger {
  ingredients = next.replace(buns, lettuce_leaf)
  instructions = next.without("Toast the bun")
}

# The discount covers the extras too.
mixin happy_hour after double, bacon, meatless, extra_cheesy {
  price = next * 80 / 100
}

order burger
order burger with extra_cheesy, meatless, double
order bacon_burger with happy_hour, lettuce_wrap, double, no_onion
