ingredient bun, beef, tofu, cheese

dish burger {
  patty = beef
  ingredients = [bun, self.patty, bun]
  instructions = ["Grill to order"]
  price = $6
}

mixin meatless { patty = tofu }

mixin cheesy after double {  # so that both patties get a slice
  ingredients = next.add_after(self.patty, cheese)
  price = next + $0.50 * self.ingredients.count(cheese)
}

mixin double {
  ingredients = next.add_after(self.patty, self.patty)
  price = next + $2
}

order burger with cheesy, meatless, double
