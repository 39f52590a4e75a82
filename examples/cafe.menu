ingredient bun, beef, tomato, bacon, mayo, ketchup

dish burger {
  ingredients = [bun, beef, tomato]
  price = $7
}

mixin no_tomato { ingredients = next.without(tomato) }
mixin bacon { ingredients = next.add_before(tomato, bacon) }
mixin mayo { ingredients = [next, mayo] }
mixin ketchup { ingredients = [next, ketchup] }
mixin happy_hour { price = next * 80 / 100 }
mixin coupon { price = next - $2 }
