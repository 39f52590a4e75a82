import ./menu { load }
import ./mistake { Mistake }
import ./test_support { history_of }
import ./value { show_cents, texts_of }

const source = `
  ingredient bun, beef, tofu, cheese
  dish sandwich { ingredients = [bun, self.patty] }
  dish burger extends sandwich { patty = beef  price = $5  instructions = "Grill " + self.patty }
  dish cheeseburger extends burger with cheesy {}
  mixin double { ingredients = next.add_after(self.patty, self.patty)  price = next + $2 }
  mixin meatless { patty = tofu }
  mixin cheesy {
    ingredients = next.add_after(self.patty, cheese)
    price = next + $0.50 * self.ingredients.count(cheese)
  }
  mixin coupon { price = next - $6 }
  mixin delivery { price = next + $3 }
  mixin least { price = $0 - $92233720368547758.07 - $0.01 }
  mixin most { price = $92233720368547758.07 }
  `

fn billed(order: Str) -> List<Text> {
  menu = load(source)
  history_of(menu, order)
    .bill()
    .map(
      charge => "{show_cents(charge.cents).replace("$", "")} {menu.names(charge.layers).join(" ")}"
    )
}

test "an option goes beneath a mixin that the dish comes with, if the menu says so" {
  history = history_of(load(source), "cheeseburger double")
  expect texts_of(history.standard().ingredients) == ["bun", "beef", "cheese"]
  expect texts_of(history.served().ingredients) == ["bun", "beef", "cheese", "beef", "cheese"]
  expect billed("cheeseburger double") == ["5.00 sandwich burger", "0.50 cheesy", "2.50 double"]
}

test "only the standard dish and the whole order have to work" {
  expect billed("burger coupon delivery")
    == ["5.00 sandwich burger", "-6.00 coupon", "3.00 delivery"]
  expect billed("burger coupon") fails Mistake { message: "`price` is below zero: -$1.00", .. }
  expect billed("sandwich meatless") fails Mistake {
    message: "no layer of this dish defines `patty`",
    ..,
  }
}

test "a bill can go from the lowest subtotal to the highest" {
  expect billed("burger least most")
    == ["5.00 sandwich burger", "-92233720368547763.08 least", "184467440737095516.15 most"]
}
