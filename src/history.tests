import ./menu { load }
import ./test_support { history_of, listing_of, written_out }
import ./value { show_cents }

const source = `
  ingredient bun, beef, tofu, cheese, lettuce
  dish sandwich { ingredients = [bun, self.patty] }
  dish burger extends sandwich { patty = beef  price = $5  instructions = "Grill " + self.patty }
  dish cheeseburger extends burger with cheesy {}
  mixin double { ingredients = next.add_after(self.patty, self.patty)  price = next + $2 }
  mixin meatless { patty = tofu }
  mixin cheesy {
    ingredients = next.add_after(self.patty, cheese)
    price = next + $0.50 * self.ingredients.count(cheese)
  }
  mixin coupon { price = next - $6 }
  mixin delivery { price = next + $3 }
  mixin least { price = $0 - $92233720368547758.07 - $0.01 }
  mixin most { price = $92233720368547758.07 }
  dish open { ingredients = [bun, beef, lettuce]  instructions = ["Toast", "Grill"]  price = $4 }
  mixin wrap { ingredients = next.without(lettuce).replace(bun, lettuce) }
  mixin grill_first { instructions = ["Grill", next.without("Grill")] }
  `

const cafe = `
  ingredient bun, beef, tofu, cheese, onion
  dish burger { patty = beef  ingredients = [bun, self.patty, onion, bun]  price = $6 }
  mixin tofu_melt { ingredients = next.replace(tofu, [tofu, cheese]) }
  mixin meatless { patty = tofu }
  mixin extra_patty { ingredients = next.add_after(onion, self.patty)  price = next + $2 }
  mixin cheesy { ingredients = next.add_after(onion, cheese)  price = next + $1 }
  mixin cheese_first {
    ingredients = [for x in next { if x == cheese { x } else { [] } }, next.without(cheese)]
  }
  `

fn traced(order: Str, listing: Listing, menu_source: Str = source) -> List<Text> {
  written_out(listing_of(load(menu_source), order, listing))
}

fn billed(order: Str) -> List<Text> {
  menu = load(source)
  history_of(menu, order)
    .bill()
    .map(
      charge => "{show_cents(charge.cents).replace("$", "")} {menu.names(charge.layers).join(" ")}"
    )
}

test "an item is traced to the layer that added it, and those that swapped it" {
  expect traced("burger meatless double", :ingredients)
    == ["bun [sandwich burger]", "tofu [sandwich burger meatless]", "tofu [double meatless]"]
  expect traced("burger meatless", :instructions) == ["Grill tofu [sandwich burger meatless]"]
}

test "an option isn't credited with an ingredient that it never touched" {
  expect traced("open wrap", :ingredients) == ["lettuce [open wrap]", "beef [open]"]
}

test "an option isn't credited with a step that it never touched" {
  expect traced("open grill_first", :instructions) == ["Grill [grill_first]", "Toast [open]"]
}

test "an option is named for its ingredient even if that waits for a later override" {
  expect traced("burger meatless tofu_melt", :ingredients, cafe) == [
    "bun [burger]",
    "tofu [burger meatless]",
    "cheese [tofu_melt meatless]",
    "onion [burger]",
    "bun [burger]",
  ]
}

test "an option is named for an ingredient that a later one moves, or asks it for" {
  expect traced("burger cheese_first cheesy extra_patty meatless", :ingredients, cafe) == [
    "cheese [cheesy cheese_first]",
    "bun [burger]",
    "tofu [burger meatless]",
    "onion [burger]",
    "tofu [meatless extra_patty]",
    "bun [burger]",
  ]
}

test "an option goes beneath a mixin that the dish comes with, if the menu says so" {
  history = history_of(load(source), "cheeseburger double")
  expect names_of(history.standard().ingredients) == ["bun", "beef", "cheese"]
  expect names_of(history.served().ingredients) == ["bun", "beef", "cheese", "beef", "cheese"]
  expect billed("cheeseburger double") == ["5.00 sandwich burger", "0.50 cheesy", "2.50 double"]
}

test "only the standard dish and the whole order have to work" {
  expect billed("burger coupon delivery")
    == ["5.00 sandwich burger", "-6.00 coupon", "3.00 delivery"]
  expect billed("burger coupon") fails Mistake { message: "`price` is below zero: -$1.00", .. }
  expect billed("sandwich meatless") fails Mistake {
    message: "no layer of this dish defines `patty`",
    ..,
  }
}

test "a bill can go from the lowest subtotal to the highest" {
  expect billed("burger least most")
    == ["5.00 sandwich burger", "-92233720368547763.08 least", "184467440737095516.15 most"]
}
