// Checks who's named when options override methods outright, on generated dishes that come with
// mixins. The model is told what each layer does, and calls none of the program's code.
import ./menu { Menu, load }
import ./origins
import ./stacking
import ./test_support { Line, history_of, listing_of, ticket_of }

type Food = beef | tofu | ham

type Action =
  | choose_patty(Food)
  | top_with_patty
  | top_with(Food)
  | leave_out(Food)
  | list_again(Food)

data Layer { action: Action, is_standard: Bool }
type Layers = List<Layer> where it.size <= 5

table Action.source(self) -> Text {
  :choose_patty(food) => "patty = {food.name}"
  :top_with_patty     => "ingredients = [next, self.patty]"
  :top_with(food)     => "ingredients = [next, {food.name}]"
  :leave_out(food)    => "ingredients = next.without({food.name})"
  :list_again(food)   => "ingredients = [bun, self.patty, {food.name}]"
}

// Returns a menu and an order that has every layer, and a coupon if there's a place to write it.
fn order_all(layers: [Layer], coupon_at: Size? = none) -> (Menu, Text) {
  var mixins = List<Text>(), heading = "dish d", order = "d"
  for n, layer in layers {
    mixins.push("mixin m{n} \{ {layer.action.source()} }\n")
    if layer.is_standard { heading.add(" with m{n}") } else { order.add(" m{n}") }
  }

  if coupon_at is some(at) {
    mixins.insert(at, `mixin coupon { price = next - $1 }`)
    order.add(" coupon")
  }

  body = `{ patty = beef  ingredients = [bun, self.patty]  price = $5 }`
  menu = load("ingredient bun, beef, tofu, ham\n{heading} {body}\n{mixins.join("")}")
  (menu, order)
}

fn food_lines(layers: [Layer], coupon_at: Size? = none) -> List<Line> {
  (menu, order) = order_all(layers, coupon_at)
  listing_of(menu, order, :ingredients) + ticket_of(menu, order)
}

test "the Assembly and the ticket are the same with a coupon, wherever it's written" (
  layers: Layers,
) {
  for at in 0..=layers.size { expect food_lines(layers, at) == food_lines(layers) }
}

test "one more patty comes from the option that chose it, unless the dish has it anyway" (
  layers: Layers,
) {
  var usual = Food.beef, chooser = List<Text>()
  for n, layer in layers {
    :choose_patty(food) = layer.action else continue
    if layer.is_standard { usual = food }
    chooser = if food == usual { [] } else { ["m{n}"] }
  }

  (menu, order) = order_all(layers + [Layer { action: :top_with_patty, is_standard: false }])
  history = history_of(menu, order)
  found = origins.find(menu, stacking.stack(menu, 0, []), history.stack, history.served())
  expect menu.names(found[found.size - 1]) == chooser + ["m{layers.size}"]
}
