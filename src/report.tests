// Compares printed reports with a slow model, on generated menus. The model calls none of the
// program's code.
import ./cook { follow_ticket }
import ./menu { load }
import ./mistake { Mistake }
import ./orders { order_of }

type Food = bun | beef | tofu | ham
type Mixin = Int where 0 <= it < 4
type Relation = extends | after | before
data Rule { owner: Mixin, relation: Relation, target: Mixin }

type Recipe =
  | top_with(Food)
  | start_with(Food)
  | leave_out(Food)
  | swap(Food, Food)
  | double(Food)
  | choose_patty(Food)

data Sketch { sides: List<Food>, recipes: [Recipe; 4], rules: [Rule?; 3] }

fn Sketch.source(self) -> Text {
  sides = @sides.map(food => food.name).join(", ")
  var source = "ingredient bun, beef, tofu, ham\n"
  for mixin, recipe in @recipes {
    source.add("mixin m{mixin}")
    for rule in @all_rules() {
      if rule.owner == mixin { source.add(" {rule.relation.name} m{rule.target}") }
    }

    // This price comes out differently if a layer runs twice, or out of turn.
    source.add(" \{ {recipe.source()}  price = next * 10 + ${mixin + 1} }\n")
  }

  source + "dish base \{ patty = beef  ingredients = [self.patty, {sides}]  price = $9 }"
}

fn Recipe.source(self) -> Text {
  match self {
    :top_with(food) => "ingredients = [next, {food.name}]"
    :start_with(food) => "ingredients = [{food.name}, next]"
    :leave_out(food) => "ingredients = next.without({food.name})"
    :swap(from, to) => "ingredients = next.replace({from.name}, {to.name})"
    :double(food) => "ingredients = for x in next \{ if x == {food.name} \{ [x, x] } else \{ x } }"
    :choose_patty(food) => "patty = {food.name}"
  }
}

fn Sketch.all_rules(self) -> List<Rule> { @rules.filter_map(rule => rule) }

// Tries every order of the mixins, in dictionary order, for the first that obeys the rules.
fn Sketch.model_order(self) -> List<Int>? {
  for code in 0..256 {
    order: List<Int> = [code / 64, code / 16 % 4, code / 4 % 4, code % 4]
    if Set.of(order).size == 4 and @all_rules().all(rule => rule.is_obeyed(order)) { return order }
  }

  none
}

fn Rule.is_obeyed(self, order: [Int]) -> Bool {
  owner = order.find(@owner) else panic("every mixin is in the order")
  target = order.find(@target) else panic("every mixin is in the order")
  if @relation == :before { owner < target } else { owner > target }
}

fn Sketch.inherits(self, child: Int, ancestor: Int) -> Bool {
  child == ancestor
    or @all_rules().any(
      rule => rule.relation == :extends and rule.owner == child and @inherits(rule.target, ancestor)
    )
}

fn Sketch.model_ingredients(self, mixins: [Int]) -> List<Text> {
  var patty = Food.beef
  for mixin in mixins {
    if @recipes[mixin] is :choose_patty(food) { patty = food }
  }

  var foods: List<Food> = [patty] + @sides
  for mixin in mixins {
    foods = match @recipes[mixin] {
      :top_with(food) => foods + [food]
      :start_with(food) => [food] + foods
      :leave_out(food) => foods.filter(other => other != food)
      :swap(from, to) => foods.map(other => if other == from { to } else { other })
      :double(food) =>
        foods.flat_map(other => List.filled(if other == food { 2 } else { 1 }, other))
      :choose_patty(_) => foods
    }
  }

  foods.map(food => Text(food.name))
}

// Returns the cells of each line in one section of a report.
fn cells(report: Str, heading: Str) -> List<List<Text>> {
  (_, some(rest)) = report.cut_text("\n{heading}\n") else panic("the report has no {heading}")
  rest.cut_text("\n\n").0
    .lines()
    .filter(line => line != "  (none)")
    .map(
      line => line.split_text("  ")
        .filter(cell => not cell.is_blank())
        .map(cell => Text(cell.trim()))
    )
}

fn cents(amount: Str) -> Int {
  amount.replace("$", "").replace(".", "").to_int() else panic("{amount} isn't money")
}

fn report_of(menu: Menu, taps: [Mixin]) -> Text {
  for_order(menu, order_of("base" + taps.map(tap => " m{tap}").join("")), shows_calls: true)
}

test "a report matches the model" (sketch: Sketch, taps: List<Mixin>) {
  order = sketch.model_order() else {
    expect load(sketch.source()) fails Mistake { .. }
    return
  }

  menu = load(sketch.source())
  report = report_of(menu, taps)
  expect report_of(menu, taps.reversed()) == report
  expect report_of(menu, Set.of(taps.sorted()).keys()) == report

  mixins = order.filter(mixin => taps.any(tap => sketch.inherits(tap, mixin)))
  expect report.lines()[1] == "Layers: base" + mixins.map(mixin => " > m{mixin}").join("")

  ingredients = sketch.model_ingredients(mixins)
  expect cells(report, "Assembly").map(line => line[1]) == ingredients

  ticket = cells(report, "Ticket")
  expect ticket[0] == ["BASE"] and ticket[1..].all(line => line[1].starts_with("[m"))
  expect follow_ticket(sketch.model_ingredients([]), ticket[1..].map(line => line[0]))
    == ingredients

  price = cents("9" + mixins.map(mixin => "{mixin + 1}").join("") + "00")
  bill = cells(report, "Price").map(line => cents(line[0]))
  expect bill.last() == price and bill[..bill.size - 1].sum() == price

  calls = cells(report, "Calls").map(line => line[0])
  expect Set.of(calls).size == calls.size
  expect calls.count(call => call.ends_with(".price")) == mixins.size + 1
}

const diner: [u8] = embed "../examples/diner.menu"

// Swapping words gets past the parser far more often than changing bytes does.
test "a damaged menu is served or refused, and never crashes" (target: u16, source: u16?) {
  text = diner.utf8() else panic("the example is UTF-8")
  code = text.lines().filter(line => not line.starts_with("#")).join(" ")
  var words = code.words().map(word => Text(word))
  words[Int(target) % words.size] = if source is some(at) {
    words[Int(at) % words.size]
  } else {
    ""
  }

  menu = load(words.join(" ")) catch _ { return }
  for order in menu.samples {
    _ = for_order(menu, order, shows_calls: true) catch _ { continue }
  }
}
