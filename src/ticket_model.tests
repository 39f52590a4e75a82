// Compares a ticket's ingredient lines with a model, on generated orders. The model is told what
// each option does, and does it to a pile for each standard item. It never compares two lists, and
// calls none of the program's code.
import ./menu { load }
import ./test_support { ticket_of, written_out }

type Food = bun | beef | onion | tofu | ham | egg
type Dish = List<Food> where it.size <= 6
type Action = leave_out | swap | add_after | add_before | double | start_with | top_with

// `target` picks one of the items that are there when the option is put on.
data Step { action: Action, target: u8, food: Food }
type Steps = List<Step> where it.size <= 6

data Option { number: Int, action: Action, target: Text, food: Text }

fn Option.source(self) -> Text {
  body = match @action {
    :leave_out => "next.without({@target})"
    :swap => "next.replace({@target}, {@food})"
    :add_after => "next.add_after({@target}, {@food})"
    :add_before => "next.add_before({@target}, {@food})"
    :double => "for x in next \{ if x == {@target} \{ [x, x] } else \{ x } }"
    :start_with => "[{@food}, next]"
    :top_with => "[next, {@food}]"
  }

  "mixin m{@number} \{ ingredients = {body} }\n"
}

// Pile 0 is what goes first, and pile n has the nth standard item. An item that's left out stays
// in its pile, with no food.
data Item { pile: Int, food: Text?, options: List<Int> = [], is_standard: Bool = false }

fn Option.apply(self, items: [Item]) -> List<Item> {
  added = Item { pile: 0, food: @food, options: [@number] }
  var result = List<Item>()
  if @action == :start_with { result.push(added) }
  for item in items {
    is_target = item.food == @target
    options = item.options + [@number]
    match @action {
      :leave_out if is_target => if item.is_standard {
        result.push(Item { ..item, food: none, options })
      }
      :swap if is_target and @food != @target => result.push(Item { ..item, food: @food, options })
      :add_after if is_target => result.append([item, Item { ..added, pile: item.pile }])
      :add_before if is_target and @food == @target =>
        result.append([item, Item { ..added, pile: item.pile }])
      :add_before if is_target => result.append([Item { ..added, pile: top_pile(result) }, item])
      :double if is_target =>
        result.append([item, Item { ..added, pile: item.pile, food: @target }])
      else => result.push(item)
    }
  }

  if @action == :top_with { result.push(Item { ..added, pile: top_pile(result) }) }
  result
}

fn top_pile(items: [Item]) -> Int { items.last_where(item => item.food is not none)?.pile else 0 }

fn foods_of(items: [Item]) -> List<Text> { items.filter_map(item => item.food) }

// Nothing says which of two like neighbors a copy was made from.
fn Option.is_unclear(self, items: [Item]) -> Bool {
  present = items.filter(item => item.food is not none)
  @action == :double and any i in 1..present.size {
    present[i - 1].pile != present[i].pile
      and present[i - 1].food == @target
      and present[i].food == @target
  }
}

fn model_lines(standard: [Text], items: [Item]) -> List<Text> {
  if foods_of(items) == standard { return [] }
  piles = List.filled_by(standard.size + 1, pile => items.filter(item => item.pile == pile))
  var lines = List<Text>()
  if not piles[0].is_empty() {
    lines.push("ADD {listed(foods_of(piles[0]))} FIRST {credits(piles[0])}")
  }

  for i, food in standard {
    became = foods_of(piles[i + 1])
    if became == [food] { continue }
    kin = List.filled_by(standard.size, j => j).filter(j => standard[j] == food)
    is_shared = kin.all(j => foods_of(piles[j + 1]) == became)
    target = if not is_shared {
      "{food} #{kin.count(j => j <= i)}"
    } else if kin.size > 1 and not became.is_empty() {
      "EACH {food}"
    } else {
      food
    }

    words = if became.is_empty() {
      "NO {target}"
    } else if became[0] == food {
      "ADD {listed(became[1..])} AFTER {target}"
    } else {
      "SUB {listed(became)} FOR {target}"
    }

    told = if is_shared { kin.flat_map(j => piles[j + 1]) } else { piles[i + 1] }
    lines.push_unique("{words} {credits(told)}")
  }

  lines
}

fn listed(foods: [Text]) -> Text {
  var runs = List<Text>()
  for run in foods.chunks_by(food => food[..]) {
    runs.push(if run.size > 1 { "{run.size}x {run[0]}" } else { run[0] })
  }

  runs.join(", ")
}

fn credits(items: [Item]) -> Text {
  options = Set.of(items.flat_map(item => item.options)).keys().sorted()
  "[{options.map(number => "m{number}").join(" ")}]"
}

test "a line tells what became of its own item, and names the options that did it" (
  dish: Dish,
  steps: Steps,
) {
  standard = dish.map(food => Text(food.name))
  var items =
    List.filled_by(standard.size, i => Item { pile: i + 1, food: standard[i], is_standard: true })
  var source = "ingredient bun, beef, onion, tofu, ham, egg\n", order = "base"
  source.add("dish base \{ ingredients = [{standard.join(", ")}]  price = $1 }\n")
  for number, step in steps {
    foods = foods_of(items)
    if foods.is_empty() { break }
    target = foods[Int(step.target) % foods.size]
    option = Option { number, action: step.action, target, food: step.food.name }
    if option.is_unclear(items) { continue }
    items = option.apply(items)
    source.add(option.source())
    order.add(" m{number}")

    expect written_out(ticket_of(load(source), order)) == model_lines(standard, items)
  }
}
