// Checks whom the Assembly and the Instructions credit, on generated orders whose options each do
// several things. The model is told what an option does, and follows every line through it. It
// never compares two lists, and calls none of the program's code.
import ./credits { Listing }
import ./menu { load }
import ./test_support { Line, listing_of }

type Food = bun | beef | onion | tofu | ham
type Dish = List<Food> where it.size <= 6
type Action = leave_out | swap | add_after | add_before | double | start_with | top_with

// `target` picks one of the items that are there by then.
data Move { action: Action, target: u8, food: Food }
type Option = List<Move> where it.size <= 3
type Options = List<Option> where it.size <= 3

// `earlier` is the item's line before this option, or none if the option put it in.
data Item { food: Text, earlier: Size? = none, is_doubled: Bool = false }

// A step is its food's name, which is either written out or computed.
fn written(listing: Listing, food: Str) -> Text {
  match listing {
    :ingredients => food
    :instructions => if food == "ham" { `"" + ham` } else { "\"{food}\"" }
  }
}

fn Action.source(self, list: Str, target: Str, food: Str) -> Text {
  match self {
    :leave_out => "{list}.without({target})"
    :swap => "{list}.replace({target}, {food})"
    :add_after => "{list}.add_after({target}, {food})"
    :add_before => "{list}.add_before({target}, {food})"
    :double => "(for x in {list} \{ if x == {target} \{ [x, x] } else \{ x } })"
    :start_with => "[{food}, {list}]"
    :top_with => "[{list}, {food}]"
  }
}

fn Action.apply(self, items: [Item], target: Str, food: Str) -> List<Item> {
  added = Item { food }
  var result = List<Item>()
  if self == :start_with { result.push(added) }
  for item in items {
    match self {
      _ if item.food != target => result.push(item)
      :leave_out => {}
      :swap => result.push(added)
      :add_after => result.append([item, added])
      :add_before => result.append(if food == target { [item, added] } else { [added, item] })
      :double => result.append(List.filled(2, Item { ..item, is_doubled: true }))
      :start_with | :top_with => result.push(item)
    }
  }

  if self == :top_with { result.push(added) }
  result
}

fn check_credits(listing: Listing, before: [Line], after: [Line], items: [Item], option: Text) {
  expect after.map(line => line.text) == items.map(item => item.food)

  gone = List
    .filled_by(before.size, at => at)
    .filter(at => not items.any(item => item.earlier == at))
    .map(at => before[at])
  for at, item in items {
    names = after[at].names
    if item.earlier is some(earlier) {
      // Nothing says which of two copies is the new one.
      if not item.is_doubled { expect names == before[earlier].names }
    } else {
      // The Assembly adds whom the ticket credits, which may take this for another item like it.
      kin = gone + before.filter(line => line.text == item.food)
      is_shared = listing == :ingredients
        and (names.has(option) or gone.any(line => line.text == item.food))
        and names.all(name => name == option or kin.any(line => line.names.has(name)))

      // It's new, or it's swapped for a line that's gone, or it counts as one that's put back.
      expect names == [option]
        or gone.any(line => names == line.names + [option])
        or gone.any(line => names == line.names and line.text == item.food)
        or is_shared
    }
  }
}

fn check_trace(listing: Listing, dish: [Food], options: [Option]) {
  standard = dish.map(food => written(listing, food.name)).join(", ")
  var source = "ingredient bun, beef, onion, tofu, ham\n", order = "base"
  source.add("dish plate \{ ingredients = []  price = $1 }\n")
  source.add("dish base extends plate \{ {listing.name} = [{standard}] }\n")
  var lines = dish.map(food => Line { text: food.name, names: ["base"] })
  for number, moves in options {
    var items = List.filled_by(lines.size, at => Item { food: lines[at].text, earlier: at })
    var body = "next"
    for move in moves {
      if items.is_empty() { break }
      target = items[Int(move.target) % items.size].food
      body = move.action.source(body, written(listing, target), written(listing, move.food.name))
      items = move.action.apply(items, target, move.food.name)
    }

    source.add("mixin m{number} \{ {listing.name} = {body} }\n")
    order.add(" m{number}")
    traced = listing_of(load(source), order, listing)
    check_credits(listing, lines, traced, items, option: "m{number}")
    lines = traced
  }
}

test "the Assembly credits an option with just the ingredients that it put in" (
  dish: Dish,
  options: Options,
) {
  check_trace(:ingredients, dish, options)
}

test "the Instructions credit an option with just the steps that it put in" (
  dish: Dish,
  options: Options,
) {
  check_trace(:instructions, dish, options)
}

test "so do both when an option adds over a thousand copies" {
  more = Move { action: :add_after, target: 0, food: :bun }
  option: Option = [more, Move { ..more, action: :double }, Move { ..more, action: :double }]
  check_trace(each(Listing.all), [:bun, :bun, :bun], [option, option, option])
}
