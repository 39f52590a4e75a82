// Checks who is named for each ingredient, on generated orders whose options may override `patty`.
// The model is told what each option does, and calls none of the program's code.
import ./credits { IngredientCredits }
import ./interpreter
import ./menu { Menu, load }
import ./origins
import ./test_support { Line, history_of, listing_of, ticket_of, with_every_option, written_out }
import ./ticket_follower { follow_ticket }

type Food = bun | beef | onion | tofu | ham | egg | fish | kale
type Action = choose_patty | top_with_patty | leave_out | swap | add_after | add_before | double
data Option { action: Action, target: Food, food: Food }
type Options = List<Option> where it.size <= 5

// `was` is the standard food that it started as, if it's been swapped.
data Item { food: Food, options: List<Text> = [], was: Food? = none }

fn Option.method(self) -> Text {
  (target, food) = (@target.name, @food.name)
  match @action {
    :choose_patty => "patty = {food}"
    :top_with_patty => "ingredients = [next, self.patty]"
    :leave_out => "ingredients = next.without({target})"
    :swap => "ingredients = next.replace({target}, {food})"
    :add_after => "ingredients = next.replace({target}, [{target}, {food}])"
    :add_before => "ingredients = next.replace({target}, [{food}, {target}])"
    :double => "ingredients = for x in next \{ if x == {target} \{ [x, x] } else \{ x } }"
  }
}

fn menu_of(options: [Option]) -> Menu {
  var source = "ingredient {Food.all.map(food => food.name).join(", ")}\n"
  source.add(`dish base { patty = beef  ingredients = [bun, self.patty, onion, bun]  price = $1 }`)
  for n, option in options { source.add("\nmixin m{n} \{ {option.method()} }") }
  load(source)
}

fn model(options: [Option]) -> List<Item> {
  var patty = Item { food: :beef }
  for n, option in options {
    if option.action != :choose_patty { continue }
    patty = Item { food: option.food, options: if option.food == :beef { [] } else { ["m{n}"] } }
  }

  var items: List<Item> = [Item { food: :bun }, patty, Item { food: :onion }, Item { food: :bun }]
  for n, option in options {
    items = items.flat_map(item => if item.food == option.target {
      option.apply(item, "m{n}")
    } else {
      List.filled(1, item)
    })

    if option.action == :top_with_patty { items.push(patty.by("m{n}")) }
  }

  items
}

fn Item.by(self, name: Text) -> Item { Item { food: @food, options: @options + [name] } }

fn Option.apply(self, item: Item, name: Text) -> List<Item> {
  added = Item { food: @food }.by(name)
  match @action {
    :choose_patty | :top_with_patty => [item]
    :leave_out => []
    :swap if @food == item.food => [item]
    :swap => [Item { ..item.by(name), food: @food, was: item.was else item.food }]
    :add_after => [item, added]
    :add_before => if @food == item.food { [item, added] } else { [added, item] }
    :double => [item, item.by(name)]
  }
}

// Nothing says which of two like neighbors is the new one, so they're taken together.
fn runs(items: [Item]) -> List<Item> {
  items.chunks_by(item => item.food).map(run => Item {
    food: run[0].food,
    options: Set.of(run.flat_map(item => item.options)).keys().sorted(),
  })
}

// Gives each option a food that nothing else brings.
fn with_own_foods(options: [Option]) -> List<Option> {
  List.filled_by(options.size, n => Option { ..options[n], food: Food.all[Int(Food.tofu) + n] })
}

fn check_origins(options: [Option]) {
  menu = menu_of(options)
  stack: List<Size> = List.filled_by(menu.layers.size, layer => layer)
  plate = interpreter.cook(menu, stack)
  found = origins.find(menu, [0], stack, plate)
  served = List.filled_by(found.size, at => Item {
    food: food_named(plate.ingredients[at].text),
    options: menu.names(found[at]),
  })

  expect runs(served) == runs(model(options))
}

test "each served ingredient comes from just the options that put it in" (drawn: Options) {
  check_origins(with_own_foods(drawn))
}

test "a copy isn't taken for an earlier option's copy beside it" {
  double = Option { action: :double, target: :onion, food: :egg }
  check_origins([double, double, Option { ..double, action: :add_after }])
}

test "an option that put in an ingredient is named on the line that asks for it" (drawn: Options) {
  check_lines(drawn)
  check_lines(with_own_foods(drawn))
}

fn ticket_for(options: [Option]) -> List<Line> {
  menu = menu_of(options)
  ticket_of(menu, with_every_option(menu))
}

test "it's named when the ticket takes its item for a standard one of the same kind" {
  patty = Option { action: :choose_patty, target: :onion, food: :onion }
  more = Option { ..patty, action: :add_before }
  expect written_out(ticket_for([patty, more, Option { ..patty, food: :ham }]))
    == ["ADD ham AFTER bun #1 [m2]", "SUB onion FOR beef [m0 m1]"]
  check_lines([
    Option { ..more, target: :egg },
    more,
    Option { ..patty, food: :egg },
    Option { ..more, food: :bun },
  ])
}

test "they're all named when an option replaces a row of like items with more of the same" {
  patty = Option { action: :choose_patty, target: :onion, food: :onion }
  more = Option { ..patty, action: :add_before }
  check_lines([patty, Option { ..patty, action: :double }, more, Option { ..more, food: :tofu }])
}

test "no line asks for an item that's swapped back, in a row of others like it" {
  swap = Option { action: :swap, target: :onion, food: :bun }
  more = Option { action: :add_before, target: :bun, food: :bun }
  check_lines([
    swap,
    more,
    Option { ..more, action: :choose_patty },
    Option { ..more, action: :swap, food: :onion },
  ])
}

fn check_lines(options: [Option]) {
  marked = ticket_for(options).map(line => with_marks(line.text, "@" + line.names.join("@")))
  var made = follow_ticket(["bun", "beef", "onion", "bun"], marked).map(item => {
    parts = item.split('@').map(part => Text(part))
    Item { food: food_named(parts[0]), options: copy parts[1..] }
  })

  var wanted = model(options)
  expect made.map(item => item.food) == wanted.map(item => item.food)

  // No line asks for a standard item, even if options swapped it and swapped it back.
  for at, item in made {
    if not item.options.is_empty() { continue }
    wanted[at].options = []

    // In a row of like items, the one that was swapped back may be elsewhere in the row.
    for edit other in wanted {
      if mixes_like_items(options) and other.food == item.food and other.was == item.food {
        other.options = []
      }
    }
  }

  check_named(options, made, wanted)
}

// After `replace(onion, [onion, onion])`, nothing says which onion took which one's place.
fn mixes_like_items(options: [Option]) -> Bool {
  options.any(option => option.action is :add_after | :add_before and option.food == option.target)
}

fn check_named(options: [Option], take made: List<Item>, take wanted: List<Item>) {
  if mixes_like_items(options) {
    made.sort_by(food_number)
    wanted.sort_by(food_number)
  }

  named = runs(made)
  for at, run in runs(wanted) { expect run.options.all(name => named[at].options.has(name)) }
}

fn check_assembly(options: [Option]) {
  menu = menu_of(options)
  order = with_every_option(menu)
  lines = listing_of(menu, order, :ingredients)
  made = lines.map(line => Item { food: food_named(line.text), options: line.names })
  wanted = model(options)
  if options.any(option => option.action == :double) {
    // Either copy may be credited as the new one, and a later option may part them.
    check_named(options, made.sorted_by(food_number), wanted.sorted_by(food_number))
  } else {
    check_named(options, made, wanted)
  }

  // Each line has all that the ticket credits with its item, once each and in layer order.
  for at, credit in IngredientCredits(menu, history_of(menu, order)).served {
    expect menu.names(credit.on_ticket()).all(name => lines[at].names.has(name))
    expect lines[at].names
      == menu.layers.map(layer => layer.name).filter(name => lines[at].names.has(name))
  }
}

test "an option that put in an ingredient is named on its Assembly line" (drawn: Options) {
  check_assembly(drawn)
  check_assembly(with_own_foods(drawn))
}

test "it's named there when the ticket takes its item for a standard one of the same kind" {
  patty = Option { action: :choose_patty, target: :onion, food: :onion }
  check_assembly([Option { ..patty, action: :add_after, food: :tofu }, patty])
}

test "it's named there when it swaps back what a later option overrides" {
  swap_back = Option { action: :swap, target: :tofu, food: :beef }
  check_assembly([swap_back, Option { ..swap_back, action: :choose_patty, food: :tofu }])
}

test "the Assembly names no option for an ingredient that it didn't put in" (drawn: Options) {
  options = with_own_foods(drawn).filter(option => option.action != :choose_patty)
  menu = menu_of(options)
  lines = listing_of(menu, with_every_option(menu), :ingredients)
  wanted = model(options)
  expect lines.count(line => line.names == ["base"])
    == wanted.count(item => item.options.is_empty())

  // Copies can't be told apart, so each kind of food is taken together.
  made = lines.map(line => Item {
    food: food_named(line.text),
    options: line.names.filter(name => name != "base"),
  })

  expect runs(made.sorted_by(food_number)) == runs(wanted.sorted_by(food_number))
}

fn food_number(item: Item) -> Int { Int(item.food) }

fn food_named(name: Str) -> Food {
  Food.from_name(name) else panic("the menu has no other foods")
}

// Puts a mark on each ingredient that a line asks for, which then shows on the cook's plate.
fn with_marks(line: Str, mark: Str) -> Text {
  var marked = Text(line)
  for ending in [", ", " FOR ", " AFTER ", " FIRST"] {
    marked = marked.replace(ending, "{mark}{ending}")
  }

  marked
}
