// What's printed for an order.
import unicode
import ./credits { IngredientCredits, Traced }
import ./declarations { Order }
import ./history { History }
import ./menu { Menu }
import ./mistake { Mistake }
import ./stacking { Selection, select }
import ./ticket
import ./value { show_cents, show_money, spoken }

pub fn for_order(menu: Menu, order: Order, shows_calls: Bool) -> Text {
  for_selection(menu, select(menu, order), shows_calls)
}

// Tapping the same options in another sequence doesn't change whether the order is served, or one
// byte of its report.
pub proof fn sequence_of_taps_is_ignored(menu: Menu, a: Order, b: Order, shows_calls: Bool) {
  require a.dish.text == b.dish.text
  require every tap in a.taps {
    any other in b.taps { other.text == tap.text }
  }

  require every tap in b.taps {
    any other in a.taps { other.text == tap.text }
  }

  claim if if_served(menu, a, shows_calls) returns first {
    if if_served(menu, b, shows_calls) returns second { first == second }
  }

  stacking.sequence_of_taps_is_ignored(menu, a, b)
  stacking.sequence_of_taps_is_ignored(menu, b, a)
}

// Returns none for an order that's refused.
fn if_served(menu: Menu, order: Order, shows_calls: Bool) -> Text? {
  for_order(menu, order, shows_calls) catch _ { return none }
}

pub fn title(dish: Str, options: [Text]) -> Text {
  if options.is_empty() { dish } else { "{dish} with {options.join(", ")}" }
}

pub fn refusal(order_title: Str, mistake: Mistake) -> Mistake {
  Mistake { ..mistake, message: "can't make {order_title}: {mistake.message}" }
}

fn for_selection(menu: Menu, selection: Selection, shows_calls: Bool) -> Text {
  history = history.record(menu, selection)
  dish = menu.layers[selection.dish].name
  ingredients = IngredientCredits(menu, history)
  assembly = ingredients.assembly().map(line => Traced { ..line, text: spoken(line.text) })
  ticket_rows =
    ticket.lines(history, ingredients).map(line => row([line.text, sources(menu, line.layers)]))
  calls = if shows_calls { section("Calls", call_rows(menu, history), []) } else { "" }
  "Order: {title(dish, menu.names(selection.options))}\n"
    + "Layers: {menu.names(history.stack).join(" > ")}\n"
    + section("Assembly", numbered(menu, assembly), [:right])
    + section("Instructions", numbered(menu, credits.instructions(history)), [:right])
    + section("Price", bill_rows(menu, history), [:right])
    + section("Ticket", [row([unicode.upper(spoken(dish))])] + ticket_rows, [])
    + calls
}

fn row(take cells: List<Text>) -> List<Text> { cells }

fn section(heading: Str, rows: [List<Text>], alignments: [unicode.Align]) -> Text {
  var text = "\n{heading}\n"
  if rows.is_empty() { text.add("  (none)\n") }
  for line in unicode.format_table(rows, alignments).lines() { text.add("  {line}\n") }
  text
}

fn sources(menu: Menu, layers: [Size]) -> Text { "[{menu.names(layers).join(", ")}]" }

fn numbered(menu: Menu, lines: [Traced]) -> List<List<Text>> {
  List.filled_by(lines.size, i => row(["{i + 1}", lines[i].text, sources(menu, lines[i].layers)]))
}

fn bill_rows(menu: Menu, history: History) -> List<List<Text>> {
  var rows = List<List<Text>>()
  for charge in history.bill() {
    sign = if charge.cents > 0 and not rows.is_empty() { "+" } else { "" }
    rows.push(["{sign}{show_cents(charge.cents)}", sources(menu, charge.layers)])
  }

  rows.push([show_money(history.served().price), "total"])
  rows
}

// Each call is indented beneath the one that made it.
fn call_rows(menu: Menu, history: History) -> List<List<Text>> {
  history.served().calls.map(call => {
    row([
      "{"  ".repeat(call.depth)}{menu.layers[call.layer].name}.{call.method}",
      "= {call.answer().source()}",
    ])
  })
}
