// Plumbing that the tests share: placing an order, and reading its lines. Nothing here works out
// what an answer should be, since each model has to do that for itself.
import ./credits { IngredientCredits, Listing, Traced }
import ./declarations { Order }
import ./history { History }
import ./menu { Menu }
import ./reader { Name }
import ./stacking
import ./ticket

// Reads an order such as "burger double meatless".
pub fn order_of(words: Str) -> Order {
  names = words.words().map(word => Name { text: word, at: none })
  Order { dish: names[0], taps: copy names[1..] }
}

// Returns the order that has every layer, of a menu with one dish.
pub fn with_every_option(menu: Menu) -> Text { menu.layers.map(layer => layer.name).join(" ") }

pub fn history_of(menu: Menu, order: Str) -> History {
  history.record(menu, stacking.select(menu, order_of(order)))
}

// A line of a report, with the names of its layers.
pub data Line { text: Text, names: List<Text> }

// Returns the lines of the Assembly or of the Instructions.
pub fn listing_of(menu: Menu, order: Str, listing: Listing) -> List<Line> {
  history = history_of(menu, order)
  match listing {
    :ingredients => with_names(menu, IngredientCredits(menu, history).assembly())
    :instructions => with_names(menu, credits.instructions(history))
  }
}

pub fn ticket_of(menu: Menu, order: Str) -> List<Line> {
  history = history_of(menu, order)
  with_names(menu, ticket.lines(history, IngredientCredits(menu, history)))
}

fn with_names(menu: Menu, lines: [Traced]) -> List<Line> {
  lines.map(line => Line { text: line.text, names: menu.names(line.layers) })
}

// Writes each line as in "tofu [burger meatless]".
pub fn written_out(lines: [Line]) -> List<Text> {
  lines.map(line => "{line.text} [{line.names.join(" ")}]")
}

pub fn times(steps: [Text], words: Str) -> Int { steps.count(other => other == words) }
