// Helpers for the tests that place orders.
import ./declarations { Order }
import ./history { History }
import ./menu { Menu }
import ./reader { Name }
import ./stacking

// Reads an order such as "burger double meatless".
pub fn order_of(words: Str) -> Order {
  names = words.words().map(word => Name { text: word, at: none })
  Order { dish: names[0], taps: copy names[1..] }
}

pub fn history_of(menu: Menu, words: Str) -> History {
  history.record(menu, stacking.select(menu, order_of(words)))
}
