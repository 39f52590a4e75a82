import ./menu { load }

const diner: [u8] = embed "../examples/diner.menu"

// Swapping words gets past the parser far more often than changing bytes does.
test "a damaged menu is served or refused, and never crashes" (target: u16, source: u16?) {
  text = diner.utf8() else panic("the example is UTF-8")
  code = text.lines().filter(line => not line.starts_with("#")).join(" ")
  var words = code.words().map(word => Text(word))
  words[Int(target) % words.size] = if source is some(at) {
    words[Int(at) % words.size]
  } else {
    ""
  }

  menu = load(words.join(" ")) catch _ { return }
  for order in menu.samples {
    _ = for_order(menu, order, shows_calls: true) catch _ { continue }
  }
}
