fn words(text: Str) -> List<Text> { text.words().map(word => Text(word)) }

// Writes the first items, and then what each old item became, with bars between.
fn aligned(before: Str, after: Str) -> Text {
  alignment = align(words(before), words(after))
  alignment.first.join(" ") + alignment.became.map(piece => "|" + piece.join(" ")).join("")
}

test "an added item goes with the one before it" {
  expect aligned("a b", "x a y b z") == "x|a y|b z"
  expect aligned("", "x y") == "x y"
}

test "replaced items are paired up if they can be" {
  expect aligned("a b c d", "a x y d") == "|a|x|y|d"
  expect aligned("a b c d", "a x y z d") == "|a|x y z||d"
  expect aligned("a b", "") == "||"
}

type Item = a | b | c

test "any two lists align, and a list with itself has no changes" (before: [Item], after: [Item]) {
  old_names = before.map(item => Text(item.name))
  _ = align(old_names, after.map(item => Text(item.name)))
  alignment = align(old_names, old_names)
  expect alignment.first.is_empty()
  for i, name in old_names { expect alignment.became[i] == [name] }
}
