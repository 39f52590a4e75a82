import ./alignment { choose_cuts }
import ./ticket_follower { follow_ticket }

fn lines_between(standard: [Text], wanted: [Text]) -> List<Text> {
  changes = between(standard, wanted, choose_cuts(standard, wanted))
  var lines = changes.edits.map(change => change.wording(standard))
  if changes.wording_of_first() is some(line) { lines.insert(0, line) }
  lines
}

fn ticket(standard: Str, wanted: Str) -> Text {
  lines_between(standard.words().map(word => Text(word)), wanted.words().map(word => Text(word)))
    .join("; ")
}

test "each kind of change has its words" {
  expect ticket("bun beef", "bun beef") == ""
  expect ticket("bun beef red_onion", "bun beef") == "NO red onion"
  expect ticket("bun beef", "bun tofu") == "SUB tofu FOR beef"
  expect ticket("bun beef", "bun beef cheese cheese ham") == "ADD 2x cheese, ham AFTER beef"
  expect ticket("bun beef", "paper bun beef") == "ADD paper FIRST"
}

test "one line covers an ingredient that changes the same way everywhere" {
  expect ticket("beef bun beef", "tofu bun tofu") == "SUB tofu FOR EACH beef"
  expect ticket("beef bun beef", "beef ham bun beef ham") == "ADD ham AFTER EACH beef"
  expect ticket("onion bun onion", "bun") == "NO onion"
}

test "otherwise the line says which one" {
  expect ticket("beef bun beef", "beef bun") == "NO beef #2"
  expect ticket("beef bun beef", "tofu bun egg") == "SUB tofu FOR beef #1; SUB egg FOR beef #2"
}

type Item = bun | beef | each_bun | box_2x_bun

test "a cook who follows the words, in either order, makes the dish" (
  standard: [Item],
  wanted: [Item],
) {
  lines = lines_between(standard.map(item => Text(item.name)), wanted.map(item => Text(item.name)))
  known = standard.map(item => item.name.replace("_", " "))
  expected = wanted.map(item => item.name.replace("_", " "))
  expect follow_ticket(known, lines) == expected
  expect follow_ticket(known, lines.reversed()) == expected
}
