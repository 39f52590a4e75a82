// A cook who knows only the standard dish and the ticket's words. It shares no code with the
// program. Ingredients are written with spaces, as on the ticket.

pub fn follow_ticket(standard: [Text], lines: [Text]) -> List<Text> {
  var first = List<Text>(), slots = standard.map(item => List.filled(1, item))
  for line in lines {
    if line.strip_prefix("NO ") is some(target) {
      for slot in slots_named(standard, target, is_removal: true) { slots[slot] = [] }
    } else if line.strip_prefix("SUB ") is some(rest) {
      (items, some(target)) = rest.cut_text(" FOR ") else panic("SUB has a FOR")
      for slot in slots_named(standard, target) { slots[slot] = read_items(items) }
    } else {
      rest = line.strip_prefix("ADD ") else panic("the cook can't read: {line}")
      if rest.cut_text(" AFTER ") is (items, some(target)) {
        for slot in slots_named(standard, target) { slots[slot].append(read_items(items)) }
      } else {
        first.append(read_items(rest.strip_suffix(" FIRST") else panic("ADD says where")))
      }
    }
  }

  first + slots.flat_map(slot => slot)
}

fn slots_named(standard: [Text], target: Str, is_removal: Bool = false) -> List<Int> {
  (name, number) = target.trim_prefix("EACH ").cut_text(" #")
  slots = List.filled_by(standard.size, i => i).filter(i => standard[i] == name)
  if number is some(digits) {
    return [slots[(digits.to_int() else panic("a number follows #")) - 1]]
  }

  if slots.is_empty() { panic("the standard dish has no {name}") }
  if slots.size > 1 and not is_removal and not target.starts_with("EACH ") {
    panic("which {name}?")
  }

  slots
}

fn read_items(items: Str) -> List<Text> {
  items.split_text(", ").list().flat_map(item => {
    if item.cut_text("x ") is (digits, some(name)) and digits.to_int() is some(count) {
      return List.filled(count, Text(name))
    }

    List.filled(1, Text(item))
  })
}

// `from` is the place of the standard step to strike out, and `number` where to put the words in.
pub data StepLine { words: Text, from: Int?, number: Int? }

// Returns none unless the line means exactly one thing.
pub fn read_step(standard: [Text], line: Str) -> StepLine? {
  (label, rest) = line.cut_text(": ")
  words = try rest
  (from, number): (Int?, Int?) = match label.words().list() {
    ["SKIP"] => (try step_named(standard, words, none), none)
    ["SKIP", which] => (try step_named(standard, words, which), none)
    ["STEP", to] => (none, try to.to_int())
    ["MOVE", "TO", "STEP", to] => (try step_named(standard, words, none), try to.to_int())
    ["MOVE", which, "TO", "STEP", to] => (try step_named(standard, words, which), try to.to_int())
    else => return none
  }

  StepLine { words, from, number }
}

fn step_named(standard: [Text], words: Str, which: Str?) -> Int? {
  places = List.filled_by(standard.size, i => i).filter(i => standard[i] == words)
  if (places.size > 1) != (which is not none) { return none }
  nth = if which is some(mark) { try (try mark.strip_prefix("#")).to_int() } else { 1 }
  try places.get(nth - 1)
}

// Strikes out each skipped or moved step, and then puts in the others at their numbers. Returns
// none if there's anything to guess, or the lines are out of sequence.
pub fn follow_steps(standard: [Text], lines: [Text]) -> List<Text>? {
  var struck = List<Int>(), numbered = List<(Int, Text)>()
  for text in lines {
    line = try read_step(standard, text)
    if line.from is some(from) {
      if struck.has(from) { return none }
      struck.push(from)
    }

    if line.number is some(number) {
      if numbered.any(earlier => earlier.0 >= number) { return none }
      numbered.push((number, line.words))
    } else if not numbered.is_empty() or not struck.is_sorted() {
      return none
    }
  }

  places = List.filled_by(standard.size, i => i).filter(i => not struck.has(i))
  var steps = places.map(i => copy standard[i])
  for (number, words) in numbered {
    if not 1 <= number <= steps.size + 1 { return none }
    steps.insert(number - 1, words)
  }

  steps
}

test "the cook follows the steps" {
  expect follow_steps(["a", "b"], ["SKIP: a", "STEP 2: c"]) == ["b", "c"]
  expect follow_steps(["a", "b"], ["STEP 2: a"]) == ["a", "a", "b"]
  expect follow_steps(["a", "b"], ["MOVE TO STEP 2: a"]) == ["b", "a"]
  expect follow_steps(["a", "b", "a"], ["SKIP #2: a"]) == ["a", "b"]
  expect follow_steps(["a", "b", "a"], ["MOVE #2 TO STEP 1: a"]) == ["a", "a", "b"]
}

test "the cook won't guess, or skip a step that isn't there" {
  line = each("SKIP: c", "SKIP: a", "SKIP #3: a", "SKIP #1: b", "MOVE TO STEP 1: a", "STEP 5: c")
  expect follow_steps(["a", "b", "a"], [line]) is none
}

test "the cook won't take lines that are out of sequence, or strike a step twice" {
  expect follow_steps(["a", "b"], ["SKIP: b", "SKIP: a"]) is none
  expect follow_steps(["a", "b"], ["STEP 1: c", "SKIP: a"]) is none
  expect follow_steps(["a", "b"], ["STEP 2: c", "STEP 1: c"]) is none
  expect follow_steps(["a", "b"], ["SKIP: a", "MOVE TO STEP 2: a"]) is none
}
