// A cook who knows only the standard dish and the ticket's words. It shares no code with the
// program. Ingredients are written with spaces, as on the ticket.

pub fn follow_ticket(standard: [Text], lines: [Text]) -> List<Text> {
  var first = List<Text>(), slots = standard.map(item => List.filled(1, item))
  for line in lines {
    if line.strip_prefix("NO ") is some(target) {
      for slot in slots_named(standard, target, is_removal: true) { slots[slot] = [] }
    } else if line.strip_prefix("SUB ") is some(rest) {
      (items, some(target)) = rest.cut_text(" FOR ") else panic("SUB has a FOR")
      for slot in slots_named(standard, target) { slots[slot] = read_items(items) }
    } else {
      rest = line.strip_prefix("ADD ") else panic("the cook can't read: {line}")
      if rest.cut_text(" AFTER ") is (items, some(target)) {
        for slot in slots_named(standard, target) { slots[slot].append(read_items(items)) }
      } else {
        first.append(read_items(rest.strip_suffix(" FIRST") else panic("ADD says where")))
      }
    }
  }

  first + slots.flat_map(slot => slot)
}

fn slots_named(standard: [Text], target: Str, is_removal: Bool = false) -> List<Int> {
  (name, number) = target.trim_prefix("EACH ").cut_text(" #")
  slots = List.filled_by(standard.size, i => i).filter(i => standard[i] == name)
  if number is some(digits) {
    return [slots[(digits.to_int() else panic("a number follows #")) - 1]]
  }

  if slots.is_empty() { panic("the standard dish has no {name}") }
  if slots.size > 1 and not is_removal and not target.starts_with("EACH ") {
    panic("which {name}?")
  }

  slots
}

fn read_items(items: Str) -> List<Text> {
  items.split_text(", ").list().flat_map(item => {
    if item.cut_text("x ") is (digits, some(name)) and digits.to_int() is some(count) {
      return List.filled(count, Text(name))
    }

    List.filled(1, Text(item))
  })
}

// Returns every list of steps that these SKIP and STEP lines could mean. There are several if a
// skipped step is in the standard dish twice, or a standard step may have been moved or repeated.
pub fn follow_steps(standard: [Text], lines: [Text]) -> List<List<Text>> {
  var readings: List<List<Text>> = [copy standard], numbered = List<(Int, Text)>()
  for line in lines {
    (label, some(step)) = line.cut_text(": ") else panic("the cook can't read: {line}")
    if label == "SKIP" {
      readings = without_one(readings, step)
    } else {
      number = label.trim_prefix("STEP ").to_int() else panic("the cook can't read: {line}")
      numbered.push((number, step))
      readings = Set.of(readings + without_one(readings, step)).keys()
    }
  }

  for (number, step) in numbered {
    readings.retain(steps => number <= steps.size + 1)
    for edit steps in readings { steps.insert(number - 1, step) }
  }

  readings
}

fn without_one(readings: [List<Text>], unwanted: Str) -> List<List<Text>> {
  var shorter = Set<List<Text>>()
  for steps in readings {
    for at, step in steps {
      if step == unwanted { shorter.add(steps[..at] + steps[at + 1..]) }
    }
  }

  shorter.keys()
}

test "the cook follows the steps, and can't skip one that isn't there" {
  expect follow_steps(["a", "b"], ["SKIP: a", "STEP 2: c"]) == [["b", "c"]]
  expect follow_steps(["a", "b"], ["STEP 2: a"]) == [["a", "a", "b"], ["b", "a"]]
  expect follow_steps(["a", "b"], ["SKIP: c"]).is_empty()
}
