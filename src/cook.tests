// A cook who knows only the standard dish and the ticket's words. It shares no code with the
// program. Ingredients are written with spaces, as on the ticket.

pub fn follow_ticket(standard: [Text], lines: [Text]) -> List<Text> {
  var first = List<Text>(), slots = standard.map(item => List.filled(1, item))
  for line in lines {
    if line.strip_prefix("NO ") is some(target) {
      for slot in slots_named(standard, target, is_removal: true) { slots[slot] = [] }
    } else if line.strip_prefix("SUB ") is some(rest) {
      (items, some(target)) = rest.cut_text(" FOR ") else panic("SUB has a FOR")
      for slot in slots_named(standard, target) { slots[slot] = read_items(items) }
    } else {
      rest = line.strip_prefix("ADD ") else panic("the cook can't read: {line}")
      if rest.cut_text(" AFTER ") is (items, some(target)) {
        for slot in slots_named(standard, target) { slots[slot].append(read_items(items)) }
      } else {
        first.append(read_items(rest.strip_suffix(" FIRST") else panic("ADD says where")))
      }
    }
  }

  first + slots.flat_map(slot => slot)
}

fn slots_named(standard: [Text], target: Str, is_removal: Bool = false) -> List<Int> {
  (name, number) = target.trim_prefix("EACH ").cut_text(" #")
  slots = List.filled_by(standard.size, i => i).filter(i => standard[i] == name)
  if number is some(digits) {
    return [slots[(digits.to_int() else panic("a number follows #")) - 1]]
  }

  if slots.is_empty() { panic("the standard dish has no {name}") }
  if slots.size > 1 and not is_removal and not target.starts_with("EACH ") {
    panic("which {name}?")
  }

  slots
}

fn read_items(items: Str) -> List<Text> {
  items.split_text(", ").list().flat_map(item => {
    if item.cut_text("x ") is (digits, some(name)) and digits.to_int() is some(count) {
      return List.filled(count, Text(name))
    }

    List.filled(1, Text(item))
  })
}
