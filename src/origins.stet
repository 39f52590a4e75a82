// Follows each served ingredient back through the methods that ran, to the options that put it in.
// credits.stet says why the stages aren't enough for that.
import ./alignment { Alignment, align_by, align_mentions }
import ./interpreter { Call, Omission, Plate, Turners }
import ./menu { Menu }
import ./value { Mention, Source, texts_of }

// The options that added one ingredient, or swapped it in.
pub type Origin = List<Size>

// Returns the origin of each served ingredient. An option is any layer that `standard` lacks.
pub fn find(menu: Menu, standard: [Size], stack: [Size], served: Plate) -> List<Origin> {
  options = stack.filter(layer => not standard.has(layer))
  if options.is_empty() { return List.filled(served.ingredients.size, List<Size>()) }
  calls = ingredient_calls(served)
  turners = interpreter.turners(menu, stack, options, calls)
  var origins = List.filled(calls.size, List<Origin>()), last_returned = Map<Text, Size>()
  for position in in_order_of_return(calls) {
    call = calls[position]
    answer = call.answer().ingredients()
    var found = answer.map(item => match item.taken_from {
      some(source) => copy origins[source.call][source.nth]
      none => List<Size>()
    })

    is_option = options.has(call.layer)
    is_kept = if last_returned.put(call.method, position) is some(next) {
      inherit(edit found, answer, next, calls[next].answer().ingredients(), origins[next])
    } else if is_option {
      listed_again(menu, stack, options, call, turners[position])
    } else {
      List.filled(answer.size, false)
    }

    for nth in 0..answer.size {
      if is_kept[nth] { continue }
      for turner in turners[position].of(nth) { found[nth].push_unique(turner) }
      if is_option { found[nth].push_unique(call.layer) }
    }

    origins[position] = found
  }

  origins[0]
}

// Gives each item the origin of the one whose place it took, and returns whether it's that one.
// The call `next` answered `before`, whose origins are `earlier`.
fn inherit(
  edit found: List<Origin>,
  answer: [Mention],
  next: Size,
  before: [Mention],
  earlier: [Origin],
) -> List<Bool> {
  alignment = align_with_next(before, answer, next)
  var is_kept = List.filled(answer.size, false), start = alignment.first.size
  for nth, piece in alignment.became {
    if piece.is_empty() { continue }
    is_kept[start] = piece[0] == before[nth].text
    if found[start] != earlier[nth] { found[start] = merged(found[start], earlier[nth]) }
    start += piece.size
  }

  is_kept
}

// An option that doesn't call `next` is compared with what the dish itself would have answered, so
// that it isn't credited with what it only lists again. Returns whether each item is one of those.
fn listed_again(
  menu: Menu,
  stack: [Size],
  options: [Size],
  call: Call,
  turners: Turners,
) -> List<Bool> {
  answer = call.answer().ingredients()
  hidden = hidden_by(menu, stack, options, call)
  var is_kept = align_mentions(hidden, answer).kept(texts_of(hidden)).map(at => at is not none)
  if turners.is_empty() { return is_kept }

  // A helper that turned this option's `if` may have turned one of the dish's too.
  without_others = stack.filter(layer => layer == call.layer or not options.has(layer))
  usual = texts_of(hidden_by(menu, without_others, options, call))
  for nth, item in answer {
    if not turners.of(nth).is_empty() and not usual.has(item.text) { is_kept[nth] = false }
  }

  is_kept
}

// Returns what the standard layers beneath a call would have answered in its place.
fn hidden_by(menu: Menu, stack: [Size], options: [Size], call: Call) -> List<Mention> {
  height = stack.find(call.layer) else panic("only the stack's layers are called")
  omitted = Omission { layers: copy options, methods: [call.method] }
  answer = interpreter.answer_beneath(menu, stack, omitted, height, call.method) else return []
  answer.ingredients()
}

// Copies of an item were called for in one place, so that can't tell them apart. Here each item of
// `next`'s answer is matched with the first that was taken from it.
fn align_with_next(before: [Mention], answer: [Mention], next: Size) -> Alignment {
  positions: List<Size?> = List.filled_by(before.size, nth => nth)
  var taken_from: List<Size?> = List.filled(answer.size, none)
  var is_taken = List.filled(before.size, false)
  for nth, item in answer {
    if item.taken_from is some(source) and source.call == next and not is_taken[source.nth] {
      is_taken[source.nth] = true
      taken_from[nth] = source.nth
    }
  }

  align_by(texts_of(before), texts_of(answer), positions, taken_from)
}

fn merged(a: [Size], b: [Size]) -> Origin { Set.of(a + b).keys() }

// The kiosk asks for the ingredients first, so these are its first call and those that it led to.
fn ingredient_calls(plate: Plate) -> [Call] {
  end = plate.calls.find_where(call => call.depth == 0 and call.method != "ingredients")
  plate.calls[..end else plate.calls.size]
}

fn in_order_of_return(calls: [Call]) -> List<Size> {
  var returned = List<Size>(), running = List<Size>()
  for position, call in calls {
    returned.append(running.split_off(call.depth).reversed())
    running.push(position)
  }

  returned + running.reversed()
}

// Returns where each served ingredient was first in an answer. That's the same for its copies.
pub fn originals_of(served: Plate) -> List<Source> {
  calls = ingredient_calls(served)
  var originals = List.filled(calls.size, List<Source>())
  for call in in_order_of_return(calls) {
    answer = calls[call].answer().ingredients()
    originals[call] = List.filled_by(answer.size, nth => match answer[nth].taken_from {
      some(source) => originals[source.call][source.nth]
      none => Source { call, nth }
    })
  }

  originals[0]
}
