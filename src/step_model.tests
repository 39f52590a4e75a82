// Checks the step lines on generated orders whose steps often have the same words. The model is
// told what each option does, and follows every step through it. It never compares two lists, and
// calls none of the program's code.
import ./menu { load }
import ./test_support { Line, ticket_of, times }
import ./ticket_follower { follow_steps, read_step }

type Words = sear | flip | salt

// Each standard step is the answer of a method of its own, which is its slot.
type Dish = List<Words> where 1 <= it.size <= 6
type Action = drop_slot | slot_first | start_with | end_with | skip_all | do_last
data Option { action: Action, slot: u8, words: Words }
type Options = List<Option> where it.size <= 4

// A step has the slot that it came from, or else the option that put it in.
data Step { words: Text, slot: Int? = none, added_by: Text? = none }

fn Option.slot_in(self, dish: [Words]) -> Int { Int(@slot) % dish.size }
fn Option.empties_slot(self) -> Bool { @action is :drop_slot | :slot_first }

fn Option.words_in(self, dish: [Words]) -> Text {
  if @empties_slot() { dish[@slot_in(dish)].name } else { @words.name }
}

fn Option.source(self, dish: [Words]) -> Text {
  step = "\"{@words_in(dish)}\""
  match @action {
    :drop_slot => "s{@slot_in(dish)} = []"
    :slot_first => "s{@slot_in(dish)} = []  instructions = [{step}, next]"
    :start_with => "instructions = [{step}, next]"
    :end_with => "instructions = [next, {step}]"
    :skip_all => "instructions = next.without({step})"
    :do_last => "instructions = [next.without({step}), {step}]"
  }
}

fn Option.apply(self, dish: [Words], edit steps: List<Step>, name: Text) {
  words = @words_in(dish)
  if @empties_slot() { steps.retain(step => step.slot != @slot_in(dish)) }
  if @action is :skip_all | :do_last { steps.retain(step => step.words != words) }
  if @action is :slot_first | :start_with { steps.insert(0, Step { words, added_by: name }) }
  if @action is :end_with | :do_last { steps.push(Step { words, added_by: name }) }
}

fn ticket_for(dish: [Words], options: [Option]) -> List<Line> {
  var source = "dish base \{ ingredients = []  price = $1\n", order = "base"
  for slot, words in dish { source.add("s{slot} = \"{words.name}\"\n") }
  slots = List.filled_by(dish.size, slot => "self.s{slot}")
  source.add("instructions = [{slots.join(", ")}] }\n")
  for n, option in options {
    source.add("mixin m{n} \{ {option.source(dish)} }\n")
    order.add(" m{n}")
  }

  ticket_of(load(source), order)
}

fn check_lines(dish: [Words], options: [Option]) {
  standard = dish.map(words => Text(words.name))
  var steps = List.filled_by(dish.size, slot => Step { words: standard[slot], slot })
  var taken_by = Map<Int, Text>(), is_plain = true
  for n, option in options {
    before = copy steps
    option.apply(dish, edit steps, "m{n}")
    for step in before {
      if step.slot is some(slot) and not steps.has(step) { taken_by[slot] = "m{n}" }
    }

    // Nothing says which step is which, once an option has put back words that it took out.
    if option.action is :slot_first | :do_last { is_plain = false }
  }

  lines = ticket_for(dish, options)
  wanted = steps.map(step => copy step.words)
  expect follow_steps(standard, lines.map(line => copy line.text)) == wanted
  expect lines.is_empty() == (wanted == standard)

  for told in lines {
    line = read_step(standard, told.text) else panic("the cook has read it")
    expect not told.names.is_empty()

    // STEP only ever means one more, and SKIP one fewer.
    (usual, served) = (times(standard, line.words), times(wanted, line.words))
    if line.from is none { expect served > usual }
    if line.number is none { expect served < usual }

    // It names who took out its own step and who put it in. If there are like ones, that's all.
    var own = List<Text>()
    if line.from is some(slot) and taken_by.get(slot) is some(name) { own.push(name) }
    if line.number is some(number) and steps[number - 1].added_by is some(name) { own.push(name) }
    if not is_plain { continue }
    expect own.all(name => told.names.has(name))
    if usual > 1 or lines.count(other => other.text.ends_with(line.words)) > 1 {
      expect told.names == own.sorted()
    }
  }
}

test "the step lines leave nothing to guess, and each names who changed its own step" (
  dish: Dish,
  options: Options,
) {
  check_lines(dish, options)
  check_lines(dish, options.filter(option => option.action is not :slot_first | :do_last))
}

test "a step that's left out or moved is told as that one, whichever others go" (
  dish: Dish,
  dropped: [Bool; 6],
  moved: u8,
) {
  var options = List<Option>()
  for slot in 0..dish.size {
    if dropped[slot] {
      options.push(Option { action: :drop_slot, slot: u8(slot), words: :sear })
    }
  }

  mover = Option { action: :slot_first, slot: moved, words: :sear }
  if not dropped[mover.slot_in(dish)] { options.push(mover) }
  check_lines(dish, options)

  standard = dish.map(words => Text(words.name))
  for told in ticket_for(dish, options) {
    line = read_step(standard, told.text) else panic("the cook has read it")
    if times(standard, line.words) == 1 { continue }
    n = options.find_where(option => line.from == option.slot_in(dish))
    expect n is some(own) and told.names == ["m{own}"]
  }
}
