// The kitchen ticket, which says only how an order differs from the standard dish.
import ./changes { Changes }
import ./credits { IngredientCredits, Traced, in_layer_order }
import ./history { History, record }
import ./interpreter { Plate, cook }
import ./menu { Menu }
import ./stacking { Selection, stack }
import ./step_history { StepHistory, repeats }
import ./steps
import ./value { texts_of }

pub fn lines(history: History, credits: IngredientCredits) -> List<Traced> {
  ingredient_lines(history, credits) + step_lines(history)
}

// An order's ticket leads from what the standard stack cooks to what the order's whole stack does.
pub proof fn ticket_makes_the_order(menu: Menu, selection: Selection, credits: IngredientCredits) {
  claim if record(menu, selection) returns history
      and ingredient_lines(history, credits) returns written {
    leads(
      written,
      from: cook(menu, stack(menu, selection.dish, [])),
      to: cook(menu, stack(menu, selection.dish, selection.options)),
    )
  }
}

// These lines are the words for changes that turn one plate's ingredients into the other's.
spec fn leads(written: [Traced], from: Plate, to: Plate) -> Bool {
  standard = from.ingredients.map(item => item.text)
  any needed: Changes {
    changes.applied(needed, standard) == to.ingredients.map(item => item.text)
      and changes.agree(needed, standard)
      and spells(written, needed, standard)
  }
}

// There's a line for each change, and no other.
spec fn spells(written: [Traced], needed: Changes, standard: [Text]) -> Bool {
  start = if needed.first.is_empty() { 0 } else { 1 }
  written.size == start + needed.edits.size
    and (start == 0 or needed.wording_of_first() == written[0].text)
    and every i, change in needed.edits { written[start + i].text == change.wording(standard) }
}

fn ingredient_lines(history: History, credits: IngredientCredits) -> List<Traced> {
  claim leads(result, from: history.standard(), to: history.served())
  claim if texts_of(history.served().ingredients) == texts_of(history.standard().ingredients) {
    result.is_empty()
  }

  standard = texts_of(history.standard().ingredients)
  cuts = credits.shares.map(share => share.start)
  needed = changes.between(standard, texts_of(history.served().ingredients), cuts)
  var lines = needed.edits.map(change => Traced {
    text: change.wording(standard),
    layers: credits.for_line(change.targets(standard)),
  })

  if needed.wording_of_first() is some(text) {
    lines.insert(0, Traced { text, layers: credits.for_first_line() })
  }

  lines
}

// An order's step lines lead from the standard stack's steps to those of the order's whole stack.
pub proof fn ticket_gives_the_instructions(menu: Menu, selection: Selection) {
  claim if record(menu, selection) returns history and step_lines(history) returns written {
    directs(
      written,
      from: cook(menu, stack(menu, selection.dish, [])),
      to: cook(menu, stack(menu, selection.dish, selection.options)),
    )
  }
}

// These lines are the words for changes that turn one plate's steps into the other's.
spec fn directs(written: [Traced], from: Plate, to: Plate) -> Bool {
  standard = from.instructions.map(step => step.text)
  any needed: steps.Changes {
    steps.leads(needed, standard, to.instructions.map(step => step.text))
      and spells_steps(written, needed, standard)
  }
}

// There's a line for each step to skip, then one for each to put in, and no other.
spec fn spells_steps(written: [Traced], needed: steps.Changes, standard: [Text]) -> Bool {
  skipped = needed.skipped()
  written.size == skipped.size + needed.placed.size
    and (every i, at in skipped { written[i].text == steps.wording_of_skip(standard, at) })
    and every i, step in needed.placed { written[skipped.size + i].text == step.wording(standard) }
}

fn step_lines(history: History) -> List<Traced> {
  claim directs(result, from: history.standard(), to: history.served())

  standard = texts_of(history.standard().instructions)
  followed = step_history.follow(history)
  (sources, stays) = followed.sources(standard)
  needed = steps.between(standard, texts_of(history.served().instructions), sources, stays)
  blame = Blame(followed, standard, needed)
  skips = needed.skipped().map(at => Traced {
    text: steps.wording_of_skip(standard, at),
    layers: blame.for_line(standard[at], blame.by_position[at]),
  })

  skips + needed.placed.map(step => {
    taken_by = step.moved_from.map(at => copy blame.by_position[at]) else []
    Traced {
      text: step.wording(standard),
      layers: blame.for_line(step.words, taken_by + followed.served[step.position].options),
    }
  })
}

// The options that the step lines may name.
type Blame {
  by_position: List<List<Size>>,  // who changed each standard step
  by_words: Map<Text, List<Size>>,  // who changed any step with these words, if one line tells all
  untold: List<Size>,  // who changed the standard steps that the ticket leaves in their places
}

fn Blame.new(followed: StepHistory, standard: [Text], needed: steps.Changes) -> Blame {
  told =
    needed.skipped().map(at => Text(standard[at])) + needed.placed.map(step => Text(step.words))
  shared_words = repeats(standard).union(repeats(told))
  var by_position = List.filled(standard.size, List<Size>()), by_words = Map<Text, List<Size>>()
  var untold = List<Size>()
  for step in followed.served + followed.left_out {
    if not shared_words.has(step.words) {
      by_words.get_or_insert(step.words, []).extend(step.options)
    }

    at = step.standard else continue
    by_position[at] = step.options
    if needed.fates[at] == :kept { untold.extend(step.options) }
  }

  Blame { by_position, by_words, untold: in_layer_order(untold) }
}

// `own` are the options that changed the line's own step.
fn Blame.for_line(self, words: Str, own: [Size]) -> List<Size> {
  // Moving a and b past c can be told as moving c, which no layer touched.
  var layers = if own.is_empty() { copy @untold } else { copy own }
  if @by_words.get(words) is some(options) { layers.extend(options) }
  in_layer_order(layers)
}
