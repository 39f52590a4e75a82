// The kitchen ticket, which says only how an order differs from the standard dish.
import ./changes { IngredientChanges }
import ./credits { IngredientCredits, StepCredits, Traced }
import ./history { History, record }
import ./interpreter { Plate, cook }
import ./menu { Menu }
import ./stacking { Selection, stack }
import ./step_history
import ./steps { StepChanges }
import ./value { texts_of }

pub fn lines(history: History, credits: IngredientCredits) -> List<Traced> {
  ingredient_lines(history, credits) + step_lines(history)
}

// An order's ticket leads from what the standard stack cooks to what the order's whole stack does.
pub proof fn ticket_makes_the_order(menu: Menu, selection: Selection, credits: IngredientCredits) {
  claim if record(menu, selection) returns history
      and ingredient_lines(history, credits) returns written {
    leads(
      written,
      from: cook(menu, stack(menu, selection.dish, [])),
      to: cook(menu, stack(menu, selection.dish, selection.options)),
    )
  }
}

// These lines are the words for changes that turn one plate's ingredients into the other's.
spec fn leads(written: [Traced], from: Plate, to: Plate) -> Bool {
  standard = from.ingredients.map(item => item.text)
  any needed: IngredientChanges {
    changes.applied(needed, standard) == to.ingredients.map(item => item.text)
      and changes.agree(needed, standard)
      and spells(written, needed, standard)
  }
}

// There's a line for each change, and no other.
spec fn spells(written: [Traced], needed: IngredientChanges, standard: [Text]) -> Bool {
  start = if needed.first.is_empty() { 0 } else { 1 }
  written.size == start + needed.edits.size
    and (start == 0 or needed.wording_of_first() == written[0].text)
    and every i, change in needed.edits { written[start + i].text == change.wording(standard) }
}

fn ingredient_lines(history: History, credits: IngredientCredits) -> List<Traced> {
  claim leads(result, from: history.standard(), to: history.served())
  claim if texts_of(history.served().ingredients) == texts_of(history.standard().ingredients) {
    result.is_empty()
  }

  standard = texts_of(history.standard().ingredients)
  cuts = credits.shares.map(share => share.start)
  needed = changes.between(standard, texts_of(history.served().ingredients), cuts)
  var lines = needed.edits.map(change => Traced {
    text: change.wording(standard),
    layers: credits.for_line(change.targets(standard)),
  })

  if needed.wording_of_first() is some(text) {
    lines.insert(0, Traced { text, layers: credits.for_first_line() })
  }

  lines
}

// An order's step lines lead from the standard stack's steps to those of the order's whole stack.
pub proof fn ticket_gives_the_instructions(menu: Menu, selection: Selection) {
  claim if record(menu, selection) returns history and step_lines(history) returns written {
    directs(
      written,
      from: cook(menu, stack(menu, selection.dish, [])),
      to: cook(menu, stack(menu, selection.dish, selection.options)),
    )
  }
}

// These lines are the words for changes that turn one plate's steps into the other's.
spec fn directs(written: [Traced], from: Plate, to: Plate) -> Bool {
  standard = from.instructions.map(step => step.text)
  any needed: StepChanges {
    steps.leads(needed, standard, to.instructions.map(step => step.text))
      and spells_steps(written, needed, standard)
  }
}

// There's a line for each step to skip, then one for each to put in, and no other.
spec fn spells_steps(written: [Traced], needed: StepChanges, standard: [Text]) -> Bool {
  skipped = needed.skipped()
  written.size == skipped.size + needed.placed.size
    and (every i, at in skipped { written[i].text == steps.wording_of_skip(standard, at) })
    and every i, step in needed.placed { written[skipped.size + i].text == step.wording(standard) }
}

fn step_lines(history: History) -> List<Traced> {
  claim directs(result, from: history.standard(), to: history.served())

  standard = texts_of(history.standard().instructions)
  followed = step_history.follow(history)
  (sources, stays) = followed.sources(standard)
  needed = steps.between(standard, texts_of(history.served().instructions), sources, stays)
  credits = StepCredits(followed, standard, needed)
  skips = needed.skipped()
    .map(at => Traced { text: steps.wording_of_skip(standard, at), layers: credits.for_skip(at) })

  skips + needed.placed.map(step => Traced {
    text: step.wording(standard),
    layers: credits.for_placed(step),
  })
}
