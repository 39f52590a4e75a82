// The kitchen ticket, which says only how an order differs from the standard dish.
import diff
import ./alignment { align }
import ./changes { Changes }
import ./interpreter { Plate, cook }
import ./menu { Menu }
import ./stacking { Selection, stack }
import ./history { History, Traced, record }
import ./value { names_of, texts_of }

pub fn lines(history: History) -> List<Traced> { ingredient_lines(history) + step_lines(history) }

// An order's ticket leads from what the standard stack cooks to what the order's whole stack does.
pub proof fn ticket_makes_the_order(menu: Menu, selection: Selection) {
  claim if record(menu, selection) returns history and ingredient_lines(history) returns written {
    leads(
      written,
      from: cook(menu, stack(menu, selection.dish, [])),
      to: cook(menu, stack(menu, selection.dish, selection.options)),
    )
  }
}

// These lines are the words for changes that turn one plate's ingredients into the other's.
spec fn leads(written: [Traced], from: Plate, to: Plate) -> Bool {
  standard = from.ingredients.map(item => item.name)
  any needed: Changes {
    changes.applied(needed, standard) == to.ingredients.map(item => item.name)
      and changes.agree(needed, standard)
      and spells(written, needed, standard)
  }
}

// There's a line for each change, and no other.
spec fn spells(written: [Traced], needed: Changes, standard: [Text]) -> Bool {
  start = if needed.first.is_empty() { 0 } else { 1 }
  written.size == start + needed.edits.size
    and (start == 0 or needed.wording_of_first() == written[0].text)
    and every i, change in needed.edits { written[start + i].text == change.wording(standard) }
}

fn ingredient_lines(history: History) -> List<Traced> {
  claim leads(result, from: history.standard(), to: history.served())
  claim if names_of(history.served().ingredients) == names_of(history.standard().ingredients) {
    result.is_empty()
  }

  standard = names_of(history.standard().ingredients)
  (first, fates) = history.fates()
  var cuts = List<Size>(), cut = first.size
  for fate in fates {
    cuts.push(cut)
    cut += fate.items.size
  }

  needed = changes.between(standard, names_of(history.served().ingredients), cuts)
  var lines = needed.edits.map(change => Traced {
    text: change.wording(standard),
    layers: in_layer_order(change.targets(standard).flat_map(at => fates[at].layers())),
  })

  if needed.wording_of_first() is some(text) {
    lines.insert(0, Traced { text, layers: in_layer_order(first.flat_map(item => item.layers)) })
  }

  lines
}

fn in_layer_order(layers: [Size]) -> List<Size> { Set.of(layers).keys().sorted() }

// A step that's new or has moved is given with its number, and one that's gone is to be skipped.
fn step_lines(history: History) -> List<Traced> {
  standard = texts_of(history.standard().instructions)
  served = texts_of(history.served().instructions)
  var skipped = List<Text>(), inserted = List<Size>()
  for change in diff.items(standard, served) {
    match change {
      :same(_, _) => {}
      :removed(position) => skipped.push(standard[position])
      :added(position) => inserted.push(position)
    }
  }

  for position in inserted {
    if skipped.find(served[position]) is some(moved) { _ = skipped.remove(moved) }
  }

  effects = effects_on_steps(history)
  skips = skipped.map(step => Traced { text: "SKIP: {step}", layers: blame(effects, step) })
  skips + inserted.map(position => Traced {
    text: "STEP {position + 1}: {served[position]}",
    layers: blame(effects, served[position]),
  })
}

// The steps that some layers added, removed or moved when they were put on.
data Effect { layers: List<Size>, steps: Set<Text> }

fn effects_on_steps(history: History) -> List<Effect> {
  var effects = List<Effect>()
  for at in history.standard_stage + 1..history.stages.size {
    before = texts_of(history.stages[at - 1].plate.instructions)
    alignment = align(before, texts_of(history.stages[at].plate.instructions))
    var steps = Set.of(alignment.first)
    for position, piece in alignment.became { steps.extend(affected(before[position], piece)) }
    if not steps.is_empty() {
      effects.push(Effect { layers: history.stages[at].layers, steps })
    }
  }

  effects
}

// Returns the steps that come or go when one step becomes these.
fn affected(step: Text, becomes: [Text]) -> List<Text> {
  if becomes.first() == step { copy becomes[1..] } else { [step] + becomes }
}

fn blame(effects: [Effect], step: Text) -> List<Size> {
  layers = effects.flat_map(effect => if effect.steps.has(step) { effect.layers } else { [] })

  // Moving a and b past c can be told as moving c, which no layer touched.
  if layers.is_empty() { effects.flat_map(effect => effect.layers) } else { layers }
}
