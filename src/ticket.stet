// The kitchen ticket, which says only how an order differs from the standard dish.
import diff
import ./alignment { align }
import ./changes
import ./history { History, Traced }
import ./value { names_of }

pub fn lines(history: History) -> List<Traced> { ingredient_lines(history) + step_lines(history) }

fn ingredient_lines(history: History) -> List<Traced> {
  standard = names_of(history.standard().ingredients)
  (first, fates) = history.fates()
  var cuts = List<Size>(), cut = first.size
  for fate in fates {
    cuts.push(cut)
    cut += fate.items.size
  }

  needed = changes.between(standard, names_of(history.served().ingredients), cuts)
  var lines = needed.edits.map(change => Traced {
    text: change.wording(standard),
    layers: in_layer_order(change.targets(standard).flat_map(at => fates[at].layers())),
  })

  if needed.wording_of_first() is some(text) {
    lines.insert(0, Traced { text, layers: in_layer_order(first.flat_map(item => item.layers)) })
  }

  lines
}

fn in_layer_order(layers: [Size]) -> List<Size> { Set.of(layers).keys().sorted() }

// A step that's new or has moved is given with its number, and one that's gone is to be skipped.
fn step_lines(history: History) -> List<Traced> {
  (standard, served) = (history.standard().instructions, history.served().instructions)
  var skipped = List<Text>(), inserted = List<Size>()
  for change in diff.items(standard, served) {
    match change {
      :same(_, _) => {}
      :removed(position) => skipped.push(standard[position])
      :added(position) => inserted.push(position)
    }
  }

  for position in inserted {
    if skipped.find(served[position]) is some(moved) { _ = skipped.remove(moved) }
  }

  effects = effects_on_steps(history)
  skips = skipped.map(step => Traced { text: "SKIP: {step}", layers: blame(effects, step) })
  skips + inserted.map(position => Traced {
    text: "STEP {position + 1}: {served[position]}",
    layers: blame(effects, served[position]),
  })
}

// The steps that some layers added, removed or moved when they were put on.
data Effect { layers: List<Size>, steps: Set<Text> }

fn effects_on_steps(history: History) -> List<Effect> {
  var effects = List<Effect>()
  for at in history.standard_stage + 1..history.stages.size {
    before = history.stages[at - 1].plate.instructions
    alignment = align(before, history.stages[at].plate.instructions)
    var steps = Set.of(alignment.first)
    for position, piece in alignment.became { steps.extend(affected(before[position], piece)) }
    if not steps.is_empty() {
      effects.push(Effect { layers: history.stages[at].layers, steps })
    }
  }

  effects
}

// Returns the steps that come or go when one step becomes these.
fn affected(step: Text, becomes: [Text]) -> List<Text> {
  if becomes.first() == step { copy becomes[1..] } else { [step] + becomes }
}

fn blame(effects: [Effect], step: Text) -> List<Size> {
  layers = effects.flat_map(effect => if effect.steps.has(step) { effect.layers } else { [] })

  // Moving a and b past c can be told as moving c, which no layer touched.
  if layers.is_empty() { effects.flat_map(effect => effect.layers) } else { layers }
}
