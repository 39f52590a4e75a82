// The kitchen ticket, which says only how an order differs from the standard dish.
import diff
import ./alignment { align }
import ./changes
import ./history { History, Listing, Traced }

pub fn lines(history: History) -> List<Traced> { ingredient_lines(history) + step_lines(history) }

fn ingredient_lines(history: History) -> List<Traced> {
  standard = history.standard().ingredients
  effects = effects_of_options(history, :ingredients)
  dropped = Set.of(effects.flat_map(effect => effect.dropped))
  needed = changes.between(standard, history.served().ingredients, dropped)
  var lines = needed.edits.map(change => Traced {
    text: change.wording(standard),
    layers: blame(effects, affected(change.ingredient, change.becomes)),
  })

  if needed.wording_of_first() is some(text) {
    lines.insert(0, Traced { text, layers: blame(effects, needed.first) })
  }

  lines
}

// A step that's new or has moved is given with its number, and one that's gone is to be skipped.
fn step_lines(history: History) -> List<Traced> {
  (standard, served) = (history.standard().instructions, history.served().instructions)
  var skipped = List<Text>(), inserted = List<Size>()
  for change in diff.items(standard, served) {
    match change {
      :same(_, _) => {}
      :removed(position) => skipped.push(standard[position])
      :added(position) => inserted.push(position)
    }
  }

  for position in inserted {
    if skipped.find(served[position]) is some(moved) { _ = skipped.remove(moved) }
  }

  effects = effects_of_options(history, :instructions)
  skips = skipped.map(step => Traced { text: "SKIP: {step}", layers: blame(effects, [step]) })
  skips + inserted.map(position => Traced {
    text: "STEP {position + 1}: {served[position]}",
    layers: blame(effects, [served[position]]),
  })
}

// The items that some layers added, removed or moved when they were put on. `dropped` has those
// that they removed with nothing in their place.
data Effect { layers: List<Size>, items: Set<Text>, dropped: List<Text> }

fn effects_of_options(history: History, listing: Listing) -> List<Effect> {
  var effects = List<Effect>()
  for at in history.standard_stage + 1..history.stages.size {
    before = listing.of(history.stages[at - 1].plate)
    alignment = align(before, listing.of(history.stages[at].plate))
    var items = Set.of(alignment.first), dropped = List<Text>()
    for position, piece in alignment.became {
      items.extend(affected(before[position], piece))
      if piece.is_empty() { dropped.push(before[position]) }
    }

    if not items.is_empty() {
      effects.push(Effect { layers: history.stages[at].layers, items, dropped })
    }
  }

  effects
}

// Returns the items that come or go when one item becomes these.
fn affected(item: Text, becomes: [Text]) -> List<Text> {
  if becomes.first() == item { copy becomes[1..] } else { [item] + becomes }
}

fn blame(effects: [Effect], items: [Text]) -> List<Size> {
  layers = effects.flat_map(effect => if items.any(item => effect.items.has(item)) {
    effect.layers
  } else {
    []
  })

  // Moving a and b past c can be told as moving c, which no layer touched.
  if layers.is_empty() { effects.flat_map(effect => effect.layers) } else { layers }
}
