// Traces an order through its layers. The dish is cooked again as each layer is put on, and
// whatever is different is that layer's doing, even if it only overrode a method that a lower
// layer calls.
import ./alignment { align_mentions }
import ./interpreter { Plate, cook }
import ./menu { Menu }
import ./mistake { Mistake }
import ./origins { Origin }
import ./stacking { Selection }
import ./value { Mention, Money, texts_of }

// The dish just after these layers were put on. There are several if the dish couldn't be made
// without them all, as when a base leaves a method for others to define.
pub data Stage { layers: List<Size>, plate: Plate }

// The first stages build the standard dish, and the rest add the customer's options.
// Only `record` makes one, so its claims hold of every history that a report is printed from.
pub type History {
  pub readonly stack: List<Size>,
  pub readonly stages: List<Stage>,
  pub readonly standard_stage: Size,
  origins: List<Origin>,  // of each served ingredient
} where standard_stage < stages.size

// A line of output, with the layers that it came from.
pub data Traced { text: Text, layers: List<Size> }

// The step from a subtotal below zero to one above it may be more than Money holds.
pub data Charge { cents: i128, layers: List<Size> }

// The two lists on a plate.
pub type Listing = ingredients | instructions

pub fn Listing.of(self, plate: Plate) -> [Mention] {
  match self {
    :ingredients => plate.ingredients
    :instructions => plate.instructions
  }
}

pub fn record(menu: Menu, selection: Selection) -> History {
  spec whole = stacking.stack(menu, selection.dish, selection.options)
  spec plain = stacking.stack(menu, selection.dish, [])

  // What's served is cooked from the order's whole stack, and the standard dish from its own.
  claim if succeeds {
    result.stack == whole and identical(result.served(), cook(menu, whole))
  }

  claim if succeeds { identical(result.standard(), cook(menu, plain)) }

  // Nobody is charged less than nothing, whatever the subtotals were.
  claim if succeeds { result.served().price >= 0 and result.standard().price >= 0 }

  // Nobody is served an option without one of the things that it's for.
  claim if succeeds {
    every layer in result.stack {
      menu.layers[layer].only_for.is_empty()
        or any base in menu.layers[layer].only_for { result.stack.has(base) }
    }
  }

  // An order is served just when the menu allows it, the standard dish has what its own mixins
  // need, no option has only helpers that nothing asks for, and both can be cooked.
  claim succeeds
    == (stacking.is_allowed(menu, whole)
      and stacking.has_needs_met(menu, plain)
      and stacking.has_helpers_asked_for(menu, plain, whole)
      and cook(menu, plain) succeeds
      and cook(menu, whole) succeeds)

  stack = stacking.stack(menu, selection.dish, selection.options)
  standard = stacking.stack(menu, selection.dish, [])
  objection = stacking.unmet_need(menu, selection.dish, standard)
    else stacking.objection(menu, selection.dish, stack)
  if objection is some(message) { fail Mistake { at: none, message } }
  if stacking.unasked_helper(menu, standard, stack) is some(mistake) { fail mistake }

  proof stacking.keeps_standard_layers(menu, selection.dish, selection.options)
  prove if every layer in stack { standard.has(layer) } { standard == stack } by {
    same_members_sorted(standard, stack, (x, y) => x < y)
  }

  standard_stages = put_on(menu, [], standard)
  standard_stage = standard_stages.size - 1
  stages = standard_stages + put_on(menu, standard, stack)
  found = origins.find(menu, standard, stack, stages[stages.size - 1].plate)
  History { stack, stages, standard_stage, origins: found }
}

// Adds the layers that `start` lacks one at a time, each in its own place in `stack`.
fn put_on(menu: Menu, start: [Size], stack: [Size]) -> List<Stage> {
  claim if succeeds {
    result.is_empty() == every layer in stack { start.has(layer) }
  }

  claim if succeeds and result.last() is some(last) {
    cook(menu, stack) returns _ and identical(last.plate, cook(menu, stack))
  }

  claim if fails { cook(menu, stack) fails _ }

  var stages = List<Stage>(), present = Set.of(start), waiting = List<Size>()
  for done, layer in stack {
    invariant every other: Size {
      present.has(other) == (start.has(other) or stack[..done].has(other))
    }

    invariant if every other in stack { start.has(other) } {
      stages.is_empty()
    } else if every other in stack { present.has(other) } {
      cook(menu, stack) returns _
        and stages.last() is some(last)
        and identical(last.plate, cook(menu, stack))
    }

    if not present.add(layer) { continue }
    waiting.push(layer)
    part = stack.filter(other => present.has(other))
    is_part = part.size < stack.size
    plate = cook(menu, part, is_part) catch mistake {
      // Nobody ordered a part of the stack, so only the whole has to work.
      if is_part { continue }
      fail mistake
    }

    stages.push(Stage { layers: replace(edit waiting, []), plate })
  }

  stages
}

pub fn History.standard(self) -> read Plate { @stages[@standard_stage].plate }
pub fn History.served(self) -> read Plate { @stages[@stages.size - 1].plate }

// Returns each item that's served, with the layer that added it and any that swapped it since. An
// ingredient also has the options that put it in without its showing at their own stage.
pub fn History.trace(self, listing: Listing) -> List<Traced> {
  var lines = List<Traced>(), before: [Mention] = []
  for stage in @stages {
    after = listing.of(stage.plate)
    alignment = align_mentions(before, after)
    lines = stage.added(alignment.first) + stage.rewritten(lines, alignment.became)
    before = after
  }

  if listing == :ingredients { @name_origins(edit lines) }
  lines
}

// The standard dish's layers stay first on each line, and the options follow in layer order.
fn History.name_origins(self, edit lines: List<Traced>) {
  standard = Set.of(@stages[..=@standard_stage].flat_map(stage => stage.layers))
  is_changed = lines.map(line => line.layers.any(layer => not standard.has(layer)))
  credits = origins.of_all(@served(), @origins, is_changed)
  for at, found in credits {
    if found.is_empty() { continue }
    options = lines[at].layers.filter(layer => not standard.has(layer)) + found
    lines[at].layers.retain(layer => standard.has(layer))
    lines[at].layers.append(in_layer_order(options))
  }
}

pub fn in_layer_order(layers: [Size]) -> List<Size> { Set.of(layers).keys().sorted() }

fn Stage.added(self, texts: [Text]) -> List<Traced> {
  texts.map(text => Traced { text, layers: @layers })
}

// A piece begins with the earlier line, kept or swapped, and the rest of it is added.
fn Stage.rewritten(self, lines: [Traced], became: [List<Text>]) -> List<Traced> {
  var traced = List<Traced>()
  for old_position, piece in became {
    earlier = lines[old_position]
    for position, text in piece {
      layers = if position > 0 {
        copy @layers
      } else if text == earlier.text {
        copy earlier.layers
      } else {
        (copy earlier.layers) + (copy @layers)
      }

      traced.push(Traced { text, layers })
    }
  }

  traced
}

// What the options made of one standard ingredient. `items` are served in its place, each with the
// options that added or swapped it. It's the first of them, unless `removed_by` says who took it.
pub data Fate { items: List<Traced>, removed_by: List<Size> = [] }

pub fn Fate.layers(self) -> List<Size> { @removed_by + @items.flat_map(item => item.layers) }

// Returns what the options put before all of the standard ingredients, and the fate of each.
// It goes a stage at a time, since comparing just the standard and the served dish would mix up
// what different options did to neighbors.
pub fn History.fates(self) -> (List<Traced>, List<Fate>) {
  var first = List<Traced>()
  standard = texts_of(@standard().ingredients)
  var fates = standard.map(text => Fate { items: [Traced { text, layers: [] }] })
  for at in @standard_stage + 1..@stages.size {
    stage = @stages[at]
    alignment = align_mentions(@stages[at - 1].plate.ingredients, stage.plate.ingredients)
    var position = first.size
    first = stage.added(alignment.first) + stage.rewritten(first, alignment.became[..position])
    for edit fate in fates {
      became = alignment.became[position..position + fate.items.size]
      position += became.size
      if fate.removed_by.is_empty() and became[0].is_empty() {
        fate.removed_by = fate.items[0].layers + stage.layers
      }

      fate.items = stage.rewritten(fate.items, became)
    }
  }

  @credit_origins(edit first, edit fates)
  (first, fates)
}

// Adds the options that put an item in without its showing at their own stage.
fn History.credit_origins(self, edit first: List<Traced>, edit fates: List<Fate>) {
  var is_changed = List.filled(first.size, true)
  for fate in fates {
    for item in fate.items { is_changed.push(not item.layers.is_empty()) }
  }

  credits = origins.of_changed(@served().ingredients, @origins, is_changed)
  var position = first.size
  for at in 0..first.size { first[at].layers.extend(credits[at]) }
  for edit fate in fates {
    for edit item in fate.items {
      item.layers.extend(credits[position])
      position += 1
    }
  }
}

// Returns what each layer did to the price, leaving out those that did nothing.
pub fn History.bill(self) -> List<Charge> {
  claim result.sum(charge => charge.cents) == @served().price.units

  var charges = List<Charge>(), total: Money = 0
  for stage in @stages {
    invariant charges.sum(charge => charge.cents) == total.units

    if stage.plate.price != total {
      charges.push(Charge {
        cents: i128(stage.plate.price.units) - total.units,
        layers: stage.layers,
      })
    }

    total = stage.plate.price
  }

  charges
}
