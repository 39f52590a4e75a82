// Serves an order, and keeps the dish as it was after each layer was put on. credits.stet reads
// those stages to say which layers a line names.
import ./interpreter { Plate, cook }
import ./menu { Menu }
import ./objections
import ./stacking { Selection }
import ./value { Money }

// The dish just after these layers were put on. There are several if the dish couldn't be made
// without them all, as when a base leaves a method for others to define.
pub data Stage { layers: List<Size>, plate: Plate }

// The first stages build the standard dish, and the rest add the customer's options.
// Only `record` makes one, so its claims hold of every history that a report is printed from.
pub type History {
  pub readonly stack: List<Size>,
  pub readonly stages: List<Stage>,
  standard_stage: Size,
} where standard_stage < stages.size

// The step from a subtotal below zero to one above it may be more than Money holds.
pub data Charge { cents: i128, layers: List<Size> }

pub fn record(menu: Menu, selection: Selection) -> History {
  spec whole = stacking.stack(menu, selection.dish, selection.options)
  spec plain = stacking.stack(menu, selection.dish, [])

  // What's served is cooked from the order's whole stack, and the standard dish from its own.
  claim if succeeds {
    result.stack == whole and identical(result.served(), cook(menu, whole))
  }

  claim if succeeds { identical(result.standard(), cook(menu, plain)) }

  // Nobody is charged less than nothing, whatever the subtotals were.
  claim if succeeds { result.served().price >= 0 and result.standard().price >= 0 }

  // Nobody is served an option without one of the things that it's for.
  claim if succeeds {
    every layer in result.stack {
      menu.layers[layer].only_for.is_empty()
        or any base in menu.layers[layer].only_for { result.stack.has(base) }
    }
  }

  // An order is served just when the menu allows it, the standard dish has what its own mixins
  // need, no option has only helpers that nothing asks for, and both can be cooked.
  claim succeeds
    == (objections.is_allowed(menu, whole)
      and objections.has_needs_met(menu, plain)
      and objections.has_helpers_asked_for(menu, plain, whole)
      and cook(menu, plain) succeeds
      and cook(menu, whole) succeeds)

  stack = stacking.stack(menu, selection.dish, selection.options)
  standard = stacking.stack(menu, selection.dish, [])
  if objections.find(menu, selection.dish, standard, stack) is some(objection) {
    fail objection.mistake
  }

  proof stacking.keeps_standard_layers(menu, selection.dish, selection.options)
  prove if every layer in stack { standard.has(layer) } { standard == stack } by {
    same_members_sorted(standard, stack, (x, y) => x < y)
  }

  standard_stages = put_on(menu, [], standard)
  standard_stage = standard_stages.size - 1
  stages = standard_stages + put_on(menu, standard, stack)
  History { stack, stages, standard_stage }
}

// Adds the layers that `start` lacks one at a time, each in its own place in `stack`.
fn put_on(menu: Menu, start: [Size], stack: [Size]) -> List<Stage> {
  claim if succeeds {
    result.is_empty() == every layer in stack { start.has(layer) }
  }

  claim if succeeds and result.last() is some(last) {
    cook(menu, stack) returns _ and identical(last.plate, cook(menu, stack))
  }

  claim if fails { cook(menu, stack) fails _ }

  var stages = List<Stage>(), present = Set.of(start), waiting = List<Size>()
  for done, layer in stack {
    invariant every other: Size {
      present.has(other) == (start.has(other) or stack[..done].has(other))
    }

    invariant if every other in stack { start.has(other) } {
      stages.is_empty()
    } else if every other in stack { present.has(other) } {
      cook(menu, stack) returns _
        and stages.last() is some(last)
        and identical(last.plate, cook(menu, stack))
    }

    if not present.add(layer) { continue }
    waiting.push(layer)
    part = stack.filter(other => present.has(other))
    is_part = part.size < stack.size
    plate = cook(menu, part, is_part) catch mistake {
      // Nobody ordered a part of the stack, so only the whole has to work.
      if is_part { continue }
      fail mistake
    }

    stages.push(Stage { layers: replace(edit waiting, []), plate })
  }

  stages
}

pub fn History.standard(self) -> read Plate { @stages[@standard_stage].plate }
pub fn History.served(self) -> read Plate { @stages[@stages.size - 1].plate }
pub fn History.standard_stages(self) -> [Stage] { @stages[..=@standard_stage] }
pub fn History.option_stages(self) -> [Stage] { @stages[@standard_stage + 1..] }

pub fn History.standard_stack(self) -> List<Size> {
  @standard_stages().flat_map(stage => stage.layers)
}

// Returns what each layer did to the price, leaving out those that did nothing.
pub fn History.bill(self) -> List<Charge> {
  claim result.sum(charge => charge.cents) == @served().price.units

  var charges = List<Charge>(), total: Money = 0
  for stage in @stages {
    invariant charges.sum(charge => charge.cents) == total.units

    if stage.plate.price != total {
      charges.push(Charge {
        cents: i128(stage.plate.price.units) - total.units,
        layers: stage.layers,
      })
    }

    total = stage.plate.price
  }

  charges
}
