// Traces an order through its layers. The dish is cooked again as each layer is put on, and
// whatever is different is that layer's doing, even if it only overrode a method that a lower
// layer calls.
import ./alignment { align }
import ./interpreter { Plate, cook }
import ./menu { Menu }
import ./mistake { Mistake }
import ./stacking { Selection }
import ./value { Money }

// The dish just after these layers were put on. There are several if the dish couldn't be made
// without them all, as when a base leaves a method for others to define.
pub data Stage { layers: List<Size>, plate: Plate }

// The first stages build the standard dish, and the rest add the customer's options.
pub data History { stack: List<Size>, stages: List<Stage>, standard_stage: Size }
  where standard_stage < stages.size

// A line of output, with the layers that it came from.
pub data Traced { text: Text, layers: List<Size> }
pub data Charge { amount: Money, layers: List<Size> }

// The two lists on a plate.
pub type Listing = ingredients | instructions

pub fn Listing.of(self, plate: Plate) -> [Text] {
  match self {
    :ingredients => plate.ingredients
    :instructions => plate.instructions
  }
}

pub fn record(menu: Menu, selection: Selection) -> History {
  stack = stacking.stack(menu, selection.dish, selection.options)
  if stacking.objection(menu, selection.dish, stack) is some(message) {
    fail Mistake { at: none, message }
  }

  standard = stacking.stack(menu, selection.dish, [])
  standard_stages = put_on(menu, [], standard)
  standard_stage = standard_stages.size - 1
  History { stages: standard_stages + put_on(menu, standard, stack), stack, standard_stage }
}

// Adds the layers that `start` lacks one at a time, each in its own place in `stack`.
fn put_on(menu: Menu, start: [Size], stack: [Size]) -> List<Stage> {
  var stages = List<Stage>(), present = Set.of(start), waiting = List<Size>()
  for layer in stack {
    if not present.add(layer) { continue }
    waiting.push(layer)
    plate = cook(menu, stack.filter(other => present.has(other))) catch mistake {
      // Nobody ordered a part of the stack, so only the whole has to work.
      if present.size < stack.size { continue }
      fail mistake
    }

    stages.push(Stage { layers: replace(edit waiting, []), plate })
  }

  stages
}

pub fn History.standard(self) -> read Plate { @stages[@standard_stage].plate }
pub fn History.served(self) -> read Plate { @stages[@stages.size - 1].plate }

// Returns each item that's served, with the layer that added it and any that swapped it since.
pub fn History.trace(self, listing: Listing) -> List<Traced> {
  var lines = List<Traced>()
  for stage in @stages {
    alignment = align(lines.map(line => line.text), listing.of(stage.plate))
    var traced = alignment.first.map(text => Traced { text, layers: stage.layers })
    for old_position, piece in alignment.became {
      earlier = lines[old_position]
      for position, text in piece {
        layers = if position > 0 {
          copy stage.layers
        } else if text == earlier.text {
          copy earlier.layers
        } else {
          (copy earlier.layers) + (copy stage.layers)
        }

        traced.push(Traced { text, layers })
      }
    }

    lines = traced
  }

  lines
}

// Returns what each layer did to the price, leaving out those that did nothing.
pub fn History.bill(self) -> List<Charge> {
  claim result.sum(charge => charge.amount) == @served().price

  var charges = List<Charge>(), total: Money = 0
  for stage in @stages {
    invariant charges.sum(charge => charge.amount) == total

    if stage.plate.price != total {
      charges.push(Charge { amount: stage.plate.price - total, layers: stage.layers })
    }

    total = stage.plate.price
  }

  charges
}
