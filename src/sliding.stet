// Slides an order's mixins past those that no rule ranks them against, to see what that changes.
import ./interpreter { cook }
import ./menu { Menu }
import ./ranking { Ranking, is_ranked }
import ./value { Money, texts_of }

// What a customer gets, with nothing of how it was cooked.
pub data Serving { price: Money, ingredients: List<Text>, steps: List<Text> }

// An order's layers in some sequence. There's no serving if the order is refused that way.
pub data Trial { layers: List<Size>, serving: Serving? }

// Just before and just after one mixin passes another. `lower` is beneath `upper` in the menu's own
// order, and so in `before`.
pub data Passing { lower: Size, upper: Size, before: Trial, after: Trial }

// `standard` is the stack of the dish with no options, which has to be one that can be cooked.
pub data Slider { menu: read Menu, ranking: read Ranking, standard: [Size] }

// Returns each passing that makes any difference to the order with this stack.
pub fn Slider.passings(self, stack: [Size]) -> List<Passing> {
  proved require identical(@ranking.layers[..], @menu.layers[..])

  claim every passing in result { is_real(@menu, @standard, stack, passing) }
  claim if every passing in result { not passing.changes_contents() } {
    is_steady(@menu, @standard, stack)
  }

  start = @trial(stack)
  var found = List<Passing>()
  for from, layer in stack {
    invariant every passing in found { is_real(@menu, @standard, stack, passing) }
    invariant if every passing in found { not passing.changes_contents() } {
      every done in 0..from {
        every to in 0..stack.size { is_harmless(@menu, @standard, stack, done, to) }
      }
    }

    if @menu.layers[layer].kind == :dish { continue }
    found.append(@slide(start, from, step: 1))
    found.append(@slide(start, from, step: -1))
  }

  found
}

// Slides the mixin at `from` as far as it may go: up if `step` is 1, and down if it's -1.
fn Slider.slide(self, start: Trial, from: Size, step: Int) -> List<Passing> {
  proved require identical(@ranking.layers[..], @menu.layers[..])
  proved require (step == 1 or step == -1) and from < start.layers.size
  proved require @menu.layers.get(start.layers[from])?.kind == :mixin
  proved require start.serving == serve(@menu, @standard, start.layers)

  claim every passing in result { is_real(@menu, @standard, start.layers, passing) }
  claim if every passing in result { not passing.changes_contents() } {
    every to in 0..start.layers.size {
      if (to - from) * step >= 0 { is_harmless(@menu, @standard, start.layers, from, to) }
    }
  }

  mixin = start.layers[from]
  var found = List<Passing>(), before = start, at: Int = from
  while start.layers.get(at + step) is some(other) and @can_pass(mixin, other) {
    invariant (at - from) * step >= 0 and may_move(@menu, start.layers, from, at)
    invariant is_moved(start.layers, from, at, before.layers)
    invariant before.serving == serve(@menu, @standard, before.layers)
    invariant if every passing in found { not passing.changes_contents() } {
      are_alike(start.serving, before.serving) and every to in min(from, at)..=max(from, at) {
        is_harmless(@menu, @standard, start.layers, from, to)
      }
    }

    spec last = before.serving
    var layers = before.layers
    layers.swap(at, at + step)
    after = @trial(layers)
    prove may_move(@menu, start.layers, from, at + step)
    if after.serving != before.serving {
      passing = Passing { lower: min(mixin, other), upper: max(mixin, other), before, after }
      prove is_last_pass(@menu, start.layers, from, at + step, passing)
      found.push(passing)
    }

    prove if every passing in found { not passing.changes_contents() } {
      are_alike(last, after.serving)
    }

    proof alike_by_steps(start.serving, last, after.serving)

    // This one trial settles the move to this place.
    proof judged_by_one_trial(@menu, @standard, start.layers, from, at + step, after.layers)

    before = after
    at += step
  }

  found
}

fn Slider.can_pass(self, mixin: Size, other: Size) -> Bool {
  @menu.layers[other].kind == :mixin and not @ranking.ranks(min(mixin, other), max(mixin, other))
}

fn Slider.trial(self, take layers: List<Size>) -> Trial {
  serving = serve(@menu, @standard, layers)
  Trial { layers, serving }
}

fn serve(menu: Menu, standard: [Size], layers: [Size]) -> Serving? {
  claim if result is none {
    cook(menu, layers) fails _ or cook(menu, layers.filter(layer => standard.has(layer))) fails _
  }

  claim if result is some(serving) {
    cook(menu, layers) returns plate
      and serving.price == plate.price
      and serving.ingredients == plate.ingredients.map(item => item.text)
      and serving.steps == plate.instructions.map(step => step.text)
  }

  // A standard mixin moves in the standard dish too, and no order is served without that.
  base = layers.filter(layer => standard.has(layer))
  if base != standard {
    _ = cook(menu, base) catch _ { return none }
  }

  plate = cook(menu, layers) catch _ { return none }
  Serving {
    price: plate.price,
    ingredients: texts_of(plate.ingredients),
    steps: texts_of(plate.instructions),
  }
}

// Whether it does more than rearrange the same ingredients or steps.
pub fn Passing.changes_contents(self) -> Bool {
  claim result == not are_alike(@before.serving, @after.serving)

  contents(@before.serving) != contents(@after.serving)
}

fn contents(serving: Serving?) -> Serving? {
  serving.map(served => Serving {
    price: served.price,
    ingredients: served.ingredients.sorted(),
    steps: served.steps.sorted(),
  })
}

// Moving any one mixin to another allowed place changes neither the price nor what's in the order.
pub spec fn is_steady(menu: Menu, standard: [Size], stack: [Size]) -> Bool {
  every from in 0..stack.size {
    every to in 0..stack.size { is_harmless(menu, standard, stack, from, to) }
  }
}

spec fn is_harmless(menu: Menu, standard: [Size], stack: [Size], from: Int, to: Int) -> Bool {
  not may_move(menu, stack, from, to) or every layers: List<Size> {
    if is_moved(stack, from, to, layers) {
      are_alike(serve(menu, standard, stack), serve(menu, standard, layers))
    }
  }
}

// The layer at `from` is a mixin, and so is each that it would pass, and none is ranked against it.
spec fn may_move(menu: Menu, stack: [Size], from: Int, to: Int) -> Bool {
  0 <= from < stack.size and 0 <= to < stack.size and every at in min(from, to)..=max(from, to) {
    are_unranked_mixins(menu, stack[from], stack[at])
  }
}

spec fn are_unranked_mixins(menu: Menu, one: Int, other: Int) -> Bool {
  menu.layers.get(one)?.kind == :mixin
    and menu.layers.get(other)?.kind == :mixin
    and not is_ranked(menu.layers, one, other)
    and not is_ranked(menu.layers, other, one)
}

// `layers` is the stack with one layer moved, and the others left in sequence.
spec fn is_moved(stack: [Size], from: Int, to: Int, layers: [Size]) -> Bool {
  0 <= from < stack.size
    and 0 <= to < stack.size
    and layers.size == stack.size
    and every at in 0..stack.size {
      layers[at]
        == stack[
          if at == to {
            from
          } else if from <= at < to {
            at + 1
          } else if to < at <= from {
            at - 1
          } else {
            at
          }
        ]
    }
}

// Both are refused, or they have the same price, and as many of each ingredient and step.
spec fn are_alike(one: Serving?, other: Serving?) -> Bool {
  match (one, other) {
    (some(a), some(b)) => a.price == b.price
      and is_permutation(a.ingredients, b.ingredients)
      and is_permutation(a.steps, b.steps)
    (none, none) => true
    else => false
  }
}

// The two mixins are unranked, and swapping just them makes the difference that's shown.
pub spec fn is_real(menu: Menu, standard: [Size], stack: [Size], passing: Passing) -> Bool {
  are_unranked_mixins(menu, passing.lower, passing.upper)
    and passing.before.serving == serve(menu, standard, passing.before.layers)
    and passing.after.serving == serve(menu, standard, passing.after.layers)
    and passing.before.serving != passing.after.serving
    and any from in 0..stack.size {
      any to in 0..stack.size { is_last_pass(menu, stack, from, to, passing) }
    }
}

spec fn is_last_pass(menu: Menu, stack: [Size], from: Int, to: Int, passing: Passing) -> Bool {
  from != to
    and may_move(menu, stack, from, to)
    and passing.lower == min(stack[from], stack[to])
    and passing.upper == max(stack[from], stack[to])
    and is_moved(stack, from, if from < to { to - 1 } else { to + 1 }, passing.before.layers)
    and is_moved(stack, from, to, passing.after.layers)
}

proof fn alike_by_steps(a: Serving?, b: Serving?, c: Serving?) {
  claim if are_alike(a, b) and are_alike(b, c) { are_alike(a, c) }
}

// Only one sequence of layers is the result of a move, so trying that one settles it.
proof fn judged_by_one_trial(
  menu: Menu,
  standard: [Size],
  stack: [Size],
  from: Int,
  to: Int,
  layers: List<Size>,
) {
  require is_moved(stack, from, to, layers)

  claim if are_alike(serve(menu, standard, stack), serve(menu, standard, layers)) {
    is_harmless(menu, standard, stack, from, to)
  }
}
