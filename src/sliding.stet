// Slides an order's mixins past those that no rule ranks them against, to see what that changes.
import ./interpreter { cook }
import ./menu { Menu }
import ./ranking { Ranking }
import ./value { Money, names_of, texts_of }

// What a customer gets, with nothing of how it was cooked.
pub data Serving { price: Money, ingredients: List<Text>, steps: List<Text> }

// An order's layers in some sequence. There's no serving if the order is refused that way.
pub data Trial { layers: List<Size>, serving: Serving? }

// Just before and just after one mixin passes another. `lower` is beneath `upper` in the menu's own
// order, and so in `before`.
pub data Passing { lower: Size, upper: Size, before: Trial, after: Trial }

// `standard` is the stack of the dish with no options, which has to be one that can be cooked.
pub data Slider { menu: read Menu, ranking: read Ranking, standard: [Size] }

// Returns each passing that makes any difference to the order with this stack.
pub fn Slider.passings(self, stack: [Size]) -> List<Passing> {
  start = @trial(stack)
  var found = List<Passing>()
  for from, layer in stack {
    if @menu.layers[layer].kind == :dish { continue }
    found.append(@slide(start, from, step: 1))
    found.append(@slide(start, from, step: -1))
  }

  found
}

fn Slider.slide(self, start: Trial, from: Size, step: Int) -> List<Passing> {
  mixin = start.layers[from]
  var found = List<Passing>(), before = start, at: Int = from
  while start.layers.get(at + step) is some(other) and @can_pass(mixin, other) {
    var layers = before.layers
    layers.swap(at, at + step)
    after = @trial(layers)
    if after.serving != before.serving {
      found.push(Passing { lower: min(mixin, other), upper: max(mixin, other), before, after })
    }

    before = after
    at += step
  }

  found
}

fn Slider.can_pass(self, mixin: Size, other: Size) -> Bool {
  @menu.layers[other].kind == :mixin and not @ranking.ranks(min(mixin, other), max(mixin, other))
}

fn Slider.trial(self, take layers: List<Size>) -> Trial {
  serving = @serve(layers)
  Trial { layers, serving }
}

fn Slider.serve(self, layers: [Size]) -> Serving? {
  // A standard mixin moves in the standard dish too, and no order is served without that.
  standard = layers.filter(layer => @standard.has(layer))
  if standard != @standard {
    _ = cook(@menu, standard) catch _ { return none }
  }

  plate = cook(@menu, layers) catch _ { return none }
  Serving {
    price: plate.price,
    ingredients: names_of(plate.ingredients),
    steps: texts_of(plate.instructions),
  }
}

// Whether it does more than rearrange the same ingredients or steps.
pub fn Passing.changes_contents(self) -> Bool {
  contents(@before.serving) != contents(@after.serving)
}

fn contents(serving: Serving?) -> Serving? {
  serving.map(served => Serving {
    price: served.price,
    ingredients: served.ingredients.sorted(),
    steps: served.steps.sorted(),
  })
}
