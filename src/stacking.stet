// Works out which layers an order has. A stack lists them from the bottom up.
import ./declarations { Kind, Order }
import ./menu { Layer, Menu, parents_come_first, parents_share_kind, unknown_layer }
import ./reader { Name }

// An order with nothing left of the sequence of its taps.
pub data Selection { dish: Size, options: List<Size> }

pub fn select(menu: Menu, order: Order) -> Selection {
  claim succeeds
    == (offers(menu, :dish, order.dish.text)
      and every tap in order.taps { offers(menu, :mixin, tap.text) })
  claim if succeeds { is_first_dish_named(menu, result.dish, order.dish.text) }
  claim if succeeds {
    rises(result.options) and every option in result.options { option < menu.layers.size }
  }

  claim if succeeds {
    every layer in 0..menu.layers.size {
      result.options.has(layer) == any tap in order.taps { tap.text == menu.layers[layer].name }
    }
  }

  dish = find(menu, :dish, order.dish)
  for tap in order.taps { _ = find(menu, :mixin, tap) }
  Selection { dish, options: positions(menu.layers.map(layer => is_tapped(layer, order.taps))) }
}

// The same options, tapped in any sequence and any number of times, make the same selection.
pub proof fn sequence_of_taps_is_ignored(menu: Menu, a: Order, b: Order) {
  require a.dish.text == b.dish.text
  require every tap in a.taps {
    any other in b.taps { other.text == tap.text }
  }

  require every tap in b.taps {
    any other in a.taps { other.text == tap.text }
  }

  claim if select(menu, a) returns first { identical(select(menu, b), first) }

  if select(menu, a) returns first {
    if select(menu, b) returns second {
      prove every option in first.options { second.options.has(option) }
      prove every option in second.options { first.options.has(option) }
      same_members_sorted(first.options, second.options, (x, y) => x < y)
    }
  }
}

spec fn offers(menu: Menu, kind: Kind, name: Str) -> Bool {
  any layer in menu.layers { layer.kind == kind and layer.name == name }
}

spec fn is_first_dish_named(menu: Menu, dish: Size, name: Str) -> Bool {
  dish < menu.layers.size and every i in 0..=dish {
    (menu.layers[i].kind == :dish and menu.layers[i].name == name) == (i == dish)
  }
}

fn find(menu: Menu, kind: Kind, name: Name) -> Size {
  menu.layers.find_where(layer => layer.kind == kind and layer.name == name.text)
    else fail unknown_layer([kind], name)
}

// Returns these dishes once each, in layer order.
pub fn select_dishes(menu: Menu, names: [Name]) -> List<Size> {
  for name in names { _ = find(menu, :dish, name) }
  positions(menu.layers.map(layer => is_tapped(layer, names)))
}

pub fn all_of_kind(menu: Menu, kind: Kind) -> List<Size> {
  claim every at, layer in menu.layers { result.has(at) == (layer.kind == kind) }

  positions(menu.layers.map(layer => layer.kind == kind))
}

fn is_tapped(layer: Layer, taps: [Name]) -> Bool { taps.any(tap => tap.text == layer.name) }

// Returns the stack of a dish with these options. With none, that's the standard dish.
pub fn stack(menu: Menu, dish: Size, options: [Size]) -> List<Size> {
  claim rises(result)
  claim every layer in result { layer < menu.layers.size }

  // Nothing is left out.
  claim result.has(dish) and every option in options { result.has(option) }
  claim every layer in result {
    every parent in menu.layers[layer].parents { result.has(parent) }
  }

  claim every base in with_ancestors(menu.layers, [dish]) {
    every mixin in menu.layers[base].comes_with { result.has(mixin) }
  }

  // Nothing is there without a reason.
  claim every layer in result {
    layer == dish
      or options.has(layer)
      or (any child in result { menu.layers[child].parents.has(layer) })
      or any base in with_ancestors(menu.layers, [dish]) { menu.layers[base].comes_with.has(layer) }
  }

  bases = with_ancestors(menu.layers, [dish])
  included = bases.flat_map(base => menu.layers[base].comes_with)
  layers = with_ancestors(menu.layers, options + bases[..] + included[..])
  prove every base in bases { layers.has(base) }

  prove every mixin in included {
    any base in bases { menu.layers[base].comes_with.has(mixin) }
  }

  layers
}

// Options never take a layer away from the standard dish.
pub proof fn keeps_standard_layers(menu: Menu, dish: Size, options: [Size]) {
  claim if stack(menu, dish, []) returns standard and stack(menu, dish, options) returns whole {
    every layer in standard { whole.has(layer) }
  }

  if stack(menu, dish, []) returns standard and stack(menu, dish, options) returns whole {
    inherited_in_both(menu.layers, standard, whole, 0)
  }
}

// An order has all that any one of its mixins brings in alone, and no dish besides.
pub proof fn extends_single(menu: Menu, dish: Size, options: [Size], mixin: Size) {
  claim if stack(menu, dish, [mixin]) returns single
      and stack(menu, dish, options) returns whole
      and are_mixins(menu, options)
      and whole.has(mixin) {
    (every layer in single { whole.has(layer) })
      and every layer in whole { menu.layers[layer].kind == :mixin or single.has(layer) }
  }

  if stack(menu, dish, [mixin]) returns single
      and stack(menu, dish, options) returns whole
      and are_mixins(menu, options)
      and whole.has(mixin) {
    inherited_in_both(menu.layers, single, whole, 0)
    same_dishes(menu.layers, single, whole, 0)
  }
}

pub spec fn are_mixins(menu: Menu, options: [Size]) -> Bool {
  every option in options { menu.layers.get(option)?.kind == :mixin }
}

proof fn same_dishes(layers: [Layer], part: [Size], whole: [Size], lowest: Int) {
  require parents_come_first(layers) and parents_share_kind(layers)
  require every layer in whole { layer < layers.size }
  require every layer in whole {
    layers[layer].kind == :mixin
      or part.has(layer)
      or any child in whole { layers[child].parents.has(layer) }
  }

  require every layer in part {
    layer < layers.size and every parent in layers[layer].parents { part.has(parent) }
  }

  decreases layers.size - lowest

  claim every layer in whole {
    layer < lowest or layers[layer].kind == :mixin or part.has(layer)
  }

  if lowest < layers.size { same_dishes(layers, part, whole, lowest + 1) }
}

proof fn inherited_in_both(layers: [Layer], part: [Size], whole: [Size], lowest: Int) {
  require parents_come_first(layers)
  require every layer in part { layer < layers.size }
  require every layer in part {
    whole.has(layer) or any child in part { layers[child].parents.has(layer) }
  }

  require every layer in whole {
    layer < layers.size and every parent in layers[layer].parents { whole.has(parent) }
  }

  decreases layers.size - lowest

  claim every layer in part { layer < lowest or whole.has(layer) }

  if lowest < layers.size { inherited_in_both(layers, part, whole, lowest + 1) }
}

fn with_ancestors(layers: [Layer], picked: [Size]) -> List<Size> {
  require parents_come_first(layers)

  claim rises(result)
  claim every layer in result { layer < layers.size }
  claim every layer in picked { result.has(layer) }
  claim every layer in result {
    every parent in layers[layer].parents { result.has(parent) }
  }

  claim every layer in result {
    picked.has(layer) or any child in result { layers[child].parents.has(layer) }
  }

  var is_in = List.filled(layers.size, false)
  mark(edit is_in, picked)

  // Going from the top down, a layer's children have all been seen by the time that it's reached.
  for layer in reverse 0..layers.size {
    invariant is_in.size == layers.size and every each in picked { is_in[each] }
    invariant every child in layer..layers.size {
      if is_in[child] {
        every parent in layers[child].parents { is_in[parent] }
      }
    }

    invariant every each in 0..layers.size {
      if is_in[each] {
        picked.has(each)
          or any child in layer..layers.size { is_in[child] and layers[child].parents.has(each) }
      }
    }

    if is_in[layer] { mark(edit is_in, layers[layer].parents) }
  }

  positions(is_in)
}

fn mark(edit flags: List<Bool>, chosen: [Size]) {
  claim flags.size == (old flags).size and every position in chosen { position < flags.size }
  claim every i in 0..flags.size { flags[i] == ((old flags)[i] or chosen.has(i)) }

  for position in chosen { flags[position] = true }
}

// Layers that rise are in the menu's order, and none of them comes twice.
pub spec fn rises(stack: [Size]) -> Bool {
  every j in 0..stack.size {
    every i in 0..j { stack[i] < stack[j] }
  }
}

fn positions(flags: [Bool]) -> List<Size> {
  claim rises(result)
  claim every position in result { position < flags.size and flags[position] }
  claim every position in 0..flags.size {
    if flags[position] { result.has(position) }
  }

  var found = List<Size>()
  for position, flag in flags {
    if flag { found.push(position) }
  }

  found
}
