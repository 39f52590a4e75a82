// The reasons to refuse an order before it's cooked. Serving an order and checking a menu both ask
// `find`, so a new reason goes there, at its place among the others.
import ./menu { Layer, Menu }
import ./mistake { Mistake }

// An order is on offer if `for` and `excludes` let a customer pick it. A check lists such an order
// as refused, and skips any other.
pub data Objection { mistake: Mistake, is_on_offer: Bool }

// Returns the first reason to refuse the order with this stack. `standard` is the dish's own.
pub fn find(menu: Menu, dish: Size, standard: [Size], stack: [Size]) -> Objection? {
  spec is_on_offer = has_needs_met(menu, standard) and is_allowed(menu, stack)

  claim (result is none) == (is_on_offer and has_helpers_asked_for(menu, standard, stack))
  claim if result is some(objection) { objection.is_on_offer == is_on_offer }

  if (unmet_need(menu, dish, standard) else broken_rule(menu, dish, stack)) is some(mistake) {
    return Objection { mistake, is_on_offer: false }
  }

  unasked_helper(menu, standard, stack).map(mistake => Objection { mistake, is_on_offer: true })
}

// Each layer whose `for` names a mixin is with one that it's for.
pub spec fn has_needs_met(menu: Menu, stack: [Size]) -> Bool {
  every position in stack {
    menu.layers.get(position) is some(layer)
      and ((every base in layer.only_for { menu.layers.get(base)?.kind != :mixin })
        or any base in layer.only_for { stack.has(base) })
  }
}

// Returns what a dish's own mixins need and its standard stack lacks. An option might bring that
// in, but the ticket would have no base, so this is a reason to refuse any order of the dish.
pub fn unmet_need(menu: Menu, dish: Size, standard: [Size]) -> Mistake? {
  claim (result is none) == has_needs_met(menu, standard)

  for position in standard {
    layer = menu.layers[position]
    if lacks_base(layer, standard) and is_for_a_mixin(menu, layer) {
      return complaint(menu, dish, layer)
    }
  }

  none
}

// Each layer is with one that it's for, and beside none that it excludes.
pub spec fn is_allowed(menu: Menu, stack: [Size]) -> Bool {
  every position in stack {
    menu.layers.get(position) is some(layer)
      and (layer.only_for.is_empty() or any base in layer.only_for { stack.has(base) })
      and every rival in layer.excludes { not stack.has(rival) }
  }
}

// Returns why the menu doesn't allow this stack, or none if it does.
fn broken_rule(menu: Menu, dish: Size, stack: [Size]) -> Mistake? {
  claim (result is none) == is_allowed(menu, stack)

  for position in stack {
    layer = menu.layers[position]
    if lacks_base(layer, stack) { return complaint(menu, dish, layer) }
    if layer.excludes.first_where(rival => stack.has(rival)) is some(rival) {
      message = "{layer.name} can't be combined with {menu.layers[rival].name}"
      return Mistake { at: none, message }
    }
  }

  none
}

pub fn lacks_base(layer: Layer, stack: [Size]) -> Bool {
  not layer.only_for.is_empty() and not layer.only_for.any(base => stack.has(base))
}

fn is_for_a_mixin(menu: Menu, layer: Layer) -> Bool {
  layer.only_for.any(base => menu.layers[base].kind == :mixin)
}

// The mistake of a layer that has nothing it's for.
fn complaint(menu: Menu, dish: Size, layer: Layer) -> Mistake {
  bases = menu.names(layer.only_for).join(" or ")
  message = if is_for_a_mixin(menu, layer) {
    "{layer.name} needs {bases}"
  } else {
    "{layer.name} is for {bases}, not {menu.layers[dish].name}"
  }

  Mistake { at: none, message }
}

// Each option that has helpers and no `ingredients` is with a layer that asks for one of them.
pub spec fn has_helpers_asked_for(menu: Menu, standard: [Size], stack: [Size]) -> Bool {
  every position in stack { standard.has(position) or is_heeded(menu, stack, position) }
}

spec fn is_heeded(menu: Menu, stack: [Size], option: Size) -> Bool {
  menu.layers.get(option) is some(layer)
    and (layer.methods.has("ingredients")
      or (every method, _ in layer.methods { method == "price" or method == "instructions" })
      or any method, _ in layer.methods {
        method != "price" and method != "instructions" and any other in stack {
          menu.layers.get(other) is some(asker) and asker.asks_for.has(method)
        }
      })
}

// Returns why an option would be charged for and never reach the dish, or none if there's no such
// option. It doesn't depend on the sequence of the stack, except for which option is blamed.
fn unasked_helper(menu: Menu, standard: [Size], stack: [Size]) -> Mistake? {
  claim (result is none) == has_helpers_asked_for(menu, standard, stack)

  for done, position in stack {
    invariant every earlier in stack[..done] {
      standard.has(earlier) or is_heeded(menu, stack, earlier)
    }

    layer = menu.layers[position]
    if standard.has(position) or layer.methods.has("ingredients") { continue }
    helpers = layer.helpers()
    if helpers.is_empty() or helpers.any(helper => is_asked_for(menu, stack, helper)) { continue }
    return Mistake {
      at: layer.methods[helpers[0]].at,
      message: "no layer of this order asks for `{helpers[0]}`",
    }
  }

  none
}

fn is_asked_for(menu: Menu, stack: [Size], helper: Str) -> Bool {
  stack.any(position => menu.layers[position].asks_for.has(helper))
}
