// Checks the names inside methods, so that a slip shows when the menu is loaded and not when some
// customer picks that layer.
import ./declarations { Layer, asked_by_kiosk }
import ./expression { Expression }
import ./mistake { Mistake }
import ./value { Value }

pub fn check_methods(layers: [Layer], foods: Map<Text, Value>) {
  var defined = Set.of(asked_by_kiosk), called = Set.of(asked_by_kiosk)
  for layer in layers {
    defined.extend(layer.methods.map(method => method.name.text))
    called.add_all(layer.self_calls())
  }

  for layer in layers {
    for method in layer.methods { check_names(method.body, foods, defined) }
  }

  // A mixin that sets `prise` would otherwise be free.
  for layer in layers {
    unused = layer.methods.first_where(method => not called.has(method.name.text)) else continue
    fail Mistake { at: unused.name.at, message: "nothing calls the method `{unused.name.text}`" }
  }
}

fn check_names(body: Expression, foods: Map<Text, Value>, methods: Set<Text>) {
  body.each_part((part, variables) => {
    if part.form is :name(name) and not variables.has(name) and not foods.has(name) {
      hint = if methods.has(name) { ": to call the method, write self.{name}" } else { "" }
      fail Mistake { at: part.at, message: "no ingredient or group is named `{name}`{hint}" }
    }

    if part.form is :self_call(method) and not methods.has(method) {
      fail Mistake { at: part.at, message: "no layer defines `{method}`" }
    }
  })
}
