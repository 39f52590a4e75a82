// Checks the names inside methods, so that a slip shows when the menu is loaded and not when some
// customer picks that layer.
import ./declarations { Layer }
import ./expression { Expression }
import ./mistake { Mistake }
import ./value { Value }

// The methods that the kiosk itself calls.
pub const asked_by_kiosk: List<Text> = ["ingredients", "price", "instructions"]

type Checker {
  foods: read Map<Text, Value>,
  defined: Set<Text>,
  called: Set<Text>,
  variables: List<Text> = [],
}

pub fn check_methods(layers: [Layer], foods: Map<Text, Value>) {
  var checker = Checker { foods, defined: Set.of(asked_by_kiosk), called: Set.of(asked_by_kiosk) }
  for layer in layers {
    checker.defined.extend(layer.methods.map(method => method.name.text))
  }

  for layer in layers {
    for method in layer.methods { checker.visit(method.body) }
  }

  // A mixin that sets `prise` would otherwise be free.
  for layer in layers {
    unused =
      layer.methods.first_where(method => not checker.called.has(method.name.text)) else continue
    fail Mistake { at: unused.name.at, message: "nothing calls the method `{unused.name.text}`" }
  }
}

fn Checker.visit(edit self, expression: Expression) {
  at = expression.at
  match expression.form {
    :literal(_) | :next => {}
    :name(name) => if not @variables.has(name) and not @foods.has(name) {
      hint = if @defined.has(name) { ": to call the method, write self.{name}" } else { "" }
      fail Mistake { at, message: "no ingredient or group is named `{name}`{hint}" }
    }
    :self_call(method) => {
      if not @defined.has(method) { fail Mistake { at, message: "no layer defines `{method}`" } }
      @called.add(method)
    }
    :list(items) => for item in items { @visit(item) }
    :negation(inner) => @visit(inner)
    :choice(condition, if_true, if_false) => {
      @visit(condition)
      @visit(if_true)
      @visit(if_false)
    }
    :for_each(variable, list, body) => {
      @visit(list)
      @variables.push(variable)
      @visit(body)
      _ = @variables.pop()
    }
    :chain(first, links) => {
      @visit(first)
      for link in links {
        match link.action {
          :operate(_, right) | :and_also(right) | :or_else(right) => @visit(right)
          :call(_, arguments) => for argument in arguments { @visit(argument) }
        }
      }
    }
  }
}
