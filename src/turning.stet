// Finds the options whose helpers turned the `if` that picked an ingredient. The method is run
// again beside a cooking that lacks those helpers, and each `if` is put to both.
part of interpreter

// Those options, for each ingredient in the answer to one call.
pub type Turners { by_ingredient: List<List<Size>> }

pub fn Turners.of(self, nth: Size) -> [Size] { @by_ingredient[nth] }
pub fn Turners.is_empty(self) -> Bool { @by_ingredient.all(options => options.is_empty()) }

// Returns the turners of each of these calls, which are the ones that cooking the stack's
// ingredients made.
pub fn turners(menu: Menu, stack: [Size], options: [Size], calls: [Call]) -> List<Turners> {
  var found = calls.map(call => Turners {
    by_ingredient: List.filled(call.answer().ingredients().size, List<Size>()),
  })

  suspects = options.filter(option => not menu.layers[option].helpers().is_empty())
  if suspects.is_empty() { return found }
  may_pick = calls.map(call => has_choice(menu.layers[call.layer].methods[call.method]))
  if not may_pick.has(true) { return found }

  helpers = Set.of(suspects.flat_map(option => menu.layers[option].helpers())).keys()
  var cookings = Cookings { real: Machine { menu, stack }, helpers }
  _ = cookings.real.ask("ingredients") catch _ { panic("the dish was made") }
  for at, option in reverse suspects {
    cookings.others.clear()
    for position, call in calls {
      if may_pick[position] {
        cookings.judge(edit found[position], call, option, suspects[at..])
      }
    }
  }

  found
}

fn has_choice(body: Expression) -> Bool { body.has_part(form => form is :choice(..)) }

// The order's own cooking, and those that lack some options' helpers.
type Cookings { real: Machine, helpers: List<Text>, others: Map<List<Size>, Machine> = Map() }

// Names an option for each ingredient that needs its helpers. Where either of two would do, neither
// is needed alone. So it's also left out along with the later ones that weren't named, which names
// the first to apply. `from_option` is the option and those after it.
fn Cookings.judge(edit self, edit turners: Turners, call: Call, option: Size, from_option: [Size]) {
  alone = @picked(call, without: [option])
  var together = Map<List<Size>, List<Bool>>()
  for nth, edit named in turners.by_ingredient {
    if not together.has(named) {
      unnamed = from_option.filter(other => not named.has(other))
      together[named] = @picked(call, without: unnamed)
    }

    if alone[nth] or together[named][nth] { named.push(option) }
  }
}

// Returns whether each ingredient in a call's answer was picked by an `if` that would go another
// way without the helpers of these options.
fn Cookings.picked(edit self, call: Call, without: [Size]) -> List<Bool> {
  (menu, stack) = (@real.menu, @real.stack)
  if not @others.has(without) {
    omitted = Omission { layers: copy without, methods: @helpers }
    @others[copy without] = Machine { menu, stack, omitted }
  }

  height = stack.find(call.layer) else panic("only the stack's layers are called")
  scope = Scope { height, method: call.method, variables: [] }
  body = menu.layers[call.layer].methods[call.method]
  answer = rerun(body, scope, edit @real, edit @others[without]) catch _ {
    panic("the method has run this way before")
  }

  answer.ingredients().map(ingredient => ingredient.is_picked)
}

// Where an expression is, in both cookings.
type Scope { height: Size, method: Str, variables: List<Variable> }

// A loop's item, and what stands in its place in the other cooking.
type Variable { name: Text, real: Value, other: Value, is_from_self: Bool }

fn Scope.frame(self, value: fn(Variable) -> Value) -> Frame {
  variables = @variables.map(variable => (Text(variable.name), value(variable)))
  Frame { height: @height, method: @method, depth: 0, variables }
}

// Whether an expression has a `self.` call, or a variable that's from a list that has one.
fn Scope.looks_at_self(self, expression: Expression) -> Bool {
  expression.has_part(form => match form {
    :self_call(_) => true
    :name(name) => @variables.last_where(variable => variable.name == name)?.is_from_self == true
    else => false
  })
}

fn Scope.real_value(self, expression: Expression, edit real: Machine) -> Value {
  var frame = @frame(variable => variable.real)
  real.evaluate(expression, edit frame)
}

fn Scope.other_value(self, expression: Expression, edit other: Machine) -> Value? {
  var frame = @frame(variable => variable.other)
  other.evaluate(expression, edit frame) catch _ { return none }
}

// Returns an expression's real value. An ingredient is marked with `is_picked` if it came from an
// `if` that goes another way, or can't be answered, in the other cooking.
fn rerun(expression: Expression, scope: Scope, edit real: Machine, edit other: Machine) -> Value {
  match expression.form {
    :list(parts) => :list(parts.flat_map(part => rerun(part, scope, edit real, edit other).items()))
    :choice(condition, if_true, if_false) => {
      is_met = scope.real_value(condition, edit real) == :truth(true)
      taken = rerun(if is_met { if_true } else { if_false }, scope, edit real, edit other)
      is_turned = scope.looks_at_self(condition)
        and scope.other_value(condition, edit other) != Value.truth(is_met)
      if not is_turned { return taken }
      untaken = if is_met { if_false } else { if_true }
      marked(taken, rerun(untaken, scope, edit real, edit other) catch _ { Value.list([]) })
    }
    :for_each(name, list, body) => {
      items = rerun(list, scope, edit real, edit other).items()
      others = counterparts(items, scope.other_value(list, edit other))
      is_from_self = scope.looks_at_self(list)
      var answers = List<Value>(), inner = copy scope
      for nth, item in items {
        inner.variables.push(Variable { name, real: item, other: others[nth], is_from_self })
        answers.append(rerun(body, inner, edit real, edit other).items())
        _ = inner.variables.pop()
      }

      :list(answers)
    }
    :chain(first, links) => {
      var value = rerun(first, scope, edit real, edit other)
      var frame = scope.frame(variable => variable.real)
      for link in links {
        value = if link.action is :call(method, arguments) {
          method.call(value.items(), arguments.map(one => rerun(one, scope, edit real, edit other)))
        } else {
          real.follow(link, value, edit frame)
        }
      }

      value
    }
    :literal(_) | :name(_) | :next | :self_call(_) | :negation(_) =>
      scope.real_value(expression, edit real)
  }
}

// Marks each ingredient of the branch that was taken, unless the other would give it anyway.
fn marked(taken: Value, untaken: Value) -> Value {
  var items = taken.items()
  anyway = untaken.items().filter(item => not (item is :ingredient(one) and one.is_picked))
  for nth, source in align_values(anyway, items).kept(anyway.map(item => item.source())) {
    if source is none and edit items[nth] is :ingredient(ingredient) { ingredient.is_picked = true }
  }

  if taken is :list(_) { :list(items) } else { items[0] }
}

// Returns the item that stands in the place of each, or else that item itself. With these, a
// `meatless` doesn't turn `if item == self.patty`, since it changes both sides.
fn counterparts(items: [Value], other_list: Value?) -> List<Value> {
  others = other_list.map(list => list.items()) else []
  alignment = align_values(items, others)
  var found = List<Value>(), start = alignment.first.size
  for nth, piece in alignment.became {
    found.push(if piece.is_empty() { items[nth] } else { others[start] })
    start += piece.size
  }

  found
}

// Ingredients that were called for in the same place are matched first.
fn align_values(before: [Value], after: [Value]) -> Alignment {
  (old_texts, new_texts) = (before.map(item => item.source()), after.map(item => item.source()))
  align_by(old_texts, new_texts, keys_of(before, old_texts), keys_of(after, new_texts))
}

// The later copies of an ingredient count as new, and so does one that's picked, so their keys
// leave out where they were called for.
fn keys_of(items: [Value], texts: [Text]) -> List<(Str, Size?)> {
  var seen = Set<Mention>()
  List.filled_by(items.size, nth => match items[nth] {
    :ingredient(one) if not one.is_picked and seen.add(one) => (texts[nth][..], one.at)
    else => (texts[nth][..], none)
  })
}
