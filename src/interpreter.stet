// Runs the methods of one stack of layers.
part turning

import ./alignment { Alignment, align_by }
import ./expression { Expression, Link }
import ./menu { Menu }
import ./mistake { Mistake }
import ./value { Mention, Misuse, Money, Value, show_money }

// What a stack makes. Ingredients are in the order that they're assembled.
pub data Plate {
  ingredients: List<Mention>,
  instructions: List<Mention>,
  price: Money,
  calls: List<Call>,  // in the order that they began
}

// One run of one layer's method. `value` is none until it returns.
pub data Call { layer: Size, method: Text, depth: Size, value: Value? }

pub fn Call.answer(self) -> read Value {
  @value else panic("every call returned, since the dish was made")
}

// A trace asks what would be answered if these layers didn't define these methods.
pub data Omission { layers: List<Size> = [], methods: List<Text> = [] }

fn Omission.covers(self, layer: Size, method: Str) -> Bool {
  @layers.has(layer) and @methods.any(other => other == method)
}

// A method has no arguments and no effects, so it's run once and its answer is kept.
type Machine {
  menu: read Menu,
  stack: [Size],
  omitted: Omission = Omission {},
  calls: List<Call> = [],
  call_positions: Map<(Size, Text), Size> = Map(),
}
  claim every position, call in @calls {
    @call_positions.get((call.layer, call.method)) == position
  }
  // No run is ever forgotten.
  claim every method {
    @calls.size >= (old @calls).size and every position, call in old @calls {
      @calls[position].layer == call.layer and @calls[position].method == call.method
    }
  }

// The method that's running. `height` is its layer's position in the stack.
type Frame { height: Size, method: Text, depth: Size, variables: List<(Text, Value)> = [] }

// A stack that's only part of an order has a subtotal for its price, which may be below zero.
pub fn cook(menu: Menu, stack: [Size], is_part: Bool = false) -> Plate {
  claim if succeeds and not is_part { result.price >= 0 }

  // No method of a layer runs twice.
  claim if succeeds {
    every position, call in result.calls {
      not has_run(result.calls[..position], call.layer, call.method)
    }
  }

  // A method's body is only evaluated by `run`, which lists it among the calls.
  claim never uses Machine.evaluate except [Machine.run]

  var machine = Machine { menu, stack }
  ingredients = machine.ask("ingredients").items().map(item => match item {
    :ingredient(ingredient) => ingredient
    else => fail machine.bad_answer("ingredients", "can't hold {item.kind()}: {item.source()}")
  })

  instructions = machine.ask("instructions").items().map(item => match item {
    :text(step) => step
    else => fail machine.bad_answer("instructions", "can't hold {item.kind()}: {item.source()}")
  })

  price = match machine.ask("price") {
    :money(amount) if amount >= 0 or is_part => amount
    :money(amount) => fail machine.bad_answer("price", "is below zero: {show_money(amount)}")
    other => fail machine.bad_answer("price", "has to be money, not {other.kind()}")
  }

  Plate { ingredients, instructions, price, calls: take machine.calls }
}

// Returns what `next` would give for a method at that height, or none if it wouldn't work.
pub fn answer_beneath(
  menu: Menu,
  stack: [Size],
  omitted: Omission,
  height: Size,
  method: Str,
) -> Value? {
  var machine = Machine { menu, stack, omitted }
  machine.send(method, below: height, depth: 0, at: none) catch _ { return none }
}

spec fn has_run(calls: [Call], layer: Size, method: Str) -> Bool {
  any call in calls { call.layer == layer and call.method == method }
}

fn Machine.ask(edit self, method: Str) -> Value {
  @send(method, below: @stack.size, depth: 0, at: none) catch TooDeep {} {
    fail @bad_answer(method, "makes calls that are nested too deeply")
  }
}

// Blames the topmost definition of a method.
fn Machine.bad_answer(self, method: Str, complaint: Str) -> Mistake {
  at = @find(method, @stack.size).map(height => @body(height, method).at)
  Mistake { at, message: "`{method}` {complaint}" }
}

fn Machine.find(self, method: Str, below: Size) -> Size? {
  @stack[..below].find_last_where(layer => {
    @menu.layers[layer].methods.has(method) and not @omitted.covers(layer, method)
  })
}

fn Machine.body(self, height: Size, method: Str) -> read Expression {
  @menu.layers[@stack[height]].methods[method]
}

// Calls the highest definition of a method among the lowest `below` layers.
fn Machine.send(edit self, method: Str, below: Size, depth: Size, at: Size?) -> Value {
  height = @find(method, below) else {
    if method == "instructions" { return :list([]) }
    place = if below == @stack.size { "of this dish" } else { "beneath {@layer_name(below)}" }
    fail Mistake { at, message: "no layer {place} defines `{method}`" }
  }

  if @call_positions.get((@stack[height], Text(method))) is some(position) {
    answer = @calls[position].value
      else fail Mistake { at, message: "{@layer_name(height)}.{method} needs its own answer" }
    return answer.answered_by(position)
  }

  @run(height, method, depth)
}

fn Machine.run(edit self, height: Size, method: Str, depth: Size) -> Value {
  proved require height < @stack.size and not has_run(@calls, @stack[height], method)

  claim has_run(@calls, (old @stack)[height], method)

  layer = @stack[height]
  position = @calls.size
  @call_positions[(layer, Text(method))] = position
  @calls.push(Call { layer, method, depth, value: none })
  var frame = Frame { height, method, depth }
  menu = @menu
  value = @evaluate(menu.layers[layer].methods[method], edit frame)
  @calls[position].value = value
  value.answered_by(position)
}

fn Machine.layer_name(self, height: Size) -> Str { @menu.layers[@stack[height]].name }

fn Machine.evaluate(edit self, expression: Expression, edit frame: Frame) -> Value {
  max_depth 1000  // This only keeps the stack from overflowing.

  at = expression.at
  match expression.form {
    :literal(value) => value.called_for(at)
    :name(name) => match frame.variables.last_where(variable => variable.0 == name) {
      some((_, value)) => value
      none => @menu.foods[name].called_for(at)
    }
    :next => @send(frame.method, below: frame.height, depth: frame.depth + 1, at: at)
    :self_call(method) => @send(method, below: @stack.size, depth: frame.depth + 1, at: at)
    :list(parts) => {
      var items = List<Value>()
      for part in parts { items.append(@evaluate(part, edit frame).items()) }
      :list(items)
    }
    :negation(inner) => :truth(not truth(@evaluate(inner, edit frame), inner.at))
    :choice(condition, if_true, if_false) => {
      is_met = truth(@evaluate(condition, edit frame), condition.at)
      @evaluate(if is_met { if_true } else { if_false }, edit frame)
    }
    :for_each(variable, list, body) => {
      var items = List<Value>()
      for item in @evaluate(list, edit frame).items() {
        frame.variables.push((variable, item))
        items.append(@evaluate(body, edit frame).items())
        _ = frame.variables.pop()
      }

      :list(items)
    }
    :chain(first, links) => {
      var value = @evaluate(first, edit frame)
      for link in links {
        value = @follow(link, value, edit frame) catch Misuse(misuse) {
          fail Mistake { at: link.at, message: misuse.message }
        }
      }

      value
    }
  }
}

fn Machine.follow(edit self, link: Link, left: Value, edit frame: Frame) -> Value {
  match link.action {
    :operate(operator, right) =>
      operator.apply(left, @evaluate(right, edit frame)).called_for(link.at)
    :and_also(right) =>
      :truth(truth(left, link.at) and truth(@evaluate(right, edit frame), right.at))
    :or_else(right) => :truth(truth(left, link.at) or truth(@evaluate(right, edit frame), right.at))
    :call(method, arguments) =>
      method.call(left.items(), arguments.map(argument => @evaluate(argument, edit frame)))
  }
}

fn truth(value: Value, at: Size) -> Bool {
  :truth(truth) = value
    else fail Mistake { at, message: "expected true or false, but this is {value.kind()}" }
  truth
}
