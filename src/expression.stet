// The body of a method, and its parser.
import ./mistake { Mistake }
import ./reader { Reader }
import ./value { ListMethod, Operator, Value }

pub data Expression { form: Form, at: Size }

pub type Form =
  | literal(Value)
  | name(Text)  // an ingredient, a group or a loop's variable
  | next
  | self_call(method: Text)
  | list(List<Expression>)
  | negation(Expression)
  | choice(condition: Expression, if_true: Expression, if_false: Expression)
  | for_each(variable: Text, list: Expression, body: Expression)
  | chain(first: Expression, links: List<Link>)

// One step of a chain such as `a.count(b) * c + d`, which acts on the value so far. Keeping the
// steps in a list means that a long sum doesn't make a deep tree.
pub data Link { action: Action, at: Size }

pub type Action =
  | operate(Operator, Expression)
  | and_also(Expression)
  | or_else(Expression)
  | call(ListMethod, List<Expression>)

// Visits this expression and each that's inside it, as they're written, and whether or not they
// would run. Each comes with the variables of the loops that it's in.
pub fn Expression.each_part<E>(self, visit: fn(Expression, [Text]) fails E) {
  var variables = List<Text>()
  @walk(edit variables, visit)
}

pub fn Expression.has_part(self, is_sought: fn(Form) -> Bool) -> Bool {
  var is_found = false
  @each_part((part, _) => { is_found = is_found or is_sought(part.form) })
  is_found
}

fn Expression.walk<E>(self, edit variables: List<Text>, visit: fn(Expression, [Text]) fails E) {
  visit(self, variables)
  match @form {
    :literal(_) | :name(_) | :next | :self_call(_) => {}
    :list(items) => for item in items { item.walk(edit variables, visit) }
    :negation(inner) => inner.walk(edit variables, visit)
    :choice(condition, if_true, if_false) => {
      condition.walk(edit variables, visit)
      if_true.walk(edit variables, visit)
      if_false.walk(edit variables, visit)
    }
    :for_each(variable, list, body) => {
      list.walk(edit variables, visit)
      variables.push(variable)
      body.walk(edit variables, visit)
      _ = variables.pop()
    }
    :chain(first, links) => {
      first.walk(edit variables, visit)
      for link in links {
        match link.action {
          :operate(_, right) | :and_also(right) | :or_else(right) =>
            right.walk(edit variables, visit)
          :call(_, arguments) => for argument in arguments { argument.walk(edit variables, visit) }
        }
      }
    }
  }
}

// How tightly operators bind, from the loosest.
type Level = disjunction | conjunction | comparison | sum | product | operand

fn Level.admits(self, level: Level) -> Bool { Int(self) <= Int(level) }

pub fn parse(edit input: Reader) -> Expression {
  at = input.peek().at
  parse_at(edit input, :disjunction) catch TooDeep {} {
    fail Mistake { at, message: "this expression is nested too deeply" }
  }
}

// Parses an expression whose operators all bind at least as tightly as `loosest`.
fn parse_at(edit input: Reader, loosest: Level) -> Expression {
  max_depth 500  // This only keeps the stack from overflowing.

  at = input.peek().at
  first = Expression { form: parse_operand(edit input), at }
  var links = List<Link>()
  loop {
    link_at = input.peek().at
    action = parse_action(edit input, loosest) else break
    links.push(Link { action, at: link_at })
  }

  if links.is_empty() { first } else { Expression { form: :chain(first, links), at } }
}

fn parse_action(edit input: Reader, loosest: Level) -> Action? {
  if input.eat(".") { return parse_call(edit input) }
  if loosest.admits(:disjunction) and input.eat("or") {
    return :or_else(parse_at(edit input, :conjunction))
  }

  if loosest.admits(:conjunction) and input.eat("and") {
    return :and_also(parse_at(edit input, :comparison))
  }

  for operator in Operator.all {
    (level, right_level) = levels(operator)
    if loosest.admits(level) and input.eat(operator.symbol) {
      return :operate(operator, parse_at(edit input, right_level))
    }
  }

  none
}

// An operator's own level, and that of its right side.
table levels(operator: Operator) -> (Level, Level) {
  :multiply or :divide => (:product, :operand)
  :add or :subtract    => (:sum, :product)
  :equal or :unequal or :less or :at_most or :greater or :at_least => (:comparison, :sum)
}

fn parse_call(edit input: Reader) -> Action {
  name = input.name("a list's method")
  method = ListMethod.from_name(name.text) else {
    known = ListMethod.all.map(method => method.name).join(", ")
    fail Mistake { at: name.at, message: "a list has no method `{name.text}`, only {known}" }
  }

  input.demand("(")
  arguments = parse_items(edit input, ")")
  if arguments.size != method.arity {
    wanted = method.arity.with_noun("argument", "arguments")
    fail Mistake { at: name.at, message: "`{name.text}` takes {wanted}" }
  }

  :call(method, arguments)
}

fn parse_operand(edit input: Reader) -> Form {
  if input.eat("next") { return :next }
  if input.eat("not") { return :negation(parse_at(edit input, :comparison)) }
  if input.eat("[") { return :list(parse_items(edit input, "]")) }
  if input.eat("(") { return parse_until(edit input, ")").form }
  if input.eat("if") { return parse_choice(edit input) }
  if input.eat("self") {
    input.demand(".")
    return :self_call(input.name("a method's name").text)
  }

  if input.eat("for") {
    variable = input.name("a name for each item")
    input.demand("in")
    list = parse_until(edit input, "\{")
    return :for_each(variable.text, list, parse_until(edit input, "}"))
  }

  :literal(value) = copy input.peek().kind else return :name(input.name("a value").text)
  input.advance()
  :literal(value)
}

fn parse_choice(edit input: Reader) -> Form {
  max_depth 500  // Each `else if` is a level.

  condition = parse_until(edit input, "\{")
  if_true = parse_until(edit input, "}")
  input.demand("else")
  at = input.peek().at
  if input.eat("if") {
    return :choice(condition, if_true, Expression { form: parse_choice(edit input), at })
  }

  input.demand("\{")
  :choice(condition, if_true, parse_until(edit input, "}"))
}

fn parse_until(edit input: Reader, closer: Str) -> Expression {
  expression = parse_at(edit input, :disjunction)
  input.demand(closer)
  expression
}

// A comma may follow the last item.
fn parse_items(edit input: Reader, closer: Str) -> List<Expression> {
  var items = List<Expression>()
  while not input.eat(closer) {
    items.push(parse_at(edit input, :disjunction))
    if input.eat(closer) { break }
    if not input.eat(",") { fail input.expected("`,` or `{closer}`") }
  }

  items
}
