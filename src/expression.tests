// Writes an expression back with every grouping in parentheses.
fn Expression.grouped(self) -> Text {
  match @form {
    :literal(value) => value.source()
    :name(name) => name
    :next => "next"
    :self_call(method) => "self.{method}"
    :list(items) => "[{grouped_items(items)}]"
    :negation(inner) => "(not {inner.grouped()})"
    :choice(condition, yes, no) => "(if {condition.grouped()}: {yes.grouped()}; {no.grouped()})"
    :for_each(name, list, body) => "(for {name} in {list.grouped()}: {body.grouped()})"
    :chain(first, links) => {
      var text = first.grouped()
      for link in links {
        text = match link.action {
          :operate(operator, right) => "({text} {operator.symbol} {right.grouped()})"
          :and_also(right) => "({text} and {right.grouped()})"
          :or_else(right) => "({text} or {right.grouped()})"
          :call(method, arguments) => "{text}.{method.name}({grouped_items(arguments)})"
        }
      }

      text
    }
  }
}

fn grouped_items(items: [Expression]) -> Text { items.map(item => item.grouped()).join(", ") }

fn parsed(source: Str) -> Text {
  var input = Reader(source)
  expression = parse(edit input) catch mistake { return mistake.message }
  expression.grouped()
}

test "operators bind as in arithmetic, and from the left" {
  expect parsed("1 - 2 - 3 * 4 / 5") == "((1 - 2) - ((3 * 4) / 5))"
  expect parsed("(1 + 2) * 3") == "((1 + 2) * 3)"
  expect parsed("a or not b < 1 + 2 and c") == "(a or ((not (b < (1 + 2))) and c))"
  expect parsed("next + $1 * self.a.without(b).count(c)")
    == "(next + ($1.00 * self.a.without(b).count(c)))"
}

test "lists, choices and loops are parsed" {
  expect parsed("[a, [], next,]") == "[a, [], next]"
  expect parsed(`if a { 1 } else if b { 2 } else { 3 }`) == "(if a: 1; (if b: 2; 3))"
  expect parsed(`for x in next { [x, x] }.count(a)`) == "(for x in next: [x, x]).count(a)"
}

test "a mistake says what was expected" {
  expect parsed("1 +") == "expected a value, but found the end of the file"
  expect parsed("[a b]") == "expected `,` or `]`, but found `b`"
  expect parsed(`if a { 1 } price`) == "expected `else`, but found `price`"
  expect parsed("next.replace(a)") == "`replace` takes 2 arguments"
  expect parsed("next.sort()").starts_with("a list has no method `sort`, only has, count,")
}

test "deep nesting is refused, and doesn't overflow the stack" {
  expect parsed(each("(", "[", "not ", `if a { 1 } else `).repeat(5000))
    == "this expression is nested too deeply"
}
