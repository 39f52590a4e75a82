import server/scenarios { run_command, write_file }
import ./main { refused, with_tool }

fn words(text: Str) -> Value { :text(Mention { text }) }
fn food(name: Str) -> Value { :ingredient(Mention { text: name }) }
fn foods(names: Str) -> Value { :list(names.words().map(name => food(name))) }

test "money is multiplied exactly, and divided to the nearest cent" {
  expect Operator.multiply.apply(:number(3), :money(0.35)) == :money(1.05)
  expect Operator.divide.apply(:money(0.05), :number(2)) == :money(0.03)
  expect Operator.divide.apply(:money(-0.05), :number(2)) == :money(-0.03)
  expect Operator.divide.apply(:money(1.00), :number(-3)) == :money(-0.33)
  expect Operator.divide.apply(:number(7), :number(2)) == :number(3)
}

test "money and numbers don't mix" {
  operator = each(Operator.add, :subtract, :equal, :unequal, :less, :at_least)
  expect operator.apply(:money(1.00), :number(1)) fails Misuse {
    message: "can't use {operator.symbol} on money and a number",
  }
}

test "overflow and division by zero are refused" {
  too_large = Misuse { message: "the result is too large" }
  expect Operator.add.apply(:number(Int.max_value()), :number(1)) fails too_large
  expect Operator.multiply.apply(:money(2.00), :number(Int.max_value())) fails too_large
  expect Operator.divide.apply(:number(Int.min_value()), :number(-1)) fails too_large
  expect Operator.divide.apply(:money(1.00), :number(0)) fails Misuse {
    message: "can't divide by zero",
  }
}

test "no operands make an operator panic" (operator: Operator, left: Value, right: Value) {
  _ = operator.apply(left, right) catch _ { return }
}

test "text joins with anything but a list" {
  expect Operator.add.apply(words("Grill the "), food("beef_patty"))
    == words("Grill the beef patty")
  expect Operator.add.apply(:money(-0.50), words(" off")) == words("-$0.50 off")
  expect Operator.add.apply(words("Grill"), foods("beef")) fails adding_a_list()
}

test "a list's methods act on every item that's sought" {
  list = foods("bun beef ham beef").items()
  expect ListMethod.has.call(list, [foods("egg ham")]) == :truth(true)
  expect ListMethod.has.call(list, [foods("egg")]) == :truth(false)
  expect ListMethod.count.call(list, [foods("beef ham")]) == :number(3)
  expect ListMethod.without.call(list, [food("beef")]) == foods("bun ham")
  expect ListMethod.replace.call(list, [foods("beef"), foods("a b")]) == foods("bun a b ham a b")
  expect ListMethod.add_before.call(list, [foods("beef"), foods("a")])
    == foods("bun a beef ham a beef")
  expect ListMethod.add_after.call(list, [foods("beef"), foods("a")])
    == foods("bun beef a ham beef a")
}

test "a topping with nowhere to go is refused" {
  method = each(ListMethod.add_before, :add_after)
  expect method.call(foods("bun").items(), [food("beef"), foods("cheese")]) fails Misuse {
    message: "{method.name} can't find beef in the list",
  }
}

test "each value that's sought has to be of a kind that the list has, unless it's empty" {
  method = each(ListMethod.has, :count, :without, :replace)
  arguments = List.filled(method.arity, Value.list([food("bun"), words("onion")]))
  expect method.call(foods("bun onion").items(), arguments) fails Misuse {
    message: "{method.name} can't look for \"onion\", since nothing in the list is text",
  }

  expect method.call([food("onion"), words("bun")], arguments) succeeds
  expect method.call([], arguments) succeeds
}

const quoted_ingredient = `
  ingredient bun, beef, onion, pickles

  dish burger {
    ingredients = [bun, beef, onion, bun]
    price = $6
  }

  mixin no_onion { ingredients = next.without("onion") }
  mixin no_pickles { ingredients = next.without(pickles) }
  mixin untoasted { instructions = next.without("Toast") }
  `

test "leaving out an ingredient that's in quotes is refused, but not one that's absent"
    with scenarios {
  with_tool(() => {
    write_file("quotes.menu", quoted_ingredient)
    line = "quotes.menu:8:36: can't make burger with no_onion: without can't look for \"onion\", "
      + "since nothing in the list is text\n"
    expect run_command("quotes.menu burger no_onion") == refused(line)
    expect run_command("quotes.menu --check").stdout.starts_with("Refused\n  {line}\n")

    served = run_command("quotes.menu burger no_pickles untoasted")
    expect served.exit_code == 0 and served.stdout.ends_with("Ticket\n  BURGER\n")
  })
}
