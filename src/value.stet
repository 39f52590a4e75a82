// The values that a menu's methods compute, and the operations on them.

pub type Money = Decimal(2)

pub type Value =
  | number(Int)
  | money(Money)
  | truth(Bool)
  | text(Mention)
  | ingredient(Mention)
  | list(List<Value>)  // Lists are flat: one that's put in another is spliced into it.

// A text or an ingredient's name, with what a trace needs to tell one cheese from another. A menu's
// methods see only the `text`, so they compare values by `equals` and not by `==`.
pub data Mention {
  text: Text,
  at: Size? = none,            // where in the file the menu called for it
  taken_from: Source? = none,  // the last answer that passed this ingredient on
  is_picked: Bool = false,     // whether turning.stet found that a turned `if` picked it
}

// The nth ingredient in the answer to one of a cooking's calls.
pub data Source { call: Size, nth: Size }

pub fn texts_of(mentions: [Mention]) -> List<Text> { mentions.map(mention => mention.text) }

// This is the same for an item in two cookings, whichever calls passed it on.
pub fn Mention.as_called_for(self) -> (Str, Size?) { (@text, @at) }

// An operation that can't be done. The interpreter adds where it was tried.
pub data Misuse { message: Text }

pub table Operator | symbol: Str {
  add              | "+"
  subtract         | "-"
  multiply         | "*"
  divide           | "/"
  equal            | "=="
  unequal          | "!="
  less             | "<"
  at_most          | "<="
  greater          | ">"
  at_least         | ">="
}

// The methods that every list has.
pub table ListMethod | arity: Int {
  has                | 1
  count              | 1
  without            | 1
  replace            | 2
  add_before         | 2
  add_after          | 2
}

pub fn show_money(amount: Money) -> Text { show_cents(amount.units) }

pub fn show_cents(cents: i128) -> Text {
  sign = if cents < 0 { "-" } else { "" }
  "{sign}${cents.abs() / 100}.{Int(cents.abs() % 100).zero_pad(2)}"
}

// Returns an ingredient's name as the kitchen reads it.
pub fn spoken(name: Str) -> Text { name.replace("_", " ") }

// Returns the value as a menu author would write it.
pub fn Value.source(self) -> Text {
  match self {
    :number(number) => "{number}"
    :money(amount) => show_money(amount)
    :truth(truth) => "{truth}"
    :text(mention) => "\"" + mention.text.replace("\\", "\\\\").replace("\"", "\\\"") + "\""
    :ingredient(ingredient) => ingredient.text
    :list(items) => "[" + items.map(item => item.source()).join(", ") + "]"
  }
}

pub fn Value.kind(self) -> Str {
  match self {
    :number(_) => "a number"
    :money(_) => "money"
    :truth(_) => "true or false"
    :text(_) => "text"
    :ingredient(_) => "an ingredient"
    :list(_) => "a list"
  }
}

// Wherever a list is wanted, any other value stands for a list of just itself.
pub fn Value.items(take self) -> List<Value> {
  match take self {
    :list(items) => items
    other => [other]
  }
}

pub fn Value.ingredients(self) -> List<Mention> {
  match self {
    :ingredient(ingredient) => [ingredient]
    :list(items) =>
      items.filter_map(item => if item is :ingredient(ingredient) { ingredient } else { none })
    else => []
  }
}

pub fn Value.called_for(self, at: Size) -> Value {
  match self {
    :text(mention) => :text(Mention { ..mention, at })
    :ingredient(ingredient) => :ingredient(Mention { ..ingredient, at })
    :list(items) => :list(items.map(item => item.called_for(at)))
    else => self
  }
}

pub fn Value.answered_by(take self, call: Size) -> Value {
  var answer = self, nth: Size = 0
  if edit answer is :ingredient(ingredient) { ingredient.taken_from = Source { call, nth } }
  if edit answer is :list(items) {
    for edit item in items {
      if edit item is :ingredient(ingredient) {
        ingredient.taken_from = Source { call, nth }
        nth += 1
      }
    }
  }

  answer
}

fn Value.equals(self, other: Value) -> Bool {
  match (self, other) {
    (:text(a), :text(b)) => a.text == b.text
    (:ingredient(a), :ingredient(b)) => a.text == b.text
    (:list(a), :list(b)) => a.size == b.size and every i in 0..a.size { a[i].equals(b[i]) }
    else => self == other
  }
}

fn Value.is_among(self, sought: [Value]) -> Bool { sought.any(other => @equals(other)) }

pub fn Operator.apply(self, left: Value, right: Value) -> Value {
  match (self, left, right) {
    (:add, :number(a), :number(b)) => :number(in_range(a.checked_add(b)))
    (:add, :money(a), :money(b)) => :money(in_range(a.checked_add(b)))
    (:add, :text(_), _) | (:add, _, :text(_)) =>
      :text(Mention { text: as_words(left) + as_words(right) })
    (:subtract, :number(a), :number(b)) => :number(in_range(a.checked_sub(b)))
    (:subtract, :money(a), :money(b)) => :money(in_range(a.checked_sub(b)))
    (:multiply, :number(a), :number(b)) => :number(in_range(a.checked_mul(b)))
    (:multiply, :money(a), :number(b)) | (:multiply, :number(b), :money(a)) =>
      :money(in_range(a.mul_div(b, 1, :half_up)))
    (:divide, _, :number(0)) => fail Misuse { message: "can't divide by zero" }
    (:divide, :number(a), :number(b)) => :number(in_range(a.checked_div(b)))
    (:divide, :money(a), :number(b)) => :money(in_range(a.mul_div(1, b, :half_up)))
    (:equal, _, _) if are_equal(left, right) is some(is_equal) => :truth(is_equal)
    (:unequal, _, _) if are_equal(left, right) is some(is_equal) => :truth(not is_equal)
    (:less, _, _) if amounts(left, right) is some((a, b)) => :truth(a < b)
    (:at_most, _, _) if amounts(left, right) is some((a, b)) => :truth(a <= b)
    (:greater, _, _) if amounts(left, right) is some((a, b)) => :truth(a > b)
    (:at_least, _, _) if amounts(left, right) is some((a, b)) => :truth(a >= b)
    (:add, :list(_), _) | (:add, _, :list(_)) => fail adding_a_list()
    else => fail Misuse { message: "can't use {@symbol} on {left.kind()} and {right.kind()}" }
  }
}

fn in_range<T>(take result: T?) -> T {
  result else fail Misuse { message: "the result is too large" }
}

// Returns none if these can't be compared.
fn are_equal(left: Value, right: Value) -> Bool? {
  if left.kind() == right.kind() { return left.equals(right) }
  if left is not :list(_) and right is not :list(_) { return none }
  Value.list(left.items()).equals(:list(right.items()))
}

fn amounts(left: Value, right: Value) -> (Int, Int)? {
  match (left, right) {
    (:number(a), :number(b)) => (a, b)
    (:money(a), :money(b)) => (a.units, b.units)
    else => none
  }
}

fn as_words(value: Value) -> Text {
  match value {
    :text(mention) => mention.text
    :ingredient(ingredient) => spoken(ingredient.text)
    :number(_) | :money(_) | :truth(_) => value.source()
    :list(_) => fail adding_a_list()
  }
}

fn adding_a_list() -> Misuse {
  Misuse { message: "can't use + on a list: write [a, b] to join two" }
}

// The first argument says which items to look for, and the second what to put in.
pub fn ListMethod.call(self, list: [Value], arguments: [Value]) -> Value {
  require arguments.size == @arity

  // A value that could never match isn't taken for one that's absent, and no other search fails.
  claim if self is not :add_before | :add_after {
    succeeds
      == (list.is_empty() or every value in arguments[0].items() {
        any item in list { are_same_kind(item, value) }
      })
  }

  sought = arguments[0].items()

  // Finding nothing here would serve the onion to someone who asked for `without("onion")`.
  if self is :has | :count | :without | :replace and first_misfit(list, sought) is some(value) {
    reason = "nothing in the list is {value.kind()}"
    fail Misuse { message: "{@name} can't look for {value.source()}, since {reason}" }
  }

  match self {
    :has => :truth(list.any(item => item.is_among(sought)))
    :count => :number(list.count(item => item.is_among(sought)))
    :without => rewrite(list, sought, _ => [])
    :replace => rewrite(list, sought, _ => arguments[1].items())

    // Adding nothing here would leave a customer paying for a topping that never arrives.
    :add_before | :add_after if not list.any(item => item.is_among(sought)) => fail Misuse {
      message: "{@name} can't find {arguments[0].source()} in the list",
    }
    :add_before => rewrite(list, sought, item => with_before(item, arguments[1]))
    :add_after => rewrite(list, sought, item => item.items() + arguments[1].items())
  }
}

// Returns a sought value of a kind that none of the items is. An empty list may be of any kind.
fn first_misfit(list: [Value], sought: [Value]) -> read Value? {
  if list.is_empty() { return none }
  sought.first_where(value => not list.any(item => item.kind() == value.kind()))
}

spec fn are_same_kind(one: Value, other: Value) -> Bool {
  (one, other) is (:number(_), :number(_))
    | (:money(_), :money(_))
    | (:truth(_), :truth(_))
    | (:text(_), :text(_))
    | (:ingredient(_), :ingredient(_))
    | (:list(_), :list(_))
}

fn with_before(item: Value, added: Value) -> List<Value> {
  var items = added.items() + item.items()

  // More of the same goes behind the original, so that the ticket has both on the original's line.
  if items[0].equals(item) { items.swap(0, items.size - 1) }
  items
}

fn rewrite(list: [Value], sought: [Value], replacement: fn(Value) -> List<Value>) -> Value {
  :list(list.flat_map(item => if item.is_among(sought) { replacement(item) } else { item.items() }))
}
