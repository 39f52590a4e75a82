// A menu file as it's written, before its names are checked, and its parser.
import ./expression { Expression }
import ./mistake { Mistake }
import ./reader { Name, Reader }

pub data Declarations {
  ingredients: List<Name> = [],
  groups: List<Group> = [],
  layers: List<Layer> = [],
  orders: List<Order> = [],
}

pub data Group { name: Name, members: List<Name> }
pub data Layer { kind: Kind, name: Name, links: List<Link>, methods: List<Method> }
pub data Method { name: Name, body: Expression }
pub data Order { dish: Name, taps: List<Name> }
pub type Kind = dish | mixin

// The methods that the kiosk itself calls. Any other is a helper.
pub const asked_by_kiosk: List<Text> = ["ingredients", "price", "instructions"]

// Returns each name that follows `self.` in its methods.
pub fn Layer.self_calls(self) -> Set<Text> {
  var called = Set<Text>()
  for method in @methods {
    method.body.each_part((part, _) => if part.form is :self_call(name) { called.add(name) })
  }

  called
}

// One name in a layer's heading, such as `double` in `mixin meatless after double`.
pub data Link { relation: Relation, target: Name }

pub table Relation | keyword: Str {
  extends          | "extends"
  comes_with       | "with"
  only_for         | "for"
  after            | "after"
  before           | "before"
  excludes         | "excludes"
}

// Returns the kinds of layer that a relation may name: none if the owner can't have that relation.
pub table target_kinds(owner: Kind, relation: Relation) -> List<Kind> {
  :dish  | :extends or :after or :before              => [:dish]
  :dish  | :comes_with                                => [:mixin]
  :dish  | :only_for or :excludes                     => []
  :mixin | :extends or :after or :before or :excludes => [:mixin]
  :mixin | :only_for                                  => [:dish, :mixin]
  :mixin | :comes_with                                => []
}

pub fn any_of(kinds: [Kind]) -> Text { kinds.map(kind => kind.name).join(" or ") }

pub fn parse(source: Str) -> Declarations {
  var input = Reader(source), found = Declarations {}
  while input.peek().kind is not :end {
    if input.eat("ingredient") {
      found.ingredients.append(parse_names(edit input, "an ingredient's name"))
    } else if input.eat("group") {
      found.groups.push(parse_group(edit input))
    } else if input.eat("dish") {
      found.layers.push(parse_layer(edit input, :dish))
    } else if input.eat("mixin") {
      found.layers.push(parse_layer(edit input, :mixin))
    } else if input.eat("order") {
      found.orders.push(parse_order(edit input))
    } else {
      fail input.expected("`ingredient`, `group`, `dish`, `mixin` or `order`")
    }
  }

  found
}

fn parse_names(edit input: Reader, what: Str) -> List<Name> {
  var names: List<Name> = [input.name(what)]
  while input.eat(",") { names.push(input.name(what)) }
  names
}

fn parse_group(edit input: Reader) -> Group {
  name = input.name("a group's name")
  input.demand("=")
  Group { name, members: parse_names(edit input, "an ingredient's name") }
}

fn parse_order(edit input: Reader) -> Order {
  dish = input.name("a dish's name")
  Order {
    dish,
    taps: if input.eat("with") { parse_names(edit input, "a mixin's name") } else { [] },
  }
}

fn parse_layer(edit input: Reader, kind: Kind) -> Layer {
  name = input.name("a {kind.name}'s name")
  links = parse_links(edit input, kind)
  input.demand("\{")
  var methods = List<Method>()
  while not input.eat("}") {
    method_name = input.name("a method's name or `}`")
    input.demand("=")
    methods.push(Method { name: method_name, body: expression.parse(edit input) })
  }

  Layer { kind, name, links, methods }
}

fn parse_links(edit input: Reader, owner: Kind) -> List<Link> {
  var links = List<Link>()
  loop {
    at = input.peek().at
    relation = Relation.all.first_where(relation => input.eat(relation.keyword)) else return links
    kinds = target_kinds(owner, relation)
    if kinds.is_empty() {
      fail Mistake { at, message: "a {owner.name} can't have `{relation.keyword}`" }
    }

    for target in parse_names(edit input, "a {any_of(kinds)}'s name") {
      links.push(Link { relation, target })
    }
  }
}
