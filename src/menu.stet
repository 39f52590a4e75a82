// A menu whose names have been checked, with its layers in the order that they apply.
import ./declarations { Declarations, Kind, Order, Relation }
import ./expression { Expression }
import ./lint
import ./mistake { Mistake }
import ./ordering
import ./reader { Name }
import ./value { Ingredient, Value }

// Everywhere else, a layer is known by its position in `layers`, where 0 applies first.
pub data Menu {
  layers: List<Layer>,
  foods: Map<Text, Value>,  // what the name of each ingredient and group stands for
  samples: List<Order>,
} where parents_come_first(layers)

pub data Layer {
  kind: Kind,
  name: Text,
  parents: List<Size>,
  comes_with: List<Size>,
  only_for: List<Size>,
  excludes: List<Size>,
  methods: Map<Text, Expression>,
}

pub fn parents_come_first(layers: [Layer]) -> Bool {
  every i in 0..layers.size { layers[i].parents.all(parent => parent < i) }
}

pub fn load(source: Str) -> Menu {
  written = declarations.parse(source)
  foods = define_foods(written)
  lint.check_methods(written.layers, foods)
  arranged = arrange(written.layers)
  index = Index.of(arranged)
  Menu { layers: arranged.map(layer => resolve(layer, index)), foods, samples: written.orders }
}

pub fn Menu.names(self, layers: [Size]) -> List<Text> { layers.map(layer => @layers[layer].name) }

fn define_foods(written: Declarations) -> Map<Text, Value> {
  var foods = Map<Text, Value>()
  for name in written.ingredients {
    define(edit foods, name, :ingredient(Ingredient { name: name.text }))
  }

  for group in written.groups {
    members = group.members.map(member => match foods.get(member.text) {
      some(:ingredient(ingredient)) => Value.ingredient(ingredient)
      else => fail Mistake { at: member.at, message: "no ingredient is named `{member.text}`" }
    })

    define(edit foods, group.name, :list(members))
  }

  foods
}

fn define<T>(edit known: Map<Text, T>, name: Name, take meaning: T) {
  if known.has(name.text) {
    fail Mistake { at: name.at, message: "`{name.text}` is defined twice" }
  }

  known[name.text] = meaning
}

// Finds the layers of one list by name.
type Index { by_name: Map<Text, (Size, Kind)> }

fn Index.of(layers: [declarations.Layer]) -> Index {
  var by_name = Map<Text, (Size, Kind)>()
  for position, layer in layers { define(edit by_name, layer.name, (position, layer.kind)) }
  Index { by_name }
}

fn Index.targets(self, layer: declarations.Layer, relation: Relation) -> List<Size> {
  layer.links.filter(link => link.relation == relation).map(link => {
    wanted = declarations.target_kind(layer.kind, relation) else panic("the parser allowed it")
    match @by_name.get(link.target.text) {
      some((position, kind)) if kind == wanted => position
      else => fail unknown_layer(wanted, link.target)
    }
  })
}

pub fn unknown_layer(kind: Kind, name: Name) -> Mistake {
  Mistake { at: name.at, message: "no {kind.name} is named `{name.text}`" }
}

// No rule orders a dish against a mixin, so listing the dishes first keeps them all beneath.
fn arrange(written: [declarations.Layer]) -> List<declarations.Layer> {
  layers = written.sorted_by(layer => layer.kind == :mixin)
  index = Index.of(layers)
  var beneath = layers.map(layer => index.targets(layer, :extends) + index.targets(layer, :after))
  for position, layer in layers {
    for upper in index.targets(layer, :before) { beneath[upper].push(position) }
  }

  order = ordering.linearize(beneath) catch circle {
    fail contradiction(circle.layers.map(position => layers[position].name))
  }

  order.map(position => layers[position])
}

fn contradiction(circle: [Name]) -> Mistake {
  lowers = (circle[1..] + circle[..1]).map(name => name.text).join(", which applies after ")
  Mistake {
    at: circle[0].at,
    message: "the layers have no consistent order: {circle[0].text} applies after {lowers}",
  }
}

fn resolve(layer: declarations.Layer, index: Index) -> Layer {
  var methods = Map<Text, Expression>()
  for method in layer.methods { define(edit methods, method.name, method.body) }
  Layer {
    kind: layer.kind,
    name: layer.name.text,
    parents: index.targets(layer, :extends),
    comes_with: index.targets(layer, :comes_with),
    only_for: index.targets(layer, :only_for),
    excludes: index.targets(layer, :excludes),
    methods,
  }
}
