// A menu whose names have been checked, with its layers in the order that they apply.
import ./declarations { Declarations, Kind, Order, Relation, asked_by_kiosk }
import ./expression { Expression }
import ./lint
import ./mistake { Mistake }
import ./ordering
import ./reader { Name }
import ./value { Mention, Value }

// Everywhere else, a layer is known by its position in `layers`, where 0 applies first.
pub data Menu {
  layers: List<Layer>,
  foods: Map<Text, Value>,  // what the name of each ingredient and group stands for
  samples: List<Order>,
} where parents_come_first(layers) and parents_share_kind(layers)

pub data Layer {
  kind: Kind,
  name: Text,
  parents: List<Size>,
  after: List<Size>,
  before: List<Size>,
  comes_with: List<Size>,
  only_for: List<Size>,
  excludes: List<Size>,
  methods: Map<Text, Expression>,  // as they're written
  asks_for: Set<Text>,             // each name that follows `self.` in them
}

pub fn parents_come_first(layers: [Layer]) -> Bool {
  every i in 0..layers.size { layers[i].parents.all(parent => parent < i) }
}

pub fn parents_share_kind(layers: [Layer]) -> Bool {
  layers.all(layer => layer.parents.all(parent => layers.get(parent)?.kind == layer.kind))
}

pub fn load(source: Str) -> Menu { build(declarations.parse(source)) }

fn build(take written: Declarations) -> Menu {
  // Every layer that's written is on the menu, and its heading is followed.
  claim if succeeds {
    every layer in written.layers {
      any position in 0..result.layers.size { follows_heading(result.layers, position, layer) }
    }
  }

  foods = define_foods(written)
  lint.check_methods(written.layers, foods)
  arranged = arrange(written.layers)
  index = Index.of(arranged)
  layers = arranged.map(layer => resolve(layer, index))
  prove every position, layer in arranged { follows_heading(layers, position, layer) }
  Menu { layers, foods, samples: written.orders }
}

// The layer at this position is linked to just those that its heading names, and is on the side of
// each that it asks for.
spec fn follows_heading(layers: [Layer], position: Int, written: declarations.Layer) -> Bool {
  layers.get(position) is some(layer)
    and layer.name == written.name.text
    and layer.kind == written.kind
    and every at, other in layers {
      is_linked_as_written(layer, written, other.name, at)
        and (at < position or not says(written, :extends, other.name))
        and (at < position or not says(written, :after, other.name))
        and (at < position or not says(written, :only_for, other.name))
        and (at > position or not says(written, :before, other.name))
    }
}

spec fn is_linked_as_written(
  layer: Layer,
  written: declarations.Layer,
  other: Text,
  at: Int,
) -> Bool {
  layer.parents.has(at) == says(written, :extends, other)
    and layer.after.has(at) == says(written, :after, other)
    and layer.before.has(at) == says(written, :before, other)
    and layer.comes_with.has(at) == says(written, :comes_with, other)
    and layer.only_for.has(at) == says(written, :only_for, other)
    and layer.excludes.has(at) == says(written, :excludes, other)
}

spec fn says(layer: declarations.Layer, relation: Relation, target: Text) -> Bool {
  any link in layer.links { link.relation == relation and link.target.text == target }
}

spec fn goes_above(upper: declarations.Layer, lower: declarations.Layer) -> Bool {
  says(upper, :extends, lower.name.text)
    or says(upper, :after, lower.name.text)
    or says(upper, :only_for, lower.name.text)
    or says(lower, :before, upper.name.text)
}

pub fn Menu.names(self, layers: [Size]) -> List<Text> { layers.map(layer => @layers[layer].name) }

// Returns its methods that the kiosk doesn't call, as they're written.
pub fn Layer.helpers(self) -> List<Text> {
  var helpers = @methods.keys()
  helpers.retain(method => not asked_by_kiosk.has(method))
  helpers
}

fn define_foods(written: Declarations) -> Map<Text, Value> {
  var foods = Map<Text, Value>()
  for name in written.ingredients {
    define(edit foods, name, :ingredient(Mention { text: name.text }))
  }

  for group in written.groups {
    members = group.members.map(member => match foods.get(member.text) {
      some(:ingredient(ingredient)) => Value.ingredient(ingredient)
      else => fail Mistake { at: member.at, message: "no ingredient is named `{member.text}`" }
    })

    define(edit foods, group.name, :list(members))
  }

  foods
}

fn define<T>(edit known: Map<Text, T>, name: Name, take meaning: T) {
  if known.has(name.text) {
    fail Mistake { at: name.at, message: "`{name.text}` is defined twice" }
  }

  known[name.text] = meaning
}

// Finds the layers of one list by name.
type Index { by_name: Map<Text, (Size, Kind)>, layers: ProofOnly<List<declarations.Layer>> }
  claim every position, layer in @layers {
    @by_name.get(layer.name.text) is some((at, _)) and at == position
  }
  claim every name, entry in @by_name {
    entry.0 < @layers.size and @layers[entry.0].name.text == name
  }

fn Index.of(layers: [declarations.Layer]) -> Index {
  claim if succeeds { identical(result.layers[..], layers) }

  var by_name = Map<Text, (Size, Kind)>()
  for position, layer in layers { define(edit by_name, layer.name, (position, layer.kind)) }
  Index { by_name, layers: proof_only(layers) }
}

fn Index.targets(self, layer: declarations.Layer, relation: Relation) -> List<Size> {
  claim if succeeds {
    every at, other in @layers { result.has(at) == says(layer, relation, other.name.text) }
  }

  layer.links.filter(link => link.relation == relation).map(link => {
    wanted = declarations.target_kinds(layer.kind, relation)
    match @by_name.get(link.target.text) {
      some((position, kind)) if wanted.has(kind) => position
      else => fail unknown_layer(wanted, link.target)
    }
  })
}

// Returns the layers that this one's own heading puts beneath it.
fn Index.lowers(self, layer: declarations.Layer) -> List<Size> {
  claim if succeeds {
    every at, other in @layers {
      result.has(at)
        == (says(layer, :extends, other.name.text)
          or says(layer, :after, other.name.text)
          or says(layer, :only_for, other.name.text))
    }
  }

  @targets(layer, :extends) + @targets(layer, :after) + @targets(layer, :only_for)
}

pub fn unknown_layer(kinds: [Kind], name: Name) -> Mistake {
  Mistake { at: name.at, message: "no {declarations.any_of(kinds)} is named `{name.text}`" }
}

// No rule puts a dish above a mixin, so listing the dishes first keeps them all beneath.
fn arrange(written: [declarations.Layer]) -> List<declarations.Layer> {
  claim if succeeds {
    every layer in written { result.has(layer) }
  }

  claim if succeeds {
    every upper in 0..result.size {
      every lower in 0..result.size {
        if goes_above(result[upper], result[lower]) { lower < upper }
      }
    }
  }

  layers = written.sorted_by(layer => layer.kind == :mixin)
  beneath = find_rules(layers)
  order = ordering.linearize(beneath) catch circle {
    fail contradiction(circle.layers.map(position => layers[position].name))
  }

  prove every upper in 0..order.size {
    every lower in 0..order.size {
      if beneath[order[upper]].has(order[lower]) { lower < upper }
    }
  }

  order.map(position => layers[position])
}

// Returns the layers that have to be beneath each one.
fn find_rules(layers: [declarations.Layer]) -> List<List<Size>> {
  claim if succeeds {
    result.size == layers.size and every upper in 0..layers.size {
      every lower in 0..layers.size {
        result[upper].has(lower) == goes_above(layers[upper], layers[lower])
      }
    }
  }

  index = Index.of(layers)
  var beneath = layers.map(layer => index.lowers(layer))
  for position, layer in layers {
    invariant beneath.size == layers.size and every upper in 0..layers.size {
      every lower in 0..layers.size {
        beneath[upper].has(lower)
          == (says(layers[upper], :extends, layers[lower].name.text)
            or says(layers[upper], :after, layers[lower].name.text)
            or says(layers[upper], :only_for, layers[lower].name.text)
            or (lower < position and says(layers[lower], :before, layers[upper].name.text)))
      }
    }

    put_beneath(edit beneath, position, index.targets(layer, :before))
  }

  beneath
}

fn put_beneath(edit beneath: List<List<Size>>, layer: Size, uppers: [Size]) {
  claim beneath.size == (old beneath).size and every upper in 0..beneath.size {
    every lower in 0..beneath.size {
      beneath[upper].has(lower)
        == ((old beneath)[upper].has(lower) or (lower == layer and uppers.has(upper)))
    }
  }

  for upper in uppers { beneath[upper].push(layer) }
}

fn contradiction(circle: [Name]) -> Mistake {
  lowers = (circle[1..] + circle[..1]).map(name => name.text).join(", which applies after ")
  Mistake {
    at: circle[0].at,
    message: "the layers have no consistent order: {circle[0].text} applies after {lowers}",
  }
}

fn resolve(layer: declarations.Layer, index: Index) -> Layer {
  claim if succeeds { result.name == layer.name.text and result.kind == layer.kind }
  claim if succeeds {
    every at, other in index.layers { is_linked_as_written(result, layer, other.name.text, at) }
  }

  var methods = Map<Text, Expression>()
  for method in layer.methods { define(edit methods, method.name, method.body) }
  Layer {
    kind: layer.kind,
    name: layer.name.text,
    parents: index.targets(layer, :extends),
    after: index.targets(layer, :after),
    before: index.targets(layer, :before),
    comes_with: index.targets(layer, :comes_with),
    only_for: index.targets(layer, :only_for),
    excludes: index.targets(layer, :excludes),
    methods,
    asks_for: layer.self_calls(),
  }
}
