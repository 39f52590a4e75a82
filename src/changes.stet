// The changes that turn the standard dish's ingredients into an order's.
import ./alignment { cut }
import ./value { spoken }

// Every change names an item of the standard dish, so a cook can make them in any order.
pub data IngredientChanges { first: List<Text>, edits: List<Edit> }

// `nth` picks one of several such ingredients, counting from 1. If it's none, each one changes.
pub data Edit { ingredient: Text, nth: Int?, becomes: List<Text> }

// `cuts` says where each standard item's share of `wanted` begins. Any cuts make the right dish.
pub fn between(standard: [Text], wanted: [Text], cuts: [Size]) -> IngredientChanges {
  require cuts.size == standard.size

  claim applied(result, standard) == wanted

  claim agree(result, standard)

  // No edit is idle.
  claim every change in result.edits { change.becomes != [change.ingredient] }

  // The standard ingredients need no changes, however they were reached.
  claim if wanted == standard { result.first.is_empty() and result.edits.is_empty() }

  if wanted == standard { return IngredientChanges { first: [], edits: [] } }
  alignment = cut(wanted, cuts)
  edits = edits_for(standard, alignment.became)
  proof flat_map_same(
    range_list(0, standard.size),
    i => outcome(edits, standard, i),
    alignment.became,
    piece => piece,
  )
  IngredientChanges { first: alignment.first, edits }
}

// What a cook makes by following the changes.
pub spec fn applied(changes: IngredientChanges, standard: [Text]) -> [Text] {
  changes.first + range_list(0, standard.size).flat_map(i => outcome(changes.edits, standard, i))
}

// No two edits give different orders about the same item.
pub spec fn agree(changes: IngredientChanges, standard: [Text]) -> Bool {
  every i in 0..standard.size {
    every a in changes.edits {
      every b in changes.edits {
        if names(a, standard, i) and names(b, standard, i) { a.becomes == b.becomes }
      }
    }
  }
}

spec fn outcome(edits: [Edit], standard: [Text], i: Int) -> [Text] {
  if not 0 <= i < standard.size { return [] }
  match edits.first_where(change => names(change, standard, i)) {
    some(change) => change.becomes
    none => [standard[i]]
  }
}

spec fn names(change: Edit, standard: [Text], i: Int) -> Bool {
  0 <= i < standard.size
    and standard[i] == change.ingredient
    and (change.nth is none or change.nth == standard[..i].count_of(standard[i]) + 1)
}

fn edits_for(standard: [Text], became: [List<Text>]) -> List<Edit> {
  require became.size == standard.size

  claim every i in 0..standard.size {
    every change in result {
      if names(change, standard, i) { change.becomes == became[i] }
    }
  }

  claim every i in 0..standard.size {
    became[i] == [standard[i]] or any change in result { names(change, standard, i) }
  }

  claim every change in result { change.becomes != [change.ingredient] }

  var edits = List<Edit>()
  for at in 0..standard.size {
    if became[at] != [standard[at]] { edits.push_unique(edit_at(standard, became, at)) }
  }

  edits
}

fn edit_at(standard: [Text], became: [List<Text>], at: Size) -> Edit {
  require became.size == standard.size, at < standard.size

  claim names(result, standard, at) and result.becomes == became[at]
  claim every i in 0..standard.size {
    if names(result, standard, i) { became[i] == became[at] }
  }

  ingredient = standard[at]
  all_alike = every i in 0..standard.size { standard[i] != ingredient or became[i] == became[at] }
  nth: Int? = if all_alike { none } else { standard[..at].count(other => other == ingredient) + 1 }

  // No other item of this kind has the same number.
  prove every i in 0..standard.size {
    if i != at and standard[i] == ingredient {
      standard[..i].count_of(ingredient) != standard[..at].count_of(ingredient)
    }
  }

  Edit { ingredient, nth, becomes: became[at] }
}

// Returns the positions of the standard items that this is about.
pub fn Edit.targets(self, standard: [Text]) -> List<Size> {
  var positions = List<Size>()
  for at, ingredient in standard {
    if ingredient == @ingredient { positions.push(at) }
  }

  if @nth is some(nth) { [positions[nth - 1]] } else { positions }
}

// Names are in lower case, so the words in capitals can't be taken for part of one.
pub fn Edit.wording(self, standard: [Text]) -> Text {
  name = spoken(@ingredient)
  target = match @nth {
    some(nth) => "{name} #{nth}"
    none if standard.count(other => other == @ingredient) > 1 and not @becomes.is_empty() =>
      "EACH {name}"
    none => name
  }

  if @becomes.is_empty() { return "NO {target}" }
  if @becomes[0] == @ingredient { return "ADD {listed(@becomes[1..])} AFTER {target}" }
  "SUB {listed(@becomes)} FOR {target}"
}

pub fn IngredientChanges.wording_of_first(self) -> Text? {
  if @first.is_empty() { none } else { "ADD {listed(@first)} FIRST" }
}

fn listed(ingredients: [Text]) -> Text {
  var runs = List<Text>()
  for run in ingredients.chunks_by(ingredient => ingredient[..]) {
    runs.push(if run.size == 1 { spoken(run[0]) } else { "{run.size}x {spoken(run[0])}" })
  }

  runs.join(", ")
}
