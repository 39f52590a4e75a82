// Decides which layers each line of a report names. That takes three kinds of evidence, since each
// misses something that the next one finds.
//
// 1. Stages (history.stet). The dish is cooked again as each layer is put on, and whatever is
//    different is that layer's doing, even if it only overrode a method that a lower layer calls.
//    That's all that the Instructions, the ticket's step lines and the bill go by. A step
//    line also has to know which step moved, and step_history.stet reads that from the stages.
// 2. Origins (origins.stet). An option may do nothing at its own stage: one that adds cheese to
//    tofu waits for a later one to say `patty = tofu`. So each served ingredient is also followed
//    back through the methods that ran, to the options that put it in.
// 3. Turned `if`s (turning.stet). An option that says `spicy = true` handles no ingredient, so no
//    chili leads back to it. An origin also has the options without whose helpers the `if` that
//    picked the ingredient would have gone another way.
import ./alignment { Alignment, align_mentions }
import ./history { History, Stage }
import ./interpreter { Plate }
import ./menu { Menu }
import ./origins { Origin }
import ./step_history { Step, StepHistory, repeats }
import ./steps { Placed, StepChanges }
import ./value { Mention, Source }

// A line of output, with the layers that it came from.
pub data Traced { text: Text, layers: List<Size> }

fn in_layer_order(take layers: List<Size>) -> List<Size> {
  layers.sort()
  layers.dedup()
  layers
}

// Who's named for the ingredients, on the Assembly and on the ticket.
pub type IngredientCredits {
  pub readonly served: List<Credit>,
  pub readonly shares: List<Share>,  // one for each standard ingredient
}

// Who's named for one served ingredient. It's changed if an option's stage added or swapped it.
// Otherwise the ticket takes it for a standard one, and doesn't ask for it.
pub data Credit { text: Text, dish_layers: List<Size>, options: List<Size>, is_changed: Bool }

// The items that stand in the place of one, from `start` until the next share's. The first is that
// item itself, kept or swapped, unless `removed_by` says who took it.
pub data Share { start: Size, removed_by: List<Size> = [] }

pub fn IngredientCredits.new(menu: Menu, history: History) -> IngredientCredits {
  by_dish = follow(:ingredients, [], history.standard_stages())
  by_options = follow(:ingredients, history.standard().ingredients, history.option_stages())
  is_changed = by_options.items.map(item => not item.layers.is_empty())
  found = origins.find(menu, history.standard_stack(), history.stack, history.served())
  by_origin = assign_origins(history.served(), found, is_changed)
  standard_positions = by_options.old_positions()
  served = List.filled_by(is_changed.size, at => Credit {
    text: by_options.items[at].text,
    dish_layers: standard_positions[at].map(nth => copy by_dish.items[nth].layers) else [],
    options: in_layer_order(by_options.items[at].layers + by_origin[at]),
    is_changed: is_changed[at],
  })

  IngredientCredits { served, shares: take by_options.shares }
}

pub fn IngredientCredits.assembly(self) -> List<Traced> {
  @served.map(credit => Traced { text: credit.text, layers: credit.dish_layers + credit.options })
}

pub fn Credit.on_ticket(self) -> [Size] {
  if @is_changed { @options } else { [] }
}

// Returns the options for the ticket line that says what goes before all the standard ingredients.
pub fn IngredientCredits.for_first_line(self) -> List<Size> {
  in_layer_order(@served[..@start_of(0)].flat_map(credit => credit.on_ticket()))
}

// Returns the options for the ticket line that says what became of these standard ingredients.
pub fn IngredientCredits.for_line(self, targets: [Size]) -> List<Size> {
  var options = List<Size>()
  for nth in targets {
    options.extend(@shares[nth].removed_by)
    for credit in @served[@start_of(nth)..@start_of(nth + 1)] { options.extend(credit.on_ticket()) }
  }

  in_layer_order(options)
}

fn IngredientCredits.start_of(self, nth: Size) -> Size { @shares.get(nth)?.start else @served.size }

pub fn instructions(history: History) -> List<Traced> {
  follow(:instructions, [], history.stages).items
}

// Who's named on the ticket's step lines.
pub type StepCredits {
  standard: [Text],
  served: [Step],
  by_position: List<List<Size>>,    // who changed each standard step
  by_words: Map<Text, List<Size>>,  // who changed any step with these words, if one line tells all
  untold: List<Size>,               // who changed the standard steps that the ticket leaves alone
}

pub fn StepCredits.new(
  followed: StepHistory,
  standard: [Text],
  needed: StepChanges,
) -> StepCredits {
  told =
    needed.skipped().map(at => Text(standard[at])) + needed.placed.map(step => Text(step.words))
  shared_words = repeats(standard).union(repeats(told))
  var by_position = List.filled(standard.size, List<Size>()), by_words = Map<Text, List<Size>>()
  var untold = List<Size>()
  for step in followed.served + followed.left_out {
    if not shared_words.has(step.words) {
      by_words.get_or_insert(step.words, []).extend(step.options)
    }

    at = step.standard else continue
    by_position[at] = step.options
    if needed.fates[at] == :kept { untold.extend(step.options) }
  }

  StepCredits {
    standard,
    served: followed.served,
    by_position,
    by_words,
    untold: in_layer_order(untold),
  }
}

pub fn StepCredits.for_skip(self, at: Size) -> List<Size> {
  @for_line(@standard[at], @by_position[at])
}

pub fn StepCredits.for_placed(self, step: Placed) -> List<Size> {
  taken_by = step.moved_from.map(at => copy @by_position[at]) else []
  @for_line(step.words, taken_by + @served[step.position].options)
}

// `own` are the options that changed the line's own step.
fn StepCredits.for_line(self, words: Str, own: [Size]) -> List<Size> {
  // Moving a and b past c can be told as moving c, which no layer touched.
  var layers = if own.is_empty() { copy @untold } else { copy own }
  if @by_words.get(words) is some(options) { layers.extend(options) }
  in_layer_order(layers)
}

// The two lists on a plate.
pub type Listing = ingredients | instructions

fn Listing.of(self, plate: Plate) -> [Mention] {
  match self {
    :ingredients => plate.ingredients
    :instructions => plate.instructions
  }
}

// What some stages made of a list. Each item has those of their layers that added or swapped it,
// and there's a share for each item that they began with.
data Trail { items: List<Traced>, shares: List<Share> }

// It goes a stage at a time, since comparing just the first list and the last would mix up what
// different layers did to neighbors.
fn follow(listing: Listing, start: [Mention], stages: [Stage]) -> Trail {
  var items = start.map(item => Traced { text: item.text, layers: [] })
  var shares = List.filled_by(start.size, nth => Share { start: nth })
  var before = start
  for stage in stages {
    after = listing.of(stage.plate)
    alignment = align_mentions(before, after)
    starts = alignment.starts()
    for edit share in shares {
      if share.removed_by.is_empty() and alignment.became[share.start].is_empty() {
        share.removed_by = items[share.start].layers + stage.layers
      }

      share.start = starts[share.start]
    }

    items = rewritten(items, alignment, stage.layers)
    before = after
  }

  Trail { items, shares }
}

// A piece begins with the earlier item, kept or swapped, and the rest of it is added.
fn rewritten(take items: List<Traced>, alignment: Alignment, layers: [Size]) -> List<Traced> {
  var traced = alignment.first.map(text => Traced { text, layers: copy layers })
  for nth, earlier in take items {
    piece = alignment.became[nth]
    text = piece.first() else continue
    traced.push(
      if text == earlier.text { earlier } else { Traced { text, layers: earlier.layers + layers } }
    )
    for added in piece[1..] { traced.push(Traced { text: added, layers: copy layers }) }
  }

  traced
}

// Returns which item each one was when the trail began, or none if it was added since.
fn Trail.old_positions(self) -> List<Size?> {
  var positions: List<Size?> = List.filled(@items.size, none)
  for nth, share in @shares {
    if share.removed_by.is_empty() { positions[share.start] = nth }
  }

  positions
}

// Returns the options that origins name on each served ingredient. That's just its own origin,
// unless the stages took some option's item for a standard one of the same kind.
fn assign_origins(served: Plate, found: [Origin], is_changed: [Bool]) -> List<Origin> {
  var mistaken = Map<Text, Origin>()
  for at, item in served.ingredients {
    if is_changed[at] { continue }
    for option in found[at] { mistaken.get_or_insert(item.text, []).push_unique(option) }
  }

  var assigned = copy found
  if mistaken.is_empty() { return assigned }

  // The ticket asks for another item of that kind instead, so each that it asks for names them too.
  originals = origins.originals_of(served)
  var in_common = Map<Source, Origin>()
  for at, item in served.ingredients {
    if not is_changed[at] { continue }
    if mistaken.get(item.text) is some(options) { assigned[at].extend(options) }
    in_common.get_or_insert(originals[at], found[at]).retain(option => found[at].has(option))
  }

  // If the ticket asks for an item in place of its copy, the copy stands for the original. So it
  // only keeps the options that both came from.
  for at, original in originals {
    if not is_changed[at] and in_common.get(original) is some(kept) {
      assigned[at].retain(option => kept.has(option))
    }
  }

  assigned
}
