// Tries every order of a few options, to find what's wrong with a menu before a customer does.
import ./interpreter { cook }
import ./menu { Menu }
import ./mistake { Mistake }
import ./option_sets
import ./ranking { Ranking }
import ./sliding { Passing, Slider }
import ./stacking { Selection, objection, stack }

pub const max_sets = 1_000_000

pub data TooManySets {}

pub data Findings {
  refusals: List<Refusal> = [],
  unranked: Map<Pair, Clash> = Map(),
  sequence_only: Map<Pair, Clash> = Map(),
  order_count: Size = 0,
}

pub data Refusal { order: Selection, mistake: Mistake }

// Two mixins in layer order.
pub type Pair = (Size, Size)

// The first order that showed a difference.
pub data Clash { order: Selection, passing: Passing }

pub fn Findings.is_clean(self) -> Bool { @refusals.is_empty() and @unranked.is_empty() }

// Tries each dish with every allowed set of at most `up_to` mixins.
pub fn run(menu: Menu, dishes: [Size], up_to: Size) -> Findings {
  check_limit(menu, dishes, up_to)
  ranking = Ranking.of(menu.layers)
  var findings = Findings {}
  for dish in dishes { findings.try_dish(menu, ranking, dish, up_to) }
  findings
}

fn check_limit(menu: Menu, dishes: [Size], up_to: Size) {
  var left: Size = max_sets
  for dish in dishes {
    left -= option_sets.count(allowed_singly(menu, dish).size, up_to, limit: left)
      else fail TooManySets {}
  }
}

// One more option never lifts an objection, so no other mixin is in an allowed set.
fn allowed_singly(menu: Menu, dish: Size) -> List<Size> {
  stacking.all_of_kind(menu, :mixin)
    .filter(mixin => objection(menu, dish, stack(menu, dish, [mixin])) is none)
}

fn Findings.try_dish(edit self, menu: Menu, ranking: Ranking, dish: Size, up_to: Size) {
  if standard_refusal(menu, dish) is some(mistake) {
    @order_count += 1
    @refusals.push(Refusal { order: Selection { dish, options: [] }, mistake })
    return
  }

  standard = stack(menu, dish, [])
  slider = Slider { menu, ranking, standard }

  // These are the sets that are listed, and those that have all the options of one that is.
  var covered = Set<List<Size>>()
  for options in option_sets.all(allowed_singly(menu, dish), up_to) {
    layers = stack(menu, dish, options)
    if objection(menu, dish, layers) is not none { continue }
    order = Selection { dish, options }
    @order_count += 1
    if has_one_more_than_any(options, covered) {
      covered.add(options)
    } else if refusal(menu, layers) is some(mistake) {
      covered.add(options)
      @refusals.push(Refusal { order, mistake })
    }

    for passing in slider.passings(layers) { @note(order, passing) }
  }
}

fn Findings.note(edit self, order: Selection, passing: Passing) {
  pair = (passing.lower, passing.upper)
  if @unranked.has(pair) { return }
  if passing.changes_contents() {
    @unranked[pair] = Clash { order, passing }
    _ = @sequence_only.swap_remove(pair)
  } else if not @sequence_only.has(pair) {
    @sequence_only[pair] = Clash { order, passing }
  }
}

fn has_one_more_than_any(options: [Size], sets: Set<List<Size>>) -> Bool {
  options.any(extra => sets.has(options.filter(option => option != extra)))
}

fn standard_refusal(menu: Menu, dish: Size) -> Mistake? {
  standard = stack(menu, dish, [])
  objection(menu, dish, standard).map(message => Mistake { at: none, message })
    else refusal(menu, standard)
}

fn refusal(menu: Menu, layers: [Size]) -> Mistake? {
  _ = cook(menu, layers) catch mistake { return mistake }
  none
}
