// Tries every order of a few options, to find what's wrong with a menu before a customer does.
import ./interpreter { cook }
import ./menu { Menu }
import ./mistake { Mistake }
import ./objections { has_helpers_asked_for, has_needs_met, is_allowed, lacks_base, unmet_need }
import ./option_sets
import ./ranking { Ranking }
import ./sliding { Passing, Slider, is_real, is_steady }
import ./stacking { Selection, are_mixins, rises, stack }

pub const max_sets = 1_000_000

pub data TooManySets {}

pub data Findings {
  refusals: List<Refusal> = [],
  unranked: Map<Pair, Clash> = Map(),
  sequence_only: Map<Pair, Clash> = Map(),
  order_count: Size = 0,
}

pub data Refusal { order: Selection, mistake: Mistake }

// Two mixins in layer order.
pub type Pair = (Size, Size)

// The first order that showed a difference.
pub data Clash { order: Selection, passing: Passing }

pub fn Findings.is_clean(self) -> Bool { @refusals.is_empty() and @unranked.is_empty() }

// Tries each dish with every allowed set of at most `up_to` mixins.
pub fn run(menu: Menu, dishes: [Size], up_to: Size) -> Findings {
  // Every finding is real, and a clean check has missed nothing within its reach.
  claim if succeeds { are_real(menu, result) }
  claim if succeeds and result.is_clean() {
    every dish in dishes { is_sound_dish(menu, dish, up_to) }
  }

  check_limit(menu, dishes, up_to)
  ranking = Ranking.of(menu.layers)
  var findings = Findings {}
  for at, dish in dishes {
    invariant are_real(menu, findings)
    invariant if findings.is_clean() {
      every done in dishes[..at] { is_sound_dish(menu, done, up_to) }
    }

    findings.try_dish(menu, ranking, dish, up_to)
  }

  findings
}

fn check_limit(menu: Menu, dishes: [Size], up_to: Size) {
  var left: Size = max_sets
  for dish in dishes {
    left -= option_sets.count(candidates(menu, dish).size, up_to, limit: left)
      else fail TooManySets {}
  }
}

// Returns the mixins that the dish allows singly, and those that only lack another that it might
// allow. More options lift no other objection, so no other mixin is in an allowed set.
fn candidates(menu: Menu, dish: Size) -> List<Size> {
  claim if has_needs_met(menu, stack(menu, dish, [])) {
    every at, layer in menu.layers {
      if layer.kind == :mixin { result.has(at) or is_ruled_out(menu, dish, at) }
    }
  }

  if unmet_need(menu, dish, stack(menu, dish, [])) is not none { return [] }

  // A mixin applies after what it's for, so those are settled by the time that it's reached.
  mixins = stacking.all_of_kind(menu, :mixin)
  var is_candidate = menu.layers.map(layer => layer.kind == :mixin)
  for mixin in mixins {
    // A mixin is only struck off if no allowed order has it.
    invariant every at, layer in menu.layers {
      if layer.kind == :mixin { is_candidate[at] or is_ruled_out(menu, dish, at) }
    }

    if is_hopeless(menu, stack(menu, dish, [mixin]), is_candidate) {
      prove every options: List<Size> { is_without(menu, dish, options, mixin) } by {
        hopeless_is_left_out(menu, dish, options, mixin, is_candidate)
      }

      is_candidate[mixin] = false
    }
  }

  mixins.filter(mixin => is_candidate[mixin])
}

// Whether this stack has an objection that adding candidates wouldn't lift.
fn is_hopeless(menu: Menu, layers: [Size], is_candidate: [Bool]) -> Bool {
  layers.any(position => {
    layer = menu.layers[position]
    layer.excludes.any(rival => layers.has(rival))
      or (lacks_base(layer, layers) and not layer.only_for.any(base => is_candidate[base]))
  })
}

fn Findings.try_dish(edit self, menu: Menu, ranking: Ranking, dish: Size, up_to: Size) {
  proved require identical(ranking.layers[..], menu.layers[..]) and are_real(menu, self)

  claim are_real(menu, self)
  claim if @is_clean() { (old self).is_clean() and is_sound_dish(menu, dish, up_to) }

  // A check's work goes by the different stacks, and not by the sets of taps that make them.
  claim before Slider.passings(_, layers) { not Slider.passings(stack: layers) called }

  standard = stack(menu, dish, [])
  if refusal(menu, standard, objections.find(menu, dish, standard, standard)) is some(mistake) {
    @order_count += 1
    @refusals.push(Refusal { order: Selection { dish, options: [] }, mistake })
    return
  }

  slider = Slider { menu, ranking, standard }

  // These are the sets that are listed, and those that have all the options of one that is. That
  // includes sets that aren't allowed, since one more option may bring in what they lack.
  var covered = Set<List<Size>>()
  var tried_stacks = Set<List<Size>>()
  mixins = candidates(menu, dish)
  sets = option_sets.all(mixins, up_to)
  for at, options in sets {
    invariant if @is_clean() {
      (old self).is_clean()
        and covered.is_empty()
        and (every done in sets[..at] { is_sound(menu, dish, done) })
        and every tried in tried_stacks { is_sound_stack(menu, standard, tried) }
    }

    invariant every Slider.passings(_, slid) returned _ { tried_stacks.has(slid) }

    is_covered = has_one_more_than_any(options, covered)
    if is_covered { covered.add(options) }
    layers = stack(menu, dish, options)
    objection = objections.find(menu, dish, standard, layers)
    if objection?.is_on_offer == false { continue }
    @order_count += 1

    // Tapping what's standard or inherited makes no new stack. The set without those taps came
    // first, so it has shown the same pairs, and covers this one if it was refused.
    if not tried_stacks.add(layers) { continue }
    order = Selection { dish, options }
    if not is_covered and refusal(menu, layers, objection) is some(mistake) {
      covered.add(options)
      @refusals.push(Refusal { order, mistake })
    }

    // No sequence of its layers would make an order ask for a helper.
    if objection is none { @note(order, slider.passings(layers), proof_only(menu)) }
  }

  proof candidates_suffice(menu, dish, up_to, mixins, sets)
}

fn Findings.note(edit self, order: Selection, passings: [Passing], menu: ProofOnly<Menu>) {
  proved require are_real(menu, self)
  proved require every passing in passings { is_shown(menu, Clash { order, passing }) }

  claim are_real(menu, self)
  claim if @is_clean() {
    (old self).is_clean() and every passing in passings { not passing.changes_contents() }
  }

  for passing in passings {
    pair = (passing.lower, passing.upper)
    if @unranked.has(pair) { continue }
    if passing.changes_contents() {
      @unranked[pair] = Clash { order, passing }
      _ = @sequence_only.swap_remove(pair)
    } else if not @sequence_only.has(pair) {
      @sequence_only[pair] = Clash { order, passing }
    }
  }
}

fn has_one_more_than_any(options: [Size], sets: Set<List<Size>>) -> Bool {
  options.any(extra => sets.has(options.filter(option => option != extra)))
}

fn refusal(menu: Menu, layers: [Size], objection: objections.Objection?) -> Mistake? {
  if objection is some(found) { return found.mistake }
  _ = cook(menu, layers) catch mistake { return mistake }
  none
}

spec fn is_sound_dish(menu: Menu, dish: Size, up_to: Size) -> Bool {
  every options: List<Size> {
    if rises(options) and are_mixins(menu, options) and options.size <= up_to {
      is_sound(menu, dish, options)
    }
  }
}

// No allowed order of the dish has this mixin.
spec fn is_ruled_out(menu: Menu, dish: Size, mixin: Int) -> Bool {
  every options: List<Size> { is_without(menu, dish, options, mixin) }
}

spec fn is_without(menu: Menu, dish: Size, options: [Size], mixin: Int) -> Bool {
  if stack(menu, dish, options) returns whole
      and are_mixins(menu, options)
      and is_allowed(menu, whole) {
    every layer in whole { layer != mixin }
  }
}

// If the menu allows this order, it's served, and the same wherever one of its mixins is moved.
spec fn is_sound(menu: Menu, dish: Size, options: [Size]) -> Bool {
  if stack(menu, dish, []) returns plain
      and stack(menu, dish, options) returns whole
      and is_allowed(menu, whole) {
    has_needs_met(menu, plain) and cook(menu, plain) succeeds and is_sound_stack(menu, plain, whole)
  }
}

spec fn is_sound_stack(menu: Menu, plain: [Size], whole: [Size]) -> Bool {
  has_helpers_asked_for(menu, plain, whole)
    and cook(menu, whole) succeeds
    and is_steady(menu, plain, whole)
}

spec fn are_real(menu: Menu, findings: Findings) -> Bool {
  (every refusal in findings.refusals { is_refused(menu, refusal.order) })
    and (every _, clash in findings.unranked {
      is_shown(menu, clash) and clash.passing.changes_contents()
    })
    and every _, clash in findings.sequence_only {
      is_shown(menu, clash) and not clash.passing.changes_contents()
    }
}

// `history.record` is proved to fail for each of these reasons.
spec fn is_refused(menu: Menu, order: Selection) -> Bool {
  if stack(menu, order.dish, []) returns plain
      and stack(menu, order.dish, order.options) returns whole {
    not is_allowed(menu, whole)
      or not has_helpers_asked_for(menu, plain, whole)
      or cook(menu, whole) fails _
  }
}

// An order whose helpers aren't asked for is refused in any sequence, so it shows no pair.
spec fn is_shown(menu: Menu, clash: Clash) -> Bool {
  if stack(menu, clash.order.dish, []) returns plain
      and stack(menu, clash.order.dish, clash.order.options) returns whole {
    is_allowed(menu, whole)
      and has_helpers_asked_for(menu, plain, whole)
      and is_real(menu, plain, whole, clash.passing)
  }
}

// The objection to a hopeless mixin is still there in any order that has it.
proof fn hopeless_is_left_out(
  menu: Menu,
  dish: Size,
  options: [Size],
  mixin: Size,
  is_candidate: [Bool],
) {
  require is_candidate.size == menu.layers.size and every at, layer in menu.layers {
    if layer.kind == :mixin { is_candidate[at] or is_without(menu, dish, options, at) }
  }

  claim if stack(menu, dish, [mixin]) returns single
      and is_hopeless(menu, single, is_candidate) returns true {
    is_without(menu, dish, options, mixin)
  }

  if stack(menu, dish, [mixin]) returns single
      and stack(menu, dish, options) returns whole
      and are_mixins(menu, options)
      and is_allowed(menu, whole)
      and whole.has(mixin) {
    stacking.extends_single(menu, dish, options, mixin)
    prove every layer in whole { is_candidate[layer] or single.has(layer) }

    prove every layer in single {
      menu.layers[layer].only_for.is_empty() or any base in menu.layers[layer].only_for {
        single.has(base) or is_candidate.get(base) == true
      }
    }
  }
}

// A set that wasn't tried has a mixin that's ruled out, so it isn't allowed.
proof fn candidates_suffice(
  menu: Menu,
  dish: Size,
  up_to: Size,
  mixins: [Size],
  sets: [List<Size>],
) {
  require every at, layer in menu.layers {
    if layer.kind == :mixin { mixins.has(at) or is_ruled_out(menu, dish, at) }
  }

  require every set: List<Size> {
    if option_sets.is_set_of(set, mixins) and set.size <= up_to { sets.has(set) }
  }

  claim if every set in sets { is_sound(menu, dish, set) } { is_sound_dish(menu, dish, up_to) }
}
