// Tries every order of a few options, to find what's wrong with a menu before a customer does.
import ./interpreter { cook }
import ./menu { Menu }
import ./mistake { Mistake }
import ./objections {
  Objection, has_helpers_asked_for, has_needs_met, is_allowed, lacks_base, unmet_need,
}
import ./option_sets
import ./ranking { Ranking }
import ./sliding { Passing, Slider, is_real, is_steady }
import ./stacking { Selection, are_mixins, rises, stack }

pub const max_sets = 1_000_000

pub data TooManySets {}

pub data Findings {
  refusals: List<Refusal> = [],
  unranked: Map<Pair, Clash> = Map(),
  sequence_only: Map<Pair, Clash> = Map(),
  order_count: Size = 0,
}

pub data Refusal { order: Selection, mistake: Mistake }

// Two mixins in layer order.
pub type Pair = (Size, Size)

// The first order that showed a difference.
pub data Clash { order: Selection, passing: Passing }

pub fn Findings.is_clean(self) -> Bool { @refusals.is_empty() and @unranked.is_empty() }

// Tries each dish with every allowed set of at most `up_to` mixins.
pub fn run(menu: Menu, dishes: [Size], up_to: Size) -> Findings {
  // Every finding is real, and a clean check has missed nothing within its reach.
  claim if succeeds { are_real(menu, result) }
  claim if succeeds and result.is_clean() {
    every dish in dishes { is_sound_dish(menu, dish, up_to) }
  }

  check_limit(menu, dishes, up_to)
  ranking = Ranking.of(menu.layers)
  var findings = Findings {}
  for at, dish in dishes {
    invariant are_real(menu, findings)
    invariant if findings.is_clean() {
      every done in dishes[..at] { is_sound_dish(menu, done, up_to) }
    }

    findings.try_dish(menu, ranking, dish, up_to)
  }

  findings
}

fn check_limit(menu: Menu, dishes: [Size], up_to: Size) {
  var left: Size = max_sets
  for dish in dishes {
    left -= option_sets.count(candidates(menu, dish).size, up_to, limit: left)
      else fail TooManySets {}
  }
}

// Returns the mixins that the dish allows singly, and those that only lack another that it might
// allow. More options lift no other objection, so no other mixin is in an allowed set.
fn candidates(menu: Menu, dish: Size) -> List<Size> {
  claim if has_needs_met(menu, stack(menu, dish, [])) {
    every at, layer in menu.layers {
      if layer.kind == :mixin { result.has(at) or is_ruled_out(menu, dish, at) }
    }
  }

  if unmet_need(menu, dish, stack(menu, dish, [])) is not none { return [] }

  // A mixin applies after what it's for, so those are settled by the time that it's reached.
  mixins = stacking.all_of_kind(menu, :mixin)
  var is_candidate = menu.layers.map(layer => layer.kind == :mixin)
  for mixin in mixins {
    // A mixin is only struck off if no allowed order has it.
    invariant every at, layer in menu.layers {
      if layer.kind == :mixin { is_candidate[at] or is_ruled_out(menu, dish, at) }
    }

    if is_hopeless(menu, stack(menu, dish, [mixin]), is_candidate) {
      prove every options: List<Size> { is_without(menu, dish, options, mixin) } by {
        hopeless_is_left_out(menu, dish, options, mixin, is_candidate)
      }

      is_candidate[mixin] = false
    }
  }

  mixins.filter(mixin => is_candidate[mixin])
}

// Whether this stack has an objection that adding candidates wouldn't lift.
fn is_hopeless(menu: Menu, layers: [Size], is_candidate: [Bool]) -> Bool {
  layers.any(position => {
    layer = menu.layers[position]
    layer.excludes.any(rival => layers.has(rival))
      or (lacks_base(layer, layers) and not layer.only_for.any(base => is_candidate[base]))
  })
}

fn Findings.try_dish(edit self, menu: Menu, ranking: Ranking, dish: Size, up_to: Size) {
  proved require identical(ranking.layers[..], menu.layers[..]) and are_real(menu, self)

  claim are_real(menu, self)
  claim if @is_clean() { (old self).is_clean() and is_sound_dish(menu, dish, up_to) }

  // A check's work goes by the different stacks, and not by the sets of taps that make them.
  claim before Slider.passings(_, layers) { not Slider.passings(stack: layers) called }

  standard = stack(menu, dish, [])
  objection = objections.find(menu, dish, standard, standard)
  if refusal(menu, standard, objection) is some(mistake) {
    @order_count += 1
    @refusals.push(Refusal { order: Selection { dish, options: [] }, mistake })
    return
  }

  mixins = candidates(menu, dish)
  sets = option_sets.all(mixins, up_to)
  (attempts, order_count) = orders_on_offer(menu, dish, standard, sets)
  @order_count += order_count
  @refusals.append(smallest_refusals(menu, dish, sets, attempts))
  @slide_each(Slider { menu, ranking, standard }, dish, sets, attempts)

  proof candidates_suffice(menu, dish, up_to, mixins, sets)
}

// For each stack that's on offer, the first set of options that comes to it.
type Attempts = Map<List<Size>, Attempt>

// `set` is a position among the dish's sets.
data Attempt { set: Size, objection: Objection? }

// Returns the stacks that these sets come to, and how many of the sets are on offer. Tapping what's
// standard or inherited makes no new stack. The set without those taps comes first, so it shows the
// same pairs, and covers the others if it's refused.
fn orders_on_offer(
  menu: Menu,
  dish: Size,
  standard: [Size],
  sets: [List<Size>],
) -> (Attempts, Size) {
  proved require standard == stack(menu, dish, [])
  proved require has_needs_met(menu, standard)

  claim are_on_offer(menu, dish, sets, result.0)
  claim every options in sets { is_attempted(menu, dish, options, result.0) }

  var attempts: Attempts = Map(), count: Size = 0
  for set, options in sets {
    invariant are_on_offer(menu, dish, sets, attempts)
    invariant every done in sets[..set] { is_attempted(menu, dish, done, attempts) }

    layers = stack(menu, dish, options)
    if not attempts.has(layers) {
      objection = objections.find(menu, dish, standard, layers)
      if objection?.is_on_offer == false { continue }
      attempts[layers] = Attempt { set, objection }
    }

    count += 1
  }

  (attempts, count)
}

// Returns each order that's refused, unless one that has just some of its options is too.
fn smallest_refusals(
  menu: Menu,
  dish: Size,
  sets: [List<Size>],
  attempts: Attempts,
) -> List<Refusal> {
  proved require are_on_offer(menu, dish, sets, attempts)

  claim every listed in result { is_refused(menu, listed.order) }
  claim if result.is_empty() {
    every layers, attempt in attempts { attempt.objection is none and cook(menu, layers) succeeds }
  }

  var refusals = List<Refusal>(), covered = Set<[Size]>(), done: Size = 0
  for layers, attempt in attempts {
    invariant if refusals.is_empty() { covered.is_empty() }

    // Sets that aren't on offer are covered too, since one more option may bring in what they lack.
    for skipped in sets[done..attempt.set] { _ = cover(edit covered, skipped) }
    done = attempt.set + 1
    options = sets[attempt.set]
    if cover(edit covered, options) { continue }
    mistake = refusal(menu, layers, attempt.objection) else continue
    covered.add(options)
    refusals.push(Refusal { order: Selection { dish, options }, mistake })
  }

  refusals
}

// Covers a set if it has one option more than one that's covered, and returns whether it does.
fn cover(edit covered: Set<[Size]>, options: [Size]) -> Bool {
  from options

  claim if (old covered).is_empty() { covered.is_empty() and not result }

  is_covered = not covered.is_empty()
    and options.any(extra => covered.has(options.filter(option => option != extra)))
  if is_covered { covered.add(options) }
  is_covered
}

fn refusal(menu: Menu, layers: [Size], objection: Objection?) -> Mistake? {
  if objection is some(found) { return found.mistake }
  _ = cook(menu, layers) catch mistake { return mistake }
  none
}

// An order that has an objection is refused in any sequence, so it isn't slid.
fn Findings.slide_each(
  edit self,
  slider: Slider,
  dish: Size,
  sets: [List<Size>],
  attempts: Attempts,
) {
  spec menu = slider.menu

  proved require identical(slider.ranking.layers[..], menu.layers[..]) and are_real(menu, self)
  proved require slider.standard == stack(menu, dish, [])
  proved require are_on_offer(menu, dish, sets, attempts)

  claim are_real(menu, self)
  claim if @is_clean() {
    (old self).is_clean() and every layers, attempt in attempts {
      if attempt.objection is none { is_steady(menu, slider.standard, layers) }
    }
  }

  for layers, attempt in attempts {
    invariant every Slider.passings(_, slid) returned _ { not _rest.has(slid) }

    if attempt.objection is not none { continue }
    order = Selection { dish, options: sets[attempt.set] }
    @note(order, slider.passings(layers), proof_only(slider.menu))
  }
}

fn Findings.note(edit self, order: Selection, passings: [Passing], menu: ProofOnly<Menu>) {
  proved require are_real(menu, self)
  proved require every passing in passings { is_shown(menu, Clash { order, passing }) }

  claim are_real(menu, self)
  claim if @is_clean() {
    (old self).is_clean() and every passing in passings { not passing.changes_contents() }
  }

  for passing in passings {
    pair = (passing.lower, passing.upper)
    if @unranked.has(pair) { continue }
    if passing.changes_contents() {
      @unranked[pair] = Clash { order, passing }
      _ = @sequence_only.swap_remove(pair)
    } else if not @sequence_only.has(pair) {
      @sequence_only[pair] = Clash { order, passing }
    }
  }
}

// Each stack is that of its set and is allowed. It has an objection just if a helper isn't asked
// for.
spec fn are_on_offer(menu: Menu, dish: Size, sets: [List<Size>], attempts: Attempts) -> Bool {
  every layers, attempt in attempts {
    sets.get(attempt.set) is some(options)
      and is_allowed(menu, layers)
      and (if stack(menu, dish, options) returns whole { whole == layers })
      and if stack(menu, dish, []) returns plain {
        (attempt.objection is none) == has_helpers_asked_for(menu, plain, layers)
      }
  }
}

spec fn is_attempted(menu: Menu, dish: Size, options: [Size], attempts: Attempts) -> Bool {
  if stack(menu, dish, options) returns whole and is_allowed(menu, whole) { attempts.has(whole) }
}

spec fn is_sound_dish(menu: Menu, dish: Size, up_to: Size) -> Bool {
  every options: List<Size> {
    if rises(options) and are_mixins(menu, options) and options.size <= up_to {
      is_sound(menu, dish, options)
    }
  }
}

// No allowed order of the dish has this mixin.
spec fn is_ruled_out(menu: Menu, dish: Size, mixin: Int) -> Bool {
  every options: List<Size> { is_without(menu, dish, options, mixin) }
}

spec fn is_without(menu: Menu, dish: Size, options: [Size], mixin: Int) -> Bool {
  if stack(menu, dish, options) returns whole
      and are_mixins(menu, options)
      and is_allowed(menu, whole) {
    every layer in whole { layer != mixin }
  }
}

// If the menu allows this order, it's served, and the same wherever one of its mixins is moved.
spec fn is_sound(menu: Menu, dish: Size, options: [Size]) -> Bool {
  if stack(menu, dish, []) returns plain
      and stack(menu, dish, options) returns whole
      and is_allowed(menu, whole) {
    has_needs_met(menu, plain) and cook(menu, plain) succeeds and is_sound_stack(menu, plain, whole)
  }
}

spec fn is_sound_stack(menu: Menu, plain: [Size], whole: [Size]) -> Bool {
  has_helpers_asked_for(menu, plain, whole)
    and cook(menu, whole) succeeds
    and is_steady(menu, plain, whole)
}

spec fn are_real(menu: Menu, findings: Findings) -> Bool {
  (every refusal in findings.refusals { is_refused(menu, refusal.order) })
    and (every _, clash in findings.unranked {
      is_shown(menu, clash) and clash.passing.changes_contents()
    })
    and every _, clash in findings.sequence_only {
      is_shown(menu, clash) and not clash.passing.changes_contents()
    }
}

// `history.record` is proved to fail for each of these reasons.
spec fn is_refused(menu: Menu, order: Selection) -> Bool {
  if stack(menu, order.dish, []) returns plain
      and stack(menu, order.dish, order.options) returns whole {
    not is_allowed(menu, whole)
      or not has_helpers_asked_for(menu, plain, whole)
      or cook(menu, whole) fails _
  }
}

// An order whose helpers aren't asked for is refused in any sequence, so it shows no pair.
spec fn is_shown(menu: Menu, clash: Clash) -> Bool {
  if stack(menu, clash.order.dish, []) returns plain
      and stack(menu, clash.order.dish, clash.order.options) returns whole {
    is_allowed(menu, whole)
      and has_helpers_asked_for(menu, plain, whole)
      and is_real(menu, plain, whole, clash.passing)
  }
}

// The objection to a hopeless mixin is still there in any order that has it.
proof fn hopeless_is_left_out(
  menu: Menu,
  dish: Size,
  options: [Size],
  mixin: Size,
  is_candidate: [Bool],
) {
  require is_candidate.size == menu.layers.size and every at, layer in menu.layers {
    if layer.kind == :mixin { is_candidate[at] or is_without(menu, dish, options, at) }
  }

  claim if stack(menu, dish, [mixin]) returns single
      and is_hopeless(menu, single, is_candidate) returns true {
    is_without(menu, dish, options, mixin)
  }

  if stack(menu, dish, [mixin]) returns single
      and stack(menu, dish, options) returns whole
      and are_mixins(menu, options)
      and is_allowed(menu, whole)
      and whole.has(mixin) {
    stacking.extends_single(menu, dish, options, mixin)
    prove every layer in whole { is_candidate[layer] or single.has(layer) }

    prove every layer in single {
      menu.layers[layer].only_for.is_empty() or any base in menu.layers[layer].only_for {
        single.has(base) or is_candidate.get(base) == true
      }
    }
  }
}

// A set that wasn't tried has a mixin that's ruled out, so it isn't allowed.
proof fn candidates_suffice(
  menu: Menu,
  dish: Size,
  up_to: Size,
  mixins: [Size],
  sets: [List<Size>],
) {
  require every at, layer in menu.layers {
    if layer.kind == :mixin { mixins.has(at) or is_ruled_out(menu, dish, at) }
  }

  require every set: List<Size> {
    if option_sets.is_set_of(set, mixins) and set.size <= up_to { sets.has(set) }
  }

  claim if every set in sets { is_sound(menu, dish, set) } { is_sound_dish(menu, dish, up_to) }
}
