// Checks who's named for what an `if` picks, on generated orders whose options set the helpers that
// it looks at, from above it or beneath. The model is told what each option does, and calls none of
// the program's code.
import ./menu { load }
import ./test_support { listing_of, ticket_of, with_every_option }

type Patty = beef | tofu | ham
type Setting = spicy(Bool) | patty(Patty)
type Settings = List<Setting> where it.size <= 4

type Condition = is_spicy | is_tofu | both | either | by_a_helper | tofu_in_next_and_spicy

// Each gives an onion, and chili if its condition is met or else mayo.
type Recipe = item | whole_list | own_helper | loop_over_patty | beside_patty

table Setting.source(self) -> Text {
  :spicy(is_on) => "spicy = {is_on}"
  :patty(patty) => "patty = {patty.name}"
}

table Condition.source(self) -> Str {
  :is_spicy               => "self.spicy"
  :is_tofu                => "p == tofu"
  :both                   => "self.spicy and p == tofu"
  :either                 => "self.spicy or p == tofu"
  :by_a_helper            => "self.heat > 1"
  :tofu_in_next_and_spicy => "self.spicy and all.has(tofu)"
}

// In these, `c` stands for the condition.
fn Recipe.source(self) -> Text {
  sauce = `if c { chili } else { mayo }`
  match self {
    :item => "ingredients = [next, onion, {sauce}]"
    :whole_list => `ingredients = if c { [next, onion, chili] } else { [next, onion, mayo] }`
    :own_helper => "ingredients = [next, self.dip]  dip = [onion, {sauce}]"
    :loop_over_patty => "ingredients = [next, for p in self.patty \{ [onion, {sauce}] }]"
    :beside_patty =>
      "ingredients = for x in next \{ if x == self.patty \{ [x, onion, {sauce}] } else \{ x } }"
  }
}

fn sauce_source(recipe: Recipe, condition: Condition) -> Text {
  patty = if recipe == :loop_over_patty { "p" } else { "self.patty" }
  all = if recipe == :own_helper { patty } else { "next" }
  words = condition.source().replace("p ==", "{patty} ==").replace("all", all)
  recipe.source().replace("if c ", "if {words} ")
}

fn Condition.is_met(self, settings: [Setting]) -> Bool {
  var is_spicy = false, is_tofu = false
  for setting in settings {
    match setting {
      :spicy(is_on) => is_spicy = is_on
      :patty(patty) => is_tofu = patty == :tofu
    }
  }

  match self {
    :is_spicy | :by_a_helper => is_spicy
    :is_tofu => is_tofu
    :both | :tofu_in_next_and_spicy => is_spicy and is_tofu
    :either => is_spicy or is_tofu
  }
}

// Returns the options on the sauce's Assembly line. `sauce_at` is how many settings apply before
// it.
fn named_for_sauce(settings: [Setting], sauce_at: Size, body: Str, sauce: Str) -> List<Text> {
  var mixins = List.filled_by(settings.size, n => "mixin m{n} \{ {settings[n].source()} }\n")
  mixins.insert(sauce_at, "mixin sauce \{ {body} }\n")
  menu = load(
    mixins.join("") + `
      ingredient bun, beef, tofu, ham, onion, chili, mayo
      dish d {
        patty = beef
        spicy = false
        heat = if self.spicy { 2 } else { 0 }
        ingredients = [bun, self.patty]
        price = $1 * self.heat
      }
      `
  )
  order = with_every_option(menu)
  lines = listing_of(menu, order, :ingredients)

  // What both branches give isn't picked by the `if`.
  [bun, _, onion, picked] = lines else panic("the dish has four ingredients")
  expect bun.names == ["d"] and onion.names == ["sauce"]
  expect picked.text == sauce

  // The ticket's line for the sauce also tells what became of the patty.
  [asked] = ticket_of(menu, order) else panic("the sauce goes after the patty")
  expect picked.names.all(name => asked.names.has(name))
  picked.names
}

test "the options that turn an `if` are named for what it picks, and no others" (
  settings: Settings,
  recipe: Recipe,
  condition: Condition,
) {
  is_met = condition.is_met(settings)
  sauce = if is_met { "chili" } else { "mayo" }
  for sauce_at in 0..=settings.size {
    named = named_for_sauce(settings, sauce_at, sauce_source(recipe, condition), sauce)
    expect named.has("sauce")

    for n in 0..settings.size {
      if condition.is_met(settings[..n] + settings[n + 1..]) != is_met { expect named.has("m{n}") }
      if named.has("m{n}") { expect could_turn(condition, settings, n) }
    }

    // Where either of two options would do, one of them is named.
    if is_met { expect named.size > 1 }
  }
}

// Whether the nth setting makes a difference beside some set of the others.
fn could_turn(condition: Condition, settings: [Setting], n: Size) -> Bool {
  any bits in 0..1 << settings.size {
    condition.is_met(picked_by(bits, settings))
      != condition.is_met(picked_by(bits | (1 << n), settings))
  }
}

fn picked_by(bits: Int, settings: [Setting]) -> List<Setting> {
  List.filled_by(settings.size, n => n).filter(n => ((bits >> n) & 1) == 1).map(n => settings[n])
}
