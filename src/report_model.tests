// Compares printed reports with a slow model, on generated menus. The model calls none of the
// program's code.
import ./declarations { Order }
import ./menu { Menu, load }
import ./mistake { Mistake }
import ./report { for_order }
import ./test_support { order_of, times }
import ./ticket_follower { follow_steps, follow_ticket }

type Food = bun | beef | tofu | ham
type Member = Int where 0 <= it < 4
type Relation = extends | after | before | needs
data Rule { owner: Member, relation: Relation, target: Member }
data Link { owner: Member, target: Member }

type Recipe =
  | top_with(Food)
  | start_with(Food)
  | leave_out(Food)
  | swap(Food, Food)
  | double(Food)
  | choose_patty(Food)

// The base grills its patty, so a layer's own step may meet that one.
type Step = toast | wrap | grill_beef | grill_tofu

type Chore =
  | nothing
  | begin_with(Step)
  | end_with(Step)
  | skip(Step)
  | change(Step, Step)
  | do_last(Step)

// Four dishes, or four mixins, and the rules among them.
data Family { recipes: [Recipe; 4], chores: [Chore; 4], rules: [Rule?; 3] }

// Every dish extends one named base, which has a patty, and these sides and steps.
data Sketch {
  sides: List<Food>,
  steps: [Step?; 4],
  dishes: Family,
  mixins: Family,
  comes_with: [Link?; 3],
  only_for: [Link?; 3],
  excludes: [Link?; 2],
}

data Layer { name: Text, recipe: Recipe, chore: Chore, digit: Int }

fn Sketch.dish(self, n: Int) -> Layer {
  Layer { name: "d{n}", recipe: @dishes.recipes[n], chore: @dishes.chores[n], digit: n + 5 }
}

fn Sketch.mixin(self, n: Int) -> Layer {
  Layer { name: "m{n}", recipe: @mixins.recipes[n], chore: @mixins.chores[n], digit: n + 1 }
}

fn Sketch.source(self) -> Text {
  var source = "ingredient bun, beef, tofu, ham\n"
  for n in 0..4 {
    source.add("mixin m{n}{@mixins.heading(n, "m")}")
    for target in targets(@only_for, n) { source.add(" for d{target}") }
    for target in targets(@excludes, n) { source.add(" excludes m{target}") }
    source.add(@mixin(n).body())

    source.add("dish d{n} extends base{@dishes.heading(n, "d")}")
    for target in targets(@comes_with, n) { source.add(" with m{target}") }
    source.add(@dish(n).body())
  }

  sides = @sides.map(food => food.name).join(", ")
  steps = @steps.filter_map(step => step).map(step => step.source()).join(", ")
  source
    + "dish base \{ patty = beef  ingredients = [self.patty, {sides}]  price = $9\n"
    + "instructions = [\"grill_\" + self.patty, {steps}] }"
}

fn targets(links: [Link?], owner: Int) -> List<Int> {
  links.filter_map(link => link).filter(link => link.owner == owner).map(link => Int(link.target))
}

fn Family.heading(self, owner: Int, prefix: Str) -> Text {
  @all_rules()
    .filter(rule => rule.owner == owner)
    .map(rule => " {rule.relation.keyword(prefix)} {prefix}{rule.target}")
    .join("")
}

// A dish can't have `for`, so it gets the `after` that goes with one.
table Relation.keyword(self, prefix: Str) -> Str {
  :needs | "m" => "for"
  :needs | _   => "after"
  _      | _   => @name
}

// This price comes out differently if a layer runs twice, or out of turn.
fn Layer.body(self) -> Text {
  " \{ {@recipe.source()}  {@chore.source()}  price = next * 10 + ${@digit} }\n"
}

fn Recipe.source(self) -> Text {
  match self {
    :top_with(food) => "ingredients = [next, {food.name}]"
    :start_with(food) => "ingredients = [{food.name}, next]"
    :leave_out(food) => "ingredients = next.without({food.name})"
    :swap(from, to) => "ingredients = next.replace({from.name}, {to.name})"
    :double(food) => "ingredients = for x in next \{ if x == {food.name} \{ [x, x] } else \{ x } }"
    :choose_patty(food) => "patty = {food.name}"
  }
}

fn Step.source(self) -> Text { "\"{@name}\"" }

fn Chore.source(self) -> Text {
  match self {
    :nothing => ""
    :begin_with(step) => "instructions = [{step.source()}, next]"
    :end_with(step) => "instructions = [next, {step.source()}]"
    :skip(step) => "instructions = next.without({step.source()})"
    :change(from, to) => "instructions = next.replace({from.source()}, {to.source()})"
    :do_last(step) => "instructions = [next.without({step.source()}), {step.source()}]"
  }
}

fn Family.all_rules(self) -> List<Rule> { @rules.filter_map(rule => rule) }

// Tries every order of the members, in dictionary order, for the first that obeys the rules.
fn Family.model_order(self) -> List<Int>? {
  for code in 0..256 {
    order: List<Int> = [code / 64, code / 16 % 4, code / 4 % 4, code % 4]
    if Set.of(order).size == 4 and @all_rules().all(rule => rule.is_obeyed(order)) { return order }
  }

  none
}

fn Rule.is_obeyed(self, order: [Int]) -> Bool {
  owner = order.find(@owner) else panic("every member is in the order")
  target = order.find(@target) else panic("every member is in the order")
  if @relation == :before { owner < target } else { owner > target }
}

fn Family.inherits(self, child: Int, ancestor: Int) -> Bool {
  child == ancestor
    or @all_rules().any(
      rule => rule.relation == :extends and rule.owner == child and @inherits(rule.target, ancestor)
    )
}

fn Family.without_contradictions(self) -> Family {
  var kept = Family { ..self, rules: [none; 3] }
  for i, rule in @rules {
    kept.rules[i] = rule
    if kept.model_order() is none { kept.rules[i] = none }
  }

  kept
}

// Returns these members and all that they inherit, in order.
fn Family.brought_in(self, picked: [Int]) -> List<Int> {
  order = @model_order() else panic("the rules agree")
  order.filter(member => picked.any(pick => @inherits(pick, member)))
}

// Returns the layers on top of the base.
fn Sketch.model_stack(self, dish: Int?, taps: [Int]) -> List<Layer> {
  dishes = @dishes.brought_in([dish].filter_map(picked => picked))
  mixins = @mixins.brought_in(dishes.flat_map(n => targets(@comes_with, n)) + taps)
  dishes.map(n => @dish(n)) + mixins.map(n => @mixin(n))
}

// Returns the names after a mixin's `for`, as they're written.
fn Sketch.homes(self, mixin: Int) -> List<Text> {
  needs = @mixins.all_rules().filter(rule => rule.owner == mixin and rule.relation == :needs)
  needs.map(rule => "m{rule.target}") + targets(@only_for, mixin).map(n => "d{n}")
}

// Returns each reason that the menu doesn't allow these layers together.
fn Sketch.objections(self, dish: Str, layers: [Layer]) -> List<Text> {
  names = layers.map(layer => layer.name)
  var found = List<Text>()
  for n in 0..4 {
    if not names.has("m{n}") { continue }
    homes = @homes(n)
    if not homes.is_empty() and not homes.any(home => names.has(home)) {
      listed = homes.join(" or ")
      is_for_mixin = homes.any(home => home.starts_with("m"))
      found.push(
        if is_for_mixin { "m{n} needs {listed}" } else { "m{n} is for {listed}, not {dish}" }
      )
    }

    for rival in targets(@excludes, n) {
      if names.has("m{rival}") { found.push("m{n} can't be combined with m{rival}") }
    }
  }

  found
}

fn model_cents(layers: [Layer]) -> Int {
  cents("9" + layers.map(layer => "{layer.digit}").join("") + "00")
}

fn model_patty(layers: [Layer]) -> Food {
  var patty = Food.beef
  for layer in layers {
    if layer.recipe is :choose_patty(food) { patty = food }
  }

  patty
}

fn Sketch.model_steps(self, layers: [Layer]) -> List<Text> {
  var steps: List<Text> = ["grill_{model_patty(layers).name}"]
  for step in @steps.filter_map(step => step) { steps.push(step.name) }
  for layer in layers {
    match layer.chore {
      :nothing => {}
      :begin_with(step) => steps.insert(0, step.name)
      :end_with(step) => steps.push(step.name)
      :skip(step) => steps.retain(other => other != step.name)
      :change(from, to) => for edit step in steps {
        if step == from.name { step = to.name }
      }
      :do_last(step) => {
        steps.retain(other => other != step.name)
        steps.push(step.name)
      }
    }
  }

  steps
}

fn Sketch.model_ingredients(self, layers: [Layer]) -> List<Text> {
  var foods: List<Food> = [model_patty(layers)] + @sides
  for layer in layers {
    foods = match layer.recipe {
      :top_with(food) => foods + [food]
      :start_with(food) => [food] + foods
      :leave_out(food) => foods.filter(other => other != food)
      :swap(from, to) => foods.map(other => if other == from { to } else { other })
      :double(food) =>
        foods.flat_map(other => List.filled(if other == food { 2 } else { 1 }, other))
      :choose_patty(_) => foods
    }
  }

  foods.map(food => Text(food.name))
}

// Returns the cells of each line in one section of a report.
fn cells(report: Str, heading: Str) -> List<List<Text>> {
  (_, some(rest)) = report.cut_text("\n{heading}\n") else panic("the report has no {heading}")
  rest.cut_text("\n\n").0
    .lines()
    .filter(line => line != "  (none)")
    .map(
      line => line.split_text("  ")
        .filter(cell => not cell.is_blank())
        .map(cell => Text(cell.trim()))
    )
}

fn cents(amount: Str) -> Int {
  amount.replace("$", "").replace(".", "").to_int() else panic("{amount} isn't money")
}

// Returns none if the order is refused. With no dish, it orders the base.
fn report_of(menu: Menu, dish: Int?, taps: [Int]) -> Text? {
  for_order(menu, order_for(dish, taps), shows_calls: true) catch _ { return none }
}

fn order_for(dish: Int?, taps: [Int]) -> Order {
  order_of((dish.map(n => "d{n}") else "base") + taps.map(tap => " m{tap}").join(""))
}

fn Sketch.check_order(self, menu: Menu, dish: Int?, taps: [Int]) {
  served = report_of(menu, dish, taps)
  expect report_of(menu, dish, taps.reversed()) == served
  expect report_of(menu, dish, Set.of(taps.sorted()).keys()) == served

  order = order_for(dish, taps)
  (standard, layers) = (@model_stack(dish, []), @model_stack(dish, taps))
  unmet = @objections(order.dish.text, standard).filter(reason => reason.contains(" needs "))
  reasons = if unmet.is_empty() { @objections(order.dish.text, layers) } else { copy unmet }
  expect (served is none) == not reasons.is_empty()
  report = for_order(menu, order, shows_calls: true) catch mistake {
    expect reasons.has(mistake.message)
    return
  }

  expect @objections(order.dish.text, standard).is_empty()
  expect report.lines()[1] == "Layers: base" + layers.map(layer => " > {layer.name}").join("")

  ingredients = @model_ingredients(layers)
  expect cells(report, "Assembly").map(line => line[1]) == ingredients

  ticket = cells(report, "Ticket")
  expect ticket[0] == [dish.map(n => "D{n}") else "BASE"]
  expect ticket[1..].all(line => line[1].starts_with("[m"))
  swaps = ticket[1..].filter(line => not line[0].contains(": ")).map(line => line[0])
  expect follow_ticket(@model_ingredients(standard), swaps) == ingredients

  expect cells(report, "Instructions").map(line => line[1]) == @model_steps(layers)
  @check_steps(standard, layers, ticket[1 + swaps.size..])

  bill = cells(report, "Price").map(line => cents(line[0]))
  expect bill.last() == model_cents(layers) and bill[..bill.size - 1].sum() == model_cents(layers)

  // Each layer is charged for once: the standard dish's, and then the options'.
  billed = standard + layers.filter(layer => not standard.has(layer))
  expect cells(report, "Price")[1..bill.size - 1].map(line => line[1])
    == billed.map(layer => "[{layer.name}]")

  calls = cells(report, "Calls").map(line => line[0])
  expect Set.of(calls).size == calls.size
  expect calls.count(call => call.ends_with(".price")) == layers.size + 1
}

fn Sketch.check_steps(self, standard: [Layer], layers: [Layer], lines: [List<Text>]) {
  (usual, wanted) = (@model_steps(standard), @model_steps(layers))
  expect follow_steps(usual, lines.map(line => line[0])) == wanted
  expect lines.is_empty() == (wanted == usual)

  // These are the steps as each option is put on.
  options = layers.filter(layer => not standard.has(layer))
  stages = List.filled_by(
    options.size + 1,
    n => @model_steps(layers.filter(layer => not options[n..].has(layer))),
  )
  for line in lines {
    (_, some(step)) = line[0].cut_text(": ") else panic("the cook has read it")

    // A step is only skipped as often as it's gone, and not when it has just moved.
    alike = lines.filter(other => other[0].ends_with(": {step}"))
    skips = alike.count(other => other[0].starts_with("SKIP"))
    expect skips == max(times(usual, step) - times(wanted, step), 0)

    // The line names each option that added or removed its step, and none that changed no step.
    // This model can't tell like steps apart, so step_model.tests checks who changed which.
    named = line[1].trim_prefix("[").trim_suffix("]").split_text(", ").list()
    is_alone = alike.size == 1 and times(usual, step) <= 1
    expect named.all(name => options.any(option => option.name == name))
    for n, option in options {
      if is_alone and times(stages[n], step) != times(stages[n + 1], step) {
        expect named.has(option.name)
      }

      if stages[n] == stages[n + 1] { expect not named.has(option.name) }
    }
  }
}

test "a report matches the model" (
  sides: List<Food>,
  steps: [Step?; 4],
  mixins: Family,
  taps: List<Member>,
) {
  sketch = Sketch {
    sides,
    steps,
    dishes: Family { ..mixins, rules: [none; 3] },
    mixins,
    comes_with: [none; 3],
    only_for: [none; 3],
    excludes: [none; 2],
  }

  if mixins.model_order() is none {
    expect load(sketch.source()) fails Mistake { .. }
    return
  }

  sketch.check_order(load(sketch.source()), none, taps.map(tap => Int(tap)))
}

test "so does one for a dish that inherits, comes with mixins or doesn't allow some" (
  drawn: Sketch,
  taps: [Member?; 4],
) {
  if drawn.dishes.model_order() is none { expect load(drawn.source()) fails Mistake { .. } }

  sketch = Sketch {
    ..drawn,
    dishes: drawn.dishes.without_contradictions(),
    mixins: drawn.mixins.without_contradictions(),
  }

  menu = load(sketch.source())
  for dish in 0..4 {
    sketch.check_order(menu, dish, taps.filter_map(tap => tap).map(tap => Int(tap)))
  }
}
