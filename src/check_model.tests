// Compares a whole check with a slow model, on generated menus. The model has its own ranks, stacks
// and cooking, and only asks the program for the words of a refusal.
import ./check
import ./check_report
import ./menu { Menu, load }
import ./report
import ./test_support { order_of }

type Food = bun | ham | egg
type Step = toast | wrap
type Mixin = Int where 0 <= it < 5
type Dish = Int where 0 <= it < 2
type Relation = extends | after | before | needs
type Recipe = nothing | top_with(Food) | leave_out(Food) | double(Food) | put_after(Food, Food)
type Chore = nothing | end_with(Step) | skip(Step)
type Charge = nothing | add_two | take_three | twice | add_fee

// A rule always puts the higher number on top, so the layers apply in the order of their numbers.
data Rule { relation: Relation, one: Mixin, other: Mixin }

data Sketch {
  bodies: [(Recipe, Chore, Charge); 5],
  rules: [Rule?; 4],
  comes_with: [(Dish, Mixin)?; 3],
  only_for: (Mixin, Dish)?,
  excludes: (Mixin, Mixin)?,
  sets_fee: [Mixin?; 2],  // Each of these overrides `fee` with its own number of dollars.
}

data Meal { dollars: Int, foods: List<Text>, steps: List<Text> }

// Returns the mixins that a rule of this kind puts directly beneath one.
fn Sketch.beneath(self, upper: Int, relations: [Relation]) -> List<Int> {
  @rules
    .filter_map(rule => rule)
    .filter(rule => relations.has(rule.relation) and rule.one != rule.other)
    .filter(rule => max(rule.one, rule.other) == upper)
    .map(rule => Int(min(rule.one, rule.other)))
}

fn Sketch.reaches(self, upper: Int, lower: Int, relations: [Relation]) -> Bool {
  upper == lower or @beneath(upper, relations).any(middle => @reaches(middle, lower, relations))
}

fn Sketch.standard(self, dish: Int) -> List<Int> {
  @comes_with.filter_map(link => link).filter(link => link.0 == dish).map(link => Int(link.1))
}

fn Sketch.has_fee(self, mixin: Int) -> Bool { @sets_fee.any(owner => owner == mixin) }

fn Sketch.source(self) -> Text {
  var source = "ingredient bun, ham, egg\n"
  for dish in 0..2 {
    source.add("dish d{dish}" + @standard(dish).map(mixin => " with m{mixin}").join(""))
    source.add(" \{ ingredients = [bun, ham]  fee = $1  price = $4 }\n")
  }

  for n, body in @bodies {
    source.add("mixin m{n}")
    for lower in @beneath(n, [:extends]) { source.add(" extends m{lower}") }
    for lower in @beneath(n, [:after]) { source.add(" after m{lower}") }
    for lower in @beneath(n, [:needs]) { source.add(" for m{lower}") }
    for upper in 0..5 {
      if @beneath(upper, [:before]).has(n) { source.add(" before m{upper}") }
    }

    if @only_for is some((mixin, dish)) and mixin == n { source.add(" for d{dish}") }
    if @excludes is some((mixin, rival)) and mixin == n { source.add(" excludes m{rival}") }
    fee = if @has_fee(n) { "fee = ${n}" } else { "" }
    source.add(" \{ {fee}  {body.0.source()}  {body.1.source()}  {body.2.source()} }\n")
  }

  // This isn't checked. It's only here so that the menu always calls `fee`.
  source + "dish d2 \{ price = self.fee }"
}

table Recipe.source(self) -> Text {
  :nothing                => ""
  :top_with(food)         => "ingredients = [next, {food.name}]"
  :leave_out(food)        => "ingredients = next.without({food.name})"
  :double(food)           => "ingredients = next.replace({food.name}, [{food.name}, {food.name}])"
  :put_after(place, food) => "ingredients = next.add_after({place.name}, {food.name})"
}

table Chore.source(self) -> Text {
  :nothing        => ""
  :end_with(step) => "instructions = [next, \"{step.name}\"]"
  :skip(step)     => "instructions = next.without(\"{step.name}\")"
}

table Charge.source(self) -> Str {
  :nothing    => ""
  :add_two    => "price = next + $2"
  :take_three => "price = next - $3"
  :twice      => "price = next * 2"
  :add_fee    => "price = next + self.fee"
}

fn Sketch.cook(self, mixins: [Int]) -> Meal? {
  var dollars = 4, foods: List<Food> = [:bun, :ham], steps = List<Step>()
  for mixin in mixins {
    (recipe, chore, charge) = @bodies[mixin]
    match recipe {
      :nothing => {}
      :top_with(food) => foods.push(food)
      :leave_out(food) => foods.retain(other => other != food)
      :double(food) => foods = with_after(foods, food, food)
      :put_after(place, _) if not foods.has(place) => return none
      :put_after(place, food) => foods = with_after(foods, place, food)
    }

    if chore is :end_with(step) { steps.push(step) }
    if chore is :skip(step) { steps.retain(other => other != step) }
    dollars = match charge {
      :nothing => dollars
      :add_two => dollars + 2
      :take_three => dollars - 3
      :twice => dollars * 2
      :add_fee => dollars + (mixins.last_where(other => @has_fee(other)) else 1)
    }
  }

  if dollars < 0 { return none }
  Meal {
    dollars,
    foods: foods.map(food => Text(food.name)),
    steps: steps.map(step => Text(step.name)),
  }
}

fn with_after(foods: [Food], place: Food, added: Food) -> List<Food> {
  var result = List<Food>()
  for food in foods {
    result.push(food)
    if food == place { result.push(added) }
  }

  result
}

fn Sketch.stack(self, dish: Int, options: [Int]) -> List<Int> {
  picked = @standard(dish) + options
  List.filled_by(5, n => n).filter(n => picked.any(pick => @reaches(pick, n, [:extends])))
}

fn Sketch.allows(self, dish: Int, mixins: [Int]) -> Bool {
  mixins.all(mixin => @has_home(dish, mixins, mixin))
    and not (@excludes is some((one, rival)) and mixins.has(one) and mixins.has(rival))
}

fn Sketch.has_home(self, dish: Int, mixins: [Int], mixin: Int) -> Bool {
  var is_there = @beneath(mixin, [:needs]).map(other => mixins.has(other))
  if @only_for is some((owner, home)) and owner == mixin { is_there.push(home == dish) }
  is_there.is_empty() or is_there.has(true)
}

fn Sketch.serve(self, dish: Int, mixins: [Int]) -> Meal? {
  if not @allows(dish, mixins) { return none }
  options = mixins.filter(mixin => not @stack(dish, []).has(mixin))
  if options.any(option => @has_fee(option) and @bodies[option].0 is :nothing)
      and not mixins.any(mixin => @bodies[mixin].2 == :add_fee) {
    return none
  }

  _ = try @cook(mixins.filter(mixin => @stack(dish, []).has(mixin)))
  @cook(mixins)
}

fn Sketch.obeys_ranks(self, mixins: [Int]) -> Bool {
  every j in 0..mixins.size {
    every i in 0..j { not @reaches(mixins[i], mixins[j], Relation.all) }
  }
}

fn moved(mixins: [Int], from: Int, to: Int) -> List<Int> {
  var result = copy mixins
  result.insert(to, result.remove(from))
  result
}

fn are_alike(one: Meal?, other: Meal?) -> Bool {
  (some(a), some(b)) = (one, other) else return one == other
  a.dollars == b.dollars
    and (a.foods + b.foods).all(x => a.foods.count(y => y == x) == b.foods.count(y => y == x))
    and (a.steps + b.steps).all(x => a.steps.count(y => y == x) == b.steps.count(y => y == x))
}

fn side(dish: Int, mixins: [Int], meal: Meal?, other: Meal?) -> Text {
  layers = "    d{dish}" + mixins.map(mixin => " > m{mixin}").join("")
  a = meal else return "{layers}: refused\n"
  b = other else return "{layers}: served\n"
  parts = [
    (a.dollars != b.dollars, "${a.dollars}.00"),
    (a.foods != b.foods, a.foods.join(", ")),
    (a.steps != b.steps, a.steps.join("; ")),
  ]
    .filter(part => part.0)
    .map(part => if part.1.is_empty() { "(none)" } else { part.1 })
  "{layers}: {parts.join(" | ")}\n"
}

fn title(dish: Int, options: [Int]) -> Text {
  names = options.map(option => "m{option}").join(", ")
  if options.is_empty() { "d{dish}" } else { "d{dish} with {names}" }
}

fn refusal_line(menu: Menu, dish: Int, options: [Int]) -> Text {
  order = order_of("d{dish}" + options.map(option => " m{option}").join(""))
  _ = report.for_order(menu, order, shows_calls: false) catch mistake {
    return "  {mistake.at else 0} can't make {title(dish, options)}: {mistake.message}\n"
  }

  panic("the model refuses an order that's served")
}

data Sighting { pair: (Int, Int), is_change: Bool, heading: Text, sides: Text }

// Returns each difference between two neighboring places that a mixin may have.
fn Sketch.sightings(self, dish: Int, options: [Int]) -> List<Sighting> {
  mixins = @stack(dish, options)
  var seen = List<Sighting>()
  for from, mixin in mixins {
    ups = List.filled_by(mixins.size - from - 1, n => from + n + 1)
    for to in ups + List.filled_by(from, n => from - n - 1) {
      (before, after) = (moved(mixins, from, to + (from - to).sign()), moved(mixins, from, to))
      (was, now) = (@serve(dish, before), @serve(dish, after))
      if not @obeys_ranks(after) or was == now { continue }
      pair = (min(mixin, mixins[to]), max(mixin, mixins[to]))
      seen.push(Sighting {
        pair,
        is_change: not are_alike(was, now),
        heading: "  m{pair.0}, m{pair.1} in {title(dish, options)}\n",
        sides: side(dish, before, was, now) + side(dish, after, now, was),
      })
    }
  }

  seen
}

// Returns the output, and whether the check passes.
fn Sketch.model_check(self, menu: Menu, up_to: Int) -> (Text, Bool) {
  sets = List
    .filled_by(32, bits => List.filled_by(5, n => n).filter(n => ((bits >> n) & 1) == 1))
    .sorted_by(set => (set.size, copy set))
  var refused = "", seen = List<Sighting>(), count = 0
  for dish in 0..2 {
    if @serve(dish, @stack(dish, [])) is none {
      refused.add(refusal_line(menu, dish, []))
      count += 1
      continue
    }

    var listed = List<List<Int>>()
    for options in sets.filter(set => set.size <= up_to and @allows(dish, @stack(dish, set))) {
      count += 1
      seen.append(@sightings(dish, options))
      is_covered = listed.any(smaller => smaller.all(option => options.has(option)))
      if @serve(dish, @stack(dish, options)) is none and not is_covered {
        refused.add(refusal_line(menu, dish, options))
        listed.push(options)
      }
    }
  }

  var unranked = "", sequence_only = ""
  for pair in Set.of(seen.map(sighting => sighting.pair)).keys().sorted() {
    of_pair = seen.filter(sighting => sighting.pair == pair)
    match of_pair.first_where(sighting => sighting.is_change) {
      some(first) => unranked.add(first.heading + first.sides)
      none => sequence_only.add(of_pair[0].heading)
    }
  }

  output = "Refused\n{or_none(refused)}\nUnranked\n{or_none(unranked)}\n"
    + "Sequence only\n{or_none(sequence_only)}\nOrders checked: {count}\n"
  (output, refused.is_empty() and unranked.is_empty())
}

fn or_none(lines: Str) -> Str {
  if lines.is_empty() { "  (none)\n" } else { lines }
}

type Reach = Int where 0 <= it <= 6

test "a check matches the model" (sketch: Sketch, up_to: Reach) {
  menu = load(sketch.source())
  findings = check.run(menu, [0, 1], up_to)
  output = check_report.text(menu, findings, mistake => "{mistake.at else 0} {mistake.message}")
  expect (output, findings.is_clean()) == sketch.model_check(menu, up_to)
}
