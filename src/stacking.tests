import ./menu { load }
import ./objections
import ./test_support { order_of }

const source = `
  dish burger {}
  dish cheeseburger extends burger with cheesy {}
  dish royale extends cheeseburger {}
  dish salad {}
  mixin grilled {}
  mixin double extends grilled for burger {}
  mixin bacon extends grilled {}
  mixin cheesy {}
  mixin vegan excludes cheesy, bacon {}
  mixin charred for grilled {}
  mixin melted for cheesy, salad for bacon {}
  mixin oozing extends melted {}
  `

// Returns the stack of an order such as "burger double", or else why it's refused.
fn stacked(words: Str) -> Text {
  menu = load(source)
  selection = select(menu, order_of(words)) catch mistake { return mistake.message }

  layers = stack(menu, selection.dish, selection.options)
  objection = objections.find(menu, selection.dish, stack(menu, selection.dish, []), layers)
  objection?.mistake.message else menu.names(layers).join(" ")
}

test "a layer that's inherited by two routes, or tapped twice, is stacked once" {
  expect stacked(
    each("burger double bacon", "burger bacon double", "burger bacon grilled double bacon")
  ) == "burger grilled double bacon"
}

test "the mixins that a dish comes with are inherited, and take their usual place" {
  expect stacked("royale") == "burger cheeseburger royale cheesy"
  expect stacked("cheeseburger cheesy double") == "burger cheeseburger grilled double cheesy"
}

test "an order that the menu doesn't allow is refused" {
  expect stacked("salad double") == "double is for burger, not salad"
  expect stacked(each("salad vegan bacon", "salad bacon vegan"))
    == "vegan can't be combined with bacon"
  expect stacked("royale vegan") == "vegan can't be combined with cheesy"
  expect stacked("double") == "no dish is named `double`"
  expect stacked("burger salad") == "no mixin is named `salad`"
}

test "a mixin is allowed with any one thing that it's for, however that got there" {
  expect stacked("burger melted bacon") == "burger grilled bacon melted"
  expect stacked("burger charred double") == "burger grilled double charred"
  expect stacked("cheeseburger melted") == "burger cheeseburger cheesy melted"
  expect stacked("salad melted") == "salad melted"
}

test "a mixin that has nothing it's for is refused, with each name as it's written" {
  expect stacked("burger charred") == "charred needs grilled"
  expect stacked(each("burger melted", "burger oozing", "burger grilled melted"))
    == "melted needs cheesy or salad or bacon"
}
