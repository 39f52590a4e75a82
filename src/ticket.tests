import ./menu { load }
import ./test_support { ticket_of, written_out }

const source = `
  ingredient paper, bun, beef, tofu, onion, cheese
  dish burger {
    patty = beef
    toppings = onion
    ingredients = [bun, self.patty, self.toppings]
    instructions = ["Toast", "Grill", "Wrap"]
    price = $5
  }
  mixin double { ingredients = next.add_after(self.patty, self.patty) }
  mixin meatless { patty = tofu }
  mixin plain { toppings = [] }
  mixin no_patty { patty = [] }
  mixin cheese_for_onion { toppings = cheese }
  mixin onions { toppings = onion }
  mixin to_go { ingredients = [paper, next]  price = next + $0.10 }
  mixin untoasted { instructions = next.without("Toast") }
  mixin well_done { instructions = next.add_after("Grill", "Grill again") }
  mixin toast_last { instructions = [next.without("Toast"), "Toast"] }
  dish pile { ingredients = [bun, beef, onion]  price = $1 }
  mixin even { ingredients = [bun, tofu, cheese] }
  mixin uneven { ingredients = [bun, tofu, cheese, paper] }
  mixin flip { ingredients = [beef, bun, onion] }
  mixin flop { ingredients = [onion, beef, bun] }
  `

const cafe = `
  ingredient bun, lettuce, beef, tofu, cheese, onion, tomato
  dish burger { ingredients = [bun, beef, onion, tomato, bun]  price = $6 }
  dish roll { ingredients = [bun, bun]  price = $1 }
  dish garden { ingredients = [bun, lettuce, beef, bun]  price = $6 }
  mixin double { ingredients = next.add_after(beef, beef)  price = next + $2 }
  mixin cheese_for_onion { ingredients = next.replace(onion, cheese) }
  mixin cheesy { ingredients = next.add_after(beef, cheese)  price = next + $1 }
  mixin meatless { ingredients = next.replace(beef, tofu) }
  mixin no_onion { ingredients = next.without(onion) }
  mixin wrap { ingredients = next.replace(bun, lettuce) }
  mixin onion_buns { ingredients = next.replace(bun, onion) }
  mixin more_onion { ingredients = next.add_before(onion, onion) }
  mixin no_beef { ingredients = next.without(beef) }
  mixin no_cheese { ingredients = next.without(cheese) }
  mixin onion_back { ingredients = next.add_before(tomato, onion) }
  `

fn ticket(order: Str, menu_source: Str = source) -> List<Text> {
  written_out(ticket_of(load(menu_source), order))
}

test "the standard dish has nothing on its ticket, however it was reached" {
  expect ticket(each("burger", "burger plain onions")).is_empty()
  expect ticket("burger onion_back no_onion", cafe).is_empty()
}

test "each line names the options that caused it, and no others" {
  expect ticket("burger to_go meatless")
    == ["ADD paper FIRST [to_go]", "SUB tofu FOR beef [meatless]"]
  expect ticket("burger plain untoasted") == ["NO onion [plain]", "SKIP: Toast [untoasted]"]
  expect ticket("burger meatless double") == ["SUB 2x tofu FOR beef [double meatless]"]
}

test "a removal next to a swap is told as the options made it" {
  expect ticket("burger no_patty cheese_for_onion")
    == ["NO beef [no_patty]", "SUB cheese FOR onion [cheese_for_onion]"]
}

test "an addition next to a removal isn't told as a swap" {
  expect ticket("burger no_onion cheesy", cafe)
    == ["ADD cheese AFTER beef [cheesy]", "NO onion [no_onion]"]
}

test "neighbors that different options changed keep their own lines" {
  expect ticket("burger wrap meatless double", cafe)
    == ["SUB lettuce FOR EACH bun [wrap]", "SUB 2x tofu FOR beef [double meatless]"]
  expect ticket("burger no_onion meatless wrap cheesy", cafe) == [
    "SUB lettuce FOR EACH bun [wrap]",
    "SUB tofu, cheese FOR beef [cheesy meatless]",
    "NO onion [no_onion]",
  ]
}

test "a new item isn't mistaken for a neighbor of the same kind" {
  expect ticket("burger cheesy cheese_for_onion", cafe)
    == ["ADD cheese AFTER beef [cheesy]", "SUB cheese FOR onion [cheese_for_onion]"]
  expect ticket("garden wrap", cafe) == ["SUB lettuce FOR EACH bun [wrap]"]
}

test "more of an ingredient goes on that ingredient's line" {
  expect ticket("burger more_onion", cafe) == ["ADD onion AFTER onion [more_onion]"]
  expect ticket("roll onion_buns more_onion", cafe)
    == ["SUB 2x onion FOR EACH bun [onion_buns more_onion]"]
}

test "an option isn't named for an addition that another took away" {
  expect ticket("burger double no_beef", cafe) == ["NO beef [no_beef]"]
  expect ticket("burger cheesy meatless no_cheese", cafe) == ["SUB tofu FOR beef [meatless]"]
}

test "what was added after an item stays on its line when it's left out" {
  expect ticket("burger cheesy no_beef", cafe) == ["SUB cheese FOR beef [cheesy no_beef]"]
}

test "neighbors that one option rewrites are paired up, or else all go to the first" {
  expect ticket("pile even") == ["SUB tofu FOR beef [even]", "SUB cheese FOR onion [even]"]
  expect ticket("pile uneven") == ["SUB tofu, cheese, paper FOR beef [uneven]", "NO onion [uneven]"]
}

test "steps that are new or have moved are on the ticket" {
  expect ticket("burger well_done") == ["STEP 3: Grill again [well_done]"]
  expect ticket("burger toast_last") == ["MOVE TO STEP 3: Toast [toast_last]"]
}

test "a line has a layer to blame even when options only shuffle the dish" {
  expect ticket("pile flip flop").all(line => not line.ends_with("[]"))
}

// The options before `meatless` do nothing until there's tofu.
const deli = `
  ingredient bun, lettuce, beef, tofu, onion, cheese, swiss, ham
  dish burger {
    patty = beef
    toppings = onion
    slice = cheese
    ingredients = [bun, self.patty, self.toppings, bun]
    price = $5
  }
  mixin tofu_cheese { ingredients = next.replace(tofu, [tofu, cheese]) }
  mixin tofu_slice { ingredients = next.replace(tofu, [tofu, self.slice]) }
  mixin tofu_twice { ingredients = for x in next { if x == tofu { [x, x] } else { x } } }
  mixin tofu_side { toppings = if self.patty == tofu { [next, next] } else { next } }
  mixin tofu_first { ingredients = if next.has(tofu) { [lettuce, next] } else { next } }
  mixin ham_for_tofu { ingredients = next.replace(tofu, ham) }
  mixin swiss_for_cheese { ingredients = next.replace(cheese, swiss) }
  mixin no_cheese { ingredients = next.without(cheese) }
  mixin meatless { patty = tofu }
  mixin swiss { slice = swiss }
  mixin topped { ingredients = [next, self.slice] }
  mixin patty_topping { toppings = [next, self.patty] }
  mixin wrap { ingredients = [lettuce, self.patty, self.toppings, lettuce] }
  mixin cheese_first { ingredients = [next.without([bun, beef, onion]), next.without(cheese)] }
  `

test "an option is named even if it does nothing until a later one overrides a method" {
  for option in ["tofu_cheese", "tofu_slice"] {
    expect ticket("burger meatless {option}", deli)
      == ["SUB tofu, cheese FOR beef [{option} meatless]"]
  }

  expect ticket("burger meatless tofu_twice", deli)
    == ["SUB 2x tofu FOR beef [tofu_twice meatless]"]
  expect ticket("burger meatless ham_for_tofu", deli)
    == ["SUB ham FOR beef [ham_for_tofu meatless]"]
  expect ticket("burger meatless tofu_side", deli)
    == ["SUB tofu FOR beef [meatless]", "ADD onion AFTER onion [tofu_side meatless]"]
  expect ticket("burger meatless tofu_first", deli)
    == ["ADD lettuce FIRST [tofu_first meatless]", "SUB tofu FOR beef [meatless]"]
  expect ticket("burger meatless tofu_cheese swiss_for_cheese", deli)
    == ["SUB tofu, swiss FOR beef [tofu_cheese swiss_for_cheese meatless]"]
}

test "an option is named for an ingredient that a later one asks it for, or moves" {
  expect ticket("burger swiss topped", deli) == ["ADD swiss AFTER bun #2 [swiss topped]"]
  expect ticket("burger topped cheese_first", deli) == ["ADD cheese FIRST [topped cheese_first]"]
}

test "an option isn't named for an ingredient that it only passed on" {
  expect ticket("burger meatless tofu_cheese no_cheese", deli) == ["SUB tofu FOR beef [meatless]"]
  expect ticket("burger meatless wrap", deli)
    == ["SUB lettuce FOR EACH bun [wrap]", "SUB tofu FOR beef [meatless]"]
  expect ticket("burger meatless patty_topping", deli)
    == ["SUB tofu FOR beef [meatless]", "ADD tofu AFTER onion [meatless patty_topping]"]
}

const grill = `
  ingredient bun, beef, onion
  dish burger {
    ingredients = [bun, beef, onion, bun]
    first_side = "Sear"
    second_side = "Sear"
    instructions = ["Toast", self.first_side, "Flip", self.second_side, "Rest", "Salt"]
    price = $6
  }
  mixin soft_top { first_side = [] }
  mixin soft_base { second_side = [] }
  mixin salt_first { instructions = ["Salt", next.without("Salt")] }
  mixin salt_twice { instructions = ["Salt", next] }
  mixin sear_early { second_side = []  instructions = ["Sear", next] }
  mixin flip_last { instructions = [next.without("Flip"), "Flip"] }
  mixin rest_last { instructions = [next.without("Rest"), "Rest"] }
  mixin salt_late { instructions = [next.without("Salt"), "Salt"] }
  mixin no_sear { instructions = next.without("Sear") }
  `

test "a line says which of several like steps it means, and names who changed that one" {
  expect ticket("burger soft_base soft_top", grill)
    == ["SKIP #1: Sear [soft_top]", "SKIP #2: Sear [soft_base]"]
  expect ticket("burger sear_early", grill) == ["MOVE #2 TO STEP 1: Sear [sear_early]"]
  expect ticket("burger sear_early soft_top", grill)
    == ["SKIP #1: Sear [soft_top]", "MOVE #2 TO STEP 1: Sear [sear_early]"]
}

test "a step that's moved isn't told as one more" {
  expect ticket("burger salt_first soft_base", grill)
    == ["SKIP #2: Sear [soft_base]", "MOVE TO STEP 1: Salt [salt_first]"]
  expect ticket("burger salt_twice soft_top", grill)
    == ["SKIP #1: Sear [soft_top]", "STEP 1: Salt [salt_twice]"]
}

test "a like step that no option touched is never the one that's skipped" {
  expect ticket("burger soft_top flip_last", grill)
    == ["SKIP #1: Sear [soft_top]", "MOVE TO STEP 5: Flip [flip_last]"]
}

test "a step that's moved and then left out names both options" {
  expect ticket("burger sear_early no_sear", grill)
    == ["SKIP #1: Sear [no_sear]", "SKIP #2: Sear [sear_early no_sear]"]
}

test "a step that's moved and moved back has no line" {
  expect ticket("burger salt_first salt_late", grill).is_empty()
  expect ticket("burger salt_first salt_late soft_base", grill) == ["SKIP #2: Sear [soft_base]"]
}

test "moving two steps past a third is told as moving that one" {
  expect ticket("burger no_sear flip_last rest_last", grill) == [
    "SKIP #1: Sear [no_sear]",
    "SKIP #2: Sear [no_sear]",
    "MOVE TO STEP 2: Salt [flip_last rest_last]",
  ]
}

const cantina = `
  ingredient bun, beef, tofu, onion, cheese, mayo, chili, lime
  dish burger {
    patty = beef
    spicy = false
    dip = if self.spicy { chili } else { mayo }
    ingredients = [bun, self.patty, onion]
    price = $5
  }
  dish bare { ingredients = [bun]  price = $1 }
  mixin hot { spicy = true }
  mixin hotter { spicy = true }
  mixin mild { spicy = false }
  mixin meatless { patty = tofu }
  mixin melt { ingredients = next.add_after(tofu, cheese) }
  mixin light { dip = if self.spicy { chili } else { [] } }
  mixin sauce { ingredients = [if self.spicy { chili } else { mayo }, next, lime] }
  mixin limey {
    ingredients = [if self.spicy { lime } else if self.patty == tofu { lime } else { [] }, next]
  }
  mixin dipped { ingredients = [next, self.dip] }
  mixin zesty { ingredients = if next.has(tofu) { [lime, next] } else { next } }
  mixin capped { ingredients = if next.has(self.patty) { [cheese, next] } else { next } }
  mixin picky { ingredients = if self.spicy { [next, onion] } else { next.without(onion) } }
  mixin twice { ingredients = if self.spicy { for x in next { [x, x] } } else { next } }
  `

fn first_line(order: Str) -> Text { ticket(order, cantina)[0] }

test "an option is named for what an `if` picks just if its helper turned it" {
  expect ticket("burger hot sauce", cantina)
    == ["ADD chili FIRST [hot sauce]", "ADD lime AFTER onion [sauce]"]
  expect first_line("burger mild sauce") == "ADD mayo FIRST [sauce]"
  expect first_line("burger hot hotter sauce") == "ADD chili FIRST [hot sauce]"
  expect first_line("burger hot mild sauce") == "ADD mayo FIRST [mild sauce]"
  expect first_line("burger hot meatless limey") == "ADD lime FIRST [hot limey]"
  expect first_line("burger meatless melt sauce") == "ADD mayo FIRST [sauce]"
}

test "so is one without which the `if` has no answer" {
  expect ticket("bare mild sauce", cantina)
    == ["ADD mayo FIRST [mild sauce]", "ADD lime AFTER bun [sauce]"]
}

test "the `if` may be in a helper, of the dish or of an option" {
  expect first_line("burger hot dipped") == "ADD chili AFTER onion [hot dipped]"
  expect first_line("burger hot light dipped") == "ADD chili AFTER onion [hot light dipped]"
}

test "nobody's named for an `if` that only looks at `next`, or whose two sides change alike" {
  expect first_line("burger meatless zesty") == "ADD lime FIRST [zesty]"
  expect first_line("burger meatless capped") == "ADD cheese FIRST [capped]"
}

test "a turned `if` picks the items that it adds or copies, and not those that it passes on" {
  expect ticket("burger hot picky", cantina) == ["ADD onion AFTER onion [hot picky]"]
  expect ticket("bare hot twice", cantina) == ["ADD bun AFTER bun [hot twice]"]
  expect ticket("burger hot twice", cantina).all(line => line.ends_with("[hot twice]"))
}
