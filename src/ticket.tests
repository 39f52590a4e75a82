import ./menu { load }
import ./test_support { ticket_of, written_out }

const source = `
  ingredient paper, bun, beef, tofu, onion, cheese
  dish burger {
    patty = beef
    toppings = onion
    ingredients = [bun, self.patty, self.toppings]
    instructions = ["Toast", "Grill", "Wrap"]
    price = $5
  }
  mixin double { ingredients = next.add_after(self.patty, self.patty) }
  mixin meatless { patty = tofu }
  mixin plain { toppings = [] }
  mixin no_patty { patty = [] }
  mixin cheese_for_onion { toppings = cheese }
  mixin onions { toppings = onion }
  mixin to_go { ingredients = [paper, next]  price = next + $0.10 }
  mixin untoasted { instructions = next.without("Toast") }
  mixin well_done { instructions = next.add_after("Grill", "Grill again") }
  mixin toast_last { instructions = [next.without("Toast"), "Toast"] }
  dish pile { ingredients = [bun, beef, onion]  price = $1 }
  mixin even { ingredients = [bun, tofu, cheese] }
  mixin uneven { ingredients = [bun, tofu, cheese, paper] }
  mixin flip { ingredients = [beef, bun, onion] }
  mixin flop { ingredients = [onion, beef, bun] }
  `

const neighboring_changes = `
  ingredient bun, lettuce, beef, tofu, cheese, onion, tomato
  dish burger { ingredients = [bun, beef, onion, tomato, bun]  price = $6 }
  dish roll { ingredients = [bun, bun]  price = $1 }
  dish garden { ingredients = [bun, lettuce, beef, bun]  price = $6 }
  mixin double { ingredients = next.add_after(beef, beef)  price = next + $2 }
  mixin cheese_for_onion { ingredients = next.replace(onion, cheese) }
  mixin cheesy { ingredients = next.add_after(beef, cheese)  price = next + $1 }
  mixin meatless { ingredients = next.replace(beef, tofu) }
  mixin no_onion { ingredients = next.without(onion) }
  mixin wrap { ingredients = next.replace(bun, lettuce) }
  mixin onion_buns { ingredients = next.replace(bun, onion) }
  mixin more_onion { ingredients = next.add_before(onion, onion) }
  mixin no_beef { ingredients = next.without(beef) }
  mixin no_cheese { ingredients = next.without(cheese) }
  mixin onion_back { ingredients = next.add_before(tomato, onion) }
  `

fn ticket(order: Str, menu_source: Str = source) -> List<Text> {
  written_out(ticket_of(load(menu_source), order))
}

test "the standard dish has nothing on its ticket, however it was reached" {
  expect ticket(each("burger", "burger plain onions")).is_empty()
  expect ticket("burger onion_back no_onion", neighboring_changes).is_empty()
}

test "each line names the options that caused it, and no others" {
  expect ticket("burger to_go meatless")
    == ["ADD paper FIRST [to_go]", "SUB tofu FOR beef [meatless]"]
  expect ticket("burger plain untoasted") == ["NO onion [plain]", "SKIP: Toast [untoasted]"]
  expect ticket("burger meatless double") == ["SUB 2x tofu FOR beef [double meatless]"]
}

test "a removal next to a swap is told as the options made it" {
  expect ticket("burger no_patty cheese_for_onion")
    == ["NO beef [no_patty]", "SUB cheese FOR onion [cheese_for_onion]"]
}

test "an addition next to a removal isn't told as a swap" {
  expect ticket("burger no_onion cheesy", neighboring_changes)
    == ["ADD cheese AFTER beef [cheesy]", "NO onion [no_onion]"]
}

test "neighbors that different options changed keep their own lines" {
  expect ticket("burger wrap meatless double", neighboring_changes)
    == ["SUB lettuce FOR EACH bun [wrap]", "SUB 2x tofu FOR beef [double meatless]"]
  expect ticket("burger no_onion meatless wrap cheesy", neighboring_changes) == [
    "SUB lettuce FOR EACH bun [wrap]",
    "SUB tofu, cheese FOR beef [cheesy meatless]",
    "NO onion [no_onion]",
  ]
}

test "a new item isn't mistaken for a neighbor of the same kind" {
  expect ticket("burger cheesy cheese_for_onion", neighboring_changes)
    == ["ADD cheese AFTER beef [cheesy]", "SUB cheese FOR onion [cheese_for_onion]"]
  expect ticket("garden wrap", neighboring_changes) == ["SUB lettuce FOR EACH bun [wrap]"]
}

test "more of an ingredient goes on that ingredient's line" {
  expect ticket("burger more_onion", neighboring_changes) == ["ADD onion AFTER onion [more_onion]"]
  expect ticket("roll onion_buns more_onion", neighboring_changes)
    == ["SUB 2x onion FOR EACH bun [onion_buns more_onion]"]
}

test "an option isn't named for an addition that another took away" {
  expect ticket("burger double no_beef", neighboring_changes) == ["NO beef [no_beef]"]
  expect ticket("burger cheesy meatless no_cheese", neighboring_changes)
    == ["SUB tofu FOR beef [meatless]"]
}

test "what was added after an item stays on its line when it's left out" {
  expect ticket("burger cheesy no_beef", neighboring_changes)
    == ["SUB cheese FOR beef [cheesy no_beef]"]
}

test "neighbors that one option rewrites are paired up, or else all go to the first" {
  expect ticket("pile even") == ["SUB tofu FOR beef [even]", "SUB cheese FOR onion [even]"]
  expect ticket("pile uneven") == ["SUB tofu, cheese, paper FOR beef [uneven]", "NO onion [uneven]"]
}

test "steps that are new or have moved are on the ticket" {
  expect ticket("burger well_done") == ["STEP 3: Grill again [well_done]"]
  expect ticket("burger toast_last") == ["MOVE TO STEP 3: Toast [toast_last]"]
}

test "a line has a layer to blame even when options only shuffle the dish" {
  expect ticket("pile flip flop").all(line => not line.ends_with("[]"))
}

const like_steps = `
  ingredient bun, beef, onion
  dish burger {
    ingredients = [bun, beef, onion, bun]
    first_side = "Sear"
    second_side = "Sear"
    instructions = ["Toast", self.first_side, "Flip", self.second_side, "Rest", "Salt"]
    price = $6
  }
  mixin soft_top { first_side = [] }
  mixin soft_base { second_side = [] }
  mixin salt_first { instructions = ["Salt", next.without("Salt")] }
  mixin salt_twice { instructions = ["Salt", next] }
  mixin sear_early { second_side = []  instructions = ["Sear", next] }
  mixin flip_last { instructions = [next.without("Flip"), "Flip"] }
  mixin rest_last { instructions = [next.without("Rest"), "Rest"] }
  mixin salt_late { instructions = [next.without("Salt"), "Salt"] }
  mixin no_sear { instructions = next.without("Sear") }
  `

test "a line says which of several like steps it means, and names who changed that one" {
  expect ticket("burger soft_base soft_top", like_steps)
    == ["SKIP #1: Sear [soft_top]", "SKIP #2: Sear [soft_base]"]
  expect ticket("burger sear_early", like_steps) == ["MOVE #2 TO STEP 1: Sear [sear_early]"]
  expect ticket("burger sear_early soft_top", like_steps)
    == ["SKIP #1: Sear [soft_top]", "MOVE #2 TO STEP 1: Sear [sear_early]"]
}

test "a step that's moved isn't told as one more" {
  expect ticket("burger salt_first soft_base", like_steps)
    == ["SKIP #2: Sear [soft_base]", "MOVE TO STEP 1: Salt [salt_first]"]
  expect ticket("burger salt_twice soft_top", like_steps)
    == ["SKIP #1: Sear [soft_top]", "STEP 1: Salt [salt_twice]"]
}

test "a like step that no option touched is never the one that's skipped" {
  expect ticket("burger soft_top flip_last", like_steps)
    == ["SKIP #1: Sear [soft_top]", "MOVE TO STEP 5: Flip [flip_last]"]
}

test "a step that's moved and then left out names both options" {
  expect ticket("burger sear_early no_sear", like_steps)
    == ["SKIP #1: Sear [no_sear]", "SKIP #2: Sear [sear_early no_sear]"]
}

test "a step that's moved and moved back has no line" {
  expect ticket("burger salt_first salt_late", like_steps).is_empty()
  expect ticket("burger salt_first salt_late soft_base", like_steps)
    == ["SKIP #2: Sear [soft_base]"]
}

test "moving two steps past a third is told as moving that one" {
  expect ticket("burger no_sear flip_last rest_last", like_steps) == [
    "SKIP #1: Sear [no_sear]",
    "SKIP #2: Sear [no_sear]",
    "MOVE TO STEP 2: Salt [flip_last rest_last]",
  ]
}
