// Tests which layers a line names.
import server/scenarios { CommandResult, run_command, write_file }
import ./main { refused, with_tool }
import ./menu { load }
import ./test_support { listing_of, ticket_of, written_out }

const single_changes = `
  ingredient bun, beef, tofu, lettuce
  dish sandwich { ingredients = [bun, self.patty] }
  dish burger extends sandwich { patty = beef  price = $5  instructions = "Grill " + self.patty }
  mixin double { ingredients = next.add_after(self.patty, self.patty)  price = next + $2 }
  mixin meatless { patty = tofu }
  dish open { ingredients = [bun, beef, lettuce]  instructions = ["Toast", "Grill"]  price = $4 }
  mixin wrap { ingredients = next.without(lettuce).replace(bun, lettuce) }
  mixin grill_first { instructions = ["Grill", next.without("Grill")] }
  `

fn traced(order: Str, listing: Listing, menu_source: Str = single_changes) -> List<Text> {
  written_out(listing_of(load(menu_source), order, listing))
}

test "an item is traced to the layer that added it, and those that swapped it" {
  expect traced("burger meatless double", :ingredients)
    == ["bun [sandwich burger]", "tofu [sandwich burger meatless]", "tofu [double meatless]"]
  expect traced("burger meatless", :instructions) == ["Grill tofu [sandwich burger meatless]"]
}

test "an option isn't credited with an ingredient that it never touched" {
  expect traced("open wrap", :ingredients) == ["lettuce [open wrap]", "beef [open]"]
}

test "an option isn't credited with a step that it never touched" {
  expect traced("open grill_first", :instructions) == ["Grill [grill_first]", "Toast [open]"]
}

const passed_between_options = `
  ingredient bun, beef, tofu, cheese, onion
  dish burger { patty = beef  ingredients = [bun, self.patty, onion, bun]  price = $6 }
  mixin tofu_melt { ingredients = next.replace(tofu, [tofu, cheese]) }
  mixin meatless { patty = tofu }
  mixin extra_patty { ingredients = next.add_after(onion, self.patty)  price = next + $2 }
  mixin cheesy { ingredients = next.add_after(onion, cheese)  price = next + $1 }
  mixin cheese_first {
    ingredients = [for x in next { if x == cheese { x } else { [] } }, next.without(cheese)]
  }
  `

test "an option is named for its ingredient even if that waits for a later override" {
  expect traced("burger meatless tofu_melt", :ingredients, passed_between_options) == [
    "bun [burger]",
    "tofu [burger meatless]",
    "cheese [tofu_melt meatless]",
    "onion [burger]",
    "bun [burger]",
  ]
}

test "an option is named for an ingredient that a later one moves, or asks it for" {
  expect traced(
    "burger cheese_first cheesy extra_patty meatless",
    :ingredients,
    passed_between_options,
  )
    == [
      "cheese [cheesy cheese_first]",
      "bun [burger]",
      "tofu [burger meatless]",
      "onion [burger]",
      "tofu [meatless extra_patty]",
      "bun [burger]",
    ]
}

fn ticket(order: Str, menu_source: Str) -> List<Text> {
  written_out(ticket_of(load(menu_source), order))
}

// The options before `meatless` do nothing until there's tofu.
const late_overrides = `
  ingredient bun, lettuce, beef, tofu, onion, cheese, swiss, ham
  dish burger {
    patty = beef
    toppings = onion
    slice = cheese
    ingredients = [bun, self.patty, self.toppings, bun]
    price = $5
  }
  mixin tofu_cheese { ingredients = next.replace(tofu, [tofu, cheese]) }
  mixin tofu_slice { ingredients = next.replace(tofu, [tofu, self.slice]) }
  mixin tofu_twice { ingredients = for x in next { if x == tofu { [x, x] } else { x } } }
  mixin tofu_side { toppings = if self.patty == tofu { [next, next] } else { next } }
  mixin tofu_first { ingredients = if next.has(tofu) { [lettuce, next] } else { next } }
  mixin ham_for_tofu { ingredients = next.replace(tofu, ham) }
  mixin swiss_for_cheese { ingredients = next.replace(cheese, swiss) }
  mixin no_cheese { ingredients = next.without(cheese) }
  mixin meatless { patty = tofu }
  mixin swiss { slice = swiss }
  mixin topped { ingredients = [next, self.slice] }
  mixin patty_topping { toppings = [next, self.patty] }
  mixin wrap { ingredients = [lettuce, self.patty, self.toppings, lettuce] }
  mixin cheese_first { ingredients = [next.without([bun, beef, onion]), next.without(cheese)] }
  `

test "an option is named even if it does nothing until a later one overrides a method" {
  for option in ["tofu_cheese", "tofu_slice"] {
    expect ticket("burger meatless {option}", late_overrides)
      == ["SUB tofu, cheese FOR beef [{option} meatless]"]
  }

  expect ticket("burger meatless tofu_twice", late_overrides)
    == ["SUB 2x tofu FOR beef [tofu_twice meatless]"]
  expect ticket("burger meatless ham_for_tofu", late_overrides)
    == ["SUB ham FOR beef [ham_for_tofu meatless]"]
  expect ticket("burger meatless tofu_side", late_overrides)
    == ["SUB tofu FOR beef [meatless]", "ADD onion AFTER onion [tofu_side meatless]"]
  expect ticket("burger meatless tofu_first", late_overrides)
    == ["ADD lettuce FIRST [tofu_first meatless]", "SUB tofu FOR beef [meatless]"]
  expect ticket("burger meatless tofu_cheese swiss_for_cheese", late_overrides)
    == ["SUB tofu, swiss FOR beef [tofu_cheese swiss_for_cheese meatless]"]
}

test "an option is named for an ingredient that a later one asks it for, or moves" {
  expect ticket("burger swiss topped", late_overrides) == ["ADD swiss AFTER bun #2 [swiss topped]"]
  expect ticket("burger topped cheese_first", late_overrides)
    == ["ADD cheese FIRST [topped cheese_first]"]
}

test "an option isn't named for an ingredient that it only passed on" {
  expect ticket("burger meatless tofu_cheese no_cheese", late_overrides)
    == ["SUB tofu FOR beef [meatless]"]
  expect ticket("burger meatless wrap", late_overrides)
    == ["SUB lettuce FOR EACH bun [wrap]", "SUB tofu FOR beef [meatless]"]
  expect ticket("burger meatless patty_topping", late_overrides)
    == ["SUB tofu FOR beef [meatless]", "ADD tofu AFTER onion [meatless patty_topping]"]
}

const large_coupon = `
  ingredient bun, beef, onion
  dish burger { ingredients = [bun, beef, onion, bun]  price = $6 }
  mixin coupon { price = next - $8 }
  mixin no_onion { ingredients = next.without(onion) }
  mixin delivery { price = next + $5 }
  `

test "a coupon isn't blamed for what others did while the subtotal was below zero" with scenarios {
  with_tool(() => {
    write_file("cafe", large_coupon)
    expect run_command("cafe burger delivery no_onion coupon").stdout.ends_with("""
      Price
         $6.00  [burger]
        -$8.00  [coupon]
        +$5.00  [delivery]
         $3.00  total

      Ticket
        BURGER
        NO onion  [no_onion]

      """)
    expect run_command("cafe burger coupon no_onion") == refused(
      "cafe:3:24: can't make burger with coupon, no_onion: `price` is below zero: -$2.00\n"
    )
  })
}

const overridden_standards = `
  ingredient bun, beef, tofu, bacon, onion

  dish burger {
    patty = beef
    ingredients = [bun, self.patty, onion, bun]
    price = $6
  }
  dish veggie extends burger with meatless {}
  dish blt extends burger with bacon {}

  mixin coupon { price = next - $1 }
  mixin meatless { patty = tofu }
  mixin bacon { ingredients = next.add_after(self.patty, bacon) }
  mixin beefy after meatless { patty = beef }
  mixin vegan after meatless { patty = tofu }
  mixin double { ingredients = next.add_after(self.patty, self.patty) }
  mixin plain after bacon { ingredients = [bun, self.patty, bacon, bun] }
  `

test "a coupon doesn't change who's named for the food" with scenarios {
  with_tool(() => {
    write_file("menu", overridden_standards)
    for (order, line) in [
      ("veggie beefy double", "2  beef   [burger, meatless, beefy]"),
      ("veggie beefy double", "3  beef   [beefy, double]"),
      ("veggie beefy double", "SUB 2x beef FOR tofu  [beefy, double]"),
      ("veggie vegan double", "2  tofu   [burger, meatless]"),
      ("veggie vegan double", "3  tofu   [double]"),
      ("veggie vegan double", "ADD tofu AFTER tofu  [double]"),
      ("blt plain", "3  bacon  [bacon]"),
    ] {
      expect run_command("menu {order}").stdout.contains("\n  {line}\n")
      expect run_command("menu {order} coupon").stdout.contains("\n  {line}\n")
    }
  })
}

const turned_ifs = `
  ingredient bun, beef, tofu, onion, cheese, mayo, chili, lime
  dish burger {
    patty = beef
    spicy = false
    dip = if self.spicy { chili } else { mayo }
    ingredients = [bun, self.patty, onion]
    price = $5
  }
  dish bare { ingredients = [bun]  price = $1 }
  mixin hot { spicy = true }
  mixin hotter { spicy = true }
  mixin mild { spicy = false }
  mixin meatless { patty = tofu }
  mixin melt { ingredients = next.add_after(tofu, cheese) }
  mixin light { dip = if self.spicy { chili } else { [] } }
  mixin sauce { ingredients = [if self.spicy { chili } else { mayo }, next, lime] }
  mixin limey {
    ingredients = [if self.spicy { lime } else if self.patty == tofu { lime } else { [] }, next]
  }
  mixin dipped { ingredients = [next, self.dip] }
  mixin zesty { ingredients = if next.has(tofu) { [lime, next] } else { next } }
  mixin capped { ingredients = if next.has(self.patty) { [cheese, next] } else { next } }
  mixin picky { ingredients = if self.spicy { [next, onion] } else { next.without(onion) } }
  mixin twice { ingredients = if self.spicy { for x in next { [x, x] } } else { next } }
  `

fn first_line(order: Str) -> Text { ticket(order, turned_ifs)[0] }

test "an option is named for what an `if` picks just if its helper turned it" {
  expect ticket("burger hot sauce", turned_ifs)
    == ["ADD chili FIRST [hot sauce]", "ADD lime AFTER onion [sauce]"]
  expect first_line("burger mild sauce") == "ADD mayo FIRST [sauce]"
  expect first_line("burger hot hotter sauce") == "ADD chili FIRST [hot sauce]"
  expect first_line("burger hot mild sauce") == "ADD mayo FIRST [mild sauce]"
  expect first_line("burger hot meatless limey") == "ADD lime FIRST [hot limey]"
  expect first_line("burger meatless melt sauce") == "ADD mayo FIRST [sauce]"
}

test "so is one without which the `if` has no answer" {
  expect ticket("bare mild sauce", turned_ifs)
    == ["ADD mayo FIRST [mild sauce]", "ADD lime AFTER bun [sauce]"]
}

test "the `if` may be in a helper, of the dish or of an option" {
  expect first_line("burger hot dipped") == "ADD chili AFTER onion [hot dipped]"
  expect first_line("burger hot light dipped") == "ADD chili AFTER onion [hot light dipped]"
}

test "nobody's named for an `if` that only looks at `next`, or whose two sides change alike" {
  expect first_line("burger meatless zesty") == "ADD lime FIRST [zesty]"
  expect first_line("burger meatless capped") == "ADD cheese FIRST [capped]"
}

test "a turned `if` picks the items that it adds or copies, and not those that it passes on" {
  expect ticket("burger hot picky", turned_ifs) == ["ADD onion AFTER onion [hot picky]"]
  expect ticket("bare hot twice", turned_ifs) == ["ADD bun AFTER bun [hot twice]"]
  expect ticket("burger hot twice", turned_ifs).all(line => line.ends_with("[hot twice]"))
}

const two_sauces = `
  ingredient bun, beef, chicken, tofu, onion, mayo, chili, ranch, oil

  dish burger {
    patty = beef
    spicy = false
    ingredients = [bun, self.patty, onion]
    price = $6
  }

  mixin hot { spicy = true }
  mixin poultry { patty = chicken }
  mixin sauce { ingredients = next.add_after(bun, if self.spicy { chili } else { mayo }) }
  mixin dressed { ingredients = [next, if self.patty == tofu { oil } else { ranch }] }
  `

test "an option whose helper turns an `if` is named for what that picks" with scenarios {
  with_tool(() => {
    write_file("sauce.menu", two_sauces)
    expect run_command("sauce.menu burger hot poultry sauce dressed") == CommandResult {
      stdout: """
        Order: burger with hot, poultry, sauce, dressed
        Layers: burger > hot > poultry > sauce > dressed

        Assembly
          1  bun      [burger]
          2  chili    [hot, sauce]
          3  chicken  [burger, poultry]
          4  onion    [burger]
          5  ranch    [dressed]

        Instructions
          (none)

        Price
          $6.00  [burger]
          $6.00  total

        Ticket
          BURGER
          ADD chili AFTER bun    [hot, sauce]
          SUB chicken FOR beef   [poultry]
          ADD ranch AFTER onion  [dressed]

        """,
    }
  })
}

test "an option that has to wait for a later one is named together with it" with scenarios {
  with_tool(() => {
    write_file(
      "melt.menu",
      `
        ingredient bun, beef, tofu, cheese

        dish burger { patty = beef  ingredients = [bun, self.patty, bun]  price = $6 }

        mixin melt { ingredients = next.add_after(tofu, cheese)  price = next + $1 }
        mixin meatless { patty = tofu  price = next + $0.50 }
        `,
    )
    expect run_command("melt.menu burger meatless melt") == CommandResult {
      stdout: """
        Order: burger with melt, meatless
        Layers: burger > melt > meatless

        Assembly
          1  bun     [burger]
          2  tofu    [burger, melt, meatless]
          3  cheese  [melt, meatless]
          4  bun     [burger]

        Instructions
          (none)

        Price
           $6.00  [burger]
          +$1.50  [melt, meatless]
           $7.50  total

        Ticket
          BURGER
          SUB tofu, cheese FOR beef  [melt, meatless]

        """,
    }
  })
}

test "of two options that would each turn an `if`, the first is named" with scenarios {
  with_tool(() => {
    write_file(
      "sauce.menu",
      `
        ingredient bun, beef, mayo, chili, lime

        dish burger { spicy = false  ingredients = [bun, beef]  price = $6 }

        mixin hot { spicy = true }
        mixin hotter { spicy = true }
        mixin sauce { ingredients = if self.spicy { [chili, next, lime] } else { [mayo, next, lime] } }
        `,
    )
    expect run_command("sauce.menu burger sauce hotter hot") == CommandResult {
      stdout: """
        Order: burger with hot, hotter, sauce
        Layers: burger > hot > hotter > sauce

        Assembly
          1  chili  [hot, sauce]
          2  bun    [burger]
          3  beef   [burger]
          4  lime   [sauce]

        Instructions
          (none)

        Price
          $6.00  [burger]
          $6.00  total

        Ticket
          BURGER
          ADD chili FIRST      [hot, sauce]
          ADD lime AFTER beef  [sauce]

        """,
    }
  })
}

test "an option isn't named for the ingredients that it only lists again" with scenarios {
  with_tool(() => {
    write_file(
      "wrap.menu",
      `
        ingredient bun, lettuce, beef, tofu, onion

        dish burger { patty = beef  ingredients = [bun, self.patty, onion, bun]  price = $6 }

        mixin meatless { patty = tofu }
        mixin wrap { ingredients = [lettuce, self.patty, onion, lettuce] }
        `,
    )
    expect run_command("wrap.menu burger wrap meatless") == CommandResult {
      stdout: """
        Order: burger with meatless, wrap
        Layers: burger > meatless > wrap

        Assembly
          1  lettuce  [burger, wrap]
          2  tofu     [burger, meatless]
          3  onion    [burger]
          4  lettuce  [burger, wrap]

        Instructions
          (none)

        Price
          $6.00  [burger]
          $6.00  total

        Ticket
          BURGER
          SUB lettuce FOR EACH bun  [wrap]
          SUB tofu FOR beef         [meatless]

        """,
    }
  })
}
