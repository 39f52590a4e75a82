// Tests the reasons to refuse an order, and which of several is given.
import server/scenarios { CommandResult, run_command, write_file }
import ./check_command { no_pairs }
import ./main { refused, with_tool }

const several_faults = `
  dish plain { ingredients = []  price = $1 }
  dish needy extends plain with rival, crispy {}
  dish mended extends needy with bacon {}
  dish stray extends plain with fancy {}
  mixin picky for mended {}
  mixin rival excludes crispy {}
  mixin bacon {}
  mixin crispy for bacon {}
  mixin fancy for mended {}
  `

test "a standard mixin's unmet need comes before any reason, but a dish's other faults don't"
    with scenarios {
  with_tool(() => {
    write_file("menu", several_faults)
    expect run_command("menu needy picky")
      == refused("mixins: can't make needy with picky: crispy needs bacon\n")
    expect run_command("menu --check needy").stdout
      .starts_with("Refused\n  mixins: can't make needy: crispy needs bacon\n")
    expect run_command("menu mended")
      == refused("mixins: can't make mended: rival can't be combined with crispy\n")
    expect run_command("menu stray picky")
      == refused("mixins: can't make stray with picky: picky is for mended, not stray\n")
  })
}

const salad_without_patty = `
  ingredient bun, beef, tofu, chicken, lettuce

  dish burger {
    patty = beef
    ingredients = [bun, self.patty, bun]
    price = $6
  }
  dish salad {
    ingredients = [lettuce, chicken]
    price = $7
  }

  mixin meatless { patty = tofu  price = next + $1 }
  mixin vegan extends meatless { instructions = [next, "Use clean tongs"] }
  mixin all_tofu after vegan {
    patty = tofu
    ingredients = next.replace(chicken, tofu)
  }
  `

test "an option is refused if nothing asks for its helper, and --check lists it" with scenarios {
  with_tool(() => {
    write_file("salad.menu", salad_without_patty)
    lines = ["meatless", "vegan"].map(option => {
      "salad.menu:13:26: can't make salad with {option}: no layer of this order asks for `patty`\n"
    })

    expect run_command("salad.menu salad meatless") == refused(lines[0])
    expect run_command("salad.menu salad vegan") == refused(lines[1])
    expect run_command("salad.menu salad all_tofu").exit_code == 0
    expect run_command("salad.menu --check") == CommandResult {
      exit_code: 1,
      stdout: "Refused\n  {lines[0]}  {lines[1]}\n{no_pairs}Orders checked: 16\n",
    }
  })
}

const unasked_helpers = `
  ingredient lettuce, tofu
  dish salad { ingredients = [lettuce]  price = $7 }
  dish veggie extends salad with meatless {}
  dish soup { ingredients = []  price = self.size }
  mixin broken { price = 1 / 0 }
  mixin large { price = next + $1  size = $2  patty = [tofu, tofu] }
  mixin meatless { patty = tofu }
  mixin topped { ingredients = if false { self.patty } else { next } }
  mixin boxed { box = $1  price = next + self.box }
  mixin picky excludes meatless {}
  `

test "the first such option and helper are blamed, after `excludes` and before cooking"
    with scenarios {
  with_tool(() => {
    write_file("menu", unasked_helpers)
    expect run_command("menu salad meatless large broken") == refused(
      "menu:6:41: can't make salad with meatless, large, broken: no layer of this order asks for "
        + "`size`\n"
    )
    expect run_command("menu salad meatless picky") == refused(
      "mixins: can't make salad with meatless, picky: picky can't be combined with meatless\n"
    )
  })
}

test "any layer may ask for any of its helpers, and a standard mixin needn't be asked"
    with scenarios {
  with_tool(() => {
    write_file("menu", unasked_helpers)
    for order in ["salad large topped", "salad boxed", "veggie", "veggie meatless"] {
      expect (order, run_command("menu {order}").stderr) == (order, "")
    }
  })
}

test "`for` comes before a helper that nothing asks for" with scenarios {
  with_tool(() => {
    write_file(
      "reasons.menu",
      `
        ingredient lettuce, beef, tofu, bacon, tomato

        dish burger { patty = beef  ingredients = [self.patty, tomato]  price = $6 }
        dish salad { ingredients = [lettuce]  price = $7 }

        mixin meatless { patty = tofu }
        mixin bacon for burger { ingredients = next.add_before(tomato, bacon) }
        `,
    )
    expect run_command("reasons.menu salad meatless bacon")
      == refused("mixins: can't make salad with meatless, bacon: bacon is for burger, not salad\n")
  })
}
