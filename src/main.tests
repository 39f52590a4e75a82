// Tests the command line, the sample orders and the exit codes. Other files use `with_tool` too.
import server/scenarios { CommandResult, run_command, start_command, write_file }
import ./report { big_order }

const diner: [u8] = embed "../examples/diner.menu"

// Runs the real main on a simulated machine, where the example menu is the file `diner`.
pub fn with_tool(scene: fn()) {
  scenarios.run(main, autostart: false, () => {
    write_file("diner", diner)
    scene()
  })
}

pub fn refused(stderr: Str) -> CommandResult { CommandResult { exit_code: 1, stderr } }

test "with no order, each sample order is printed" with scenarios {
  with_tool(() => {
    result = run_command("diner")
    expect result.exit_code == 0 and result.stderr == ""
    expect result.stdout.count("Order: ") == 3 and result.stdout.contains(big_order)

    write_file("empty", "\u{feff}# Nothing yet.\r\n")
    expect run_command("empty")
      == CommandResult { stderr: "mixins: the menu is sound, but has no sample orders\n" }
  })
}

test "a mistake in a menu is reported with its line and column" with scenarios {
  with_tool(() => {
    write_file("bad", "dish a \{\n  ingredients = [bnu]\n}")
    expect run_command("bad") == refused("bad:2:18: no ingredient or group is named `bnu`\n")
  })
}

test "an order that's refused doesn't stop the others" with scenarios {
  with_tool(() => {
    write_file(
      "some",
      `
        dish air { ingredients = [] price = $0 }
        mixin coupon { price = next - $1 }
        mixin picky excludes coupon {}
        order air with coupon
        order air with picky, coupon
        order air
        `,
    )
    expect run_command("some") == CommandResult {
      exit_code: 1,
      stdout: "Order: air\nLayers: air\n\nAssembly\n  (none)\n\nInstructions\n  (none)\n\n"
        + "Price\n  $0.00  total\n\nTicket\n  AIR\n",
      stderr: "some:2:24: can't make air with coupon: `price` is below zero: -$1.00\n"
        + "some:5:7: can't make air with picky, coupon: picky can't be combined with coupon\n",
    }

    expect run_command("diner burger egg")
      == refused("mixins: can't make burger with egg: no mixin is named `egg`\n")
  })
}

test "a menu that can't be read, or a wrong command line, exits with 2" with scenarios {
  with_tool(() => {
    expect run_command("x")
      == CommandResult { exit_code: 2, stderr: "mixins: \"x\": no such file or folder\n" }
    expect run_command("").exit_code == 2
  })
}

test "output that's lost exits with 3" with scenarios {
  with_tool(() => {
    process = start_command("diner")
    process.close_output()
    expect process.wait_for_exit(1m) == 3
  })
}

const coupons = `
  ingredient bun, beef, onion
  dish burger { ingredients = [bun, beef, onion, bun]  price = $6 }
  mixin coupon { price = next - $8 }
  mixin no_onion { ingredients = next.without(onion) }
  mixin delivery { price = next + $5 }
  `

test "a coupon isn't blamed for what others did while the subtotal was below zero" with scenarios {
  with_tool(() => {
    write_file("cafe", coupons)
    expect run_command("cafe burger delivery no_onion coupon").stdout.ends_with("""
      Price
         $6.00  [burger]
        -$8.00  [coupon]
        +$5.00  [delivery]
         $3.00  total

      Ticket
        BURGER
        NO onion  [no_onion]

      """)
    expect run_command("cafe burger coupon no_onion") == refused(
      "cafe:3:24: can't make burger with coupon, no_onion: `price` is below zero: -$2.00\n"
    )
  })
}

const veggies = `
  ingredient bun, beef, tofu, bacon, onion

  dish burger {
    patty = beef
    ingredients = [bun, self.patty, onion, bun]
    price = $6
  }
  dish veggie extends burger with meatless {}
  dish blt extends burger with bacon {}

  mixin coupon { price = next - $1 }
  mixin meatless { patty = tofu }
  mixin bacon { ingredients = next.add_after(self.patty, bacon) }
  mixin beefy after meatless { patty = beef }
  mixin vegan after meatless { patty = tofu }
  mixin double { ingredients = next.add_after(self.patty, self.patty) }
  mixin plain after bacon { ingredients = [bun, self.patty, bacon, bun] }
  `

test "a coupon doesn't change who's named for the food" with scenarios {
  with_tool(() => {
    write_file("menu", veggies)
    for (order, line) in [
      ("veggie beefy double", "2  beef   [burger, meatless, beefy]"),
      ("veggie beefy double", "3  beef   [beefy, double]"),
      ("veggie beefy double", "SUB 2x beef FOR tofu  [beefy, double]"),
      ("veggie vegan double", "2  tofu   [burger, meatless]"),
      ("veggie vegan double", "3  tofu   [double]"),
      ("veggie vegan double", "ADD tofu AFTER tofu  [double]"),
      ("blt plain", "3  bacon  [bacon]"),
    ] {
      expect run_command("menu {order}").stdout.contains("\n  {line}\n")
      expect run_command("menu {order} coupon").stdout.contains("\n  {line}\n")
    }
  })
}

const sauces = `
  ingredient bun, beef, chicken, tofu, onion, mayo, chili, ranch, oil

  dish burger {
    patty = beef
    spicy = false
    ingredients = [bun, self.patty, onion]
    price = $6
  }

  mixin hot { spicy = true }
  mixin poultry { patty = chicken }
  mixin sauce { ingredients = next.add_after(bun, if self.spicy { chili } else { mayo }) }
  mixin dressed { ingredients = [next, if self.patty == tofu { oil } else { ranch }] }
  `

test "an option whose helper turns an `if` is named for what that picks" with scenarios {
  with_tool(() => {
    write_file("sauce.menu", sauces)
    expect run_command("sauce.menu burger hot poultry sauce dressed") == CommandResult {
      stdout: """
        Order: burger with hot, poultry, sauce, dressed
        Layers: burger > hot > poultry > sauce > dressed

        Assembly
          1  bun      [burger]
          2  chili    [hot, sauce]
          3  chicken  [burger, poultry]
          4  onion    [burger]
          5  ranch    [dressed]

        Instructions
          (none)

        Price
          $6.00  [burger]
          $6.00  total

        Ticket
          BURGER
          ADD chili AFTER bun    [hot, sauce]
          SUB chicken FOR beef   [poultry]
          ADD ranch AFTER onion  [dressed]

        """,
    }
  })
}
