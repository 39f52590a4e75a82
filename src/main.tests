// Tests the command line, the sample orders and the exit codes. Other files use `with_tool` too.
import server/scenarios { CommandResult, run_command, start_command, write_file }
import ./report { big_order }

const diner: [u8] = embed "../examples/diner.menu"

// Runs the real main on a simulated machine, where the example menu is the file `diner`.
pub fn with_tool(scene: fn()) {
  scenarios.run(main, autostart: false, () => {
    write_file("diner", diner)
    scene()
  })
}

pub fn refused(stderr: Str) -> CommandResult { CommandResult { exit_code: 1, stderr } }

test "with no order, each sample order is printed" with scenarios {
  with_tool(() => {
    result = run_command("diner")
    expect result.exit_code == 0 and result.stderr == ""
    expect result.stdout.count("Order: ") == 3 and result.stdout.contains(big_order)

    write_file("empty", "\u{feff}# Nothing yet.\r\n")
    expect run_command("empty")
      == CommandResult { stderr: "mixins: the menu is sound, but has no sample orders\n" }
  })
}

test "a mistake in a menu is reported with its line and column" with scenarios {
  with_tool(() => {
    write_file("bad", "dish a \{\n  ingredients = [bnu]\n}")
    expect run_command("bad") == refused("bad:2:18: no ingredient or group is named `bnu`\n")
  })
}

test "an order that's refused doesn't stop the others" with scenarios {
  with_tool(() => {
    write_file(
      "some",
      `
        dish air { ingredients = [] price = $0 }
        mixin coupon { price = next - $1 }
        mixin picky excludes coupon {}
        order air with coupon
        order air with picky, coupon
        order air
        `,
    )
    expect run_command("some") == CommandResult {
      exit_code: 1,
      stdout: "Order: air\nLayers: air\n\nAssembly\n  (none)\n\nInstructions\n  (none)\n\n"
        + "Price\n  $0.00  total\n\nTicket\n  AIR\n",
      stderr: "some:2:24: can't make air with coupon: `price` is below zero: -$1.00\n"
        + "some:5:7: can't make air with picky, coupon: picky can't be combined with coupon\n",
    }

    expect run_command("diner burger egg")
      == refused("mixins: can't make burger with egg: no mixin is named `egg`\n")
  })
}

test "a menu that can't be read, or a wrong command line, exits with 2" with scenarios {
  with_tool(() => {
    expect run_command("x")
      == CommandResult { exit_code: 2, stderr: "mixins: \"x\": no such file or folder\n" }
    expect run_command("").exit_code == 2
  })
}

test "output that's lost exits with 3" with scenarios {
  with_tool(() => {
    process = start_command("diner")
    process.close_output()
    expect process.wait_for_exit(1m) == 3
  })
}

test "the served samples are parted by one rule, with a refused one between them" with scenarios {
  with_tool(() => {
    write_file(
      "samples.menu",
      `
        ingredient bun, beef

        dish burger { ingredients = [bun, beef, bun]  price = $6.25 }

        mixin half_price { price = next / 2 }
        mixin open_face excludes half_price { ingredients = [bun, beef] }

        order burger with half_price
        order burger with half_price, open_face
        order burger with open_face
        `,
    )
    expect run_command("samples.menu") == CommandResult {
      exit_code: 1,
      stdout: """
        Order: burger with half_price
        Layers: burger > half_price

        Assembly
          1  bun   [burger]
          2  beef  [burger]
          3  bun   [burger]

        Instructions
          (none)

        Price
           $6.25  [burger]
          -$3.12  [half_price]
           $3.13  total

        Ticket
          BURGER

        ------------------------------------------------------------

        Order: burger with open_face
        Layers: burger > open_face

        Assembly
          1  bun   [burger]
          2  beef  [burger]

        Instructions
          (none)

        Price
          $6.25  [burger]
          $6.25  total

        Ticket
          BURGER
          NO bun #2  [open_face]

        """,
      stderr: "samples.menu:9:7: can't make burger with half_price, open_face: "
        + "open_face can't be combined with half_price\n",
    }
  })
}

test "of several mistakes in a menu, the first unknown name is reported" with scenarios {
  with_tool(() => {
    write_file(
      "typos.menu",
      `
        ingredient bun, beef, onion

        dish burger {
          ingredients = [bun, for x in [beff] { [x, x] }, onoin]
          prise = $6
        }
        `,
    )
    expect run_command("typos.menu burger")
      == refused("typos.menu:4:33: no ingredient or group is named `beff`\n")
  })
}
