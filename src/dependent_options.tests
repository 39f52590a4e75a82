// Tests options whose `for` names another option, by running the whole command.
import server/scenarios { CommandResult, run_command, write_file }
import ./main { refused, with_tool }

const dependent_options = `
  ingredient bun, beef, bacon, crispy_bacon, mayo, ketchup, sauce_cup

  dish burger {
    ingredients = [bun, beef, bun]
    instructions = ["Grill the beef"]
    price = $6
  }
  dish bacon_burger extends burger with bacon {}
  dish blt {
    ingredients = [bun, bacon, bun]
    price = $5
  }

  mixin crispy for bacon, blt {
    ingredients = next.replace(bacon, crispy_bacon)
    price = next + $0.25
  }
  mixin on_side for mayo, ketchup {
    ingredients = [next.without([mayo, ketchup]), sauce_cup]
  }
  mixin bacon for burger {
    ingredients = next.add_after(beef, bacon)
    price = next + $1.50
  }
  mixin smoky extends bacon { instructions = [next, "Smoke the bacon"] }
  mixin mayo { ingredients = next.add_after(beef, mayo) }
  mixin ketchup { ingredients = next.add_after(beef, ketchup) }
  `

test "an option is served with the one that it's for: tapped, standard or inherited"
    with scenarios {
  with_tool(() => {
    write_file("cafe.menu", dependent_options)
    expect run_command("cafe.menu burger bacon crispy") == CommandResult {
      stdout: """
        Order: burger with bacon, crispy
        Layers: burger > bacon > crispy

        Assembly
          1  bun           [burger]
          2  beef          [burger]
          3  crispy bacon  [bacon, crispy]
          4  bun           [burger]

        Instructions
          1  Grill the beef  [burger]

        Price
           $6.00  [burger]
          +$1.50  [bacon]
          +$0.25  [crispy]
           $7.75  total

        Ticket
          BURGER
          ADD crispy bacon AFTER beef  [bacon, crispy]

        """,
    }

    expect run_command("cafe.menu bacon_burger crispy") == CommandResult {
      stdout: """
        Order: bacon_burger with crispy
        Layers: burger > bacon_burger > bacon > crispy

        Assembly
          1  bun           [burger]
          2  beef          [burger]
          3  crispy bacon  [bacon, crispy]
          4  bun           [burger]

        Instructions
          1  Grill the beef  [burger]

        Price
           $6.00  [burger]
          +$1.50  [bacon]
          +$0.25  [crispy]
           $7.75  total

        Ticket
          BACON BURGER
          SUB crispy bacon FOR bacon  [crispy]

        """,
    }

    expect run_command("cafe.menu burger smoky crispy") == CommandResult {
      stdout: """
        Order: burger with crispy, smoky
        Layers: burger > bacon > crispy > smoky

        Assembly
          1  bun           [burger]
          2  beef          [burger]
          3  crispy bacon  [bacon, crispy]
          4  bun           [burger]

        Instructions
          1  Grill the beef   [burger]
          2  Smoke the bacon  [smoky]

        Price
           $6.00  [burger]
          +$1.50  [bacon]
          +$0.25  [crispy]
           $7.75  total

        Ticket
          BURGER
          ADD crispy bacon AFTER beef  [bacon, crispy]
          STEP 2: Smoke the bacon      [smoky]

        """,
    }
  })
}

test "any one of the dishes and mixins that an option is for will do" with scenarios {
  with_tool(() => {
    write_file("cafe.menu", dependent_options)
    expect run_command("cafe.menu blt crispy") == CommandResult {
      stdout: """
        Order: blt with crispy
        Layers: blt > crispy

        Assembly
          1  bun           [blt]
          2  crispy bacon  [blt, crispy]
          3  bun           [blt]

        Instructions
          (none)

        Price
           $5.00  [blt]
          +$0.25  [crispy]
           $5.25  total

        Ticket
          BLT
          SUB crispy bacon FOR bacon  [crispy]

        """,
    }

    expect run_command("cafe.menu burger ketchup on_side") == CommandResult {
      stdout: """
        Order: burger with ketchup, on_side
        Layers: burger > ketchup > on_side

        Assembly
          1  bun        [burger]
          2  beef       [burger]
          3  bun        [burger]
          4  sauce cup  [on_side]

        Instructions
          1  Grill the beef  [burger]

        Price
          $6.00  [burger]
          $6.00  total

        Ticket
          BURGER
          ADD sauce cup AFTER bun #2  [on_side]

        """,
    }
  })
}

test "an order with none of them is refused" with scenarios {
  with_tool(() => {
    write_file("cafe.menu", dependent_options)
    expect run_command("cafe.menu burger crispy")
      == refused("mixins: can't make burger with crispy: crispy needs bacon or blt\n")
    expect run_command("cafe.menu burger on_side")
      == refused("mixins: can't make burger with on_side: on_side needs mayo or ketchup\n")
    expect run_command("cafe.menu blt bacon crispy")
      == refused("mixins: can't make blt with bacon, crispy: bacon is for burger, not blt\n")
  })
}

test "a menu is refused if an option can't apply after what it's for" with scenarios {
  with_tool(() => {
    write_file(
      "cafe.menu",
      dependent_options.replace("bacon for burger", "bacon for burger after crispy"),
    )
    expect run_command("cafe.menu burger") == refused(
      "cafe.menu:14:7: the layers have no consistent order: crispy applies after bacon, which "
        + "applies after crispy\n"
    )
  })
}

test "a dish that lacks what its own mixin is for is refused, whatever the options" with scenarios {
  with_tool(() => {
    write_file("cafe.menu", dependent_options + "dish crispy_burger extends burger with crispy \{}")
    expect run_command("cafe.menu crispy_burger")
      == refused("mixins: can't make crispy_burger: crispy needs bacon or blt\n")
    for option in ["bacon", "smoky", "crispy", "mayo", "on_side"] {
      expect run_command("cafe.menu crispy_burger {option}")
        == refused("mixins: can't make crispy_burger with {option}: crispy needs bacon or blt\n")
    }
  })
}
