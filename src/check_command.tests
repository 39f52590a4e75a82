// Tests what `--check` prints and exits with, by running the whole command.
import server/scenarios { CommandResult, run_command, write_file }
import ./main { refused, with_tool }

const standard_mixins = """
  ingredient rye_bread, ham, cheese, lettuce

  dish sandwich \{ ingredients = [rye_bread, self.filling, rye_bread] }
  dish melt extends sandwich with cheesy, toasted \{
    filling = ham
    instructions = ["Butter the bread"]
    price = $5
  }
  dish salad \{
    filling = ham
    ingredients = [lettuce, self.filling]
    price = $4
  }

  mixin cheesy \{
    ingredients = next.add_after(ham, cheese)
    price = next + $1
  }
  mixin toasted for sandwich \{
    ingredients = next.replace(cheese, [cheese, cheese])
    instructions = if next == [] \{ [] } else \{ [next, "Toast it"] }
    price = next * 2
  }
  mixin dry for melt \{ instructions = next.without("Butter the bread") }
  """

pub const no_pairs = "Unranked\n  (none)\n\nSequence only\n  (none)\n\n"

test "--check takes the named dishes once each, or else all" with scenarios {
  with_tool(() => {
    write_file("deli.menu", standard_mixins)
    expect run_command("deli.menu --check salad")
      == CommandResult { stdout: "Refused\n  (none)\n\n{no_pairs}Orders checked: 2\n" }
    expect run_command("deli.menu --check salad melt sandwich salad")
      == run_command("deli.menu --check")
    expect run_command("deli.menu --check salad soup")
      == refused("mixins: no dish is named `soup`\n")
    expect run_command("deli.menu --check dry") == refused("mixins: no dish is named `dry`\n")

    write_file("bad", "dish a \{\n  ingredients = [bnu]\n}")
    expect run_command("bad --check")
      == refused("bad:2:18: no ingredient or group is named `bnu`\n")
  })
}

test "--check lists a refused order with the line that ordering it gives" with scenarios {
  with_tool(() => {
    // A line break in the file's name is escaped in both.
    write_file(
      "a\nb",
      `
        dish air { ingredients = [] price = $0 }
        dish feud extends air with coupon, picky {}
        dish unpriced { ingredients = [] }
        mixin coupon { price = next - $1 }
        mixin picky excludes coupon {}
        order feud
        `,
    )
    lines =
      ["air coupon", "feud", "unpriced"].map(order => "  " + run_command("'a\nb' {order}").stderr)
    expect lines.all(line => line.contains("can't make"))
    expect run_command("'a\nb' --check") == CommandResult {
      exit_code: 1,
      stdout: "Refused\n{lines.join("")}\n{no_pairs}Orders checked: 5\n",
    }
  })
}

test "--up-to takes any whole number, and only goes with --check" with scenarios {
  with_tool(() => {
    write_file("deli.menu", standard_mixins)
    for (up_to, count) in [("0", 1), ("01", 4), ("99999999999999999999", 8)] {
      expect run_command("deli.menu --check melt --up-to {up_to}").stdout
        .ends_with("Orders checked: {count}\n")
    }

    for wrong in ["--up-to 3", "--check --calls", "--check --up-to"] {
      expect run_command("deli.menu {wrong}") is CommandResult { exit_code: 2, stdout: "", .. }
    }

    for wrong in ["", "-1", "1.5", "two", "1e3"] {
      expect run_command("deli.menu --check --up-to={wrong}")
        is CommandResult { exit_code: 2, stdout: "", .. }
    }
  })
}

test "--check refuses to try over 1,000,000 sets" with scenarios {
  with_tool(() => {
    extras = "abcdefghijklmnopqrst".chars.map(c => "mixin extra_{c} \{ price = next + $1 }\n")
    write_file(
      "big.menu",
      "ingredient bun\ndish burger \{ ingredients = [bun] price = $1 }\n" + extras.join(""),
    )
    expect run_command("big.menu --check --up-to 20") == CommandResult {
      exit_code: 2,
      stderr: "mixins: there are over 1,000,000 sets of options to try: use a lower --up-to, or "
        + "name fewer dishes\n",
    }
  })
}

const unsettled_clashes = """
  ingredient bun, beef, tomato, bacon, mayo, ketchup

  dish burger \{
    ingredients = [bun, beef, tomato]
    price = $7
  }

  mixin no_tomato \{ ingredients = next.without(tomato) }
  mixin bacon \{ ingredients = next.add_before(tomato, bacon) }
  mixin mayo \{ ingredients = [next, mayo] }
  mixin ketchup \{ ingredients = [next, ketchup] }
  mixin happy_hour \{ price = next * 80 / 100 }
  mixin coupon \{ price = next - $2 }
  """

test "--check lists refused orders, unranked pairs and those that only rearrange" with scenarios {
  with_tool(() => {
    write_file("cafe.menu", unsettled_clashes)
    expect run_command("cafe.menu --check") == CommandResult {
      exit_code: 1,
      stdout: """
        Refused
          cafe.menu:9:33: can't make burger with no_tomato, bacon: add_before can't find tomato in the list

        Unranked
          no_tomato, bacon in burger with no_tomato, bacon
            burger > no_tomato > bacon: refused
            burger > bacon > no_tomato: served
          happy_hour, coupon in burger with happy_hour, coupon
            burger > happy_hour > coupon: $3.60
            burger > coupon > happy_hour: $4.00

        Sequence only
          mayo, ketchup in burger with mayo, ketchup

        Orders checked: 42

        """,
    }
  })
}

const settled_clashes = """
  ingredient bun, beef, tomato, bacon, mayo, ketchup

  dish burger \{
    ingredients = [bun, beef, tomato]
    price = $7
  }

  mixin no_tomato excludes bacon \{ ingredients = next.without(tomato) }
  mixin bacon \{ ingredients = next.add_before(tomato, bacon) }
  mixin mayo \{ ingredients = [next, mayo] }
  mixin ketchup \{ ingredients = [next, ketchup] }
  mixin happy_hour \{ price = next * 80 / 100 }
  mixin takeaway after happy_hour \{ instructions = [next, "Bag it"] }
  mixin coupon after takeaway \{ price = next - $2 }

  order burger with no_tomato, bacon
  """

test "--check passes once the rules settle each clash, whatever the sample orders" with scenarios {
  with_tool(() => {
    write_file("cafe.menu", settled_clashes)
    expect run_command("cafe.menu --check --up-to 9") == CommandResult {
      exit_code: 0,
      stdout: """
        Refused
          (none)

        Unranked
          (none)

        Sequence only
          mayo, ketchup in burger with mayo, ketchup

        Orders checked: 96

        """,
    }
  })
}

const clash_of_three = """
  ingredient bun, beef, tofu, vegan_cheese

  dish burger \{
    patty = beef
    ingredients = [bun, self.patty]
    price = $6
  }

  mixin tofu_melt \{ ingredients = next.replace(tofu, [tofu, vegan_cheese]) }
  mixin double \{ ingredients = [next, self.patty] }
  mixin meatless \{ patty = tofu }
  """

test "--check finds a clash that needs a third option, if that's within its reach" with scenarios {
  with_tool(() => {
    write_file("tofu.menu", clash_of_three)
    expect run_command("tofu.menu --check") == CommandResult {
      exit_code: 1,
      stdout: """
        Refused
          (none)

        Unranked
          tofu_melt, double in burger with tofu_melt, double, meatless
            burger > tofu_melt > double > meatless: bun, tofu, vegan cheese, tofu
            burger > double > tofu_melt > meatless: bun, tofu, vegan cheese, tofu, vegan cheese

        Sequence only
          (none)

        Orders checked: 8

        """,
    }

    expect run_command("tofu.menu --check --up-to 2") == CommandResult {
      exit_code: 0,
      stdout: """
        Refused
          (none)

        Unranked
          (none)

        Sequence only
          (none)

        Orders checked: 7

        """,
    }
  })
}

test "--check slides standard mixins too, and gives just the parts that differ" with scenarios {
  with_tool(() => {
    write_file("deli.menu", standard_mixins)
    expect run_command("deli.menu --check --up-to 1") == CommandResult {
      exit_code: 1,
      stdout: """
        Refused
          deli.menu:3:43: can't make sandwich: no layer of this dish defines `filling`

        Unranked
          cheesy, toasted in melt
            sandwich > melt > cheesy > toasted: $12.00 | rye bread, ham, cheese, cheese, rye bread
            sandwich > melt > toasted > cheesy: $11.00 | rye bread, ham, cheese, rye bread
          toasted, dry in melt with dry
            sandwich > melt > cheesy > toasted > dry: Toast it
            sandwich > melt > cheesy > dry > toasted: (none)

        Sequence only
          (none)

        Orders checked: 7

        """,
    }
  })
}

const inherited_mixin = """
  ingredient bun, beef

  dish burger \{
    ingredients = [bun, beef]
    price = $10
  }

  mixin half_price \{ price = next / 2 }
  mixin boxed \{ instructions = [next, "Box it"] }
  mixin delivery extends boxed \{ price = next + $3 }
  mixin coupon after delivery \{ price = next - $6 }
  """

test "--check slides a mixin past an inherited one, and in an order that's refused" with scenarios {
  with_tool(() => {
    write_file("delivery.menu", inherited_mixin)
    expect run_command("delivery.menu --check") == CommandResult {
      exit_code: 1,
      stdout: """
        Refused
          delivery.menu:11:39: can't make burger with half_price, coupon: `price` is below zero: -$1.00

        Unranked
          half_price, delivery in burger with half_price, delivery
            burger > boxed > half_price > delivery: $8.00
            burger > boxed > delivery > half_price: $6.50
          half_price, coupon in burger with half_price, coupon
            burger > half_price > coupon: refused
            burger > coupon > half_price: served

        Sequence only
          (none)

        Orders checked: 15

        """,
    }
  })
}

test "a pair that rearranges one order and changes a later one is only unranked" with scenarios {
  with_tool(() => {
    write_file(
      "sauces",
      `
        ingredient mayo, ketchup
        dish chips { ingredients = []  price = $3 }
        mixin mayo { ingredients = [next, mayo] }
        mixin ketchup { ingredients = [next, ketchup] }
        mixin deal after mayo, ketchup {
          price = if self.ingredients == [ketchup, mayo] { $2 } else { next }
        }
        `,
    )
    expect run_command("sauces --check").stdout.ends_with("""
      Unranked
        mayo, ketchup in chips with mayo, ketchup, deal
          chips > mayo > ketchup > deal: $3.00 | mayo, ketchup
          chips > ketchup > mayo > deal: $2.00 | ketchup, mayo

      Sequence only
        (none)

      Orders checked: 8

      """)
  })
}

test "--check tries an option with what it's for, and doesn't slide it past that" with scenarios {
  with_tool(() => {
    write_file(
      "menu",
      `
        dish burger { ingredients = []  price = $6 }
        dish crispy_burger extends burger with crispy {}
        mixin crispy for bacon { price = next * 2 }
        mixin bacon { price = next + $1 }
        mixin coupon { price = next - $2 }
        `,
    )
    expect run_command("menu --check") == CommandResult {
      exit_code: 1,
      stdout: """
        Refused
          mixins: can't make crispy_burger: crispy needs bacon

        Unranked
          crispy, coupon in burger with bacon, crispy, coupon
            burger > bacon > crispy > coupon: $12.00
            burger > bacon > coupon > crispy: $10.00

        Sequence only
          (none)

        Orders checked: 7

        """,
    }
  })
}

test "--check lists a refused option again for one that inherits it" with scenarios {
  with_tool(() => {
    write_file(
      "soup.menu",
      `
        ingredient broth, bread

        dish soup with bread { ingredients = [broth]  price = $1 }

        mixin bread { ingredients = [next, bread]  price = next + $1 }
        mixin coupon after bread { price = next - $3 }
        mixin member extends coupon {}
        `,
    )
    expect run_command("soup.menu --check") == CommandResult {
      exit_code: 1,
      stdout: """
        Refused
          soup.menu:6:36: can't make soup with coupon: `price` is below zero: -$1.00
          soup.menu:6:36: can't make soup with member: `price` is below zero: -$1.00

        Unranked
          (none)

        Sequence only
          (none)

        Orders checked: 8

        """,
    }
  })
}
