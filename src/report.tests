// Tests whole reports, by running the command.
import server/scenarios { CommandResult, run_command, write_file }
import ./main { with_tool }
import ./menu { load }

pub const big_order = """
  Order: burger with double, meatless, extra_cheesy
  Layers: burger > heavy > double > meatless > extra_cheesy

  Assembly
    1  bottom bun    [burger]
    2  veggie patty  [burger, meatless]
    3  cheese        [extra_cheesy]
    4  veggie patty  [double, meatless]
    5  cheese        [extra_cheesy]
    6  tomato        [burger]
    7  onion         [burger]
    8  pickles       [burger]
    9  top bun       [burger]

  Instructions
    1  Use the meat-free grill         [meatless]
    2  Toast the bun                   [burger]
    3  Grill each veggie patty         [burger, meatless]
    4  Hold it together with a skewer  [heavy]

  Price
     $6.50  [burger]
    +$0.25  [heavy]
    +$2.00  [double]
    +$1.00  [meatless]
    +$1.20  [extra_cheesy]
    $10.95  total

  Ticket
    BURGER
    SUB veggie patty, cheese, veggie patty, cheese FOR beef patty  [double, meatless, extra_cheesy]
    SKIP: Grill each beef patty                                    [meatless]
    STEP 1: Use the meat-free grill                                [meatless]
    STEP 3: Grill each veggie patty                                [meatless]
    STEP 4: Hold it together with a skewer                         [heavy]

  """

test "a double, meatless, extra cheesy burger is the same however it's tapped" with scenarios {
  with_tool(() => {
    for taps in [
      "double meatless extra_cheesy",
      "double extra_cheesy meatless",
      "meatless double extra_cheesy",
      "meatless extra_cheesy double",
      "extra_cheesy double meatless",
      "extra_cheesy meatless double meatless",
    ] {
      expect run_command("diner burger {taps}") == CommandResult { stdout: big_order }
    }
  })
}

const wrapped_order = """
  Order: burger with double, meatless, lettuce_wrap
  Layers: burger > heavy > double > meatless > lettuce_wrap

  Assembly
    1  lettuce leaf  [burger, lettuce_wrap]
    2  veggie patty  [burger, meatless]
    3  veggie patty  [double, meatless]
    4  tomato        [burger]
    5  onion         [burger]
    6  pickles       [burger]
    7  lettuce leaf  [burger, lettuce_wrap]

  Instructions
    1  Use the meat-free grill         [meatless]
    2  Grill each veggie patty         [burger, meatless]
    3  Hold it together with a skewer  [heavy]

  Price
     $6.50  [burger]
    +$0.25  [heavy]
    +$2.00  [double]
    +$1.00  [meatless]
     $9.75  total

  Ticket
    BURGER
    SUB lettuce leaf FOR bottom bun         [lettuce_wrap]
    SUB 2x veggie patty FOR beef patty      [double, meatless]
    SUB lettuce leaf FOR top bun            [lettuce_wrap]
    SKIP: Toast the bun                     [lettuce_wrap]
    SKIP: Grill each beef patty             [meatless]
    STEP 1: Use the meat-free grill         [meatless]
    STEP 2: Grill each veggie patty         [meatless]
    STEP 3: Hold it together with a skewer  [heavy]

  """

test "the buns and the patty each have their own line on the ticket" with scenarios {
  with_tool(() => {
    expect run_command("diner burger double meatless lettuce_wrap")
      == CommandResult { stdout: wrapped_order }
    report = run_command("diner burger lettuce_wrap no_onion extra_cheesy meatless").stdout
    expect report.ends_with("""
      Ticket
        BURGER
        SUB lettuce leaf FOR bottom bun          [lettuce_wrap]
        SUB veggie patty, cheese FOR beef patty  [meatless, extra_cheesy]
        NO onion                                 [no_onion]
        SUB lettuce leaf FOR top bun             [lettuce_wrap]
        SKIP: Toast the bun                      [lettuce_wrap]
        SKIP: Grill each beef patty              [meatless]
        STEP 1: Use the meat-free grill          [meatless]
        STEP 2: Grill each veggie patty          [meatless]

      """)
  })
}

test "--calls shows that a layer inherited by two routes runs once" with scenarios {
  with_tool(() => {
    write_file(
      "diamond",
      `
        dish toast { ingredients = []  price = self.base  base = $3 }
        mixin boxed { price = next + $0.25 }
        mixin left extends boxed { price = next + $1 }
        mixin right extends boxed { price = next * 2 }
        `,
    )
    expect run_command("--calls diamond toast right left").stdout.ends_with("""
      Calls
        toast.ingredients   = []
        right.price         = $8.50
          left.price        = $4.25
            boxed.price     = $3.25
              toast.price   = $3.00
                toast.base  = $3.00

      """)
  })
}

const diner: [u8] = embed "../examples/diner.menu"

// Swapping words gets past the parser far more often than changing bytes does.
test "a damaged menu is served or refused, and never crashes" (target: u16, source: u16?) {
  text = diner.utf8() else panic("the example is UTF-8")
  code = text.lines().filter(line => not line.starts_with("#")).join(" ")
  var words = code.words().map(word => Text(word))
  words[Int(target) % words.size] = if source is some(at) {
    words[Int(at) % words.size]
  } else {
    ""
  }

  menu = load(words.join(" ")) catch _ { return }
  for order in menu.samples {
    _ = for_order(menu, order, shows_calls: true) catch _ { continue }
  }
}

test "--calls lists the calls for the ingredients and for the price of a diamond" with scenarios {
  with_tool(() => {
    write_file(
      "diamond.menu",
      `
        ingredient bread, box

        dish toast { ingredients = [bread]  price = $3 }

        mixin boxed { ingredients = [box, next]  price = next + $0.25 }
        mixin to_go extends boxed { price = next + $1 }
        mixin gift extends boxed { price = next * 2 }
        `,
    )
    expect run_command("diamond.menu toast gift to_go --calls") == CommandResult {
      stdout: """
        Order: toast with to_go, gift
        Layers: toast > boxed > to_go > gift

        Assembly
          1  box    [boxed]
          2  bread  [toast]

        Instructions
          (none)

        Price
           $3.00  [toast]
          +$0.25  [boxed]
          +$1.00  [to_go]
          +$4.25  [gift]
           $8.50  total

        Ticket
          TOAST
          ADD box FIRST  [boxed]

        Calls
          boxed.ingredients    = [box, bread]
            toast.ingredients  = [bread]
          gift.price           = $8.50
            to_go.price        = $4.25
              boxed.price      = $3.25
                toast.price    = $3.00

        """,
    }
  })
}
