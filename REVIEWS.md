# Reviews

## 2027-01-09, of a6a65b8

### What I tried
- 12,000 generated menus with every kind of rule (723,000 orders, 306,000 of them served), against
  a model written for this review. It agreed on layer order, refusals, ingredients, steps, prices
  and `--check`'s findings, count and exit code. Following each ticket gave the served dish.
- 6,000 menus with and without an option that does nothing, which found the bug below.
- 40,000 damaged menus, with `--calls` and `--check`. None panicked or hung.
- CRLF, emoji and other scripts, empty steps, steps that look like ticket lines, an empty menu, a
  menu written twice, a pipe, a folder, a full disk and odd values of `--up-to`.
- `--check` on 5 dishes and 26 mixins took 0.3 s, or 24 s if each dish comes with 8 of them. On 20
  dishes and 60 mixins (721,020 orders) it took 19 s.

### Bug: a coupon changes which options are named for the ingredients
The food and the price are right, but the trace is wrong, on dishes that come with a mixin.

```
ingredient bun, beef, tofu, bacon, onion
dish burger { patty = beef  ingredients = [bun, self.patty, onion, bun]  price = $6 }
dish veggie extends burger with meatless {}
dish blt extends burger with bacon {}
mixin coupon { price = next - $1 }
mixin meatless { patty = tofu }
mixin bacon { ingredients = next.add_after(self.patty, bacon) }
mixin beefy after meatless { patty = beef }
mixin vegan after meatless { patty = tofu }
mixin double { ingredients = next.add_after(self.patty, self.patty) }
mixin plain after bacon { ingredients = [bun, self.patty, bacon, bun] }
```

| Order | Line | Right, and printed without `coupon` | Printed |
|-|-|-|-|
| `veggie beefy double coupon` | Assembly 3, `beef` | `[beefy, double]` | `[double]` |
| `veggie vegan double coupon` | Ticket, `ADD tofu AFTER tofu` | `[double]` | `[vegan, double]` |
| the same | Assembly 2, `tofu` | `[burger, meatless]` | `[burger, meatless, vegan]` |
| `blt plain coupon` | Assembly 3, `bacon` | `[bacon]` | `[bacon, plain]` |

The first row breaks rule 7 in NOTES.md: `beefy` swapped in that beef, and isn't on its Assembly
line. The others name an option for an ingredient that the standard dish already has, though
README.md says that an option is named "on none that it left alone". `coupon` only changes the
price, so it shouldn't change any of these lines.

### For the owner to decide
Each of these follows README.md or NOTES.md, but could hurt a user. I ran them all.
1. **`for bacon` asks for the layer, and not the ingredient.** On a `blt` that comes with `bacon`,
   ordering `crispy` and `no_bacon` charges for crispy, and the ticket has both `NO bacon` and
   `Fry the bacon crisp`. `--check` passes. The author has to add `excludes no_bacon`.
2. **`without` and `replace` are silent when they find nothing.** `next.without("onion")`, with
   quotes by mistake, serves the onion with no ticket line. An option that replaces tofu still
   charges its $1 on a dish that has none.
3. **`price = 50 / 100 * next` makes the dish free,** since `50 / 100` rounds to 0.
4. **`for blt for mayo` means either,** so a discount meant for a BLT with mayo is also given on a
   burger with mayo.
5. **`--check` passes an option that nobody can order,** such as `for bacon excludes bacon`.
6. **A bystander is named when an option has to wait for a later one.** Take `melt`
   (`next.add_after(tofu, cheese)`, $1), `no_onion` and `meatless`, in that order. The bill says
   `+$1.00 [melt, no_onion, meatless]`, and the ticket says `SUB cheese FOR onion` by all three.
7. **If lines end in a carriage return alone, a comment hides the rest of the file,** and `--check`
   passes what's left.

## 2027-01-09, a second review, of 85ffde0
The code hasn't changed since the review above, so its bug is still open.

### What I tried
- Which layers each line names, on 555,000 served orders of 8,000 generated menus. Their options
  override helper methods, loop over groups and compute steps, and some come as standard. On 173,000
  of those orders I also left out each option in turn, to see which ingredients depend on it.
- Rule 12 in NOTES.md: on 3,000 generated menus whose `for`s name only dishes, the orders, `--calls`
  and `--check` gave the same output and exit codes as a build of aa38277.
- The gaps that README.md names for a clean check, and `--check` with a high `--up-to`. With 19
  toppings and none standard, all 524,288 sets took 219 s and 75 MB.
- Precedence, rounding below zero, the largest amounts, four kinds of nesting around the limits, a
  mistake's place after a byte order mark and accents, flags before the file, links, odd file names,
  and the program piped into itself. None of these went wrong.

I saw no wrong food or price.

### Bug 1: an option that picks an ingredient through an `if` isn't named for it
```
ingredient bun, beef, mayo, chili
dish burger { spicy = false  ingredients = [bun, beef, bun]  price = $6 }
mixin hot { spicy = true }
mixin sauce { ingredients = next.add_after(beef, if self.spicy { chili } else { mayo }) }
```

| `burger hot sauce` | Right | Printed |
|-|-|-|
| Ticket, `ADD chili AFTER beef` | `[hot, sauce]` | `[sauce]` |
| Assembly 3, `chili` | `[hot, sauce]` | `[sauce]` |

`sauce` alone gives mayo, so the chili takes both options. README.md says that such an ingredient's
line "names both, whichever applies first", and rule 7 in NOTES.md asks for the option that swapped
it in. Here no line names `hot`. With `hot` written below `sauce`, both lines do name both.

The same happens when `meatless` says `patty = tofu`, and a later `sauce` adds
`if self.patty == tofu { vegan_mayo } else { mayo }` after the bun: that line names only `sauce`.

### Bug 2: `--check` takes minutes on a pizza that can be made in only 1,024 ways
```sh
standard='ham, olive, onion, pepper, mushroom, basil, bacon, corn'
all="$standard, chili, spinach, anchovy, pineapple, feta, garlic, salami, tomato, egg, tuna"
{
  echo "ingredient crust, $all"
  echo "dish pizza with $standard { ingredients = [crust]  price = \$9 }"
  for t in $(echo "$all" | tr -d ,); do
    echo "mixin $t { ingredients = [next, $t]  price = next + \$1 }"
  done
} > /tmp/pizza.menu
tmp/main /tmp/pizza.menu --check --up-to 18
```
An owner who wants a promise about every order has to raise `--up-to` like this, and 262,144 sets is
about a quarter of the limit. It took 333 s, and printed nothing until the end. Seconds would do:
tapping a standard topping changes nothing, so those sets make just 1,024 different pizzas, and at
the same pace that many take under 2 s. With 16 toppings (256 pizzas) it took 75 s. The default of
three options takes 0.5 s.

### For the owner to decide
These follow README.md or NOTES.md too, and I ran them all. They go on from the list above.

8. **An override that the dish never asks for is still charged.** `meatless` says `patty = tofu` and
   adds $1. On a chicken salad that has no `patty`, it serves the chicken, charges the $1 and puts
   nothing on the ticket. `--check` passes. The author has to add `for burger`.
9. **The file's order between two dishes can set a price, and `--check` passes.** `large` doubles a
   $6 burger and `meal` adds $3. `dish large_meal extends meal, large` costs $15 or $18, by which of
   the two is written first.
10. **A clean check can miss two standard discounts that no rule ranks.** A $6 dish comes with
    `half`, `x after half`, `y before coupon` and `coupon` ($1 off), where `x` and `y` do nothing.
    Written in that order, it costs $2.00 and passes. Written `y`, `coupon`, `half`, `x`, it costs
    $2.50, and only then is the pair listed.
11. **A clash of four options passes the default check,** whose output doesn't say that it stopped
    at three. Four $2 coupons on a $6 burger pass, and that order is refused.
12. **Steps in a harmful sequence pass.** Two options give `STEP 2: Wrap and hand over` and then
    `STEP 3: Fry the bacon`. The pair is under Sequence only, so `--check` exits with 0.
13. **A standard mixin isn't named for what it adds to an option's item.** On a dish that comes with
    README.md's `cheesy`, ordering `double` gives `cheese [double]` for the second slice, though
    `double` has no cheese in it.
14. **Tapping a mixin that comes as standard does nothing, and nothing says so.** A customer who
    taps `cheesy` on that dish for more cheese sees `with cheesy` in the heading, and gets no more.
15. **Steps that differ only by a space at the end look alike on the ticket.** With `"Sear"` and
    `"Sear "`, leaving out either one reads `SKIP: Sear`, with no `#1` or `#2`.
