# Reviews

## 2027-01-09, of a6a65b8

### What I tried
- 12,000 generated menus with every kind of rule (723,000 orders, 306,000 of them served), against
  a model written for this review. It agreed on layer order, refusals, ingredients, steps, prices
  and `--check`'s findings, count and exit code. Following each ticket gave the served dish.
- 6,000 menus with and without an option that does nothing, which found the bug below.
- 40,000 damaged menus, with `--calls` and `--check`. None panicked or hung.
- CRLF, emoji and other scripts, empty steps, steps that look like ticket lines, an empty menu, a
  menu written twice, a pipe, a folder, a full disk and odd values of `--up-to`.
- `--check` on 5 dishes and 26 mixins took 0.3 s, or 24 s if each dish comes with 8 of them. On 20
  dishes and 60 mixins (721,020 orders) it took 19 s.

### Bug: a coupon changes which options are named for the ingredients
The food and the price are right, but the trace is wrong, on dishes that come with a mixin.

```
ingredient bun, beef, tofu, bacon, onion
dish burger { patty = beef  ingredients = [bun, self.patty, onion, bun]  price = $6 }
dish veggie extends burger with meatless {}
dish blt extends burger with bacon {}
mixin coupon { price = next - $1 }
mixin meatless { patty = tofu }
mixin bacon { ingredients = next.add_after(self.patty, bacon) }
mixin beefy after meatless { patty = beef }
mixin vegan after meatless { patty = tofu }
mixin double { ingredients = next.add_after(self.patty, self.patty) }
mixin plain after bacon { ingredients = [bun, self.patty, bacon, bun] }
```

| Order | Line | Right, and printed without `coupon` | Printed |
|-|-|-|-|
| `veggie beefy double coupon` | Assembly 3, `beef` | `[beefy, double]` | `[double]` |
| `veggie vegan double coupon` | Ticket, `ADD tofu AFTER tofu` | `[double]` | `[vegan, double]` |
| the same | Assembly 2, `tofu` | `[burger, meatless]` | `[burger, meatless, vegan]` |
| `blt plain coupon` | Assembly 3, `bacon` | `[bacon]` | `[bacon, plain]` |

The first row breaks rule 7 in NOTES.md: `beefy` swapped in that beef, and isn't on its Assembly
line. The others name an option for an ingredient that the standard dish already has, though
README.md says that an option is named "on none that it left alone". `coupon` only changes the
price, so it shouldn't change any of these lines.

### For the owner to decide
Each of these follows README.md or NOTES.md, but could hurt a user. I ran them all.
1. **`for bacon` asks for the layer, and not the ingredient.** On a `blt` that comes with `bacon`,
   ordering `crispy` and `no_bacon` charges for crispy, and the ticket has both `NO bacon` and
   `Fry the bacon crisp`. `--check` passes. The author has to add `excludes no_bacon`.
2. **`without` and `replace` are silent when they find nothing.** `next.without("onion")`, with
   quotes by mistake, serves the onion with no ticket line. An option that replaces tofu still
   charges its $1 on a dish that has none.
3. **`price = 50 / 100 * next` makes the dish free,** since `50 / 100` rounds to 0.
4. **`for blt for mayo` means either,** so a discount meant for a BLT with mayo is also given on a
   burger with mayo.
5. **`--check` passes an option that nobody can order,** such as `for bacon excludes bacon`.
6. **A bystander is named when an option has to wait for a later one.** Take `melt`
   (`next.add_after(tofu, cheese)`, $1), `no_onion` and `meatless`, in that order. The bill says
   `+$1.00 [melt, no_onion, meatless]`, and the ticket says `SUB cheese FOR onion` by all three.
7. **If lines end in a carriage return alone, a comment hides the rest of the file,** and `--check`
   passes what's left.
