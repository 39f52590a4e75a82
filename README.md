# mixins

This program works out what a restaurant's kitchen should make, and what the customer should pay,
when a dish is ordered with options. It's for the person who writes the menu behind an ordering
kiosk. A burger that's double, meatless and extra cheesy can come out differently depending on which
change applies first. Here you write each dish and option once, and the program applies them in one
consistent order, however the customer taps them. It can also search a whole menu for options that
clash, before a customer finds them.

## Making an order
This menu is in examples/burger.menu:

```
ingredient bun, beef, tofu, cheese

dish burger {
  patty = beef
  ingredients = [bun, self.patty, bun]
  instructions = ["Grill to order"]
  price = $6
}

mixin meatless { patty = tofu }

mixin cheesy after double {  # so that both patties get a slice
  ingredients = next.add_after(self.patty, cheese)
  price = next + $0.50 * self.ingredients.count(cheese)
}

mixin double {
  ingredients = next.add_after(self.patty, self.patty)
  price = next + $2
}

order burger with cheesy, meatless, double
```

A *mixin* is an option that changes a dish. Dishes and mixins are both *layers*, and an order stacks
them with the dish at the bottom. In a layer, `next` is the answer from the layers beneath it, and
`self.patty` is the answer from the topmost layer that defines `patty`.

Build the program with the Stet toolchain, and give it the menu, a dish and any options:

```
$ stet build -o tmp/mixins
$ tmp/mixins examples/burger.menu burger cheesy meatless double
Order: burger with meatless, double, cheesy
Layers: burger > meatless > double > cheesy

Assembly
  1  bun     [burger]
  2  tofu    [burger, meatless]
  3  cheese  [cheesy]
  4  tofu    [meatless, double]
  5  cheese  [cheesy]
  6  bun     [burger]

Instructions
  1  Grill to order  [burger]

Price
   $6.00  [burger]
  +$2.00  [double]
  +$1.00  [cheesy]
   $9.00  total

Ticket
  BURGER
  SUB tofu, cheese, tofu, cheese FOR beef  [meatless, double, cheesy]
```

`Layers` runs from the first to apply to the last. The names in brackets are the layers that each
line came from. The ticket tells the cook how this order differs from the *standard dish*, which is
the dish with no options.

If you name no dish, the program prints each sample `order` in the file, as in
`tmp/mixins examples/diner.menu`. Add `--calls` to see each method that ran, and its answer.

## Checking a whole menu
`--check` tries every order of up to three options. The menu in examples/cafe.menu has some clashes
for it to find:

```
$ tmp/mixins examples/cafe.menu --check
Refused
  examples/cafe.menu:9:33: can't make burger with no_tomato, bacon: add_before can't find tomato in the list

Unranked
  no_tomato, bacon in burger with no_tomato, bacon
    burger > no_tomato > bacon: refused
    burger > bacon > no_tomato: served
  happy_hour, coupon in burger with happy_hour, coupon
    burger > happy_hour > coupon: $3.60
    burger > coupon > happy_hour: $4.00

Sequence only
  mayo, ketchup in burger with mayo, ketchup

Orders checked: 42
```

**Refused** lists the orders that can't be made. **Unranked** lists the pairs of options where it
matters which applies first, though no rule says. Settle each with `after`, `before` or `excludes`.
**Sequence only** lists the pairs that just rearrange the same ingredients or steps, and those don't
fail the check.

## Writing a menu
A file has `ingredient a, b`, `group name = a, b`, `dish`, `mixin` and `order dish with a, b`, in
any sequence. Names are lower-case words joined by underscores, and `#` starts a comment.

| After a layer's name | Means |
|-|-|
| `extends a, b` | It brings in those layers, and applies after them. Dishes extend dishes, and mixins mixins. |
| `after a, b` or `before a, b` | It applies after or before those, without bringing them in. |
| `with a, b` | This dish comes with those mixins as standard. |
| `for a, b` | This mixin is only allowed in an order that has one of those dishes or mixins, and applies after them. |
| `excludes a, b` | This mixin can't be in one order with those. |

Dishes apply before mixins. Whenever the rules leave a choice of what applies next, it's the layer
that's written first in the file.

A layer's body is methods, written `name = expression`. The kiosk calls `ingredients`, `price` and
`instructions`, which is empty unless a layer defines it. Any other method is a *helper*, and yours
to call.

| Expression | Gives |
|-|-|
| `next` | this method's answer from the layers beneath |
| `self.name` | a method's answer from the topmost layer that has it |
| `2`, `$1.50`, `"text"`, `true`, `cheese`, `patties` | a number, money, text, a truth, an ingredient, a group's list |
| `[a, b]` | a list. Lists inside it are spliced in, and any one value can stand for a list |
| `+ - * /`, `== != < <= > >=`, `and or not` | the usual. `+` also joins text to any value but a list |
| `if c { a } else { b }` | one or the other |
| `for x in list { e }` | the list of every `e` |
| `list.has(xs)`, `list.count(xs)` | whether any of its items are among `xs`, or how many |
| `list.without(xs)`, `list.replace(xs, ys)` | the list with each such item removed, or replaced |
| `list.add_before(xs, ys)`, `list.add_after(xs, ys)` | the list with `ys` beside each such item |

## What's proved and what's only tested
`stet prove` proves these for every menu and order. The proofs start after the menu is read and stop
before the printing, and they don't show that the program never crashes or hangs.
- Tapping the same options in another sequence gives the same report, or is refused too.
- A menu that loads has its layers in an order that obeys its rules. Rules are only refused as
  contradictory if they really go in a circle.
- An order has its dish, its options, the dish's standard mixins and all that those inherit, once
  each, and nothing else. What's served comes from one cooking of them, where no method of a layer
  runs twice.
- An order of known names is served just when `for`, `excludes` and the rule about unused helpers
  allow it, and both it and its standard dish can be made.
- `has`, `count`, `without` and `replace` fail just when they look for a kind of value that a list
  lacks, unless it's empty.
- The changes on the ticket turn the standard dish into exactly the order's ingredients and steps.
- The charges on a bill add up to the price.
- Each order that a check lists is refused, and each pair that it lists is unranked and makes a
  difference. A clean check keeps the promise under "What a check tries", apart from one case that's
  only tested. No check slides the same layers of a dish twice.

Two rules are checked on every run: neither an order's price nor its standard dish's is below zero,
and no arithmetic overflows.

These are only tested, by examples and by nine slow models on generated menus:
- reading the menu and the command line, finding each `self.`, and that a sound menu loads, with
  dishes first and ties in the file's order.
- what methods compute, which layer `next` and `self` reach, and which reason a refusal gives.
- which layers a line names, how a bill is split, which ticket line a change goes on, and that the
  ticket has no needless step lines.
- all printing, including the ticket's words, which a stand-in cook reads and follows.
- that a failing check lists every clash, that a Sequence only pair does no more in another order,
  and which dishes a check takes, which order it shows, its counts and its exit code.
- one case of a check's promise, where moving a standard mixin leaves the standard dish unable to be
  made.

`stet prove --list-claims` prints every claim, and `stet test --scripts` runs the tests.

## The fine print
NOTES.md has the smaller rules that aren't here.

### Exit codes
The program exits with 1 for a mistake in the menu or an order, or a check that fails. It exits with
2 for a wrong command line or a file that can't be read, and with 3 if output was lost.

### Names
A name can hold any letter but no combining mark, so most Hindi and Thai words are refused, as is an
ñ that's typed as two characters.

### Options for other options
`for` can name dishes and mixins in any mix, so an option can be for another option:

```
mixin crispy for bacon { ... }
mixin on_side for mayo, ketchup { ... }
mixin extra_crispy for blt, crispy { ... }
```
- Any one of them will do, whether it was tapped, inherited or comes as standard. `for` never brings
  one in.
- It asks for a layer, and not an ingredient. So `crispy` is still served and charged for if
  `no_bacon` takes the bacon off, and `--check` passes that. Add `excludes no_bacon` to prevent it.
- The mixin applies after every mixin that its `for` names, just as if it said `after` too.
- An order with none of them is refused: `can't make burger with on_side: on_side needs mayo or
  ketchup`. If the `for` names only dishes, the reason reads `double is for burger, not salad`.
- A dish that comes with such a mixin, but with nothing that it's for, is refused whatever the
  options, even one that would bring in what's missing.

### Unused helpers
An order is refused if one of its options, tapped or inherited, defines helpers and no
`ingredients`, and none of its layers has `self.` and the name of one of those helpers written in
it: ``can't make salad with meatless: no layer of this order asks for `patty` ``. That reason comes
after those of `for` and `excludes`, and before any from cooking. The rule doesn't catch:
- a mixin that the dish comes with, or one that defines `ingredients` too.
- an option with several helpers, of which just one is asked for.
- a `self.patty` that never runs, or that only the price or the steps use, even the option's own. If
  `meatless` has the step `"Grill the " + self.patty`, it's served on a salad, with the chicken.
- an option whose helper a later one overrides, or an option with no helpers that does nothing.

Use `for` to keep such an option to the dishes that it suits.

### Looking in a list
`has`, `count`, `without` and `replace` refuse the order if one of `xs` is of a kind that none of
the list's items is, as in `next.without("onion")` on a list of ingredients. They can't tell that
of an empty list, so any `xs` will do there.

### Reading a ticket
A ticket has the dish's name, and only what differs from the standard dish: `NO onion`,
`SUB tofu FOR beef`, `ADD 2x cheese AFTER beef` and `ADD paper FIRST`. What follows NO, FOR or AFTER
is always an item of the *standard* dish. If that has several, the line says `EACH beef` or
`beef #2`, though a plain `NO beef` means all of them.

Where one option rewrites several neighboring items at once, those that are still there count as
kept. Between them, the new items replace the old ones one for one if there are as many. Otherwise
they all go on the first one's line, and the rest are left out.

Step lines follow the ingredient lines. `SKIP: Toast` is a standard step to leave out,
`STEP 1: Salt` is one more step, with that number in the Instructions, and `MOVE TO STEP 1: Salt` is
a standard step that's done in another place. If the standard dish has several steps with the same
words, the line says which of them, as in `SKIP #2: Sear` or `MOVE #2 TO STEP 1: Sear`, and names
the options that changed that one. `SKIP` lines come first, in the standard dish's sequence, and
then the rest by their numbers. The cook strikes out each skipped or moved step, and then puts in
the others at their numbers, lowest first.

### Who's named on a line
To trace a line, the dish is cooked again as each layer is put on, and what's different is credited
to that layer. An Assembly line also names every option that the ticket credits with putting its
ingredient in, even one that did nothing until a later option was on. The options come once each, in
layer order.

An ingredient line tells what became of its own item as the options were put on, and names the
options that did it, in layer order. Whatever an option adds goes on the line of the item that it
then follows, even if it came from `add_before`. An order that ends with the standard ingredients
has no ingredient lines. If an ingredient took two options, as when one says `patty = tofu` and
another adds a second `self.patty`, its line names both, whichever applies first.

When one option's helper turns the `if` by which another picks an ingredient, its ticket and
Assembly lines name both too. With `hot { spicy = true }`, the chili from
`if self.spicy { chili } else { mayo }` names `hot`. An option isn't named if its helper leaves the
`if` going the same way, or for an ingredient that both branches give. There are two limits:
- The condition has to look at `self`, directly or through a loop's variable. An `if` that only
  looks at `next`, such as `if next.has(tofu)`, doesn't name an earlier option that brought tofu.
- The ingredient has to come out of the `if`. One that picks a number, or where an ingredient goes,
  isn't followed.

### What a check tries
`MENU --check [--up-to N] [DISH...]` takes the named dishes, or else all, once each in layer order.
On each it tries every set of zero to N mixins (3 by default) that `for` and `excludes` allow, even
those that come as standard. Smaller sets go first, and then they go in dictionary fashion by layer
order. Sample orders play no part. So `crispy for bacon` is tried in just the sets that bring in
bacon, or on a dish that comes with it. Sets that come to the same layers are each counted, but only
cooked for the first.

- **Refused** has each order that can't be made, unless a listed order of that dish has just some of
  its options. A dish that's refused with no options counts as one order, and is tried no further.
  That includes a base that's only there to be extended, so name the dishes that you sell.
- **Unranked** has pairs that only the file's order decides between, where that matters. In each
  order, served or not, every mixin is slid up one place at a time, and separately down, until it
  meets a dish or a mixin that `extends`, `after`, `before` or `for` ranks it against, even through
  layers that the order lacks. A pair is listed if one passing the other changes the price, which
  ingredients or steps there are or how many, or whether the order can be made. It comes once, with
  the first order that shows it, today's sequence first, and just the parts that differ. Settle it
  with `after`, `before` or `excludes`.
- **Sequence only** has the pairs that only ever rearrange the same ingredients or steps.

It exits with 1 if Refused or Unranked has an entry. It exits with 2, before trying anything, if
there are over 1,000,000 sets in all, counting for each dish the sets of the mixins that it allows
singly, or that only lack another mixin which is counted. `--calls` can't be used with it. It prints
nothing until it ends, which takes minutes if it tries every set of 19 toppings.

**A clean check promises** that every allowed order of those dishes with up to N options is served,
and that moving any one of its mixins to another allowed place changes neither its price nor which
ingredients and steps it has, or how many.

**It doesn't promise** anything about:
- orders of more than N options, or dishes that weren't checked. Some clashes only show with one
  more option, as four $2 coupons do on a $6 burger, and the output doesn't say where it stopped.
- moving two or more mixins at once, or moving dishes. A new rule or an edit to the file can do
  that, so check again after each. It can miss two discounts that no rule ranks, if each is held in
  place by a third mixin. It also passes `dish large_meal extends meal, large`, whose price may
  depend on which of those two is written first.
- the sequence of the ingredients and steps, or which layers a line names. Wrapping a burger before
  frying its bacon is listed under Sequence only, and passes.
- whether a price is the one that you meant, or a ranked pair is the right way around.
