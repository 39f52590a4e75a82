# Notes

## Open questions
None.

## What must always hold
1. The order in which I tap my options never changes my dish or my price.
2. I get every layer that I picked or that those inherit, and no other. One that my order inherits
   by two routes runs once, so I'm never charged for it twice.
3. Layers apply in the one order that the menu asks for, so picking one more option never swaps two
   others. A menu whose rules contradict each other is refused, even if no customer could pick those
   layers together.
4. A cook who follows the ticket from the standard dish gets exactly my ingredients and my
   Instructions, with nothing to guess.
5. The lines of my bill add up to my price, and I'm never charged less than nothing.
6. An option that added or swapped in an ingredient is named on the ticket line that asks for it,
   and on that ingredient's Assembly line, coupon or not.
7. I'm never served an option without at least one of the things that it's for.
8. An option with helpers and no `ingredients` is only served if my order asks for one of them.
9. If `--check` exits with 0, every allowed order within its reach is served, and moving one of its
   mixins to another allowed place changes neither its price nor what's in it.
10. Every finding of `--check` is real: a listed order is refused, and a listed pair is unranked and
    makes a difference.

## Other rules
### Menus
- A menu is refused if it has an unknown name, or a method that nothing calls, which is usually a
  misspelled `price`.
- The sequence of the names after `extends` or `with` means nothing. Two `for`s in one heading are
  one list, so `for burger for bacon` asks for either, and not both.
- `after` and `before` hold through layers that an order doesn't have: if a is after b and b is
  after c, then a is after c. So does the `after` that comes with being `for` a mixin.
- A comment runs to the next line feed. A carriage return by itself doesn't end it, so in a file
  whose lines all end that way, a comment hides the rest, and `--check` only sees what's left.
- Money is in dollars and cents. Dividing it rounds to the nearest cent, with halves away from zero.
  Dividing a number rounds toward zero, so `price = 50 / 100 * next` makes the dish free.
- `==` and `!=` refuse two values of different kinds, unless one is a list. Then the other stands
  for a list of itself, so `beef == [beef]` is true and `beef == []` is false.
- `add_before` and `add_after` refuse the order if they find nothing to go beside, so that nobody
  pays for a topping that never arrives. `without` and `replace` just do nothing, if what they look
  for is of the right kind, and the option is still charged for.
- So that the stack can't overflow, an expression nests at most 500 deep, and an evaluation 1,000
  deep, which is about 500 layers that each call `next`.

### Orders
- Any mixin can be tapped, and tapping one twice is the same as tapping it once. Tapping one that
  comes as standard changes nothing but the report's heading, and nothing says so.
- An order is refused if its standard dish can't be made, since its ticket would have no base. If
  the dish comes with a mixin whose `for` names a mixin, and has nothing that it's for, that's the
  reason given, whatever else is wrong with the order. Only an unknown name is reported first.
- A sample order that's refused doesn't stop the others.
- A bill lists the standard dish's layers and then the options', and leaves out any that didn't
  change the price.

### Tickets
- If one option leaves out the onion and another puts one back, in an order that has other changes,
  the ticket tells both: `ADD onion AFTER beef` and `NO onion`. A standard step that one leaves out
  and another puts in elsewhere is a `MOVE`, by both.
- When two steps change places, the ticket may give either one as the step that moved. Moving two
  past a third is told as moving that one, unless another step has its words.
- Steps that differ only by a space at the end are different steps, but look alike on the ticket.
  With `"Sear"` and `"Sear "`, leaving out either one reads `SKIP: Sear`, with no `#1` or `#2`.

### Who's named on a line
- If a dish can't be made until a later layer is on, the layers that waited are named together with
  that one, even a bystander between them, and the ticket counts them as one option. A subtotal
  below zero is no reason to wait. An option that only changes the price changes no Assembly or
  ticket line, unless it's among such layers, or the ingredients or steps depend on the price.
- Where an option acts only through a later override, `NO` lines, step lines, the Instructions and
  the bill name the later one.
- On an Assembly line, the standard dish's layers come before the options, even an option that
  applies beneath one of them. A standard mixin isn't named for what it adds to an option's item: on
  a dish that comes with `cheesy`, the slice on a second patty names just `double`.
- An ingredient line doesn't name an option for an addition that a later one took away, nor the one
  that took it: doubling the beef and then leaving it out is `NO beef`, by the second option alone.
- Like items are told apart by where the menu called for each, so of two copies of one item, either
  may be credited as the new one. If the ticket takes an option's ingredient for a standard one of
  the same kind, that option is named on every line that asks for that kind, and on those items'
  Assembly lines too. The Assembly also names it on the item itself, even if no ticket line does.
- Of two options that would each turn an `if` the same way, the first to apply is named. One that
  turns it back is named too, and so is one without whose helper the `if` can't be answered. A
  turned `if` names nobody on an ingredient that it only passes on, or lists again.
- A step line names every option that added, moved or left out a step with its words. But if the
  standard dish has several such steps, or the ticket several such lines, it names just those that
  changed its own step. The Instructions name just the option that moved a step.

### `--check`
- It doesn't list or count an order that lacks what an option is for, since it isn't allowed. So an
  option that no order can have goes unreported.
- It finds no pair in an order that's refused for a helper that nothing asks for, since that's
  refused in every sequence. Nor does it in a dish that's refused with no options, whose pairs show
  once it can be made.
- When it slides a standard mixin, that moves in the standard dish too. If the standard dish can't
  be made then, the order counts as refused, as it would be if the menu were written that way.
- Under an Unranked pair, a list that's only rearranged is one of the parts that differ.
- The N of `--up-to` is written in digits alone, and can be of any size. The limit of 1,000,000 sets
  is counted before anything is cooked, so a dish that can't be cooked counts in full. An unknown
  dish is reported first.
