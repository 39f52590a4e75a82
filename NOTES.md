# Notes

## Open questions
None.

## What must always hold
1. The order in which I tap my options never changes my dish or my price.
2. A layer that my order inherits by two routes runs once, so I'm never charged for it twice.
3. A cook who makes the ticket's changes to the standard dish gets exactly my ingredients.
4. Layers apply in the order that the menu asks for, and picking one more option never swaps two
   others. A menu whose rules contradict each other is refused.
5. I get every layer that I picked or that those inherit, and no other.
6. The lines of my bill add up to my price, and I'm never charged less than nothing.
7. An option that added or swapped in an ingredient is named on the ticket line that asks for it,
   and on that ingredient's Assembly line, coupon or not.
8. A cook who follows the ticket's step lines from the standard dish gets exactly my Instructions,
   with nothing to guess.
9. If `--check` exits with 0, every allowed order within its reach is served, and moving one of its
   mixins to another allowed place changes neither its price nor what's in it.
10. Every finding of `--check` is real: a listed order is refused, and a listed pair is unranked and
    makes a difference.
11. I'm never served an option without at least one of the things that it's for.
12. That `for` can name a mixin makes no difference to a menu whose `for`s name only dishes.
13. An option with helpers and no `ingredients` is only served if my order asks for one of them.

## Other rules
- The file's order decides between mixins that no rule relates, so moving one can change a dish.
- A menu has one layer order. Rules that contradict each other are refused even if no customer could
  pick those layers together.
- Any mixin can be tapped, and tapping one twice is the same as tapping it once.
- The sequence of the names after `extends` or `with` means nothing.
- `after` and `before` hold through layers that an order doesn't have: if a is after b and b is
  after c, then a is after c. So does the `after` that comes with being `for` a mixin.
- Two `for`s in one heading are one list, so `for burger for bacon` asks for either, and not both.
- If a dish comes with a mixin whose `for` names a mixin, and has nothing that it's for, that's the
  reason given, whatever else is wrong with the order. Only an unknown name is reported first.
- Money is in dollars and cents. Dividing it rounds to the nearest cent, with halves away from zero.
  Dividing a number rounds toward zero.
- `==` and `!=` refuse two values of different kinds, unless one is a list. Then the other stands
  for a list of itself, so `beef == [beef]` is true and `beef == []` is false.
- `add_before` and `add_after` refuse the order if they find nothing to go beside, so that nobody
  pays for a topping that never arrives. `without` and `replace` just do nothing, if what they look
  for is of the right kind.
- A name can hold any letter, but no combining mark.
- A comment runs to the next line feed. A carriage return by itself doesn't end it.
- A menu is refused if it has an unknown name, or a method that nothing calls, which is usually a
  misspelled `price`.
- An order is refused if its standard dish can't be made, since its ticket would have no base.
- If a dish can't be made until a later layer is on, the trace credits those layers together, and
  the ticket counts them as one option. A subtotal below zero is no reason to: only the order's own
  price and its standard dish's are refused for that.
- An option that only changes the price changes no Assembly or ticket line, unless it's among layers
  that are credited together, or the ingredients or steps depend on the price.
- An addition is on the line of the item before it, even if it came from `add_before`. So adding
  bacon before the tomato, and then leaving out the onion under it, gives `SUB bacon FOR onion`.
- If one option leaves out the onion and another puts one back, in an order that has other changes,
  the ticket tells both: `ADD onion AFTER beef` and `NO onion`.
- An ingredient line doesn't name an option for an addition that a later one took away, nor the one
  that took it: doubling the beef and then leaving it out is `NO beef`, by the second option alone.
- A step line names every option that added, moved or left out a step with its words. But if the
  standard dish has several such steps, or the ticket several such lines, it names just those that
  changed its own step.
- A standard step that one option leaves out and another puts in elsewhere is a `MOVE`, by both.
- The Assembly, the Instructions and the ticket tell like items apart by where the menu called for
  each. Of two copies of one item, either may be credited as the new one.
- When two steps change places, the ticket may give either one as the step that moved. Moving two
  past a third is told as moving that one, unless another step has its words.
- If the ticket takes an option's ingredient for a standard one of the same kind, that option is
  named on every line that asks for that kind, and on those items' Assembly lines too. The
  Assembly also names it on the item itself, even if no ticket line does.
- Of two options that would each turn an `if` the same way, the first to apply is named. One that
  turns it back is named too, and so is one without whose helper the `if` can't be answered.
- A turned `if` names nobody on an ingredient that it only passes on, or lists again.
- On an Assembly line, the standard dish's layers come before the options, even an option that
  applies beneath one of them.
- Where an option acts only through a later override, `NO` lines, step lines, the Instructions and
  the bill name the later one. The Instructions name just the option that moved a step.
- A bill lists the standard dish's layers and then the options', and leaves out any that didn't
  change the price.
- A sample order that's refused doesn't stop the others.
- When `--check` slides a standard mixin, it moves in the standard dish too. If that can't be made
  then, the order counts as refused, as it would be if the menu were written that way.
- `--check` doesn't slide the mixins of a dish that's refused with no options. Its pairs show once
  it can be made.
- `--check` doesn't list or count an order that lacks what an option is for, since it isn't allowed.
  So an option that no order can have goes unreported.
- An order that's refused for a helper that nothing asks for is refused in every sequence, so
  `--check` finds no pair in it.
- Under an Unranked pair, a list that's only rearranged is one of the parts that differ.
- The limit of 1,000,000 sets is counted before anything is cooked, so a dish that can't be cooked
  counts in full. An unknown dish is reported first.
- The N of `--up-to` is written in digits alone, and can be of any size.
- So that the stack can't overflow, an expression nests at most 500 deep, and an evaluation 1,000
  deep, which is about 500 layers that each call `next`.
