# Notes

## Open questions
- The spec doesn't say what settles the order of two mixins that no rule relates. Here it's their
  order in the menu file, so moving a mixin in the file can change a dish. The alternative is to
  refuse such a menu, which would make authors rank every pair of toppings.
- "A consistent layer order" is read as one order for the whole menu. So rules that contradict each
  other are refused even if no customer could pick those layers together.

## What must always hold
1. The order in which I tap my options never changes my dish or my price.
2. A layer that my order inherits by two routes runs once, so I'm never charged for it twice.
3. A cook who makes the ticket's changes to the standard dish gets exactly my ingredients.
4. Layers apply in the order that the menu asks for, and picking one more option never swaps two
   others. A menu whose rules contradict each other is refused.
5. I get every layer that I picked or that those inherit, and no other.
6. The lines of my bill add up to my price, and no price is below zero.

## Other rules
- Any mixin can be tapped, and tapping one twice is the same as tapping it once.
- The sequence of the names after `extends` or `with` means nothing.
- `after` and `before` hold through layers that an order doesn't have: if a is after b and b is
  after c, then a is after c.
- Money is in dollars and cents. Dividing it rounds to the nearest cent, with halves away from zero.
  Dividing a number rounds toward zero.
- `add_before` and `add_after` refuse the order if they find nothing to go beside, so that nobody
  pays for a topping that never arrives. `without` and `replace` just do nothing.
- A menu is refused if it has an unknown name, or a method that nothing calls, which is usually a
  misspelled `price`.
- An order is refused if its standard dish can't be made, since its ticket would have no base.
- If a dish can't be made until a later layer is on, the trace credits those layers together.
- A bill lists the standard dish's layers and then the options', and leaves out any that didn't
  change the price.
- A sample order that's refused doesn't stop the others.
- So that the stack can't overflow, an expression nests at most 500 deep, and an evaluation 1,000
  deep, which is about 500 layers that each call `next`.
