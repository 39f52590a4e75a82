# Notes

## Open questions
- The spec doesn't say what settles the order of two mixins that no rule relates. Here it's their
  order in the menu file, so moving a mixin in the file can change a dish. The alternative is to
  refuse such a menu, which would make authors rank every pair of toppings.
- "A consistent layer order" is read as one order for the whole menu. So rules that contradict each
  other are refused even if no customer could pick those layers together.

## What must always hold
1. The order in which I tap my options never changes my dish or my price.
2. A layer that my order inherits by two routes runs once, so I'm never charged for it twice.
3. A cook who makes the ticket's changes to the standard dish gets exactly my ingredients.
4. Layers apply in the order that the menu asks for, and picking one more option never swaps two
   others. A menu whose rules contradict each other is refused.
5. I get every layer that I picked or that those inherit, and no other.
6. The lines of my bill add up to my price, and no price is below zero.
