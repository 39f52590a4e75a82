#!/bin/sh
# Runs the built program, $PROGRAM, on menus far larger than a restaurant's.
set -eu

expect_line() {
  grep -qF -- "$2" "$1" || { echo "expected '$2' in $1, but it ends:"; tail -5 "$1"; exit 1; }
}

expect_refusal() {
  code=0
  "$PROGRAM" "$1" > out 2> err || code=$?
  [ "$code" = 1 ] || { echo "$1: expected exit code 1, but got $code: $(cat err)"; exit 1; }
  expect_line err "$2"
}

# Writes a menu whose order has this many mixins, each of which calls the next.
tower() {
  awk -v n="$1" 'BEGIN {
    print "ingredient bun, ham  dish d { ingredients = bun  price = $1 }  mixin m0 {}"
    for (i = 1; i <= n; i++)
      print "mixin m" i " extends m" i - 1 " { ingredients = [next, ham]  price = next + $1 }"
    print "order d with m" n
  }'
}

# 2,000 mixins that are written in the reverse of their order, and an order for each.
awk 'BEGIN {
  print "ingredient bun, ham  dish d { ingredients = bun  price = $1 }  mixin m2000 {}"
  for (i = 0; i < 2000; i++) {
    print "mixin m" i " after m" i + 1 " { ingredients = [next, ham] }"
    print "order d with m0, m" i
  }
}' > wide.menu
"$PROGRAM" wide.menu > out
[ "$(grep -c '^Order: ' out)" = 2000 ]
expect_line out 'Layers: d > m1999 > m0'

# 100 diamonds, one on another. There are 2^100 routes to the bottom, and it's charged for once.
awk 'BEGIN {
  print "dish d { ingredients = []  price = $0 }  mixin j0 { price = next + $1 }"
  for (i = 1; i <= 100; i++) {
    print "mixin l" i " extends j" i - 1 " {}  mixin r" i " extends j" i - 1 " {}"
    print "mixin j" i " extends l" i ", r" i " { price = (next + next) / 2 }"
  }
}' > diamonds.menu
"$PROGRAM" diamonds.menu d j100 > out
expect_line out '$1.00  total'

# A dish of 5,000 ingredients still has a ticket of one line.
awk 'BEGIN {
  print "ingredient bun, ham, egg  mixin m { ingredients = next.replace(ham, egg) }"
  print "dish d { price = $1  ingredients = ["
  for (i = 0; i < 2500; i++) print "bun, ham,"
  print "] }"
}' > tall.menu
"$PROGRAM" tall.menu d m > out
[ "$(tail -n 2 out)" = "$(printf '  D\n  SUB egg FOR EACH ham  [m]')" ]

# One option turns an `if` for each of its 2,500 hams.
sed 's/next.replace(ham, egg)/for x in next { if x == ham and self.spicy { egg } else { x } }/
  s/dish d {/mixin hot before m { spicy = true }  & spicy = false/' tall.menu > spicy.menu
"$PROGRAM" spicy.menu d hot m > out
[ "$(tail -n 1 out)" = '  SUB egg FOR EACH ham  [hot, m]' ]

# Each of 100 options turns the `if` of one of 100 others.
awk 'BEGIN {
  print "ingredient ham, egg  dish d { ingredients = []  price = $1"
  for (i = 0; i < 100; i++) print "is_on" i " = false"
  print "}"
  for (i = 0; i < 100; i++) print "mixin on" i " { is_on" i " = true }"
  for (i = 0; i < 100; i++) {
    print "mixin m" i " extends on" i
    print "{ ingredients = if self.is_on" i " { [next, egg] } else { next } }"
  }
  print "order d with m0"
  for (i = 1; i < 100; i++) print ", m" i
}' > turns.menu
"$PROGRAM" turns.menu > out
[ "$(grep -c '  egg  \[on\([0-9]*\), m\1\]$' out)" = 100 ]

# Each of 2,500 like steps that are left out has its own line.
awk 'BEGIN {
  print "mixin m { instructions = next.without(\"Sear\") }"
  print "dish d { price = $1  ingredients = []  instructions = ["
  for (i = 0; i < 2500; i++) print "\"Sear\", \"Flip\","
  print "] }"
}' > steps.menu
"$PROGRAM" steps.menu d m > out
[ "$(grep -c '^  SKIP #[0-9]*: Sear  *\[m\]$' out)" = 2500 ]
[ "$(tail -n 1 out)" = '  SKIP #2500: Sear  [m]' ]

# A long sum and a tall stack work, and what would overflow the stack is refused.
awk 'BEGIN {
  print "order d  dish d { ingredients = []  price = $0"
  for (i = 0; i < 200000; i++) print "+ $0.01"
  print "}"
}' > sum.menu
"$PROGRAM" sum.menu > out
expect_line out '$2000.00  total'

tower 300 > tower.menu
"$PROGRAM" tower.menu > out
expect_line out 'ADD 300x ham AFTER bun'

tower 600 > tower.menu
expect_refusal tower.menu 'nested too deeply'

awk 'BEGIN { print "dish d { price ="; for (i = 0; i < 100000; i++) print "(" }' > nested.menu
expect_refusal nested.menu 'nested too deeply'
