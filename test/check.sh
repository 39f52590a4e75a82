#!/bin/sh
# Runs the built program's --check, $PROGRAM, on a restaurant's menu and at the limit.
set -eu

# Checks big.menu with the arguments that follow an exit code and the output's last line. It may
# take $seconds, if that's set.
expect_check() {
  wanted_code=$1 wanted_line=$2 code=0
  shift 2
  timeout "${seconds-0}" "$PROGRAM" big.menu --check "$@" > out 2> err || code=$?
  [ "$code" = "$wanted_code" ] && [ "$(tail -n 1 out)" = "$wanted_line" ] || {
    echo "expected $wanted_code and '$wanted_line', but got $code:"; tail -n 5 out err; exit 1
  }
}

# Writes a menu of this many dishes and mixins, and gives each mixin this body and any heading.
write_menu() {
  awk -v dishes="$1" -v mixins="$2" -v body="$3" -v heading="${4-}" 'BEGIN {
    print "ingredient bun, ham"
    for (i = 0; i < dishes; i++) print "dish d" i " { ingredients = [bun, ham, bun]  price = $1 }"
    for (i = 0; i < mixins; i++) print "mixin m" i " " heading " { " body " }"
  }' > big.menu
}

write_menu 5 26 'ingredients = next.add_after(ham, ham)  price = next + $1'
expect_check 0 'Orders checked: 14760'

# 1,413 mixins make just under 1,000,000 sets of two or fewer. Here every pair of them is refused.
write_menu 1 1413 'price = next - $1'
expect_check 1 'Orders checked: 998992' --up-to 2
[ "$(grep -c "can't make d0 with " out)" = 997578 ]

write_menu 1 1414 'price = next - $1'
expect_check 2 '' --up-to 2
grep -qF -- --up-to err

# Options that are for another count toward the limit, and are only tried with it.
write_menu 1 1412 'price = next + $1' 'for bacon'
echo 'mixin bacon {}' >> big.menu
expect_check 0 'Orders checked: 1414' --up-to 2

echo 'mixin crispy for bacon {}' >> big.menu
expect_check 2 '' --up-to 2

# Writes a pizza with this many toppings, of which it comes with the first 8.
write_pizza() {
  awk -v toppings="$1" 'BEGIN {
    print "ingredient crust  dish pizza with t0, t1, t2, t3, t4, t5, t6, t7"
    print "{ ingredients = [crust]  price = $9 }"
    for (i = 0; i < toppings; i++)
      print "ingredient t" i "  mixin t" i " { ingredients = [next, t" i "]  price = next + $1 }"
  }' > big.menu
}

# Tapping a standard topping makes no new pizza, so these take a second or two, and not minutes.
seconds=30
write_pizza 16
expect_check 0 'Orders checked: 65536' --up-to 16
[ "$(grep -c '^  t[0-9]*, t[0-9]* in pizza' out)" = 120 ]

write_pizza 18
expect_check 0 'Orders checked: 262144' --up-to 18
