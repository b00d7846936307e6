#!/bin/sh
# Runs a month that's much harder than a real one: 30 entries, each with three amounts in odd cents
# and three dates. That's 9^30 outcomes, so no model can list them. The cushion is checked by
# adding it to the cash.
set -eu

# Prints the plan, with this many cents of opening cash.
plan() {
  awk -v cash="$1" 'BEGIN {
    printf "cash %.2f\nrisk 1%%\n", cash / 100
    for (i = 0; i < 30; i++) {
      is_pay = i % 6 == 3
      usual = is_pay ? 70000 + i * 331 : 5000 + (i * 7919) % 20000
      day = 1 + int(i * 26 / 30)
      printf "%s Entry %d\n", is_pay ? "pay" : "bill", i
      printf "amount %.2f (23%%) or %.2f (50%%) or %.2f (27%%)\n",
        (usual - int(usual / 7)) / 100, usual / 100, (usual + int(usual / 9)) / 100
      printf "date 2027-01-%02d or 2027-01-%02d or 2027-01-%02d\n", day, day + 1, day + 2
      if (i % 10 == 0) print "movable to 2027-01-31"
    }
  }'
}

cushion_with() {
  plan "$1" | "$PROGRAM" - > out
  sed -n 's/^Cushion for a risk of at most 1.00%: //p' out
}

cushion=$(cushion_with 30000 | tr -d '$,.')
test "$cushion" -gt 0
test "$(cushion_with $((30000 + cushion)))" = 'none needed'
test "$(cushion_with $((30000 + cushion - 1)))" = '$0.01'
