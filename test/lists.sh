#!/bin/sh
# A buyer keeps listing a supplier with 20,000 parts, while groups trade its parts for another's,
# with every kind of fault. Half of a trade would change the count.
set -eu
export LC_ALL=C

awk 'BEGIN {
  for (i = 0; i < 20000; i++) {
    printf "buyer%d: add P-%d acme item%d\n", i % 20, i, i
    if (i < 30) printf "ann: add Q-%d bolton item%d\n", i, i
    printf "%s-%d\n", (i < 30 ? "Q" : "P"), i > "expected"
  }
  print "wait"
  for (i = 0; i < 30; i++) {
    printf "ann: begin\nann: edit P-%d supplier=bolton\nann: edit Q-%d supplier=acme\n", i, i
    printf "ann: end\nwait %d\nbob: list acme\nwait\n", 1 + 5 * i
  }
  print "cy: list acme"
}' > script

"$PROGRAM" script --loss 10 --repeats 10 --delay 4 --crashes 1000000 > out
[ "$(grep -c ' bob  *list acme: done, 20,000 parts$' out)" = 30 ]
awk '$2 == "cy" && $5 == "found" { print $6 }' out > listed
sort expected | cmp - listed

# The lists really met the trades.
grep -q 'list acme: wait$' out
