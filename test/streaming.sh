#!/bin/sh
# A run prints as it goes, and doesn't keep its events in memory until it ends. This one is far too
# long to end, since a desk that keeps crashing seldom gets a move through such a network.
set -eu

for n in $(seq 1 1000); do
  echo "ann: add A-$n acme"
  echo "ann: edit A-$n number=B-$n supplier=bolton"
done > script

timeout 10 "$PROGRAM" script --loss 90 --crashes 1000000000000 | head -n 100 > out
[ "$(grep -c . out)" = 100 ] || { echo "nothing was printed in 10 seconds"; exit 1; }
