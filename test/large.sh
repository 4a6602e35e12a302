#!/bin/sh
# Merges two suppliers with 20,000 parts into a third while buyers renumber them, with every kind of
# fault, and compares the whole catalog with the only one that can result.
set -eu
export LC_ALL=C

awk -v n="${PARTS:-20000}" 'BEGIN {
  for (i = 0; i < n; i++) printf "buyer%d: add P-%d %s item%d\n", i % 20, i, (i % 2 ? "acme" : "bolton"), i
  print "wait\nmerge acme bolton\nmerge bolton crane"
  for (i = 0; i < n; i++) {
    printf "buyer%d: edit P-%d number=Q-%d\nbuyer%d: lookup Q-%d\n", i % 20, i, i, i % 20, i
    printf "Q-%d crane item%d\n", i, i > "expected"
  }
}' > script

"$PROGRAM" script --shards 8 --indexes 4 --loss 10 --repeats 10 --delay 4 --crashes 1000000 > out
awk '/^[PQ]-/ { print $1, $2, $4 }' out > catalog
sort expected | cmp - catalog
[ "$(grep -c ': found Q-' out)" = "$(wc -l < expected | tr -d ' ')" ]
grep -q 'markers left: 0$' out

# The faults really happened: a tenth of the messages were lost, and a tenth of the rest repeated.
grep -q ' crashed$' out
awk -F '[:,] ' '/^messages delivered/ { delivered = $2; lost = $4; repeated = $6 }
  END { exit !(lost > 0.1 * (delivered + lost) && repeated > 0.09 * delivered) }' out
