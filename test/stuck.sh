#!/bin/sh
# A group of the largest size is stuck at its last marker. Lookups, lists and the group itself must
# each get through within 5,000 ticks. It must also get through the worst network.
set -eu

write_group() {
  awk 'BEGIN {
    for (i = 100; i < 200; i++) printf "ann: add P-%d acme\n", i
    print "wait\nann: begin"
    for (i = 100; i < 200; i++) {
      printf "ann: edit P-%d number=Q-%d supplier=%s\n", i, i, (i < 199 ? "crane" : "bolton")
    }
    print "ann: end"
  }'
}

# These crashes end at all points of its tries.
for downtime in $(seq 40000 500 48000) 1000000; do
  {
    write_group
    echo "crash shard-2 $downtime"
    for _ in $(seq 1 $((downtime / 6000))); do
      printf 'wait 6000\nbob: lookup P-100\ncy: list acme\n'
    done
  } > script

  "$PROGRAM" script > out
  awk -v readers=$((downtime / 6000 * 2)) '
    / crashed$/ { down = $1 }
    / restarted$/ { back = $1 }
    / lookup P-100: (found|missing)| list acme: done/ {
      read++
      if ($1 - (down + 6000 * ++count[$2]) > 5000) slow = 1
    }
    / group: done, 100 parts$/ { done = $1 }
    END { exit !(read == readers && !slow && done > back && done - back <= 5000) }
  ' out || { echo "a crash of $downtime ticks held something up for too long"; exit 1; }
done

write_group > script
for seed in 1 2 3; do
  timeout 60 "$PROGRAM" script --answers --loss 90 --repeats 90 --seed "$seed" > out
  grep -q '^ann: group: done, 100 parts$' out
done
