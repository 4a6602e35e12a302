#!/bin/sh
# Runs the built program, $PROGRAM, on a race for one number, with every kind of fault.
set -eu

cat > race <<'END'
ann: add A acme
bob: add B bolton
cy: add C crane
wait
ann: edit A number=X supplier=crane
bob: edit B number=X supplier=acme
cy: edit C number=X supplier=bolton
END

for seed in $(seq 1 50); do
  "$PROGRAM" race --loss 30 --repeats 30 --delay 5 --crashes 30 --seed "$seed" > out
  [ "$(grep -c 'refused, X is taken' out)" = 2 ] &&
    [ "$(grep -c '^X ' out)" = 1 ] &&
    grep -q 'markers left: 0$' out &&
    grep -q '^live parts: 3$' out ||
    { echo "seed $seed went wrong:"; cat out; exit 1; }
  cksum < out >> sums
  cat out >> all
done

# The faults really happened, and each seed had its own.
grep -q ' crashed$' all
grep -q 'repeated: [1-9]' all
[ "$(sort -u sums | wc -l)" -eq 50 ]

# A crash loses messages and time too, so these two are tried alone. With no fault, nothing is lost
# and the first add ends at tick 6.
"$PROGRAM" race --loss 30 > out
grep -q 'lost: [1-9]' out
"$PROGRAM" race --delay 5 | awk 'NR == 1 { tick = $1 } END { exit !(tick > 6) }'
