#!/bin/sh
# Runs the built program, $PROGRAM, on a race for one number, with every kind of fault.
set -eu

cat > race <<'END'
ann: add A acme
bob: add B bolton
cy: add C crane
wait
ann: edit A number=X supplier=crane
bob: edit B number=X supplier=acme
cy: edit C number=X supplier=bolton
END

for seed in $(seq 1 50); do
  "$PROGRAM" race --loss 30 --repeats 30 --delay 5 --crashes 30 --seed "$seed" > out
  [ "$(grep -c 'refused, X is taken' out)" = 2 ] &&
    [ "$(grep -c '^X ' out)" = 1 ] &&
    grep -q 'markers left: 0$' out &&
    grep -q '^live parts: 3$' out ||
    { echo "seed $seed went wrong:"; cat out; exit 1; }
done
