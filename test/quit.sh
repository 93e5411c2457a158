#!/bin/sh
# Does what the built program, $PROGRAM, tells a player who quits. However the game was started,
# that has to show moves which win it.
set -eu

check_advice() {
  echo quit | "$PROGRAM" "$@" > played
  number=$(sed -n 's/^Deal \([0-9]*\) .*/\1/p' played)
  advice=$(sed -n 's/.*Add \(.*\) to its number.*/\1/p' played)
  "$PROGRAM" "$number" $advice > shown < /dev/null
  awk '/ to the / { print $2 }' shown | "$PROGRAM" "$@" > replayed
  grep -q 'You won' replayed || { echo "'$number $advice' doesn't show how to win '$*'"; exit 1; }
}

# Shuffle 2 is always passed over, and deal 6 only at the least budget. Deal 52 takes 9.7 million
# positions and deal 37 takes 25 million, which are both more than the default budget.
for seed in 2 6 52 18446744073709551615; do
  check_advice "$seed"
  for budget in 1000 100000 9223372036854775807; do check_advice "$seed" --budget "$budget"; done
done

check_advice 37 --budget 30000000
