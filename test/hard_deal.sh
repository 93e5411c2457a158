#!/bin/sh
# Has the built program, $PROGRAM, search ten million positions against the clock, and then plays
# the solution that it prints.
set -eu

expect_text() {
  grep -qF -- "$2" "$1" || { echo "expected '$2' in $1, but got: $(cat "$1")"; exit 1; }
}

# Shuffle 37 uses up the whole budget, and deal 38 takes more positions than the table holds.
started=$(date +%s)
"$PROGRAM" 37 --solution > solution
elapsed=$(($(date +%s) - started))
expect_text solution 'Shuffle 37 is passed over: the budget ran out (8,000,000 positions examined).'
expect_text solution 'Deal 38 can be won'
[ "$elapsed" -le 10 ] || { echo "ten million positions took $elapsed s"; exit 1; }

awk '/ to the / { print $2 }' solution | "$PROGRAM" 38 > played
expect_text played 'You won'
