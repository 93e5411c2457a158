#!/bin/sh
# Does what the built program, $PROGRAM, tells a player who quits.
set -eu

# Deal 37 takes 25 million positions, which is more than the default budget.
echo quit | "$PROGRAM" 37 --budget 30000000 > played
advice=$(sed -n 's/.*Add \(.*\) to its number.*/\1/p' played)
"$PROGRAM" 37 $advice > shown < /dev/null
grep -q '^Deal 37 can be won' shown || { echo "37 $advice gave: $(head -2 shown)"; exit 1; }
