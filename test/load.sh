#!/bin/sh
# Runs the load that the program is tuned on, and checks that it prints what the plain search did,
# down to each count of positions. To time one part, name it: deals, hard or hints.
set -eu

deals() {
  for seed in $(seq 1 300); do "$PROGRAM" "$seed" --solution; done
}

hard() {
  for seed in 37 106 227; do "$PROGRAM" "$seed" --solution --budget 100000000; done
}

# Every seventh move, the player tries some moves of their own, asks for hints and starts again.
hints() {
  for seed in $(seq 1 6 283); do
    "$PROGRAM" "$seed" --solution | awk '/ to the / {
      line = line " " $2
      if (++made % 7 != 0) next
      print "restart\n" line
      for (k = 1; k <= 10; k++) print (made + k) % 10 + 1 (k % 2 ? "e" : "f")
      print "hint\n" made % 10 + 1 "b\nhint"
    }' | "$PROGRAM" "$seed"
  done
}

for part in ${*:-deals hard hints}; do
  case $part in
    deals) expected='609590102 643712' ;;
    hard) expected='3391884706 6617' ;;
    hints) expected='3397248869 771880' ;;
    *) echo "there's no part named $part"; exit 2 ;;
  esac

  printed=$($part | cksum)
  [ "$printed" = "$expected" ] || { echo "$part: expected $expected, but got $printed"; exit 1; }
done
