#!/bin/sh
# Gives the built program, $PROGRAM, bytes that aren't text and then a huge line. Each is only a bad
# move, and the game goes on.
set -eu

{ printf '\377\000\n'; head -c 5000000 /dev/zero | tr '\0' 7; printf '\nhint\n'; } |
  "$PROGRAM" 6 > printed
[ "$(grep -c 'not a move' printed)" = 2 ] && grep -q 'Play 8f' printed || { cat printed; exit 1; }
