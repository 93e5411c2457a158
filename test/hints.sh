#!/bin/sh
# Asks the built program, $PROGRAM, for hints in real deals, and compares its replies.
set -eu

# Takes the command line and then the lines to type, and reads what should be printed. That leaves
# out the boards and the dealer's lines, which the other scripts compare.
check() {
  arguments=$1
  shift
  cat > expected
  printf '%s\n' "$@" | "$PROGRAM" $arguments > printed
  sed '1,/^50 cards left/d' printed | grep '^[^ ]' > replies
  diff expected replies || { echo "that's from '$arguments'"; exit 1; }
}

# The search with the player's boat runs out, and a smaller boat has a win.
check '24 --seats 2' 1e hint 6f hint <<'END'
49 cards left.
Play 6f, 8♣ to the flood.
48 cards left.
Play 5f, 9♠ to the flood.
END

check '972 --seats 4' '10e 9e' hint <<'END'
48 cards left.
Play 4e, A♦ to the ebb.
END

check '843 --seats 4 --budget 2000000' '9e 1f 4b 4f 9f 5f' hint bf hint <<'END'
45 cards left.
Play bf, 10♥ to the flood.
44 cards left.
Play 3b, A♦ to the boat.
END

# No boat finds a win.
check '1 --seats 2 --budget 20000' 2e hint hint <<'END'
49 cards left.
The search ran out of budget. Ask again to go on, or undo 1 to be sure.
The search ran out of budget. Ask again to go on, or undo 1 to be sure.
END

# One seat has no win, and asking again gets further with two.
check '40 --seats 2' '3e 9e 3e 6f 3e' hint hint <<'END'
45 cards left.
The search ran out of budget. Ask again to go on, or undo 4 to be sure.
Play 7f, 10♠ to the flood.
END

# The moves that led to a hint's win are part of it, even where the solution has another.
check '24 --seats 3' '6f 5f 1e 1f 7f 7b' hint undo hint 'undo 2' hint restart hint <<'END'
45 cards left.
Play 7e, 7♦ to the ebb.
45 cards left.
Play 7b, 6♥ to the boat.
47 cards left.
Play 1f, 10♦ to the flood.
50 cards left.
Play 6f, 8♣ to the flood.
END

# No hint sends the player back past one of them.
check '67 --budget 5000' '6f 7f 4f 3f 4e' hint undo 1b hint undo hint <<'END'
45 cards left.
Play 7f, K♠ to the flood.
46 cards left.
46 cards left.
The search finds no win from here. After undo 1, there is one.
46 cards left.
Play 4e, 8♠ to the ebb.
END

# One seat has no room for that win, so the hint gives the solution's move.
check '24 --seats 3' '6f 5f 1e 1f 7f 7b' hint restart 'seats 1' hint <<'END'
45 cards left.
Play 7e, 7♦ to the ebb.
50 cards left.
50 cards left.
Play 1f, 8♥ to the flood.
END
