#!/bin/sh
# Asks the built program for hints in real deals. sessions.sh says how to read these sessions.
set -eu
. "$(dirname "$0")/sessions.sh"

# The search with the player's boat runs out, and a smaller boat has a win.
check '24 --seats 2' 2470922546 <<END
Deal 24 can be won (374,384 positions examined).
> 1e
[· ·] 49 cards left.
> hint
Play 6f, 8♣ to the flood.
> 6f
[· ·] 48 cards left.
> hint
Play 5f, 9♠ to the flood.
END

# The same goes for four seats.
check '972 --seats 4' 2002883371 <<END
Deal 972 can be won (165,040 positions examined).
> 10e 9e
[· · · ·] 48 cards left.
> hint
Play 4e, A♦ to the ebb.
END

# It also works with a card aboard, and the next hint follows that win.
check '843 --seats 4 --budget 2000000' 3906082207 <<END
Deal 843 can be won (164 positions examined).
> 9e 1f 4b 4f 9f 5f
[10♥ · · ·] 45 cards left.
> hint
Play bf, 10♥ to the flood.
> bf
[· · · ·] 44 cards left.
> hint
Play 3b, A♦ to the boat.
END

# No boat finds a win.
check '1 --seats 2 --budget 20000' 180371717 <<END
Deal 1 can be won (6,141 positions examined).
> 2e
[· ·] 49 cards left.
> hint
The search ran out of budget. Ask again to go on, or undo 1 to be sure.
> hint
The search ran out of budget. Ask again to go on, or undo 1 to be sure.
END

# One seat has no win, and asking again gets further with two.
check '40 --seats 2' 2833496429 <<END
Deal 40 can be won (101,432 positions examined).
> 3e 9e 3e 6f 3e
[· ·] 45 cards left.
> hint
The search ran out of budget. Ask again to go on, or undo 4 to be sure.
> hint
Play 7f, 10♠ to the flood.
END

# The budget runs out in the look back, so fewer moves may do.
check '6 --budget 10000' 1558549882 <<END
Deal 6 can be won (5,629 positions examined).
> 10e 2b 8f
[4♣] 48 cards left.
> h
The search finds no win from here. After undo 3, there is one.
Fewer may do, but it ran out of budget. Ask again to go on.
END

# A hint that ran out says so, though its look back finds a win through the present position.
check '266 --budget 5000' 1915488307 <<END
Deal 266 can be won (1,988 positions examined).
> 2f 1f 9f 7f
[·] 46 cards left.
> hint
The search ran out of budget. Ask again to go on, or undo 3 to be sure.
> hint
Play 9f, 5♣ to the flood.
> undo 3
[·] 49 cards left.
> hint
Play 1f, 2♣ to the flood.
END

# The moves that led to a hint's win are part of it, even where the solution has another.
check '24 --seats 3' 420053980 <<END
Deal 24 can be won (374,384 positions examined).
> 6f 5f 1e 1f 7f 7b
[6♥ · ·] 45 cards left.
> hint
Play 7e, 7♦ to the ebb.
> undo
[· · ·] 45 cards left.
> hint
Play 7b, 6♥ to the boat.
> undo 2
[· · ·] 47 cards left.
> hint
Play 1f, 10♦ to the flood.
> restart
[· · ·] 50 cards left.
> hint
Play 6f, 8♣ to the flood.
END

# No hint sends the player back past one of them.
check '67 --budget 5000' 4226815051 <<END
Deal 67 can be won (4,589 positions examined).
> 6f 7f 4f 3f 4e
[·] 45 cards left.
> hint
Play 7f, K♠ to the flood.
> undo
[·] 46 cards left.
> 1b
[3♥] 46 cards left.
> hint
The search finds no win from here. After undo 1, there is one.
> undo
[·] 46 cards left.
> hint
Play 4e, 8♠ to the ebb.
END

# One seat has no room for the hint's win, so the next hint gives the solution's move.
check '24 --seats 3' 461432152 <<END
Deal 24 can be won (374,384 positions examined).
> 6f 5f 1e 1f 7f 7b
[6♥ · ·] 45 cards left.
> hint
Play 7e, 7♦ to the ebb.
> restart
[· · ·] 50 cards left.
> seats 1
[·] 50 cards left.
> hint
Play 1f, 8♥ to the flood.
END

# Being sent back along the solution doesn't give up the hint's win.
check '24 --seats 3' 1428159770 <<END
Deal 24 can be won (374,384 positions examined).
> 6f 5f 1e 1f 7f 7b
[6♥ · ·] 45 cards left.
> hint
Play 7e, 7♦ to the ebb.
> restart
[· · ·] 50 cards left.
> seats 1
[·] 50 cards left.
> 2b
[2♠] 50 cards left.
> hint
The search finds no win from here. After undo 1, there is one.
> undo
[·] 50 cards left.
> seats 3
[· · ·] 50 cards left.
> hint
Play 6f, 8♣ to the flood.
END
