#!/bin/sh
# Plays sessions that change the seats on the built program. sessions.sh says how to read them.
set -eu
. "$(dirname "$0")/sessions.sh"

# A full boat gets more seats, which undo and restart keep.
check '6' 716655482 <<END
Deal 6 can be won (5,629 positions examined).
> 1b
[2♣] 50 cards left.
> 2b
The boat is full.
> seats 3
[2♣ · ·] 50 cards left.
> 2b
[2♣ 4♣ ·] 50 cards left.
> xf
[2♣ · ·] 49 cards left.
> undo 2
[2♣ · ·] 50 cards left.
> restart
[· · ·] 50 cards left.
END

# seats takes one number from 1 to 4, in either case, on a line of its own. It isn't a move.
check '6' 2358305905 <<END
Deal 6 can be won (5,629 positions examined).
> seats
Type seats and a number from 1 to 4.
> seats 0
Type seats and a number from 1 to 4.
> seats 5
Type seats and a number from 1 to 4.
> seats two
Type seats and a number from 1 to 4.
> seats 2 3
Type seats and a number from 1 to 4.
> seats 1
[·] 50 cards left.
> SEATS 2
[· ·] 50 cards left.
> undo
There's no move to undo.
> 8f seats 3
[· ·] 49 cards left.
Stopped after 1 move. That's not a move. Type ? for help.
END

# The boat shrinks to one seat, and loses its letters.
check '6 --seats 4' 1446337940 <<END
Deal 6 can be won (5,629 positions examined).
> seats 2
[· ·] 50 cards left.
> yf
That's not a move. Type ? for help.
> 1b 2b 3b
[2♣ 4♣] 50 cards left.
Stopped after 2 moves. The boat is full.
> restart
[· ·] 50 cards left.
> seats 1
[·] 50 cards left.
> 8b
[5♣] 50 cards left.
> wf
That's not a move. Type ? for help.
> bf
[·] 49 cards left.
END

# A seat that holds a card can't go, and undo puts no card in one that has gone.
check '6 --seats 2' 3395977779 <<END
Deal 6 can be won (5,629 positions examined).
> 1b 8b xf
[2♣ ·] 49 cards left.
> seats 1
[2♣] 49 cards left.
> undo
That would leave 5♣ in seat x. Type seats 2 first, or undo 2 to go further back.
> undo 2
[2♣] 50 cards left.
> restart
[·] 50 cards left.
> seats 2
[· ·] 50 cards left.
> 8b 1b wf
[· 2♣] 49 cards left.
> seats 1
With 2♣ in seat x, the boat needs at least 2 seats.
END

# A second seat saves a game that has no moves.
check '7' 2361039420 <<END
Deal 7 can be won (8,521 positions examined).
> $deal_7_opening 7f
[4♥] 18 cards left, and no moves. Try hint, undo or restart.
> hint
The search finds no win from here. After undo 1, there is one.
> seats 2
[4♥ ·] 18 cards left.
> hint
Play 4b, 2♠ to the boat.
> 4b 4e 6e 6e 6f 5f we 8e 9e 3e 10b 10f 7f 6f wf 4f 10b 10f wf 5f bf
[· ·] You won, in 57 moves!
You needed 2 of 2 seats.
END

# A hint goes back less far with a second seat.
check '6' 925616035 <<END
Deal 6 can be won (5,629 positions examined).
> $(deal_6_first 36) 1b 8f
[Q♥] 15 cards left.
> hint
The search finds no win from here. After undo 2, there is one.
> seats 2
[Q♥ ·] 15 cards left.
> hint
The search finds no win from here. After undo 1, there is one.
> undo
[Q♥ ·] 16 cards left.
> hint
Play 9b, 9♣ to the boat.
END

# A hint goes back past the positions that needed a seat which has gone.
check '6 --seats 3' 2634276485 <<END
Deal 6 can be won (5,629 positions examined).
> $(deal_6_first 36)
[· · ·] 16 cards left.
> 8f 10b 3b xf
[A♠ · ·] 14 cards left.
> seats 1
[A♠] 14 cards left.
> hint
The search finds no win from here. After undo 4, there is one.
> undo
That would leave 5♥ in seat x. Type seats 2 first, or undo 2 to go further back.
> undo 4
[·] 16 cards left.
> hint
Play 9b, 9♣ to the boat.
END

# The solution stays the same, and wins after a restart.
check '6' 4148412945 <<END
Deal 6 can be won (5,629 positions examined).
> 8f
[·] 49 cards left.
> seats 4
[· · · ·] 49 cards left.
> solution
From the deal:
> restart
[· · · ·] 50 cards left.
> $deal_6_solution
[· · · ·] You won, in 53 moves!
You needed 1 of 4 seats.
END

# A win with one seat has no second line.
check '6 --seats 3' 2620397236 <<END
Deal 6 can be won (5,629 positions examined).
> seats 1
[·] 50 cards left.
> $deal_6_solution
[·] You won, in 53 moves!
END

# A win counts the seats that were needed before the boat shrank.
check '6 --seats 3' 3567717408 <<END
Deal 6 can be won (5,629 positions examined).
> $(deal_6_first 43)
[9♣ · ·] 10 cards left.
> bf 10b 5b 9b ye 8f
[A♠ K♠ ·] 7 cards left.
> seats 2
[A♠ K♠] 7 cards left.
> 6f 1f xf bf 1f 9e 10e
[· ·] You won, in 56 moves!
You needed 3 seats, and finished with 2.
END
