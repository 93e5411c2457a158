#!/bin/sh
# Plays sessions with --seats on the built program. sessions.sh says how to read them.
set -eu
. "$(dirname "$0")/sessions.sh"

# Mistakes are refused, and a card takes the seat that another has left.
check '6 --seats 3' 1883122101 <<END
Deal 6 can be won (5,629 positions examined).
> bf
There's no card there.
> 8b wb
[5♣ · ·] 50 cards left.
Stopped after 1 move. That card is already in the boat.
> 1b 10b 3b
[5♣ 2♣ A♣] 50 cards left.
Stopped after 2 moves. The boat is full.
> bf
The boat holds several cards, so name a seat.
> zf
That's not a move. Type ? for help.
> xe
The ebb takes only A or K.
> x
Neither pile takes 2♣.
> W
[· 2♣ A♣] 49 cards left.
> wf
There's no card there.
> 3b
[J♦ 2♣ A♣] 49 cards left.
> undo 2
[5♣ 2♣ A♣] 50 cards left.
END

# The fourth seat is z, and b is the only card aboard.
check '6 --seats 4' 3541808792 <<END
Deal 6 can be won (5,629 positions examined).
> 1b 3b 4b 10b
[2♣ J♦ 8♣ A♣] 50 cards left.
> zb
That card is already in the boat.
> z
[2♣ J♦ 8♣ ·] 49 cards left.
> undo 4
[2♣ · · ·] 50 cards left.
> b
Neither pile takes 2♣.
> we
The ebb takes only A or K.
END

# The solution is the one-seat solution. Its board and moves are in the checksum.
check '2 --seats 4 --solution' 4127036813 <<END
Deal 3 can be won (126,966 positions examined).
END

# Moves before a restart need no seats.
check '6 --seats 2' 1204622750 <<END
Deal 6 can be won (5,629 positions examined).
> 1b 2b
[2♣ 4♣] 50 cards left.
> restart
[· ·] 50 cards left.
> $deal_6_solution
[· ·] You won, in 53 moves!
You needed 1 of 2 seats.
END

# This game can be won with two seats.
check '7 --seats 2' 3640261734 <<END
Deal 7 can be won (8,521 positions examined).
> $deal_7_opening 7e 6e 6e be 8e
[· ·] 14 cards left.
> 9e 10b 3e
[10♥ ·] 12 cards left.
> hint
Play 4b, 2♠ to the boat.
END

# With one seat the same game is lost, and there are no letters.
check '7 --seats 1' 2760795608 <<END
Deal 7 can be won (8,521 positions examined).
> $deal_7_opening 7e 6e 6e be 8e
[·] 14 cards left.
> 9e 10b 3e
[10♥] 12 cards left.
> hint
The search finds no win from here. After undo 1, there is one.
> wf
That's not a move. Type ? for help.
> bb
The boat is full.
END

# Hints name a seat, and a win counts the seats.
check '6 --seats 3' 207782595 <<END
Deal 6 can be won (5,629 positions examined).
> $(deal_6_first 37)
[9♣ · ·] 16 cards left.
> 3b 10b 8f 10f
[9♣ 5♥ A♠] 14 cards left.
> hint
Play xf, 5♥ to the flood.
> xf 8b 5e 4f
[9♣ 10♦ A♠] 11 cards left, and no moves. Try hint, undo or restart.
> hint
The search finds no win from here. After undo 3, there is one.
> undo 3
[9♣ · A♠] 13 cards left.
> 4f 9b 9f 5f wf 8f 6f 1f 5f yf 1f bf 9e 9e
[· · ·] You won, in 56 moves!
You needed 3 of 3 seats.
END
