#!/bin/sh
# Tries help, undo and quit on the built program. sessions.sh says how to read these sessions.
set -eu
. "$(dirname "$0")/sessions.sh"

# Nothing is read after quit, which names a budget that isn't the default.
check '2 --budget 10000' 2701379016 <<END
Deal 6 can be won (5,629 positions examined).
> ?
Clear the columns and the boat. Only the last card of a column is free, and
suits don't matter. The flood takes its own rank or the next one up, and the
ebb its own rank or the next one down. Ranks go round, from king to ace.
Each seat in the boat holds any card until a pile can take it. There's one
seat, unless you type seats or start with --seats. More make the same deal
easier. With several, they're named w, x, y and z, and a card goes to the first
that's empty.
> quit
This deal could have been won. Add --budget 10000 --solution to its number to see how.
> 8f
END

# The last seed is followed by 0.
check '18446744073709551615 --budget 1000' 3391911124 <<END
Deal 74 can be won (310 positions examined).
> q
This deal could have been won. Add --budget 1000 --solution to its number to see how.
END

# undo takes a number of moves that were made, and an empty line shows the board again.
check '6' 3490297526 <<END
Deal 6 can be won (5,629 positions examined).
> 8 8
[·] 48 cards left.
> undo 0
You can undo up to 2 moves.
> undo 3
You can undo up to 2 moves.
> u x
You can undo up to 2 moves.
>
[·] 48 cards left.
> undo 02
[·] 50 cards left.
> undo
There's no move to undo.
> 1
Neither pile takes 2♣.
> 11f
That's not a move. Type ? for help.
> q
This deal could have been won. Add --solution to its number to see how.
END
