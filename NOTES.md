# Notes

## Rules that must always hold
1. Every deal that I'm offered can be won: its solution wins when I type it as printed, whatever the boat's size. Changing the seats never changes the deal or its solution, which wins after a restart.
2. The game takes every legal move and no other. The boat never holds more cards than it has seats, and no card is ever lost, copied or moved to another seat.
3. A position's running key always equals the one computed from scratch.
4. A search that was cut short is never remembered as a dead end.
5. A full bucket always takes the newcomer, and gives up only the entry that took the least work.
6. A search stops at its budget, and its memory doesn't grow however long it runs.
7. The same seed and budget always give the same deal, whatever the boat's size.
8. A hinted move, typed as printed, is legal and leaves a game that I can win with the boat that I have now. Barring a collision, a hint says "no win" only if there's none with that boat, whichever boats were searched before it.
9. If a hint gives a move and I then only undo, the next hint gives a move too, so long as my boat has room for the moves that I took back.

## Other rules
- The budget is at least 1,000, since with much less the dealer might never find a deal. It applies to each shuffle, and to each of a hint's searches.
- A seed is from 0 to 2^64 - 1, and the last is followed by 0. With none given, the first is random and below a million.
- A seed names one shuffle. If that's passed over, the next seed is tried, and the deal is offered under its own seed. A deal that needed a raised budget needs it each time.
- `--seats` is the size that a game starts with, from 1 to 4, and 1 by default. The dealer always solves with one seat, so what it passes over, its counts and its solution are the same at every size.
- A move may leave out its target if just one pile takes the card. The boat is never chosen that way.
- A line may hold several moves, so `8 b` is two moves and not `8b`. It stops at the first that can't be played, and keeps those before it.
- A hint gives a move from a win that has passed the replay. If it finds none, it says how many moves to undo to reach one, and whether the budget ran out, either on this position or on an earlier one that might need fewer.
- Once a hint has a win, to give a move from or to send the player back to, the moves made to reach it count as part of it, back to the deal. Until a hint has another win, a hint in any of those positions gives the move that was made there, even where the solution has another.
- A move from the solution is another win, and so is the same win reached by other moves. Being sent back along the solution is not.
- Hints keep their dead ends and three wins, which they try in this order: the latest that a hint had, the latest that a search found, and the deal's. A hint never sends the player back past a position on one of the wins that it started with, whichever seats its cards are in.
- A win counts only while the boat has room for the rest of it. Otherwise a hint goes on as it would without that win.
- A collision may very rarely mislead a hint, but never into a losing move.
- A hint that ran out of budget says so, even if its look back then finds a win through the present position. The next hint gives the move.
- No line of `help`, the board or the solution is over 79 characters. `--help` and a reply in sentences may be longer.
- `solution` shows the win from the deal, wherever the player has got to.
- `quit` says how to see the solution, and names the budget too if it isn't the default.
- The program exits with 0 at a win, at `quit` or at the end of its input, with 1 if it can't read its input, and with 2 for a bad command line. If it can't write its output, it says so and exits with 101, or with 1 at a prompt. Nothing is saved.
- Cards are colored only on a terminal, and not if NO_COLOR has a value or TERM is dumb.

With two or more seats:
- The seats are w, x, y and z, as many as the boat has. The letter of a seat that it lacks is not a move, and a one-seat boat has no letters.
- A card goes to the first empty seat, and stays there until a pile takes it or `undo` takes it back.
- `b` at the start of a move means the only card aboard, and is refused if there are several. The program writes `b` for the only card aboard, and otherwise the seat's letter.
- A move from the boat to the boat is refused as "already in the boat", full or not. But its card is found first, as in any move, so `bb` gets "name a seat" with several aboard, and "There's no card there" with none.
- The board shows each seat's letter and card, and has a line below them for their marks, which may be empty.
- Hints judge the game with the player's boat, and use no dead end that was found with another.
- If that search runs out of budget, the hint tries each smaller boat that `seats` would allow, smallest first, each with the whole budget. It gives the first win's move, written for the player's boat, and later hints follow that win.
- If none wins, the player's boat is searched once more, from an empty table. Unless that settles it, the hint says that it ran out, and looks back with the player's boat. A smaller boat never decides "no win", or how far to undo.
- Trying the smaller boats empties the table, and so loses what earlier hints had learned in any position. Asking again doesn't try them again, and gets further with the player's boat. That's remembered for the last 100 positions in which none won.
- A win also says the most cards that were aboard at once, leaving out moves that were taken back, and counting those made before a change of size. If that's more than the boat ends with, it says "You needed 3 seats, and finished with 2."

Changing the seats:
- `seats N` has a line to itself. It gives the boat N seats, from 1 to 4, and prints the board and the line under it, even if the size is the same. All that's shown, refused or hinted from then on is for that size.
- With anything else after it, or nothing, it prints "Type seats and a number from 1 to 4." The number is read as `undo`'s is, so `02` and `+2` are 2.
- It isn't a move. A win doesn't count it, and `undo` and `restart` keep the new size.
- Seats are added and removed at the end. If one that would go holds a card, `seats` is refused, even if an earlier seat is empty. The reply names the card and the fewest seats that the boat can have.
- An `undo` that would end with a card in a seat that the boat lacks is refused. The reply says how many seats it needs, and the next longer `undo` that needs no more than the boat has.
- A hint sends the player back only to a position that `undo` accepts and that can be won with the boat as it is now. That may be later than one that's lost, if a larger boat got past it.
