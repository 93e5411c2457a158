# Notes

## Rules that must always hold
1. Every deal that I'm offered can be won: its solution wins when I type it as printed, whatever the boat's size. Changing the seats never changes the deal or its solution, which wins after a restart.
2. The game takes every legal move and no other. The boat never holds more cards than it has seats, and no card is ever lost, copied or moved to another seat.
3. A position's running key always equals the one computed from scratch.
4. A search that was cut short is never remembered as a dead end.
5. A full bucket always takes the newcomer, and gives up only the entry that took the least work.
6. A search stops at its budget, and its memory doesn't grow however long it runs.
7. The same seed and budget always give the same deal, whatever the boat's size.
8. A hinted move, typed as printed, is legal and leaves a game that I can win with the boat that I have now. Barring a collision, a hint says "no win" only if there's none with that boat, whichever boats were searched before it.
9. If a hint gives a move and I then only undo, the next hint gives a move too, so long as my boat has room for the moves that I took back.

## Other rules

### Starting and ending
- A seed names one shuffle, and a deal is offered under its own seed. Seeds go from 0 to 2^64 - 1, and the last is followed by 0. With none given, the first is random and below a million.
- The budget is at least 1,000, since with much less the dealer might never find a deal. A deal that needed a raised budget needs it each time.
- `quit` says how to see the solution, and names the budget too if it isn't the default.
- The program exits with 0 at a win, at `quit` or at the end of its input, with 1 if it can't read its input, and with 2 for a bad command line. If it can't write its output, it says so and exits with 101, or with 1 at a prompt. Nothing is saved.

### Moves
- A move may leave out its target if just one pile takes the card. The boat is never chosen that way.
- A line may hold several moves, so `8 b` is two moves and not `8b`. It stops at the first that can't be played, and keeps those before it.
- The letter of a seat that the boat lacks is not a move, and a one-seat boat has no letters. The program writes `b` for the only card aboard, and otherwise the seat's letter.
- A move from the boat to the boat is refused as "already in the boat", full or not, except that a one-seat boat is "full". But its card is found first, as in any move, so `bb` gets "name a seat" with several aboard, and "There's no card there" with none.

### Changing the seats
- `seats N` has a line to itself, and prints the board and the line under it, even if the size is the same. With anything else after it, or nothing, it prints "Type seats and a number from 1 to 4." The number is read as `undo`'s is, so `02` and `+2` are 2.
- Seats are added and removed at the end, so a card keeps its seat from going even if an earlier one is empty. That refusal names the card and the fewest seats that the boat can have.
- An `undo` that's refused for a seat that has gone says how many seats it needs, and the next longer `undo` that needs no more than the boat has.

### What's shown
- No line of `help`, the board or the solution is over 79 characters. `--help` and a reply in sentences may be longer.
- Cards are colored only on a terminal, and not if NO_COLOR has a value or TERM is dumb.
- With several seats, the board has a line for their marks, even if it's empty.
- The seats that a win needed are the most cards that were aboard at once, leaving out moves that were taken back, and counting those made before a change of size. If that's more than the boat ends with, it says "You needed 3 seats, and finished with 2."

### Hints
- Hints keep three wins, and try them in this order before they search: the latest that a hint had, the latest that a search found, and the solution. A win counts at any position on it, whichever seats the cards are in, while the boat has room for the rest of it. A hint has a win when it gives a move from it or sends the player back to it, and that win starts with the player's own moves from the deal. It replaces the last hint's, even if it's the solution or has the same ending, unless the player is only sent back along the solution.
- A hint never sends the player back past a position on one of the wins that it started with. It may stop at a position that's later than a lost one, if a larger boat got past that.
- A hint that ran out of budget says whether that was on this position, or on an earlier one that might need fewer moves undone. It says so even if its look back then finds a win through the present position, and the next hint gives the move.
- Smaller boats are tried smallest first, each with the whole budget. Their win's move is written for the player's boat. If none wins, the player's boat is searched once more, and it alone decides "no win" and how far to undo.
- Hints keep their dead ends, but trying the smaller boats empties the table, and so loses what earlier hints had learned in any position. So they aren't tried again in the last 100 positions in which none won.
