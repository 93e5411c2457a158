# Ebb and Flood

A patience game for the terminal that solves each shuffle before it offers it. If you lose, you could have won, and it will show you how.

    stet build                        # writes tmp/main
    tmp/main                          # play a random deal
    tmp/main 6                        # play deal 6
    tmp/main 6 --seats 3              # play it with room in the boat for three cards
    tmp/main 6 --solution             # print it with its winning moves
    tmp/main 37 --budget 30000000     # search harder before passing a shuffle over

## The game

     Flood    ↑         Ebb     ↓        Boat
       4♥  4 or 5        A♦  A or K         ·

        1     2     3     4     5     6     7     8     9    10
       2♥   10♥    5♥    6♥    K♠    J♠    K♥   10♦    6♣    5♦
       Q♥    Q♣    J♣    9♠    8♠    J♥    8♦    4♦    7♥    A♠
       A♥    6♠    K♣    9♥    3♥    K♦    7♣    2♠    7♦    3♦
       5♠    8♥    4♠    9♦   10♣    Q♦    2♦    6♦    3♣    Q♠
       2♣    4♣    J♦    8♣    3♠   10♠    7♠    5♣    9♣    A♣
              f                                   f           e

Clear the columns and the boat. Only the last card of a column is free, and suits don't matter.

- The **flood** takes its own rank or the next one up, and the **ebb** its own rank or the next one down. King and ace are neighbors.
- The **boat** holds any one card until a pile can take it.

Type `8f`, `10e` or `1b` to move a column's card, and `bf` or `be` to move the boat's. The letters under the columns show what the piles would take. There are also `undo`, `restart`, `seats`, `hint`, `solution`, `help` and `quit`. Don't play every matching rank that you can: the other pile may need one to get past.

### A bigger boat

`--seats` gives the boat up to four seats, w, x, y and z, for an easier game of the same deal.

     Flood    ↑         Ebb     ↓  Boat:    w     x     y
       4♥  4 or 5        A♦  A or K        5♣    2♣    A♣
                                            f           e

`1b` puts a card in the first empty seat, and `wf`, `ye` or just `y` plays a seat's card. `b` still works while there's only one aboard. Hints judge the game with your boat, and a win says how many seats you needed, so that you can try the deal again with fewer.

Type `seats 3`, or any number from 1 to 4, to change the boat and play on from where you are. It isn't a move, and `undo` and `restart` keep the new size. A card never changes seats, so a seat has to be empty to go, and `undo` won't put a card back in one that has gone. You can undo past that position, or bring the seat back first. Hints only send you back to where your present boat can win.

### Hints

`hint` gives a winning move, or says how many moves to undo to reach a game that you can win. Once it has a win, the moves that you made to get there are part of it. If you take them back, hints give you those same moves, for as long as your boat has room and no hint has another win.

A larger boat has many more positions to search. If that search runs out of budget, the hint tries each smaller boat that `seats` would allow, and gives you the move from the first that wins. If none does, it says that it ran out, and how many moves to undo to be sure. After up to six random opening moves, about 1 hint in 25 ran out with two seats, and 1 in 17 with four.

**Asking again can take minutes, with any boat.** Each hint searches further, but some positions need scores of them, and there's no telling how many. On deal 942766, after `2f 3e 10b 2e` with one seat, it takes 74 hints and about a minute to hear "no win", and other positions take longer. The quick way out is the `undo` that the hint names, which always leaves a game that you can win.

## The dealer

It solves with one seat, whatever your boat. It searches depth first, for up to 8 million positions. A shuffle that's lost, or that uses up the budget, is passed over for the next seed. Of the first 300 shuffles, 239 are offered, 53 are lost and 8 run out of budget.

Dead ends go in a table of 8 MiB, under their Zobrist keys. A bucket is eight entries in 64 bytes, and an entry is 40 bits of the key and 24 bits of *work*: the number of positions that were examined to establish it, up to 16,777,215.

Most of a search's time is spent waiting for memory. So a byte of each entry's key is also kept in 1 MiB of tags, which settle most lookups of new positions, and a new dead end waits in a queue of eight while its bucket is fetched. Neither changes an answer. On one core of a busy Xeon server it examined about 12 million positions a second, over twice as many as before it was tuned, and stayed under 12 MB through a search of 39 million. test/load.sh is the load that it was tuned on. A hint with four seats examines about 4 million a second.

| In src/ | What it has |
|-|-|
| cards, rules, win | The plain rules, and the replay that a solution has to pass |
| position, search | The packed position and its key, and the search |
| buckets, dead_ends | The table, and the tags and the queue in front of it |
| dealer, hints | The two users of the search |
| notation, view, session, main | What's typed and shown |
| proofs/ | What it means that a game can be won, and lemmas |

## How sure it is

The proofs are about the code that runs, and hold for every size of boat.

**Proved about play**
- The game takes every legal move and no other. A move shifts just that card, and a refused one changes nothing. A card that goes to the boat takes the first empty seat, and the boat keeps its size.
- Every offered deal can be won: on its seed's shuffle, each move of its solution is legal in its turn, and they leave no card. This holds even if keys collide.
- The moves that win a deal with one seat also win it with more.
- `seats` changes nothing but the boat's size: not the deal, its solution, the moves made or any card's place.
- Going back keeps the boat's size. It restores the earlier position, unless that had a card in a seat that has gone, and then it changes nothing. The earliest position is always the deal.

**Proved about hints**
- A hinted move is legal, and leaves a game that can be won with the boat that you have now.
- When a hint sends you back, it's to a position that fits that boat and can be won with it.
- Unless the table misleads it (see below), a hint says "no win" only if there's none with that boat, and it either gives the fewest moves to undo or says that its budget ran out.

**Proved about the search and its table**
- Unless the table misleads it, the search never reports or records a dead end that could be won. It loses no win by leaving out some moves to the boat, or by ignoring which seat a card is in.
- Each win that it finds passes a replay under the plain rules.
- Its count of positions never passes the budget. If it needs more, it ends as cut short, and records no dead end from then on.
- It allocates nothing as it explores, and its line of moves never outgrows its array.
- The running key always equals the one computed from scratch, and so does each key that the search looks up or records.
- A recorded key is found until its entry is given up or the table is cleared. No other key is found, unless it collides with a recorded one, by having the same bucket and the same top 40 bits.
- Recording a dead end replaces just one entry, and none in that bucket took less work.
- The tags and the queue never change a lookup's answer.
- Clearing the table forgets everything, and the dealer starts each shuffle's search with an empty table.
- A search with another size of boat than the last empties the table before it looks anything up, so it never uses a smaller boat's dead end.

**Where the proofs stop**
- They don't rule out that the table *misleads* a search, by calling a position a dead end when it can be won. Then "every line is a dead end" or "no win from here" may be wrong, or a hint may send you too far back. A key collision can do that, very rarely.
- They're about calls that return. They don't show that the dealer ever finds a deal, or that nothing panics.
- They take the shuffle and the Zobrist numbers as they are, and say nothing of how random they are.

**Only tested**
- That the same seed and budget give the same deal, beyond the empty table that each search starts with, and that `--seats` doesn't change it.
- That the dealer offers the first shuffle that the search wins, and gives the right reason for each that it passes over.
- That the search gives the same verdicts, moves and counts as a plain version with a plain table. That covers the order of its moves, and that a dead end's work is the number of positions examined for it. There's also a test with a line of 70 moves, the longest that the search needs with one seat, and one whose work passes the cap.
- That the built program's peak memory is under 16 MiB, and within 3 MiB at a budget of 40 million of what it is at one or two million, both in dealing and in a hint with four seats. And that each bucket fills one cache line. test/memory.py looks at both through Linux's /proc.
- That ten million positions take at most ten seconds. The speeds given above, and how often hints run out of budget, were measured by hand.
- That a hint gives a move when the search finds one, and that it knows a win whose cards are in other seats, or that was found with another boat.
- That a hint which runs out of budget follows the smallest boat's win, and that asking again still gets further with your own.
- That the moves which led to a hint's win count as part of it, so that a hint still gives a move after `undo`.
- That `seats` gives the size that you typed whenever the cards allow it, and that the printed solution wins after that and a restart.
- The shuffle, and all that's typed and shown. That includes the printed solution, the width of `help` and the board, the words of a hint and that it's asked about the game on your screen, which card `b` or a letter means, how far `undo N` and `restart` go, and the seats that a win needed.
