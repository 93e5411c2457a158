# Ebb and Flood

Ebb and Flood is a patience game for the terminal, for players who like to know that a lost game could have been won. It solves each shuffle before it offers it. As you play, it can give you a winning move, tell you where you went wrong, or show you the whole solution.

## Playing a deal

Run `stet build`, which writes the program to tmp/main. Give it a number to play that deal, or none for a random one. In this session, the player types what follows each `>`.

    $ tmp/main 6
    Deal 6 can be won (5,629 positions examined).

     Flood    ↑         Ebb     ↓        Boat
       4♥  4 or 5        A♦  A or K         ·

        1     2     3     4     5     6     7     8     9    10
       2♥   10♥    5♥    6♥    K♠    J♠    K♥   10♦    6♣    5♦
       Q♥    Q♣    J♣    9♠    8♠    J♥    8♦    4♦    7♥    A♠
       A♥    6♠    K♣    9♥    3♥    K♦    7♣    2♠    7♦    3♦
       5♠    8♥    4♠    9♦   10♣    Q♦    2♦    6♦    3♣    Q♠
       2♣    4♣    J♦    8♣    3♠   10♠    7♠    5♣    9♣    A♣
              f                                   f           e

    50 cards left. Type a move such as 3f, or ? for the rules.
    > 8f

     Flood    ↑         Ebb     ↓        Boat
       5♣  5 or 6        A♦  A or K         ·

        1     2     3     4     5     6     7     8     9    10
       2♥   10♥    5♥    6♥    K♠    J♠    K♥   10♦    6♣    5♦
       Q♥    Q♣    J♣    9♠    8♠    J♥    8♦    4♦    7♥    A♠
       A♥    6♠    K♣    9♥    3♥    K♦    7♣    2♠    7♦    3♦
       5♠    8♥    4♠    9♦   10♣    Q♦    2♦    6♦    3♣    Q♠
       2♣    4♣    J♦    8♣    3♠   10♠    7♠     f    9♣    A♣
                                                              e

    49 cards left.
    > hint

    Play 8f, 6♦ to the flood.
    > quit

    This deal could have been won. Add --solution to its number to see how.

You win by clearing the ten columns and the boat. Only the last card of a column is free, and suits don't matter.

- The **flood** takes its own rank or the next one up, and the **ebb** takes its own rank or the next one down. King and ace are neighbors.
- The **boat** holds any one card until a pile can take it.

To move a card, type its column's number and then `f` for the flood, `e` for the ebb or `b` for the boat, as in `8f`, `10e` or `1b`. Type `bf` or `be` to move the boat's card. The letters under the columns show which piles would take each card. Don't play every matching rank that you can, since the other pile may need one to get past.

`undo` takes back a move, `undo 3` takes back three, and `restart` goes back to the deal. `solution` shows how the deal is won from its start, `help` gives the rules, and `quit` ends the game. To see a deal and its winning moves without playing, run `tmp/main 6 --solution`.

### A bigger boat

For an easier game of the same deal, `--seats` gives the boat up to four seats, which are named w, x, y and z. If you run `tmp/main 6 --seats 3` and type `8b 1b 10b`, the board begins like this:

     Flood    ↑         Ebb     ↓  Boat:    w     x     y
       4♥  4 or 5        A♦  A or K        5♣    2♣    A♣
                                            f           e

A card goes to the first empty seat, and `wf`, `ye` or just `y` plays a seat's card. `b` still works while there's only one card aboard. With more than one seat, a win says how many you needed, so that you can try the deal again with fewer.

Type `seats 3`, or any number from 1 to 4, to change the boat and play on from where you are. It isn't a move, and `undo` and `restart` keep the new size. A card never changes seats, so a seat has to be empty to go, and `undo` won't put a card back in one that has gone. You can undo past that position, or bring the seat back first.

### Hints

`hint` gives a winning move, or says how many moves to undo to reach a game that you can win. Either way, it judges with the boat that you have now. Once it has a win, the moves that you made to get there are part of it. If you take them back, hints give you those same moves, for as long as your boat has room and no hint has another win.

Each search has a *budget*, which is the most positions that it may examine. It's 8 million, unless you choose another, as in `tmp/main 37 --budget 30000000`. A larger boat has many more positions to search, so if that search runs out, the hint tries each smaller boat that `seats` would allow, and gives you the move from the first that wins. If none does, it says that it ran out, and how many moves to undo to be sure. After up to six random opening moves, about 1 hint in 25 ran out with two seats, and 1 in 17 with four.

**Asking again can take minutes, with any boat.** Each hint searches further, but some positions need scores of them, and there's no telling how many. On deal 942766, after `2f 3e 10b 2e` with one seat, it takes 74 hints and about a minute to hear "no win", and other positions take longer. The quick way out is the `undo` that the hint names, which always leaves a game that you can win.

## What is proved

The proofs are about the code that runs, and hold for every size of boat. `stet prove` checks them.

Some of them have one exception. The search remembers lost positions, or *dead ends*, in a table, each under a short number that's called its *key*. Very rarely, two positions' keys collide, and the table *misleads* the search by calling a position a dead end when it can be won. A good shuffle may then be passed over as lost, or a hint may wrongly say "no win" or send you too far back. It can't give you a deal that can't be won, or a losing move.

**About play**
- Every offered deal can be won. On its seed's shuffle, each move of its solution is legal in its turn, and together they leave no card.
- The game takes every legal move and no other. A move shifts just that card, and a refused one changes nothing. A card that goes to the boat takes the first empty seat, and the boat keeps its size.
- Moves that win a game also win it with a larger boat.
- `seats` changes nothing but the boat's size. The deal, its solution, the moves made and each card's place stay as they were.
- Going back keeps the boat's size. It restores the earlier position, unless that had a card in a seat that has gone, and then it changes nothing. The earliest position is always the deal.

**About hints**
- A hinted move is legal, and leaves a game that can be won with the boat that you have now.
- When a hint sends you back, it's to a position that fits that boat and can be won with it.
- Unless the table misleads it, a hint says "no win" only if there's none with that boat, and it either gives the fewest moves to undo or says that its budget ran out.

**About the search**
- Each win that it finds passes a replay under the plain rules.
- Unless the table misleads it, the search never reports or records a dead end that could be won. It loses no win by leaving out some moves to the boat, or by ignoring which seat a card is in.
- Its count of positions never passes the budget. If it needs more, it ends as cut short, and records no dead end from then on.
- It allocates nothing as it explores, and its line of moves never outgrows its array.
- The key that it updates move by move always equals the one computed from scratch, and so does each key that it looks up or records.
- The dealer starts each shuffle's search with an empty table. A search with another size of boat than the last empties the table before it looks anything up, so it never uses a smaller boat's dead end.

**About the table,** whose parts are described under "How it works"
- A recorded key is found until its entry is given up or the table is cleared, which forgets everything. No other key is found, unless it collides with a recorded one, by having the same bucket and the same top 40 bits.
- Recording a dead end replaces just one entry, and none in that bucket took less work.
- The tags and the queue never change a lookup's answer.

The proofs are about calls that return, so they don't show that the dealer ever finds a deal, or that the program never crashes. They also say nothing of how random the shuffles and the keys are.

## What is only tested

`stet test --scripts` runs the tests.

**Dealing.** The shuffle is only tested. Tests also check that the dealer offers the first shuffle that the search wins, and gives the right reason for each that it passes over. They check that the same seed and budget give the same deal, whatever `--seats` is.

**Typing and printing.** All that you type and see is only tested. That includes which card `b` or a letter means, how far `undo N` and `restart` go, and that `seats` gives the size that you typed whenever the cards allow it. Tests type in the printed solution and expect it to win, also after `seats` and a restart. They check the seats that a win says you needed, the width of `help` and the board, the words of a hint, and that it's about the game on your screen.

**Which hint you get.** What a hint says is proved true, but only tests show that it helps as much as it can. They check that it gives a move when the search finds one, and that it knows a win whose cards are in other seats or that was found with another boat. They check which win it keeps, so that it still gives a move after `undo`. They also check that a hint which runs out of budget follows the smallest boat's win, and that asking again gets further with your own boat.

**The search's counts.** Tests compare the search with a plain version that has a plain table, and expect the same verdicts, moves and counts. That covers the order of its moves, and that a dead end's work is the number of positions examined for it. One test has a line of 70 moves, the longest that the search needs with one seat, and another has more work than an entry can hold.

**Speed and memory.** Scripts check that the built program examines ten million positions in at most ten seconds, and that each bucket fills one cache line. They check that its peak memory is under 16 MiB, and that it grows by at most 3 MiB when the budget goes from one or two million to 40 million, both in dealing and in a hint with four seats. The checks of memory need Linux's /proc. The other timings on this page, and how often hints run out of budget, were measured by hand.

## How it works

The dealer searches each shuffle depth first, with one seat, whatever your boat. A shuffle that's lost, or that uses up the budget, is passed over for the next seed. Of the first 300 shuffles, 239 are offered, 53 are lost and 8 run out of budget.

Dead ends go in a table of 8 MiB, under their Zobrist keys. A bucket is eight entries in 64 bytes. An entry is 40 bits of the key and 24 bits of *work*, which is the number of positions that were examined to establish it, up to 16,777,215.

Most of a search's time is spent waiting for memory. So a byte of each entry's key is also kept in 1 MiB of tags, which settle most lookups of new positions, and a new dead end waits in a queue of eight while its bucket is fetched. On one core of a busy Xeon server, the dealer examined about 12 million positions a second, and stayed under 12 MB through a search of 39 million. A hint with four seats examined about 4 million a second. The search was tuned on test/load.sh.

| In src/ | What it has |
|-|-|
| cards, rules, win | The plain rules, and the replay that a solution has to pass |
| playthrough | A game with the moves that led to it |
| position, search | The packed position and its key, and the search |
| buckets, dead_ends | The table, and the tags and the queue in front of it |
| dealer, hints | The two users of the search |
| known_wins | The wins that hints keep |
| notation, view, session, main | What's typed and shown |
| proofs/ | What it means that a game can be won, and lemmas |

NOTES.md has the finer rules.
