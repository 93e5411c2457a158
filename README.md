# Ebb and Flood

A patience game for the terminal that solves each shuffle before it offers it. If you lose, you could have won, and it will show you how.

    stet build                        # writes tmp/main
    tmp/main                          # play a random deal
    tmp/main 6                        # play deal 6
    tmp/main 6 --solution             # print it with its winning moves
    tmp/main 37 --budget 30000000     # search harder before passing a shuffle over

## The game

     Flood    ↑         Ebb     ↓        Boat
       4♥  4 or 5        A♦  A or K         ·

        1     2     3     4     5     6     7     8     9    10
       2♥   10♥    5♥    6♥    K♠    J♠    K♥   10♦    6♣    5♦
       Q♥    Q♣    J♣    9♠    8♠    J♥    8♦    4♦    7♥    A♠
       A♥    6♠    K♣    9♥    3♥    K♦    7♣    2♠    7♦    3♦
       5♠    8♥    4♠    9♦   10♣    Q♦    2♦    6♦    3♣    Q♠
       2♣    4♣    J♦    8♣    3♠   10♠    7♠    5♣    9♣    A♣
              f                                   f           e

Clear the columns and the boat. Only the last card of a column is free, and suits don't matter.

- The **flood** takes its own rank or the next one up, and the **ebb** its own rank or the next one down. King and ace are neighbors.
- The **boat** holds any one card until a pile can take it.

Type `8f`, `10e` or `1b` to move a column's card, and `bf` or `be` to move the boat's. The letters under the columns show what the piles would take. There are also `undo`, `restart`, `hint`, `solution`, `help` and `quit`. Don't play every matching rank that you can: the other pile may need one to get past.

## The dealer

It searches depth first, for up to 8 million positions. A shuffle that's lost, or that uses up the budget, is passed over for the next seed. Of the first 300 shuffles, 239 are offered, 53 are lost and 8 run out of budget.

Dead ends go in a table of 8 MiB, under their Zobrist keys. A bucket is eight entries in 64 bytes, and an entry is 40 bits of the key and 24 bits of *work*: the number of positions that were examined to establish it, up to 16,777,215.

Most of a search's time is spent waiting for memory. So a byte of each entry's key is also kept in 1 MiB of tags, which settle most lookups of new positions, and a new dead end waits in a queue of eight while its bucket is fetched. Neither changes an answer. On one core of a busy Xeon server it examined about 12 million positions a second, over twice as many as before it was tuned, and stayed under 12 MB through a search of 39 million. test/load.sh is the load that it was tuned on.

| In src/ | What it has |
|-|-|
| cards, rules, win | The plain rules, and the replay that a solution has to pass |
| position, search | The packed position and its key, and the search |
| buckets, dead_ends | The table, and the tags and the queue in front of it |
| dealer, hints | The two users of the search |
| notation, view, session, main | What's typed and shown |

## How sure it is

**Proved**
- The game takes every legal move and no other. A move shifts just that card, and a refused one changes nothing.
- A search that reaches a position that it has no budget for ends as cut short, and records no dead end from then on. Its count of positions never passes the budget.
- Storing a dead end in the buckets leaves an entry with its key and its work, and doesn't change how many buckets there are.
- The search allocates nothing as it explores.

**Checked on every call**
- An offered deal's moves are replayed on its seed's shuffle, under the plain rules, and have to win. It's proved that no deal is made without that check. So a key collision can lose a win, but can't make a false one. The replay's own loop is only tested.

**Only tested**
- That the running key equals the one computed from scratch.
- That a lookup finds just the keys in its bucket, and that recording a dead end replaces one entry at most, and none in that bucket took less work.
- That the tags and the queue give the answers that the buckets alone would.
- That the search gives the same verdicts, moves and counts as a plain version with a plain table.
- That the packed position follows the rules, and that the search finds a win whenever there is one, against a plain search on small games. So are the counts of positions and of work, and that what's left in the table after a cut is truly lost.
- The shuffle, that a seed repeats its deal, the hints, and all that's typed and shown.

The speed, the peak memory and that the buckets start on cache lines were measured by hand.
