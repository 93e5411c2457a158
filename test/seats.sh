#!/bin/sh
# Plays whole sessions with --seats on the built program, $PROGRAM, and compares all that it prints.
set -eu

# Takes the command line and then the lines to type, and reads what should be printed.
check() {
  arguments=$1
  shift
  cat > expected
  printf '%s\n' "$@" | "$PROGRAM" $arguments > printed
  diff expected printed || { echo "that's from '$arguments'"; exit 1; }
}

# Refusals, and a card that takes the seat which another has left.
check '6 --seats 3' bf '8b wb' '1b 10b 3b' bf zf xe x W wf 3b 'undo 2' <<'END'
Deal 6 can be won (5,629 positions examined).

 Flood    ↑         Ebb     ↓  Boat:    w     x     y
   4♥  4 or 5        A♦  A or K         ·     ·     ·


    1     2     3     4     5     6     7     8     9    10
   2♥   10♥    5♥    6♥    K♠    J♠    K♥   10♦    6♣    5♦
   Q♥    Q♣    J♣    9♠    8♠    J♥    8♦    4♦    7♥    A♠
   A♥    6♠    K♣    9♥    3♥    K♦    7♣    2♠    7♦    3♦
   5♠    8♥    4♠    9♦   10♣    Q♦    2♦    6♦    3♣    Q♠
   2♣    4♣    J♦    8♣    3♠   10♠    7♠    5♣    9♣    A♣
          f                                   f           e

50 cards left. Type a move such as 3f, or ? for the rules.

There's no card there.

 Flood    ↑         Ebb     ↓  Boat:    w     x     y
   4♥  4 or 5        A♦  A or K        5♣     ·     ·
                                        f

    1     2     3     4     5     6     7     8     9    10
   2♥   10♥    5♥    6♥    K♠    J♠    K♥   10♦    6♣    5♦
   Q♥    Q♣    J♣    9♠    8♠    J♥    8♦    4♦    7♥    A♠
   A♥    6♠    K♣    9♥    3♥    K♦    7♣    2♠    7♦    3♦
   5♠    8♥    4♠    9♦   10♣    Q♦    2♦    6♦    3♣    Q♠
   2♣    4♣    J♦    8♣    3♠   10♠    7♠          9♣    A♣
          f                                               e

50 cards left.
Stopped after 1 move. That card is already in the boat.

 Flood    ↑         Ebb     ↓  Boat:    w     x     y
   4♥  4 or 5        A♦  A or K        5♣    2♣    A♣
                                        f           e

    1     2     3     4     5     6     7     8     9    10
   2♥   10♥    5♥    6♥    K♠    J♠    K♥   10♦    6♣    5♦
   Q♥    Q♣    J♣    9♠    8♠    J♥    8♦    4♦    7♥    A♠
   A♥    6♠    K♣    9♥    3♥    K♦    7♣    2♠    7♦    3♦
   5♠    8♥    4♠    9♦   10♣    Q♦    2♦    6♦    3♣    Q♠
    f    4♣    J♦    8♣    3♠   10♠    7♠          9♣
          f

50 cards left.
Stopped after 2 moves. The boat is full.

The boat holds several cards, so name a seat.

That's not a move. Type ? for help.

The ebb takes only A or K.

Neither pile takes 2♣.

 Flood    ↑         Ebb     ↓  Boat:    w     x     y
   5♣  5 or 6        A♦  A or K         ·    2♣    A♣
                                                    e

    1     2     3     4     5     6     7     8     9    10
   2♥   10♥    5♥    6♥    K♠    J♠    K♥   10♦    6♣    5♦
   Q♥    Q♣    J♣    9♠    8♠    J♥    8♦    4♦    7♥    A♠
   A♥    6♠    K♣    9♥    3♥    K♦    7♣    2♠    7♦    3♦
   5♠    8♥    4♠    9♦   10♣    Q♦    2♦    6♦    3♣    Q♠
    f    4♣    J♦    8♣    3♠   10♠    7♠     f    9♣

49 cards left.

There's no card there.

 Flood    ↑         Ebb     ↓  Boat:    w     x     y
   5♣  5 or 6        A♦  A or K        J♦    2♣    A♣
                                                    e

    1     2     3     4     5     6     7     8     9    10
   2♥   10♥    5♥    6♥    K♠    J♠    K♥   10♦    6♣    5♦
   Q♥    Q♣    J♣    9♠    8♠    J♥    8♦    4♦    7♥    A♠
   A♥    6♠    K♣    9♥    3♥    K♦    7♣    2♠    7♦    3♦
   5♠    8♥    4♠    9♦   10♣    Q♦    2♦    6♦    3♣    Q♠
    f    4♣          8♣    3♠   10♠    7♠     f    9♣

49 cards left.

 Flood    ↑         Ebb     ↓  Boat:    w     x     y
   4♥  4 or 5        A♦  A or K        5♣    2♣    A♣
                                        f           e

    1     2     3     4     5     6     7     8     9    10
   2♥   10♥    5♥    6♥    K♠    J♠    K♥   10♦    6♣    5♦
   Q♥    Q♣    J♣    9♠    8♠    J♥    8♦    4♦    7♥    A♠
   A♥    6♠    K♣    9♥    3♥    K♦    7♣    2♠    7♦    3♦
   5♠    8♥    4♠    9♦   10♣    Q♦    2♦    6♦    3♣    Q♠
    f    4♣    J♦    8♣    3♠   10♠    7♠          9♣
          f

50 cards left.
END

# The fourth seat, and b for the only card.
check '6 --seats 4' '1b 3b 4b 10b' zb z 'undo 4' b we <<'END'
Deal 6 can be won (5,629 positions examined).

 Flood    ↑         Ebb     ↓  Boat:    w     x     y     z
   4♥  4 or 5        A♦  A or K         ·     ·     ·     ·


    1     2     3     4     5     6     7     8     9    10
   2♥   10♥    5♥    6♥    K♠    J♠    K♥   10♦    6♣    5♦
   Q♥    Q♣    J♣    9♠    8♠    J♥    8♦    4♦    7♥    A♠
   A♥    6♠    K♣    9♥    3♥    K♦    7♣    2♠    7♦    3♦
   5♠    8♥    4♠    9♦   10♣    Q♦    2♦    6♦    3♣    Q♠
   2♣    4♣    J♦    8♣    3♠   10♠    7♠    5♣    9♣    A♣
          f                                   f           e

50 cards left. Type a move such as 3f, or ? for the rules.

 Flood    ↑         Ebb     ↓  Boat:    w     x     y     z
   4♥  4 or 5        A♦  A or K        2♣    J♦    8♣    A♣
                                                          e

    1     2     3     4     5     6     7     8     9    10
   2♥   10♥    5♥    6♥    K♠    J♠    K♥   10♦    6♣    5♦
   Q♥    Q♣    J♣    9♠    8♠    J♥    8♦    4♦    7♥    A♠
   A♥    6♠    K♣    9♥    3♥    K♦    7♣    2♠    7♦    3♦
   5♠    8♥    4♠    9♦   10♣    Q♦    2♦    6♦    3♣    Q♠
    f    4♣     f          3♠   10♠    7♠    5♣    9♣
          f                                   f

50 cards left.

That card is already in the boat.

 Flood    ↑         Ebb     ↓  Boat:    w     x     y     z
   4♥  4 or 5        A♣  A or K        2♣    J♦    8♣     ·


    1     2     3     4     5     6     7     8     9    10
   2♥   10♥    5♥    6♥    K♠    J♠    K♥   10♦    6♣    5♦
   Q♥    Q♣    J♣    9♠    8♠    J♥    8♦    4♦    7♥    A♠
   A♥    6♠    K♣    9♥    3♥    K♦    7♣    2♠    7♦    3♦
   5♠    8♥    4♠    9♦   10♣    Q♦    2♦    6♦    3♣    Q♠
    f    4♣     f          3♠   10♠    7♠    5♣    9♣
          f                                   f

49 cards left.

 Flood    ↑         Ebb     ↓  Boat:    w     x     y     z
   4♥  4 or 5        A♦  A or K        2♣     ·     ·     ·


    1     2     3     4     5     6     7     8     9    10
   2♥   10♥    5♥    6♥    K♠    J♠    K♥   10♦    6♣    5♦
   Q♥    Q♣    J♣    9♠    8♠    J♥    8♦    4♦    7♥    A♠
   A♥    6♠    K♣    9♥    3♥    K♦    7♣    2♠    7♦    3♦
   5♠    8♥    4♠    9♦   10♣    Q♦    2♦    6♦    3♣    Q♠
    f    4♣    J♦    8♣    3♠   10♠    7♠    5♣    9♣    A♣
          f                                   f           e

50 cards left.

Neither pile takes 2♣.

The ebb takes only A or K.
END

# The solution is the one-seat solution.
check '2 --seats 4 --solution' <<'END'
Shuffle 2 is passed over: every line is a dead end (28 positions examined).
Deal 3 can be won (126,966 positions examined).

 Flood    ↑         Ebb     ↓  Boat:    w     x     y     z
   Q♥  Q or K        9♥  9 or 8         ·     ·     ·     ·


    1     2     3     4     5     6     7     8     9    10
   7♠    2♣    3♦    7♣    3♠    4♥    K♠    Q♠    6♠    A♥
   8♣    4♠    4♣    8♠    6♦    9♣    6♣    2♥    5♥    A♠
   J♣    9♦   10♥    5♣    Q♦    A♣    2♠    8♦    3♥    7♥
   J♥    5♦    K♣    J♦    5♠   10♣    4♦    K♥    2♦    K♦
   9♠    3♣    Q♣   10♠    6♥    8♥    A♦    J♠    7♦   10♦
    e           f                 e

  1.  6e  8♥ to the ebb
  2.  9e  7♦ to the ebb
  3.  5e  6♥ to the ebb
  4.  5e  5♠ to the ebb
  5.  3f  Q♣ to the flood
  6.  3f  K♣ to the flood
  7.  7b  A♦ to the boat
  8.  7e  4♦ to the ebb
  9.  2e  3♣ to the ebb
 10.  7e  2♠ to the ebb
 11.  be  A♦ to the ebb
 12.  7b  6♣ to the boat
 13.  7e  K♠ to the ebb
 14.  5e  Q♦ to the ebb
 15.  8e  J♠ to the ebb
 16.  3e  10♥ to the ebb
 17.  8f  K♥ to the flood
 18.  6e  10♣ to the ebb
 19.  6f  A♣ to the flood
 20.  9f  2♦ to the flood
 21.  9f  3♥ to the flood
 22.  3f  4♣ to the flood
 23.  2f  5♦ to the flood
 24.  bf  6♣ to the flood
 25. 10e  10♦ to the ebb
 26.  1e  9♠ to the ebb
 27.  2e  9♦ to the ebb
 28.  8e  8♦ to the ebb
 29. 10b  K♦ to the boat
 30. 10e  7♥ to the ebb
 31.  5e  6♦ to the ebb
 32.  9e  5♥ to the ebb
 33.  2e  4♠ to the ebb
 34.  3e  3♦ to the ebb
 35.  2e  2♣ to the ebb
 36.  8e  2♥ to the ebb
 37. 10e  A♠ to the ebb
 38. 10e  A♥ to the ebb
 39.  be  K♦ to the ebb
 40.  8e  Q♠ to the ebb
 41.  1e  J♥ to the ebb
 42.  1e  J♣ to the ebb
 43.  1b  8♣ to the boat
 44.  1f  7♠ to the flood
 45.  bf  8♣ to the flood
 46.  4b  10♠ to the boat
 47.  4e  J♦ to the ebb
 48.  be  10♠ to the ebb
 49.  6e  9♣ to the ebb
 50.  4b  5♣ to the boat
 51.  4e  8♠ to the ebb
 52.  4e  7♣ to the ebb
 53.  9e  6♠ to the ebb
 54.  be  5♣ to the ebb
 55.  6e  4♥ to the ebb
 56.  5e  3♠ to the ebb
END

# Moves before a restart need no seats.
check '6 --seats 2' '1b 2b' restart \
  '8f 8f 7f 4f 4f 6f 3f 6f 6f 10f 1f 5f 2f 3f 1f 3e 2b 2f 2e 3e 2e 4e be 7b 7f 7f 4f 5f 6f 10f 7f 1f 8f bf 5f 10f 9b 9f 8f 3f 4f 9f 5f bf 8f 6f 1f 5f 10f 1f 9e 9e 10e' <<'END'
Deal 6 can be won (5,629 positions examined).

 Flood    ↑         Ebb     ↓  Boat:    w     x
   4♥  4 or 5        A♦  A or K         ·     ·


    1     2     3     4     5     6     7     8     9    10
   2♥   10♥    5♥    6♥    K♠    J♠    K♥   10♦    6♣    5♦
   Q♥    Q♣    J♣    9♠    8♠    J♥    8♦    4♦    7♥    A♠
   A♥    6♠    K♣    9♥    3♥    K♦    7♣    2♠    7♦    3♦
   5♠    8♥    4♠    9♦   10♣    Q♦    2♦    6♦    3♣    Q♠
   2♣    4♣    J♦    8♣    3♠   10♠    7♠    5♣    9♣    A♣
          f                                   f           e

50 cards left. Type a move such as 3f, or ? for the rules.

 Flood    ↑         Ebb     ↓  Boat:    w     x
   4♥  4 or 5        A♦  A or K        2♣    4♣
                                              f

    1     2     3     4     5     6     7     8     9    10
   2♥   10♥    5♥    6♥    K♠    J♠    K♥   10♦    6♣    5♦
   Q♥    Q♣    J♣    9♠    8♠    J♥    8♦    4♦    7♥    A♠
   A♥    6♠    K♣    9♥    3♥    K♦    7♣    2♠    7♦    3♦
   5♠    8♥    4♠    9♦   10♣    Q♦    2♦    6♦    3♣    Q♠
    f          J♦    8♣    3♠   10♠    7♠    5♣    9♣    A♣
                                              f           e

50 cards left.

 Flood    ↑         Ebb     ↓  Boat:    w     x
   4♥  4 or 5        A♦  A or K         ·     ·


    1     2     3     4     5     6     7     8     9    10
   2♥   10♥    5♥    6♥    K♠    J♠    K♥   10♦    6♣    5♦
   Q♥    Q♣    J♣    9♠    8♠    J♥    8♦    4♦    7♥    A♠
   A♥    6♠    K♣    9♥    3♥    K♦    7♣    2♠    7♦    3♦
   5♠    8♥    4♠    9♦   10♣    Q♦    2♦    6♦    3♣    Q♠
   2♣    4♣    J♦    8♣    3♠   10♠    7♠    5♣    9♣    A♣
          f                                   f           e

50 cards left.

 Flood    ↑         Ebb     ↓  Boat:    w     x
   2♥  2 or 3        5♦  5 or 4         ·     ·


    1     2     3     4     5     6     7     8     9    10

You won, in 53 moves!
You needed 1 of 2 seats.
END

# This game is lost with one seat, and won with two.
check '7 --seats 2' \
  '2f 2f 1f 9e 2f 5b 5f 6f 7f 10f bf 8b 8f 2f 2f 8f 4f bf 5f 3f 9f 1f 1b 1e 8e 9e be 3b 3e 3e 4e 7e 7e 1e 9e 7e 6e 6e be 8e' \
  '9e 10b 3e' hint <<'END'
Deal 7 can be won (8,521 positions examined).

 Flood    ↑         Ebb     ↓  Boat:    w     x
   4♣  4 or 5        3♦  3 or 2         ·     ·


    1     2     3     4     5     6     7     8     9    10
   8♣    A♦    A♣    J♥    A♠   10♦    9♥    3♥    2♦    Q♥
   A♥    K♠    J♠    6♦    8♠    7♥    6♥    K♦    7♣    K♥
   Q♠    7♦    Q♣    2♠    4♠    4♦    9♠    2♣    K♣    8♦
   6♣    6♠    4♥   10♠    8♥    5♣    9♦    Q♦    5♦   10♥
   7♠    5♥    5♠    3♠    J♣    9♣   10♣    3♣    2♥    J♦
          f     f     e                       e     e

50 cards left. Type a move such as 3f, or ? for the rules.

 Flood    ↑         Ebb     ↓  Boat:    w     x
   6♣  6 or 7        3♥  3 or 2         ·     ·


    1     2     3     4     5     6     7     8     9    10
               A♣    J♥    A♠   10♦    9♥          2♦    Q♥
                     6♦    8♠    7♥                 e    K♥
                     2♠           f                      8♦
                      e                                 10♥

14 cards left.

 Flood    ↑         Ebb     ↓  Boat:    w     x
   6♣  6 or 7        A♣  A or K       10♥     ·


    1     2     3     4     5     6     7     8     9    10
                     J♥    A♠   10♦    9♥                Q♥
                     6♦    8♠    7♥                      K♥
                     2♠           f                      8♦

12 cards left.

Play 4b, 2♠ to the boat.
END

# With one seat, it's lost, and there are no letters.
check '7 --seats 1' \
  '2f 2f 1f 9e 2f 5b 5f 6f 7f 10f bf 8b 8f 2f 2f 8f 4f bf 5f 3f 9f 1f 1b 1e 8e 9e be 3b 3e 3e 4e 7e 7e 1e 9e 7e 6e 6e be 8e' \
  '9e 10b 3e' hint wf bb <<'END'
Deal 7 can be won (8,521 positions examined).

 Flood    ↑         Ebb     ↓        Boat
   4♣  4 or 5        3♦  3 or 2         ·

    1     2     3     4     5     6     7     8     9    10
   8♣    A♦    A♣    J♥    A♠   10♦    9♥    3♥    2♦    Q♥
   A♥    K♠    J♠    6♦    8♠    7♥    6♥    K♦    7♣    K♥
   Q♠    7♦    Q♣    2♠    4♠    4♦    9♠    2♣    K♣    8♦
   6♣    6♠    4♥   10♠    8♥    5♣    9♦    Q♦    5♦   10♥
   7♠    5♥    5♠    3♠    J♣    9♣   10♣    3♣    2♥    J♦
          f     f     e                       e     e

50 cards left. Type a move such as 3f, or ? for the rules.

 Flood    ↑         Ebb     ↓        Boat
   6♣  6 or 7        3♥  3 or 2         ·

    1     2     3     4     5     6     7     8     9    10
               A♣    J♥    A♠   10♦    9♥          2♦    Q♥
                     6♦    8♠    7♥                 e    K♥
                     2♠           f                      8♦
                      e                                 10♥

14 cards left.

 Flood    ↑         Ebb     ↓        Boat
   6♣  6 or 7        A♣  A or K       10♥

    1     2     3     4     5     6     7     8     9    10
                     J♥    A♠   10♦    9♥                Q♥
                     6♦    8♠    7♥                      K♥
                     2♠           f                      8♦

12 cards left.

The search finds no win from here. After undo 1, there is one.

That's not a move. Type ? for help.

The boat is full.
END

# Hints name a seat, and a win counts the seats.
check '6 --seats 3' \
  '8f 8f 7f 4f 4f 6f 3f 6f 6f 10f 1f 5f 2f 3f 1f 3e 2b 2f 2e 3e 2e 4e be 7b 7f 7f 4f 5f 6f 10f 7f 1f 8f bf 5f 10f 9b' \
  '3b 10b 8f 10f' hint 'xf 8b 5e 4f' hint 'undo 3' \
  '4f 9b 9f 5f wf 8f 6f 1f 5f yf 1f bf 9e 9e' <<'END'
Deal 6 can be won (5,629 positions examined).

 Flood    ↑         Ebb     ↓  Boat:    w     x     y
   4♥  4 or 5        A♦  A or K         ·     ·     ·


    1     2     3     4     5     6     7     8     9    10
   2♥   10♥    5♥    6♥    K♠    J♠    K♥   10♦    6♣    5♦
   Q♥    Q♣    J♣    9♠    8♠    J♥    8♦    4♦    7♥    A♠
   A♥    6♠    K♣    9♥    3♥    K♦    7♣    2♠    7♦    3♦
   5♠    8♥    4♠    9♦   10♣    Q♦    2♦    6♦    3♣    Q♠
   2♣    4♣    J♦    8♣    3♠   10♠    7♠    5♣    9♣    A♣
          f                                   f           e

50 cards left. Type a move such as 3f, or ? for the rules.

 Flood    ↑         Ebb     ↓  Boat:    w     x     y
   3♦  3 or 4        8♥  8 or 7        9♣     ·     ·


    1     2     3     4     5     6     7     8     9    10
   2♥          5♥    6♥    K♠    J♠         10♦    6♣    5♦
   Q♥                      8♠                4♦    7♥    A♠
                            e                 f    7♦
                                                   3♣
                                                    f

16 cards left.

 Flood    ↑         Ebb     ↓  Boat:    w     x     y
   5♦  5 or 6        8♥  8 or 7        9♣    5♥    A♠
                                              f

    1     2     3     4     5     6     7     8     9    10
   2♥                6♥    K♠    J♠         10♦    6♣
   Q♥                 f    8♠                      7♥
                            e                      7♦
                                                   3♣

14 cards left.

Play xf, 5♥ to the flood.

 Flood    ↑         Ebb     ↓  Boat:    w     x     y
   6♥  6 or 7        8♠  8 or 7        9♣   10♦    A♠


    1     2     3     4     5     6     7     8     9    10
   2♥                      K♠    J♠                6♣
   Q♥                                              7♥
                                                   7♦
                                                   3♣

11 cards left, and no moves. Try hint, undo or restart.

The search finds no win from here. After undo 3, there is one.

 Flood    ↑         Ebb     ↓  Boat:    w     x     y
   5♥  5 or 6        8♥  8 or 7        9♣     ·    A♠


    1     2     3     4     5     6     7     8     9    10
   2♥                6♥    K♠    J♠         10♦    6♣
   Q♥                 f    8♠                      7♥
                            e                      7♦
                                                   3♣

13 cards left.

 Flood    ↑         Ebb     ↓  Boat:    w     x     y
   3♣  3 or 4        6♣  6 or 5         ·     ·     ·


    1     2     3     4     5     6     7     8     9    10

You won, in 56 moves!
You needed 3 of 3 seats.
END
