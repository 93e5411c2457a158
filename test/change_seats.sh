#!/bin/sh
# Plays whole sessions that change the seats on the built program, $PROGRAM, and compares all that
# it prints.
set -eu

# Takes the command line and then the lines to type, and reads what should be printed.
check() {
  arguments=$1
  shift
  cat > expected
  printf '%s\n' "$@" | "$PROGRAM" $arguments > printed
  diff expected printed || { echo "that's from '$arguments'"; exit 1; }
}

# More seats after a full boat, which undo and restart keep.
check 6 1b 2b 'seats 3' 2b xf 'undo 2' restart <<'END'
Deal 6 can be won (5,629 positions examined).

 Flood    ↑         Ebb     ↓        Boat
   4♥  4 or 5        A♦  A or K         ·

    1     2     3     4     5     6     7     8     9    10
   2♥   10♥    5♥    6♥    K♠    J♠    K♥   10♦    6♣    5♦
   Q♥    Q♣    J♣    9♠    8♠    J♥    8♦    4♦    7♥    A♠
   A♥    6♠    K♣    9♥    3♥    K♦    7♣    2♠    7♦    3♦
   5♠    8♥    4♠    9♦   10♣    Q♦    2♦    6♦    3♣    Q♠
   2♣    4♣    J♦    8♣    3♠   10♠    7♠    5♣    9♣    A♣
          f                                   f           e

50 cards left. Type a move such as 3f, or ? for the rules.

 Flood    ↑         Ebb     ↓        Boat
   4♥  4 or 5        A♦  A or K        2♣

    1     2     3     4     5     6     7     8     9    10
   2♥   10♥    5♥    6♥    K♠    J♠    K♥   10♦    6♣    5♦
   Q♥    Q♣    J♣    9♠    8♠    J♥    8♦    4♦    7♥    A♠
   A♥    6♠    K♣    9♥    3♥    K♦    7♣    2♠    7♦    3♦
   5♠    8♥    4♠    9♦   10♣    Q♦    2♦    6♦    3♣    Q♠
    f    4♣    J♦    8♣    3♠   10♠    7♠    5♣    9♣    A♣
          f                                   f           e

50 cards left.

The boat is full.

 Flood    ↑         Ebb     ↓  Boat:    w     x     y
   4♥  4 or 5        A♦  A or K        2♣     ·     ·


    1     2     3     4     5     6     7     8     9    10
   2♥   10♥    5♥    6♥    K♠    J♠    K♥   10♦    6♣    5♦
   Q♥    Q♣    J♣    9♠    8♠    J♥    8♦    4♦    7♥    A♠
   A♥    6♠    K♣    9♥    3♥    K♦    7♣    2♠    7♦    3♦
   5♠    8♥    4♠    9♦   10♣    Q♦    2♦    6♦    3♣    Q♠
    f    4♣    J♦    8♣    3♠   10♠    7♠    5♣    9♣    A♣
          f                                   f           e

50 cards left.

 Flood    ↑         Ebb     ↓  Boat:    w     x     y
   4♥  4 or 5        A♦  A or K        2♣    4♣     ·
                                              f

    1     2     3     4     5     6     7     8     9    10
   2♥   10♥    5♥    6♥    K♠    J♠    K♥   10♦    6♣    5♦
   Q♥    Q♣    J♣    9♠    8♠    J♥    8♦    4♦    7♥    A♠
   A♥    6♠    K♣    9♥    3♥    K♦    7♣    2♠    7♦    3♦
   5♠    8♥    4♠    9♦   10♣    Q♦    2♦    6♦    3♣    Q♠
    f          J♦    8♣    3♠   10♠    7♠    5♣    9♣    A♣
                                              f           e

50 cards left.

 Flood    ↑         Ebb     ↓  Boat:    w     x     y
   4♣  4 or 5        A♦  A or K        2♣     ·     ·


    1     2     3     4     5     6     7     8     9    10
   2♥   10♥    5♥    6♥    K♠    J♠    K♥   10♦    6♣    5♦
   Q♥    Q♣    J♣    9♠    8♠    J♥    8♦    4♦    7♥    A♠
   A♥    6♠    K♣    9♥    3♥    K♦    7♣    2♠    7♦    3♦
   5♠    8♥    4♠    9♦   10♣    Q♦    2♦    6♦    3♣    Q♠
    f          J♦    8♣    3♠   10♠    7♠    5♣    9♣    A♣
                                              f           e

49 cards left.

 Flood    ↑         Ebb     ↓  Boat:    w     x     y
   4♥  4 or 5        A♦  A or K        2♣     ·     ·


    1     2     3     4     5     6     7     8     9    10
   2♥   10♥    5♥    6♥    K♠    J♠    K♥   10♦    6♣    5♦
   Q♥    Q♣    J♣    9♠    8♠    J♥    8♦    4♦    7♥    A♠
   A♥    6♠    K♣    9♥    3♥    K♦    7♣    2♠    7♦    3♦
   5♠    8♥    4♠    9♦   10♣    Q♦    2♦    6♦    3♣    Q♠
    f    4♣    J♦    8♣    3♠   10♠    7♠    5♣    9♣    A♣
          f                                   f           e

50 cards left.

 Flood    ↑         Ebb     ↓  Boat:    w     x     y
   4♥  4 or 5        A♦  A or K         ·     ·     ·


    1     2     3     4     5     6     7     8     9    10
   2♥   10♥    5♥    6♥    K♠    J♠    K♥   10♦    6♣    5♦
   Q♥    Q♣    J♣    9♠    8♠    J♥    8♦    4♦    7♥    A♠
   A♥    6♠    K♣    9♥    3♥    K♦    7♣    2♠    7♦    3♦
   5♠    8♥    4♠    9♦   10♣    Q♦    2♦    6♦    3♣    Q♠
   2♣    4♣    J♦    8♣    3♠   10♠    7♠    5♣    9♣    A♣
          f                                   f           e

50 cards left.
END

# Bad numbers, the same size, capitals, and a line that isn't its own.
check 6 seats 'seats 0' 'seats 5' 'seats two' 'seats 2 3' 'seats 1' 'SEATS 2' undo '8f seats 3' \
  <<'END'
Deal 6 can be won (5,629 positions examined).

 Flood    ↑         Ebb     ↓        Boat
   4♥  4 or 5        A♦  A or K         ·

    1     2     3     4     5     6     7     8     9    10
   2♥   10♥    5♥    6♥    K♠    J♠    K♥   10♦    6♣    5♦
   Q♥    Q♣    J♣    9♠    8♠    J♥    8♦    4♦    7♥    A♠
   A♥    6♠    K♣    9♥    3♥    K♦    7♣    2♠    7♦    3♦
   5♠    8♥    4♠    9♦   10♣    Q♦    2♦    6♦    3♣    Q♠
   2♣    4♣    J♦    8♣    3♠   10♠    7♠    5♣    9♣    A♣
          f                                   f           e

50 cards left. Type a move such as 3f, or ? for the rules.

Type seats and a number from 1 to 4.

Type seats and a number from 1 to 4.

Type seats and a number from 1 to 4.

Type seats and a number from 1 to 4.

Type seats and a number from 1 to 4.

 Flood    ↑         Ebb     ↓        Boat
   4♥  4 or 5        A♦  A or K         ·

    1     2     3     4     5     6     7     8     9    10
   2♥   10♥    5♥    6♥    K♠    J♠    K♥   10♦    6♣    5♦
   Q♥    Q♣    J♣    9♠    8♠    J♥    8♦    4♦    7♥    A♠
   A♥    6♠    K♣    9♥    3♥    K♦    7♣    2♠    7♦    3♦
   5♠    8♥    4♠    9♦   10♣    Q♦    2♦    6♦    3♣    Q♠
   2♣    4♣    J♦    8♣    3♠   10♠    7♠    5♣    9♣    A♣
          f                                   f           e

50 cards left.

 Flood    ↑         Ebb     ↓  Boat:    w     x
   4♥  4 or 5        A♦  A or K         ·     ·


    1     2     3     4     5     6     7     8     9    10
   2♥   10♥    5♥    6♥    K♠    J♠    K♥   10♦    6♣    5♦
   Q♥    Q♣    J♣    9♠    8♠    J♥    8♦    4♦    7♥    A♠
   A♥    6♠    K♣    9♥    3♥    K♦    7♣    2♠    7♦    3♦
   5♠    8♥    4♠    9♦   10♣    Q♦    2♦    6♦    3♣    Q♠
   2♣    4♣    J♦    8♣    3♠   10♠    7♠    5♣    9♣    A♣
          f                                   f           e

50 cards left.

There's no move to undo.

 Flood    ↑         Ebb     ↓  Boat:    w     x
   5♣  5 or 6        A♦  A or K         ·     ·


    1     2     3     4     5     6     7     8     9    10
   2♥   10♥    5♥    6♥    K♠    J♠    K♥   10♦    6♣    5♦
   Q♥    Q♣    J♣    9♠    8♠    J♥    8♦    4♦    7♥    A♠
   A♥    6♠    K♣    9♥    3♥    K♦    7♣    2♠    7♦    3♦
   5♠    8♥    4♠    9♦   10♣    Q♦    2♦    6♦    3♣    Q♠
   2♣    4♣    J♦    8♣    3♠   10♠    7♠     f    9♣    A♣
                                                          e

49 cards left.
Stopped after 1 move. That's not a move. Type ? for help.
END

# Fewer seats, down to one.
check '6 --seats 4' 'seats 2' yf '1b 2b 3b' restart 'seats 1' 8b wf bf <<'END'
Deal 6 can be won (5,629 positions examined).

 Flood    ↑         Ebb     ↓  Boat:    w     x     y     z
   4♥  4 or 5        A♦  A or K         ·     ·     ·     ·


    1     2     3     4     5     6     7     8     9    10
   2♥   10♥    5♥    6♥    K♠    J♠    K♥   10♦    6♣    5♦
   Q♥    Q♣    J♣    9♠    8♠    J♥    8♦    4♦    7♥    A♠
   A♥    6♠    K♣    9♥    3♥    K♦    7♣    2♠    7♦    3♦
   5♠    8♥    4♠    9♦   10♣    Q♦    2♦    6♦    3♣    Q♠
   2♣    4♣    J♦    8♣    3♠   10♠    7♠    5♣    9♣    A♣
          f                                   f           e

50 cards left. Type a move such as 3f, or ? for the rules.

 Flood    ↑         Ebb     ↓  Boat:    w     x
   4♥  4 or 5        A♦  A or K         ·     ·


    1     2     3     4     5     6     7     8     9    10
   2♥   10♥    5♥    6♥    K♠    J♠    K♥   10♦    6♣    5♦
   Q♥    Q♣    J♣    9♠    8♠    J♥    8♦    4♦    7♥    A♠
   A♥    6♠    K♣    9♥    3♥    K♦    7♣    2♠    7♦    3♦
   5♠    8♥    4♠    9♦   10♣    Q♦    2♦    6♦    3♣    Q♠
   2♣    4♣    J♦    8♣    3♠   10♠    7♠    5♣    9♣    A♣
          f                                   f           e

50 cards left.

That's not a move. Type ? for help.

 Flood    ↑         Ebb     ↓  Boat:    w     x
   4♥  4 or 5        A♦  A or K        2♣    4♣
                                              f

    1     2     3     4     5     6     7     8     9    10
   2♥   10♥    5♥    6♥    K♠    J♠    K♥   10♦    6♣    5♦
   Q♥    Q♣    J♣    9♠    8♠    J♥    8♦    4♦    7♥    A♠
   A♥    6♠    K♣    9♥    3♥    K♦    7♣    2♠    7♦    3♦
   5♠    8♥    4♠    9♦   10♣    Q♦    2♦    6♦    3♣    Q♠
    f          J♦    8♣    3♠   10♠    7♠    5♣    9♣    A♣
                                              f           e

50 cards left.
Stopped after 2 moves. The boat is full.

 Flood    ↑         Ebb     ↓  Boat:    w     x
   4♥  4 or 5        A♦  A or K         ·     ·


    1     2     3     4     5     6     7     8     9    10
   2♥   10♥    5♥    6♥    K♠    J♠    K♥   10♦    6♣    5♦
   Q♥    Q♣    J♣    9♠    8♠    J♥    8♦    4♦    7♥    A♠
   A♥    6♠    K♣    9♥    3♥    K♦    7♣    2♠    7♦    3♦
   5♠    8♥    4♠    9♦   10♣    Q♦    2♦    6♦    3♣    Q♠
   2♣    4♣    J♦    8♣    3♠   10♠    7♠    5♣    9♣    A♣
          f                                   f           e

50 cards left.

 Flood    ↑         Ebb     ↓        Boat
   4♥  4 or 5        A♦  A or K         ·

    1     2     3     4     5     6     7     8     9    10
   2♥   10♥    5♥    6♥    K♠    J♠    K♥   10♦    6♣    5♦
   Q♥    Q♣    J♣    9♠    8♠    J♥    8♦    4♦    7♥    A♠
   A♥    6♠    K♣    9♥    3♥    K♦    7♣    2♠    7♦    3♦
   5♠    8♥    4♠    9♦   10♣    Q♦    2♦    6♦    3♣    Q♠
   2♣    4♣    J♦    8♣    3♠   10♠    7♠    5♣    9♣    A♣
          f                                   f           e

50 cards left.

 Flood    ↑         Ebb     ↓        Boat
   4♥  4 or 5        A♦  A or K        5♣     f

    1     2     3     4     5     6     7     8     9    10
   2♥   10♥    5♥    6♥    K♠    J♠    K♥   10♦    6♣    5♦
   Q♥    Q♣    J♣    9♠    8♠    J♥    8♦    4♦    7♥    A♠
   A♥    6♠    K♣    9♥    3♥    K♦    7♣    2♠    7♦    3♦
   5♠    8♥    4♠    9♦   10♣    Q♦    2♦    6♦    3♣    Q♠
   2♣    4♣    J♦    8♣    3♠   10♠    7♠          9♣    A♣
          f                                               e

50 cards left.

That's not a move. Type ? for help.

 Flood    ↑         Ebb     ↓        Boat
   5♣  5 or 6        A♦  A or K         ·

    1     2     3     4     5     6     7     8     9    10
   2♥   10♥    5♥    6♥    K♠    J♠    K♥   10♦    6♣    5♦
   Q♥    Q♣    J♣    9♠    8♠    J♥    8♦    4♦    7♥    A♠
   A♥    6♠    K♣    9♥    3♥    K♦    7♣    2♠    7♦    3♦
   5♠    8♥    4♠    9♦   10♣    Q♦    2♦    6♦    3♣    Q♠
   2♣    4♣    J♦    8♣    3♠   10♠    7♠     f    9♣    A♣
                                                          e

49 cards left.
END

# A second seat saves a game that has no moves.
check 7 \
  '2f 2f 1f 9e 2f 5b 5f 6f 7f 10f bf 8b 8f 2f 2f 8f 4f bf 5f 3f 9f 1f 1b 1e 8e 9e be 3b 3e 3e 4e 7e 7e 1e 9e 7f' \
  hint 'seats 2' hint '4b 4e 6e 6e 6f 5f we 8e 9e 3e 10b 10f 7f 6f wf 4f 10b 10f wf 5f bf' \
  <<'END'
Deal 7 can be won (8,521 positions examined).

 Flood    ↑         Ebb     ↓        Boat
   4♣  4 or 5        3♦  3 or 2         ·

    1     2     3     4     5     6     7     8     9    10
   8♣    A♦    A♣    J♥    A♠   10♦    9♥    3♥    2♦    Q♥
   A♥    K♠    J♠    6♦    8♠    7♥    6♥    K♦    7♣    K♥
   Q♠    7♦    Q♣    2♠    4♠    4♦    9♠    2♣    K♣    8♦
   6♣    6♠    4♥   10♠    8♥    5♣    9♦    Q♦    5♦   10♥
   7♠    5♥    5♠    3♠    J♣    9♣   10♣    3♣    2♥    J♦
          f     f     e                       e     e

50 cards left. Type a move such as 3f, or ? for the rules.

 Flood    ↑         Ebb     ↓        Boat
   6♥  6 or 7        7♣  7 or 6        4♥

    1     2     3     4     5     6     7     8     9    10
               A♣    J♥    A♠   10♦    9♥    3♥    2♦    Q♥
                     6♦    8♠    7♥                      K♥
                     2♠          4♦                      8♦
                                 5♣                     10♥

18 cards left, and no moves. Try hint, undo or restart.

The search finds no win from here. After undo 1, there is one.

 Flood    ↑         Ebb     ↓  Boat:    w     x
   6♥  6 or 7        7♣  7 or 6        4♥     ·


    1     2     3     4     5     6     7     8     9    10
               A♣    J♥    A♠   10♦    9♥    3♥    2♦    Q♥
                     6♦    8♠    7♥                      K♥
                     2♠          4♦                      8♦
                                 5♣                     10♥

18 cards left.

Play 4b, 2♠ to the boat.

 Flood    ↑         Ebb     ↓  Boat:    w     x
   2♠  2 or 3        A♣  A or K         ·     ·


    1     2     3     4     5     6     7     8     9    10

You won, in 57 moves!
You needed 2 of 2 seats.
END

# A hint goes back less far with a second seat.
check 6 \
  '8f 8f 7f 4f 4f 6f 3f 6f 6f 10f 1f 5f 2f 3f 1f 3e 2b 2f 2e 3e 2e 4e be 7b 7f 7f 4f 5f 6f 10f 7f 1f 8f bf 5f 10f 1b 8f' \
  hint 'seats 2' hint undo hint <<'END'
Deal 6 can be won (5,629 positions examined).

 Flood    ↑         Ebb     ↓        Boat
   4♥  4 or 5        A♦  A or K         ·

    1     2     3     4     5     6     7     8     9    10
   2♥   10♥    5♥    6♥    K♠    J♠    K♥   10♦    6♣    5♦
   Q♥    Q♣    J♣    9♠    8♠    J♥    8♦    4♦    7♥    A♠
   A♥    6♠    K♣    9♥    3♥    K♦    7♣    2♠    7♦    3♦
   5♠    8♥    4♠    9♦   10♣    Q♦    2♦    6♦    3♣    Q♠
   2♣    4♣    J♦    8♣    3♠   10♠    7♠    5♣    9♣    A♣
          f                                   f           e

50 cards left. Type a move such as 3f, or ? for the rules.

 Flood    ↑         Ebb     ↓        Boat
   4♦  4 or 5        8♥  8 or 7        Q♥

    1     2     3     4     5     6     7     8     9    10
   2♥          5♥    6♥    K♠    J♠         10♦    6♣    5♦
                f          8♠                      7♥    A♠
                            e                      7♦
                                                   3♣
                                                   9♣

15 cards left.

The search finds no win from here. After undo 2, there is one.

 Flood    ↑         Ebb     ↓  Boat:    w     x
   4♦  4 or 5        8♥  8 or 7        Q♥     ·


    1     2     3     4     5     6     7     8     9    10
   2♥          5♥    6♥    K♠    J♠         10♦    6♣    5♦
                f          8♠                      7♥    A♠
                            e                      7♦
                                                   3♣
                                                   9♣

15 cards left.

The search finds no win from here. After undo 1, there is one.

 Flood    ↑         Ebb     ↓  Boat:    w     x
   3♦  3 or 4        8♥  8 or 7        Q♥     ·


    1     2     3     4     5     6     7     8     9    10
   2♥          5♥    6♥    K♠    J♠         10♦    6♣    5♦
                           8♠                4♦    7♥    A♠
                            e                 f    7♦
                                                   3♣
                                                   9♣

16 cards left.

Play 9b, 9♣ to the boat.
END

# The solution stays the same, and wins after a restart.
check 6 8f 'seats 4' solution restart \
  '8f 8f 7f 4f 4f 6f 3f 6f 6f 10f 1f 5f 2f 3f 1f 3e 2b 2f 2e 3e 2e 4e be 7b 7f 7f 4f 5f 6f 10f 7f 1f 8f bf 5f 10f 9b 9f 8f 3f 4f 9f 5f bf 8f 6f 1f 5f 10f 1f 9e 9e 10e' \
  <<'END'
Deal 6 can be won (5,629 positions examined).

 Flood    ↑         Ebb     ↓        Boat
   4♥  4 or 5        A♦  A or K         ·

    1     2     3     4     5     6     7     8     9    10
   2♥   10♥    5♥    6♥    K♠    J♠    K♥   10♦    6♣    5♦
   Q♥    Q♣    J♣    9♠    8♠    J♥    8♦    4♦    7♥    A♠
   A♥    6♠    K♣    9♥    3♥    K♦    7♣    2♠    7♦    3♦
   5♠    8♥    4♠    9♦   10♣    Q♦    2♦    6♦    3♣    Q♠
   2♣    4♣    J♦    8♣    3♠   10♠    7♠    5♣    9♣    A♣
          f                                   f           e

50 cards left. Type a move such as 3f, or ? for the rules.

 Flood    ↑         Ebb     ↓        Boat
   5♣  5 or 6        A♦  A or K         ·

    1     2     3     4     5     6     7     8     9    10
   2♥   10♥    5♥    6♥    K♠    J♠    K♥   10♦    6♣    5♦
   Q♥    Q♣    J♣    9♠    8♠    J♥    8♦    4♦    7♥    A♠
   A♥    6♠    K♣    9♥    3♥    K♦    7♣    2♠    7♦    3♦
   5♠    8♥    4♠    9♦   10♣    Q♦    2♦    6♦    3♣    Q♠
   2♣    4♣    J♦    8♣    3♠   10♠    7♠     f    9♣    A♣
                                                          e

49 cards left.

 Flood    ↑         Ebb     ↓  Boat:    w     x     y     z
   5♣  5 or 6        A♦  A or K         ·     ·     ·     ·


    1     2     3     4     5     6     7     8     9    10
   2♥   10♥    5♥    6♥    K♠    J♠    K♥   10♦    6♣    5♦
   Q♥    Q♣    J♣    9♠    8♠    J♥    8♦    4♦    7♥    A♠
   A♥    6♠    K♣    9♥    3♥    K♦    7♣    2♠    7♦    3♦
   5♠    8♥    4♠    9♦   10♣    Q♦    2♦    6♦    3♣    Q♠
   2♣    4♣    J♦    8♣    3♠   10♠    7♠     f    9♣    A♣
                                                          e

49 cards left.

From the deal:
  1.  8f  5♣ to the flood
  2.  8f  6♦ to the flood
  3.  7f  7♠ to the flood
  4.  4f  8♣ to the flood
  5.  4f  9♦ to the flood
  6.  6f  10♠ to the flood
  7.  3f  J♦ to the flood
  8.  6f  Q♦ to the flood
  9.  6f  K♦ to the flood
 10. 10f  A♣ to the flood
 11.  1f  2♣ to the flood
 12.  5f  3♠ to the flood
 13.  2f  4♣ to the flood
 14.  3f  4♠ to the flood
 15.  1f  5♠ to the flood
 16.  3e  K♣ to the ebb
 17.  2b  8♥ to the boat
 18.  2f  6♠ to the flood
 19.  2e  Q♣ to the ebb
 20.  3e  J♣ to the ebb
 21.  2e  10♥ to the ebb
 22.  4e  9♥ to the ebb
 23.  be  8♥ to the ebb
 24.  7b  2♦ to the boat
 25.  7f  7♣ to the flood
 26.  7f  8♦ to the flood
 27.  4f  9♠ to the flood
 28.  5f  10♣ to the flood
 29.  6f  J♥ to the flood
 30. 10f  Q♠ to the flood
 31.  7f  K♥ to the flood
 32.  1f  A♥ to the flood
 33.  8f  2♠ to the flood
 34.  bf  2♦ to the flood
 35.  5f  3♥ to the flood
 36. 10f  3♦ to the flood
 37.  9b  9♣ to the boat
 38.  9f  3♣ to the flood
 39.  8f  4♦ to the flood
 40.  3f  5♥ to the flood
 41.  4f  6♥ to the flood
 42.  9f  7♦ to the flood
 43.  5f  8♠ to the flood
 44.  bf  9♣ to the flood
 45.  8f  10♦ to the flood
 46.  6f  J♠ to the flood
 47.  1f  Q♥ to the flood
 48.  5f  K♠ to the flood
 49. 10f  A♠ to the flood
 50.  1f  2♥ to the flood
 51.  9e  7♥ to the ebb
 52.  9e  6♣ to the ebb
 53. 10e  5♦ to the ebb

 Flood    ↑         Ebb     ↓  Boat:    w     x     y     z
   4♥  4 or 5        A♦  A or K         ·     ·     ·     ·


    1     2     3     4     5     6     7     8     9    10
   2♥   10♥    5♥    6♥    K♠    J♠    K♥   10♦    6♣    5♦
   Q♥    Q♣    J♣    9♠    8♠    J♥    8♦    4♦    7♥    A♠
   A♥    6♠    K♣    9♥    3♥    K♦    7♣    2♠    7♦    3♦
   5♠    8♥    4♠    9♦   10♣    Q♦    2♦    6♦    3♣    Q♠
   2♣    4♣    J♦    8♣    3♠   10♠    7♠    5♣    9♣    A♣
          f                                   f           e

50 cards left.

 Flood    ↑         Ebb     ↓  Boat:    w     x     y     z
   2♥  2 or 3        5♦  5 or 4         ·     ·     ·     ·


    1     2     3     4     5     6     7     8     9    10

You won, in 53 moves!
You needed 1 of 4 seats.
END

# A win with one seat has no second line.
check '6 --seats 3' 'seats 1' \
  '8f 8f 7f 4f 4f 6f 3f 6f 6f 10f 1f 5f 2f 3f 1f 3e 2b 2f 2e 3e 2e 4e be 7b 7f 7f 4f 5f 6f 10f 7f 1f 8f bf 5f 10f 9b 9f 8f 3f 4f 9f 5f bf 8f 6f 1f 5f 10f 1f 9e 9e 10e' \
  <<'END'
Deal 6 can be won (5,629 positions examined).

 Flood    ↑         Ebb     ↓  Boat:    w     x     y
   4♥  4 or 5        A♦  A or K         ·     ·     ·


    1     2     3     4     5     6     7     8     9    10
   2♥   10♥    5♥    6♥    K♠    J♠    K♥   10♦    6♣    5♦
   Q♥    Q♣    J♣    9♠    8♠    J♥    8♦    4♦    7♥    A♠
   A♥    6♠    K♣    9♥    3♥    K♦    7♣    2♠    7♦    3♦
   5♠    8♥    4♠    9♦   10♣    Q♦    2♦    6♦    3♣    Q♠
   2♣    4♣    J♦    8♣    3♠   10♠    7♠    5♣    9♣    A♣
          f                                   f           e

50 cards left. Type a move such as 3f, or ? for the rules.

 Flood    ↑         Ebb     ↓        Boat
   4♥  4 or 5        A♦  A or K         ·

    1     2     3     4     5     6     7     8     9    10
   2♥   10♥    5♥    6♥    K♠    J♠    K♥   10♦    6♣    5♦
   Q♥    Q♣    J♣    9♠    8♠    J♥    8♦    4♦    7♥    A♠
   A♥    6♠    K♣    9♥    3♥    K♦    7♣    2♠    7♦    3♦
   5♠    8♥    4♠    9♦   10♣    Q♦    2♦    6♦    3♣    Q♠
   2♣    4♣    J♦    8♣    3♠   10♠    7♠    5♣    9♣    A♣
          f                                   f           e

50 cards left.

 Flood    ↑         Ebb     ↓        Boat
   2♥  2 or 3        5♦  5 or 4         ·

    1     2     3     4     5     6     7     8     9    10

You won, in 53 moves!
END
