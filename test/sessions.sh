# What the scripts that play whole sessions share. It's sourced by them, and isn't a test itself.
#
# A session has each line to type after a ">", and then the reply. A board is shown only by its
# boat, as in "[5♣ ·]". The boards, the solution's moves, the greeting and the shuffles that were
# passed over are compared by a checksum of all that's printed.

# Takes the command line for $PROGRAM and the checksum, and reads the session.
check() {
  cat > session
  sed -n 's/^> *//p' session | "$PROGRAM" $1 > printed
  grep -v '^>' session > expected
  replies < printed | diff expected - || fail "'$1' gave other replies"

  checksum=$(cksum < printed | cut -d ' ' -f 1)
  [ "$checksum" = "$2" ] || fail "'$1' gave the right replies, but the checksum $checksum, not $2"
}

fail() {
  cat printed
  echo "$1. All that it printed is above."
  exit 1
}

# The seats follow the two piles, which take four words each. A one-seat boat's mark comes last.
replies() {
  awk '
    /^ Flood/ {
      getline
      boat = "[" $9
      for (word = 10; word <= NF; word++) if ($word !~ /^[fe]+$/) boat = boat " " $word
      boat = boat "] "
    }
    /^ / || /^$/ || /^Shuffle/ { next }
    !/Type a move such as/ { print boat $0 }
    { boat = "" }
  '
}

deal_6_solution="8f 8f 7f 4f 4f 6f 3f 6f 6f 10f 1f 5f 2f 3f 1f 3e 2b 2f 2e 3e 2e 4e be 7b 7f 7f 4f \
5f 6f 10f 7f 1f 8f bf 5f 10f 9b 9f 8f 3f 4f 9f 5f bf 8f 6f 1f 5f 10f 1f 9e 9e 10e"

# Prints that many moves from the start of deal 6's solution.
deal_6_first() { echo "$deal_6_solution" | cut -d ' ' -f "1-$1"; }

# These lead to a game in which a second seat makes up for a bad move.
deal_7_opening="2f 2f 1f 9e 2f 5b 5f 6f 7f 10f bf 8b 8f 2f 2f 8f 4f bf 5f 3f 9f 1f 1b 1e 8e 9e be \
3b 3e 3e 4e 7e 7e 1e 9e"
