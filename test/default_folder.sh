#!/bin/bash
# Checks that without --data, the tallies are under whichever folder the peer was started in.
set -eu
export RIDGE_KEY=sixteen-or-more-bytes
mkdir first second
mkfifo ready
trap 'kill $(jobs -p) 2>/dev/null || true; wait' EXIT

# Takes a folder to start the peer in, and the count that adding 5 should then give.
add_five_in() {
  (cd "$1" && exec "$PROGRAM" --local "$PORT" serve --observer ann --listen "127.0.0.1:$((PORT + 1))") >ready &
  read -r _ <ready
  answer=$("$PROGRAM" --local "$PORT" add 2026-09-15 osprey 5)
  kill $! && wait $!
  [ "$answer" = "your count of osprey on 2026-09-15 is $2" ] || { echo "in $1: $answer"; exit 1; }
  [ -d "$1/data" ]
}

add_five_in first 5
add_five_in second 5
add_five_in first 10
