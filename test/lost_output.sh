#!/bin/bash
# Runs the built commands with their output going to a full disk, or to a pipe that's closed.
set -eu
export RIDGE_KEY=sixteen-or-more-bytes
hawks() { "$PROGRAM" --local "$PORT" "$@"; }

mkfifo ready pipe
"$PROGRAM" --local "$PORT" serve --observer ann --listen "127.0.0.1:$((PORT + 1))" >ready &
trap 'kill $!; wait' EXIT
read -r _ <ready

# Descriptor 3 is the full disk, and 4 is a pipe whose only reader has gone.
exec 3>/dev/full 5<>pipe 4>pipe 5<&-

# Takes the exit code that's wanted, and then a command. Its streams go to $out and $err.
expect_exit() {
  local wanted=$1 code=0
  shift
  hawks "$@" >&"$out" 2>&"$err" || code=$?
  [ "$code" = "$wanted" ] || { echo "$* >&$out 2>&$err exited with $code, not $wanted"; exit 1; }
}

birds=0
for out in 3 4; do
  for err in 3 4 6; do
    exec 6>errors
    species="osprey-$out-$err"
    expect_exit 0 add 2026-09-15 "$species" 5
    expect_exit 0 correct 2026-09-15 "$species" 3
    expect_exit 1 correct 2026-09-15 "$species" 9
    expect_exit 2 add 2026-09-15 "" 1
    if [ "$err" = 6 ]; then
      grep -x "your count of $species on 2026-09-15 is 5" errors
      grep -x "your count of $species on 2026-09-15 is 3" errors
    fi

    if hawks totals >&"$out" 2>&"$err"; then echo "totals hid its lost output"; exit 1; fi
    hawks totals | grep "^2026-09-15  $species  *3$"

    # The status fails just as the totals do, whether the day is open or closed.
    hawks totals >&"$out" 2>&"$err" || lost=$?
    expect_exit "$lost" status
    expect_exit 0 close 2026-09-15
    expect_exit "$lost" status
    birds=$((birds + 3))
    hawks status | grep -x "2026-09-15  ann  $birds  closed"
    if [ "$err" = 6 ]; then
      grep -x "you closed 2026-09-15 with a count of $birds" errors
      grep -x "2026-09-15 is open again" errors
    fi
  done
done

# Nothing listens on this port.
out=3 err=4 PORT=$((PORT + 2)) expect_exit 3 add 2026-09-15 osprey 5
