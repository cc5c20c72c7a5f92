#!/bin/bash
# Runs two older builds beside this one, on real sockets and disks. `old` is the last from before
# closings, and `dotted` is the last that kept İ and i apart.
# Start it from the project's top. It builds all three, and uses six ports from 17400.
set -eu
export RIDGE_KEY=sixteen-or-more-bytes
work=$(mktemp -d)
trap 'kill $(jobs -p) 2>/dev/null; wait; rm -rf "$work"' EXIT

stet build
cp tmp/main "$work/new"

build_from() {
  mkdir "$work/$1"
  git archive "$1" | tar -x -C "$work/$1"
  (cd "$work/$1" && stet build && cp tmp/main "../$2")
}

build_from 2d5c742 old
build_from f3db75c dotted
cd "$work"

declare -A port=([ann]=17400 [bo]=17402 [cy]=17404) pid

# Each of these begins with a build and a device.
hawks() { "./$1" --local $((port[$2] + 1)) "${@:3}"; }

# The observer has the device's name, unless another follows.
start() {
  if [ -n "${pid[$2]:-}" ]; then kill "${pid[$2]}" && wait "${pid[$2]}"; fi
  local neighbors=()
  for other in ann bo cy; do
    if [ "$other" != "$2" ]; then neighbors+=(--neighbor "127.0.0.1:${port[$other]}"); fi
  done

  "./$1" --local $((port[$2] + 1)) serve --observer "${3:-$2}" --data "$2" \
    --listen "127.0.0.1:${port[$2]}" "${neighbors[@]}" &
  pid[$2]=$!
}

# Takes the lines that are wanted, each ending with a comma, and then a build, a device and a command.
expect_soon() {
  for _ in $(seq 60); do
    printed=$(hawks "${@:2}" | tr -s ' ' | tr '\n' ,)
    if [ "$printed" = "$1" ]; then return; fi
    sleep 1
  done

  echo "${*:2} printed $printed, not $1"
  exit 1
}

day=2026-09-15
start new ann
start old bo
start new cy
hawks new ann add $day osprey 5
hawks new ann close $day
hawks old bo add $day osprey 2
for asked in "new ann" "old bo" "new cy" "old ann" "new bo"; do
  expect_soon "$day osprey 7,total 7," $asked totals
done

for device in ann cy; do
  expect_soon "$day ann 5 closed,$day bo 2 open,1 of 2 closed," new $device status
done

hawks new ann status --from "127.0.0.1:${port[bo]}" || code=$?
[ "${code:-0}" = 3 ]

start new bo
[ "$(hawks new bo close $day)" = "you closed $day with a count of 2" ]
for device in ann bo cy; do
  expect_soon "$day ann 5 closed,$day bo 2 closed,2 of 2 closed," new $device status
done

# An older command is confirmed when it opens a day, and counts once.
[ "$(hawks old ann add $day osprey 1)" = "your count of osprey on $day is 6" ]

# The older build opens a folder that has closings, and takes a newer command's entry.
start old bo
[ "$(hawks new bo add $day osprey 1)" = "your count of osprey on $day is 3" ]
expect_soon "$day ann 6 open,$day bo 3 open,0 of 2 closed," new cy status

# İpek takes over Ann's device for a day. It's upgraded after she has closed that, and then Bo's is.
day=2026-09-16
start dotted ann İpek
start dotted bo
hawks dotted ann add $day şahin 5
hawks dotted ann add $day ŞAHİN 2
hawks dotted ann add $day "kızıl şahin" 1
hawks dotted ann add $day "KIZIL ŞAHİN" 1
hawks dotted ann close $day
expect_soon "$day ipek 9 closed,1 of 1 closed," new bo status --day $day --expect İpek

start new ann İpek
expect_soon "$day kizil şahin 2,$day şahin 7,total 9," new ann totals --day $day
expect_soon "$day ipek 9 closed,1 of 1 closed," new ann status --day $day
hawks new ann correct $day şahin 1 2>&1 | grep -x "$day is open again"
expect_soon "$day kizil şahin 2,$day şahin 1,total 3," new bo totals --day $day
hawks dotted bo totals --day $day | grep -x "total  *3"

start new bo
expect_soon "$day kizil şahin 2,$day şahin 1,total 3," new bo totals --day $day
expect_soon "$day ipek 3 open,0 of 1 closed," new bo status --day $day

# An older build opens the folder of a peer that has refused a correction's repeat.
hawks new bo correct $day osprey 0 --id 7 2>&1 | grep "wasn't saved"
start dotted bo
expect_soon "$day ipek 3 open,0 of 1 closed," new bo status --day $day
echo passed
