#!/bin/bash
# Checks that the built program may read the machine's time zones, and agrees with `date` on today.
set -eu
export RIDGE_KEY=sixteen-or-more-bytes
hawks() { "$PROGRAM" --local "$PORT" "$@"; }

if [ ! -e /usr/share/zoneinfo/Pacific/Kiritimati ]; then
  echo "this machine has no time zone files" >"$SKIP_FILE"
  exit 0
fi

mkfifo ready
TZ=Nowhere/Land "$PROGRAM" --local "$PORT" serve --observer ann --listen "127.0.0.1:$((PORT + 1))" >ready &
trap 'kill $!; wait' EXIT
read -r _ <ready

# Midnight may pass between the two calls of `date`.
check_today() {
  before=$(date +%F)
  answer=$(hawks add today osprey 0)
  echo "$answer" | grep -x -e ".* on $before is 0" -e ".* on $(date +%F) is 0" \
    || { echo "with TZ=${TZ-} on $before: $answer"; exit 1; }
}

unset TZ
check_today

# The first two are 25 hours apart, so they never have the same date.
for zone in Pacific/Kiritimati Pacific/Pago_Pago JST-9; do TZ=$zone check_today; done

TZ=Nowhere/Land hawks add today osprey 1 || code=$?
[ "${code:-0}" = 2 ]
[ "$(TZ=Nowhere/Land hawks add 2026-09-15 osprey 1)" = "your count of osprey on 2026-09-15 is 1" ]
