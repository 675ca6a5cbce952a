#!/bin/sh
# Tests what only a real machine shows: the local date, and output that can't be written.
set -eu

echo 'site,trip_cost,hours,closed' > sites.csv
echo 'site,job,last_done,every_days,early_days,minutes,skills' > jobs.csv

# These zones are 26 hours apart, so they never have the same date. Midnight may pass during a run.
for zone in EAST-14 WEST+12; do
  before=$(TZ=$zone date +%F)
  TZ=$zone "$PROGRAM" sites.csv jobs.csv > out
  after=$(TZ=$zone date +%F)
  grep -qE "^Plan for ($before|$after) to " out || { echo "wrong start in $zone: $(cat out)"; exit 1; }
done

if [ -w /dev/full ]; then
  code=0
  "$PROGRAM" sites.csv jobs.csv --start 2027-01-07 > /dev/full 2> err || code=$?
  [ "$code" = 3 ] || { echo "a full disk gave exit code $code: $(cat err)"; exit 1; }
fi
