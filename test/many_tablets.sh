#!/bin/sh
# Runs the built program on far more than a workshop does in a day: 20 tablets, 40 measurements,
# and 20,000 bundles, half of them for one chair.
set -eu
. "$(dirname "$0")/helpers.sh"

order="\"tablets\": [$(numbered 20 '"t%g"')], \"priorities\": [$(numbered 3 '"p%g"')]"
awk 'BEGIN {
  for (p = 1; p < 40; p++) {
    printf "\"type\": \"limit\", \"add\": [\"m%d\"], \"subtract\": [\"m%d\"], ", p, p - 1
    print "\"min\": -5, \"max\": 5"
  }
}' | name_rules | write_measurements 40 100 "$(seq -f c%g 0 499)" "$order"

{
  echo '{"at": "00:00", "tablet": "t3", "do": "go_offline"}'
  awk 'BEGIN {
    for (b = 0; b < 20000; b++) {
      printf "c%d|\"m%d\": %d|", (b % 2 ? b % 499 : 0), b % 41 % 40, 94 + b % 13
      printf "b%d|t%d|p%d|%02d:%02d\n", b, b % 20, b % 3, b % 23, b % 59
    }
  }' | bundle_events
  echo '{"at": "23:59", "tablet": "t3", "do": "go_online"}'
} | write_day

# Faults change nothing but their own count. There are clashes, so both runs must exit with 1.
expect_exit 1 "a calm day" --drop 0 --crash 0 > out
grep -v '^Simulated ' out > calm
expect_exit 1 "a stormy day" --drop 60 --crash 5 --seed 7 > out
grep -v '^Simulated ' out > stormy
cmp calm stormy
grep -q '^== t0, .*, t19: 20,000 edits, ' calm
grep -q '^All tablets have the same edits' calm

# Every bundle is shown once: either held, or beside the one part that it chose.
held=$(grep -c '^  HELD ' calm)
accepted=$(grep '^  m[0-9]' calm | grep -o '"b[0-9]*"' | wc -l)
[ $((held + accepted)) = 20000 ] || fail "$held held and $accepted accepted"

# A day with no events is settled, but 0 mustn't say so if the report couldn't be written.
echo '[]' > day.json
expect_exit 0 "a day with no events" > out
if [ -w /dev/full ]; then expect_exit 3 "lost output" > /dev/full; fi
