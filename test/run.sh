#!/bin/sh
# Runs the built program on far more than a workshop does in a day: 20 tablets, 40 measurements,
# and 20,000 bundles, half of them for one chair.
set -eu

awk 'BEGIN {
  printf "{\"priorities\": [\"p0\", \"p1\", \"p2\"], \"tablets\": [\"t0\""
  for (t = 1; t < 20; t++) printf ", \"t%d\"", t
  printf "], \"parts\": {\"m0\": \"mm\""
  for (p = 1; p < 40; p++) printf ", \"m%d\": \"mm\"", p
  printf "}, \"rules\": ["
  for (p = 1; p < 40; p++) {
    printf "%s{\"type\": \"limit\", \"name\": \"r%d\", ", (p > 1 ? ", " : ""), p
    printf "\"add\": [\"m%d\"], \"subtract\": [\"m%d\"], \"min\": -5, \"max\": 5}", p, p - 1
  }
  printf "], \"chairs\": {"
  for (c = 0; c < 500; c++) {
    printf "%s\"c%d\": {\"m0\": 100", (c > 0 ? ", " : ""), c
    for (p = 1; p < 40; p++) printf ", \"m%d\": 100", p
    printf "}"
  }
  print "}}"
}' > workshop.json

awk 'BEGIN {
  print "[{\"at\": \"00:00\", \"tablet\": \"t3\", \"do\": \"go_offline\"},"
  for (b = 0; b < 20000; b++) {
    printf "{\"at\": \"%02d:%02d\", \"tablet\": \"t%d\", ", b % 23, b % 59, b % 20
    printf "\"do\": \"bundle\", \"name\": \"b%d\", \"priority\": \"p%d\", ", b, b % 3
    printf "\"chair\": \"c%d\", ", (b % 2 ? b % 499 : 0)
    printf "\"choices\": {\"m%d\": %d}},\n", b % 41 % 40, 94 + b % 13
  }
  print "{\"at\": \"23:59\", \"tablet\": \"t3\", \"do\": \"go_online\"}]"
}' > day.json

# Saves what a run prints, without the count of faults. There are clashes, so it must exit with 1.
play() {
  file=$1
  shift
  code=0
  "$PROGRAM" workshop.json day.json "$@" > out || code=$?
  [ "$code" = 1 ] || { echo "$*: expected exit code 1, but got $code"; exit 1; }
  grep -v '^Simulated ' out > "$file"
}

play calm --drop 0 --crash 0
play stormy --drop 60 --crash 5 --seed 7
cmp calm stormy
grep -q '^== t0, .*, t19: 20,000 edits, ' calm
grep -q '^All tablets have the same edits' calm

# Every bundle is shown once: either held, or beside the one part that it chose.
held=$(grep -c '^  HELD ' calm)
accepted=$(grep '^  m[0-9]' calm | grep -o '"b[0-9]*"' | wc -l)
[ $((held + accepted)) = 20000 ] || { echo "$held held and $accepted accepted"; exit 1; }

# A day with no events is settled, but 0 mustn't say so if the report couldn't be written.
echo '[]' > day.json
"$PROGRAM" workshop.json day.json > out
if [ -w /dev/full ]; then
  code=0
  "$PROGRAM" workshop.json day.json > /dev/full 2> out || code=$?
  [ "$code" = 3 ] || { echo "expected exit code 3 for lost output, but got $code"; exit 1; }
fi
