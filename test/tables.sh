#!/bin/sh
# Runs the built program on long tables: 60 of 4,000 rows, each about 3 of a chair's 300 parts. The
# last one holds back 2,000 bundles. The parts and tables that have nothing to do with those bundles
# mustn't slow down checking them, or explaining each clash.
set -eu

awk 'BEGIN {
  printf "{\"priorities\": [\"p\"], \"tablets\": [\"t0\", \"t1\"], \"parts\": {\"m0\": \"mm\""
  for (p = 1; p < 300; p++) printf ", \"m%d\": \"mm\"", p
  printf "}, \"rules\": ["
  for (t = 59; t >= 0; t--) {
    printf "{\"type\": \"table\", \"name\": \"sizes %d\", ", t
    printf "\"parts\": [\"m%d\", \"m%d\", \"m%d\"], \"rows\": [", 3 * t, 3 * t + 1, 3 * t + 2
    for (r = 3999; r >= 0; r--) {
      cell = sprintf("{\"min\": %d, \"max\": %d}", r, r)
      printf "[%s, %s, %s]%s", cell, cell, cell, (r > 0 ? ", " : "")
    }
    printf "]}%s", (t > 0 ? ", " : "")
  }
  printf "], \"chairs\": {"
  for (c = 0; c < 10; c++) {
    printf "%s\"c%d\": {\"m0\": 0", (c > 0 ? ", " : ""), c
    for (p = 1; p < 300; p++) printf ", \"m%d\": 0", p
    printf "}"
  }
  print "}}"
}' > workshop.json

awk 'BEGIN {
  for (b = 1; b <= 2000; b++) {
    printf "%s{\"at\": \"09:00\", \"tablet\": \"t%d\", ", (b > 1 ? ", " : "["), b % 2
    printf "\"do\": \"bundle\", \"name\": \"b%d\", \"priority\": \"p\", ", b
    printf "\"chair\": \"c%d\", \"choices\": {\"m0\": %d}}\n", b % 10, b
  }
  print "]"
}' > day.json

# It needs about a second. The limit is on processor time, which a busy machine doesn't use up.
code=0
(ulimit -t 8 && exec "$PROGRAM" workshop.json day.json > out) || code=$?
[ "$code" = 1 ] || { echo "expected exit code 1 within 8 seconds, but got $code"; exit 1; }

# Each clash names the bundle's own measurement, and one of the table's other two.
[ "$(grep -c '^    breaks "sizes 0"$' out)" = 2000 ]
[ "$(grep -c '^      m0 .* this bundle$' out)" = 2000 ]
[ "$(grep -c '^      m[12] .* as it came in$' out)" = 2000 ]
[ "$(grep -c '^      ' out)" = 4000 ]
