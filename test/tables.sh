#!/bin/sh
# Runs the built program on a supplier's long table: 4,000 rows about 3 of a chair's 300 parts, and
# 2,000 bundles that it holds back. The other 297 parts mustn't slow down explaining each clash.
set -eu

awk 'BEGIN {
  printf "{\"priorities\": [\"p\"], \"tablets\": [\"t0\", \"t1\"], \"parts\": {\"m0\": \"mm\""
  for (p = 1; p < 300; p++) printf ", \"m%d\": \"mm\"", p
  printf "}, \"rules\": [{\"type\": \"table\", \"name\": \"sizes\", "
  printf "\"parts\": [\"m0\", \"m1\", \"m2\"], \"rows\": ["
  for (r = 0; r < 4000; r++) {
    cell = sprintf("{\"min\": %d, \"max\": %d}", r, r)
    printf "%s[%s, %s, %s]", (r > 0 ? ", " : ""), cell, cell, cell
  }
  printf "]}], \"chairs\": {"
  for (c = 0; c < 100; c++) {
    printf "%s\"c%d\": {\"m0\": 0", (c > 0 ? ", " : ""), c
    for (p = 1; p < 300; p++) printf ", \"m%d\": 0", p
    printf "}"
  }
  print "}}"
}' > workshop.json

awk 'BEGIN {
  for (b = 1; b <= 2000; b++) {
    printf "%s{\"at\": \"09:00\", \"tablet\": \"t%d\", ", (b > 1 ? ", " : "["), b % 2
    printf "\"do\": \"bundle\", \"name\": \"b%d\", \"priority\": \"p\", ", b
    printf "\"chair\": \"c%d\", \"choices\": {\"m0\": %d}}\n", b % 100, b
  }
  print "]"
}' > day.json

# It needs under a second. The limit is on processor time, which a busy machine doesn't use up.
code=0
(ulimit -t 8 && exec "$PROGRAM" workshop.json day.json > out) || code=$?
[ "$code" = 1 ] || { echo "expected exit code 1 within 8 seconds, but got $code"; exit 1; }

# Each clash names the bundle's own measurement, and one of the table's other two.
[ "$(grep -c '^    breaks "sizes"$' out)" = 2000 ]
[ "$(grep -c '^      m0 .* this bundle$' out)" = 2000 ]
[ "$(grep -c '^      m[12] .* as it came in$' out)" = 2000 ]
[ "$(grep -c '^      ' out)" = 4000 ]
