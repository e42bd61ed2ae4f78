#!/bin/sh
# Runs the built program on long tables: 60 of 4,000 rows, each about 3 of a chair's 300 parts. The
# last one holds back 2,000 bundles. The parts and tables that have nothing to do with those bundles
# mustn't slow down checking them, or explaining each clash.
set -eu
. "$(dirname "$0")/helpers.sh"

awk 'BEGIN {
  for (t = 59; t >= 0; t--) {
    printf "{\"type\": \"table\", \"name\": \"sizes %d\", ", t
    printf "\"parts\": [\"m%d\", \"m%d\", \"m%d\"], \"rows\": [", 3 * t, 3 * t + 1, 3 * t + 2
    for (r = 3999; r >= 0; r--) {
      cell = sprintf("{\"min\": %d, \"max\": %d}", r, r)
      printf "[%s, %s, %s]%s", cell, cell, cell, (r > 0 ? ", " : "")
    }
    print "]}"
  }
}' | write_measurements 300 0 "$(seq -f c%g 0 9)" '"tablets": ["t0", "t1"], "priorities": ["p"]'

# It needs about a second.
awk 'BEGIN {
  for (b = 1; b <= 2000; b++) printf "c%d|\"m0\": %d|b%d|t%d|p\n", b % 10, b, b, b % 2
}' | write_bundles
expect_unsettled_within 8 "2,000 bundles against long tables"

# Each clash names the bundle's own measurement, and one of the table's other two.
expect_lines 2000 '^    breaks "sizes 0"$'
expect_lines 2000 '^      m0 .* this bundle$'
expect_lines 2000 '^      m[12] .* as it came in$'
expect_lines 4000 '^      '
