#!/bin/sh
# Runs the built program on chairs that come in breaking rules. Finding a repair, or that there's
# none, mustn't keep the other chairs from being printed. Every day needs about a second or less.
set -eu
. "$(dirname "$0")/helpers.sh"

# The chairs are on sand tyres and push brakes, with too narrow a seat.
write_2000_chairs 470 sand

# The last bundle completes the repair, but every other chair gets a colour in its place.
awk 'BEGIN {
  count = split("brakes:\"push\"|seat width:420|colour:\"red\"|colour:\"green\"|frame:\"narrow\"|" \
    "seat width:490|tyres:\"sand\"|tyres:\"road\"|brakes:\"extended\"|frame:\"wide\"", all, "|")
  for (b = 1; b <= count; b++) {
    split(all[b], choice, ":")
    for (c = 0; c < 2000; c++) {
      if (b == count && c % 2) printf "c%d|\"colour\": \"black\"\n", c
      else printf "c%d|\"%s\": %s\n", c, choice[1], choice[2]
    }
  }
}' | write_bundles
expect_unsettled_within 8 "20,000 bundles for 2,000 donated chairs" --ways
expect_lines 4000 '^  came in breaking '
expect_lines 1000 '^  no build yet'
expect_lines 15000 '^  HELD '

# A repair needs a seat and a frame, but each pair of those disagrees on the colour or the brakes.
awk 'BEGIN {
  split("red green", colour); split("push extended", brakes)
  for (b = 0; b < 100; b++) printf "c0|\"tyres\": \"road\", \"hip width\": %d\n", 460 + b % 40
  for (b = 0; b < 200; b++) {
    printf "c0|\"seat width\": %d, ", 480 + b % 41
    printf "\"colour\": \"%s\", \"brakes\": \"%s\"\n", colour[1 + b % 2], brakes[1 + b % 2]
    printf "c0|\"frame\": \"wide\", "
    printf "\"colour\": \"%s\", \"brakes\": \"%s\"\n", colour[1 + b % 2], brakes[2 - b % 2]
  }
}' | write_bundles
expect_unsettled_within 8 "500 bundles that nearly repair a chair" --ways
expect_lines 2000 '^  no build yet'
expect_lines 500 '^  HELD '

# A rule for each measurement from $1 to $2, that it's at least 1.
at_least_one() { seq -f '"type": "limit", "add": ["m%g"], "min": 1' "$1" "$2"; }

# Two bundles for each measurement from $1 to $2, which set it to 1 and to 2.
two_ways() { seq "$1" "$2" | awk '{ printf "c0|\"m%d\": 1\nc0|\"m%d\": 2\n", $1, $1 }'; }

at_least_one 0 299 | write_300_measurements c0
two_ways 0 299 | write_bundles
expect_unsettled_within 8 "300 repairs"
expect_lines 300 '^  came in breaking '
expect_lines 300 '^  HELD '

at_least_one 0 99 | write_300_measurements c0
two_ways 0 98 | write_bundles
expect_unsettled_within 8 "100 repairs, with the last one missing"
expect_lines 1 '^  no build yet'
expect_lines 198 '^  HELD '

# Thirty repairs are easy, but three more parts have to take two values and all differ. That dead end
# mustn't be met again for each combination of the others.
one='{"min": 1, "max": 1}' two='{"min": 2, "max": 2}'
{
  at_least_one 0 29
  for pair in '"m30", "m31"' '"m31", "m32"' '"m32", "m30"'; do
    echo "\"type\": \"table\", \"parts\": [$pair], \"rows\": [[$one,$two],[$two,$one]]"
  done
} | write_300_measurements c0
two_ways 0 32 | write_bundles
expect_unsettled_within 8 "a dead end behind many repairs" --ways
expect_lines 1 '^  no build yet'
expect_lines 66 '^    no simple way in$'
