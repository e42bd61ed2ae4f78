#!/bin/sh
# Runs the built program on days where bundles need each other, and trying every set would never end.
set -eu
. "$(dirname "$0")/helpers.sh"

# Each line of input has the choices of one bundle for Irbid 17, in the agreed order. $2 of them
# must be held. Every day needs well under a second.
expect_held() {
  for_chair "Irbid 17" | write_bundles
  expect_unsettled_within 5 "$1"
  expect_lines "$2" '^  HELD '
}

cp "$sample" workshop.json

# The first hips need a seat of 510 mm or more, and that needs the very last bundle.
awk 'BEGIN {
  for (b = 0; b < 250; b++) printf "\"hip width\": %d\n", 500 - b
  for (b = 0; b < 249; b++) printf "\"seat width\": %d\n", 300 + b
  print "\"frame\": \"wide\""
}' | expect_held "500 bundles for a sample chair" 497
grep -q '^  seat width  510 mm ' out

# A wide frame needs a seat and hips, but each pair of those disagrees on the colour or the brakes.
# Only the two bundles with hips of 381 mm get in.
awk 'BEGIN {
  split("red green", colour); split("push extended", brakes)
  for (b = 0; b < 170; b++) print "\"frame\": \"wide\""
  for (b = 0; b < 160; b++) {
    printf "\"seat width\": %d, ", 461 + b % 60
    printf "\"colour\": \"%s\", \"brakes\": \"%s\"\n", colour[1 + b % 2], brakes[1 + b % 2]
  }
  for (b = 0; b < 170; b++) {
    printf "\"hip width\": %d, ", 381 + b % 120
    printf "\"colour\": \"%s\", \"brakes\": \"%s\"\n", colour[1 + b % 2], brakes[2 - b % 2]
  }
}' | expect_held "500 bundles that nearly fit a sample chair" 498

write_signed_measurements() { write_300_measurements "Irbid 17" "$(numbered 300 '"m%g"')"; }

# Rules that keep each of the first $1 measurements close to the one that's $2 further on.
close_to() {
  awk -v count="$1" -v step="$2" 'BEGIN {
    for (p = 0; p < count; p++) {
      printf "\"type\": \"limit\", \"add\": [\"m%d\"], \"subtract\": [\"m%d\"], ", p, p + step
      print "\"min\": -5, \"max\": 5"
    }
  }'
}

# Three bundles for each measurement from $1 to $2, which set it to $3 and the next two amounts.
three_ways() {
  awk -v first="$1" -v last="$2" -v amount="$3" 'BEGIN {
    for (p = first; p <= last; p++) for (i = 0; i < 3; i++) printf "\"m%d\": %d\n", p, amount + i
  }'
}

close_to 299 1 | write_signed_measurements
three_ways 0 299 50 | expect_held "300 bundles that only fit all together" 600
three_ways 0 298 50 | expect_held "the same, with the last one missing" 897

# Forty parts can each be made up to 3 lighter, to make up for a heavier one.
echo "\"type\": \"limit\", \"max\": 0, \"add\": [$(seq -s , -f '"m%g"' 0 40)]" | write_signed_measurements
(echo '"m0": 120'; three_ways 1 40 -3) | expect_held "a total that can just be met" 80
(echo '"m0": 121'; three_ways 1 40 -3) | expect_held "a total that just can't" 81

# The first bundle needs help with 30 parts, and also needs three others to take two values and all
# differ. That dead end mustn't be met again for each combination of helpers.
zero='{"min": 0, "max": 0}' one='{"min": 1, "max": 1}' two='{"min": 2, "max": 2}'
{
  close_to 30 30
  for pair in '"m60", "m61"' '"m61", "m62"' '"m62", "m60"'; do
    echo "\"type\": \"table\", \"parts\": [$pair], \"rows\": [[$zero,$zero],[$one,$two],[$two,$one]]"
  done
  echo '"type": "limit", "add": ["m60"], "subtract": ["m63"], "min": 0'
} | write_signed_measurements
{
  echo "$(seq -s , -f '"m%g": 50' 0 29), \"m63\": 1"
  three_ways 30 59 50 | grep -v ': 52'
  three_ways 60 62 1
} | expect_held "a dead end behind many choices" 70
