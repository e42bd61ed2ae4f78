#!/bin/sh
# Runs the built program with --ways on the largest days that it has to be quick for.
set -eu
. "$(dirname "$0")/helpers.sh"

# Runs a day without --ways and then with it, which must change no other line. The input is as for
# write_bundles. Every day needs about a second or less.
expect_only_ways_added() {
  write_bundles
  expect_unsettled_within 8 "$1"
  mv out plain
  expect_unsettled_within 8 "$1" --ways
  grep -v -e '^    gets in' -e '^      but the rider' -e '^    no simple way in$' out | cmp - plain
}

cp "$sample" workshop.json

# Half the bundles are accepted, and those only fit with both the first and the last.
awk 'BEGIN {
  print "Irbid 17|\"seat width\": 480, \"hip width\": 450"
  for (b = 0; b < 250; b++) printf "Irbid 17|\"seat width\": %d\n", 390 + b % 50
  for (b = 0; b < 248; b++) print "Irbid 17|\"seat width\": 480"
  print "Irbid 17|\"frame\": \"wide\""
}' | expect_only_ways_added "500 bundles, with long lists of those that would be held"
expect_lines 250 '^    gets in if revised to seat width = 480 mm$'
expect_lines 5 '^    gets in if "b1" (fitter) is withdrawn, which would hold "b252" .*"b500" (fitter)$'
expect_lines 5 "^      but the rider's hip width would go from 450 mm to 380 mm$"
expect_lines 5 '^    gets in if "b500" (fitter) is withdrawn, which would hold "b1" .*"b499" (fitter)$'

# Each search has to rule out many pairs of a seat and hips, which disagree on the colour or brakes.
awk 'BEGIN {
  split("red green", colour); split("push extended", brakes)
  for (b = 0; b < 100; b++) print "Irbid 17|\"frame\": \"wide\""
  for (b = 0; b < 100; b++) {
    printf "Irbid 17|\"seat width\": %d, ", 461 + b % 60
    printf "\"colour\": \"%s\", \"brakes\": \"%s\"\n", colour[1 + b % 2], brakes[1 + b % 2]
  }
  for (b = 0; b < 100; b++) {
    printf "Irbid 17|\"hip width\": %d, ", 381 + b
    printf "\"colour\": \"%s\", \"brakes\": \"%s\"\n", colour[1 + b % 2], brakes[2 - b % 2]
  }
  for (b = 0; b < 200; b++) print "Irbid 17|\"tyres\": \"road\""
}' | expect_only_ways_added "500 bundles that nearly fit, and 200 of them accepted"
expect_lines 299 '^  HELD '

# The chairs are all copies of Irbid 17.
write_2000_chairs 380 road

# Each chair has an accepted bundle for each of its six parts, and four that are held.
awk 'BEGIN {
  count = split("seat width:480|hip width:450|tyres:\"sand\"|colour:\"red\"|seat width:420|" \
    "colour:\"green\"|brakes:\"push\"|frame:\"narrow\"|frame:\"wide\"|brakes:\"extended\"", all, "|")
  for (b = 1; b <= count; b++) {
    split(all[b], choice, ":")
    for (c = 0; c < 2000; c++) printf "c%d|\"%s\": %s\n", c, choice[1], choice[2]
  }
}' | expect_only_ways_added "20,000 bundles for 2,000 chairs"
expect_lines 8000 '^  HELD '
expect_lines 2000 '^    gets in if revised to colour = red$'
expect_lines 0 '^    no simple way in$'
