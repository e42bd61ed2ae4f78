#!/bin/sh
# Runs the built program on days of 500 bundles for one sample chair, which were made to waste the
# search's time. Most of the bundles look as if they could help each other in, and none can.
set -eu
. "$(dirname "$0")/helpers.sh"

# Irbid 17 comes in as this sed script changes it.
comes_in() { sed "$1" "$sample" > workshop.json; }

# Each line of input has the choices of one bundle, in the agreed order. Two tablets then go offline
# with an edit each, so the chair is worked out and printed three times. Every day needs under a second.
write_day_apart() {
  {
    for tablet in mechanic "front desk"; do
      echo "{\"at\": \"12:00\", \"tablet\": \"$tablet\", \"do\": \"go_offline\"}"
      echo "Zarqa 4|\"colour\": \"green\"|paint|$tablet|preference|12:05" | bundle_events
    done
    for_chair "Irbid 17" | bundle_events
  } | write_day
}

# 313 requests for one choice, 181 pairs of a seat and hips that don't fit, and then six that can.
requests_then_misfits() {
  awk -v request="$1" 'BEGIN {
    for (b = 0; b < 313; b++) print request
    extra[1] = ", \"brakes\": \"extended\""; extra[2] = ", \"tyres\": \"sand\""
    for (s = 340; s <= 520; s++) {
      printf "\"seat width\": %d, \"hip width\": %d%s\n", s, s - (s % 2 ? 5 : 90), extra[(s - 1) % 3]
    }
  }'
  printf '%s\n' '"tyres": "road"' '"brakes": "push"' '"frame": "standard"' '"frame": "narrow"' \
    '"frame": "wide"' '"seat width": 420, "hip width": 400, "colour": "black"'
}

comes_in 's/"hip width": 380/"hip width": 400/'
requests_then_misfits '"colour": "red"' | write_day_apart
expect_unsettled_within 4 "only the last bundle repairs it" --ways
expect_lines 3 '^== .* 496 bundles held$'
expect_lines 3 '^  seat width  420 mm  *"b500"'
expect_lines 3 '^  colour      black  *"b500"'

comes_in ''
requests_then_misfits '"frame": "wide"' | write_day_apart
expect_unsettled_within 4 "a sound chair" --ways
expect_lines 3 '^== .* 496 bundles held$'
expect_lines 3 '^  frame       standard  *"b497"'

# Draws a day for a chair on sand tyres and push brakes, whose seat and hips are both wrong. Only the
# last bundle repairs it, in black. Above that are requests for other colours, which may name a seat or
# hips as well, and decoys. Those can't make a repair, in one of these ways:
#   misfit  Each has a seat and hips that don't fit.
#   hips    A repair needs a wide frame and extended brakes, and those come with different hips.
#   seat    They come with different seats.
#   both    They come with different pairs of a seat and hips.
draw() {
  awk -v decoy="$1" -v names="$2" -v seed="$3" '
    function below(n) { seed = seed * 16807 % 2147483647; return seed % n }
    function seat(s) { return "\"seat width\": " s }
    function hips(h) { return "\"hip width\": " h }
    BEGIN {
      split("\"colour\": \"red\"|\"colour\": \"green\"", colour, "|")
      split("\"frame\": \"wide\"|\"brakes\": \"extended\"", need, "|")
      requests = 200 + below(150)
      for (b = 1; b < 500; b++) {
        s = 461 + below(60); h = 400 + below(100); gap = 20 + below(6)
        if (b <= requests) {
          printf "%s%s", colour[1 + below(2)], (below(2) ? ", \"tyres\": \"sand\"" : "")
          print (names == "seat" ? ", " seat(s) : names == "hips" ? ", " hips(h) : "")
        }
        else if (decoy == "misfit") print seat(s) ", " hips(s - (s % 2 ? 5 : 90)) ", " need[1 + b % 2]
        else if (decoy == "both") print seat(s) ", " hips(s - gap) ", " need[1 + gap % 2]
        else if (decoy == "hips") print (b % 4 ? hips(h) ", " need[1 + h % 2] : seat(s))
        else print (b % 4 ? seat(s) ", " need[1 + s % 2] : hips(h))
      }
      print seat(400) ", " hips(380) ", \"tyres\": \"road\", \"colour\": \"black\""
    }'
}

comes_in '/"hip width": 380/ { s/400/600/; s/380/600/; n; s/road/sand/; }'
for seed in 1 2 3; do
  for kind in misfit:none hips:none hips:seat seat:none seat:hips both:none both:seat both:hips; do
    draw "${kind%:*}" "${kind#*:}" "$seed" | write_day_apart
    expect_unsettled_within 4 "$kind, seed $seed" --ways
    expect_lines 3 '^== .* 499 bundles held$'
    expect_lines 3 '^  colour      black  *"b500"'
  done
done
