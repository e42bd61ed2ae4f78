#!/bin/sh
# Runs the built program on a chair that has to get lighter on a budget. Each of its 20 components
# weighs 800 g, and there are lighter swaps for them that cost money. A second chair is sound.
set -eu

# The budget is $1 JOD, and the donated chair comes in $2 g over the weight limit.
workshop() {
  awk -v budget="$1" -v over="$2" '
    function each(format,  i, text) {
      for (i = 0; i < 20; i++) text = text (i > 0 ? ", " : "") sprintf(format, i)
      return text
    }
    BEGIN {
      print "{\"tablets\": [\"mechanic\"], \"priorities\": [\"repair\"], \"parts\": {\"frame\": \"g\","
      print each("\"weight %d\": \"g\"") ", " each("\"cost %d\": \"JOD\"") "}, \"rules\": ["
      print "{\"type\": \"limit\", \"name\": \"weight\", \"max\": 19000,"
      print "\"add\": [\"frame\", " each("\"weight %d\"") "]},"
      print "{\"type\": \"limit\", \"name\": \"budget\", \"max\": " budget ","
      print "\"add\": [" each("\"cost %d\"") "]}],"
      rest = each("\"weight %d\": 800") ", " each("\"cost %d\": 0")
      print "\"chairs\": {\"sound\": {\"frame\": 3000, " rest "},"
      print "\"donated\": {\"frame\": " 3000 + over ", " rest "}}}"
    }' > workshop.json
}

# The file `swaps` has a name, a component, the grams saved and the cost on each line, in the agreed
# order. If $1 isn't 0, a bundle above them all makes the frame that much heavier.
day() {
  awk -v heavier="$1" '
    function bundle(name, choices) {
      printf "%s{\"at\": \"09:00\", \"tablet\": \"mechanic\", \"do\": \"bundle\", ", (count++ ? "," : "[")
      printf "\"name\": \"%s\", \"chair\": \"donated\", \"priority\": \"repair\", ", name
      printf "\"choices\": {%s}}\n", choices
    }
    BEGIN { if (heavier) bundle("heavy", "\"frame\": " 3000 + heavier) }
    { bundle($1, sprintf("\"weight %d\": %d, \"cost %d\": %d", $2, 800 - $3, $2, $4)) }
    END { print "]" }' swaps > day.json
}

# $2 lists the bundles that must be accepted, or is "none" if the chair must have no build. Every day
# needs about a second or less. The limit is on processor time, which a busy machine doesn't use up.
expect_accepted() {
  for option in "" --ways; do
    code=0
    (ulimit -t 8 && exec "$PROGRAM" workshop.json day.json $option > out) || code=$?
    [ "$code" = 1 ] || { echo "$1: expected exit code 1 within 8 seconds, but got $code"; exit 1; }

    [ "$(sed '/^Chair donated/q' out | grep -c 'as it came in$')" = 41 ]
    found=$(awk -F '"' '/^  no build yet/ { print "none" } /^  (frame|weight) .*"/ { print $2 }' out)
    [ "$(echo "$found" | sort)" = "$(printf '%s\n' $2 | sort)" ] ||
      { echo "$1: expected" $2 "but got" $found; exit 1; }
  done
}

# On a budget of 300 JOD, these save at most 3,611 g.
awk 'BEGIN {
  for (i = 0; i < 20; i++) {
    for (k = 1; k <= 2; k++) print i "." k, i, k * (100 + i * 37 % 100), k * (10 + i * 3 % 11)
  }
}' > swaps

workshop 300 3700 && day 0
expect_accepted "3,700 g over" none

workshop 300 3500
expect_accepted "3,500 g over" "0.1 1.1 2.1 4.2 5.2 6.1 8.2 9.1 10.2 11.1 12.2 13.2 15.2 16.2"

workshop 300 0 && day 3700
expect_accepted "a frame that's 3,700 g heavier" \
  "0.1 1.1 2.1 3.1 4.1 5.1 6.1 7.1 8.1 9.1 10.1 11.1 12.1 13.1 14.1 15.1 16.1 17.1 18.1 19.1"
