#!/bin/sh
# Runs the built program on a chair that has to get lighter on a budget. Each of its 20 components
# weighs 800 g, and there are lighter swaps for them that cost money. A second chair is sound.
set -eu
. "$(dirname "$0")/helpers.sh"

# The budget is $1 JOD, and the donated chair comes in $2 g over the weight limit.
write_workshop() {
  components="$(numbered 20 '"weight %g": 800'), $(numbered 20 '"cost %g": 0')"
  cat > workshop.json <<END
{"tablets": ["mechanic"], "priorities": ["repair"],
 "parts": {"frame": "g", $(numbered 20 '"weight %g": "g"'), $(numbered 20 '"cost %g": "JOD"')},
 "rules": [
   {"type": "limit", "name": "weight", "max": 19000, "add": ["frame", $(numbered 20 '"weight %g"')]},
   {"type": "limit", "name": "budget", "max": $1, "add": [$(numbered 20 '"cost %g"')]}],
 "chairs": {"sound": {"frame": 3000, $components}, "donated": {"frame": $((3000 + $2)), $components}}}
END
}

# The file `swaps` has a name, a component, the grams saved and the cost on each line, in the agreed
# order. If $1 isn't 0, a bundle above them all makes the frame that much heavier.
write_swaps() {
  awk -v heavier="$1" '
    function bundle(name, choices) { print "donated|" choices "|" name "|mechanic|repair" }
    BEGIN { if (heavier) bundle("heavy", "\"frame\": " 3000 + heavier) }
    { bundle($1, sprintf("\"weight %d\": %d, \"cost %d\": %d", $2, 800 - $3, $2, $4)) }
  ' swaps | write_bundles
}

# $2 lists the bundles that must be accepted, or is "none" if the chair must have no build. Every day
# needs about a second or less.
expect_accepted() {
  for option in "" --ways; do
    expect_unsettled_within 8 "$1" $option
    [ "$(sed '/^Chair donated/q' out | grep -c 'as it came in$')" = 41 ]
    found=$(awk -F '"' '/^  no build yet/ { print "none" } /^  (frame|weight) .*"/ { print $2 }' out)
    [ "$(echo "$found" | sort)" = "$(printf '%s\n' $2 | sort)" ] ||
      fail "$1: expected" $2 "but got" $found
  done
}

# On a budget of 300 JOD, these save at most 3,611 g.
awk 'BEGIN {
  for (i = 0; i < 20; i++) {
    for (k = 1; k <= 2; k++) print i "." k, i, k * (100 + i * 37 % 100), k * (10 + i * 3 % 11)
  }
}' > swaps

write_workshop 300 3700 && write_swaps 0
expect_accepted "3,700 g over" none

write_workshop 300 3500
expect_accepted "3,500 g over" "0.1 1.1 2.1 4.2 5.2 6.1 8.2 9.1 10.2 11.1 12.2 13.2 15.2 16.2"

write_workshop 300 0 && write_swaps 3700
expect_accepted "a frame that's 3,700 g heavier" \
  "0.1 1.1 2.1 3.1 4.1 5.1 6.1 7.1 8.1 9.1 10.1 11.1 12.1 13.1 14.1 15.1 16.1 17.1 18.1 19.1"

# Draws two swaps for each component. Their prices are unrelated to the grams saved, or in proportion
# to them, where no swap is a better buy than another. They're listed in a random order, or with the
# worst buys first.
draw() {
  awk -v prices="$1" -v order="$2" -v seed="$3" '
    function below(n) { seed = seed * 16807 % 2147483647; return seed % n }
    BEGIN {
      for (i = 0; i < 20; i++) for (k = 1; k <= 2; k++) {
        saved = 2 * (50 * k + below(50 * k))
        cost = prices == "unrelated" ? 5 + below(36) : saved
        print (order == "worst" ? int(1000 * saved / cost) : 0), below(1000), i "." k, i, saved, cost
      }
    }' | sort -k 1,1n -k 2,2n -k 3,3 | cut -d ' ' -f 3- > swaps
}

# A plain model, which tabulates the most that can be saved for each sum of money. With a budget of $1
# it prints the best set that saves $2 grams, or "none". Without $2 it prints the most that can be saved.
model() {
  awk -v budget="$1" -v needed="${2:-}" '
    # If the swaps in `taken` are made, and any from line `from` on.
    function most_saved(from,  i, s, money, best, total, left) {
      left = budget
      for (i in taken) { total += saved[taken[i]]; left -= cost[taken[i]] }
      if (left < 0) return -1
      for (i = 0; i < 20; i++) if (!(i in taken)) {
        for (money = left; money >= 0; money--) for (k = 1; k <= 2; k++) {
          s = line[i, k]
          if (s >= from && cost[s] <= money && best[money - cost[s]] + saved[s] > best[money]) {
            best[money] = best[money - cost[s]] + saved[s]
          }
        }
      }
      return total + best[left]
    }
    { name[NR] = $1; part[NR] = $2; saved[NR] = $3; cost[NR] = $4; line[$2, ++count[$2]] = NR }
    END {
      if (needed == "") { print most_saved(1); exit }
      if (most_saved(1) < needed + 0) { print "none"; exit }
      for (at = 1; at <= NR; at++) if (!(part[at] in taken)) {
        taken[part[at]] = at
        if (most_saved(at + 1) >= needed + 0) print name[at]; else delete taken[part[at]]
      }
    }' swaps
}

# The chair is just too heavy to repair, or can just be repaired, or has grams to spare. Or it's sound,
# and its first bundle makes it as heavy.
seed=0
for kind in unrelated:random:301 unrelated:worst:301 proportional:random:2801; do
  prices=${kind%%:*} order=${kind#*:} budget=${kind##*:}
  for spare in -1 0 100 700; do
    seed=$((seed + 1))
    draw "$prices" "${order%:*}" "$seed"
    over=$(($(model "$budget") - spare))
    repair=$(model "$budget" "$over")
    write_workshop "$budget" "$over" && write_swaps 0
    expect_accepted "$kind, seed $seed" "$repair"

    write_workshop "$budget" 0 && write_swaps "$over"
    if [ "$repair" = none ]; then best=$(model "$budget" 0); else best="heavy $repair"; fi
    expect_accepted "$kind, seed $seed, sound" "$best"
  done
done
