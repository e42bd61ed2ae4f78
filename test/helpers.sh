# What the scripts share. Each writes workshop.json and day.json, runs the built program on them, and
# looks at what it printed, in the file `out`.

sample=$(dirname "$0")/../examples/workshop.json

fail() { echo "$*" >&2; exit 1; }

# expect_exit CODE TITLE [OPTION...] runs the program, and passes on what it prints.
expect_exit() (
  expected=$1 title=$2 code=0
  shift 2
  "$PROGRAM" workshop.json day.json "$@" || code=$?
  [ "$code" = "$expected" ] || fail "$title: expected exit code $expected, but got $code"
)

# expect_unsettled_within SECONDS TITLE [OPTION...] runs the program, which must exit with 1. The limit
# is on processor time, which a busy machine doesn't use up.
expect_unsettled_within() (
  ulimit -t "$1"
  title="$2, within $1 seconds"
  shift 2
  expect_exit 1 "$title" "$@" > out
)

# expect_lines COUNT PATTERN
expect_lines() {
  count=$(grep -c "$2" out || true)
  [ "$count" = "$1" ] || fail "expected $1 lines like $2, but got $count"
}

# numbered COUNT FORMAT lists that many items with commas between them, where %g counts from 0.
numbered() { seq -s , -f "$2" 0 $(($1 - 1)); }

with_commas() { sed '$!s/$/,/'; }

# Turns each line of input into a bundle's event. A line is CHAIR|CHOICES|NAME|TABLET|PRIORITY|TIME.
# If it stops early, the bundle is named b1, b2 and so on, and is the fitter's, for posture, at 09:00.
bundle_events() {
  awk -F '|' '
    function field(at, usual) { return at <= NF ? $at : usual }
    {
      printf "{\"do\": \"bundle\", \"chair\": \"%s\", \"choices\": {%s}, ", $1, $2
      printf "\"name\": \"%s\", \"tablet\": \"%s\", ", field(3, "b" NR), field(4, "fitter")
      printf "\"priority\": \"%s\", \"at\": \"%s\"}\n", field(5, "posture"), field(6, "09:00")
    }'
}

# for_chair CHAIR turns lines of choices into lines for bundle_events.
for_chair() { sed "s/^/$1|/"; }

# Each line of input is an event.
write_day() { { echo '['; with_commas; echo ']'; } > day.json; }

# Writes a day of nothing but bundles, from lines for bundle_events.
write_bundles() { bundle_events | write_day; }

# chairs CHOICES prints a workshop's last field. Each line of input names a chair that comes in so.
chairs() { echo '"chairs": {'; sed "s/.*/\"&\": {$1}/" | with_commas; echo '}}'; }

# write_2000_chairs HIPS TYRES writes the sample workshop with the chairs c0 to c1999 in place of its
# own. Their other parts are as on Irbid 17.
write_2000_chairs() {
  format='"frame": "standard", "seat width": 400, "hip width": %s, "tyres": "%s", '
  format=$format'"brakes": "push", "colour": "black"'
  {
    sed '/"chairs"/,$d' "$sample"
    seq -f c%g 0 1999 | chairs "$(printf "$format" "$1" "$2")"
  } > workshop.json
}

# write_measurements COUNT AMOUNT CHAIRS FIELDS writes a workshop whose parts are m0, m1 and so on, and
# all come in at AMOUNT. CHAIRS has a name on each line, and FIELDS has the tablets, the priorities and
# any other fields. Each line of input is a rule.
write_measurements() {
  {
    echo "{$4, \"parts\": {$(numbered "$1" '"m%g": "mm"')}, \"rules\": ["
    with_commas
    echo '],'
    echo "$3" | chairs "$(numbered "$1" "\"m%g\": $2")"
  } > workshop.json
}

# Each line of input has a rule's other fields. They're named r1, r2 and so on.
name_rules() { awk '{ printf "{\"name\": \"r%d\", %s}\n", NR, $0 }'; }

# write_300_measurements CHAIR [SIGNED] writes the fitter's workshop for one chair, whose measurements
# m0 to m299 all come in at 0. SIGNED lists the signed ones. The input is as for name_rules.
write_300_measurements() {
  name_rules | write_measurements 300 0 "$1" \
    "\"tablets\": [\"fitter\"], \"priorities\": [\"posture\"], \"signed\": [${2:-}]"
}
