import json
import random { Rng }
import ./day { read_events }
import ./samples { mistake_after, workshop_file }
import ./workshop { Workshop }
import ./worlds

const mark_codes = "061c 200e 200f 202a 202b 202c 202d 202e 2066 2067 2068 2069"

// The strings in a drawn file that aren't names, apart from the times.
const file_words = """
  tablets priorities parts rider signed rules chairs type table limit name rows add subtract min
  max at tablet do bundle revise withdraw go_offline go_online crash chair priority choices
  """

// Written plainly, or as an escape in either case.
fn draw_mark(edit rng: Rng) -> Text {
  code = mark_codes.words().list()[rng.below(12)]
  match rng.below(3) {
    0 => "\\u{code}"
    1 => "\\u{code.upper_ascii()}"
    else => json.unquote("\"\\u{code}\"") else panic("every code is a character")
  }
}

// Scatters marks through the names of a file that has no escapes.
fn with_marks(edit rng: Rng, file: Str) -> Text {
  var pieces = List<Text>()
  for at, piece in file.split('"').list() {
    is_name = at % 2 == 1 and not piece.has(':') and not file_words.words().has(piece)
    var marked = ""
    for char in (piece + "\"").chars {
      while is_name and rng.chance(0.1) { marked.add(draw_mark(edit rng)) }
      marked.push_char(char)
    }

    pieces.push(marked)
  }

  pieces.join("").trim_suffix("\"")
}

test "any workshop and day are read the same, whatever marks their names hold" (seed: Int) {
  var rng = random.stream(seed, 1)
  for world in worlds.drawn(seed, 5) {
    files = (worlds.workshop_json(world), worlds.day_json(world))
    workshop = Workshop.read(files.0)
    expect Workshop.read(with_marks(edit rng, files.0)) == workshop
    expect read_events(workshop, with_marks(edit rng, files.1)) == read_events(workshop, files.1)
  }
}

// Each pair is some text of the sample files, and a mistake with a place for a mark at the `*`.
const mistakes: List<(Text, Text)> = [
  (`"front desk"]`, `"fit*ter"]`),
  (`"preference"]`, `"*posture"]`),
  (`"room at the hips"`, `"the seat fits the frame*"`),
  (`"colour": [`, `"tyres*": [`),
  (`"Zarqa 4": {`, `"Irbid *17": {`),
  (`["tyres", "brakes"]`, `["tyres", "tyres*"]`),
  (`"hip width": 330`, `"seat width*": 330`),
  (`{"tyres": "sand"}`, `{"tyres": "sand", "*tyres": "sand"}`),
  (`"desert tyres"`, `"narrow frame*"`),
  (`"desert tyres"`, `"**"`),
  (`"Zarqa 4"`, `"* *"`),
  (`"green"`, `"*"`),
  (`"mm"`, `"*"`),
  (`"tablet": "fitter"`, `"tablet": "*welder"`),
  (`"colour": "red"`, `"colour": "blue*"`),
  (`"Zarqa 4"`, `"*Zarqa\n4"`),
  (`"Zarqa 4"`, `"*Zarqa\u20284"`),
  (`"Zarqa 4"`, `"*Zarqa\ud8004"`),
  (`"Zarqa 4"`, `"*Zarqa\x4"`),
]

test "a mistake is refused in the same words, with or without marks" {
  (before, after) = each(mistakes)
  unmarked = mistake_after(:both, before, after.replace("*", ""))
  expect unmarked != "nothing"
  expect mistake_after(:both, before, after.replace("*", each(`\u200f`, "\u{2067}"))) == unmarked
}

test "a mark that isn't in a name is still a mistake" {
  word = each(`"09:00`, `"crash`, `"limit`, `"at`, `"min`, `"choices`, `"rows": `, `440`)
  expect mistake_after(:both, word, word + each(`\u200f`, "\u{200f}")) != "nothing"
}

test "a name may be a word that the files use for something else" {
  name = each("at", "do", "type", "parts", "chairs", "choices")
  expect mistake_after(:both, "tyres\"", "{name}\\u200f\"") == "nothing"
  workshop =
    Workshop.read(workshop_file.replace(`"colour"`, "\"{name}\"").replace("black", `black\u200f`))

  expect workshop.chairs["Zarqa 4"][name] == :option("black")
}

test "only marks are dropped from a name" {
  (written, name) = each(
    (`a\\u200f`, `a\u200f`),
    (`a\\\u200f`, `a\`),
    (`\"{a\u200f\":`, `"{a":`),
    (`a\u200c\u200d\u200e\u202f`, "a\u{200c}\u{200d}\u{202f}"),
    (`\ud83e\uddbd\u200f`, "🦽"),
  )

  expect Workshop.read(workshop_file.replace("Zarqa 4", written)).chairs.key_at(1) == name
}
