// Rules, bundles and files that several modules' tests share.
import json
import ./compatibility { Rule }
import ./day { read_events }
import ./merge { Bundle }
import ./parts { Choices }
import ./workshop { Workshop }

pub fn choices(text: Str) -> Choices { json.decode_strict<Choices>(text) }

// The fitter's bundles for one chair, in the agreed order. Each is named by its position.
pub fn numbered_bundles(wishes: [Choices], chair: Str = "A") -> List<Bundle> {
  List.filled_by(wishes.size, at => {
    Bundle { name: "{at}", author: "fitter", chair, rank: 0, choices: wishes[at] }
  })
}

pub fn seat_fits_frame() -> Rule {
  json.decode_strict<Rule>("""
    \{"type": "table", "name": "seat fits frame", "parts": ["frame", "seat"], "rows": [
      ["narrow", \{"min": 340, "max": 400}],
      [["standard", "wide"], \{"min": 380, "max": 460}],
      ["wide", \{"min": 440, "max": 520}]]}
    """)
}

pub fn hip_room() -> Rule {
  json.decode_strict<Rule>(
    `{"type":"limit","name":"hip room","add":["seat"],"subtract":["hips"],"min":10,"max":80}`
  )
}

pub const workshop_file: Str = embed "../examples/workshop.json"

pub fn sample_workshop() -> Workshop { Workshop.read(workshop_file) }

pub const day_file: Str = embed "../examples/day.json"

pub type SampleFiles = workshop | day | both

// What is said of the sample files once some text in them has been replaced. A workshop that's
// changed alone gets a day with no events, since the sample day may no longer suit it.
pub fn mistake_after(changed: SampleFiles, before: Str, after: Str) -> Text {
  (workshop_text, day_text): (Text, Text) = match changed {
    :workshop => (replaced(workshop_file, before, after), "[]")
    :day => (workshop_file, replaced(day_file, before, after))
    :both => {
      expect (workshop_file + day_file).contains(before)
      (workshop_file.replace(before, after), day_file.replace(before, after))
    }
  }

  _ = read_events(Workshop.read(workshop_text), day_text) catch e { return e.message }
  "nothing"
}

fn replaced(file: Str, before: Str, after: Str) -> Text {
  expect file.contains(before)
  file.replace(before, after)
}
