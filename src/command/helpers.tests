// What the command's tests share: ways to play a day, and to write its two files.
import json
import server/scenarios { CommandResult }
import ../main { run_tool }
import ../parts { Choices, Name }
import ../samples { sample_workshop }
import ../workshop { Workshop }

// Plays a day, given the text of its two files.
pub fn run_day(workshop: Str, day: Str, options: Str = "") -> CommandResult {
  run_tool("workshop.json day.json {options}", [
    ("workshop.json", workshop.bytes),
    ("day.json", day.bytes),
  ])
}

// Plays the events with no random drops or crashes.
pub fn run_calm(workshop: Str, events: [Text], options: Str = "") -> CommandResult {
  run_day(workshop, "[{events.join(", ")}]", "--drop 0 --crash 0 {options}")
}

pub fn without_tally(output: Str) -> Text { output.cut_text("Simulated ").0 }

pub fn refusal(message: Str) -> CommandResult {
  CommandResult { exit_code: 2, stderr: "wheelchairs: {message}\n" }
}

pub const irbid = "Irbid 17"
pub const zarqa = "Zarqa 4"

pub fn sample_chair(name: Name) -> (Name, Choices) { (name, sample_workshop().chairs[name]) }

// The sample workshop's file, with these chairs in place of its own.
pub fn sample_with(chairs: [(Name, Choices)]) -> Text {
  json.encode(Workshop { ..sample_workshop(), chairs: Map.of_pairs(chairs) })
}

pub fn irbid_alone() -> Text { sample_with([sample_chair(irbid)]) }

// Unless it's given a priority, a bundle has the one that suits its tablet's user.
pub fn bundle(
  at: Str,
  tablet: Str,
  name: Str,
  chair: Str,
  choices: Str,
  priority: Str? = none,
) -> Text {
  usual = match tablet {
    "fitter" => "posture"
    "mechanic" => "mechanics"
    else => "preference"
  }

  """
    \{"at": "{at}", "tablet": "{tablet}", "do": "bundle", "name": "{name}",
      "chair": "{chair}", "priority": "{priority else usual}", "choices": {choices}}
    """
}

pub fn withdrawal(at: Str, tablet: Str, name: Str) -> Text {
  "\{\"at\": \"{at}\", \"tablet\": \"{tablet}\", \"do\": \"withdraw\", \"name\": \"{name}\"}"
}

pub fn revision(at: Str, tablet: Str, name: Str, choices: Str) -> Text {
  """
    \{"at": "{at}", "tablet": "{tablet}", "do": "revise", "name": "{name}", "choices": {choices}}
    """
}

pub const wide_seat = `{"seat width": 480, "hip width": 450}`
pub const wide_frame = `{"frame": "wide"}`
