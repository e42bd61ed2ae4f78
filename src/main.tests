// These tests run the real main on a simulated machine.
import json
import random
import server/scenarios { CommandResult, run_command }
import ./model { World }
import ./parts { Choices, Name, overlay }
import ./printout
import ./samples { choices, day_file, sample_workshop, workshop_file }
import ./worlds

// Runs the real main on a simulated machine that has just these files.
fn run_tool(arguments: Str, files: [(Str, [u8])]) -> CommandResult {
  var ended: CommandResult? = none
  scenarios.run(main, autostart: false, files: files, () => { ended = run_command(arguments) })
  ended else panic("the scene has run")
}

// Plays a day, given the text of its two files.
fn run_day(workshop: Str, day: Str, options: Str = "") -> CommandResult {
  run_tool("workshop.json day.json {options}", [
    ("workshop.json", workshop.bytes),
    ("day.json", day.bytes),
  ])
}

// Plays the events with no random drops or crashes.
fn run_calm(workshop: Str, events: [Text], options: Str = "") -> CommandResult {
  run_day(workshop, "[{events.join(", ")}]", "--drop 0 --crash 0 {options}")
}

fn without_tally(output: Str) -> Text { output.cut_text("Simulated ").0 }

fn refusal(message: Str) -> CommandResult {
  CommandResult { exit_code: 2, stderr: "wheelchairs: {message}\n" }
}

const irbid = "Irbid 17"
const zarqa = "Zarqa 4"

fn sample_chair(name: Name) -> (Name, Choices) { (name, sample_workshop().chairs[name]) }

// The sample workshop's file, with these chairs in place of its own.
fn sample_with(chairs: [(Name, Choices)]) -> Text {
  json.encode(Workshop { ..sample_workshop(), chairs: Map.of_pairs(chairs) })
}

fn irbid_alone() -> Text { sample_with([sample_chair(irbid)]) }

// Each tablet gives the priority that suits its user.
fn bundle(at: Str, tablet: Str, name: Str, chair: Str, choices: Str) -> Text {
  priority = match tablet {
    "fitter" => "posture"
    "mechanic" => "mechanics"
    else => "preference"
  }

  """
    \{"at": "{at}", "tablet": "{tablet}", "do": "bundle", "name": "{name}",
      "chair": "{chair}", "priority": "{priority}", "choices": {choices}}
    """
}

fn withdrawal(at: Str, tablet: Str, name: Str) -> Text {
  "\{\"at\": \"{at}\", \"tablet\": \"{tablet}\", \"do\": \"withdraw\", \"name\": \"{name}\"}"
}

fn revision(at: Str, tablet: Str, name: Str, choices: Str) -> Text {
  """
    \{"at": "{at}", "tablet": "{tablet}", "do": "revise", "name": "{name}", "choices": {choices}}
    """
}

const end_of_day = """
  == fitter, mechanic, front desk: 5 edits, 1 bundle held

  Chair Irbid 17
    frame       standard  as it came in
    seat width  440 mm    "wider seat" (fitter)
    hip width   415 mm    "wider seat" (fitter)
    tyres       road      as it came in
    brakes      push      as it came in
    colour      black     as it came in

    HELD "narrow frame" (mechanic): frame = narrow, colour = red
      breaks "the seat fits the frame"
        frame       narrow  this bundle
        seat width  440 mm  "wider seat" (fitter)

  Chair Zarqa 4
    frame       narrow    as it came in
    seat width  360 mm    as it came in
    hip width   330 mm    as it came in
    tyres       sand      "desert tyres" (mechanic)
    brakes      extended  as it came in
    colour      black     as it came in

  All tablets have the same edits.

  """

test "the sample day ends the same way, whatever the faults" with scenarios {
  options = each("", "--drop 0 --crash 0", "--drop 70 --seed 2", "--crash 20 --seed -3")
  ended = run_day(workshop_file, day_file, options)
  expect without_tally(ended.stdout) == end_of_day
  expect ended.exit_code == 1 and ended.stderr == ""
}

test "while the mechanic is offline, each side's bundles fit" with scenarios {
  midway = run_day(workshop_file, day_file, "--until 10:30")
  expect midway.stdout.lines().filter(line => line.starts_with("==")) == [
    "== fitter, front desk: 2 edits, 0 bundles held",
    "== mechanic (offline): 2 edits, 0 bundles held",
  ]
  expect midway.stdout.contains("The tablets have different edits") and midway.exit_code == 1
}

test "an edit that was never saved is reported" with scenarios {
  ended = run_day(workshop_file, day_file, "--crash 100")
  expect ended.stdout.contains("Not saved yet on fitter: the bundle \"wider seat\".\n")
  expect ended.exit_code == 1
}

test "once every clash is resolved, the exit code is 0" with scenarios {
  last = withdrawal("14:00", "mechanic", "narrow frame")
  ended = run_day(workshop_file, day_file.replace("[", "[{last},"))
  expect ended.exit_code == 0 and not ended.stdout.contains("HELD")
}

test "a seed repeats its faults, and another gives others" with scenarios {
  expect run_day(workshop_file, day_file, "--seed 5")
    == run_day(workshop_file, day_file, "--seed 5")
  expect run_day(workshop_file, day_file, "--seed 5")
    != run_day(workshop_file, day_file, "--seed 6")
}

test "a mistake in a file or an option is named, and nothing is printed" with scenarios {
  expect run_tool("nowhere day.json", [("day.json", day_file.bytes)])
    == refusal("nowhere: no such file or folder")
  expect run_day(workshop_file, day_file, "--drop 101")
    == refusal("--drop must be 0 to 100 (see --help)")
  expect run_day(workshop_file, day_file.replace("red", "blue"))
    == refusal(`day.json: 09:10, mechanic: "colour" has no option "blue"`)
}

const wide_seat = `{"seat width": 480, "hip width": 450}`
const wide_frame = `{"frame": "wide"}`

// The report on a chair that gets the wide frame and seat. `choosers` go with its first three rows.
fn report(counts: Str, choosers: (Str, Str, Str), colour: Str, held: Str, messages: Int) -> Text {
  """
    == fitter, mechanic, front desk: {counts} held

    Chair Irbid 17
      frame       wide    {choosers.0}
      seat width  480 mm  {choosers.1}
      hip width   450 mm  {choosers.2}
      tyres       road    as it came in
      brakes      push    as it came in
      colour      {colour}
    {held}
    All tablets have the same edits.
    Simulated {messages} messages, 0 dropped, and 0 crashes.

    """
}

const by_fitter = `"wider seat" (fitter)`
const still_black = "black   as it came in"

test "a posture bundle gets in with the frame that it needs, and keeps its seat" with scenarios {
  both = [
    bundle("09:00", "fitter", "wider seat", irbid, wide_seat),
    bundle("09:10", "mechanic", "wide frame", irbid, wide_frame),
  ]

  slim_seat = bundle("09:20", "front desk", "slim seat", irbid, `{"seat width": 420}`)
  choosers = (`"wide frame" (mechanic)`, by_fitter, by_fitter)
  held = """

      HELD "slim seat" (front desk): seat width = 420 mm
        breaks the rule that a part has one value
          seat width  420 mm  this bundle
          seat width  480 mm  "wider seat" (fitter)
        breaks "the seat fits the frame"
          seat width  420 mm  this bundle
          frame       wide    "wide frame" (mechanic)
        breaks "room at the hips": seat width - hip width would be -30 mm, under the minimum of 10
          seat width  420 mm  this bundle
          hip width   450 mm  "wider seat" (fitter)

    """

  expect run_calm(irbid_alone(), [both[0], both[1], slim_seat]) == CommandResult {
    exit_code: 1,
    stdout: report("3 edits, 1 bundle", choosers, still_black, held, 84),
  }

  expect run_calm(irbid_alone(), both) == CommandResult {
    exit_code: 0,
    stdout: report("2 edits, 0 bundles", choosers, still_black, "", 48),
  }
}

test "three bundles that only fit all together are accepted" with scenarios {
  choosers = (`"wide frame" (mechanic)`, `"wider seat" (front desk)`, `"new hips" (fitter)`)
  ended = run_calm(irbid_alone(), [
    bundle("09:00", "fitter", "new hips", irbid, `{"hip width": 450}`),
    bundle("09:10", "mechanic", "wide frame", irbid, wide_frame),
    bundle("09:20", "front desk", "wider seat", irbid, `{"seat width": 480}`),
  ])

  expect ended == CommandResult {
    exit_code: 0,
    stdout: report("3 edits, 0 bundles", choosers, still_black, "", 84),
  }
}

test "a low bundle displaces a middle one only as a high one's last way in" with scenarios {
  three = [
    bundle("09:00", "fitter", "wider seat", irbid, wide_seat),
    bundle("09:10", "mechanic", "red paint", irbid, `{"colour": "red"}`),
    bundle("09:20", "front desk", "wide in green", irbid, `{"frame": "wide", "colour": "green"}`),
  ]

  other_way = bundle("09:30", "front desk", "wide in any colour", irbid, wide_frame)
  red_is_held = """

      HELD "red paint" (mechanic): colour = red
        breaks the rule that a part has one value
          colour  red    this bundle
          colour  green  "wide in green" (front desk)

    """
  green_is_held = """

      HELD "wide in green" (front desk): frame = wide, colour = green
        breaks the rule that a part has one value
          colour  green  this bundle
          colour  red    "red paint" (mechanic)

    """

  green = (`"wide in green" (front desk)`, by_fitter, by_fitter)
  expect run_calm(irbid_alone(), three) == CommandResult {
    exit_code: 1,
    stdout: report("3 edits, 1 bundle", green, "green   {green.0}", red_is_held, 84),
  }

  red = (`"wide in any colour" (front desk)`, by_fitter, by_fitter)
  expect run_calm(irbid_alone(), [three[0], three[1], three[2], other_way]) == CommandResult {
    exit_code: 1,
    stdout: report("4 edits, 1 bundle", red, `red     "red paint" (mechanic)`, green_is_held, 117),
  }
}

test "two tablets can use one name, and each withdraws only its own" with scenarios {
  ended = run_calm(irbid_alone(), [
    bundle("09:00", "fitter", "refit", irbid, wide_seat),
    bundle("09:10", "mechanic", "refit", irbid, wide_frame),
    withdrawal("10:00", "mechanic", "refit"),
  ])

  expect ended == CommandResult {
    exit_code: 1,
    stdout: """
      == fitter, mechanic, front desk: 3 edits, 1 bundle held

      Chair Irbid 17
        frame       standard  as it came in
        seat width  400 mm    as it came in
        hip width   380 mm    as it came in
        tyres       road      as it came in
        brakes      push      as it came in
        colour      black     as it came in

        HELD "refit" (fitter): seat width = 480 mm, hip width = 450 mm
          breaks "the seat fits the frame"
            seat width  480 mm    this bundle
            frame       standard  as it came in

      All tablets have the same edits.
      Simulated 214 messages, 0 dropped, and 0 crashes.

      """,
  }
}

test "pasted Arabic names are read without their direction marks" with scenarios {
  events = [
    bundle("09:00", "fitter", `\u202bمقعد أوسع\u202c`, "إربد", `{"seat width\u200e": 420}`),
    bundle("09:10", "mechanic", "طلاء", `إربد\u061c`, `{"colour": "\u2066red\u2069"}`),
    withdrawal("09:20", "mechanic", `طلاء\u200f`),
  ]

  // The mark goes into the file's text, since no Workshop can hold one.
  ended = run_calm(irbid_alone().replace(irbid, each(`\u200fإربد`, "\u{200f}إربد")), events)
  expect ended == CommandResult {
    exit_code: 0,
    stdout: """
      == fitter, mechanic, front desk: 3 edits, 0 bundles held

      Chair إربد
        frame       standard  as it came in
        seat width  420 mm    "مقعد أوسع" (fitter)
        hip width   380 mm    as it came in
        tyres       road      as it came in
        brakes      push      as it came in
        colour      black     as it came in

      All tablets have the same edits.
      Simulated 95 messages, 0 dropped, and 0 crashes.

      """,
  }
}

test "a direction mark doesn't make a withdrawn bundle's name new" with scenarios {
  ended = run_calm(irbid_alone(), [
    bundle("09:00", "fitter", "refit", irbid, wide_seat),
    withdrawal("09:30", "fitter", "refit"),
    bundle("10:00", "fitter", `refit\u200f`, irbid, wide_seat),
  ])

  expect ended == refusal(`day.json: 10:00, fitter: there's already a bundle "refit"`)
}

test "each tablet revises its own bundle, which keeps its place" with scenarios {
  ended = run_calm(irbid_alone(), [
    bundle("09:00", "fitter", "refit", irbid, `{"seat width": 420, "hip width": 400}`),
    bundle("09:05", "fitter", "second look", irbid, `{"seat width": 430}`),
    bundle("09:10", "mechanic", "refit", irbid, `{"tyres": "sand"}`),
    revision("09:20", "fitter", "refit", `{"seat width": 440, "colour": "green"}`),
    revision("09:20", "fitter", "refit", `{"seat width": 450}`),
    revision("09:30", "mechanic", "refit", `{"brakes": "extended"}`),
    withdrawal("09:40", "mechanic", "refit"),
  ])

  expect ended == CommandResult {
    exit_code: 1,
    stdout: """
      == fitter, mechanic, front desk: 7 edits, 1 bundle held

      Chair Irbid 17
        frame       standard  as it came in
        seat width  450 mm    "refit" (fitter)
        hip width   400 mm    "refit" (fitter)
        tyres       road      as it came in
        brakes      push      as it came in
        colour      green     "refit" (fitter)

        HELD "second look" (fitter): seat width = 430 mm
          breaks the rule that a part has one value
            seat width  430 mm  this bundle
            seat width  450 mm  "refit" (fitter)

      All tablets have the same edits.
      Simulated 161 messages, 0 dropped, and 0 crashes.

      """,
  }
}

test "revising another tablet's bundle is a mistake" with scenarios {
  events = [
    bundle("09:00", "fitter", "wide seat", irbid, wide_seat),
    revision("10:00", "mechanic", "wide seat", wide_frame),
  ]

  expect run_calm(irbid_alone(), events, each("", "--ways"))
    == refusal(`day.json: 10:00, mechanic: this tablet has no bundle "wide seat" to revise`)
}

test "a revision may get a bundle in ahead of lower ones" with scenarios {
  events: List<Text> = [
    bundle("09:00", "fitter", "wide seat", irbid, `{"seat width": 480, "hip width": 450}`),
    bundle("09:10", "front desk", "slim seat", irbid, `{"seat width": 420}`),
  ]

  printed = """
    == fitter, mechanic, front desk: 2 edits, 1 bundle held

    Chair Irbid 17
      frame       standard  as it came in
      seat width  420 mm    "slim seat" (front desk)
      hip width   380 mm    as it came in
      tyres       road      as it came in
      brakes      push      as it came in
      colour      black     as it came in

      HELD "wide seat" (fitter): seat width = 480 mm, hip width = 450 mm
        breaks the rule that a part has one value
          seat width  480 mm  this bundle
          seat width  420 mm  "slim seat" (front desk)
        breaks "the seat fits the frame"
          seat width  480 mm    this bundle
          frame       standard  as it came in
        gets in, ahead of lower bundles, if revised to frame = wide
        gets in, ahead of lower bundles, if revised to seat width = 460 mm

    All tablets have the same edits.
    Simulated 48 messages, 0 dropped, and 0 crashes.

    """

  expect run_calm(irbid_alone(), events, "--ways")
    == CommandResult { exit_code: 1, stdout: printed }
}

test "each group's ways in come from its own edits, and an unsaved revision is listed"
    with scenarios {
  events: List<Text> = [
    bundle("09:00", "mechanic", "desert tyres", irbid, `{"tyres": "sand"}`),
    `{"at": "09:40", "tablet": "mechanic", "do": "go_offline"}`,
    revision("09:50", "mechanic", "desert tyres", `{"brakes": "extended"}`),
    revision("10:00", "mechanic", "desert tyres", `{"colour": "red"}`),
    `{"at": "10:00", "tablet": "mechanic", "do": "crash"}`,
  ]

  printed = """
    == fitter, front desk: 1 edit, 1 bundle held

    Chair Irbid 17
      frame       standard  as it came in
      seat width  400 mm    as it came in
      hip width   380 mm    as it came in
      tyres       road      as it came in
      brakes      push      as it came in
      colour      black     as it came in

      HELD "desert tyres" (mechanic): tyres = sand
        breaks "the brakes reach the tyres"
          tyres   sand  this bundle
          brakes  push  as it came in
        gets in if revised to tyres = road
        gets in if revised to brakes = extended

    == mechanic (offline): 2 edits, 0 bundles held

    Chair Irbid 17
      frame       standard  as it came in
      seat width  400 mm    as it came in
      hip width   380 mm    as it came in
      tyres       sand      "desert tyres" (mechanic)
      brakes      extended  "desert tyres" (mechanic)
      colour      black     as it came in

    Not saved yet on mechanic: the revision of "desert tyres".
    The tablets have different edits, so these builds may still change.
    Simulated 176 messages, 23 dropped, and 1 crash.

    """

  expect run_calm(irbid_alone(), events, "--until 10:02 --ways")
    == CommandResult { exit_code: 1, stdout: printed }
}

test "measurements are proposed in the longest runs" with scenarios {
  workshop = """
    \{"tablets": ["fitter", "mechanic"], "priorities": ["posture", "mechanics"],
     "parts": \{"seat depth": "mm", "thigh length": "mm",
       "back": ["sling", "rigid"], "back height": "mm"},
     "rules": [
       \{"type": "limit", "name": "room behind the knee",
        "add": ["thigh length"], "subtract": ["seat depth"], "min": 30},
       \{"type": "table", "name": "backs in stock", "parts": ["back", "back height"], "rows": [
         ["sling", \{"min": 300, "max": 350}], ["sling", \{"min": 351, "max": 380}],
         ["sling", \{"min": 420, "max": 420}], ["rigid", \{"min": 400, "max": 500}]]}],
     "chairs": \{"Mafraq 2":
       \{"seat depth": 400, "thigh length": 450, "back": "sling", "back height": 340}}}
    """

  events: List<Text> = [
    bundle("09:00", "fitter", "deep seat", "Mafraq 2", `{"seat depth": 440}`),
    bundle("09:10", "mechanic", "tall back", "Mafraq 2", `{"back height": 400}`),
  ]

  printed = """
    == fitter, mechanic: 2 edits, 2 bundles held

    Chair Mafraq 2
      seat depth    400 mm  as it came in
      thigh length  450 mm  as it came in
      back          sling   as it came in
      back height   340 mm  as it came in

      HELD "deep seat" (fitter): seat depth = 440 mm
        breaks "room behind the knee": thigh length - seat depth would be 10 mm, under the minimum of 30
          seat depth    440 mm  this bundle
          thigh length  450 mm  as it came in
        gets in if revised to seat depth = at most 420 mm
        gets in if revised to thigh length = at least 470 mm

      HELD "tall back" (mechanic): back height = 400 mm
        breaks "backs in stock"
          back height  400 mm  this bundle
          back         sling   as it came in
        gets in if revised to back = rigid
        gets in if revised to back height = 300 to 380 mm or 420 mm

    All tablets have the same edits.
    Simulated 29 messages, 0 dropped, and 0 crashes.

    """

  expect run_calm(workshop, events, "--ways") == CommandResult { exit_code: 1, stdout: printed }
}

test "each held bundle's ways in follow its clashes" with scenarios {
  events: List<Text> = [
    bundle("09:10", "mechanic", "narrow frame", irbid, `{"frame": "narrow", "colour": "red"}`),
    bundle("09:20", "fitter", "wider seat", irbid, `{"seat width": 440, "hip width": 415}`),
    bundle("09:30", "mechanic", "desert tyres", irbid, `{"tyres": "sand"}`),
    bundle("09:40", "fitter", "wider seat for Zarqa", zarqa, `{"seat width": 420}`),
  ]

  printed = """
    == fitter, mechanic, front desk: 4 edits, 3 bundles held

    Chair Irbid 17
      frame       standard  as it came in
      seat width  440 mm    "wider seat" (fitter)
      hip width   415 mm    "wider seat" (fitter)
      tyres       road      as it came in
      brakes      push      as it came in
      colour      black     as it came in

      HELD "narrow frame" (mechanic): frame = narrow, colour = red
        breaks "the seat fits the frame"
          frame       narrow  this bundle
          seat width  440 mm  "wider seat" (fitter)
        gets in if revised to frame = standard or wide
        gets in if "wider seat" (fitter) is withdrawn
          but the rider's hip width would go from 415 mm to 380 mm

      HELD "desert tyres" (mechanic): tyres = sand
        breaks "the brakes reach the tyres"
          tyres   sand  this bundle
          brakes  push  as it came in
        gets in if revised to tyres = road
        gets in if revised to brakes = extended

    Chair Zarqa 4
      frame       narrow    as it came in
      seat width  360 mm    as it came in
      hip width   330 mm    as it came in
      tyres       road      as it came in
      brakes      extended  as it came in
      colour      black     as it came in

      HELD "wider seat for Zarqa" (fitter): seat width = 420 mm
        breaks "the seat fits the frame"
          seat width  420 mm  this bundle
          frame       narrow  as it came in
        breaks "room at the hips": seat width - hip width would be 90 mm, over the maximum of 80
          seat width  420 mm  this bundle
          hip width   330 mm  as it came in
        gets in if revised to seat width = 340 to 400 mm

    All tablets have the same edits.
    Simulated 122 messages, 0 dropped, and 0 crashes.

    """

  expect run_calm(workshop_file, events, "--ways")
    == CommandResult { exit_code: 1, stdout: printed }
}

test "a bundle that's revised as its way in says is accepted" with scenarios {
  events: List<Text> = [
    bundle("09:00", "fitter", "wide seat", irbid, `{"seat width": 480, "hip width": 450}`),
    bundle("09:10", "front desk", "slim seat", irbid, `{"seat width": 420}`),
    revision("10:00", "fitter", "wide seat", `{"frame": "wide"}`),
  ]

  printed = """
    == fitter, mechanic, front desk: 3 edits, 1 bundle held

    Chair Irbid 17
      frame       wide    "wide seat" (fitter)
      seat width  480 mm  "wide seat" (fitter)
      hip width   450 mm  "wide seat" (fitter)
      tyres       road    as it came in
      brakes      push    as it came in
      colour      black   as it came in

      HELD "slim seat" (front desk): seat width = 420 mm
        breaks the rule that a part has one value
          seat width  420 mm  this bundle
          seat width  480 mm  "wide seat" (fitter)
        breaks "the seat fits the frame"
          seat width  420 mm  this bundle
          frame       wide    "wide seat" (fitter)
        breaks "room at the hips": seat width - hip width would be -30 mm, under the minimum of 10
          seat width  420 mm  this bundle
          hip width   450 mm  "wide seat" (fitter)
        gets in if revised to seat width = 480 mm
        gets in if "wide seat" (fitter) is withdrawn
          but the rider's hip width would go from 450 mm to 380 mm

    All tablets have the same edits.
    Simulated 209 messages, 0 dropped, and 0 crashes.

    """

  expect run_calm(irbid_alone(), events, "--ways")
    == CommandResult { exit_code: 1, stdout: printed }
}

test "a withdrawal names the bundles that it would hold, and there may be no way in"
    with scenarios {
  events: List<Text> = [
    bundle("09:00", "fitter", "wide seat", irbid, `{"seat width": 480, "hip width": 450}`),
    bundle("09:05", "mechanic", "wide frame", irbid, `{"frame": "wide"}`),
    bundle("09:10", "front desk", "slim seat", irbid, `{"seat width": 420}`),
    bundle("09:20", "front desk", "racer", irbid, `{"frame": "narrow", "tyres": "sand"}`),
  ]

  printed = """
    == fitter, mechanic, front desk: 4 edits, 2 bundles held

    Chair Irbid 17
      frame       wide    "wide frame" (mechanic)
      seat width  480 mm  "wide seat" (fitter)
      hip width   450 mm  "wide seat" (fitter)
      tyres       road    as it came in
      brakes      push    as it came in
      colour      black   as it came in

      HELD "slim seat" (front desk): seat width = 420 mm
        breaks the rule that a part has one value
          seat width  420 mm  this bundle
          seat width  480 mm  "wide seat" (fitter)
        breaks "the seat fits the frame"
          seat width  420 mm  this bundle
          frame       wide    "wide frame" (mechanic)
        breaks "room at the hips": seat width - hip width would be -30 mm, under the minimum of 10
          seat width  420 mm  this bundle
          hip width   450 mm  "wide seat" (fitter)
        gets in if revised to seat width = 480 mm
        gets in if "wide seat" (fitter) is withdrawn, which would hold "wide frame" (mechanic)
          but the rider's hip width would go from 450 mm to 380 mm
        gets in if "wide frame" (mechanic) is withdrawn, which would hold "wide seat" (fitter)

      HELD "racer" (front desk): frame = narrow, tyres = sand
        breaks the rule that a part has one value
          frame  narrow  this bundle
          frame  wide    "wide frame" (mechanic)
        breaks "the seat fits the frame"
          frame       narrow  this bundle
          seat width  480 mm  "wide seat" (fitter)
        breaks "the brakes reach the tyres"
          tyres   sand  this bundle
          brakes  push  as it came in
        no simple way in

    All tablets have the same edits.
    Simulated 100 messages, 0 dropped, and 0 crashes.

    """

  expect run_calm(irbid_alone(), events, "--ways")
    == CommandResult { exit_code: 1, stdout: printed }
}

test "a withdrawal shows each of its rider measurements that would change, in the parts' order"
    with scenarios {
  var workshop = sample_workshop()
  workshop.parts["thigh length"] = :measured_in("mm")
  workshop.rider = ["thigh length", "hip width"]
  workshop.chairs.swap_remove(zarqa)
  workshop.chairs[irbid]["thigh length"] = :amount(450)

  old_form = `{"frame": "standard", "seat width": 420, "hip width": 400}`
  events: List<Text> = [
    bundle(
      "09:00",
      "fitter",
      "refit",
      irbid,
      `{"thigh length": 480, "seat width": 480, "hip width": 450}`,
    ),
    bundle("09:10", "mechanic", "wide frame", irbid, wide_frame),
    bundle("09:20", "front desk", "old form", irbid, old_form),
  ]

  printed = """
    == fitter, mechanic, front desk: 3 edits, 1 bundle held

    Chair Irbid 17
      frame         wide    "wide frame" (mechanic)
      seat width    480 mm  "refit" (fitter)
      hip width     450 mm  "refit" (fitter)
      tyres         road    as it came in
      brakes        push    as it came in
      colour        black   as it came in
      thigh length  480 mm  "refit" (fitter)

      HELD "old form" (front desk): frame = standard, seat width = 420 mm, hip width = 400 mm
        breaks the rule that a part has one value
          frame  standard  this bundle
          frame  wide      "wide frame" (mechanic)
        breaks the rule that a part has one value
          seat width  420 mm  this bundle
          seat width  480 mm  "refit" (fitter)
        breaks the rule that a part has one value
          hip width  400 mm  this bundle
          hip width  450 mm  "refit" (fitter)
        gets in if "refit" (fitter) is withdrawn, which would hold "wide frame" (mechanic)
          but the rider's hip width would go from 450 mm to 400 mm
          but the rider's thigh length would go from 480 mm to 450 mm
        gets in if "wide frame" (mechanic) is withdrawn, which would hold "refit" (fitter)

    All tablets have the same edits.
    Simulated 84 messages, 0 dropped, and 0 crashes.

    """

  expect run_calm(json.encode(workshop), events, "--ways")
    == CommandResult { exit_code: 1, stdout: printed }
}

test "a rider measurement isn't shown if it stays, or the withdrawn bundle didn't choose it"
    with scenarios {
  new_rider = `{"frame": "standard", "seat width": 430, "hip width": 400}`
  events: List<Text> = [
    bundle("09:00", "fitter", "same hips", irbid, `{"seat width": 440, "hip width": 380}`),
    bundle("09:10", "mechanic", "narrow frame", irbid, `{"frame": "narrow"}`),
    bundle("09:20", "fitter", "keep the frame", zarqa, `{"frame": "narrow"}`),
    bundle("09:30", "mechanic", "new rider", zarqa, new_rider),
  ]

  printed = """
    == fitter, mechanic, front desk: 4 edits, 2 bundles held

    Chair Irbid 17
      frame       standard  as it came in
      seat width  440 mm    "same hips" (fitter)
      hip width   380 mm    "same hips" (fitter)
      tyres       road      as it came in
      brakes      push      as it came in
      colour      black     as it came in

      HELD "narrow frame" (mechanic): frame = narrow
        breaks "the seat fits the frame"
          frame       narrow  this bundle
          seat width  440 mm  "same hips" (fitter)
        gets in if revised to frame = standard or wide
        gets in if "same hips" (fitter) is withdrawn

    Chair Zarqa 4
      frame       narrow    "keep the frame" (fitter)
      seat width  360 mm    as it came in
      hip width   330 mm    as it came in
      tyres       road      as it came in
      brakes      extended  as it came in
      colour      black     as it came in

      HELD "new rider" (mechanic): frame = standard, seat width = 430 mm, hip width = 400 mm
        breaks the rule that a part has one value
          frame  standard  this bundle
          frame  narrow    "keep the frame" (fitter)
        gets in if "keep the frame" (fitter) is withdrawn

    All tablets have the same edits.
    Simulated 128 messages, 0 dropped, and 0 crashes.

    """

  expect run_calm(workshop_file, events, "--ways")
    == CommandResult { exit_code: 1, stdout: printed }
}

const mafraq = "Mafraq 9"

// Mafraq 9 comes in like Irbid 17, but for these differences.
fn donated(differences: Str) -> (Name, Choices) {
  (mafraq, overlay(sample_workshop().chairs[irbid], choices(differences)))
}

const sand_tyres = `{"tyres": "sand"}`

test "a repaired chair says what it came in breaking, and the day is settled" with scenarios {
  events: List<Text> = [
    bundle("09:00", "mechanic", "long levers", mafraq, `{"brakes": "extended"}`),
    bundle("09:10", "front desk", "green", zarqa, `{"colour": "green"}`),
  ]

  printed = """
    == fitter, mechanic, front desk: 2 edits, 0 bundles held

    Chair Mafraq 9
      came in breaking "the brakes reach the tyres"
      frame       standard  as it came in
      seat width  400 mm    as it came in
      hip width   380 mm    as it came in
      tyres       sand      as it came in
      brakes      extended  "long levers" (mechanic)
      colour      black     as it came in

    Chair Zarqa 4
      frame       narrow    as it came in
      seat width  360 mm    as it came in
      hip width   330 mm    as it came in
      tyres       road      as it came in
      brakes      extended  as it came in
      colour      green     "green" (front desk)

    All tablets have the same edits.
    Simulated 47 messages, 0 dropped, and 0 crashes.

    """

  expect run_calm(sample_with([donated(sand_tyres), sample_chair(zarqa)]), events)
    == CommandResult { exit_code: 0, stdout: printed }
}

test "several bundles repair several rules, which are named in the workshop's order"
    with scenarios {
  events: List<Text> = [
    bundle("09:00", "mechanic", "road tyres", mafraq, `{"tyres": "road"}`),
    bundle("09:05", "front desk", "red", mafraq, `{"colour": "red"}`),
    bundle("09:10", "fitter", "standard frame", mafraq, `{"frame": "standard"}`),
  ]

  printed = """
    == fitter, mechanic, front desk: 3 edits, 0 bundles held

    Chair Mafraq 9
      came in breaking "the seat fits the frame"
      came in breaking "the brakes reach the tyres"
      frame       standard  "standard frame" (fitter)
      seat width  440 mm    as it came in
      hip width   380 mm    as it came in
      tyres       road      "road tyres" (mechanic)
      brakes      push      as it came in
      colour      red       "red" (front desk)

    All tablets have the same edits.
    Simulated 62 messages, 0 dropped, and 0 crashes.

    """

  workshop = sample_with([donated(`{"frame": "narrow", "seat width": 440, "tyres": "sand"}`)])
  expect run_calm(workshop, events) == CommandResult { exit_code: 0, stdout: printed }
}

test "two bundles share the repair of a limit" with scenarios {
  events: List<Text> = [
    bundle("09:00", "fitter", "wide seat", mafraq, `{"seat width": 490}`),
    bundle("09:20", "mechanic", "wide frame", mafraq, `{"frame": "wide"}`),
  ]

  printed = """
    == fitter, mechanic, front desk: 2 edits, 0 bundles held

    Chair Mafraq 9
      came in breaking "room at the hips"
      frame       wide    "wide frame" (mechanic)
      seat width  490 mm  "wide seat" (fitter)
      hip width   470 mm  as it came in
      tyres       road    as it came in
      brakes      push    as it came in
      colour      black   as it came in

    All tablets have the same edits.
    Simulated 86 messages, 0 dropped, and 0 crashes.

    """

  workshop = sample_with([donated(`{"hip width": 470}`)])
  expect run_calm(workshop, events) == CommandResult { exit_code: 0, stdout: printed }
}

test "a low repair displaces a higher bundle that's in its way" with scenarios {
  events: List<Text> = [
    bundle("09:00", "fitter", "keep the brakes", mafraq, `{"brakes": "push"}`),
    bundle("09:05", "mechanic", "long levers", mafraq, `{"brakes": "extended"}`),
  ]

  printed = """
    == fitter, mechanic, front desk: 2 edits, 1 bundle held

    Chair Mafraq 9
      came in breaking "the brakes reach the tyres"
      frame       standard  as it came in
      seat width  400 mm    as it came in
      hip width   380 mm    as it came in
      tyres       sand      as it came in
      brakes      extended  "long levers" (mechanic)
      colour      black     as it came in

      HELD "keep the brakes" (fitter): brakes = push
        breaks the rule that a part has one value
          brakes  push      this bundle
          brakes  extended  "long levers" (mechanic)
        breaks "the brakes reach the tyres"
          brakes  push  this bundle
          tyres   sand  as it came in
        gets in, ahead of lower bundles, if revised to tyres = road
        gets in if revised to brakes = extended

    All tablets have the same edits.
    Simulated 38 messages, 0 dropped, and 0 crashes.

    """

  expect run_calm(sample_with([donated(sand_tyres)]), events, "--ways")
    == CommandResult { exit_code: 1, stdout: printed }
}

test "a revision may change the repair, which has its ways in like any bundle" with scenarios {
  events: List<Text> = [
    bundle("09:00", "mechanic", "wide frame", mafraq, `{"frame": "wide"}`),
    bundle("09:05", "fitter", "new frame", mafraq, `{"frame": "wide"}`),
    revision("09:30", "fitter", "new frame", `{"frame": "standard"}`),
  ]

  printed = """
    == fitter, mechanic, front desk: 3 edits, 1 bundle held

    Chair Mafraq 9
      came in breaking "the seat fits the frame"
      frame       standard  "new frame" (fitter)
      seat width  440 mm    as it came in
      hip width   380 mm    as it came in
      tyres       road      as it came in
      brakes      push      as it came in
      colour      black     as it came in

      HELD "wide frame" (mechanic): frame = wide
        breaks the rule that a part has one value
          frame  wide      this bundle
          frame  standard  "new frame" (fitter)
        gets in if revised to frame = standard
        gets in if "new frame" (fitter) is withdrawn

    All tablets have the same edits.
    Simulated 117 messages, 0 dropped, and 0 crashes.

    """

  workshop = sample_with([donated(`{"frame": "narrow", "seat width": 440}`)])
  expect run_calm(workshop, events, "--ways") == CommandResult { exit_code: 1, stdout: printed }
}

test "a donated chair with a part missing is still a mistake" with scenarios {
  came_in =
    `{"frame": "standard", "seat width": 400, "hip width": 380, "tyres": "sand", "brakes": "push"}`
  events: List<Text> = [
    bundle("09:00", "mechanic", "long levers", mafraq, `{"brakes": "extended"}`),
  ]
  expect run_calm(sample_with([(mafraq, choices(came_in))]), events)
    == refusal(`workshop.json: chair "Mafraq 9": "colour" is missing`)
}

test "a chair that nobody has repaired has no build, and the day isn't settled" with scenarios {
  events: List<Text> = [bundle("09:10", "front desk", "green", zarqa, `{"colour": "green"}`)]

  printed = """
    == fitter, mechanic, front desk: 1 edit, 0 bundles held

    Chair Mafraq 9
      came in breaking "the brakes reach the tyres"
      no build yet: no set of bundles repairs it

    Chair Zarqa 4
      frame       narrow    as it came in
      seat width  360 mm    as it came in
      hip width   330 mm    as it came in
      tyres       road      as it came in
      brakes      extended  as it came in
      colour      green     "green" (front desk)

    All tablets have the same edits.

    """

  workshop = sample_with([donated(sand_tyres), sample_chair(zarqa)])
  ended = run_calm(workshop, events, each("", "--ways"))
  expect without_tally(ended.stdout) == printed and ended.exit_code == 1 and ended.stderr == ""
}

test "once its only repair is withdrawn, a chair's other bundles are held" with scenarios {
  events: List<Text> = [
    bundle("09:00", "mechanic", "long levers", mafraq, `{"brakes": "extended"}`),
    bundle("09:05", "front desk", "red", mafraq, `{"colour": "red"}`),
    withdrawal("10:00", "mechanic", "long levers"),
  ]

  printed = """
    == fitter, mechanic, front desk: 3 edits, 1 bundle held

    Chair Mafraq 9
      came in breaking "the brakes reach the tyres"
      no build yet: no set of bundles repairs it

      HELD "red" (front desk): colour = red
        breaks "the brakes reach the tyres"
          tyres   sand  as it came in
          brakes  push  as it came in
        gets in if revised to tyres = road
        gets in if revised to brakes = extended

    All tablets have the same edits.

    """

  expect run_calm(sample_with([donated(sand_tyres)]), events, "--until 09:50").exit_code == 0
  ended = run_calm(sample_with([donated(sand_tyres)]), events, "--ways")
  expect without_tally(ended.stdout) == printed and ended.exit_code == 1
}

const overweight = """
  \{"tablets": ["mechanic"], "priorities": ["mechanics"], "parts": \{"frame": "g", "cushion": "g"},
   "rules": [\{"type": "limit", "name": "weight", "add": ["frame", "cushion"], "max": 12000}],
   "chairs": \{"Ajloun 2": \{"frame": 13000, "cushion": 600},
     "Karak 5": \{"frame": 12000, "cushion": 600}}}
  """

test "no way in goes below zero, though one may be zero itself" with scenarios {
  events: List<Text> = [
    bundle("09:00", "mechanic", "light cushion", "Ajloun 2", `{"cushion": 400}`),
    bundle("09:00", "mechanic", "foam cushion", "Karak 5", `{"cushion": 400}`),
  ]

  printed = """
    == mechanic: 2 edits, 2 bundles held

    Chair Ajloun 2
      came in breaking "weight"
      no build yet: no set of bundles repairs it

      HELD "light cushion" (mechanic): cushion = 400 g
        breaks "weight": frame + cushion would be 13400 g, over the maximum of 12000
          cushion  400 g    this bundle
          frame    13000 g  as it came in
        gets in if revised to frame = at most 11600 g

    Chair Karak 5
      came in breaking "weight"
      no build yet: no set of bundles repairs it

      HELD "foam cushion" (mechanic): cushion = 400 g
        breaks "weight": frame + cushion would be 12400 g, over the maximum of 12000
          cushion  400 g    this bundle
          frame    12000 g  as it came in
        gets in if revised to frame = at most 11600 g
        gets in if revised to cushion = 0 g

    All tablets have the same edits.
    Simulated 0 messages, 0 dropped, and 0 crashes.

    """

  expect run_calm(overweight, events, "--ways") == CommandResult { exit_code: 1, stdout: printed }
}

test "a measurement below zero is a mistake in a bundle, a revision or a chair" with scenarios {
  expect run_calm(
    overweight,
    [bundle("09:00", "mechanic", "light cushion", "Ajloun 2", `{"cushion": -1000}`)],
    "--ways",
  ) == refusal(`day.json: 09:00, mechanic: "cushion" can't be below zero`)

  expect run_calm(
    overweight,
    [
      bundle("09:00", "mechanic", "light cushion", "Ajloun 2", `{"cushion": 0}`),
      revision("09:10", "mechanic", "light cushion", `{"cushion": -1}`),
    ],
    "--ways",
  ) == refusal(`day.json: 09:10, mechanic: "cushion" can't be below zero`)

  expect run_calm(overweight.replace(`"frame": 12000`, `"frame": -1`), [], "--ways")
    == refusal(`workshop.json: chair "Karak 5": "frame" can't be below zero`)
}

test "a signed part may go below zero, and the others' runs begin there" with scenarios {
  workshop = """
    \{"tablets": ["mechanic"], "priorities": ["mechanics"],
     "parts": \{"axle offset": "mm", "spacer": "mm"}, "signed": ["axle offset"],
     "rules": [\{"type": "limit", "name": "balance", "add": ["axle offset", "spacer"],
       "min": -30, "max": 20}],
     "chairs": \{"Salt 3": \{"axle offset": -10, "spacer": 10},
       "Madaba 8": \{"axle offset": -10, "spacer": 0}}}
    """

  events: List<Text> = [
    bundle("09:00", "mechanic", "long spacer", "Salt 3", `{"spacer": 45}`),
    bundle("09:00", "mechanic", "axle back", "Madaba 8", `{"axle offset": -25}`),
  ]

  printed = """
    == mechanic: 2 edits, 1 bundle held

    Chair Salt 3
      axle offset  -10 mm  as it came in
      spacer       10 mm   as it came in

      HELD "long spacer" (mechanic): spacer = 45 mm
        breaks "balance": axle offset + spacer would be 35 mm, over the maximum of 20
          spacer       45 mm   this bundle
          axle offset  -10 mm  as it came in
        gets in if revised to axle offset = -75 to -25 mm
        gets in if revised to spacer = at most 30 mm

    Chair Madaba 8
      axle offset  -25 mm  "axle back" (mechanic)
      spacer       0 mm    as it came in

    All tablets have the same edits.
    Simulated 0 messages, 0 dropped, and 0 crashes.

    """

  expect run_calm(workshop, events, "--ways") == CommandResult { exit_code: 1, stdout: printed }
}

// Runs the command on a drawn day, with and without its ways in, and checks all that it prints and
// its exit code.
fn check_day(world: World, faults: Faults, until: Time?) {
  (workshop, day) = (worlds.workshop_json(world), worlds.day_json(world))
  stop = if until is some(end) { "--until {worlds.clock(end.minute)}" } else { "" }
  options =
    "--drop {faults.drop_percent} --crash {faults.crash_percent} --seed {faults.seed} {stop}"
  plain = run_day(workshop, day, options)
  with_ways = run_day(workshop, day, "{options} --ways")
  expect plain.stdout.cut_text("Simulated ").1 == with_ways.stdout.cut_text("Simulated ").1

  // The model has no network, so the same faults are played again to learn which edits arrived.
  again = play(world.tablets.size, read_events(Workshop.read(workshop), day), faults, until)
  counts = again.network.tablets.map(tablet => tablet.logs.map(log => log.size))
  last_minute = until?.minute else (24 * 60)
  for (ended, shows_ways) in [(plain, false), (with_ways, true)] {
    output = without_tally(ended.stdout)
    expect ended.exit_code == printout.check(output, world, last_minute, counts, shows_ways)
    expect ended.stderr == ""
  }
}

test "for any day, faults and stop, the report and the exit code are the model's" (seed: Int)
    with scenarios {
  var rng = random.stream(seed, 1)
  percents: List<Percent> = [0, 0, 5, 20, 60, 100]
  for world in worlds.drawn(seed, 5) {
    faults = Faults {
      seed,
      drop_percent: percents[rng.below(6)],
      crash_percent: percents[rng.below(6)],
    }

    until = Time { minute: worlds.first_minute - 2 + rng.below(50) }
    check_day(world, faults, until)
    check_day(world, faults, none)
  }
}

// What's printed for each of the other chairs, in each group of tablets.
fn other_chairs(world: World, chair: Int, options: Str) -> List<Text> {
  ended = run_day(worlds.workshop_json(world), worlds.day_json(world), options)
  var sections = List<Text>(), is_other = false
  for block in ended.stdout.split_text("\n\n") {
    if not block.starts_with("  HELD ") {
      is_other = block.starts_with("Chair ") and not block.starts_with("Chair chair {chair}\n")
    }

    if is_other { sections.push(block) }
  }

  sections
}

test "however one chair comes in, the others are printed the same" (seed: Int) with scenarios {
  var rng = random.stream(seed, 1)
  for world in worlds.drawn(seed, 5) {
    chair = rng.below(world.chairs.size)
    options = "--ways --until {worlds.clock(worlds.first_minute + rng.below(90))}"
    others = other_chairs(world, chair, options)
    expect others.size >= world.chairs.size - 1
    expect other_chairs(worlds.with_donation(edit rng, world, chair), chair, options) == others
  }
}
