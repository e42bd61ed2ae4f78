// Chairs that come in breaking rules.
import server/scenarios { CommandResult }
import ../parts { Choices, Name, overlay }
import ../samples { choices, sample_workshop }
import ./helpers {
  bundle, irbid, refusal, revision, run_calm, run_day, sample_chair, sample_with, withdrawal,
  without_tally, zarqa,
}

const mafraq = "Mafraq 9"

// A chair that comes in like the sample's Irbid 17, but for these differences.
fn donated(differences: Str, name: Name = mafraq) -> (Name, Choices) {
  (name, overlay(sample_workshop().chairs[irbid], choices(differences)))
}

const sand_tyres = `{"tyres": "sand"}`

test "a repaired chair says what it came in breaking, and the day is settled" with scenarios {
  events: List<Text> = [
    bundle("09:00", "mechanic", "long levers", mafraq, `{"brakes": "extended"}`),
    bundle("09:10", "front desk", "green", zarqa, `{"colour": "green"}`),
  ]

  printed = """
    == fitter, mechanic, front desk: 2 edits, 0 bundles held

    Chair Mafraq 9
      came in breaking "the brakes reach the tyres"
      frame       standard  as it came in
      seat width  400 mm    as it came in
      hip width   380 mm    as it came in
      tyres       sand      as it came in
      brakes      extended  "long levers" (mechanic)
      colour      black     as it came in

    Chair Zarqa 4
      frame       narrow    as it came in
      seat width  360 mm    as it came in
      hip width   330 mm    as it came in
      tyres       road      as it came in
      brakes      extended  as it came in
      colour      green     "green" (front desk)

    All tablets have the same edits.
    Simulated 47 messages, 0 dropped, and 0 crashes.

    """

  expect run_calm(sample_with([donated(sand_tyres), sample_chair(zarqa)]), events)
    == CommandResult { exit_code: 0, stdout: printed }
}

test "several bundles repair several rules, which are named in the workshop's order"
    with scenarios {
  events: List<Text> = [
    bundle("09:00", "mechanic", "road tyres", mafraq, `{"tyres": "road"}`),
    bundle("09:05", "front desk", "red", mafraq, `{"colour": "red"}`),
    bundle("09:10", "fitter", "standard frame", mafraq, `{"frame": "standard"}`),
  ]

  printed = """
    == fitter, mechanic, front desk: 3 edits, 0 bundles held

    Chair Mafraq 9
      came in breaking "the seat fits the frame"
      came in breaking "the brakes reach the tyres"
      frame       standard  "standard frame" (fitter)
      seat width  440 mm    as it came in
      hip width   380 mm    as it came in
      tyres       road      "road tyres" (mechanic)
      brakes      push      as it came in
      colour      red       "red" (front desk)

    All tablets have the same edits.
    Simulated 62 messages, 0 dropped, and 0 crashes.

    """

  workshop = sample_with([donated(`{"frame": "narrow", "seat width": 440, "tyres": "sand"}`)])
  expect run_calm(workshop, events) == CommandResult { exit_code: 0, stdout: printed }
}

test "two bundles share the repair of a limit" with scenarios {
  events: List<Text> = [
    bundle("09:00", "fitter", "wide seat", mafraq, `{"seat width": 490}`),
    bundle("09:20", "mechanic", "wide frame", mafraq, `{"frame": "wide"}`),
  ]

  printed = """
    == fitter, mechanic, front desk: 2 edits, 0 bundles held

    Chair Mafraq 9
      came in breaking "room at the hips"
      frame       wide    "wide frame" (mechanic)
      seat width  490 mm  "wide seat" (fitter)
      hip width   470 mm  as it came in
      tyres       road    as it came in
      brakes      push    as it came in
      colour      black   as it came in

    All tablets have the same edits.
    Simulated 86 messages, 0 dropped, and 0 crashes.

    """

  workshop = sample_with([donated(`{"hip width": 470}`)])
  expect run_calm(workshop, events) == CommandResult { exit_code: 0, stdout: printed }
}

test "a low repair displaces a higher bundle that's in its way" with scenarios {
  events: List<Text> = [
    bundle("09:00", "fitter", "keep the brakes", mafraq, `{"brakes": "push"}`),
    bundle("09:05", "mechanic", "long levers", mafraq, `{"brakes": "extended"}`),
  ]

  printed = """
    == fitter, mechanic, front desk: 2 edits, 1 bundle held

    Chair Mafraq 9
      came in breaking "the brakes reach the tyres"
      frame       standard  as it came in
      seat width  400 mm    as it came in
      hip width   380 mm    as it came in
      tyres       sand      as it came in
      brakes      extended  "long levers" (mechanic)
      colour      black     as it came in

      HELD "keep the brakes" (fitter): brakes = push
        breaks the rule that a part has one value
          brakes  push      this bundle
          brakes  extended  "long levers" (mechanic)
        breaks "the brakes reach the tyres"
          brakes  push  this bundle
          tyres   sand  as it came in
        gets in, ahead of lower bundles, if revised to tyres = road
        gets in if revised to brakes = extended

    All tablets have the same edits.
    Simulated 38 messages, 0 dropped, and 0 crashes.

    """

  expect run_calm(sample_with([donated(sand_tyres)]), events, "--ways")
    == CommandResult { exit_code: 1, stdout: printed }
}

test "a revision may change the repair, which has its ways in like any bundle" with scenarios {
  events: List<Text> = [
    bundle("09:00", "mechanic", "wide frame", mafraq, `{"frame": "wide"}`),
    bundle("09:05", "fitter", "new frame", mafraq, `{"frame": "wide"}`),
    revision("09:30", "fitter", "new frame", `{"frame": "standard"}`),
  ]

  printed = """
    == fitter, mechanic, front desk: 3 edits, 1 bundle held

    Chair Mafraq 9
      came in breaking "the seat fits the frame"
      frame       standard  "new frame" (fitter)
      seat width  440 mm    as it came in
      hip width   380 mm    as it came in
      tyres       road      as it came in
      brakes      push      as it came in
      colour      black     as it came in

      HELD "wide frame" (mechanic): frame = wide
        breaks the rule that a part has one value
          frame  wide      this bundle
          frame  standard  "new frame" (fitter)
        gets in if revised to frame = standard
        gets in if "new frame" (fitter) is withdrawn

    All tablets have the same edits.
    Simulated 117 messages, 0 dropped, and 0 crashes.

    """

  workshop = sample_with([donated(`{"frame": "narrow", "seat width": 440}`)])
  expect run_calm(workshop, events, "--ways") == CommandResult { exit_code: 1, stdout: printed }
}

test "a donated chair with a part missing is still a mistake" with scenarios {
  came_in =
    `{"frame": "standard", "seat width": 400, "hip width": 380, "tyres": "sand", "brakes": "push"}`
  events: List<Text> = [
    bundle("09:00", "mechanic", "long levers", mafraq, `{"brakes": "extended"}`),
  ]
  expect run_calm(sample_with([(mafraq, choices(came_in))]), events)
    == refusal(`workshop.json: chair "Mafraq 9": "colour" is missing`)
}

test "a chair that nobody has repaired has no build, and the day isn't settled" with scenarios {
  events: List<Text> = [bundle("09:10", "front desk", "green", zarqa, `{"colour": "green"}`)]

  printed = """
    == fitter, mechanic, front desk: 1 edit, 0 bundles held

    Chair Mafraq 9
      came in breaking "the brakes reach the tyres"
      no build yet: no set of bundles repairs it

    Chair Zarqa 4
      frame       narrow    as it came in
      seat width  360 mm    as it came in
      hip width   330 mm    as it came in
      tyres       road      as it came in
      brakes      extended  as it came in
      colour      green     "green" (front desk)

    All tablets have the same edits.

    """

  workshop = sample_with([donated(sand_tyres), sample_chair(zarqa)])
  ended = run_calm(workshop, events, each("", "--ways"))
  expect without_tally(ended.stdout) == printed and ended.exit_code == 1 and ended.stderr == ""
}

test "once its only repair is withdrawn, a chair's other bundles are held" with scenarios {
  events: List<Text> = [
    bundle("09:00", "mechanic", "long levers", mafraq, `{"brakes": "extended"}`),
    bundle("09:05", "front desk", "red", mafraq, `{"colour": "red"}`),
    withdrawal("10:00", "mechanic", "long levers"),
  ]

  printed = """
    == fitter, mechanic, front desk: 3 edits, 1 bundle held

    Chair Mafraq 9
      came in breaking "the brakes reach the tyres"
      no build yet: no set of bundles repairs it

      HELD "red" (front desk): colour = red
        breaks "the brakes reach the tyres"
          tyres   sand  as it came in
          brakes  push  as it came in
        gets in if revised to tyres = road
        gets in if revised to brakes = extended

    All tablets have the same edits.

    """

  expect run_calm(sample_with([donated(sand_tyres)]), events, "--until 09:50").exit_code == 0
  ended = run_calm(sample_with([donated(sand_tyres)]), events, "--ways")
  expect without_tally(ended.stdout) == printed and ended.exit_code == 1
}

test "a chair with no build names each rule that it came in breaking" with scenarios {
  came_in = donated(`{"hip width": 400, "tyres": "sand"}`, name: irbid)
  workshop = sample_with([came_in, sample_chair(zarqa)])
  events: List<Text> = [bundle("09:00", "front desk", "green", zarqa, `{"colour": "green"}`)]

  printed = """
    == fitter, mechanic, front desk: 1 edit, 0 bundles held

    Chair Irbid 17
      came in breaking "the brakes reach the tyres"
      came in breaking "room at the hips"
      no build yet: no set of bundles repairs it

    Chair Zarqa 4
      frame       narrow    as it came in
      seat width  360 mm    as it came in
      hip width   330 mm    as it came in
      tyres       road      as it came in
      brakes      extended  as it came in
      colour      green     "green" (front desk)

    All tablets have the same edits.
    Simulated 13 messages, 0 dropped, and 0 crashes.

    """

  expect run_calm(workshop, events, "--ways") == CommandResult { exit_code: 1, stdout: printed }
}

const repair_workshop_file: Str = embed "../../examples/repair-workshop.json"
const repair_day_file: Str = embed "../../examples/repair-day.json"

test "the README's day repairs one chair, and leaves the other with no build" with scenarios {
  printed = """
    == mechanic: 1 edit, 0 bundles held

    Chair Mafraq 9
      came in breaking "the brakes reach the tyres"
      tyres   sand      as it came in
      brakes  extended  "long levers" (mechanic)

    Chair Karak 5
      came in breaking "the brakes reach the tyres"
      no build yet: no set of bundles repairs it

    All tablets have the same edits.
    Simulated 0 messages, 0 dropped, and 0 crashes.

    """

  expect run_day(repair_workshop_file, repair_day_file)
    == CommandResult { exit_code: 1, stdout: printed }
}
