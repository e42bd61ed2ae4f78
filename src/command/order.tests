// Which bundles get in, by the agreed order.
import server/scenarios { CommandResult }
import ./helpers { bundle, irbid, irbid_alone, run_calm, wide_frame, wide_seat }

// The report on a chair that gets the wide frame and seat. `choosers` go with its first three rows.
fn report(counts: Str, choosers: (Str, Str, Str), colour: Str, held: Str, messages: Int) -> Text {
  """
    == fitter, mechanic, front desk: {counts} held

    Chair Irbid 17
      frame       wide    {choosers.0}
      seat width  480 mm  {choosers.1}
      hip width   450 mm  {choosers.2}
      tyres       road    as it came in
      brakes      push    as it came in
      colour      {colour}
    {held}
    All tablets have the same edits.
    Simulated {messages} messages, 0 dropped, and 0 crashes.

    """
}

const by_fitter = `"wider seat" (fitter)`
const still_black = "black   as it came in"

test "a posture bundle gets in with the frame that it needs, and keeps its seat" with scenarios {
  both = [
    bundle("09:00", "fitter", "wider seat", irbid, wide_seat),
    bundle("09:10", "mechanic", "wide frame", irbid, wide_frame),
  ]

  slim_seat = bundle("09:20", "front desk", "slim seat", irbid, `{"seat width": 420}`)
  choosers = (`"wide frame" (mechanic)`, by_fitter, by_fitter)
  held = """

      HELD "slim seat" (front desk): seat width = 420 mm
        breaks the rule that a part has one value
          seat width  420 mm  this bundle
          seat width  480 mm  "wider seat" (fitter)
        breaks "the seat fits the frame"
          seat width  420 mm  this bundle
          frame       wide    "wide frame" (mechanic)
        breaks "room at the hips": seat width - hip width would be -30 mm, under the minimum of 10
          seat width  420 mm  this bundle
          hip width   450 mm  "wider seat" (fitter)

    """

  expect run_calm(irbid_alone(), [both[0], both[1], slim_seat]) == CommandResult {
    exit_code: 1,
    stdout: report("3 edits, 1 bundle", choosers, still_black, held, 84),
  }

  expect run_calm(irbid_alone(), both) == CommandResult {
    exit_code: 0,
    stdout: report("2 edits, 0 bundles", choosers, still_black, "", 48),
  }
}

test "three bundles that only fit all together are accepted" with scenarios {
  choosers = (`"wide frame" (mechanic)`, `"wider seat" (front desk)`, `"new hips" (fitter)`)
  ended = run_calm(irbid_alone(), [
    bundle("09:00", "fitter", "new hips", irbid, `{"hip width": 450}`),
    bundle("09:10", "mechanic", "wide frame", irbid, wide_frame),
    bundle("09:20", "front desk", "wider seat", irbid, `{"seat width": 480}`),
  ])

  expect ended == CommandResult {
    exit_code: 0,
    stdout: report("3 edits, 0 bundles", choosers, still_black, "", 84),
  }
}

test "a low bundle displaces a middle one only as a high one's last way in" with scenarios {
  three = [
    bundle("09:00", "fitter", "wider seat", irbid, wide_seat),
    bundle("09:10", "mechanic", "red paint", irbid, `{"colour": "red"}`),
    bundle("09:20", "front desk", "wide in green", irbid, `{"frame": "wide", "colour": "green"}`),
  ]

  other_way = bundle("09:30", "front desk", "wide in any colour", irbid, wide_frame)
  red_is_held = """

      HELD "red paint" (mechanic): colour = red
        breaks the rule that a part has one value
          colour  red    this bundle
          colour  green  "wide in green" (front desk)

    """
  green_is_held = """

      HELD "wide in green" (front desk): frame = wide, colour = green
        breaks the rule that a part has one value
          colour  green  this bundle
          colour  red    "red paint" (mechanic)

    """

  green = (`"wide in green" (front desk)`, by_fitter, by_fitter)
  expect run_calm(irbid_alone(), three) == CommandResult {
    exit_code: 1,
    stdout: report("3 edits, 1 bundle", green, "green   {green.0}", red_is_held, 84),
  }

  red = (`"wide in any colour" (front desk)`, by_fitter, by_fitter)
  expect run_calm(irbid_alone(), [three[0], three[1], three[2], other_way]) == CommandResult {
    exit_code: 1,
    stdout: report("4 edits, 1 bundle", red, `red     "red paint" (mechanic)`, green_is_held, 117),
  }
}

test "work just after midnight is the oldest of the day" with scenarios {
  events: List<Text> = [
    bundle("23:50", "fitter", "red", irbid, `{"colour": "red"}`, priority: "preference"),
    bundle("00:10", "fitter", "green", irbid, `{"colour": "green"}`, priority: "preference"),
  ]

  printed = """
    == fitter, mechanic, front desk: 2 edits, 1 bundle held

    Chair Irbid 17
      frame       standard  as it came in
      seat width  400 mm    as it came in
      hip width   380 mm    as it came in
      tyres       road      as it came in
      brakes      push      as it came in
      colour      green     "green" (fitter)

      HELD "red" (fitter): colour = red
        breaks the rule that a part has one value
          colour  red    this bundle
          colour  green  "green" (fitter)

    All tablets have the same edits.
    Simulated 4,496 messages, 0 dropped, and 0 crashes.

    """

  expect run_calm(irbid_alone(), events) == CommandResult { exit_code: 1, stdout: printed }
}
