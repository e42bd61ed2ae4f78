// The revisions that `--ways` proposes.
import server/scenarios { CommandResult }
import ./helpers { bundle, irbid, irbid_alone, revision, run_calm }

test "a revision may get a bundle in ahead of lower ones" with scenarios {
  events: List<Text> = [
    bundle("09:00", "fitter", "wide seat", irbid, `{"seat width": 480, "hip width": 450}`),
    bundle("09:10", "front desk", "slim seat", irbid, `{"seat width": 420}`),
  ]

  printed = """
    == fitter, mechanic, front desk: 2 edits, 1 bundle held

    Chair Irbid 17
      frame       standard  as it came in
      seat width  420 mm    "slim seat" (front desk)
      hip width   380 mm    as it came in
      tyres       road      as it came in
      brakes      push      as it came in
      colour      black     as it came in

      HELD "wide seat" (fitter): seat width = 480 mm, hip width = 450 mm
        breaks the rule that a part has one value
          seat width  480 mm  this bundle
          seat width  420 mm  "slim seat" (front desk)
        breaks "the seat fits the frame"
          seat width  480 mm    this bundle
          frame       standard  as it came in
        gets in, ahead of lower bundles, if revised to frame = wide
        gets in, ahead of lower bundles, if revised to seat width = 460 mm

    All tablets have the same edits.
    Simulated 48 messages, 0 dropped, and 0 crashes.

    """

  expect run_calm(irbid_alone(), events, "--ways")
    == CommandResult { exit_code: 1, stdout: printed }
}

test "a bundle that's revised as its way in says is accepted" with scenarios {
  events: List<Text> = [
    bundle("09:00", "fitter", "wide seat", irbid, `{"seat width": 480, "hip width": 450}`),
    bundle("09:10", "front desk", "slim seat", irbid, `{"seat width": 420}`),
    revision("10:00", "fitter", "wide seat", `{"frame": "wide"}`),
  ]

  printed = """
    == fitter, mechanic, front desk: 3 edits, 1 bundle held

    Chair Irbid 17
      frame       wide    "wide seat" (fitter)
      seat width  480 mm  "wide seat" (fitter)
      hip width   450 mm  "wide seat" (fitter)
      tyres       road    as it came in
      brakes      push    as it came in
      colour      black   as it came in

      HELD "slim seat" (front desk): seat width = 420 mm
        breaks the rule that a part has one value
          seat width  420 mm  this bundle
          seat width  480 mm  "wide seat" (fitter)
        breaks "the seat fits the frame"
          seat width  420 mm  this bundle
          frame       wide    "wide seat" (fitter)
        breaks "room at the hips": seat width - hip width would be -30 mm, under the minimum of 10
          seat width  420 mm  this bundle
          hip width   450 mm  "wide seat" (fitter)
        gets in if revised to seat width = 480 mm
        gets in if "wide seat" (fitter) is withdrawn
          but the rider's hip width would go from 450 mm to 380 mm

    All tablets have the same edits.
    Simulated 209 messages, 0 dropped, and 0 crashes.

    """

  expect run_calm(irbid_alone(), events, "--ways")
    == CommandResult { exit_code: 1, stdout: printed }
}

test "each group's ways in come from its own edits, and an unsaved revision is listed"
    with scenarios {
  events: List<Text> = [
    bundle("09:00", "mechanic", "desert tyres", irbid, `{"tyres": "sand"}`),
    `{"at": "09:40", "tablet": "mechanic", "do": "go_offline"}`,
    revision("09:50", "mechanic", "desert tyres", `{"brakes": "extended"}`),
    revision("10:00", "mechanic", "desert tyres", `{"colour": "red"}`),
    `{"at": "10:00", "tablet": "mechanic", "do": "crash"}`,
  ]

  printed = """
    == fitter, front desk: 1 edit, 1 bundle held

    Chair Irbid 17
      frame       standard  as it came in
      seat width  400 mm    as it came in
      hip width   380 mm    as it came in
      tyres       road      as it came in
      brakes      push      as it came in
      colour      black     as it came in

      HELD "desert tyres" (mechanic): tyres = sand
        breaks "the brakes reach the tyres"
          tyres   sand  this bundle
          brakes  push  as it came in
        gets in if revised to tyres = road
        gets in if revised to brakes = extended

    == mechanic (offline): 2 edits, 0 bundles held

    Chair Irbid 17
      frame       standard  as it came in
      seat width  400 mm    as it came in
      hip width   380 mm    as it came in
      tyres       sand      "desert tyres" (mechanic)
      brakes      extended  "desert tyres" (mechanic)
      colour      black     as it came in

    Not saved yet on mechanic: the revision of "desert tyres".
    The tablets have different edits, so these builds may still change.
    Simulated 176 messages, 23 dropped, and 1 crash.

    """

  expect run_calm(irbid_alone(), events, "--until 10:02 --ways")
    == CommandResult { exit_code: 1, stdout: printed }
}

test "measurements are proposed in the longest runs" with scenarios {
  workshop = """
    \{"tablets": ["fitter", "mechanic"], "priorities": ["posture", "mechanics"],
     "parts": \{"seat depth": "mm", "thigh length": "mm",
       "back": ["sling", "rigid"], "back height": "mm"},
     "rules": [
       \{"type": "limit", "name": "room behind the knee",
        "add": ["thigh length"], "subtract": ["seat depth"], "min": 30},
       \{"type": "table", "name": "backs in stock", "parts": ["back", "back height"], "rows": [
         ["sling", \{"min": 300, "max": 350}], ["sling", \{"min": 351, "max": 380}],
         ["sling", \{"min": 420, "max": 420}], ["rigid", \{"min": 400, "max": 500}]]}],
     "chairs": \{"Mafraq 2":
       \{"seat depth": 400, "thigh length": 450, "back": "sling", "back height": 340}}}
    """

  events: List<Text> = [
    bundle("09:00", "fitter", "deep seat", "Mafraq 2", `{"seat depth": 440}`),
    bundle("09:10", "mechanic", "tall back", "Mafraq 2", `{"back height": 400}`),
  ]

  printed = """
    == fitter, mechanic: 2 edits, 2 bundles held

    Chair Mafraq 2
      seat depth    400 mm  as it came in
      thigh length  450 mm  as it came in
      back          sling   as it came in
      back height   340 mm  as it came in

      HELD "deep seat" (fitter): seat depth = 440 mm
        breaks "room behind the knee": thigh length - seat depth would be 10 mm, under the minimum of 30
          seat depth    440 mm  this bundle
          thigh length  450 mm  as it came in
        gets in if revised to seat depth = at most 420 mm
        gets in if revised to thigh length = at least 470 mm

      HELD "tall back" (mechanic): back height = 400 mm
        breaks "backs in stock"
          back height  400 mm  this bundle
          back         sling   as it came in
        gets in if revised to back = rigid
        gets in if revised to back height = 300 to 380 mm or 420 mm

    All tablets have the same edits.
    Simulated 29 messages, 0 dropped, and 0 crashes.

    """

  expect run_calm(workshop, events, "--ways") == CommandResult { exit_code: 1, stdout: printed }
}
