// Measurements at and below zero.
import json
import server/scenarios { CommandResult }
import ../samples { sample_workshop }
import ./helpers { bundle, irbid, irbid_alone, refusal, revision, run_calm, withdrawal }

const overweight = """
  \{"tablets": ["mechanic"], "priorities": ["mechanics"], "parts": \{"frame": "g", "cushion": "g"},
   "rules": [\{"type": "limit", "name": "weight", "add": ["frame", "cushion"], "max": 12000}],
   "chairs": \{"Ajloun 2": \{"frame": 13000, "cushion": 600},
     "Karak 5": \{"frame": 12000, "cushion": 600}}}
  """

test "no way in goes below zero, though one may be zero itself" with scenarios {
  events: List<Text> = [
    bundle("09:00", "mechanic", "light cushion", "Ajloun 2", `{"cushion": 400}`),
    bundle("09:00", "mechanic", "foam cushion", "Karak 5", `{"cushion": 400}`),
  ]

  printed = """
    == mechanic: 2 edits, 2 bundles held

    Chair Ajloun 2
      came in breaking "weight"
      no build yet: no set of bundles repairs it

      HELD "light cushion" (mechanic): cushion = 400 g
        breaks "weight": frame + cushion would be 13400 g, over the maximum of 12000
          cushion  400 g    this bundle
          frame    13000 g  as it came in
        gets in if revised to frame = at most 11600 g

    Chair Karak 5
      came in breaking "weight"
      no build yet: no set of bundles repairs it

      HELD "foam cushion" (mechanic): cushion = 400 g
        breaks "weight": frame + cushion would be 12400 g, over the maximum of 12000
          cushion  400 g    this bundle
          frame    12000 g  as it came in
        gets in if revised to frame = at most 11600 g
        gets in if revised to cushion = 0 g

    All tablets have the same edits.
    Simulated 0 messages, 0 dropped, and 0 crashes.

    """

  expect run_calm(overweight, events, "--ways") == CommandResult { exit_code: 1, stdout: printed }
}

test "a measurement below zero is a mistake in a bundle, a revision or a chair" with scenarios {
  expect run_calm(
    overweight,
    [bundle("09:00", "mechanic", "light cushion", "Ajloun 2", `{"cushion": -1000}`)],
    "--ways",
  ) == refusal(`day.json: 09:00, mechanic: "cushion" can't be below zero`)

  expect run_calm(
    overweight,
    [
      bundle("09:00", "mechanic", "light cushion", "Ajloun 2", `{"cushion": 0}`),
      revision("09:10", "mechanic", "light cushion", `{"cushion": -1}`),
    ],
    "--ways",
  ) == refusal(`day.json: 09:10, mechanic: "cushion" can't be below zero`)

  expect run_calm(overweight.replace(`"frame": 12000`, `"frame": -1`), [], "--ways")
    == refusal(`workshop.json: chair "Karak 5": "frame" can't be below zero`)
}

test "a signed part may go below zero, and the others' runs begin there" with scenarios {
  workshop = """
    \{"tablets": ["mechanic"], "priorities": ["mechanics"],
     "parts": \{"axle offset": "mm", "spacer": "mm"}, "signed": ["axle offset"],
     "rules": [\{"type": "limit", "name": "balance", "add": ["axle offset", "spacer"],
       "min": -30, "max": 20}],
     "chairs": \{"Salt 3": \{"axle offset": -10, "spacer": 10},
       "Madaba 8": \{"axle offset": -10, "spacer": 0}}}
    """

  events: List<Text> = [
    bundle("09:00", "mechanic", "long spacer", "Salt 3", `{"spacer": 45}`),
    bundle("09:00", "mechanic", "axle back", "Madaba 8", `{"axle offset": -25}`),
  ]

  printed = """
    == mechanic: 2 edits, 1 bundle held

    Chair Salt 3
      axle offset  -10 mm  as it came in
      spacer       10 mm   as it came in

      HELD "long spacer" (mechanic): spacer = 45 mm
        breaks "balance": axle offset + spacer would be 35 mm, over the maximum of 20
          spacer       45 mm   this bundle
          axle offset  -10 mm  as it came in
        gets in if revised to axle offset = -75 to -25 mm
        gets in if revised to spacer = at most 30 mm

    Chair Madaba 8
      axle offset  -25 mm  "axle back" (mechanic)
      spacer       0 mm    as it came in

    All tablets have the same edits.
    Simulated 0 messages, 0 dropped, and 0 crashes.

    """

  expect run_calm(workshop, events, "--ways") == CommandResult { exit_code: 1, stdout: printed }
}

test "only a measurement can be signed" with scenarios {
  var workshop = sample_workshop()
  workshop.signed = ["frame"]
  expect run_calm(json.encode(workshop), [])
    == refusal(`workshop.json: signed: "frame" isn't a measurement`)
}

test "a measurement below zero is a mistake even if its bundle is withdrawn" with scenarios {
  events: List<Text> = [
    bundle("09:00", "fitter", "wider seat", irbid, `{"seat width": 440}`),
    revision("09:10", "fitter", "wider seat", `{"seat width": -440}`),
    withdrawal("09:20", "fitter", "wider seat"),
  ]

  expect run_calm(irbid_alone(), events)
    == refusal(`day.json: 09:10, fitter: "seat width" can't be below zero`)
}
