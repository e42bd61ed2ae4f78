// The withdrawals that `--ways` proposes, and what it says they would cost.
import json
import server/scenarios { CommandResult }
import ../compatibility { Table }
import ../samples { sample_workshop, workshop_file }
import ./helpers { bundle, irbid, irbid_alone, run_calm, wide_frame, zarqa }

test "each held bundle's ways in follow its clashes" with scenarios {
  events: List<Text> = [
    bundle("09:10", "mechanic", "narrow frame", irbid, `{"frame": "narrow", "colour": "red"}`),
    bundle("09:20", "fitter", "wider seat", irbid, `{"seat width": 440, "hip width": 415}`),
    bundle("09:30", "mechanic", "desert tyres", irbid, `{"tyres": "sand"}`),
    bundle("09:40", "fitter", "wider seat for Zarqa", zarqa, `{"seat width": 420}`),
  ]

  printed = """
    == fitter, mechanic, front desk: 4 edits, 3 bundles held

    Chair Irbid 17
      frame       standard  as it came in
      seat width  440 mm    "wider seat" (fitter)
      hip width   415 mm    "wider seat" (fitter)
      tyres       road      as it came in
      brakes      push      as it came in
      colour      black     as it came in

      HELD "narrow frame" (mechanic): frame = narrow, colour = red
        breaks "the seat fits the frame"
          frame       narrow  this bundle
          seat width  440 mm  "wider seat" (fitter)
        gets in if revised to frame = standard or wide
        gets in if "wider seat" (fitter) is withdrawn
          but the rider's hip width would go from 415 mm to 380 mm

      HELD "desert tyres" (mechanic): tyres = sand
        breaks "the brakes reach the tyres"
          tyres   sand  this bundle
          brakes  push  as it came in
        gets in if revised to tyres = road
        gets in if revised to brakes = extended

    Chair Zarqa 4
      frame       narrow    as it came in
      seat width  360 mm    as it came in
      hip width   330 mm    as it came in
      tyres       road      as it came in
      brakes      extended  as it came in
      colour      black     as it came in

      HELD "wider seat for Zarqa" (fitter): seat width = 420 mm
        breaks "the seat fits the frame"
          seat width  420 mm  this bundle
          frame       narrow  as it came in
        breaks "room at the hips": seat width - hip width would be 90 mm, over the maximum of 80
          seat width  420 mm  this bundle
          hip width   330 mm  as it came in
        gets in if revised to seat width = 340 to 400 mm

    All tablets have the same edits.
    Simulated 122 messages, 0 dropped, and 0 crashes.

    """

  expect run_calm(workshop_file, events, "--ways")
    == CommandResult { exit_code: 1, stdout: printed }
}

test "a withdrawal names the bundles that it would hold, and there may be no way in"
    with scenarios {
  events: List<Text> = [
    bundle("09:00", "fitter", "wide seat", irbid, `{"seat width": 480, "hip width": 450}`),
    bundle("09:05", "mechanic", "wide frame", irbid, `{"frame": "wide"}`),
    bundle("09:10", "front desk", "slim seat", irbid, `{"seat width": 420}`),
    bundle("09:20", "front desk", "racer", irbid, `{"frame": "narrow", "tyres": "sand"}`),
  ]

  printed = """
    == fitter, mechanic, front desk: 4 edits, 2 bundles held

    Chair Irbid 17
      frame       wide    "wide frame" (mechanic)
      seat width  480 mm  "wide seat" (fitter)
      hip width   450 mm  "wide seat" (fitter)
      tyres       road    as it came in
      brakes      push    as it came in
      colour      black   as it came in

      HELD "slim seat" (front desk): seat width = 420 mm
        breaks the rule that a part has one value
          seat width  420 mm  this bundle
          seat width  480 mm  "wide seat" (fitter)
        breaks "the seat fits the frame"
          seat width  420 mm  this bundle
          frame       wide    "wide frame" (mechanic)
        breaks "room at the hips": seat width - hip width would be -30 mm, under the minimum of 10
          seat width  420 mm  this bundle
          hip width   450 mm  "wide seat" (fitter)
        gets in if revised to seat width = 480 mm
        gets in if "wide seat" (fitter) is withdrawn, which would hold "wide frame" (mechanic)
          but the rider's hip width would go from 450 mm to 380 mm
        gets in if "wide frame" (mechanic) is withdrawn, which would hold "wide seat" (fitter)

      HELD "racer" (front desk): frame = narrow, tyres = sand
        breaks the rule that a part has one value
          frame  narrow  this bundle
          frame  wide    "wide frame" (mechanic)
        breaks "the seat fits the frame"
          frame       narrow  this bundle
          seat width  480 mm  "wide seat" (fitter)
        breaks "the brakes reach the tyres"
          tyres   sand  this bundle
          brakes  push  as it came in
        no simple way in

    All tablets have the same edits.
    Simulated 100 messages, 0 dropped, and 0 crashes.

    """

  expect run_calm(irbid_alone(), events, "--ways")
    == CommandResult { exit_code: 1, stdout: printed }
}

test "a withdrawal shows each of its rider measurements that would change, in the parts' order"
    with scenarios {
  var workshop = sample_workshop()
  workshop.parts["thigh length"] = :measured_in("mm")
  workshop.rider = ["thigh length", "hip width"]
  workshop.chairs.swap_remove(zarqa)
  workshop.chairs[irbid]["thigh length"] = :amount(450)

  old_form = `{"frame": "standard", "seat width": 420, "hip width": 400}`
  events: List<Text> = [
    bundle(
      "09:00",
      "fitter",
      "refit",
      irbid,
      `{"thigh length": 480, "seat width": 480, "hip width": 450}`,
    ),
    bundle("09:10", "mechanic", "wide frame", irbid, wide_frame),
    bundle("09:20", "front desk", "old form", irbid, old_form),
  ]

  printed = """
    == fitter, mechanic, front desk: 3 edits, 1 bundle held

    Chair Irbid 17
      frame         wide    "wide frame" (mechanic)
      seat width    480 mm  "refit" (fitter)
      hip width     450 mm  "refit" (fitter)
      tyres         road    as it came in
      brakes        push    as it came in
      colour        black   as it came in
      thigh length  480 mm  "refit" (fitter)

      HELD "old form" (front desk): frame = standard, seat width = 420 mm, hip width = 400 mm
        breaks the rule that a part has one value
          frame  standard  this bundle
          frame  wide      "wide frame" (mechanic)
        breaks the rule that a part has one value
          seat width  420 mm  this bundle
          seat width  480 mm  "refit" (fitter)
        breaks the rule that a part has one value
          hip width  400 mm  this bundle
          hip width  450 mm  "refit" (fitter)
        gets in if "refit" (fitter) is withdrawn, which would hold "wide frame" (mechanic)
          but the rider's hip width would go from 450 mm to 400 mm
          but the rider's thigh length would go from 480 mm to 450 mm
        gets in if "wide frame" (mechanic) is withdrawn, which would hold "refit" (fitter)

    All tablets have the same edits.
    Simulated 84 messages, 0 dropped, and 0 crashes.

    """

  expect run_calm(json.encode(workshop), events, "--ways")
    == CommandResult { exit_code: 1, stdout: printed }
}

test "a rider measurement isn't shown if it stays, or the withdrawn bundle didn't choose it"
    with scenarios {
  new_rider = `{"frame": "standard", "seat width": 430, "hip width": 400}`
  events: List<Text> = [
    bundle("09:00", "fitter", "same hips", irbid, `{"seat width": 440, "hip width": 380}`),
    bundle("09:10", "mechanic", "narrow frame", irbid, `{"frame": "narrow"}`),
    bundle("09:20", "fitter", "keep the frame", zarqa, `{"frame": "narrow"}`),
    bundle("09:30", "mechanic", "new rider", zarqa, new_rider),
  ]

  printed = """
    == fitter, mechanic, front desk: 4 edits, 2 bundles held

    Chair Irbid 17
      frame       standard  as it came in
      seat width  440 mm    "same hips" (fitter)
      hip width   380 mm    "same hips" (fitter)
      tyres       road      as it came in
      brakes      push      as it came in
      colour      black     as it came in

      HELD "narrow frame" (mechanic): frame = narrow
        breaks "the seat fits the frame"
          frame       narrow  this bundle
          seat width  440 mm  "same hips" (fitter)
        gets in if revised to frame = standard or wide
        gets in if "same hips" (fitter) is withdrawn

    Chair Zarqa 4
      frame       narrow    "keep the frame" (fitter)
      seat width  360 mm    as it came in
      hip width   330 mm    as it came in
      tyres       road      as it came in
      brakes      extended  as it came in
      colour      black     as it came in

      HELD "new rider" (mechanic): frame = standard, seat width = 430 mm, hip width = 400 mm
        breaks the rule that a part has one value
          frame  standard  this bundle
          frame  narrow    "keep the frame" (fitter)
        gets in if "keep the frame" (fitter) is withdrawn

    All tablets have the same edits.
    Simulated 128 messages, 0 dropped, and 0 crashes.

    """

  expect run_calm(workshop_file, events, "--ways")
    == CommandResult { exit_code: 1, stdout: printed }
}

test "no withdrawal is proposed if two higher bundles made the choice" with scenarios {
  events: List<Text> = [
    bundle("09:00", "fitter", "red", irbid, `{"colour": "red"}`, priority: "preference"),
    bundle("09:05", "mechanic", "red", irbid, `{"colour": "red"}`, priority: "preference"),
    bundle("09:10", "front desk", "green", irbid, `{"colour": "green"}`),
  ]

  printed = """
    == fitter, mechanic, front desk: 3 edits, 1 bundle held

    Chair Irbid 17
      frame       standard  as it came in
      seat width  400 mm    as it came in
      hip width   380 mm    as it came in
      tyres       road      as it came in
      brakes      push      as it came in
      colour      red       "red" (fitter), "red" (mechanic)

      HELD "green" (front desk): colour = green
        breaks the rule that a part has one value
          colour  green  this bundle
          colour  red    "red" (fitter) and 1 more
        gets in if revised to colour = red

    All tablets have the same edits.
    Simulated 70 messages, 0 dropped, and 0 crashes.

    """

  expect run_calm(irbid_alone(), events, "--ways")
    == CommandResult { exit_code: 1, stdout: printed }
}

test "a withdrawal shows a rider's option that would change, as it does a measurement"
    with scenarios {
  var workshop = sample_workshop()
  workshop.chairs.swap_remove(zarqa)
  for part in ["strong hand", "lever side"] {
    workshop.parts[part] = :options(["left", "right"])
    workshop.chairs[irbid][part] = :option("right")
  }

  workshop.rider.push("strong hand")
  workshop.rules.push(:table(Table {
    name: "the lever is by the strong hand",
    parts: ["strong hand", "lever side"],
    rows: [[:only("left"), :only("left")], [:only("right"), :only("right")]],
  }))

  events: List<Text> = [
    bundle(
      "09:00",
      "fitter",
      "left-handed",
      irbid,
      `{"strong hand": "left", "lever side": "left"}`,
    ),
    bundle("09:10", "mechanic", "stock lever", irbid, `{"lever side": "right"}`),
  ]

  printed = """
    == fitter, mechanic, front desk: 2 edits, 1 bundle held

    Chair Irbid 17
      frame        standard  as it came in
      seat width   400 mm    as it came in
      hip width    380 mm    as it came in
      tyres        road      as it came in
      brakes       push      as it came in
      colour       black     as it came in
      strong hand  left      "left-handed" (fitter)
      lever side   left      "left-handed" (fitter)

      HELD "stock lever" (mechanic): lever side = right
        breaks the rule that a part has one value
          lever side  right  this bundle
          lever side  left   "left-handed" (fitter)
        breaks "the lever is by the strong hand"
          lever side   right  this bundle
          strong hand  left   "left-handed" (fitter)
        gets in if revised to lever side = left
        gets in if "left-handed" (fitter) is withdrawn
          but the rider's strong hand would go from left to right

    All tablets have the same edits.
    Simulated 48 messages, 0 dropped, and 0 crashes.

    """

  expect run_calm(json.encode(workshop), events, "--ways")
    == CommandResult { exit_code: 1, stdout: printed }
}
