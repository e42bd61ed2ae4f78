// The command's options, its simulated faults and its exit codes.
import server/scenarios { CommandResult }
import ../main { run_tool }
import ../samples { day_file, workshop_file }
import ./helpers {
  bundle, irbid, irbid_alone, refusal, run_calm, run_day, withdrawal, without_tally,
}

const end_of_day = """
  == fitter, mechanic, front desk: 5 edits, 1 bundle held

  Chair Irbid 17
    frame       standard  as it came in
    seat width  440 mm    "wider seat" (fitter)
    hip width   415 mm    "wider seat" (fitter)
    tyres       road      as it came in
    brakes      push      as it came in
    colour      black     as it came in

    HELD "narrow frame" (mechanic): frame = narrow, colour = red
      breaks "the seat fits the frame"
        frame       narrow  this bundle
        seat width  440 mm  "wider seat" (fitter)

  Chair Zarqa 4
    frame       narrow    as it came in
    seat width  360 mm    as it came in
    hip width   330 mm    as it came in
    tyres       sand      "desert tyres" (mechanic)
    brakes      extended  as it came in
    colour      black     as it came in

  All tablets have the same edits.

  """

test "the sample day ends the same way, whatever the faults" with scenarios {
  options = each("", "--drop 0 --crash 0", "--drop 70 --seed 2", "--crash 20 --seed -3")
  ended = run_day(workshop_file, day_file, options)
  expect without_tally(ended.stdout) == end_of_day
  expect ended.exit_code == 1 and ended.stderr == ""
}

test "while the mechanic is offline, each side's bundles fit" with scenarios {
  midway = run_day(workshop_file, day_file, "--until 10:30")
  expect midway.stdout.lines().filter(line => line.starts_with("==")) == [
    "== fitter, front desk: 2 edits, 0 bundles held",
    "== mechanic (offline): 2 edits, 0 bundles held",
  ]
  expect midway.stdout.contains("The tablets have different edits") and midway.exit_code == 1
}

test "an edit that was never saved is reported" with scenarios {
  ended = run_day(workshop_file, day_file, "--crash 100")
  expect ended.stdout.contains("Not saved yet on fitter: the bundle \"wider seat\".\n")
  expect ended.exit_code == 1
}

test "once every clash is resolved, the exit code is 0" with scenarios {
  last = withdrawal("14:00", "mechanic", "narrow frame")
  ended = run_day(workshop_file, day_file.replace("[", "[{last},"))
  expect ended.exit_code == 0 and not ended.stdout.contains("HELD")
}

test "a seed repeats its faults, and another gives others" with scenarios {
  expect run_day(workshop_file, day_file, "--seed 5")
    == run_day(workshop_file, day_file, "--seed 5")
  expect run_day(workshop_file, day_file, "--seed 5")
    != run_day(workshop_file, day_file, "--seed 6")
}

test "a mistake in a file or an option is named, and nothing is printed" with scenarios {
  expect run_tool("nowhere day.json", [("day.json", day_file.bytes)])
    == refusal("nowhere: no such file or folder")
  expect run_day(workshop_file, day_file, "--drop 101")
    == refusal("--drop must be 0 to 100 (see --help)")
  expect run_day(workshop_file, day_file.replace("red", "blue"))
    == refusal(`day.json: 09:10, mechanic: "colour" has no option "blue"`)
}

test "a tablet that stays offline leaves the day unsettled, though nothing is held" with scenarios {
  events: List<Text> = [
    `{"at": "09:00", "tablet": "mechanic", "do": "go_offline"}`,
    bundle("09:10", "mechanic", "narrow frame", irbid, `{"frame": "narrow"}`),
    bundle("09:20", "fitter", "wider seat", irbid, `{"seat width": 440}`),
  ]

  printed = """
    == fitter, front desk: 1 edit, 0 bundles held

    Chair Irbid 17
      frame       standard  as it came in
      seat width  440 mm    "wider seat" (fitter)
      hip width   380 mm    as it came in
      tyres       road      as it came in
      brakes      push      as it came in
      colour      black     as it came in

    == mechanic (offline): 1 edit, 0 bundles held

    Chair Irbid 17
      frame       narrow  "narrow frame" (mechanic)
      seat width  400 mm  as it came in
      hip width   380 mm  as it came in
      tyres       road    as it came in
      brakes      push    as it came in
      colour      black   as it came in

    The tablets have different edits, so these builds may still change.
    Simulated 53 messages, 25 dropped, and 0 crashes.

    """

  expect run_calm(irbid_alone(), events) == CommandResult { exit_code: 1, stdout: printed }
}

test "the faults are counted" with scenarios {
  tally = "Simulated 554 messages, 452 dropped, and 59 crashes.\n"
  expect run_day(workshop_file, day_file, "--drop 70 --crash 10 --seed 2")
    == CommandResult { exit_code: 1, stdout: end_of_day + tally }
}
