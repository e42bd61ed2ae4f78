// Names that are shared between tablets, or pasted in with direction marks.
import server/scenarios { CommandResult }
import ./helpers {
  bundle, irbid, irbid_alone, refusal, run_calm, wide_frame, wide_seat, withdrawal,
}

test "two tablets can use one name, and each withdraws only its own" with scenarios {
  ended = run_calm(irbid_alone(), [
    bundle("09:00", "fitter", "refit", irbid, wide_seat),
    bundle("09:10", "mechanic", "refit", irbid, wide_frame),
    withdrawal("10:00", "mechanic", "refit"),
  ])

  expect ended == CommandResult {
    exit_code: 1,
    stdout: """
      == fitter, mechanic, front desk: 3 edits, 1 bundle held

      Chair Irbid 17
        frame       standard  as it came in
        seat width  400 mm    as it came in
        hip width   380 mm    as it came in
        tyres       road      as it came in
        brakes      push      as it came in
        colour      black     as it came in

        HELD "refit" (fitter): seat width = 480 mm, hip width = 450 mm
          breaks "the seat fits the frame"
            seat width  480 mm    this bundle
            frame       standard  as it came in

      All tablets have the same edits.
      Simulated 214 messages, 0 dropped, and 0 crashes.

      """,
  }
}

test "pasted Arabic names are read without their direction marks" with scenarios {
  events = [
    bundle("09:00", "fitter", `\u202bمقعد أوسع\u202c`, "إربد", `{"seat width\u200e": 420}`),
    bundle("09:10", "mechanic", "طلاء", `إربد\u061c`, `{"colour": "\u2066red\u2069"}`),
    withdrawal("09:20", "mechanic", `طلاء\u200f`),
  ]

  // The mark goes into the file's text, since no Workshop can hold one.
  ended = run_calm(irbid_alone().replace(irbid, each(`\u200fإربد`, "\u{200f}إربد")), events)
  expect ended == CommandResult {
    exit_code: 0,
    stdout: """
      == fitter, mechanic, front desk: 3 edits, 0 bundles held

      Chair إربد
        frame       standard  as it came in
        seat width  420 mm    "مقعد أوسع" (fitter)
        hip width   380 mm    as it came in
        tyres       road      as it came in
        brakes      push      as it came in
        colour      black     as it came in

      All tablets have the same edits.
      Simulated 95 messages, 0 dropped, and 0 crashes.

      """,
  }
}

test "a direction mark doesn't make a withdrawn bundle's name new" with scenarios {
  ended = run_calm(irbid_alone(), [
    bundle("09:00", "fitter", "refit", irbid, wide_seat),
    withdrawal("09:30", "fitter", "refit"),
    bundle("10:00", "fitter", `refit\u200f`, irbid, wide_seat),
  ])

  expect ended == refusal(`day.json: 10:00, fitter: there's already a bundle "refit"`)
}
