// Revising a bundle.
import server/scenarios { CommandResult }
import ./helpers {
  bundle, irbid, irbid_alone, refusal, revision, run_calm, wide_frame, wide_seat, withdrawal,
}

test "each tablet revises its own bundle, which keeps its place" with scenarios {
  ended = run_calm(irbid_alone(), [
    bundle("09:00", "fitter", "refit", irbid, `{"seat width": 420, "hip width": 400}`),
    bundle("09:05", "fitter", "second look", irbid, `{"seat width": 430}`),
    bundle("09:10", "mechanic", "refit", irbid, `{"tyres": "sand"}`),
    revision("09:20", "fitter", "refit", `{"seat width": 440, "colour": "green"}`),
    revision("09:20", "fitter", "refit", `{"seat width": 450}`),
    revision("09:30", "mechanic", "refit", `{"brakes": "extended"}`),
    withdrawal("09:40", "mechanic", "refit"),
  ])

  expect ended == CommandResult {
    exit_code: 1,
    stdout: """
      == fitter, mechanic, front desk: 7 edits, 1 bundle held

      Chair Irbid 17
        frame       standard  as it came in
        seat width  450 mm    "refit" (fitter)
        hip width   400 mm    "refit" (fitter)
        tyres       road      as it came in
        brakes      push      as it came in
        colour      green     "refit" (fitter)

        HELD "second look" (fitter): seat width = 430 mm
          breaks the rule that a part has one value
            seat width  430 mm  this bundle
            seat width  450 mm  "refit" (fitter)

      All tablets have the same edits.
      Simulated 161 messages, 0 dropped, and 0 crashes.

      """,
  }
}

test "revising another tablet's bundle is a mistake" with scenarios {
  events = [
    bundle("09:00", "fitter", "wide seat", irbid, wide_seat),
    revision("10:00", "mechanic", "wide seat", wide_frame),
  ]

  expect run_calm(irbid_alone(), events, each("", "--ways"))
    == refusal(`day.json: 10:00, mechanic: this tablet has no bundle "wide seat" to revise`)
}
