import json
import ./samples { choices, hip_room, seat_fits_frame }
import ./values { common_values }

fn amounts(rule: Rule, part: Text, build: Str) -> Text {
  json.encode(common_values(:measured_in("mm"), leeway(rule, part, choices(build)), []))
}

test "a table leaves the cells of the rows that the other parts are in" {
  build = `{"frame": "wide", "seat": 390}`
  expect amounts(seat_fits_frame(), "seat", build) == `[{"min":380,"max":520}]`
  expect json.encode(leeway(seat_fits_frame(), "frame", choices(build)))
    == `[["narrow",["standard","wide"]]]`
}

test "a limit leaves the amounts that keep its total within both bounds" {
  build = `{"seat": 480, "hips": 380}`
  expect amounts(hip_room(), "seat", build) == `[{"min":390,"max":460}]`
  expect amounts(hip_room(), "hips", build) == `[{"min":400,"max":470}]`
}

test "the largest measurements and bounds don't overflow" {
  build = each(`{"a": -2147483648, "b": 2147483647}`, `{"a": 2147483647, "b": -2147483648}`)
  part = each("a", "b")
  limit = Limit { name: "r", add: ["a"], subtract: ["b"] }
  (lowest, highest) = (Int.min_value(), Int.max_value())
  expect amounts(:limit(Limit { ..limit, min: lowest, max: highest }), part, build)
    == `[{"min":-2147483648,"max":2147483647}]`
  expect amounts(:limit(Limit { ..limit, min: highest }), part, build) == "[]"
  expect amounts(:limit(Limit { ..limit, max: lowest }), part, build) == "[]"
}

type Times = Size where it <= 3

test "a part may be in a limit several times, and on both sides" (
  added: Times,
  subtracted: Times,
  low: i8?,
  high: i8?,
) {
  rule = Rule.limit(Limit {
    name: "r",
    add: List.filled(added, "a") + ["b"],
    subtract: List.filled(subtracted, "a"),
    min: low.map(bound => Int(bound)),
    max: high.map(bound => Int(bound)),
  })

  sets = leeway(rule, "a", choices(`{"a": 3, "b": -7}`))
  for amount in -140..140 {
    expect sets.all(set => set.any(cell => cell.admits(:amount(i32(amount)))))
      == rule.allows(choices("\{\"a\": {amount}, \"b\": -7}"))
  }
}
