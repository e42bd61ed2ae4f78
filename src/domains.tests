import json
import ./samples { choices, hip_room, seat_fits_frame }

fn domains(text: Str) -> Domains {
  lists = json.decode_strict<Map<Text, List<Value?>>>(text)
  Domains { values: Map.of_pairs(lists.map((part, list) => (part, Set.of(list)))), changed: Set() }
}

fn narrowed(text: Str, rule: Rule) -> Text {
  var left = domains(text)
  if not left.narrow(rule) { return "nothing" }
  for part, values in domains(text).values {
    expect left.changed.has(part) == (left.values[part] != values)
  }

  json.encode(left.values)
}

test "a table keeps the values that are in a row which the other parts could complete" {
  expect narrowed(`{"frame":["narrow","standard"],"seat":[420,460,480]}`, seat_fits_frame())
    == `{"frame":["standard"],"seat":[420,460]}`
  expect narrowed(`{"frame":["narrow","standard"],"seat":[480]}`, seat_fits_frame()) == "nothing"
}

test "a limit keeps the amounts that the others could make up for, up to both of its ends" {
  expect narrowed(`{"seat":[389,390,480,481],"hips":[380,400]}`, hip_room())
    == `{"seat":[390,480],"hips":[380,400]}`
  expect narrowed(`{"seat":[400,420],"hips":[319,320,410,411]}`, hip_room())
    == `{"seat":[400,420],"hips":[320,410]}`
  expect narrowed(`{"seat":[400,420],"hips":[450]}`, hip_room()) == "nothing"
}

test "a part is narrowed to the alternatives' values only if they all have it" {
  var left = domains(`{"a":[1,2,3],"b":[1,2,3]}`)
  expect left.narrow_to_any([choices(`{"a": 1, "b": 1}`), choices(`{"a": 3}`)])
  expect json.encode(left.values) == `{"a":[1,3],"b":[1,2,3]}`
  expect not left.narrow_to_any([choices(`{"a": 2}`)]) and not left.narrow_to_any([])
}

test "the largest measurements and bounds don't overflow" {
  widest = Limit {
    name: "any",
    add: ["seat"],
    subtract: ["hips"],
    min: Int.min_value(),
    max: Int.max_value(),
  }

  ends = `{"seat":[-2147483648,2147483647],"hips":[-2147483648,2147483647]}`
  expect narrowed(ends, :limit(widest)) == ends
}
