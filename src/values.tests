import json

const frames = `["narrow", "standard", "wide", "narrow"]`

fn common(part: Str, sets: [Str], except: Str = "[]") -> Text {
  json.encode(
    common_values(
      json.decode_strict<Part>(part),
      sets.map(set => json.decode_strict<Values>(set)),
      json.decode_strict<Values>(except),
    )
  )
}

test "options go in the part's order, once each" {
  sets: List<Text> = [`["wide", ["standard", "narrow"]]`, `[["wide", "narrow"], "wide"]`]
  expect common(frames, sets) == `["narrow","wide"]`
  expect common(frames, sets, except: `["narrow"]`) == `["wide"]`
}

test "ranges that touch or overlap make one run, and an exception splits it" {
  set = `[{"min": 9, "max": 9}, {"min": 4, "max": 7}, {"min": 1, "max": 3}, {"min": 5, "max": 6}]`
  expect common(`"mm"`, [set]) == `[{"min":1,"max":7},{"min":9,"max":9}]`
  expect common(`"mm"`, [set, `[{"min": 2, "max": 8}]`], except: `[{"min": 3, "max": 3}]`)
    == `[{"min":2,"max":2},{"min":4,"max":7}]`
}

test "an empty set leaves nothing" { expect common(each(frames, `"mm"`), ["[]"]) == "[]" }

test "amounts reach both ends of what a measurement can be" {
  expect common(`"mm"`, []) == `[{"min":-2147483648,"max":2147483647}]`
  expect common(`"mm"`, [], except: `[{"min": -2147483647, "max": 2147483646}]`)
    == `[{"min":-2147483648,"max":-2147483648},{"min":2147483647,"max":2147483647}]`
}

test "an amount is in a gap just if it's in no range" (ends: List<(i8, i8)>) {
  ranges = ends.map(((a, b)) => Range { min: min(a, b), max: max(a, b) })
  found = gaps(ranges)
  for amount in -130..130 {
    expect found.any(gap => gap.has(i32(amount))) != ranges.any(range => range.has(i32(amount)))
  }
}
