import ./samples { mistake_after, sample_workshop }

test "the sample workshop is read" {
  workshop = sample_workshop()
  expect workshop.tablets.size == 3 and workshop.rules.size == 3 and workshop.chairs.size == 2
  expect workshop.parts.get("seat width") == :measured_in("mm")
}

test "a chair has to come in with a known value for each part, though they may break rules" {
  expect mistake_after(:workshop, `"seat width": 360`, `"seat width": 410`) == "nothing"
  expect mistake_after(:workshop, `"hip width": 330,`, `"hip width": 330, "bell": 1,`)
    == `chair "Zarqa 4": there's no part "bell"`
  expect mistake_after(:workshop, `"frame": "narrow"`, `"frame": "bent"`)
    == `chair "Zarqa 4": "frame" has no option "bent"`
  expect mistake_after(:workshop, `"hip width": 330,`, "")
    == `chair "Zarqa 4": "hip width" is missing`
  expect mistake_after(:workshop, `"frame": "narrow"`, `"frame": 3`)
    == `chair "Zarqa 4": "frame" takes one of its options, not a number`
  expect mistake_after(:workshop, `"seat width": 360`, `"seat width": "360"`)
    == `chair "Zarqa 4": "seat width" takes a whole number of mm`
}

test "a table can only name what exists" {
  rule = `rule "the brakes reach the tyres": `
  expect mistake_after(:workshop, `["tyres", "brakes"]`, `["tires", "brakes"]`)
    == rule + `there's no part "tires"`
  expect mistake_after(:workshop, `["tyres", "brakes"]`, `["tyres", "tyres"]`)
    == rule + `the part "tyres" is listed twice`
  expect mistake_after(:workshop, `["sand", "extended"]`, `["sand", "long"]`)
    == rule + `"brakes" has no option "long"`
  expect mistake_after(:workshop, `["sand", "extended"]`, `["sand", []]`)
    == rule + `a cell for "brakes" allows nothing`
}

test "a limit sums measurements of one unit" {
  rule = `rule "room at the hips": `
  expect mistake_after(:workshop, `["hip width"]`, `["frame"]`)
    == rule + `"frame" isn't a measurement`
  expect mistake_after(:workshop, `"hip width": "mm"`, `"hip width": "cm"`)
    == rule + `"seat width" and "hip width" have different units`
  expect mistake_after(:workshop, `"min": 10`, `"min": 90`) == rule + "min is above max"
  expect mistake_after(:workshop, `["seat width"]`, "[]")
    == rule + `a limit needs a measurement in "add"`
}

test "the rider's parts are known and distinct, and there may be none" {
  rider = `"rider": ["hip width"],`
  expect sample_workshop().rider == ["hip width"]
  expect mistake_after(:workshop, rider, `"rider": ["hips"],`) == `rider: there's no part "hips"`
  expect mistake_after(:workshop, rider, `"rider": ["hip width", "frame", "hip width"],`)
    == `rider: the part "hip width" is listed twice`
  expect mistake_after(:workshop, rider, each("", `"rider": [],`, `"rider": ["colour"],`))
    == "nothing"
}

fn mistake_if_signed(names: Str) -> Text {
  mistake_after(:workshop, `"rider":`, "\"signed\": [{names}], \"rider\":")
}

test "the signed parts are known, distinct and measured, and there may be none" {
  expect mistake_if_signed(`"hips"`) == `signed: there's no part "hips"`
  expect mistake_if_signed(`"hip width", "hip width"`)
    == `signed: the part "hip width" is listed twice`
  expect mistake_if_signed(`"frame"`) == `signed: "frame" isn't a measurement`
  expect mistake_if_signed(each("", `"seat width", "hip width"`)) == "nothing"
}

test "a rule's own numbers may be below zero" {
  expect mistake_after(:workshop, each(`"min": 340`, `"min": 10`), `"min": -5`) == "nothing"
}

test "a misspelled field is refused, so that no limit goes unnoticed" {
  expect mistake_after(:workshop, `"max": 80`, `"maximum": 80`).contains("Did you mean max?")
}

test "names are distinct and safe to print" {
  expect mistake_after(:workshop, `"front desk"`, `"fitter"`)
    == `the tablet "fitter" is listed twice`
  expect mistake_after(:workshop, "Zarqa 4", `Zarqa\n4`).contains("must be a name")
  expect mistake_after(:workshop, "Zarqa 4", "الزرقاء ٤") == "nothing"
  expect mistake_after(:workshop, `["fitter", "mechanic", "front desk"]`, "[]")
    == "there must be at least one tablet"
}

test "a rule that could hold nothing back is refused, and so is a workshop with no priorities" {
  expect mistake_after(
    :workshop,
    `"rules": [`,
    `"rules": [{"type":"limit","name":"r","add":["hip width"]},`,
  ) == `rule "r": a limit needs a min or a max`
  expect mistake_after(
    :workshop,
    `"rules": [`,
    `"rules": [{"type":"table","name":"r","parts":[],"rows":[[]]},`,
  ) == `rule "r": a table needs parts and rows`
  expect mistake_after(:workshop, `["posture", "mechanics", "preference"]`, "[]")
    == "there must be at least one priority"
}
