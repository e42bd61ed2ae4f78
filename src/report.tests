import ./samples { choices, numbered_bundles, workshop_file }

fn described(wishes: [Str], file: Str = workshop_file) -> Text {
  workshop = Workshop.read(file)
  bundles = numbered_bundles(wishes.map(choices), "Irbid 17")
  outcome = merge.merge(workshop.rules, workshop.chairs["Irbid 17"], bundles)
  describe_chair(workshop, "Irbid 17", outcome)
}

fn held_part(wishes: [Str]) -> Text { described(wishes).cut_text("\n\n").1 else "nothing is held" }

test "a build says who chose each part" {
  expect described([`{"seat width": 440}`, `{"colour": "red", "seat width": 440}`]) == """
    Chair Irbid 17
      frame       standard  as it came in
      seat width  440 mm    "0" (fitter), "1" (fitter)
      hip width   380 mm    as it came in
      tyres       road      as it came in
      brakes      push      as it came in
      colour      red       "1" (fitter)

    """
}

test "a clash with a table names the choices on both sides" {
  expect held_part([`{"seat width": 440}`, `{"tyres": "sand", "frame": "narrow"}`]) == """
      HELD "1" (fitter): frame = narrow, tyres = sand
        breaks "the seat fits the frame"
          frame       narrow  this bundle
          seat width  440 mm  "0" (fitter)
        breaks "the brakes reach the tyres"
          tyres   sand  this bundle
          brakes  push  as it came in

    """
}

test "a clash with a limit gives the sum and the bound that it's past" {
  expect held_part([`{"seat width": 450}`, `{"hip width": 360}`]) == """
      HELD "1" (fitter): hip width = 360 mm
        breaks "room at the hips": seat width - hip width would be 90 mm, over the maximum of 80
          hip width   360 mm  this bundle
          seat width  450 mm  "0" (fitter)

    """
  expect held_part([`{"hip width": 395}`]).contains("would be 5 mm, under the minimum of 10\n")
}

test "a total below zero can still be over the maximum" {
  file = workshop_file
    .replace(`"add": ["seat width"]`, `"add": ["hip width"]`)
    .replace(`"subtract": ["hip width"]`, `"subtract": ["seat width"]`)
    .replace(`"min": 10`, `"min": -80`)
    .replace(`"max": 80`, `"max": -10`)

  expect described([`{"hip width": 395}`], file).contains("be -5 mm, over the maximum of -10\n")
}

test "a part that's already chosen shows both values" {
  expect held_part([`{"colour": "red"}`, `{"colour": "red"}`, `{"colour": "green"}`]) == """
      HELD "2" (fitter): colour = green
        breaks the rule that a part has one value
          colour  green  this bundle
          colour  red    "0" (fitter) and 1 more

    """
}
