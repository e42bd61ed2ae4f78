import ./samples { choices, hip_room, seat_fits_frame }

fn fits(frame: Str, seat: Int) -> Bool {
  seat_fits_frame().allows(choices("\{\"frame\": \"{frame}\", \"seat\": {seat}}"))
}

test "a table allows the combinations in its rows, and no others" {
  expect fits("narrow", 340) and fits("narrow", 400) and fits("standard", 460)
  expect fits("wide", 380) and fits("wide", 520)
  expect not fits("narrow", 339) and not fits("narrow", 401) and not fits("standard", 461)
  expect not fits("folding", 400)
}

test "a limit includes both of its ends" {
  seat = each(389, 390, 460, 461)
  expect hip_room().allows(choices("\{\"seat\": {seat}, \"hips\": 380}")) == (seat is 390 | 460)
}

test "a sum of the largest measurements doesn't overflow" {
  expect not hip_room().allows(choices(`{"seat": 2147483647, "hips": -2147483648}`))
}

test "a build that lacks a part, or has the wrong kind of value, is not allowed" {
  expect not seat_fits_frame().allows(choices(`{"frame": "wide"}`))
  expect not seat_fits_frame().allows(choices(`{"frame": "wide", "seat": "400"}`))
  expect not hip_room().allows(choices(`{"seat": 400}`))
  expect not hip_room().allows(choices(`{"seat": 400, "hips": "slim"}`))
}

test "some choices are ruled out only if nothing else could mend them" {
  expect seat_fits_frame().rules_out(choices(`{"seat": 600}`))
  expect not seat_fits_frame().rules_out(choices(`{"seat": 500}`))
  expect not hip_room().rules_out(choices(`{"seat": 600}`))
}

test "a row with too few cells can't be read" {
  text = `{"type": "table", "name": "t", "parts": ["a", "b"], "rows": [["x"]]}`
  expect json.decode_strict<Rule>(text) fails json.Error { .. }
}

test "all the rules that a build breaks are listed, in order" {
  rules = [seat_fits_frame(), hip_room()]
  expect broken_rules(rules, choices(`{"frame": "narrow", "seat": 400, "hips": 380}`)).is_empty()
  expect broken_rules(rules, choices(`{"frame": "narrow", "seat": 400, "hips": 400}`)) == [1]
  expect broken_rules(rules, choices(`{"frame": "narrow", "seat": 500, "hips": 380}`)) == [0, 1]
}
