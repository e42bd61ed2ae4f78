import json
import ./samples { choices, hip_room, seat_fits_frame }

fn clashes_under(rules: [Rule], chosen: Str, wanted: Str) -> List<Clash> {
  start = choices(`{"frame": "standard", "seat": 400, "hips": 380, "wheels": "road"}`)
  chair = overlay(start, choices(chosen))
  Baseline { chair, chosen: choices(chosen) }.clashes(rules, choices(wanted))
}

fn clashes_with(chosen: Str, wanted: Str) -> List<Clash> {
  clashes_under([seat_fits_frame(), hip_room()], chosen, wanted)
}

test "a narrow frame fits until the seat is widened" {
  expect clashes_with(`{}`, `{"frame": "narrow"}`).is_empty()
  expect clashes_with(`{"seat": 440}`, `{"frame": "narrow", "wheels": "sand"}`)
    == [:breaks(0, choices(`{"frame": "narrow", "seat": 440}`))]
}

test "a part can be chosen twice only if the values agree" {
  expect clashes_with(`{"seat": 440}`, `{"seat": 440}`).is_empty()
  expect clashes_with(`{"seat": 440}`, `{"seat": 420}`) == [:already_chosen("seat")]
}

test "every broken rule is named, and a seat that no frame takes isn't blamed on the frame" {
  expect clashes_with(`{"frame": "wide"}`, `{"seat": 600}`)
    == [:breaks(0, choices(`{"seat": 600}`)), :breaks(1, choices(`{"seat": 600, "hips": 380}`))]
}

test "a column that makes no difference isn't blamed" {
  rule = json.decode_strict<Rule>("""
    \{"type": "table", "name": "wheels", "parts": ["frame", "seat", "wheels"], "rows": [
      [["standard", "wide"], \{"min": 380, "max": 520}, "road"],
      ["wide", \{"min": 380, "max": 520}, "sand"]]}
    """)

  expect clashes_under([rule], `{"seat": 440}`, `{"wheels": "sand"}`)
    == [:breaks(0, choices(`{"frame": "standard", "wheels": "sand"}`))]
}

test "an accepted bundle isn't blamed for one that wouldn't fit the chair as it came in" {
  rule = json.decode_strict<Rule>("""
    \{"type": "table", "name": "sand tyres", "parts": ["frame", "seat", "wheels"], "rows": [
      [["standard", "wide"], \{"min": 340, "max": 520}, "road"],
      ["wide", \{"min": 340, "max": 420}, "sand"]]}
    """)

  chair = choices(
    each(
      `{"frame": "standard", "seat": 440, "wheels": "road"}`,
      `{"seat": 440, "frame": "standard", "wheels": "road"}`,
    )
  )

  widened = Baseline { chair, chosen: choices(`{"seat": 440}`) }
  expect widened.clashes([rule], choices(`{"wheels": "sand"}`))
    == [:breaks(0, choices(`{"frame": "standard", "wheels": "sand"}`))]
}

test "a rule that's already broken is named, unless the wanted choices mend it" {
  chair = choices(`{"frame": "narrow", "seat": 440, "hips": 440}`)
  (rules, unrepaired) =
    ([seat_fits_frame(), hip_room()], Baseline { chair, chosen: Map(), still_breaking: [0, 1] })
  expect unrepaired.clashes(rules, choices(`{"frame": "wide"}`))
    == [:breaks(1, choices(`{"seat": 440, "hips": 440}`))]
  expect unrepaired.clashes(rules, choices(`{"frame": "wide", "hips": 400}`)).is_empty()
}
