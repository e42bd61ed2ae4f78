import json
import random { Rng }
import ./compatibility { Limit, broken_rules }
import ./samples { choices, numbered_bundles }

fn standing(rules_json: Str, start: Str, wishes: [Str]) -> Standing {
  bundles = numbered_bundles(wishes.map(choices))
  rules = json.decode_strict<List<Rule>>(rules_json)
  settle(rules, choices(start), broken_rules(rules, choices(start)), bundles)
}

fn settled(rules: Str, start: Str, wishes: [Str]) -> Choices? {
  standing(rules, start, wishes).build
}

test "a total with no slack is met if some combination makes it" {
  rules = `[{"type": "limit", "name": "level", "add": ["a", "b", "c", "d"], "min": 0, "max": 0}]`
  start = `{"a": 0, "b": 0, "c": 0, "d": 0}`
  (first, expected) =
    each((`{"a": -26}`, `{"a": -26, "b": 0, "c": 12, "d": 14}`), (`{"a": -17}`, start))

  wishes = [first, `{"b": 2}`, `{"b": 10}`, `{"c": 4}`, `{"c": 12}`, `{"d": 6}`, `{"d": 14}`]
  expect settled(rules, start, wishes) == choices(expected)
}

test "a measurement may be in a limit more than once" {
  rules = `[{"type": "limit", "name": "r", "add": ["a", "a", "b"], "subtract": ["a"], "max": 0}]`
  expect settled(rules, `{"a": 0, "b": 0}`, [`{"a": 6}`, `{"a": 5}`, `{"b": -4}`, `{"b": -5}`])
    == choices(`{"a": 5, "b": -5}`)
}

test "a bundle can't lean on half of another" {
  rules = `[{"type": "limit", "name": "r", "add": ["a", "b", "c"], "max": 0}]`
  start = `{"a": 0, "b": 0, "c": 0}`
  expect settled(rules, start, [`{"a": 2}`, `{"b": -2, "c": 1}`, `{"b": 1, "c": -2}`])
    == choices(`{"a": 0, "b": -2, "c": 1}`)
}

test "a part that the chair lacks is added only by an accepted bundle" {
  expect settled("[]", `{"a": 0}`, [`{"a": 1, "b": 1}`, `{"a": 2, "c": 1}`])
    == choices(`{"a": 1, "b": 1}`)
}

test "a bundle that breaks a rule by itself helps no other in, and adds no part" {
  rules = `[{"type": "limit", "name": "r", "add": ["a", "b"], "min": 0, "max": 0}]`
  wishes = [`{"a": 1}`, `{"a": 2, "b": -1, "c": 0}`, `{"a": 2}`, `{"b": -2}`]
  expect settled(rules, `{"a": 0, "b": 0}`, wishes) == choices(`{"a": 2, "b": -2}`)
}

test "a bundle may get in with just some of the choices of one that couldn't" {
  rules = `[{"type": "limit", "name": "r", "add": ["a", "b", "c", "d"], "min": 0, "max": 0}]`
  refused = `{"a": -16, "e": 1}`
  wishes = [refused, refused, `{"e": 1}`, `{"b": 10}`, `{"c": 10}`, `{"d": 10}`, `{"b": 3}`]
  expect settled(rules, `{"a": 0, "b": 0, "c": 0, "d": 0, "e": 0}`, wishes)
    == choices(`{"a": 0, "b": 0, "c": 0, "d": 0, "e": 1}`)
}

const not_over_zero = `[{"type": "limit", "name": "r", "add": ["a", "b"], "max": 0}]`
const over_by_two = `{"a": 1, "b": 1, "c": 0}`

test "bundles may share a repair, and displace a higher one that's in its way" {
  expect settled(not_over_zero, over_by_two, [`{"a": 1}`, `{"c": 5}`, `{"a": 0}`, `{"b": 0}`])
    == choices(`{"a": 0, "b": 0, "c": 5}`)
}

test "a repair gives way to a higher bundle if there's another repair" {
  expect settled(not_over_zero, over_by_two, [`{"a": 1}`, `{"a": -1}`, `{"b": -1}`])
    == choices(`{"a": 1, "b": -1, "c": 0}`)
}

test "with no whole repair, nothing is chosen and the rule stays broken" {
  wishes: List<Str> = each([], [`{"c": 5}`], [`{"a": 0}`], [`{"a": 0, "c": 1}`, `{"b": 0, "c": 2}`])

  unrepaired = standing(not_over_zero, over_by_two, wishes)
  expect unrepaired == Standing { build: none, chosen: Map() }

  (rules, start) = (json.decode_strict<List<Rule>>(not_over_zero), choices(over_by_two))
  came_in_breaking = broken_rules(rules, start)
  baseline = unrepaired.baseline(start, came_in_breaking)
  expect baseline.chair == start and baseline.still_breaking == [0]
}

test "a rule that nothing can satisfy leaves no build, even if it reads no part" {
  rules = `[{"type": "table", "name": "r", "parts": [], "rows": []}]`
  expect broken_rules(json.decode_strict<List<Rule>>(rules), choices(`{"a": 0}`)) == [0]
  expect settled(rules, `{"a": 0}`, [`{"a": 1}`]) is none
}

// The build of the best workable set that adds some of `rest` to what's chosen, by trying every
// set.
fn best_build(rules: [Rule], start: Choices, chosen: Choices, rest: [Bundle]) -> Choices? {
  next = rest.first() else {
    build = overlay(start, chosen)
    return if rules.all(rule => rule.allows(build)) { build } else { none }
  }

  more = overlay(chosen, next.choices)
  if has_all(more, chosen) and best_build(rules, start, more, rest[1..]) is some(build) {
    return build
  }

  best_build(rules, start, chosen, rest[1..])
}

const measurements: List<Text> = ["a", "b", "c", "d", "e", "f", "g", "h"]

// It may name a part twice. Amounts come in steps of `unit`, which may take them near their ends.
fn draw_long_limit(edit rng: Rng, unit: Int) -> Rule {
  terms = List.filled_by(4 + rng.below(4), _ => measurements[rng.below(8)])
  cut = 1 + rng.below(terms.size)
  low = (rng.below(9) - 4) * unit
  var limit = Limit { name: "r", add: terms[..cut], subtract: terms[cut..] }
  bounds = rng.below(3)
  if bounds != 0 { limit.min = low }
  if bounds != 1 { limit.max = low + rng.below(3) * unit }
  :limit(limit)
}

test "under several long limits, the build is the one that trying every set gives" (seed: Int) {
  var rng = random.new(seed)
  unit = [1, 500_000_000][rng.below(2)]
  start: Choices = Map.of(measurements, part => (part, Value.amount(0)))
  rules = List.filled_by(1 + rng.below(4), _ => draw_long_limit(edit rng, unit))
  wishes = List.filled_by(11, _ => {
    names = rng.sample(measurements, 1 + rng.below(3))
    Map.of_pairs(names.map(part => (part, Value.amount(i32((rng.below(9) - 4) * unit)))))
  })

  bundles = numbered_bundles(wishes)
  result = settle(rules, start, broken_rules(rules, start), bundles)
  expect best_build(rules, start, Map(), bundles) == result.build
}
