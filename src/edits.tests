import ./samples { choices, sample_workshop }
import ./worlds

fn bundle(name: Str, rank: Size, wanted: Str, chair: Str = "Irbid 17") -> Edit {
  :bundle(Bundle { name, author: "someone", chair, rank, choices: choices(wanted) })
}

fn held_names(logs: [Log]) -> List<Text> {
  outcomes(sample_workshop(), logs).values().flat_map(each => each.held.map(it => it.bundle.name))
}

const wider = `{"seat width": 440}`
const narrower = `{"frame": "narrow"}`

test "bundles go by rank, then by tablet, then oldest first" {
  logs: List<Log> = [
    [bundle("d", 1, "\{}"), bundle("a", 0, "\{}"), bundle("e", 1, "\{}")],
    [bundle("g", 2, "\{}"), bundle("f", 1, "\{}"), bundle("b", 0, "\{}"), bundle("c", 0, "\{}")],
  ]

  expect in_priority_order(logs).map(each => each.name).join("") == "abcdefg"
}

test "a better rank beats an earlier tablet" {
  expect held_names([[bundle("seat", 1, wider)], [bundle("frame", 1, narrower)]]) == ["frame"]
  expect held_names([[bundle("seat", 1, wider)], [bundle("frame", 0, narrower)]]) == ["seat"]
}

test "withdrawing a bundle lets in the one that it held back" {
  logs: List<Log> = [
    [bundle("seat", 0, wider), :withdrawal("seat")],
    [bundle("frame", 1, narrower)],
  ]
  outcome = outcomes(sample_workshop(), logs)["Irbid 17"]
  expect outcome.held.is_empty() and outcome.accepted.map(each => each.name) == ["frame"]
  expect outcome.build?.get("seat width") == :amount(400)
}

test "one tablet can't withdraw another's bundle" {
  logs: List<Log> = [
    [bundle("seat", 0, wider)],
    [bundle("frame", 1, narrower), :withdrawal("seat")],
  ]
  expect held_names(logs) == ["frame"]
}

fn revision(name: Str, wanted: Str) -> Edit { :revision(name, choices(wanted)) }

test "a revised bundle keeps its place and its other choices, and the latest revision wins" {
  log: Log = [
    bundle("a", 1, `{"seat width": 420, "tyres": "sand"}`),
    bundle("b", 1, narrower),
    revision("a", `{"seat width": 430, "colour": "red"}`),
    revision("a", wider),
  ]

  expect in_priority_order([log]).map(each => Edit.bundle(each))
    == [bundle("a", 1, `{"seat width": 440, "tyres": "sand", "colour": "red"}`), log[1]]
}

test "a revision that doesn't fit gets the whole bundle held" {
  log: Log = [bundle("seat", 0, wider), revision("seat", narrower)]
  expect held_names([log]) == ["seat"]
  expect outcomes(sample_workshop(), [log])["Irbid 17"].build
    == sample_workshop().chairs["Irbid 17"]
}

test "a withdrawal takes back a bundle with its revisions" {
  log: Log = [bundle("seat", 0, wider), revision("seat", narrower), :withdrawal("seat")]
  expect in_priority_order([log]).is_empty()
}

test "one tablet can't revise another's bundle of the same name" {
  logs: List<Log> = [
    [bundle("refit", 0, wider)],
    [bundle("refit", 1, wider), revision("refit", narrower)],
  ]
  expect in_priority_order(logs).map(each => each.choices.size) == [1, 2]
}

test "bundles for different chairs don't clash" {
  logs: List<Log> = [[bundle("seat", 0, wider)], [bundle("frame", 1, narrower, "Zarqa 4")]]
  expect held_names(logs).is_empty()
}

test "for any workshop and day, each chair's outcome is the model's" (seed: Int) {
  for world in worlds.drawn(seed, 20) {
    workshop = Workshop.read(worlds.workshop_json(world))
    worlds.expect_final(world, outcomes(workshop, worlds.all_logs(workshop, world)))
  }
}
