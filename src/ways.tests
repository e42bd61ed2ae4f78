import ./compatibility { Cell }
import ./edits { Edit, outcomes }
import ./parts { Value }
import ./report { describe_chair }
import ./samples { choices, numbered_bundles, workshop_file }
import ./worlds

// The lines for the last held bundle.
fn last_ways(wishes: [Str], file: Str = workshop_file) -> List<Text> {
  workshop = Workshop.read(file)
  (chair, start) = (workshop.chairs.key_at(0), workshop.chairs.value_at(0))
  queue = numbered_bundles(wishes.map(choices), chair)
  outcome = merge.merge(workshop.rules, start, queue)
  ways = ways_in(workshop, start, outcome.came_in_breaking, queue)
  sections = describe_chair(workshop, chair, outcome, ways).split_text("  HELD ").list()
  sections[sections.size - 1].lines()
    .filter(line => line.starts_with("    gets in") or line.starts_with("    no "))
    .map(line => Text(line.trim()))
}

test "a revision may change a choice of the bundle, or add one" {
  expect last_ways([`{"tyres": "sand"}`])
    == ["gets in if revised to tyres = road", "gets in if revised to brakes = extended"]
}

test "no value is proposed for a part of the rider" {
  seat = "gets in if revised to seat width = 390 to 460 mm"
  expect last_ways([`{"seat width": 385}`]) == [seat]
  expect last_ways([`{"seat width": 385}`], workshop_file.replace(`"rider": ["hip width"],`, ""))
    == [seat, "gets in if revised to hip width = 305 to 375 mm"]
}

test "the values that only work ahead of lower bundles have their own line" {
  expect last_ways([`{"seat width": 480}`, `{"seat width": 420}`]) == [
    "gets in if revised to seat width = 420 mm",
    "gets in, ahead of lower bundles, if revised to seat width = 390 to 419 mm or 421 to 460 mm",
  ]
}

test "a bundle with two separate flaws has no simple way in" {
  expect last_ways([`{"seat width": 480, "tyres": "sand"}`]) == ["no simple way in"]
}

test "withdrawing one of two bundles with the same choice helps only if the other is lower" {
  (red, green) = (`{"colour": "red"}`, `{"colour": "green"}`)
  revise = "gets in if revised to colour = red"
  expect last_ways([red, red, green]) == [revise]
  expect last_ways([red, green, red])
    == [revise, `gets in if "0" (fitter) is withdrawn, which would hold "2" (fitter)`]
}

test "withdrawing a lower bundle helps if a higher one needs it" {
  wishes = [
    `{"seat width": 480, "colour": "red"}`,
    `{"tyres": "sand", "brakes": "extended", "colour": "green", "frame": "narrow"}`,
    `{"frame": "wide"}`,
    `{"hip width": 450}`,
  ]

  expect last_ways(wishes) == [
    `gets in if "0" (fitter) is withdrawn, which would hold "2" (fitter), "3" (fitter)`,
    `gets in if "2" (fitter) is withdrawn, which would hold "0" (fitter), "3" (fitter)`,
    `gets in if "3" (fitter) is withdrawn, which would hold "0" (fitter), "2" (fitter)`,
  ]
}

fn on_sand_tyres() -> Text { workshop_file.replace(`"tyres": "road"`, `"tyres": "sand"`) }

test "until a chair is repaired, a way in has to make the repair" {
  expect last_ways([`{"colour": "red"}`], on_sand_tyres())
    == ["gets in if revised to tyres = road", "gets in if revised to brakes = extended"]
  expect last_ways([`{"seat width": 480}`], on_sand_tyres()) == ["no simple way in"]
}

test "withdrawing the only repair lets nothing in" {
  (repair, green) = (`{"brakes": "extended", "colour": "red"}`, `{"colour": "green"}`)
  revise = "gets in if revised to colour = red"
  expect last_ways([repair, green], on_sand_tyres()) == [revise]
  expect last_ways([repair, green, `{"tyres": "road"}`], on_sand_tyres())
    == [revise, `gets in if "0" (fitter) is withdrawn`]
}

// A workshop with one measurement, which is in one of two ranges and comes in at the first's end.
fn two_ranges(first: (Int, Int), second: (Int, Int)) -> Text {
  """
    \{"tablets": ["fitter"], "priorities": ["posture"], "parts": \{"a": "mm"}, "signed": ["a"],
     "rules": [\{"type": "table", "name": "r", "parts": ["a"], "rows": [
       [\{"min": {second.0}, "max": {second.1}}], [\{"min": {first.0}, "max": {first.1}}]]}],
     "chairs": \{"c": \{"a": {first.1}}}}
    """
}

test "only a run of several that reaches an end is written as at most or at least" {
  (low, high) = (-2147483648, 2147483647)
  (first, second, words) = each(
    ((low, -5), (5, high), "at most -5 mm or at least 5 mm"),
    ((low, low), (high, high), "-2147483648 mm or 2147483647 mm"),
    ((low + 1, -5), (5, high - 1), "-2147483647 to -5 mm or 5 to 2147483646 mm"),
  )

  expect last_ways([`{"a": 0}`], two_ranges(first, second)) == ["gets in if revised to a = {words}"]
}

test "a run begins at zero unless the part is signed" {
  (first, signed, unsigned) = each(
    ((0, 3), "0 to 3 mm", "at most 3 mm"),
    ((-2, 3), "-2 to 3 mm", "at most 3 mm"),
    ((-2, 0), "-2 to 0 mm", "0 mm"),
    ((1, 3), "1 to 3 mm", "1 to 3 mm"),
  )

  file = two_ranges(first, (9, 9))
  expect last_ways([`{"a": 5}`], file) == ["gets in if revised to a = {signed} or 9 mm"]
  expect last_ways([`{"a": 5}`], file.replace(`"signed": ["a"],`, ""))
    == ["gets in if revised to a = {unsigned} or 9 mm"]
}

// Each option, and both ends of each run.
fn ends_of(cell: Cell) -> List<Value> {
  match cell {
    :only(option) => [:option(option)]
    :one_of(options) => options.map(option => Value.option(option))
    :between(run) => [:amount(run.min), :amount(run.max)]
  }
}

// Each edit that the ways call for, with the tablet that has to make it.
fn edits_for(held: Bundle, ways: Ways) -> List<(Text, Edit)> {
  var proposed =
    ways.withdrawals.map(each => (each.bundle.author, Edit.withdrawal(each.bundle.name)))
  for revision in ways.revisions {
    for value in (revision.with_all + revision.ahead_of_lower).flat_map(ends_of) {
      proposed.push((held.author, :revision(held.name, Map.of_pairs([(revision.part, value)]))))
    }
  }

  proposed
}

test "on any day, making the edit that a way in calls for gets the bundle accepted" (seed: Int) {
  for world in worlds.drawn(seed, 5) {
    workshop = Workshop.read(worlds.workshop_json(world))
    logs = worlds.all_logs(workshop, world)
    ways = all_ways(workshop, logs)
    for chair, outcome in outcomes(workshop, logs) {
      for at, held in outcome.held.map(each => each.bundle) {
        for (author, change) in edits_for(held, ways[chair][at]) {
          var after = copy logs
          after[world.tablets.find(author) else panic("a tablet made it")].push(change)
          expect outcomes(workshop, after)[chair].accepted
            .any(each => each.author == held.author and each.name == held.name)
        }
      }
    }
  }
}
