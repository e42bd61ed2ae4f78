import json
import ./samples { choices }

// The groups of a chair whose parts all come in at 0, with one option to a line.
fn grouped(wishes: [Text]) -> List<List<Text>> {
  var start: Choices = Map(), values = Map<Text, Set<Value?>>()
  var choosers = Map<Text, List<Choices>>()
  for wish in wishes {
    for part, value in choices(wish) {
      start[part] = :amount(0)
      values.get_or_insert(part, Set.of([start.get(part)])).add(value)
      choosers.get_or_insert(part, []).push(choices(wish))
    }
  }

  domains = Domains { values, changed: Set() }
  groups = Grouper { start, domains, choosers }.groups()
  groups.map(group => group.options.map(option => json.encode(option)))
}

test "a weight goes with its cost, even if some swaps are free" {
  expect grouped([`{"cost": 9, "weight": -3}`, `{"weight": -1}`, `{"weight": -2}`, `{"bell": 1}`])
    == [
      [
        `{"weight":0,"cost":0}`,
        `{"weight":-3,"cost":9}`,
        `{"weight":-1,"cost":0}`,
        `{"weight":-2,"cost":0}`,
      ],
      [`{"bell":0}`, `{"bell":1}`],
    ]
}

test "one bundle that sets two components doesn't join their groups" {
  expect grouped([`{"a": 1}`, `{"b": 1}`, `{"a": 2, "b": 2}`]).size == 2
}

test "parts stay apart if there would be too many options to try" {
  wishes = List.filled_by(40, at => "\{\"a\": {at + 1}, \"b\": {at + 1}}")
  expect grouped(wishes[..30]).map(options => options.size) == [31]
  expect grouped(wishes).map(options => options.size) == [41, 41]
}
