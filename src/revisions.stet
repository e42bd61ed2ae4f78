// The revisions of one part that would get a held bundle accepted.
import ./clashes { Standing }
import ./compatibility { Cell, Rule }
import ./leeway { leeway }
import ./parts { Choices, Range, Value, overlay }
import ./values { Values, common_values }
import ./workshop { Part, Workshop }

pub data Revision {
  part: Text,
  with_all: Values,        // These work with all the accepted bundles.
  ahead_of_lower: Values,  // These only work with the accepted bundles above the held one.
}

// For each part but the rider's, in the workshop's order, unless it has no values. `above` has the
// choices of the accepted bundles above the held one.
pub fn revisions(
  workshop: Workshop,
  start: Choices,
  standing: Standing,
  above: Choices,
  wanted: Choices,
) -> List<Revision> {
  beside_all = Trial(workshop.rules, standing.build, start, standing.chosen, wanted)
  beside_above = Trial(workshop.rules, standing.build, start, above, wanted)
  var found = List<Revision>()
  for part, kind in workshop.parts {
    if workshop.rider.has(part) { continue }

    with_all = beside_all.values_for(part, kind, except: [])
    ahead_of_lower = beside_above.values_for(part, kind, except: with_all)
    if not with_all.is_empty() or not ahead_of_lower.is_empty() {
      found.push(Revision { part, with_all, ahead_of_lower })
    }
  }

  found
}

// A chair with some accepted bundles' choices made, and then a held bundle's. Each of the `flaws`
// lists parts, and one of those has to change.
data Trial { rules: [Rule], chosen: read Choices, build: Choices, flaws: List<List<Text>> }

// `known` is a build that satisfies the rules, so that only the tables it differs in are searched.
fn Trial.new(
  rules: [Rule],
  known: Choices,
  start: Choices,
  chosen: Choices,
  wanted: Choices,
) -> Trial {
  build = overlay(overlay(start, chosen), wanted)
  var flaws = List<List<Text>>()
  for part, value in wanted {
    if chosen.get(part) is some(other) and other != value { flaws.push([part]) }
  }

  for rule in rules {
    if not rule.still_allows(known, build) { flaws.push(rule.parts()) }
  }

  Trial { rules, chosen, build, flaws }
}

// The values of the part that would mend every flaw, and make no new one.
fn Trial.values_for(self, part: Text, kind: Part, except: [Cell]) -> Values {
  if not @flaws.all(parts => parts.has(part)) { return [] }

  var sets = List<Values>()
  if @chosen.get(part) is some(value) { sets.push([just(value)]) }
  for rule in @rules {
    if rule.parts().has(part) { sets.append(leeway(rule, part, @build)) }
  }

  common_values(kind, sets, except)
}

fn just(value: Value) -> Cell {
  match value {
    :option(option) => :only(option)
    :amount(amount) => :between(Range { min: amount, max: amount })
  }
}
