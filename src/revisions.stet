// The revisions of one part that would get a held bundle accepted.
import ./clashes { Baseline }
import ./compatibility { Cell, Rule, are_broken, is_in, reads, satisfies }
import ./leeway { differs_only_in, leeway }
import ./parts { Choices, Range, Value, includes, overlay }
import ./values { Values, can_be, common_values, is_among, is_among_all }
import ./workshop { Part, Workshop }

pub data Revision {
  part: Text,
  with_all: Values,        // These work with all the accepted bundles.
  ahead_of_lower: Values,  // These only work with the accepted bundles above the held one.
}

// `build` is the chair with the chosen and the wanted choices made, except that it may have another
// value for the part. It takes nothing from the chosen ones, and satisfies every rule.
pub spec fn is_revised_build(
  build: Choices,
  part: Text,
  wanted: Choices,
  chosen: Choices,
  rules: [Rule],
  start: Choices,
) -> Bool {
  (every other: Text {
    other == part or build.get(other) == layered(other, wanted, chosen, start)
  })
    and includes(build, chosen)
    and every rule in rules { satisfies(build, rule) }
}

spec fn layered(part: Text, wanted: Choices, chosen: Choices, start: Choices) -> Value? {
  wanted.get(part) else chosen.get(part) else start.get(part)
}

// The workshop lets a way in give the part this value, and the wanted choices then work with the
// chosen ones.
pub spec fn works(
  part: Text,
  value: Value,
  wanted: Choices,
  chosen: Choices,
  workshop: Workshop,
  start: Choices,
) -> Bool {
  may_propose(part, value, workshop) and any build: Choices {
    build.get(part) == value
      and is_revised_build(build, part, wanted, chosen, workshop.rules, start)
  }
}

pub spec fn may_propose(part: Text, value: Value, workshop: Workshop) -> Bool {
  not workshop.rider.has(part)
    and not workshop.is_wrongly_negative(part, value)
    and workshop.parts.get(part) is some(kind)
    and can_be(kind, value)
}

pub spec fn gives_with_all(listed: [Revision], part: Text, value: Value) -> Bool {
  any revision in listed { revision.part == part and is_among(value, revision.with_all) }
}

pub spec fn gives_ahead(listed: [Revision], part: Text, value: Value) -> Bool {
  any revision in listed {
    revision.part == part and is_among(value, revision.ahead_of_lower)
  }
}

// The lines give just the values that work with all that's chosen, and then just the others that
// work with what's chosen above.
pub spec fn are_revisions(
  listed: [Revision],
  wanted: Choices,
  chosen: Choices,
  above: Choices,
  workshop: Workshop,
  start: Choices,
) -> Bool {
  every part: Text {
    gives_all_for(part, listed, wanted, chosen, above, workshop, start)
  }
}

spec fn gives_all_for(
  part: Text,
  listed: [Revision],
  wanted: Choices,
  chosen: Choices,
  above: Choices,
  workshop: Workshop,
  start: Choices,
) -> Bool {
  every value: Value {
    with_all = works(part, value, wanted, chosen, workshop, start)
    with_above = works(part, value, wanted, above, workshop, start)
    gives_with_all(listed, part, value) == with_all
      and gives_ahead(listed, part, value) == (with_above and not with_all)
  }
}

// For each part but the rider's, in the workshop's order, unless it has no values. `above` has the
// choices of the accepted bundles above the held one.
pub fn revisions(
  workshop: Workshop,
  start: Choices,
  baseline: Baseline,
  above: Choices,
  wanted: Choices,
) -> List<Revision> {
  proved require are_broken(baseline.still_breaking, workshop.rules, baseline.chair)
  claim are_revisions(result, wanted, baseline.chosen, above, workshop, start)

  beside_all = Trial(workshop.rules, baseline, start, baseline.chosen, wanted)
  beside_above = Trial(workshop.rules, baseline, start, above, wanted)
  var found = List<Revision>()
  for part, kind in workshop.parts {
    invariant every revision in found { not _rest.has(revision.part) }
    invariant every done: Text {
      _rest.has(done) or gives_all_for(done, found, wanted, baseline.chosen, above, workshop, start)
    }

    if workshop.rider.has(part) { continue }

    too_low = amounts_below(workshop.least_amount(part))
    with_all = beside_all.values_for(part, kind, except: too_low)
    ahead_of_lower = beside_above.values_for(part, kind, except: too_low + with_all)
    prove every value: Value {
      is_among(value, with_all) == works(part, value, wanted, baseline.chosen, workshop, start)
    }

    prove every value: Value {
      is_among(value, ahead_of_lower)
        == (works(part, value, wanted, above, workshop, start) and not is_among(value, with_all))
    }

    if not with_all.is_empty() or not ahead_of_lower.is_empty() {
      found.push(Revision { part, with_all, ahead_of_lower })
    }
  }

  found
}

// A chair with some accepted bundles' choices made, and then a held bundle's. Each of the `flaws`
// lists parts, and one of those has to change.
data Trial { rules: [Rule], chosen: read Choices, build: Choices, flaws: List<List<Text>> }

spec fn Trial.is_mended_by(self, build: Choices, part: Text) -> Bool {
  differs_only_in(part, build, @build)
    and includes(build, @chosen)
    and every rule in @rules { satisfies(build, rule) }
}

// The part is in every flaw just if nothing else is wrong.
spec fn Trial.knows_flaws(self) -> Bool {
  every part: Text {
    (every parts in @flaws { parts.has(part) })
      == (only_overwrites(part, @build, @chosen) and only_breaks(part, @build, @rules))
  }
}

spec fn only_overwrites(part: Text, build: Choices, chosen: Choices) -> Bool {
  every other, value in chosen { other == part or build.get(other) == value }
}

spec fn only_breaks(part: Text, build: Choices, rules: [Rule]) -> Bool {
  every rule in rules { reads(rule, part) or satisfies(build, rule) }
}

// Only the tables in which it differs from the baseline are searched.
fn Trial.new(
  rules: [Rule],
  baseline: Baseline,
  start: Choices,
  chosen: Choices,
  wanted: Choices,
) -> Trial {
  proved require are_broken(baseline.still_breaking, rules, baseline.chair)
  claim identical(result.rules, rules) and identical(result.chosen, chosen) and result.knows_flaws()
  claim every part: Text {
    result.build.get(part) == layered(part, wanted, chosen, start)
  }

  build = overlay(overlay(start, chosen), wanted)
  var flaws = List<List<Text>>()
  for part, value in chosen {
    invariant every name: Text {
      (every parts in flaws { parts.has(name) }) == every done, its_value in chosen {
        _rest.has(done) or done == name or build.get(done) == its_value
      }
    }

    if build.get(part) != value { flaws.push([part]) }
  }

  for at, rule in rules {
    invariant every name: Text {
      (every parts in flaws { parts.has(name) })
        == (only_overwrites(name, build, chosen) and only_breaks(name, build, rules[..at]))
    }

    if not rule.now_allows(baseline.chair, not baseline.still_breaking.has(at), build) {
      flaws.push(rule.parts())
    }
  }

  Trial { rules, chosen, build, flaws }
}

// The values of the part that would mend every flaw, and make no new one.
fn Trial.values_for(self, part: Text, kind: Part, except: [Cell]) -> Values {
  require @build.has(part)
  proved require @knows_flaws()
  claim every value: Value {
    is_among(value, result)
      == (can_be(kind, value)
        and not is_among(value, except)
        and any build: Choices { build.get(part) == value and @is_mended_by(build, part) })
  }

  prove every build: Choices {
    if differs_only_in(part, build, @build) {
      every rule in @rules {
        reads(rule, part) or satisfies(build, rule) == satisfies(@build, rule)
      }
    }
  }

  if not @flaws.all(parts => parts.has(part)) { return [] }

  var sets = List<Values>()
  if @chosen.get(part) is some(value) { sets.push([just(value)]) }
  for at, rule in @rules {
    invariant every build: Choices {
      if differs_only_in(part, build, @build) and build.get(part) is some(value) {
        is_among_all(value, sets)
          == (includes(build, @chosen) and every done in @rules[..at] { satisfies(build, done) })
      }
    }

    if rule.parts().has(part) { sets.append(leeway(rule, part, @build)) }
  }

  prove every value: Value {
    build = with_value(@build, part, value)
    build.get(part) == value and is_among_all(value, sets) == @is_mended_by(build, part)
  }

  common_values(kind, sets, except)
}

// Only proofs call this, since they can't change a Map themselves.
fn with_value(build: Choices, part: Text, value: Value) -> Choices {
  require build.has(part)
  claim result.get(part) == value and differs_only_in(part, result, build)

  var changed = copy build
  if edit changed.get(part) is some(place) { place = value }
  changed
}

fn amounts_below(least: i32) -> Values {
  claim every value: Value {
    is_among(value, result) == (value is :amount(amount) and amount < least)
  }

  if least == i32.min_value() { return [] }
  [:between(Range { min: i32.min_value(), max: least - 1 })]
}

fn just(value: Value) -> Cell {
  claim every other: Value { is_in(other, result) == (other == value) }

  match value {
    :option(option) => :only(option)
    :amount(amount) => :between(Range { min: amount, max: amount })
  }
}
