// What the lines about revising promise. `ways_in` claims `are_ways` of a standing that
// `is_settled`, and `merge` claims to accept just the bundles that the same standing does.
import ./leeway { differs_only_in }
import ./merge { Bundle, is_workable }
import ./parts { Choices, Value, includes }
import ./possible { is_possible, is_settled }
import ./revisions { gives_ahead, gives_with_all, is_revised_build, may_propose, works }
import ./standing { Standing }
import ./verdicts { accepts, changed_gets_in, has_accepted, is_chosen_by }
import ./ways { Ways, are_ways }
import ./workshop { Workshop }

spec fn is_revision_of(held: Bundle, revised: Bundle, part: Text, value: Value) -> Bool {
  revised.choices.get(part) == value and differs_only_in(part, revised.choices, held.choices)
}

spec fn gives(ways: Ways, part: Text, value: Value) -> Bool {
  gives_with_all(ways.revisions, part, value) or gives_ahead(ways.revisions, part, value)
}

// Revising the held bundle to any value that a line gives gets it accepted. That value is one that
// the part can have, and the part isn't the rider's.
pub proof fn each_value_gets_in(
  workshop: Workshop,
  start: Choices,
  queue: [Bundle],
  before: Standing,
  ways: Ways,
  part: Text,
  value: Value,
  revised: Bundle,
  after: Standing,
) {
  require is_settled(before, workshop.rules, start, queue), ways.at < queue.size
  require are_ways(ways, before, workshop, start, queue), gives(ways, part, value)
  require is_revision_of(queue[ways.at], revised, part, value)
  require is_settled(after, workshop.rules, start, queue.with_item_at(ways.at, revised))
  claim accepts(after, revised) and may_propose(part, value, workshop)
  claim not workshop.is_wrongly_negative(part, value)

  spec (rules, at, held) = (workshop.rules, ways.at, queue[ways.at])
  spec changed = queue.with_item_at(at, revised)
  prove every above: Choices {
    if is_chosen_by(above, queue[..at], before) { is_made_up(above, at, before, queue) }
  }

  prove any chosen: Choices {
    works(part, value, held.choices, chosen, workshop, start)
      and is_made_up(chosen, at, before, queue)
  }

  prove every chosen: Choices {
    every build: Choices {
      if build.get(part) == value
          and is_revised_build(build, part, held.choices, chosen, rules, start)
          and is_made_up(chosen, at, before, queue) {
        accepts(after, revised)
      }
    }
  } by {
    prove includes(build, revised.choices)
    prove every name, _ in chosen {
      any bundle in changed { bundle.choices.has(name) and includes(build, bundle.choices) }
    }

    prove is_possible(build, rules, start, changed)
    changed_gets_in(at, before, queue, after, changed, build, rules, start)
  }
}

// `chosen` is made of whole accepted bundles, and has all of those above this position.
spec fn is_made_up(chosen: Choices, at: Size, standing: Standing, queue: [Bundle]) -> Bool {
  at <= queue.size and has_accepted(chosen, queue[..at], standing) and every part, _ in chosen {
    any bundle in queue {
      accepts(standing, bundle) and bundle.choices.has(part) and includes(chosen, bundle.choices)
    }
  }
}

// The first line has each value that makes the held bundle workable with all the accepted bundles.
// One of the two has each value that makes it workable with just those above it.
pub proof fn no_value_is_left_out(
  workshop: Workshop,
  start: Choices,
  queue: [Bundle],
  standing: Standing,
  ways: Ways,
  part: Text,
  value: Value,
  revised: Bundle,
  build: Choices,
) {
  require is_settled(standing, workshop.rules, start, queue), ways.at < queue.size
  require are_ways(ways, standing, workshop, start, queue), may_propose(part, value, workshop)
  require is_revision_of(queue[ways.at], revised, part, value)

  spec accepted = queue.filter(bundle => accepts(standing, bundle))
  spec above = queue[..ways.at].filter(bundle => accepts(standing, bundle))
  claim if is_workable(accepted + [revised], build, workshop.rules, start) {
    gives_with_all(ways.revisions, part, value)
  }

  claim if is_workable(above + [revised], build, workshop.rules, start) { gives(ways, part, value) }

  spec held = queue[ways.at]
  if is_workable(accepted + [revised], build, workshop.rules, start) {
    makes_revised_build(
      accepted, standing.chosen, queue, standing, held, revised, part, build, workshop, start,
    )
    prove works(part, value, held.choices, standing.chosen, workshop, start)
  }

  if is_workable(above + [revised], build, workshop.rules, start) {
    prove every chosen: Choices {
      if is_chosen_by(chosen, queue[..ways.at], standing) {
        works(part, value, held.choices, chosen, workshop, start)
      }
    } by {
      makes_revised_build(
        above,
        chosen,
        queue[..ways.at],
        standing,
        held,
        revised,
        part,
        build,
        workshop,
        start,
      )
    }
  }
}

proof fn makes_revised_build(
  set: [Bundle],
  chosen: Choices,
  bundles: [Bundle],
  standing: Standing,
  held: Bundle,
  revised: Bundle,
  part: Text,
  build: Choices,
  workshop: Workshop,
  start: Choices,
) {
  require identical(set, bundles.filter(bundle => accepts(standing, bundle)))
  require is_chosen_by(chosen, bundles, standing)
  require revised.choices.has(part), differs_only_in(part, revised.choices, held.choices)
  require is_workable(set + [revised], build, workshop.rules, start)
  claim build.get(part) == revised.choices.get(part)
  claim is_revised_build(build, part, held.choices, chosen, workshop.rules, start)

  prove has_accepted(build, bundles, standing)
  prove includes(build, chosen)
}
