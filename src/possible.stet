// What the right answer for a chair is. The search is proved to give it, and the proofs about the
// merge and the ways in rest on it. Nothing here runs.
//
// A build stands for the set of all the bundles whose choices it has, and is *possible* if that set
// is workable and makes it.
import ./compatibility { Rule, satisfies }
import ./merge { Bundle }
import ./parts { Choices, includes }
import ./standing { Standing }

// The build satisfies every rule, and each change in it came with all of a bundle.
pub spec fn is_possible(build: Choices, rules: [Rule], start: Choices, bundles: [Bundle]) -> Bool {
  (every rule in rules { satisfies(build, rule) }) and is_made_of(build, start, bundles)
}

pub spec fn is_made_of(build: Choices, start: Choices, bundles: [Bundle]) -> Bool {
  every part: Text {
    build.get(part) == start.get(part)
      or any bundle in bundles { bundle.choices.has(part) and includes(build, bundle.choices) }
  }
}

// Each of the chosen values came with all of a bundle.
pub spec fn is_whole_bundles(chosen: Choices, bundles: [Bundle]) -> Bool {
  every part, _ in chosen {
    any bundle in bundles {
      bundle.choices.has(part) and includes(chosen, bundle.choices)
    }
  }
}

// No possible build has the bundle at this position, and all the chosen bundles above it.
pub spec fn has_no_way_in(
  at: Int,
  chosen: Choices,
  rules: [Rule],
  start: Choices,
  bundles: [Bundle],
) -> Bool {
  0 <= at < bundles.size and every build: Choices {
    if is_possible(build, rules, start, bundles) and includes(build, bundles[at].choices) {
      any above in bundles[..at] {
        includes(chosen, above.choices) and not includes(build, above.choices)
      }
    }
  }
}

pub spec fn has_no_build(rules: [Rule], start: Choices, bundles: [Bundle]) -> Bool {
  every build: Choices { not is_possible(build, rules, start, bundles) }
}

// Each bundle is chosen whole or has no way in, or else the chair has no possible build at all.
pub spec fn is_settled(
  standing: Standing,
  rules: [Rule],
  start: Choices,
  bundles: [Bundle],
) -> Bool {
  build =
    standing.build else return has_no_build(rules, start, bundles) and standing.chosen.is_empty()

  is_possible(build, rules, start, bundles)
    and includes(build, standing.chosen)
    and is_whole_bundles(standing.chosen, bundles)
    and every at, bundle in bundles {
      includes(standing.chosen, bundle.choices)
        or has_no_way_in(at, standing.chosen, rules, start, bundles)
    }
}

pub proof fn same_verdict(
  a: Choices,
  b: Choices,
  rules: [Rule],
  start: Choices,
  bundles: [Bundle],
) {
  claim if is_possible(a, rules, start, bundles)
      and every part: Text { a.get(part) == b.get(part) } {
    is_possible(b, rules, start, bundles)
  }
}
