// Merges the bundles for one chair into a build.
import ./clashes { Baseline, Clash, is_complete, is_fair, is_real, would_fit }
import ./compatibility { Rule, are_broken, broken_rules, excludes, satisfies }
import ./parts { Choices, includes, overlay }
import ./possible { is_possible, is_settled, is_whole_bundles }
import ./search { settle }
import ./standing { Standing }
import ./verdicts { accepts }

// Related choices that stand or fall together. A lower `rank` has priority.
pub data Bundle { name: Text, author: Text, chair: Text, rank: Size, choices: Choices }

pub data Held { bundle: Bundle, clashes: List<Clash> }

pub data Outcome {
  came_in_breaking: List<Size>,  // The positions of those rules.
  build: Choices?,               // There's none until some set of the bundles repairs the chair.
  accepted: List<Bundle>,
  held: List<Held>,
}

spec fn explains(
  clash: Clash,
  bundle: Bundle,
  rules: [Rule],
  build: Choices,
  accepted: [Bundle],
) -> Bool {
  match clash {
    :breaks(at, choices) => at < rules.size
      and excludes(choices, rules[at])
      and every part, value in choices { (bundle.choices.get(part) else build.get(part)) == value }
    :already_chosen(part) => bundle.choices.has(part) and any other in accepted {
      other.choices.has(part) and other.choices.get(part) != bundle.choices.get(part)
    }
  }
}

// No two of the set choose different values for a part, `build` is the chair with all of their
// choices made, and it satisfies every rule.
pub spec fn is_workable(set: [Bundle], build: Choices, rules: [Rule], start: Choices) -> Bool {
  (every bundle in set { includes(build, bundle.choices) })
    and (every part: Text {
      build.get(part) == start.get(part) or any bundle in set { bundle.choices.has(part) }
    })
    and every rule in rules { satisfies(build, rule) }
}

spec fn has_no_workable_set(rules: [Rule], start: Choices, bundles: [Bundle]) -> Bool {
  every set: List<Bundle> {
    every build: Choices {
      not ((every member in set { bundles.has(member) }) and is_workable(set, build, rules, start))
    }
  }
}

// No workable set is better. One that has a bundle that isn't accepted lacks a higher one that is.
spec fn is_best(accepted: [Bundle], rules: [Rule], start: Choices, bundles: [Bundle]) -> Bool {
  every set: List<Bundle> {
    every build: Choices {
      if (every member in set { bundles.has(member) }) and is_workable(set, build, rules, start) {
        every at, bundle in bundles {
          not set.has(bundle)
            or accepted.has(bundle)
            or any above in bundles[..at] { accepted.has(above) and not set.has(above) }
        }
      }
    }
  }
}

// `bundles` is in priority order, and so are the outcome's lists.
pub fn merge(rules: [Rule], start: Choices, bundles: [Bundle]) -> Outcome {
  require rules.all(rule => rule.can_judge(start))

  // Each rule that the chair broke as it came in is recorded once, in order, and no other is.
  spec recorded = result.came_in_breaking
  claim are_broken(recorded, rules, start)
  claim every i in 1..recorded.size { recorded[i - 1] < recorded[i] }

  // The build satisfies every rule.
  claim if result.build is some(build) {
    every rule in rules { satisfies(build, rule) }
  }

  // An accepted bundle is in the build whole, and nothing else has changed it.
  claim every bundle in result.accepted {
    result.build is some(build) and includes(build, bundle.choices)
  }

  claim if result.build is some(build) {
    every part: Text {
      build.get(part) == start.get(part)
        or any bundle in result.accepted { bundle.choices.has(part) }
    }
  }

  // A chair only lacks a build if it came in breaking a rule, and nothing on offer repairs it.
  claim if result.build is none {
    not recorded.is_empty() and has_no_workable_set(rules, start, bundles)
  }

  // No bundle is dropped, and none is made up.
  claim is_permutation(result.accepted + result.held.map(held => held.bundle), bundles)

  // A bundle is held only if no workable set has both it and all the accepted bundles above it.
  claim is_best(result.accepted, rules, start, bundles)

  // A bundle is held only for clashes with the final build, or if there's none, with the chair as
  // it came in. It names them.
  claim every held in result.held {
    not held.clashes.is_empty() and every clash in held.clashes {
      explains(clash, held.bundle, rules, result.build else start, result.accepted)
    }
  }

  // What counts as chosen, here and below, is just what the accepted bundles chose. They're the
  // bundles whose choices were all made, and both lists keep the priority order.
  spec expected = settle(rules, start, recorded, bundles)
  claim identical(result.build, expected.build)
  claim includes(result.build else start, expected.chosen)
  claim is_whole_bundles(expected.chosen, result.accepted)
  claim identical(result.accepted, bundles.filter(bundle => accepts(expected, bundle)))
  claim identical(
    result.held.map(held => held.bundle),
    bundles.filter(bundle => not accepts(expected, bundle)),
  )

  // No reason for holding a bundle is left out.
  spec against = Baseline { chair: result.build else start, chosen: expected.chosen }
  claim every held in result.held {
    is_complete(held.clashes, rules, against, held.bundle.choices)
  }

  // No accepted bundle is blamed for a clash that would be there without its choice.
  claim every held in result.held {
    every clash in held.clashes { is_fair(clash, rules, against, held.bundle.choices) }
  }

  came_in_breaking = broken_rules(rules, start)
  standing = settle(rules, start, came_in_breaking, bundles)
  proof only_chosen_changes(standing, rules, start, bundles)
  baseline = standing.baseline(start, came_in_breaking)
  var accepted = List<Bundle>(), held = List<Held>()
  for at, bundle in bundles {
    invariant identical(accepted, bundles[..at].filter(each => accepts(standing, each)))
    invariant identical(
      held.map(each => each.bundle),
      bundles[..at].filter(each => not accepts(standing, each)),
    )

    invariant every each in held {
      not each.clashes.is_empty()
        and every clash in each.clashes { is_real(clash, rules, baseline, each.bundle.choices) }
    }

    clashes = baseline.clashes(rules, bundle.choices)
    proof fits_if_chosen(at, standing, rules, start, bundles)
    prove clashes.is_empty() == accepts(standing, bundle)
    if clashes.is_empty() { accepted.push(bundle) } else { held.push(Held { bundle, clashes }) }
  }

  proof chosen_are_best(accepted, standing, rules, start, bundles)
  prove every part, value in standing.chosen {
    any taken in accepted { taken.choices.get(part) == value }
  }

  prove every each in held {
    every clash in each.clashes {
      explains(clash, each.bundle, rules, baseline.chair, accepted)
    }
  }

  Outcome { came_in_breaking, build: standing.build, accepted, held }
}

// Lower bundles only take from what the first `count` would get by themselves to let in a bundle
// that's higher still.
pub proof fn lower_only_displaces_for_higher(
  rules: [Rule],
  start: Choices,
  bundles: [Bundle],
  count: Size,
) {
  require count <= bundles.size, rules.all(rule => rule.can_judge(start))
  claim if merge(rules, start, bundles[..count]) returns alone
      and merge(rules, start, bundles) returns together {
    every at, bundle in bundles {
      not alone.accepted.has(bundle)
        or together.accepted.has(bundle)
        or any above in bundles[..at] {
          together.accepted.has(above) and not alone.accepted.has(above)
        }
    }
  }

  if merge(rules, start, bundles[..count]) returns alone and alone.build is some(build) {
    prove is_workable(alone.accepted, build, rules, start)
    prove every member in alone.accepted { bundles.has(member) }
  }
}

// The rest are steps from what the search says of builds to what `merge` says of bundles.
proof fn only_chosen_changes(standing: Standing, rules: [Rule], start: Choices, bundles: [Bundle]) {
  require is_settled(standing, rules, start, bundles)
  claim every part: Text {
    (standing.build else start).get(part) == (standing.chosen.get(part) else start.get(part))
  }

  if standing.build is some(build) {
    prove every bundle in bundles {
      if includes(build, bundle.choices) { includes(standing.chosen, bundle.choices) }
    }
  }
}

proof fn fits_if_chosen(
  at: Int,
  standing: Standing,
  rules: [Rule],
  start: Choices,
  bundles: [Bundle],
) {
  require is_settled(standing, rules, start, bundles), 0 <= at < bundles.size

  spec wanted = bundles[at].choices
  spec baseline = Baseline { chair: standing.build else start, chosen: standing.chosen }
  claim if would_fit(wanted, rules, baseline) { accepts(standing, bundles[at]) }

  only_chosen_changes(standing, rules, start, bundles)
  if would_fit(wanted, rules, baseline) {
    spec build = overlay(baseline.chair, wanted)
    prove includes(build, wanted) and includes(build, standing.chosen)
    prove every bundle in bundles {
      if includes(standing.chosen, bundle.choices) { includes(build, bundle.choices) }
    }

    prove is_possible(build, rules, start, bundles)
  }
}

proof fn chosen_are_best(
  accepted: [Bundle],
  standing: Standing,
  rules: [Rule],
  start: Choices,
  bundles: [Bundle],
) {
  require is_settled(standing, rules, start, bundles)
  require identical(accepted, bundles.filter(bundle => accepts(standing, bundle)))
  claim is_best(accepted, rules, start, bundles)
  claim is_whole_bundles(standing.chosen, accepted)
  claim standing.build is not none or has_no_workable_set(rules, start, bundles)

  prove every bundle in bundles {
    if accepts(standing, bundle) { accepted.has(bundle) }
  }

  prove every set: List<Bundle> {
    every build: Choices {
      if (every member in set { bundles.has(member) }) and is_workable(set, build, rules, start) {
        is_possible(build, rules, start, bundles) and every bundle in bundles {
          if set.has(bundle) { includes(build, bundle.choices) }
        }
      }
    }
  } by {
    set_is_possible(set, build, rules, start, bundles)
  }
}

proof fn set_is_possible(
  set: [Bundle],
  build: Choices,
  rules: [Rule],
  start: Choices,
  bundles: [Bundle],
) {
  claim if (every member in set { bundles.has(member) }) and is_workable(set, build, rules, start) {
    is_possible(build, rules, start, bundles) and every bundle in bundles {
      if set.has(bundle) { includes(build, bundle.choices) }
    }
  }

  // Equal bundles may list their choices in different orders.
  prove every member in set {
    every bundle in bundles {
      if member == bundle {
        every part: Text { member.choices.get(part) == bundle.choices.get(part) }
      }
    }
  }
}
