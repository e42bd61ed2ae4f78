// Merges the bundles for one chair into a build.
import ./clashes { Clash, Standing, agree, is_complete, is_fair, is_real }
import ./compatibility { Rule, excludes, satisfies }
import ./parts { Choices, includes, overlay }
import ./search { settle }

// Related choices that stand or fall together. A lower `rank` has priority.
pub data Bundle { name: Text, author: Text, chair: Text, rank: Size, choices: Choices }

pub data Held { bundle: Bundle, clashes: List<Clash> }
pub data Outcome { build: Choices, accepted: List<Bundle>, held: List<Held> }

spec fn explains(clash: Clash, bundle: Bundle, rules: [Rule], outcome: Outcome) -> Bool {
  match clash {
    :breaks(at, choices) => at < rules.size
      and excludes(choices, rules[at])
      and every part, value in choices {
        (bundle.choices.get(part) else outcome.build.get(part)) == value
      }
    :already_chosen(part) => bundle.choices.has(part) and any other in outcome.accepted {
      other.choices.has(part) and other.choices.get(part) != bundle.choices.get(part)
    }
  }
}

// No two of the set choose different values for a part, `build` is the chair with all of their
// choices made, and it satisfies every rule.
spec fn is_workable(set: [Bundle], build: Choices, rules: [Rule], start: Choices) -> Bool {
  (every bundle in set { includes(build, bundle.choices) })
    and (every part: Text {
      build.get(part) == start.get(part) or any bundle in set { bundle.choices.has(part) }
    })
    and every rule in rules { satisfies(build, rule) }
}

// The set has the bundle at this position, and each accepted bundle above it.
spec fn lets_in(set: [Bundle], at: Int, bundles: [Bundle], accepted: [Bundle]) -> Bool {
  0 <= at < bundles.size
    and set.has(bundles[at])
    and every above in bundles[..at] { not accepted.has(above) or set.has(above) }
}

// `bundles` is in priority order, and so are the outcome's lists.
pub fn merge(rules: [Rule], start: Choices, bundles: [Bundle]) -> Outcome {
  require rules.all(rule => rule.allows(start))

  // The build satisfies every rule.
  claim every rule in rules { satisfies(result.build, rule) }

  // An accepted bundle is in the build whole, and nothing else has changed it.
  claim every bundle in result.accepted { includes(result.build, bundle.choices) }
  claim every part: Text {
    result.build.get(part) == start.get(part)
      or any bundle in result.accepted { bundle.choices.has(part) }
  }

  // No bundle is dropped, and none is made up.
  claim is_permutation(result.accepted + result.held.map(held => held.bundle), bundles)

  // A bundle is held only if no workable set has both it and all the accepted bundles above it.
  claim every at, bundle in bundles {
    every set: List<Bundle> {
      every build: Choices {
        if (every member in set { bundles.has(member) })
            and is_workable(set, build, rules, start)
            and lets_in(set, at, bundles, result.accepted) {
          result.accepted.has(bundle)
        }
      }
    }
  }

  // A bundle is held only for clashes with the final build, and it names them.
  claim every held in result.held {
    not held.clashes.is_empty()
      and every clash in held.clashes { explains(clash, held.bundle, rules, result) }
  }

  // The accepted bundles are those whose choices were all made, and both lists keep the priority
  // order.
  spec expected = settle(rules, start, bundles)
  claim identical(result.build, expected.build)
  claim identical(
    result.accepted,
    bundles.filter(bundle => includes(expected.chosen, bundle.choices)),
  )
  claim identical(
    result.held.map(held => held.bundle),
    bundles.filter(bundle => not includes(expected.chosen, bundle.choices)),
  )

  // No reason for holding a bundle is left out.
  claim every held in result.held {
    is_complete(held.clashes, rules, expected, held.bundle.choices)
  }

  // No accepted bundle is blamed for a clash that would be there without its choice.
  claim every held in result.held {
    every clash in held.clashes { is_fair(clash, rules, expected, held.bundle.choices) }
  }

  // The first bundle never gives way to another.
  claim if bundles.first() is some(top)
      and rules.all(rule => rule.allows(overlay(start, top.choices))) {
    result.accepted.first() == top
  }

  standing = settle(rules, start, bundles)
  var accepted = List<Bundle>(), held = List<Held>()
  for at, bundle in bundles {
    invariant is_permutation(accepted + held.map(each => each.bundle), bundles[..at])
    invariant identical(
      held.map(each => each.bundle),
      bundles[..at].filter(each => not includes(expected.chosen, each.choices)),
    )

    invariant every each in held {
      not each.clashes.is_empty()
        and every clash in each.clashes { is_real(clash, rules, standing, each.bundle.choices) }
    }

    invariant every each in held {
      is_complete(each.clashes, rules, expected, each.bundle.choices)
    }

    invariant every each in held {
      every clash in each.clashes { is_fair(clash, rules, expected, each.bundle.choices) }
    }

    clashes = standing.clashes(rules, bundle.choices)
    prove clashes.is_empty() == includes(expected.chosen, bundle.choices)
    if clashes.is_empty() { accepted.push(bundle) } else { held.push(Held { bundle, clashes }) }
  }

  prove every part, value in standing.chosen {
    any taken in accepted { taken.choices.get(part) == value }
  }

  Outcome { build: standing.build, accepted, held }
}
