// Merges the bundles for one chair into a build.
import ./clashes { Clash, Standing, agree, is_complete, is_fair, is_real }
import ./compatibility { Rule, excludes, satisfies }
import ./parts { Choices, includes, overlay }
import ./turns { after_turn, after_turns, count_taken, in_the_end, is_ready }

// Related choices that stand or fall together. A lower `rank` has priority.
pub data Bundle { name: Text, author: Text, chair: Text, rank: Size, choices: Choices }

pub data Held { bundle: Bundle, clashes: List<Clash> }
pub data Outcome { build: Choices, accepted: List<Bundle>, held: List<Held> }

spec fn explains(clash: Clash, bundle: Bundle, rules: [Rule], outcome: Outcome) -> Bool {
  match clash {
    :breaks(at, choices) => at < rules.size
      and excludes(choices, rules[at])
      and every part, value in choices {
        (bundle.choices.get(part) else outcome.build.get(part)) == value
      }
    :already_chosen(part) => bundle.choices.has(part) and any other in outcome.accepted {
      other.choices.has(part) and other.choices.get(part) != bundle.choices.get(part)
    }
  }
}

// No two of the set choose different values for a part, `build` is the chair with all of their
// choices made, and it satisfies every rule.
spec fn is_workable(set: [Bundle], build: Choices, rules: [Rule], start: Choices) -> Bool {
  (every bundle in set { includes(build, bundle.choices) })
    and (every part: Text {
      build.get(part) == start.get(part) or any bundle in set { bundle.choices.has(part) }
    })
    and every rule in rules { satisfies(build, rule) }
}

// The set has the bundle at this position, and each accepted bundle above it.
spec fn lets_in(set: [Bundle], at: Int, bundles: [Bundle], accepted: [Bundle]) -> Bool {
  0 <= at < bundles.size
    and set.has(bundles[at])
    and every above in bundles[..at] { not accepted.has(above) or set.has(above) }
}

// `bundles` is in priority order, and so are the outcome's lists.
pub fn merge(rules: [Rule], start: Choices, bundles: [Bundle]) -> Outcome {
  require rules.all(rule => rule.allows(start))

  // The build satisfies every rule.
  claim every rule in rules { satisfies(result.build, rule) }

  // An accepted bundle is in the build whole, and nothing else has changed it.
  claim every bundle in result.accepted { includes(result.build, bundle.choices) }
  claim every part: Text {
    result.build.get(part) == start.get(part)
      or any bundle in result.accepted { bundle.choices.has(part) }
  }

  // No bundle is dropped, and none is made up.
  claim is_permutation(result.accepted + result.held.map(held => held.bundle), bundles)

  // A bundle is held only if no workable set has both it and all the accepted bundles above it.
  claim every at, bundle in bundles {
    every set: List<Bundle> {
      every build: Choices {
        if (every member in set { bundles.has(member) })
            and is_workable(set, build, rules, start)
            and lets_in(set, at, bundles, result.accepted) {
          result.accepted.has(bundle)
        }
      }
    }
  }

  // A bundle is held only for clashes with the final build, and it names them.
  claim every held in result.held {
    not held.clashes.is_empty()
      and every clash in held.clashes { explains(clash, held.bundle, rules, result) }
  }

  // The build is what comes of giving each turn to the first bundle that fits. The accepted bundles
  // are those whose choices were all made, and both lists keep the priority order.
  spec expected = in_the_end(rules, start, bundles)
  claim identical(result.build, expected.build)
  claim identical(
    result.accepted,
    bundles.filter(bundle => includes(expected.chosen, bundle.choices)),
  )
  claim identical(
    result.held.map(held => held.bundle),
    bundles.filter(bundle => not includes(expected.chosen, bundle.choices)),
  )

  // No reason for holding a bundle is left out.
  claim every held in result.held {
    is_complete(held.clashes, rules, expected, held.bundle.choices)
  }

  // No accepted bundle is blamed for a clash that would be there without its choice.
  claim every held in result.held {
    every clash in held.clashes { is_fair(clash, rules, expected, held.bundle.choices) }
  }

  // The first bundle never gives way to another.
  claim if bundles.first() is some(top)
      and rules.all(rule => rule.allows(overlay(start, top.choices))) {
    result.accepted.first() == top
  }

  standing = settle(rules, start, bundles)
  var accepted = List<Bundle>(), held = List<Held>()
  for at, bundle in bundles {
    invariant is_permutation(accepted + held.map(each => each.bundle), bundles[..at])
    invariant identical(
      held.map(each => each.bundle),
      bundles[..at].filter(each => not includes(expected.chosen, each.choices)),
    )

    invariant every each in held {
      not each.clashes.is_empty()
        and every clash in each.clashes { is_real(clash, rules, standing, each.bundle.choices) }
    }

    invariant every each in held {
      is_complete(each.clashes, rules, expected, each.bundle.choices)
    }

    invariant every each in held {
      every clash in each.clashes { is_fair(clash, rules, expected, each.bundle.choices) }
    }

    clashes = standing.clashes(rules, bundle.choices)
    prove clashes.is_empty() == includes(expected.chosen, bundle.choices)
    if clashes.is_empty() { accepted.push(bundle) } else { held.push(Held { bundle, clashes }) }
  }

  prove every part, value in standing.chosen {
    any taken in accepted { taken.choices.get(part) == value }
  }

  Outcome { build: standing.build, accepted, held }
}

// Whatever the first `count` bundles would get by themselves, no lower bundle takes from them.
pub proof fn lower_never_displaces(rules: [Rule], start: Choices, bundles: [Bundle], count: Size) {
  require count <= bundles.size, rules.all(rule => rule.allows(start))
  claim if merge(rules, start, bundles[..count]) returns alone
      and merge(rules, start, bundles) returns together {
    every bundle in alone.accepted { together.accepted.has(bundle) }
  }

  turns.higher_go_first(rules, start, bundles, count, count)
  turns.nothing_is_undone(rules, start, bundles, count, bundles.size)
  spec chosen = in_the_end(rules, start, bundles).chosen
  spec fewer = in_the_end(rules, start, bundles[..count]).chosen
  turns.still_accepted(fewer, chosen, bundles, count)
}

// Takes the first bundle that fits, again and again. Each search starts from the top, because a
// bundle can make room for one above it, as a wider frame does for a wider seat. Every round
// chooses another part, so there are no more rounds than parts.
fn settle(rules: [Rule], start: Choices, bundles: [Bundle]) -> Standing {
  proved require every rule in rules { satisfies(start, rule) }
  claim every rule in rules { satisfies(result.build, rule) }
  claim is_made_of(result, start, bundles)
  claim identical(result, in_the_end(rules, start, bundles))
  claim every bundle in bundles { not is_ready(bundle.choices, rules, result) }

  claim if bundles.size > 0 and rules.all(rule => rule.allows(overlay(start, bundles[0].choices))) {
    includes(result.chosen, bundles[0].choices)
  }

  var standing = Standing { build: start, chosen: Map() }
  spec var turn = 0
  loop {
    invariant 0 <= turn <= count_taken(standing.chosen, bundles)
    invariant identical(standing, after_turns(rules, start, bundles, turn))

    // The rules hold after every bundle, and not just at the end.
    invariant every rule in rules { satisfies(standing.build, rule) }
    invariant is_made_of(standing, start, bundles)
    invariant if bundles.size > 0
        and rules.all(rule => rule.allows(overlay(start, bundles[0].choices))) {
      includes(standing.chosen, bundles[0].choices)
        or (standing.chosen.is_empty() and identical(standing.build, start))
    }

    next = bundles.first_where(bundle => can_add(standing, rules, bundle.choices)) else break
    spec before = standing.chosen
    spec earlier = standing
    prove agree(before, next.choices)
    standing = Standing {
      build: overlay(standing.build, next.choices),
      chosen: overlay(standing.chosen, next.choices),
    }

    prove includes(standing.chosen, before) and includes(standing.chosen, next.choices)
    prove every bundle in bundles {
      if includes(before, bundle.choices) { includes(standing.chosen, bundle.choices) }
    }

    prove identical(standing, after_turn(rules, earlier, bundles))
    proof turns.more_are_taken(before, standing.chosen, bundles)
    spec turn += 1
  }

  proof turns.stays_settled(rules, start, bundles, turn, bundles.size)
  standing
}

fn can_add(standing: Standing, rules: [Rule], wanted: Choices) -> Bool {
  proved require every rule in rules { satisfies(standing.build, rule) }
  claim result == is_ready(wanted, rules, standing)

  wanted.any((part, _) => not standing.chosen.has(part)) and standing.fits(rules, wanted)
}

// The build is the start with the chosen values, and each of those came with all of its bundle.
spec fn is_made_of(standing: Standing, start: Choices, bundles: [Bundle]) -> Bool {
  (every part: Text {
    standing.build.get(part) == (standing.chosen.get(part) else start.get(part))
  })
    and every part, _ in standing.chosen {
      any bundle in bundles {
        bundle.choices.has(part) and includes(standing.chosen, bundle.choices)
      }
    }
}
