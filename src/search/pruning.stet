// Rules out values early, by the rules, the bundles, a part's choosers and the long limits. All of
// this only saves time: each function's claim says that it loses no possible build.
part of search

// No build was gained, and no possible one was lost.
spec fn Search.narrows(self, before: Domains, after: Domains, is_left: Bool) -> Bool {
  (every build: Choices {
    if is_within(build, after) { is_within(build, before) }
  })
    and every build: Choices {
      if is_within(build, before) and @allows(build) { is_left and is_within(build, after) }
    }
}

// A bundle whose own choices break a rule is in no build, so its values needn't be tried.
fn usable(bundles: [Bundle], rules: [Rule], start: Choices) -> List<Bundle> {
  claim every build: Choices {
    is_possible(build, rules, start, result) == is_possible(build, rules, start, bundles)
  }

  prove every build: Choices {
    every bundle in bundles {
      every rule in rules {
        if excludes(bundle.choices, rule) and includes(build, bundle.choices) {
          not satisfies(build, rule)
        }
      }
    }
  } by {
    no_build_has(bundle.choices, rule, build)
  }

  bundles.filter(bundle => not rules.any(rule => rule.rules_out(bundle.choices)))
}

// Drops values that no possible build has, and returns false if a part has none left.
fn Search.narrow(self, edit domains: Domains) -> Bool {
  claim @narrows(old domains, domains, result)

  while not domains.changed.is_empty() {
    if not @narrow_to_rules(edit domains) { return false }

    // There can be far more bundles than rules, so they wait until the rules have no more to say.
    if domains.changed.is_empty() and not @narrow_to_bundles(edit domains) { return false }
  }

  true
}

fn Search.narrow_to_rules(self, edit domains: Domains) -> Bool {
  claim @narrows(old domains, domains, result)

  // A table can be long, so it's only searched if one of its parts has lost a value.
  claim before Domains.narrow(_, rule) {
    any part in (old domains).changed { reads(rule, part) }
  }

  changed = replace(edit domains.changed, Set())
  for rule in @rules {
    if rule.parts().any(part => changed.has(part)) and not domains.narrow(rule) { return false }
  }

  true
}

// A part can only be changed by a bundle whose other choices are still open too.
fn Search.narrow_to_bundles(self, edit domains: Domains) -> Bool {
  claim @narrows(old domains, domains, result)

  offered = offered_values(@bundles, choices => domains.can_have(choices))
  prove every build: Choices {
    if is_within(build, domains) and @allows(build) {
      every part: Text {
        build.get(part) == @start.get(part) or is_offered(part, build.get(part), offered)
      }
    }
  }

  for part in domains.values.keys() {
    invariant @narrows(old domains, domains, true)

    came_in = @start.get(part)
    is_left = domains.keep(part, value => {
      value == came_in or (offered.get(part) is some(values) and values.has(value))
    })

    if not is_left { return false }
  }

  true
}

// A part that can't stay as it came in needs all of one of the bundles that choose it. So if they
// all choose another part too, that has to take one of their values.
fn Search.narrow_to_choosers(self, edit domains: Domains, names: Set<Text>) -> Bool {
  claim @narrows(old domains, domains, result)

  for part in names {
    invariant @narrows(old domains, domains, true)

    if domains.values[part].has(@start.get(part)) { continue }
    if not domains.narrow_to_any(@choosers(part, domains)) { return false }
  }

  true
}

// The choices of each bundle that could still set the part.
fn Search.choosers(self, part: Text, domains: Domains) -> List<Choices> {
  claim every build: Choices {
    if is_within(build, domains) and @allows(build) and build.get(part) != @start.get(part) {
      any choices in result { choices.has(part) and includes(build, choices) }
    }
  }

  @bundles
    .filter(bundle => bundle.choices.has(part) and domains.can_have(bundle.choices))
    .map(bundle => bundle.choices)
}

// It's false if two of the tightest bounds are found to leave no possible build between them.
fn Search.may_keep_limits(self, domains: Domains) -> Bool {
  claim every build: Choices {
    if is_within(build, domains) and @allows(build) { result }
  }

  bounds = tightest_bounds(@rules, domains)
  names = bounds.flat_map(bound => bound.add + bound.subtract)
  choosers = Map.of(names, part => (part, @choosers(part, domains)))
  groups = Grouper { start: @start, domains, choosers }.groups()

  // A lone bound is still worth weighing, since a bundle may both add to its total and take away.
  if bounds is [only] { return may_keep_both(only, only, groups) }

  for at, first in bounds {
    for second in bounds[at + 1..] {
      if not may_keep_both(first, second, groups) { return false }
    }
  }

  true
}
