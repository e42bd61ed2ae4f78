// Finds the best workable set of a chair's bundles, as possible.stet defines it. It searches
// builds, since far fewer of those than of sets need trying.
//
// The walk down the agreed order, in this file, decides the answer. For each bundle, it only needs
// to know whether some possible build is left. `backtracking` finds that out among the
// `candidates`, and `pruning` only makes it quicker.
part search/backtracking, search/candidates, search/pruning

import ./compatibility { Rule, are_broken, excludes, no_build_has, reads, satisfies }
import ./domains { Domains, is_within, only_build }
import ./groups { Grouper }
import ./merge { Bundle }
import ./parts { Choices, Value, has_all, includes, overlay }
import ./possible {
  has_no_way_in, is_made_of, is_possible, is_settled, is_whole_bundles, same_verdict,
}
import ./standing { Standing }
import ./totals { may_keep_both, tightest_bounds }

data Search { rules: [Rule], start: read Choices, bundles: [Bundle] }

spec fn Search.allows(self, build: Choices) -> Bool { is_possible(build, @rules, @start, @bundles) }

spec fn Search.has_none_with(self, choices: Choices, domains: Domains) -> Bool {
  every build: Choices {
    not (@allows(build) and is_within(build, domains) and includes(build, choices))
  }
}

// Goes down the order, and accepts each bundle if a possible build has both it and those accepted
// so far. `build` is always such a build, and may lean on lower bundles that are dropped later.
pub fn settle(
  rules: [Rule],
  start: Choices,
  came_in_breaking: [Size],
  bundles: [Bundle],
) -> Standing {
  proved require are_broken(came_in_breaking, rules, start)
  claim is_settled(result, rules, start, bundles)

  search = Search { rules, start, bundles: usable(bundles, rules, start) }
  var chosen: Choices = Map(), refused = List<Choices>(), domains = search.all_values()
  var build = search.first_build(edit domains, came_in_breaking)
    else return Standing { build: none, chosen }

  for at, bundle in bundles {
    invariant search.allows(build) and includes(build, chosen)
    invariant is_whole_bundles(chosen, bundles[..at])
    invariant every other: Choices {
      if search.allows(other) { is_within(other, domains) == includes(other, chosen) }
    }

    invariant every done in 0..at {
      includes(chosen, bundles[done].choices) or has_no_way_in(done, chosen, rules, start, bundles)
    }

    wanted = bundle.choices
    prove every other: Choices {
      includes(other, chosen) or any above in bundles[..at] {
        includes(chosen, above.choices) and not includes(other, above.choices)
      }
    }

    if has_all(chosen, wanted) { continue }

    build = search.admit(wanted, build, edit domains, edit refused) else {
      prove has_no_way_in(at, chosen, rules, start, bundles)
      continue
    }

    prove includes(build, chosen) and includes(build, wanted)
    spec before = chosen
    chosen = overlay(chosen, wanted)
    prove includes(chosen, before) and includes(chosen, wanted)
    prove every other: Choices {
      includes(other, chosen) == (includes(other, before) and includes(other, wanted))
    }

    prove every each in bundles {
      if includes(before, each.choices) { includes(chosen, each.choices) }
    }
  }

  Standing { build, chosen }
}

// Narrows the domains to the wanted choices and returns a possible build within them, if there is
// one. `known` is a possible build, and `refused` has the choices that were searched for in vain.
fn Search.admit(
  self,
  wanted: Choices,
  known: Choices,
  edit domains: Domains,
  edit refused: List<Choices>,
) -> Choices? {
  proved require @allows(known)
  proved require every choices in refused { @has_none_with(choices, domains) }
  claim every choices in refused { @has_none_with(choices, domains) }
  claim if result is some(build) {
    @allows(build) and is_within(build, domains) and every other: Choices {
      if @allows(other) {
        is_within(other, domains) == (is_within(other, old domains) and includes(other, wanted))
      }
    }
  } else {
    identical(domains, old domains) and @has_none_with(wanted, domains)
  }

  if not domains.can_have(wanted) { return none }

  // A search that fails is the slowest kind, and asking for more would only fail again.
  if refused.any(choices => has_all(wanted, choices)) { return none }

  var trial = copy domains
  trial.fix(wanted)
  if not @narrow(edit trial) { return none }

  var dead_ends: DeadEnds = Map()
  found = @find(trial, known, [], edit dead_ends)
  if found is none { refused.push(wanted) } else { domains = trial }
  found
}

// The chair as it came in if that's sound, or else any repair of it.
fn Search.first_build(self, edit domains: Domains, came_in_breaking: [Size]) -> Choices? {
  proved require are_broken(came_in_breaking, @rules, @start)
  proved require every build: Choices {
    if @allows(build) { is_within(build, domains) }
  }

  claim @narrows(old domains, domains, result is not none)
  claim if result is some(build) { @allows(build) }

  // A broken rule has to narrow the domains even if no bundle sets its parts. Otherwise every
  // combination of the other parts would be tried, to no end.
  for at in came_in_breaking { domains.changed.extend(@rules[at].parts()) }
  if not @narrow(edit domains) { return none }
  if came_in_breaking.is_empty() { return @start }

  var dead_ends: DeadEnds = Map()
  @find(domains, @start, came_in_breaking, edit dead_ends)
}
