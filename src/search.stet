// Finds the best workable set of a chair's bundles.
//
// It searches builds, since far fewer of those than of sets need trying. possible.stet says which
// one it has to find.
import ./clashes { Standing }
import ./compatibility { Rule, are_broken, excludes, no_build_has, reads, satisfies }
import ./domains { Domains, is_within, only_build }
import ./groups { Offers }
import ./merge { Bundle }
import ./parts { Choices, Value, has_all, includes, overlay }
import ./possible {
  has_no_way_in, is_made_of, is_possible, is_settled, is_whole_bundles, same_verdict,
}
import ./totals { may_keep_both, tightest_bounds }

data Search { rules: [Rule], start: read Choices, bundles: [Bundle] }

// How often a value that was tried for each part has led nowhere.
type DeadEnds = Map<Text, Int>

spec fn Search.allows(self, build: Choices) -> Bool { is_possible(build, @rules, @start, @bundles) }

spec fn Search.has_none_with(self, choices: Choices, domains: Domains) -> Bool {
  every build: Choices {
    not (@allows(build) and is_within(build, domains) and includes(build, choices))
  }
}

// No build was gained, and no possible one was lost.
spec fn Search.narrows(self, before: Domains, after: Domains, is_left: Bool) -> Bool {
  (every build: Choices {
    if is_within(build, after) { is_within(build, before) }
  })
    and every build: Choices {
      if is_within(build, before) and @allows(build) { is_left and is_within(build, after) }
    }
}

// Goes down the order, and accepts each bundle if a possible build has both it and those accepted
// so far. `build` is always such a build, and may lean on lower bundles that are dropped later.
// `broken` has the positions of the rules that the chair broke as it came in.
pub fn settle(rules: [Rule], start: Choices, broken: [Size], bundles: [Bundle]) -> Standing {
  proved require are_broken(broken, rules, start)
  claim is_settled(result, rules, start, bundles)

  search = Search { rules, start, bundles: usable(bundles, rules, start) }
  var chosen: Choices = Map(), refused = List<Choices>(), domains = search.all_values()
  var build = search.first_build(edit domains, broken)
    else return Standing { build: start, chosen, broken }

  for at, bundle in bundles {
    invariant search.allows(build) and includes(build, chosen)
    invariant is_whole_bundles(chosen, bundles[..at])
    invariant every other: Choices {
      if search.allows(other) { is_within(other, domains) == includes(other, chosen) }
    }

    invariant every done in 0..at {
      includes(chosen, bundles[done].choices) or has_no_way_in(done, chosen, rules, start, bundles)
    }

    wanted = bundle.choices
    prove every other: Choices {
      includes(other, chosen) or any above in bundles[..at] {
        includes(chosen, above.choices) and not includes(other, above.choices)
      }
    }

    if has_all(chosen, wanted) { continue }

    build = search.admit(wanted, build, edit domains, edit refused) else {
      prove has_no_way_in(at, chosen, rules, start, bundles)
      continue
    }

    prove includes(build, chosen) and includes(build, wanted)
    spec before = chosen
    chosen = overlay(chosen, wanted)
    prove includes(chosen, before) and includes(chosen, wanted)
    prove every other: Choices {
      includes(other, chosen) == (includes(other, before) and includes(other, wanted))
    }

    prove every each in bundles {
      if includes(before, each.choices) { includes(chosen, each.choices) }
    }
  }

  Standing { build, chosen }
}

// Narrows the domains to the wanted choices and returns a possible build within them, if there is
// one. `known` is a possible build, and `refused` has the choices that were searched for in vain.
fn Search.admit(
  self,
  wanted: Choices,
  known: Choices,
  edit domains: Domains,
  edit refused: List<Choices>,
) -> Choices? {
  proved require @allows(known)
  proved require every choices in refused { @has_none_with(choices, domains) }
  claim every choices in refused { @has_none_with(choices, domains) }
  claim if result is some(build) {
    @allows(build) and is_within(build, domains) and every other: Choices {
      if @allows(other) {
        is_within(other, domains) == (is_within(other, old domains) and includes(other, wanted))
      }
    }
  } else {
    identical(domains, old domains) and @has_none_with(wanted, domains)
  }

  if not domains.can_have(wanted) { return none }

  // A search that fails is the slowest kind, and asking for more would only fail again.
  if refused.any(choices => has_all(wanted, choices)) { return none }

  var trial = copy domains
  trial.fix(wanted)
  if not @narrow(edit trial) { return none }

  var dead_ends: DeadEnds = Map()
  found = @find(trial, known, [], edit dead_ends)
  if found is none { refused.push(wanted) } else { domains = trial }
  found
}

// A bundle whose own choices break a rule is in no build, so its values needn't be tried.
fn usable(bundles: [Bundle], rules: [Rule], start: Choices) -> List<Bundle> {
  claim every build: Choices {
    is_possible(build, rules, start, result) == is_possible(build, rules, start, bundles)
  }

  prove every build: Choices {
    every bundle in bundles {
      every rule in rules {
        if excludes(bundle.choices, rule) and includes(build, bundle.choices) {
          not satisfies(build, rule)
        }
      }
    }
  } by {
    no_build_has(bundle.choices, rule, build)
  }

  bundles.filter(bundle => not rules.any(rule => rule.rules_out(bundle.choices)))
}

// Each part stays as it came in, or has a value that a bundle chose. The value it came with is
// listed and guessed first, since it needs no bundle whose other choices might get in the way.
fn Search.all_values(self) -> Domains {
  claim every build: Choices {
    if is_made_of(build, @start, @bundles) { is_within(build, result) }
  }

  offered = offers(@bundles, _ => true)
  names = @start.keys() + offered.keys()
  var values = Map<Text, Set<Value?>>()
  for at, part in names {
    invariant every name, _ in values { names[..at].has(name) }
    invariant every name in names[..at] {
      is_offered(name, @start.get(name), values) and every each: Value? {
        if is_offered(name, each, offered) { is_offered(name, each, values) }
      }
    }

    var all = Set.of([@start.get(part)])
    if offered.get(part) is some(others) { all.add_all(others) }
    values[part] = all
  }

  prove every name: Text {
    if @start.has(name) or values.has(name) { is_offered(name, @start.get(name), values) }
  }

  prove every build: Choices {
    if is_made_of(build, @start, @bundles) {
      every name: Text {
        build.get(name) == @start.get(name) or is_offered(name, build.get(name), values)
      }
    }
  }

  Domains { values, changed: Set.of(offered.keys()) }
}

// The chair as it came in if that's sound, or else any repair of it.
fn Search.first_build(self, edit domains: Domains, broken: [Size]) -> Choices? {
  proved require are_broken(broken, @rules, @start)
  proved require every build: Choices {
    if @allows(build) { is_within(build, domains) }
  }

  claim @narrows(old domains, domains, result is not none)
  claim if result is some(build) { @allows(build) }

  // A broken rule has to narrow the domains even if no bundle sets its parts. Otherwise every
  // combination of the other parts would be tried, to no end.
  for at in broken { domains.changed.extend(@rules[at].parts()) }
  if not @narrow(edit domains) { return none }
  if broken.is_empty() { return @start }

  var dead_ends: DeadEnds = Map()
  @find(domains, @start, broken, edit dead_ends)
}

// Returns a possible build within the domains, if there is one. It starts from a known build, which
// breaks the rules at the positions in `broken`. It only mends what's wrong, so that the parts
// which have nothing to do with it aren't searched.
fn Search.find(
  self,
  take domains: Domains,
  known: Choices,
  broken: [Size],
  edit dead_ends: DeadEnds,
) -> Choices? {
  proved require are_broken(broken, @rules, known)
  claim if result is some(build) { @allows(build) and is_within(build, old domains) }
  claim if result is none {
    every build: Choices { not (@allows(build) and is_within(build, old domains)) }
  }

  loop {
    invariant @narrows(old domains, domains, true)

    if not @narrow(edit domains) { return none }

    guess = domains.nearest(known)
    flawed = @flawed_parts(guess, known, broken) else return guess
    part = @part_to_try(domains, flawed, dead_ends) else {
      // The guess was the only build left.
      prove every build: Choices { not (@allows(build) and is_within(build, domains)) } by {
        only_build(build, guess, domains)
        same_verdict(build, guess, @rules, @start, @bundles)
      }

      return none
    }

    // Most guesses are mended with no dead end, so the slower narrowing waits until there's been
    // one.
    if not dead_ends.is_empty() {
      if not @narrow_to_choosers(edit domains, flawed) { return none }
      if not domains.changed.is_empty() { continue }
      if not @may_keep_limits(domains) { return none }
    }

    value = guess.get(part)
    var trial = copy domains
    if trial.keep(part, each => each == value)
        and @find(trial, known, broken, edit dead_ends) is some(found) {
      return found
    }

    dead_ends.increment(part)
    if not domains.keep(part, each => each != value) { return none }
  }
}

// The parts of the rules that a guess breaks, or if there are none, its unchosen changes. It's none
// if nothing is wrong.
fn Search.flawed_parts(self, guess: Choices, known: Choices, broken: [Size]) -> Set<Text>? {
  proved require are_broken(broken, @rules, known)
  claim (result is none) == @allows(guess)

  // A table can be long, so it's only searched if the guess has changed one of its parts.
  claim before Rule.allows(rule, _) {
    any part: Text { reads(rule, part) and guess.get(part) != known.get(part) }
  }

  var flawed = Set<Text>(), is_sound = true
  for at, rule in @rules {
    invariant is_sound == every done in @rules[..at] { satisfies(guess, done) }

    if not rule.now_allows(known, not broken.has(at), guess) {
      is_sound = false
      flawed.extend(rule.parts())
    }
  }

  if not is_sound { return flawed }

  unchosen = @unchosen_changes(guess)
  if unchosen.is_empty() { none } else { unchosen }
}

// The parts that a guess changes without having all of any bundle that chose them.
fn Search.unchosen_changes(self, guess: Choices) -> Set<Text> {
  claim result.is_empty() == is_made_of(guess, @start, @bundles)

  var left =
    Set.of((guess.keys() + @start.keys()).filter(part => guess.get(part) != @start.get(part)))
  for at, bundle in @bundles {
    invariant every part: Text {
      left.has(part)
        == (guess.get(part) != @start.get(part) and not any done in @bundles[..at] {
          done.choices.has(part) and includes(guess, done.choices)
        })
    }

    if left.is_empty() { break }
    if not has_all(guess, bundle.choices) { continue }
    spec before = left
    for part, _ in bundle.choices {
      invariant every name: Text {
        left.has(name) == (before.has(name) and (_rest.has(name) or not bundle.choices.has(name)))
      }

      left.swap_remove(part)
    }
  }

  left
}

// Any part with a choice left would give the same verdict. Parts that have led nowhere go first, or
// the same dead end would be met again for each combination of the others. Next come those that
// could mend a flaw, and those with the fewest values.
fn Search.part_to_try(self, domains: Domains, flawed: Set<Text>, dead_ends: DeadEnds) -> Text? {
  claim if result is none {
    every _, values in domains.values { values.size <= 1 }
  }

  var could_mend = copy flawed
  for bundle in @bundles {
    if bundle.choices.any((part, _) => flawed.has(part)) and domains.can_have(bundle.choices) {
      could_mend.extend(bundle.choices.keys())
    }
  }

  open = domains.values.keys().filter(part => domains.values[part].size > 1)
  open.max_by(
    part => (dead_ends.get(part) else 0, could_mend.has(part), -domains.values[part].size)
  )
}

// Drops values that no possible build has, and returns false if a part has none left.
fn Search.narrow(self, edit domains: Domains) -> Bool {
  claim @narrows(old domains, domains, result)

  while not domains.changed.is_empty() {
    if not @narrow_to_rules(edit domains) { return false }

    // There can be far more bundles than rules, so they wait until the rules have no more to say.
    if domains.changed.is_empty() and not @narrow_to_bundles(edit domains) { return false }
  }

  true
}

fn Search.narrow_to_rules(self, edit domains: Domains) -> Bool {
  claim @narrows(old domains, domains, result)

  // A table can be long, so it's only searched if one of its parts has lost a value.
  claim before Domains.narrow(_, rule) {
    any part in (old domains).changed { reads(rule, part) }
  }

  changed = replace(edit domains.changed, Set())
  for rule in @rules {
    if rule.parts().any(part => changed.has(part)) and not domains.narrow(rule) { return false }
  }

  true
}

// A part can only be changed by a bundle whose other choices are still open too.
fn Search.narrow_to_bundles(self, edit domains: Domains) -> Bool {
  claim @narrows(old domains, domains, result)

  offered = offers(@bundles, choices => domains.can_have(choices))
  prove every build: Choices {
    if is_within(build, domains) and @allows(build) {
      every part: Text {
        build.get(part) == @start.get(part) or is_offered(part, build.get(part), offered)
      }
    }
  }

  for part in domains.values.keys() {
    invariant @narrows(old domains, domains, true)

    came_in = @start.get(part)
    is_left = domains.keep(part, value => {
      value == came_in or (offered.get(part) is some(values) and values.has(value))
    })

    if not is_left { return false }
  }

  true
}

// A part that can't stay as it came in needs all of one of the bundles that choose it. So if they
// all choose another part too, that has to take one of their values.
fn Search.narrow_to_choosers(self, edit domains: Domains, names: Set<Text>) -> Bool {
  claim @narrows(old domains, domains, result)

  for part in names {
    invariant @narrows(old domains, domains, true)

    if domains.values[part].has(@start.get(part)) { continue }
    if not domains.narrow_to_any(@choosers(part, domains)) { return false }
  }

  true
}

// The choices of each bundle that could still set the part.
fn Search.choosers(self, part: Text, domains: Domains) -> List<Choices> {
  claim every build: Choices {
    if is_within(build, domains) and @allows(build) and build.get(part) != @start.get(part) {
      any choices in result { choices.has(part) and includes(build, choices) }
    }
  }

  @bundles
    .filter(bundle => bundle.choices.has(part) and domains.can_have(bundle.choices))
    .map(bundle => bundle.choices)
}

// It's false if two of the tightest bounds are found to leave no possible build between them.
fn Search.may_keep_limits(self, domains: Domains) -> Bool {
  claim every build: Choices {
    if is_within(build, domains) and @allows(build) { result }
  }

  bounds = tightest_bounds(@rules, domains)
  names = bounds.flat_map(bound => bound.add + bound.subtract)
  choosers = Map.of(names, part => (part, @choosers(part, domains)))
  groups = Offers { start: @start, domains, choosers }.groups()

  // A lone bound is still worth weighing, since a bundle may both add to its total and take away.
  if bounds is [only] { return may_keep_both(only, only, groups) }

  for at, first in bounds {
    for second in bounds[at + 1..] {
      if not may_keep_both(first, second, groups) { return false }
    }
  }

  true
}

// The values that some of the bundles choose for each part.
fn offers(bundles: [Bundle], is_counted: fn(Choices) -> Bool) -> Map<Text, Set<Value?>> {
  claim every bundle in bundles {
    if is_counted(bundle.choices) {
      every part, value in bundle.choices { is_offered(part, value, result) }
    }
  }

  var offered = Map<Text, Set<Value?>>()
  for at, bundle in bundles {
    invariant every done in bundles[..at] {
      if is_counted(done.choices) {
        every part, value in done.choices { is_offered(part, value, offered) }
      }
    }

    if not is_counted(bundle.choices) { continue }
    spec before = offered
    for part, value in bundle.choices {
      invariant every name: Text {
        every each: Value? {
          if is_offered(name, each, before) { is_offered(name, each, offered) }
        }
      }

      invariant every done, its_value in bundle.choices {
        _rest.has(done) or is_offered(done, its_value, offered)
      }

      offered.get_or_insert(part, Set()).add(value)
    }
  }

  offered
}

spec fn is_offered(part: Text, value: Value?, offered: Map<Text, Set<Value?>>) -> Bool {
  offered.get(part) is some(values) and values.has(value)
}
