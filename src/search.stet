// Finds the best workable set of a chair's bundles.
//
// It searches builds, since far fewer of those than of sets need trying. A build stands for the set
// of all the bundles whose choices it has.
import ./clashes { Standing }
import ./compatibility { Rule, satisfies }
import ./domains { Domains }
import ./merge { Bundle }
import ./parts { Choices, Value, has_all, overlay }

data Search { rules: [Rule], start: read Choices, bundles: [Bundle] }

// How often a value that was tried for each part has led nowhere.
type DeadEnds = Map<Text, Int>

// Goes down the order, and accepts each bundle if a workable build has both it and those accepted
// so far. `build` is always such a build, and may lean on lower bundles that are dropped later.
pub fn settle(rules: [Rule], start: Choices, bundles: [Bundle]) -> Standing {
  proved require every rule in rules { satisfies(start, rule) }

  search = Search { rules, start, bundles }
  var build = copy start, chosen: Choices = Map(), domains = search.all_values()
  _ = search.narrow(edit domains)  // The chair as it came in is always left.
  for bundle in bundles {
    wanted = bundle.choices
    if has_all(chosen, wanted) or not domains.can_have(wanted) { continue }

    var trial = copy domains
    trial.fix(wanted)
    if not search.narrow(edit trial) { continue }

    var dead_ends: DeadEnds = Map()
    build = search.find(trial, build, edit dead_ends) else continue
    chosen = overlay(chosen, wanted)
    domains = trial
  }

  Standing { build, chosen }
}

// Each part stays as it came in, or has a value that a bundle chose.
fn Search.all_values(self) -> Domains {
  var domains = Domains { values: Map(), changed: Set() }
  for part, _ in @start { domains.values[part] = Set.of([@start.get(part)]) }
  for bundle in @bundles {
    for part, value in bundle.choices {
      domains.values.get_or_insert_by(part, () => Set.of([@start.get(part)])).add(value)
      domains.changed.add(part)
    }
  }

  domains
}

// Returns a workable build within the domains, if there is one. It starts from a known one and only
// mends what's wrong, so that the parts which have nothing to do with it aren't searched.
fn Search.find(self, take domains: Domains, known: Choices, edit dead_ends: DeadEnds) -> Choices? {
  proved require every rule in @rules { satisfies(known, rule) }

  while @narrow(edit domains) {
    guess = domains.nearest(known)
    flawed = @flawed_parts(guess, known)
    if flawed.is_empty() { return guess }

    part = try @part_to_try(domains, flawed, dead_ends)
    value = guess.get(part)
    var trial = copy domains
    if trial.keep(part, each => each == value)
        and @find(trial, known, edit dead_ends) is some(found) {
      return found
    }

    dead_ends.increment(part)
    if not domains.keep(part, each => each != value) { break }
  }

  none
}

// The parts of the rules that a guess breaks, or else those that it changed with no whole bundle.
fn Search.flawed_parts(self, guess: Choices, known: Choices) -> Set<Text> {
  proved require every rule in @rules { satisfies(known, rule) }

  var flawed = Set<Text>()
  for rule in @rules {
    if not rule.still_allows(known, guess) { flawed.extend(rule.parts()) }
  }

  if not flawed.is_empty() { return flawed }

  flawed.extend((guess.keys() + @start.keys()).filter(part => guess.get(part) != @start.get(part)))
  for bundle in @bundles {
    if flawed.is_empty() { break }
    if not has_all(guess, bundle.choices) { continue }
    for part, _ in bundle.choices { flawed.swap_remove(part) }
  }

  flawed
}

// Any part with a choice left would give the same verdict. Parts that have led nowhere go first, or
// the same dead end would be met again for each combination of the others. Next come those that
// could mend a flaw, and those with the fewest values.
fn Search.part_to_try(self, domains: Domains, flawed: Set<Text>, dead_ends: DeadEnds) -> Text? {
  var could_mend = copy flawed
  for bundle in @bundles {
    if bundle.choices.any((part, _) => flawed.has(part)) and domains.can_have(bundle.choices) {
      could_mend.extend(bundle.choices.keys())
    }
  }

  open = domains.values.keys().filter(part => domains.values[part].size > 1)
  open.max_by(
    part => (dead_ends.get(part) else 0, could_mend.has(part), -domains.values[part].size)
  )
}

// Drops values that no workable build has, and returns false if a part has none left.
fn Search.narrow(self, edit domains: Domains) -> Bool {
  while not domains.changed.is_empty() {
    if not @narrow_to_rules(edit domains) { return false }

    // There can be far more bundles than rules, so they wait until the rules have no more to say.
    if domains.changed.is_empty() and not @narrow_to_bundles(edit domains) { return false }
  }

  true
}

fn Search.narrow_to_rules(self, edit domains: Domains) -> Bool {
  changed = replace(edit domains.changed, Set())
  for rule in @rules {
    if rule.parts().any(part => changed.has(part)) and not domains.narrow(rule) { return false }
  }

  true
}

// A part can only be changed by a bundle whose other choices are still open too.
fn Search.narrow_to_bundles(self, edit domains: Domains) -> Bool {
  var offered = Map<Text, Set<Value?>>()
  for bundle in @bundles {
    if not domains.can_have(bundle.choices) { continue }
    for part, value in bundle.choices { offered.get_or_insert(part, Set()).add(value) }
  }

  for part in domains.values.keys() {
    came_in = @start.get(part)
    is_left = domains.keep(part, value => {
      value == came_in or (offered.get(part) is some(values) and values.has(value))
    })

    if not is_left { return false }
  }

  true
}
