// Finds some possible build within given domains, by trying a value and then trying without it.
// Which build it finds, and the order in which it tries things, make no difference to the answer.
part of search

// How often a value that was tried for each part has led nowhere.
type DeadEnds = Map<Text, Int>

// Returns a possible build within the domains, if there is one. It starts from a known build, which
// breaks the rules at the positions in `known_breaks`. It only mends what's wrong, so that the
// parts which have nothing to do with it aren't searched.
fn Search.find(
  self,
  take domains: Domains,
  known: Choices,
  known_breaks: [Size],
  edit dead_ends: DeadEnds,
) -> Choices? {
  proved require are_broken(known_breaks, @rules, known)
  claim if result is some(build) { @allows(build) and is_within(build, old domains) }
  claim if result is none {
    every build: Choices { not (@allows(build) and is_within(build, old domains)) }
  }

  loop {
    invariant @narrows(old domains, domains, true)

    if not @narrow(edit domains) { return none }

    guess = domains.nearest(known)
    flawed = @flawed_parts(guess, known, known_breaks) else return guess
    part = @part_to_try(domains, flawed, dead_ends) else {
      // The guess was the only build left.
      prove every build: Choices { not (@allows(build) and is_within(build, domains)) } by {
        only_build(build, guess, domains)
        same_verdict(build, guess, @rules, @start, @bundles)
      }

      return none
    }

    // Most guesses are mended with no dead end, so the slower narrowing waits until there's been
    // one.
    if not dead_ends.is_empty() {
      if not @narrow_to_choosers(edit domains, flawed) { return none }
      if not domains.changed.is_empty() { continue }
      if not @may_keep_limits(domains) { return none }
    }

    value = guess.get(part)
    var trial = copy domains
    if trial.keep(part, each => each == value)
        and @find(trial, known, known_breaks, edit dead_ends) is some(found) {
      return found
    }

    dead_ends.increment(part)
    if not domains.keep(part, each => each != value) { return none }
  }
}

// The parts of the rules that a guess breaks, or if there are none, its unchosen changes. It's none
// if nothing is wrong.
fn Search.flawed_parts(self, guess: Choices, known: Choices, known_breaks: [Size]) -> Set<Text>? {
  proved require are_broken(known_breaks, @rules, known)
  claim (result is none) == @allows(guess)

  // A table can be long, so it's only searched if the guess has changed one of its parts.
  claim before Rule.allows(rule, _) {
    any part: Text { reads(rule, part) and guess.get(part) != known.get(part) }
  }

  var flawed = Set<Text>(), is_sound = true
  for at, rule in @rules {
    invariant is_sound == every done in @rules[..at] { satisfies(guess, done) }

    if not rule.now_allows(known, not known_breaks.has(at), guess) {
      is_sound = false
      flawed.extend(rule.parts())
    }
  }

  if not is_sound { return flawed }

  unchosen = @unchosen_changes(guess)
  if unchosen.is_empty() { none } else { unchosen }
}

// The parts that a guess changes without having all of any bundle that chose them.
fn Search.unchosen_changes(self, guess: Choices) -> Set<Text> {
  claim result.is_empty() == is_made_of(guess, @start, @bundles)

  var left =
    Set.of((guess.keys() + @start.keys()).filter(part => guess.get(part) != @start.get(part)))
  for at, bundle in @bundles {
    invariant every part: Text {
      left.has(part)
        == (guess.get(part) != @start.get(part) and not any done in @bundles[..at] {
          done.choices.has(part) and includes(guess, done.choices)
        })
    }

    if left.is_empty() { break }
    if not has_all(guess, bundle.choices) { continue }
    spec before = left
    for part, _ in bundle.choices {
      invariant every name: Text {
        left.has(name) == (before.has(name) and (_rest.has(name) or not bundle.choices.has(name)))
      }

      left.swap_remove(part)
    }
  }

  left
}

// Any part with a choice left would give the same verdict. Parts that have led nowhere go first, or
// the same dead end would be met again for each combination of the others. Next come those that
// could mend a flaw, and those with the fewest values.
fn Search.part_to_try(self, domains: Domains, flawed: Set<Text>, dead_ends: DeadEnds) -> Text? {
  claim if result is none {
    every _, values in domains.values { values.size <= 1 }
  }

  var could_mend = copy flawed
  for bundle in @bundles {
    if bundle.choices.any((part, _) => flawed.has(part)) and domains.can_have(bundle.choices) {
      could_mend.extend(bundle.choices.keys())
    }
  }

  open = domains.values.keys().filter(part => domains.values[part].size > 1)
  open.max_by(
    part => (dead_ends.get(part) else 0, could_mend.has(part), -domains.values[part].size)
  )
}
