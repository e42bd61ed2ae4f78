// Whether a bundle's choices fit a build, and if they don't, which choices are responsible.
import ./compatibility {
  Rule, are_broken, excludes, no_build_has, reads, satisfies, still_excluded,
}
import ./parts { Choices, has_all, includes, overlay }

pub type Clash =
  // Together, these choices break the rule at this position. Some are the bundle's own, and the
  // others are in the build.
  | breaks(rule: Size, choices: Choices)
  // An accepted bundle chose another value for this part.
  | already_chosen(part: Text)

// What a held bundle is tried against.
pub data Baseline {
  chair: read Choices,              // The build, or if there's none, the chair as it came in.
  chosen: read Choices,             // Those of its choices that accepted bundles made.
  still_breaking: List<Size> = [],  // The positions of the rules that it breaks.
}

// What a clash says about the wanted choices and the build is so.
pub spec fn is_real(clash: Clash, rules: [Rule], baseline: Baseline, wanted: Choices) -> Bool {
  match clash {
    :breaks(at, choices) => at < rules.size
      and excludes(choices, rules[at])
      and every part, value in choices { (wanted.get(part) else baseline.chair.get(part)) == value }
    :already_chosen(part) => wanted.has(part)
      and baseline.chosen.has(part)
      and wanted.get(part) != baseline.chosen.get(part)
  }
}

// Every rule that the wanted choices would break is named, and every part that they'd overwrite.
pub spec fn is_complete(
  found: [Clash],
  rules: [Rule],
  baseline: Baseline,
  wanted: Choices,
) -> Bool {
  (every at, rule in rules {
    satisfies(overlay(baseline.chair, wanted), rule)
      or any clash in found { clash is :breaks(named, _) and named == at }
  })
    and every part, value in wanted {
      (baseline.chosen.get(part) else value) == value or found.has(:already_chosen(part))
    }
}

// An accepted bundle's choice is named only if it makes the difference. Without it, the wanted
// choices, the parts that nobody chose and the other named choices wouldn't break the rule.
pub spec fn is_fair(clash: Clash, rules: [Rule], baseline: Baseline, wanted: Choices) -> Bool {
  :breaks(at, blamed) = clash else return true
  at < rules.size
    and blames_fairly(blamed, rules[at], overlay(baseline.chair, wanted), wanted, baseline.chosen)
}

spec fn blames_fairly(
  blamed: Choices,
  rule: Rule,
  trial: Choices,
  wanted: Choices,
  chosen: Choices,
) -> Bool {
  every part, _ in blamed {
    wanted.has(part) or not chosen.has(part) or every rest: Choices {
      if includes(trial, rest) and not rest.has(part) and every other, _ in rest {
        wanted.has(other) or blamed.has(other) or not chosen.has(other)
      } {
        not excludes(rest, rule)
      }
    }
  }
}

pub spec fn agree(chosen: Choices, wanted: Choices) -> Bool {
  every part, value in wanted { not chosen.has(part) or chosen.get(part) == value }
}

// What it means to fit. An overlay returns unless its Map fills up, at 2^32 parts.
pub spec fn would_fit(wanted: Choices, rules: [Rule], baseline: Baseline) -> Bool {
  agree(baseline.chosen, wanted)
    and (overlay(baseline.chair, wanted) returns _)
    and every rule in rules { satisfies(overlay(baseline.chair, wanted), rule) }
}

// Lists every reason why the wanted choices don't fit.
pub fn Baseline.clashes(self, rules: [Rule], wanted: Choices) -> List<Clash> {
  proved require are_broken(@still_breaking, rules, @chair)
  claim result.is_empty() == would_fit(wanted, rules, self)
  claim every clash in result { is_real(clash, rules, self, wanted) }
  claim is_complete(result, rules, self, wanted)
  claim every clash in result { is_fair(clash, rules, self, wanted) }

  // A table can be long, so it's only searched for a bundle that sets one of its parts.
  claim before Rule.allows(rule, _) {
    any part, _ in wanted { reads(rule, part) }
  }

  // Choices that are already made can't clash, if the build has them and satisfies every rule.
  claim if (every rule in rules { satisfies(@chair, rule) })
      and includes(@chair, wanted)
      and includes(@chair, @chosen) {
    result.is_empty()
  } by {
    // A clash would name choices that no valid build has.
    prove every clash in result {
      if includes(@chair, wanted) and clash is :breaks(at, choices) {
        not satisfies(@chair, rules[at])
      }
    } by {
      // They're excluded by the rule, and the build includes them.
      if clash is :breaks(at, choices) { no_build_has(choices, rules[at], @chair) }
    }
  }

  var found = List<Clash>()
  for part, value in wanted {
    invariant found.is_empty() == every done, its_value in wanted {
      _rest.has(done) or not @chosen.has(done) or @chosen.get(done) == its_value
    }

    if @chosen.get(part) is some(other) and other != value { found.push(:already_chosen(part)) }
  }

  trial = overlay(@chair, wanted)
  for at, rule in rules {
    invariant found.is_empty()
      == (agree(@chosen, wanted) and every i in 0..at { satisfies(trial, rules[i]) })

    if not rule.now_allows(@chair, not @still_breaking.has(at), trial) {
      found.push(:breaks(at, responsible(rule, trial, wanted, @chosen)))
    }
  }

  found
}

// Narrows a build that breaks a rule down to choices that are all needed to break it. Accepted
// bundles are let off first, so that nobody is blamed for a bundle that would break the rule
// anyway. The parts that nobody chose come next, and the bundle's own choices last.
fn responsible(rule: Rule, trial: Choices, wanted: Choices, chosen: Choices) -> Choices {
  proved require excludes(trial, rule)
  claim excludes(result, rule) and includes(trial, result)
  claim blames_fairly(result, rule, trial, wanted, chosen)

  // A table can be long, so it's searched at most once for each of its own parts.
  claim Rule.rules_out.calls.size <= rule.parts().size

  names = rule.parts()
  var blamed = copy trial
  let_off(edit blamed, rule, names.filter(part => not wanted.has(part) and chosen.has(part)))
  spec narrowed = blamed
  let_off(edit blamed, rule, names.filter(part => not wanted.has(part) and not chosen.has(part)))
  let_off(edit blamed, rule, names.filter(part => wanted.has(part)))

  named = blamed.filter((part, _) => names.has(part))
  proof still_excluded(blamed, named, rule)

  // An accepted bundle's choice that's left was needed while all the other kinds were still there.
  prove every part, _ in named {
    wanted.has(part) or not chosen.has(part) or is_needed(part, narrowed, rule)
  }

  prove every part, value in trial {
    narrowed.get(part) == value
      or (chosen.has(part) and not wanted.has(part) and not named.has(part))
  }

  named
}

// Drops each suspect in turn, if the rule is still broken without it.
fn let_off(edit blamed: Choices, rule: Rule, suspects: [Text]) {
  proved require excludes(blamed, rule)
  claim excludes(blamed, rule) and includes(old blamed, blamed)
  claim every part, _ in old blamed { suspects.has(part) or blamed.has(part) }
  claim every part in suspects { not blamed.has(part) or is_needed(part, blamed, rule) }
  claim Rule.rules_out.calls.size <= suspects.size

  for at, part in suspects {
    invariant every done in suspects[..at] { not blamed.has(done) or is_needed(done, blamed, rule) }

    var fewer = copy blamed
    fewer.swap_remove(part)
    prove every rest: Choices {
      if includes(fewer, rest) and excludes(rest, rule) { excludes(fewer, rule) }
    } by {
      still_excluded(rest, fewer, rule)
    }

    if rule.rules_out(fewer) { blamed = fewer }
  }
}

// None of these choices break the rule without this part.
spec fn is_needed(part: Text, choices: Choices, rule: Rule) -> Bool {
  every rest: Choices {
    if includes(choices, rest) and not rest.has(part) { not excludes(rest, rule) }
  }
}
