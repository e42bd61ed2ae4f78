// Whether a bundle's choices fit a build, and if they don't, which choices are responsible.
import ./compatibility { Rule, excludes, satisfies }
import ./parts { Choices, includes, overlay }

pub type Clash =
  // Together, these choices break the rule at this position. Some are the bundle's own, and the
  // others are in the build.
  | breaks(rule: Size, choices: Choices)
  // An accepted bundle chose another value for this part.
  | already_chosen(part: Text)

// A build, and those of its choices that accepted bundles made.
pub data Standing { build: Choices, chosen: Choices }

pub fn Standing.fits(self, rules: [Rule], wanted: Choices) -> Bool {
  if wanted.any((part, value) => @chosen.get(part) is some(other) and other != value) {
    return false
  }

  trial = overlay(@build, wanted)
  rules.all(rule => rule.allows(trial))
}

// Lists every reason why the wanted choices don't fit.
pub fn Standing.clashes(self, rules: [Rule], wanted: Choices) -> List<Clash> {
  var found = List<Clash>()
  for part, value in wanted {
    if @chosen.get(part) is some(other) and other != value { found.push(:already_chosen(part)) }
  }

  trial = overlay(@build, wanted)
  for at, rule in rules {
    if not rule.allows(trial) { found.push(:breaks(at, responsible(rule, trial, wanted))) }
  }

  found
}

// Narrows a build that breaks a rule down to choices that are all needed to break it. Other
// people's are let off first, so that nobody is blamed for a bundle that breaks the rule alone.
fn responsible(rule: Rule, trial: Choices, wanted: Choices) -> Choices {
  var blamed = copy trial
  for part in trial.keys().sorted_by(part => wanted.has(part)) {
    var fewer = copy blamed
    fewer.swap_remove(part)
    if rule.rules_out(fewer) { blamed = fewer }
  }

  blamed
}
