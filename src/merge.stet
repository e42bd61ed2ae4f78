// Merges the bundles for one chair into a build.
import ./clashes { Clash, Standing }
import ./compatibility { Rule, satisfies }
import ./parts { Choices, includes, overlay }

// Related choices that stand or fall together. A lower `rank` has priority.
pub data Bundle { name: Text, author: Text, chair: Text, rank: Size, choices: Choices }

pub data Held { bundle: Bundle, clashes: List<Clash> }
pub data Outcome { build: Choices, accepted: List<Bundle>, held: List<Held> }

// `bundles` is in priority order, and so are the outcome's lists.
pub fn merge(rules: [Rule], start: Choices, bundles: [Bundle]) -> Outcome {
  require rules.all(rule => rule.allows(start))

  standing = settle(rules, start, bundles)
  var accepted = List<Bundle>(), held = List<Held>()
  for bundle in bundles {
    clashes = standing.clashes(rules, bundle.choices)
    if clashes.is_empty() { accepted.push(bundle) } else { held.push(Held { bundle, clashes }) }
  }

  Outcome { build: standing.build, accepted, held }
}

// Takes the first bundle that fits, again and again. Each search starts from the top, because a
// bundle can make room for one above it, as a wider frame does for a wider seat. Every round
// chooses another part, so there are no more rounds than parts.
fn settle(rules: [Rule], start: Choices, bundles: [Bundle]) -> Standing {
  var standing = Standing { build: start, chosen: Map() }
  loop {
    next = bundles.first_where(bundle => can_add(standing, rules, bundle.choices)) else break
    standing = Standing {
      build: overlay(standing.build, next.choices),
      chosen: overlay(standing.chosen, next.choices),
    }
  }

  standing
}

fn can_add(standing: Standing, rules: [Rule], wanted: Choices) -> Bool {
  wanted.any((part, _) => not standing.chosen.has(part)) and standing.fits(rules, wanted)
}
