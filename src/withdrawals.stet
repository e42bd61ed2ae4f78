// What would come of withdrawing one accepted bundle.
import ./clashes { Standing }
import ./compatibility { Rule }
import ./merge { Bundle }
import ./parts { Choices, has_all, overlay }
import ./search { settle }

pub data Withdrawal {
  bundle: Bundle,
  chosen: Choices,           // The bundles with these choices would then be accepted.
  would_hold: List<Bundle>,  // These are accepted now, and wouldn't be.
}

// The withdrawals that could change anything, in the agreed order. A bundle that only repeats the
// choices of accepted ones above it makes no difference, so there's at most one search for each
// part, however many bundles there are.
pub fn withdrawals(
  rules: [Rule],
  start: Choices,
  queue: [Bundle],
  standing: Standing,
) -> List<Frozen<Withdrawal>> {
  var found = List<Frozen<Withdrawal>>(), above: Choices = Map()
  for at, bundle in queue {
    if not has_all(standing.chosen, bundle.choices) or has_all(above, bundle.choices) { continue }

    above = overlay(above, bundle.choices)
    rest = queue[..at] + queue[at + 1..]
    chosen = settle(rules, start, rest).chosen
    would_hold = rest.filter(each => {
      has_all(standing.chosen, each.choices) and not has_all(chosen, each.choices)
    })

    found.push(Frozen.of(Withdrawal { bundle, chosen, would_hold }))
  }

  found
}
