// What would come of withdrawing one accepted bundle.
import ./compatibility { Rule, are_broken }
import ./merge { Bundle }
import ./parts { Choices, has_all, overlay }
import ./possible { is_settled }
import ./search { settle }
import ./standing { Standing }
import ./verdicts { accepts, is_chosen_by, only_one_verdict, repeat_is_spare }

pub data Withdrawal {
  at: Size,  // The bundle's position in the chair's queue.
  bundle: Bundle,
  after: Standing,
  would_hold: List<Bundle>,  // These are accepted now, and wouldn't be.
}

// The withdrawal is of an accepted bundle, and says rightly what would become of the others.
pub spec fn foretells_outcome(
  withdrawal: Withdrawal,
  standing: Standing,
  rules: [Rule],
  start: Choices,
  queue: [Bundle],
) -> Bool {
  if withdrawal.at >= queue.size { return false }

  rest = queue.without(withdrawal.at)
  identical(withdrawal.bundle, queue[withdrawal.at])
    and accepts(standing, withdrawal.bundle)
    and is_settled(withdrawal.after, rules, start, rest)
    and identical(
      withdrawal.would_hold,
      rest.filter(each => accepts(standing, each) and not accepts(withdrawal.after, each)),
    )
}

// Each of the first `count` bundles that's accepted is listed, or else would make no difference.
pub spec fn misses_none(
  listed: [Frozen<Withdrawal>],
  count: Int,
  standing: Standing,
  rules: [Rule],
  start: Choices,
  queue: [Bundle],
) -> Bool {
  count <= queue.size and every gone in 0..count {
    not accepts(standing, queue[gone])
      or (any withdrawal in listed { withdrawal.at == gone })
      or is_settled(standing, rules, start, queue.without(gone))
  }
}

// The withdrawals that could change anything, in the agreed order. A bundle that only repeats the
// choices of accepted ones above it makes no difference, so there's at most one search for each
// part, however many bundles there are.
pub fn withdrawals(
  rules: [Rule],
  start: Choices,
  came_in_breaking: [Size],
  queue: [Bundle],
  standing: Standing,
) -> List<Frozen<Withdrawal>> {
  proved require are_broken(came_in_breaking, rules, start)
  proved require is_settled(standing, rules, start, queue)
  claim every withdrawal in result { foretells_outcome(withdrawal, standing, rules, start, queue) }
  claim misses_none(result, queue.size, standing, rules, start, queue)

  var found = List<Frozen<Withdrawal>>(), above: Choices = Map()
  for at, bundle in queue {
    invariant is_chosen_by(above, queue[..at], standing)
    invariant every withdrawal in found {
      foretells_outcome(withdrawal, standing, rules, start, queue)
    }

    // Each bundle that's skipped is held already, or is shown below to make no difference.
    invariant misses_none(found, at, standing, rules, start, queue)

    if not standing.accepts(bundle.choices) { continue }
    if has_all(above, bundle.choices) {
      proof repeat_is_spare(at, above, standing, rules, start, queue)
      continue
    }

    above = overlay(above, bundle.choices)
    var rest = copy queue
    rest.remove(at)
    after = settle(rules, start, came_in_breaking, rest)
    would_hold =
      rest.filter(each => standing.accepts(each.choices) and not after.accepts(each.choices))

    found.push(Frozen.of(Withdrawal { at, bundle, after, would_hold }))
  }

  found
}

pub fn letting_in(held: Bundle, candidates: [Frozen<Withdrawal>]) -> List<Frozen<Withdrawal>> {
  claim identical(result, candidates.filter(withdrawal => accepts(withdrawal.after, held)))

  candidates.filter(withdrawal => withdrawal.after.accepts(held.choices))
}

// Each one that's listed gets the held bundle accepted, and each one that does is listed.
pub spec fn are_withdrawals(
  listed: [Frozen<Withdrawal>],
  held: Bundle,
  standing: Standing,
  rules: [Rule],
  start: Choices,
  queue: [Bundle],
) -> Bool {
  (every withdrawal in listed {
    foretells_outcome(withdrawal, standing, rules, start, queue) and accepts(withdrawal.after, held)
  })
    and every gone, bundle in queue {
      every after: Standing {
        if accepts(standing, bundle)
            and is_settled(after, rules, start, queue.without(gone))
            and accepts(after, held) {
          any withdrawal in listed { withdrawal.at == gone }
        }
      }
    }
}

pub proof fn lists_all(
  listed: [Frozen<Withdrawal>],
  candidates: [Frozen<Withdrawal>],
  held: Bundle,
  standing: Standing,
  rules: [Rule],
  start: Choices,
  queue: [Bundle],
) {
  require (any bundle in queue { identical(bundle, held) }), not accepts(standing, held)
  require every withdrawal in candidates {
    foretells_outcome(withdrawal, standing, rules, start, queue)
  }

  require misses_none(candidates, queue.size, standing, rules, start, queue)
  require identical(listed, candidates.filter(withdrawal => accepts(withdrawal.after, held)))
  claim are_withdrawals(listed, held, standing, rules, start, queue)

  prove every gone, bundle in queue {
    every after: Standing {
      if accepts(standing, bundle)
          and is_settled(after, rules, start, queue.without(gone))
          and accepts(after, held) {
        any withdrawal in listed { withdrawal.at == gone }
      }
    }
  } by {
    spec rest = queue.without(gone)
    if candidates.first_where(withdrawal => withdrawal.at == gone) is some(withdrawal) {
      only_one_verdict(withdrawal.after, after, rules, start, rest)
    } else {
      only_one_verdict(standing, after, rules, start, rest)
    }
  }
}
