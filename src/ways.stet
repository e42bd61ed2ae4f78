// Finds the simple ways in for each held bundle.
import ./compatibility { are_broken, broken_rules }
import ./edits { Log, queues }
import ./merge { Bundle }
import ./parts { Choices, overlay }
import ./possible { is_settled }
import ./revisions { Revision, are_revisions, revisions }
import ./search { settle }
import ./standing { Standing }
import ./verdicts { accepts, is_chosen_by }
import ./withdrawals { Withdrawal, are_withdrawals, letting_in, lists_all, withdrawals }
import ./workshop { Workshop }

// `at` is the held bundle's position in the chair's queue. One withdrawal may let in many bundles,
// so they share it.
pub data Ways { at: Size, revisions: List<Revision>, withdrawals: List<Frozen<Withdrawal>> }

// For each chair, the ways in for each of its held bundles, in the agreed order.
pub fn all_ways(workshop: Workshop, logs: [Log]) -> Map<Text, List<Ways>> {
  by_chair = queues(logs)
  var found = Map<Text, List<Ways>>()
  for chair, start in workshop.chairs {
    came_in_breaking = broken_rules(workshop.rules, start)
    found[chair] = ways_in(workshop, start, came_in_breaking, by_chair.get(chair) else [])
  }

  found
}

pub spec fn are_ways(
  ways: Ways,
  standing: Standing,
  workshop: Workshop,
  start: Choices,
  queue: [Bundle],
) -> Bool {
  held = queue.get(ways.at) else return false
  not accepts(standing, held)
    and (any above: Choices {
      is_chosen_by(above, queue[..ways.at], standing)
        and are_revisions(ways.revisions, held.choices, standing.chosen, above, workshop, start)
    })
    and are_withdrawals(ways.withdrawals, held, standing, workshop.rules, start, queue)
}

fn ways_in(
  workshop: Workshop,
  start: Choices,
  came_in_breaking: [Size],
  queue: [Bundle],
) -> List<Ways> {
  proved require are_broken(came_in_breaking, workshop.rules, start)

  spec expected = settle(workshop.rules, start, came_in_breaking, queue)
  claim is_settled(expected, workshop.rules, start, queue)
  claim every ways in result { are_ways(ways, expected, workshop, start, queue) }

  // They're for just the held bundles, in the order that the merge lists them.
  claim identical(
    result.map(ways => queue[ways.at]),
    queue.filter(bundle => not accepts(expected, bundle)),
  )

  standing = settle(workshop.rules, start, came_in_breaking, queue)
  if queue.all(bundle => standing.accepts(bundle.choices)) { return [] }

  baseline = standing.baseline(start, came_in_breaking)
  candidates = withdrawals(workshop.rules, start, came_in_breaking, queue, standing)
  var found = List<Ways>(), above: Choices = Map()
  for at, bundle in queue {
    invariant is_chosen_by(above, queue[..at], standing)
    invariant identical(
      found.map(ways => queue[ways.at]),
      queue[..at].filter(each => not accepts(standing, each)),
    )

    if standing.accepts(bundle.choices) {
      above = overlay(above, bundle.choices)
    } else {
      ways = Ways {
        at,
        revisions: revisions(workshop, start, baseline, above, bundle.choices),
        withdrawals: letting_in(bundle, candidates),
      }

      prove are_withdrawals(ways.withdrawals, bundle, standing, workshop.rules, start, queue) by {
        lists_all(ways.withdrawals, candidates, bundle, standing, workshop.rules, start, queue)
      }

      found.push(ways)
    }
  }

  found
}
