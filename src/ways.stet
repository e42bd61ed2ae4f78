// Finds the simple ways in for each held bundle.
import ./edits { Log, queues }
import ./merge { Bundle }
import ./parts { Choices, has_all, overlay }
import ./revisions { Revision, revisions }
import ./search { settle }
import ./withdrawals { Withdrawal, withdrawals }
import ./workshop { Workshop }

// One withdrawal may let in many bundles, so they share it.
pub data Ways { revisions: List<Revision>, withdrawals: List<Frozen<Withdrawal>> }

// For each chair, the ways in for each of its held bundles, in the agreed order.
pub fn all_ways(workshop: Workshop, logs: [Log]) -> Map<Text, List<Ways>> {
  by_chair = queues(logs)
  var found = Map<Text, List<Ways>>()
  for chair, start in workshop.chairs {
    found[chair] = ways_in(workshop, start, by_chair.get(chair) else [])
  }

  found
}

fn ways_in(workshop: Workshop, start: Choices, queue: [Bundle]) -> List<Ways> {
  require workshop.rules.all(rule => rule.allows(start))

  standing = settle(workshop.rules, start, queue)
  if queue.all(bundle => has_all(standing.chosen, bundle.choices)) { return [] }

  candidates = withdrawals(workshop.rules, start, queue, standing)
  var found = List<Ways>(), above: Choices = Map()
  for bundle in queue {
    if has_all(standing.chosen, bundle.choices) {
      above = overlay(above, bundle.choices)
    } else {
      found.push(Ways {
        revisions: revisions(workshop, start, standing, above, bundle.choices),
        withdrawals: candidates.filter(withdrawal => has_all(withdrawal.chosen, bundle.choices)),
      })
    }
  }

  found
}
