// Turns the edits that a tablet knows of into a build for each chair.
import ./compatibility { satisfies }
import ./merge { Bundle, Outcome, merge }
import ./workshop { Workshop }

// A withdrawal names a bundle in the same log, so a tablet can only withdraw its own.
pub type Edit = bundle(Bundle) | withdrawal(name: Text)

// One tablet's edits, in the order that it made them. A list of logs follows the workshop's list
// of tablets, so nothing in it depends on the order in which the edits arrived.
pub type Log = List<Edit>

// The bundles that haven't been withdrawn: by rank, then by tablet, then oldest first.
fn in_priority_order(logs: [Log]) -> List<Bundle> {
  logs.flat_map(log => open_bundles(log)).sorted_by(bundle => bundle.rank)
}

fn open_bundles(log: Log) -> List<Bundle> {
  var withdrawn = Set<Text>()
  for change in log {
    if change is :withdrawal(name) { withdrawn.add(name) }
  }

  log.filter_map(change => match change {
    :bundle(bundle) if not withdrawn.has(bundle.name) => bundle
    else => none
  })
}

// Works out every chair's build afresh, so that nothing is left over from an earlier merge.
pub fn outcomes(workshop: Workshop, logs: [Log]) -> Map<Text, Outcome> {
  claim every chair, _ in workshop.chairs { result.has(chair) }
  claim every _, outcome in result {
    every rule in workshop.rules { satisfies(outcome.build, rule) }
  }

  by_chair = in_priority_order(logs).group_by(bundle => bundle.chair)
  var merged = Map<Text, Outcome>()
  for chair, start in workshop.chairs {
    merged[chair] = merge(workshop.rules, start, by_chair.get(chair) else [])
  }

  merged
}
