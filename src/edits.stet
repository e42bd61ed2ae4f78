// Turns the edits that a tablet knows of into a build for each chair.
import ./compatibility { satisfies }
import ./merge { Bundle, Outcome, merge }
import ./parts { Choices, Value, overlay }
import ./workshop { Workshop }

// A revision or a withdrawal names a bundle in the same log, so a tablet can only change its own.
pub type Edit = bundle(Bundle) | revision(name: Text, choices: Choices) | withdrawal(name: Text)

// One tablet's edits, in the order that it made them. A list of logs follows the workshop's list
// of tablets, so nothing in it depends on the order in which the edits arrived.
pub type Log = List<Edit>

pub spec fn has_right_signs(change: Edit, workshop: Workshop) -> Bool {
  match change {
    :bundle(bundle) => workshop.has_right_signs(bundle.choices)
    :revision(_, choices) => workshop.has_right_signs(choices)
    :withdrawal(_) => true
  }
}

spec fn withdraws(log: [Edit], name: Text) -> Bool {
  any change in log { change is :withdrawal(named) and named == name }
}

spec fn revisions_of(log: [Edit], name: Text) -> [Choices] {
  log.filter_map(change => match change {
    :revision(named, choices) if named == name => choices
    else => none
  })
}

// Only a bundle's choices change, and only by the revisions of it in this log.
spec fn as_revised(bundle: Bundle, log: [Edit]) -> Bundle {
  Bundle { ..bundle, choices: overlaid(bundle.choices, revisions_of(log, bundle.name)) }
}

spec fn overlaid(choices: Choices, revisions: [Choices]) -> Choices {
  last = revisions.last() else return choices
  overlay(overlaid(choices, revisions[..revisions.size - 1]), last)
}

// `revisions` has the oldest first.
fn revised(bundle: Bundle, revisions: [Choices]) -> Bundle {
  claim identical(result, Bundle { ..bundle, choices: overlaid(bundle.choices, revisions) })

  // The latest revision of a part wins, and a part that none of them sets is as it was.
  claim every part: Text {
    result.choices.get(part) == (latest(revisions, part) else bundle.choices.get(part))
  }

  var choices = copy bundle.choices
  for at, revision in revisions {
    invariant identical(choices, overlaid(bundle.choices, revisions[..at]))

    choices = overlay(choices, revision)
  }

  Bundle { ..bundle, choices }
}

spec fn latest(revisions: [Choices], part: Text) -> Value? {
  last = revisions.last() else return none
  last.get(part) else latest(revisions[..revisions.size - 1], part)
}

// The bundle that an edit makes, as its own log has revised it, unless that log withdraws it.
spec fn if_open(change: Edit, log: [Edit]) -> Bundle? {
  :bundle(bundle) = change else return none
  if withdraws(log, bundle.name) { none } else { as_revised(bundle, log) }
}

// The bundles that haven't been withdrawn: by tablet, and then oldest first.
pub spec fn all_open(logs: [Log]) -> [Bundle] {
  // Nobody's bundle goes missing unless they withdrew it themselves, and none comes back.
  claim every log in logs {
    every change in log {
      if change is :bundle(bundle) and not log.has(:withdrawal(bundle.name)) {
        result.has(as_revised(bundle, log))
      }
    }
  }

  claim every open in result {
    any log in logs {
      any change in log {
        change is :bundle(bundle)
          and not log.has(:withdrawal(bundle.name))
          and identical(open, as_revised(bundle, log))
      }
    }
  }

  logs.flat_map(log => log.filter_map(change => if_open(change, log)))
}

spec fn for_chair(bundles: [Bundle], chair: Text) -> [Bundle] {
  bundles.filter(bundle => bundle.chair == chair)
}

// The queue has each of the chair's open bundles once, and no others. It goes by rank, and bundles
// of one rank go by tablet and then oldest first.
pub spec fn is_queue_for(queue: [Bundle], chair: Text, logs: [Log]) -> Bool {
  is_permutation(queue, for_chair(all_open(logs), chair)) and is_in_order(queue, all_open(logs))
}

spec fn is_in_order(queue: [Bundle], open: [Bundle]) -> Bool {
  every j in 0..queue.size {
    every i in 0..j { goes_before(queue[i], queue[j], open) }
  }
}

spec fn goes_before(a: Bundle, b: Bundle, open: [Bundle]) -> Bool {
  a.rank < b.rank or (a.rank == b.rank and appears_before(open, a, b))
}

// The bundles that haven't been withdrawn: by rank, then by tablet, then oldest first.
fn in_priority_order(logs: [Log]) -> List<Bundle> {
  claim is_permutation(result, all_open(logs))
  claim is_in_order(result, all_open(logs))

  logs.flat_map(log => open_bundles(log)).sorted_by(bundle => bundle.rank)
}

fn open_bundles(log: Log) -> List<Bundle> {
  claim identical(result, log.filter_map(change => if_open(change, log)))

  var withdrawn = Set<Text>(), revisions = Map<Text, List<Choices>>()
  for at, change in log {
    invariant every name: Text { withdrawn.has(name) == withdraws(log[..at], name) }
    invariant every name: Text {
      identical(revisions.get(name) else [], revisions_of(log[..at], name))
    }

    match change {
      :bundle(_) => {}
      :revision(name, choices) => revisions.get_or_insert(name, []).push(choices)
      :withdrawal(name) => withdrawn.add(name)
    }
  }

  log.filter_map(change => match change {
    :bundle(bundle) if not withdrawn.has(bundle.name) =>
      revised(bundle, revisions.get(bundle.name) else [])
    else => none
  })
}

// The bundles that haven't been withdrawn, for each chair that has any, in the agreed order.
pub fn queues(logs: [Log]) -> Map<Text, List<Bundle>> {
  in_priority_order(logs).group_by(bundle => bundle.chair)
}

// Works out every chair's build afresh, so that nothing is left over from an earlier merge.
pub fn outcomes(workshop: Workshop, logs: [Log]) -> Map<Text, Outcome> {
  claim every chair, _ in workshop.chairs { result.has(chair) }
  claim every _, outcome in result {
    if outcome.build is some(build) {
      every rule in workshop.rules { satisfies(build, rule) }
    }
  }

  // Each outcome is the merge of that chair's own queue, so all of `merge`'s claims hold of it.
  claim every chair, outcome in result { is_outcome_for(outcome, chair, workshop, logs) }

  // Each open bundle is accepted or held, once and for its own chair, and no other bundle is.
  claim every chair, outcome in result {
    is_permutation(
      outcome.accepted + outcome.held.map(held => held.bundle),
      for_chair(all_open(logs), chair),
    )
  }

  spec ordered = in_priority_order(logs)
  by_chair = queues(logs)
  var merged = Map<Text, Outcome>()
  for chair, start in workshop.chairs {
    queue = by_chair.get(chair) else []
    prove identical(queue, for_chair(ordered, chair))
    proof chair_keeps_order(ordered, all_open(logs), chair)
    prove is_queue_for(queue, chair, logs)
    outcome = merge(workshop.rules, start, queue)
    prove is_outcome_for(outcome, chair, workshop, logs)
    merged[chair] = outcome
  }

  merged
}

pub spec fn is_outcome_for(outcome: Outcome, chair: Text, workshop: Workshop, logs: [Log]) -> Bool {
  start = workshop.chairs.get(chair) else return false
  workshop.rules.all(rule => rule.can_judge(start)) and any queue: List<Bundle> {
    is_queue_for(queue, chair, logs)
      and (merge(workshop.rules, start, queue) returns _)
      and identical(outcome, merge(workshop.rules, start, queue))
  }
}

proof fn chair_keeps_order(ordered: [Bundle], open: [Bundle], chair: Text) {
  require is_in_order(ordered, open)
  claim is_in_order(for_chair(ordered, chair), open)

  if ordered.size > 0 { chair_keeps_order(ordered[..ordered.size - 1], open, chair) }
}

// A build only has a measurement below zero if the chair came in with it, or a bundle chose it.
pub proof fn build_has_right_signs(workshop: Workshop, start: Choices, queue: [Bundle]) {
  require workshop.rules.all(rule => rule.can_judge(start)), workshop.has_right_signs(start)
  require every bundle in queue { workshop.has_right_signs(bundle.choices) }
  claim if merge(workshop.rules, start, queue) returns outcome and outcome.build is some(build) {
    workshop.has_right_signs(build)
  }

  if merge(workshop.rules, start, queue) returns outcome {
    prove every bundle in outcome.accepted { workshop.has_right_signs(bundle.choices) }
  }
}
