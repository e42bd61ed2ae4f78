// Lemmas on what becomes of a chair's accepted bundles when one bundle is revised or withdrawn.
import ./compatibility { Rule }
import ./merge { Bundle }
import ./parts { Choices, includes }
import ./possible { has_no_way_in, is_possible, is_settled, is_whole_bundles }
import ./standing { Standing }

pub spec fn accepts(standing: Standing, bundle: Bundle) -> Bool {
  standing.build is not none and includes(standing.chosen, bundle.choices)
}

// The build has each of these bundles that is accepted.
pub spec fn has_accepted(build: Choices, bundles: [Bundle], standing: Standing) -> Bool {
  every bundle in bundles {
    if accepts(standing, bundle) { includes(build, bundle.choices) }
  }
}

// `chosen` has the choices of those of these bundles that are accepted, and no others.
pub spec fn is_chosen_by(chosen: Choices, bundles: [Bundle], standing: Standing) -> Bool {
  has_accepted(chosen, bundles, standing) and every part, _ in chosen {
    any bundle in bundles { accepts(standing, bundle) and bundle.choices.has(part) }
  }
}

// A bundle whose choices are all in the build is accepted.
proof fn accepts_what_it_has(standing: Standing, rules: [Rule], start: Choices, queue: [Bundle]) {
  require is_settled(standing, rules, start, queue)
  claim every bundle in queue {
    (standing.build is some(build) and includes(build, bundle.choices)) == accepts(standing, bundle)
  }
}

// Two queues that begin alike have the same verdicts that far, if each could have had the other's.
proof fn verdicts_match(
  count: Int,
  before: Standing,
  queue: [Bundle],
  after: Standing,
  changed: [Bundle],
  build: Choices,
  rules: [Rule],
  start: Choices,
) {
  require 0 <= count <= queue.size, count <= changed.size
  require every at in 0..count { identical(queue[at], changed[at]) }
  require is_settled(before, rules, start, queue), is_settled(after, rules, start, changed)
  require after.build is some(new_build) and is_possible(new_build, rules, start, queue)
  require is_possible(build, rules, start, changed), has_accepted(build, queue[..count], before)
  claim every at in 0..count { accepts(before, queue[at]) == accepts(after, queue[at]) }

  if count > 0 {
    spec last = count - 1
    verdicts_match(last, before, queue, after, changed, build, rules, start)
    prove after.build is some(made) and has_accepted(made, queue[..last], before)
    prove has_accepted(build, changed[..last], after)
    prove if accepts(after, queue[last]) {
      not has_no_way_in(last, before.chosen, rules, start, queue)
    }
  }
}

pub proof fn only_one_verdict(
  a: Standing,
  b: Standing,
  rules: [Rule],
  start: Choices,
  queue: [Bundle],
) {
  require is_settled(a, rules, start, queue), is_settled(b, rules, start, queue)
  claim every bundle in queue { accepts(a, bundle) == accepts(b, bundle) }

  if a.build is some(build) and b.build is not none {
    verdicts_match(queue.size, a, queue, b, queue, build, rules, start)
  }
}

// A changed bundle is accepted if some possible build has both it and all that were accepted above
// it.
pub proof fn changed_gets_in(
  at: Int,
  before: Standing,
  queue: [Bundle],
  after: Standing,
  changed: [Bundle],
  build: Choices,
  rules: [Rule],
  start: Choices,
) {
  require 0 <= at < queue.size, changed.size == queue.size
  require every i in 0..queue.size { i == at or identical(queue[i], changed[i]) }
  require is_settled(before, rules, start, queue), is_settled(after, rules, start, changed)
  require is_possible(build, rules, start, changed), includes(build, changed[at].choices)
  require has_accepted(build, queue[..at], before)
  claim accepts(after, changed[at])

  if not accepts(after, changed[at]) {
    // The new build would owe nothing to the change, so it could have been had before.
    accepts_what_it_has(after, rules, start, changed)

    // So the same bundles are accepted above this one, and `build` is a way in after all.
    verdicts_match(at, before, queue, after, changed, build, rules, start)
    prove has_accepted(build, changed[..at], after)
  }
}

// Nothing changes without a bundle that only repeats the choices of accepted ones above it.
pub proof fn repeat_is_spare(
  gone: Int,
  above: Choices,
  standing: Standing,
  rules: [Rule],
  start: Choices,
  queue: [Bundle],
) {
  require 0 <= gone < queue.size, is_settled(standing, rules, start, queue)
  require standing.build is not none
  require is_chosen_by(above, queue[..gone], standing), includes(above, queue[gone].choices)
  claim is_settled(standing, rules, start, queue.without(gone))

  spec rest = queue.without(gone)

  prove every part, _ in queue[gone].choices {
    any bundle in rest { accepts(standing, bundle) and bundle.choices.has(part) }
  }

  prove every at, bundle in rest {
    accepts(standing, bundle) or has_no_way_in(at, standing.chosen, rules, start, rest)
  } by {
    if not accepts(standing, bundle) {
      spec was_at = if at < gone { at } else { at + 1 }
      prove has_no_way_in(was_at, standing.chosen, rules, start, queue)
      prove every build: Choices {
        if is_possible(build, rules, start, rest) and has_accepted(build, rest[..at], standing) {
          is_possible(build, rules, start, queue) and has_accepted(build, queue[..was_at], standing)
        }
      } by {
        prove is_possible(build, rules, start, queue)
        if gone <= at {
          prove has_accepted(build, queue[..gone], standing)
          prove includes(build, above)
        }
      }
    }
  }
}
