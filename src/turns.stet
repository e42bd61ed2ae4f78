// What it means to take a chair's bundles in priority order. None of this runs: `merge` is proved
// to give the same answers, so keep the two apart.
import ./clashes { Standing, would_fit }
import ./compatibility { Rule }
import ./merge { Bundle }
import ./parts { Choices, includes, overlay }

// The choices fit, and haven't all been made yet.
pub spec fn is_ready(wanted: Choices, rules: [Rule], standing: Standing) -> Bool {
  not includes(standing.chosen, wanted) and would_fit(wanted, rules, standing)
}

// A turn goes to the first bundle in the order that is ready, if there is one.
pub spec fn after_turn(rules: [Rule], standing: Standing, bundles: [Bundle]) -> Standing {
  claim includes(result.chosen, standing.chosen)

  at = bundles.find_where(bundle => is_ready(bundle.choices, rules, standing)) else return standing
  wanted = bundles[at].choices
  if not (overlay(standing.chosen, wanted) returns _) { return standing }  // The Map is full.
  Standing { build: overlay(standing.build, wanted), chosen: overlay(standing.chosen, wanted) }
}

pub spec fn after_turns(rules: [Rule], start: Choices, bundles: [Bundle], count: Int) -> Standing {
  if count <= 0 { return Standing { build: start, chosen: Map() } }
  after_turn(rules, after_turns(rules, start, bundles, count - 1), bundles)
}

// No bundle needs more than one turn.
pub spec fn in_the_end(rules: [Rule], start: Choices, bundles: [Bundle]) -> Standing {
  after_turns(rules, start, bundles, bundles.size)
}

// The rest are steps for the proofs in merge.stet.
pub spec fn count_taken(chosen: Choices, bundles: [Bundle]) -> Int {
  bundles.count(bundle => includes(chosen, bundle.choices))
}

pub proof fn more_are_taken(before: Choices, after: Choices, bundles: [Bundle]) {
  require includes(after, before)
  claim count_taken(before, bundles) <= count_taken(after, bundles)
  claim if any bundle in bundles {
    includes(after, bundle.choices) and not includes(before, bundle.choices)
  } {
    count_taken(before, bundles) < count_taken(after, bundles)
  }

  if bundles.size > 0 { more_are_taken(before, after, bundles[..bundles.size - 1]) }
}

// Once no bundle is ready, more turns change nothing.
pub proof fn stays_settled(rules: [Rule], start: Choices, bundles: [Bundle], now: Int, later: Int) {
  require 0 <= now <= later
  require every bundle in bundles {
    not is_ready(bundle.choices, rules, after_turns(rules, start, bundles, now))
  }

  claim identical(
    after_turns(rules, start, bundles, later),
    after_turns(rules, start, bundles, now),
  )

  if now < later { stays_settled(rules, start, bundles, now, later - 1) }
}

pub proof fn nothing_is_undone(
  rules: [Rule],
  start: Choices,
  bundles: [Bundle],
  now: Int,
  later: Int,
) {
  require 0 <= now <= later
  claim includes(
    after_turns(rules, start, bundles, later).chosen,
    after_turns(rules, start, bundles, now).chosen,
  )

  if now < later { nothing_is_undone(rules, start, bundles, now, later - 1) }
}

// The first `count` bundles get every turn until they have no use for one.
pub proof fn higher_go_first(
  rules: [Rule],
  start: Choices,
  bundles: [Bundle],
  count: Int,
  turn: Int,
) {
  require 0 <= count <= bundles.size, 0 <= turn

  spec alone = after_turns(rules, start, bundles[..count], turn)
  spec together = after_turns(rules, start, bundles, turn)
  claim includes(together.chosen, alone.chosen)
  claim identical(together, alone)
    or every bundle in bundles[..count] { not is_ready(bundle.choices, rules, alone) }

  if turn > 0 { higher_go_first(rules, start, bundles, count, turn - 1) }
}

pub proof fn still_accepted(before: Choices, after: Choices, bundles: [Bundle], count: Int) {
  require 0 <= count <= bundles.size, includes(after, before)
  claim every bundle in bundles[..count].filter(each => includes(before, each.choices)) {
    bundles.filter(each => includes(after, each.choices)).has(bundle)
  }
}
