// What the tablets show when a simulation stops.
import ./edits { Edit, outcomes }
import ./merge { Outcome }
import ./network { all_agree }
import ./report { describe_chair }
import ./simulation { Simulation }
import ./tablet { Tablet }
import ./ways { Ways, all_ways }
import ./workshop { Workshop }

// All is settled if every edit is saved, every tablet has it, every chair has a build, and no
// bundle is held.
pub data Summary { text: Text, is_settled: Bool }

// The tablet has every edit that any tablet's user has asked for, and no chair needs anything.
spec fn is_settled_on(tablet: Tablet, workshop: Workshop, simulation: Simulation) -> Bool {
  identical(tablet.logs, simulation.devices.map(device => device.asked))
    and needs_nothing(outcomes(workshop, tablet.logs))
}

spec fn needs_nothing(chairs: Map<Text, Outcome>) -> Bool {
  every _, outcome in chairs { outcome.build is not none and outcome.held.is_empty() }
}

pub fn summarize(workshop: Workshop, simulation: Simulation, shows_ways: Bool) -> Summary {
  proved require 0 < workshop.tablets.size and workshop.tablets.size == simulation.devices.size
  claim result.is_settled
    == every tablet in simulation.network.tablets { is_settled_on(tablet, workshop, simulation) }

  var sections = List<Text>(), is_settled = true
  groups = simulation.network.groups()
  for at, tablets in groups {
    invariant is_settled == every group in groups[..at] {
      every tablet in group { needs_nothing(outcomes(workshop, tablet.logs)) }
    }

    shown = summarize_group(workshop, simulation, tablets, shows_ways)
    sections.push(shown.text)
    if not shown.is_settled { is_settled = false }
  }

  spec nothing_needed = is_settled
  var closing = ""
  for id, name in workshop.tablets {
    invariant is_settled == (nothing_needed and every done in 0..id { is_saved(simulation, done) })

    unsaved = simulation.unsaved(id)
    for change in unsaved {
      closing += "Not saved yet on {name}: {describe_edit(change)}.\n"
    }

    if not unsaved.is_empty() { is_settled = false }
  }

  closing += if groups.size == 1 {
    "All tablets have the same edits.\n"
  } else {
    "The tablets have different edits, so these builds may still change.\n"
  }

  tally = simulation.tally
  closing += "Simulated {tally.messages.with_noun("message", "messages")}, "
    + "{tally.dropped.with_commas()} dropped, and {tally.crashes.with_noun("crash", "crashes")}.\n"

  Summary { text: (sections + [closing]).join("\n"), is_settled: is_settled and groups.size == 1 }
}

// Tablets are only shown together if they have the very same edits.
fn summarize_group(
  workshop: Workshop,
  simulation: Simulation,
  tablets: [Tablet],
  shows_ways: Bool,
) -> Summary {
  proved require tablets.size > 0
    and every tablet in tablets { identical(tablet.logs, tablets[0].logs) }
  claim every tablet in tablets {
    result.is_settled == needs_nothing(outcomes(workshop, tablet.logs))
  }

  // A build that's shown under a tablet's name is the one that its own edits give.
  claim before describe_chair(_, chair, outcome, _) {
    every tablet in tablets {
      identical(outcomes(workshop, tablet.logs).get(chair), outcome)
    }
  }

  names = tablets.map(tablet => label(workshop, simulation, tablet.id)).join(", ")
  chairs = outcomes(workshop, tablets[0].logs)
  ways = if shows_ways { all_ways(workshop, tablets[0].logs) } else { Map<Text, List<Ways>>() }
  held = count_held(chairs)
  edit_count = tablets[0].counts().sum().with_noun("edit", "edits")
  var text = "== {names}: {edit_count}, {held.with_noun("bundle", "bundles")} held\n"
  for chair, outcome in chairs {
    text += "\n" + describe_chair(workshop, chair, outcome, ways.get(chair))
  }

  Summary { text, is_settled: held == 0 and chairs.all((_, outcome) => outcome.build is not none) }
}

fn count_held(chairs: Map<Text, Outcome>) -> Int {
  claim (result == 0) == every _, outcome in chairs { outcome.held.is_empty() }

  chairs.map((_, outcome) => outcome.held.size).sum()
}

spec fn is_saved(simulation: Simulation, id: Int) -> Bool {
  0 <= id < simulation.devices.size
    and simulation.network.tablets[id].logs[id].size == simulation.devices[id].asked.size
}

fn label(workshop: Workshop, simulation: Simulation, id: Size) -> Text {
  "{workshop.tablets[id]}{if simulation.devices[id].is_online { "" } else { " (offline)" }}"
}

fn describe_edit(change: Edit) -> Text {
  match change {
    :bundle(bundle) => "the bundle \"{bundle.name}\""
    :revision(name, _) => "the revision of \"{name}\""
    :withdrawal(name) => "the withdrawal of \"{name}\""
  }
}
