// What the tablets show when a simulation stops.
import ./edits { Edit, outcomes }
import ./report { describe_chair }
import ./simulation { Simulation }
import ./workshop { Workshop }

// All is settled if every edit is saved, every tablet has it, and no bundle is held.
pub data Summary { text: Text, is_settled: Bool }

pub fn summarize(workshop: Workshop, simulation: Simulation) -> Summary {
  var sections = List<Text>(), is_settled = true

  // Tablets with equal counts have the same edits, as `network.same_edits_same_builds` proves.
  groups = simulation.network.tablets.group_by(tablet => tablet.counts())
  for counts, tablets in groups {
    names = tablets.map(tablet => label(workshop, simulation, tablet.id)).join(", ")
    chairs = outcomes(workshop, tablets[0].logs)
    held = chairs.map((_, outcome) => outcome.held.size).sum()
    edit_count = counts.sum().with_noun("edit", "edits")
    sections.push("== {names}: {edit_count}, {held.with_noun("bundle", "bundles")} held\n")
    for chair, outcome in chairs { sections.push(describe_chair(workshop, chair, outcome)) }
    if held > 0 { is_settled = false }
  }

  var closing = ""
  for id, name in workshop.tablets {
    for change in simulation.unsaved(id) {
      closing += "Not saved yet on {name}: {describe_edit(change)}.\n"
      is_settled = false
    }
  }

  closing += if groups.size == 1 {
    "All tablets have the same edits.\n"
  } else {
    "The tablets have different edits, so these builds may still change.\n"
  }

  tally = simulation.tally
  closing += "Simulated {tally.messages.with_noun("message", "messages")}, "
    + "{tally.dropped.with_commas()} dropped, and {tally.crashes.with_noun("crash", "crashes")}.\n"

  Summary { text: (sections + [closing]).join("\n"), is_settled: is_settled and groups.size == 1 }
}

fn label(workshop: Workshop, simulation: Simulation, id: Size) -> Text {
  "{workshop.tablets[id]}{if simulation.devices[id].is_online { "" } else { " (offline)" }}"
}

fn describe_edit(change: Edit) -> Text {
  match change {
    :bundle(bundle) => "the bundle \"{bundle.name}\""
    :withdrawal(name) => "the withdrawal of \"{name}\""
  }
}
