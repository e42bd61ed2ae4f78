// The tablets and the messages on their way between them. The caller chooses what happens next, so
// what holds here holds for every order of deliveries, losses and crashes.
import ./compatibility { has_parts }
import ./edits { Edit, Log, outcomes }
import ./tablet { Excerpt, Tablet, is_faithful }
import ./workshop { Workshop }

pub data Message { from: Size, to: Size, body: Body }
pub type Body = question(counts: List<Size>) | answer(Excerpt)

// A repeated message arrives, and also stays on its way.
pub type Fate = delivered | repeated | dropped

pub type Network { pub readonly tablets: List<Tablet>, pub readonly in_flight: List<Message> = [] }
  claim every id, tablet in @tablets { tablet.id == id and tablet.logs.size == @tablets.size }

  // Every copy of a log, on a tablet or in a message, agrees with the author's own.
  claim every tablet in @tablets {
    every author in 0..@tablets.size { tablet.logs[author].is_prefix_of(own_log(@tablets, author)) }
  }
  claim every message in @in_flight {
    if message.body is :answer(excerpt) { is_faithful(excerpt, own_log(@tablets, excerpt.author)) }
  }

  // An edit that its author has saved is never lost or changed.
  claim every method {
    @tablets.size == old @tablets.size and every id in 0..@tablets.size {
      own_log(old @tablets, id).is_prefix_of(own_log(@tablets, id))
    }
  }

spec fn own_log(tablets: [Tablet], id: Size) -> [Edit] {
  if id < tablets.size and id < tablets[id].logs.size { tablets[id].logs[id] } else { [] }
}

// Two tablets that have as many edits from each author have the very same edits, and so show the
// same builds and hold back the same bundles.
pub proof fn same_edits_same_builds(workshop: Workshop, network: Network, a: Size, b: Size) {
  require every _, start in workshop.chairs {
    every rule in workshop.rules { has_parts(start, rule) }
  }

  require a < network.tablets.size, b < network.tablets.size
  require every author in 0..network.tablets.size {
    network.tablets[a].logs[author].size == network.tablets[b].logs[author].size
  }

  claim identical(network.tablets[a].logs, network.tablets[b].logs)
  claim identical(
    outcomes(workshop, network.tablets[a].logs),
    outcomes(workshop, network.tablets[b].logs),
  )
}

pub fn Network.new(tablet_count: Size) -> Network {
  Network { tablets: List.filled_by(tablet_count, id => Tablet(id, tablet_count)) }
}

pub spec fn all_agree(tablets: [Tablet]) -> Bool {
  every a in tablets {
    every b in tablets { identical(a.logs, b.logs) }
  }
}

// Puts together the tablets that have the same edits.
pub fn Network.groups(self) -> List<List<Tablet>> {
  claim every group in result { group.size > 0 and all_agree(group) }
  claim every tablet in @tablets {
    any group in result {
      any each in group { identical(each, tablet) }
    }
  }

  claim every group in result {
    every each in group {
      any tablet in @tablets { identical(each, tablet) }
    }
  }

  claim (result.size <= 1) == all_agree(@tablets)

  by_counts = @tablets.group_by(tablet => tablet.counts())

  // Copies of a log are prefixes of the author's own, so their sizes are enough to compare them.
  prove every a in 0..@tablets.size {
    every b in 0..@tablets.size {
      (@tablets[a].counts() == @tablets[b].counts())
        == identical(@tablets[a].logs, @tablets[b].logs)
    }
  }

  prove every counts, group in by_counts {
    every each in group {
      each.counts() == counts and any tablet in @tablets { identical(each, tablet) }
    }
  }

  spec entries = by_counts.entry_list()

  // If there are two groups, their first tablets are two that disagree.
  prove if entries.size > 1 { entries[0].value[0].counts() != entries[1].value[0].counts() }

  // This moves the groups, where `values` would copy every log again.
  var groups = List<List<Tablet>>()
  for at, (_, group) in take by_counts.into_list() {
    invariant identical(groups, entries[..at].map(entry => entry.value))

    groups.push(group)
  }

  groups
}

pub fn Network.enter(edit self, id: Size, take change: Edit) { @tablets[id].enter(change) }

pub fn Network.save(edit self, id: Size) { @tablets[id].save() }

pub fn Network.crash(edit self, id: Size) { @tablets[id].crash() }

pub fn Network.ask(edit self, from: Size, to: Size) {
  @in_flight.push(Message { from, to, body: :question(@tablets[from].counts()) })
}

// Settles the message at this position. The messages before it keep theirs.
pub fn Network.carry(edit self, at: Size, fate: Fate) {
  // No message changes what a tablet made itself.
  claim every id, tablet in @tablets {
    had = (old @tablets)[id]
    identical(tablet.logs[id], had.logs[id]) and identical(tablet.drafts, had.drafts)
  }

  Message { from, to, body } = if fate is :repeated {
    copy @in_flight[at]
  } else {
    @in_flight.swap_remove(at)
  }

  if fate is :dropped { return }

  match body {
    :question(counts) => for excerpt in @tablets[to].answer(counts) {
      @in_flight.push(Message { from: to, to: from, body: :answer(excerpt) })
    }
    :answer(excerpt) => @tablets[to].receive(excerpt)
  }
}
