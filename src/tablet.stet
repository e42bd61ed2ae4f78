// The rules that each tablet follows to keep its edits and learn the others'.
//
// A tablet keeps a copy of every tablet's log. From time to time it tells a peer how long each copy
// is, and the peer answers with the rest, its own edits or anyone's. Nothing needs acknowledging,
// since whatever is lost is asked for again.
import ./edits { Edit, Log }

// Part of the log of the tablet `author`, from position `start` on.
pub data Excerpt { author: Size, start: Size, edits: List<Edit> }

pub spec fn is_faithful(excerpt: Excerpt, log: [Edit]) -> Bool {
  end = excerpt.start + excerpt.edits.size
  end <= log.size and identical(log[excerpt.start..end], excerpt.edits)
}

pub type Tablet {
  pub readonly id: Size,
  pub readonly logs: List<Log>,
  // How much of each log is on the disk, and so survives a crash.
  pub readonly saved: List<Size>,
  // New edits wait here until they're saved. If one were shared sooner and then lost in a crash,
  // its place in the log would go to another edit, and the tablets would disagree for ever.
  pub readonly drafts: List<Edit> = [],
}
  claim @id < @logs.size and @saved.size == @logs.size
  claim every author, log in @logs { @saved[author] <= log.size }
  claim @saved[@id] == @logs[@id].size

pub fn Tablet.new(id: Size, tablet_count: Size) -> Tablet {
  require id < tablet_count

  Tablet { id, logs: List.filled(tablet_count, Log()), saved: List.filled(tablet_count, Size(0)) }
}

pub fn Tablet.enter(edit self, take change: Edit) { @drafts.push(change) }

// One write to the disk, which happens whole or not at all.
pub fn Tablet.save(edit self) {
  claim @id == old @id and @logs.size == old @logs.size and @drafts.is_empty()
  claim identical(@logs[@id], old @logs[@id] + old @drafts)
  claim every author, log in @logs { author == @id or identical(log, (old @logs)[author]) }
  claim every author, log in @logs { @saved[author] == log.size }

  @logs[@id].append(replace(edit @drafts, []))
  @saved = @logs.map(log => log.size)
}

// Forgets all that isn't on the disk.
pub fn Tablet.crash(edit self) {
  claim @id == old @id and @logs.size == old @logs.size
  claim every author, log in @logs { identical(log, (old @logs)[author][..@saved[author]]) }

  @drafts.clear()
  for author in 0..@logs.size { @logs[author].truncate(@saved[author]) }
}

// What the tablet tells a peer: how many of each tablet's edits it has.
pub fn Tablet.counts(self) -> List<Size> { @logs.map(log => log.size) }

// The edits that this tablet has, and a peer with these counts lacks.
pub fn Tablet.answer(self, counts: [Size]) -> List<Excerpt> {
  require counts.size == @logs.size
  claim every excerpt in result {
    excerpt.author < @logs.size and is_faithful(excerpt, @logs[excerpt.author])
  }

  // Nothing that the peer lacks is left out.
  claim every author, log in @logs {
    counts[author] >= log.size or any excerpt in result {
      excerpt.author == author
        and excerpt.start == counts[author]
        and excerpt.start + excerpt.edits.size == log.size
    }
  }

  var excerpts = List<Excerpt>()
  for author, log in @logs {
    start = counts[author]
    if start < log.size {
      excerpts.push(Excerpt { author, start, edits: log[start..] })
    }
  }

  excerpts
}

// Keeps what's new in an excerpt. One that would leave a gap answers a question from before a
// crash, and is ignored.
pub fn Tablet.receive(edit self, excerpt: Excerpt) {
  require excerpt.author < @logs.size
  claim @id == old @id and @logs.size == old @logs.size
  claim every author, log in @logs {
    had = (old @logs)[author]
    if author == excerpt.author
        and author != @id
        and excerpt.start <= had.size < excerpt.start + excerpt.edits.size {
      identical(log, had + excerpt.edits[had.size - excerpt.start..])
    } else {
      identical(log, had)
    }
  }

  known = @logs[excerpt.author].size - excerpt.start
  if excerpt.author != @id and 0 <= known < excerpt.edits.size {
    @logs[excerpt.author].extend(excerpt.edits[known..])
  }
}
