fn numbered(number: Int) -> Edit { :withdrawal("{number}") }

fn with_saved_edits(count: Int) -> Tablet {
  var tablet = Tablet(0, 3)
  for number in 0..count { tablet.enter(numbered(number)) }
  tablet.save()
  tablet
}

fn Tablet.learn_from(edit self, peer: Tablet) {
  for excerpt in peer.answer(@counts()) { @receive(excerpt) }
}

test "edits are passed on by a tablet that didn't make them" {
  author = with_saved_edits(2)
  var second = Tablet(1, 3), third = Tablet(2, 3)
  second.learn_from(author)
  third.learn_from(second)
  expect third.logs == author.logs
  expect author.answer(third.counts()).is_empty()
}

test "an edit isn't shared until it's saved" {
  var tablet = Tablet(0, 3)
  tablet.enter(numbered(0))
  expect tablet.answer([0, 0, 0]).is_empty()
  tablet.save()
  expect tablet.answer([0, 0, 0]) == [Excerpt { author: 0, start: 0, edits: [numbered(0)] }]
}

test "a crash loses just what wasn't saved" {
  var tablet = Tablet(1, 3)
  tablet.enter(numbered(7))
  tablet.learn_from(with_saved_edits(1))
  tablet.save()
  tablet.enter(numbered(8))
  tablet.learn_from(with_saved_edits(3))
  tablet.crash()
  tablet.save()
  expect tablet.logs == [[numbered(0)], [numbered(7)], []]
}

test "excerpts may repeat or overlap, but not leave a gap" {
  author = with_saved_edits(3)
  var tablet = Tablet(1, 3)
  tablet.receive(author.answer([1, 0, 0])[0])
  expect tablet.counts() == [0, 0, 0]

  tablet.learn_from(with_saved_edits(2))
  for _ in 0..2 { tablet.receive(author.answer([1, 0, 0])[0]) }
  expect tablet.logs == author.logs
}
