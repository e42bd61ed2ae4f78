# Notes

## Rules that must always hold
1. The build that a tablet shows satisfies every rule that the workshop supplied. A chair with no
   workable set is shown without a build. README.md says what a workable set is.
2. All of a bundle's choices, as revised, are in the build, or the bundle adds nothing to it.
3. A held bundle names a rule and choices that really clash, and a clash with a table blames no
   accepted bundle that it could leave out.
4. Tablets with the same edits show the same builds and hold back the same bundles.
5. Nothing that fits is held: a bundle is held only if no workable set has both it and all the
   accepted bundles above it, however long it takes to find out.
6. A saved edit is never lost or changed, whatever is dropped and whoever crashes.
7. Only its author can revise or withdraw a bundle, so one from a lost tablet can only be outranked.
8. On the same edits, doing what any one line of `--ways` says, with any value that it gives, gets
   the held bundle accepted.
9. No build or way in has a measurement below zero unless its part is signed, and no way in proposes
   a value for one of the `rider` parts.
10. `--ways` leaves out no other value of one part that makes the held bundle workable with all the
    accepted bundles, or with just those above it, and no accepted bundle whose withdrawal alone lets
    it in.
11. No withdrawal is offered without showing each of that bundle's rider parts that it would change.
12. `--ways` changes no other line, and no exit code.
13. The state in which one chair arrives never hides or changes what's printed for another chair.
14. A chair's `came in breaking` lines name all the rules that it broke as it came in, and no others.

## Other rules that a user would notice

### Bundles
- Acceptance is never final. An edit that arrives late, a revision or a withdrawal can make an
  accepted bundle held. A bundle whose revision doesn't fit doesn't fall back to what it was.
- Two bundles may choose the same value for a part. Choosing the value that a chair came with protects
  it, unless the chair can't be repaired with that value.
- No bundle overwrites a choice of an accepted one, even if the same person made both. To change the
  choice, its author revises the bundle, or anyone outranks it.
- A revision needs at least one choice, and can't take a part out of a bundle.
- A withdrawn bundle's parts go back to what the chair came with, unless another bundle chose them.
  So withdrawing a chair's only repair leaves it with no build again.

### Clashes and ways in
- A held bundle is explained against the final build, so its clash may name a lower bundle that a
  higher one needs. If the chair has no build, a clash may name none of the bundle's own choices.
- A clash names one set of choices for each broken rule, so resolving it may show another, and
  withdrawing a bundle that it names may not be enough.
- A clash with a limit names all of the limit's measurements. If several sets of choices break one
  table, a clash names the parts as they came in rather than an accepted bundle's choices. Past that,
  it keeps the table's later columns.
- A way in may name a withdrawal by any tablet, of a bundle above or below the held one. An option
  that the workshop lists twice is proposed once.

### The files
- An unknown part or option, or the wrong kind of value, is a mistake in either file, even if its
  bundle is later revised or withdrawn. So is a measurement that's wrongly below zero. A bundle with
  a measurement past a limit is just held.
- A limit can't mix units.
- One tablet can't use a bundle's name again that day, even once it's withdrawn, or for another chair.
- The direction marks that are dropped from every name and unit are U+061C, U+200E, U+200F, U+202A to
  U+202E and U+2066 to U+2069. Names are then compared exactly. A mark anywhere else, as in a time or
  a field such as `tablet`, is refused. A column in a message doesn't count the dropped marks.

### The simulated day
- The rules are fixed for the day: all tablets have the same workshop file.
- A crashed tablet restarts five minutes later, and its user enters again what it hadn't saved.
  Another crash in those minutes does nothing.
- After the last event the tablets get up to 24 simulated hours to catch up. Those with the same
  edits are printed together, and one that is still offline is marked.
- With `--until`, later events don't count, so the exit code is 0 if all is settled at that minute.
