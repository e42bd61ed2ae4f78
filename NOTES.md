# Notes

## Open questions about the spec
- **Should a withdrawal also show a rider's measurement that another bundle would lose?** Withdrawing
  a wide frame can hold the bundle that recorded the hips, which then go back too. The ticket asks
  only for the withdrawn bundle's own parts, and its first case shows no line there, so there's none.

## Rules that must always hold
1. The build that a tablet shows satisfies every rule that the workshop supplied. A chair with no
   workable set is shown without a build.
2. All of a bundle's choices, as revised, are in the build, or the bundle adds nothing to it.
3. A held bundle names a rule and choices that really clash, and a clash with a table blames no
   accepted bundle that it could leave out. Nothing that fits is held.
4. Tablets with the same edits show the same builds and hold back the same bundles.
5. A bundle is held only if no workable set has both it and all the accepted bundles above it,
   however long it takes to find out. README.md says what a workable set is.
6. A saved edit is never lost or changed, whatever is dropped and whoever crashes.
7. No tablet's withdrawal or revision takes back or changes another tablet's bundle.
8. On the same edits, doing what any one line of `--ways` says, with any value that it gives, gets
   the held bundle accepted.
9. `--ways` leaves out no value of one part that makes the held bundle workable with all the accepted
   bundles, or with just those above it, and no accepted bundle whose withdrawal alone lets it in.
   But it never proposes a value for one of the `rider` parts, or one that rule 14 forbids.
10. `--ways` changes no other line, and no exit code.
11. The state in which one chair arrives never hides or changes what's printed for another chair.
12. A chair's `came in breaking` lines name all the rules that it broke as it came in, and no others.
13. No withdrawal is offered without showing each of that bundle's rider measurements that it would
    change.
14. No build or way in has a measurement below zero, unless its part is signed.

## Other rules that a user would notice
- Acceptance is never final. An edit that arrives late, a revision or a withdrawal can make an
  accepted bundle held.
- Two bundles may choose the same value for a part. Choosing the value that a chair came with protects it,
  unless the chair can't be repaired with that value.
- No bundle overwrites a choice of an accepted one, even if the same person made both.
- Only its author can revise or withdraw a bundle, so one from a lost tablet can only be outranked.
- The rules are fixed for the day: all tablets have the same workshop file.
- A held bundle is explained against the final build, so its clash may name a lower bundle that a
  higher one needs. A clash names one set of choices for each broken rule, so resolving it may show
  another, and withdrawing a bundle that it names may not be enough.
- To change an accepted choice, its author revises the bundle, or anyone outranks it. A withdrawn
  bundle's parts go back to what the chair came with, unless another bundle chose them.
- A revision needs at least one choice, and can't take a part out of a bundle. One that doesn't fit
  gets the whole bundle held, even if it was accepted: it doesn't fall back to what it was.
- A way in may name a withdrawal by any tablet, of a bundle above or below the held one. An option
  that the workshop lists twice is proposed once.
- If several sets of choices break one table, a clash names the parts as they came in rather than an
  accepted bundle's choices. Past that, it keeps the table's later columns.
- A chair that comes in breaking rules is repaired whole or not at all. Until then even a bundle that
  mends one of the rules, or only picks a colour, is held. Its clashes are with the chair as it came
  in, and may name none of its own choices. Withdrawing the only repair puts the chair back there.
- A chair with a missing or unknown part, an unknown option or the wrong kind of value is a mistake in
  the workshop file. So is a bundle that names an unknown part or option in the day's file. A
  measurement past a limit is just held. One that's wrongly below zero is a mistake even if its bundle
  is later revised or withdrawn.
- Direction marks (U+061C, U+200E, U+200F, U+202A to U+202E and U+2066 to U+2069) are dropped from
  every name and unit, and then names are compared exactly. A mark anywhere else, as in a time or a
  field such as `tablet`, is refused. A column in a message doesn't count the dropped marks.
- Two tablets may give bundles the same name. One tablet can't use a name again that day, even once
  it's withdrawn, or for another chair.
- A limit can't mix units.
- A crashed tablet restarts five minutes later, and its user enters again what it hadn't saved.
  Another crash in those minutes does nothing.
- After the last event the tablets get up to 24 simulated hours to catch up. Those with the same
  edits are printed together, and one that is still offline is marked.
- With `--until`, later events don't count, so the exit code is 0 if all is settled at that minute.
