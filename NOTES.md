# Notes

## Open questions about the spec
- **Should a bundle that waits for a lower one keep its place?** Here it doesn't: in rule 5, "fits"
  means fits the build so far. Say that a posture bundle's 500 mm seat needs a preference bundle's
  wide frame. Both are accepted, until a mechanics bundle asks for a 420 mm seat. That fits sooner,
  so the posture bundle is held, and the clash is printed. Even a preference bundle can do that, if
  it comes before the wide frame. Keeping its place would take a search through sets of bundles.
- **Should two bundles that only fit together be accepted?** Here both are held, since bundles are
  taken one at a time. A wide frame and the seat that needs it each clash with the chair as it came
  in, and neither names the other. They have to be made one bundle.
- **Should a clash say all that it would take to let the bundle in?** Here it names one set of
  choices for each broken rule, so resolving it may show another. Withdrawing a bundle that it names
  may not help, as when the chair's own frame doesn't suit either. The report could list every set,
  or mark the bundles that would be held even with no others.
- **What is the agreed priority order?** The spec doesn't say. Here the workshop ranks kinds of
  reason (say posture, mechanics, comfort), and each bundle gives one. Ties go by the workshop's
  list of tablets, and then to the older bundle. No clock is trusted.
- **May a bundle overwrite a choice of an accepted one?** Here it may not, since the accepted one
  would be left partly applied. The later one in the order is held, even if the same person made both.
- **How is a clash resolved?** The spec only asks to print it. Here a tablet can withdraw its own
  bundles, and no others. A bundle from a tablet that is lost for good can only be outranked.
- **Can the rules change while tablets are apart?** Here they can't: all have the same workshop file.

## Rules that must always hold
1. The build that a tablet shows satisfies every rule that the workshop supplied.
2. All of a bundle's choices are in the build, or the bundle adds nothing to it.
3. A held bundle names a rule and choices that really clash, and a clash with a table blames no
   accepted bundle that it could leave out. Nothing that fits is held.
4. Tablets with the same edits show the same builds and hold back the same bundles.
5. A bundle that fits is never passed over for one of lower priority.
6. A saved edit is never lost or changed, whatever is dropped and whoever crashes.
7. No tablet's withdrawal takes back another tablet's bundle.

## Other rules that a user would notice
- Acceptance is never final. An edit that arrives late, or a withdrawal, can make an accepted bundle held.
- Two bundles may choose the same value for a part. Choosing the value that a chair came with protects it.
- To change an accepted choice, make a new bundle, and withdraw the old one or outrank it. A
  withdrawn bundle's parts go back to what the chair came with, unless another bundle chose them.
- If several sets of choices break one table, a clash names the parts as they came in rather than an
  accepted bundle's choices. Past that, it keeps the table's later columns.
- A chair that breaks a rule as it comes in is a mistake in the workshop file. So is a bundle that
  names an unknown part or option in the day's file. A measurement past a limit is just held.
- Direction marks (U+061C, U+200E, U+200F, U+202A to U+202E and U+2066 to U+2069) are dropped from
  every name and unit, and then names are compared exactly. A mark anywhere else, as in a time or a
  field such as `tablet`, is refused. A column in a message doesn't count the dropped marks.
- Two tablets may give bundles the same name. One tablet can't use a name again that day, even once
  it's withdrawn, or for another chair.
- Measurements are whole numbers that fit in 32 bits, and a limit can't mix units.
- A crashed tablet restarts five minutes later, and its user enters again what it hadn't saved.
  Another crash in those minutes does nothing.
- After the last event the tablets get up to 24 simulated hours to catch up. Those with the same
  edits are printed together, and one that is still offline is marked.
- With `--until`, later events don't count, so the exit code is 0 if all is settled at that minute.
