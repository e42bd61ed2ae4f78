# Notes

## Open questions about the spec
- **What is the agreed priority order?** The spec doesn't say. Here the workshop ranks kinds of
  reason (say posture, mechanics, comfort), and each bundle gives one. Ties go by the workshop's
  list of tablets, and then to the older bundle. No clock is trusted.
- **May a bundle overwrite a choice of an accepted one?** Here it may not, since the accepted one
  would be left partly applied. The later one in the order is held, even if the same person made both.
- **How is a clash resolved?** The spec only asks to print it. Here a tablet can withdraw its own
  bundles, and no others. A bundle from a tablet that is lost for good can only be outranked.
- **Can the rules change while tablets are apart?** Here they can't: all have the same workshop file.

## Rules that must always hold
1. The build that a tablet shows satisfies every rule that the workshop supplied.
2. All of a bundle's choices are in the build, or the bundle adds nothing to it.
3. A held bundle names a rule and choices that really clash. Nothing that fits is held.
4. Tablets with the same edits show the same builds and hold back the same bundles.
5. Of two bundles that each fit alone but clash together, the one with priority is accepted.
6. A saved edit is never lost or changed, whatever is dropped and whoever crashes.
