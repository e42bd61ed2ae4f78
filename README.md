# Wheelchair Builds That Still Fit

Workshop tablets merge changes to a wheelchair's specification. When two edits are each valid alone
but don't go together, every tablet holds back the same one, and says which rule and choices it
clashes with. This command plays a working day on simulated tablets, while messages drop and devices
crash, and prints each build and the clashes to resolve.

## Run it

    stet build
    tmp/main examples/workshop.json examples/day.json

In that day a fitter widens a seat while a mechanic, offline, picks a narrower frame. Under the
chair's build you'll see:

      HELD "narrow frame" (mechanic): frame = narrow, colour = red
        breaks "the seat fits the frame"
          frame       narrow  this bundle
          seat width  440 mm  "wider seat" (fitter)

Stop while the mechanic is still offline, to see both sides fit. Or make the faults worse, and get
the same builds:

    tmp/main examples/workshop.json examples/day.json --until 10:30
    tmp/main examples/workshop.json examples/day.json --drop 70 --crash 10 --seed 2

It exits with 0 if all is settled, 1 if a bundle is held or some tablet lacks an edit, 2 for a
mistake in a file or an option, and 3 if the output was lost.

## The two files

[The workshop](examples/workshop.json) has:

| Field | What it holds |
|-|-|
| `priorities`, `tablets` | The agreed order. Bundles go by priority, then by tablet, then oldest first. |
| `parts` | For each part, a list of its options, or the unit that it's measured in. |
| `rules` | A `table` lists the rows that go together. A cell is an option, a list of options, or `{"min": …, "max": …}`. A `limit` keeps the measurements in `add`, less any in `subtract`, within `min`, `max` or both. |
| `chairs` | Each chair's build as it came in. |

[The day](examples/day.json) is a list of events, each with `at` (HH:MM), `tablet` and `do`:

| `do` | What happens |
|-|-|
| `bundle` | The tablet proposes `choices` for a `chair`, with a `name` and a `priority`. |
| `withdraw` | It takes back its own bundle of that `name`, which is how a clash is resolved. |
| `go_offline`, `go_online`, `crash` | It loses the network, gets it back, or loses all that it hasn't saved. |

## How it works

Each tablet appends its own edits to a log, shares them only once they're saved, and asks its peers
for the parts of any log that it lacks (src/tablet.stet). From the logs it works out each build
afresh: it takes the first bundle in the order that fits, until no more do (src/merge.stet). A bundle
fits if it breaks no rule and changes no choice of an accepted bundle. NOTES.md has the finer points.

## What's proved and what's tested

Proved of the merge, for any rules and bundles:
- The build satisfies every supplied rule. That the chair came in satisfying them is checked when
  the file is read, and again on every merge.
- Each bundle is either accepted or held. All of an accepted bundle's choices are in the build, and
  a part that no accepted bundle chose is as it came in.
- Each held bundle names at least one clash, and each clash is real. It is either a rule with
  choices, from the bundle and the final build, that no valid build can have, or a part for which an
  accepted bundle chose another value.
- The first bundle in the order is accepted if it fits the chair as it came in.

Proved of the tablets, for any order of deliveries, repeats, drops and crashes, taking it that a
save happens whole or not at all:
- An edit that its author has saved is never lost or changed.
- Tablets that have as many edits from each author have the very same edits, and so work out the
  same builds and hold back the same bundles.

Only tested:
- Putting each chair's bundles in priority order and leaving out the withdrawn ones, and that the
  rest of that order is followed (against a separate model).
- That a clash names every broken rule, and no choice that isn't needed to break it.
- That every edit reaches every tablet once messages get through.
- Reading the files, the simulation's faults, and the printed report, including who it says made
  each choice. test/run.sh plays 20,000 bundles on 20 tablets, which takes about half a second.
