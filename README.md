# Wheelchair Builds That Still Fit

Workshop tablets merge changes to a wheelchair's specification. When two edits are each valid alone
but don't go together, every tablet holds back the same one, and says which rule and choices it
clashes with. This command plays a working day on simulated tablets, while messages drop and devices
crash, and prints each build and the clashes to resolve.

## Run it

    stet build
    tmp/main examples/workshop.json examples/day.json

In that day a fitter widens a seat while a mechanic, offline, picks a narrower frame. Under the
chair's build you'll see:

      HELD "narrow frame" (mechanic): frame = narrow, colour = red
        breaks "the seat fits the frame"
          frame       narrow  this bundle
          seat width  440 mm  "wider seat" (fitter)

Stop while the mechanic is still offline, to see both sides fit. Or make the faults worse, and get
the same builds:

    tmp/main examples/workshop.json examples/day.json --until 10:30
    tmp/main examples/workshop.json examples/day.json --drop 70 --crash 10 --seed 2

It exits with 0 if all is settled, 1 if a bundle is held, a chair has no build or some tablet lacks an
edit, 2 for a mistake in a file or an option, and 3 if the output was lost.

## Chairs that arrive needing work

A chair may break rules as it comes in, and ordinary bundles repair it. A line under its name records
each rule that it broke, in the workshop's order, and stays after the repair:

    Chair Mafraq 9
      came in breaking "the brakes reach the tyres"
      frame       standard  as it came in
      ...
      brakes      extended  "long levers" (mechanic)

A build that breaks a rule is never shown. So until some set of its bundles repairs the chair
completely, this line takes the place of its build:

      no build yet: no set of bundles repairs it

All its bundles are then held, for their clashes with the chair as it came in, and the exit code is 1.
The other chairs are printed as usual.

## Ways in

With `--ways`, each held bundle's clashes are followed by the single edits that would get it accepted,
worked out from the edits that those tablets have. For the sample day:

        gets in if revised to frame = standard or wide
        gets in if "wider seat" (fitter) is withdrawn
          but the rider's hip width would go from 415 mm to 380 mm

| Line | What it gives |
|-|-|
| `gets in if revised to PART = VALUES` | Every value of that one part with which the bundle works beside all the accepted bundles. The part needn't be in the bundle yet. |
| `gets in, ahead of lower bundles, if revised to PART = VALUES` | Every other value with which it works beside just the accepted bundles above it. Lower ones may then be held. |
| `gets in if "A" (fitter) is withdrawn, which would hold "B" (mechanic)` | An accepted bundle whose withdrawal alone lets it in, and any other accepted bundles that would then be held. |
| `but the rider's PART would go from OLD to NEW` | Under a withdrawal, each `rider` part that the withdrawn bundle chose and that would then change, in the workshop's order. |
| `no simple way in` | There are none of those lines. It may still get in by revising several parts. |

Measurements are given as `460 mm`, `390 to 460 mm`, `at most 460 mm` or `at least 390 mm`. Unless
a part is signed, zero is its low end, so `at most 30 mm` means 0 to 30.

Like any edit, a revision may also let in a higher held bundle that displaces others. **The lines
don't show that.** The revised bundle is accepted all the same. Nor do they show a rider's measurement
that would change because some other bundle is held or gets in, so look at those under `which would hold`.

## The two files

[The workshop](examples/workshop.json) has:

| Field | What it holds |
|-|-|
| `priorities`, `tablets` | The agreed order. Bundles go by priority, then by tablet, then oldest first. |
| `parts` | For each part, a list of its options, or the unit that it's measured in. |
| `rider` | If it's there, a list of the parts that are the rider's own, such as hip width. They can be chosen and revised, but no way in proposes a value for one. |
| `signed` | If it's there, a list of the measurements that may be below zero, such as offsets and angles. |
| `rules` | A `table` lists the rows that go together. A cell is an option, a list of options, or `{"min": …, "max": …}`. A `limit` keeps the measurements in `add`, less any in `subtract`, within `min`, `max` or both. |
| `chairs` | Each chair as it came in, with a value for every part. It may break rules. |

A measurement is a whole number from 0 to 2,147,483,647, or from -2,147,483,648 if its part is signed.
Any other in a chair, a bundle or a revision is a mistake. A rule's own numbers may be negative.

[The day](examples/day.json) is a list of events, each with `at` (HH:MM), `tablet` and `do`. They're
played in order of time, within one day from 00:00 to 23:59, so work at 00:10 comes before work at 23:50.

| `do` | What happens |
|-|-|
| `bundle` | The tablet proposes `choices` for a `chair`, with a `name` and a `priority`. |
| `revise` | It sets `choices` in its own bundle of that `name`, which keeps its other choices and its place in the order. |
| `withdraw` | It takes back its own bundle of that `name`, with its revisions. |
| `go_offline`, `go_online`, `crash` | It loses the network, gets it back, or loses all that it hasn't saved. |

A bundle's name only has to be new on its own tablet. Names can be pasted in: the invisible direction
marks that come with Arabic text are ignored.

## How it works

Each tablet appends its own edits to a log, shares them only once they're saved, and asks its peers
for the parts of any log that it lacks (src/tablet.stet). From the logs it works out each build
afresh (src/merge.stet).

A set of a chair's bundles is *workable* if no two choose different values for a part, and the chair
with all their choices made satisfies every rule. Of two workable sets, the better one has the first
bundle in the agreed order that only one of them has. The best set is accepted, and every other
bundle is held. So a wide seat and the wide frame that it needs get in together, and a low bundle can
displace a middle one, but only if a high one has no other way in, or the chair no other repair.
NOTES.md has the finer points.

Finding that set takes a search (src/search.stet), which never settles for a worse one. If it meets a
dead end, it weighs long limits against each other two at a time (src/totals.stet). So lightening 20
components on a budget, with two swaps for each, takes a second or two at most, even with `--ways`.
The slowest day that we've found of 500 bundles for a sample chair takes under a second.

But the problem is NP-hard, and **some days can still take minutes, hours or longer**. Nothing is printed
until every chair is worked out, and that's done again for each group of tablets with different edits.
These are the slow days that we know of, and a real workshop could have the first two:

| One chair has | Measured |
|-|-|
| Three or more long limits that pull against each other, and can only just be met or only just can't | Over a minute for 20 components under limits on weight, cost and hours, where the cheap swaps are the slow ones |
| Far more than 20 components to lighten on a budget | 0.3 s for 40, or 10 s with `--ways`. 2 s for 60, or over a minute with `--ways`. Over a minute for 30, if weights and prices have six digits and are in proportion |
| Dozens of linked parts, and many bundles that each set several | From a second to over a minute, with 20 of 40 linked parts wrong, and 300 bundles that each set three at random |

`--ways` repeats that search once for each chair. If a bundle is held, it searches again without each
accepted bundle that's the first to choose some part (src/withdrawals.stet). That's at most seven more
searches for a sample chair, but a chair with hundreds of chosen parts takes hundreds. The values to
revise to come straight from the rules (src/revisions.stet).

## What's proved and what's tested

The proofs are about the answers that are worked out, in runs that finish. Reading the files, printing
the answers and never panicking are only tested. Nothing is proved about how long a run takes, and one
slow chair holds up the report for all of them.

Proved of the merge, for any rules and bundles:
- The build satisfies every supplied rule. This assumes that the chair has every part that the rules
  name, which is checked when the file is read, and again on every merge.
- A chair has a build if any set of its bundles is workable, even the empty set. Otherwise it has
  none, and every bundle is held.
- Every rule that a chair broke as it came in is recorded once, in the workshop's order. No other is.
- Each bundle is either accepted or held. All of an accepted bundle's choices are in the build, and
  a part that no accepted bundle chose is as it came in. So a build has no unsigned measurement below
  zero, unless the chair or a bundle had one.
- Each held bundle has at least one clash. Its clashes name every rule that it would break if it were
  added to the build, and every part for which an accepted bundle chose another value. If there's no
  build, the chair as it came in is used.
- Each clash is real. No build that has the choices named under a rule can satisfy that rule.
- A clash with a table names an accepted bundle's choice only if it's needed. Without it, the held
  bundle, the parts that nobody chose and the other named choices wouldn't break the table.
  Withdrawing that bundle may still not be enough: see NOTES.md.
- The accepted bundles are the best workable set. A bundle is held only if no workable set has both
  it and all the accepted bundles above it.
- So if adding bundles at the bottom of the order displaces one, a higher bundle that was held has
  got in.

Proved of what goes into the merge, for any logs:
- Each bundle for one of the workshop's chairs is merged once, for that chair alone, unless the
  tablet that made it has withdrawn it. A withdrawn bundle is neither accepted nor held.
- It's merged as one bundle, with the revisions in its own tablet's log and no others. The latest
  revision of a part wins, and its other choices, name, chair and priority stay as they were.
- A chair's bundles go by priority, then by tablet, then oldest first, revised or not.
- Every chair gets an outcome, which comes from the rules, its own bundles and how it came in alone.

Proved of the ways in that are found, for any rules and any order of a chair's bundles:
- Revising the held bundle to any value that's given gets it accepted. The value is one that the part
  can have, so it isn't below zero unless the part is signed, and the part isn't the rider's.
- Outside the rider's parts, `gets in` has every such value that makes the bundle workable with all the
  accepted bundles. `gets in, ahead of lower bundles` has every other value that does so with just
  those above it. A value that also needs another held bundle isn't given. So a bundle that shares a
  repair may show `no simple way in`, though revising one part would get it accepted.
- Every accepted bundle whose withdrawal alone gets the held one accepted is given, and no other. With
  it come exactly the other accepted bundles that would then be held, in the agreed order.

Proved of the tablets, for any order of deliveries, repeats, drops and crashes, taking it that a
save happens whole or not at all:
- An edit that its author has saved is never lost or changed.
- Tablets that have as many edits from each author have the very same edits, and so work out the
  same builds and hold back the same bundles.
- A tablet's answer has every edit in its logs that the peer said it lacks.

Proved of the command's steps, starting from the events as they were read:
- The events are in order of time, and each bundle is for one of the workshop's chairs.
- No chair, bundle or revision that's read has a measurement below zero, unless its part is signed.
- A tablet saves its user's edits up to `--until` in order, and skips or repeats none, even when a
  crash has them entered again. The latest ones may still be unsaved when the run ends.
- Every tablet is put in a group for the report, and a group's tablets have the very same edits.
  Its builds and held bundles are the ones that those edits give.
- A played day exits with 0 just when every tablet has every edit up to `--until`, none holds a
  bundle back or lacks a chair's build, and the report was written. Otherwise it exits with 1, or 3
  if the write failed.

Only tested, against a separate model on drawn workshops, days and faults (src/model.tests):
- That the files and options mean what this page says, including which priority a bundle has, and
  that the command hands each step's result to the next.
- The report's words: the tablets in each heading, the `came in breaking` lines, each build and who
  chose its parts, and each held bundle's rules, sums, values and choosers. Every line is checked but
  the count of faults.
- That what's printed for the other chairs stays the same when one comes in differently (src/main.tests).
- The words and the order of the lines of `--ways`, that they're under the right bundle, and that the
  option changes no other line. Also that adding a line's edit to its author's log gets the bundle
  accepted (src/ways.tests): the proofs start from the chair's bundles with that one changed or gone.
- That a withdrawal shows each of its bundle's rider measurements that would change, and no others.
- That a clash with a table names none of the held bundle's choices, and no part as it came in, that
  isn't needed to break it. One with a limit names all of the limit's measurements.
- That direction marks in names make no difference (src/marks.tests), and that a bundle's name is
  refused only for what its own tablet has done with it (src/day.tests).
- That every edit gets saved in the end, and reaches every tablet once messages get through.

Only tested by examples: refusing mistakes in the files, the report's layout, and the simulation's
faults and their count. test/run.sh plays 20,000 bundles on 20 tablets, and test/tables.sh plays
2,000 against 60 tables of 4,000 rows. test/search.sh plays days whose bundles need each other, such
as 500 for one sample chair, or 300 that only fit all together. test/ways.sh plays 500 bundles
for one sample chair, and 20,000 for 2,000 such chairs, with `--ways`. test/repairs.sh plays 20,000
for 2,000 chairs that come in breaking rules, and chairs with up to 300 rules to mend. test/crowded.sh
draws days of 500 bundles that waste the search's time, and test/budget.sh draws chairs to lighten on a
budget and checks them against a plain model. Each day takes about a second or less.
