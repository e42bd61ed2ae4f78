# Wheelchair Builds That Still Fit

In a workshop that refurbishes wheelchairs, several people change a chair's specification on their own
tablets, which are sometimes offline. Two changes can each be valid alone and still not go together.
This command plays such a working day on simulated tablets, while messages drop and devices crash. It
prints each chair's *build*, which is a value for every part, and the clashes that are left to resolve.

Each change is a *bundle* of related choices, which are applied together or not at all. The tablets
take the bundles in an agreed order, and *hold* back those that don't fit the workshop's rules.

## Run it

    stet build
    tmp/main examples/workshop.json examples/day.json

The first file has the workshop's rules and chairs, and the second has the day's events. On this day a
fitter widens a seat while a mechanic, offline, picks a narrower frame. The report begins:

    == fitter, mechanic, front desk: 5 edits, 1 bundle held

    Chair Irbid 17
      frame       standard  as it came in
      seat width  440 mm    "wider seat" (fitter)
      hip width   415 mm    "wider seat" (fitter)
      tyres       road      as it came in
      brakes      push      as it came in
      colour      black     as it came in

      HELD "narrow frame" (mechanic): frame = narrow, colour = red
        breaks "the seat fits the frame"
          frame       narrow  this bundle
          seat width  440 mm  "wider seat" (fitter)

| Option | What it does |
|-|-|
| `--ways` | It shows what would get each held bundle accepted. |
| `--until HH:MM` | It stops the day after that minute. |
| `--drop PERCENT` | It sets the chance, from 0 to 100, that each message is lost. The default is 20. |
| `--crash PERCENT` | It sets the chance, from 0 to 100, that each tablet crashes in each minute. The default is 1. |
| `--seed N` | It picks the random faults, and the same whole number gives the same ones. The default is 1. |

The first command below stops while the mechanic is still offline, when both sides' bundles fit. The
second loses 70% of the messages, gives each tablet a 10% chance of crashing each minute, and still
ends with the same builds as above.

    tmp/main examples/workshop.json examples/day.json --until 10:30
    tmp/main examples/workshop.json examples/day.json --drop 70 --crash 10 --seed 2

The command exits with 0 if all is settled, and with 1 if a bundle is held, a chair has no build or some
tablet lacks an edit. It exits with 2 for a mistake in a file or an option, and 3 if the output was lost.

## Chairs that arrive needing work

A chair may break rules as it comes in, and ordinary bundles repair it. In this example two chairs
arrive with brakes that don't reach their tyres, and the mechanic repairs one of them.

    tmp/main examples/repair-workshop.json examples/repair-day.json

A line under each chair's name records each rule that it broke, in the workshop's order:

    Chair Mafraq 9
      came in breaking "the brakes reach the tyres"
      tyres   sand      as it came in
      brakes  extended  "long levers" (mechanic)

    Chair Karak 5
      came in breaking "the brakes reach the tyres"
      no build yet: no set of bundles repairs it

A chair has no build until some set of its bundles repairs it completely. Until then all its bundles
are held, even one that only picks a colour, and their clashes are with the chair as it came in.

## Ways in

    tmp/main examples/workshop.json examples/day.json --ways

Each held bundle's clashes are now followed by the single edits that would get it accepted, worked out
from the edits that those tablets have. These are the lines for "narrow frame":

        gets in if revised to frame = standard or wide
        gets in if "wider seat" (fitter) is withdrawn
          but the rider's hip width would go from 415 mm to 380 mm

| Line | What it gives |
|-|-|
| `gets in if revised to PART = VALUES` | Every value of that one part with which the bundle works beside all the accepted bundles. The part needn't be in the bundle yet. |
| `gets in, ahead of lower bundles, if revised to PART = VALUES` | Every other value with which it works beside just the accepted bundles above it. Lower ones may then be held. |
| `gets in if "A" (fitter) is withdrawn, which would hold "B" (mechanic)` | An accepted bundle whose withdrawal alone lets it in, and any other accepted bundles that would then be held. |
| `but the rider's PART would go from OLD to NEW` | Under a withdrawal, each `rider` part that the withdrawn bundle chose and that would then change, in the workshop's order. |
| `no simple way in` | There are none of those lines. It may still get in by revising several parts. |

Measurements are given as `460 mm`, `390 to 460 mm`, `at most 460 mm` or `at least 390 mm`. Unless
a part is signed, zero is its low end, so `at most 30 mm` means 0 to 30.

A value that also needs another held bundle isn't given. So a bundle that shares a repair may show
`no simple way in`, though revising one part would get it accepted.

Like any edit, a revision may also let in a higher held bundle that displaces others. **The lines
don't show that.** The revised bundle is accepted all the same. A withdrawal warns only of the rider's
parts that the withdrawn bundle chose. Others may change because another bundle is held or gets in, so
look at the bundles under `which would hold`.

## The two files

[The workshop](examples/workshop.json) has:

| Field | What it holds |
|-|-|
| `priorities`, `tablets` | The agreed order. Bundles go by priority, then by tablet, then oldest first. |
| `parts` | For each part, a list of its options, or the unit that it's measured in. |
| `rider` | If it's there, a list of the parts that are the rider's own, such as hip width. They can be chosen and revised, but no way in proposes a value for one. |
| `signed` | If it's there, a list of the measurements that may be below zero, such as offsets and angles. |
| `rules` | A `table` lists the rows that go together. A cell is an option, a list of options, or `{"min": …, "max": …}`. A `limit` keeps the measurements in `add`, less any in `subtract`, within `min`, `max` or both. |
| `chairs` | Each chair as it came in, with a value for every part. It may break rules. |

A measurement is a whole number from 0 to 2,147,483,647, or from -2,147,483,648 if its part is signed.
Any other in a chair, a bundle or a revision is a mistake. A rule's own numbers may be negative.

[The day](examples/day.json) is a list of events, each with `at` (HH:MM), `tablet` and `do`. They're
played in order of time, within one day from 00:00 to 23:59, so work at 00:10 comes before work at 23:50.

| `do` | What happens |
|-|-|
| `bundle` | The tablet proposes `choices` for a `chair`, with a `name` and a `priority`. |
| `revise` | It sets `choices` in its own bundle of that `name`, which keeps its other choices and its place in the order. |
| `withdraw` | It takes back its own bundle of that `name`, with its revisions. |
| `go_offline`, `go_online`, `crash` | It loses the network, gets it back, or loses all that it hasn't saved. |

A bundle's name only has to be new on its own tablet. Names can be pasted in: the invisible direction
marks that come with Arabic text are ignored.

## How it works

Each tablet appends its own edits to a log, shares them only once they're saved, and asks its peers
for the parts of any log that it lacks (src/tablet.stet). From the logs it works out each build
afresh (src/merge.stet).

A set of a chair's bundles is *workable* if no two choose different values for a part, and the chair
with all their choices made satisfies every rule. Of two workable sets, the better one has the first
bundle in the agreed order that only one of them has. The best set is accepted, and every other
bundle is held. So a wide seat and the wide frame that it needs get in together, and a low bundle can
displace a middle one, but only if a high one has no other way in, or the chair no other repair.
NOTES.md has the finer points.

Finding that set takes a search, which never settles for a worse one. src/possible.stet says what the
answer has to be, and src/search.stet finds it. src/search/pruning.stet only saves time. With it,
lightening 20 components on a budget, with two swaps for each, takes a second or two, even with `--ways`.
The slowest day that we've found of 500 bundles for a sample chair takes under a second.

But the problem is NP-hard, and **some days can still take minutes, hours or longer**. Nothing is printed
until every chair is worked out, and that's done again for each group of tablets with different edits.
These are the slow days that we know of, and a real workshop could have the first two:

| One chair has | Measured |
|-|-|
| Three or more long limits that pull against each other, and can only just be met or only just can't | Over a minute for 20 components under limits on weight, cost and hours, where the cheap swaps are the slow ones |
| Far more than 20 components to lighten on a budget | 0.3 s for 40, or 10 s with `--ways`. 2 s for 60, or over a minute with `--ways`. Over a minute for 30, if weights and prices have six digits and are in proportion |
| Dozens of linked parts, and many bundles that each set several | From a second to over a minute, with 20 of 40 linked parts wrong, and 300 bundles that each set three at random |

`--ways` repeats that search once for each chair. If a bundle is held, it searches again without each
accepted bundle that's the first to choose some part (src/withdrawals.stet). That's at most seven more
searches for a sample chair, but a chair with hundreds of chosen parts takes hundreds. The values to
revise to come straight from the rules (src/revisions.stet).

## What's proved and what's tested

The proofs are about the answers that are worked out, in runs that finish. Nothing is proved about how
long a run takes. These things are proved:

- **Builds.** A build satisfies every rule, and has all of each accepted bundle's choices. Its other
  parts are as they came in. The accepted bundles are the best workable set, and a chair only lacks a
  build if no set is workable. The rules that it broke on arrival are recorded exactly. All this assumes
  that the chair has every part that the rules name, which is checked on every merge.
- **Clashes.** Each held bundle has a clash for every rule that it would break and every accepted choice
  that it would overwrite, and it has at least one. Each clash is real, and one with a table names an
  accepted bundle's choice only if that choice is needed to break the table.
- **Edits.** Each bundle that isn't withdrawn is merged once, for its own chair, in the agreed order. Only
  its own tablet's revisions and withdrawals count. No chair's outcome depends on another chair.
- **Ways in.** Revising a held bundle to any value that's given gets it accepted. None is for a rider's
  part, or below zero for an unsigned one. Apart from those, every value of one part that makes the bundle
  workable with all the accepted bundles, or just those above it, is given. So is each accepted bundle
  whose withdrawal alone lets it in, and no other, with exactly the accepted ones that would then be held.
- **Tablets.** Whatever is dropped, repeated or lost in a crash, an edit that its author has saved is never
  lost or changed, assuming that a save happens whole or not at all. A tablet saves its user's edits in
  order, and skips or repeats none. Tablets with the same edits work out the same builds and held bundles.
- **The command.** Nothing that's read as a chair, bundle or revision has an unsigned measurement below
  zero, and a merge adds none. Tablets are only reported together if they have the same edits. A played
  day exits with 0 just when all is settled and the report was written.

These things are only tested:

- The files and options mean what this page says, mistakes in them are refused, and nothing panics.
- Each step's result is handed to the next, and the report says what was worked out. src/main.tests draws
  workshops, days and faults, and checks every line but the count of faults against a separate model.
- A withdrawal warns of the right rider's parts, and a clash with a table names no needless choice of the
  held bundle, nor a needless part as it came in.
- Adding a way in to its author's log gets the bundle accepted. The proofs start from the chair's list of
  bundles, with one of them changed or gone.
- Every edit is saved in the end, and reaches every tablet once messages get through.
- Large days are quick. The scripts in test/ play days of up to 20,000 bundles, most under a time limit.

To check all of this, run `stet prove --thorough` and then `stet test --thorough --scripts`.
