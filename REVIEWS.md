# Reviews

## 2027-01-08, at 4a8b522

One bug, of speed. I saw no wrong answer, lost edit or panic.

### What I tried
- 6,000 drawn days with revisions, withdrawals, drops and crashes, against a model of my own that
  tries every set. The chairs were sound, repaired or beyond repair. Builds, `came in breaking` lines,
  held bundles, the rules that they break, `--ways` and exit codes all matched.
- Both files cut short at every byte, repeated and unknown fields, numbers at and past their limits,
  Arabic names, direction marks, parts named like the files' fields, a link, a pipe and a full disk.
- The options' edges, a tablet that stays offline, and chairs with up to 41 parts under tables or totals.

### Bug: one overweight donated chair keeps every chair from printing for minutes
The workshop has a weight limit and a repair budget. A donated chair comes in 3.7 kg over the limit.
The mechanic offers two lighter swaps for each of its 20 components, each with a weight and a cost.
That makes two rules, and 40 bundles of two choices. A second chair is sound and has no bundles.

```python
import json, sys
n, over = int(sys.argv[1]), int(sys.argv[2])
ws, cs = [f"weight {i}" for i in range(n)], [f"cost {i}" for i in range(n)]
chair = lambda g: {"frame": g} | dict.fromkeys(ws, 800) | dict.fromkeys(cs, 0)
json.dump({"tablets": ["mechanic"], "priorities": ["repair"],
  "parts": dict.fromkeys(["frame"] + ws, "g") | dict.fromkeys(cs, "JOD"),
  "rules": [{"type": "limit", "name": "weight", "add": ["frame"] + ws, "max": 800 * n + 3000},
            {"type": "limit", "name": "budget", "add": cs, "max": 15 * n}],
  "chairs": {"sound": chair(3000), "donated": chair(3000 + over)}}, open("w.json", "w"))
json.dump([{"at": "09:00", "tablet": "mechanic", "do": "bundle", "name": f"swap {i}.{k}",
  "chair": "donated", "priority": "repair",
  "choices": {ws[i]: 800 - k * (100 + i * 37 % 100), cs[i]: k * (10 + i * 3 % 11)}}
  for i in range(n) for k in (1, 2)], open("d.json", "w"))
```

Save that as gen.py, and run `python3 gen.py 20 3700 && tmp/main w.json d.json`.

**The right answer,** within seconds, is the sound chair's build, and `no build yet` for the donated
one, since the 300 JOD budget saves at most 3,611 g. A short Python script found that in 0.2 s. It
also found the same verdicts and builds as the runs below that finished for an overweight chair.

**The program** had printed nothing when I stopped it after 400 s.

| Components | Grams over | Time | The donated chair |
|-|-|-|-|
| 20 | 0 | 0.01 s | is sound |
| 16 | 3,000 | 10 s | has no build |
| 18 | 3,400 | 73 s | has no build |
| 20 | 3,500 | 111 s | is repaired |
| 20 | 4,000 | 124 s | has no build |
| 20 | 3,700 | over 400 s | |

The first and last rows differ only in how one chair arrives, which must never hide what's printed
for another (TICKET.md, and rule 11 in NOTES.md). README.md warns of slow searches, but on a
"contrived day", and promises to be quick on ordinary ones. Lightening a chair on a budget is a job
that a workshop could have. A sound chair can stall as well: after `gen.py 20 0`, put a bundle with
`"frame": 6700` for `donated` first in d.json. I stopped that after 120 s.

### For the owner to decide
Each of these follows README.md or NOTES.md, but could hurt a user. All use the sample workshop.

1. **A rider's new measurement goes when its bundle does.** On the sample day, `--ways` suggests
   withdrawing "wider seat", which also records hips of 415 mm. Do so, and the day exits with 0, with
   a 400 mm seat and hips back at 380 mm. Revising that bundle to a 470 mm seat also puts both back,
   though then it's shown as held. Should a rider's measurement outlast its bundle?
2. **A chair can be repaired by changing the rider.** A chair comes in with seat and hips both 400 mm.
   The fitter confirms hips of 400 at the top priority, and the front desk enters 380 at the lowest.
   The build has 380, and the fitter's bundle is held. Should a `rider` part count as a repair?
3. **`no simple way in` can be printed when one revision would settle the chair.** A standard frame
   comes in with sand tyres, push brakes, and seat and hips both 400 mm. The mechanic chooses extended
   brakes, and the fitter a 405 mm seat. The fitter is told `no simple way in`, yet revising to 410 mm
   gets both accepted, with exit code 0. `--ways` gives no value that needs another held bundle, and
   every bundle of an unrepaired chair is held. Should it cover shared repairs?
4. **A plain `gets in` line can cost a higher bundle its place.** For Irbid 17, in order: "seat" (seat
   470, hips 420, red), "green" (green) and "frame" (wide, seat 430, hips 420). Only "green" is accepted.
   "frame" is told `gets in if revised to seat width = 440 to 500 mm`. At 470 it lets in "seat", and
   "green" is held. Should the line warn of that?
5. **Nobody can withdraw a lost tablet's bundle.** Another tablet's attempt is refused. So if that
   bundle can't be made to fit, the day can never exit with 0.

## 2027-01-08, second review, at 48f4284

One more bug of speed, milder than the first, which is still there to be fixed. I saw no wrong answer,
lost edit or panic.

### What I tried
- 400 drawn days on 2 to 31 tablets, stopped midway by `--until`, with `--ways`. Each of the 1,606 groups
  of tablets printed what its own bundles give on a calm day. Played to the end, 301 days matched the calm
  day. The other 99 had `--crash 50`, or `--drop 80 --crash 20`, didn't catch up in 24 hours, and said so.
- Files as other programs write them: a byte order mark, CRLF, UTF-16, Windows Arabic, `410.0`, `null`,
  odd times, fields from another kind of event, and names with joiners, vowel marks, emoji or quotes.
  Each was read rightly or refused.
- About 1,500 drawn chairs, sound and donated, with 10 to 30 parts under tables or two-sided limits,
  and 30 to 500 bundles. The slowest took 3 s.
- A search for the slowest day of 500 bundles for a sample chair, which found the bug.

### Bug: 500 bundles for one sample chair take 26 s with `--ways`, or 72 s if tablets are apart
Irbid 17 comes in with hips of 400 mm, too wide for its seat. Only the last bundle repairs it, and that
keeps it black. Above it are 313 requests for red, and 181 pairs of seat and hips that don't fit.

```python
import json, sys
w = json.load(open("examples/workshop.json"))
w["chairs"]["Irbid 17"]["hip width"] = int(sys.argv[1])
json.dump(w, open("w.json", "w"))
extra = [{}, {"brakes": "extended"}, {"tyres": "sand"}]
choices = [{"colour": "red"}] * 313
choices += [{"seat width": s, "hip width": s - (5 if s % 2 else 90)} | extra[(s - 1) % 3]
            for s in range(340, 521)]
choices += [{"tyres": "road"}, {"brakes": "push"}]
choices += [{"frame": f} for f in ("standard", "narrow", "wide")]
choices += [{"seat width": 420, "hip width": 400, "colour": "black"}]
day = [{"at": "09:00", "tablet": "fitter", "do": "bundle", "name": f"b{i}", "chair": "Irbid 17",
        "priority": "posture", "choices": c} for i, c in enumerate(choices)]
for t in sys.argv[2:]:
    day += [{"at": "12:00", "tablet": t, "do": "go_offline"},
            {"at": "12:05", "tablet": t, "do": "bundle", "name": "paint", "chair": "Zarqa 4",
             "priority": "preference", "choices": {"colour": "green"}}]
json.dump(day, open("d.json", "w"))
```

Save that as gen.py, and run `python3 gen.py 400 && tmp/main w.json d.json --ways`.

**The right answer** is a black chair with a 420 mm seat and 496 bundles held, in "seconds at most".
The tickets at 31b43ca and adc23ca set that limit for 500 bundles on one sample chair, without and with
`--ways`. README.md says that a slow day takes "dozens of linked parts", and this chair has six parts.

**The program** gives that answer, but prints nothing for either chair until these times have passed:

| Arguments of gen.py | The day | Plain | `--ways` |
|-|-|-|-|
| `380` | The chair comes in sound | 0.01 s | 0.02 s |
| `400` | It needs the repair | 5 s | 26 s |
| `400 mechanic "front desk"` | And two tablets go offline, each with an edit to the other chair | 15 s | 72 s |

The day is contrived, and no workshop is likely to have it. It counts because it's within the owner's
limit. It has no total of many parts, so a cure for the first bug may miss it. A like day for the
sound chair, with requests for a wide frame in place of red, took 8 s, or 15 s with `--ways`.

### For the owner to decide
These follow README.md or NOTES.md too, and carry on from the list above.

6. **A part can be given a negative weight, and `--ways` proposes it.** A 13,000 g frame and a 600 g
   cushion come in under a limit of 12,000 g. A held 400 g cushion is told `gets in if revised to
   cushion = at most -1000 g`. A bundle with that value "repairs" the chair, with exit code 0. Only a
   rule for each part would stop it. Should measurements below zero be refused unless they're asked for?
7. **Names that look the same can differ.** A bundle for "Irbid 17" pasted with a no-break space stops
   the day with `there's no chair "Irbid 17"`. So does إربد with its hamza as a separate character. And
   a workshop may list "Irbid 17" twice, once with U+200B after it: both are printed, and only one gets
   the bundles. Should these be read as one name, as with direction marks?
8. **Work past midnight counts as the oldest.** The fitter chooses red at 23:50 and then green at 00:10,
   listed in that order. Green is accepted and red is held, with no warning. `24:10` is refused. Should
   an event be refused if it's earlier than the one before it on its tablet?
