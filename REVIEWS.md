# Reviews

## 2027-01-08, at 4a8b522

One bug, of speed. I saw no wrong answer, lost edit or panic.

### What I tried
- 6,000 drawn days with revisions, withdrawals, drops and crashes, against a model of my own that
  tries every set. The chairs were sound, repaired or beyond repair. Builds, `came in breaking` lines,
  held bundles, the rules that they break, `--ways` and exit codes all matched.
- Both files cut short at every byte, repeated and unknown fields, numbers at and past their limits,
  Arabic names, direction marks, parts named like the files' fields, a link, a pipe and a full disk.
- The options' edges, a tablet that stays offline, and chairs with up to 41 parts under tables or totals.

### Bug: one overweight donated chair keeps every chair from printing for minutes
The workshop has a weight limit and a repair budget. A donated chair comes in 3.7 kg over the limit.
The mechanic offers two lighter swaps for each of its 20 components, each with a weight and a cost.
That makes two rules, and 40 bundles of two choices. A second chair is sound and has no bundles.

```python
import json, sys
n, over = int(sys.argv[1]), int(sys.argv[2])
ws, cs = [f"weight {i}" for i in range(n)], [f"cost {i}" for i in range(n)]
chair = lambda g: {"frame": g} | dict.fromkeys(ws, 800) | dict.fromkeys(cs, 0)
json.dump({"tablets": ["mechanic"], "priorities": ["repair"],
  "parts": dict.fromkeys(["frame"] + ws, "g") | dict.fromkeys(cs, "JOD"),
  "rules": [{"type": "limit", "name": "weight", "add": ["frame"] + ws, "max": 800 * n + 3000},
            {"type": "limit", "name": "budget", "add": cs, "max": 15 * n}],
  "chairs": {"sound": chair(3000), "donated": chair(3000 + over)}}, open("w.json", "w"))
json.dump([{"at": "09:00", "tablet": "mechanic", "do": "bundle", "name": f"swap {i}.{k}",
  "chair": "donated", "priority": "repair",
  "choices": {ws[i]: 800 - k * (100 + i * 37 % 100), cs[i]: k * (10 + i * 3 % 11)}}
  for i in range(n) for k in (1, 2)], open("d.json", "w"))
```

Save that as gen.py, and run `python3 gen.py 20 3700 && tmp/main w.json d.json`.

**The right answer,** within seconds, is the sound chair's build, and `no build yet` for the donated
one, since the 300 JOD budget saves at most 3,611 g. A short Python script found that in 0.2 s. It
also found the same verdicts and builds as the runs below that finished for an overweight chair.

**The program** had printed nothing when I stopped it after 400 s.

| Components | Grams over | Time | The donated chair |
|-|-|-|-|
| 20 | 0 | 0.01 s | is sound |
| 16 | 3,000 | 10 s | has no build |
| 18 | 3,400 | 73 s | has no build |
| 20 | 3,500 | 111 s | is repaired |
| 20 | 4,000 | 124 s | has no build |
| 20 | 3,700 | over 400 s | |

The first and last rows differ only in how one chair arrives, which must never hide what's printed
for another (TICKET.md, and rule 11 in NOTES.md). README.md warns of slow searches, but on a
"contrived day", and promises to be quick on ordinary ones. Lightening a chair on a budget is a job
that a workshop could have. A sound chair can stall as well: after `gen.py 20 0`, put a bundle with
`"frame": 6700` for `donated` first in d.json. I stopped that after 120 s.

### For the owner to decide
Each of these follows README.md or NOTES.md, but could hurt a user. All use the sample workshop.

1. **A rider's new measurement goes when its bundle does.** On the sample day, `--ways` suggests
   withdrawing "wider seat", which also records hips of 415 mm. Do so, and the day exits with 0, with
   a 400 mm seat and hips back at 380 mm. Revising that bundle to a 470 mm seat also puts both back,
   though then it's shown as held. Should a rider's measurement outlast its bundle?
2. **A chair can be repaired by changing the rider.** A chair comes in with seat and hips both 400 mm.
   The fitter confirms hips of 400 at the top priority, and the front desk enters 380 at the lowest.
   The build has 380, and the fitter's bundle is held. Should a `rider` part count as a repair?
3. **`no simple way in` can be printed when one revision would settle the chair.** A standard frame
   comes in with sand tyres, push brakes, and seat and hips both 400 mm. The mechanic chooses extended
   brakes, and the fitter a 405 mm seat. The fitter is told `no simple way in`, yet revising to 410 mm
   gets both accepted, with exit code 0. `--ways` gives no value that needs another held bundle, and
   every bundle of an unrepaired chair is held. Should it cover shared repairs?
4. **A plain `gets in` line can cost a higher bundle its place.** For Irbid 17, in order: "seat" (seat
   470, hips 420, red), "green" (green) and "frame" (wide, seat 430, hips 420). Only "green" is accepted.
   "frame" is told `gets in if revised to seat width = 440 to 500 mm`. At 470 it lets in "seat", and
   "green" is held. Should the line warn of that?
5. **Nobody can withdraw a lost tablet's bundle.** Another tablet's attempt is refused. So if that
   bundle can't be made to fit, the day can never exit with 0.
