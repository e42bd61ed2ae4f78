// A slow, plain model of a workshop and its day. It shares no code or types with the program.

// Everything is known by its position in a list, and every part is set to a level from 0 to 3.
pub const level_count = 4

// A part with no unit has options.
pub data Part { name: Text, unit: Text?, is_rider: Bool, is_signed: Bool }
pub data Span { low: Int, high: Int }
pub data Sum { add: List<Int>, subtract: List<Int>, min: Int? = none, max: Int? = none }
pub type Rule = table(parts: List<Int>, rows: List<List<Span>>) | limit(Sum)

// A level for each of some parts.
pub type Levels = Map<Int, Int>

// Each tablet numbers its bundles in the order in which it makes them, so tablets share names.
pub data Bundle { number: Int, tablet: Int, chair: Int, rank: Int, levels: Levels }

pub type Step =
  | propose(Bundle)
  | revise(Bundle, Levels)
  | withdraw(Bundle)
  | go_offline
  | go_online
  | crash

pub data Event { minute: Int, tablet: Int, step: Step }

pub data World {
  tablets: List<Text>,
  parts: List<Part>,
  rules: List<Rule>,
  chairs: List<Levels>,
  events: List<Event>,
}

pub fn Bundle.name(self) -> Text { "bundle {@number}" }

pub fn Bundle.place(self) -> (Int, Int, Int) { (@rank, @tablet, @number) }

// Neighboring amounts, so that a bound that's off by one matters. The lowest is negative.
pub fn amount(level: Int) -> Int { level - 1 }

// A measurement that isn't signed begins at the level whose amount is 0.
pub fn Part.lowest_level(self) -> Int {
  if @unit is none { 0 } else if @is_signed { -farthest_level } else { 1 }
}

pub fn Part.option(self, level: Int) -> Text { "{@name} no. {level}" }

pub fn Sum.total(self, levels: Levels) -> Int {
  @add.sum(part => amount(levels[part])) - @subtract.sum(part => amount(levels[part]))
}

pub fn Rule.holds(self, build: Levels) -> Bool {
  match self {
    :table(parts, rows) => rows.any(row => {
      every i, part in parts { row[i].low <= build[part] <= row[i].high }
    })
    :limit(sum) => {
      total = sum.total(build)
      (sum.min else total) <= total <= (sum.max else total)
    }
  }
}

pub fn changed(build: Levels, levels: Levels) -> Levels {
  Map.of_pairs(build.map((part, level) => (part, levels.get(part) else level)))
}

// The bundles, revisions and withdrawals of one tablet, up to and including a minute.
pub fn World.edits(self, tablet: Int, until: Int = 24 * 60) -> List<Step> {
  own = @events.filter(event => event.tablet == tablet and event.minute <= until)
  own.map(event => event.step).filter(step => step is :propose(_) | :revise(_, _) | :withdraw(_))
}

// If no set is workable, `build` is the chair as it came in, and mustn't be shown.
pub data Verdict { is_workable: Bool, build: Levels, accepted: List<Bundle>, held: List<Bundle> }

// What a tablet that knows of these edits makes of a chair.
pub fn World.verdict(self, chair: Int, edits: [Step]) -> Verdict {
  var open = List<Bundle>()
  for step in edits {
    :propose(bundle) = step else continue
    if bundle.chair == chair and not edits.has(:withdraw(bundle)) {
      open.push(as_revised(bundle, edits))
    }
  }

  open.sort_by(bundle => bundle.place())
  @verdict_on(chair, open)
}

// `open` is in the agreed order.
pub fn World.verdict_on(self, chair: Int, open: [Bundle]) -> Verdict {
  best = @best_set(chair, [], open)
  accepted = best else []
  held = open.filter(bundle => not accepted.has(bundle))
  Verdict { is_workable: best is not none, build: @build_with(chair, accepted), accepted, held }
}

fn as_revised(bundle: Bundle, edits: [Step]) -> Bundle {
  var levels = copy bundle.levels
  for step in edits {
    if step is :revise(named, changes) and named == bundle {
      for part, level in changes { levels[part] = level }
    }
  }

  Bundle { ..bundle, levels }
}

// The best workable set that adds some of `rest` to `taken`. Any set that has the first of them is
// better than any that hasn't.
fn World.best_set(self, chair: Int, taken: [Bundle], rest: [Bundle]) -> List<Bundle>? {
  build = @build_with(chair, taken)
  if taken.any(bundle => changed(build, bundle.levels) != build) { return none }  // Two disagree.

  next = rest.first() else return if @rules.all(rule => rule.holds(build)) { taken } else { none }
  @best_set(chair, taken + [next], rest[1..]) else @best_set(chair, taken, rest[1..])
}

fn World.build_with(self, chair: Int, bundles: [Bundle]) -> Levels {
  var build = copy @chairs[chair]
  for bundle in bundles { build = changed(build, bundle.levels) }
  build
}

// A way in may go past the levels that are drawn. No drawn rule tells apart those beyond this one,
// or beyond its negative.
pub const farthest_level = 20

// The levels of one part with which the held bundle and the others are a workable set.
pub fn World.levels_that_work(self, held: Bundle, part: Int, others: [Bundle]) -> List<Int> {
  high = if @parts[part].unit is none { level_count - 1 } else { farthest_level }
  var revised = copy held, levels = List<Int>()
  for level in @parts[part].lowest_level()..=high {
    revised.levels[part] = level
    if @best_set(held.chair, others + [revised], []) is not none { levels.push(level) }
  }

  levels
}

pub fn World.verdict_without(self, withdrawn: Bundle, verdict: Verdict) -> Verdict {
  rest = (verdict.accepted + verdict.held).filter(bundle => bundle != withdrawn)
  @verdict_on(withdrawn.chair, rest.sorted_by(bundle => bundle.place()))
}
