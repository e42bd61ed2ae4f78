// Draws workshops and days for the model, and writes them as the files that the program reads.
// They're small and crowded, so that bundles often tie, clash and make room for each other.
import random { Rng }
import ./day { read_events }
import ./edits { Log }
import ./merge { Outcome }
import ./model { Bundle, Event, Levels, Part, Rule, Span, Step, Sum, World, amount, level_count }
import ./samples { choices }
import ./workshop { Workshop }

// None of these is in alphabetical order, so an order that went by name would show.
const tablet_names: List<Text> = ["mechanic", "أمل", "fitter", "front desk"]
const priorities: List<Text> = ["posture", "comfort", "looks"]
const part_names: List<Text> = ["seat width", "frame", "hips", "tyres", "back"]

pub const first_minute = 9 * 60

pub fn drawn(seed: Int, count: Size) -> List<World> {
  var rng = random.new(seed)
  List.filled_by(count, _ => draw(edit rng))
}

// The logs of a tablet that was told each of the day's edits directly.
pub fn all_logs(workshop: Workshop, world: World) -> List<Log> {
  var logs = List.filled(world.tablets.size, Log())
  for event in read_events(workshop, day_json(world)) {
    if event.action is :make(change) { logs[event.tablet].push(change) }
  }

  logs
}

// Checks a tablet's outcomes against the model's, once it has all of the day's edits.
pub fn expect_final(world: World, outcomes: Map<Text, Outcome>) {
  expect outcomes.size == world.chairs.size
  for chair in 0..world.chairs.size {
    outcome = outcomes["chair {chair}"]
    verdict = world.verdict(chair, world.events.map(event => event.step))
    expect outcome.accepted.map(each => (each.author, each.name))
      == verdict.accepted.map(each => (world.tablets[each.tablet], each.name()))
    expect outcome.held.map(each => (each.bundle.author, each.bundle.name))
      == verdict.held.map(each => (world.tablets[each.tablet], each.name()))
    build = choices(levels_json(world, verdict.build))
    expect outcome.build == if verdict.is_workable { build } else { none }
  }
}

fn draw(edit rng: Rng) -> World {
  tablets = copy tablet_names[..1 + rng.below(4)]
  units: List<Text?> = [none, none, "mm", "mm", "mm", "kg"]
  parts = part_names[..2 + rng.below(4)].map(name => {
    unit = units[rng.below(6)]
    Part { name, unit, is_rider: rng.chance(0.2), is_signed: unit is not none and rng.chance(0.5) }
  })

  chairs = List.filled_by(1 + rng.below(3), _ => draw_levels(edit rng, parts, parts.size))
  rules = List.filled_by(rng.below(5), _ => draw_rule(edit rng, parts, chairs))
  var world = World { tablets, parts, rules, chairs, events: [] }
  for chair in 0..chairs.size {
    if rng.chance(0.4) { world = with_donation(edit rng, world, chair) }
  }

  world.events = draw_events(edit rng, world)
  world
}

// The chair comes in with some other levels, which may break rules.
pub fn with_donation(edit rng: Rng, world: World, chair: Int) -> World {
  var chairs = copy world.chairs
  chairs[chair] = model.changed(chairs[chair], draw_choices(edit rng, world))
  World { ..world, chairs }
}

fn positions(count: Int) -> List<Int> { List.filled_by(count, at => Int(at)) }

fn draw_levels(edit rng: Rng, parts: [Part], size: Int) -> Levels {
  Map.of_pairs(rng.sample(positions(parts.size), size).map(at => {
    lowest = max(parts[at].lowest_level(), 0)
    (at, lowest + rng.below(level_count - lowest))
  }))
}

fn draw_choices(edit rng: Rng, world: World) -> Levels {
  size = min(world.parts.size, [1, 1, 2, 3][rng.below(4)])
  draw_levels(edit rng, world.parts, size)
}

// Each of these chairs satisfies the rule.
fn draw_rule(edit rng: Rng, parts: [Part], chairs: [Levels]) -> Rule {
  unit = parts[rng.below(parts.size)].unit
  if unit is none or rng.chance(0.3) { return draw_table(edit rng, parts, chairs) }

  alike = positions(parts.size).filter(part => parts[part].unit == unit)
  terms = rng.sample(alike, min(alike.size, 1 + rng.below(4)))
  cut = 1 + rng.below(terms.size)
  var sum = Sum { add: terms[..cut], subtract: terms[cut..] }
  totals = chairs.map(chair => sum.total(chair)).sorted()
  bounds = rng.below(3)
  if bounds != 0 { sum.min = totals[0] - rng.below(2) }
  if bounds != 1 { sum.max = totals[totals.size - 1] + rng.below(2) }
  :limit(sum)
}

fn draw_table(edit rng: Rng, all: [Part], chairs: [Levels]) -> Rule {
  parts = rng.sample(positions(all.size), min(all.size, 1 + rng.below(3)))
  others = List.filled_by(rng.below(3), _ => draw_levels(edit rng, all, all.size))
  rows = (others + chairs).map(build => parts.map(part => Span {
    low: max(build[part] - rng.below(2), 0),
    high: min(build[part] + rng.below(2), level_count - 1),
  }))

  :table(parts, rows)
}

fn draw_events(edit rng: Rng, world: World) -> List<Event> {
  var events = List<Event>(), open = List<Bundle>(), minute = first_minute
  var made = List.filled(world.tablets.size, 0)
  for _ in 0..rng.below(38) {
    if rng.chance(0.5) { minute += rng.below(8) }
    var tablet = rng.below(world.tablets.size)
    step: Step = match rng.below(15) {
      0 => :go_offline
      1 | 2 => :go_online
      3 => :crash
      4 | 5 if not open.is_empty() => {
        bundle = open.remove(rng.below(open.size))
        tablet = bundle.tablet
        :withdraw(bundle)
      }
      6..=8 if not open.is_empty() => {
        bundle = open[rng.below(open.size)]
        tablet = bundle.tablet
        :revise(bundle, draw_choices(edit rng, world))
      }
      else => {
        levels = draw_choices(edit rng, world)
        chair = rng.below(world.chairs.size)
        number = made[tablet]
        made[tablet] += 1
        bundle = Bundle { number, tablet, chair, rank: rng.below(priorities.size), levels }
        open.push(bundle)
        :propose(bundle)
      }
    }

    events.push(Event { minute, tablet, step })
  }

  events
}

pub fn clock(minute: Int) -> Text { "{(minute / 60).zero_pad(2)}:{(minute % 60).zero_pad(2)}" }

fn quoted(text: Str) -> Text { "\"{text}\"" }

fn array(items: [Text]) -> Text { "[{items.join(", ")}]" }

fn object(members: [(Text, Text)]) -> Text {
  "\{{members.map(((name, value)) => "{quoted(name)}: {value}").join(", ")}}"
}

pub fn workshop_json(world: World) -> Text {
  every_level = Span { low: 0, high: level_count - 1 }
  parts =
    world.parts.map(part => (part.name, part.unit.map(quoted) else cell_json(part, every_level)))
  chairs =
    List.filled_by(world.chairs.size, at => ("chair {at}", levels_json(world, world.chairs[at])))
  object([
    ("tablets", array(world.tablets.map(quoted))),
    ("priorities", array(priorities.map(quoted))),
    ("parts", object(parts)),
    ("rider", array(world.parts.filter(part => part.is_rider).map(part => quoted(part.name)))),
    ("signed", array(world.parts.filter(part => part.is_signed).map(part => quoted(part.name)))),
    ("rules", array(List.filled_by(world.rules.size, at => rule_json(world, at)))),
    ("chairs", object(chairs)),
  ])
}

fn rule_json(world: World, at: Int) -> Text {
  var members: List<(Text, Text)> = [("name", quoted("rule {at}"))]
  match world.rules[at] {
    :table(parts, rows) => {
      lines = rows.map(
        row => array(List.filled_by(row.size, i => cell_json(world.parts[parts[i]], row[i])))
      )
      members += [
        ("type", quoted("table")),
        ("parts", names_json(world, parts)),
        ("rows", array(lines)),
      ]
    }
    :limit(sum) => {
      members += [("type", quoted("limit")), ("add", names_json(world, sum.add))]
      if not sum.subtract.is_empty() { members.push(("subtract", names_json(world, sum.subtract))) }
      if sum.min is some(low) { members.push(("min", "{low}")) }
      if sum.max is some(high) { members.push(("max", "{high}")) }
    }
  }

  object(members)
}

fn names_json(world: World, parts: [Int]) -> Text {
  array(parts.map(part => quoted(world.parts[part].name)))
}

fn cell_json(part: Part, span: Span) -> Text {
  if part.unit is not none {
    return object([("min", level_json(part, span.low)), ("max", level_json(part, span.high))])
  }

  options = List.filled_by(span.high - span.low + 1, i => level_json(part, span.low + i))
  if options is [only] { only } else { array(options) }
}

fn level_json(part: Part, level: Int) -> Text {
  if part.unit is none { quoted(part.option(level)) } else { "{amount(level)}" }
}

fn levels_json(world: World, levels: Levels) -> Text {
  object(
    levels.map((part, level) => (world.parts[part].name, level_json(world.parts[part], level)))
  )
}

// The latest minute is listed first, for the program to put in order.
pub fn day_json(world: World) -> Text {
  array(world.events.sorted_by(event => -event.minute).map(event => event_json(world, event)))
}

fn event_json(world: World, event: Event) -> Text {
  step: List<(Text, Text)> = match event.step {
    :propose(bundle) => [
      ("do", quoted("bundle")),
      ("name", quoted(bundle.name())),
      ("chair", quoted("chair {bundle.chair}")),
      ("priority", quoted(priorities[bundle.rank])),
      ("choices", levels_json(world, bundle.levels)),
    ]
    :revise(bundle, levels) => [
      ("do", quoted("revise")),
      ("name", quoted(bundle.name())),
      ("choices", levels_json(world, levels)),
    ]
    :withdraw(bundle) => [("do", quoted("withdraw")), ("name", quoted(bundle.name()))]
    :go_offline => [("do", quoted("go_offline"))]
    :go_online => [("do", quoted("go_online"))]
    :crash => [("do", quoted("crash"))]
  }

  object(
    step + [("at", quoted(clock(event.minute))), ("tablet", quoted(world.tablets[event.tablet]))]
  )
}
