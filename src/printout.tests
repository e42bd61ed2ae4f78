// Reads what the command printed, and checks every line against the model. It calls none of the
// program's code.
import ./model {
  Bundle, Levels, Rule, Step, Sum, Verdict, World, amount, changed, farthest_level, level_count,
}

// The lines still to read, without the blank ones. A line's columns are separated by " | ".
type Printout { lines: List<Text> }

fn Printout.new(output: Str) -> Printout {
  lines = output.lines().filter(line => not line.is_blank()).map(line => {
    line.split_text("  ").filter(cell => not cell.is_blank()).map(cell => cell.trim()).join(" | ")
  })

  Printout { lines }
}

fn Printout.expect_line(edit self, line: Str) {
  expect @lines.first() == line
  @lines.remove(0)
}

// Reads this line if it's the next.
fn Printout.take_line(edit self, line: Str) -> Bool {
  if @lines.first() != line { return false }
  @lines.remove(0)
  true
}

// Checks all but the count of faults, and returns the exit code that should go with it. `counts`
// says how many of each author's edits each tablet got, since that's up to the faults.
pub fn check(output: Str, world: World, until: Int, counts: [List<Int>], shows_ways: Bool) -> Int {
  var printout = Printout(output), exit_code = 0
  ids = List.filled_by(world.tablets.size, id => id)
  asked = ids.map(id => world.edits(id, until))
  for id in ids {
    alike = ids.filter(other => counts[other] == counts[id])
    if alike[0] != id { continue }

    known = ids.flat_map(author => copy asked[author][..counts[id][author]])
    verdicts = List.filled_by(world.chairs.size, chair => world.verdict(chair, known))
    held = verdicts.sum(verdict => verdict.held.size)
    names = alike.map(other => tablet_label(world, other, until)).join(", ")
    printout.expect_line(
      "== {names}: {counted(known.size, "edit")}, {counted(held, "bundle")} held"
    )
    for chair, verdict in verdicts { printout.check_chair(world, chair, verdict, shows_ways) }
    if held > 0 or known.size < asked.sum(edits => edits.size) { exit_code = 1 }
    if verdicts.any(verdict => not verdict.is_workable) { exit_code = 1 }
  }

  for id in ids {
    for step in asked[id][counts[id][id]..] {
      printout.expect_line("Not saved yet on {world.tablets[id]}: {edit_label(step)}.")
    }
  }

  printout.expect_line(
    if counts.all(each => each == counts[0]) {
      "All tablets have the same edits."
    } else {
      "The tablets have different edits, so these builds may still change."
    }
  )

  expect printout.lines.is_empty()
  exit_code
}

fn Printout.check_chair(edit self, world: World, chair: Int, verdict: Verdict, shows_ways: Bool) {
  @expect_line("Chair chair {chair}")
  for at, rule in world.rules {
    if not rule.holds(world.chairs[chair]) { @expect_line("came in breaking \"rule {at}\"") }
  }

  if verdict.is_workable {
    @check_build(world, verdict)
  } else {
    @expect_line("no build yet: no set of bundles repairs it")
  }

  for bundle in verdict.held {
    @check_held(world, verdict, bundle)
    if shows_ways { @check_ways(world, verdict, bundle) }
  }
}

fn Printout.check_build(edit self, world: World, verdict: Verdict) {
  for part in 0..world.parts.size {
    all = choosers(world, verdict, part)
    source = if all.is_empty() { "as it came in" } else { all.join(", ") }
    @expect_line(row(world, part, verdict.build[part], source))
  }
}

fn Printout.check_ways(edit self, world: World, verdict: Verdict, held: Bundle) {
  var lines = List<Text>()
  above = verdict.accepted.filter(each => each.place() < held.place())
  for at, part in world.parts {
    if part.is_rider { continue }

    first = world.levels_that_work(held, at, verdict.accepted)
    second = world.levels_that_work(held, at, above).filter(level => not first.has(level))
    for (opening, levels) in [("gets in", first), ("gets in, ahead of lower bundles,", second)] {
      if levels.is_empty() { continue }
      lines.push("{opening} if revised to {part.name} = {values_in_words(world, at, levels)}")
    }
  }

  for withdrawn in verdict.accepted {
    after = world.verdict_without(withdrawn, verdict)
    if not after.accepted.has(held) { continue }

    var line = "gets in if {bundle_label(world, withdrawn)} is withdrawn"
    for i, other in verdict.accepted.filter(each => after.held.has(each)) {
      line += "{if i == 0 { ", which would hold" } else { "," }} {bundle_label(world, other)}"
    }

    lines.push(line)
    for at, part in world.parts {
      (now, then) = (verdict.build[at], after.build[at])
      if not part.is_rider or not withdrawn.levels.has(at) or now == then { continue }

      change = "from {value(world, at, now)} to {value(world, at, then)}"
      lines.push("but the rider's {part.name} would go {change}")
    }
  }

  if lines.is_empty() { lines.push("no simple way in") }
  for line in lines { @expect_line(line) }
}

fn values_in_words(world: World, part: Int, levels: [Int]) -> Text {
  if world.parts[part].unit is none {
    return levels.map(level => value(world, part, level)).join(" or ")
  }

  lowest = world.parts[part].lowest_level()
  firsts = levels.filter(level => not levels.has(level - 1))
  lasts = levels.filter(level => not levels.has(level + 1))
  runs = List.filled_by(firsts.size, i => match (firsts[i], lasts[i]) {
    (first, last) if first == last => value(world, part, first)
    (first, last) if first == lowest => "at most {value(world, part, last)}"
    (first, last) if last == farthest_level => "at least {value(world, part, first)}"
    (first, last) => "{amount(first)} to {value(world, part, last)}"
  })

  runs.join(" or ")
}

fn Printout.check_held(edit self, world: World, verdict: Verdict, bundle: Bundle) {
  wanted = bundle.levels.keys().sorted().map(part => {
    "{world.parts[part].name} = {value(world, part, bundle.levels[part])}"
  })

  @expect_line("HELD {bundle_label(world, bundle)}: {wanted.join(", ")}")
  for part, level in bundle.levels {
    if level == verdict.build[part] or choosers(world, verdict, part).is_empty() { continue }

    @expect_line("breaks the rule that a part has one value")
    @expect_line(row(world, part, level, "this bundle"))
    @expect_line(standing_row(world, verdict, part))
  }

  trial = changed(verdict.build, bundle.levels)
  for at, rule in world.rules {
    if rule.holds(trial) { continue }

    detail = if rule is :limit(sum) { ": {sum_in_words(world, sum, trial)}" } else { "" }
    @expect_line("breaks \"rule {at}\"{detail}")
    blamed = @read_blame(world, verdict, bundle)
    if rule.holds(verdict.build) { expect blamed.any((part, _) => bundle.levels.has(part)) }
    check_blame(rule, blamed, bundle)
    check_others_blamed(rule, blamed, bundle, verdict)
  }
}

// Several sets of choices may be fair to blame, so this takes whichever true rows come next. A row
// with a wrong value or chooser is left unread, and fails the test there.
fn Printout.read_blame(edit self, world: World, verdict: Verdict, bundle: Bundle) -> Levels {
  var blamed: Levels = Map()
  for part in bundle.levels.keys().sorted() {
    level = bundle.levels[part]
    if @take_line(row(world, part, level, "this bundle")) { blamed[part] = level }
  }

  for part in 0..world.parts.size {
    if not bundle.levels.has(part) and @take_line(standing_row(world, verdict, part)) {
      blamed[part] = verdict.build[part]
    }
  }

  blamed
}

fn check_blame(rule: Rule, blamed: Levels, bundle: Bundle) {
  match rule {
    :limit(sum) => expect blamed.keys().sorted() == (sum.add + sum.subtract).sorted()
    :table(parts, _) => {
      expect not can_be_mended(rule, parts, blamed)
      for spared, _ in blamed {
        expect can_be_mended(rule, parts, blamed.filter((part, _) => part != spared))
      }

      // Nobody else is blamed for a bundle that breaks the table by itself.
      expect can_be_mended(rule, parts, bundle.levels)
        or blamed.all((part, _) => bundle.levels.has(part))
    }
  }
}

// Each choice that's blamed on another bundle makes the difference, even if the held bundle's
// choices and the parts that nobody chose have to stay as they are.
fn check_others_blamed(rule: Rule, blamed: Levels, bundle: Bundle, verdict: Verdict) {
  :table(parts, _) = rule else return
  others = verdict.accepted
    .flat_map(each => each.levels.keys())
    .filter(part => not bundle.levels.has(part))
  kept = changed(verdict.build, bundle.levels)
    .filter((part, _) => blamed.has(part) or not others.has(part))
  for spared, _ in blamed {
    if others.has(spared) {
      expect can_be_mended(rule, parts, kept.filter((part, _) => part != spared))
    }
  }
}

// Tries every level for each of the parts that `fixed` leaves out.
fn can_be_mended(rule: Rule, parts: [Int], fixed: Levels) -> Bool {
  free = parts.first_where(part => not fixed.has(part)) else return rule.holds(fixed)
  var tried = copy fixed
  for level in 0..level_count {
    tried[free] = level
    if can_be_mended(rule, parts, tried) { return true }
  }

  false
}

fn sum_in_words(world: World, sum: Sum, build: Levels) -> Text {
  added = sum.add.map(part => world.parts[part].name).join(" + ")
  subtracted = sum.subtract.map(part => " - {world.parts[part].name}").join("")
  unit = world.parts[sum.add[0]].unit else panic("a limit adds up measurements")
  total = sum.total(build)
  var text = "{added}{subtracted} would be {total} {unit}"
  if sum.min is some(low) and total < low { text += ", under the minimum of {low}" }
  if sum.max is some(high) and total > high { text += ", over the maximum of {high}" }
  text
}

fn choosers(world: World, verdict: Verdict, part: Int) -> List<Text> {
  verdict.accepted.filter(each => each.levels.has(part)).map(each => bundle_label(world, each))
}

fn standing_row(world: World, verdict: Verdict, part: Int) -> Text {
  all = choosers(world, verdict, part)
  more = if all.size > 1 { " and {all.size - 1} more" } else { "" }
  row(world, part, verdict.build[part], "{all.first() else "as it came in"}{more}")
}

fn row(world: World, part: Int, level: Int, source: Str) -> Text {
  "{world.parts[part].name} | {value(world, part, level)} | {source}"
}

fn value(world: World, at: Int, level: Int) -> Text {
  part = world.parts[at]
  if part.unit is some(unit) { "{amount(level)} {unit}" } else { part.option(level) }
}

fn bundle_label(world: World, bundle: Bundle) -> Text {
  "\"{bundle.name()}\" ({world.tablets[bundle.tablet]})"
}

fn tablet_label(world: World, id: Int, until: Int) -> Text {
  switch = world.events.last_where(event => {
    event.tablet == id and event.minute <= until and event.step is :go_offline | :go_online
  })

  world.tablets[id] + if switch?.step is some(:go_offline) { " (offline)" } else { "" }
}

fn edit_label(step: Step) -> Text {
  match step {
    :propose(bundle) => "the bundle \"{bundle.name()}\""
    :revise(bundle, _) => "the revision of \"{bundle.name()}\""
    :withdraw(bundle) => "the withdrawal of \"{bundle.name()}\""
    else => panic("only bundles, revisions and withdrawals are edits")
  }
}

fn counted(count: Int, noun: Str) -> Text { "{count} {noun}{if count == 1 { "" } else { "s" }}" }
