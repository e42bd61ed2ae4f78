// What every tablet is given before the day starts: the parts, the rules, the chairs as they came
// in, and the agreed order.
import json { Json }
import ./compatibility { Cell, Limit, Rule, Table }
import ./marks { without_marks }
import ./parts { Choices, Name, Value }

pub data Workshop is Json {
  tablets: List<Name>,     // Earlier ones win a tie.
  priorities: List<Name>,  // The most important is first.
  parts: Map<Name, Part>,
  rider: List<Text> = [],   // Parts of the rider, which can't be changed to suit a chair.
  signed: List<Text> = [],  // Measurements that may be below zero, such as offsets and angles.
  rules: List<Rule>,
  chairs: Map<Name, Choices>,
}

pub type Part = options(List<Name>) | measured_in(Name)

pub Part is Json { tag = :untagged }

pub spec fn Workshop.is_wrongly_negative(self, part: Text, value: Value) -> Bool {
  value is :amount(amount) and amount < 0 and not @signed.has(part)
}

pub spec fn Workshop.has_right_signs(self, choices: Choices) -> Bool {
  every part, value in choices { not @is_wrongly_negative(part, value) }
}

// A mistake in a file, in words for the person who wrote it.
pub data Mistake { message: Text }

pub fn refuse(message: Str) -> never { fail Mistake { message } }

pub fn Workshop.read(source: [u8]) -> Workshop {
  claim if succeeds {
    every _, start in result.chairs {
      every name, _ in result.parts { start.has(name) }
    }
  }

  claim if succeeds {
    every _, start in result.chairs { result.has_right_signs(start) }
  }

  workshop = json.decode_strict<Workshop>(without_marks(source)) catch e { refuse("{e}") }
  if workshop.tablets.is_empty() { refuse("there must be at least one tablet") }
  if workshop.priorities.is_empty() { refuse("there must be at least one priority") }
  check_distinct("tablet", workshop.tablets)
  check_distinct("priority", workshop.priorities)
  check_distinct("rule", workshop.rules.map(rule => Text(rule.name())))
  workshop.check_rider() catch e { refuse("rider: {e.message}") }
  workshop.check_signed() catch e { refuse("signed: {e.message}") }

  for rule in workshop.rules {
    workshop.check_rule(rule) catch e { refuse("rule \"{rule.name()}\": {e.message}") }
  }

  for chair, start in workshop.chairs {
    workshop.check_start(start) catch e { refuse("chair \"{chair}\": {e.message}") }
  }

  workshop
}

fn check_distinct(kind: Str, names: [Text]) {
  var seen = Set<Text>()
  for name in names {
    if not seen.add(name) { refuse("the {kind} \"{name}\" is listed twice") }
  }
}

fn Workshop.part(self, name: Str) -> read Part {
  @parts.get(name) else refuse("there's no part \"{name}\"")
}

fn Workshop.check_rider(self) {
  for name in @rider { _ = @part(name) }
  check_distinct("part", @rider)
}

fn Workshop.check_signed(self) {
  for name in @signed { @check_measured(name) }
  check_distinct("part", @signed)
}

fn Workshop.check_measured(self, name: Str) {
  if @part(name) is :options(_) { refuse("\"{name}\" isn't a measurement") }
}

// The low end of what a measurement can be.
pub fn Workshop.least_amount(self, part: Text) -> i32 {
  if @signed.has(part) { i32.min_value() } else { 0 }
}

// Checks that each part exists and can have that value. Whether they fit is for the rules to say.
pub fn Workshop.check_choices(self, choices: Choices) {
  claim if succeeds { @has_right_signs(choices) }

  for name, value in choices {
    @check_value(name, value)
    if value is :amount(amount) and amount < @least_amount(name) {
      refuse("\"{name}\" can't be below zero")
    }
  }
}

fn Workshop.check_value(self, name: Str, value: Value) {
  match (@part(name), value) {
    (:options(options), :option(option)) => if not options.any(each => each == option) {
      refuse("\"{name}\" has no option \"{option}\"")
    }
    (:options(_), :amount(_)) => refuse("\"{name}\" takes one of its options, not a number")
    (:measured_in(unit), :option(_)) => refuse("\"{name}\" takes a whole number of {unit}")
    (:measured_in(_), :amount(_)) => {}
  }
}

// A chair may break rules as it comes in, since bundles can repair it.
fn Workshop.check_start(self, start: Choices) {
  claim if succeeds {
    every name, _ in @parts { start.has(name) }
  }

  @check_choices(start)
  for name, _ in @parts {
    if not start.has(name) { refuse("\"{name}\" is missing") }
  }
}

fn Workshop.check_rule(self, rule: Rule) {
  match rule {
    :table(table) => @check_table(table)
    :limit(limit) => @check_limit(limit)
  }
}

fn Workshop.check_table(self, table: Table) {
  if table.parts.is_empty() or table.rows.is_empty() { refuse("a table needs parts and rows") }
  check_distinct("part", table.parts)
  for row in table.rows {
    for i, cell in row { @check_cell(table.parts[i], cell) }
  }
}

fn Workshop.check_cell(self, name: Str, cell: Cell) {
  match cell {
    :only(option) => @check_value(name, :option(option))
    :one_of([]) => refuse("a cell for \"{name}\" allows nothing")
    :one_of(options) => for option in options { @check_value(name, :option(option)) }
    :between(range) => @check_value(name, :amount(range.min))
  }
}

fn Workshop.check_limit(self, limit: Limit) {
  first = limit.add.first() else refuse("a limit needs a measurement in \"add\"")
  if limit.min is none and limit.max is none { refuse("a limit needs a min or a max") }
  if limit.min is some(low) and limit.max is some(high) and low > high {
    refuse("min is above max")
  }

  for name in limit.add + limit.subtract {
    @check_measured(name)
    if @part(name) != @part(first) { refuse("\"{first}\" and \"{name}\" have different units") }
  }
}
