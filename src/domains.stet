// The values that each part could still have, in a search for a build.
import ./compatibility { Limit, Rule, Table, exact_total, is_in, satisfies }
import ./parts { Choices, Range, Value, includes }

// A value of none stands for a build without the part. `changed` has the parts that have lost a
// value, until someone works out what follows from that.
pub data Domains { values: Map<Text, Set<Value?>>, changed: Set<Text> }

pub spec fn is_within(build: Choices, domains: Domains) -> Bool {
  (every part, _ in build { domains.values.has(part) })
    and every part, values in domains.values { values.has(build.get(part)) }
}

// No build was gained, and none that satisfies the rule was lost.
spec fn narrows(before: Domains, after: Domains, is_left: Bool, rule: Rule) -> Bool {
  (every build: Choices {
    if is_within(build, after) { is_within(build, before) }
  })
    and every build: Choices {
      if is_within(build, before) and satisfies(build, rule) { is_left and is_within(build, after) }
    }
}

pub fn Domains.can_have(self, choices: Choices) -> Bool {
  claim every build: Choices {
    if is_within(build, self) and includes(build, choices) { result }
  }

  choices.all((part, value) => @values.get(part) is some(values) and values.has(value))
}

// A build within the domains, with the known one's values where they're still open.
pub fn Domains.nearest(self, known: Choices) -> Choices {
  claim is_within(result, self)

  var build: Choices = Map()
  for part, values in @values {
    nearest = if values.has(known.get(part)) { known.get(part) } else { values.key_at(0) }
    if nearest is some(value) { build[part] = value }
  }

  build
}

pub fn Domains.fix(edit self, choices: Choices) {
  claim every build: Choices {
    is_within(build, self) == (is_within(build, old self) and includes(build, choices))
  }

  for part, value in choices { _ = @keep(part, each => each == value) }
}

// Drops a part's other values, and returns false if it has none left.
pub fn Domains.keep(edit self, part: Text, is_kept: fn(Value?) -> Bool) -> Bool {
  claim every build: Choices {
    is_within(build, self) == (is_within(build, old self) and is_kept(build.get(part)))
  }

  claim result or every build: Choices { not is_within(build, self) }

  edit values = @values[part]
  size = values.size
  values.retain(value => is_kept(value))
  if values.size < size { @changed.add(part) }
  not values.is_empty()
}

// Drops values that go with none of the alternatives, and returns false if a part has none left.
pub fn Domains.narrow_to_any(edit self, alternatives: [Choices]) -> Bool {
  claim every build: Choices {
    if is_within(build, self) { is_within(build, old self) }
  }

  claim every build: Choices {
    if is_within(build, old self) and any choices in alternatives { includes(build, choices) } {
      result and is_within(build, self)
    }
  }

  first = alternatives.first() else return false
  for part, _ in first {
    if not alternatives.all(choices => choices.has(part)) { continue }

    values = Set.of(alternatives.map(choices => choices.get(part)))
    if not @keep(part, value => values.has(value)) { return false }
  }

  true
}

// Drops values that can't satisfy the rule, whatever the other parts get. Returns false if that
// leaves a part with none.
pub fn Domains.narrow(edit self, rule: Rule) -> Bool {
  claim narrows(old self, self, result, rule)

  match rule {
    :table(table) => @narrow_to_rows(table)
    :limit(limit) => @narrow_to_limit(limit)
  }
}

fn Domains.narrow_to_rows(edit self, table: Table) -> Bool {
  claim narrows(old self, self, result, :table(table))

  rows = @open_rows(table)
  for i, part in table.parts {
    invariant narrows(old self, self, true, :table(table))

    prove every build: Choices {
      if is_within(build, old self) and satisfies(build, :table(table)) {
        build.get(part) is some(value) and any at in rows { is_in(value, table.rows[at][i]) }
      }
    }

    is_left = @keep(part, each => {
      each is some(value) and rows.any(at => table.rows[at][i].admits(value))
    })

    if not is_left { return false }
  }

  true
}

// The positions of the rows that have an open value in every cell.
fn Domains.open_rows(self, table: Table) -> List<Int> {
  claim every at in result { 0 <= at < table.rows.size }
  claim keeps_rows(result, table, self)

  // A part with few values is quick to try, and tends to rule out most of a long table.
  columns = List.filled_by(table.parts.size, i => i).sorted_by(i => @values[table.parts[i]].size)
  var rows = List.filled_by(table.rows.size, at => at)
  prove every at in 0..table.rows.size { rows[at] == at }
  for i in columns {
    invariant every at in rows { 0 <= at < table.rows.size }
    invariant keeps_rows(rows, table, self)

    values = @values[table.parts[i]]
    rows.retain(at => values.any(each => each is some(value) and table.rows[at][i].admits(value)))
  }

  rows
}

spec fn keeps_rows(rows: [Int], table: Table, domains: Domains) -> Bool {
  every build: Choices {
    every at, row in table.rows {
      if is_within(build, domains) and every i, part in table.parts {
        build.get(part) is some(value) and is_in(value, row[i])
      } {
        rows.has(at)
      }
    }
  }
}

fn Domains.narrow_to_limit(edit self, limit: Limit) -> Bool {
  claim narrows(old self, self, result, :limit(limit))

  names = limit.add + limit.subtract
  ranges = @ranges(names) else return false
  (lowest, highest) = limit_span(ranges, limit)
  for part in names {
    invariant narrows(old self, self, true, :limit(limit))

    // The total may rise this far above its lowest, and fall this far below its highest. No one
    // part can move it further than that. A limit can be any Int, so the differences need more
    // bits.
    rise = i128(limit.max else highest) - lowest
    fall = i128(highest) - (limit.min else lowest)
    (least, most) = (Int(ranges[part].min), Int(ranges[part].max))
    (low, high) = if limit.add.has(part) {
      (most - fall, least + rise)
    } else {
      (most - rise, least + fall)
    }

    prove every build: Choices {
      if is_within(build, old self) and satisfies(build, :limit(limit)) {
        build.get(part) is some(:amount(amount)) and low <= amount <= high
      }
    } by {
      total_is_in_span(build, ranges, limit.add)
      total_is_in_span(build, ranges, limit.subtract)
    }

    if not @keep(part, value => value is some(:amount(amount)) and low <= amount <= high) {
      return false
    }
  }

  true
}

// The least and the greatest that the limit's total could be.
pub fn Domains.span(self, limit: Limit) -> (Int, Int)? {
  limit_span(try @ranges(limit.add + limit.subtract), limit)
}

fn limit_span(ranges: Map<Text, Range>, limit: Limit) -> (Int, Int) {
  (added, subtracted) = (sum_span(ranges, limit.add), sum_span(ranges, limit.subtract))
  (added.0 - subtracted.1, added.1 - subtracted.0)
}

// For each part, from the least amount that it could have to the greatest.
fn Domains.ranges(self, names: [Text]) -> Map<Text, Range>? {
  claim every build: Choices {
    if is_within(build, self) and every part in names { build.get(part) is some(:amount(_)) } {
      result is some(ranges) and is_in_ranges(build, ranges, names)
    }
  }

  var ranges = Map<Text, Range>()
  for part in names { ranges[part] = try @range(part) }
  ranges
}

spec fn is_in_ranges(build: Choices, ranges: Map<Text, Range>, names: [Text]) -> Bool {
  every part in names {
    build.get(part) is some(:amount(amount))
      and ranges.get(part) is some(range)
      and range.min <= amount <= range.max
  }
}

// The least and the greatest that the parts could add up to.
fn sum_span(ranges: Map<Text, Range>, names: [Text]) -> (Int, Int) {
  claim result.0 == least_total(ranges, names) and result.1 == greatest_total(ranges, names)

  (names.sum(part => Int(ranges[part].min)), names.sum(part => Int(ranges[part].max)))
}

spec fn least_total(ranges: Map<Text, Range>, names: [Text]) -> Int {
  names.sum(part => if ranges.get(part) is some(range) { Int(range.min) } else { 0 })
}

spec fn greatest_total(ranges: Map<Text, Range>, names: [Text]) -> Int {
  names.sum(part => if ranges.get(part) is some(range) { Int(range.max) } else { 0 })
}

// A total is at least as far from each end of its span as any one of its parts is.
proof fn total_is_in_span(build: Choices, ranges: Map<Text, Range>, names: [Text]) {
  require is_in_ranges(build, ranges, names)

  spec over = exact_total(build, names) - least_total(ranges, names)
  spec under = greatest_total(ranges, names) - exact_total(build, names)
  claim 0 <= over and 0 <= under
  claim every part in names {
    if build.get(part) is some(:amount(amount)) and ranges.get(part) is some(range) {
      amount - range.min <= over and range.max - amount <= under
    }
  }

  if names.size > 0 { total_is_in_span(build, ranges, names[..names.size - 1]) }
}

fn Domains.range(self, part: Text) -> Range? {
  claim every build: Choices {
    if is_within(build, self) and build.get(part) is some(:amount(amount)) {
      result is some(range) and range.min <= amount <= range.max
    }
  }

  amounts = @values[part].filter_map(value => if value is some(:amount(n)) { n } else { none })
  Range { min: try amounts.min(), max: try amounts.max() }
}

// Once each part has one value left, so has the build.
pub proof fn only_build(a: Choices, b: Choices, domains: Domains) {
  require every _, values in domains.values { values.size <= 1 }
  claim if is_within(a, domains) and is_within(b, domains) {
    every part: Text { a.get(part) == b.get(part) }
  }
}
