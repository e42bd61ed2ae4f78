// The values that each part could still have, in a search for a build.
import ./compatibility { Limit, Rule, Table, satisfies }
import ./parts { Choices, Range, Value }

// A value of none stands for a build without the part. `changed` has the parts that have lost a
// value, until someone works out what follows from that.
pub data Domains { values: Map<Text, Set<Value?>>, changed: Set<Text> }

pub spec fn is_within(build: Choices, domains: Domains) -> Bool {
  (every part, _ in build { domains.values.has(part) })
    and every part, values in domains.values { values.has(build.get(part)) }
}

pub fn Domains.can_have(self, choices: Choices) -> Bool {
  choices.all((part, value) => @values[part].has(value))
}

// A build within the domains, with the known one's values where they're still open.
pub fn Domains.nearest(self, known: Choices) -> Choices {
  var build: Choices = Map()
  for part, values in @values {
    nearest = if values.has(known.get(part)) { known.get(part) } else { values.key_at(0) }
    if nearest is some(value) { build[part] = value }
  }

  build
}

pub fn Domains.fix(edit self, choices: Choices) {
  for part, value in choices { _ = @keep(part, each => each == value) }
}

// Drops a part's other values. Like the methods below, it returns false if a part has none left.
pub fn Domains.keep(edit self, part: Text, is_kept: fn(Value?) -> Bool) -> Bool {
  edit values = @values[part]
  size = values.size
  values.retain(value => is_kept(value))
  if values.size < size { @changed.add(part) }
  not values.is_empty()
}

// Drops values that can't satisfy the rule, whatever the other parts get.
pub fn Domains.narrow(edit self, rule: Rule) -> Bool {
  match rule {
    :table(table) => @narrow_to_rows(table)
    :limit(limit) => @narrow_to_limit(limit)
  }
}

fn Domains.narrow_to_rows(edit self, table: Table) -> Bool {
  // A part with few values is quick to try, and tends to rule out most of a long table.
  columns = List.filled_by(table.parts.size, i => i).sorted_by(i => @values[table.parts[i]].size)
  var rows = List.filled_by(table.rows.size, at => at)
  for i in columns {
    values = @values[table.parts[i]]
    rows.retain(at => values.any(value => value is some(set) and table.rows[at][i].admits(set)))
  }

  for i, part in table.parts {
    is_left = @keep(part, value => {
      value is some(set) and rows.any(at => table.rows[at][i].admits(set))
    })

    if not is_left { return false }
  }

  true
}

fn Domains.narrow_to_limit(edit self, limit: Limit) -> Bool {
  var ranges = Map<Text, Range>()
  for part in limit.add + limit.subtract { ranges[part] = @range(part) else return false }

  lowest =
    limit.add.sum(part => Int(ranges[part].min)) - limit.subtract.sum(part => Int(ranges[part].max))
  highest =
    limit.add.sum(part => Int(ranges[part].max)) - limit.subtract.sum(part => Int(ranges[part].min))

  for part, range in ranges {
    is_left = @keep(part, value => {
      some(:amount(amount)) = value else return false
      (above, below) = (Int(amount) - range.min, Int(range.max) - amount)
      (up, down) = if limit.add.has(part) { (above, below) } else { (below, above) }
      (limit.max is not some(high) or lowest + up <= high)
        and (limit.min is not some(low) or low <= highest - down)
    })

    if not is_left { return false }
  }

  true
}

// From the least amount that the part could have to the greatest.
fn Domains.range(self, part: Text) -> Range? {
  amounts = @values[part].filter_map(value => if value is some(:amount(n)) { n } else { none })
  Range { min: try amounts.min(), max: try amounts.max() }
}
