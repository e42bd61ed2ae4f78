// The workshop's rules: compatibility tables and measurement limits.
import json { Json }
import ./parts { Choices, Name, Range, Value, includes }

pub type Rule = table(Table) | limit(Limit)

pub Rule is Json { tag = :member("type") }

// Lists the combinations that go together. Each row has a cell for each part.
pub data Table { name: Name, parts: List<Text>, rows: List<List<Cell>> }
  where every row in rows { row.size == parts.size }, "each row needs one cell for each part"

pub type Cell = only(Text) | one_of(List<Text>) | between(Range)

pub Cell is Json { tag = :untagged }

// The measurements in `add`, less those in `subtract`, must come to between `min` and `max`.
pub data Limit {
  name: Name,
  add: List<Text>,
  subtract: List<Text> = [],
  min: Int? = none,
  max: Int? = none,
}

// What it means for a build to satisfy a rule. The claims of other modules rest on this.
pub spec fn satisfies(build: Choices, rule: Rule) -> Bool {
  match rule {
    :table(table) => (every part in table.parts { build.has(part) }) and any row in table.rows {
      every i, part in table.parts { build.get(part) is some(value) and is_in(value, row[i]) }
    }
    :limit(limit) => {
      total = exact_total(build, limit.add) - exact_total(build, limit.subtract)
      (every part in limit.add { build.get(part) is some(:amount(_)) })
        and (every part in limit.subtract { build.get(part) is some(:amount(_)) })
        and (if limit.min is some(low) { low <= total } else { true })
        and (if limit.max is some(high) { total <= high } else { true })
    }
  }
}

// The same question, for choices that may leave parts out. `no_build_has` ties the two together.
pub spec fn excludes(choices: Choices, rule: Rule) -> Bool {
  match rule {
    :table(table) => every row in table.rows {
      any i, part in table.parts {
        choices.get(part) is some(value) and not is_in(value, row[i])
      }
    }
    :limit(limit) => (every part in limit.add { choices.has(part) })
      and (every part in limit.subtract { choices.has(part) })
      and not satisfies(choices, rule)
  }
}

// Choices that a rule excludes are in no build that satisfies it.
pub proof fn no_build_has(choices: Choices, rule: Rule, build: Choices) {
  claim if excludes(choices, rule) and includes(build, choices) { not satisfies(build, rule) }
}

pub spec fn reads(rule: Rule, part: Text) -> Bool {
  match rule {
    :table(table) => table.parts.has(part)
    :limit(limit) => limit.add.has(part) or limit.subtract.has(part)
  }
}

pub spec fn has_parts(build: Choices, rule: Rule) -> Bool {
  match rule {
    :table(table) => every part in table.parts { build.has(part) }
    :limit(limit) => (every part in limit.add { build.has(part) })
      and every part in limit.subtract { build.has(part) }
  }
}

// These are the positions of all the rules that the build breaks, and of no others. It doesn't
// break any just by lacking a part.
pub spec fn are_broken(broken: [Size], rules: [Rule], build: Choices) -> Bool {
  (every at in broken { at < rules.size }) and every at, rule in rules {
    has_parts(build, rule) and satisfies(build, rule) == not broken.has(at)
  }
}

// Choices stay excluded when others are added, or when parts that the rule doesn't read are
// dropped.
pub proof fn still_excluded(before: Choices, after: Choices, rule: Rule) {
  claim if excludes(before, rule)
      and every part, value in before { not reads(rule, part) or after.get(part) == value } {
    excludes(after, rule)
  }
}

pub spec fn is_in(value: Value, cell: Cell) -> Bool {
  match cell {
    :only(option) => value is :option(chosen) and chosen == option
    :one_of(options) => value is :option(chosen) and options.has(chosen)
    :between(range) => value is :amount(amount) and range.min <= amount <= range.max
  }
}

pub spec fn exact_total(build: Choices, names: [Text]) -> Int {
  names.sum(part => if build.get(part) is some(:amount(amount)) { Int(amount) } else { 0 })
}

pub fn Rule.name(self) -> Str {
  match self {
    :table(table) => table.name
    :limit(limit) => limit.name
  }
}

// The parts that the rule reads.
pub fn Rule.parts(self) -> List<Text> {
  claim every part: Text { result.has(part) == reads(self, part) }

  match self {
    :table(table) => table.parts
    :limit(limit) => limit.add + limit.subtract
  }
}

// Whether the build has each part that the rule reads.
pub fn Rule.can_judge(self, build: Choices) -> Bool {
  claim result == has_parts(build, self)

  @parts().all(part => build.has(part))
}

pub fn Rule.allows(self, build: Choices) -> Bool {
  claim result == satisfies(build, self)

  @can_judge(build) and not @rules_out(build)
}

// Whether a build is allowed, given whether an earlier one was.
pub fn Rule.now_allows(self, earlier: Choices, was_allowed: Bool, build: Choices) -> Bool {
  proved require was_allowed == satisfies(earlier, self)
  claim result == satisfies(build, self)

  is_unchanged = @parts().all(part => build.get(part) == earlier.get(part))
  if is_unchanged { was_allowed } else { @allows(build) }
}

// The positions of the rules that the build breaks, in order.
pub fn broken_rules(rules: [Rule], build: Choices) -> List<Size> {
  require rules.all(rule => rule.can_judge(build))
  claim are_broken(result, rules, build)
  claim every i in 1..result.size { result[i - 1] < result[i] }

  var broken = List<Size>()
  for at, rule in rules {
    if not rule.allows(build) { broken.push(at) }
  }

  broken
}

// True if these choices break the rule, whatever is chosen for the parts that they leave out.
pub fn Rule.rules_out(self, choices: Choices) -> Bool {
  claim result == excludes(choices, self)

  match self {
    :table(table) => not table.rows.any(row => row_admits(row, table.parts, choices))
    :limit(limit) => limit.rules_out(choices)
  }
}

fn row_admits(row: [Cell], names: [Text], choices: Choices) -> Bool {
  for i, part in names {
    if choices.get(part) is some(value) and not row[i].admits(value) { return false }
  }

  true
}

pub fn Cell.admits(self, value: Value) -> Bool {
  claim result == is_in(value, self)

  match (self, value) {
    (:only(option), :option(chosen)) => chosen == option
    (:one_of(options), :option(chosen)) => options.has(chosen)
    (:between(range), :amount(amount)) => range.has(amount)
    else => false
  }
}

fn Limit.rules_out(self, choices: Choices) -> Bool {
  if not @add.all(part => choices.has(part)) { return false }
  if not @subtract.all(part => choices.has(part)) { return false }

  total = @total(choices) else return true
  (@min is some(low) and total < low) or (@max is some(high) and total > high)
}

// Returns none unless every part of the sum is set to an amount.
pub fn Limit.total(self, choices: Choices) -> Int? {
  added = try sum_of(@add, choices)
  subtracted = try sum_of(@subtract, choices)
  added - subtracted
}

fn sum_of(names: [Text], choices: Choices) -> Int? {
  claim (result is not none) == every part in names { choices.get(part) is some(:amount(_)) }
  claim if result is some(sum) { sum == exact_total(choices, names) }

  var total = 0
  for part in names {
    some(:amount(amount)) = choices.get(part) else return none
    total += amount
  }

  total
}
