// The values that a rule leaves open for one part, while the rest of a build stays as it is.
import ./compatibility { Cell, Limit, Rule, Table, exact_total, is_in, reads, satisfies }
import ./parts { Choices, Range, Value }
import ./values { Values, is_among, is_among_all }

pub spec fn differs_only_in(part: Text, a: Choices, b: Choices) -> Bool {
  every other: Text { other == part or a.get(other) == b.get(other) }
}

// A value of the part satisfies the rule just if it's in all of these sets.
spec fn is_leeway(sets: [Values], rule: Rule, part: Text, build: Choices) -> Bool {
  every changed: Choices {
    if differs_only_in(part, changed, build) and changed.get(part) is some(value) {
      is_among_all(value, sets) == satisfies(changed, rule)
    }
  }
}

pub fn leeway(rule: Rule, part: Text, build: Choices) -> List<Values> {
  proved require reads(rule, part)
  claim is_leeway(result, rule, part, build)

  match rule {
    :table(table) => [table_leeway(table, part, build)]
    :limit(limit) => limit_leeway(limit, part, build)
  }
}

// The part's cell in each row that the other parts are in.
fn table_leeway(table: Table, part: Text, build: Choices) -> Values {
  claim is_leeway([result], :table(table), part, build)

  column = table.parts.find(part) else panic("the table reads the part")
  if any i, name in table.parts { name == part and i != column } {
    panic("a table lists a part once")
  }

  values = table.parts.map(name => build[name])
  var cells: Values = []
  for at, row in table.rows {
    invariant every value: Value {
      is_among(value, cells) == any done in table.rows[..at] {
        is_in(value, done[column]) and has_others(done, column, values)
      }
    }

    if every i, value in values { i == column or row[i].admits(value) } { cells.push(row[column]) }
  }

  prove every changed: Choices {
    if differs_only_in(part, changed, build) and changed.get(part) is some(value) {
      every row in table.rows {
        (is_in(value, row[column]) and has_others(row, column, values))
          == every i, name in table.parts {
            changed.get(name) is some(its_value) and is_in(its_value, row[i])
          }
      }
    }
  }

  cells
}

spec fn has_others(row: [Cell], column: Int, values: [Value]) -> Bool {
  row.size == values.size and every i, value in values { i == column or is_in(value, row[i]) }
}

// A set for each of the limit's bounds.
fn limit_leeway(limit: Limit, part: Text, build: Choices) -> List<Values> {
  proved require reads(:limit(limit), part)
  claim is_leeway(result, :limit(limit), part, build)

  total = limit.total(build) else panic("a build has an amount for each measurement")
  :amount(amount) = build[part] else panic("a limit only reads measurements")

  // A limit may name a part several times, and on both sides.
  weight = limit.add.count(name => name == part) - limit.subtract.count(name => name == part)
  others = i128(total) - i128(weight) * amount
  prove every changed: Choices {
    if differs_only_in(part, changed, build) and changed.get(part) is some(:amount(now)) {
      exact_total(changed, limit.add) - exact_total(changed, limit.subtract)
        == others + weight * now
    }
  } by {
    total_moves(limit.add, part, build, changed)
    total_moves(limit.subtract, part, build, changed)
  }

  [
    if limit.min is some(low) { amounts_within(-weight, others - low) } else { [any_amount] },
    if limit.max is some(high) { amounts_within(weight, high - others) } else { [any_amount] },
  ]
}

const any_amount = Cell.between(Range { min: i32.min_value(), max: i32.max_value() })

proof fn total_moves(names: [Text], part: Text, before: Choices, after: Choices) {
  claim if differs_only_in(part, after, before)
      and before.get(part) is some(:amount(was))
      and after.get(part) is some(:amount(now)) {
    exact_total(after, names) - exact_total(before, names)
      == names.count(name => name == part) * (now - was)
  }

  if names.size > 0 { total_moves(names[..names.size - 1], part, before, after) }
}

// The amounts that come to no more than `bound` when they're multiplied by `weight`.
fn amounts_within(weight: Int, bound: i128) -> Values {
  claim every amount: i32 {
    is_among(:amount(amount), result) == (weight * amount <= bound)
  }

  claim every cell in result { cell is :between(_) }

  if weight == 0 and bound < 0 { return [] }

  var low = i128(i32.min_value()), high = i128(i32.max_value())
  if weight > 0 { high = min(high, bound.floor_div(weight)) }
  if weight < 0 { low = max(low, -bound.floor_div(-weight)) }
  if low <= high { [:between(Range { min: i32(low), max: i32(high) })] } else { [] }
}
