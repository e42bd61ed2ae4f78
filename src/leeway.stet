// The values that a rule leaves open for one part, while the rest of a build stays as it is.
import ./compatibility { Limit, Rule, Table, exact_total, is_in, reads, satisfies }
import ./parts { Choices, Range }
import ./values { Values, is_among, is_among_all }

pub spec fn differs_only_in(part: Text, a: Choices, b: Choices) -> Bool {
  every other: Text { other == part or a.get(other) == b.get(other) }
}

// A value of the part satisfies the rule just if it's in all of these sets.
pub fn leeway(rule: Rule, part: Text, build: Choices) -> List<Values> {
  proved require reads(rule, part)
  claim every changed: Choices {
    if differs_only_in(part, changed, build) and changed.get(part) is some(value) {
      is_among_all(value, result) == satisfies(changed, rule)
    }
  }

  match rule {
    :table(table) => [table_leeway(table, part, build)]
    :limit(limit) => limit_leeway(limit, part, build)
  }
}

// The part's cell in each row that the other parts are in.
fn table_leeway(table: Table, part: Text, build: Choices) -> Values {
  column = table.parts.find(part) else panic("the table reads the part")
  if any i, name in table.parts { name == part and i != column } {
    panic("a table lists a part once")
  }

  values = table.parts.map(name => build[name])
  table.rows.filter_map(row => {
    if every i, value in values { i == column or row[i].admits(value) } {
      row[column]
    } else {
      none
    }
  })
}

// A set for each of the limit's bounds.
fn limit_leeway(limit: Limit, part: Text, build: Choices) -> List<Values> {
  total = limit.total(build) else panic("a build has an amount for each measurement")
  :amount(amount) = build[part] else panic("a limit only reads measurements")

  // A limit may name a part several times, and on both sides.
  weight = limit.add.count(name => name == part) - limit.subtract.count(name => name == part)
  others = i128(total) - i128(weight) * amount
  var sets = List<Values>()
  if limit.min is some(low) { sets.push(amounts_within(-weight, others - low)) }
  if limit.max is some(high) { sets.push(amounts_within(weight, high - others)) }
  sets
}

// The amounts that come to no more than `bound` when they're multiplied by `weight`.
fn amounts_within(weight: Int, bound: i128) -> Values {
  claim every amount: i32 {
    is_among(:amount(amount), result) == (weight * amount <= bound)
  }

  claim every cell in result { cell is :between(_) }

  if weight == 0 and bound < 0 { return [] }

  var low = i128(i32.min_value()), high = i128(i32.max_value())
  if weight > 0 { high = min(high, bound.floor_div(weight)) }
  if weight < 0 { low = max(low, -bound.floor_div(-weight)) }
  if low <= high { [:between(Range { min: i32(low), max: i32(high) })] } else { [] }
}
