// Sets of values for one part. A set is written as a list of a table's cells, and has every value
// that's in any of them.
import ./compatibility { Cell, is_in }
import ./parts { Range, Value }
import ./workshop { Part }

pub type Values = List<Cell>

pub spec fn is_among(value: Value, values: [Cell]) -> Bool {
  any cell in values { is_in(value, cell) }
}

pub spec fn is_among_all(value: Value, sets: [Values]) -> Bool {
  every values in sets { is_among(value, values) }
}

pub spec fn can_be(part: Part, value: Value) -> Bool {
  match part {
    :options(options) => value is :option(option) and any each in options { each == option }
    :measured_in(_) => value is :amount(_)
  }
}

// The values that the part can have, and that are in all of the sets but not in `except`. Options
// go in the part's order, and amounts go upward in the longest runs.
pub fn common_values(part: Part, sets: [Values], except: [Cell]) -> Values {
  claim every value: Value {
    is_among(value, result)
      == (can_be(part, value) and is_among_all(value, sets) and not is_among(value, except))
  }

  match part {
    :options(options) => Set.of(options.map(option => Text(option)))
      .keys()
      .filter(option => sets.all(set => has_option(set, option)) and not has_option(except, option))
      .map(option => Cell.only(option))
    :measured_in(_) => {
      ruled_out = sets.flat_map(set => gaps(ranges_in(set))) + ranges_in(except)
      gaps(ruled_out).map(run => Cell.between(run))
    }
  }
}

fn has_option(values: [Cell], option: Text) -> Bool {
  value = Value.option(option)
  values.any(cell => cell.admits(value))
}

fn ranges_in(values: [Cell]) -> List<Range> {
  claim every amount: i32 { covers(result, amount) == is_among(:amount(amount), values) }

  values.filter_map(cell => if cell is :between(range) { range } else { none })
}

spec fn covers(ranges: [Range], amount: Int) -> Bool {
  any range in ranges { range.min <= amount <= range.max }
}

// The amounts that are in none of the ranges.
fn gaps(ranges: [Range]) -> List<Range> {
  claim every amount: i32 { covers(result, amount) == not covers(ranges, amount) }

  // They go upward, and no two could be joined.
  claim every i in 1..result.size { result[i - 1].max + 1 < result[i].min }

  var found = List<Range>(), next = Int(i32.min_value())
  for range in ranges.sorted_by(range => range.min) {
    if next < range.min { found.push(Range { min: i32(next), max: range.min - 1 }) }
    next = max(next, Int(range.max) + 1)
  }

  if next <= i32.max_value() { found.push(Range { min: i32(next), max: i32.max_value() }) }
  found
}
