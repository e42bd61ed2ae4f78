// Sets of values for one part. A set is written as a list of a table's cells, and has every value
// that's in any of them.
import ./compatibility { Cell, is_in }
import ./parts { Name, Range, Value }
import ./workshop { Part }

pub type Values = List<Cell>

pub spec fn is_among(value: Value, values: [Cell]) -> Bool {
  any cell in values { is_in(value, cell) }
}

pub spec fn is_among_all(value: Value, sets: [Values]) -> Bool {
  every values in sets { is_among(value, values) }
}

pub spec fn is_common(value: Value, sets: [Values], except: [Cell]) -> Bool {
  is_among_all(value, sets) and not is_among(value, except)
}

pub spec fn can_be(part: Part, value: Value) -> Bool {
  match part {
    :options(options) => value is :option(option) and any each in options { each == option }
    :measured_in(_) => value is :amount(_)
  }
}

// The values that the part can have, and that are in all of the sets but not in `except`. Options
// go in the part's order, and amounts go upward in the longest runs.
pub fn common_values(part: Part, sets: [Values], except: [Cell]) -> Values {
  claim every value: Value {
    is_among(value, result) == (can_be(part, value) and is_common(value, sets, except))
  }

  match part {
    :options(options) => common_options(options, sets, except).map(option => Cell.only(option))
    :measured_in(_) => common_amounts(sets, except).map(run => Cell.between(run))
  }
}

fn common_options(options: [Name], sets: [Values], except: [Cell]) -> List<Text> {
  claim every option: Text {
    result.has(option)
      == ((any each in options { each == option }) and is_common(:option(option), sets, except))
  }

  Set.of(options.map(option => Text(option)))
    .keys()
    .filter(option => sets.all(set => has_option(set, option)) and not has_option(except, option))
}

fn common_amounts(sets: [Values], except: [Cell]) -> List<Range> {
  claim every amount: i32 {
    covers(result, amount) == is_common(:amount(amount), sets, except)
  }

  var ruled_out = ranges_in(except)
  for at, set in sets {
    invariant every amount: i32 {
      covers(ruled_out, amount) != is_common(:amount(amount), sets[..at], except)
    }

    ruled_out.append(gaps(ranges_in(set)))
  }

  gaps(ruled_out)
}

fn has_option(values: [Cell], option: Text) -> Bool {
  claim result == is_among(:option(option), values)

  value = Value.option(option)
  values.any(cell => cell.admits(value))
}

fn ranges_in(values: [Cell]) -> List<Range> {
  claim every amount: i32 { covers(result, amount) == is_among(:amount(amount), values) }

  values.filter_map(cell => if cell is :between(range) { range } else { none })
}

spec fn covers(ranges: [Range], amount: Int) -> Bool {
  any range in ranges { range.min <= amount <= range.max }
}

// The amounts that are in none of the ranges.
fn gaps(ranges: [Range]) -> List<Range> {
  claim every amount: i32 { covers(result, amount) == not covers(ranges, amount) }

  // They go upward, and no two could be joined.
  claim every i in 1..result.size { result[i - 1].max + 1 < result[i].min }

  var found = List<Range>(), next = Int(i32.min_value())
  ordered = ranges.sorted_by(range => range.min)
  for at, range in ordered {
    invariant i32.min_value() <= next and every done in ordered[..at] { done.max < next }
    invariant every gap in found { gap.max + 1 < next }
    invariant every amount: i32 {
      covers(found, amount) == (amount < next and not covers(ordered, amount))
    }

    if next < range.min { found.push(Range { min: i32(next), max: range.min - 1 }) }
    next = max(next, Int(range.max) + 1)
  }

  if next <= i32.max_value() { found.push(Range { min: i32(next), max: i32.max_value() }) }
  found
}
