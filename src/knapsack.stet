// Whether one item can be picked from each of some menus, without either of two totals going over.

// What an item adds to each total.
pub data Load { first: Int, second: Int }

pub spec fn can_fit(menus: [List<Load>], first_room: Int, second_room: Int) -> Bool {
  menu = menus.last() else return 0 <= first_room and 0 <= second_room
  any item in menu {
    can_fit(menus[..menus.size - 1], first_room - item.first, second_room - item.second)
  }
}

// This bounds time and memory. It's enough for 20 menus of three items, whatever their numbers, and
// for far more if the numbers are small.
const most_loads = 100_000

// It's false if no pick fits. But if it would take too long to find that out, it's true.
//
// The menus are dealt into two halves, and each half keeps the best loads that it can add up to.
pub fn may_fit(menus: [List<Load>], first_room: i128, second_room: i128) -> Bool {
  claim result or not can_fit(menus, first_room, second_room)

  nothing = Load { first: 0, second: 0 }
  var short: List<Load> = [nothing], long: List<Load> = [nothing]
  for at, menu in reverse menus {
    invariant is_trade_off(long)
    invariant if can_fit(menus, first_room, second_room) {
      leaves_room(short, long, menus[..at], first_room, second_room)
    }

    items = best_loads(menu)
    if short.size * items.size > most_loads { return true }

    more = best_loads(all_sums(short, items))
    proof still_leaves_room(short, more, long, menus[..at + 1], first_room, second_room)
    short = more
    if short.size > long.size { swap(edit short, edit long) }
  }

  short.any(load => has_room(long, first_room - load.first, second_room - load.second))
}

spec fn has_within(loads: [Load], first_room: Int, second_room: Int) -> Bool {
  any load in loads { load.first <= first_room and load.second <= second_room }
}

// Some load from each half leaves room for a pick from the menus that haven't been dealt.
spec fn leaves_room(
  half: [Load],
  other_half: [Load],
  menus: [List<Load>],
  first_room: Int,
  second_room: Int,
) -> Bool {
  any a in half {
    any b in other_half {
      can_fit(menus, first_room - a.first - b.first, second_room - a.second - b.second)
    }
  }
}

fn all_sums(loads: [Load], items: [Load]) -> List<Load> {
  claim every item in items {
    every load in loads {
      has_within(result, load.first + item.first, load.second + item.second)
    }
  }

  var sums = List<Load>()
  for item in items {
    for load in loads {
      sums.push(Load { first: load.first + item.first, second: load.second + item.second })
    }
  }

  sums
}

// Each load has more of the first total than those before it, and less of the second.
spec fn is_trade_off(loads: [Load]) -> Bool {
  every j in 0..loads.size {
    every i in 0..j {
      loads[i].first <= loads[j].first and loads[i].second > loads[j].second
    }
  }
}

// Leaves out each load that another matches or beats in both totals.
fn best_loads(loads: [Load]) -> List<Load> {
  claim every load in loads { has_within(result, load.first, load.second) }
  claim is_trade_off(result)

  var best = List<Load>()
  ordered = loads.sorted_by(load => (load.first, load.second))
  for at, load in ordered {
    invariant every done in ordered[..at] { has_within(best, done.first, done.second) }
    invariant every kept in best {
      every later in ordered[at..] { kept.first <= later.first }
    }

    if best.last() is some(last) and last.second <= load.second { continue }
    best.push(load)
  }

  best
}

fn has_room(loads: [Load], first_room: i128, second_room: i128) -> Bool {
  proved require is_trade_off(loads)
  claim result == has_within(loads, first_room, second_room)

  count = loads.partition_point(load => load.first <= first_room)
  count > 0 and loads[count - 1].second <= second_room
}

// Dealing the last menu to one half loses no pick that fits.
proof fn still_leaves_room(
  half: [Load],
  more: [Load],
  other_half: [Load],
  menus: [List<Load>],
  first_room: Int,
  second_room: Int,
) {
  require menus.size > 0
  require every item in menus[menus.size - 1] {
    every a in half {
      has_within(more, a.first + item.first, a.second + item.second)
    }
  }

  spec rest = menus[..menus.size - 1]
  claim if leaves_room(half, other_half, menus, first_room, second_room) {
    leaves_room(more, other_half, rest, first_room, second_room)
  }

  prove every a in half {
    every b in other_half {
      every item in menus[menus.size - 1] {
        every c in more {
          first_left = first_room - a.first - b.first - item.first
          second_left = second_room - a.second - b.second - item.second
          if c.first <= a.first + item.first
              and c.second <= a.second + item.second
              and can_fit(rest, first_left, second_left) {
            can_fit(rest, first_room - c.first - b.first, second_room - c.second - b.second)
          }
        }
      }
    }
  } by {
    fits_more_room(
      rest,
      first_room - a.first - b.first - item.first,
      second_room - a.second - b.second - item.second,
      first_room - c.first - b.first,
      second_room - c.second - b.second,
    )
  }
}

proof fn fits_more_room(
  menus: [List<Load>],
  first: Int,
  second: Int,
  more_first: Int,
  more_second: Int,
) {
  claim if first <= more_first and second <= more_second and can_fit(menus, first, second) {
    can_fit(menus, more_first, more_second)
  }

  if menus.last() is some(menu) and first <= more_first and second <= more_second {
    spec rest = menus[..menus.size - 1]
    prove every item in menu {
      if can_fit(rest, first - item.first, second - item.second) {
        can_fit(rest, more_first - item.first, more_second - item.second)
      }
    } by {
      fits_more_room(
        rest,
        first - item.first,
        second - item.second,
        more_first - item.first,
        more_second - item.second,
      )
    }
  }
}
