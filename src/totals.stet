// Weighs long limits against each other. A weight limit and a budget can each look easy to meet
// alone, when every swap that helps with one uses up some of the other.
import ./compatibility { Rule, exact_total, satisfies }
import ./domains { Domains }
import ./groups { Group, are_apart, is_grouped, is_share }
import ./knapsack { Load, can_fit, may_fit }
import ./parts { Choices }

// One end of a limit, as a total that mustn't go over. A minimum is turned around to make one.
pub data Bound { add: List<Text>, subtract: List<Text>, most: i128 }

spec fn Bound.total(self, build: Choices) -> Int {
  exact_total(build, @add) - exact_total(build, @subtract)
}

pub spec fn Bound.holds(self, build: Choices) -> Bool { @total(build) <= @most }

// The search is quick to settle a limit with fewer parts than this still open.
const fewest_open_parts = 3

// Each pair of bounds is weighed, so more of them soon cost more time than they save.
const most_bounds = 3

// The bounds of long limits that leave the least of their total's range, if they could be broken.
pub fn tightest_bounds(rules: [Rule], domains: Domains) -> List<Bound> {
  claim every build: Choices {
    if every rule in rules { satisfies(build, rule) } {
      every bound in result { bound.holds(build) }
    }
  }

  var found = List<(F64, Bound)>()
  for rule in rules {
    invariant every build: Choices {
      if every each in rules { satisfies(build, each) } {
        every each in found { each.1.holds(build) }
      }
    }

    :limit(limit) = rule else continue
    if rule.parts().count(part => domains.values[part].size > 1) < fewest_open_parts { continue }

    (lowest, highest) = domains.span(limit) else continue
    width = F64(highest - lowest)
    if limit.max is some(high) and lowest <= high < highest {
      bound = Bound { add: limit.add, subtract: limit.subtract, most: high }
      found.push((F64(high - lowest) / width, bound))
    }

    if limit.min is some(low) and lowest < low <= highest {
      bound = Bound { add: limit.subtract, subtract: limit.add, most: -i128(low) }
      found.push((F64(highest - low) / width, bound))
    }
  }

  found.sorted_by(each => each.0).first_items(most_bounds).map(each => each.1)
}

pub spec fn Bound.is_covered_by(self, groups: [Group]) -> Bool {
  (every part in @add { is_grouped(part, groups) })
    and every part in @subtract { is_grouped(part, groups) }
}

// It's only false if no way to take an option from each group keeps both bounds.
pub fn may_keep_both(a: Bound, b: Bound, groups: [Group]) -> Bool {
  proved require are_apart(groups), a.is_covered_by(groups), b.is_covered_by(groups)
  claim every build: Choices {
    if a.holds(build) and b.holds(build) and every group in groups { group.has_share_of(build) } {
      result
    }
  }

  menus = groups.map(group => {
    group.options.map(option => Load { first: a.load(option), second: b.load(option) })
  })

  prove every build: Choices {
    if a.holds(build) and b.holds(build) and every group in groups { group.has_share_of(build) } {
      can_fit(menus, a.most, b.most)
    }
  } by {
    shares_fit(build, a, b, groups, menus, a.most, b.most)
  }

  may_fit(menus, a.most, b.most)
}

// What the option's parts add to the total.
fn Bound.load(self, option: Choices) -> Int {
  claim result == @total(option)

  amounts_in(option, @add) - amounts_in(option, @subtract)
}

fn amounts_in(option: Choices, names: [Text]) -> Int {
  claim result == exact_total(option, names)

  names.sum(part => if option.get(part) is some(:amount(amount)) { Int(amount) } else { 0 })
}

// The rest shows that a build's total is the sum of its groups' loads.
spec fn Bound.total_in(self, groups: [Group], build: Choices) -> Int {
  grouped_total(build, @add, groups) - grouped_total(build, @subtract, groups)
}

spec fn grouped_total(build: Choices, names: [Text], groups: [Group]) -> Int {
  names.sum(part => {
    if is_grouped(part, groups) and build.get(part) is some(:amount(amount)) {
      Int(amount)
    } else {
      0
    }
  })
}

proof fn last_group_adds(build: Choices, names: [Text], groups: [Group], option: Choices) {
  require groups.size > 0, are_apart(groups), is_share(option, build, groups[groups.size - 1].parts)
  claim grouped_total(build, names, groups)
    == grouped_total(build, names, groups[..groups.size - 1]) + exact_total(option, names)

  if names.size > 0 {
    last_group_adds(build, names[..names.size - 1], groups, option)
  }
}

proof fn shares_fit(
  build: Choices,
  a: Bound,
  b: Bound,
  groups: [Group],
  menus: [List<Load>],
  first_room: Int,
  second_room: Int,
) {
  require are_apart(groups), every group in groups { group.has_share_of(build) }
  require a.total_in(groups, build) <= first_room, b.total_in(groups, build) <= second_room
  require menus.size == groups.size,
    every at, group in groups {
      every option in group.options {
        any load in menus[at] {
          load.first == a.total(option) and load.second == b.total(option)
        }
      }
    }

  claim can_fit(menus, first_room, second_room)

  if groups.size > 0 {
    spec last = groups.size - 1
    prove every option in groups[last].options {
      if is_share(option, build, groups[last].parts) {
        can_fit(menus[..last], first_room - a.total(option), second_room - b.total(option))
      }
    } by {
      last_group_adds(build, a.add, groups, option)
      last_group_adds(build, a.subtract, groups, option)
      last_group_adds(build, b.add, groups, option)
      last_group_adds(build, b.subtract, groups, option)
      spec (first_left, second_left) = (first_room - a.total(option), second_room - b.total(option))
      shares_fit(build, a, b, groups[..last], menus[..last], first_left, second_left)
    }
  }
}
