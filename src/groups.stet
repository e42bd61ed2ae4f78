// Splits some parts into small groups that bundles tend to set together, such as a component's
// weight and its cost, and lists the values that each group could have.
import ./domains { Domains, is_within }
import ./parts { Choices, Value, includes }

pub data Group { parts: List<Text>, options: List<Choices> }

// The option has the build's values for these parts, and nothing else.
pub spec fn is_share(option: Choices, build: Choices, parts: [Text]) -> Bool {
  every part: Text {
    option.get(part) == if parts.has(part) { build.get(part) } else { none }
  }
}

pub spec fn Group.has_share_of(self, build: Choices) -> Bool {
  any option in @options { is_share(option, build, @parts) }
}

pub spec fn is_grouped(part: Text, groups: [Group]) -> Bool {
  any group in groups { group.parts.has(part) }
}

pub spec fn are_apart(groups: [Group]) -> Bool {
  every at, group in groups {
    every part in group.parts { not is_grouped(part, groups[..at]) }
  }
}

// `choosers` has the parts to group, and for each, the choices of the bundles that could set it.
pub data Grouper { start: read Choices, domains: read Domains, choosers: Map<Text, List<Choices>> }

pub spec fn Grouper.allows(self, build: Choices) -> Bool {
  is_within(build, @domains) and every part, all in @choosers {
    build.get(part) == @start.get(part)
      or any choices in all { choices.has(part) and includes(build, choices) }
  }
}

// A part is left for another group if adding it would mean trying more options than this.
const most_options = 1000

pub fn Grouper.groups(self) -> List<Group> {
  claim are_apart(result)
  claim every part, _ in @choosers { is_grouped(part, result) }
  claim every build: Choices {
    if @allows(build) {
      every group in result { group.has_share_of(build) }
    }
  }

  // A free swap sets no cost, so it's the part with more bundles that can tell the two go together.
  leads = @choosers.keys().sorted_by(part => -@choosers[part].size)
  var groups = List<Group>(), grouped = Set<Text>()
  for at, lead in leads {
    invariant are_apart(groups)
    invariant every part: Text { grouped.has(part) == is_grouped(part, groups) }
    invariant every done in leads[..at] { grouped.has(done) }

    if grouped.has(lead) { continue }

    group = @group(lead, @companions(lead).filter(part => not grouped.has(part)))
    grouped.extend(group.parts)
    groups.push(group)
  }

  groups
}

// The parts that are mostly chosen by bundles that choose this one.
fn Grouper.companions(self, lead: Text) -> List<Text> {
  var counts = Map<Text, Int>()
  for choices in @choosers[lead] {
    for part, _ in choices { counts.increment(part) }
  }

  counts.keys().filter(part => @choosers.get(part) is some(all) and 2 * counts[part] > all.size)
}

fn Grouper.group(self, lead: Text, companions: [Text]) -> Group {
  claim result.parts.has(lead)
  claim every part in result.parts { part == lead or companions.has(part) }
  claim every build: Choices {
    if @allows(build) { result.has_share_of(build) }
  }

  nothing: Choices = Map()
  var group = @widened(Group { parts: [], options: [nothing] }, lead)
  for part in companions {
    if part == lead or group.options.size * @domains.values[part].size > most_options { continue }

    group = @widened(group, part)
    group.options.retain(option => @has_choosers_for(option))
  }

  group
}

// The group with one more part, which may have any of its values beside any option.
fn Grouper.widened(self, take group: Group, part: Text) -> Group {
  claim result.parts == group.parts + [part]
  claim every build: Choices {
    if is_within(build, @domains) and group.has_share_of(build) { result.has_share_of(build) }
  }

  values = @domains.values[part].keys()
  var options = List<Choices>()
  for at, option in group.options {
    invariant every done in group.options[..at] {
      every value in values { has_widened(options, done, part, value) }
    }

    for i, value in values {
      invariant every done in group.options[..at] {
        every each in values { has_widened(options, done, part, each) }
      }

      invariant every done in values[..i] { has_widened(options, option, part, done) }

      var wider = copy option
      if value is some(chosen) { wider[part] = chosen }
      options.push(wider)
    }
  }

  Group { parts: group.parts + [part], options }
}

spec fn has_widened(options: [Choices], option: Choices, part: Text, value: Value?) -> Bool {
  any wider in options {
    wider.get(part) == (value else option.get(part))
      and every other: Text { other == part or wider.get(other) == option.get(other) }
  }
}

// Each of the option's changes is chosen by a bundle that agrees with the rest of it.
fn Grouper.has_choosers_for(self, option: Choices) -> Bool {
  claim every build: Choices {
    if @allows(build) and includes(build, option) { result }
  }

  option.all((part, value) => {
    @start.get(part) == value or @choosers[part].any(choices => agree(option, choices))
  })
}

fn agree(a: Choices, b: Choices) -> Bool {
  a.all((part, value) => (b.get(part) else value) == value)
}
