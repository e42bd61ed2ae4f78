// Describes a chair's build, the clashes to resolve and the ways in for each held bundle.
import unicode
import ./clashes { Clash }
import ./compatibility { Cell, Limit }
import ./merge { Bundle, Held, Outcome }
import ./parts { Choices, Range, Value }
import ./ways { Ways }
import ./withdrawals { Withdrawal }
import ./workshop { Workshop }

// What the lines about one chair are drawn from. With no build, clashes are with the chair as it
// came in.
data Sheet { workshop: read Workshop, build: read Choices, choosers: Map<Text, List<Text>> }

// If there are `ways`, they're for the outcome's held bundles, in the same order.
pub fn describe_chair(
  workshop: Workshop,
  chair: Str,
  outcome: Outcome,
  ways: List<Ways>? = none,
) -> Text {
  var choosers = Map<Text, List<Text>>()
  for bundle in outcome.accepted {
    for part, _ in bundle.choices { choosers.get_or_insert(part, []).push(label(bundle)) }
  }

  var text = "Chair {chair}\n"
  for at in outcome.came_in_breaking {
    text += "  came in breaking \"{workshop.rules[at].name()}\"\n"
  }

  sheet = Sheet { workshop, build: outcome.build else workshop.chairs[chair], choosers }
  text += if outcome.build is none { no_build } else { sheet.describe_build() }
  for at, held in outcome.held {
    text += "\n" + sheet.describe_held(held)
    if ways is some(all) { text += sheet.describe_ways(all[at]) }
  }

  text
}

const as_it_came = "as it came in"
const no_build = "  no build yet: no set of bundles repairs it\n"

fn label(bundle: Bundle) -> Text { "\"{bundle.name}\" ({bundle.author})" }

fn indented(width: Size, rows: [List<Text>]) -> Text {
  unicode.format_table(rows, []).lines().map(line => "{" ".repeat(width)}{line}\n").join("")
}

fn Sheet.describe_build(self) -> Text {
  rows = @in_order(@build).map(((part, value)) => {
    @row(part, value, @choosers.get(part).map(all => all.join(", ")) else as_it_came)
  })

  indented(2, rows)
}

fn Sheet.describe_held(self, held: Held) -> Text {
  wanted = held.bundle.choices
  listed = @in_order(wanted).map(((part, value)) => "{part} = {@value_text(part, value)}")
  "  HELD {label(held.bundle)}: {listed.join(", ")}\n"
    + held.clashes.map(clash => @describe_clash(clash, wanted)).join("")
}

fn Sheet.describe_clash(self, clash: Clash, wanted: Choices) -> Text {
  match clash {
    :already_chosen(part) => "    breaks the rule that a part has one value\n"
      + indented(6, [@own_row(part, wanted[part]), @standing_row(part)])
    :breaks(at, blamed) => {
      rule = @workshop.rules[at]
      detail = if rule is :limit(limit) { ": {@describe_sum(limit, blamed)}" } else { "" }
      involved = @in_order(blamed)
      own = involved.filter(((part, _)) => wanted.has(part))
      others = involved.filter(((part, _)) => not wanted.has(part))
      rows = own.map(((part, value)) => @own_row(part, value))
        + others.map(((part, _)) => @standing_row(part))
      "    breaks \"{rule.name()}\"{detail}\n" + indented(6, rows)
    }
  }
}

fn Sheet.describe_sum(self, limit: Limit, choices: Choices) -> Text {
  total = limit.total(choices) else panic("a limit is broken by all of its measurements together")
  sum = ([limit.add.join(" + ")] + limit.subtract).join(" - ")
  bound = match (limit.min, limit.max) {
    (some(low), _) if total < low => "under the minimum of {low}"
    (_, some(high)) => "over the maximum of {high}"
    else => panic("a broken limit has a bound that the total is past")
  }

  "{sum} would be {@amount_text(limit.add[0], total)}, {bound}"
}

fn Sheet.describe_ways(self, ways: Ways) -> Text {
  var text = ""
  for revision in ways.revisions {
    text += @revision_line("gets in", revision.part, revision.with_all)
    text += @revision_line(
      "gets in, ahead of lower bundles,",
      revision.part,
      revision.ahead_of_lower,
    )
  }

  for withdrawal in ways.withdrawals { text += @describe_withdrawal(withdrawal) }

  if text.is_empty() { "    no simple way in\n" } else { text }
}

fn Sheet.describe_withdrawal(self, withdrawal: Withdrawal) -> Text {
  others = withdrawal.would_hold.map(bundle => label(bundle))
  ending = if others.is_empty() { "" } else { ", which would hold {others.join(", ")}" }
  var text = "    gets in if {label(withdrawal.bundle)} is withdrawn{ending}\n"
  build_after = withdrawal.after.build else panic("a chair that lets a bundle in has a build")
  for (part, now) in @in_order(withdrawal.bundle.choices) {
    after = build_after[part]
    if @workshop.rider.has(part) and after != now {
      change = "from {@value_text(part, now)} to {@value_text(part, after)}"
      text += "      but the rider's {part} would go {change}\n"
    }
  }

  text
}

fn Sheet.revision_line(self, opening: Str, part: Str, values: [Cell]) -> Text {
  if values.is_empty() { return "" }

  listed = values.map(cell => match cell {
    :only(option) => option
    :one_of(options) => options.join(" or ")
    :between(run) => @run_text(part, run)
  })

  "    {opening} if revised to {part} = {listed.join(" or ")}\n"
}

fn Sheet.run_text(self, part: Str, run: Range) -> Text {
  if run.min == run.max { return @amount_text(part, run.min) }
  if run.min == @workshop.least_amount(part) { return "at most {@amount_text(part, run.max)}" }
  if run.max == i32.max_value() { return "at least {@amount_text(part, run.min)}" }
  "{run.min} to {@amount_text(part, run.max)}"
}

fn Sheet.own_row(self, part: Str, value: Value) -> List<Text> { @row(part, value, "this bundle") }

// The build's own table names all who made a choice, so a clash only names the first.
fn Sheet.standing_row(self, part: Str) -> List<Text> {
  source = match @choosers.get(part) {
    none => as_it_came
    some([only]) => only
    some(all) => "{all[0]} and {all.size - 1} more"
  }

  @row(part, @build[part], source)
}

fn Sheet.row(self, part: Str, value: Value, source: Str) -> List<Text> {
  [part, @value_text(part, value), source]
}

// The choices in the order in which the workshop lists its parts.
fn Sheet.in_order(self, choices: Choices) -> List<(Text, Value)> {
  @workshop.parts.filter_map((part, _) => (Text(part), try choices.get(part)))
}

fn Sheet.value_text(self, part: Str, value: Value) -> Text {
  match value {
    :option(option) => option
    :amount(amount) => @amount_text(part, amount)
  }
}

fn Sheet.amount_text(self, part: Str, amount: Int) -> Text {
  :measured_in(unit) = @workshop.parts[part] else panic("only a measurement is given an amount")
  "{amount} {unit}"
}
