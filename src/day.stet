// The script of a working day: who edits what, and when tablets go offline or crash.
import format
import json { Json }
import time
import ./edits { Edit, has_right_signs }
import ./marks { without_marks }
import ./merge { Bundle }
import ./parts { Choices, Name }
import ./workshop { Workshop, refuse }

// Written HH:MM. The simulation may run on past midnight, to 24:00 and beyond.
pub data Time { minute: Size }

pub Time is Shown {
  fn text(self) -> Text { "{(@minute / 60).zero_pad(2)}:{(@minute % 60).zero_pad(2)}" }
}

pub Time is FromText {
  misfit = "must be a time of day, as HH:MM"

  fn read(text: Str) -> Time? {
    if text.size != "HH:MM".size { return none }
    parsed = try time.TimeOfDay.parse(text)
    Time { minute: Size(parsed.hour) * 60 + parsed.minute }
  }
}

// `tablet` is a position in the workshop's list of tablets.
pub data Event { at: Time, tablet: Size, action: Action }
pub type Action = make(Edit) | go_offline | go_online | crash

// An event as the file has it.
data Line is Json { at: Time, tablet: Text, step: format.Flat<Step> }

type Step =
  | bundle(BundleStep)
  | revise(ReviseStep)
  | withdraw(WithdrawStep)
  | go_offline
  | go_online
  | crash

data BundleStep { name: Name, chair: Text, priority: Text, choices: Choices }
data ReviseStep { name: Text, choices: Choices }
data WithdrawStep { name: Text }

Step is Json { tag = :member("do") }

pub spec fn is_in_time_order(events: [Event]) -> Bool {
  events.sorted((a, b) => a.at.minute < b.at.minute)
}

spec fn is_for_known_chair(event: Event, workshop: Workshop) -> Bool {
  if event.action is :make(:bundle(bundle)) { workshop.chairs.has(bundle.chair) } else { true }
}

// Returns the events in order of time. Those at the same time keep the file's order.
pub fn read_events(workshop: Workshop, source: [u8]) -> List<Event> {
  claim if succeeds { is_in_time_order(result) }

  // A bundle for any other chair would be in no build and no report.
  claim if succeeds {
    every event in result { is_for_known_chair(event, workshop) }
  }

  claim if succeeds {
    every event in result {
      if event.action is :make(change) { has_right_signs(change, workshop) }
    }
  }

  lines = json.decode_strict<List<Line>>(without_marks(source)) catch e { refuse("{e}") }
  ordered = lines.sorted_by(line => line.at.minute)
  var names = BundleNames {}, events = List<Event>()
  for done, line in ordered {
    invariant events.size == done and every i in 0..done { events[i].at == ordered[i].at }

    event = event_of(workshop, line, edit names) catch e {
      refuse("{line.at}, {line.tablet}: {e.message}")
    }

    events.push(event)
  }

  events
}

// The bundles so far, and those that haven't been withdrawn, each by its tablet and its name.
// Tablets that are apart can't know each other's names.
data BundleNames { used: Set<(Text, Text)> = Set(), open: Set<(Text, Text)> = Set() }

fn event_of(workshop: Workshop, line: Line, edit names: BundleNames) -> Event {
  claim if succeeds {
    result.at == line.at and is_for_known_chair(result, workshop)
  }

  tablet =
    workshop.tablets.find_where(name => name == line.tablet) else refuse("there's no such tablet")

  action: Action = match line.step.value {
    :bundle(new) => {
      if not names.used.add((line.tablet, new.name)) {
        refuse("there's already a bundle \"{new.name}\"")
      }

      names.open.add((line.tablet, new.name))
      :make(:bundle(bundle_of(workshop, line.tablet, new)))
    }
    :revise(ReviseStep { name, choices }) => {
      if not names.open.has((line.tablet, name)) {
        refuse("this tablet has no bundle \"{name}\" to revise")
      }

      check_edit_choices(workshop, choices)
      :make(:revision(name, choices))
    }
    :withdraw(WithdrawStep { name }) => {
      if not names.open.swap_remove((line.tablet, name)) {
        refuse("this tablet has no bundle \"{name}\" to withdraw")
      }

      :make(:withdrawal(name))
    }
    :go_offline => :go_offline
    :go_online => :go_online
    :crash => :crash
  }

  Event { at: line.at, tablet, action }
}

fn bundle_of(workshop: Workshop, author: Str, new: BundleStep) -> Bundle {
  if not workshop.chairs.has(new.chair) { refuse("there's no chair \"{new.chair}\"") }
  check_edit_choices(workshop, new.choices)
  rank = workshop.priorities.find_where(name => name == new.priority)
    else refuse("there's no priority \"{new.priority}\"")

  Bundle { name: new.name, author, chair: new.chair, rank, choices: new.choices }
}

fn check_edit_choices(workshop: Workshop, choices: Choices) {
  if choices.is_empty() { refuse("a bundle needs at least one choice") }
  workshop.check_choices(choices)
}
