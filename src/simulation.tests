import ./day { Action }
import ./edits { outcomes }
import ./merge { Bundle }
import ./parts { Choices }
import ./samples { day_file, sample_workshop }
import ./workshop { Workshop }
import ./worlds

const calm = Faults { seed: 1, drop_percent: 0, crash_percent: 0 }

fn sample_events() -> List<Event> { day.read_events(sample_workshop(), day_file) }

fn Simulation.counts(self) -> List<List<Size>> { @network.tablets.map(tablet => tablet.counts()) }

test "an offline tablet keeps its edits to itself until it's back" {
  expect play(3, sample_events(), calm, Time { minute: 10 * 60 }).counts()
    == [[1, 0, 1], [0, 2, 0], [1, 0, 1]]
  expect play(3, sample_events(), calm).counts() == List.filled(3, [1, 2, 2])
}

test "an edit that a crash lost is entered again after the restart" {
  crashed = play(3, sample_events(), calm, Time { minute: 9 * 60 + 24 })
  expect crashed.tally.crashes == 1 and crashed.unsaved(0).size == 1
  expect play(3, sample_events(), calm, Time { minute: 9 * 60 + 25 }).unsaved(0).is_empty()
}

test "the day ends even if no message arrives, or no save" {
  expect play(3, sample_events(), Faults { ..calm, drop_percent: 100 }).counts()
    == [[1, 0, 0], [0, 2, 0], [0, 0, 2]]
  expect play(3, sample_events(), Faults { ..calm, crash_percent: 100 }).unsaved(1).size == 2
}

test "a day may have no events, or one tablet" {
  expect play(3, [], calm).tally == Tally {}
  expect play(1, sample_events().filter(event => event.tablet == 0), calm).counts() == [[1]]
}

test "a day that's stopped before its first event has no edits" {
  stopped = play(3, sample_events(), calm, Time { minute: each(0, 9 * 60 - 1) })
  expect stopped.tally == Tally {} and stopped.counts() == List.filled(3, [0, 0, 0])
}

type Id = Size where it < 3
type Rank = Size where it < 3
type Wish = narrow | wide | wider_seat | widest_seat | sand | push_brakes

type Step =
  | wish(Id, Rank, Wish)
  | withdraw(Id, u8)
  | go_offline(Id)
  | go_online(Id)
  | crash(Id)
  | wait

fn Wish.choices(self) -> Choices {
  samples.choices(match self {
    :narrow => `{"frame": "narrow", "colour": "red"}`
    :wide => `{"frame": "wide", "seat width": 440}`
    :wider_seat => `{"seat width": 440, "hip width": 415}`
    :widest_seat => `{"seat width": 500, "hip width": 470}`
    :sand => `{"tyres": "sand", "brakes": "extended"}`
    :push_brakes => `{"brakes": "push"}`
  })
}

// A day on which several tablets often act in the same minute, and all are online by the end.
fn events_of(steps: [Step]) -> List<Event> {
  var events = List<Event>(), at = Time { minute: 0 }
  for number, step in steps {
    (tablet, action): (Size, Action) = match step {
      :wish(id, rank, wish) => (
        id,
        :make(:bundle(Bundle {
          name: "{number}",
          author: "{id}",
          chair: "Irbid 17",
          rank,
          choices: wish.choices(),
        })),
      )
      :withdraw(id, name) => (id, :make(:withdrawal("{name}")))
      :go_offline(id) => (id, :go_offline)
      :go_online(id) => (id, :go_online)
      :crash(id) => (id, :crash)
      :wait => {
        at.minute += 3
        continue
      }
    }

    events.push(Event { at, tablet, action })
  }

  events + List.filled_by(3, tablet => Event { at, tablet, action: :go_online })
}

test "under heavy faults, every tablet ends up as if it had been told each edit directly" (
  steps: List<Step>,
  seed: Int,
) {
  events = events_of(steps)
  var told = List.filled(3, Log())
  for event in events {
    if event.action is :make(change) { told[event.tablet].push(change) }
  }

  for tablet in play(3, events, Faults {
    seed,
    drop_percent: 50,
    crash_percent: 5,
  }).network.tablets {
    expect tablet.logs == told
  }
}

test "under heavy faults, every tablet ends up with the model's builds" (seed: Int) {
  for world in worlds.drawn(seed, 3) {
    workshop = Workshop.read(worlds.workshop_json(world))
    count = world.tablets.size
    events = day.read_events(workshop, worlds.day_json(world))
    at = events.last()?.at else Time { minute: 0 }
    returning = List.filled_by(count, tablet => Event { at, tablet, action: :go_online })
    ended = play(count, events + returning, Faults { seed, drop_percent: 50, crash_percent: 5 })
    for tablet in ended.network.tablets {
      worlds.expect_final(world, outcomes(workshop, tablet.logs))
    }
  }
}
