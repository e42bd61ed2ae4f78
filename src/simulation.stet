// Plays a day a minute at a time, and leaves the faults to seeded chance.
import random
import ./day { Event, Time, is_in_time_order }
import ./edits { Edit, Log }
import ./network { Fate, Network }

pub type Percent = Int where 0 <= it <= 100

pub data Faults {
  seed: Int,
  drop_percent: Percent,   // for each message
  crash_percent: Percent,  // for each tablet, each minute
}

const delay_percent = 30  // that a message waits another minute, while later ones overtake it
const repeat_percent = 5
const minutes_to_restart = 5

// After the last event, the tablets get this long to catch up. Heavy faults may stop them for good.
const minutes_to_catch_up = 24 * 60

// What the simulation knows about a tablet, beyond the tablet's own state.
pub data Device {
  is_online: Bool = true,
  restarts_at: Size = 0,
  must_crash: Bool = false,
  // All that its user has asked for so far. What a crash loses, the user enters again.
  asked: Log = [],
}

pub data Tally { messages: Int = 0, dropped: Int = 0, crashes: Int = 0 }

pub type Simulation {
  pub readonly network: Network,
  pub readonly devices: List<Device>,
  pub readonly tally: Tally = Tally {},
  now: Size,
  faults: Faults,
  rng: random.Rng,
}
  claim @devices.size == @network.tablets.size

  // A tablet's own edits are the ones that its user asked for, each once and in order, however
  // often a crash had them entered again.
  claim every id, tablet in @network.tablets {
    (tablet.logs[id] + tablet.drafts).is_prefix_of(@devices[id].asked)
  }

  // A tablet that is down has no drafts.
  claim every id, tablet in @network.tablets {
    @now >= @devices[id].restarts_at or tablet.drafts.is_empty()
  }

spec fn has_no_drafts(network: Network) -> Bool {
  every tablet in network.tablets { tablet.drafts.is_empty() }
}

spec fn is_due(event: Event, until: Time?) -> Bool {
  if until is some(end) { event.at.minute <= end.minute } else { true }
}

// The edits that the day has this tablet make by the time `until`.
pub spec fn edits_by(id: Size, events: [Event], until: Time?) -> [Edit] {
  events.filter_map(event => {
    if event.tablet == id and is_due(event, until) and event.action is :make(change) {
      change
    } else {
      none
    }
  })
}

// Plays the events, which are in order of time. It ends after the minute `until` if there is one,
// and in any case once the tablets that are online have nothing more to save or exchange.
pub fn play(
  tablet_count: Size,
  events: [Event],
  faults: Faults,
  until: Time? = none,
) -> Simulation {
  proved require is_in_time_order(events)
  claim result.devices.size == tablet_count
  claim every id, device in result.devices { identical(device.asked, edits_by(id, events, until)) }

  var simulation = Simulation {
    network: Network(tablet_count),
    devices: List.filled(tablet_count, Device {}),
    now: 0,
    faults,
    rng: random.new(faults.seed),
  }

  first = events.first() else return simulation
  last_minute = until?.minute else (events[events.size - 1].at.minute + minutes_to_catch_up)
  var played = 0
  for minute in first.at.minute..last_minute + 1 {
    invariant has_no_drafts(simulation.network) and simulation.devices.size == tablet_count
    invariant 0 <= played <= events.size
      and every event in events[played..] { minute <= event.at.minute }
    invariant every id, device in simulation.devices {
      identical(device.asked, edits_by(id, events[..played], until))
    }

    simulation.now = minute
    while events.get(played) is some(event) and event.at.minute == minute {
      invariant has_no_drafts(simulation.network) and simulation.devices.size == tablet_count
      invariant 0 <= played <= events.size
        and every event in events[played..] { minute <= event.at.minute }
      invariant every id, device in simulation.devices {
        identical(device.asked, edits_by(id, events[..played], until))
      }

      simulation.apply(event)
      played += 1
    }

    simulation.work()
    simulation.carry_messages()
    simulation.save_or_crash()
    if played == events.size and simulation.has_caught_up() { break }
  }

  proof later_add_nothing(events, played, until)
  simulation
}

proof fn later_add_nothing(events: [Event], played: Int, until: Time?) {
  require 0 <= played <= events.size, every event in events[played..] { not is_due(event, until) }
  claim every id: Size {
    identical(edits_by(id, events, until), edits_by(id, events[..played], until))
  }

  if played < events.size { later_add_nothing(events[..events.size - 1], played, until) }
}

fn Simulation.apply(edit self, event: Event) {
  edit device = @devices[event.tablet]
  match event.action {
    :make(change) => device.asked.push(change)
    :go_offline => device.is_online = false
    :go_online => device.is_online = true
    :crash => device.must_crash = true
  }
}

// The edits that a tablet's user has asked for, and that it hasn't saved.
pub fn Simulation.unsaved(self, id: Size) -> [Edit] {
  @devices[id].asked[@network.tablets[id].logs[id].size..]
}

fn Simulation.is_running(self, id: Size) -> Bool { @now >= @devices[id].restarts_at }

fn Simulation.is_reachable(self, id: Size) -> Bool { @is_running(id) and @devices[id].is_online }

fn Simulation.happens(edit self, percent: Percent) -> Bool { @rng.below(100) < percent }

// Each running tablet takes its user's edits, and asks one peer for news. The peers take turns by
// the clock, so a tablet that keeps restarting still gets round to all of them.
fn Simulation.work(edit self) {
  proved require has_no_drafts(@network)
  claim identical(@devices, old @devices)

  count = @devices.size
  for id in 0..count {
    invariant every later in id..count { @network.tablets[later].drafts.is_empty() }

    if not @is_running(id) { continue }

    @enter_unsaved(id)
    if @is_reachable(id) and count > 1 { @network.ask(id, (id + 1 + @now % (count - 1)) % count) }
  }
}

fn Simulation.enter_unsaved(edit self, id: Size) {
  proved require id < @devices.size and @now >= @devices[id].restarts_at
  proved require @network.tablets[id].drafts.is_empty()
  claim identical(@devices, old @devices) and @now == old @now
  claim every other, tablet in @network.tablets {
    other == id or identical(tablet, (old @network).tablets[other])
  }

  unsaved = copy @unsaved(id)
  for at, change in unsaved {
    invariant every other, tablet in @network.tablets {
      other == id or identical(tablet, (old @network).tablets[other])
    }

    invariant identical(@network.tablets[id].drafts, unsaved[..at])

    @network.enter(id, change)
  }
}

// This goes backward, so that the answers that it adds wait for the next minute.
fn Simulation.carry_messages(edit self) {
  claim identical(@devices, old @devices)

  for at in reverse 0..@network.in_flight.size {
    if @happens(delay_percent) { continue }

    message = @network.in_flight[at]
    has_link = @is_reachable(message.from) and @is_reachable(message.to)
    fate: Fate = if not has_link or @happens(@faults.drop_percent) {
      :dropped
    } else if @happens(repeat_percent) {
      :repeated
    } else {
      :delivered
    }

    @tally.messages += 1
    if fate is :dropped { @tally.dropped += 1 }
    @network.carry(at, fate)
  }
}

// A crash comes just before the save, where it loses the most.
fn Simulation.save_or_crash(edit self) {
  claim has_no_drafts(@network) and @devices.size == old @devices.size
  claim every id, device in @devices { identical(device.asked, (old @devices)[id].asked) }

  for id in 0..@devices.size {
    invariant every done in 0..id { @network.tablets[done].drafts.is_empty() }

    must_crash = replace(edit @devices[id].must_crash, false)
    if not @is_running(id) { continue }

    if must_crash or @happens(@faults.crash_percent) {
      @network.crash(id)
      @devices[id].restarts_at = @now + minutes_to_restart
      @tally.crashes += 1
    } else {
      @network.save(id)
    }
  }
}

fn Simulation.has_caught_up(self) -> Bool {
  ids = List.filled_by(@devices.size, id => id)
  online = ids.filter(id => @devices[id].is_online).map(id => @network.tablets[id].counts())
  ids.all(id => @unsaved(id).is_empty()) and online.all(counts => counts == online[0])
}
