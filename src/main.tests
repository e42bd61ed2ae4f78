// Checks the whole command against the model, on drawn workshops, days and faults. The days that
// are written out by hand are in command/, by subject.
import random
import server/scenarios { CommandResult, run_command }
import ./command/helpers { run_day, without_tally }
import ./model { World }
import ./printout
import ./worlds

// Runs the real main on a simulated machine that has just these files.
pub fn run_tool(arguments: Str, files: [(Str, [u8])]) -> CommandResult {
  var ended: CommandResult? = none
  scenarios.run(main, autostart: false, files: files, () => { ended = run_command(arguments) })
  ended else panic("the scene has run")
}

// Runs the command on a drawn day, with and without its ways in, and checks all that it prints and
// its exit code.
fn check_day(world: World, faults: Faults, until: Time?) {
  (workshop, day) = (worlds.workshop_json(world), worlds.day_json(world))
  stop = if until is some(end) { "--until {worlds.clock(end.minute)}" } else { "" }
  options =
    "--drop {faults.drop_percent} --crash {faults.crash_percent} --seed {faults.seed} {stop}"
  plain = run_day(workshop, day, options)
  with_ways = run_day(workshop, day, "{options} --ways")
  expect plain.stdout.cut_text("Simulated ").1 == with_ways.stdout.cut_text("Simulated ").1

  // The model has no network, so the same faults are played again to learn which edits arrived.
  again = play(world.tablets.size, read_events(Workshop.read(workshop), day), faults, until)
  counts = again.network.tablets.map(tablet => tablet.logs.map(log => log.size))
  last_minute = until?.minute else (24 * 60)
  for (ended, shows_ways) in [(plain, false), (with_ways, true)] {
    output = without_tally(ended.stdout)
    expect ended.exit_code == printout.check(output, world, last_minute, counts, shows_ways)
    expect ended.stderr == ""
  }
}

test "for any day, faults and stop, the report and the exit code are the model's" (seed: Int)
    with scenarios {
  var rng = random.stream(seed, 1)
  percents: List<Percent> = [0, 0, 5, 20, 60, 100]
  for world in worlds.drawn(seed, 5) {
    faults = Faults {
      seed,
      drop_percent: percents[rng.below(6)],
      crash_percent: percents[rng.below(6)],
    }

    until = Time { minute: worlds.first_minute - 2 + rng.below(50) }
    check_day(world, faults, until)
    check_day(world, faults, none)
  }
}

// What's printed for each of the other chairs, in each group of tablets.
fn other_chairs(world: World, chair: Int, options: Str) -> List<Text> {
  ended = run_day(worlds.workshop_json(world), worlds.day_json(world), options)
  var sections = List<Text>(), is_other = false
  for block in ended.stdout.split_text("\n\n") {
    if not block.starts_with("  HELD ") {
      is_other = block.starts_with("Chair ") and not block.starts_with("Chair chair {chair}\n")
    }

    if is_other { sections.push(block) }
  }

  sections
}

test "however one chair comes in, the others are printed the same" (seed: Int) with scenarios {
  var rng = random.stream(seed, 1)
  for world in worlds.drawn(seed, 5) {
    chair = rng.below(world.chairs.size)
    options = "--ways --until {worlds.clock(worlds.first_minute + rng.below(90))}"
    others = other_chairs(world, chair, options)
    expect others.size >= world.chairs.size - 1
    expect other_chairs(worlds.with_donation(edit rng, world, chair), chair, options) == others
  }
}
