// wheelchairs WORKSHOP DAY
//
// Reads the two files, simulates the day, and prints what the tablets show at the end of it.
import cli
import io
import system
import ./day { Time, read_events }
import ./simulation { Faults, Percent, play }
import ./summary { summarize }
import ./workshop { Mistake, Workshop, refuse }

// Plays a day's edits on a workshop's tablets, and prints each build and the clashes to resolve.
data Options {
  workshop: cli.File,  // the parts, rules, chairs and tablets, as JSON
  day: cli.File,       // the edits, offline spells and crashes, as JSON
  ways: Bool,          // show what would get each held bundle accepted
  until: Time?,        // stop after this minute
  drop: Percent = 20,  // the chance that a message is dropped
  crash: Percent = 1,  // the chance that a tablet crashes, each minute
  seed: Int = 1,       // the same seed gives the same faults
}

Options is cli.Cli {
  workshop as "WORKSHOP",
  day as "DAY",
  until as "--until HH:MM",
  drop as "--drop PERCENT",
  crash as "--crash PERCENT"
}

fn load<T: Owned>(file: cli.File, parse: fn([u8]) -> T fails Mistake) -> T {
  source = io.read(file.path()) catch e { refuse(e.unquoted()) }
  parse(source) catch e { refuse("{file.path()}: {e.message}") }
}

fn run(options: Options) -> summary.Summary {
  workshop = load(options.workshop, source => Workshop.read(source))
  events = load(options.day, source => read_events(workshop, source))
  faults = Faults { seed: options.seed, drop_percent: options.drop, crash_percent: options.crash }
  summarize(workshop, play(workshop.tablets.size, events, faults, options.until), options.ways)
}

fn main() -> u8 {
  // Once a day is played, 0 and 1 say whether it's settled, and that the whole summary was printed.
  claim every run(_) returned summary {
    if io.write_stdout returned _ {
      io.printed() == summary.text and result == if summary.is_settled { 0 } else { 1 }
    } else {
      result == 3
    }
  }

  claim if run failed _ { result == 2 and io.write_stdout never called }

  options = cli.read<Options>("wheelchairs") catch e { return cli.report(e) }
  summary = run(options) catch e {
    return io.report(2, "wheelchairs: {system.unquoted_line(e.message)}")
  }

  io.write_stdout(summary.text) catch e { return io.report(3, "wheelchairs: output was lost: {e}") }

  if summary.is_settled { 0 } else { 1 }
}
