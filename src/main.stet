// truckload PALLETS --weight KG --bays N
//
// Fits the day's pallets into as few trucks as possible, and prints the plan.
import cli
import cores
import io
import sockets
import system
import tasks
import ./cargo { Amount, Cargo, Load }
import ./crew
import ./exchange { Progress }
import ./manifest { Manifest }
import ./plan { Plan }
import ./report
import ./verdict

// How long the threads have to stop after a signal, before it ends the program anyway.
const time_to_stop = 1m

// Fits pallets into as few trucks as possible.
data Options {
  pallets: cli.FileOrDash,     // CSV with the columns pallet, weight and optionally bays
  weight: Amount,              // the most that a truck can carry
  bays: Amount,                // how many bays a truck has
  threads: crew.ThreadCount?,  // how many threads search (default: one for each core)
  time_limit: Duration?,       // stop searching after this long, such as 30s or 5m
  max_steps: Size?,            // stop searching after about N steps
  stats: Bool,                 // say how the work was shared, on standard error
}

Options is cli.Cli {
  pallets as "PALLETS",
  weight as "-w --weight KG",
  bays as "-b --bays",
  threads as "-j --threads",
  time_limit as "-t --time-limit"
}

// Each holds the message for the user.
type Failure = bad_input(Text) | write_failed(Text)

fn read_manifest(options: Options) -> Manifest {
  contents = io.reader_or_stdin(options.pallets.path()).read_all() catch e {
    fail Failure.bad_input("{e}")
  }

  text = contents.utf8() else fail Failure.bad_input("the list of pallets isn't UTF-8")
  manifest.parse(text, Load { weight: options.weight, bays: options.bays }) catch e {
    fail Failure.bad_input("line {e.line}: {e.message}")
  }
}

// Returns the exit code.
fn run(options: Options) -> u8 {
  Manifest { names, cargo } = read_manifest(options)
  start = crew.first_progress(cargo)
  (progress, signal) =
    sockets.until_signal([:int, :term, :hup], time_to_stop, () => search(cargo, start, options))

  // Shells expect a program to end by the signal that it received. This takes effect after main.
  if signal is some(received) { Signals.exit_with_signal(received) }

  best = Plan.checked(cargo, progress.best) else panic("the search only makes plans that fit")
  judged = verdict.judge(best, progress.open)
  io.write_stdout(report.describe(best, names, judged)) catch e {
    fail Failure.write_failed("the plan wasn't all printed: {e}")
  }

  if judged.is_optimal() { 0 } else { 3 }
}

fn search(cargo: Cargo, start: Progress, options: Options) -> Progress {
  settings = crew.Settings {
    threads: options.threads else cores.count(),
    max_steps: options.max_steps,
  }

  (progress, tally) =
    tasks.limit_waits(options.time_limit else forever, () => crew.solve(cargo, start, settings))
  if options.stats { io.print_error(report.describe_tally(tally)) }
  progress
}

fn complain(exit_code: u8, message: Str) -> u8 {
  io.report(exit_code, "truckload: {system.unquoted_line(message)}")
}

fn main() -> u8 {
  options = cli.read<Options>("truckload") catch e { return cli.report(e) }
  run(options) catch failure {
    match failure {
      :bad_input(message) => complain(2, message)
      :write_failed(message) => complain(1, message)
    }
  }
}
