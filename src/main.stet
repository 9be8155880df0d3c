// truckload PALLETS --weight KG --bays N
//
// Fits the day's pallets into as few trucks as possible, and prints the plan.
import cli
import cores
import io
import system
import ./cargo { Amount, Load }
import ./crew
import ./manifest { Manifest }
import ./plan { Plan }
import ./report

// Fits pallets into as few trucks as possible.
data Options {
  pallets: cli.FileOrDash,     // CSV with the columns pallet, weight and optionally bays
  weight: Amount,              // the most that a truck can carry
  bays: Amount,                // how many bays a truck has
  threads: crew.ThreadCount?,  // how many threads search (default: one for each core)
  stats: Bool,                 // say how the work was shared, on standard error
}

Options is cli.Cli {
  pallets as "PALLETS", weight as "-w --weight KG", bays as "-b --bays", threads as "-j --threads"
}

// Each holds the message for the user.
type Failure = bad_input(Text) | write_failed(Text)

fn read_manifest(options: Options) -> Manifest {
  contents = io.reader_or_stdin(options.pallets.path()).read_all() catch e {
    fail Failure.bad_input("{e}")
  }

  text = contents.utf8() else fail Failure.bad_input("the list of pallets isn't UTF-8")
  manifest.parse(text, Load { weight: options.weight, bays: options.bays }) catch e {
    fail Failure.bad_input("line {e.line}: {e.message}")
  }
}

fn run(options: Options) {
  Manifest { names, cargo } = read_manifest(options)
  settings = crew.Settings { threads: options.threads else cores.count() }
  (progress, tally) = crew.solve(cargo, crew.first_progress(cargo), settings)
  if options.stats { io.print_error(report.describe_tally(tally)) }

  best = Plan.checked(cargo, progress.best) else panic("the search only makes plans that fit")
  io.write_stdout(report.describe(best, names, progress.open.size)) catch e {
    fail Failure.write_failed("the plan wasn't all printed: {e}")
  }
}

fn complain(exit_code: u8, message: Str) -> u8 {
  io.report(exit_code, "truckload: {system.unquoted_line(message)}")
}

fn main() -> u8 {
  options = cli.read<Options>("truckload") catch e { return cli.report(e) }
  run(options) catch failure {
    return match failure {
      :bad_input(message) => complain(2, message)
      :write_failed(message) => complain(1, message)
    }
  }

  0
}
