// truckload PALLETS --weight KG --bays N
//
// Fits the day's pallets into as few trucks as possible, and prints the plan.
import cli
import io
import system
import ./bound
import ./cargo { Amount, Cargo, Load }
import ./manifest { Manifest }
import ./plan { Plan, Trucks }
import ./report
import ./search { Search }

// Fits pallets into as few trucks as possible.
data Options {
  pallets: cli.FileOrDash,  // CSV with the columns pallet, weight and optionally bays
  weight: Amount,           // the most that a truck can carry
  bays: Amount,             // how many bays a truck has
}

Options is cli.Cli {
  pallets as "PALLETS", weight as "-w --weight KG", bays as "-b --bays"
}

// Each holds the message for the user.
type Failure = bad_input(Text) | write_failed(Text)

fn read_manifest(options: Options) -> Manifest {
  contents = io.reader_or_stdin(options.pallets.path()).read_all() catch e {
    fail Failure.bad_input("{e}")
  }

  text = contents.utf8() else fail Failure.bad_input("the list of pallets isn't UTF-8")
  manifest.parse(text, Load { weight: options.weight, bays: options.bays }) catch e {
    fail Failure.bad_input("line {e.line}: {e.message}")
  }
}

fn solve(cargo: Cargo) -> Trucks {
  lower_bound = bound.lower_bound(cargo)
  var best = search.first_plan(cargo), tree = Search.new(cargo), has_more = true
  tree.aim_below(best.size)
  while has_more and best.size > lower_bound {
    has_more = tree.run(4096)
    if tree.take_plan() is some(better) { best = better }
  }

  best
}

fn run(options: Options) {
  Manifest { names, cargo } = read_manifest(options)
  best = Plan.checked(cargo, solve(cargo)) else panic("the search only makes plans that fit")
  io.write_stdout(report.describe(best, names, 0)) catch e {
    fail Failure.write_failed("the plan wasn't all printed: {e}")
  }
}

fn complain(exit_code: u8, message: Str) -> u8 {
  io.report(exit_code, "truckload: {system.unquoted_line(message)}")
}

fn main() -> u8 {
  options = cli.read<Options>("truckload") catch e { return cli.report(e) }
  run(options) catch failure {
    return match failure {
      :bad_input(message) => complain(2, message)
      :write_failed(message) => complain(1, message)
    }
  }

  0
}
