// truckload PALLETS --weight KG --bays N
//
// Fits the day's pallets into as few trucks as possible, and prints the plan. An interrupted search
// is saved, and the same command carries on from there.
import cli
import cores
import io
import sockets
import system
import tasks
import ./cargo { Amount, Cargo, Load }
import ./crew
import ./even
import ./exchange { Progress, Tally }
import ./help
import ./manifest { Manifest }
import ./plan { Plan }
import ./prices
import ./report
import ./save
import ./verdict { Verdict }

// Fits pallets into as few trucks as possible.
data Options {
  pallets: cli.FileOrDash,     // CSV with the columns pallet, weight and optionally bays
  weight: Amount,              // the most that a truck can carry
  bays: Amount,                // how many bays a truck has
  together: Text?,             // keep each order on one truck, going by this column
  even: Bool,                  // move pallets between the trucks to even out their weights
  threads: crew.ThreadCount?,  // how many threads search, if not one for each core
  time_limit: Duration?,       // stop searching after this long, such as 30s or 5m
  max_steps: Size?,            // stop searching after about N steps
  save: cli.File?,             // where to keep an unfinished search, if not in this folder
  stats: Bool,                 // say how the work was shared, on standard error
}

Options is cli.Cli {
  pallets as "PALLETS"
  weight as "-w --weight KG"
  bays as "-b --bays"
  together as "--together COLUMN"
  threads as "-j --threads"
  time_limit as "-t --time-limit"
}

// Each holds the message for the user.
type Failure = bad_input(Text) | write_failed(Text)

// Where the search is kept, and how messages name that.
type SaveFile { path: Path, name: Text }

fn main() -> u8 {
  // Unless it only answers the command line, as for --help, 0 is the code that `run` gave.
  claim if result == 0 { cli.report called or run returned 0 }

  options = cli.read<Options>("truckload") catch e { return cli.report(e) }
  run(options) catch failure {
    match failure {
      :bad_input(message) => say(2, message)
      :write_failed(message) => say(1, message)
    }
  }
}

// Returns the exit code.
fn run(options: Options) -> u8 {
  // A saved search is only removed once its plan has been printed and called optimal.
  claim before io.remove(_, _) { last print_plan returned judged and judged.is_optimal() }

  // It begins with all that was saved, or else with the whole tree.
  claim before help.prepare(day, begun) {
    last read_saved(_, read_for) returned earlier
      and read_for == day
      and begun == (earlier else crew.first_progress(day))
  }

  // The search carries on from there.
  claim before crew.solve(day, begun, _, _) {
    last help.prepare(prepared_for, _) returned prepared
      and prepared_for == day
      and begun == prepared.progress
  }

  // It prints the day that it read, as the search left it, or as the help did if there's no search.
  claim before print_plan(listed, printed, is_evened) {
    is_evened == options.even
      and last read_manifest returned input
      and identical(input, listed)
      and last help.prepare(prepared_for, _) returned prepared
      and prepared_for == listed.cargo_to_search()
      and if crew.solve called {
        last crew.solve returned reached and printed == reached.0
      } else {
        printed == prepared.progress
      }
  }

  // It saves where the same command will look.
  claim before write_saved(saved_in, _, _) {
    last read_saved(read_from, _) returned _ and saved_in.path == read_from.path
  }

  // It only says that the search is saved if the latest save worked, and had what was printed.
  claim before say(_, _) {
    last write_saved(_, saved_for, saved) returned _
      and last print_plan(listed, printed, _) returned _
      and saved_for == listed.cargo_to_search()
      and saved == printed
  }

  // It only ends with 0 after it has printed a plan and called it optimal.
  claim if succeeds and result == 0 { last print_plan returned judged and judged.is_optimal() }

  today = read_manifest(options)
  cargo = today.cargo_to_search()
  file = save_file(options, cargo)
  saved = read_saved(file, cargo)
  is_resumed = saved is not none
  start = help.prepare(cargo, saved else crew.first_progress(cargo))

  // Often the first plan is optimal, and there's nothing to search or to save.
  uses_file = is_resumed or start.needs_search
  (progress, save_failure) = if uses_file {
    search_and_save(file, cargo, start, options)
  } else {
    print_stats(Tally {}, options)
    (take start.progress, none)
  }

  // The plan is of use even if the search couldn't be saved.
  judged = print_plan(today, progress, options.even)
  if save_failure is some(failure) { fail failure }
  if not judged.is_optimal() {
    return say(3, "the search is saved in {file.name}. Run the same command to carry on")
  }

  if uses_file {
    io.remove(file.path) catch e { fail Failure.write_failed("can't remove {e}") }
  }

  0
}

fn read_manifest(options: Options) -> Manifest {
  claim if succeeds { (result.lots is none) == (options.together is none) }

  if options.together is some(column) and not manifest.can_hold_orders(column) {
    fail Failure.bad_input("--together must name a column other than pallet, weight and bays")
  }

  contents = io.reader_or_stdin(options.pallets.path()).read_all() catch e {
    fail Failure.bad_input("{e}")
  }

  text = contents.utf8() else fail Failure.bad_input("the list of pallets isn't UTF-8")
  limits = Load { weight: options.weight, bays: options.bays }
  manifest.parse(text, limits, options.together) catch e {
    fail Failure.bad_input("line {e.line}: {e.message}")
  }
}

// The usual name depends on the cargo, so one day's search never gets in the way of another's.
fn save_file(options: Options, cargo: Cargo) -> SaveFile {
  if options.save is some(named) { return SaveFile { path: named.path(), name: named.text() } }
  id = save.tree_id(cargo).first_bytes(12)
  SaveFile { path: "truckload-{id}.save", name: "truckload-{id}.save" }
}

// Any other file that's there is refused, so that it won't be overwritten.
fn read_saved(file: SaveFile, cargo: Cargo) -> Progress? {
  // It returns what's in the file, and only starts afresh if there's none to read.
  claim if succeeds {
    if result is some(progress) {
      any io.read(path, _) returned contents {
        path == file.path and save.decode(cargo, contents) == progress
      }
    } else {
      io.read failed io.Error { reason: :missing, .. }
    }
  }

  contents = io.read(file.path) catch e {
    if e.reason is :missing { return none }
    fail Failure.bad_input("{e}")
  }

  save.decode(cargo, contents) catch problem {
    fail Failure.bad_input("{file.name} {problem.message}. Remove it, or name another with --save")
  }
}

// This works after a signal too, however long ago that was.
fn write_saved(file: SaveFile, cargo: Cargo, progress: Progress) {
  claim if succeeds {
    any io.save(path, contents, is_durable) returned _ {
      path == file.path and contents == save.encode(cargo, progress) and is_durable
    }
  }

  tasks.uncanceled(forever, () => io.save(file.path, save.encode(cargo, progress))) catch e {
    fail Failure.write_failed("can't save the search: {e}")
  }
}

// Returns how far the search got, and why that couldn't be saved, if it couldn't.
fn search_and_save(
  file: SaveFile,
  cargo: Cargo,
  start: help.Start,
  options: Options,
) -> (Progress, Failure?) {
  proved require prices.are_for(start.prices, cargo)

  // Stopping has no deadline, since missing one would lose the run's work. A second Ctrl-C still
  // ends the program at once.
  var save_failure: Failure? = none
  (progress, signal) = sockets.until_signal([:int, :term, :hup], forever, () => {
    // Saving now shows whether that's going to work, before there's a long search to lose.
    write_saved(file, cargo, start.progress)
    (reached, tally) = search(cargo, start, options)
    write_saved(file, cargo, reached) catch e { save_failure = e }
    print_stats(tally, options)
    reached
  })

  // Shells expect a program to end by the signal that it received. This takes effect after main.
  if signal is some(received) { Signals.exit_with_signal(received) }
  (progress, save_failure)
}

fn search(cargo: Cargo, start: help.Start, options: Options) -> (Progress, Tally) {
  proved require prices.are_for(start.prices, cargo)

  threads = options.threads else cores.count()
  settings = crew.Settings { threads, max_steps: options.max_steps }
  time_limit = options.time_limit else forever
  tasks.limit_waits(time_limit, () => crew.solve(cargo, start.progress, settings, start.prices))
}

fn print_stats(tally: Tally, options: Options) {
  if options.stats { io.print_error(report.describe_tally(tally)) }
}

fn print_plan(day: Manifest, progress: Progress, is_evened: Bool) -> Verdict {
  // It prints the search's best plan, once that has passed the check, and the verdict on it.
  // Evening has no say in the verdict.
  claim if succeeds {
    Plan.checked(day.cargo_to_search(), progress.best) is some(best)
      and result == verdict.judge(best, progress.open)
      and io.printed() == report.listing(
        day.unpack(if is_evened { even.even_out(best) } else { best }),
        day.names.added,
        day.lots,
        result,
      )
  }

  best = best_plan(day.cargo_to_search(), progress)
  judged = verdict.judge(best, progress.open)

  // It's evened before it's unpacked, so that an order or a part only moves whole.
  chosen = if is_evened { even.even_out(best) } else { best }
  report.print(day.unpack(chosen), day.names, day.lots, judged) catch e {
    fail Failure.write_failed("the plan wasn't all printed: {e}")
  }

  judged
}

fn best_plan(cargo: Cargo, progress: Progress) -> Plan {
  Plan.checked(cargo, progress.best) else panic("the search only makes plans that fit")
}

// Prints a line on standard error, and returns the exit code.
fn say(exit_code: u8, message: Str) -> u8 {
  io.report(exit_code, "truckload: {system.unquoted_line(message)}")
}
