// Stopping a search, saving it and carrying on.
import unix { SignalKind }
import server/scenarios {
  read_file, read_file_bytes, run_command, set_disk_fault, start_command, wait, write_file,
}
import ../crew
import ../main { with_tool }
import ../samples
import ../save
import ./helpers { csv_of, expect_plan, five_trucks, last_line, puzzle, refusal, steps_in }

test "a search that's cut short prints its best plan, and doesn't call it optimal" with scenarios {
  with_tool(() => {
    result = run_command("puzzle -w 100 -b 26 {each("--max-steps 2", "--max-steps 0")}")
    expect result.exit_code == 3
    expect last_line(result) == "14 pallets in 6 trucks. Best so far: the lower bound is 5."
  })
}

test "a stopped search is refused for other trucks, and finished for its own" with scenarios {
  with_tool(() => {
    stopped = """
      Truck 1: 830 of 1000 kg, 2 of 4 bays
         420 kg  1 bay   ale
         410 kg  1 bay   stout

      Truck 2: 900 of 1000 kg, 3 of 4 bays
         320 kg  1 bay   cola
         300 kg  1 bay   tonic
         280 kg  1 bay   water

      Truck 3: 270 of 1000 kg, 1 of 4 bays
         270 kg  1 bay   soda

      6 pallets in 3 trucks. Best so far: the lower bound is 2.

      """

    finished = """
      Truck 1: 1000 of 1000 kg, 3 of 4 bays
         420 kg  1 bay   ale
         300 kg  1 bay   tonic
         280 kg  1 bay   water

      Truck 2: 1000 of 1000 kg, 3 of 4 bays
         410 kg  1 bay   stout
         320 kg  1 bay   cola
         270 kg  1 bay   soda

      6 pallets in 2 trucks. Optimal: it meets the lower bound.

      """

    list = "pallet,weight\nsoda,270\nale,420\ntonic,300\nstout,410\ncola,320\nwater,280\n"
    write_file("day.csv", list)
    options = "--bays 4 --save day.save"
    first = run_command("day.csv --weight 1000 {options} --threads 1 --max-steps 0")
    expect first.exit_code == 3 and first.stdout == stopped
    expect first.stderr.contains("the search is saved in day.save")

    other = run_command("day.csv --weight 1001 {options}")
    expect other.exit_code == 2 and other.stdout == ""
    expect other.stderr.contains("day.save was saved for other pallets or trucks")

    expect_plan(list, "--weight 1000 {options} --threads 3", finished)
  })
}

test "the same command carries on from the saved search, and removes it at the end" with scenarios {
  with_tool(() => {
    command = "puzzle -w 100 -b 26 --max-steps 10 -j {each(1, 3)}"
    name = "truckload-{save.tree_id(samples.puzzle_cargo()).first_bytes(12)}.save"
    var result = run_command(command), runs = 1
    while result.exit_code == 3 and runs < 100 {
      expect result.stderr
        == "truckload: the search is saved in {name}. Run the same command to carry on\n"
      expect read_file_bytes(name) is not none
      result = run_command(command)
      runs += 1
    }

    expect runs > 1 and result.exit_code == 0 and last_line(result) == five_trucks
    expect read_file_bytes(name) is none
  })
}

test "a file that isn't this search's is left as it is" with scenarios {
  with_tool(() => {
    advice = "Remove it, or name another with --save"
    expect run_command("puzzle -w 100 -b 26 --save puzzle")
      == refusal("puzzle isn't a saved search. {advice}")
    expect read_file("puzzle") == puzzle()

    expect run_command("puzzle -w 100 -b 26 --save s --max-steps 1").exit_code == 3
    saved = read_file_bytes("s") else panic("it was saved")
    expect run_command("puzzle -w 101 -b 26 --save s")
      == refusal("s was saved for other pallets or trucks, or by another version. {advice}")
    expect read_file_bytes("s") == saved

    write_file("s", saved[..saved.size - 1])
    expect run_command("puzzle -w 100 -b 26 --save s") == refusal("s is damaged. {advice}")
  })
}

test "a search that couldn't be saved isn't begun" with scenarios {
  with_tool(() => {
    result = run_command("puzzle -w 100 -b 26 --save missing/s")
    expect result.exit_code == 1 and result.stdout == ""
    expect result.stderr.starts_with("truckload: can't save the search: ")

    // The first plan is optimal here, so there's nothing to save.
    set_disk_fault(:full, optional: true)
    expect run_command("puzzle -w 1000 -b 26").exit_code == 0
  })
}

test "a finished search is kept until its plan has been printed" with scenarios {
  with_tool(() => {
    process = start_command("puzzle -w 100 -b 26 --save s")
    process.close_output()
    expect process.wait_for_exit(1m) == 1
    expect last_line(run_command("puzzle -w 100 -b 26 --save s --max-steps 0")) == five_trucks
  })
}

test "after a kill, a power loss or a failing disk, the search can still be finished"
    with scenarios {
  with_tool(() => {
    command = "puzzle -w 100 -b 26 --save s -j 1"
    _ = run_command("{command} --max-steps 10")
    before = read_file_bytes("s")
    result = simulate(() => run_command("{command} --max-steps 10"))

    // It doesn't say that the search is saved unless it is.
    if result.exit_code == 3 {
      expect read_file_bytes("s") is some(after) and after != before
    }

    expect last_line(run_command(command)) == five_trucks
  })
}

test "Ctrl-C saves the search on a slow disk too" with scenarios {
  with_tool(() => {
    set_disk_fault(:slow(6s))
    process = start_command("puzzle -w 100 -b 26 --save s --max-steps 10")
    wait(1s)
    process.signal(:int)
    expect process.wait_for_exit(1m) == 130
    expect process.stderr()
      == "truckload: the search is saved in s. Run the same command to carry on\n"
  })
}

type SyncSeconds = Int where 1 <= it <= 120
type Percent = Int where 1 <= it <= 99

// A run syncs four times, so the signal comes during its first save or its last.
test "whenever a signal comes, and however long stopping takes, the run's steps are kept" (
  sync: SyncSeconds,
  moment: Percent,
) with scenarios {
  with_tool(() => {
    write_file("tight", csv_of(samples.tight_cargo()))
    command = "tight -w 100 -b 26 --stats -j 1"
    all_steps = steps_in(run_command(command).stderr) else panic("it has --stats")

    set_disk_fault(:slow(1s * sync))
    process = start_command("{command} --max-steps 10")
    wait(4s * sync * moment / 100)
    (signal, exit_code) = each((SignalKind.int, 130), (:term, 143), (:hup, 129))
    process.signal(signal)
    expect process.wait_for_exit(10m) == exit_code
    expect process.stdout().ends_with("Best so far: the lower bound is 5.\n")
    expect steps_in(process.stderr()) == 10

    set_disk_fault(:ok)
    expect steps_in(run_command(command).stderr) == all_steps - 10
  })
}

test "a second Ctrl-C doesn't wait for the save" with scenarios {
  with_tool(() => {
    set_disk_fault(:slow(1m))
    process = start_command("puzzle -w 100 -b 26")
    for _ in 0..2 {
      wait(1s)
      process.signal(:int)
    }

    expect process.wait_for_exit(1s) == 130 and process.stdout() == ""
  })
}

test "a day that's settled before the search needs no file" with scenarios {
  with_tool(() => {
    write_file("hard", csv_of(samples.hard_cargo()))
    write_file("usual", csv_of(samples.usual_cargo()))
    set_disk_fault(:full, optional: true)
    (command, ending) = each(
      ("hard -w 1000 -b 26", "62 trucks. Optimal: every other branch was finished or ruled out."),
      ("usual -w 3000 -b 6", "23 trucks. Optimal: it meets the lower bound."),
    )

    result = run_command("{command} --stats")
    expect result.exit_code == 0 and last_line(result).ends_with(ending)
    expect result.stderr.starts_with("steps: 0\n")
  })
}

test "the help improves a saved search's plan, and its file is then removed" with scenarios {
  with_tool(() => {
    cargo = samples.usual_cargo()
    write_file("usual", csv_of(cargo))
    write_file("s", save.encode(cargo, crew.first_progress(cargo)))
    expect run_command("usual -w 3000 -b 6 --save s --max-steps 0").exit_code == 0
    expect read_file_bytes("s") is none
  })
}
