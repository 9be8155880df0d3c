// These tests run the real main on a simulated machine. Those in scenes/ do too, with a file for
// each feature.
import server/scenarios { CommandResult, run_command, start_command }
import ./scenes/helpers { expect_plan, last_line, puzzle, refusal }

const day =
  "pallet,weight,bays\nale,400,1\nstout,400,2\ncola,300,1\ntonic,300,1\nsoda,300,1\nwater,300,1\n"

const day_plan = """
  Truck 1: 1000 of 1000 kg, 4 of 4 bays
     400 kg  2 bays  stout
     300 kg  1 bay   cola
     300 kg  1 bay   tonic

  Truck 2: 1000 of 1000 kg, 3 of 4 bays
     400 kg  1 bay   ale
     300 kg  1 bay   soda
     300 kg  1 bay   water

  6 pallets in 2 trucks. Optimal: it meets the lower bound.

  """

// By the totals these would fit in two trucks, but pallet a can't share with b or c, nor b with c.
const awkward = "pallet,weight,bays\na,600,2\nb,500,2\nc,500,3\n"

// Each scene begins with the files "day", "awkward" and "puzzle".
pub fn with_tool(scene: fn()) {
  scenarios.run(
    main,
    autostart: false,
    files: [("day", day), ("awkward", awkward), ("puzzle", puzzle())],
    scene,
  )
}

test "it prints each truck's pallets" with scenarios {
  with_tool(() => {
    expect run_command("day --weight 1000 --bays 4") == CommandResult { stdout: day_plan }
    expect run_command("- -w 1000 -b 4", input: day) == CommandResult { stdout: day_plan }
  })
}

test "a plan above the lower bound is optimal once the search is over" with scenarios {
  with_tool(() => {
    result = run_command("awkward -w 1000 -b 4")
    expect result.exit_code == 0
    expect last_line(result)
      == "3 pallets in 3 trucks. Optimal: every other branch was finished or ruled out."
  })
}

test "a plan that a search shows to be optimal is printed in full" with scenarios {
  with_tool(() => {
    expected = """
      Truck 1: 600 of 1000 kg, 2 of 4 bays
         600 kg  2 bays  ale

      Truck 2: 500 of 1000 kg, 3 of 4 bays
         500 kg  3 bays  stout

      Truck 3: 500 of 1000 kg, 2 of 4 bays
         500 kg  2 bays  cola

      3 pallets in 3 trucks. Optimal: every other branch was finished or ruled out.

      """

    list = "pallet,weight,bays\nale,600,2\ncola,500,2\nstout,500,3\n"
    expect_plan(list, "--weight 1000 --bays 4", expected)
  })
}

test "a day with no pallets needs no trucks" with scenarios {
  with_tool(() => {
    expect run_command("- -w 1 -b 1", input: "pallet,weight\n")
      == CommandResult { stdout: "0 pallets in 0 trucks. Optimal: it meets the lower bound.\n" }
  })
}

test "bad input is refused" with scenarios {
  with_tool(() => {
    expect run_command("day -w 399 -b 4")
      == refusal("line 2: pallet ale doesn't fit in an empty truck")
    expect run_command("x -w 1 -b 1") == refusal("\"x\": no such file or folder")
    expect run_command("- -w 1 -b 1", input: [0xff]) == refusal("the list of pallets isn't UTF-8")
    expect run_command(each("day -w 0 -b 4", "day -w 1000")).exit_code == 2
  })
}

test "the first mistake in a list is the one that's reported" with scenarios {
  with_tool(() => {
    list = "pallet,weight\nale,400\ncola,300\n ale ,200\nsoda,heavy\n"
    expect run_command("- --weight 1000 --bays 4", input: list)
      == refusal("line 4: pallet ale is listed twice")
  })
}

test "a plan that can't be printed is a failure" with scenarios {
  with_tool(() => {
    process = start_command("day -w 1000 -b 4")
    process.close_output()
    expect process.wait_for_exit(1m) == 1
  })
}

test "it says how the work was shared" with scenarios {
  with_tool(() => {
    result = run_command("awkward -w 1000 -b 4 --threads 1 --stats")
    expect result.stderr.starts_with("steps: 1\nhandoffs: 0\n")
    expect run_command(each("day -w 1000 -b 4 -j 0", "day -w 1000 -b 4 -j 257")).exit_code == 2
  })
}
