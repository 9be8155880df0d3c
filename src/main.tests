// These tests run the real main on a simulated machine. Those in scenes/ do too, with a file for
// each feature.
import server/scenarios {
  CommandResult, read_file, read_file_bytes, run_command, set_disk_fault, start_command, wait,
  write_file,
}
import ./samples
import ./scenes/helpers {
  csv_of, csv_with_orders, expect_whole_orders, five_trucks, last_line, printed_trucks, puzzle,
  refusal, steps_in,
}

const day =
  "pallet,weight,bays\nale,400,1\nstout,400,2\ncola,300,1\ntonic,300,1\nsoda,300,1\nwater,300,1\n"

const day_plan = """
  Truck 1: 1000 of 1000 kg, 4 of 4 bays
     400 kg  2 bays  stout
     300 kg  1 bay   cola
     300 kg  1 bay   tonic

  Truck 2: 1000 of 1000 kg, 3 of 4 bays
     400 kg  1 bay   ale
     300 kg  1 bay   soda
     300 kg  1 bay   water

  6 pallets in 2 trucks. Optimal: it meets the lower bound.

  """

// By the totals these would fit in two trucks, but pallet a can't share with b or c, nor b with c.
const awkward = "pallet,weight,bays\na,600,2\nb,500,2\nc,500,3\n"

// Each scene begins with the files "day", "awkward" and "puzzle".
pub fn with_tool(scene: fn()) {
  scenarios.run(
    main,
    autostart: false,
    files: [("day", day), ("awkward", awkward), ("puzzle", puzzle())],
    scene,
  )
}

test "it prints each truck's pallets" with scenarios {
  with_tool(() => {
    expect run_command("day --weight 1000 --bays 4") == CommandResult { stdout: day_plan }
    expect run_command("- -w 1000 -b 4", input: day) == CommandResult { stdout: day_plan }
  })
}

test "a plan above the lower bound is optimal once the search is over" with scenarios {
  with_tool(() => {
    result = run_command("awkward -w 1000 -b 4")
    expect result.exit_code == 0
    expect last_line(result)
      == "3 pallets in 3 trucks. Optimal: every other branch was finished or ruled out."
  })
}

test "a day with no pallets needs no trucks" with scenarios {
  with_tool(() => {
    expect run_command("- -w 1 -b 1", input: "pallet,weight\n")
      == CommandResult { stdout: "0 pallets in 0 trucks. Optimal: it meets the lower bound.\n" }
  })
}

test "bad input is refused" with scenarios {
  with_tool(() => {
    expect run_command("day -w 399 -b 4")
      == refusal("line 2: pallet ale doesn't fit in an empty truck")
    expect run_command("x -w 1 -b 1") == refusal("\"x\": no such file or folder")
    expect run_command("- -w 1 -b 1", input: [0xff]) == refusal("the list of pallets isn't UTF-8")
    expect run_command(each("day -w 0 -b 4", "day -w 1000")).exit_code == 2
  })
}

test "a plan that can't be printed is a failure" with scenarios {
  with_tool(() => {
    process = start_command("day -w 1000 -b 4")
    process.close_output()
    expect process.wait_for_exit(1m) == 1
  })
}

test "it says how the work was shared" with scenarios {
  with_tool(() => {
    result = run_command("awkward -w 1000 -b 4 --threads 1 --stats")
    expect result.stderr.starts_with("steps: 1\nhandoffs: 0\n")
    expect run_command(each("day -w 1000 -b 4 -j 0", "day -w 1000 -b 4 -j 257")).exit_code == 2
  })
}

test "with --together, a truck's pallets are listed under their orders" with scenarios {
  with_tool(() => {
    list = """
      pallet,weight,bays,customer
      ale,500,1,Crown
      soda,200,1,
      porter,500,2,Crown
      cola,300,1,Crown
      tonic,100,1,Anchor
      stout,400,1,Anchor

      """

    expected = """
      Truck 1: 1000 of 1000 kg, 3 of 4 bays
        Order Crown (part 1 of 2): 1000 kg, 3 bays
           500 kg  1 bay   ale
           500 kg  2 bays  porter

      Truck 2: 1000 of 1000 kg, 4 of 4 bays
        Order Crown (part 2 of 2): 300 kg, 1 bay
           300 kg  1 bay   cola
        Order Anchor: 500 kg, 2 bays
           100 kg  1 bay   tonic
           400 kg  1 bay   stout
        No order: 200 kg, 1 bay
           200 kg  1 bay   soda

      6 pallets in 2 trucks. Optimal: it meets the lower bound.

      """

    write_file("day.csv", list)
    expect run_command("day.csv --weight 1000 --bays 4 --together customer")
      == CommandResult { stdout: expected }
  })
}

test "orders stay whole though that takes another truck" with scenarios {
  with_tool(() => {
    list = """
      Order No,pallet,weight
      17,a,300
      9,b,300
      204,c,300
      204,d,300
      9,e,300
      17,f,300

      """

    expected = """
      Truck 1: 600 of 1000 kg, 2 of 4 bays
        Order 17: 600 kg, 2 bays
           300 kg  1 bay   a
           300 kg  1 bay   f

      Truck 2: 600 of 1000 kg, 2 of 4 bays
        Order 9: 600 kg, 2 bays
           300 kg  1 bay   b
           300 kg  1 bay   e

      Truck 3: 600 of 1000 kg, 2 of 4 bays
        Order 204: 600 kg, 2 bays
           300 kg  1 bay   c
           300 kg  1 bay   d

      6 pallets in 3 trucks. Optimal: it meets the lower bound.

      """

    write_file("day.csv", list)
    expect run_command("day.csv --weight 1000 --bays 4 --together orderno --threads 3")
      == CommandResult { stdout: expected }
  })
}

test "two parts of an order may share a truck" with scenarios {
  with_tool(() => {
    list = """
      pallet,weight,customer
      a,600,Depot
      b,700,Depot
      c,300,Depot
      d,400,Depot
      e,250,Swan
      f,750,Swan

      """

    expected = """
      Truck 1: 1000 of 1000 kg, 2 of 4 bays
        Order Depot (part 1 of 3): 600 kg, 1 bay
           600 kg  1 bay   a
        Order Depot (part 3 of 3): 400 kg, 1 bay
           400 kg  1 bay   d

      Truck 2: 1000 of 1000 kg, 2 of 4 bays
        Order Depot (part 2 of 3): 1000 kg, 2 bays
           700 kg  1 bay   b
           300 kg  1 bay   c

      Truck 3: 1000 of 1000 kg, 2 of 4 bays
        Order Swan: 1000 kg, 2 bays
           250 kg  1 bay   e
           750 kg  1 bay   f

      6 pallets in 3 trucks. Optimal: it meets the lower bound.

      """

    write_file("day.csv", list)
    expect run_command("day.csv --weight 1000 --bays 4 --together Customer")
      == CommandResult { stdout: expected }
  })
}

test "an order is cut by its bays too" with scenarios {
  with_tool(() => {
    list = """
      pallet,weight,bays,customer
      k1,900,4,Depot
      k2,800,4,Depot
      k3,700,3,Depot
      k4,50,2,Depot
      m1,1200,5,Swan
      m2,60,2,

      """

    expected = """
      Truck 1: 1760 of 8000 kg, 10 of 10 bays
        Order Depot (part 1 of 2): 1700 kg, 8 bays
           900 kg   4 bays  k1
           800 kg   4 bays  k2
        No order: 60 kg, 2 bays
            60 kg   2 bays  m2

      Truck 2: 1950 of 8000 kg, 10 of 10 bays
        Order Depot (part 2 of 2): 750 kg, 5 bays
           700 kg   3 bays  k3
            50 kg   2 bays  k4
        Order Swan: 1200 kg, 5 bays
          1200 kg   5 bays  m1

      6 pallets in 2 trucks. Optimal: it meets the lower bound.

      """

    write_file("day.csv", list)
    expect run_command("day.csv --weight 8000 --bays 10 --together customer")
      == CommandResult { stdout: expected }
  })
}

test "orders' names are compared exactly, less the spaces around them" with scenarios {
  with_tool(() => {
    list = """
      pallet,weight,customer
      w,400, 
      a,300, Crown 
      b,350,crown
      x,300,
      c,300,Crown
      d,350,crown

      """

    expected = """
      Truck 1: 1000 of 1000 kg, 3 of 4 bays
        Order Crown: 600 kg, 2 bays
           300 kg  1 bay   a
           300 kg  1 bay   c
        No order: 400 kg, 1 bay
           400 kg  1 bay   w

      Truck 2: 1000 of 1000 kg, 3 of 4 bays
        Order crown: 700 kg, 2 bays
           350 kg  1 bay   b
           350 kg  1 bay   d
        No order: 300 kg, 1 bay
           300 kg  1 bay   x

      6 pallets in 2 trucks. Optimal: it meets the lower bound.

      """

    write_file("day.csv", list)
    expect run_command("day.csv --weight 1000 --bays 4 --together customer")
      == CommandResult { stdout: expected }
  })
}

test "--together is refused if it's blank or names a pallet's own column, whatever the list holds"
    with scenarios {
  with_tool(() => {
    column = each("Weight", "pallet", "'B ays'", "''", "' \u{200b}'")
    message = "--together must name a column other than pallet, weight and bays"
    command = "-w 1000 -b 4 --together {column}"
    expect run_command("- {command}", input: "pallet,weight\nale,300\n") == refusal(message)
    expect run_command("- {command}", input: [0xff]) == refusal(message)
    expect run_command("missing {command}") == refusal(message)
  })
}

test "a list whose orders can't be read is refused" with scenarios {
  with_tool(() => {
    (column, input, message) = each(
      ("Customer", "pallet,weight,client\n", "line 1: no column is called \"Customer\""),
      ("customer", "pallet,weight,customer,Customer\n", "line 1: two columns have the same name"),
      (
        "customer",
        "pallet,weight,customer\nale,300,Crown\nstout,200,Red\tLion\n",
        "line 3: the order's name has a control character",
      ),
      (
        "customer",
        "pallet,weight,customer\nale,1001,Crown\n",
        "line 2: pallet ale doesn't fit in an empty truck",
      ),
    )

    expect run_command("- -w 1000 -b 4 --together {column}", input: input) == refusal(message)
  })
}

test "every plan keeps the orders whole, and the last has as few trucks as can be" (seed: u64)
    with scenarios {
  with_tool(() => {
    cargo = samples.small_cargo(seed)
    orders = samples.drawn_orders(seed, cargo)
    write_file("day.csv", csv_with_orders(cargo, orders))
    command = "day.csv -w {cargo.limits.weight} -b {cargo.limits.bays} --together customer -j 3"
    _ = expect_whole_orders(run_command("{command} --max-steps 0"), cargo, orders)
    result = run_command(command)
    expect result.exit_code == 0
    expect expect_whole_orders(result, cargo, orders)
      == samples.fewest_trucks(samples.plain_merged(cargo, orders))
  })
}

// Makes each pallet an order of two, whose second rows come after all the first ones.
fn in_halves(cargo: Cargo, customer: Str) -> (Cargo, List<Text>) {
  firsts = cargo.pallets.map(load => Load { weight: load.weight / 2, bays: 1 })
  seconds = cargo.pallets.map(load => Load { weight: load.weight - load.weight / 2, bays: 1 })
  orders = List.filled_by(cargo.pallets.size, i => "{customer} {i}")
  (Cargo { limits: cargo.limits, pallets: firsts + seconds.reversed() }, orders + orders.reversed())
}

test "orders are planned in just the steps that they'd take as pallets" with scenarios {
  with_tool(() => {
    (cargo, orders) = in_halves(each(samples.tight_cargo(), samples.hard_cargo()), "Crown")
    write_file("orders", csv_with_orders(cargo, orders))
    write_file("merged", csv_of(samples.plain_merged(cargo, orders)))
    options = "-w {cargo.limits.weight} -b 26 -j 1 --stats {each("", "--max-steps 10")}"
    together = run_command("orders {options} --together customer --save a")
    merged = run_command("merged {options} --save b")
    expect together.exit_code == merged.exit_code
    expect steps_in(together.stderr) == steps_in(merged.stderr)
    expect last_line(together).cut(' ').1 == last_line(merged).cut(' ').1
    expect read_file_bytes("a") == read_file_bytes("b")
  })
}

test "a search of orders carries on though they're renamed" with scenarios {
  with_tool(() => {
    var runs = 0
    loop {
      runs += 1
      (cargo, orders) = in_halves(samples.puzzle_cargo(), "Name {runs}")
      write_file("day.csv", csv_with_orders(cargo, orders))
      result =
        run_command("day.csv -w 100 -b 26 --together customer --max-steps 10 -j {1 + runs % 3}")
      trucks = expect_whole_orders(result, cargo, orders)
      if result.exit_code == 0 {
        expect runs > 1 and trucks == 5
        break
      }

      expect result.exit_code == 3 and runs < 100
    }
  })
}

test "a search of orders isn't taken for one of other lots, and a refusal leaves it"
    with scenarios {
  with_tool(() => {
    (cargo, orders) = in_halves(samples.puzzle_cargo(), "Crown")
    list = csv_with_orders(cargo, orders)
    command = "- -w 100 -b 26 --save s --max-steps 1"
    expect run_command("{command} --together customer", input: list).exit_code == 3
    saved = read_file_bytes("s") else panic("it was saved")

    other = "s was saved for other pallets or trucks, or by another version. Remove it, or name another with --save"
    (option, input, message) = each(
      ("", list, other),
      ("--together customer", list.replace("Crown 13", ""), other),
      ("--together client", list, "line 1: no column is called \"client\""),
    )

    expect run_command("{command} {option}", input: input) == refusal(message)
    expect read_file_bytes("s") == saved
  })
}

test "--even moves a pallet to the lighter truck, and lists the plan by rows" with scenarios {
  with_tool(() => {
    usual = """
      Truck 1: 1000 of 1000 kg, 3 of 4 bays
         500 kg  1 bay   ale
         300 kg  1 bay   stout
         200 kg  1 bay   tonic

      Truck 2: 250 of 1000 kg, 2 of 4 bays
         150 kg  1 bay   soda
         100 kg  1 bay   cola

      5 pallets in 2 trucks. Optimal: it meets the lower bound.

      """

    evened = """
      Truck 1: 550 of 1000 kg, 3 of 4 bays
         100 kg  1 bay   cola
         300 kg  1 bay   stout
         150 kg  1 bay   soda

      Truck 2: 700 of 1000 kg, 2 of 4 bays
         500 kg  1 bay   ale
         200 kg  1 bay   tonic

      5 pallets in 2 trucks. Optimal: it meets the lower bound.

      """

    write_file(
      "day.csv",
      "pallet,weight,bays\ncola,100,1\nale,500,1\ntonic,200,1\nstout,300,1\nsoda,150,1\n",
    )
    command = "day.csv --weight 1000 --bays 4"
    expect run_command(command) == CommandResult { stdout: usual }
    expect run_command("{command} --even") == CommandResult { stdout: evened }
  })
}

fn expect_evened(list: Str, options: Str, expected: Str) {
  write_file("day.csv", list)
  expect run_command("day.csv --weight 1000 {options} --even") == CommandResult { stdout: expected }
}

test "--even only moves a pallet that there are bays for" with scenarios {
  with_tool(() => {
    expected = """
      Truck 1: 600 of 1000 kg, 4 of 5 bays
         150 kg  1 bay   cola
         450 kg  3 bays  crisps

      Truck 2: 500 of 1000 kg, 4 of 5 bays
         400 kg  1 bay   ale
         100 kg  3 bays  cups

      4 pallets in 2 trucks. Optimal: it meets the lower bound.

      """

    list = "pallet,weight,bays\ncola,150,1\nale,400,1\ncrisps,450,3\ncups,100,3\n"
    expect_evened(list, "--bays 5", expected)
  })
}

test "--even moves the earliest of two like pallets" with scenarios {
  with_tool(() => {
    expected = """
      Truck 1: 500 of 1000 kg, 2 of 4 bays
         400 kg  1 bay   tonic
         100 kg  1 bay   cups

      Truck 2: 600 of 1000 kg, 2 of 4 bays
         500 kg  1 bay   ale
         100 kg  1 bay   cola

      4 pallets in 2 trucks. Optimal: it meets the lower bound.

      """

    list = "pallet,weight,bays\ntonic,400,1\nale,500,1\ncola,100,1\ncups,100,1\n"
    expect_evened(list, "--bays 4", expected)
  })
}

test "--even takes from the earliest of two like trucks" with scenarios {
  with_tool(() => {
    expected = """
      Truck 1: 600 of 1000 kg, 2 of 4 bays
         300 kg  1 bay   soda
         300 kg  1 bay   water

      Truck 2: 600 of 1000 kg, 2 of 4 bays
         300 kg  1 bay   ale
         300 kg  1 bay   cola

      Truck 3: 900 of 1000 kg, 3 of 4 bays
         300 kg  1 bay   tonic
         300 kg  1 bay   stout
         300 kg  1 bay   porter

      7 pallets in 3 trucks. Optimal: it meets the lower bound.

      """

    list = "pallet,weight,bays\nsoda,300,1\nale,300,1\ncola,300,1\ntonic,300,1\nstout,300,1\nporter,300,1\nwater,300,1\n"
    expect_evened(list, "--bays 4", expected)
  })
}

test "--even lists the plan by rows though nothing moves" with scenarios {
  with_tool(() => {
    expected = """
      Truck 1: 600 of 1000 kg, 2 of 4 bays
         200 kg  1 bay   cups
         400 kg  1 bay   cola

      Truck 2: 1000 of 1000 kg, 2 of 4 bays
         600 kg  1 bay   ale
         400 kg  1 bay   stout

      4 pallets in 2 trucks. Optimal: it meets the lower bound.

      """

    list = "pallet,weight,bays\ncups,200,1\nale,600,1\nstout,400,1\ncola,400,1\n"
    expect_evened(list, "--bays 4", expected)
  })
}

test "--even leaves a pallet that weighs the difference or more" with scenarios {
  with_tool(() => {
    expected = """
      Truck 1: 980 of 1000 kg, 1 of 4 bays
         980 kg  1 bay   ale

      Truck 2: 700 of 1000 kg, 1 of 4 bays
         700 kg  1 bay   stout

      Truck 3: 350 of 1000 kg, 2 of 4 bays
         200 kg  1 bay   tonic
         150 kg  1 bay   cola

      4 pallets in 3 trucks. Optimal: it meets the lower bound.

      """

    list = "pallet,weight,bays\nale,980,1\nstout,700,1\ntonic,200,1\ncola,150,1\n"
    expect_evened(list, "--bays 4", expected)
  })
}

test "--even takes a day with no pallets" with scenarios {
  with_tool(() => {
    expected = "0 pallets in 0 trucks. Optimal: it meets the lower bound.\n"
    expect_evened("pallet,weight,bays\n", "--bays 4", expected)
  })
}

test "--even moves an order whole, where it would otherwise move ale alone" with scenarios {
  with_tool(() => {
    list = """
      pallet,weight,customer
      soda,150,
      ale,300,Crown
      stout,550,Swan
      cola,150,Crown
      tonic,250,Anchor

      """

    expected = """
      Truck 1: 700 of 1000 kg, 2 of 4 bays
        Order Swan: 550 kg, 1 bay
           550 kg  1 bay   stout
        No order: 150 kg, 1 bay
           150 kg  1 bay   soda

      Truck 2: 700 of 1000 kg, 3 of 4 bays
        Order Crown: 450 kg, 2 bays
           300 kg  1 bay   ale
           150 kg  1 bay   cola
        Order Anchor: 250 kg, 1 bay
           250 kg  1 bay   tonic

      5 pallets in 2 trucks. Optimal: it meets the lower bound.

      """

    expect_evened(list, "--bays 4 --together customer", expected)
  })
}

// Runs the command with and without --even, and returns both results in that order.
fn with_and_without_even(command: Str, cargo: Cargo) -> (CommandResult, CommandResult) {
  options = "-w {cargo.limits.weight} -b {cargo.limits.bays} -j 1 --stats"
  evened = run_command("{command} {options} --save a --even")
  usual = run_command("{command} {options} --save b")
  expect evened.exit_code == usual.exit_code and last_line(evened) == last_line(usual)
  expect steps_in(evened.stderr) == steps_in(usual.stderr)
  expect read_file_bytes("a") == read_file_bytes("b")

  before = printed_trucks(usual).map(truck => samples.weight_of(cargo, truck)).sorted()
  after = printed_trucks(evened).map(truck => samples.weight_of(cargo, truck))
  expect after.size == before.size
  expect after.all(weight => before[0] <= weight <= before[before.size - 1])
  (evened, usual)
}

test "--even begins with the plan that would be printed, and changes nothing else" (seed: u64)
    with scenarios {
  with_tool(() => {
    cargo = each(samples.small_cargo(seed), samples.few_kinds_cargo(seed), samples.puzzle_cargo())
    write_file("day.csv", csv_of(cargo))
    for limit in ["--max-steps 0", ""] {
      (evened, usual) = with_and_without_even("day.csv {limit}", cargo)
      expect printed_trucks(evened) == samples.plain_even(cargo, printed_trucks(usual))
    }
  })
}

test "with --together, --even moves each order or part as one pallet" (seed: u64) with scenarios {
  with_tool(() => {
    cargo = each(
      samples.small_cargo(seed),
      samples.drawn(seed, 18, 1, 40, Load { weight: 100, bays: 9 }, most_bays: 2),
    )

    orders = samples.drawn_orders(seed, cargo)
    lots = samples.plain_lots(cargo, orders)
    write_file("day.csv", csv_with_orders(cargo, orders))
    for limit in ["--max-steps 0", ""] {
      (evened, usual) = with_and_without_even("day.csv --together customer {limit}", cargo)
      _ = expect_whole_orders(evened, cargo, orders)
      start = printed_trucks(usual).map(truck => {
        truck.filter_map(pallet => Size.of(try lots.find_where(lot => lot.pallets[0] == pallet)))
      })

      expected = samples.plain_even(samples.plain_merged(cargo, orders), start)
      expect printed_trucks(evened).map(truck => truck.sorted())
        == expected.map(truck => truck.flat_map(lot => copy lots[lot].pallets).sorted())
    }
  })
}

test "a search that was saved with --even resumes without it, and the other way round"
    with scenarios {
  with_tool(() => {
    write_file("tight", csv_of(samples.tight_cargo()))
    command = "tight -w 100 -b 26 --stats -j 1"
    (first, second) = each(("--even", ""), ("", "--even"))
    whole = run_command("{command} {second}")
    all_steps = steps_in(whole.stderr) else panic("it has --stats")

    expect run_command("{command} {first} --max-steps 10").exit_code == 3
    resumed = run_command("{command} {second}")
    expect resumed.exit_code == 0 and resumed.stdout == whole.stdout
    expect steps_in(resumed.stderr) == all_steps - 10
  })
}

test "the plan is evened after Ctrl-C too" with scenarios {
  with_tool(() => {
    command = "puzzle -w 100 -b 26 -j 1 --max-steps 0"
    usual = run_command("{command} --save a")
    evened = run_command("{command} --save b --even")
    expect printed_trucks(evened) != printed_trucks(usual).map(truck => truck.sorted()).sorted()

    set_disk_fault(:slow(6s))
    process = start_command("{command} --save c --even")
    wait(1s)
    process.signal(:int)
    expect process.wait_for_exit(1m) == 130 and process.stdout() == evened.stdout
  })
}
