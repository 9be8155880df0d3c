// Evening out the trucks' weights with --even.
import server/scenarios {
  CommandResult, read_file_bytes, run_command, set_disk_fault, start_command, wait, write_file,
}
import ../cargo { Cargo, Load }
import ../main { with_tool }
import ../plain
import ../samples
import ./helpers { csv_of, expect_plan, expect_whole_orders, last_line, printed_trucks, steps_in }

test "--even moves a pallet to the lighter truck, and lists the plan by rows" with scenarios {
  with_tool(() => {
    usual = """
      Truck 1: 1000 of 1000 kg, 3 of 4 bays
         500 kg  1 bay   ale
         300 kg  1 bay   stout
         200 kg  1 bay   tonic

      Truck 2: 250 of 1000 kg, 2 of 4 bays
         150 kg  1 bay   soda
         100 kg  1 bay   cola

      5 pallets in 2 trucks. Optimal: it meets the lower bound.

      """

    evened = """
      Truck 1: 550 of 1000 kg, 3 of 4 bays
         100 kg  1 bay   cola
         300 kg  1 bay   stout
         150 kg  1 bay   soda

      Truck 2: 700 of 1000 kg, 2 of 4 bays
         500 kg  1 bay   ale
         200 kg  1 bay   tonic

      5 pallets in 2 trucks. Optimal: it meets the lower bound.

      """

    list = "pallet,weight,bays\ncola,100,1\nale,500,1\ntonic,200,1\nstout,300,1\nsoda,150,1\n"
    expect_plan(list, "--weight 1000 --bays 4", usual)
    expect_plan(list, "--weight 1000 --bays 4 --even", evened)
  })
}

test "--even only moves a pallet that there are bays for" with scenarios {
  with_tool(() => {
    expected = """
      Truck 1: 600 of 1000 kg, 4 of 5 bays
         150 kg  1 bay   cola
         450 kg  3 bays  crisps

      Truck 2: 500 of 1000 kg, 4 of 5 bays
         400 kg  1 bay   ale
         100 kg  3 bays  cups

      4 pallets in 2 trucks. Optimal: it meets the lower bound.

      """

    list = "pallet,weight,bays\ncola,150,1\nale,400,1\ncrisps,450,3\ncups,100,3\n"
    expect_plan(list, "--weight 1000 --bays 5 --even", expected)
  })
}

test "--even moves the earliest of two like pallets" with scenarios {
  with_tool(() => {
    expected = """
      Truck 1: 500 of 1000 kg, 2 of 4 bays
         400 kg  1 bay   tonic
         100 kg  1 bay   cups

      Truck 2: 600 of 1000 kg, 2 of 4 bays
         500 kg  1 bay   ale
         100 kg  1 bay   cola

      4 pallets in 2 trucks. Optimal: it meets the lower bound.

      """

    list = "pallet,weight,bays\ntonic,400,1\nale,500,1\ncola,100,1\ncups,100,1\n"
    expect_plan(list, "--weight 1000 --bays 4 --even", expected)
  })
}

test "--even takes from the earliest of two like trucks" with scenarios {
  with_tool(() => {
    expected = """
      Truck 1: 600 of 1000 kg, 2 of 4 bays
         300 kg  1 bay   soda
         300 kg  1 bay   water

      Truck 2: 600 of 1000 kg, 2 of 4 bays
         300 kg  1 bay   ale
         300 kg  1 bay   cola

      Truck 3: 900 of 1000 kg, 3 of 4 bays
         300 kg  1 bay   tonic
         300 kg  1 bay   stout
         300 kg  1 bay   porter

      7 pallets in 3 trucks. Optimal: it meets the lower bound.

      """

    list = "pallet,weight,bays\nsoda,300,1\nale,300,1\ncola,300,1\ntonic,300,1\nstout,300,1\nporter,300,1\nwater,300,1\n"
    expect_plan(list, "--weight 1000 --bays 4 --even", expected)
  })
}

test "--even lists the plan by rows though nothing moves" with scenarios {
  with_tool(() => {
    expected = """
      Truck 1: 600 of 1000 kg, 2 of 4 bays
         200 kg  1 bay   cups
         400 kg  1 bay   cola

      Truck 2: 1000 of 1000 kg, 2 of 4 bays
         600 kg  1 bay   ale
         400 kg  1 bay   stout

      4 pallets in 2 trucks. Optimal: it meets the lower bound.

      """

    list = "pallet,weight,bays\ncups,200,1\nale,600,1\nstout,400,1\ncola,400,1\n"
    expect_plan(list, "--weight 1000 --bays 4 --even", expected)
  })
}

test "--even leaves a pallet that weighs the difference or more" with scenarios {
  with_tool(() => {
    expected = """
      Truck 1: 980 of 1000 kg, 1 of 4 bays
         980 kg  1 bay   ale

      Truck 2: 700 of 1000 kg, 1 of 4 bays
         700 kg  1 bay   stout

      Truck 3: 350 of 1000 kg, 2 of 4 bays
         200 kg  1 bay   tonic
         150 kg  1 bay   cola

      4 pallets in 3 trucks. Optimal: it meets the lower bound.

      """

    list = "pallet,weight,bays\nale,980,1\nstout,700,1\ntonic,200,1\ncola,150,1\n"
    expect_plan(list, "--weight 1000 --bays 4 --even", expected)
  })
}

test "--even takes a day with no pallets" with scenarios {
  with_tool(() => {
    expected = "0 pallets in 0 trucks. Optimal: it meets the lower bound.\n"
    expect_plan("pallet,weight,bays\n", "--weight 1000 --bays 4 --even", expected)
  })
}

test "--even moves an order whole, where it would otherwise move ale alone" with scenarios {
  with_tool(() => {
    list = """
      pallet,weight,customer
      soda,150,
      ale,300,Crown
      stout,550,Swan
      cola,150,Crown
      tonic,250,Anchor

      """

    expected = """
      Truck 1: 700 of 1000 kg, 2 of 4 bays
        Order Swan: 550 kg, 1 bay
           550 kg  1 bay   stout
        No order: 150 kg, 1 bay
           150 kg  1 bay   soda

      Truck 2: 700 of 1000 kg, 3 of 4 bays
        Order Crown: 450 kg, 2 bays
           300 kg  1 bay   ale
           150 kg  1 bay   cola
        Order Anchor: 250 kg, 1 bay
           250 kg  1 bay   tonic

      5 pallets in 2 trucks. Optimal: it meets the lower bound.

      """

    expect_plan(list, "--weight 1000 --bays 4 --together customer --even", expected)
  })
}

test "--even moves a part of an order as it does an order" with scenarios {
  with_tool(() => {
    expected = """
      Truck 1: 490 of 1000 kg, 4 of 6 bays
        Order Anchor: 90 kg, 2 bays
            50 kg  1 bay   tonic
            40 kg  1 bay   stout
        Order Crown (part 2 of 2): 300 kg, 1 bay
           300 kg  1 bay   cola
        No order: 100 kg, 1 bay
           100 kg  1 bay   soda

      Truck 2: 800 of 1000 kg, 2 of 6 bays
        Order Crown (part 1 of 2): 800 kg, 2 bays
           500 kg  1 bay   ale
           300 kg  1 bay   porter

      6 pallets in 2 trucks. Optimal: it meets the lower bound.

      """

    list = "pallet,weight,customer\nsoda,100,\nale,500,Crown\ntonic,50,Anchor\nporter,300,Crown\ncola,300,Crown\nstout,40,Anchor\n"
    expect_plan(list, "--weight 1000 --bays 6 --together customer --even", expected)
  })
}

// Runs the command with and without --even, and returns both results in that order.
fn with_and_without_even(command: Str, cargo: Cargo) -> (CommandResult, CommandResult) {
  options = "-w {cargo.limits.weight} -b {cargo.limits.bays} -j 1 --stats"
  evened = run_command("{command} {options} --save a --even")
  usual = run_command("{command} {options} --save b")
  expect evened.exit_code == usual.exit_code and last_line(evened) == last_line(usual)
  expect steps_in(evened.stderr) == steps_in(usual.stderr)
  expect read_file_bytes("a") == read_file_bytes("b")

  before = printed_trucks(usual).map(truck => plain.weight_of(cargo, truck)).sorted()
  after = printed_trucks(evened).map(truck => plain.weight_of(cargo, truck))
  expect after.size == before.size
  expect after.all(weight => before[0] <= weight <= before[before.size - 1])
  (evened, usual)
}

test "--even begins with the plan that would be printed, and changes nothing else" (seed: u64)
    with scenarios {
  with_tool(() => {
    cargo = each(samples.small_cargo(seed), samples.few_kinds_cargo(seed), samples.puzzle_cargo())
    write_file("day.csv", csv_of(cargo))
    for limit in ["--max-steps 0", ""] {
      (evened, usual) = with_and_without_even("day.csv {limit}", cargo)
      expect printed_trucks(evened) == plain.even_out(cargo, printed_trucks(usual))
    }
  })
}

test "with --together, --even moves each order or part as one pallet" (seed: u64) with scenarios {
  with_tool(() => {
    cargo = each(
      samples.small_cargo(seed),
      samples.drawn(seed, 18, 1, 40, Load { weight: 100, bays: 9 }, most_bays: 2),
    )

    orders = samples.drawn_orders(seed, cargo)
    lots = plain.lots_of(cargo, orders)
    write_file("day.csv", csv_of(cargo, orders))
    for limit in ["--max-steps 0", ""] {
      (evened, usual) = with_and_without_even("day.csv --together customer {limit}", cargo)
      _ = expect_whole_orders(evened, cargo, orders)
      start = printed_trucks(usual).map(truck => {
        truck.filter_map(pallet => Size.of(try lots.find_where(lot => lot.pallets[0] == pallet)))
      })

      expected = plain.even_out(plain.merged(cargo, orders), start)
      expect printed_trucks(evened).map(truck => truck.sorted())
        == expected.map(truck => truck.flat_map(lot => copy lots[lot].pallets).sorted())
    }
  })
}

test "a search that was saved with --even resumes without it, and the other way round"
    with scenarios {
  with_tool(() => {
    write_file("tight", csv_of(samples.tight_cargo()))
    command = "tight -w 100 -b 26 --stats -j 1"
    (first, second) = each(("--even", ""), ("", "--even"))
    whole = run_command("{command} {second}")
    all_steps = steps_in(whole.stderr) else panic("it has --stats")

    expect run_command("{command} {first} --max-steps 10").exit_code == 3
    resumed = run_command("{command} {second}")
    expect resumed.exit_code == 0 and resumed.stdout == whole.stdout
    expect steps_in(resumed.stderr) == all_steps - 10
  })
}

test "the plan is evened after Ctrl-C too" with scenarios {
  with_tool(() => {
    command = "puzzle -w 100 -b 26 -j 1 --max-steps 0"
    usual = run_command("{command} --save a")
    evened = run_command("{command} --save b --even")
    expect printed_trucks(evened) != printed_trucks(usual).map(truck => truck.sorted()).sorted()

    set_disk_fault(:slow(6s))
    process = start_command("{command} --save c --even")
    wait(1s)
    process.signal(:int)
    expect process.wait_for_exit(1m) == 130 and process.stdout() == evened.stdout
  })
}
