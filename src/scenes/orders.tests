// Keeping orders whole with --together.
import server/scenarios { read_file_bytes, run_command, write_file }
import ../cargo { Cargo, Load }
import ../main { with_tool }
import ../plain
import ../samples
import ./helpers { csv_of, expect_plan, expect_whole_orders, last_line, refusal, steps_in }

test "with --together, a truck's pallets are listed under their orders" with scenarios {
  with_tool(() => {
    list = """
      pallet,weight,bays,customer
      ale,500,1,Crown
      soda,200,1,
      porter,500,2,Crown
      cola,300,1,Crown
      tonic,100,1,Anchor
      stout,400,1,Anchor

      """

    expected = """
      Truck 1: 1000 of 1000 kg, 3 of 4 bays
        Order Crown (part 1 of 2): 1000 kg, 3 bays
           500 kg  1 bay   ale
           500 kg  2 bays  porter

      Truck 2: 1000 of 1000 kg, 4 of 4 bays
        Order Crown (part 2 of 2): 300 kg, 1 bay
           300 kg  1 bay   cola
        Order Anchor: 500 kg, 2 bays
           100 kg  1 bay   tonic
           400 kg  1 bay   stout
        No order: 200 kg, 1 bay
           200 kg  1 bay   soda

      6 pallets in 2 trucks. Optimal: it meets the lower bound.

      """

    expect_plan(list, "--weight 1000 --bays 4 --together customer", expected)
  })
}

test "orders stay whole though that takes another truck" with scenarios {
  with_tool(() => {
    list = """
      Order No,pallet,weight
      17,a,300
      9,b,300
      204,c,300
      204,d,300
      9,e,300
      17,f,300

      """

    expected = """
      Truck 1: 600 of 1000 kg, 2 of 4 bays
        Order 17: 600 kg, 2 bays
           300 kg  1 bay   a
           300 kg  1 bay   f

      Truck 2: 600 of 1000 kg, 2 of 4 bays
        Order 9: 600 kg, 2 bays
           300 kg  1 bay   b
           300 kg  1 bay   e

      Truck 3: 600 of 1000 kg, 2 of 4 bays
        Order 204: 600 kg, 2 bays
           300 kg  1 bay   c
           300 kg  1 bay   d

      6 pallets in 3 trucks. Optimal: it meets the lower bound.

      """

    expect_plan(list, "--weight 1000 --bays 4 --together orderno --threads 3", expected)
  })
}

test "two parts of an order may share a truck" with scenarios {
  with_tool(() => {
    list = """
      pallet,weight,customer
      a,600,Depot
      b,700,Depot
      c,300,Depot
      d,400,Depot
      e,250,Swan
      f,750,Swan

      """

    expected = """
      Truck 1: 1000 of 1000 kg, 2 of 4 bays
        Order Depot (part 1 of 3): 600 kg, 1 bay
           600 kg  1 bay   a
        Order Depot (part 3 of 3): 400 kg, 1 bay
           400 kg  1 bay   d

      Truck 2: 1000 of 1000 kg, 2 of 4 bays
        Order Depot (part 2 of 3): 1000 kg, 2 bays
           700 kg  1 bay   b
           300 kg  1 bay   c

      Truck 3: 1000 of 1000 kg, 2 of 4 bays
        Order Swan: 1000 kg, 2 bays
           250 kg  1 bay   e
           750 kg  1 bay   f

      6 pallets in 3 trucks. Optimal: it meets the lower bound.

      """

    expect_plan(list, "--weight 1000 --bays 4 --together Customer", expected)
  })
}

test "an order with too many bays for a truck is cut" with scenarios {
  with_tool(() => {
    list = """
      pallet,weight,bays,customer
      k1,900,4,Depot
      k2,800,4,Depot
      k3,700,3,Depot
      k4,50,2,Depot
      m1,1200,5,Swan
      m2,60,2,

      """

    expected = """
      Truck 1: 1760 of 8000 kg, 10 of 10 bays
        Order Depot (part 1 of 2): 1700 kg, 8 bays
           900 kg   4 bays  k1
           800 kg   4 bays  k2
        No order: 60 kg, 2 bays
            60 kg   2 bays  m2

      Truck 2: 1950 of 8000 kg, 10 of 10 bays
        Order Depot (part 2 of 2): 750 kg, 5 bays
           700 kg   3 bays  k3
            50 kg   2 bays  k4
        Order Swan: 1200 kg, 5 bays
          1200 kg   5 bays  m1

      6 pallets in 2 trucks. Optimal: it meets the lower bound.

      """

    expect_plan(list, "--weight 8000 --bays 10 --together customer", expected)
  })
}

test "orders' names are compared exactly, less the spaces around them" with scenarios {
  with_tool(() => {
    list = """
      pallet,weight,customer
      w,400, 
      a,300, Crown 
      b,350,crown
      x,300,
      c,300,Crown
      d,350,crown

      """

    expected = """
      Truck 1: 1000 of 1000 kg, 3 of 4 bays
        Order Crown: 600 kg, 2 bays
           300 kg  1 bay   a
           300 kg  1 bay   c
        No order: 400 kg, 1 bay
           400 kg  1 bay   w

      Truck 2: 1000 of 1000 kg, 3 of 4 bays
        Order crown: 700 kg, 2 bays
           350 kg  1 bay   b
           350 kg  1 bay   d
        No order: 300 kg, 1 bay
           300 kg  1 bay   x

      6 pallets in 2 trucks. Optimal: it meets the lower bound.

      """

    expect_plan(list, "--weight 1000 --bays 4 --together customer", expected)
  })
}

test "orders' names that only look alike are two orders" with scenarios {
  with_tool(() => {
    expected = """
      Truck 1: 900 of 1000 kg, 3 of 4 bays
        Order Red Lion: 600 kg, 2 bays
           400 kg  1 bay   ale
           200 kg  1 bay   soda
        Order Red\u{a0}Lion: 300 kg, 1 bay
           300 kg  1 bay   cola

      3 pallets in 1 truck. Optimal: it meets the lower bound.

      """

    list = "pallet,weight,customer\nale,400,Red Lion\ncola,300,Red\u{a0}Lion\nsoda,200,Red Lion\n"
    expect_plan(list, "--weight 1000 --bays 4 --together customer", expected)
  })
}

test "--together is refused if it's blank or names a pallet's own column, whatever the list holds"
    with scenarios {
  with_tool(() => {
    column = each("Weight", "pallet", "'B ays'", "''", "' \u{200b}'")
    message = "--together must name a column other than pallet, weight and bays"
    command = "-w 1000 -b 4 --together {column}"
    expect run_command("- {command}", input: "pallet,weight\nale,300\n") == refusal(message)
    expect run_command("- {command}", input: [0xff]) == refusal(message)
    expect run_command("missing {command}") == refusal(message)
  })
}

test "a list whose orders can't be read is refused" with scenarios {
  with_tool(() => {
    (column, input, message) = each(
      ("Customer", "pallet,weight,client\n", "line 1: no column is called \"Customer\""),
      ("customer", "pallet,weight,customer,Customer\n", "line 1: two columns have the same name"),
      (
        "customer",
        "pallet,weight,customer\nale,300,Crown\nstout,200,Red\tLion\n",
        "line 3: the order's name has a control character",
      ),
      (
        "customer",
        "pallet,weight,customer\nale,1001,Crown\n",
        "line 2: pallet ale doesn't fit in an empty truck",
      ),
    )

    expect run_command("- -w 1000 -b 4 --together {column}", input: input) == refusal(message)
  })
}

test "every plan keeps the orders whole, and the last has as few trucks as can be" (seed: u64)
    with scenarios {
  with_tool(() => {
    cargo = samples.small_cargo(seed)
    orders = samples.drawn_orders(seed, cargo)
    write_file("day.csv", csv_of(cargo, orders))
    command = "day.csv -w {cargo.limits.weight} -b {cargo.limits.bays} --together customer -j 3"
    _ = expect_whole_orders(run_command("{command} --max-steps 0"), cargo, orders)
    result = run_command(command)
    expect result.exit_code == 0
    expect expect_whole_orders(result, cargo, orders)
      == plain.fewest_trucks(plain.merged(cargo, orders))
  })
}

// Makes each pallet an order of two, whose second rows come after all the first ones.
fn in_halves(cargo: Cargo, customer: Str) -> (Cargo, List<Text>) {
  firsts = cargo.pallets.map(load => Load { weight: load.weight / 2, bays: 1 })
  seconds = cargo.pallets.map(load => Load { weight: load.weight - load.weight / 2, bays: 1 })
  orders = List.filled_by(cargo.pallets.size, i => "{customer} {i}")
  (Cargo { limits: cargo.limits, pallets: firsts + seconds.reversed() }, orders + orders.reversed())
}

test "orders are planned in just the steps that they'd take as pallets" with scenarios {
  with_tool(() => {
    (cargo, orders) = in_halves(each(samples.tight_cargo(), samples.hard_cargo()), "Crown")
    write_file("orders", csv_of(cargo, orders))
    write_file("merged", csv_of(plain.merged(cargo, orders)))
    options = "-w {cargo.limits.weight} -b 26 -j 1 --stats {each("", "--max-steps 10")}"
    together = run_command("orders {options} --together customer --save a")
    merged = run_command("merged {options} --save b")
    expect together.exit_code == merged.exit_code
    expect steps_in(together.stderr) == steps_in(merged.stderr)
    expect last_line(together).cut(' ').1 == last_line(merged).cut(' ').1
    expect read_file_bytes("a") == read_file_bytes("b")
  })
}

test "a search of orders carries on though they're renamed" with scenarios {
  with_tool(() => {
    var runs = 0
    loop {
      runs += 1
      (cargo, orders) = in_halves(samples.puzzle_cargo(), "Name {runs}")
      write_file("day.csv", csv_of(cargo, orders))
      result =
        run_command("day.csv -w 100 -b 26 --together customer --max-steps 10 -j {1 + runs % 3}")
      trucks = expect_whole_orders(result, cargo, orders)
      if result.exit_code == 0 {
        expect runs > 1 and trucks == 5
        break
      }

      expect result.exit_code == 3 and runs < 100
    }
  })
}

test "a search of orders isn't taken for one of other lots, and a refusal leaves it"
    with scenarios {
  with_tool(() => {
    (cargo, orders) = in_halves(samples.puzzle_cargo(), "Crown")
    list = csv_of(cargo, orders)
    command = "- -w 100 -b 26 --save s --max-steps 1"
    expect run_command("{command} --together customer", input: list).exit_code == 3
    saved = read_file_bytes("s") else panic("it was saved")

    other = "s was saved for other pallets or trucks, or by another version. Remove it, or name another with --save"
    (option, input, message) = each(
      ("", list, other),
      ("--together customer", list.replace("Crown 13", ""), other),
      ("--together client", list, "line 1: no column is called \"client\""),
    )

    expect run_command("{command} {option}", input: input) == refusal(message)
    expect read_file_bytes("s") == saved
  })
}
