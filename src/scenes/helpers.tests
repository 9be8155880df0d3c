// What the tests that run the real main have in common.
import server/scenarios { CommandResult, run_command, write_file }
import ../cargo { Cargo }
import ../plain
import ../samples

// The first plan for these has six trucks of 100 kg. It takes a search to get them into five.
pub fn puzzle() -> Text { csv_of(samples.puzzle_cargo()) }

pub const five_trucks = "14 pallets in 5 trucks. Optimal: it meets the lower bound."

// The pallets are called p0, p1 and so on. Any orders go in the column "customer".
pub fn csv_of(cargo: Cargo, orders: [Text]? = none) -> Text {
  var text: Text = if orders is none {
    "pallet,weight,bays\n"
  } else {
    "pallet,weight,bays,customer\n"
  }

  for i, pallet in cargo.pallets {
    text.add("p{i},{pallet.weight},{pallet.bays}")
    if orders is some(names) { text.add(",{names[i]}") }
    text.add("\n")
  }

  text
}

// Expects an optimal plan for the list, with just this text and nothing on standard error.
pub fn expect_plan(list: Str, options: Str, expected: Str) {
  write_file("day.csv", list)
  expect run_command("day.csv {options}") == CommandResult { stdout: expected }
}

pub fn last_line(result: CommandResult) -> Text { result.stdout.lines().last() else "" }

pub fn refusal(message: Str) -> CommandResult {
  CommandResult { exit_code: 2, stderr: "truckload: {message}\n" }
}

pub fn steps_in(stats: Str) -> Int? { stats.lines().first()?.strip_prefix("steps: ")?.to_int() }

// Reads the trucks back from what was printed, if the pallets are called p0, p1 and so on.
pub fn printed_trucks(result: CommandResult) -> List<List<Size>> {
  var trucks = List<List<Size>>()
  for line in result.stdout.lines() {
    if line.starts_with("Truck ") { trucks.push([]) }
    if line.cut_text("  p").1 is some(number) {
      trucks[trucks.size - 1].push(Size(number.to_int() else panic("it's a pallet")))
    }
  }

  trucks
}

// Returns how many trucks there are.
pub fn expect_whole_orders(result: CommandResult, cargo: Cargo, orders: [Text]) -> Int {
  trucks = printed_trucks(result)
  expect trucks.flatten().sorted() == List<Size>.filled_by(orders.size, i => i)
  expect trucks.all(truck => plain.fits(cargo, truck))
  for lot in plain.lots_of(cargo, orders) {
    expect trucks.any(truck => lot.pallets.all(pallet => truck.has(pallet)))
  }

  trucks.size
}
