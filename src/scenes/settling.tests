// Ordinary days that only the stubborn swaps get down to their lower bound.
import server/scenarios { run_command }
import ../main { with_tool }
import ../samples
import ./helpers { csv_of, last_line }

// On one thread, and with some 30 ms of searching at most.
fn expect_lower_bound(list: Str, options: Str, summary: Str) {
  result = run_command("- {options} --threads 1 --max-steps 1000000", input: list)
  expect last_line(result) == "{summary}. Optimal: it meets the lower bound."
  expect result.exit_code == 0
}

test "a day with two sizes of pallet doesn't get a truck too many" with scenarios {
  with_tool(() => {
    cargo = samples.by_weight(7500, List.filled_by(400, i => if i < 201 { 1050 } else { 400 }))
    expect_lower_bound(csv_of(cargo), "--weight 7500 --bays 12", "400 pallets in 39 trucks")
  })
}

test "a day of nearly equal pallets on large trucks doesn't get a truck too many" with scenarios {
  with_tool(() => {
    cargo = samples.by_weight(24_000, List.filled_by(600, i => 508 + (i + 1) % 21))
    expect_lower_bound(csv_of(cargo), "--weight 24000 --bays 66", "600 pallets in 13 trucks")
  })
}

test "an ordinary day of orders doesn't get a truck too many" with scenarios {
  with_tool(() => {
    var x = 79, list = "pallet,weight,customer\n", pallets = 0
    for customer in 1..=100 {
      x = x * 16_807 % 2_147_483_647
      for _ in 0..1 + x % 3 {
        x = x * 16_807 % 2_147_483_647
        pallets += 1
        list.add("p{pallets},{400 + x % 741},c{customer}\n")
      }
    }

    expect_lower_bound(
      list,
      "--weight 3500 --bays 6 --together customer",
      "193 pallets in 44 trucks",
    )
  })
}
