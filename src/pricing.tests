import ./bound
import ./cargo { Load }
import ./plain
import ./samples

test "the prices never ask for more trucks than trying every placement does" (seed: u64) {
  for variation in 0..20 {
    cargo = samples.small_cargo(seed +% u64(variation))
    if cargo.pallets.is_empty() { continue }
    expect find(cargo, cargo.pallets.size + 1) is some(prices)
      and prices.fewest_trucks() <= plain.fewest_trucks(cargo)
  }
}

test "prices settle the hard day in README.md, which the lower bound doesn't" {
  cargo = samples.hard_cargo()
  expect bound.lower_bound(cargo) == 61 and find(cargo, 62)?.fewest_trucks() == 62
}

test "a day that would take too long isn't priced" {
  cargo = each(
    samples.by_weight(1_000_000_000, [400_000_000, 500_000_000]),
    samples.drawn(1, 1000, 700, 1200, Load { weight: 5500, bays: 26 }),
    samples.drawn(1, 20_000, 200, 700, Load { weight: 1000, bays: 26 }),
  )

  expect find(cargo, 2) is none
}

// One round makes a truckload of the 1 kg pallet worth over eight trucks.
test "a round whose table is too large to be exact isn't used" {
  cargo = samples.by_weight(100, [26, 33, 9, 34, 25, 36, 22, 36, 6, 37, 1])
  expect find(cargo, 12)?.fewest_trucks() == 3
}
