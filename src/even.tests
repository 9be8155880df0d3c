import random
import ./cargo { Amount }
import ./plain
import ./plan { Trucks }
import ./samples
import ./search

fn evened(cargo: Cargo, trucks: Trucks) -> Trucks {
  even_out(Plan.checked(cargo, trucks) else panic("it fits")).trucks
}

// For one-bay pallets, in trucks of 1,000 kg.
fn evened_by_weight(weights: [Amount], trucks: Trucks) -> Trucks {
  evened(samples.by_weight(1000, weights), trucks)
}

test "the pallet that leaves the two trucks closest is moved" {
  expect evened_by_weight([500, 300, 200, 150, 100], [[0, 1, 2], [3, 4]]) == [[0, 2], [1, 3, 4]]
}

test "a pallet that weighs just the difference stays, and none are swapped" {
  expect evened_by_weight([600, 400, 400, 200], [[3, 2], [1, 0]]) == [[0, 1], [2, 3]]
}

test "a tie between pallets goes to the earliest row, whether that's the lighter or the heavier" {
  expect evened_by_weight([400, 200, 400, 400], [[2, 1, 0], [3]]) == [[0, 3], [1, 2]]
  expect evened_by_weight([200, 400, 400, 400], [[2, 1, 0], [3]]) == [[0, 3], [1, 2]]
}

test "a tie between trucks goes by the rows that they carry at that moment" {
  // The lightest takes row 0, and so wins the tie for row 3 once it's as heavy as the other.
  weights: List<Amount> = [100, 800, 200, 50, 700, 100]
  expect evened_by_weight(weights, [[0, 1], [2], [3, 4], [5]]) == [[0, 3, 5], [1], [2], [4]]
}

test "it stops once the lightest truck is out of bays, though another has room" {
  cargo = samples.by_weight_and_bays([50, 50, 10, 20], [1, 1, 7, 1])
  expect evened(cargo, [[0, 1], [2], [3]]) == [[0, 1], [2], [3]]
}

test "a pallet that's too wide for one truck can still go to the next" {
  cargo = samples.by_weight_and_bays([50, 50, 10, 20, 60, 20], [3, 3, 5, 1, 1, 1])
  expect evened(cargo, [[0, 1], [2], [3], [4, 5]]) == [[0], [1], [2, 3, 5], [4]]
}

test "the largest pallets and an empty truck are no trouble" {
  half = Load { weight: 500_000_000, bays: 500_000_000 }
  limits = Load { weight: 1_000_000_000, bays: 1_000_000_000 }
  cargo = Cargo { limits, pallets: [half, half, limits] }
  expect evened(cargo, [[], [2], [], [1, 0]]) == [[0], [1], [2], []]
}

// Puts each pallet on a truck at random, or on a new one if it doesn't fit there.
fn scattered(seed: u64, cargo: Cargo) -> Trucks {
  var rng = random.new(seed), trucks = List<List<Size>>()
  for pallet in reverse 0..cargo.pallets.size {
    at = if trucks.is_empty() { 0 } else { rng.below(trucks.size) }
    if trucks.get(at) is some(truck) and plain.fits(cargo, truck + [pallet]) {
      trucks[at].push(pallet)
    } else {
      trucks.push([pallet])
    }
  }

  trucks
}

test "it gives what following the rule step by step does, and never widens the range" (seed: u64) {
  cargo = each(
    samples.small_cargo(seed),
    samples.few_kinds_cargo(seed),
    samples.drawn(seed, 60, 1, 4, Load { weight: 20, bays: 9 }, most_bays: 4),
    samples.drawn(seed, 120, 1, 300, Load { weight: 1000, bays: 12 }, most_bays: 3),
  )

  before = each(search.first_plan(cargo), scattered(seed, cargo))
  after = evened(cargo, before)
  expect after == plain.even_out(cargo, before)

  weights = before.map(truck => plain.weight_of(cargo, truck)).sorted()
  expect after.size == before.size
  for truck in after {
    expect weights[0] <= plain.weight_of(cargo, truck) <= weights[weights.size - 1]
  }
}
