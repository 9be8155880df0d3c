// Cargo for the tests, and a plain solver that shares nothing with the search.
import random
import ./cargo { Amount, Cargo, Load }

// Small enough for `fewest_trucks`. The limits vary, so that weight, bays or both may be what
// counts, and small limits give ties and exact fits.
pub fn small_cargo(seed: u64) -> Cargo {
  var rng = random.new(seed)
  limits = Load { weight: [6, 12, 30, 100][rng.below(4)], bays: [3, 7, 12, 40][rng.below(4)] }
  heaviest = limits.weight * (3 + rng.below(4)) / 6
  widest = max(1, limits.bays * rng.below(6) / 6)
  var pallets = List<Load>()
  for _ in 0..rng.below(12) {
    lightest = 1 + rng.below(2) * heaviest / 3
    weight = lightest + rng.below(heaviest - lightest + 1)
    pallets.push(Load { weight, bays: 1 + rng.below(widest) })
  }

  Cargo { limits, pallets }
}

// One-bay pallets, for trucks with bays to spare.
pub fn by_weight(limit: Amount, weights: [Amount]) -> Cargo {
  Cargo {
    limits: Load { weight: limit, bays: 26 },
    pallets: weights.map(weight => Load { weight, bays: 1 }),
  }
}

// Tries one truck, then two and so on, with every pallet in every truck.
pub fn fewest_trucks(cargo: Cargo) -> Int {
  var count = 0
  loop {
    var weights = List.filled(count, 0), bays = List.filled(count, 0)
    if can_place(cargo, 0, edit weights, edit bays) { return count }
    count += 1
  }
}

fn can_place(cargo: Cargo, next: Size, edit weights: List<Int>, edit bays: List<Int>) -> Bool {
  pallet = cargo.pallets.get(next) else return true
  for truck in 0..weights.size {
    weights[truck] += pallet.weight
    bays[truck] += pallet.bays
    fits = weights[truck] <= cargo.limits.weight and bays[truck] <= cargo.limits.bays
    if fits and can_place(cargo, next + 1, edit weights, edit bays) { return true }
    weights[truck] -= pallet.weight
    bays[truck] -= pallet.bays
    if weights[truck] == 0 { break }  // The other empty trucks are no different.
  }

  false
}

// These would fit in five trucks by their total, but they need six, as the first plan has.
pub fn tight_cargo() -> Cargo {
  by_weight(100, [46, 45, 43, 41, 41, 40, 40, 36, 33, 30, 26, 25, 22, 21])
}

// These fit in five trucks, but it takes a search to find out how.
pub fn puzzle_cargo() -> Cargo {
  by_weight(100, [50, 48, 46, 46, 40, 40, 36, 30, 29, 28, 26, 26, 24, 21])
}

// A day like a distributor's. The weights are for each bay.
pub fn drawn(
  seed: u64,
  count: Size,
  lightest: Amount,
  heaviest: Amount,
  limits: Load,
  most_bays: Amount = 1,
) -> Cargo {
  var rng = random.new(seed), pallets = List<Load>()
  for _ in 0..count {
    bays = 1 + rng.below(most_bays)
    pallets.push(Load { weight: bays * (lightest + rng.below(heaviest - lightest + 1)), bays })
  }

  Cargo { limits, pallets }
}

// The hard day in README.md, which needs 62 trucks.
pub fn hard_cargo() -> Cargo {
  var x = 4, weights = List<Amount>()
  for _ in 0..130 {
    x = x * 16_807 % 2_147_483_647
    weights.push(200 + x % 501)
  }

  by_weight(1000, weights)
}

// The search's first plan for these is above the lower bound, and swaps soon meet it.
pub fn usual_cargo() -> Cargo { drawn(1, 70, 600, 1250, Load { weight: 3000, bays: 6 }) }

// These fill 23 trucks exactly, with three pallets in each.
pub fn exact_cargo() -> Cargo {
  var rng = random.new(1), weights = List<Amount>()
  for _ in 0..23 {
    (a, b) = (380 + rng.below(111), 250 + rng.below(56))
    weights.extend([a, b, 1000 - a - b])
  }

  by_weight(1000, weights)
}

// For trucks of 100 kg and 7 bays, so that either limit can fill one.
pub fn by_weight_and_bays(weights: [Amount], bays: [Amount]) -> Cargo {
  Cargo {
    limits: Load { weight: 100, bays: 7 },
    pallets: List.filled_by(weights.size, i => Load { weight: weights[i], bays: bays[i] }),
  }
}

// Pallets of one weight differ in bays, and those with the same bays differ in weight. Some are the
// same in both, and some are as dense as each other.
pub fn mixed_cargo() -> Cargo {
  by_weight_and_bays(
    [30, 45, 30, 20, 45, 30, 20, 45, 15, 20, 30, 40],
    [1, 3, 3, 2, 1, 2, 4, 2, 1, 2, 3, 4],
  )
}
