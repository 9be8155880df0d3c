// Sample days for the tests.
import random
import ./cargo { Amount, Cargo, Load }
import ./names { Names }

// Small enough for `plain.fewest_trucks`. The limits vary, so that weight, bays or both may be what
// counts, and small limits give ties and exact fits.
pub fn small_cargo(seed: u64) -> Cargo {
  var rng = random.new(seed)
  limits = Load { weight: [6, 12, 30, 100][rng.below(4)], bays: [3, 7, 12, 40][rng.below(4)] }
  heaviest = limits.weight * (3 + rng.below(4)) / 6
  widest = max(1, limits.bays * rng.below(6) / 6)
  var pallets = List<Load>()
  for _ in 0..rng.below(12) {
    lightest = 1 + rng.below(2) * heaviest / 3
    weight = lightest + rng.below(heaviest - lightest + 1)
    pallets.push(Load { weight, bays: 1 + rng.below(widest) })
  }

  Cargo { limits, pallets }
}

// One-bay pallets, for trucks with bays to spare.
pub fn by_weight(limit: Amount, weights: [Amount]) -> Cargo {
  Cargo {
    limits: Load { weight: limit, bays: 26 },
    pallets: weights.map(weight => Load { weight, bays: 1 }),
  }
}

// These would fit in five trucks by their total, but they need six, as the first plan has.
pub fn tight_cargo() -> Cargo {
  by_weight(100, [46, 45, 43, 41, 41, 40, 40, 36, 33, 30, 26, 25, 22, 21])
}

// These fit in five trucks, but it takes a search to find out how.
pub fn puzzle_cargo() -> Cargo {
  by_weight(100, [50, 48, 46, 46, 40, 40, 36, 30, 29, 28, 26, 26, 24, 21])
}

// A day like a distributor's. The weights are for each bay.
pub fn drawn(
  seed: u64,
  count: Size,
  lightest: Amount,
  heaviest: Amount,
  limits: Load,
  most_bays: Amount = 1,
) -> Cargo {
  var rng = random.new(seed), pallets = List<Load>()
  for _ in 0..count {
    bays = 1 + rng.below(most_bays)
    pallets.push(Load { weight: bays * (lightest + rng.below(heaviest - lightest + 1)), bays })
  }

  Cargo { limits, pallets }
}

// The hard day in README.md, which needs 62 trucks.
pub fn hard_cargo() -> Cargo {
  var x = 4, weights = List<Amount>()
  for _ in 0..130 {
    x = x * 16_807 % 2_147_483_647
    weights.push(200 + x % 501)
  }

  by_weight(1000, weights)
}

// The search's first plan for these is above the lower bound, and swaps soon meet it.
pub fn usual_cargo() -> Cargo { drawn(1, 70, 600, 1250, Load { weight: 3000, bays: 6 }) }

// These fill 23 trucks exactly, with three pallets in each.
pub fn exact_cargo() -> Cargo {
  var rng = random.new(1), weights = List<Amount>()
  for _ in 0..23 {
    (a, b) = (380 + rng.below(111), 250 + rng.below(56))
    weights.extend([a, b, 1000 - a - b])
  }

  by_weight(1000, weights)
}

// For trucks of 100 kg and 7 bays, so that either limit can fill one.
pub fn by_weight_and_bays(weights: [Amount], bays: [Amount]) -> Cargo {
  Cargo {
    limits: Load { weight: 100, bays: 7 },
    pallets: List.filled_by(weights.size, i => Load { weight: weights[i], bays: bays[i] }),
  }
}

// Pallets of one weight differ in bays, and those with the same bays differ in weight. Some are the
// same in both, and some are as dense as each other.
pub fn mixed_cargo() -> Cargo {
  by_weight_and_bays(
    [30, 45, 30, 20, 45, 30, 20, 45, 15, 20, 30, 40],
    [1, 3, 3, 2, 1, 2, 4, 2, 1, 2, 3, 4],
  )
}

// A day that's large enough to be helped before the search, with few enough kinds of pallet for
// `plain.fewest_by_kinds`. A truck takes two to four of them.
pub fn few_kinds_cargo(seed: u64) -> Cargo {
  var rng = random.new(seed)
  limits = Load { weight: [20, 100][rng.below(2)], bays: [4, 7, 12][rng.below(3)] }
  var kinds = List<Load>(), pallets = List<Load>()
  for _ in 0..3 + rng.below(3) {
    weight = limits.weight * (20 + rng.below(36)) / 100
    kinds.push(Load { weight, bays: 1 + rng.below(limits.bays * 2 / 3) })
  }

  for _ in 0..21 + rng.below(10) { pallets.push(kinds[rng.below(kinds.size)]) }
  Cargo { limits, pallets }
}

// A day that's cut from this many trucks, each of which is full by weight and by bays. So it needs
// just that many, and nearly every bound is exact on the way to them.
pub fn cut_cargo(seed: u64, trucks: Size) -> Cargo {
  var rng = random.new(seed), pallets = List<Load>()
  for _ in 0..trucks {
    (a, b) = (200 + rng.below(200), 200 + rng.below(200))
    (a_bays, b_bays) = (1 + rng.below(3), 1 + rng.below(3))
    pallets.push(Load { weight: a, bays: a_bays })
    pallets.push(Load { weight: b, bays: b_bays })
    pallets.push(Load { weight: 1000 - a - b, bays: 7 - a_bays - b_bays })
  }

  rng.shuffle(edit pallets)
  Cargo { limits: Load { weight: 1000, bays: 7 }, pallets }
}

// A day with two sizes of pallet that fits in `trucks`, though it wouldn't with one more light one.
pub fn two_sizes_cargo(seed: u64, trucks: Size) -> Cargo {
  var rng = random.new(seed)
  (weight, bays) = [(7500, 12), (12_000, 18), (20_000, 26), (24_000, 66)][rng.below(4)]
  (heavy, light) = (700 + 50 * rng.below(12), 200 + 50 * rng.below(10))
  per_truck = min(weight / heavy, bays)
  heavies = trucks * per_truck * (40 + rng.below(50)) / 100

  // For each number of heavy pallets that fits in the trucks so far, the most light ones beside
  // them.
  var lights: List<Int> = [0]
  for _ in 0..trucks {
    var more = List.filled(lights.size + per_truck, 0)
    for before, count in lights {
      for added in 0..=per_truck {
        room = min((weight - added * heavy) / light, bays - added)
        more[before + added] = max(more[before + added], count + room)
      }
    }

    lights = more
  }

  Cargo {
    limits: Load { weight, bays },
    pallets: List.filled(heavies, Load { weight: heavy, bays: 1 })
      + List.filled(lights[heavies], Load { weight: light, bays: 1 }),
  }
}

// A day of nearly equal pallets, where some of the trucks have to take one more than the rest. The
// lightest are dealt in turn to those, and the weight limit is just what the heaviest truck needs.
pub fn nearly_equal_cargo(seed: u64, trucks: Size) -> Cargo {
  var rng = random.new(seed)
  (per_truck, fuller, spread) = (20 + rng.below(41), 1 + rng.below(trucks - 1), 8 + rng.below(33))
  var pallets = List<Load>(), weights = List.filled(trucks, 0)
  for _ in 0..trucks * per_truck + fuller {
    pallets.push(Load { weight: 24_000 / per_truck + rng.below(spread), bays: 1 })
  }

  for rank, pallet in pallets.sorted_by(pallet => pallet.weight) {
    truck = if rank < fuller * (per_truck + 1) {
      rank % fuller
    } else {
      fuller + rank % (trucks - fuller)
    }

    weights[truck] += pallet.weight
  }

  Cargo { limits: Load { weight: weights.max() else panic("it has trucks"), bays: 66 }, pallets }
}

// An order for each pallet, or "" for none. Some days have a few large orders, and some many small.
pub fn drawn_orders(seed: u64, cargo: Cargo) -> List<Text> {
  var rng = random.new(~seed), orders = List<Text>()
  customers = 1 + rng.below(1 + cargo.pallets.size / 2)
  for _ in cargo.pallets {
    orders.push(if rng.below(4) == 0 { "" } else { "№{rng.below(customers)}" })
  }

  orders
}

pub fn names_of(texts: [Text]) -> Names {
  var names = Names.with_room_for(0)
  for text in texts { names.add(text) }
  names
}
