// Slow, plain versions of what the program works out, for the tests to compare it with. They share
// no code with it, so that one slip can't change both.
import ./cargo { Cargo, Load }
import ./samples

// Tries one truck, then two and so on, with every pallet in every truck.
pub fn fewest_trucks(cargo: Cargo) -> Int {
  var count = 0
  loop {
    var weights = List.filled(count, 0), bays = List.filled(count, 0)
    if can_place(cargo, 0, edit weights, edit bays) { return count }
    count += 1
  }
}

fn can_place(cargo: Cargo, next: Size, edit weights: List<Int>, edit bays: List<Int>) -> Bool {
  pallet = cargo.pallets.get(next) else return true
  for truck in 0..weights.size {
    weights[truck] += pallet.weight
    bays[truck] += pallet.bays
    fits = weights[truck] <= cargo.limits.weight and bays[truck] <= cargo.limits.bays
    if fits and can_place(cargo, next + 1, edit weights, edit bays) { return true }
    weights[truck] -= pallet.weight
    bays[truck] -= pallet.bays
    if weights[truck] == 0 { break }  // The other empty trucks are no different.
  }

  false
}

// Tries every truckload on every set of pallets that could be left, and has no bounds.
pub fn fewest_by_kinds(cargo: Cargo) -> Int {
  // A set is a number with a digit for each kind, which says how many pallets of it there are.
  kinds = Set.of(cargo.pallets).keys()
  var places: List<Int> = [1]
  for i, kind in kinds {
    places.push(places[i] * (cargo.pallets.count(p => p == kind) + 1))
  }

  counts = List.filled_by(places[kinds.size], set => {
    List.filled_by(kinds.size, i => set % places[i + 1] / places[i])
  })

  truckloads = List.filled_by(counts.size - 1, i => i + 1).filter(set => {
    loaded = List.filled_by(kinds.size, i => (counts[set][i], kinds[i]))
    loaded.sum(((count, kind)) => count * kind.weight) <= cargo.limits.weight
      and loaded.sum(((count, kind)) => count * kind.bays) <= cargo.limits.bays
  })

  var fewest = List.filled(counts.size, cargo.pallets.size)
  fewest[0] = 0
  for set in 1..counts.size {
    for truck in truckloads {
      if every i in 0..kinds.size { counts[truck][i] <= counts[set][i] } {
        fewest[set] = min(fewest[set], fewest[set - truck] + 1)
      }
    }
  }

  fewest[counts.size - 1]
}

test "the two plain solvers agree" (seed: u64) {
  cargo = samples.small_cargo(seed)
  expect fewest_by_kinds(cargo) == fewest_trucks(cargo)
}

// An order, a part of one, or a pallet that's in no order.
pub data PlainLot { order: Text, part: Int, parts: Int, pallets: List<Size> }

// Takes one order at a time, and cuts it if it's too large. The result is by earliest rows.
pub fn lots_of(cargo: Cargo, orders: [Text]) -> List<PlainLot> {
  var lots = List<PlainLot>()
  for order, pallets in List<Size>.filled_by(orders.size, i => i).group_by(i => orders[i]) {
    var parts = List<List<Size>>(), rest = pallets[..]
    while not rest.is_empty() {
      var size = if order == "" { 1 } else { rest.size }
      while not fits(cargo, rest[..size]) { size -= 1 }
      parts.push(copy rest[..size])
      rest = rest[size..]
    }

    for index, part in parts {
      lots.push(PlainLot { order, part: index + 1, parts: parts.size, pallets: part })
    }
  }

  lots.sorted_by(lot => lot.pallets[0])
}

pub fn fits(cargo: Cargo, pallets: [Size]) -> Bool {
  pallets.sum(i => cargo.pallets[i].weight) <= cargo.limits.weight
    and pallets.sum(i => cargo.pallets[i].bays) <= cargo.limits.bays
}

// The day with each lot entered as one pallet.
pub fn merged(cargo: Cargo, orders: [Text]) -> Cargo {
  pallets = lots_of(cargo, orders).map(lot => Load {
    weight: lot.pallets.sum(i => cargo.pallets[i].weight),
    bays: lot.pallets.sum(i => cargo.pallets[i].bays),
  })

  Cargo { limits: cargo.limits, pallets }
}

pub fn weight_of(cargo: Cargo, pallets: [Size]) -> Int { pallets.sum(i => cargo.pallets[i].weight) }

// The rule for --even, step by step, with everything worked out afresh for each move.
pub fn even_out(cargo: Cargo, start: [List<Size>]) -> List<List<Size>> {
  var trucks = start.map(truck => truck.sorted()).sorted()
  loop {
    // The trucks and their pallets are by earliest rows, and the sorts here keep that for ties.
    weights = trucks.map(truck => weight_of(cargo, truck))
    positions = List<Size>.filled_by(trucks.size, i => i)
    lightest = positions.sorted_by(i => weights[i]).first() else return trucks
    free_bays = cargo.limits.bays - trucks[lightest].sum(i => cargo.pallets[i].bays)
    offers = positions.map(i => trucks[i].filter(pallet => {
      load = cargo.pallets[pallet]
      load.bays <= free_bays and load.weight < weights[i] - weights[lightest]
    }))

    givers = positions.filter(i => not offers[i].is_empty())
    heaviest = givers.sorted_by(i => -weights[i]).first() else return trucks
    moved = offers[heaviest].sorted_by(pallet => {
      weight = cargo.pallets[pallet].weight
      ((weights[heaviest] - weight) - (weights[lightest] + weight)).abs()
    })[0]

    trucks[heaviest].retain(pallet => pallet != moved)
    trucks[lightest].push(moved)
    trucks = trucks.map(truck => truck.sorted()).sorted()
  }
}
