import ./bound
import ./plain
import ./plan { Plan }
import ./samples
import ./search

fn truck_each(cargo: Cargo) -> Trucks { List.filled_by(cargo.pallets.size, i => [i]) }

test "whatever it proposes is a good plan, and no worse than the one before" (seed: u64) {
  cargo = samples.small_cargo(seed)
  before = each(truck_each(cargo), search.first_plan(cargo))
  fewest = plain.fewest_trucks(cargo)
  for after in [try_thoroughly(cargo, before, fewest), try_stubbornly(cargo, before, fewest)] {
    expect Plan.checked(cargo, after) is not none
    expect after == before or after.size < before.size
    expect not after.any(truck => truck.is_empty())
  }
}

test "stubborn swaps keep the rules, however many pallets a truck holds" (seed: u64) {
  per_truck = each(4, 12, 40, 100)
  limits = Load { weight: 750 * per_truck, bays: 2 * per_truck }
  cargo = samples.drawn(seed, 4 * per_truck, 300, 700, limits, most_bays: 2)
  trucks = try_stubbornly(cargo, search.first_plan(cargo), bound.lower_bound(cargo))
  expect Plan.checked(cargo, trucks) is not none
}

test "it soon meets the lower bound on usual days, where the search's first plan doesn't" {
  cargo = each(
    samples.usual_cargo(),
    samples.drawn(2, 300, 700, 1200, Load { weight: 5500, bays: 8 }),
    samples.drawn(3, 120, 450, 1150, Load { weight: 3500, bays: 6 }, most_bays: 2),
    samples.drawn(4, 1000, 400, 1140, Load { weight: 20_000, bays: 26 }),
    samples.drawn(5, 1000, 1, 1000, Load { weight: 51_000, bays: 100 }),
  )

  first = search.first_plan(cargo)
  trucks = try_quickly(cargo, bound.lower_bound(cargo)) else panic("it gave up")
  expect Plan.checked(cargo, trucks) is not none
  expect trucks.size == bound.lower_bound(cargo) < first.size
}

test "if the lower bound can't be met, it settles for more" {
  cargo = samples.tight_cargo()
  expect try_thoroughly(cargo, truck_each(cargo), 5).size == 6
  expect try_stubbornly(cargo, truck_each(cargo), 5).size == 6
}

test "the heaviest pallets are listed first" {
  cargo = samples.by_weight(10, [3, 4, 2, 3, 5, 3])
  expect try_thoroughly(cargo, truck_each(cargo), 2)
      .map(truck => truck.map(i => cargo.pallets[i].weight))
    == [[5, 3, 2], [4, 3, 3]]
}

test "the largest amounts don't overflow" {
  limits = Load { weight: 1_000_000_000, bays: 1_000_000_000 }
  tenth = 100_000_000
  pallets = [10, 3, 4, 3, 3, 4, 3, 10].map(n => Load { weight: n * tenth, bays: 1 + n % 10 })
  cargo = Cargo { limits, pallets: pallets + [limits] }
  expect try_thoroughly(cargo, truck_each(cargo), 2).size == 5
  expect try_stubbornly(cargo, truck_each(cargo), 2).size == 5

  // All of these are dealt to one truck, and three of them would overflow a Total.
  overloaded = samples.by_weight(1_000_000_000, List.filled(12, 9 * tenth))
  var tries_left = 100
  expect pack(overloaded, 1, :stubborn, edit tries_left) is none
}
