// A loading plan. The search only proposes one, and this module decides whether it's safe.
import ./cargo { Cargo }

// For each truck, the positions of its pallets in the cargo.
pub type Trucks = List<List<Size>>

pub type Plan { pub readonly cargo: Cargo, pub readonly trucks: Trucks }
  claim places_each_once(@cargo, @trucks)
  claim every truck in @trucks { is_within_limits(@cargo, truck) }

pub spec fn places_each_once(cargo: Cargo, trucks: [List<Size>]) -> Bool {
  is_permutation(trucks.flat_map(truck => truck), range_list(0, cargo.pallets.size))
}

pub spec fn is_within_limits(cargo: Cargo, truck: [Size]) -> Bool {
  (every pallet in truck { pallet < cargo.pallets.size })
    and truck.sum(pallet => cargo.pallets[pallet].weight) <= cargo.limits.weight
    and truck.sum(pallet => cargo.pallets[pallet].bays) <= cargo.limits.bays
}

pub spec fn weight_of(cargo: Cargo, truck: [Size]) -> Int {
  truck.sum(pallet => cargo.load_at(pallet).weight)
}

pub spec fn weights_of(cargo: Cargo, trucks: [List<Size>]) -> [Int] {
  trucks.map(truck => weight_of(cargo, truck))
}

// Returns none if a pallet is missing or repeated, or if a truck is overloaded.
pub fn Plan.checked(cargo: Cargo, trucks: Trucks) -> Plan? {
  claim (result is not none)
    == (places_each_once(cargo, trucks)
      and every truck in trucks { is_within_limits(cargo, truck) })
  claim if result is some(plan) { plan.cargo == cargo and plan.trucks == trucks }

  placed = trucks.flatten().sorted()
  expected = List<Size>.filled_by(cargo.pallets.size, i => i)
  prove expected == range_list(0, cargo.pallets.size)
  prove if places_each_once(cargo, trucks) { placed == expected } by {
    permutation_sorted(placed, expected, (a, b) => a < b)
  }

  if placed != expected { return none }
  if not trucks.all(truck => can_carry(cargo, truck)) { return none }
  Plan { cargo, trucks }
}

fn can_carry(cargo: Cargo, truck: [Size]) -> Bool {
  claim result == is_within_limits(cargo, truck)

  truck.all(pallet => pallet < cargo.pallets.size)
    and truck.sum(pallet => cargo.pallets[pallet].weight) <= cargo.limits.weight
    and truck.sum(pallet => cargo.pallets[pallet].bays) <= cargo.limits.bays
}
