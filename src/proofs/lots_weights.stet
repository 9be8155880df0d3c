// Why a truck's pallets weigh just what its lots do.
part of lots

// Whether `truck_of` gives each of these lots a truck that has it.
spec fn are_found(lots: [Size], truck_of: [Size], trucks: [List<Size>]) -> Bool {
  every lot in lots {
    lot < truck_of.size and truck_of[lot] < trucks.size and trucks[truck_of[lot]].has(lot)
  }
}

// Each pallet in turn adds its weight to the truck that has its lot, and to no other.
proof fn joins_one_truck(lots: Lots, trucks: [List<Size>], pallet: Size, found: Size) {
  require plan.places_each_once(lots.merged, trucks) and pallet < lots.lot_of.size
  require found < trucks.size and trucks[found].has(lots.lot_of[pallet])
  claim every index, carried in trucks {
    in_lots(carried, :weight, lots.lot_of[..pallet + 1], lots.cargo)
      == in_lots(carried, :weight, lots.lot_of[..pallet], lots.cargo)
        + if index == found { lots.cargo.load_at(pallet).weight } else { 0 }
  } by {
    once_in_range(lots.lot_of[pallet], trucks.flat_map(truck => truck), lots.merged.pallets.size)
    no_more_than_in_two(lots.lot_of[pallet], trucks, index, found)
    lots_grow(carried, :weight, lots.lot_of[..pallet + 1], lots.cargo)
  }
}

proof fn no_more_than_in_two(wanted: Int, trucks: [List<Size>], a: Size, b: Size) {
  require a < trucks.size and b < trucks.size
  claim times(wanted, trucks[a]) + (if a == b { 0 } else { times(wanted, trucks[b]) })
    <= times(wanted, trucks.flat_map(truck => truck))

  earlier = trucks[..trucks.size - 1]
  if max(a, b) < earlier.size {
    no_more_than_in_two(wanted, earlier, a, b)
  } else if a != b {
    no_more_than_in_all(wanted, trucks[min(a, b)], earlier)
  }
}

proof fn weighs_its_lots(lots: Lots, trucks: [List<Size>], carried: [Size]) {
  require plan.places_each_once(lots.merged, trucks) and trucks.has(carried)
  claim in_lots(carried, :weight, lots.lot_of, lots.cargo) == weight_of(lots.merged, carried)

  prove every lot in carried { lot < lots.merged.pallets.size }
}
