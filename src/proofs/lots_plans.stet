// Why a plan that keeps the lots whole is a plan for the lots. Each goes where its first pallet
// does.
part of lots

spec fn first_of(lot: Int, lot_of: [Size]) -> Int {
  lot_of.find_where(other => other == lot) else -1
}

spec fn lots_in(pallets: [Size], lot_of: [Size]) -> [Size] {
  claim result.size <= pallets.size

  last = pallets.last() else return []
  earlier = lots_in(pallets[..pallets.size - 1], lot_of)
  if lot_of.get(last) is some(lot) and first_of(lot, lot_of) == last {
    earlier + [lot]
  } else {
    earlier
  }
}

spec fn times(wanted: Int, items: [Size]) -> Int { items.count(item => item == wanted) }

proof fn as_often_as_first(lot: Int, pallets: [Size], lot_of: [Size]) {
  claim times(lot, lots_in(pallets, lot_of)) == times(first_of(lot, lot_of), pallets)

  if pallets.size > 0 { as_often_as_first(lot, pallets[..pallets.size - 1], lot_of) }
}

proof fn in_all_trucks(lot: Int, trucks: [List<Size>], lot_of: [Size]) {
  claim times(lot, trucks.map(truck => lots_in(truck, lot_of)).flat_map(truck => truck))
    == times(first_of(lot, lot_of), trucks.flat_map(truck => truck))

  if trucks.last() is some(last) {
    in_all_trucks(lot, trucks[..trucks.size - 1], lot_of)
    as_often_as_first(lot, last, lot_of)
  }
}

proof fn once_in_range(wanted: Int, items: [Size], size: Int) {
  require is_permutation(items, range_list(0, size))
  claim times(wanted, items) == if 0 <= wanted < size { 1 } else { 0 }

  range_has_once(wanted, size)
}

proof fn range_has_once(wanted: Int, size: Int) {
  claim range_list(0, size).count(item => item == wanted) == if 0 <= wanted < size { 1 } else { 0 }

  if size > 0 { range_has_once(wanted, size - 1) }
}

proof fn each_lot_once(lots: Lots, trucks: [List<Size>]) {
  require plan.places_each_once(lots.cargo, trucks)
  claim plan.places_each_once(lots.merged, trucks.map(truck => lots_in(truck, lots.lot_of)))

  placed = trucks.map(truck => lots_in(truck, lots.lot_of)).flat_map(truck => truck)
  prove every lot: Int {
    times(lot, placed) == if 0 <= lot < lots.merged.pallets.size { 1 } else { 0 }
  } by {
    in_all_trucks(lot, trucks, lots.lot_of)
    once_in_range(
      first_of(lot, lots.lot_of),
      trucks.flat_map(truck => truck),
      lots.cargo.pallets.size,
    )
  }

  each_once(placed, lots.merged.pallets.size)
}

proof fn each_once(items: [Size], size: Size) {
  require every wanted: Int {
    times(wanted, items) == if 0 <= wanted < size { 1 } else { 0 }
  }

  claim is_permutation(items, range_list(0, size))

  prove every item in items + range_list(0, size) {
    items.count_of(item) == range_list(0, size).count_of(item)
  } by {
    range_has_once(item, size)
    prove items.count_of(item) == times(item, items)
    prove range_list(0, size).count_of(item) == range_list(0, size).count(other => other == item)
  }
}

proof fn no_more_than_in_all(wanted: Int, truck: [Size], trucks: [List<Size>]) {
  require trucks.has(truck)
  claim times(wanted, truck) <= times(wanted, trucks.flat_map(other => other))
}

proof fn lots_fit(lots: Lots, trucks: [List<Size>], truck: [Size]) {
  require plan.places_each_once(lots.cargo, trucks) and trucks.has(truck)
  require plan.is_within_limits(lots.cargo, truck) and lots.are_whole_in(truck)
  claim plan.is_within_limits(lots.merged, lots_in(truck, lots.lot_of))

  carried = lots_in(truck, lots.lot_of)
  prove every pallet, lot in lots.lot_of { times(lot, carried) <= times(pallet, truck) } by {
    first = first_of(lot, lots.lot_of)
    as_often_as_first(lot, truck, lots.lot_of)
    no_more_than_in_all(first, truck, trucks)
    once_in_range(first, trucks.flat_map(other => other), lots.cargo.pallets.size)
  }

  only_real_lots(truck, lots.lot_of)
  no_larger(carried, truck, :weight, lots.lot_of, lots.cargo)
  no_larger(carried, truck, :bays, lots.lot_of, lots.cargo)
}

proof fn only_real_lots(truck: [Size], lot_of: [Size]) {
  claim every lot in lots_in(truck, lot_of) { lot < lot_count(lot_of) }
}

// Of the cargo's first so many pallets, how much is on the truck.
spec fn on_truck(truck: [Size], measure: Measure, count: Int, cargo: Cargo) -> Int {
  truck.sum(pallet => if pallet < count { cargo.load_at(pallet).amount(measure) } else { 0 })
}

spec fn in_lots(carried: [Size], measure: Measure, lot_of: [Size], cargo: Cargo) -> Int {
  carried.sum(lot => total(lot, measure, lot_of, cargo))
}

proof fn no_larger(carried: [Size], truck: [Size], measure: Measure, lot_of: [Size], cargo: Cargo) {
  require every pallet, lot in lot_of { times(lot, carried) <= times(pallet, truck) }
  claim in_lots(carried, measure, lot_of, cargo) <= on_truck(truck, measure, lot_of.size, cargo)

  if lot_of.size > 0 {
    no_larger(carried, truck, measure, lot_of[..lot_of.size - 1], cargo)
    lots_grow(carried, measure, lot_of, cargo)
    truck_grows(truck, measure, lot_of.size - 1, cargo)
  }
}

proof fn lots_grow(carried: [Size], measure: Measure, lot_of: [Size], cargo: Cargo) {
  require lot_of.size > 0
  claim in_lots(carried, measure, lot_of, cargo)
    == in_lots(carried, measure, lot_of[..lot_of.size - 1], cargo)
      + times(lot_of[lot_of.size - 1], carried) * cargo.load_at(lot_of.size - 1).amount(measure)

  if carried.size > 0 {
    lots_grow(carried[..carried.size - 1], measure, lot_of, cargo)
  }
}

proof fn truck_grows(truck: [Size], measure: Measure, count: Int, cargo: Cargo) {
  claim on_truck(truck, measure, count + 1, cargo)
    == on_truck(truck, measure, count, cargo)
      + times(count, truck) * cargo.load_at(count).amount(measure)

  if truck.size > 0 { truck_grows(truck[..truck.size - 1], measure, count, cargo) }
}
