// Why an order that fits in a truck is never cut.
part of lots

proof fn small_order_is_one_lot(lots: Lots, a: Int, b: Int) {
  claim if lots.share_small_order(a, b) { lots.lot_of[a] == lots.lot_of[b] }

  if lots.share_small_order(a, b) {
    stays_one_lot(lots.orders.added[a], lots.lot_of, lots.cargo, lots.orders.added)
  }
}

// So far, the order's pallets are just those of its latest lot.
proof fn stays_one_lot(order: Str, lot_of: [Size], cargo: Cargo, orders: [Text]) {
  require order != "" and lot_of.size <= orders.size and follows_cut(lot_of, cargo, orders)
  require order_total(order, :weight, orders[..lot_of.size], cargo) <= cargo.limits.weight
  require order_total(order, :bays, orders[..lot_of.size], cargo) <= cargo.limits.bays
  claim every pallet, lot in lot_of {
    (orders[pallet] == order) == (latest_lot(order, lot_of, orders) == lot)
  }

  if lot_of.size > 0 {
    earlier = lot_of[..lot_of.size - 1]
    stays_one_lot(order, earlier, cargo, orders)
    latest_is_own(order, earlier, orders)
    latest_is_own(orders[earlier.size], earlier, orders)
    if latest_lot(order, earlier, orders) is some(lot) {
      same_total(order, lot, :weight, earlier, cargo, orders)
      same_total(order, lot, :bays, earlier, cargo, orders)
    }
  }
}

proof fn latest_is_own(order: Str, lot_of: [Size], orders: [Text]) {
  require lot_of.size <= orders.size
  claim if latest_lot(order, lot_of, orders) is some(latest) {
    any pallet, lot in lot_of { lot == latest and orders[pallet] == order }
  }
}

proof fn same_total(
  order: Str,
  lot: Int,
  measure: Measure,
  lot_of: [Size],
  cargo: Cargo,
  orders: [Text],
) {
  require lot_of.size <= orders.size
  require every pallet, other in lot_of { (orders[pallet] == order) == (other == lot) }
  claim total(lot, measure, lot_of, cargo)
    == order_total(order, measure, orders[..lot_of.size], cargo)

  if lot_of.size > 0 {
    same_total(order, lot, measure, lot_of[..lot_of.size - 1], cargo, orders)
  }
}

proof fn stays_whole(lots: Lots, truck: [Size], sorted: [Size]) {
  require lots.are_whole_in(truck) and is_permutation(sorted, truck)
  claim lots.are_whole_in(sorted)

  permutation_has_same_items(sorted, truck)
}
