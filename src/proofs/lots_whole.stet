// Why an order that fits in a truck is never cut, and why sorting a truck keeps its lots whole.
part of lots

proof fn small_order_is_one_lot(lots: Lots, a: Int, b: Int) {
  claim if lots.share_small_order(a, b) { lots.lot_of[a] == lots.lot_of[b] }

  if lots.share_small_order(a, b) {
    stays_one_lot(lots.orders.added[a], lots.lot_of, lots.cargo, lots.orders.added)
  }
}

// So far, the order's pallets are just those of its latest lot.
proof fn stays_one_lot(order: Str, lot_of: [Size], cargo: Cargo, orders: [Text]) {
  require order != "" and lot_of.size <= orders.size and follows_cut(lot_of, cargo, orders)
  require order_total(order, :weight, orders[..lot_of.size], cargo) <= cargo.limits.weight
  require order_total(order, :bays, orders[..lot_of.size], cargo) <= cargo.limits.bays
  claim every pallet, lot in lot_of {
    (orders[pallet] == order) == (latest_lot(order, lot_of, orders) == lot)
  }

  if lot_of.size > 0 {
    stays_one_lot(order, lot_of[..lot_of.size - 1], cargo, orders)
  }
}

proof fn stays_whole(lots: Lots, truck: [Size], sorted: [Size]) {
  require lots.are_whole_in(truck) and is_permutation(sorted, truck)
  claim lots.are_whole_in(sorted)
}
