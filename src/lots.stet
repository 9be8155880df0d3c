// Sorts the pallets into lots, each of which rides on one truck. A lot is an order, a part of an
// order that's too large for a truck, or a pallet that's in no order.
part proofs/lots_plans, proofs/lots_weights, proofs/lots_whole

import ./cargo { Cargo, Load, Measure }
import ./names { Names }
import ./plan { Plan, Trucks, weight_of, weights_of }

// An order that fits in a truck is part 1 of 1.
pub data Part { number: Size = 1, count: Size = 1 }

// A lot is known by its position in `merged`, where the lots stand by their earliest rows.
pub type Lots {
  pub readonly cargo: Cargo,
  pub readonly orders: Names,       // each pallet's order, or "" if it's in none
  pub readonly lot_of: List<Size>,  // for each pallet
  pub readonly merged: Cargo,       // each lot as one pallet, which is what the search is given
  pub readonly parts: List<Part>,   // for each lot
}
  claim @orders.added.size == @cargo.pallets.size and @lot_of.size == @cargo.pallets.size
  claim follows_cut(@lot_of, @cargo, @orders.added)
  claim @merged.limits == @cargo.limits and are_totals(@merged.pallets, @lot_of, @cargo)

// Whether each of the cargo's first pallets is in the lot that the rule gives it.
pub spec fn follows_cut(lot_of: [Size], cargo: Cargo, orders: [Text]) -> Bool {
  lot = lot_of.last() else return true
  earlier = lot_of[..lot_of.size - 1]
  follows_cut(earlier, cargo, orders) and lot == next_lot(earlier, cargo, orders)
}

// A pallet joins its order's latest part, unless it would break either limit.
spec fn next_lot(earlier: [Size], cargo: Cargo, orders: [Text]) -> Int {
  order = orders.get(earlier.size) else return -1
  load = cargo.load_at(earlier.size)
  if order != ""
      and latest_lot(order, earlier, orders) is some(lot)
      and total(lot, :weight, earlier, cargo) + load.weight <= cargo.limits.weight
      and total(lot, :bays, earlier, cargo) + load.bays <= cargo.limits.bays {
    lot
  } else {
    lot_count(earlier)
  }
}

spec fn latest_lot(order: Str, lot_of: [Size], orders: [Text]) -> Size? {
  lot = lot_of.last() else return none
  if orders.get(lot_of.size - 1) == order { return lot }
  latest_lot(order, lot_of[..lot_of.size - 1], orders)
}

spec fn lot_count(lot_of: [Size]) -> Int {
  claim result >= 0 and every lot in lot_of { lot < result }

  lot = lot_of.last() else return 0
  max(lot_count(lot_of[..lot_of.size - 1]), lot + 1)
}

spec fn total(lot: Int, measure: Measure, lot_of: [Size], cargo: Cargo) -> Int {
  claim result >= 0 and (result > 0) == any other in lot_of { other == lot }

  last = lot_of.last() else return 0
  total(lot, measure, lot_of[..lot_of.size - 1], cargo)
    + if last == lot { cargo.load_at(lot_of.size - 1).amount(measure) } else { 0 }
}

// Whether there's a load for each lot, which is just as large as its pallets together.
pub spec fn are_totals(loads: [Load], lot_of: [Size], cargo: Cargo) -> Bool {
  loads.size == lot_count(lot_of) and every lot, load in loads {
    load.weight == total(lot, :weight, lot_of, cargo)
      and load.bays == total(lot, :bays, lot_of, cargo)
  }
}

pub fn Lots.new(take cargo: Cargo, take orders: Names) -> Lots {
  require orders.size() == cargo.pallets.size
  claim result.cargo == old cargo and result.orders.added == (old orders).added

  var lot_of = List<Size>(), loads = List<Load>(), lots_by_order = Map<Text, List<Size>>()
  for pallet, load in cargo.pallets {
    invariant lot_of.size == pallet and follows_cut(lot_of, cargo, orders.added)
    invariant are_totals(loads, lot_of, cargo)
    invariant every name: Text {
      name == "" or lots_by_order.get(name)?.last() == latest_lot(name, lot_of, orders.added)
    }

    order = orders.of(pallet)
    if not order.is_empty() {
      edit own = lots_by_order.get_or_insert(order, [])
      if own.last() is some(lot) and joined(loads[lot], load, cargo.limits) is some(both) {
        loads[lot] = both
        lot_of.push(lot)
        continue
      }

      own.push(loads.size)
    }

    lot_of.push(loads.size)
    loads.push(load)
  }

  parts = number_parts(lots_by_order, loads.size)
  merged = Cargo { limits: cargo.limits, pallets: loads }
  Lots { cargo, orders, lot_of, merged, parts }
}

// Returns none if the two don't fit in one truck.
fn joined(a: Load, b: Load, limits: Load) -> Load? {
  if a.weight + b.weight > limits.weight or a.bays + b.bays > limits.bays { return none }
  Load { weight: a.weight + b.weight, bays: a.bays + b.bays }
}

fn number_parts(lots_by_order: Map<Text, List<Size>>, lots: Size) -> List<Part> {
  var parts = List.filled(lots, Part {})
  for _, own in lots_by_order {
    for index, lot in own { parts[lot] = Part { number: index + 1, count: own.size } }
  }

  parts
}

// Whether the truck has all of each lot that it has any of.
pub spec fn Lots.are_whole_in(self, truck: [Size]) -> Bool {
  every pallet in truck {
    every other, lot in @lot_of {
      if @lot_of.get(pallet) == lot { truck.has(other) }
    }
  }
}

// Whether the two are in one order, all of which would fit in one truck.
pub spec fn Lots.share_small_order(self, a: Int, b: Int) -> Bool {
  order = @orders.added.get(a) else return false
  order != ""
    and @orders.added.get(b) == order
    and order_total(order, :weight, @orders.added, @cargo) <= @cargo.limits.weight
    and order_total(order, :bays, @orders.added, @cargo) <= @cargo.limits.bays
}

spec fn order_total(order: Str, measure: Measure, orders: [Text], cargo: Cargo) -> Int {
  last = orders.last() else return 0
  order_total(order, measure, orders[..orders.size - 1], cargo)
    + if last == order { cargo.load_at(orders.size - 1).amount(measure) } else { 0 }
}

// The search may speak for every plan that keeps the lots whole, as each is a plan for `merged`
// too.
pub proof fn merging_loses_no_plan(lots: Lots, whole: Plan) {
  require whole.cargo == lots.cargo and every truck in whole.trucks { lots.are_whole_in(truck) }

  spec trucks = whole.trucks.map(truck => lots_in(truck, lots.lot_of))
  claim trucks.size == whole.trucks.size and plan.places_each_once(lots.merged, trucks)
  claim every truck in trucks { plan.is_within_limits(lots.merged, truck) }

  each_lot_once(lots, whole.trucks)
  prove every truck in whole.trucks {
    plan.is_within_limits(lots.merged, lots_in(truck, lots.lot_of))
  } by {
    lots_fit(lots, whole.trucks, truck)
  }
}

// Turns a plan for the lots into one for their pallets, in the order in which it's printed.
pub fn Lots.unpack(self, chosen: Plan) -> Plan {
  proved require chosen.cargo == @merged
  claim result.cargo == @cargo and result.trucks.size == chosen.trucks.size
  claim every truck in result.trucks { @are_whole_in(truck) }

  // The trucks weigh what they did, so what's true of the lots' range is true of the printed one.
  claim is_permutation(weights_of(@cargo, result.trucks), weights_of(@merged, chosen.trucks))

  // However the cut is made, a customer whose order fits in one truck gets just one.
  claim every truck in result.trucks {
    every pallet in truck {
      every other in 0..@cargo.pallets.size {
        if @share_small_order(pallet, other) { truck.has(other) }
      }
    }
  } by {
    small_order_is_one_lot(self, pallet, other)
  }

  var trucks = @pallets_in(chosen.trucks)
  spec unsorted = trucks
  trucks.sort_by_int(truck => truck.first() else Int.max_value())
  proof permutation_map(trucks, unsorted, truck => weight_of(@cargo, truck))
  spec weights = weights_of(@cargo, trucks)
  for edit truck in trucks {
    invariant weights_of(@cargo, trucks) == weights

    spec before = truck
    truck.sort_by_int(pallet => @section_of(pallet))
    proof stays_whole(self, before, truck)
  }

  Plan.checked(@cargo, trucks) else panic("a lot is as large as its pallets")
}

// Each truck's pallets are in the list's order.
fn Lots.pallets_in(self, trucks_of_lots: Trucks) -> Trucks {
  proved require plan.places_each_once(@merged, trucks_of_lots)
  claim result.size == trucks_of_lots.size and every truck in result { @are_whole_in(truck) }
  claim weights_of(@cargo, result) == weights_of(@merged, trucks_of_lots)

  truck_of = truck_of_each(@merged, trucks_of_lots)
  var trucks: Trucks = List.filled(trucks_of_lots.size, [])
  for pallet, lot in @lot_of {
    invariant trucks.size == trucks_of_lots.size and every index, truck in trucks {
      every other: Size {
        truck.has(other) == (other < pallet and truck_of[@lot_of[other]] == index)
      }
    }

    invariant every index, truck in trucks {
      weight_of(@cargo, truck) == in_lots(trucks_of_lots[index], :weight, @lot_of[..pallet], @cargo)
    }

    proof joins_one_truck(self, trucks_of_lots, pallet, truck_of[lot])
    trucks[truck_of[lot]].push(pallet)
  }

  prove every carried in trucks_of_lots {
    in_lots(carried, :weight, @lot_of, @cargo) == weight_of(@merged, carried)
  } by {
    weighs_its_lots(self, trucks_of_lots, carried)
  }

  trucks
}

fn truck_of_each(merged: Cargo, trucks: Trucks) -> List<Size> {
  proved require plan.places_each_once(merged, trucks)
  claim result.size == merged.pallets.size
  claim every lot, found in result { found < trucks.size and trucks[found].has(lot) }

  var truck_of = List<Size>.filled(merged.pallets.size, 0)
  for index, truck in trucks {
    invariant are_found(trucks[..index].flat_map(earlier => earlier), truck_of, trucks)

    for done, lot in truck {
      invariant are_found(truck[..done], truck_of, trucks)

      truck_of[lot] = index
    }
  }

  truck_of
}

// A truck's pallets are listed in sections: one for each order or part, and last one for the rest.
pub fn Lots.section_of(self, pallet: Size) -> Int {
  if @orders.of(pallet).is_empty() { @merged.pallets.size } else { @lot_of[pallet] }
}
