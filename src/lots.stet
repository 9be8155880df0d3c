// Sorts the pallets into lots, each of which rides on one truck. A lot is an order, a part of an
// order that's too large for a truck, or a pallet that's in no order.
import ./cargo { Cargo, Load }
import ./names { Names }
import ./plan { Plan, Trucks }

// An order that fits in a truck is part 1 of 1.
pub data Part { number: Size = 1, count: Size = 1 }

// A lot is known by its position in `merged`, where the lots stand by their earliest rows.
pub type Lots {
  pub readonly cargo: Cargo,
  pub readonly orders: Names,       // each pallet's order, or "" if it's in none
  pub readonly lot_of: List<Size>,  // for each pallet
  pub readonly merged: Cargo,       // each lot as one pallet, which is what the search is given
  pub readonly parts: List<Part>,   // for each lot
}

pub fn Lots.new(take cargo: Cargo, take orders: Names) -> Lots {
  require orders.size() == cargo.pallets.size

  var lot_of = List<Size>(), loads = List<Load>(), lots_by_order = Map<Text, List<Size>>()
  for pallet, load in cargo.pallets {
    order = orders.of(pallet)
    if not order.is_empty() {
      edit own = lots_by_order.get_or_insert(order, [])
      if own.last() is some(lot) and joined(loads[lot], load, cargo.limits) is some(both) {
        loads[lot] = both
        lot_of.push(lot)
        continue
      }

      own.push(loads.size)
    }

    lot_of.push(loads.size)
    loads.push(load)
  }

  parts = number_parts(lots_by_order, loads.size)
  merged = Cargo { limits: cargo.limits, pallets: loads }
  Lots { cargo, orders, lot_of, merged, parts }
}

// Returns none if the two don't fit in one truck.
fn joined(a: Load, b: Load, limits: Load) -> Load? {
  if a.weight + b.weight > limits.weight or a.bays + b.bays > limits.bays { return none }
  Load { weight: a.weight + b.weight, bays: a.bays + b.bays }
}

fn number_parts(lots_by_order: Map<Text, List<Size>>, lots: Size) -> List<Part> {
  var parts = List.filled(lots, Part {})
  for _, own in lots_by_order {
    for index, lot in own { parts[lot] = Part { number: index + 1, count: own.size } }
  }

  parts
}

// Turns a plan for the lots into one for their pallets, in the order in which it's printed.
pub fn Lots.unpack(self, chosen: Plan) -> Plan {
  var truck_of = List<Size>.filled(@merged.pallets.size, 0)
  for index, truck in chosen.trucks {
    for lot in truck { truck_of[lot] = index }
  }

  var trucks: Trucks = List.filled(chosen.trucks.size, [])
  for pallet, lot in @lot_of { trucks[truck_of[lot]].push(pallet) }
  trucks.sort_by_int(truck => truck.first() else Int.max_value())
  for edit truck in trucks { truck.sort_by_int(pallet => @section_of(pallet)) }
  Plan.checked(@cargo, trucks) else panic("a lot is as large as its pallets")
}

// A truck's pallets are listed in sections: one for each order or part, and last one for the rest.
pub spec fn Lots.section_at(self, pallet: Size) -> Int {
  (some(order), some(lot)) = (@orders.added.get(pallet), @lot_of.get(pallet)) else return -1
  if order == "" { @merged.pallets.size } else { lot }
}

pub fn Lots.section_of(self, pallet: Size) -> Int {
  claim result == @section_at(pallet)

  if @orders.of(pallet).is_empty() { @merged.pallets.size } else { @lot_of[pallet] }
}
