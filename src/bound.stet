// A number of trucks that no plan can get below.
//
// Pallets over half of a limit can't share a truck, no three pallets over a third of it can, and
// so on. In general, for any `parts`, give a pallet one share for each 1/(parts + 1) of the limit
// that it exceeds. A truck then holds at most `parts` shares. These are Fekete and Schepers's dual
// feasible functions.
import ./cargo { Amount, Cargo, Load, Measure }
import ./plan { Plan }

// Finer shares than this seldom say more than the plain totals do.
const most_parts = 32

// How finely `better_parts` tells sizes apart.
const size_bits = 10

pub fn lower_bound(cargo: Cargo) -> Int {
  claim every plan: Plan {
    if plan.cargo == cargo { result <= plan.trucks.size }
  }

  max(bound_by(cargo, :weight), bound_by(cargo, :bays))
}

fn bound_by(cargo: Cargo, measure: Measure) -> Int {
  claim every plan: Plan {
    if plan.cargo == cargo { result <= plan.trucks.size }
  }

  // With this many parts, a share is one kilogram or one bay.
  by_total = trucks_for_shares(cargo, measure, cargo.limits.amount(measure))
  parts = better_parts(cargo, measure, by_total) else return by_total
  trucks_for_shares(cargo, measure, parts)
}

// The number of parts that asks for the most trucks, if that's more than `trucks`. The bound is
// safe whichever this picks.
fn better_parts(cargo: Cargo, measure: Measure, trucks: Int) -> Amount? {
  // Pallets are counted by rough size first, since that's usually enough to rule all the parts out.
  limit = cargo.limits.amount(measure)
  shift = max(u64(limit).bit_width() - size_bits, 0)
  var from_size = List.filled((limit >> shift) + 2, 0)
  for pallet in cargo.pallets { from_size[pallet.amount(measure) >> shift] += 1 }
  for size in reverse 0..from_size.size - 1 { from_size[size] += from_size[size + 1] }

  var best: Amount? = none, most = trucks
  for parts in 1..=most_parts {
    var at_most = 0
    for share in 1..=parts {
      at_most += from_size[(share * limit / (parts + 1) + 1) >> shift]
    }

    if at_most <= most * parts { continue }
    needed = trucks_for_shares(cargo, measure, parts)
    if needed > most { (best, most) = (parts, needed) }
  }

  best
}

fn trucks_for_shares(cargo: Cargo, measure: Measure, parts: Amount) -> Int {
  claim every plan: Plan {
    if plan.cargo == cargo { result <= plan.trucks.size }
  } by {
    plan_holds(plan, measure, parts)
  }

  cargo.pallets.sum(pallet => shares(pallet, cargo.limits, measure, parts)).ceil_div(parts)
}

fn shares(pallet: Load, limits: Load, measure: Measure, parts: Amount) -> Int {
  ((parts + 1) * pallet.amount(measure) - 1) / limits.amount(measure)
}

// All the shares fit in any plan's trucks.
proof fn plan_holds(plan: Plan, measure: Measure, parts: Amount) {
  claim plan.cargo.pallets.sum(pallet => shares(pallet, plan.cargo.limits, measure, parts))
    <= parts * plan.trucks.size

  cargo = plan.cargo
  positions = range_list(0, cargo.pallets.size)
  prove every truck in plan.trucks {
    truck.sum(i => shares_at(cargo, i, measure, parts)) <= parts
  } by {
    truck_holds(cargo, truck, measure, parts)
  }

  placed = plan.trucks.flat_map(truck => truck)
  sum_by_pieces(placed, plan.trucks, i => shares_at(cargo, i, measure, parts))
  permutation_sum(placed, positions, i => shares_at(cargo, i, measure, parts))
  prove positions.sum(i => shares_at(cargo, i, measure, parts)) <= parts * plan.trucks.size
}

proof fn truck_holds(cargo: Cargo, truck: [Size], measure: Measure, parts: Amount) {
  require plan.is_within_limits(cargo, truck)
  claim truck.sum(i => shares_at(cargo, i, measure, parts)) <= parts

  shares_round_down(cargo, truck, measure, parts)
  prove truck.sum(i => cargo.pallets[i].amount(measure)) <= cargo.limits.amount(measure) by {
    cases measure
  }
}

proof fn shares_round_down(cargo: Cargo, truck: [Size], measure: Measure, parts: Amount) {
  require every i in truck { i < cargo.pallets.size }
  claim truck.sum(i => shares_at(cargo, i, measure, parts)) * cargo.limits.amount(measure)
      + truck.size
    <= (parts + 1) * truck.sum(i => cargo.pallets[i].amount(measure))

  if truck.size > 0 {
    shares_round_down(cargo, truck[..truck.size - 1], measure, parts)
  }
}

spec fn shares_at(cargo: Cargo, position: Int, measure: Measure, parts: Amount) -> Int {
  if cargo.pallets.get(position) is some(pallet) {
    shares(pallet, cargo.limits, measure, parts)
  } else {
    0
  }
}
