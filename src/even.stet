// Evens out the trucks' weights, by moving one pallet at a time to the lightest truck.
import sorted { SortedSet }
import ./cargo { Cargo, Load }
import ./plan { Plan, weight_of }

// Its pallets are in the list's order.
type Truck { pallets: List<Size>, weight: Int, bays: Int }

// `giver` and `taker` are positions among the trucks, and `at` is one among the giver's pallets.
type Move { giver: Size, taker: Size, at: Size }

// What a truck is sorted by, then its earliest row to settle ties, and then its position.
type Rank = (Int, Int, Size)

// Finds the trucks for a move without looking at them all.
type Ranking {
  lightest_first: SortedSet<Rank> = SortedSet.new(),
  heaviest_first: SortedSet<Rank> = SortedSet.new(),  // less some that have nothing to give
}

// Whether some truck of the plan weighs no more than this, and some truck no less.
pub spec fn is_within_range(weight: Int, start: Plan) -> Bool {
  (any truck in start.trucks { weight_of(start.cargo, truck) <= weight })
    and any truck in start.trucks { weight <= weight_of(start.cargo, truck) }
}

// The result's trucks come by their earliest rows, and their pallets are in the list's order.
pub fn even_out(start: Plan) -> Plan {
  claim result.cargo == start.cargo and result.trucks.size == start.trucks.size

  // The heaviest truck gets no heavier, and the lightest no lighter.
  claim every truck in result.trucks { is_within_range(weight_of(start.cargo, truck), start) }

  cargo = start.cargo
  var trucks = start.trucks.map(pallets => Truck(pallets, cargo)), ranking = Ranking {}
  for position, truck in trucks { ranking.add(position, truck) }

  // This ends, since each move lowers the sum of the squares of the trucks' weights.
  while ranking.next_move(trucks, cargo) is some(move) {
    invariant trucks.size == start.trucks.size and every truck in trucks {
      truck.weight == weight_of(cargo, truck.pallets) and is_within_range(truck.weight, start)
    }

    for position in [move.giver, move.taker] { ranking.remove(position, trucks[position]) }
    pallet = trucks[move.giver].unload(move.at, cargo)
    trucks[move.taker].load(pallet, cargo)
    for position in [move.giver, move.taker] { ranking.add(position, trucks[position]) }
  }

  trucks.sort_by_int(truck => truck.earliest_row())
  Plan.checked(cargo, trucks.map(truck => truck.pallets)) else panic("a move overloads no truck")
}

fn Truck.new(pallets: [Size], cargo: Cargo) -> Truck {
  claim result.weight == weight_of(cargo, pallets) == weight_of(cargo, result.pallets)

  Truck {
    pallets: pallets.sorted(),
    weight: pallets.sum(pallet => cargo.pallets[pallet].weight),
    bays: pallets.sum(pallet => cargo.pallets[pallet].bays),
  }
}

fn Truck.earliest_row(self) -> Int { @pallets.first() else Int.max_value() }

fn Truck.unload(edit self, at: Size, cargo: Cargo) -> Size {
  pallet = @pallets.remove(at)
  @weight -= cargo.pallets[pallet].weight
  @bays -= cargo.pallets[pallet].bays
  pallet
}

fn Truck.load(edit self, pallet: Size, cargo: Cargo) {
  @pallets.insert(@pallets.partition_point(other => other < pallet), pallet)
  @weight += cargo.pallets[pallet].weight
  @bays += cargo.pallets[pallet].bays
}

spec fn Truck.can_take(self, load: Load, giver: Truck, limits: Load) -> Bool {
  @bays + load.bays <= limits.bays and load.weight < giver.weight - @weight
}

spec fn gap_after(load: Load, giver: Truck, taker: Truck) -> Int {
  ((giver.weight - load.weight) - (taker.weight + load.weight)).abs()
}

// Whether `best` is the first of the loads that can move and leave the two trucks closest in
// weight, or is none if none can move.
spec fn is_best(best: Size?, loads: [Load], giver: Truck, taker: Truck, limits: Load) -> Bool {
  at = best else return every load in loads { not taker.can_take(load, giver, limits) }
  at < loads.size and taker.can_take(loads[at], giver, limits) and every other, load in loads {
    if taker.can_take(load, giver, limits) {
      (gap_after(loads[at], giver, taker), Int(at)) <= (gap_after(load, giver, taker), Int(other))
    }
  }
}

fn Truck.find_best_for(self, taker: Truck, cargo: Cargo) -> Size? {
  spec loads = @pallets.map(pallet => cargo.load_at(pallet))
  claim is_best(result, loads, self, taker, cargo.limits)

  difference = @weight - taker.weight
  free_bays = cargo.limits.bays - taker.bays

  // A pallet narrows the gap just if it weighs less than the difference.
  var best: Size? = none, least_gap = difference
  for at, pallet in @pallets {
    // It has the best of the pallets so far, and the gap that a later one has to beat.
    invariant is_best(best, loads[..at], self, taker, cargo.limits)
    invariant least_gap
      == if best is some(found) { gap_after(loads[found], self, taker) } else { difference }

    load = cargo.pallets[pallet]
    gap = (difference - 2 * load.weight).abs()
    if gap < least_gap and load.bays <= free_bays { (best, least_gap) = (at, gap) }
  }

  best
}

fn Ranking.add(edit self, position: Size, truck: Truck) {
  _ = @lightest_first.add((truck.weight, truck.earliest_row(), position))
  _ = @heaviest_first.add((-truck.weight, truck.earliest_row(), position))
}

fn Ranking.remove(edit self, position: Size, truck: Truck) {
  _ = @lightest_first.remove((truck.weight, truck.earliest_row(), position))
  _ = @heaviest_first.remove((-truck.weight, truck.earliest_row(), position))
}

fn Ranking.next_move(edit self, trucks: [Truck], cargo: Cargo) -> Move? {
  claim if result is some(move) {
    move.giver < trucks.size
      and move.taker < trucks.size
      and trucks[move.giver].pallets.get(move.at) is some(pallet)
      and trucks[move.taker].can_take(cargo.load_at(pallet), trucks[move.giver], cargo.limits)
  }

  (_, _, taker) = try @lightest_first.first()
  var move: Move? = none, spent = List<Rank>()
  for rank in @heaviest_first.iter() {
    giver = trucks[rank.2]
    if giver.find_best_for(trucks[taker], cargo) is some(at) {
      move = Move { giver: rank.2, taker, at }
      break
    }

    // The lightest truck never gets lighter, so these stay too heavy until this truck takes
    // another.
    difference = giver.weight - trucks[taker].weight
    if giver.pallets.all(pallet => cargo.pallets[pallet].weight >= difference) { spent.push(rank) }
  }

  for rank in spent { _ = @heaviest_first.remove(rank) }
  move
}
