// A third measure of a truck's room, beside weight and bays, which can be tailored to the day.
//
// Each weight has a worth, and no pallets that fit in so many kilograms are worth more than that.
// So a pallet that's awkward to combine with others can be worth more than its share of a truck,
// and a truck that's worth less than a full one wastes the difference.
import ./branch { Choice }
import ./cargo { Cargo, Load }
import ./plan { Plan }
import ./tree { Node, Trail }

// The worth of each weight from 0 to the truck's limit.
pub type Prices { pub readonly cargo: Cargo, pub readonly worth: List<Worth> }
  claim @worth.size == @cargo.limits.weight + 1 and @worth[@cargo.limits.weight] > 0
  claim every pallet in @cargo.pallets { never_gains(@worth, pallet.weight) }

pub type Worth = i32 where 0 <= it < 1 << 30

// Another day's prices say nothing about this one's pallets.
pub spec fn are_for(prices: Prices?, cargo: Cargo) -> Bool {
  if prices is some(given) { given.cargo == cargo } else { true }
}

// Splitting a pallet off from any room never gives two parts that are worth more than the whole.
spec fn never_gains(worth: [Worth], weight: Int) -> Bool {
  0 <= weight < worth.size
    and every rest in 0..worth.size - weight { worth[weight] + worth[rest] <= worth[weight + rest] }
}

// Returns none if a truck's pallets might be worth more than the truck.
pub fn Prices.checked(cargo: Cargo, take worth: List<Worth>) -> Prices? {
  claim if result is some(prices) { prices.cargo == cargo }

  if worth.size != cargo.limits.weight + 1 or worth[cargo.limits.weight] == 0 { return none }
  if not cargo.pallets.all(pallet => can_split(worth, pallet.weight)) { return none }
  Prices { cargo, worth }
}

simd fn can_split(worth: [Worth], weight: Size) -> Bool {
  require weight < worth.size
  claim result == never_gains(worth, weight)

  price = worth[weight]
  var gain: i32 = 0
  for rest in 0..worth.size - weight {
    invariant gain >= 0

    gain = max(gain, price + worth[rest] - worth[weight + rest])
  }

  gain == 0
}

pub fn Prices.of_truck(self) -> Int { @worth[@cargo.limits.weight] }

pub fn Prices.of_all_pallets(self) -> Int {
  @cargo.pallets.sum(pallet => Int(@worth[pallet.weight]))
}

pub fn Prices.fewest_trucks(self) -> Int {
  claim every plan: Plan {
    if plan.cargo == @cargo { result <= plan.trucks.size }
  } by {
    if plan.cargo == @cargo { plan_holds(self, plan) }
  }

  @of_all_pallets().ceil_div(@of_truck())
}

// All the pallets' worth fits in any plan's trucks.
proof fn plan_holds(prices: Prices, plan: Plan) {
  require plan.cargo == prices.cargo
  claim prices.of_all_pallets() <= prices.of_truck() * plan.trucks.size

  positions = range_list(0, prices.cargo.pallets.size)
  prove every truck in plan.trucks { truck.sum(i => worth_at(prices, i)) <= prices.of_truck() } by {
    truck_holds(prices, truck, prices.cargo.limits.weight)
  }

  trucks_hold(prices, plan.trucks, prices.of_truck())
  placed = plan.trucks.flat_map(truck => truck)
  sum_by_pieces(placed, plan.trucks, i => worth_at(prices, i))
  permutation_sum(placed, positions, i => worth_at(prices, i))
  prove positions.sum(i => worth_at(prices, i)) <= prices.of_truck() * plan.trucks.size
}

proof fn trucks_hold(prices: Prices, trucks: [List<Size>], most: Int) {
  require every truck in trucks { truck.sum(i => worth_at(prices, i)) <= most }
  claim trucks.sum(truck => truck.sum(i => worth_at(prices, i))) <= most * trucks.size

  if trucks.size > 0 { trucks_hold(prices, trucks[..trucks.size - 1], most) }
}

// Pallets that fit in some room are worth no more than it is.
proof fn truck_holds(prices: Prices, truck: [Size], room: Int) {
  require every i in truck { i < prices.cargo.pallets.size }
  require truck.sum(i => prices.cargo.pallets[i].weight) <= room <= prices.cargo.limits.weight
  claim room >= 0 and truck.sum(i => worth_at(prices, i)) <= prices.worth[room]

  if truck.size > 0 {
    weight = prices.cargo.pallets[truck[truck.size - 1]].weight
    truck_holds(prices, truck[..truck.size - 1], room - weight)
  }
}

spec fn worth_at(prices: Prices, position: Int) -> Int {
  if prices.cargo.pallets.get(position) is some(pallet) {
    Int(prices.worth[pallet.weight])
  } else {
    0
  }
}

pub spec fn Prices.of_weight(self, weight: Int) -> Int { @worth.get(weight) else 0 }

pub spec fn Prices.of_pallets(self, pallets: [Load]) -> Int {
  pallets.sum(pallet => @of_weight(pallet.weight))
}

// Whether the waiting pallets' worth fits in the rest of this truck and in the later ones.
pub spec fn has_worth_for(prices: Prices, node: Node, aim: Int) -> Bool {
  in_this_truck = if node.offered.size == 0 { 0 } else { prices.of_weight(node.room.weight) }
  prices.of_pallets(node.waiting())
    <= in_this_truck + (aim - 1 - node.trucks) * prices.of_weight(prices.cargo.limits.weight)
}

// This is what lets the search drop a branch by its prices.
pub proof fn needs_worth(prices: Prices, node: Node, aim: Int) {
  require node.cargo == prices.cargo, node.is_valid(), node.can_beat(aim)
  claim has_worth_for(prices, node, aim)

  prove every trail: Trail {
    if node.beats(trail.choices, aim) { has_worth_for(prices, node, aim) }
  } by {
    trail_needs_worth(prices, node, trail.choices, aim)
  }
}

proof fn trail_needs_worth(prices: Prices, node: Node, choices: [Choice], aim: Int) {
  require node.cargo == prices.cargo, node.is_valid(), node.beats(choices, aim)
  decreases (node.passed.size + node.offered.size, node.offered.size)
  claim has_worth_for(prices, node, aim)

  if node.offered.size == 0 {
    if node.passed.size > 0 { trail_needs_worth(prices, node.start_truck(), choices, aim) }
  } else if not node.is_choice() {
    trail_needs_worth(prices, node.skip(1), choices, aim)
  } else if choices.size > 0 {
    trail_needs_worth(prices, node.choose(choices[0]), choices[1..], aim)
    splits_off(prices, node.offered[0], node.room.weight)
  }
}

proof fn splits_off(prices: Prices, pallet: Load, room: Int) {
  require prices.cargo.pallets.has(pallet), pallet.weight <= room <= prices.cargo.limits.weight
  claim prices.of_weight(pallet.weight) + prices.of_weight(room - pallet.weight)
    <= prices.of_weight(room)
}
