// Improves a plan by local search, before the depth-first search begins.
//
// An attempt deals the pallets evenly to fewer trucks, within the bay limit but whatever they
// weigh. Each overweight truck then swaps some pallets for lighter ones, until none is overweight.
// This can fail where there is a plan, so it only proposes plans, and never rules anything out.
//
// There are three efforts, and each takes longer than the one before:
// - `try_quickly` makes one short attempt, which is all that most days need.
// - `try_thoroughly` makes a few longer ones, to home in on the fewest trucks that it can manage.
// - `try_stubbornly` takes away one truck at a time. The others only swap a pallet or two for a
//   pallet or two, but it swaps random handfuls, such as three light pallets for a heavy one.
import random
import ./cargo { Cargo, Load }
import ./plan { Trucks }

// How many times a target may be missed before the rest is left to the search.
const most_misses = 3

// No attempt begins once this many pallets have been dealt in all, which takes a second or two.
const most_dealt = 2_000_000

// A truck offers at most this many bundles, so that a swap is quick to find however much it holds.
const most_bundles = 32
const lanes = 8

// Its pallets are also offered in pairs, if it has so few that all the bundles then fit.
const most_pallets_to_pair = 7

// Stubborn swaps draw this many handfuls of a truck's pallets, which combine into `most_bundles`.
// With no more than this in each, all their pallets have a bit in Slots.
const handfuls = 5
const largest_handful = 6

// A draw leaves a truck's pallets in this many heaps: the handfuls, and one for the rest.
const heaps = handfuls + 1

// The random seeds are fixed, so that a day always gets the same plan. Changing one changes plans.
table Effort | seed: Int {
  quick      | 0
  thorough   | 1
  stubborn   | 2
}

// How many pairs of trucks may be compared. Stubborn swaps get fewer if the trucks hold more
// pallets, since those take longer to draw, and so they give up in 0.1 to 0.5 s.
fn Effort.tries(self, cargo: Cargo, trucks: Int) -> Int {
  patience = match self {
    :quick => 3_000
    :thorough => 50_000
    :stubborn => 2_000_000 * trucks / cargo.pallets.size
  }

  patience + 10 * cargo.pallets.size
}

// Tries to fit the cargo into at most `count` trucks, and soon gives up.
pub fn try_quickly(cargo: Cargo, count: Int) -> Trucks? {
  var tries_left = Effort.quick.tries(cargo, count)
  pack(cargo, count, :quick, edit tries_left)
}

// Returns a plan with fewer trucks than `best` if it finds one, and otherwise `best`.
pub fn try_thoroughly(cargo: Cargo, take best: Trucks, lower_bound: Int) -> Trucks {
  claim result.size <= (old best).size

  // The lower bound can usually be met. If not, this halves the range that's left.
  var fewest = lower_bound, target = lower_bound, misses = 0, dealt = 0
  while fewest < best.size and misses < most_misses and dealt < most_dealt {
    dealt += cargo.pallets.size
    var tries_left = Effort.thorough.tries(cargo, target)
    if pack(cargo, target, :thorough, edit tries_left) is some(trucks) {
      best = trucks
    } else {
      fewest = target + 1
      misses += 1
    }

    target = (fewest + best.size) / 2
  }

  best
}

// Like `try_thoroughly`, for a day on which that fell short.
pub fn try_stubbornly(cargo: Cargo, take best: Trucks, lower_bound: Int) -> Trucks {
  claim result.size <= (old best).size

  if best.size <= lower_bound { return best }

  // The attempts share their tries, and dealing a pallet costs one, so the time is bounded however
  // many trucks there are to save.
  var tries_left = Effort.stubborn.tries(cargo, best.size)
  while best.size > lower_bound and tries_left > 0 {
    best = pack(cargo, best.size - 1, :stubborn, edit tries_left) else break
    tries_left -= cargo.pallets.size
  }

  best
}

// Makes one attempt to fit the cargo into `count` trucks.
fn pack(cargo: Cargo, count: Int, effort: Effort, edit tries_left: Int) -> Trucks? {
  claim if result is some(trucks) { trucks.size <= count }

  heaviest_first = cargo.heaviest_first()
  var fleet = try deal(cargo, cargo.widest_first(heaviest_first), count)
  if not shed_weight(cargo, edit fleet, effort, edit tries_left) { return none }
  sorted_plan(fleet, heaviest_first)
}

// Lists the fleet as the search's plans are listed: each truck's heaviest pallet comes first, and
// the trucks go by those pallets. Any empty truck is left out.
fn sorted_plan(take fleet: List<Truck>, heaviest_first: [Size]) -> Trucks {
  claim result.size <= (old fleet).size

  var truck_of = List.filled(heaviest_first.size, u32(0))
  for number, truck in fleet {
    for pallet in truck.pallets { truck_of[pallet] = u32(number) }
  }

  var places = List<Size?>.filled(fleet.size, none), trucks = Trucks()
  for pallet in heaviest_first {
    invariant trucks.size <= places.count(place => place is not none)
    invariant every place in places {
      if place is some(used) { used < trucks.size }
    }

    number = truck_of[pallet]
    place = places[number] else trucks.size
    if place == trucks.size {
      places[number] = place

      // The truck's old list has room for all its pallets, so refilling it saves allocating one.
      fleet[number].pallets.clear()
      trucks.push(replace(edit fleet[number].pallets, []))
    }

    trucks[place].push(pallet)
  }

  trucks
}

type Truck {
  pallets: List<Size> = [],
  spare_weight: Int,  // negative while it's overweight
  spare_bays: Int,

  // What each kilogram too many costs. This rises while the truck can find no swap, until it's
  // worth making another truck overweight instead, which may have better luck.
  penalty: Int = 1,
}

fn Truck.is_overweight(self) -> Bool { @spare_weight < 0 }

fn Truck.add(edit self, cargo: Cargo, pallet: Size) {
  @pallets.push(pallet)
  @spare_weight -= cargo.pallets[pallet].weight
  @spare_bays -= cargo.pallets[pallet].bays
}

fn Truck.remove(edit self, cargo: Cargo, slot: Size) -> Size {
  pallet = @pallets.swap_remove(slot)
  @spare_weight += cargo.pallets[pallet].weight
  @spare_bays += cargo.pallets[pallet].bays
  pallet
}

// Returns how many of the first pallets an overweight truck may offer. If it has no more than one
// for each heap, it could get rid of its penalty by trading nearly all of them, which only moves
// the trouble to another truck. So it keeps its heaviest, at the end of the list.
fn Truck.hold_back_heaviest(edit self, cargo: Cargo) -> Size {
  if @pallets.size > heaps { return @pallets.size }
  heaviest =
    @pallets.find_max_by(pallet => cargo.pallets[pallet].weight) else panic("it's overweight")
  @pallets.swap(heaviest, @pallets.size - 1)
  @pallets.size - 1
}

// A truck in a queue, which gives the one with the most to spare.
type Queued { spare: Int, number: Size }

fn has_more_spare(a: Queued, b: Queued) -> Bool { a.spare > b.spare }

// Puts each pallet, from the widest down, on the lightest truck with enough bays left.
fn deal(cargo: Cargo, order: [Size], count: Int) -> List<Truck>? {
  claim if result is some(fleet) { fleet.size == count }

  Load { weight, bays } = cargo.limits
  var fleet = List.filled(count, Truck { spare_weight: weight, spare_bays: bays })
  for edit truck in fleet { truck.pallets.reserve(order.size.ceil_div(count)) }

  // A truck that's short of bays is set aside until the pallets are narrow enough for it.
  var by_weight =
    Heap.of(List.filled_by(count, number => Queued { spare: weight, number }), has_more_spare)
  var by_bays = Heap<Queued>()
  for pallet in order {
    needed = cargo.pallets[pallet].bays
    while by_bays.peek() is some(Queued { spare, number }) and spare >= needed {
      by_weight.push(Queued { spare: fleet[number].spare_weight, number }, has_more_spare)
      by_bays.pop(has_more_spare)
    }

    number = (try by_weight.peek()).number
    edit truck = fleet[number]
    truck.add(cargo, pallet)
    if truck.spare_bays >= needed {
      by_weight.replace_first(Queued { spare: truck.spare_weight, number }, has_more_spare)
    } else {
      by_weight.pop(has_more_spare)
      by_bays.push(Queued { spare: truck.spare_bays, number }, has_more_spare)
    }
  }

  fleet
}

// Swaps pallets until no truck is overweight. Returns false if it gives up.
simd fn shed_weight(
  cargo: Cargo,
  edit fleet: [Truck],
  effort: Effort,
  edit tries_left: Int,
) -> Bool {
  var overweight = Deque.of(List<Size>.filled_by(fleet.size, number => number))
  overweight.retain(number => fleet[number].is_overweight())

  var broker = Broker { effort, rng: random.new(effort.seed) }
  while overweight.pop_front() is some(giver) {
    if tries_left <= 0 { return false }
    if broker.find_trade(cargo, edit fleet, giver, edit tries_left) is some(trade) {
      taker = trade.taker
      was_overweight = fleet[taker].is_overweight()
      fleet.edit_two(giver, taker, (edit from, edit to) => {
        move(cargo, trade.offered, edit from, trade.returned, edit to)
      })

      if fleet[taker].is_overweight() and not was_overweight { overweight.push_back(taker) }
    } else {
      // A stall looks at every truck, so a huge fleet can't afford one for each hundred overweight.
      if overweight.size / 100 * fleet.size > tries_left { return false }
      broker.note_stall(edit fleet, giver)
    }

    if fleet[giver].is_overweight() { overweight.push_back(giver) }
  }

  true
}

// Finds swaps for the overweight trucks of one attempt.
type Broker {
  effort: Effort,
  rng: random.Rng,
  last_taker: Size = 0,  // the next hunt begins with the truck after it
  stalls: Int = 0,

  // These are only kept so that they needn't be made afresh for each hunt.
  offered: Bundles = Bundles {},
  returned: Bundles = Bundles {},
}

// The giver is the overweight truck that wants a swap, and the taker is the one that's asked.
type Side = giver | taker

// A taker, and the pallets that go each way.
type Trade { taker: Size, offered: Slots, returned: Slots }

// Asks each truck in turn, and returns the best swap with the first one that has any.
inline fn Broker.find_trade(
  edit self,
  cargo: Cargo,
  edit fleet: [Truck],
  giver: Size,
  edit tries_left: Int,
) -> Trade? {
  @offered.choose(cargo, edit fleet[giver], :giver, @effort, edit @rng)
  var taker = @last_taker
  for _ in 0..fleet.size {
    taker = if taker + 1 == fleet.size { 0 } else { taker + 1 }
    tries_left -= 1

    // Moving weight to a full truck only pays if it costs less there.
    if fleet[taker].spare_weight <= 0 and fleet[taker].penalty >= fleet[giver].penalty { continue }

    @returned.choose(cargo, edit fleet[taker], :taker, @effort, edit @rng)
    if best_swap(fleet[giver], @offered, fleet[taker], @returned) is some(swap) {
      @last_taker = taker
      return Trade {
        taker,
        offered: @offered.slots[swap.offered],
        returned: @returned.slots[swap.returned],
      }
    }
  }

  none
}

// Raises the penalty of a truck that found no swap.
inline fn Broker.note_stall(edit self, edit fleet: [Truck], giver: Size) {
  fleet[giver].penalty += 1 + @rng.below(4)
  @stalls += 1

  // Old stalls are gradually forgotten.
  if @stalls % 100 == 0 {
    for edit truck in fleet { truck.penalty = truck.penalty / 2 + 1 }
  }
}

// A bit for each place in a truck's list of pallets.
type Slots = u32

// A bundle's weight or bays, which are at most those of two pallets or of a full truck.
type Total = i32 where 0 <= it <= 2_000_000_000
type BundleCount = Int where 0 <= it <= most_bundles

// What a truck can put into a swap. The first bundle is always the empty one.
type Bundles {
  size: BundleCount = 0,
  slots: [Slots; most_bundles] = [0; most_bundles],
  weight: [Total; most_bundles] = [0; most_bundles],
  bays: [Total; most_bundles] = [0; most_bundles],
}

// Has what the truck can put into a swap. This is the one way in which the efforts' swaps differ.
inline fn Bundles.choose(
  edit self,
  cargo: Cargo,
  edit truck: Truck,
  side: Side,
  effort: Effort,
  edit rng: random.Rng,
) {
  match effort {
    :quick | :thorough => @list(cargo, truck.pallets)
    :stubborn => {
      movable = if side is :giver { truck.hold_back_heaviest(cargo) } else { truck.pallets.size }
      @draw(cargo, edit truck.pallets[..movable], edit rng)
    }
  }
}

// Has each of the first pallets by itself, and their pairs if there are few.
inline fn Bundles.list(edit self, cargo: Cargo, pallets: [Size]) {
  var size = 1
  for slot, pallet in pallets.first_items(most_bundles - 1) {
    @slots[size] = u32(1) << slot
    @weight[size] = i32(cargo.pallets[pallet].weight)
    @bays[size] = i32(cargo.pallets[pallet].bays)
    size += 1
  }

  if pallets.size <= most_pallets_to_pair {
    for a in 1..=pallets.size {
      for b in 1..a {
        @slots[size] = @slots[a] | @slots[b]
        @weight[size] = @weight[a] + @weight[b]
        @bays[size] = @bays[a] + @bays[b]
        size += 1
      }
    }
  }

  @size = size
}

// Has each combination of a few random handfuls, which it moves to the front of `pallets`. So any
// pallet of a large truck may be swapped, and so may three light ones for a heavy one.
inline fn Bundles.draw(edit self, cargo: Cargo, edit pallets: [Size], edit rng: random.Rng) {
  // Nearly equal pallets need single ones, and two sizes may need a dozen at once. So the handfuls'
  // size varies from draw to draw, up to about an equal share for each heap.
  most = 1 + rng.below(min(1 + pallets.size / heaps, largest_handful))
  var size = 1, start = 0
  for _ in 0..handfuls {
    if start == pallets.size { break }
    end = min(start + 1 + rng.below(most), pallets.size)
    var slots: Slots = 0, weight = 0, bays = 0
    for slot in start..end {
      pallets.swap(slot, slot + rng.below(pallets.size - slot))
      slots |= u32(1) << slot
      weight += cargo.pallets[pallets[slot]].weight
      bays += cargo.pallets[pallets[slot]].bays
    }

    room = cargo.limits.weight - weight
    for other in 0..size {
      if Int(@weight[other]) > room { continue }  // No truck could take both.
      @slots[size] = slots | @slots[other]
      @weight[size] = i32(weight) + @weight[other]
      @bays[size] = i32(bays) + @bays[other]
      size += 1
    }

    start = end
  }

  @size = size
}

// The positions of two bundles.
type Swap { offered: Size, returned: Size }

// Finds the swap that lowers the two trucks' penalties the most, if any does. Each lane has one of
// the offered bundles. Rounding in the gains can only lead to a poorer choice.
inline fn best_swap(giver: Truck, offered: Bundles, taker: Truck, returned: Bundles) -> Swap? {
  (excess, room) = (F32(-giver.spare_weight), F32(max(taker.spare_weight, 0)))
  (reward, cost) = (F32(giver.penalty), F32(taker.penalty))
  (fewest_bays, most_bays) = (i32(-giver.spare_bays), i32(taker.spare_bays))
  var best: Swap? = none, best_gain = F32(0)
  for first in 0..offered.size by lanes {
    var gains = [F32(0); lanes], partners = [u32(0); lanes]
    for j in 0..returned.size {
      for k in 0..lanes {
        weight = F32(offered.weight[first + k] - returned.weight[j])
        bays = offered.bays[first + k] - returned.bays[j]
        shed = if weight < excess { weight } else { excess }
        overload = if weight > room { weight - room } else { 0.0 }
        gain = reward * shed - cost * overload
        is_better = (gain > gains[k]) & (bays >= fewest_bays) & (bays <= most_bays)
        gains[k] = if is_better { gain } else { gains[k] }
        partners[k] = if is_better { u32(j) } else { partners[k] }
      }
    }

    for k in 0..lanes {
      if (gains[k] > best_gain) & (first + k < offered.size) {
        (best, best_gain) = (Swap { offered: first + k, returned: partners[k] }, gains[k])
      }
    }
  }

  best
}

fn move(cargo: Cargo, offered: Slots, edit giver: Truck, returned: Slots, edit taker: Truck) {
  // What's added goes at the end, and removing from the last slot down leaves the others in place.
  for slot in reverse 0..offered.bit_width() {
    if (offered >> slot) & 1 == 1 { taker.add(cargo, giver.remove(cargo, slot)) }
  }

  for slot in reverse 0..returned.bit_width() {
    if (returned >> slot) & 1 == 1 { giver.add(cargo, taker.remove(cargo, slot)) }
  }
}
