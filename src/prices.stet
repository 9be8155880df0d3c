// A third measure of a truck's room, beside weight and bays, which can be tailored to the day.
//
// Each weight has a worth, and no pallets that fit in so many kilograms are worth more than that.
// So a pallet that's awkward to combine with others can be worth more than its share of a truck,
// and a truck that's worth less than a full one wastes the difference.
import ./cargo { Cargo }
import ./plan { Plan }

// The worth of each weight from 0 to the truck's limit.
pub type Prices { pub readonly cargo: Cargo, pub readonly worth: List<Worth> }
  claim @worth.size == @cargo.limits.weight + 1 and @worth[@cargo.limits.weight] > 0
  claim every pallet in @cargo.pallets { never_gains(@worth, pallet.weight) }

pub type Worth = i32 where 0 <= it < 1 << 30

// Splitting a pallet off from any room never gives two parts that are worth more than the whole.
spec fn never_gains(worth: [Worth], weight: Int) -> Bool {
  0 <= weight < worth.size
    and every rest in 0..worth.size - weight { worth[weight] + worth[rest] <= worth[weight + rest] }
}

// Returns none if a truck's pallets might be worth more than the truck.
pub fn Prices.checked(cargo: Cargo, take worth: List<Worth>) -> Prices? {
  if worth.size != cargo.limits.weight + 1 or worth[cargo.limits.weight] == 0 { return none }
  if not cargo.pallets.all(pallet => can_split(worth, pallet.weight)) { return none }
  Prices { cargo, worth }
}

simd fn can_split(worth: [Worth], weight: Size) -> Bool {
  require weight < worth.size

  price = worth[weight]
  var gain: i32 = 0
  for rest, whole in worth[weight..] { gain = max(gain, price + worth[rest] - whole) }
  gain == 0
}

pub fn Prices.of_truck(self) -> Int { @worth[@cargo.limits.weight] }

pub fn Prices.of_all_pallets(self) -> Int {
  @cargo.pallets.sum(pallet => Int(@worth[pallet.weight]))
}

pub fn Prices.fewest_trucks(self) -> Int {
  claim every plan: Plan {
    if plan.cargo == @cargo { result <= plan.trucks.size }
  }

  @of_all_pallets().ceil_div(@of_truck())
}
