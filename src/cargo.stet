// What there is to load, and what a truck can carry.

// A weight in kilograms or a number of bays. The upper limit is far beyond any truck, and keeps
// the totals within an Int.
pub type Amount = Int where 1 <= it <= 1_000_000_000

// How much of a truck a pallet takes, or how much a whole truck can carry.
pub data Load { weight: Amount, bays: Amount }

pub fn Load.fits_in(self, limits: Load) -> Bool {
  @weight <= limits.weight and @bays <= limits.bays
}

// A pallet is known by its position in `pallets`. Each fits in an empty truck, so there's always a
// plan.
pub data Cargo { limits: Load, pallets: List<Load> }
  where every pallet in pallets { pallet.fits_in(limits) }

// The positions of the pallets, by weight and then by bays. Equal pallets stay in order.
pub fn Cargo.heaviest_first(self) -> List<Size> {
  positions = List<Size>.filled_by(@pallets.size, position => position)
  largest_first(@widest_first(positions), position => @pallets[position].weight)
}

// Pallets with the same bays stay in order.
pub fn Cargo.widest_first(self, take positions: List<Size>) -> List<Size> {
  largest_first(positions, position => @pallets[position].bays)
}

// A day has few different amounts, as a rule, so this is a counting sort where it can be.
inline fn largest_first(take positions: List<Size>, amount: fn(Size) -> Amount) -> List<Size> {
  var least = Int.max_value(), most = 0
  for position in positions {
    (least, most) = (min(least, amount(position)), max(most, amount(position)))
  }

  if most <= least { return positions }
  if most - least > positions.size {
    positions.sort_by_int(position => -amount(position))
    return positions
  }

  var next = List<Size>.filled(most - least + 2, 0), sorted = List<Size>.filled(positions.size, 0)
  for position in positions { next[most - amount(position) + 1] += 1 }
  for rank in 1..next.size { next[rank] += next[rank - 1] }
  for position in positions {
    edit place = next[most - amount(position)]
    sorted[place] = position
    place += 1
  }

  sorted
}
