// What there is to load, and what a truck can carry.

// A weight in kilograms or a number of bays. The upper limit is far beyond any truck, and keeps
// the totals within an Int.
pub type Amount = Int where 1 <= it <= 1_000_000_000

// How much of a truck a pallet takes, or how much a whole truck can carry.
pub data Load { weight: Amount, bays: Amount }

pub fn Load.fits_in(self, limits: Load) -> Bool {
  @weight <= limits.weight and @bays <= limits.bays
}

// A pallet is known by its position in `pallets`. Each fits in an empty truck, so there's always a
// plan.
pub data Cargo { limits: Load, pallets: List<Load> }
  where every pallet in pallets { pallet.fits_in(limits) }

// The positions of the pallets, by weight and then by bays. Equal pallets stay in order.
pub fn Cargo.heaviest_first(self) -> List<Size> {
  var order = List<Size>.filled_by(@pallets.size, position => position)
  order.sort_by_int(
    position => -(@pallets[position].weight * @limits.bays + @pallets[position].bays)
  )
  order
}
