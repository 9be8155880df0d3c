// What there is to load, and what a truck can carry.
part proofs/cargo_order

// A weight in kilograms or a number of bays. The upper limit is far beyond any truck, and keeps
// the totals within an Int.
pub type Amount = Int where 1 <= it <= 1_000_000_000

// How much of a truck a pallet takes, or how much a whole truck can carry.
pub data Load { weight: Amount, bays: Amount }

pub type Measure = weight | bays

pub fn Load.amount(self, measure: Measure) -> Amount {
  match measure {
    :weight => @weight
    :bays => @bays
  }
}

pub fn Load.fits_in(self, limits: Load) -> Bool {
  @weight <= limits.weight and @bays <= limits.bays
}

// A pallet is known by its position in `pallets`. Each fits in an empty truck, so there's always a
// plan.
pub data Cargo { limits: Load, pallets: List<Load> }
  where every pallet in pallets { pallet.fits_in(limits) }

pub spec fn Cargo.load_at(self, position: Int) -> Load { @pallets.get(position) else @limits }

pub spec fn comes_before(a: Load, b: Load) -> Bool {
  a.weight > b.weight or (a.weight == b.weight and a.bays > b.bays)
}

// The positions of the pallets, by weight and then by bays. Equal pallets stay in order.
pub fn Cargo.heaviest_first(self) -> List<Size> {
  claim is_permutation(result, range_list(0, @pallets.size))
  claim result.sorted((a, b) => comes_before(@load_at(a), @load_at(b)))

  positions = List<Size>.filled_by(@pallets.size, position => position)
  prove positions == range_list(0, @pallets.size)
  largest_first(@widest_first(positions), @pallets, :weight)
}

// Pallets with the same bays stay in order.
pub fn Cargo.widest_first(self, take positions: List<Size>) -> List<Size> {
  largest_first(positions, @pallets, :bays)
}

// A day has few different amounts, as a rule, so this is a counting sort where it can be.
inline fn largest_first(
  take positions: List<Size>,
  pallets: [Load],
  measure: Measure,
) -> List<Size> {
  spec keys = pallets.map(pallet => Int(pallet.amount(measure)))
  claim is_permutation(result, old positions) and is_stably_sorted(result, old positions, keys)

  var least = Int.max_value(), most = 0
  for done, position in positions {
    invariant every earlier in positions[..done] { least <= key_of(keys, earlier) <= most }

    amount = pallets[position].amount(measure)
    (least, most) = (min(least, amount), max(most, amount))
  }

  if most <= least { return positions }
  if most - least > positions.size {
    positions.sort_by_int(position => -pallets[position].amount(measure))
    return positions
  }

  var next = List<Size>.filled(most - least + 2, 0), sorted = List<Size>.filled(positions.size, 0)
  for done, position in positions {
    invariant next.size == most - least + 2 and every rank, count in next {
      count == with_key(positions[..done], keys, most - rank + 1).size
    }

    next[most - pallets[position].amount(measure) + 1] += 1
  }

  for rank in 1..next.size {
    invariant next.size == most - least + 2 and every other, count in next {
      count
        == if other < rank {
          above(positions, keys, most - other)
        } else {
          with_key(positions, keys, most - other + 1).size
        }
    }

    proof above_next(positions, keys, most - rank + 1)
    next[rank] += next[rank - 1]
  }

  for done, position in positions {
    // Each amount's stretch begins with its pallets so far, and `next` is where the next one goes.
    invariant has_placed(sorted, next, positions, done, keys, most)

    proof placing_keeps(sorted, next, positions, done, keys, most)
    edit place = next[most - pallets[position].amount(measure)]
    sorted[place] = position
    place += 1
  }

  proof all_are_placed(sorted, next, positions, keys, most, least)
  sorted
}
