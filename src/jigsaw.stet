// Looks for a plan on a day with almost no room to spare, where swaps seldom find one.
//
// Few truckloads then waste little enough weight and worth to be part of the plan. This lists them
// all, and pieces them together, always next placing the pallet that's in the fewest. It gives up
// if that takes long, so it only proposes plans, and never rules anything out.
import masks
import ./cargo { Load }
import ./plan { Trucks }
import ./prices { Prices }

// It gives up if there are more pieces than this, or after it has looked at so many pallets and
// pieces, which takes some 100 ms.
const most_pieces = 20_000
const patience = 20_000_000

// A bit for each pallet, from the heaviest to the lightest.
const words = 2
type Pallets { bits: [u64; words] = [0; words] }

fn Pallets.has(self, pallet: Size) -> Bool { (@bits[pallet / 64] >> (pallet % 64)) & 1 == 1 }

fn Pallets.plus(self, pallet: Size) -> Pallets {
  var bits = @bits
  bits[pallet / 64] |= u64(1) << (pallet % 64)
  Pallets { bits }
}

fn Pallets.without(self, other: Pallets) -> Pallets {
  Pallets { bits: [@bits[0] & ~other.bits[0], @bits[1] & ~other.bits[1]] }
}

fn Pallets.avoids(self, other: Pallets) -> Bool {
  (@bits[0] & other.bits[0]) | (@bits[1] & other.bits[1]) == 0
}

inline fn Pallets.for_each(self, visit: fn(Size)) {
  for word, bits in @bits {
    var rest = bits
    while rest != 0 {
      visit(64 * word + rest.trailing_zeros())
      rest = masks.clear_first_set_bit(rest)
    }
  }
}

// What a truck leaves unused, or what all of them may.
type Waste { weight: Int, worth: Int }

fn Waste.is_within(self, allowed: Waste) -> Bool {
  (@weight <= allowed.weight) & (@worth <= allowed.worth)
}

fn Waste.minus(self, other: Waste) -> Waste {
  Waste { weight: @weight - other.weight, worth: @worth - other.worth }
}

// A truckload.
type Piece { pallets: Pallets, waste: Waste }

type Jigsaw {
  loads: List<Load>,  // of the pallets, from the heaviest to the lightest
  tries_left: Int = patience,

  // Each level of the search adds the pieces that it can still use, after those of the level above.
  pieces: List<Piece> = [],
  chosen: List<Pallets> = [],
}

// Tries to fit the cargo that was priced into at most `count` trucks.
pub fn pack(prices: Prices, count: Size) -> Trucks? {
  cargo = prices.cargo
  if cargo.pallets.size > 64 * words { return none }
  order = cargo.heaviest_first()
  allowed = Waste {
    weight: count * cargo.limits.weight - cargo.pallets.sum(pallet => pallet.weight),
    worth: count * prices.of_truck() - prices.of_all_pallets(),
  }

  var jigsaw = Jigsaw { loads: order.map(position => cargo.pallets[position]) }
  empty = Piece {
    pallets: Pallets {},
    waste: Waste { weight: cargo.limits.weight, worth: prices.of_truck() },
  }

  if not jigsaw.list_pieces(prices, empty, cargo.limits.bays, 0, allowed) { return none }
  jigsaw.pieces.sort_by_int(piece => piece.waste.worth)

  var everything = Pallets {}
  for pallet in 0..order.size { everything = everything.plus(pallet) }
  if not jigsaw.place(everything, 0, allowed) { return none }

  // As in the search's plans, each truck's heaviest pallet comes first, and so does its truck.
  ranks = List<Size>.filled_by(order.size, pallet => pallet)
  jigsaw.chosen
    .map(truck => ranks.filter(pallet => truck.has(pallet)))
    .sorted()
    .map(truck => truck.map(pallet => order[pallet]))
}

// Lists the pieces that add pallets from `first` on to this one. Returns false if it gives up.
fn Jigsaw.list_pieces(
  edit self,
  prices: Prices,
  piece: Piece,
  spare_bays: Int,
  first: Size,
  allowed: Waste,
) -> Bool {
  for pallet in reverse first..@loads.size {
    Load { weight, bays } = @loads[pallet]
    @tries_left -= 1
    if weight > piece.waste.weight { break }
    waste = piece.waste.minus(Waste { weight, worth: prices.worth[weight] })
    if bays > spare_bays or waste.worth - prices.worth[waste.weight] > allowed.worth { continue }

    fuller = Piece { pallets: piece.pallets.plus(pallet), waste }
    if waste.is_within(allowed) { @pieces.push(fuller) }
    if not @list_pieces(prices, fuller, spare_bays - bays, pallet + 1, allowed) { return false }
  }

  @tries_left > 0 and @pieces.size <= most_pieces
}

// Places the waiting pallets with the pieces from `first` on, and adds those that it uses to
// `chosen`. Returns false if it can't, or gives up.
fn Jigsaw.place(edit self, waiting: Pallets, first: Size, allowed: Waste) -> Bool {
  pallet = rarest(waiting, @pieces[first..]) else return true
  end = @pieces.size
  for candidate in first..end {
    piece = @pieces[candidate]
    if not piece.pallets.has(pallet) or @skips_a_twin(piece.pallets, waiting) { continue }
    @tries_left -= end - first
    if @tries_left <= 0 { return false }

    still_allowed = allowed.minus(piece.waste)
    for i in first..end {
      other = @pieces[i]
      if other.pallets.avoids(piece.pallets) & other.waste.is_within(still_allowed) {
        @pieces.push(other)
      }
    }

    if @place(waiting.without(piece.pallets), end, still_allowed) {
      @chosen.push(piece.pallets)
      return true
    }

    @pieces.truncate(end)
  }

  false
}

// The waiting pallet that's in the fewest pieces. Of equal pallets, that's the first.
fn rarest(waiting: Pallets, pieces: [Piece]) -> Size? {
  var counts = [0; 64 * words], best: Size? = none, fewest = pieces.size + 1
  for piece in pieces {
    piece.pallets.for_each(pallet => { counts[pallet] += 1 })
  }

  waiting.for_each(pallet => {
    if counts[pallet] < fewest { (best, fewest) = (pallet, counts[pallet]) }
  })

  best
}

// Equal pallets are placed in order, so that swapping them is never tried.
fn Jigsaw.skips_a_twin(self, piece: Pallets, waiting: Pallets) -> Bool {
  left = waiting.without(piece)
  var skips = false
  piece.for_each(pallet => {
    if pallet > 0 and left.has(pallet - 1) and @loads[pallet - 1] == @loads[pallet] { skips = true }
  })

  skips
}
