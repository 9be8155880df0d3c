// The pallets that are still waiting to be loaded.
//
// Pallets with the same weight and bays are one kind, so the search never tries swapping them.
// Kinds are numbered from the heaviest to the lightest, and `end` comes after them all.
import ./cargo { Cargo, Load }
import ./ring { Ring }

// Room in a truck, or room that's been wasted or may be.
pub data Space { weight: Int, bays: Int }

pub fn Space.holds(self, pallet: Load) -> Bool {
  (pallet.weight <= @weight) & (pallet.bays <= @bays)
}

// Its pallets come just before `end` in the dock's list, and the last ones are those still waiting.
type Kind { load: Load, waiting: Size, end: Size }

pub type Dock {
  kinds: List<Kind>,
  pallets: List<Size>,  // their positions in the cargo, kind by kind

  // Both rings have just the kinds that are still waiting.
  heaviest_first: Ring,
  least_dense_first: Ring,  // by weight for each bay
}
  claim has_those_waiting(@heaviest_first, @kinds) and has_those_waiting(@least_dense_first, @kinds)
  claim every kind, rank in @heaviest_first.rank { rank == kind }

spec fn has_those_waiting(ring: Ring, kinds: [Kind]) -> Bool {
  ring.has.size == kinds.size and every i, kind in kinds { ring.has[i] == (kind.waiting > 0) }
}

pub fn Dock.new(cargo: Cargo) -> Dock {
  pallets = cargo.heaviest_first()
  var kinds = List<Kind>(), start = 0
  for end in 1..=pallets.size {
    load = cargo.pallets[pallets[start]]
    if end == pallets.size or cargo.pallets[pallets[end]] != load {
      kinds.push(Kind { load, waiting: end - start, end })
      start = end
    }
  }

  by_weight = List<Size>.filled_by(kinds.size, kind => kind)
  var by_density = copy by_weight
  by_density.sort_with((a, b) => {
    kinds[a].load.weight * kinds[b].load.bays < kinds[b].load.weight * kinds[a].load.bays
  })

  prove by_weight == range_list(0, kinds.size)
  Dock {
    kinds,
    pallets,
    heaviest_first: Ring.new(by_weight),
    least_dense_first: Ring.new(by_density),
  }
}

pub fn Dock.end(self) -> Size { @kinds.size }

pub fn Dock.is_empty(self) -> Bool { @heaviest() == @end() }

pub fn Dock.heaviest(self) -> Size { @heaviest_first.first() }

pub fn Dock.after(self, kind: Size) -> Size { @heaviest_first.next(kind) }

pub fn Dock.load_of(self, kind: Size) -> Load { @kinds[kind].load }

// The position in the cargo of the pallet that `remove` would take.
pub fn Dock.next_pallet(self, kind: Size) -> Size {
  @pallets[@kinds[kind].end - @kinds[kind].waiting]
}

// Removes one pallet, and returns the first kind from `kind` on that's still waiting.
pub fn Dock.remove(edit self, kind: Size) -> Size {
  claim @is_without(old self, kind)

  @kinds[kind].waiting -= 1
  if @kinds[kind].waiting > 0 { return kind }
  @heaviest_first.remove(kind)
  @least_dense_first.remove(kind)
  @after(kind)
}

// Pallets have to come back in the reverse of the order in which they left. `earlier` is the dock
// before this one did.
pub fn Dock.put_back(edit self, kind: Size, earlier: ProofOnly<Dock>) {
  proved require @is_without(earlier, kind)
  claim identical(self, earlier)

  if @kinds[kind].waiting == 0 {
    @heaviest_first.restore(kind, proof_only(earlier.heaviest_first))
    @least_dense_first.restore(kind, proof_only(earlier.least_dense_first))
  }

  @kinds[kind].waiting += 1
}

// Whether this is what removing a pallet of this kind made of `earlier`.
pub spec fn Dock.is_without(self, earlier: Dock, kind: Size) -> Bool {
  opaque

  was = earlier.kinds.get(kind) else return false
  if was.waiting == 0 or @pallets != earlier.pallets { return false }
  @kinds == earlier.kinds.with_item_at(kind, Kind { ..was, waiting: was.waiting - 1 })
    and if was.waiting == 1 {
      @heaviest_first.is_without(earlier.heaviest_first, kind)
        and @least_dense_first.is_without(earlier.least_dense_first, kind)
    } else {
      identical(@heaviest_first, earlier.heaviest_first)
        and identical(@least_dense_first, earlier.least_dense_first)
    }
}

// Returns the first kind from `from` on that fits, or else `end`.
pub fn Dock.first_fit(self, from: Size, room: Space) -> Size {
  lightest = @heaviest_first.last()
  if from == @end() or room.bays == 0 or @kinds[lightest].load.weight > room.weight {
    return @end()
  }

  var kind = from
  while kind != @end() and not room.holds(@kinds[kind].load) { kind = @after(kind) }
  kind
}

// Returns the position in the cargo of a different pallet for each item of `kinds`.
pub fn Dock.pick_pallets(self, kinds: [Size]) -> List<Size> {
  var next =
    List<Size>.filled_by(@kinds.size, kind => if kind == 0 { 0 } else { @kinds[kind - 1].end })
  var positions = List<Size>()
  for kind in kinds {
    positions.push(@pallets[next[kind]])
    next[kind] += 1
  }

  positions
}

// Returns false only if no pallets from `from` on that fit in `room` weigh as much as `needed`.
pub fn Dock.may_supply_weight(self, from: Size, room: Space, needed: Int) -> Bool {
  var kind = from, missing = needed, bays = room.bays
  while missing > 0 {
    if kind == @end() or bays == 0 { return false }

    // At best, each of the heaviest pallets takes only one bay.
    count = min(@kinds[kind].waiting, bays)
    missing -= count * @kinds[kind].load.weight
    bays -= count
    kind = @after(kind)
  }

  true
}

// Returns false only if no pallets from `from` on that fit in `room` take `needed` bays.
pub fn Dock.may_supply_bays(self, from: Size, room: Space, needed: Int) -> Bool {
  if needed <= 0 { return true }
  if from == @end() { return false }
  var kind = @least_dense_first.first(), missing = needed, weight = room.weight
  while kind != @end() and weight > 0 {
    if kind >= from {
      Kind { load, waiting, .. } = @kinds[kind]

      // At best, a pallet could be cut to fill the last bays.
      if waiting * load.bays >= missing { return missing * load.weight <= weight * load.bays }
      missing -= waiting * load.bays
      weight -= waiting * load.weight
    }

    kind = @least_dense_first.next(kind)
  }

  false
}

pub fn Dock.has_fit(self, room: Space) -> Bool {
  if room.bays == 0 { return false }
  var kind = @heaviest_first.last()
  while kind != @end() and @kinds[kind].load.weight <= room.weight {
    if @kinds[kind].load.bays <= room.bays { return true }
    kind = @heaviest_first.previous(kind)
  }

  false
}

// Whether a truck with this much room could swap a pallet of kind `loaded` for a larger one that's
// waiting. The smaller pallet would then fit wherever the larger one was going.
pub fn Dock.has_upgrade(self, loaded: Size, room: Space) -> Bool {
  smaller = @kinds[loaded].load

  // `loaded` may have left the ring, but its links are good: only lighter kinds have left since.
  var kind = @heaviest_first.previous(loaded)
  while kind != @end() and @kinds[kind].load.weight - smaller.weight <= room.weight {
    if 0 <= @kinds[kind].load.bays - smaller.bays <= room.bays { return true }
    kind = @heaviest_first.previous(kind)
  }

  false
}
