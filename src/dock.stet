// The pallets that are still waiting to be loaded.
//
// Pallets with the same weight and bays are one kind, so the search never tries swapping them.
// Kinds are numbered from the heaviest to the lightest, and `end` comes after them all.
part proofs/dock_bounds, proofs/dock_lists

import ./cargo { Cargo, Load, comes_before }
import ./ring { Ring }
import ./tree { Room, can_supply }

// Room in a truck, or room that's been wasted or may be.
pub data Space { weight: Int, bays: Int }

pub fn Space.holds(self, pallet: Load) -> Bool {
  (pallet.weight <= @weight) & (pallet.bays <= @bays)
}

pub spec fn Space.exact(self) -> Room { Room { weight: @weight, bays: @bays } }

// Its pallets come just before `end` in the dock's list, and the last ones are those still waiting.
type Kind { load: Load, waiting: Size, end: Size }

pub type Dock {
  kinds: List<Kind>,
  pallets: List<Size>,  // their positions in the cargo, kind by kind

  // Both rings have just the kinds that are still waiting.
  heaviest_first: Ring,
  least_dense_first: Ring,  // by weight for each bay
}
  claim has_those_waiting(@heaviest_first, @kinds) and has_those_waiting(@least_dense_first, @kinds)
  claim every kind, rank in @heaviest_first.rank { rank == kind }
  claim @kinds.strictly_sorted((a, b) => comes_before(a.load, b.load))
  claim is_by_density(@least_dense_first.order, @kinds)

spec fn has_those_waiting(ring: Ring, kinds: [Kind]) -> Bool {
  ring.has.size == kinds.size and every i, kind in kinds { ring.has[i] == (kind.waiting > 0) }
}

// The waiting pallets of some kinds, in order.
pub spec fn Dock.between(self, from: Int, to: Int) -> [Load] {
  opaque

  if 0 <= from <= to <= @kinds.size { lined_up(@kinds[from..to]) } else { [] }
}

pub spec fn Dock.passed(self, kind: Int) -> [Load] { @between(0, kind) }

pub spec fn Dock.offered(self, kind: Int) -> [Load] { @between(kind, @kinds.size) }

pub spec fn Dock.waiting(self) -> [Load] { @between(0, @kinds.size) }

// Whether this kind is still waiting, or is `end`.
pub spec fn Dock.is_linked(self, kind: Int) -> Bool {
  kind == @kinds.size or (0 <= kind < @kinds.size and @kinds[kind].waiting > 0)
}

// Whether this kind's link still leads back to the nearest that's waiting, even if it has left.
pub spec fn Dock.links_back(self, kind: Size) -> Bool {
  if kind >= @kinds.size { return false }
  previous = @heaviest_first.previous(kind)
  from = if previous == @kinds.size { 0 } else { previous + 1 }
  @is_linked(previous) and from <= kind and none_waiting(@kinds, from, kind)
}

pub fn Dock.new(cargo: Cargo) -> Dock {
  claim result.waiting() == tree.in_order(cargo.pallets)

  pallets = cargo.heaviest_first()
  spec loads = pallets.map(position => cargo.load_at(position))
  proof loads_are_in_order(cargo, pallets)
  var kinds = List<Kind>(), start = 0
  for end in 1..pallets.size + 1 {
    invariant 0 <= start < end and (start == pallets.size or end <= pallets.size)
    invariant lined_up(kinds) == loads[..start]
      and every at in start..min(end, loads.size) { loads[at] == loads[start] }
    invariant kinds.strictly_sorted((a, b) => comes_before(a.load, b.load))
    invariant every kind in kinds {
      kind.waiting > 0 and (start == loads.size or comes_before(kind.load, loads[start]))
    }

    load = cargo.pallets[pallets[start]]
    if end == pallets.size or cargo.pallets[pallets[end]] != load {
      prove loads[..end] == loads[..start] + copies(load, end - start)
      kinds.push(Kind { load, waiting: end - start, end })
      start = end
    }
  }

  by_weight = List<Size>.filled_by(kinds.size, kind => kind)
  var by_density = copy by_weight
  by_density.sort_with((a, b) => {
    kinds[a].load.weight * kinds[b].load.bays < kinds[b].load.weight * kinds[a].load.bays
  })

  proof densities_are_ordered(kinds)
  prove by_weight == range_list(0, kinds.size)
  Dock {
    kinds,
    pallets,
    heaviest_first: Ring.new(by_weight),
    least_dense_first: Ring.new(by_density),
  }
}

pub fn Dock.end(self) -> Size { @kinds.size }

pub fn Dock.is_empty(self) -> Bool {
  claim result == (@waiting().size == 0)

  @heaviest() == @end()
}

pub fn Dock.heaviest(self) -> Size {
  claim @is_linked(result) and @passed(result).size == 0 and @offered(result) == @waiting()

  proof is_gap(self, 0, @heaviest_first.first())
  @heaviest_first.first()
}

pub fn Dock.after(self, kind: Size) -> Size { @heaviest_first.next(kind) }

pub fn Dock.load_of(self, kind: Size) -> Load { @kinds[kind].load }

// The position in the cargo of the pallet that `remove` would take.
pub fn Dock.next_pallet(self, kind: Size) -> Size {
  @pallets[@kinds[kind].end - @kinds[kind].waiting]
}

// Removes one pallet, and returns the first kind from `kind` on that's still waiting.
pub fn Dock.remove(edit self, kind: Size) -> Size {
  proved require kind < @end() and @is_linked(kind)
  claim @is_without(old self, kind) and @is_linked(result) and result >= kind
  claim @passed(result) == (old self).passed(kind)
  claim (old self).offered(kind) == [@load_of(kind)] + @offered(result)
  claim @end() == old @end()
    and every other in 0..@end() { @load_of(other) == (old self).load_of(other) }
  claim every other in 0..kind + 1 {
    if other == kind or (old self).links_back(other) { @links_back(other) }
  }

  @kinds[kind].waiting -= 1
  if @kinds[kind].waiting > 0 {
    proof one_has_left(old self, self, kind, kind)
    return kind
  }

  @heaviest_first.remove(kind)
  @least_dense_first.remove(kind)
  proof one_has_left(old self, self, kind, @after(kind))
  @after(kind)
}

// Pallets have to come back in the reverse of the order in which they left. `earlier` is the dock
// before this one did.
pub fn Dock.put_back(edit self, kind: Size, earlier: ProofOnly<Dock>) {
  proved require @is_without(earlier, kind)
  claim identical(self, earlier)

  if @kinds[kind].waiting == 0 {
    @heaviest_first.restore(kind, proof_only(earlier.heaviest_first))
    @least_dense_first.restore(kind, proof_only(earlier.least_dense_first))
  }

  @kinds[kind].waiting += 1
}

// Whether this is what removing a pallet of this kind made of `earlier`.
pub spec fn Dock.is_without(self, earlier: Dock, kind: Size) -> Bool {
  opaque

  was = earlier.kinds.get(kind) else return false
  if was.waiting == 0 or @pallets != earlier.pallets { return false }
  @kinds == earlier.kinds.with_item_at(kind, Kind { ..was, waiting: was.waiting - 1 })
    and if was.waiting == 1 {
      @heaviest_first.is_without(earlier.heaviest_first, kind)
        and @least_dense_first.is_without(earlier.least_dense_first, kind)
    } else {
      identical(@heaviest_first, earlier.heaviest_first)
        and identical(@least_dense_first, earlier.least_dense_first)
    }
}

// Returns the first kind from `from` on that fits, or else `end`.
pub fn Dock.first_fit(self, from: Size, room: Space) -> Size {
  proved require @is_linked(from)
  claim @is_linked(result) and result >= from
  claim result == @end() or room.holds(@load_of(result))
  claim every pallet in @between(from, result) { not room.holds(pallet) } by {
    has_those_of_its_kinds(self, from, result)
  }

  lightest = @heaviest_first.last()
  if from == @end() or room.bays == 0 or @kinds[lightest].load.weight > room.weight {
    return @end()
  }

  var kind = from
  while kind != @end() and not room.holds(@kinds[kind].load) {
    invariant every other in from..kind {
      @kinds[other].waiting == 0 or not room.holds(@kinds[other].load)
    }

    kind = @after(kind)
  }

  kind
}

// Returns the position in the cargo of a different pallet for each item of `kinds`.
pub fn Dock.pick_pallets(self, kinds: [Size]) -> List<Size> {
  var next =
    List<Size>.filled_by(@kinds.size, kind => if kind == 0 { 0 } else { @kinds[kind - 1].end })
  var positions = List<Size>()
  for kind in kinds {
    positions.push(@pallets[next[kind]])
    next[kind] += 1
  }

  positions
}

// Returns false only if no pallets from `from` on that fit in `room` weigh as much as `needed`.
pub fn Dock.may_supply_weight(self, from: Size, room: Space, needed: Int) -> Bool {
  spec could = can_supply(@offered(from), room.exact(), :weight, needed)
  proved require @is_linked(from)
  claim result or not could
  claim if from == @end() { result == (needed <= 0) }

  proof if could {
    supplies_no_more_than_heaviest(self, from, room.exact(), needed)
  }

  var kind = from, missing = needed, bays = room.bays
  while missing > 0 {
    invariant @is_linked(kind) and (from != @end() or (kind == from and missing == needed))
    invariant not could or (bays >= 0 and missing <= weight_of_first(@offered(kind), bays))

    proof takes_heaviest(self, kind, bays)
    if kind == @end() or bays == 0 { return false }

    // At best, each of the heaviest pallets takes only one bay.
    count = min(@kinds[kind].waiting, bays)
    missing -= count * @kinds[kind].load.weight
    bays -= count
    kind = @after(kind)
  }

  true
}

// Returns false only if no pallets from `from` on that fit in `room` take `needed` bays.
pub fn Dock.may_supply_bays(self, from: Size, room: Space, needed: Int) -> Bool {
  spec could = can_supply(@offered(from), room.exact(), :bays, needed)
  proved require @is_linked(from)
  claim result or not could

  proof starts_with_its_kind(self, from)
  if needed <= 0 { return true }
  if from == @end() { return false }
  proof if could { supplies_no_more_than_cut(self, from, room.exact(), needed) }
  var kind = @least_dense_first.first(), missing = needed, weight = room.weight
  while kind != @end() and weight > 0 {
    invariant @is_linked(kind) and missing > 0
    invariant not could or could_cut(self, from, rank_of(self, kind), weight, missing)

    proof if could {
      cuts_least_dense(self, from, kind, weight, missing)
      takes_least_dense(self, from, kind, weight, missing)
    }

    if kind >= from {
      Kind { load, waiting, .. } = @kinds[kind]

      // At best, a pallet could be cut to fill the last bays.
      if waiting * load.bays >= missing { return missing * load.weight <= weight * load.bays }
      missing -= waiting * load.bays
      weight -= waiting * load.weight
    }

    kind = @least_dense_first.next(kind)
  }

  proof if could { cuts_least_dense(self, from, kind, weight, missing) }
  false
}

pub fn Dock.has_fit(self, room: Space) -> Bool {
  claim result == any pallet in @waiting() { room.holds(pallet) }

  proof has_those_of_its_kinds(self, 0, @end())
  if room.bays == 0 { return false }
  var kind = @heaviest_first.last()
  while kind != @end() and @kinds[kind].load.weight <= room.weight {
    invariant @is_linked(kind)
    invariant every other in 0..@end() {
      if kind == @end() or other > kind {
        @kinds[other].waiting == 0 or not room.holds(@kinds[other].load)
      }
    }

    if @kinds[kind].load.bays <= room.bays { return true }
    kind = @heaviest_first.previous(kind)
  }

  false
}

// Whether a truck with this much room could swap a pallet of kind `loaded` for a larger one that's
// waiting. The smaller pallet would then fit wherever the larger one was going.
pub fn Dock.has_upgrade(self, loaded: Size, room: Space) -> Bool {
  proved require @links_back(loaded)
  claim result
    == any pallet in @waiting() { tree.is_upgrade(room.exact(), @load_of(loaded), pallet) }

  proof has_those_of_its_kinds(self, 0, @end())
  smaller = @kinds[loaded].load

  // `loaded` may have left the ring, but its links are good: only lighter kinds have left since.
  var kind = @heaviest_first.previous(loaded)
  while kind != @end() and @kinds[kind].load.weight - smaller.weight <= room.weight {
    invariant @is_linked(kind) and (kind < loaded or kind == @end())
    invariant every other in 0..@end() {
      if kind == @end() or other > kind {
        @kinds[other].waiting == 0 or not tree.is_upgrade(room.exact(), smaller, @kinds[other].load)
      }
    }

    if 0 <= @kinds[kind].load.bays - smaller.bays <= room.bays { return true }
    kind = @heaviest_first.previous(kind)
  }

  false
}
