// Why the dock never underestimates what its pallets can add to a truck.
part of dock

// Weight. No pallets that fit in n bays weigh more than the n heaviest.

spec fn weight_of_first(pallets: [Load], count: Int) -> Int {
  claim result >= 0

  if count <= 0 or pallets.size == 0 {
    0
  } else {
    pallets[0].weight + weight_of_first(pallets[1..], count - 1)
  }
}

spec fn is_by_weight(pallets: [Load]) -> Bool { pallets.sorted((a, b) => a.weight > b.weight) }

proof fn first_weigh_most(pallets: [Load], room: Room, needed: Int) {
  require is_by_weight(pallets)
  claim if can_supply(pallets, room, :weight, needed) {
    room.bays >= 0 and needed <= weight_of_first(pallets, room.bays)
  }

  if pallets.first() is some(first) {
    first_weigh_most(pallets[1..], room, needed)
    first_weigh_most(pallets[1..], room.minus(tree.room_of(first)), needed - first.weight)
  }
}

proof fn offers_by_weight(dock: Dock, from: Int) {
  require 0 <= from <= dock.end()
  decreases dock.end() - from
  claim is_by_weight(dock.offered(from))

  if from < dock.end() { offers_by_weight(dock, from + 1) }
}

proof fn supplies_no_more_than_heaviest(dock: Dock, from: Size, room: Room, needed: Int) {
  require dock.is_linked(from), can_supply(dock.offered(from), room, :weight, needed)
  claim room.bays >= 0 and needed <= weight_of_first(dock.offered(from), room.bays)

  offers_by_weight(dock, from)
  first_weigh_most(dock.offered(from), room, needed)
}

proof fn weight_of_copies(load: Load, count: Int, rest: [Load], bays: Int) {
  require count >= 0, bays >= 0
  decreases count
  claim weight_of_first(copies(load, count) + rest, bays)
    == min(count, bays) * load.weight + weight_of_first(rest, bays - min(count, bays))

  if count > 0 and bays > 0 { weight_of_copies(load, count - 1, rest, bays - 1) }
}

proof fn takes_heaviest(dock: Dock, kind: Size, bays: Int) {
  require dock.is_linked(kind)
  claim if kind == dock.end() {
    dock.offered(kind).size == 0
  } else if bays >= 0 {
    count = min(dock.kinds[kind].waiting, bays)
    weight_of_first(dock.offered(kind), bays)
      == count * dock.kinds[kind].load.weight
        + weight_of_first(dock.offered(dock.after(kind)), bays - count)
  } else {
    true
  }

  if kind < dock.end() and bays >= 0 {
    passes_its_kind(dock, kind)
    splits_at(dock, kind, dock.after(kind), dock.end())
    weight_of_copies(
      dock.kinds[kind].load,
      dock.kinds[kind].waiting,
      dock.offered(dock.after(kind)),
      bays,
    )
  }
}

// Bays. Take any pallet as a standard. Pallets of some weight take as many bays as pieces of the
// standard would, and more only by the surplus of those that are less dense.

spec fn is_less_dense(a: Load, b: Load) -> Bool { a.weight * b.bays < b.weight * a.bays }

spec fn is_by_density(order: [Size], kinds: [Kind]) -> Bool {
  opaque

  (every kind in order { kind < kinds.size }) and every j in 0..order.size {
    every i in 0..j {
      not is_less_dense(kinds[order[j]].load, kinds[order[i]].load)
    }
  }
}

proof fn densities_are_ordered(kinds: [Kind]) {
  claim every a in kinds {
    every b in kinds {
      every c in kinds {
        if is_less_dense(a.load, c.load) {
          is_less_dense(a.load, b.load) or is_less_dense(b.load, c.load)
        }
      }
    }
  }
}

// In bays, times the standard's weight.
spec fn surplus(pallet: Load, standard: Load) -> Int {
  max(pallet.bays * standard.weight - pallet.weight * standard.bays, 0)
}

proof fn supply_needs_surplus(pallets: [Load], room: Room, needed: Int, standard: Load) {
  claim if can_supply(pallets, room, :bays, needed) {
    needed <= pallets.sum(pallet => pallet.bays)
      and needed * standard.weight
        <= room.weight * standard.bays + pallets.sum(pallet => surplus(pallet, standard))
  }

  if pallets.first() is some(first) {
    supply_needs_surplus(pallets[1..], room, needed, standard)
    supply_needs_surplus(
      pallets[1..],
      room.minus(tree.room_of(first)),
      needed - first.bays,
      standard,
    )
  }
}

spec fn rank_of(dock: Dock, kind: Size) -> Int {
  dock.least_dense_first.rank.get(kind) else dock.kinds.size
}

spec fn load_of_rank(dock: Dock, rank: Int) -> Load {
  require 0 <= rank < dock.kinds.size

  dock.kinds[dock.least_dense_first.order[rank]].load
}

// A total over one kind's pallets, if they're on offer.
spec fn kind_sum(dock: Dock, from: Int, kind: Size, amount: fn(Load) -> Int) -> Int {
  if from <= kind < dock.kinds.size {
    dock.kinds[kind].waiting * amount(dock.kinds[kind].load)
  } else {
    0
  }
}

// The same, over all the kinds from this rank on.
spec fn denser_sum(dock: Dock, from: Int, rank: Int, amount: fn(Load) -> Int) -> Int {
  require 0 <= rank <= dock.kinds.size

  dock.least_dense_first.order[rank..].sum(kind => kind_sum(dock, from, kind, amount))
}

// Whether the kinds from this rank on could fill the missing bays, if pallets could be cut.
spec fn could_cut(dock: Dock, from: Int, rank: Int, weight: Int, missing: Int) -> Bool {
  opaque

  0 <= rank <= dock.kinds.size
    and missing <= denser_sum(dock, from, rank, pallet => pallet.bays)
    and every other in rank..dock.kinds.size {
      has_surplus(dock, from, rank, weight, missing, load_of_rank(dock, other))
    }
}

spec fn has_surplus(
  dock: Dock,
  from: Int,
  rank: Int,
  weight: Int,
  missing: Int,
  standard: Load,
) -> Bool {
  require 0 <= rank <= dock.kinds.size

  missing * standard.weight
    <= weight * standard.bays + denser_sum(dock, from, rank, pallet => surplus(pallet, standard))
}

proof fn sums_by_kinds(dock: Dock, from: Int, to: Int, amount: fn(Load) -> Int) {
  require 0 <= from <= dock.end(), 0 <= to <= dock.end()
  decreases to
  claim range_list(0, to).sum(kind => kind_sum(dock, from, kind, amount))
    == dock.between(from, max(from, to)).sum(amount)

  if to > 0 { sums_by_kinds(dock, from, to - 1, amount) }
  if to > from {
    splits_at(dock, from, to - 1, to)
    is_one_kind(dock, to - 1)
    sum_bounds(
      dock.between(to - 1, to),
      amount,
      amount(dock.kinds[to - 1].load),
      amount(dock.kinds[to - 1].load),
    )
  }
}

proof fn sums_by_density(dock: Dock, from: Int, amount: fn(Load) -> Int) {
  require 0 <= from <= dock.end()
  claim denser_sum(dock, from, 0, amount) == dock.offered(from).sum(amount)

  sums_by_kinds(dock, from, dock.end(), amount)
}

// Kinds that have left add nothing.
proof fn sums_past_gap(dock: Dock, from: Int, low: Int, high: Int, amount: fn(Load) -> Int) {
  require 0 <= low <= high <= dock.kinds.size
  require every rank in low..high { dock.kinds[dock.least_dense_first.order[rank]].waiting == 0 }
  decreases high - low
  claim denser_sum(dock, from, low, amount) == denser_sum(dock, from, high, amount)

  if low < high { sums_past_gap(dock, from, low + 1, high, amount) }
}

proof fn cuts_past_gap(dock: Dock, from: Int, low: Int, high: Int, weight: Int, missing: Int) {
  require 0 <= low <= high <= dock.kinds.size, could_cut(dock, from, low, weight, missing)
  require every rank in low..high { dock.kinds[dock.least_dense_first.order[rank]].waiting == 0 }
  claim could_cut(dock, from, high, weight, missing)

  prove every other in high..dock.kinds.size {
    has_surplus(dock, from, high, weight, missing, load_of_rank(dock, other))
  } by {
    standard = load_of_rank(dock, other)
    sums_past_gap(dock, from, low, high, pallet => surplus(pallet, standard))
  }
}

proof fn supplies_no_more_than_cut(dock: Dock, from: Size, room: Room, needed: Int) {
  require from < dock.end(), can_supply(dock.offered(from), room, :bays, needed)
  claim could_cut(dock, from, rank_of(dock, dock.least_dense_first.first()), room.weight, needed)

  sums_by_density(dock, from, pallet => pallet.bays)
  supply_needs_surplus(dock.offered(from), room, needed, dock.kinds[from].load)
  prove every other in 0..dock.kinds.size {
    has_surplus(dock, from, 0, room.weight, needed, load_of_rank(dock, other))
  } by {
    standard = load_of_rank(dock, other)
    supply_needs_surplus(dock.offered(from), room, needed, standard)
    sums_by_density(dock, from, pallet => surplus(pallet, standard))
  }

  cuts_past_gap(dock, from, 0, rank_of(dock, dock.least_dense_first.first()), room.weight, needed)
}

// No kind that's left is less dense than this one, so none has a surplus over it.
proof fn cuts_least_dense(dock: Dock, from: Size, kind: Size, weight: Int, missing: Int) {
  require dock.is_linked(kind), could_cut(dock, from, rank_of(dock, kind), weight, missing)
  claim if kind == dock.end() {
    missing <= 0
  } else {
    missing * dock.kinds[kind].load.weight <= weight * dock.kinds[kind].load.bays
  }

  if kind < dock.end() {
    rank = rank_of(dock, kind)
    standard = load_of_rank(dock, rank)
    sum_bounds(
      dock.least_dense_first.order[rank..],
      other => kind_sum(dock, from, other, pallet => surplus(pallet, standard)),
      0,
      0,
    )
    prove has_surplus(dock, from, rank, weight, missing, standard)
  }
}

proof fn takes_least_dense(dock: Dock, from: Size, kind: Size, weight: Int, missing: Int) {
  require kind < dock.end(),
    dock.is_linked(kind),
    could_cut(dock, from, rank_of(dock, kind), weight, missing)

  spec load = dock.kinds[kind].load
  spec count = if kind >= from { dock.kinds[kind].waiting } else { 0 }
  spec next = rank_of(dock, dock.least_dense_first.next(kind))
  claim could_cut(dock, from, next, weight - count * load.weight, missing - count * load.bays)

  rank = rank_of(dock, kind)
  prove every other in rank + 1..dock.kinds.size {
    has_surplus(
      dock,
      from,
      rank + 1,
      weight - count * load.weight,
      missing - count * load.bays,
      load_of_rank(dock, other),
    )
  } by {
    standard = load_of_rank(dock, other)
    prove has_surplus(dock, from, rank, weight, missing, standard)
    prove surplus(load, standard) == load.bays * standard.weight - load.weight * standard.bays
    prove denser_sum(dock, from, rank, pallet => surplus(pallet, standard))
      == count * surplus(load, standard)
        + denser_sum(dock, from, rank + 1, pallet => surplus(pallet, standard))
  }

  cuts_past_gap(
    dock,
    from,
    rank + 1,
    next,
    weight - count * load.weight,
    missing - count * load.bays,
  )
}
