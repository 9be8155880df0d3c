// How the dock's kinds stand for the tree's lists of pallets.
part of dock

spec fn copies(load: Load, count: Int) -> [Load] {
  decreases max(count, 0)
  claim result.size == max(count, 0) and every pallet in result { pallet == load }

  if count <= 0 { [] } else { [load] + copies(load, count - 1) }
}

spec fn lined_up(kinds: [Kind]) -> [Load] {
  kinds.flat_map(kind => copies(kind.load, kind.waiting))
}

spec fn none_waiting(kinds: [Kind], from: Int, to: Int) -> Bool {
  every i, kind in kinds { kind.waiting == 0 or not from <= i < to }
}

proof fn loads_are_in_order(cargo: Cargo, positions: [Size]) {
  require is_permutation(positions, range_list(0, cargo.pallets.size))
  require positions.sorted((a, b) => comes_before(cargo.load_at(a), cargo.load_at(b)))
  claim positions.map(position => cargo.load_at(position)) == tree.in_order(cargo.pallets)

  loads = positions.map(position => cargo.load_at(position))
  prove range_list(0, cargo.pallets.size).map(position => cargo.load_at(position)) == cargo.pallets
  permutation_sorted(loads, tree.in_order(cargo.pallets), (a, b) => comes_before(a, b))
}

pub proof fn splits_at(dock: Dock, from: Int, at: Int, to: Int) {
  require 0 <= from <= at <= to <= dock.end()
  claim dock.between(from, to) == dock.between(from, at) + dock.between(at, to)
}

proof fn has_those_of_its_kinds(dock: Dock, from: Int, to: Int) {
  require 0 <= from <= to <= dock.end()
  decreases to - from
  claim every pallet in dock.between(from, to) {
    any kind in from..to {
      dock.kinds[kind].waiting > 0 and dock.kinds[kind].load == pallet
    }
  }

  claim every kind in from..to {
    dock.kinds[kind].waiting == 0 or dock.between(from, to).has(dock.kinds[kind].load)
  }

  if from < to {
    has_those_of_its_kinds(dock, from, to - 1)
    splits_at(dock, from, to - 1, to)
  }
}

proof fn is_one_kind(dock: Dock, kind: Int) {
  require 0 <= kind < dock.end()
  claim dock.between(kind, kind + 1) == copies(dock.kinds[kind].load, dock.kinds[kind].waiting)
}

proof fn is_gap(dock: Dock, from: Int, to: Int) {
  require 0 <= from <= to <= dock.end(), none_waiting(dock.kinds, from, to)
  claim dock.between(from, to).size == 0
  claim dock.passed(to) == dock.passed(from) and dock.offered(to) == dock.offered(from)

  splits_at(dock, from, to, dock.end())
}

pub proof fn starts_with_its_kind(dock: Dock, kind: Size) {
  require dock.is_linked(kind)
  claim (dock.offered(kind).size == 0) == (kind == dock.end())
  claim kind == dock.end() or dock.offered(kind)[0] == dock.load_of(kind)
}

// Going on to the next kind passes over just the pallets that are like the first.
pub proof fn passes_its_kind(dock: Dock, kind: Size) {
  require kind < dock.end(), dock.is_linked(kind)

  spec next = dock.after(kind)
  claim dock.is_linked(next) and next > kind
  claim dock.between(kind, next).size > 0
    and every pallet in dock.between(kind, next) { pallet == dock.load_of(kind) }
  claim next == dock.end() or dock.load_of(next) != dock.load_of(kind)
  claim dock.between(kind, next) == copies(dock.kinds[kind].load, dock.kinds[kind].waiting)

  is_one_kind(dock, kind)
  is_gap(dock, kind + 1, next)
}

proof fn one_has_left(before: Dock, after: Dock, kind: Size, next: Size) {
  require kind < before.end(), before.is_linked(kind)
  require after.kinds == before.kinds.with_item_at(kind, Kind {
    ..before.kinds[kind],
    waiting: before.kinds[kind].waiting - 1,
  })

  require kind <= next <= after.end(), none_waiting(after.kinds, kind, next)
  claim after.passed(next) == before.passed(kind)
  claim before.offered(kind) == [after.load_of(kind)] + after.offered(next)

  is_gap(after, kind, next)
  prove after.kinds[..kind] == before.kinds[..kind]
    and after.kinds[kind + 1..] == before.kinds[kind + 1..]
  splits_at(before, kind, kind + 1, before.end())
}
