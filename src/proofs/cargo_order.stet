// Why the counting sort is a stable sort. Each key has a stretch of the result, which begins after
// those of all the larger keys and is filled in order.
part of cargo

spec fn key_of(keys: [Int], position: Int) -> Int { keys.get(position) else 0 }

spec fn is_stably_sorted(sorted: [Size], positions: [Size], keys: [Int]) -> Bool {
  every j in 0..sorted.size {
    every i in 0..j {
      (first, second) = (key_of(keys, sorted[i]), key_of(keys, sorted[j]))
      first > second or (first == second and appears_before(positions, sorted[i], sorted[j]))
    }
  }
}

spec fn with_key(positions: [Size], keys: [Int], key: Int) -> [Size] {
  positions.filter(position => key_of(keys, position) == key)
}

spec fn above(positions: [Size], keys: [Int], key: Int) -> Int {
  positions.count(position => key_of(keys, position) > key)
}

proof fn above_next(positions: [Size], keys: [Int], key: Int) {
  claim above(positions, keys, key - 1)
    == above(positions, keys, key) + with_key(positions, keys, key).size
}

proof fn above_falls(positions: [Size], keys: [Int], low: Int, high: Int) {
  require low < high
  claim above(positions, keys, high) + with_key(positions, keys, high).size
    <= above(positions, keys, low)
}

// Whether the stretch for this key has those of the first `done` positions, and ends at `next`.
spec fn is_stretch(
  sorted: [Size],
  next: Int,
  positions: [Size],
  done: Size,
  keys: [Int],
  key: Int,
) -> Bool {
  start = above(positions, keys, key)
  done <= positions.size
    and 0 <= start <= next <= sorted.size
    and sorted[start..next] == with_key(positions[..done], keys, key)
}

spec fn has_placed(
  sorted: [Size],
  next: [Size],
  positions: [Size],
  done: Size,
  keys: [Int],
  most: Int,
) -> Bool {
  every rank, end in next { is_stretch(sorted, end, positions, done, keys, most - rank) }
}

proof fn some_with_key(positions: [Size], done: Size, keys: [Int], key: Int) {
  require done < positions.size
  claim with_key(positions[..done + 1], keys, key)
    == with_key(positions[..done], keys, key)
      + if key_of(keys, positions[done]) == key { [positions[done]] } else { [] }
  claim with_key(positions[..done + 1], keys, key).size <= with_key(positions, keys, key).size
}

proof fn placing_keeps(
  sorted: [Size],
  next: [Size],
  positions: [Size],
  done: Size,
  keys: [Int],
  most: Int,
) {
  require done < positions.size, sorted.size == positions.size

  spec rank = most - key_of(keys, positions[done])

  require 0 <= rank < next.size, has_placed(sorted, next, positions, done, keys, most)

  claim next[rank] < sorted.size
  claim every other, end in next {
    is_stretch(
      sorted.with_item_at(next[rank], positions[done]),
      end + Int(other == rank),
      positions,
      done + 1,
      keys,
      most - other,
    )
  } by {
    some_with_key(positions, done, keys, most - other)
    if other < rank { above_falls(positions, keys, most - rank, most - other) }
  }

  above_next(positions, keys, most - rank)
}

// The stretches for the keys from `most` down to just above `key`.
spec fn stretches(positions: [Size], keys: [Int], most: Int, key: Int) -> [Size] {
  decreases max(most - key, 0)

  if key >= most {
    []
  } else {
    stretches(positions, keys, most, key + 1) + with_key(positions, keys, key + 1)
  }
}

proof fn all_are_placed(
  sorted: [Size],
  next: [Size],
  positions: [Size],
  keys: [Int],
  most: Int,
  least: Int,
) {
  require next.size == most - least + 2, sorted.size == positions.size, least <= most
  require every position in positions { least <= key_of(keys, position) <= most }
  require has_placed(sorted, next, positions, positions.size, keys, most)
  claim is_permutation(sorted, positions) and is_stably_sorted(sorted, positions, keys)

  begins_with_stretches(sorted, next, positions, keys, most, least - 1)
  stretches_are_sorted(positions, keys, most, least - 1)
  prove every position: Size { sorted.count_of(position) == positions.count_of(position) } by {
    stretches_have(positions, keys, most, least - 1, position)
  }
}

proof fn begins_with_stretches(
  sorted: [Size],
  next: [Size],
  positions: [Size],
  keys: [Int],
  most: Int,
  key: Int,
) {
  require 0 <= most - key < next.size, sorted.size == positions.size
  require every position in positions { key_of(keys, position) <= most }
  require has_placed(sorted, next, positions, positions.size, keys, most)
  decreases most - key
  claim sorted[..above(positions, keys, key)] == stretches(positions, keys, most, key)

  if key < most {
    begins_with_stretches(sorted, next, positions, keys, most, key + 1)
    above_next(positions, keys, key + 1)
  }
}

proof fn stretches_have(positions: [Size], keys: [Int], most: Int, key: Int, position: Size) {
  decreases max(most - key, 0)
  claim stretches(positions, keys, most, key).count_of(position)
    == if key < key_of(keys, position) <= most { positions.count_of(position) } else { 0 }

  if key < most { stretches_have(positions, keys, most, key + 1, position) }
}

proof fn stretches_are_sorted(positions: [Size], keys: [Int], most: Int, key: Int) {
  decreases max(most - key, 0)
  claim every position in stretches(positions, keys, most, key) { key_of(keys, position) > key }
  claim is_stably_sorted(stretches(positions, keys, most, key), positions, keys)

  if key < most { stretches_are_sorted(positions, keys, most, key + 1) }
}
