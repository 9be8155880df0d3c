// The numbers below `end`, in a circular linked list that's closed by `end` itself. A number that's
// removed keeps its own links, so it can be put back in constant time (Knuth's dancing links).

type Links { next: u32, previous: u32 }

pub type Ring {
  links: List<Links>,
  pub readonly order: ProofOnly<List<Size>>,  // as it was given
  pub readonly rank: ProofOnly<List<Int>>,    // each number's position in that
  pub readonly has: ProofOnly<List<Bool>>,    // whether each number is in the ring now
}
  claim @links.size == @order.size + 1 and @has.size == @order.size and are_inverses(@order, @rank)
  claim is_permutation(@order, range_list(0, @order.size))
  claim every item in 0..@links.size {
    if item == @order.size or @has[item] {
      are_neighbors(@rank, @has, item, @links[item].next)
        and are_neighbors(@rank, @has, @links[item].previous, item)
    }
  }

spec fn are_inverses(order: [Size], rank: [Int]) -> Bool {
  rank.size == order.size
    and (every at, item in order { item < rank.size and rank[item] == at })
    and every item, at in rank { 0 <= at < order.size and order[at] == item }
}

// Whether both are in the ring, and all that was between them has been removed.
pub spec fn are_neighbors(rank: [Int], has: [Bool], first: Int, second: Int) -> Bool {
  end = rank.size
  if has.size != end or not 0 <= first <= end or not 0 <= second <= end { return false }
  from = if first == end { -1 } else { rank[first] }
  to = if second == end { end } else { rank[second] }
  (first == end or has[first])
    and (second == end or has[second])
    and from < to
    and every item in 0..end { not (has[item] and from < rank[item] < to) }
}

pub fn Ring.new(order: [Size]) -> Ring {
  proved require is_permutation(order, range_list(0, order.size))
  claim result.order == order and result.has.all(is_in => is_in)

  end = order.size
  spec rank = ranks_in(order)
  spec has = range_list(0, end).map(_ => true)
  var links = List.filled(end + 1, Links { next: u32(end), previous: u32(end) })
  var last = end
  for done, item in order {
    invariant links.size == end + 1 and last == if done == 0 { end } else { order[done - 1] }
    invariant links[end].next == if done == 0 { end } else { order[0] }
    invariant every other in 0..end {
      at = rank[other]
      links[other].next == (if at + 1 < done { order[at + 1] } else { end })
        and links[other].previous == if 0 < at < done { order[at - 1] } else { end }
    }

    links[item].previous = u32(last)
    links[last].next = u32(item)
    last = item
  }

  links[end].previous = u32(last)
  Ring { links, order: proof_only(order), rank: proof_only(rank), has: proof_only(has) }
}

spec fn ranks_in(order: [Size]) -> [Int] {
  require is_permutation(order, range_list(0, order.size))
  claim are_inverses(order, result) by {
    permutation_has_same_items(order, range_list(0, order.size))
    permutation_distinct(order, range_list(0, order.size), item => item)
  }

  range_list(0, order.size).map(item => order.find(item) else 0)
}

pub fn Ring.end(self) -> Size { @links.size - 1 }

pub fn Ring.first(self) -> Size { @next(@end()) }

pub fn Ring.last(self) -> Size { @previous(@end()) }

pub fn Ring.next(self, item: Size) -> Size { @links[item].next }

pub fn Ring.previous(self, item: Size) -> Size { @links[item].previous }

pub fn Ring.remove(edit self, item: Size) {
  proved require item < @has.size and @has[item]
  claim @is_without(old self, item)

  // The links back from the numbers up to this one stay as they were.
  claim every other in 0..@rank.size {
    if @rank[other] <= @rank[item] { @previous(other) == (old self).previous(other) }
  }

  Links { next, previous } = @links[item]
  @links[previous].next = next
  @links[next].previous = previous
  @has = proof_only(@has.with_item_at(item, false))
}

// Undoes the latest removal that hasn't been undone, which has to be that of `item` from `earlier`.
pub fn Ring.restore(edit self, item: Size, earlier: ProofOnly<Ring>) {
  proved require @is_without(earlier, item)
  claim identical(self, earlier)

  Links { next, previous } = @links[item]
  @links[previous].next = u32(item)
  @links[next].previous = u32(item)
  @has = proof_only(earlier.has)
}

// Whether this is what removing `item` made of `earlier`.
pub spec fn Ring.is_without(self, earlier: Ring, item: Size) -> Bool {
  item < earlier.has.size
    and earlier.has[item]
    and @order == earlier.order
    and @rank == earlier.rank
    and @has == earlier.has.with_item_at(item, false)
    and every other, links in earlier.links {
      Links { next, previous } = earlier.links[item]
      @links[other].next == (if other == previous { next } else { links.next })
        and @links[other].previous == if other == next { previous } else { links.previous }
    }
}
