// The numbers below `end`, in a circular linked list that's closed by `end` itself. A number that's
// removed keeps its own links, so it can be put back in constant time (Knuth's dancing links).

type Links { next: u32, previous: u32 }

pub type Ring { links: List<Links> }

// `order` has each number below its size once.
pub fn Ring.new(order: [Size]) -> Ring {
  end = order.size
  var links = List.filled(end + 1, Links { next: u32(end), previous: u32(end) })
  var last = end
  for item in order {
    links[item].previous = u32(last)
    links[last].next = u32(item)
    last = item
  }

  links[end].previous = u32(last)
  Ring { links }
}

pub fn Ring.end(self) -> Size { @links.size - 1 }

pub fn Ring.first(self) -> Size { @next(@end()) }

pub fn Ring.last(self) -> Size { @previous(@end()) }

pub fn Ring.next(self, item: Size) -> Size { @links[item].next }

pub fn Ring.previous(self, item: Size) -> Size { @links[item].previous }

pub fn Ring.remove(edit self, item: Size) {
  Links { next, previous } = @links[item]
  @links[previous].next = next
  @links[next].previous = previous
}

// Undoes the latest removal that hasn't been undone, which has to be that of `item`.
pub fn Ring.restore(edit self, item: Size) {
  Links { next, previous } = @links[item]
  @links[previous].next = u32(item)
  @links[next].previous = u32(item)
}
