// What's true of a search's position and frames between any two of its moves.
part of search

// What proofs know of a position, beyond what the search keeps.
spec data Place {
  dock: Dock,
  added: List<Size>,  // the kinds that are in this truck, after its first pallet
}

spec fn is_valid(position: Position) -> Bool {
  Place { dock, added } = position.place
  dock.is_linked(position.kind)
    and every kind in added { kind <= position.kind and dock.links_back(kind) }
}

// Whether loading the frame's pallet, and then passing others over, leads to `next`.
spec fn leads_to(frame: Frame, next: Position) -> Bool {
  before = frame.before
  next.place.dock.is_without(before.place.dock, before.kind)
    and if frame.alternative is :starts_truck {
      next.place.added.size == 0
    } else {
      is_valid(before)
        and before.kind != before.place.dock.end()
        and next.place.added == before.place.added + [before.kind]
    }
}

// Whether the frames lead from the root to `end`.
spec fn is_chain(frames: [Frame], end: Position) -> Bool {
  position_at(frames, 0, end).place.added.size == 0
    and every depth, frame in frames { leads_to(frame, position_at(frames, depth + 1, end)) }
}

spec fn position_at(frames: [Frame], depth: Int, end: Position) -> Position {
  if 0 <= depth < frames.size { frames[depth].before } else { end }
}
