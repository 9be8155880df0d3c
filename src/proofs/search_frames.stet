// What's true of a search's position and frames between any two of its moves.
part of search

// What proofs know of a position, beyond what the search keeps.
spec data Place {
  dock: Dock,
  added: List<Size>,      // the kinds that are in this truck, after its first pallet
  choices: List<Choice>,  // since the root
  node: Node,             // the same place in the model
}

spec fn are_in_step(dock: Dock, frames: [Frame], position: Position, cargo: Cargo) -> Bool {
  identical(dock, position.place.dock)
    and is_valid(position, cargo)
    and is_chain(frames, position, cargo)
    and gives_from_the_top(frames)
}

spec fn is_valid(position: Position, cargo: Cargo) -> Bool {
  Place { dock, added, choices, node } = position.place
  dock.is_linked(position.kind)
    and (every kind in added { kind <= position.kind and dock.links_back(kind) })
    and node.cargo == cargo
    and node.is_valid()
    and node.is_reached_by(choices)
    and node.room == position.room.exact()
    and node.passed == dock.passed(position.kind)
    and node.offered == dock.offered(position.kind)
    and node.added.size == added.size
    and (every i, kind in added { node.added[i] == dock.load_of(kind) })
    // So no truck is closed just after a pass, and a route has no passes before a truck's start.
    and (position.passes == 0 or any pallet in node.passed { node.room.holds(room_of(pallet)) })
}

spec fn is_choice(position: Position) -> Bool {
  position.kind != position.place.dock.end() and position.place.node.is_choice()
}

// Whether loading the frame's pallet, and then passing others over, leads to `next`.
spec fn leads_to(frame: Frame, next: Position, cargo: Cargo) -> Bool {
  before = frame.before
  passes = repeated(:pass, next.passes)
  next.place.dock.is_without(before.place.dock, before.kind)
    and next.place.node.trucks == before.place.node.trucks + Int(frame.alternative is :starts_truck)
    and if frame.alternative is :starts_truck {
      next.place.added.size == 0
        and before.passes == 0
        and next.place.choices == before.place.choices + passes
    } else {
      is_valid(before, cargo)
        and is_choice(before)
        and next.place.added == before.place.added + [before.kind]
        and next.place.choices == before.place.choices + [Choice.load] + passes
    }
}

// Whether the frames lead from the root to `end`.
spec fn is_chain(frames: [Frame], end: Position, cargo: Cargo) -> Bool {
  first = position_at(frames, 0, end)
  first.place.added.size == 0
    and first.place.node.trucks == 0
    and first.place.choices == repeated(:pass, first.passes)
    and first.place.dock.waiting() == tree.root(cargo).passed
    and every depth, frame in frames { leads_to(frame, position_at(frames, depth + 1, end), cargo) }
}

spec fn position_at(frames: [Frame], depth: Int, end: Position) -> Position {
  if 0 <= depth < frames.size { frames[depth].before } else { end }
}

proof fn root_is_valid(position: Position, cargo: Cargo) {
  spec place = position.place

  require place.dock.waiting() == tree.root(cargo).passed, place.node == tree.root(cargo)
  require place.added.size == 0, place.choices.size == 0
  require position.room == no_space, position.kind == place.dock.end(), position.passes == 0

  claim is_valid(position, cargo) and is_chain([], position, cargo)
}

// Going on to a later kind skips the pallets of those between.
proof fn skips_between(position: Position, cargo: Cargo, next: Size) {
  spec place = position.place

  require is_valid(position, cargo), position.kind <= next <= place.dock.end()

  spec skipped = place.dock.between(position.kind, next)
  claim place.node.offered == skipped + place.dock.offered(next)
  claim place.node.offered[..skipped.size] == skipped
  claim place.node.skip(skipped.size).passed == place.dock.passed(next)
  claim place.node.skip(skipped.size).offered == place.dock.offered(next)

  dock.splits_at(place.dock, position.kind, next, place.dock.end())
}

proof fn passes_the_same(position: Position, cargo: Cargo) {
  spec place = position.place

  require is_valid(position, cargo), is_choice(position)

  spec next = place.dock.after(position.kind)
  spec node = place.node.choose(:pass)
  claim place.dock.is_linked(next) and next > position.kind
  claim node.passed == place.dock.passed(next) and node.offered == place.dock.offered(next)
  claim node.passed.has(place.node.offered[0]) and node.is_valid()
  claim node.is_reached_by(place.choices + [Choice.pass])

  dock.passes_its_kind(place.dock, position.kind)
  dock.starts_with_its_kind(place.dock, next)
  skips_between(position, cargo, next)
  tree.reaches_next(place.node, place.choices, :pass)
}

// Whether the truck is full, and there's a pallet left to start another.
spec fn needs_truck(node: Node) -> Bool {
  node.offered.size == 0
    and node.passed.size > 0
    and not tree.could_be_fuller(node.room, node.added, node.passed)
}

spec fn after_load(before: Position, alternative: Alternative, dock: Dock) -> Place {
  require if alternative is :starts_truck {
    before.place.node.passed.size > 0
  } else {
    before.place.node.offered.size > 0
  }

  Place { added, choices, node, .. } = before.place
  if alternative is :starts_truck {
    return Place { dock, added: [], choices, node: node.start_truck() }
  }

  Place {
    dock,
    added: added + [before.kind],
    choices: choices + [Choice.load],
    node: node.choose(:load),
  }
}

spec fn after_pass(place: Place) -> Place {
  require place.node.offered.size > 0

  Place { ..place, choices: place.choices + [Choice.pass], node: place.node.choose(:pass) }
}
