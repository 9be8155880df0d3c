// What the totals that the search keeps as it goes add up to.
part of search

// The trucks so far hold all the pallets that aren't waiting, and the rest of them is unused.
spec fn is_counted(position: Position, prices: Prices?) -> Bool {
  Node { cargo, trucks, .. } = position.place.node
  waiting = position.place.node.waiting()
  loaded = tree.total(cargo.pallets).minus(tree.total(waiting))
  position.wasted.weight + position.room.weight == trucks * cargo.limits.weight - loaded.weight
    and position.wasted.bays + position.room.bays == trucks * cargo.limits.bays - loaded.bays
    and if prices is some(given) {
      position.unused_worth
        == trucks * given.of_weight(cargo.limits.weight)
          - (given.of_pallets(cargo.pallets) - given.of_pallets(waiting))
    }
}

spec fn are_counted(frames: [Frame], position: Position, prices: Prices?) -> Bool {
  is_counted(position, prices) and every frame in frames {
    frame.alternative is :starts_truck or is_counted(frame.before, prices)
  }
}

proof fn root_is_counted(position: Position, cargo: Cargo, prices: Prices?) {
  require position.place.node == tree.root(cargo)
  require position.room == no_space, position.wasted == no_space, position.unused_worth == 0
  claim is_counted(position, prices)

  waiting = position.place.node.waiting()
  permutation_sum(waiting, cargo.pallets, pallet => pallet.weight)
  permutation_sum(waiting, cargo.pallets, pallet => pallet.bays)
  if prices is some(given) {
    permutation_sum(waiting, cargo.pallets, pallet => given.of_weight(pallet.weight))
  }
}

// Whether `opened` has closed the truck that was being filled, and counts an empty one.
spec fn counts_new_truck(closed: Position, opened: Position, prices: Prices?) -> Bool {
  limits = closed.place.node.cargo.limits
  opened.room.exact() == room_of(limits)
    and opened.wasted.weight == closed.wasted.weight + closed.room.weight
    and opened.wasted.bays == closed.wasted.bays + closed.room.bays
    and if prices is some(given) {
      opened.unused_worth == closed.unused_worth + given.of_weight(limits.weight)
    }
}

proof fn load_is_counted(
  was: Position,
  before: Position,
  now: Position,
  prices: Prices?,
  alternative: Alternative,
) {
  spec node = was.place.node
  spec loads = if alternative is :starts_truck { node.passed } else { node.offered }

  require is_counted(was, prices), loads.size > 0
  require if alternative is :starts_truck {
    node.offered.size == 0
      and now.place.node == node.start_truck()
      and counts_new_truck(was, before, prices)
  } else {
    now.place.node == node.choose(:load) and identical(before, was)
  }

  require now.wasted == before.wasted,
    now.room.exact() == before.room.exact().minus(room_of(loads[0]))
  require if prices is some(given) {
    now.unused_worth == before.unused_worth - given.of_weight(loads[0].weight)
  }

  claim is_counted(now, prices)

  prove loads == [loads[0]] + loads[1..]
  prove tree.total(now.place.node.waiting())
      == tree.total(node.waiting()).minus(room_of(loads[0])) by {
    cases alternative
  }

  if prices is some(given) {
    prove given.of_pallets(now.place.node.waiting())
        == given.of_pallets(node.waiting()) - given.of_weight(loads[0].weight) by {
      cases alternative
    }
  }
}
