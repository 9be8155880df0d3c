// What the truck that's being filled has to take, if there are to be fewer than `aim` trucks.
part of tree

// How much of the waiting weight or bays the later trucks couldn't carry.
pub spec fn Node.shortfall(self, measure: Measure, aim: Int) -> Int {
  @passed.sum(pallet => pallet.amount(measure))
    + @offered.sum(pallet => pallet.amount(measure))
    - (aim - 1 - @trucks) * @cargo.limits.amount(measure)
}

pub proof fn needs_supply(node: Node, aim: Int, measure: Measure) {
  require node.is_valid(), node.can_beat(aim)
  claim can_supply(node.offered, node.room, measure, node.shortfall(measure, aim))
  claim node.shortfall(measure, aim)
    <= if measure is :weight { node.room.weight } else { node.room.bays }

  prove every trail: Trail {
    if node.beats(trail.choices, aim) {
      can_supply(node.offered, node.room, measure, node.shortfall(measure, aim))
    }
  } by {
    trail_needs_supply(node, trail.choices, aim, measure)
  }

  supply_fits(node.offered, node.room, measure, node.shortfall(measure, aim))
}

proof fn trail_needs_supply(node: Node, choices: [Choice], aim: Int, measure: Measure) {
  require node.is_valid(), node.beats(choices, aim)
  decreases (node.passed.size + node.offered.size, node.offered.size)
  claim can_supply(node.offered, node.room, measure, node.shortfall(measure, aim))

  if node.offered.size == 0 {
    if node.passed.size > 0 {
      next = node.start_truck()
      trail_needs_supply(next, choices, aim, measure)
      supply_fits(next.offered, next.room, measure, next.shortfall(measure, aim))
    }
  } else if not node.is_choice() {
    trail_needs_supply(node.skip(1), choices, aim, measure)
  } else if choices.size > 0 {
    trail_needs_supply(node.choose(choices[0]), choices[1..], aim, measure)
    if choices[0] is :pass {
      skip_keeps_supply(node, node.offered.size - node.choose(:pass).offered.size, aim, measure)
    }
  }
}

pub proof fn skip_is_valid(node: Node, count: Int) {
  require node.is_valid(), 0 <= count <= node.offered.size
  claim node.skip(count).is_valid() and node.skip(count).waiting() == node.waiting()
}

pub proof fn choice_is_valid(node: Node, choice: Choice) {
  require node.is_valid(), node.is_choice()
  claim node.choose(choice).is_valid()
  claim choice is :load or node.choose(choice).waiting() == node.waiting()
}

proof fn skip_keeps_supply(node: Node, count: Int, aim: Int, measure: Measure) {
  require 0 <= count <= node.offered.size
  require can_supply(
    node.offered[count..],
    node.room,
    measure,
    node.skip(count).shortfall(measure, aim),
  )
  claim can_supply(node.offered, node.room, measure, node.shortfall(measure, aim))
}

proof fn supply_fits(pallets: [Load], room: Room, measure: Measure, needed: Int) {
  claim if can_supply(pallets, room, measure, needed) {
    needed <= if measure is :weight { room.weight } else { room.bays }
  }

  if pallets.first() is some(first) {
    supply_fits(pallets[1..], room, measure, needed)
    supply_fits(pallets[1..], room.minus(room_of(first)), measure, needed - first.amount(measure))
  }
}
