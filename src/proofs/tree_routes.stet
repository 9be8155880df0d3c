// Following a route a part at a time.
part of tree

pub proof fn follows_on(node: Node, first: [Choice], rest: [Choice]) {
  decreases (node.passed.size + node.offered.size, node.offered.size)
  claim node.follow(first + rest) == node.follow(first).follow(rest)

  if node.offered.size == 0 {
    if node.passed.size > 0 { follows_on(node.start_truck(), first, rest) }
  } else if not node.room.holds(room_of(node.offered[0])) {
    follows_on(node.skip(1), first, rest)
  } else if first.size > 0 {
    follows_on(node.choose(first[0]), first[1..], rest)
    prove (first + rest)[1..] == first[1..] + rest
  }
}

// Pallets that don't fit are no choice.
pub proof fn skips_misfits(node: Node, count: Int) {
  require 0 <= count <= node.offered.size
  require every pallet in node.offered[..count] { not node.room.holds(room_of(pallet)) }
  decreases count
  claim node.follow([]) == node.skip(count).follow([])

  if count > 0 {
    skips_misfits(node.skip(1), count - 1)
    prove node.skip(1).skip(count - 1) == node.skip(count)
  } else {
    prove node.skip(0) == node
  }
}

// Whether these choices lead to the node, or on from it to the same choice or end.
pub spec fn Node.is_reached_by(self, choices: [Choice]) -> Bool {
  is_route(@cargo, choices) and root(@cargo).follow(choices) == @follow([])
}

pub spec fn Node.is_choice(self) -> Bool { @offered.size > 0 and @room.holds(room_of(@offered[0])) }

pub proof fn reaches_next(node: Node, choices: [Choice], choice: Choice) {
  require node.is_reached_by(choices), node.is_choice()
  claim node.choose(choice).is_reached_by(choices + [choice])

  follows_on(root(node.cargo), choices, [choice])
  prove node.follow([]) == node
  prove node.follow([choice]) == node.choose(choice).follow([])
  prove every made in 0..choices.size + 1 { (choices + [choice])[..made] == choices[..made] }
}

// No route goes on from a whole plan or a dead end.
pub proof fn ends_there(node: Node, choices: [Choice], longer: [Choice]) {
  require node.is_reached_by(choices), node.follow([]).offered.size == 0
  require choices.is_prefix_of(longer), choices.size < longer.size
  claim not is_route(node.cargo, longer)

  prove longer[..choices.size] == choices
}
