// Following a route a part at a time.
part of tree

pub proof fn follows_on(node: Node, first: [Choice], rest: [Choice]) {
  decreases (node.passed.size + node.offered.size, node.offered.size)
  claim node.follow(first + rest) == node.follow(first).follow(rest)

  if node.offered.size == 0 {
    if node.passed.size > 0 { follows_on(node.start_truck(), first, rest) }
  } else if not node.room.holds(room_of(node.offered[0])) {
    follows_on(node.skip(1), first, rest)
  } else if first.size > 0 {
    follows_on(node.choose(first[0]), first[1..], rest)
  }
}

// Pallets that don't fit are no choice.
pub proof fn skips_misfits(node: Node, count: Int) {
  require 0 <= count <= node.offered.size
  require every pallet in node.offered[..count] { not node.room.holds(room_of(pallet)) }
  decreases count
  claim node.follow([]) == node.skip(count).follow([])

  if count > 0 { skips_misfits(node.skip(1), count - 1) }
}

// Whether these choices lead to the node, or on from it to the same choice or end.
pub spec fn Node.is_reached_by(self, choices: [Choice]) -> Bool {
  is_route(@cargo, choices) and root(@cargo).follow(choices) == @follow([])
}

pub spec fn Node.is_choice(self) -> Bool { @offered.size > 0 and @room.holds(room_of(@offered[0])) }

pub proof fn reaches_next(node: Node, choices: [Choice], choice: Choice) {
  require node.is_reached_by(choices), node.is_choice()
  claim node.choose(choice).is_reached_by(choices + [choice])

  follows_on(root(node.cargo), choices, [choice])
  prove node.follow([]) == node
  prove every made in 0..choices.size + 1 { (choices + [choice])[..made] == choices[..made] }
}

// No route goes on from a whole plan or a dead end.
pub proof fn ends_there(node: Node, choices: [Choice], longer: [Choice]) {
  require node.is_reached_by(choices), node.follow([]).offered.size == 0
  require choices.is_prefix_of(longer), choices.size < longer.size
  claim not is_route(node.cargo, longer)
}

// Below a choice, every plan comes after either a pass or a load.
pub proof fn splitting_keeps(
  cargo: Cargo,
  aim: Int,
  start: [List<Choice>],
  others: [List<Choice>],
  route: [Choice],
) {
  require keeps_better_plans(cargo, aim, start, others + [route]),
    root(cargo).follow(route).offered.size > 0

  spec (passed, loaded) = (route + [Choice.pass], route + [Choice.load])
  claim keeps_better_plans(cargo, aim, start, others + [passed] + [loaded])

  prove every trail: Trail {
    times_in(others + [passed] + [loaded], trail.choices) + Int(trail.choices == route)
      == times_in(others + [route], trail.choices)
  }
}

pub proof fn dropping_keeps(
  node: Node,
  aim: Int,
  lower_aim: Int,
  start: [List<Choice>],
  others: [List<Choice>],
  route: [Choice],
) {
  require keeps_better_plans(node.cargo, aim, start, others + [route]), lower_aim <= aim
  require node.is_reached_by(route), not node.can_beat(lower_aim)
  claim keeps_better_plans(node.cargo, lower_aim, start, others)

  prove every trail: Trail {
    if route.is_prefix_of(trail.choices) { not root(node.cargo).beats(trail.choices, lower_aim) }
  } by {
    rest = Trail { choices: trail.choices[route.size..] }
    follows_on(root(node.cargo), route, rest.choices)
    follows_on(node, [], rest.choices)
  }
}

// Searching on in the last of these subtrees keeps the better plans of them all.
pub proof fn keeping_goes_on(
  cargo: Cargo,
  aim: Int,
  higher_aim: Int,
  start: [List<Choice>],
  others: [List<Choice>],
  before: [List<Choice>],
  after: [List<Choice>],
) {
  require keeps_better_plans(cargo, aim, start, others + before)
  require keeps_better_plans(cargo, higher_aim, before, after), aim <= higher_aim
  claim keeps_better_plans(cargo, aim, start, others + after)
}
