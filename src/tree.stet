// The search tree, as a model for claims. None of this is built into the program.
//
// It has no bounds and no prices, and keeps the pallets in plain lists. The search is proved to
// follow it, and `has_every_plan` says that it has a plan as good as any.
//
// Saved files hold routes in this tree, so a change to where they lead needs a new `tree_version`
// in save.stet.
part proofs/tree_bounds, proofs/tree_plans, proofs/tree_routes

import ./branch { Branch, Choice, times_in }
import ./cargo { Cargo, Load, Measure, comes_before }
import ./plan { Plan }

// Like a Space, with no limit on its numbers.
pub spec data Room { weight: Int, bays: Int }

pub spec fn room_of(load: Load) -> Room { Room { weight: load.weight, bays: load.bays } }

pub spec fn total(pallets: [Load]) -> Room {
  Room { weight: pallets.sum(pallet => pallet.weight), bays: pallets.sum(pallet => pallet.bays) }
}

pub spec fn Room.holds(self, other: Room) -> Bool {
  other.weight <= @weight and other.bays <= @bays
}

pub spec fn Room.minus(self, other: Room) -> Room {
  Room { weight: @weight - other.weight, bays: @bays - other.bays }
}

// Whether some of these pallets fit in the room together, and take `needed` kilograms or bays.
pub spec fn can_supply(pallets: [Load], room: Room, measure: Measure, needed: Int) -> Bool {
  if room.weight < 0 or room.bays < 0 { return false }
  first = pallets.first() else return needed <= 0
  can_supply(pallets[1..], room, measure, needed)
    or can_supply(pallets[1..], room.minus(room_of(first)), measure, needed - first.amount(measure))
}

// Where some choices lead.
pub spec data Node {
  cargo: Cargo,
  trucks: Int,          // including the one that's being filled
  room: Room,           // in that truck
  added: List<Load>,    // to that truck, after its first pallet
  passed: List<Load>,   // waiting, and passed over for that truck
  offered: List<Load>,  // waiting, and still to be considered
}

pub spec fn Node.waiting(self) -> [Load] { @passed + @offered }

pub spec fn Node.is_valid(self) -> Bool {
  0 <= @room.weight <= @cargo.limits.weight
    and 0 <= @room.bays <= @cargo.limits.bays
    and (every pallet in @passed { @cargo.pallets.has(pallet) })
    and (every pallet in @offered { @cargo.pallets.has(pallet) })
}

// The root is like a truck with no room left.
pub spec fn root(cargo: Cargo) -> Node {
  Node {
    cargo,
    trucks: 0,
    room: Room { weight: 0, bays: 0 },
    added: [],
    passed: in_order(cargo.pallets),
    offered: [],
  }
}

pub spec fn in_order(pallets: [Load]) -> [Load] {
  claim is_permutation(result, pallets) and result.sorted((a, b) => comes_before(a, b))

  last = pallets.last() else return []
  others = in_order(pallets[..pallets.size - 1])
  at = others.find_where(other => comes_before(last, other)) else others.size
  others[..at] + [last] + others[at..]
}

pub spec fn Node.skip(self, count: Int) -> Node {
  require 0 <= count <= @offered.size

  Node { ..self, passed: @passed + @offered[..count], offered: @offered[count..] }
}

// Loads the next pallet, or passes over all those that are like it.
pub spec fn Node.choose(self, choice: Choice) -> Node {
  require @offered.size > 0

  next = @offered[0]
  match choice {
    :load => Node {
      ..self,
      room: @room.minus(room_of(next)),
      added: @added + [next],
      offered: @offered[1..],
    }
    :pass => @skip(@offered.find_where(pallet => pallet != next) else @offered.size)
  }
}

pub spec fn Node.start_truck(self) -> Node {
  require @passed.size > 0

  Node {
    cargo: @cargo,
    trucks: @trucks + 1,
    room: room_of(@cargo.limits).minus(room_of(@passed[0])),
    added: [],
    passed: [],
    offered: @passed[1..],
  }
}

// Whether a truck with this much room could swap one pallet for another that's larger.
pub spec fn is_upgrade(room: Room, loaded: Load, larger: Load) -> Bool {
  larger != loaded
    and room_of(larger).holds(room_of(loaded))
    and room.holds(room_of(larger).minus(room_of(loaded)))
}

pub spec fn could_be_fuller(room: Room, added: [Load], waiting: [Load]) -> Bool {
  any pallet in waiting {
    room.holds(room_of(pallet)) or any loaded in added { is_upgrade(room, loaded, pallet) }
  }
}

// Makes these choices, and goes on to the next choice, a whole plan or a dead end. If it comes to
// one of the last two first, the other choices are left over.
pub spec fn Node.follow(self, choices: [Choice]) -> Node {
  decreases (@passed.size + @offered.size, @offered.size)

  if @offered.size == 0 {
    if @passed.size == 0 or could_be_fuller(@room, @added, @passed) { return self }
    return @start_truck().follow(choices)
  }

  if not @room.holds(room_of(@offered[0])) { return @skip(1).follow(choices) }
  if choices.size == 0 { self } else { @choose(choices[0]).follow(choices[1..]) }
}

// Whether the tree has each of these choices to make, with none left over.
pub spec fn is_route(cargo: Cargo, choices: [Choice]) -> Bool {
  opaque

  every made in 0..choices.size { root(cargo).follow(choices[..made]).offered.size > 0 }
}

pub spec fn has_branch(cargo: Cargo, branch: Branch) -> Bool {
  choices = branch.route.choices()
  is_route(cargo, choices) and branch.open_loads <= choices.count_of(:load)
}

// Whether these choices load every pallet, in fewer than `aim` trucks.
pub spec fn Node.beats(self, choices: [Choice], aim: Int) -> Bool {
  end = @follow(choices)
  end.passed.size == 0 and end.offered.size == 0 and end.trucks < aim
}

// Any number of choices.
pub spec data Trail { choices: List<Choice> }

pub spec fn Node.can_beat(self, aim: Int) -> Bool {
  any trail: Trail { @beats(trail.choices, aim) }
}

// Whether `after` is a part of `before` that has each of its plans with fewer than `aim` trucks.
// Each is a list of subtrees.
pub spec fn keeps_better_plans(
  cargo: Cargo,
  aim: Int,
  before: [List<Choice>],
  after: [List<Choice>],
) -> Bool {
  opaque

  every trail: Trail {
    (was, now) = (times_in(before, trail.choices), times_in(after, trail.choices))
    if root(cargo).beats(trail.choices, aim) { now == was } else { now <= was }
  }
}

// The tree leaves out most ways to load the trucks, but never so that more trucks are needed.
pub proof fn has_every_plan(plan: Plan) {
  claim root(plan.cargo).can_beat(plan.trucks.size + 1)

  plan_completes_root(plan)
  follow_loading(root(plan.cargo), [], loads_in(plan))
}

// If nothing is left of the whole tree, and no better plan was dropped, then there is none.
pub proof fn nothing_left_is_optimal(plan: Plan, aim: Int) {
  require keeps_better_plans(plan.cargo, aim, branch.whole_tree().subtrees(), [])
  claim plan.trucks.size >= aim

  has_every_plan(plan)
}
