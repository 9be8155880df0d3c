// Why the tree has a plan as good as any. Take any way to load the waiting pallets, and move
// pallets to its next truck until that couldn't be fuller. The tree has that truck, and so on.
part of tree

spec fn count_in(trucks: [List<Load>], pallet: Load) -> Int {
  trucks.sum(truck => truck.count_of(pallet))
}

// Every waiting pallet has a place: in `extra`, for the truck that's being filled, or in `later`.
spec fn completes(node: Node, extra: [Load], later: [List<Load>]) -> Bool {
  node.room.holds(total(extra))
    and (every truck in later { room_of(node.cargo.limits).holds(total(truck)) })
    and every pallet: Load {
      extra.count_of(pallet) <= node.offered.count_of(pallet)
        and extra.count_of(pallet) + count_in(later, pallet)
          == node.passed.count_of(pallet) + node.offered.count_of(pallet)
    }
}

spec fn is_full(node: Node, extra: [Load], later: [List<Load>]) -> Bool {
  room = node.room.minus(total(extra))
  every truck in later { not could_be_fuller(room, node.added + extra, truck) }
}

spec fn loads_in(plan: Plan) -> [List<Load>] {
  plan.trucks.map(truck => truck.map(position => plan.cargo.load_at(position)))
}

proof fn plan_completes_root(plan: Plan) {
  claim completes(root(plan.cargo), [], loads_in(plan))
    and is_full(root(plan.cargo), [], loads_in(plan))

  prove every pallet: Load {
    count_in(loads_in(plan), pallet) == plan.cargo.pallets.count_of(pallet)
  } by {
    plan_has_each(plan, pallet)
  }

  prove every truck in plan.trucks {
    room_of(plan.cargo.limits).holds(total(truck.map(position => plan.cargo.load_at(position))))
  }
}

proof fn plan_has_each(plan: Plan, pallet: Load) {
  claim count_in(loads_in(plan), pallet) == plan.cargo.pallets.count_of(pallet)

  cargo = plan.cargo
  positions = range_list(0, cargo.pallets.size)
  permutation_map(plan.trucks.flatten(), positions, position => cargo.load_at(position))
  count_by_trucks(cargo, plan.trucks, pallet)
}

proof fn count_by_trucks(cargo: Cargo, trucks: [List<Size>], pallet: Load) {
  claim count_in(trucks.map(truck => truck.map(position => cargo.load_at(position))), pallet)
    == trucks.flat_map(truck => truck).map(position => cargo.load_at(position)).count_of(pallet)

  if trucks.size > 0 { count_by_trucks(cargo, trucks[..trucks.size - 1], pallet) }
}

// Takes pallets from later trucks for one that has just been started, until it's full.
proof fn fill_truck(node: Node, extra: [Load], later: [List<Load>]) {
  require node.passed.size == 0, node.added.size == 0, completes(node, extra, later)
  decreases (
    node.offered.size,
    node.offered.size + 1,
    node.room.weight + node.room.bays - total(extra).weight - total(extra).bays,
  )
  claim node.can_beat(node.trucks + later.size + 1)

  room = node.room.minus(total(extra))
  if later.find_where(truck => could_be_fuller(room, extra, truck)) is some(t) {
    truck = later[t]
    if truck.find_where(pallet => room.holds(room_of(pallet))) is some(i) {
      move_completes(node, extra, later, t, i)
      fill_truck(node, extra + [truck[i]], later.with_item_at(t, truck.without(i)))
    } else if truck.find_where(pallet => any loaded in extra { is_upgrade(room, loaded, pallet) })
          is some(i)
        and extra.find_where(loaded => is_upgrade(room, loaded, truck[i])) is some(j) {
      swap_completes(node, extra, later, t, i, j)
      fill_truck(
        node,
        extra.with_item_at(j, truck[i]),
        later.with_item_at(t, truck.with_item_at(i, extra[j])),
      )
    }
  } else {
    follow_loading(node, extra, later)
  }
}

proof fn move_completes(node: Node, extra: [Load], later: [List<Load>], t: Int, i: Int) {
  require node.passed.size == 0, completes(node, extra, later)
  require 0 <= t < later.size, 0 <= i < later[t].size
  require node.room.minus(total(extra)).holds(room_of(later[t][i]))
  claim completes(node, extra + [later[t][i]], later.with_item_at(t, later[t].without(i)))
}

proof fn swap_completes(node: Node, extra: [Load], later: [List<Load>], t: Int, i: Int, j: Int) {
  require node.passed.size == 0, completes(node, extra, later)
  require 0 <= t < later.size, 0 <= i < later[t].size, 0 <= j < extra.size
  require is_upgrade(node.room.minus(total(extra)), extra[j], later[t][i])
  claim completes(
    node,
    extra.with_item_at(j, later[t][i]),
    later.with_item_at(t, later[t].with_item_at(i, extra[j])),
  )
}

// Makes the choices that load `extra`, and goes on to the truck that has the next pallet.
proof fn follow_loading(node: Node, extra: [Load], later: [List<Load>]) {
  require completes(node, extra, later), is_full(node, extra, later)
  decreases (node.passed.size + node.offered.size, node.offered.size, 0)
  claim node.can_beat(node.trucks + later.size + 1)

  aim = node.trucks + later.size + 1
  if node.offered.size > 0 {
    if extra.find(node.offered[0]) is some(i) {
      load_completes(node, extra, later, i)
      follow_loading(node.choose(:load), extra.without(i), later)
      choice_can_beat(node, :load, aim)
    } else if node.room.holds(room_of(node.offered[0])) {
      follow_loading(node.choose(:pass), extra, later)
    } else {
      follow_loading(node.skip(1), extra, later)
    }
  } else if node.passed.size > 0 {
    truck_is_closed(node, extra, later)
    if later.find_where(truck => truck.has(node.passed[0])) is some(t)
        and later[t].find(node.passed[0]) is some(i) {
      start_completes(node, later, t, i)
      fill_truck(node.start_truck(), later[t].without(i), later.without(t))
    }
  } else {
    // Every pallet is loaded, so it takes no more choices.
    trail = Trail { choices: [] }
    prove node.beats(trail.choices, aim)
  }
}

proof fn choice_can_beat(node: Node, choice: Choice, aim: Int) {
  require node.offered.size > 0, node.room.holds(room_of(node.offered[0]))
  require node.choose(choice).can_beat(aim)
  claim node.can_beat(aim)

  prove every trail: Trail {
    if node.choose(choice).beats(trail.choices, aim) { node.can_beat(aim) }
  } by {
    longer = Trail { choices: [choice] + trail.choices }
    prove node.follow(longer.choices) == node.choose(choice).follow(trail.choices)
  }
}

proof fn load_completes(node: Node, extra: [Load], later: [List<Load>], i: Int) {
  require completes(node, extra, later), is_full(node, extra, later)
  require node.offered.size > 0, 0 <= i < extra.size, extra[i] == node.offered[0]
  claim node.room.holds(room_of(node.offered[0]))
  claim completes(node.choose(:load), extra.without(i), later)
  claim is_full(node.choose(:load), extra.without(i), later)
}

proof fn truck_is_closed(node: Node, extra: [Load], later: [List<Load>]) {
  require completes(node, extra, later), is_full(node, extra, later), node.offered.size == 0
  claim extra.size == 0
  claim every pallet in node.passed {
    any truck in later { truck.has(pallet) }
  }

  claim not could_be_fuller(node.room, node.added, node.passed)
}

proof fn start_completes(node: Node, later: [List<Load>], t: Int, i: Int) {
  require completes(node, [], later), node.offered.size == 0, node.passed.size > 0
  require 0 <= t < later.size, 0 <= i < later[t].size, later[t][i] == node.passed[0]
  claim completes(node.start_truck(), later[t].without(i), later.without(t))
}
