// One thread's depth-first search.
//
// Trucks are filled one at a time. A truck starts with the heaviest pallet that's waiting, since
// that has to go somewhere. Then each kind that fits, from the heaviest down, is a choice: load one
// more pallet of it, or pass it over for this truck. Loading is tried first.
//
// The best plan so far and the prices only decide which branches are dropped, and never what the
// choices are. So a route leads to the same place on any thread, and in a later run.
part proofs/search_bounds, proofs/search_frames, proofs/search_subtrees

import ./branch { Branch, Choice, Route, open_passes, repeated, spelled_out, spells_a_prefix }
import ./cargo { Cargo }
import ./dock { Dock, Space }
import ./plan { Trucks }
import ./prices { Prices, are_for, needs_worth }
import ./tree { Node, room_of }

// Where the search stands, apart from what's on the dock.
type Position {
  room: Space,            // in the truck that's being filled
  wasted: Space,          // in the trucks before it
  kind: Size,             // the next to consider for this truck
  passes: Size = 0,       // since the last load
  unused_worth: Int = 0,  // of the trucks so far, including the one that's being filled
  place: ProofOnly<Place>,
}

// What became of the choice to pass a pallet over, in place of loading it.
type Alternative =
  | starts_truck  // there was no such choice
  | unexplored
  | given_away

// A pallet that's been loaded, and how to undo that.
type Frame { before: Position, alternative: Alternative }

const no_space = Space { weight: 0, bays: 0 }

type Step = loaded | dead_end | complete

pub type Search {
  pub readonly cargo: ProofOnly<Cargo>,
  empty_truck: Space,
  total: Space,  // of all the pallets
  total_worth: Int,
  dock: Dock,
  prices: Prices?,
  position: Position,
  frames: List<Frame> = [],
  allowed_waste: Space,               // in a plan that beats the best so far
  allowed_worth: Int,                 // how much of their worth that plan's trucks leave unused
  pub readonly aim: ProofOnly<Size>,  // the number of trucks in the best so far
  pub readonly found: Trucks? = none,
  steps_taken: Size = 0,
}
  claim are_in_step(@dock, @frames, @position, @cargo)
  claim @empty_truck.exact() == room_of(@cargo.limits) and are_for(@prices, @cargo)
  claim are_counted(@frames, @position, @prices)
  claim @total.exact() == tree.total(@cargo.pallets)
  claim @allowed_waste.weight == (@aim - 1) * @empty_truck.weight - @total.weight
  claim @allowed_waste.bays == (@aim - 1) * @empty_truck.bays - @total.bays
  claim if @prices is some(prices) {
    @total_worth == prices.of_pallets(@cargo.pallets)
      and @allowed_worth == (@aim - 1) * prices.of_weight(@cargo.limits.weight) - @total_worth
  }
  claim every method { @cargo == old @cargo }

// The choices that led to where it stands.
pub spec fn Search.choices(self) -> [Choice] { @position.place.choices }

// The choices that lead to each of its unexplored choices, and make it.
pub spec fn Search.unexplored(self) -> [List<Choice>] { unexplored_in(@frames) }

// All that it has yet to do.
pub spec fn Search.subtrees(self) -> [List<Choice>] { @unexplored() + [@choices()] }

// Starts at the root, with no plan to beat. Prices let it drop more branches.
pub fn Search.new(cargo: Cargo, prices: Prices? = none) -> Search {
  proved require are_for(prices, cargo)
  claim result.cargo == cargo and result.unexplored().size == 0 and result.choices().size == 0

  dock = Dock.new(cargo)
  total = Space {
    weight: cargo.pallets.sum(pallet => pallet.weight),
    bays: cargo.pallets.sum(pallet => pallet.bays),
  }

  total_worth = prices?.of_all_pallets() else 0
  var search = Search {
    cargo: proof_only(cargo),
    empty_truck: Space { weight: cargo.limits.weight, bays: cargo.limits.bays },
    total,
    total_worth,
    position: root(dock, proof_only(cargo)),
    dock,
    prices,
    allowed_waste: Space { weight: -total.weight, bays: -total.bays },
    allowed_worth: -total_worth,
    aim: proof_only(1),
  }

  search.aim_below(cargo.pallets.size + 1)
  search
}

// The root is like a truck with no room left, so the first step starts a new one.
fn root(dock: Dock, cargo: ProofOnly<Cargo>) -> Position {
  proved require dock.waiting() == tree.root(cargo).passed
  claim is_valid(result, cargo) and is_chain([], result, cargo) by { root_is_valid(result, cargo) }
  claim identical(result.place.dock, dock) and result.place.choices.size == 0
  claim every prices: Prices? { is_counted(result, prices) } by {
    root_is_counted(result, cargo, prices)
  }

  spec place = Place { dock, added: [], choices: [], node: tree.root(cargo) }
  Position { room: no_space, wasted: no_space, kind: dock.end(), place: proof_only(place) }
}

// The plan at the end of the first branch, which is what first-fit decreasing gives.
pub fn first_plan(cargo: Cargo) -> Trucks {
  var dock = Dock.new(cargo), trucks = Trucks(), truck = List<Size>()
  while not dock.is_empty() {
    var room = Space { weight: cargo.limits.weight, bays: cargo.limits.bays }
    var kind = dock.heaviest()
    while kind != dock.end() {
      truck.push(dock.next_pallet(kind))
      room.weight -= dock.load_of(kind).weight
      room.bays -= dock.load_of(kind).bays
      kind = dock.remove(kind)
      kind = dock.first_fit(kind, room)
    }

    trucks.push(copy truck[..])
    truck.clear()
  }

  trucks
}

// From now on, drops any branch that can't lead to fewer trucks than this.
pub fn Search.aim_below(edit self, trucks: Size) {
  claim @aim == trucks and @found == old @found and @subtrees() == (old self).subtrees()
  claim identical(@frames, old @frames) and identical(@position, old @position)

  @aim = proof_only(trucks)
  @allowed_waste = Space {
    weight: (trucks - 1) * @empty_truck.weight - @total.weight,
    bays: (trucks - 1) * @empty_truck.bays - @total.bays,
  }

  if @prices is some(prices) {
    @allowed_worth = (trucks - 1) * prices.of_truck() - @total_worth
  }
}

// Makes up to `steps` choices. Returns false once the branch is finished.
pub fn Search.run(edit self, steps: Size) -> Bool {
  // It never drops a plan that's better than the best it knows, or takes on more than it had.
  claim tree.keeps_better_plans(
    @cargo,
    @aim,
    (old self).subtrees(),
    if result { @subtrees() } else { [] },
  )

  // It only aims lower when it has found a plan with that many trucks.
  claim @has_aimed_fairly(old self)

  for _ in 0..steps {
    invariant are_in_step(@dock, @frames, @position, @cargo)
      and are_counted(@frames, @position, @prices)
    invariant tree.keeps_better_plans(@cargo, @aim, (old self).subtrees(), @subtrees())
    invariant @has_aimed_fairly(old self)

    spec was = self
    @steps_taken += 1
    match @descend() {
      :loaded => {
        proof tree.splitting_keeps(
          @cargo,
          @aim,
          (old self).subtrees(),
          was.unexplored(),
          was.choices(),
        )
        continue
      }
      :dead_end => {}
      :complete => {
        trucks = @trucks()
        @aim_below(trucks.size)
        @found = trucks
      }
    }

    proof tree.dropping_keeps(
      @position.place.node,
      was.aim,
      @aim,
      (old self).subtrees(),
      was.unexplored(),
      was.choices(),
    )
    if not @backtrack() { return false }
  }

  true
}

spec fn Search.has_aimed_fairly(self, earlier: Search) -> Bool {
  (@aim == earlier.aim and @found == earlier.found)
    or (@aim < earlier.aim and @found is some(trucks) and trucks.size == @aim)
}

// Returns the best plan that's been found since the last call, if any.
pub fn Search.take_plan(edit self) -> Trucks? {
  claim result == old @found and @found is none and @subtrees() == (old self).subtrees()

  @found.take()
}

// Returns how many steps it has taken since the last call.
pub fn Search.take_steps(edit self) -> Size { replace(edit @steps_taken, 0) }

// Drops whatever the search had, and takes over a branch by making its choices again from the root.
// Returns false if this tree has no such branch.
pub fn Search.replay(edit self, branch: Branch) -> Bool {
  claim result == tree.has_branch(@cargo, branch)
  claim if result { @subtrees() == branch.subtrees() }

  spec var at = @position
  while @frames.pop() is some(frame) {
    invariant identical(@dock, at.place.dock) and is_chain(@frames, at, @cargo)

    @dock.put_back(frame.before.kind, proof_only(frame.before.place.dock))
    spec at = frame.before
  }

  @position = root(@dock, @cargo)
  for run, length in branch.route.runs {
    spec earlier = spelled_out(branch.route.first, branch.route.runs[..run])

    invariant @choices() == earlier and has_none_unexplored(@frames)

    for _made in 0..length {
      invariant @choices() == earlier + repeated(branch.route.choice_in(run), _made)

      if not @reach_choice() {
        proof spells_a_prefix(branch.route, run, _made)
        proof tree.ends_there(@position.place.node, @choices(), branch.route.choices())
        return false
      }

      match branch.route.choice_in(run) {
        :load => @load(@position, :given_away)
        :pass => @pass()
      }
    }
  }

  prove @choices() == branch.route.choices()
  spec replayed = @frames
  proof chain_has_choices(@frames, @position, @cargo)
  var to_open = branch.open_loads
  for depth in reverse 0..@frames.size {
    invariant are_alike(@frames, replayed) and @frames[..depth] == replayed[..depth]
    invariant to_open == max(branch.open_loads - choices_in(replayed[depth..]), 0)
    invariant unexplored_count(@frames) == branch.open_loads - to_open
    invariant to_open == 0
      or every frame in @frames[depth..] { frame.alternative is not :given_away }

    if to_open > 0 and @frames[depth].alternative is :given_away {
      @frames[depth].alternative = :unexplored
      to_open -= 1
    }
  }

  proof alike_are_chains(@frames, replayed, @position, @cargo)
  proof chain_has_unexplored(@frames, @position, @cargo)
  to_open == 0
}

// All that this search has yet to do.
pub fn Search.remaining(self) -> Branch {
  claim result.subtrees() == @subtrees() and tree.has_branch(@cargo, result)

  proof chain_has_choices(@frames, @position, @cargo)
  proof chain_has_unexplored(@frames, @position, @cargo)
  Branch {
    route: route_to(@frames, @position.passes),
    open_loads: @frames.count(frame => frame.alternative is :unexplored),
  }
}

// Offers the route to the shallowest unexplored choice, which has the most left below it, as a
// rule. If `accept` returns true, that choice is no longer this search's, and this returns true
// too.
pub fn Search.donate(edit self, accept: fn(Route) -> Bool) -> Bool {
  spec unexplored = (old self).unexplored()

  // It offers the shallowest, whenever there's one, and that's a branch that any thread can replay.
  claim before offer(route, _) {
    unexplored.size > 0
      and route.choices() == unexplored[0]
      and (every other in unexplored[1..] { other.size > route.choices().size })
      and tree.is_route((old self).cargo, route.choices())
  }

  claim offer.calls.size == min(unexplored.size, 1) and result == (offer returned true)

  // It keeps all the rest.
  claim @choices() == old @choices() and @found == old @found
  claim if result {
    unexplored.size > 0 and @unexplored() == unexplored[1..]
  } else {
    identical(self, old self)
  }

  proof none_is_unexplored(@frames)
  depth = @frames.find_where(frame => frame.alternative is :unexplored) else return false
  proof first_is_shallowest(@frames, @position, @cargo, depth)
  if not offer(route_to(@frames[..depth], @frames[depth].before.passes + 1), accept) {
    return false
  }

  @frames[depth].alternative = :given_away
  proof alike_are_chains(@frames, old @frames, @position, @cargo)
  true
}

// This gives `donate`'s claims a call to name.
fn offer(route: Route, accept: fn(Route) -> Bool) -> Bool { accept(route) }

// The choices that made these frames, followed by some passes.
fn route_to(frames: [Frame], passes: Size) -> Route {
  claim result.choices() == choices_to(frames) + repeated(:pass, passes)

  var route = Route {}
  for depth, frame in frames {
    // The route leads through the frames so far.
    invariant route.choices() == choices_to(frames[..depth])

    if frame.alternative is :starts_truck { continue }
    route.add(:pass, frame.before.passes)
    route.add(:load, 1)
  }

  route.add(:pass, passes)
  route
}

// Goes on to the next choice as `descend` does, but whatever the best plan is. Returns false if
// there's none.
fn Search.reach_choice(edit self) -> Bool {
  proved require has_none_unexplored(@frames)
  claim @choices() == old @choices() and has_none_unexplored(@frames)
  claim if result {
    is_choice(@position)
  } else {
    @position.place.node.follow([]).offered.size == 0
  }

  loop {
    @skip_misfits()
    if @position.kind != @dock.end() { return true }
    if @could_be_fuller() or @dock.is_empty() { return false }
    @start_truck()
  }
}

// Goes on to the next choice, and loads the pallet there.
inline fn Search.descend(edit self) -> Step {
  spec choices = (old self).choices()
  spec unexplored = (old self).unexplored()
  claim @aim == old @aim and @found == old @found
  claim if result is :loaded {
    tree.root(@cargo).follow(choices).offered.size > 0
      and @choices() == choices + [Choice.load]
      and @unexplored() == unexplored + [choices + [Choice.pass]]
  } else {
    @choices() == choices and @unexplored() == unexplored
  }

  claim if result is :dead_end { not @position.place.node.can_beat(@aim) }
  claim if result is :complete {
    @position.place.node.waiting().size == 0 and @position.place.node.trucks < @aim
  }

  loop {
    invariant @choices() == choices and @unexplored() == unexplored

    @skip_misfits()
    if not @may_beat_best() { return :dead_end }
    if @position.kind != @dock.end() {
      @load(@position, :unexplored)
      return :loaded
    }

    if @could_be_fuller() { return :dead_end }
    if @dock.is_empty() { return :complete }
    @start_truck()
  }
}

// Goes back to the deepest unexplored choice, and takes it. Returns false if there's none.
inline fn Search.backtrack(edit self) -> Bool {
  claim (old self).unexplored() == if result { @subtrees() } else { [] }
  claim @aim == old @aim and @found == old @found

  spec var at = @position
  while @frames.pop() is some(frame) {
    invariant identical(@dock, at.place.dock) and is_chain(@frames, at, @cargo)
    invariant gives_from_the_top(@frames) and are_counted(@frames, @position, @prices)
    invariant unexplored_in(@frames) == (old self).unexplored()

    @dock.put_back(frame.before.kind, proof_only(frame.before.place.dock))
    spec at = frame.before
    if frame.alternative is :unexplored {
      @position = frame.before
      @pass()
      return true
    }
  }

  @position = root(@dock, @cargo)
  false
}

fn Search.start_truck(edit self) {
  proved require needs_truck(@position.place.node)
  claim @choices() == old @choices() and @unexplored() == old @unexplored()
  claim has_none_unexplored(@frames) == has_none_unexplored(old @frames)

  proof dock.starts_with_its_kind(@dock, @position.kind)
  Position { room, wasted, unused_worth, .. } = @position
  empty = Position {
    room: @empty_truck,
    wasted: Space { weight: wasted.weight + room.weight, bays: wasted.bays + room.bays },
    kind: @dock.heaviest(),
    unused_worth: unused_worth + (@prices?.of_truck() else 0),
    place: @position.place,
  }

  @load(empty, :starts_truck)
}

inline fn Search.load(edit self, before: Position, alternative: Alternative) {
  spec place = old @position.place
  proved require if alternative is :starts_truck {
    needs_truck(place.node)
      and identical(before.place, place)
      and @dock.is_linked(before.kind)
      and @dock.passed(before.kind).size == 0
      and @dock.offered(before.kind) == place.node.passed
      and before.passes == 0
      and counts_new_truck(@position, before, @prices)
  } else {
    is_choice(@position) and identical(before, @position)
  }

  proved require alternative is not :given_away or has_none_unexplored(@frames)
  claim identical(@frames, old @frames + [Frame { before, alternative }])
  claim alternative is :unexplored
    or has_none_unexplored(@frames) == has_none_unexplored(old @frames)
  claim if alternative is :starts_truck {
    @choices() == place.choices and @position.place.node == place.node.start_truck()
  } else {
    @choices() == place.choices + [Choice.load] and @position.place.node == place.node.choose(:load)
  }

  proof dock.starts_with_its_kind(@dock, before.kind)
  proof if alternative is not :starts_truck { tree.reaches_next(place.node, place.choices, :load) }
  spec loads = if alternative is :starts_truck { place.node.passed } else { place.node.offered }
  prove loads == @dock.offered(before.kind) and loads[0] == @dock.load_of(before.kind)
  @frames.push(Frame { before, alternative })
  @position = before
  pallet = @dock.load_of(@position.kind)
  @position.room.weight -= pallet.weight
  @position.room.bays -= pallet.bays
  if @prices is some(prices) { @position.unused_worth -= prices.worth[pallet.weight] }
  @position.kind = @dock.remove(@position.kind)
  @position.passes = 0
  @position.place = proof_only(after_load(before, alternative, @dock))
  proof load_is_counted(old @position, before, @position, @prices, alternative)
  prove @position.place.node.room == @position.room.exact() by { cases alternative }
  prove @position.place.node.offered == @dock.offered(@position.kind) by { cases alternative }
}

inline fn Search.pass(edit self) {
  proved require is_choice(@position)
  claim @choices() == old @choices() + [Choice.pass] and identical(@frames, old @frames)

  proof passes_the_same(@position, @cargo)
  proof tree.choice_is_valid(@position.place.node, :pass)
  @position.kind = @dock.after(@position.kind)
  @position.passes += 1
  @position.place = proof_only(after_pass(@position.place))
}

// Goes on to the next kind that fits, or else to the end.
inline fn Search.skip_misfits(edit self) {
  claim @choices() == old @choices() and identical(@frames, old @frames)
  claim @position.kind == @dock.end() or is_choice(@position)
  claim (@position.kind == @dock.end()) == (@position.place.node.offered.size == 0)

  kind = @dock.first_fit(@position.kind, @position.room)
  spec skipped = @dock.between(@position.kind, kind).size
  proof {
    skips_between(@position, @cargo, kind)
    tree.skip_is_valid(@position.place.node, skipped)
    tree.skips_misfits(@position.place.node, skipped)
    dock.starts_with_its_kind(@dock, kind)
  }

  @position.kind = kind
  @position.place =
    proof_only(Place { ..@position.place, node: @position.place.node.skip(skipped) })
}

// Fewer trucks leave only so much room unused, so this truck has to be filled far enough.
inline fn Search.may_beat_best(self) -> Bool {
  spec node = @position.place.node

  // Whatever it drops has no plan with fewer trucks.
  claim result or not node.can_beat(@aim)
  claim if result and node.waiting().size == 0 { node.trucks < @aim }

  proof dock.starts_with_its_kind(@dock, @position.kind)
  prove node.shortfall(:weight, @aim)
    == @position.room.weight + @position.wasted.weight - @allowed_waste.weight
  prove node.shortfall(:bays, @aim)
    == @position.room.bays + @position.wasted.bays - @allowed_waste.bays
  proof if node.can_beat(@aim) {
    tree.needs_supply(node, @aim, :weight)
    tree.needs_supply(node, @aim, :bays)
  }

  Position { room, wasted, kind, .. } = @position
  spare_weight = @allowed_waste.weight - wasted.weight
  spare_bays = @allowed_waste.bays - wasted.bays
  spare_weight >= 0
    and spare_bays >= 0
    and @may_be_worth_enough()
    and @dock.may_supply_weight(kind, room, room.weight - spare_weight)
    and @dock.may_supply_bays(kind, room, room.bays - spare_bays)
}

// At best, the rest of this truck is filled with pallets that are worth as much as its room.
inline fn Search.may_be_worth_enough(self) -> Bool {
  spec node = @position.place.node
  claim result or not node.can_beat(@aim)

  prices = @prices else return true
  proof dock.starts_with_its_kind(@dock, @position.kind)
  proof if node.can_beat(@aim) { needs_worth(prices, node, @aim) }
  room = if @position.kind == @dock.end() { 0 } else { @position.room.weight }
  @position.unused_worth - prices.worth[room] <= @allowed_worth
}

// Whether this truck could take one more pallet, or swap one for a larger one. If so, another
// branch has the fuller truck, and a plan that's at least as good as any in this one.
fn Search.could_be_fuller(self) -> Bool {
  spec node = @position.place.node
  proved require @position.kind == @dock.end()
  claim result == tree.could_be_fuller(node.room, node.added, node.passed)

  if @dock.has_fit(@position.room) { return true }
  for depth, frame in reverse @frames {
    invariant position_at(@frames, depth, @position).place.added.is_prefix_of(@position.place.added)
    invariant every i in position_at(@frames, depth, @position).place.added.size..node.added.size {
      every pallet in node.passed { not tree.is_upgrade(node.room, node.added[i], pallet) }
    }

    if frame.alternative is :starts_truck { break }
    spec i = frame.before.place.added.size
    prove i < node.added.size and @position.place.added[i] == frame.before.kind
    prove node.added[i] == @dock.load_of(frame.before.kind) and node.passed == @dock.waiting()
    if @dock.has_upgrade(frame.before.kind, @position.room) { return true }
  }

  false
}

fn Search.trucks(self) -> Trucks {
  claim result.size == @position.place.node.trucks

  pallets = @dock.pick_pallets(@frames.map(frame => frame.before.kind))
  var trucks = Trucks()
  for i, frame in @frames {
    invariant trucks.size == position_at(@frames, i, @position).place.node.trucks

    if frame.alternative is :starts_truck { trucks.push([]) }
    trucks[trucks.size - 1].push(pallets[i])
  }

  trucks
}
