// One thread's depth-first search.
//
// Trucks are filled one at a time. A truck starts with the heaviest pallet that's waiting, since
// that has to go somewhere. Then each kind that fits, from the heaviest down, is a choice: load one
// more pallet of it, or pass it over for this truck. Loading is tried first.
import ./cargo { Cargo }
import ./dock { Dock, Space }
import ./plan { Trucks }

// Where the search stands, apart from what's on the dock.
type Position {
  room: Space,    // in the truck that's being filled
  wasted: Space,  // in the trucks before it
  kind: Size,     // the next to consider for this truck
}

// A pallet that's been loaded, and how to undo that.
type Frame { before: Position, starts_truck: Bool }

type Step = loaded | dead_end | complete

pub type Search {
  empty_truck: Space,
  total: Space,  // of all the pallets
  dock: Dock,
  position: Position,
  frames: List<Frame> = [],
  trucks_to_beat: Size = 0,
  allowed_waste: Space = Space { weight: 0, bays: 0 },  // in a plan that beats it
  found: Trucks? = none,
}

// Starts at the root, with no plan to beat.
pub fn Search.new(cargo: Cargo) -> Search {
  dock = Dock.new(cargo)
  nothing = Space { weight: 0, bays: 0 }
  var search = Search {
    empty_truck: Space { weight: cargo.limits.weight, bays: cargo.limits.bays },
    total: Space {
      weight: cargo.pallets.sum(pallet => pallet.weight),
      bays: cargo.pallets.sum(pallet => pallet.bays),
    },
    position: Position { room: nothing, wasted: nothing, kind: dock.end() },
    dock,
  }

  search.aim_below(cargo.pallets.size + 1)
  search
}

// The plan at the end of the first branch, which is what first-fit decreasing gives.
pub fn first_plan(cargo: Cargo) -> Trucks {
  var search = Search.new(cargo)
  while search.descend() is :loaded {}
  search.trucks()
}

// From now on, drops any branch that can't lead to fewer trucks than this.
pub fn Search.aim_below(edit self, trucks: Size) {
  @trucks_to_beat = trucks
  @allowed_waste = Space {
    weight: (trucks - 1) * @empty_truck.weight - @total.weight,
    bays: (trucks - 1) * @empty_truck.bays - @total.bays,
  }
}

// Makes up to `steps` choices. Returns false once the branch is finished.
pub fn Search.run(edit self, steps: Size) -> Bool {
  for _ in 0..steps {
    match @descend() {
      :loaded => continue
      :dead_end => {}
      :complete => {
        trucks = @trucks()
        @aim_below(trucks.size)
        @found = trucks
      }
    }

    if not @backtrack() { return false }
  }

  true
}

// Returns the best plan that's been found since the last call, if any.
pub fn Search.take_plan(edit self) -> Trucks? { @found.take() }

// Goes on to the next choice, and loads the pallet there.
inline fn Search.descend(edit self) -> Step {
  loop {
    @position.kind = @dock.first_fit(@position.kind, @position.room)
    if not @may_beat_best() { return :dead_end }
    if @position.kind != @dock.end() {
      @load(starts_truck: false)
      return :loaded
    }

    if @could_be_fuller() { return :dead_end }
    if @dock.is_empty() { return :complete }
    @start_truck()
  }
}

// Goes back to the deepest unexplored choice, and takes it. Returns false if there's none.
inline fn Search.backtrack(edit self) -> Bool {
  while @frames.pop() is some(frame) {
    @dock.put_back(frame.before.kind)
    if not frame.starts_truck {
      @position = frame.before
      @position.kind = @dock.after(@position.kind)
      return true
    }
  }

  false
}

fn Search.start_truck(edit self) {
  Position { room, wasted, .. } = @position
  @position = Position {
    room: @empty_truck,
    wasted: Space { weight: wasted.weight + room.weight, bays: wasted.bays + room.bays },
    kind: @dock.heaviest(),
  }

  @load(starts_truck: true)
}

inline fn Search.load(edit self, starts_truck: Bool) {
  @frames.push(Frame { before: @position, starts_truck })
  pallet = @dock.load_of(@position.kind)
  @position.room.weight -= pallet.weight
  @position.room.bays -= pallet.bays
  @position.kind = @dock.remove(@position.kind)
}

// Fewer trucks leave only so much room unused, so this truck has to be filled far enough.
inline fn Search.may_beat_best(self) -> Bool {
  Position { room, wasted, kind } = @position
  spare_weight = @allowed_waste.weight - wasted.weight
  spare_bays = @allowed_waste.bays - wasted.bays
  spare_weight >= 0
    and spare_bays >= 0
    and @dock.may_supply_weight(kind, room, room.weight - spare_weight)
    and @dock.may_supply_bays(kind, room, room.bays - spare_bays)
}

// Whether this truck could take one more pallet, or swap one for a larger one. If so, another
// branch has the fuller truck, and a plan that's at least as good as any in this one.
fn Search.could_be_fuller(self) -> Bool {
  if @dock.has_fit(@position.room) { return true }
  for frame in reverse @frames {
    if frame.starts_truck { break }
    if @dock.has_upgrade(frame.before.kind, @position.room) { return true }
  }

  false
}

fn Search.trucks(self) -> Trucks {
  pallets = @dock.pick_pallets(@frames.map(frame => frame.before.kind))
  var trucks = Trucks()
  for i, frame in @frames {
    if frame.starts_truck { trucks.push([]) }
    trucks[trucks.size - 1].push(pallets[i])
  }

  trucks
}
