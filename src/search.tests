import codec
import random
import sha256
import ./branch { Choice }
import ./cargo { Load }
import ./plain
import ./plan { Plan }
import ./pricing
import ./samples

// Searches the whole tree, and returns the last plan that it finds.
fn best_below(cargo: Cargo, trucks: Size, prices: Prices? = none) -> Trucks? {
  var search = Search.new(cargo, prices)
  search.aim_below(trucks)
  while search.run(100) {}
  search.take_plan()
}

test "it finds as few trucks as trying every placement does" (seed: u64) {
  for variation in 0..20 {
    cargo = samples.small_cargo(seed +% u64(variation))
    fewest = plain.fewest_trucks(cargo)

    // The tighter the aim, the more is pruned.
    for aim in [cargo.pallets.size + 1, fewest + 1] {
      expect best_below(cargo, aim) is some(trucks)
        and trucks.size == fewest
        and Plan.checked(cargo, trucks) is not none
    }

    expect best_below(cargo, fewest) is none
  }
}

test "prices never change which plan it finds" (seed: u64) {
  for variation in 0..20 {
    cargo = samples.small_cargo(seed +% u64(variation))
    prices = pricing.find(cargo, cargo.pallets.size + 1)
    fewest = plain.fewest_trucks(cargo)
    for aim in [cargo.pallets.size + 1, fewest + 1, fewest] {
      expect best_below(cargo, aim, prices) == best_below(cargo, aim)
    }
  }
}

test "prices don't change the plan on a day that's too large to try every placement" (seed: u64) {
  cargo = samples.drawn(seed, 21, 20, 45, Load { weight: 100, bays: 6 })
  aim = cargo.pallets.size + 1
  expect best_below(cargo, aim, pricing.find(cargo, aim)) == best_below(cargo, aim)
}

test "prices drop the hard day's tree at its root" {
  cargo = samples.hard_cargo()
  var search = Search.new(cargo, pricing.find(cargo, 62))
  search.aim_below(62)
  expect not search.run(1)
}

test "the first plan is always a good one" (seed: u64) {
  cargo = samples.small_cargo(seed)
  expect Plan.checked(cargo, first_plan(cargo)) is not none
}

test "the first plan is the one at the end of the first branch" (seed: u64) {
  cargo = each(
    samples.small_cargo(seed),
    samples.drawn(seed, 120, 450, 1150, Load { weight: 3500, bays: 6 }, most_bays: 2),
  )

  var search = Search.new(cargo)
  while search.descend() is :loaded {}
  expect first_plan(cargo) == search.trucks()
}

test "it improves on the first plan" {
  cargo = samples.by_weight(10, [3, 4, 3, 3, 4, 3])
  expect first_plan(cargo) == [[1, 4], [0, 2, 3], [5]]
  expect best_below(cargo, 3) == [[1, 0, 2], [4, 3, 5]]
}

test "heavy and light pallets are mixed when both limits are tight" {
  pallets =
    List.filled_by(52, i => Load { weight: if i < 26 { 1000 + i } else { 526 - i }, bays: 1 })
  cargo = Cargo { limits: Load { weight: 19_500, bays: 26 }, pallets }
  var search = Search.new(cargo)
  search.aim_below(3)
  _ = search.run(1000)
  expect first_plan(cargo).size == 3
  expect search.take_plan() is some(trucks) and trucks.size == 2
}

test "the largest amounts don't overflow" {
  limits = Load { weight: 1_000_000_000, bays: 1_000_000_000 }
  pallets = [3, 4, 3, 3, 4, 3].map(n => Load { weight: n * 100_000_000, bays: n * 100_000_000 })
  expect best_below(Cargo { limits, pallets }, 7) is some(trucks) and trucks.size == 2
}

// A route with its runs written out, as in "LLPL".
fn spelled(route: Route) -> Text {
  var text = ""
  for run, length in route.runs {
    text.add((if route.choice_in(run) is :load { "L" } else { "P" }).repeat(length))
  }

  text
}

// Takes one step, notes where it was taken from, and keeps the aim fixed, so that the order of the
// steps can't change what's pruned.
fn Search.visit(edit self, aim: Size, edit visited: List<Text>) -> Bool {
  visited.push(spelled(@remaining().route))
  @aim_below(aim)
  @run(1)
}

test "however a search is split up, saved and replayed, each node is visited once" (seed: u64) {
  cargo = samples.small_cargo(seed)
  aim = first_plan(cargo).size + 1
  var alone = Search.new(cargo), expected = List<Text>()
  while alone.visit(aim, edit expected) {}

  // One Search takes all the branches in turn, as a thread's does.
  var rng = random.new(seed), search = Search.new(cargo)
  var open: List<Branch> = [branch.whole_tree()]
  var visited = List<Text>()
  while not open.is_empty() {
    expect search.replay(open.swap_remove(rng.below(open.size)))
    while search.visit(aim, edit visited) {
      if rng.below(3) == 0 {
        _ = search.donate(route => {
          is_accepted = rng.below(4) > 0
          if is_accepted { open.push(Branch { route }) }
          is_accepted
        })
      }

      if rng.below(5) == 0 {
        open.push(search.remaining())
        break
      }
    }
  }

  expect visited.sorted() == expected.sorted()
}

// The model knows only the routes that the donor has visited and given away.
test "a donor gives away its shallowest unexplored choice" (seed: u64) {
  cargo = samples.small_cargo(seed)
  var rng = random.new(seed), search = Search.new(cargo)
  var visited = List<Text>(), given = Set<Text>()
  while search.visit(cargo.pallets.size + 1, edit visited) and visited.size < 300 {
    if rng.below(4) > 0 { continue }
    here = spelled(search.remaining().route)
    unexplored = List
      .filled_by(here.size, depth => "{here[..depth]}P")
      .filter(choice => not here.starts_with(choice) and not given.has(choice))

    var offered: Text? = none
    _ = search.donate(route => {
      offered = spelled(route)
      true
    })

    expect offered == unexplored.min_by(choice => choice.size)
    if offered is some(choice) { given.add(choice) }
  }
}

test "a branch that isn't in the tree is refused" {
  var search = Search.new(samples.by_weight(10, [4, 3, 2]))
  expect search.replay(Branch { route: Route { runs: [2] }, open_loads: 2 })
  expect not search.replay(Branch { route: Route { runs: [2] }, open_loads: 3 })
  expect not search.replay(Branch { route: Route { runs: [Int.max_value()] } })
  expect not search.replay(Branch { route: Route { first: :pass, runs: [3] } })
}

// Adds a line for this route and for each one below it, with the pallets that it loads.
fn Search.list_routes(edit self, route: Route, edit listing: Text) {
  if not @replay(Branch { route }) { return }
  listing.add("{spelled(route)} {@trucks()}\n")
  for choice in Choice.all {
    var longer = copy route
    longer.add(choice, 1)
    @list_routes(longer, edit listing)
  }
}

// The first version of the program gave these hashes. If one changes, the routes in a saved file
// would lead elsewhere, so raise `tree_version` in save.stet before you put in the new one.
test "every route leads where it did in the first version" {
  (cargo, expected) = each(
    (samples.mixed_cargo(), "cb14ee164b5389d0"),
    (Cargo { ..samples.mixed_cargo(), limits: Load { weight: 90, bays: 11 } }, "14ee383cdc3bbaa2"),
    (samples.by_weight(20, [9, 4, 7, 4, 12, 3, 7, 4, 6, 1]), "898358d6f60c3b4c"),
  )

  var search = Search.new(cargo), listing = ""
  search.list_routes(Route {}, edit listing)
  expect codec.hex(sha256.sha256(listing)).first_bytes(16) == expected
}
