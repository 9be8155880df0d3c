import ./cargo { Load }
import ./plan { Plan }
import ./samples

// Searches the whole tree, and returns the last plan that it finds.
fn best_below(cargo: Cargo, trucks: Size) -> Trucks? {
  var search = Search.new(cargo)
  search.aim_below(trucks)
  while search.run(100) {}
  search.take_plan()
}

test "it finds as few trucks as trying every placement does" (seed: u64) {
  for variation in 0..20 {
    cargo = samples.small_cargo(seed +% u64(variation))
    fewest = samples.fewest_trucks(cargo)

    // The tighter the aim, the more is pruned.
    for aim in [cargo.pallets.size + 1, fewest + 1] {
      expect best_below(cargo, aim) is some(trucks)
        and trucks.size == fewest
        and Plan.checked(cargo, trucks) is not none
    }

    expect best_below(cargo, fewest) is none
  }
}

test "the first plan is always a good one" (seed: u64) {
  cargo = samples.small_cargo(seed)
  expect Plan.checked(cargo, first_plan(cargo)) is not none
}

test "it improves on the first plan" {
  cargo = samples.by_weight(10, [3, 4, 3, 3, 4, 3])
  expect first_plan(cargo) == [[1, 4], [0, 2, 3], [5]]
  expect best_below(cargo, 3) == [[1, 0, 2], [4, 3, 5]]
}

test "heavy and light pallets are mixed when both limits are tight" {
  pallets =
    List.filled_by(52, i => Load { weight: if i < 26 { 1000 + i } else { 526 - i }, bays: 1 })
  cargo = Cargo { limits: Load { weight: 19_500, bays: 26 }, pallets }
  var search = Search.new(cargo)
  search.aim_below(3)
  _ = search.run(1000)
  expect first_plan(cargo).size == 3
  expect search.take_plan() is some(trucks) and trucks.size == 2
}

test "the largest amounts don't overflow" {
  limits = Load { weight: 1_000_000_000, bays: 1_000_000_000 }
  pallets = [3, 4, 3, 3, 4, 3].map(n => Load { weight: n * 100_000_000, bays: n * 100_000_000 })
  expect best_below(Cargo { limits, pallets }, 7) is some(trucks) and trucks.size == 2
}
