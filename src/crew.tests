import ./branch { Route }
import ./plan { Plan }
import ./samples

type FewThreads = Int where 1 <= it <= 5

// With batches this small, the threads deal with each other as often as they can.
fn solve_with(cargo: Cargo, threads: ThreadCount) -> (Progress, Tally) {
  solve(cargo, first_progress(cargo), Settings { threads, batch_steps: 1 })
}

test "any number of threads find as few trucks as the plain solver" (
  seed: u64,
  threads: FewThreads,
) {
  cargo = samples.small_cargo(seed)

  // Start from a truck for each pallet, so that there's more to find.
  start = Progress {
    best: List.filled_by(cargo.pallets.size, i => [i]),
    open: [branch.whole_tree()],
  }

  (progress, _) = solve(cargo, start, Settings { threads, batch_steps: 1 })
  expect progress.best.size == samples.fewest_trucks(cargo)
  expect Plan.checked(cargo, progress.best) is not none
  expect progress.open.is_empty() or progress.best.size == bound.lower_bound(cargo)
}

// No better plan turns up here, so the same branches are pruned in every run.
test "in whatever order the threads run, together they take the steps that one would" {
  cargo = samples.tight_cargo()
  (_, alone) = solve_with(cargo, 1)
  (progress, tally) = simulate(only: [], () => solve_with(cargo, each(2, 4)))
  expect progress.open.is_empty() and progress.best.size == 6
  expect tally.steps == alone.steps and alone.steps > 200
}

test "in whatever order the threads run, one of them finds the best plan" {
  (progress, _) = simulate(only: [], () => solve_with(samples.puzzle_cargo(), 3))
  expect progress.best.size == 5
}

test "a donor refuses if its shallowest choice is too far away, and keeps it" {
  // Each truck starts with a 60, passes the 35s over and is filled by two 20s.
  cargo = samples.by_weight(100, List.filled_by(160, i => [60, 35, 20, 20][i % 4]))
  var route = Route {}
  for _ in 0..40 {
    route.add(:pass, 1)
    route.add(:load, 2)
  }

  // The first load is near the root, and the last is 160 bits away.
  open_loads = each(80, 1)
  var tree = Search.new(cargo)
  expect tree.replay(Branch { route, open_loads })
  with Board = Exchange.new(2, first_progress(cargo), 0) {
    _ = Board.take_work(0)
    Board.ask(1, 0)
    share(0, edit tree)
    expect not Board.is_waiting(1)
    expect (Board.take_work(1), tree.remaining().open_loads) == match open_loads {
      80 => (Branch { route: Route { first: :pass, runs: [2] } }, 79)
      else => (none, 1)
    }
  }
}
