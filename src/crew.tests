import ./branch { Route }
import ./plain
import ./plan { Plan }
import ./samples

type FewThreads = Int where 1 <= it <= 5

// With batches this small, the threads deal with each other as often as they can.
fn solve_with(cargo: Cargo, threads: ThreadCount) -> (Progress, Tally) {
  solve(cargo, first_progress(cargo), Settings { threads, batch_steps: 1 })
}

test "any number of threads find as few trucks as the plain solver" (
  seed: u64,
  threads: FewThreads,
) {
  cargo = samples.small_cargo(seed)

  // Start from a truck for each pallet, so that there's more to find.
  start = Progress {
    best: List.filled_by(cargo.pallets.size, i => [i]),
    open: [branch.whole_tree()],
  }

  (progress, _) = solve(cargo, start, Settings { threads, batch_steps: 1 })
  expect progress.best.size == plain.fewest_trucks(cargo)
  expect Plan.checked(cargo, progress.best) is not none
  expect progress.open.is_empty() or progress.best.size == bound.lower_bound(cargo)
}

// No better plan turns up here, so the same branches are pruned in every run.
test "in whatever order the threads run, together they take the steps that one would" {
  cargo = samples.tight_cargo()
  (_, alone) = solve_with(cargo, 1)
  (progress, tally) = simulate(only: [], () => solve_with(cargo, each(2, 4)))
  expect progress.open.is_empty() and progress.best.size == 6
  expect tally.steps == alone.steps and alone.steps > 200
}

test "in whatever order the threads run, one of them finds the best plan" {
  (progress, _) = simulate(only: [], () => solve_with(samples.puzzle_cargo(), 3))
  expect progress.best.size == 5
}

test "a donor refuses if its shallowest choice is too far away, and keeps it" {
  // Each truck starts with a 60, passes the 35s over and is filled by two 20s.
  cargo = samples.by_weight(100, List.filled_by(160, i => [60, 35, 20, 20][i % 4]))
  var route = Route {}
  for _ in 0..40 {
    route.add(:pass, 1)
    route.add(:load, 2)
  }

  // The first load is near the root, and the last is 160 bits away.
  open_loads = each(80, 1)
  var tree = Search.new(cargo)
  expect tree.replay(Branch { route, open_loads })
  with Board = Exchange.new(2, first_progress(cargo), 0) {
    _ = Board.take_work(0)
    Board.ask(1, 0)
    share(0, edit tree)
    expect not Board.is_waiting(1)
    expect (Board.take_work(1), tree.remaining().open_loads) == match open_loads {
      80 => (Branch { route: Route { first: :pass, runs: [2] } }, 79)
      else => (none, 1)
    }
  }
}

test "a search that's stopped again and again takes the same steps in all" (
  threads: List<FewThreads>,
  limit: u8,
) {
  cargo = samples.tight_cargo()
  var progress = first_progress(cargo), steps = 0
  for count in threads + [1] {
    (later, tally) =
      solve(cargo, progress, Settings { threads: count, max_steps: limit, batch_steps: 3 })
    expect tally.steps <= limit + 3 * count
    progress = later
    steps += tally.steps
  }

  (_, rest) = solve(cargo, progress, Settings { threads: 1 })
  expect steps + rest.steps == solve_with(cargo, 1).1.steps
}

test "in whatever order the threads run, a stop loses no branch" {
  cargo = samples.tight_cargo()
  settings = Settings { threads: 3, max_steps: each(5, 40), batch_steps: 1 }
  (stopped, before) = simulate(only: [], () => solve(cargo, first_progress(cargo), settings))
  (_, after) = solve(cargo, stopped, Settings { threads: 1 })
  expect after.steps > 0 and before.steps + after.steps == solve_with(cargo, 1).1.steps
}

test "a deadline stops the threads, and loses no branch" {
  cargo = samples.tight_cargo()
  (stopped, before) = tasks.limit_waits(0s, () => solve_with(cargo, each(1, 3)))
  (_, after) = solve(cargo, stopped, Settings { threads: 1 })
  expect after.steps > 0 and before.steps + after.steps == solve_with(cargo, 1).1.steps
}
