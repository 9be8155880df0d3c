import ./cargo { Load }
import ./crew { Settings, first_progress, solve }
import ./plain
import ./samples

test "a day with no room to spare is settled before the search" {
  cargo = samples.exact_cargo()
  expect repack.try_thoroughly(cargo, search.first_plan(cargo), 23).size == 24
  start = prepare(cargo, first_progress(cargo))
  expect start.progress.best.size == 23 and not start.needs_search
}

test "a prepared day gets as few trucks as the search alone finds" (seed: u64) {
  cargo = each(
    samples.drawn(seed, 21, 20, 70, Load { weight: 100, bays: 3 }),
    samples.drawn(seed, 24, 600, 1250, Load { weight: 3000, bays: 6 }),
  )
  (alone, _) = solve(cargo, first_progress(cargo), Settings { threads: 1 })
  start = prepare(cargo, first_progress(cargo))
  (helped, _) = solve(cargo, start.progress, Settings { threads: 2 }, start.prices)
  expect helped.best.size == alone.best.size and Plan.checked(cargo, helped.best) is not none
  expect start.needs_search or start.progress.best.size == alone.best.size
}

// The help usually settles a day, so this also searches without it, and with only its prices.
fn expect_fewest(cargo: Cargo, fewest: Int) {
  start = prepare(cargo, first_progress(cargo))
  prices = pricing.find(cargo, fewest + 1)
  expect prices is not none
  for (progress, _) in [
    solve(cargo, start.progress, Settings { threads: 2 }, start.prices),
    solve(cargo, first_progress(cargo), Settings { threads: 2 }),
    solve(cargo, first_progress(cargo), Settings { threads: 2 }, prices),
  ] {
    expect progress.best.size == fewest and Plan.checked(cargo, progress.best) is not none
  }
}

test "a day of 21 to 30 pallets gets as few trucks as trying every truckload does" (seed: u64) {
  cargo = samples.few_kinds_cargo(seed)
  expect_fewest(cargo, plain.fewest_by_kinds(cargo))
}

test "a day that was cut from full trucks is put back into as many" (seed: u64) {
  trucks = each(7, 9)
  expect_fewest(samples.cut_cargo(seed, trucks), trucks)
}

// The help may miss a plan, so the days that are given to this have fixed seeds.
fn expect_soon_fits(cargo: Cargo, trucks: Size) {
  start = prepare(cargo, first_progress(cargo))
  (progress, _) =
    solve(cargo, start.progress, Settings { threads: 1, max_steps: 1_000_000 }, start.prices)
  expect progress.best.size <= trucks and Plan.checked(cargo, progress.best) is not none
}

test "two sizes of pallet get no more trucks than counting truckloads does" {
  set_time_limit(120s)
  for seed in 0..200 {
    trucks = 10 + seed % 30
    expect_soon_fits(samples.two_sizes_cargo(u64(seed), trucks), trucks)
  }
}

test "nearly equal pallets get no more trucks than sorting and dealing them does" {
  set_time_limit(120s)
  for seed in 0..100 {
    trucks = 6 + seed % 20
    expect_soon_fits(samples.nearly_equal_cargo(u64(seed), trucks), trucks)
  }
}
