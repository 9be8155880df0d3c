import ./samples

// The bound for `count` identical pallets, in trucks of 1,000 kg and 10 bays.
fn bound_for(count: Size, weight: Amount, bays: Amount) -> Int {
  limits = Load { weight: 1000, bays: 10 }
  lower_bound(Cargo { limits, pallets: List.filled(count, Load { weight, bays }) })
}

// That the bound is never too high is proved. These cases show that it's high enough to be of use.
test bound_for {
  0, 1, 1    => 0
  4, 500, 1  => 2
  4, 501, 1  => 4
  20, 334, 1 => 10
  20, 1, 1   => 2
  21, 1, 1   => 3
  20, 1, 4   => 10
}

test "the bound covers the total weight, to the last kilogram" {
  pallets = [999, 1, 1].map(weight => Load { weight, bays: 1 })
  expect lower_bound(Cargo { limits: Load { weight: 1000, bays: 10 }, pallets }) == 2
}

test "the largest amounts don't overflow" {
  largest = Load { weight: 1_000_000_000, bays: 1_000_000_000 }
  expect lower_bound(Cargo { limits: largest, pallets: List.filled(20, largest) }) == 20
}

// Tries every number of parts on every pallet.
fn plain_lower_bound(cargo: Cargo) -> Int {
  var bound = 0
  for measure in Measure.all {
    for parts in List<Amount>.filled_by(32, i => i + 1) + [cargo.limits.amount(measure)] {
      bound = max(bound, trucks_for_shares(cargo, measure, parts))
    }
  }

  bound
}

test "no number of parts gives a higher bound" (seed: u64, spread: u8) {
  limit = each(1000, 3000, 999_999_937)
  lightest = limit / (2 + Int(seed % 30))
  heaviest = lightest + lightest * spread / 256
  limits = Load { weight: limit, bays: 26 }
  for cargo in [samples.small_cargo(seed), samples.drawn(seed, 200, lightest, heaviest, limits)] {
    expect lower_bound(cargo) == plain_lower_bound(cargo)
  }
}
