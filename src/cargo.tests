import ./samples

test "the pallets are ordered as a plain sort orders them" (seed: u64) {
  limits = Load { weight: 1_000_000_000, bays: 1000 }
  cargo = each(
    samples.small_cargo(seed),
    samples.drawn(seed, 200, 5, 9, limits, most_bays: 3),
    samples.drawn(seed, 200, 1, 1_000_000, limits, most_bays: 1000),
  )

  expect cargo.heaviest_first() == List<Size>
    .filled_by(cargo.pallets.size, i => i)
    .sorted_by(i => (-cargo.pallets[i].weight, -cargo.pallets[i].bays))
}
