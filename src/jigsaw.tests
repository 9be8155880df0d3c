import ./cargo { Cargo }
import ./plain
import ./plan { Plan }
import ./pricing
import ./samples

fn priced_pack(cargo: Cargo, count: Size) -> Trucks? {
  pack(try pricing.find(cargo, count + 1), count)
}

test "on a small day, it finds a good plan just if trying every placement does" (seed: u64) {
  cargo = samples.small_cargo(seed)
  if cargo.pallets.is_empty() { return }
  fewest = plain.fewest_trucks(cargo)
  expect priced_pack(cargo, fewest) is some(trucks)
    and trucks.size == fewest
    and Plan.checked(cargo, trucks) is not none
  expect priced_pack(cargo, fewest - 1) is none
}

test "it fills trucks to the last kilogram" {
  cargo = samples.exact_cargo()
  expect priced_pack(cargo, 23) is some(trucks)
    and trucks.size == 23
    and Plan.checked(cargo, trucks) is not none
}

test "it gives up if there are too many pallets or pieces" {
  expect priced_pack(samples.hard_cargo(), 62) is none
  expect priced_pack(samples.drawn(1, 60, 1, 20, Load { weight: 100, bays: 60 }), 10) is none
}
