import system { FakeStdout }
import ./cargo { Load }
import ./samples
import ./search

fn plain_truck(number: Int, truck: [Size], cargo: Cargo, names: [Text]) -> Text {
  weight = truck.sum(pallet => cargo.pallets[pallet].weight)
  bays = truck.sum(pallet => cargo.pallets[pallet].bays)
  limits = cargo.limits
  var text = "Truck {number}: {weight} of {limits.weight} kg, {bays} of {limits.bays} bays\n"
  for pallet in truck {
    load = cargo.pallets[pallet]
    weight_column = "{load.weight}".pad_start("{limits.weight}".size)
    bays_column = "{load.bays}".pad_start("{limits.bays}".size)
    unit = if load.bays == 1 { "bay " } else { "bays" }
    text.add("  {weight_column} kg  {bays_column} {unit}  {names[pallet]}\n")
  }

  text + "\n"
}

test "the pieces add up to what plain formatting gives" (seed: u64) with Stdout = FakeStdout.new() {
  cargo = each(
    samples.small_cargo(seed),
    samples.drawn(seed, 20, 1, 2000, Load { weight: 1_000_000_000, bays: 1000 }, most_bays: 200),
    samples.drawn(seed, 2000, 5, 1200, Load { weight: 9999, bays: 10 }, most_bays: 2),
  )

  names = List.filled_by(cargo.pallets.size, i => "pallet №{i}")
  chosen = Plan.checked(cargo, search.first_plan(cargo)) else panic("it fits")
  var expected = ""
  for index, truck in chosen.trucks { expected.add(plain_truck(index + 1, truck, cargo, names)) }
  var packed = Names.with_room_for(0)
  for name in names { packed.add(name) }
  print(chosen, packed, :meets_bound)
  printed = Stdout.out.utf8_lossy()
  expect printed.strip_prefix(expected) is some(ending) and ending.lines().size == 1
}
