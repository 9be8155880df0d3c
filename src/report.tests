import system { FakeStdout }
import ./cargo { Load }
import ./plain { PlainLot }
import ./samples
import ./search

fn plain_truck(number: Int, truck: [Size], cargo: Cargo, names: [Text]) -> Text {
  weight = truck.sum(pallet => cargo.pallets[pallet].weight)
  bays = truck.sum(pallet => cargo.pallets[pallet].bays)
  limits = cargo.limits
  var text = "Truck {number}: {weight} of {limits.weight} kg, {bays} of {limits.bays} bays\n"
  for pallet in truck {
    load = cargo.pallets[pallet]
    weight_column = "{load.weight}".pad_start("{limits.weight}".size)
    bays_column = "{load.bays}".pad_start("{limits.bays}".size)
    unit = if load.bays == 1 { "bay " } else { "bays" }
    text.add("  {weight_column} kg  {bays_column} {unit}  {names[pallet]}\n")
  }

  text + "\n"
}

test "a plan is printed as plain formatting gives it" (seed: u64) with Stdout = FakeStdout.new() {
  cargo = each(
    samples.small_cargo(seed),
    samples.drawn(seed, 20, 1, 2000, Load { weight: 1_000_000_000, bays: 1000 }, most_bays: 200),
    samples.drawn(seed, 2000, 5, 1200, Load { weight: 9999, bays: 10 }, most_bays: 2),
  )

  names = List.filled_by(cargo.pallets.size, i => "pallet №{i}")
  chosen = Plan.checked(cargo, search.first_plan(cargo)) else panic("it fits")
  var expected = ""
  for index, truck in chosen.trucks { expected.add(plain_truck(index + 1, truck, cargo, names)) }
  print(chosen, samples.names_of(names), none, :meets_bound)
  printed = Stdout.out.utf8_lossy()
  expect printed.strip_prefix(expected) is some(ending) and ending.lines().size == 1
}

fn plain_section(title: Str, pallets: [Size], cargo: Cargo, names: [Text]) -> Text {
  weight = pallets.sum(pallet => cargo.pallets[pallet].weight)
  bays = pallets.sum(pallet => cargo.pallets[pallet].bays)
  var text = "  {title}: {weight} kg, {bays} {if bays == 1 { "bay" } else { "bays" }}\n"
  as_truck = plain_truck(0, pallets, cargo, names)
  for line in as_truck.lines()[1..=pallets.size] { text.add("  {line}\n") }
  text
}

fn plain_truck_of_lots(number: Int, lots: [PlainLot], cargo: Cargo, names: [Text]) -> Text {
  as_truck = plain_truck(number, lots.flat_map(lot => copy lot.pallets), cargo, names)
  var text = "{as_truck.lines()[0]}\n"
  for lot in lots.filter(lot => lot.order != "") {
    part: Text = if lot.parts == 1 { "" } else { " (part {lot.part} of {lot.parts})" }
    text.add(plain_section("Order {lot.order}{part}", lot.pallets, cargo, names))
  }

  others = lots.filter(lot => lot.order == "").map(lot => lot.pallets[0])
  if not others.is_empty() { text.add(plain_section("No order", others, cargo, names)) }
  text + "\n"
}

test "a plan with orders is printed as plain formatting gives it" (seed: u64)
    with Stdout = FakeStdout.new() {
  cargo = each(
    samples.small_cargo(seed),
    samples.drawn(seed, 40, 1, 2000, Load { weight: 1_000_000_000, bays: 2000 }, most_bays: 900),
    samples.drawn(seed, 900, 5, 1200, Load { weight: 3000, bays: 10 }, most_bays: 2),
  )

  names = List.filled_by(cargo.pallets.size, i => "pallet №{i}")
  orders = samples.drawn_orders(seed, cargo)
  plain_lots = plain.lots_of(cargo, orders)
  lots = Lots(cargo, samples.names_of(orders))
  chosen = Plan.checked(lots.merged, search.first_plan(lots.merged)) else panic("it fits")
  var expected = ""
  for index, truck in chosen.trucks.map(truck => truck.sorted()).sorted() {
    expected.add(plain_truck_of_lots(index + 1, truck.map(lot => plain_lots[lot]), cargo, names))
  }

  print(lots.unpack(chosen), samples.names_of(names), lots, :meets_bound)
  printed = Stdout.out.utf8_lossy()
  expect printed.strip_prefix(expected) is some(ending) and ending.lines().size == 1
}
