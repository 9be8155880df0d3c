import ./cargo { Amount }
import ./plain
import ./samples
import ./search

// For trucks of 100 kg and 7 bays.
fn lots_of(weights: [Amount], bays: [Amount], orders: [Text]) -> Lots {
  Lots(samples.by_weight_and_bays(weights, bays), samples.names_of(orders))
}

test "an order is one lot wherever its rows stand, and a pallet in no order is one by itself" {
  lots = lots_of([60, 5, 10, 5, 40], [3, 1, 1, 1, 4], ["a", "", "A", "", "a"])
  expect lots.lot_of == [0, 1, 2, 3, 0]
  expect lots.merged == samples.by_weight_and_bays([100, 5, 10, 5], [7, 1, 1, 1])
}

test "a part ends at either limit, and isn't topped up later" {
  lots = lots_of([60, 41, 1, 1, 1], [1, 1, 6, 1, 1], ["a", "a", "a", "a", "a"])
  expect lots.lot_of == [0, 1, 1, 2, 2]
  expect lots.parts == [1, 2, 3].map(number => Part { number, count: 3 })
}

test "the largest pallets are cut too" {
  largest = Load { weight: 1_000_000_000, bays: 1_000_000_000 }
  cargo = Cargo { limits: largest, pallets: [largest, largest] }
  expect Lots(cargo, samples.names_of(["a", "a"])).merged == cargo
}

test "it gives the lots that cutting one order at a time does" (seed: u64) {
  cargo = each(samples.small_cargo(seed), samples.few_kinds_cargo(seed))
  orders = samples.drawn_orders(seed, cargo)
  lots = Lots(cargo, samples.names_of(orders))
  expect lots.merged == plain.merged(cargo, orders)
  for index, lot in plain.lots_of(cargo, orders) {
    expect lot.pallets.all(pallet => lots.lot_of[pallet] == index)
    expect lot.order == "" or lots.parts[index] == Part { number: lot.part, count: lot.parts }
  }
}

test "trucks and their orders come by their earliest rows, and pallets in no order come last" {
  lots = lots_of([1, 1, 1, 1, 1, 1, 1], [1, 1, 1, 1, 1, 1, 1], ["", "b", "c", "a", "", "a", "c"])
  chosen = Plan.checked(lots.merged, [[1], [4, 3, 0, 2]]) else panic("it fits")
  expect lots.unpack(chosen).trucks == [[2, 6, 3, 5, 0, 4], [1]]
}

test "each truck gets just the pallets of its lots" (seed: u64) {
  cargo = each(samples.small_cargo(seed), samples.few_kinds_cargo(seed))
  orders = samples.drawn_orders(seed, cargo)
  lots = Lots(cargo, samples.names_of(orders))
  plain_lots = plain.lots_of(cargo, orders)
  chosen = Plan.checked(lots.merged, search.first_plan(lots.merged)) else panic("it fits")
  expected =
    chosen.trucks.map(truck => truck.flat_map(lot => copy plain_lots[lot].pallets).sorted())
  expect lots.unpack(chosen).trucks.map(truck => truck.sorted()) == expected.sorted()
}
