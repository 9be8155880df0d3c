import ./cargo { Load }

fn is_accepted(trucks: Trucks) -> Bool {
  pallets = [Load { weight: 6, bays: 1 }, Load { weight: 4, bays: 2 }, Load { weight: 5, bays: 2 }]
  Plan.checked(Cargo { limits: Load { weight: 10, bays: 3 }, pallets }, trucks) is not none
}

test "a truck may be loaded right up to both limits" { expect is_accepted([[2], [1, 0]]) }

test "a truck may not be over either limit" {
  expect not is_accepted([[0, 2], [1]])
  expect not is_accepted([[1, 2], [0]])
}

test "no pallet may be missing, repeated or made up" {
  expect not is_accepted([[0, 1]])
  expect not is_accepted([[0, 1], [2], [2]])
  expect not is_accepted([[0, 1], [1]])
  expect not is_accepted([[0, 1], [2], [3]])
}
