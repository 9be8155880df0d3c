import ./samples

// Two of these fit in a truck of 5 kg, and never three.
fn pairs() -> Cargo { samples.by_weight(5, [2, 2, 2, 2, 2]) }

test "prices can show what the total weight doesn't" {
  expect Prices.checked(pairs(), [0, 1, 2, 3, 4, 5])?.fewest_trucks() == 2
  expect Prices.checked(pairs(), [0, 0, 1, 1, 2, 2])?.fewest_trucks() == 3
}

test "prices are refused if a truckload could be worth more than a truck" {
  worth: List<Worth> =
    each([0, 0, 1, 1, 1, 1], [0, 0, 1, 1, 2, 1], [1, 1, 1, 1, 2, 2], [0, 0, 0, 0, 0, 0], [0, 0, 1])
  expect Prices.checked(pairs(), worth) is none
}
