import ./branch { Choice }

fn packed(route: Route) -> List<u8>? { pack(route)?.bytes }

test "a handoff's bits are as handoff.stet describes them" {
  expect packed(Route { first: :pass, runs: [1] }) == [0b1100_0000]
  expect packed(Route { first: :load, runs: [2, 1, 5] }) == [0b0010_1001, 0b0100_0000]
}

test "a short route always fits, and reads back the same" (first: Choice, lengths: [u8]) {
  route = Route { first, runs: lengths.first_items(7).map(length => Int(length) + 1) }
  expect pack(route)?.route() == route
}

test "any route that fits reads back the same" (route: Route) {
  if pack(route) is some(handoff) { expect handoff.route() == route }
}

test "the last bit can be used, and one more is too many" {
  fullest = each(Route { runs: List.filled(127, 1) }, Route { runs: [Int.max_value(), 1, 1] })
  expect pack(fullest) is some(handoff) and handoff.size() == 16 and handoff.route() == fullest
  expect pack(Route { runs: fullest.runs + [1] }) is none
}
