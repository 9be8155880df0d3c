import ./branch { Branch, Route }
import ./cargo { Load }
import ./crew
import ./samples

fn halfway(cargo: Cargo) -> Progress {
  settings = crew.Settings { threads: 3, max_steps: 20, batch_steps: 2 }
  crew.solve(cargo, crew.first_progress(cargo), settings).0
}

test "a saved search reads back the same" (seed: u64) {
  cargo = each(samples.tight_cargo(), samples.small_cargo(seed))
  progress = halfway(cargo)
  expect decode(cargo, encode(cargo, progress)) == progress
}

test "a file with any byte changed, or cut anywhere, is refused" {
  cargo = samples.tight_cargo()
  file = encode(cargo, halfway(cargo))
  for at in 0..file.size {
    var changed = copy file
    changed[at] ^= 1
    expected: Problem = if at < heading.size { :not_a_save } else { :damaged }
    for damaged in [changed[..], file[..at]] {
      expect decode(cargo, damaged) fails problem and problem == expected
    }
  }
}

test "a search is only resumed with the pallets and trucks that it was for" {
  cargo = samples.by_weight(10, [4, 3])
  other = each(
    samples.by_weight(11, [4, 3]),
    samples.by_weight(10, [4, 2]),
    samples.by_weight(10, [3, 4]),
    samples.by_weight(10, [4, 3, 1]),
    Cargo { ..cargo, limits: Load { weight: 10, bays: 25 } },
    Cargo { ..cargo, pallets: [Load { weight: 4, bays: 2 }, Load { weight: 3, bays: 1 }] },
  )

  expect decode(other, encode(cargo, crew.first_progress(cargo))) fails :other_tree
}

test "a good checksum doesn't get a bad plan or branch accepted" {
  cargo = samples.by_weight(10, [6, 5])
  forged = each(
    Progress { best: [[0, 1]], open: [] },
    Progress { best: [[0], [7]], open: [] },
    Progress { best: [[0], [1]], open: [Branch { route: Route { runs: [9] } }] },
  )

  expect decode(cargo, encode(cargo, forged)) fails :damaged
}

// The first version of the program saved this after 40 of the tree's 267 steps.
const first_version_file = """
  dHJ1Y2tsb2FkIHNlYXJjaApsfFL3iHYgLywkghbqhLIpiIoJD0fn729mzx3gXvAJN4L9Zk6FWEBh
  OWQ2NWUzNGFiMTNiZDdkOGMxNDhkYzJjYjE5OTUwYTFiNzUzODEwOGZhNjlhZjA3YjFmNGYyM2Ey
  Y2Y5ZTM1gjgUlxdmQgABQgIDQgQFQwYHDEMICQpCCw2hAuVwBI0EgsCQCffA7r9FAQMCAQE=
  """

test "a search that the first version saved carries on where it stopped" {
  cargo = samples.tight_cargo()
  file = codec.from_base64(first_version_file) else panic("it's base64")
  (progress, tally) = crew.solve(cargo, decode(cargo, file), crew.Settings { threads: 1 })
  expect progress.open.is_empty() and tally.steps == 227
}

// The first version saved this after 300 of the tree's 723 steps.
const first_version_mixed_file = """
  dHJ1Y2tsb2FkIHNlYXJjaAo9HPSpGJrPBv5itNjVzHX0G1AebbvmHT0I1ff3szWHq4L9Zk6FWEBi
  NTg1YTE4Zjc5OTA3NmM2OWRkODk3MTNlMDFjZTgwMmE3MmM5ODc5OTFkOWNkY2NmNzNjYzdjMDUw
  ODFjYTMwgjgUlxdnQgcBQgUIQg0EQw8DBkMOCgBCDAJCCQuhAuVwBI0EgsCQCffAYghFAgICAgQ=
  """

test "a search that the first version saved carries on, if pallets of equal weight differ in bays" {
  cargo = samples.by_weight_and_bays(
    [20, 45, 30, 35, 45, 45, 20, 45, 45, 30, 30, 20, 30, 45, 35, 45],
    [2, 2, 3, 2, 1, 2, 4, 3, 2, 3, 4, 3, 4, 2, 1, 1],
  )

  file = codec.from_base64(first_version_mixed_file) else panic("it's base64")
  (progress, tally) = crew.solve(cargo, decode(cargo, file), crew.Settings { threads: 1 })
  expect progress.open.is_empty() and tally.steps == 423
}
