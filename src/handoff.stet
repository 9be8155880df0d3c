// A route, packed into a few bytes to go from one thread to another.
//
// The first bit is 1 if the route begins with a pass. Each run's length follows in Elias gamma
// code: a 0 for each binary digit after the first, and then the digits. The last byte is filled
// with 0s, which can't be taken for a length, since they're not followed by a 1.
part proofs/handoff_bits

import ./branch { Branch, Choice, Route, RunLength }

const max_bytes = 16

pub type Handoff { bytes: List<u8>, pub readonly packed: ProofOnly<Route> }
  claim 1 <= @bytes.size <= 16  // This is the rule in NOTES.md, whatever the code allows.
  claim holds_route(@bytes, @packed.first, @packed.runs)

pub fn Handoff.size(self) -> Size { @bytes.size }

// Returns none if the route needs more than `max_bytes`.
pub fn pack(route: Route) -> Handoff? {
  claim if result is some(handoff) { handoff.packed == route }
  claim (result is none) == (bits_for(route.runs) > 128)

  var bytes = [u8(0); max_bytes], bits = 1
  if route.first is :pass { set_bit(edit bytes, 0) }
  for run, length in route.runs {
    invariant bits == bits_for(route.runs[..run])
      and holds_route(bytes, route.first, route.runs[..run])

    spec earlier = bytes
    digits = u64(length).bit_width()
    prove digits == width(length) by { width_is(length, digits) }
    bits += 2 * digits - 1
    if bits > 8 * max_bytes { return none }
    for digit in 0..digits {
      invariant every at in 0..128 {
        bit_at(bytes, at)
          == if bits - digit <= at < bits {
            digit_of(length, bits - 1 - at)
          } else {
            bit_at(earlier, at)
          }
      }

      if (length >> digit) & 1 == 1 { set_bit(edit bytes, bits - 1 - digit) }
    }
  }

  Handoff { bytes: copy bytes[..bits.ceil_div(8)], packed: proof_only(route) }
}

// The donor keeps every other choice along the route.
pub spec fn Handoff.is_for(self, branch: Branch) -> Bool {
  branch.route == @packed and branch.open_loads == 0
}

pub fn Handoff.branch(self) -> Branch {
  claim @is_for(result)

  Branch { route: @route(), open_loads: 0 }
}

fn Handoff.route(self) -> Route {
  claim result == @packed

  spec runs = @packed.runs
  var route = Route { first: if bit(@bytes, 0) == 1 { :pass } else { :load } }
  var at = 1, zeros = 0
  proof if runs.size > 0 { holds_run(@bytes, @packed.first, runs, 0) }
  while at < 8 * @bytes.size {
    invariant route.first == @packed.first and route.runs.is_prefix_of(runs)
    invariant zeros >= 0 and at - zeros == bits_for(runs[..route.runs.size])
    invariant route.runs.size == runs.size
      or (zeros < width(runs[route.runs.size]) and at < 8 * @bytes.size)

    spec run = route.runs.size
    proof if run < runs.size { holds_run(@bytes, @packed.first, runs, run) }
    if bit(@bytes, at) == 0 {
      zeros += 1
      at += 1
      continue
    }

    var length = 0
    prove run < runs.size and zeros + 1 == width(runs[run])
    for digit in 0..zeros + 1 {
      invariant length == runs[run] >> (zeros + 1 - digit)

      proof next_digit(runs[run], zeros - digit)
      length = 2 * length + bit(@bytes, at + digit)
    }

    route.runs.push(length)
    at += zeros + 1
    zeros = 0
  }

  route
}

fn set_bit(edit bytes: [u8], at: Size) {
  claim bytes.size == old bytes.size
  claim every other in 0..8 * bytes.size {
    bit_at(bytes, other) == if other == at { 1 } else { bit_at(old bytes, other) }
  }

  bytes[at / 8] |= u8(0x80) >> (at % 8)
}

fn bit(bytes: [u8], at: Size) -> Int {
  claim result == bit_at(bytes, at)

  Int((bytes[at / 8] >> (7 - at % 8)) & 1)
}
