// A route, packed into a few bytes to go from one thread to another.
//
// The first bit is 1 if the route begins with a pass. Each run's length follows in Elias gamma
// code: a 0 for each binary digit after the first, and then the digits. The last byte is filled
// with 0s, which can't be taken for a length, since they're not followed by a 1.
import ./branch { Branch, Route }

const max_bytes = 16

pub type Handoff { bytes: List<u8> }
  claim 1 <= @bytes.size <= 16  // This is the rule in NOTES.md, whatever the code allows.

pub fn Handoff.size(self) -> Size { @bytes.size }

// Returns none if the route needs more than `max_bytes`.
pub fn pack(route: Route) -> Handoff? {
  var bytes = [u8(0); max_bytes], bits = 1
  if route.first is :pass { set_bit(edit bytes, 0) }
  for length in route.runs {
    digits = u64(length).bit_width()
    bits += 2 * digits - 1
    if bits > 8 * max_bytes { return none }
    for digit in 0..digits {
      if (length >> digit) & 1 == 1 { set_bit(edit bytes, bits - 1 - digit) }
    }
  }

  Handoff { bytes: copy bytes[..bits.ceil_div(8)] }
}

// The donor keeps every other choice along the route.
pub fn Handoff.branch(self) -> Branch { Branch { route: @route(), open_loads: 0 } }

fn Handoff.route(self) -> Route {
  var route = Route { first: if bit(@bytes, 0) == 1 { :pass } else { :load } }
  var at = 1, zeros = 0
  while at < 8 * @bytes.size {
    if bit(@bytes, at) == 0 {
      zeros += 1
      at += 1
      continue
    }

    var length = 0
    for digit in 0..=zeros { length = 2 * length + bit(@bytes, at + digit) }
    route.runs.push(length)
    at += zeros + 1
    zeros = 0
  }

  route
}

fn set_bit(edit bytes: [u8], at: Size) { bytes[at / 8] |= u8(0x80) >> (at % 8) }

fn bit(bytes: [u8], at: Size) -> Int { Int((bytes[at / 8] >> (7 - at % 8)) & 1) }
