// Where each of a route's bits is in a handoff.
part of handoff

spec fn bit_at(bytes: [u8], at: Int) -> Int {
  if 0 <= at < 8 * bytes.size { Int((bytes[at / 8] >> (7 - at % 8)) & 1) } else { 0 }
}

// How many binary digits a number has.
spec fn width(number: Int) -> Int {
  claim result >= 1

  if number <= 1 { 1 } else { 1 + width(number / 2) }
}

spec fn digit_of(number: Int, place: Int) -> Int {
  if place < 0 { 0 } else { (number >> place) % 2 }
}

spec fn bits_for(runs: [RunLength]) -> Int { 1 + runs.sum(length => 2 * width(length) - 1) }

// The code for a length is the length itself, in so many bits that it begins with the 0s.
spec fn holds_length(bytes: [u8], start: Int, length: Int) -> Bool {
  end = start + 2 * width(length) - 1
  every at in start..end {
    bit_at(bytes, at) == if at < end - width(length) { 0 } else { digit_of(length, end - 1 - at) }
  }
}

spec fn holds_route(bytes: [u8], first: Choice, runs: [RunLength]) -> Bool {
  bit_at(bytes, 0) == Int(first is :pass)
    and (every run, length in runs { holds_length(bytes, bits_for(runs[..run]), length) })
    and bits_for(runs) <= 8 * bytes.size
    and every at in bits_for(runs)..8 * bytes.size { bit_at(bytes, at) == 0 }
}

proof fn width_is(number: Int, digits: Int) {
  require digits >= 1, number >> (digits - 1) == 1
  claim width(number) == digits

  if digits > 1 { width_is(number / 2, digits - 1) }
}

proof fn has_its_width(number: Int) {
  require number >= 1
  claim number >> (width(number) - 1) == 1 and number >> width(number) == 0

  if number > 1 { has_its_width(number / 2) }
}

proof fn next_digit(number: Int, place: Int) {
  require number >= 1, place >= 0
  claim number >> place == 2 * (number >> (place + 1)) + digit_of(number, place)
}

proof fn holds_run(bytes: [u8], first: Choice, runs: [RunLength], run: Size) {
  require holds_route(bytes, first, runs), run < runs.size

  spec start = bits_for(runs[..run])
  claim holds_length(bytes, start, runs[run]) and bit_at(bytes, start + width(runs[run]) - 1) == 1
  claim bits_for(runs[..run + 1]) == start + 2 * width(runs[run]) - 1
  claim bits_for(runs[..run + 1]) <= 8 * bytes.size and runs[run] >> width(runs[run]) == 0

  has_its_width(runs[run])
}
