// Where each of a route's bits is in a handoff.
part of handoff

spec fn bit_at(bytes: [u8], at: Int) -> Int {
  if 0 <= at < 8 * bytes.size { Int((bytes[at / 8] >> (7 - at % 8)) & 1) } else { 0 }
}

// How many binary digits a number has.
spec fn width(number: Int) -> Int {
  claim result >= 1

  if number <= 1 { 1 } else { 1 + width(number / 2) }
}

spec fn digit_of(number: Int, place: Int) -> Int {
  if place < 0 { 0 } else { (number >> place) % 2 }
}

spec fn bits_for(runs: [RunLength]) -> Int { 1 + runs.sum(length => 2 * width(length) - 1) }

// The code for a length is the length itself, in so many bits that it begins with the 0s.
spec fn holds_length(bytes: [u8], start: Int, length: Int) -> Bool {
  end = start + 2 * width(length) - 1
  every at in start..end {
    bit_at(bytes, at) == if at < end - width(length) { 0 } else { digit_of(length, end - 1 - at) }
  }
}

spec fn holds_route(bytes: [u8], first: Choice, runs: [RunLength]) -> Bool {
  bit_at(bytes, 0) == Int(first is :pass)
    and (every run, length in runs { holds_length(bytes, bits_for(runs[..run]), length) })
    and bits_for(runs) <= 8 * bytes.size
    and every at in bits_for(runs)..8 * bytes.size { bit_at(bytes, at) == 0 }
}

proof fn width_is(number: Int, digits: Int) {
  require digits >= 1, number >> (digits - 1) == 1
  claim width(number) == digits

  if digits > 1 { width_is(number / 2, digits - 1) }
}

proof fn has_its_width(number: Int) {
  require number >= 1
  claim number >> (width(number) - 1) == 1 and number >> width(number) == 0

  if number > 1 { has_its_width(number / 2) }
}

proof fn next_digit(number: Int, place: Int) {
  require number >= 1, place >= 0
  claim number >> place == 2 * (number >> (place + 1)) + digit_of(number, place)
}

proof fn one_more_run(runs: [RunLength], run: Size) {
  require run < runs.size
  claim bits_for(runs[..run + 1]) == bits_for(runs[..run]) + 2 * width(runs[run]) - 1
  claim 1 <= bits_for(runs[..run]) and bits_for(runs[..run + 1]) <= bits_for(runs)
}

proof fn holds_one_more(earlier: [u8], bytes: [u8], first: Choice, runs: [RunLength], run: Size) {
  require run < runs.size, earlier.size == 16, bytes.size == 16

  spec end = bits_for(runs[..run + 1])

  require end <= 128, holds_route(earlier, first, runs[..run])
  require every at in 0..128 {
    bit_at(bytes, at)
      == if end - width(runs[run]) <= at < end {
        digit_of(runs[run], end - 1 - at)
      } else {
        bit_at(earlier, at)
      }
  }

  claim holds_route(bytes, first, runs[..run + 1])

  one_more_run(runs, run)
  prove every i in 0..run { holds_length(bytes, bits_for(runs[..i]), runs[i]) } by {
    one_more_run(runs[..run], i)
  }
}

proof fn holds_when_cut(bytes: [u8], size: Size, first: Choice, runs: [RunLength]) {
  require holds_route(bytes, first, runs), size <= bytes.size, bits_for(runs) <= 8 * size
  claim holds_route(bytes[..size], first, runs)

  prove every at in 0..8 * size { bit_at(bytes[..size], at) == bit_at(bytes, at) }
  prove every i, length in runs { holds_length(bytes[..size], bits_for(runs[..i]), length) } by {
    one_more_run(runs, i)
  }
}

proof fn holds_run(bytes: [u8], first: Choice, runs: [RunLength], run: Size) {
  require holds_route(bytes, first, runs), run < runs.size

  spec start = bits_for(runs[..run])
  claim holds_length(bytes, start, runs[run]) and bit_at(bytes, start + width(runs[run]) - 1) == 1
  claim bits_for(runs[..run + 1]) == start + 2 * width(runs[run]) - 1
  claim bits_for(runs[..run + 1]) <= 8 * bytes.size and runs[run] >> width(runs[run]) == 0

  one_more_run(runs, run)
  has_its_width(runs[run])
}
