// Says which bits differ between two payloads.

const hex_digits = "0123456789abcdef"

// A payload's digit, counting from 0 at the right. A payload is padded with zeros.
pub fn digit_at(payload: [u8], place: Size) -> u8 {
  if place < payload.size { payload[payload.size - 1 - place] } else { '0' }
}

spec fn is_hex(digit: u8) -> Bool { digit is '0'..='9' | 'a'..='f' }

spec fn is_unknown(digit: u8) -> Bool { digit is 'x' | 'z' }

spec fn hex_value(digit: u8) -> u8 {
  if digit >= 'a' { digit - 'a' + 10 } else { digit & 15 }
}

// Whether `mark` is right for these two digits. It's 0 only if they're equal.
spec fn is_mark(mark: u8, a: u8, b: u8) -> Bool {
  if a == b { return mark == '0' }
  if is_unknown(a) or is_unknown(b) { return mark == 'x' }
  if is_hex(a) and is_hex(b) {
    mark != '0' and is_hex(mark) and hex_value(mark) == (hex_value(a) ^ hex_value(b))
  }
}

pub spec fn padded(digits: [u8], place: Int) -> u8 {
  if 0 <= place < digits.size { digits[digits.size - 1 - place] } else { '0' }
}

// Whether `diff` is right in every place, and begins at the highest one where the payloads differ.
pub spec fn is_diff(diff: [u8], a: [u8], b: [u8]) -> Bool {
  opaque

  (every place: Size {
    is_mark(padded(diff, place), padded(a, place), padded(b, place))
  }) and (diff.size <= 1 or marks_a_difference(diff, a, b))
}

// Whether the payloads differ at the place of the diff's first digit.
pub spec fn marks_a_difference(diff: [u8], a: [u8], b: [u8]) -> Bool {
  padded(a, diff.size - 1) != padded(b, diff.size - 1)
}

// Returns the payloads' exclusive or, in hex without leading zeros. It has an `x` wherever they
// differ and either one's digit is `x` or `z`.
pub fn between(a: Str, b: Str) -> Text {
  claim is_diff(result, a, b)

  var width = max(a.size, b.size)
  while width > 1 and digit_at(a, width - 1) == digit_at(b, width - 1) {
    invariant every place: Size {
      if place >= width { padded(a, place) == padded(b, place) }
    }

    width -= 1
  }

  var diff = ""
  for place in reverse 0..width {
    invariant diff.size == width - place
    invariant every at in 0..diff.size {
      is_mark(diff[at], padded(a, width - 1 - at), padded(b, width - 1 - at))
    }

    diff.push(between_digits(digit_at(a, place), digit_at(b, place)))
  }

  diff
}

fn between_digits(a: u8, b: u8) -> u8 {
  claim is_mark(result, a, b)

  if a == b { return '0' }
  (some(left), some(right)) = (a.to_digit(16), b.to_digit(16)) else return 'x'
  hex_digits[left ^ right]
}

// The highest bit that a diff marks. An `x` stands for all four of its bits.
pub fn highest_bit(diff: Str) -> Int {
  first = if diff[0] == 'x' { 'f' } else { diff[0] }
  marked: Int = first.to_digit(16) else panic("a diff's other digits are hex")
  4 * (diff.size - 1) + marked.bit_width() - 1
}
