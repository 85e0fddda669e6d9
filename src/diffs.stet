// Says which bits differ between two payloads.

const hex_digits = "0123456789abcdef"

// A payload's digit, counting from 0 at the right. A payload is padded with zeros.
pub fn digit_at(payload: [u8], place: Size) -> u8 {
  if place < payload.size { payload[payload.size - 1 - place] } else { '0' }
}

// Returns the payloads' exclusive or, in hex without leading zeros. It has an `x` wherever they
// differ and either one's digit is `x` or `z`.
pub fn between(a: Str, b: Str) -> Text {
  var width = max(a.size, b.size)
  while width > 1 and digit_at(a, width - 1) == digit_at(b, width - 1) { width -= 1 }

  var diff = ""
  for place in reverse 0..width {
    diff.push(between_digits(digit_at(a, place), digit_at(b, place)))
  }

  diff
}

fn between_digits(a: u8, b: u8) -> u8 {
  if a == b { return '0' }
  (some(left), some(right)) = (a.to_digit(16), b.to_digit(16)) else return 'x'
  hex_digits[left ^ right]
}
