// Reads one side's trace. It's text with a line for each cycle, such as "1,0,3fa": valid, ready,
// and the payload in hex.

pub const max_cycles = 250_000

// A payload is in lower case with no prefix or leading zeros, so that equal values are equal texts.
pub data Cycle { valid: Bool, ready: Bool, payload: Text }

// A cycle whose payload is in lower case, and otherwise as it was written. What a leading "0x"
// means isn't known until the whole trace has been seen.
data WrittenCycle { valid: Bool, ready: Bool, payload: Text } where not payload.is_empty()

pub table Problem | reason: Literal {
  bad_fields      | "expected valid,ready,payload"
  bad_signal      | "valid and ready must each be 0 or 1"
  bad_payload     | "the payload must be in hex"
  bad_line_end    | "a line must end with LF or CR LF"
  too_many_cycles | "a trace may have at most 250,000 cycles"
}

pub data BadLine { number: Int, problem: Problem }

const header = "valid,ready,payload"

// A simulator prints x or z for a digit whose bits are unknown or undriven, as on an idle bus.
const payload_digits = ascii_set("0123456789abcdefxz")

// A cycle's number is its index in the result.
pub fn parse(contents: [u8]) -> List<Cycle> {
  var cycles = List<WrittenCycle>(), number = 0
  for raw_line in (contents.strip_prefix("\u{feff}") else contents).split('\n') {
    number += 1
    line = raw_line.trim()
    if line.is_empty() { continue }
    if line.starts_with("#") {
      // If lines end with CR alone, this "comment" has the cycles that follow it.
      if line.has('\r') { fail BadLine { number, problem: :bad_line_end } }
      continue
    }

    if cycles.is_empty() and line.replace(" ", "").equals_no_case_ascii(header) { continue }
    if cycles.size == max_cycles { fail BadLine { number, problem: :too_many_cycles } }
    cycles.push(parse_cycle(line) catch problem { fail BadLine { number, problem } })
  }

  read_payloads(cycles)
}

fn parse_cycle(line: [u8]) -> WrittenCycle {
  if line.count(byte => byte == ',') != 2 { fail Problem.bad_fields }
  fields = line.split(',').map(field => field.trim())
  WrittenCycle {
    valid: parse_signal(fields[0]),
    ready: parse_signal(fields[1]),
    payload: parse_payload(fields[2]) else fail Problem.bad_payload,
  }
}

fn parse_signal(field: [u8]) -> Bool {
  if field == "1" { true } else if field == "0" { false } else { fail Problem.bad_signal }
}

fn parse_payload(field: [u8]) -> Text? {
  lower = (try field.utf8()).lower_ascii()
  if lower.is_empty() or lower.skip(0, payload_digits) < lower.size { return none }
  lower
}

spec fn shows_plain_hex(payload: [u8]) -> Bool {
  payload != "0" and not (payload.size > 2 and payload[0] == '0' and payload[1] == 'x')
}

// Whether `payload` is `digits` with its leading zeros gone, and nothing else. Zero keeps one
// digit.
spec fn is_unpadded(payload: [u8], digits: [u8]) -> Bool {
  padding = digits.size - payload.size
  1 <= payload.size <= digits.size
    and payload == digits[padding..]
    and (every at in 0..padding { digits[at] == '0' })
    and (payload.size == 1 or payload[0] != '0')
}

// In plain hex, "0x5" has an unknown middle digit. So "0x" is only a prefix if every payload has
// it, apart from a lone 0, which some tools print without one.
fn read_payloads(written: [WrittenCycle]) -> List<Cycle> {
  spec is_plain = any it in written { shows_plain_hex(it.payload) }
  claim result.size == written.size
  claim every at, it in written {
    result[at].valid == it.valid and result[at].ready == it.ready
  }

  claim every at, it in written {
    prefix_size = if is_plain or it.payload == "0" { 0 } else { 2 }
    is_unpadded(result[at].payload, it.payload.bytes[prefix_size..])
  }

  // An unknown digit is what the engineer is looking for.
  claim if is_plain {
    every at, it in written {
      result[at].payload.bytes.count(c => c == 'x') == it.payload.bytes.count(c => c == 'x')
    }
  }

  is_prefixed = written.all(it => it.payload == "0" or has_prefix(it.payload))
  written.map(it => {
    digits = if is_prefixed { it.payload.trim_prefix("0x") } else { it.payload[..] }
    Cycle { valid: it.valid, ready: it.ready, payload: without_leading_zeros(digits) }
  })
}

// A bare "0x" is a byte whose low digit is unknown, and not a prefix.
fn has_prefix(payload: Str) -> Bool { payload.starts_with("0x") and payload.size > 2 }

fn without_leading_zeros(digits: Str) -> Str {
  significant = digits[digits.skip(0, "0")..]
  if significant.is_empty() { "0" } else { significant }
}
