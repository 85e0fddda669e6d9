// Reads one side's trace. It's text with a line for each cycle, such as "1,0,3fa": valid, ready,
// and the payload in hex.

pub const max_cycles = 250_000

// A payload is in lower case with no prefix or leading zeros, so that equal values are equal texts.
pub data Cycle { valid: Bool, ready: Bool, payload: Text }

// A cycle whose payload is in lower case, and otherwise as it was written. What a leading "0x"
// means isn't known until the whole trace has been seen.
data WrittenCycle { valid: Bool, ready: Bool, payload: Text }

pub table Problem | reason: Literal {
  bad_fields      | "expected valid,ready,payload"
  bad_signal      | "valid and ready must each be 0 or 1"
  bad_payload     | "the payload must be in hex"
  bad_line_end    | "a line must end with LF or CR LF"
  too_many_cycles | "a trace may have at most 250,000 cycles"
}

pub data BadLine { number: Int, problem: Problem }

const header = "valid,ready,payload"

// A simulator prints x or z for a digit whose bits are unknown or undriven, as on an idle bus.
const payload_digits = ascii_set("0123456789abcdefxz")

// A cycle's number is its index in the result.
pub fn parse(contents: [u8]) -> List<Cycle> {
  var cycles = List<WrittenCycle>(), number = 0
  for raw_line in (contents.strip_prefix("\u{feff}") else contents).split('\n') {
    number += 1
    line = raw_line.trim()
    if line.is_empty() { continue }
    if line.starts_with("#") {
      // If lines end with CR alone, this "comment" has the cycles that follow it.
      if line.has('\r') { fail BadLine { number, problem: :bad_line_end } }
      continue
    }

    if cycles.is_empty() and line.replace(" ", "").equals_no_case_ascii(header) { continue }
    if cycles.size == max_cycles { fail BadLine { number, problem: :too_many_cycles } }
    cycles.push(parse_cycle(line) catch problem { fail BadLine { number, problem } })
  }

  read_payloads(cycles)
}

fn parse_cycle(line: [u8]) -> WrittenCycle {
  if line.count(byte => byte == ',') != 2 { fail Problem.bad_fields }
  fields = line.split(',').map(field => field.trim())
  WrittenCycle {
    valid: parse_signal(fields[0]),
    ready: parse_signal(fields[1]),
    payload: parse_payload(fields[2]) else fail Problem.bad_payload,
  }
}

fn parse_signal(field: [u8]) -> Bool {
  if field == "1" { true } else if field == "0" { false } else { fail Problem.bad_signal }
}

fn parse_payload(field: [u8]) -> Text? {
  lower = (try field.utf8()).lower_ascii()
  if lower.is_empty() or lower.skip(0, payload_digits) < lower.size { return none }
  lower
}

// In plain hex, "0x5" has an unknown middle digit. So "0x" is only a prefix if every payload has
// it, apart from a lone 0, which some tools print without one.
fn read_payloads(written: [WrittenCycle]) -> List<Cycle> {
  is_prefixed = written.all(it => it.payload == "0" or has_prefix(it.payload))
  written.map(it => {
    digits = if is_prefixed { it.payload.trim_prefix("0x") } else { it.payload[..] }
    Cycle { valid: it.valid, ready: it.ready, payload: without_leading_zeros(digits) }
  })
}

// A bare "0x" is a byte whose low digit is unknown, and not a prefix.
fn has_prefix(payload: Str) -> Bool { payload.starts_with("0x") and payload.size > 2 }

fn without_leading_zeros(digits: Str) -> Str {
  significant = digits[digits.skip(0, "0")..]
  if significant.is_empty() { "0" } else { significant }
}
