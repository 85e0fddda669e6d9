fn payload_of(field: Str) -> Text { parse("1,1,{field}")[0].payload }

test "each line is a cycle" {
  expect parse("1,0,a\n0,1,b") == [
    Cycle { valid: true, ready: false, payload: "a" },
    Cycle { valid: false, ready: true, payload: "b" },
  ]
  expect parse("").is_empty()
}

test "a header, comments, blank lines, spaces and Windows line ends aren't cycles" {
  text = "\u{feff}# run 7\r\nValid, Ready, Payload\r\n\r\n 1 , 1 , a \r\n# end\r\n"
  expect parse(text) == [Cycle { valid: true, ready: true, payload: "a" }]
}

test "a payload is the same however it's spelled" {
  expect payload_of(each("a0", "A0", "00a0", "0xa0", "0X00A0")) == "a0"
  expect payload_of(each("0", "000", "0x0")) == "0"
  expect payload_of(each("x", "0x", "00X")) == "x"
  expect payload_of("1zZx") == "1zzx"
  expect payload_of("f".repeat(256)).size == 256
}

test "a bad line is refused by its number" {
  expect parse("# note\n\n{each("1,1", "1,1,a,b", "1 1 a")}") fails BadLine {
    number: 3,
    problem: :bad_fields,
  }

  expect parse(each("2,1,a", "1,x,a", ",1,a", "01,1,a")) fails BadLine {
    number: 1,
    problem: :bad_signal,
  }

  expect parse("1,1,{each("", "g", "-1", "a b", "é")}") fails BadLine {
    number: 1,
    problem: :bad_payload,
  }

  expect parse("1,1,a\nvalid,ready,payload") fails BadLine { number: 2, problem: :bad_signal }
}

test "a comment can't swallow the cycles after it, in a trace whose lines end with CR" {
  expect parse("1,1,a\n# run 7\r1,1,b\r1,1,c\r") fails BadLine { number: 2, problem: :bad_line_end }
}

test "a trace has at most 250,000 cycles" {
  set_time_limit(120s)
  expect parse("0,0,0\n".repeat(250_001)) fails BadLine {
    number: 250_001,
    problem: :too_many_cycles,
  }
}

test "a trace reads back as it was written" (rows: List<(Bool, Bool, u64)>) {
  bit = ["0", "1"]
  lines = rows.map(((valid, ready, n)) => "{bit[Int(valid)]},{bit[Int(ready)]},{n.hex(16)}")
  expected = rows.map(((valid, ready, n)) => Cycle { valid, ready, payload: n.hex(1) })
  expect parse(lines.join("\n")) == expected
}

// With so few digits, many payloads have an x just after a zero.
table Digit | character: Str {
  zero      | "0"
  known     | "a"
  unknown   | "x"
  undriven  | "z"
}

// A cycle as a simulator holds it. Its bus may be wider than its payload.
data Sample { valid: Bool, ready: Bool, padding: Padding, digits: List<Digit>, is_upper: Bool }
type Padding = Int where 0 <= it <= 2

fn Sample.payload(self) -> Text {
  first = @digits.find_where(digit => digit is not :zero) else return "0"
  @digits[first..].map(digit => digit.character).join("")
}

fn Sample.cycle(self) -> Cycle { Cycle { valid: @valid, ready: @ready, payload: @payload() } }

fn Sample.line(self, prefix: Str) -> Text {
  line = "{Int(@valid)},{Int(@ready)},{prefix}{"0".repeat(@padding)}{@payload()}"
  if @is_upper { line.upper_ascii() } else { line }
}

// A digit that's lost in the reading can make two payloads equal, and so hide a fault.
test "a plain trace keeps every digit, wherever the payload that shows it's plain is" (
  before: List<Sample>,
  after: List<Sample>,
  valid: Bool,
  ready: Bool,
) {
  (written, payload) = each(("5", "5"), ("00", "0"), ("x", "x"), ("0x", "x"), ("00x5", "x5"))
  lines = before.map(it => it.line(""))
    + ["{Int(valid)},{Int(ready)},{written}"]
    + after.map(it => it.line(""))
  expect parse(lines.join("\n"))
    == before.map(it => it.cycle())
      + [Cycle { valid, ready, payload }]
      + after.map(it => it.cycle())
}

test "a prefixed trace loses just its prefixes, even if its zeros have none" (
  samples: List<Sample>,
) {
  zero_prefix = each("0x", "")
  lines = samples.map(it => {
    it.line(if it.payload() == "0" and it.padding == 0 { zero_prefix } else { "0x" })
  })

  expect parse("# run 7\n{header}\n{lines.join("\n")}") == samples.map(it => it.cycle())
}

type Line = cycle(valid: Bool, ready: Bool, payload: u8) | comment | blank

table LineEnd | characters: Str {
  lf          | "\n"
  cr_lf       | "\r\n"
  cr          | "\r"
}

// A cycle that's lost in the reading is never audited, and nobody is told.
test "however its lines end, a trace is read whole or refused" (lines: List<(Line, LineEnd)>) {
  var text = "", expected = List<Cycle>()
  for (line, end) in lines {
    match line {
      :cycle(valid, ready, payload) => {
        text.add("{Int(valid)},{Int(ready)},{payload.hex(2)}")
        expected.push(Cycle { valid, ready, payload: payload.hex(1) })
      }
      :comment => text.add("# a note")
      :blank => {}
    }

    text.add(end.characters)
  }

  cycles = parse(text) catch _ {
    expect lines.any(((_, end)) => end is :cr)
    return
  }

  expect cycles == expected
}

test "no bytes make it panic" (contents: List<u8>) {
  _ = parse(concat(["1,1,", contents])) catch _ { [] }
  _ = parse(contents) catch _ { [] }
}
