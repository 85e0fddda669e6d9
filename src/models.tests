// Slow, plain versions to compare the real code with. They call none of it.

// The textbook table for the length of a longest common subsequence.
pub fn common_length(left: [Text], right: [Text]) -> Int {
  var above = List.filled(right.size + 1, 0)
  for item in left {
    var row: List<Int> = [0]
    for at, other in right {
      row.push(if item == other { above[at] + 1 } else { max(above[at + 1], row[at]) })
    }

    above = row
  }

  above[right.size]
}

pub fn is_subsequence(part: [Text], whole: [Text]) -> Bool {
  var found = 0
  for item in whole {
    if found < part.size and part[found] == item { found += 1 }
  }

  found == part.size
}

pub type Digit = Int where 0 <= it < 18

const digits = "0123456789abcdefxz"

// A payload as it's listed, with no leading zeros.
pub fn payload_of(values: [Digit]) -> Text {
  unpadded(values.map(value => digits[value..value + 1]).join(""))
}

fn unpadded(payload: Str) -> Text {
  rest = payload[payload.skip(0, "0")..]
  if rest.is_empty() { "0" } else { rest }
}

fn value_of(digit: u8) -> Int { digits.find(digit) else panic("a test made a bad payload") }

pub fn diff(a: Str, b: Str) -> Text {
  width = max(a.size, b.size)
  (left, right) = (a.pad_start(width, '0'), b.pad_start(width, '0'))
  var marks = ""
  for at in 0..width {
    (l, r) = (value_of(left[at]), value_of(right[at]))
    marks += if l == r { "0" } else if l > 15 or r > 15 { "x" } else { (l ^ r).hex(1) }
  }

  unpadded(marks)
}

// What a summary shows of two payloads: each of them, their diff, and any highest bit.
pub fn shown(a: Str, b: Str) -> List<Text> {
  whole: List<Text> = [a, b, diff(a, b)]
  width = whole[2].size
  if width <= 32 {
    return whole.map(it => if it.size > 32 { "…{it[it.size - 32..]}" } else { it })
  }

  parts: List<Text> = whole.map(it => {
    padded = it.pad_start(width, '0')
    left_out = padded.size - width
    "{if left_out > 0 { "…" } else { "" }}{padded[left_out..left_out + 32]}…"
  })

  bits = whole[2].replace("x", "f").bytes.map(digit => value_of(digit).to_radix(2, 4)).join("")
  parts + ["{unpadded(bits).size - 1}"]
}

// A beat, as the model of causes sees it. `cause` is empty until it has one.
pub data ModelBeat {
  payload: Text,
  is_matched: Bool,
  cause: Text = "",
  other: Int? = none,
  diff: Text? = none,
}

fn ModelBeat.is_open(self) -> Bool { not @is_matched and @cause.is_empty() }

fn gap(side: [ModelBeat], at: Int) -> Int { side[..at].count(it => it.is_matched) }

fn open_in_gap(side: [ModelBeat], wanted: Int) -> List<Int> {
  List.filled_by(side.size, at => at).filter(at => side[at].is_open() and gap(side, at) == wanted)
}

// The four steps, word for word.
pub fn give_causes(edit sent: List<ModelBeat>, edit received: List<ModelBeat>) {
  for s in 0..sent.size {
    for r in 0..received.size {
      is_near = (gap(sent, s) - gap(received, r)).abs() <= 8
      is_same = sent[s].payload == received[r].payload
      if sent[s].is_open() and received[r].is_open() and is_same and is_near {
        sent[s] = ModelBeat { ..sent[s], cause: "reordered", other: r }
        received[r] = ModelBeat { ..received[r], cause: "reordered", other: s }
      }
    }
  }

  for r in 0..received.size {
    for back in 1..=8 {
      if received[r].is_open() and back <= r and received[r - back].payload == received[r].payload {
        received[r].cause = "repeated"
      }
    }
  }

  for each_gap in 0..=sent.size {
    (drops, duplicates) = (open_in_gap(sent, each_gap), open_in_gap(received, each_gap))
    for at in 0..min(drops.size, duplicates.size) {
      (s, r) = (drops[at], duplicates[at])
      marks = diff(sent[s].payload, received[r].payload)
      sent[s] = ModelBeat { ..sent[s], cause: "corrupted", other: r, diff: marks }
      received[r] = ModelBeat { ..received[r], cause: "corrupted", other: s, diff: marks }
    }
  }

  for s in 0..sent.size {
    if sent[s].is_open() {
      sent[s].cause = if sent[s..].any(it => it.is_matched) { "lost" } else { "trailing" }
    }
  }

  for edit beat in received {
    if beat.is_open() { beat.cause = "unexpected" }
  }
}

// Each is (bit, rose, fell, unknown). A pair is what was sent, and what arrived.
pub fn bad_bits(pairs: [(Text, Text)]) -> List<(Int, Int, Int, Int)> {
  width = pairs.map(((sent, arrived)) => max(sent.size, arrived.size)).max() else 0
  padded =
    pairs.map(((sent, arrived)) => (sent.pad_start(width, '0'), arrived.pad_start(width, '0')))
  var bits = List<(Int, Int, Int, Int)>()
  for bit in 0..4 * width {
    var rose = 0, fell = 0, unknown = 0
    for (sent, arrived) in padded {
      (was, now) = (value_of(sent[width - 1 - bit / 4]), value_of(arrived[width - 1 - bit / 4]))
      (was_high, is_high) = ((was >> (bit % 4)) % 2 == 1, (now >> (bit % 4)) % 2 == 1)
      if was > 15 or now > 15 {
        unknown += Int(was != now)
      } else {
        rose += Int(is_high and not was_high)
        fell += Int(was_high and not is_high)
      }
    }

    if rose + fell + unknown > 0 { bits.push((bit, rose, fell, unknown)) }
  }

  bits.sort_by(((bit, rose, fell, unknown)) => (-(rose + fell + unknown), bit))
  bits.truncate(8)
  bits
}

// A cycle's valid, ready and payload.
pub type Signals = (Bool, Bool, Text)

fn accepted_cycles(trace: [Signals]) -> List<Int> {
  List.filled_by(trace.size, at => at).filter(at => trace[at].0 and trace[at].1)
}

// The findings file's lines for one side, found by going through its trace a cycle at a time.
pub fn file_lines(
  side: Str,
  trace: [Signals],
  beats: [ModelBeat],
  other_trace: [Signals],
) -> List<Text> {
  var lines = List<Text>()
  for cycle, (valid, _, payload) in trace {
    if cycle > 0 and trace[cycle - 1] is (true, false, offered) {
      if payload != offered {
        marks = diff(offered, payload)
        lines.push("{side},{cycle},payload_changed,,{payload},{cycle - 1},{offered},{marks}")
      }

      if not valid { lines.push("{side},{cycle},valid_withdrawn,,{offered},,,") }
    }

    beat = beats[accepted_cycles(trace).find(cycle) else continue]
    if beat.is_matched { continue }
    fault = if side == "sender" { "dropped" } else { "duplicated" }
    other_cycle = beat.other.map(index => accepted_cycles(other_trace)[index])
    other: Text = if other_cycle is some(at) { "{at},{other_trace[at].2}" } else { "," }
    lines.push("{side},{cycle},{fault},{beat.cause},{payload},{other},{beat.diff else ""}")
  }

  lines
}
