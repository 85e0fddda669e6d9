// Slow, plain versions to compare the real code with. They call none of it.

// The textbook table for the length of a longest common subsequence.
pub fn common_length(left: [Text], right: [Text]) -> Int {
  var above = List.filled(right.size + 1, 0)
  for item in left {
    var row: List<Int> = [0]
    for at, other in right {
      row.push(if item == other { above[at] + 1 } else { max(above[at + 1], row[at]) })
    }

    above = row
  }

  above[right.size]
}

pub fn is_subsequence(part: [Text], whole: [Text]) -> Bool {
  var found = 0
  for item in whole {
    if found < part.size and part[found] == item { found += 1 }
  }

  found == part.size
}

pub type Digit = Int where 0 <= it < 18

const digits = "0123456789abcdefxz"

// A payload as it's listed, with no leading zeros.
pub fn payload_of(values: [Digit]) -> Text {
  unpadded(values.map(value => digits[value..value + 1]).join(""))
}

fn unpadded(payload: Str) -> Text {
  rest = payload[payload.skip(0, "0")..]
  if rest.is_empty() { "0" } else { rest }
}

fn value_of(digit: u8) -> Int { digits.find(digit) else panic("a test made a bad payload") }

pub fn diff(a: Str, b: Str) -> Text {
  width = max(a.size, b.size)
  (left, right) = (a.pad_start(width, '0'), b.pad_start(width, '0'))
  var marks = ""
  for at in 0..width {
    (l, r) = (value_of(left[at]), value_of(right[at]))
    marks += if l == r { "0" } else if l > 15 or r > 15 { "x" } else { (l ^ r).hex(1) }
  }

  unpadded(marks)
}
