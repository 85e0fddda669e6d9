// Slow, plain versions to compare the real code with. They call none of it.

// The textbook table for the length of a longest common subsequence.
pub fn common_length(left: [Text], right: [Text]) -> Int {
  var above = List.filled(right.size + 1, 0)
  for item in left {
    var row: List<Int> = [0]
    for at, other in right {
      row.push(if item == other { above[at] + 1 } else { max(above[at + 1], row[at]) })
    }

    above = row
  }

  above[right.size]
}

pub fn is_subsequence(part: [Text], whole: [Text]) -> Bool {
  var found = 0
  for item in whole {
    if found < part.size and part[found] == item { found += 1 }
  }

  found == part.size
}
