// Why the answers for the parts of two lists add up to the answer for the whole.
part of subsequence

// Whether `after` is `before` and then a longest common subsequence of `left` and `right`.
spec fn adds_longest(before: [Symbol], after: [Symbol], left: [Symbol], right: [Symbol]) -> Bool {
  before.is_prefix_of(after)
    and is_common(after[before.size..], left, right)
    and after.size - before.size >= most_in_common(left, right)
}

proof fn halves_add_up(
  before: [Symbol],
  midway: [Symbol],
  after: [Symbol],
  left: [Symbol],
  front: [Symbol],
  back: [Symbol],
  cut: Int,
) {
  require 0 <= cut <= left.size
  require most_with_cut(left, front, back, cut) >= most_in_common(left, front + back)
  require adds_longest(before, midway, left[..cut], front)
  require adds_longest(midway, after, left[cut..], back)
  claim adds_longest(before, after, left, front + back)

  (first, second) = (midway[before.size..], after[midway.size..])
  textbook.join_subsequences(first, left[..cut], second, left[cut..])

  // The same goes for the other side.
  textbook.join_subsequences(first, front, second, back)
}

proof fn start_adds_up(
  before: [Symbol],
  start: [Symbol],
  after: [Symbol],
  left: [Symbol],
  right: [Symbol],
) {
  require adds_longest(before + start, after, left, right)
  claim adds_longest(before, after, start + left, start + right)

  rest = after[before.size + start.size..]
  textbook.has_itself(start)
  textbook.join_subsequences(start, start, rest, left)

  // The same goes for the other side.
  textbook.join_subsequences(start, start, rest, right)
  textbook.shared_start_adds_its_size(start, left, right)
}

proof fn cells_add_up(left: [Symbol], front: [Symbol], back: [Symbol], cut: Int) {
  require 0 <= cut <= left.size
  claim most_with_cut(left, front, back, cut)
    == cell(left, front, cut, front.size)
      + cell(left.reversed(), back.reversed(), left.size - cut, back.size)

  textbook.reversing_changes_nothing(left[cut..], back)
}
