import random
import ./models

fn expect_longest(left: [Text], right: [Text]) {
  found = longest_common(left, right)
  expect models.is_subsequence(found, left) and models.is_subsequence(found, right)
  expect found.size == models.common_length(left, right)
}

type Payload = a | b | c

test "short lists agree with the textbook" (left: List<Payload>, right: List<Payload>) {
  expect_longest(left.map(it => "{it}"), right.map(it => "{it}"))
}

// A carry only matters between words, and only crosses a whole word if matches are rare.
test "lists of several words agree with the textbook" {
  sizes = (each(63, 64, 65, 128, 300), each(1, 64, 257))
  kinds = each(1, 2, 16, 400)
  var rng = random.new(each(1, 2))
  left: List<Text> = List.filled_by(sizes.0, _ => "{rng.below(kinds)}")
  right: List<Text> = List.filled_by(sizes.1, _ => "{rng.below(kinds)}")
  expect_longest(left, right)
}

test "it stays exact with a thousand differences among repeated payloads" {
  var rng = random.new(7)
  whole: List<Text> = List.filled_by(4_000, _ => "{rng.below(4)}")
  part = whole.filter(_ => rng.below(4) > 0)
  expect longest_common(whole, part) == part
  expect longest_common(part, whole) == part
}
