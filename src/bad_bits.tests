import ./matching { Unmatched }
import ./models { Digit, payload_of }

// The worst bits of these corrupted pairs, each as (bit, rose, fell, unknown).
fn worst_of(pairs: [(Text, Text)]) -> List<(Int, Int, Int, Int)> {
  received: List<Received> = pairs.map(((sent, arrived)) => {
    diff = diffs.between(sent, arrived)
    :duplicated(Unmatched { cycle: 0, payload: arrived, cause: :corrupted, other: 0, diff })
  })

  worst(received).map(it => (it.bit, it.rose, it.fell, it.unknown))
}

test "the bit that's wrong most often comes first, and then the lowest" {
  expect worst_of([("2", "12"), ("104", "14"), ("7f", "7x")])
    == [(4, 2, 0, 0), (0, 0, 0, 1), (1, 0, 0, 1), (2, 0, 0, 1), (3, 0, 0, 1), (8, 0, 1, 0)]
  expect worst_of([]) == []
}

test "a bit's rises, falls and unknowns are added up to rank it" {
  expect worst_of([("0", "9"), ("9", "0"), ("8", "0"), ("z", "1")])
    == [(3, 1, 2, 1), (0, 1, 1, 1), (1, 0, 0, 1), (2, 0, 0, 1)]
}

test "only eight bits are listed, and a high one can push out a low one" {
  expect worst_of([("0", "fff"), ("0", "800")]).map(it => it.0) == [11, 0, 1, 2, 3, 4, 5, 6]
}

test "an unknown digit that arrives as it was sent has no bad bits" {
  expect worst_of([("1xz", "3xz")]) == [(9, 1, 0, 0)]
}

test "a payload may be wider than any number" {
  zeros = "0".repeat(39)
  expect worst_of([("1{zeros}", "8{zeros}")]) == [(156, 0, 1, 0), (159, 1, 0, 0)]
}

test "bad bits agree with the model" (digits: List<(List<Digit>, List<Digit>)>) {
  pairs = digits.map(((sent, arrived)) => (payload_of(sent), payload_of(arrived)))
  expect worst_of(pairs) == models.bad_bits(pairs)
}
