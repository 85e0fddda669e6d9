import ./models { Digit, payload_of }

test "a diff is the exclusive or of payloads that are aligned at the right" {
  expect between("2", "12") == "10" and between("104", "14") == "110"
  expect between("ab5", "ab7") == "2" and between("0", "f0") == "f0"
  expect between("1" + "0".repeat(39), "8" + "0".repeat(39)) == "9" + "0".repeat(39)
}

test "an x or a z is unknown only where the digits differ" {
  expect between("7f", "7x") == "x" and between("z1", "1") == "x0" and between("x", "z") == "x"
  expect between("x1z", "x3z") == "20"
}

test "a diff agrees with the model" (a: List<Digit>, b: List<Digit>) {
  (left, right) = (payload_of(a), payload_of(b))
  expect between(left, right) == models.diff(left, right)
}
