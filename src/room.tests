fn ended(id: Str, bytes: Size) -> Share { Share { id, bytes, is_queued: false } }

fn queued(id: Str, bytes: Size) -> Share { Share { id, bytes, is_queued: true } }

fn chosen(shares: [Share], excess: Int) -> Text? {
  choose(shares, excess).map(found => found.map(share => share.id).join(" "))
}

test "the oldest go first, whatever their sizes, until there's just enough room" {
  shares = [ended("a", 2), ended("b", 0), ended("c", 9), ended("d", 0)]
  expect chosen(shares, each(-1, 0)) == ""
  expect chosen(shares, each(1, 2)) == "a"
  expect chosen(shares, each(3, 11)) == "a b c"
  expect chosen(shares, 12) is none
}

test "a queued audit is passed over, and frees nothing" {
  shares = [queued("a", 5), ended("b", 5), queued("c", 5), ended("d", 5)]
  expect chosen(shares, 5) == "b"
  expect chosen(shares, 10) == "b d"
  expect chosen(shares, 11) is none
}

test "with no audits, there's only room if there already was" {
  expect chosen([], 0) == ""
  expect chosen([], 1) is none
}
