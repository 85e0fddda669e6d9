// Reads a trace whose cycles are separated by spaces.
fn trace(cycles: Str) -> List<Cycle> { traces.parse(cycles.replace(" ", "\n")) }

test "a beat is accepted only when valid and ready are both high" {
  expect accepted_beats(trace("0,0,a 0,1,b 1,0,c 1,1,c 1,1,c"))
    == [Beat { cycle: 3, payload: "c" }, Beat { cycle: 4, payload: "c" }]
}

test "a payload that changes during a stall is flagged, even as it's accepted" {
  expect payload_changes(trace("1,0,a 1,0,a 1,0,b 1,1,c")) == [
    PayloadChange { cycle: 2, before: "a", after: "b" },
    PayloadChange { cycle: 3, before: "b", after: "c" },
  ]
}

test "valid that falls during a stall is flagged" {
  withdrawn = trace(each("1,0,a 0,0,a", "1,0,a 0,1,a"))
  expect withdrawals(withdrawn) == [Withdrawal { cycle: 1, payload: "a" }]
  expect payload_changes(withdrawn).is_empty()
}

test "a cycle that withdraws valid and changes the payload gets both flags" {
  both = trace("1,0,a 0,0,x")
  expect withdrawals(both).size == 1 and payload_changes(both).size == 1
}

test "a trace that ends in a stall, or is empty, isn't flagged" {
  cycles = trace(each("", "1,0,a"))
  expect withdrawals(cycles).is_empty() and payload_changes(cycles).is_empty()
}

type Wait = Int where 0 <= it <= 3

test "a sender that holds each beat until it's taken is never flagged" (
  offers: List<(u8, Wait, Wait)>,
) {
  var cycles = List<Cycle>()
  for (value, idle, stall) in offers {
    for i in 0..idle {
      cycles.push(Cycle { valid: false, ready: i == 1, payload: "{i}" })
    }

    for i in 0..=stall {
      cycles.push(Cycle { valid: true, ready: i == stall, payload: "{value}" })
    }
  }

  expect withdrawals(cycles).is_empty() and payload_changes(cycles).is_empty()
  expect accepted_beats(cycles).map(beat => beat.payload) == offers.map(offer => "{offer.0}")
}
