// Audits two traces whose cycles are separated by spaces.
fn audit_of(sender: Str, receiver: Str) -> Report {
  audit(traces.parse(sender.replace(" ", "\n")), traces.parse(receiver.replace(" ", "\n")))
}

test "a pair with stalls and latency is clean" {
  expect audit_of("1,0,a 1,1,a 1,1,b", "0,1,x 0,0,x 1,1,a 1,0,b 1,1,b").summary == Summary {
    is_clean: true,
    sent: 2,
    received: 2,
    matched: 2,
    dropped: 0,
    duplicated: 0,
    payload_changes: 0,
    withdrawals: 0,
    first_findings: [],
  }
}

test "a report has every kind of fault, as JSON" {
  report = audit_of("1,0,a 1,1,b 1,1,c", "1,0,b 0,0,b 1,1,b 1,1,b")
  expected = [
    `{"summary":{"is_clean":false,"sent":2,"received":2,"matched":1,"dropped":1,"duplicated":1,`,
    `"payload_changes":1,"withdrawals":1,"first_findings":[`,
    `{"side":"sender","cycle":1,"fault":"payload_changed"},`,
    `{"side":"sender","cycle":2,"fault":"dropped"},`,
    `{"side":"receiver","cycle":1,"fault":"valid_withdrawn"},`,
    `{"side":"receiver","cycle":3,"fault":"duplicated"}]},`,
    `"sender_flags":{"payload_changes":[{"cycle":1,"before":"a","after":"b"}],"withdrawals":[]},`,
    `"receiver_flags":{"payload_changes":[],"withdrawals":[{"cycle":1,"payload":"b"}]},`,
    `"beats":{"sent":[{"status":"matched","cycle":1,"payload":"b","partner":0},`,
    `{"status":"dropped","cycle":2,"payload":"c","cause":"trailing"}],`,
    `"received":[{"status":"matched","cycle":2,"payload":"b","partner":0},`,
    `{"status":"duplicated","cycle":3,"payload":"b","cause":"repeated"}]}}`,
  ]
  expect json.encode(report) == expected.join("")
}

test "a summary counts both sides' flags, and shows each side's first ten findings" {
  summary = audit_of("1,1,a 1,0,b 0,0,c ".repeat(20), "1,0,b 0,0,c").summary
  expect summary.payload_changes == 21 and summary.withdrawals == 21 and summary.dropped == 20
  expect summary.first_findings.map(it => it.cycle) == [0, 2, 2, 3, 5, 5, 6, 8, 8, 9, 1, 1]
}

// README.md tells the operator to allow for this. test/run.sh tries the longest trace.
test "a pair and its report take at most 12.2 times the pair, and 2 KB" (
  sender: List<(Bool, Bool, Bool)>,
  receiver: List<(Bool, Bool, Bool)>,
) {
  texts = [sender, receiver].map(rows => {
    rows.map(((valid, ready, bit)) => "{Int(valid)},{Int(ready)},{Int(bit)}").join(" ")
  })

  pair_size = texts[0].size + texts[1].size
  expect pair_size + json.encode(audit_of(texts[0], texts[1])).size <= pair_size * 122 / 10 + 2000
}

// The numbers of matched, dropped and duplicated beats.
fn Report.counts(self) -> (Int, Int, Int) {
  (@summary.matched, @summary.dropped, @summary.duplicated)
}

fn Report.sent_payloads(self) -> List<Text> {
  @beats.sent.map(fate => match fate {
    :matched(it) => it.payload
    :dropped(it) => it.payload
  })
}

fn Report.received_payloads(self) -> List<Text> {
  @beats.received.map(fate => match fate {
    :matched(it) => it.payload
    :duplicated(it) => it.payload
  })
}

test "a beat that arrives with an unknown digit after a zero isn't clean" {
  report = audit_of("1,1,004 1,1,005 1,1,006", "1,1,004 1,1,0x5 1,1,006")
  expect not report.summary.is_clean and report.counts() == (2, 1, 1)
  expect report.received_payloads() == ["4", "x5", "6"]
  expect report.summary.first_findings == [
    Finding { side: :sender, cycle: 1, fault: :dropped },
    Finding { side: :receiver, cycle: 1, fault: :duplicated },
  ]
}

test "a stalled payload that gains an unknown digit has changed" {
  report = audit_of("1,0,005 1,1,0x5", "1,1,005")
  expect report.sender_flags.payload_changes
    == [PayloadChange { cycle: 1, before: "5", after: "x5" }]
  expect report.counts() == (0, 1, 1)
}

test "one side may be prefixed and the other plain" {
  report = audit_of("valid,ready,payload 0,0,0 1,1,0x0A 1,1,0X1f", "1,1,a 1,1,001F")
  expect report.summary.is_clean
  expect report.sent_payloads() == ["a", "1f"] and report.received_payloads() == ["a", "1f"]
}

test "a later, idle cycle can be all that shows a trace to be plain" {
  report = audit_of("1,1,005", "1,1,0x5 0,1,000")
  expect report.received_payloads() == ["x5"] and report.counts() == (0, 1, 1)

  // README.md gives this limit.
  expect audit_of("1,1,005", "1,1,0x5").summary.is_clean
}

test "an unknown digit after a prefix matches one in plain hex" {
  report = audit_of("1,1,0x004 1,1,0x0x5", "1,1,004 1,1,0x5")
  expect report.summary.is_clean
  expect report.sent_payloads() == ["4", "x5"] and report.received_payloads() == ["4", "x5"]
}

// README.md warns of this: `b` arrived once, and one lost `c` and one repeated `c` would also do.
test "where payloads repeat, the fewest faults are reported" {
  report = audit_of("1,1,c 1,1,c 1,1,c 1,1,b 1,1,c", "1,1,c 1,1,c 1,1,b 1,1,c 1,1,c")
  expect report.counts() == (4, 1, 1)
  expect report.summary.first_findings == [
    Finding { side: :sender, cycle: 3, fault: :dropped },
    Finding { side: :receiver, cycle: 2, fault: :duplicated },
  ]
}
