// Audits two traces whose cycles are separated by spaces.
fn audit_of(sender: Str, receiver: Str) -> Report {
  audit(traces.parse(sender.replace(" ", "\n")), traces.parse(receiver.replace(" ", "\n")))
}

test "a pair with stalls and latency is clean" {
  expect audit_of("1,0,a 1,1,a 1,1,b", "0,1,x 0,0,x 1,1,a 1,0,b 1,1,b").summary == Summary {
    is_clean: true,
    sent: 2,
    received: 2,
    matched: 2,
    dropped: 0,
    duplicated: 0,
    payload_changes: 0,
    withdrawals: 0,
    first_findings: [],
  }
}

test "a report has every kind of fault, as JSON" {
  report = audit_of("1,0,a 1,1,b 1,1,c", "1,0,b 0,0,b 1,1,b 1,1,b")
  expected = [
    `{"summary":{"is_clean":false,"sent":2,"received":2,"matched":1,"dropped":1,"duplicated":1,`,
    `"payload_changes":1,"withdrawals":1,"first_findings":[`,
    `{"side":"sender","cycle":1,"fault":"payload_changed"},`,
    `{"side":"sender","cycle":2,"fault":"dropped"},`,
    `{"side":"receiver","cycle":1,"fault":"valid_withdrawn"},`,
    `{"side":"receiver","cycle":3,"fault":"duplicated"}]},`,
    `"sender_flags":{"payload_changes":[{"cycle":1,"before":"a","after":"b"}],"withdrawals":[]},`,
    `"receiver_flags":{"payload_changes":[],"withdrawals":[{"cycle":1,"payload":"b"}]},`,
    `"beats":{"sent":[{"status":"matched","cycle":1,"payload":"b","partner":0},`,
    `{"status":"dropped","cycle":2,"payload":"c"}],`,
    `"received":[{"status":"matched","cycle":2,"payload":"b","partner":0},`,
    `{"status":"duplicated","cycle":3,"payload":"b"}]}}`,
  ]
  expect json.encode(report) == expected.join("")
}

test "a summary counts both sides' flags, and shows each side's first ten findings" {
  summary = audit_of("1,1,a 1,0,b 0,0,c ".repeat(20), "1,0,b 0,0,c").summary
  expect summary.payload_changes == 21 and summary.withdrawals == 21 and summary.dropped == 20
  expect summary.first_findings.map(it => it.cycle) == [0, 2, 2, 3, 5, 5, 6, 8, 8, 9, 1, 1]
}
