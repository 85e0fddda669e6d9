import random
import ./models { Digit, ModelBeat, payload_of }

// Audits two traces whose cycles are separated by spaces.
fn audit_of(sender: Str, receiver: Str) -> Report {
  audit(traces.parse(sender.replace(" ", "\n")), traces.parse(receiver.replace(" ", "\n")))
}

// The same, for traces in which a bare payload such as `a` stands for `1,1,a`.
fn audit_of_beats(sender: Str, receiver: Str) -> Report {
  lines = [sender, receiver].map(trace => {
    trace.words().map(line => if line.has(',') { copy line } else { "1,1,{line}" }).join(" ")
  })

  audit_of(lines[0], lines[1])
}

const no_causes = CauseCounts {
  reordered: 0,
  repeated: 0,
  corrupted: 0,
  lost: 0,
  trailing: 0,
  unexpected: 0,
}

test "a pair with stalls and latency is clean" {
  expect audit_of("1,0,a 1,1,a 1,1,b", "0,1,x 0,0,x 1,1,a 1,0,b 1,1,b").summary == Summary {
    is_clean: true,
    sent: 2,
    received: 2,
    matched: 2,
    dropped: 0,
    duplicated: 0,
    payload_changes: 0,
    withdrawals: 0,
    first_findings: [],
    causes: no_causes,
    bad_bits: some([]),
  }
}

test "a report has every kind of fault, as JSON" {
  report = audit_of("1,0,a 1,1,b 1,1,c", "1,0,b 0,0,b 1,1,b 1,1,b")
  expected = [
    `{"summary":{"is_clean":false,"sent":2,"received":2,"matched":1,"dropped":1,"duplicated":1,`,
    `"payload_changes":1,"withdrawals":1,"first_findings":[`,
    `{"side":"sender","cycle":1,"fault":"payload_changed","payload":"b",`,
    `"other_cycle":0,"other_payload":"a","diff":"1"},`,
    `{"side":"sender","cycle":2,"fault":"dropped","cause":"trailing","payload":"c"},`,
    `{"side":"receiver","cycle":1,"fault":"valid_withdrawn","payload":"b"},`,
    `{"side":"receiver","cycle":3,"fault":"duplicated","cause":"repeated","payload":"b"}],`,
    `"causes":{"reordered":0,"repeated":1,"corrupted":0,"lost":0,"trailing":1,"unexpected":0},`,
    `"bad_bits":[]},`,
    `"sender_flags":{"payload_changes":[{"cycle":1,"before":"a","after":"b"}],"withdrawals":[]},`,
    `"receiver_flags":{"payload_changes":[],"withdrawals":[{"cycle":1,"payload":"b"}]},`,
    `"beats":{"sent":[{"status":"matched","cycle":1,"payload":"b","partner":0},`,
    `{"status":"dropped","cycle":2,"payload":"c","cause":"trailing"}],`,
    `"received":[{"status":"matched","cycle":2,"payload":"b","partner":0},`,
    `{"status":"duplicated","cycle":3,"payload":"b","cause":"repeated"}]}}`,
  ]
  expect json.encode(report) == expected.join("")
}

test "a summary counts both sides' flags, and shows each side's first ten findings" {
  summary = audit_of("1,1,a 1,0,b 0,0,c ".repeat(20), "1,0,b 0,0,c").summary
  expect summary.payload_changes == 21 and summary.withdrawals == 21 and summary.dropped == 20
  expect summary.first_findings.map(it => it.cycle) == [0, 2, 2, 3, 5, 5, 6, 8, 8, 9, 1, 1]
}

test "a side that ends in a stall is waiting since its last run of stalls began" {
  summary = audit_of("1,0,a 1,1,a 1,0,b 1,0,c", "1,1,a 1,0,b").summary
  expect summary.first_findings.map(it => (it.side, it.cycle, it.fault))
    == [(:sender, 3, :payload_changed)]
  expect summary.waiting == some([
    Waiting { side: :sender, since: 2, cycles: 2 },
    Waiting { side: :receiver, since: 1, cycles: 1 },
  ])

  expect audit_of("0,1,0", "1,0,a 1,0,a").summary.waiting
    == some([Waiting { side: :receiver, since: 0, cycles: 2 }])
}

test "a beat that was accepted or withdrawn at the end isn't waiting" {
  trace = each("1,0,a 1,1,a", "1,0,a 0,0,a", "1,0,a 0,1,a")
  expect not json.encode(audit_of(trace, trace)).contains("waiting")
}

// README.md tells the operator to allow for this. test/run.sh tries the longest trace.
fn fits_its_allowance(sender: Str, receiver: Str) -> Bool {
  (report, pair_size) = (audit_of(sender, receiver), sender.size + receiver.size)
  pair_size + json.encode(report).size + report.findings_csv().size <= pair_size * 25 + 4000
}

test "a pair, its report and its findings take at most 25 times the pair, and 4 KB" (
  sender: List<(Bool, Bool, Bool)>,
  receiver: List<(Bool, Bool, Bool)>,
) {
  texts = [sender, receiver].map(rows => {
    rows.map(((valid, ready, bit)) => "{Int(valid)},{Int(ready)},{Int(bit)}").join(" ")
  })

  expect fits_its_allowance(texts[0], texts[1])
}

test "so do short pairs of one-digit payloads that are all corrupted, and flags with wide diffs" {
  count = each(1, 9, 10, 11, 100)
  texts = ["xz0123456", "789abcdef"].map(digits => {
    List.filled_by(count, at => "1,1,{Char(digits[at % 9])}").join(" ")
  })

  expect fits_its_allowance(texts[0], texts[1])

  stalls = "1,0,1 1,0,{"f".repeat(33)} ".repeat(count)
  expect fits_its_allowance(stalls, stalls)
}

// The numbers of matched, dropped and duplicated beats.
fn Report.counts(self) -> (Int, Int, Int) {
  (@summary.matched, @summary.dropped, @summary.duplicated)
}

fn Report.sent_payloads(self) -> List<Text> { @beats.sent.map(fate => copy fate.payload()) }

fn Report.received_payloads(self) -> List<Text> { @beats.received.map(fate => copy fate.payload()) }

test "a beat that arrives with an unknown digit after a zero isn't clean" {
  report = audit_of("1,1,004 1,1,005 1,1,006", "1,1,004 1,1,0x5 1,1,006")
  expect not report.summary.is_clean and report.counts() == (2, 1, 1)
  expect report.received_payloads() == ["4", "x5", "6"]
  expect report.summary.first_findings == [
    Finding {
      side: :sender,
      cycle: 1,
      fault: :dropped,
      cause: :corrupted,
      payload: "5",
      other_cycle: 1,
      other_payload: "x5",
      diff: "x0",
    },
    Finding {
      side: :receiver,
      cycle: 1,
      fault: :duplicated,
      cause: :corrupted,
      payload: "x5",
      other_cycle: 1,
      other_payload: "5",
      diff: "x0",
    },
  ]
}

test "a stalled payload that gains an unknown digit has changed" {
  report = audit_of("1,0,005 1,1,0x5", "1,1,005")
  expect report.sender_flags.payload_changes
    == [PayloadChange { cycle: 1, before: "5", after: "x5" }]
  expect report.counts() == (0, 1, 1)
}

test "one side may be prefixed and the other plain" {
  report = audit_of("valid,ready,payload 0,0,0 1,1,0x0A 1,1,0X1f", "1,1,a 1,1,001F")
  expect report.summary.is_clean
  expect report.sent_payloads() == ["a", "1f"] and report.received_payloads() == ["a", "1f"]
}

test "a later, idle cycle can be all that shows a trace to be plain" {
  report = audit_of("1,1,005", "1,1,0x5 0,1,000")
  expect report.received_payloads() == ["x5"] and report.counts() == (0, 1, 1)

  // README.md gives this limit.
  expect audit_of("1,1,005", "1,1,0x5").summary.is_clean
}

test "an unknown digit after a prefix matches one in plain hex" {
  report = audit_of("1,1,0x004 1,1,0x0x5", "1,1,004 1,1,0x5")
  expect report.summary.is_clean
  expect report.sent_payloads() == ["4", "x5"] and report.received_payloads() == ["4", "x5"]
}

// README.md warns that the first of these is clean.
test "an x or a z matches itself, and nothing else" {
  expect audit_of_beats("xx zz", "xx zz").summary.is_clean

  summary = audit_of_beats("xx", "zz").summary
  expect summary.causes == CauseCounts { ..no_causes, corrupted: 1 }
  expect summary.first_findings.map(it => it.diff) == ["xx", "xx"]
  expect summary.bad_bits == List.filled_by(8, bit => BadBit { bit, rose: 0, fell: 0, unknown: 1 })
}

// README.md warns of this: `b` arrived once, and one lost `c` and one repeated `c` would also do.
test "where payloads repeat, the fewest faults are reported" {
  report = audit_of("1,1,c 1,1,c 1,1,c 1,1,b 1,1,c", "1,1,c 1,1,c 1,1,b 1,1,c 1,1,c")
  expect report.counts() == (4, 1, 1)
  expect report.summary.first_findings == [
    Finding {
      side: :sender,
      cycle: 3,
      fault: :dropped,
      cause: :reordered,
      payload: "b",
      other_cycle: 2,
      other_payload: "b",
    },
    Finding {
      side: :receiver,
      cycle: 2,
      fault: :duplicated,
      cause: :reordered,
      payload: "b",
      other_cycle: 3,
      other_payload: "b",
    },
  ]
}

test "a summary counts corrupted pairs once, and names their bad bits" {
  report = audit_of_beats("a1 2 b3 104 c5 7f", "a1 12 b3 14 c5 7x")
  expect report.counts() == (3, 3, 3)
  expect report.summary.causes == CauseCounts { ..no_causes, corrupted: 3 }
  expect report.summary.bad_bits?.map(it => it.bit) == some([4, 0, 1, 2, 3, 8])
  expect json.encode(report.summary)
    .contains(`"bad_bits":[{"bit":4,"rose":2,"fell":0,"unknown":0},{"bit":0,`)
}

test "a summary counts each cause, and only corrupted beats have bad bits" {
  eight = "1 2 3 4 5 6 7 8"
  (sender, receiver, counts): (Text, Text, CauseCounts) = each(
    ("a b c d e f", "a b a b c e", CauseCounts { ..no_causes, repeated: 2, lost: 1, trailing: 1 }),
    ("a b c", "a a c", CauseCounts { ..no_causes, lost: 1, repeated: 1 }),
    ("a {eight}", "{eight} a", CauseCounts { ..no_causes, reordered: 1 }),
    ("a {eight} 9", "{eight} 9 a", CauseCounts { ..no_causes, lost: 1, unexpected: 1 }),
    ("{eight} 9", "{eight} 9 2", CauseCounts { ..no_causes, repeated: 1 }),
    ("{eight} 9", "{eight} 9 1", CauseCounts { ..no_causes, unexpected: 1 }),
    ("a b c", "a", CauseCounts { ..no_causes, trailing: 2 }),
  )

  summary = audit_of_beats(sender, receiver).summary
  expect summary.causes == counts and summary.bad_bits == some([]) and not summary.is_clean
}

test "beats that trail a corrupted pair add no bad bits" {
  summary = audit_of_beats("10 20 30 40", "11 21").summary
  expect summary.causes == CauseCounts { ..no_causes, corrupted: 2, trailing: 2 }
  expect summary.bad_bits == some([BadBit { bit: 0, rose: 2, fell: 0, unknown: 0 }])
}

test "a payload change adds no bad bits" {
  expect audit_of_beats("1,0,5 0,0,7 a b c", "a f c 9").summary.bad_bits
    == some([BadBit { bit: 2, rose: 1, fell: 0, unknown: 0 }])
}

test "a bit that's stuck high over 1,000 wide beats is the one bad bit" {
  var rng = random.new(1)
  sent = List.filled_by(1000, _ => rng.below(1 << 32))
  hit = sent.count(it => (it & 0x2000) == 0)
  summary = audit_of_beats(
    sent.map(it => it.hex(8)).join(" "),
    sent.map(it => (it | 0x2000).hex(8)).join(" "),
  ).summary
  expect summary.causes == CauseCounts { ..no_causes, corrupted: hit }
  expect summary.bad_bits == some([BadBit { bit: 13, rose: hit, fell: 0, unknown: 0 }])
}

// README.md warns of this.
test "a stuck bit in payloads that count upward looks like losses and repeats" {
  summary = audit_of_beats("0 1 2 3 4 5", "1 1 3 3 5 5").summary
  expect summary.causes == CauseCounts { ..no_causes, lost: 3, repeated: 3 }
  expect summary.bad_bits == some([])
}

test "a beat's other is an index, and its finding's is a cycle" {
  report = audit_of_beats("1,0,5 0,0,7 a b c", "a f c 9")
  expect report.beats.sent[1] is :dropped(sent) and sent.other == 1
  expect report.beats.received[1] is :duplicated(received) and received.other == 1
  expect report.summary.first_findings.map(it => it.other_cycle) == [0, none, 1, 3, none]
}

test "a first finding cuts what's over 32 digits, and the report has it in full" {
  zeros = "0".repeat(39)
  report = audit_of_beats("1{zeros}", "8{zeros}")
  cut = "{zeros[..31]}…"
  expect shown_of(report, 0) == ["1{cut}", "8{cut}", "9{cut}", "159"]
  expect shown_of(report, 1) == ["8{cut}", "1{cut}", "9{cut}", "159"]
  expect report.beats.sent[0] is :dropped(sent)
    and sent.payload == "1{zeros}"
    and sent.diff == "9{zeros}"
  expect report.beats.received[0] is :duplicated(received)
    and received.payload == "8{zeros}"
    and received.diff == "9{zeros}"
}

test "32 digits aren't cut, and a diff is of the whole payloads" {
  digits = "123456789abcdef0".repeat(2)
  expect shown_of(audit_of("1,0,{digits} 1,0,0", "")) == ["0", digits, digits]
  expect shown_of(audit_of("1,0,{digits} 1,0,f{digits}", ""))
    == ["f{digits[..31]}…", "0{digits[..31]}…", "f{"0".repeat(31)}…", "131"]
}

test "a first finding with no diff shows the last 32 digits of its payload" {
  digits = "123456789abcdef0".repeat(2)
  expect audit_of("1,1,f{digits}", "").summary.first_findings == [
    Finding { side: :sender, cycle: 0, fault: :dropped, cause: :trailing, payload: "…{digits}" },
  ]
}

const wide = "5a".repeat(32)

// What's sent of a first finding: its payload, the other, the diff and any highest bit.
fn shown_of(report: Report, index: Int = 0) -> List<Text> {
  written = json.parse(json.encode(report.summary))
  finding = written.at("first_findings").item(index)
  digits: List<Text> = ["payload", "other_payload", "diff"].map(name => finding.at(name).text())
  bit = finding.at("highest_bit").opt_int() else return digits
  digits + ["{bit}"]
}

test "a payload change at bit 200 shows the 32 places from there" {
  changed = "{wide[..13]}b{wide[14..]}"
  report = audit_of("1,0,{wide} 1,1,{changed}", "1,1,{changed}")
  expect report.summary.first_findings.size == 1
  expect shown_of(report) == [
    "…b5a5a5a5a5a5a5a5a5a5a5a5a5a5a5a5…",
    "…a5a5a5a5a5a5a5a5a5a5a5a5a5a5a5a5…",
    "10000000000000000000000000000000…",
    "200",
  ]
}

test "a beat that's corrupted at bit 253 shows its first 32 digits, and the file has all 64" {
  arrived = "7{wide[1..]}"
  report = audit_of_beats(wide, arrived)
  expect shown_of(report) == [
    "5a5a5a5a5a5a5a5a5a5a5a5a5a5a5a5a…",
    "7a5a5a5a5a5a5a5a5a5a5a5a5a5a5a5a…",
    "20000000000000000000000000000000…",
    "253",
  ]

  expect report.findings_csv().lines()[1]
    == "sender,0,dropped,corrupted,{wide},0,{arrived},2{"0".repeat(63)}"
}

test "a beat that's corrupted at bit 127 shows its last 32 digits, and no highest bit" {
  expect shown_of(audit_of_beats(wide, "{wide[..32]}d{wide[33..]}")) == [
    "…5a5a5a5a5a5a5a5a5a5a5a5a5a5a5a5a",
    "…da5a5a5a5a5a5a5a5a5a5a5a5a5a5a5a",
    "80000000000000000000000000000000",
  ]
}

test "a short payload is padded to the places that are shown, and an x is four bits" {
  expect shown_of(audit_of_beats("5", "x" + "0".repeat(32))) == [
    "00000000000000000000000000000000…",
    "x0000000000000000000000000000000…",
    "x0000000000000000000000000000000…",
    "131",
  ]
}

type Width = Int where 0 <= it <= 70

// The payloads have `above` and `below` digits in common, on either side of their own.
test "wherever two payloads differ, each first finding shows it" (
  above: Width,
  below: Width,
  one: List<Digit>,
  other: List<Digit>,
  seed: u32,
) {
  var rng = random.new(u64(seed))
  common: List<Digit> = List.filled_by(above + below, _ => rng.below(18))
  [a, b] = [one, other].map(own => payload_of(common[..above] + own + common[above..]))
    else panic("there are two")
  if a == b { return }

  // Each side has a payload change, and then its half of a corrupted pair.
  report = audit_of("1,0,{b} 1,1,{a}", "1,0,{a} 1,1,{b}")
  expect report.summary.first_findings.size == 4
  for index, finding in report.summary.first_findings {
    digits = [finding.payload, finding.other_payload].map(it => (it else "").trim_prefix("…"))
    expect digits[0] != digits[1]
    expect (finding.diff else "").bytes.any(mark => mark is '1'..='9' | 'a'..='f' | 'x')
    expect shown_of(report, index)
      == if index < 2 { models.shown(a, b) } else { models.shown(b, a) }
  }
}

const header = "side,cycle,fault,cause,payload,other_cycle,other_payload,diff"

fn file_of(lines: [Text]) -> Text { "{header}\n" + lines.map(line => "{line}\n").join("") }

test "the file has a line for each flag and each unmatched beat" {
  expect audit_of_beats("1,0,5 0,0,7 a b c", "a f c 9").findings_csv() == file_of([
    "sender,1,payload_changed,,7,0,5,2",
    "sender,1,valid_withdrawn,,5,,,",
    "sender,3,dropped,corrupted,b,1,f,4",
    "receiver,1,duplicated,corrupted,f,3,b,4",
    "receiver,3,duplicated,unexpected,9,,,",
  ])
}

test "a clean audit's file is the header alone" {
  expect audit_of_beats("1,0,a a b", "a b").findings_csv() == file_of([])
}

test "the file has wide payloads and diffs in full" {
  zeros = "0".repeat(39)
  expect audit_of_beats("1{zeros}", "8{zeros}").findings_csv() == file_of([
    "sender,0,dropped,corrupted,1{zeros},0,8{zeros},9{zeros}",
    "receiver,0,duplicated,corrupted,8{zeros},0,1{zeros},9{zeros}",
  ])
}

fn random_trace(edit rng: random.Rng) -> List<models.Signals> {
  payloads: List<Text> = ["0", "1", "6", "a", "1x", "z", "f0", "100"]
  List.filled_by(
    rng.below(60),
    _ => (rng.below(5) > 0, rng.below(4) > 0, copy payloads[rng.below(8)]),
  )
}

// A summary's first findings as they're sent, in the form of the file's lines.
fn lines_in(summary: Summary) -> List<Text> {
  written = json.parse(json.encode(summary))
  written.at("first_findings").items().map(finding => {
    fields: List<Text> = header.split(',').map(name => {
      field = finding.at(name)
      if field.as_int() is some(number) { "{number}" } else { field.as_text() else "" }
    })

    fields.join(",")
  })
}

// The model is only told which beats were matched.
test "the file, the first findings and the counts of causes agree with the model" (seed: u32) {
  var rng = random.new(u64(seed))
  (sender, receiver) = (random_trace(edit rng), random_trace(edit rng))
  cycles = [sender, receiver].map(trace => trace.map(((valid, ready, payload)) => Cycle {
    valid,
    ready,
    payload,
  }))

  report = audit(cycles[0], cycles[1])

  var sent =
    report.beats.sent.map(it => ModelBeat { payload: it.payload(), is_matched: it is :matched(_) })
  var received = report.beats.received.map(it => ModelBeat {
    payload: it.payload(),
    is_matched: it is :matched(_),
  })

  models.give_causes(edit sent, edit received)
  at_sender = models.file_lines("sender", sender, sent, receiver)
  at_receiver = models.file_lines("receiver", receiver, received, sender)

  expect report.findings_csv() == file_of(at_sender + at_receiver)
  expect lines_in(report.summary) == at_sender.first_items(10) + at_receiver.first_items(10)
  expect report.summary.causes == CauseCounts {
    reordered: received.count(it => it.cause == "reordered"),
    repeated: received.count(it => it.cause == "repeated"),
    corrupted: received.count(it => it.cause == "corrupted"),
    lost: sent.count(it => it.cause == "lost"),
    trailing: sent.count(it => it.cause == "trailing"),
    unexpected: received.count(it => it.cause == "unexpected"),
  }
}
