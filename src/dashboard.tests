// No upload can make an audit fail, so no scene sees this.
test "a failed audit's card asks for the traces again, and has no report" {
  failed = AuditView {
    id: "1",
    name: "",
    uploaded_at: Moment.epoch(),
    status: :failed,
    summary: none,
  }

  html = card(failed).text()
  expect html.contains("<h2>Unnamed</h2>") and html.contains("Please upload the traces again.")
  expect not html.contains("Queued") and not html.contains("/report")
}

test "each cause is shown with its own count" {
  counts = CauseCounts {
    reordered: 2,
    repeated: 3,
    corrupted: 4,
    lost: 5,
    trailing: 1,
    unexpected: 6,
  }

  expect causes_in_words(counts) == [
    "reordered 2",
    "repeated 3",
    "corrupted 4",
    "lost 5",
    "unexpected 6",
    "trailing 1 (it may still have been on its way)",
  ]
}

test "a bit is shown with each way that it went wrong" {
  expect bit_in_words(BadBit { bit: 7, rose: 1, fell: 2, unknown: 3 })
    == "bit 7 (rose 1, fell 2, unknown 3)"
}
