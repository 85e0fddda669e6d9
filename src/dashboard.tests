// No upload can make an audit fail, so no scene sees this.
test "a failed audit's card asks for the traces again, and has no report" {
  failed = AuditView {
    id: "1",
    name: "",
    uploaded_at: Moment.epoch(),
    status: :failed,
    summary: none,
  }

  html = card(failed).text()
  expect html.contains("<h2>Unnamed</h2>") and html.contains("Please upload the traces again.")
  expect not html.contains("Queued") and not html.contains("/report")
}
