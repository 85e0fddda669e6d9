import server/attachments { fake_file }

// No upload can make an audit fail, so no scene sees this.
test "a failed audit is shown as failed, with no summary" {
  (sender, receiver) = (fake_file(), fake_file())
  audit = Audit { name: "", uploaded_at: Moment.epoch(), sender, receiver, status: :failed }
  expect json.encode(view("1", audit))
    == `{"id":"1","name":"","uploaded_at":"1970-01-01T00:00:00.000Z","status":"failed"}`
}
