import system { FakeDisk }
import server/attachments { fake_file }
import server/private_rows { Private }
import server/saved_state
import server/saved_state_disk
import ./state { Status }

// No upload can make an audit fail, so no scene sees this.
test "a failed audit is shown as failed, with no summary" {
  (sender, receiver) = (fake_file(), fake_file())
  audit = Audit { name: "", uploaded_at: Moment.epoch(), sender, receiver, status: :failed }
  expect json.encode(view("1", audit))
    == `{"id":"1","name":"","uploaded_at":"1970-01-01T00:00:00.000Z","status":"failed"}`
}

// No scene has an audit that failed, or one from before there were findings files.
test "each kind of audit frees just its own files, and a queued one is passed over"
    with Fs, Disk, FileInfo, FileControl = FakeDisk.new() {
  (summary, report) = (reports.audit([], []).summary, fake_file("1234"))
  statuses: List<Status> = [
    :queued,
    :failed,
    :done(summary, report),
    :done_with_findings(summary, report, fake_file("12345678")),
  ]

  var state = with saved_state.Store = saved_state_disk.open_in(database, "data") {
    copy database.state().value
  }

  for number, status in statuses {
    (sender, receiver) = (fake_file("1"), fake_file("12"))
    audit = Audit { name: "{number}", uploaded_at: Moment.epoch(), sender, receiver, status }
    state.audits.put(("ann", "{number}"), Private("ann", audit))
  }

  (excess, count) = each((3, 1), (4, 2), (10, 2), (11, 3), (25, 3), (26, 0))
  viewer = access.writer_for(saved_state.fake_tx("ann", Moment.epoch()))
  deleted = make_room(edit state, viewer, excess, may_delete: true)
  expect deleted == if count > 0 { some(List.filled_by(count, at => "{at + 1}")) } else { none }
  expect state.audits.size() == 4 - count and state.audits.has(("ann", "0"))
}
