import system { FakeDisk }
import server/attachments { fake_file }
import server/private_rows { Private }
import server/saved_state
import server/saved_state_disk
import ./access
import ./reports
import ./state { Audit, Status, database }

fn ended(id: Str, bytes: Size) -> Share { Share { id, bytes, is_queued: false } }

fn queued(id: Str, bytes: Size) -> Share { Share { id, bytes, is_queued: true } }

fn chosen(shares: [Share], excess: Int) -> Text? {
  choose(shares, excess).map(found => found.map(share => share.id).join(" "))
}

test "the oldest go first, whatever their sizes, until there's just enough room" {
  shares = [ended("a", 2), ended("b", 0), ended("c", 9), ended("d", 0)]
  expect chosen(shares, each(-1, 0)) == ""
  expect chosen(shares, each(1, 2)) == "a"
  expect chosen(shares, each(3, 11)) == "a b c"
  expect chosen(shares, 12) is none
}

test "a queued audit is passed over, and frees nothing" {
  shares = [queued("a", 5), ended("b", 5), queued("c", 5), ended("d", 5)]
  expect chosen(shares, 5) == "b"
  expect chosen(shares, 10) == "b d"
  expect chosen(shares, 11) is none
}

test "with no audits, there's only room if there already was" {
  expect chosen([], 0) == ""
  expect chosen([], 1) is none
}

// No scene has an audit that failed, or one from before there were findings files.
test "each kind of audit frees just its own files, and a queued one is passed over"
    with Fs, Disk, FileInfo, FileControl = FakeDisk.new() {
  (summary, report) = (reports.audit([], []).summary, fake_file("1234"))
  statuses: List<Status> = [
    :queued,
    :failed,
    :done_before_causes(summary, report),
    :done_with_findings(summary, report, fake_file("12345678")),
  ]

  var state = with saved_state.Store = saved_state_disk.open_in(database, "data") {
    copy database.state().value
  }

  for number, status in statuses {
    (sender, receiver) = (fake_file("1"), fake_file("12"))
    audit = Audit { name: "{number}", uploaded_at: Moment.epoch(), sender, receiver, status }
    state.audits.put(("ann", "{number}"), Private("ann", audit))
  }

  (excess, count) = each((3, 1), (4, 2), (10, 2), (11, 3), (25, 3), (26, 0))
  viewer = access.writer_for(saved_state.fake_tx("ann", Moment.epoch()))
  deleted = make_room(edit state, viewer, excess, may_delete: true)
  expect deleted == if count > 0 { some(List.filled_by(count, at => "{at + 1}")) } else { none }
  expect state.audits.size() == 4 - count and state.audits.has(("ann", "0"))
}
