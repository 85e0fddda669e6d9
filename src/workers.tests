import sim
import system { FakeDisk }
import server/attachments { fake_file }
import server/saved_state_disk

with Fs, Disk, FileInfo, FileControl = FakeDisk.new()

const uploaded_sender = "1,1,a\n1,1,b\n"
const uploaded_receiver = "1,1,a\n"

// Has a worker finish an audit from this copy of its traces, and returns whether the audit failed.
// No upload can make a copy that's wrong, so this saves the rows itself.
fn fails_from_copy(sender: Str, receiver: Str) -> Bool {
  var opened = saved_state_disk.open_in(database, "data")
  operator = opened.operator()
  key: AuditKey = ("ann", "1")
  audit = Audit {
    name: "",
    uploaded_at: Moment.epoch(),
    sender: fake_file(uploaded_sender),
    receiver: fake_file(uploaded_receiver),
  }

  with saved_state.Store = edit opened {
    database.change(rules.no_caller(), (state, tx) => {
      tx.act_for(operator, "ann")
      state.audits.insert(key, Private("ann", audit))
      state.add_inputs(key, sender, receiver)
    })

    finish(operator, key)
    audits = database.state().audits
    expect audits.get(key) != Private("ann", audit)
    has_failed = audits.get(key) == Private("ann", Audit { ..audit, status: :failed })

    // A pair may be uploaded afresh only if its audit failed.
    expect (audits.find(it => it.upload, audit.upload_key("ann")) is none) == has_failed
    has_failed
  }
}

test "an audit that panics is marked as failed, and its pair may be uploaded again" {
  sim.allow_panics(1)
  expect fails_from_copy("?", "")
}

test "an audit is done if its worker's copy is what was uploaded" {
  expect not fails_from_copy(uploaded_sender, uploaded_receiver)
}

test "an audit fails if its worker's copy is cut short, changed or swapped" {
  (sender, receiver) = each(
    ("1,1,a\n", uploaded_receiver),
    (uploaded_sender, "1,1,b\n"),
    (uploaded_receiver, uploaded_sender),
  )

  expect fails_from_copy(sender, receiver)
}
