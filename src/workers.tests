import sim
import system { FakeDisk }
import server/attachments { fake_file }
import server/saved_state_disk

with Fs, Disk, FileInfo, FileControl = FakeDisk.new()

// No upload can cause this, so the test saves a trace that the upload route would have refused.
test "an audit that panics is marked as failed, and its pair may be uploaded again" {
  sim.allow_panics(1)
  var opened = saved_state_disk.open_in(database, "data")
  operator = opened.operator()
  key: AuditKey = ("ann", "1")
  audit = Audit {
    name: "",
    uploaded_at: Moment.epoch(),
    sender: fake_file(),
    receiver: fake_file(),
  }

  with saved_state.Store = edit opened {
    database.change(rules.no_caller(), (state, tx) => {
      tx.act_for(operator, "ann")
      state.audits.insert(key, Private("ann", audit))
      state.add_inputs(key, "?", "")
    })

    finish(operator, key)
    audits = database.state().audits
    expect audits.get(key) == Private("ann", Audit { ..audit, status: :failed })
    expect audits.find(it => it.upload, audit.upload_key("ann")) is none
  }
}
