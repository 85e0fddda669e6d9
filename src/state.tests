// These tests break each rule in `State.rules` on purpose. The routes never do, so nothing else
// would notice if a rule were weakened or removed.
import system { FakeDisk }
import server/attachments { fake_file }
import server/saved_state_disk

// Returns whether the rules let `user_id` make this edit, starting from a State in which Ann has
// one audit.
fn is_allowed(user_id: Str, make_edit: fn(edit State)) -> Bool {
  var before = State {}
  add_audit(edit before, "ann", 0)
  var after = copy before, tx = saved_state.fake_tx(user_id, Moment.epoch())
  make_edit(edit after)
  saved_state.run_rules(before, after, edit tx)
  tx.broken_rule is none
}

fn new_audit(number: Int) -> Audit {
  Audit {
    name: "run {number}",
    uploaded_at: Moment.epoch(),
    sender: fake_file(),
    receiver: fake_file(),
  }
}

fn add_audit(edit state: State, owner: Str, number: Int) {
  state.audits.put((owner, "{number}"), Private(owner, new_audit(number)))
  state.add_inputs((owner, "{number}"), "", "")
}

fn remove_audit(edit state: State, owner: Str) {
  state.audits.remove((owner, "0"))
  state.remove_inputs((owner, "0"))
}

test "an engineer can change only their own audits" {
  expect is_allowed("ann", state => remove_audit(edit state, "ann"))
  expect not is_allowed("bo", state => remove_audit(edit state, "ann"))
  expect not is_allowed("bo", state => add_audit(edit state, "ann", 1))
}

test "an audit belongs to the engineer who uploaded it" {
  audit = Private("ann", new_audit(1))
  expect not is_allowed("bo", state => {
    add_audit(edit state, "bo", 1)
    state.audits.put(("bo", "1"), audit)
  })
}

test "the only edit to an audit is to finish it" {
  (queued, failed) = (new_audit(0), Audit { ..new_audit(0), status: :failed })
  expect may_edit(queued, failed)
  expect not may_edit(failed, queued)
  expect not may_edit(queued, Audit { ..failed, sender: fake_file("1,1,a") })

  done = Audit { ..queued, status: :done(reports.audit([], []).summary, fake_file()) }
  expect may_edit(queued, done)
  expect not may_edit(done, failed)
}

fn may_edit(was: Audit, now: Audit) -> Bool {
  var before = State {}
  before.audits.put(("ann", "0"), Private("ann", was))
  var after = copy before, tx = saved_state.fake_tx("ann", Moment.epoch())
  after.audits.put(("ann", "0"), Private("ann", now))
  if now.status is :queued { after.add_inputs(("ann", "0"), "", "") }
  saved_state.run_rules(before, after, edit tx)
  tx.broken_rule is none
}

test "an audit has its inputs exactly while it's queued" {
  (queued, failed) = (new_audit(1), Audit { ..new_audit(0), status: :failed })
  expect not is_allowed("ann", state => state.audits.put(("ann", "1"), Private("ann", queued)))
  expect not is_allowed("ann", state => state.audits.put(("ann", "0"), Private("ann", failed)))
  expect not is_allowed("ann", state => state.audits.remove(("ann", "0")))
}

test "an engineer has at most 10,000 audits" {
  expect is_allowed("ann", state => for i in 1..10_000 { add_audit(edit state, "ann", i) })
  expect not is_allowed("ann", state => for i in 1..10_001 { add_audit(edit state, "ann", i) })
}

test "a removed member's audits are deleted, and nobody else's are" {
  var state = State {}, tx = saved_state.fake_tx("ann", Moment.epoch())
  for owner in ["ann", "bo"] { add_audit(edit state, owner, 0) }
  state.remove_member(edit tx, "ann")
  expect state.audits.size() == 1 and state.audits.has(("bo", "0"))
  expect state.inputs.size() == 1 and state.inputs.has(("bo", "0", 0))
}

test "a worker reads traces back whole, on either side of a piece's size"
    with Fs, Disk, FileInfo, FileControl = FakeDisk.new() {
  opened = saved_state_disk.open_in(database, "data")
  var state = State {}
  sender = List.filled_by(each(0, 262_143, 262_144, 600_000), at => u8(at % 251))
  receiver = List.filled_by(each(1, 262_145), at => u8(at % 241))
  state.add_inputs(("ann", "1"), sender, receiver)
  state.add_inputs(("ann", "10"), "another", "pair")
  operator = opened.operator()
  expect access.inputs_for_worker(state, operator, ("ann", "1")) == TracePair { sender, receiver }

  state.remove_inputs(("ann", "1"))
  expect access.inputs_for_worker(state, operator, ("ann", "1")) is none
  expect state.inputs.size() == 1
}
