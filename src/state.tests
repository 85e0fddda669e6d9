// These tests break each rule in `State.rules` on purpose. The routes never do, so nothing else
// would notice if a rule were weakened or removed.
import system { FakeDisk }
import server/attachments { fake_file }
import server/saved_state_disk

// Returns the first rule that stops `user_id` from making this edit. It names the rule, since
// several may refuse one edit, and would hide it if the first were weakened.
fn rule_broken(before: State, user_id: Str, make_edit: fn(edit State)) -> Text? {
  var after = copy before, tx = saved_state.fake_tx(user_id, Moment.epoch())
  make_edit(edit after)
  saved_state.run_rules(before, after, edit tx)
  tx.broken_rule.map(broken => "{broken.text()}")
}

// The same, starting from a State in which Ann has one audit, whose inputs are in two pieces.
fn refusal(user_id: Str, make_edit: fn(edit State)) -> Text? {
  var before = State {}
  add_audit(edit before, "ann", 0)
  before.inputs.put(("ann", "0", 1), piece("ann", ""))
  rule_broken(before, user_id, make_edit)
}

fn piece(owner: Str, sender: Str) -> Private<TracePair> {
  Private(owner, TracePair { sender: copy sender.bytes, receiver: [] })
}

fn new_audit(number: Int) -> Audit {
  Audit {
    name: "run {number}",
    uploaded_at: Moment.epoch(),
    sender: fake_file(),
    receiver: fake_file(),
  }
}

fn add_audit(edit state: State, owner: Str, number: Int) {
  state.audits.put((owner, "{number}"), Private(owner, new_audit(number)))
  state.add_inputs((owner, "{number}"), "", "")
}

fn remove_audit(edit state: State, owner: Str) {
  state.audits.remove((owner, "0"))
  state.remove_inputs((owner, "0"))
}

test "an engineer can change only their own audits" {
  rule = "an engineer can change only their own audits"
  expect refusal("ann", state => remove_audit(edit state, "ann")) is none
  expect refusal("bo", state => remove_audit(edit state, "ann")) == rule
  expect refusal("bo", state => add_audit(edit state, "ann", 1)) == rule
}

test "an audit belongs to the engineer who uploaded it" {
  audit = Private("ann", new_audit(1))
  broken = refusal("bo", state => {
    add_audit(edit state, "bo", 1)
    state.audits.put(("bo", "1"), audit)
  })

  expect broken == "an audit belongs to the engineer who uploaded it"
}

test "the only edit to an audit is to finish it" {
  rule = "the only edit to an audit is to finish it"
  (queued, failed) = (new_audit(0), Audit { ..new_audit(0), status: :failed })
  expect refusal_of_edit(queued, failed) is none
  expect refusal_of_edit(failed, queued) == rule
  expect refusal_of_edit(queued, Audit { ..failed, sender: fake_file("1,1,a") }) == rule

  summary = reports.audit([], []).summary
  done = Audit { ..queued, status: :done_with_findings(summary, fake_file(), fake_file()) }
  expect refusal_of_edit(queued, done) is none
  expect refusal_of_edit(done, failed) == rule

  done_earlier = Audit { ..queued, status: :done_before_causes(summary, fake_file()) }
  expect refusal_of_edit(done_earlier, failed) == rule
  expect refusal_of_edit(done_earlier, done) == rule
}

fn refusal_of_edit(was: Audit, now: Audit) -> Text? {
  var before = State {}
  before.audits.put(("ann", "0"), Private("ann", was))
  rule_broken(before, "ann", state => {
    state.audits.put(("ann", "0"), Private("ann", now))
    if now.status is :queued { state.add_inputs(("ann", "0"), "", "") }
  })
}

test "an audit has its inputs exactly while it's queued" {
  rule = "an audit has its inputs exactly while it's queued"
  (queued, failed) = (new_audit(1), Audit { ..new_audit(0), status: :failed })
  expect refusal("ann", state => state.audits.put(("ann", "1"), Private("ann", queued))) == rule
  expect refusal("ann", state => state.audits.put(("ann", "0"), Private("ann", failed))) == rule
  expect refusal("ann", state => state.audits.remove(("ann", "0"))) == rule

  one_piece_left = refusal("ann", state => {
    state.audits.remove(("ann", "0"))
    state.inputs.remove(("ann", "0", each(0, 1)))
  })

  expect one_piece_left == rule
}

test "a piece comes with its audit, and stays as it is until that ends" {
  rule = "a piece comes with its audit, and stays as it is until that ends"
  user = each("ann", "bo")
  broken = refusal(user, state => match each(0, 1, 2) {
    0 => state.inputs.remove(("ann", "0", each(0, 1)))
    1 => state.inputs.put(("ann", "0", each(0, 1, 2)), piece("ann", "1,1,a"))
    else => state.inputs.put((user, "no such audit", 0), piece(user, ""))
  })

  expect broken == rule

  wrong_owner = refusal(user, state => {
    add_audit(edit state, user, 1)
    state.inputs.put((user, "1", 0), piece("cy", ""))
  })

  expect wrong_owner == rule
}

const one_audit_rule =
  "a change touches at most one audit, apart from ended ones that an upload deletes"

test "a change touches at most one audit" {
  broken = refusal("ann", state => {
    add_audit(edit state, "ann", 1)
    if each(false, true) {
      add_audit(edit state, "ann", 2)
    } else {
      remove_audit(edit state, "ann")
    }
  })

  expect broken == one_audit_rule
}

test "only an upload deletes several audits, and only its engineer's that have ended" {
  var before = State {}
  for number in 0..2 {
    before.audits.put(("ann", "{number}"), Private("ann", Audit {
      ..new_audit(number),
      status: :failed,
    }))
  }

  (user, uploads, expected) = each(
    ("ann", 1, none),
    ("ann", 0, some(one_audit_rule)),
    ("ann", 2, some(one_audit_rule)),
    ("bo", 1, some("an engineer can change only their own audits")),
  )

  broken = rule_broken(before, user, state => {
    for number in 0..2 { state.audits.remove(("ann", "{number}")) }
    for number in 2..2 + uploads { add_audit(edit state, user, number) }
  })

  expect broken == expected
}

test "an engineer has at most 10,000 audits" {
  var before = State {}
  for i in 1..10_000 { add_audit(edit before, "ann", i) }
  expect rule_broken(before, "ann", state => add_audit(edit state, "ann", 10_000)) is none

  add_audit(edit before, "ann", 10_000)
  expect rule_broken(before, "ann", state => add_audit(edit state, "ann", 10_001))
    == "You have too many audits. Delete some first."
}

test "a removed member's audits are deleted, and nobody else's are" {
  var state = State {}, tx = saved_state.fake_tx("ann", Moment.epoch())
  for owner in ["ann", "bo"] { add_audit(edit state, owner, 0) }
  add_audit(edit state, "ann", 1)
  expect state.clean_up_member(edit tx, "ann")
  expect not state.clean_up_member(edit tx, "ann")
  expect state.audits.size() == 1 and state.audits.has(("bo", "0"))
  expect state.inputs.size() == 1 and state.inputs.has(("bo", "0", 0))
}

test "a worker reads traces back whole, on either side of a piece's size"
    with Fs, Disk, FileInfo, FileControl = FakeDisk.new() {
  opened = saved_state_disk.open_in(database, "data")
  var state = State {}
  sender = List.filled_by(each(0, 262_143, 262_144, 600_000), at => u8(at % 251))
  receiver = List.filled_by(each(1, 262_145), at => u8(at % 241))
  state.add_inputs(("ann", "1"), sender, receiver)
  state.add_inputs(("ann", "10"), "another", "pair")
  operator = opened.operator()
  expect access.inputs_for_worker(state, operator, ("ann", "1")) == TracePair { sender, receiver }

  state.remove_inputs(("ann", "1"))
  expect access.inputs_for_worker(state, operator, ("ann", "1")) is none
  expect state.inputs.size() == 1
}
