// The test behind each rule in `State.rules`, in the same order. Each compares the State before a
// change with the State after it.
part of state

const max_audits_per_engineer = 10_000

fn changes_only_own_audits(before: State, after: State, engineer: Str) -> Bool {
  after.audits.all_changes(before.audits, ((owner, _), _, _) => owner == engineer)
}

// An audit's owner decides who can read it.
fn names_true_owner(before: State, after: State, engineer: Str) -> Bool {
  after.audits.all_new_values(before.audits, row => row.owner, owner => owner == engineer)
}

fn edits_only_to_finish(before: State, after: State, writer: Viewer) -> Bool {
  after.audits.all_changes(before.audits, (_, old_row, new_row) => {
    (some(old_audit), some(new_audit)) = (old_row, new_row) else return true
    was = access.read_audit(writer, old_audit) else return false
    now = access.read_audit(writer, new_audit) else return false
    was == now or was == Audit { ..now, status: :queued }
  })
}

fn has_inputs_while_queued(before: State, after: State, writer: Viewer) -> Bool {
  after.audits.all_changes(before.audits, (key, _, row) => {
    has_inputs = after.inputs.count_under(key) > 0
    stored = row else return not has_inputs
    has_inputs == (access.read_audit(writer, stored)?.status is some(:queued))
  })
}

fn keeps_pieces_fixed(before: State, after: State) -> Bool {
  after.inputs.all_changes(before.inputs, ((owner, id, _), old_piece, new_piece) => {
    (was, now) = (before.audits.get((owner, id)), after.audits.get((owner, id)))
    if new_piece is some(piece) {
      old_piece is none and was is none and now is not none and piece.owner == owner
    } else {
      was != now
    }
  })
}

// What a change did to one audit.
type AuditChange = added | edited | deleted_while_queued | deleted_once_ended

// Every other writer waits for a change, and the largest pair's pieces take about half a second. An
// audit that has ended has none, so an upload may delete any number of those to make room.
fn may_go_together(changes: [AuditChange]) -> Bool {
  is_upload =
    changes.count(it => it is :added) == 1 and changes.all(it => it is :added | :deleted_once_ended)
  changes.size <= 1 or is_upload
}

// A table shows its changed rows only to a test, so this passes them all and lists them.
fn audit_changes(before: State, after: State, writer: Viewer) -> List<AuditChange> {
  var changes = List<AuditChange>()
  _ = after.audits.all_changes(before.audits, (_, old_row, new_row) => {
    changes.push(change_between(old_row, new_row, writer))
    true
  })

  changes
}

fn change_between(
  old_row: Private<Audit>?,
  new_row: Private<Audit>?,
  writer: Viewer,
) -> AuditChange {
  stored = old_row else return :added
  if new_row is not none { return :edited }
  has_ended = access.read_audit(writer, stored) is some(was) and was.status is not :queued
  if has_ended { :deleted_once_ended } else { :deleted_while_queued }
}

fn is_within_audit_limit(before: State, after: State, engineer: Str) -> Bool {
  count = after.audits.count_under(engineer)
  count <= max_audits_per_engineer or count <= before.audits.count_under(engineer)
}
