// Who may do what: an engineer may do anything with their own audits, and nothing with another's.
// Handlers look inside rows only through these functions, and don't test the caller themselves.
import error
import server/http
import server/private_rows { Private, Reader }
import server/saved_state { Operator, Tx }
import ./state { Audit, AuditKey, State, TracePair }

// Who is asking. The field is private, so that handlers can't read a row themselves.
pub check Viewer { reader: Reader }

pub fn viewer_for(caller: http.SignedIn<Text>) -> Viewer {
  claim result.reader.owner == caller.id

  Viewer { reader: private_rows.read_as(caller.id) }
}

// Who a change is for, which a handler can't set.
pub fn writer_for(tx: Tx) -> Viewer {
  claim result.reader.owner == tx.user_id

  Viewer { reader: private_rows.read_as(tx.user_id) }
}

// The engineer whose audits the viewer works with.
pub fn Viewer.engineer(self) -> Str { @reader.owner }

pub fn Viewer.key(self, id: Str) -> AuditKey { (@engineer(), id) }

// Returns none if the viewer may not see this audit. Lists call this for each row.
pub fn read_audit(viewer: Viewer, stored: Private<Audit>) -> Audit? {
  claim if result is not none { stored.owner == viewer.reader.owner }

  stored.read(viewer.reader)
}

// Someone else's audit gets 404, as if it didn't exist.
pub fn audit(state: State, viewer: Viewer, id: Str) -> Audit {
  stored = error.found(state.audits.get(viewer.key(id)))
  error.found(read_audit(viewer, stored))
}

// A worker may read anyone's inputs, which are gone once their audit is finished. No route has an
// Operator.
pub fn inputs_for_worker(state: State, _operator: Operator, key: AuditKey) -> TracePair? {
  if not state.inputs.has((key.0, key.1, 0)) { return none }

  var whole = TracePair { sender: [], receiver: [] }
  for row in state.inputs.all().under(key) {
    stored = row.value()
    piece = stored.read(private_rows.read_as(key.0)) else panic("a piece is its audit's owner's")
    whole.sender.extend(piece.sender)
    whole.receiver.extend(piece.receiver)
  }

  whole
}
