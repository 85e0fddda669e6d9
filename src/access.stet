// Who may do what: an engineer may do anything with their own audits, and nothing with another's.
// Handlers look inside rows only through these functions, and don't test the caller themselves.
import server/private_rows { Reader }
import server/saved_state { Tx }
import ./state { AuditKey }

// Who is asking. The field is private, so that handlers can't read a row themselves.
pub check Viewer { reader: Reader }

// Who a change is for, which a handler can't set.
pub fn writer_for(tx: Tx) -> Viewer {
  claim result.reader.owner == tx.user_id

  Viewer { reader: private_rows.read_as(tx.user_id) }
}

// The engineer whose audits the viewer works with.
pub fn Viewer.engineer(self) -> Str { @reader.owner }

pub fn Viewer.key(self, id: Str) -> AuditKey { (@engineer(), id) }
