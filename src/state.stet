// The stored data, and the rules that it follows. Rows are kept in memory, and each change is
// synced to a log on disk before its response is sent. Traces are files beside that log.
import server/attachments { File }
import server/private_rows { Private }
import server/saved_state { Tx }
import server/store
import ./access { Viewer }
import ./reports { Summary }

part state_rules

pub const max_name_bytes = 200

pub type AuditName = Text where it.size <= max_name_bytes

// An audit is `queued` until it ends, whether or not a worker has begun it. `report` is a
// reports.Report in JSON, and `findings` is CSV. Only an earlier version wrote
// `done_before_causes`, so read a done audit through `Audit.outcome`, which covers both.
pub type Status =
  | queued
  | done_before_causes(summary: Summary, report: File)
  | failed
  | done_with_findings(summary: Summary, report: File, findings: File)

// That version saved its rows under this name.
pub Status is store.Row { done_before_causes as "done" }

pub data Audit {
  name: AuditName,
  uploaded_at: Moment,
  sender: File,
  receiver: File,
  status: Status = :queued,
}

// A Status as a client knows it. `findings` is none only in an audit that finished before there
// were causes.
pub type Outcome =
  | queued
  | failed
  | done(summary: read Summary, report: read File, findings: read File?)

pub fn Audit.outcome(self) -> Outcome {
  match @status {
    :queued => :queued
    :failed => :failed
    :done_with_findings(summary, report, findings) => :done(summary, report, findings)
    :done_before_causes(summary, report) => :done(summary, report, findings: none)
  }
}

// What an audit counts toward its owner's quota.
pub fn Audit.file_bytes(self) -> Size {
  @sender.blob.size + @receiver.blob.size + match @outcome() {
    :queued | :failed => 0
    :done(_, report, findings) => report.blob.size + (findings?.blob.size else 0)
  }
}

// Both traces, or a piece of each.
pub data TracePair { sender: List<u8>, receiver: List<u8> }

// A row of over 1 MB holds up the store while it's written.
const piece_bytes = 256 << 10

// An audit's owner, and its id.
pub type AuditKey = (Text, Text)

// Two uploads by one engineer are the same if they have the same name and the same traces.
pub type UploadKey = (Text, Text, Text, Text)

pub fn Audit.upload_key(self, owner: Str) -> UploadKey {
  (owner, @name, @sender.sha256, @receiver.sha256)
}

pub data AuditIndexes { queued: store.Index<Text>, upload: store.Index<UploadKey> }

pub AuditIndexes is store.Indexes<AuditKey, Private<Audit>> {
  fn add_keys(edit self, key: AuditKey, stored: Private<Audit>) {
    audit = stored.read_for_index(@queued)
    if audit.status is :queued { @queued.add(key.1) }

    // A pair whose audit failed may be uploaded afresh.
    if audit.status is not :failed { @upload.add_unique(audit.upload_key(key.0)) }
  }
}

// Any module can find, count, save and remove a `Private` row, but can only look inside one through
// access.stet. So a handler that finds the wrong row can't show it.
pub type State {
  pub audits: store.Table<AuditKey, Private<Audit>, store.InMemory, AuditIndexes> = store.Table(),

  // What a worker reads, for as long as its audit is queued. server/attachments can only send its
  // files to a client, so this is a second copy. It's in pieces, numbered from 0.
  pub inputs: store.Table<(Text, Text, Int), Private<TracePair>, store.OnDisk> = store.Table(),

  // For each engineer, a value that's new after every change to their audits.
  revisions: store.Table<Text, Text> = store.Table(),
}

pub State is store.Tables

pub const database = saved_state.Database<State>.new()

// Returns the first queued audit that was uploaded after the one with this id, whoever owns it.
pub fn State.next_queued(self, id: Str) -> AuditKey? {
  @audits.all_by(it => it.queued).after(id).limit(1).keys().first()
}

pub fn State.add_inputs(edit self, key: AuditKey, sender: [u8], receiver: [u8]) {
  for number, piece in take cut_into_pieces(sender, receiver) {
    @inputs.insert((key.0, key.1, number), Private(key.0, piece))
  }
}

// There's a first piece even if both traces are empty.
fn cut_into_pieces(sender: [u8], receiver: [u8]) -> List<TracePair> {
  claim not result.is_empty()
  claim result.flat_map(piece => piece.sender) == sender
  claim result.flat_map(piece => piece.receiver) == receiver

  var pieces = List<TracePair>()
  for number in 0..max(sender.size, receiver.size) / piece_bytes + 1 {
    piece = TracePair { sender: piece_of(sender, number), receiver: piece_of(receiver, number) }
    pieces.push(piece)
  }

  pieces
}

// This is empty once a trace has ended.
fn piece_of(trace: [u8], number: Int) -> [u8] {
  trace[min(number * piece_bytes, trace.size)..].first_items(piece_bytes)
}

pub fn State.remove_inputs(edit self, key: AuditKey) {
  for piece in @inputs.all().under(key).keys() { @inputs.remove(piece) }
}

pub fn State.revision(self, engineer: Str) -> Text { @revisions.get(engineer) else "" }

// Deletes one of a removed member's audits, and so its files. The library calls it as that member,
// until it returns false.
pub fn State.clean_up_member(edit self, edit tx: Tx, _member_id: Str) -> Bool {
  // A new table won't compile until it's listed here.
  State { audits: _, inputs: _, revisions: _ } = self
  for (key, _) in @audits.remove_range(:under(tx.user_id), limit: 1) { @remove_inputs(key) }
  @revisions.remove(tx.user_id)
  @audits.count_under(tx.user_id) > 0
}

pub State is saved_state.Stored {
  keeps_members = true
  keeps_files = true

  // Doing this here means that no route or worker can forget to tell the engineer's page.
  fn add_to_change(before: State, edit after: State, edit tx: Tx) {
    if has_same_audits(before, after) or tx.members.get(tx.user_id) is none { return }
    revision = tx.new_id()
    after.revisions.put(tx.user_id, revision)
  }

  // This runs after every change, whichever route or worker made it. If a rule is broken, nothing
  // is saved.
  fn rules(before: State, after: State, edit tx: Tx) {
    // A new table won't compile until it's listed here.
    State { audits: _, inputs: _, revisions: _ } = after
    writer = access.writer_for(tx)

    only_own = changes_only_own_audits(before, after, tx.user_id)
    kept_only_own = tx.keeps_rule("an engineer can change only their own audits", only_own)
    proved require kept_only_own

    true_owner = names_true_owner(before, after, tx.user_id)
    kept_true_owner = tx.keeps_rule("an audit belongs to the engineer who uploaded it", true_owner)
    proved require kept_true_owner

    only_finished = edits_only_to_finish(before, after, writer)
    kept_only_finished = tx.keeps_rule("the only edit to an audit is to finish it", only_finished)
    proved require kept_only_finished

    tx.guard_rule(
      "an audit has its inputs exactly while it's queued",
      has_inputs_while_queued(before, after, writer),
    )

    tx.guard_rule(
      "a piece comes with its audit, and stays as it is until that ends",
      keeps_pieces_fixed(before, after),
    )

    tx.guard_rule(
      "a change touches at most one audit, apart from ended ones that an upload deletes",
      may_go_together(audit_changes(before, after, writer)),
    )

    tx.guard_rule(
      "an engineer has at most 10,000 audits",
      is_within_audit_limit(before, after, tx.user_id),
      message: "You have too many audits. Delete some first.",
    )
  }
}

// A test that no changed row can pass holds just when there are none. The store only looks at this
// change's edits, and stops at the first.
fn has_same_audits(before: State, after: State) -> Bool {
  after.audits.all_changes(before.audits, (_, _, _) => false)
}
