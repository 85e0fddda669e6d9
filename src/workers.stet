// Runs audits in the background.
//
// The store says which audits are queued, and one task hands each of those to the work queue, in
// the order they were uploaded. The work queue is only in memory, so a restart just hands them over
// again.
import codec
import cores
import error
import json
import runtime
import sha256
import tasks
import server/attachments { File }
import server/http
import server/private_rows { Private }
import server/rules
import server/saved_state { Operator, Tx }
import server/store
import server/work_queue
import ./access
import ./reports { Summary }
import ./state { Audit, AuditKey, State, Status, TracePair, database }
import ./traces { Cycle }

const worker_count = 4
const retry_wait = 10s

// The largest pair takes a few seconds.
const audit_limits = tasks.Limits { cpu: :total(2m) }

// An audit is in the queue at most once, so the store fills up before this does.
const queue_capacity = 1 << 40

locked port AuditQueue = work_queue.Queue<AuditKey, ()>

pub fn add_background_work(edit router: http.Router<Text>) {
  database.background(edit router, operator => {
    with AuditQueue = work_queue.new(queue_capacity) {
      _ = tasks.all(
        () => hand_over_queued(),
        () => tasks.each_index(worker_count, _ => {
          work_queue.worker(AuditQueue, key => work_on(operator, key))
        }),
      )
    }
  })
}

// Each engineer is a tenant of the work queue, which gives its tenants turns.
fn hand_over_queued() {
  var last_id = "", tenants = Map<Text, Int>()
  while tasks.yield_now() {
    news = database.watch(state => state.next_queued(last_id) is not none)
    if not news.key.wait_until(() => news.is_due()) { return }

    key = database.state().next_queued(last_id) else continue
    (engineer, id) = key
    next_tenant = tenants.size + 1
    runtime.set_tenant(tenants.get_or_insert(engineer, next_tenant))
    work_queue.add(AuditQueue, key)
    last_id = id
  }
}

// An audit that can't be finished now, as when the disk is full, goes to the back of the queue.
fn work_on(operator: Operator, key: AuditKey) {
  finish(operator, key) catch e {
    Log.line("audit {key.1} will be tried again: {e}")
    if tasks.sleep(retry_wait) is :woke { work_queue.add(AuditQueue, key) }
  }
}

fn finish(operator: Operator, key: AuditKey) {
  tasks.isolated(
    limits: audit_limits,
    () => run_audit(operator, key),
  ) catch tasks.StopReport(stop) {
    match stop.reason {
      :memory | :canceled | :shutdown => fail error.other("it was stopped: {stop.reason}")

      // The same traces would stop it again.
      :panic | :cpu => database.change(rules.no_caller(), (state, tx) => {
        tx.log_after_commit("audit {key.1} was stopped: {stop.reason}")
        save_status(edit state, edit tx, operator, key, _ => :failed)
      })
    }
  }
}

fn run_audit(operator: Operator, key: AuditKey) {
  // It may have been deleted while it waited, or finished by a try whose save seemed to fail.
  pair = store.read_state(database.state(), state => access.inputs_for_worker(state, operator, key))
    else return
  written = cores.compute(() => Frozen.of(write_report(pair)))
    else fail error.unavailable("it was canceled")

  attachments.create_many(
    rules.no_caller(),
    key.0,
    database.upload_folder(),
    [written.json.bytes, written.csv.bytes],
    database,
    (state, tx, files) => {
      save_status(
        edit state,
        edit tx,
        operator,
        key,
        audit => written.status_of(audit, files[0], files[1]),
      )
    },
  )
}

// The hashes are those of the bytes that were audited.
data WrittenReport {
  summary: Summary,
  json: Text,
  csv: Text,
  sender_sha256: Text,
  receiver_sha256: Text,
}

fn write_report(pair: TracePair) -> WrittenReport {
  report = reports.audit(parse_stored(pair.sender), parse_stored(pair.receiver))
  WrittenReport {
    summary: report.summary,
    json: json.encode(report),
    csv: report.findings_csv(),
    sender_sha256: codec.hex(sha256.sha256(pair.sender)),
    receiver_sha256: codec.hex(sha256.sha256(pair.receiver)),
  }
}

// A worker audits a copy of the traces. If that isn't what was uploaded, its report would blame the
// engineer's link for our fault.
fn WrittenReport.status_of(self, audit: Audit, report: File, findings: File) -> Status {
  if @sender_sha256 != audit.sender.sha256 or @receiver_sha256 != audit.receiver.sha256 {
    return :failed
  }

  :done_with_findings(summary: @summary, report, findings)
}

fn parse_stored(contents: [u8]) -> List<Cycle> {
  traces.parse(contents) catch _ { panic("a trace was checked before it was stored") }
}

// Does nothing unless the audit is still there, and still queued.
fn save_status(
  edit state: State,
  edit tx: Tx,
  operator: Operator,
  key: AuditKey,
  status_of: fn(Audit) -> Status,
) {
  tx.act_for(operator, key.0)
  audit = access.read_audit(access.writer_for(tx), state.audits.get(key) else return)
    else panic("an audit belongs to the engineer in its key")
  if audit.status is not :queued { return }
  status = status_of(audit)
  if status is :failed { tx.log_after_commit("audit {key.1} failed") }
  state.audits.put(key, Private(tx.user_id, Audit { ..audit, status }))
  state.remove_inputs(key)
}
