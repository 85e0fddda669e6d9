// The routes that upload, list, show, delete and watch an engineer's audits.
import error
import format { Flat }
import json { Json }
import multipart
import settings
import server/attachments
import server/http { Accepted, Reply, Request, Response, SignedIn }
import server/private_rows { Private }
import server/updates
import server/verbs { Verbs }
import ./access
import ./reports { Summary }
import ./room
import ./state { Audit, database }
import ./upload_form { UploadForm }

// Saving a pair can't yield. It takes 50 ms for the largest ordinary pair, but a second for one
// that's all line feeds, which the store's journal has to escape. This allows ten times that.
const max_upload_cpu = 10s

// How much an engineer's files may take before their uploads are refused.
pub data Quota { bytes: Int }

pub fn add_routes(edit router: http.Router<Text>) {
  upload_limits = http.Options {
    max_body: upload_form.max_bytes,
    time_limit: 10m,
    cpu: max_upload_cpu,
  }

  router.with(upload_limits, group => group.write("POST /audits", upload))

  router.read("GET /audits", list)
  router.read("GET /audits/:id", show)
  router.write("DELETE /audits/:id", delete)
  router.stream("GET /events", watch)
}

// Responses have their own type, so that a field added to the stored Audit isn't sent to clients by
// accident.
pub data AuditView is Json {
  id: Text,
  name: Text,
  uploaded_at: Moment,
  status: StatusName,
  summary: Summary?,
}

pub type StatusName = queued | done | failed

fn view(id: Str, audit: Audit) -> AuditView {
  (status, summary): (StatusName, Summary?) = match audit.outcome() {
    :queued => (:queued, none)
    :done(summary, _, _) => (:done, summary)
    :failed => (:failed, none)
  }

  AuditView { id, name: audit.name, uploaded_at: audit.uploaded_at, status, summary }
}

fn upload(caller: SignedIn<Text>, request: Request, parts: multipart.Form) -> Response {
  form = upload_form.read(request, parts)
  pair = [form.sender, form.receiver]
  quota = settings.Given<Quota>.get()
  folder = database.upload_folder()
  attachments.create_many(caller, caller.id, folder, pair, database, (state, tx, files) => {
    viewer = access.writer_for(tx)
    audit = Audit { name: form.name, uploaded_at: tx.now, sender: files[0], receiver: files[1] }

    // A client that got no reply can safely send its upload again.
    if state.audits.find(it => it.upload, audit.upload_key(tx.user_id)) is some(((_, id), _)) {
      return http.json_of(200, answer_to(form, id, access.audit(state, viewer, id), deleted: []))
    }

    // The new audit is queued, so it can't be deleted here. A failure takes it out again.
    id = tx.new_id()
    state.audits.insert(viewer.key(id), Private(tx.user_id, audit))
    excess = tx.files.bytes_used_by(tx.user_id) + pair.sum(trace => trace.size) - quota.bytes
    deleted = room.make_room(edit state, viewer, excess, may_delete: form.asks_to_make_room)
      else fail error.forbidden(
        "Your storage is full. Delete some audits first.",
        code: "over_quota",
      )

    state.add_inputs(viewer.key(id), form.sender, form.receiver)
    Accepted(answer_to(form, id, audit, deleted)).respond()
  })
}

data Uploaded is Json { audit: Flat<AuditView>, deleted: List<Text>? = none }

// Only an upload that asked to make room is told what it deleted, even if that was nothing.
fn answer_to(form: UploadForm, id: Str, audit: Audit, deleted: List<Text>) -> Uploaded {
  answer = Uploaded { audit: Flat(view(id, audit)) }
  if form.asks_to_make_room { Uploaded { ..answer, deleted } } else { answer }
}

pub type PageSize = Int where 1 <= it <= 200
pub data Wanted is http.Query { from: Text = "", limit: PageSize = 50 }

pub data AuditList { audits: List<AuditView>, next: Text? }
AuditList is Json { writes_null = true }

// The newest comes first.
pub fn list(caller: SignedIn<Text>, request: Request, wanted: Wanted) -> AuditList {
  database.read(request, state => {
    viewer = access.viewer_for(caller)
    rows = state.audits.all().under(viewer.engineer()).reversed()
    page = rows.page(wanted.from, wanted.limit, ((_, id), stored) => {
      view(id, try access.read_audit(viewer, stored))
    })

    AuditList { audits: page.items, next: page.next }
  })
}

pub fn find(caller: SignedIn<Text>, request: Request, id: Str) -> Audit {
  database.read(request, state => access.audit(state, access.viewer_for(caller), id))
}

fn show(caller: SignedIn<Text>, request: Request, id: Str) -> AuditView {
  view(id, find(caller, request, id))
}

// An audit's files go with its row.
fn delete(caller: SignedIn<Text>, request: Request, id: Str) -> Response {
  database.write(request, caller, (state, tx) => {
    viewer = access.writer_for(tx)
    _ = access.audit(state, viewer, id)  // This fails unless the viewer has such an audit.
    state.audits.remove(viewer.key(id))
    state.remove_inputs(viewer.key(id))
    http.empty(204)
  })
}

// Sends an event named "changed" at once, and again whenever one of the caller's audits is added,
// finished or deleted.
fn watch(caller: SignedIn<Text>, edit out: http.Stream, request: Request) {
  updates.notify_on_change(request, caller.id, edit out, () => {
    some(database.state().revision(caller.id))
  })
}
