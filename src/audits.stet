// The routes for each engineer's audits.
import error
import json { Json }
import multipart
import server/attachments
import server/http { Accepted, Reply, Request, Response, SignedIn }
import server/private_rows { Private }
import server/verbs { Verbs }
import ./access
import ./state { Audit, AuditName, database }
import ./traces

const max_trace_bytes = 16 << 20

// Room for two traces, and for the rest of the form.
const max_upload_bytes = 2 * max_trace_bytes + 65_536

pub fn add_routes(edit router: http.Router<Text>) {
  router.with(http.Options { max_body: max_upload_bytes, time_limit: 10m, cpu: 2s }, group => {
    group.write("POST /audits", upload)
  })
}

// Responses have their own type, so that a field added to the stored Audit isn't sent to clients by
// accident.
data AuditView is Json { id: Text, name: Text, uploaded_at: Moment }

fn view(id: Str, audit: Audit) -> AuditView {
  AuditView { id, name: audit.name, uploaded_at: audit.uploaded_at }
}

fn upload(caller: SignedIn<Text>, request: Request, form: multipart.Form) -> Response {
  name = error.check_field("name", AuditName.of(form.fields.get("name") else ""), "is too long")
  pair = [trace_in(request, form, "sender"), trace_in(request, form, "receiver")]
  folder = database.upload_folder()
  attachments.create_many(caller, caller.id, folder, pair, database, (state, tx, files) => {
    viewer = access.writer_for(tx)
    id = tx.new_id()
    audit = Audit { name, uploaded_at: tx.now, sender: files[0], receiver: files[1] }
    state.audits.insert(viewer.key(id), Private(tx.user_id, audit))
    Accepted(view(id, audit)).respond()
  })
}

// A trace that can't be read is refused now, while the engineer is still there to hear of it.
fn trace_in(request: Request, form: multipart.Form, field: Literal) -> [u8] {
  file = form.file(field) else fail error.bad_request("the {field} trace is missing")
  if file.content.size > max_trace_bytes {
    fail error.new(413, "the {field} trace is over {max_trace_bytes} bytes")
  }

  request.compute(() => {
    _ = traces.parse(file.content) catch line {
      fail error.bad_request("line {line.number} of the {field} trace: {line.problem.reason}")
    }
  })

  file.content
}
