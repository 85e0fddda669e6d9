// Reads the form that an upload sends, and refuses one that can't be audited.
import error
import multipart
import server/http { Request }
import ./state { AuditName, max_name_bytes }
import ./traces

const max_trace_bytes = 16 << 20

// A `make_room` that's sent as a larger file is called too long, without being read.
const max_make_room_bytes = 200

// Room for two traces, and for the rest of the form.
pub const max_bytes = 2 * max_trace_bytes + 65_536

pub data UploadForm { name: AuditName, asks_to_make_room: Bool, sender: [u8], receiver: [u8] }

// If several fields are bad, the client is told about the first of them in this order.
pub fn read(request: Request, form: multipart.Form) -> UploadForm {
  UploadForm {
    name: name_in(request, form),
    asks_to_make_room: asks_to_make_room(request, form),
    sender: trace_in(request, form, "sender"),
    receiver: trace_in(request, form, "receiver"),
  }
}

fn name_in(request: Request, form: multipart.Form) -> AuditName {
  name = text_in(request, form, "name", max_name_bytes) else ""
  error.check_field("name", AuditName.of(name), "is too long")
}

fn asks_to_make_room(request: Request, form: multipart.Form) -> Bool {
  value = text_in(request, form, "make_room", max_make_room_bytes) else "false"
  if value is not ("true" | "false") { fail error.bad_request("make_room must be true or false") }
  value == "true"
}

// Some clients give every part a file name, and multipart then leaves its bytes as they are. So
// such a part is read again without one, by a field's rules for charsets.
fn text_in(request: Request, form: multipart.Form, field: Literal, max_file_bytes: Size) -> Text? {
  value = form.fields.get(field)
  file = form.file(field) else return value
  if value is not none {
    fail error.bad_request("{field}: it was sent more than once")
  }

  // The largest part would be too much to read again.
  if file.content.size > max_file_bytes { fail error.bad_request("{field}: is too long") }

  boundary = request.media_type_parameter("boundary") else panic("a form has a boundary")
  unnamed = concat([
    "--{boundary}\r\ncontent-disposition: form-data; name={field}\r\n",
    "content-type: {file.header.client_content_type}\r\n\r\n",
    file.content,
    "\r\n--{boundary}--",
  ])

  multipart.read_with_files(request.header("content-type"), unnamed).fields.get(field)
}

// A trace that can't be read is refused now, while the engineer is still there to hear of it.
fn trace_in(request: Request, form: multipart.Form, field: Literal) -> [u8] {
  file = form.file(field) else fail error.bad_request("the {field} trace is missing")
  if file.content.size > max_trace_bytes {
    fail error.new(413, "the {field} trace is over {max_trace_bytes} bytes")
  }

  request.compute(() => {
    cycles = traces.parse(file.content) catch line {
      fail error.bad_request("line {line.number} of the {field} trace: {line.problem.reason}")
    }

    // This isn't left to `parse`, since a worker may have an empty trace from an earlier version.
    if cycles.is_empty() { fail error.bad_request("the {field} trace has no cycles") }
  })

  file.content
}
