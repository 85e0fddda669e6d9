// Scenes about an upload's text fields, whose parts some clients give a file name.
import server/scenarios { Reply, TestClient }
import ./clients {
  deleted_by, listed, path_of, post_form, sign_up, trace_parts, upload, with_server,
}
import ./full_storage { pair, with_three_audits }

type Field = name | make_room

table Label | header: Str {
  missing   | ""
  plain     | "content-type: text/plain\r\n"
  binary    | "content-type: application/octet-stream\r\n"
  utf_8     | "content-type: text/plain; charset=utf-8\r\n"
  latin_1   | "content-type: text/plain; charset=ISO-8859-1\r\n"
  utf_16    | "content-type: text/plain; charset=utf-16\r\n"
}

type Value = yes | no | letters(NearLimit) | accents | text(Text) | bytes(List<u8>)
type NearLimit = Int where 199 <= it <= 201

fn Value.content(self) -> List<u8> {
  match self {
    :yes => copy "true".bytes
    :no => copy "false".bytes
    :letters(count) => "n".repeat(count).into_bytes()
    :accents => "é".repeat(100).into_bytes()
    :text(text) => copy text.bytes
    :bytes(bytes) => bytes
  }
}

data DrawnPart { field: Field, label: Label, value: Value, has_file_name: Bool }
type DrawnParts = List<DrawnPart> where it.size <= 3

const boundary = "5d41402abc4b2a76"

// multipart.encode can't label a field, give it bytes that aren't UTF-8, or leave a file name
// empty.
fn raw_part(field: Str, file_name: Str?, content: [u8], label: Label = :missing) -> List<u8> {
  named: Text = if file_name is some(it) { "; filename={it}" } else { "" }
  head = "--{boundary}\r\ncontent-disposition: form-data; name={field}{named}\r\n{label.header}\r\n"
  concat([head, content, "\r\n"])
}

fn raw_trace(side: Str) -> List<u8> { raw_part(side, "trace", "1,1,a") }

fn post_raw(client: TestClient, parts: [u8]) -> Reply {
  client.with_header("content-type", "multipart/form-data; boundary={boundary}")
    .call_with_bytes("POST", "/audits", concat([parts, "--{boundary}--\r\n"]))
}

fn send(client: TestClient, parts: [DrawnPart]) -> Reply {
  fields = parts.flat_map(it => {
    file_name: Str? = if it.has_file_name { "part" } else { none }
    raw_part(it.field.name, file_name, it.value.content(), it.label)
  })

  post_raw(client, raw_trace("sender") + raw_trace("receiver") + fields)
}

// What an answer shows of the two fields.
fn outcome(reply: Reply) -> (Int, Text?, Bool) {
  name: Text? = if reply.status() == 202 { reply.text_at("name") } else { none }
  (reply.status(), name, reply.body.contains(`"deleted":[]`))
}

test "a file name makes no difference to any field, however it's labeled or repeated" (
  parts: DrawnParts,
) with scenarios {
  with_server(() => {
    as_fields = parts.map(it => DrawnPart { ..it, has_file_name: false })
    as_files = parts.map(it => DrawnPart { ..it, has_file_name: true })
    expected = outcome(send(sign_up("ann"), as_fields))
    expect outcome(send(sign_up("bo"), as_files)) == expected
    expect outcome(send(sign_up("cy"), parts)) == expected
  })
}

test "a name is read in the charset that its part is labeled with" with scenarios {
  with_server(() => {
    value = Value.bytes([0x63, 0x61, 0x66, 0xe9])
    name = DrawnPart { field: :name, label: :latin_1, value, has_file_name: each(false, true) }
    expect outcome(send(sign_up("ann"), [name])) == (202, "café", false)
  })
}

test "a field that's sent twice is refused, whichever parts have a file name" with scenarios {
  with_server(() => {
    first = DrawnPart {
      field: each(Field.all),
      label: :missing,
      value: :yes,
      has_file_name: each(false, true),
    }

    second = DrawnPart { ..first, has_file_name: each(false, true) }
    expect send(sign_up("ann"), [first, second]).status() == 400
  })
}

test "a make_room that's a file of over 200 bytes is called too long" with scenarios {
  (size, message) = each((200, "make_room must be true or false"), (201, "make_room: is too long"))
  with_server(() => {
    file = DrawnPart {
      field: :make_room,
      label: :missing,
      value: :letters(size),
      has_file_name: true,
    }

    expect send(sign_up("ann"), [file]).text_at("message") == message
  })
}

// This is what a browser sends when no file is chosen.
fn unchosen(field: Str) -> List<u8> { raw_part(field, `""`, "") }

test "a part with an empty file name and no bytes counts as not sent" with scenarios {
  with_server(() => {
    ann = sign_up("ann")
    traces = raw_trace("sender") + raw_trace("receiver")
    reply = post_raw(ann, traces + unchosen("name") + unchosen("make_room"))
    expect reply.status() == 202 and reply.text_at("name") == ""
    expect not reply.body.contains("deleted")

    half = post_raw(ann, unchosen("sender") + raw_trace("receiver"))
    expect half.status() == 400 and half.text_at("message") == "the sender trace is missing"
    expect post_raw(ann, traces + raw_part("make_room", "m", "")).status() == 400
  })
}

// Sends D as a client does that gives every part a file name.
fn send_as_files(client: TestClient, name: [u8], make_room: Str) -> Reply {
  (sender, receiver) = pair("D", 100_000)
  var parts = trace_parts(sender, receiver, label: "")
  parts.push(:file("name", "name", "", name))
  parts.push(:file("make_room", "make_room", "", make_room))
  post_form(client, parts)
}

test "an upload is named and makes room though every part has a file name" with scenarios {
  with_three_audits((ann, ids) => {
    expect send_as_files(ann, "nightly", "yes").status() == 400
    expect send_as_files(ann, "n".repeat(201), "true").status() == 400
    expect send_as_files(ann, [0xff], "true").status() == 400
    expect listed(ann) == "C B A"

    reply = send_as_files(ann, "nightly", "true")
    expect reply.status() == 202 and reply.text_at("name") == "nightly"
    expect deleted_by(reply) == [ids[0]]

    (sender, receiver) = pair("D", 100_000)
    again = upload(ann, "nightly", sender, receiver, make_room: "true")
    expect again.status() == 200 and path_of(again) == path_of(reply)
  })
}
