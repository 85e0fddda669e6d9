// Scenes about uploads that make room for themselves.
import json
import multipart
import server/scenarios { Reply, TestClient, kill, start }
import ./clients { gets_done, path_of, post_form, sign_up }
import ./main

const quota = 350_000

// What a clean pair's report and findings file add to it.
const result_bytes = 569

const one_beat = "1,1,a\n"

// A clean pair of this many bytes in all, which is padded with a comment of its own.
fn pair(name: Str, bytes: Int) -> (Text, Text) {
  ("#{name}".pad_end(bytes - 2 * one_beat.size - 1, '.') + "\n" + one_beat, one_beat)
}

fn send_traces(client: TestClient, name: Str, make_room: Str?, traces: (Text, Text)) -> Reply {
  var parts: List<multipart.Part> = [
    :field("name", name),
    :file("sender", "tx.csv", "text/csv", traces.0),
    :file("receiver", "rx.csv", "text/csv", traces.1),
  ]

  if make_room is some(value) { parts.push(:field("make_room", value)) }
  post_form(client, parts)
}

fn send(client: TestClient, name: Str, make_room: Str?, bytes: Int = 100_000) -> Reply {
  send_traces(client, name, make_room, pair(name, bytes))
}

// Returns the id of a new audit, once it's done.
fn add_done(client: TestClient, name: Str) -> Text {
  reply = send(client, name, none)
  expect reply.status() == 202 and gets_done(client, path_of(reply))
  reply.text_at("id")
}

// The names of a client's audits, newest first.
fn listed(client: TestClient) -> Text {
  audits = json.parse(client.get("/audits").body)
  audits.at("audits").items().map(audit => audit.at("name").text()).join(" ")
}

fn deleted_by(reply: Reply) -> List<Text> { json.decode<List<Text>>(reply.json_at("deleted")) }

fn has_deleted_field(reply: Reply) -> Bool { reply.body.contains(`"deleted"`) }

fn is_over_quota(reply: Reply) -> Bool {
  reply.status() == 403 and reply.text_at("error") == "over_quota" and not has_deleted_field(reply)
}

fn with_server(scenario: fn()) {
  scenarios.run(main.main, settings: ["QUOTA_BYTES={quota}"], scenario)
}

// The scenario is given Ann, and the ids of her audits A, B and C, which are done.
fn with_three_audits(scenario: fn(TestClient, [Text])) {
  with_server(() => {
    ann = sign_up("ann")
    scenario(ann, [add_done(ann, "A"), add_done(ann, "B"), add_done(ann, "C")])
  })
}

const files = ["sender", "receiver", "report", "findings"]

test "an upload that doesn't ask to make room deletes nothing" with scenarios {
  with_three_audits((ann, _) => {
    expect is_over_quota(send(ann, "D", none))
    expect is_over_quota(send(ann, "D", "false"))
    for value in ["yes", "", "on", "1", "TRUE", "true "] {
      expect send(ann, "D", value).status() == 400
      expect send(ann, "A", value).status() == 400
    }

    expect listed(ann) == "C B A"

    fits = send(ann, "small", each(none, some("false")), 100)
    expect fits.status() == 202 and not has_deleted_field(fits)
  })
}

test "an upload makes room by deleting the oldest audit, and says so" with scenarios {
  with_three_audits((ann, ids) => {
    reply = send(ann, "D", "true")
    expect reply.status() == 202 and deleted_by(reply) == [ids[0]]
    expect reply.text_at("name") == "D" and reply.text_at("status") == "queued"
    expect ann.get("/audits/{ids[0]}").status() == 404
    expect files.all(file => ann.get("/audits/{ids[0]}/{file}").status() == 404)
    expect listed(ann) == "D C B"

    path = path_of(reply)
    expect gets_done(ann, path) and ann.get(path).json_at("summary.is_clean") == "true"
    expect not has_deleted_field(ann.get(path)) and not has_deleted_field(ann.get("/audits"))

    again = send(ann, "D", "true")
    expect again.status() == 200 and path_of(again) == path and deleted_by(again).is_empty()

    plain = send(ann, "D", each(none, some("false")))
    expect plain.status() == 200 and plain.body == ann.get(path).body
  })
}

test "an upload stops deleting as soon as it fits, to the byte" with scenarios {
  (bytes, count, left) = each(
    (48_293, 0, "D C B A"),
    (48_294, 1, "D C B"),
    (148_862, 1, "D C B"),
    (148_863, 2, "D C"),
    (200_000, 2, "D C"),
    (350_000, 3, "D"),
  )

  with_three_audits((ann, ids) => {
    expect files.sum(file => ann.get("/audits/{ids[0]}/{file}").body.size) == 100_000 + result_bytes
    reply = send(ann, "D", "true", bytes)
    expect reply.status() == 202 and deleted_by(reply) == ids[..count]
    expect listed(ann) == left
  })
}

test "an upload that's refused or repeated deletes nothing" with scenarios {
  with_three_audits((ann, ids) => {
    expect is_over_quota(send(ann, "D", "true", 350_001))

    bad_line = send_traces(ann, "D", "true", (pair("D", 100_000).0, "1,1,g\n"))
    expect bad_line.status() == 400 and not has_deleted_field(bad_line)

    again = send(ann, "A", "true")
    expect again.status() == 200 and again.text_at("id") == ids[0] and deleted_by(again).is_empty()
    expect listed(ann) == "C B A"
  })
}

test "making room leaves another engineer's older audit alone, and outlasts a restart"
    with scenarios {
  with_server(() => {
    (ann, bob) = (sign_up("ann"), sign_up("bob"))
    bobs = "/audits/{add_done(bob, "older")}"
    before = bob.get(bobs).body
    ids = [add_done(ann, "A"), add_done(ann, "B"), add_done(ann, "C")]
    expect deleted_by(send(ann, "D", "true")) == [ids[0]]

    kill()
    start(["QUOTA_BYTES={quota}"])
    expect ann.get("/audits/{ids[0]}").status() == 404 and listed(ann) == "D C B"
    expect bob.get(bobs).body == before
    expect files.sum(file => bob.get("{bobs}/{file}").body.size) == 100_000 + result_bytes
  })
}
