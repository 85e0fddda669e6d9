// What the scenes use to run the server, and to play an engineer.
import json
import multipart
import server/scenarios { Reply, TestClient, anonymous, as_user, becomes_true }
import ./main

// Two traces of one cycle.
pub const one_beat = "1,1,a\n"
pub const idle = "0,0,0\n"

pub fn with_server(scenario: fn()) { scenarios.run(main.main, scenario) }

pub fn with_quota(bytes: Int, scenario: fn()) {
  scenarios.run(main.main, settings: ["QUOTA_BYTES={bytes}"], scenario)
}

pub fn sign_up(name: Str) -> TestClient { enter("/join", name) }

pub fn log_in(name: Str) -> TestClient { enter("/login", name) }

fn enter(path: Str, name: Str) -> TestClient {
  as_user(name).with_login(anonymous().post(path, "name={name}&password={name}+password", :form))
}

pub fn post_form(client: TestClient, parts: [multipart.Part]) -> Reply {
  form = multipart.encode(parts) catch _ { panic("a test built a bad form") }
  client.with_header("content-type", form.content_type)
    .call_with_bytes("POST", "/audits", form.body)
}

pub fn trace_parts(sender: Str, receiver: Str, label: Str = "text/csv") -> List<multipart.Part> {
  [:file("sender", "tx.csv", label, sender), :file("receiver", "rx.csv", label, receiver)]
}

pub fn upload(
  client: TestClient,
  name: Str,
  sender: Str,
  receiver: Str,
  make_room: Str? = none,
) -> Reply {
  var parts = trace_parts(sender, receiver)
  parts.insert(0, :field("name", name))
  if make_room is some(value) { parts.push(:field("make_room", value)) }
  post_form(client, parts)
}

// Whether the audit at this path is done within a minute.
pub fn gets_done(client: TestClient, path: Str) -> Bool {
  becomes_true(1m, () => client.get(path).text_at("status") == "done")
}

pub fn path_of(uploaded: Reply) -> Text { "/audits/{uploaded.text_at("id")}" }

// The names of a client's audits, newest first.
pub fn listed(client: TestClient) -> Text {
  audits = json.parse(client.get("/audits").body)
  audits.at("audits").items().map(audit => audit.at("name").text()).join(" ")
}

pub fn deleted_by(reply: Reply) -> List<Text> { json.decode<List<Text>>(reply.json_at("deleted")) }
