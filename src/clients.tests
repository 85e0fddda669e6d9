// What the scenes use to play an engineer.
import multipart
import server/scenarios { Reply, TestClient, anonymous, as_user, becomes_true }

pub fn sign_up(name: Str) -> TestClient { enter("/join", name) }

pub fn log_in(name: Str) -> TestClient { enter("/login", name) }

fn enter(path: Str, name: Str) -> TestClient {
  as_user(name).with_login(anonymous().post(path, "name={name}&password={name}+password", :form))
}

pub fn post_form(client: TestClient, parts: [multipart.Part]) -> Reply {
  form = multipart.encode(parts) catch _ { panic("a test built a bad form") }
  client.with_header("content-type", form.content_type)
    .call_with_bytes("POST", "/audits", form.body)
}

pub fn upload(client: TestClient, name: Str, sender: Str, receiver: Str) -> Reply {
  post_form(client, [
    :field("name", name),
    :file("sender", "tx.csv", "text/csv", sender),
    :file("receiver", "rx.csv", "text/csv", receiver),
  ])
}

// Whether the audit at this path is done within a minute.
pub fn gets_done(client: TestClient, path: Str) -> Bool {
  becomes_true(1m, () => client.get(path).text_at("status") == "done")
}

pub fn path_of(uploaded: Reply) -> Text { "/audits/{uploaded.text_at("id")}" }
