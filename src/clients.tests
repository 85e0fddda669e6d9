// What the scenes use to play an engineer.
import multipart
import server/scenarios { Reply, TestClient, anonymous, as_user }

pub fn sign_up(name: Str) -> TestClient { enter("/join", name) }

pub fn log_in(name: Str) -> TestClient { enter("/login", name) }

fn enter(path: Str, name: Str) -> TestClient {
  as_user(name).with_login(anonymous().post(path, "name={name}&password={name}+password", :form))
}

pub fn post_form(client: TestClient, parts: [multipart.Part]) -> Reply {
  form = multipart.encode(parts)
  client.with_header("content-type", form.content_type)
    .call_with_bytes("POST", "/audits", form.body)
}

pub fn upload(client: TestClient, name: Str, sender: Str, receiver: Str) -> Reply {
  post_form(client, [
    :field("name", name),
    :file("sender", "tx.csv", "text/csv", sender),
    :file("receiver", "rx.csv", "text/csv", receiver),
  ])
}
