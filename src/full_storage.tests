// Sets up scenes in which three audits fill an engineer's storage, so that a fourth needs room.
import server/scenarios { Reply, TestClient }
import ./clients { gets_done, one_beat, path_of, sign_up, upload, with_quota }

pub const quota = 350_000

// A clean pair of this many bytes in all, which is padded with a comment of its own.
pub fn pair(name: Str, bytes: Int) -> (Text, Text) {
  ("#{name}".pad_end(bytes - 2 * one_beat.size - 1, '.') + "\n" + one_beat, one_beat)
}

pub fn send(client: TestClient, name: Str, make_room: Str?, bytes: Int = 100_000) -> Reply {
  (sender, receiver) = pair(name, bytes)
  upload(client, name, sender, receiver, make_room)
}

// Returns the id of a new audit, once it's done.
pub fn add_done(client: TestClient, name: Str) -> Text {
  reply = send(client, name, none)
  expect reply.status() == 202 and gets_done(client, path_of(reply))
  reply.text_at("id")
}

// The scenario is given Ann, and the ids of her audits A, B and C, which are done.
pub fn with_three_audits(scenario: fn(TestClient, [Text])) {
  with_quota(quota, () => {
    ann = sign_up("ann")
    scenario(ann, [add_done(ann, "A"), add_done(ann, "B"), add_done(ann, "C")])
  })
}
