// Scenes about uploads that make room for themselves.
import tasks
import server/scenarios {
  Reply, TestClient, becomes_true, count_files_containing, day, kill, set_disk_fault, start, wait,
}
import ./clients { deleted_by, gets_done, listed, path_of, sign_up, upload, with_quota }
import ./full_storage { add_done, pair, quota, send, with_three_audits }

// What a clean pair's report and findings file add to it.
const result_bytes = 569

const files = ["sender", "receiver", "report", "findings"]

fn has_deleted_field(reply: Reply) -> Bool { reply.body.contains(`"deleted"`) }

fn is_over_quota(reply: Reply) -> Bool {
  reply.status() == 403 and reply.text_at("error") == "over_quota" and not has_deleted_field(reply)
}

test "an upload that doesn't ask to make room deletes nothing" with scenarios {
  with_three_audits((ann, _) => {
    expect is_over_quota(send(ann, "D", none))
    expect is_over_quota(send(ann, "D", "false"))
    for value in ["yes", "", "on", "1", "TRUE", "true "] {
      expect send(ann, "D", value).status() == 400
      expect send(ann, "A", value).status() == 400
    }

    expect listed(ann) == "C B A"

    fits = send(ann, "small", each(none, some("false")), 100)
    expect fits.status() == 202 and not has_deleted_field(fits)
  })
}

test "an upload makes room by deleting the oldest audit, and says so" with scenarios {
  with_three_audits((ann, ids) => {
    reply = send(ann, "D", "true")
    expect reply.status() == 202 and deleted_by(reply) == [ids[0]]
    expect reply.text_at("name") == "D" and reply.text_at("status") == "queued"
    expect ann.get("/audits/{ids[0]}").status() == 404
    expect files.all(file => ann.get("/audits/{ids[0]}/{file}").status() == 404)
    expect listed(ann) == "D C B"

    path = path_of(reply)
    expect gets_done(ann, path) and ann.get(path).json_at("summary.is_clean") == "true"
    expect not has_deleted_field(ann.get(path)) and not has_deleted_field(ann.get("/audits"))

    again = send(ann, "D", "true")
    expect again.status() == 200 and path_of(again) == path and deleted_by(again).is_empty()

    plain = send(ann, "D", each(none, some("false")))
    expect plain.status() == 200 and plain.body == ann.get(path).body
  })
}

test "an upload stops deleting as soon as it fits, to the byte" with scenarios {
  (bytes, count, left) = each(
    (48_293, 0, "D C B A"),
    (48_294, 1, "D C B"),
    (148_862, 1, "D C B"),
    (148_863, 2, "D C"),
    (200_000, 2, "D C"),
    (350_000, 3, "D"),
  )

  with_three_audits((ann, ids) => {
    expect files.sum(file => ann.get("/audits/{ids[0]}/{file}").body.size) == 100_000 + result_bytes
    reply = send(ann, "D", "true", bytes)
    expect reply.status() == 202 and deleted_by(reply) == ids[..count]
    expect listed(ann) == left
  })
}

test "an upload that's refused or repeated deletes nothing" with scenarios {
  with_three_audits((ann, ids) => {
    expect is_over_quota(send(ann, "D", "true", 350_001))

    bad_line = upload(ann, "D", pair("D", 100_000).0, "1,1,g\n", make_room: "true")
    expect bad_line.status() == 400 and not has_deleted_field(bad_line)

    again = send(ann, "A", "true")
    expect again.status() == 200 and again.text_at("id") == ids[0] and deleted_by(again).is_empty()
    expect listed(ann) == "C B A"
  })
}

test "making room leaves another engineer's older audit alone, and outlasts a restart"
    with scenarios {
  with_quota(quota, () => {
    (ann, bob) = (sign_up("ann"), sign_up("bob"))
    bobs = "/audits/{add_done(bob, "older")}"
    before = bob.get(bobs).body
    ids = [add_done(ann, "A"), add_done(ann, "B"), add_done(ann, "C")]
    expect deleted_by(send(ann, "D", "true")) == [ids[0]]

    kill()
    start(["QUOTA_BYTES={quota}"])
    expect ann.get("/audits/{ids[0]}").status() == 404 and listed(ann) == "D C B"
    expect bob.get(bobs).body == before
    expect files.sum(file => bob.get("{bobs}/{file}").body.size) == 100_000 + result_bytes
  })
}

test "a burst never deletes an audit that's still queued" with scenarios {
  with_three_audits((ann, ids) => {
    set_disk_fault(:slow(1s))  // So that none finishes until all have been answered.
    replies = tasks.map_index(5, i => send(ann, "run{i}", "true"))
    accepted = replies.filter(reply => reply.status() == 202)
    expect accepted.size == 3 and replies.count(reply => is_over_quota(reply)) == 2
    expect accepted.flat_map(reply => deleted_by(reply)).sorted() == ids

    set_disk_fault(:ok)
    expect accepted.all(reply => gets_done(ann, path_of(reply)))
    expect deleted_by(send(ann, "later", "true")).size == 1
  })
}

test "uploads and a delete that come together free no more than is needed" with scenarios {
  with_three_audits((ann, ids) => {
    (replies, status) = simulate(
      only: [],
      () => tasks.all(
        () => tasks.map(["D", "D", "E"], name => send(ann, name, "true")),
        () => ann.delete("/audits/{ids[0]}").status(),
      ),
    )

    expect replies.map(reply => reply.status()).sorted() == [200, 202, 202]
    deleted = replies.flat_map(reply => deleted_by(reply)).sorted()
    expect deleted == if status == 204 { ids[1..2] } else { ids[..2] }
    expect listed(ann) is "E D C" | "D E C"
  })
}

test "whatever fails, old audits only go if the new one is saved" with scenarios {
  set_time_limit(5m)
  with_three_audits((ann, ids) => {
    reply = simulate(() => send(ann, "D", "true", 200_000))
    expect becomes_true(1m, () => ann.get("/audits").end is :status(200))
    expect listed(ann) is "D C" | "C B A"
    if reply.end is :status(202) {
      expect listed(ann) == "D C" and deleted_by(reply) == ids[..2]
    }

    // A client that got no reply tries again, and loses no more by it.
    expect gets_done(ann, path_of(send(ann, "D", "true", 200_000)))
    expect listed(ann) == "D C"
  })
}

test "an audit that makes way has its files erased, and its engineer's pages are told"
    with scenarios {
  with_three_audits((ann, _) => {
    events = ann.stream("/events")
    expect events.next(1s).contains("changed") and count_files_containing("#A...") > 0
    _ = send(ann, "D", "true")
    expect events.next(1s).contains("changed")
    expect not ann.get("/audit-list").body.contains("<h2>A</h2>")

    wait(day + 1h)  // The store takes up to a day to erase the worker's copy.
    expect count_files_containing("#A...") == 0 and count_files_containing("#B...") > 0
  })
}

type Engineer = ann | bob
type Name = Int where 0 <= it <= 3
type Hundreds = Int where 1 <= it <= 31
type Action = upload(Engineer, Name, Hundreds, Bool) | delete_newest(Engineer) | crash
type Actions = List<Action> where it.size <= 16
data ModelAudit { id: Text, name: Text, bytes: Int }

const small_quota = 3000

fn used_by(audits: [ModelAudit]) -> Int { audits.sum(audit => audit.bytes + result_bytes) }

fn upload_to_both(
  client: TestClient,
  edit model: List<ModelAudit>,
  name: Str,
  bytes: Int,
  asks: Bool,
) {
  reply = send(client, name, "{asks}", bytes)
  var kept = copy model, deleted = List<Text>()
  if model.first_where(audit => audit.name == name and audit.bytes == bytes) is some(same) {
    expect reply.status() == 200 and reply.text_at("id") == same.id
  } else {
    while asks and used_by(kept) + bytes > small_quota and not kept.is_empty() {
      deleted.push(kept.remove(0).id)
    }

    if used_by(kept) + bytes > small_quota {
      expect is_over_quota(reply)
      return
    }

    expect reply.status() == 202 and gets_done(client, path_of(reply))
    kept.push(ModelAudit { id: reply.text_at("id"), name, bytes })
  }

  expect if asks { deleted_by(reply) == deleted } else { not has_deleted_field(reply) }
  model = kept
}

test "the server agrees with a plain list of each engineer's audits" (actions: Actions)
    with scenarios {
  set_time_limit(120s)
  with_quota(small_quota, () => {
    clients = [sign_up("ann"), sign_up("bob")]
    var models = [List<ModelAudit>(), List<ModelAudit>()]
    for action in actions {
      match action {
        :upload(who, name, hundreds, asks) =>
          upload_to_both(clients[Int(who)], edit models[Int(who)], "{name}", 100 * hundreds, asks)
        :delete_newest(who) => if models[Int(who)].pop() is some(audit) {
          expect clients[Int(who)].delete("/audits/{audit.id}").status() == 204
        }
        :crash => {
          kill()
          start(["QUOTA_BYTES={small_quota}"])
        }
      }

      for at, client in clients {
        expect listed(client) == models[at].reversed().map(audit => audit.name).join(" ")
      }
    }
  })
}
