// These tests run the real server on a simulated network, disk and clock.
import codec
import tasks
import server/access_test { Customer }
import server/request_search
import server/scenarios {
  as_user, anonymous, becomes_true, count_files_containing, day, kill, set_disk_fault, start,
  stored_rows, wait,
}
import server/two_worlds
import ./clients {
  gets_done, idle, listed, log_in, one_beat, path_of, post_form, sign_up, upload, with_quota,
  with_server,
}
import ./full_storage { with_three_audits }

test "an upload is stored, and survives a crash" with scenarios {
  with_server(() => {
    ann = sign_up("ann")
    reply = upload(ann, "smoke", "1,1,5e4d\n", "1,1,4ec5\n")
    expect reply.status() == 202

    kill()
    start([])
    path = path_of(reply)
    expect ann.get(path).text_at("name") == "smoke"
    expect ann.get("{path}/sender").body == "1,1,5e4d\n"
    expect ann.get("{path}/receiver").body == "1,1,4ec5\n"
  })
}

test "an upload is queued, and then gets a summary and a report" with scenarios {
  with_server(() => {
    ann = sign_up("ann")
    reply = upload(ann, "smoke", "1,0,a\n1,1,b\n1,1,c\n", "0,1,x\n1,1,b\n")
    expect reply.text_at("status") == "queued"

    path = path_of(reply)
    expect gets_done(ann, path)
    audit = ann.get(path)
    expect audit.int_at("summary.dropped") == 1 and audit.int_at("summary.payload_changes") == 1

    report = ann.get("{path}/report")
    expect report.json_at("summary") == audit.json_at("summary")
    expect report.json_at("beats.sent.1")
      == `{"status":"dropped","cycle":2,"payload":"c","cause":"trailing"}`
  })
}

test "an unknown digit in an uploaded trace reaches its report" with scenarios {
  with_server(() => {
    ann = sign_up("ann")
    reply = upload(ann, "", "1,1,004\n1,1,005\n1,1,006\n", "1,1,004\n1,1,0x5\n1,1,006\n")
    expect gets_done(ann, path_of(reply))
    expect ann.get("/audit-list").body.contains("Faults found.")
    expect ann.get("{path_of(reply)}/report").json_at("beats.received.1")
      == `{"status":"duplicated","cycle":1,"payload":"x5","cause":"corrupted","other":1,"diff":"x0"}`
  })
}

test "an audit's findings are a download for its owner alone" with scenarios {
  with_server(() => {
    (ann, bo) = (sign_up("ann"), sign_up("bo"))
    sender = "1,0,5\n0,0,7\n1,1,a\n1,1,b\n1,1,c\n"
    path = path_of(upload(ann, "", sender, "1,1,a\n1,1,f\n1,1,c\n1,1,9\n"))
    expect gets_done(ann, path)

    file = ann.get("{path}/findings")
    expect file.body == """
      side,cycle,fault,cause,payload,other_cycle,other_payload,diff
      sender,1,payload_changed,,7,0,5,2
      sender,1,valid_withdrawn,,5,,,
      sender,3,dropped,corrupted,b,1,f,4
      receiver,1,duplicated,corrupted,f,3,b,4
      receiver,3,duplicated,unexpected,9,,,

      """
    expect file.header("content-type").starts_with("text/csv")
    expect file.header("content-disposition").contains("findings.csv")
    expect bo.get("{path}/findings").status() == 404
    expect anonymous().get("{path}/findings").status() == 401

    expect ann.delete(path).status() == 204
    expect ann.get("{path}/findings").status() == 404
  })
}

test "each download is an attachment with its own name and type" with scenarios {
  with_server(() => {
    ann = sign_up("ann")
    path = path_of(upload(ann, "", one_beat, one_beat))
    expect gets_done(ann, path)
    for (route, name, media_type) in [
      ("sender", "sender.csv", "text/csv"),
      ("receiver", "receiver.csv", "text/csv"),
      ("report", "report.json", "application/json"),
      ("findings", "findings.csv", "text/csv"),
    ] {
      file = ann.get("{path}/{route}")
      expect file.header("content-disposition")
        == "attachment; filename=\"{name}\"; filename*=UTF-8''{name}"
      expect file.header("content-type") == media_type
    }
  })
}

test "a findings file counts toward the quota, to the byte" with scenarios {
  with_server(() => {
    ann = sign_up("ann")
    path = path_of(upload(ann, "first", one_beat, idle))
    expect gets_done(ann, path)
    used =
      ["sender", "receiver", "report", "findings"].sum(file => ann.get("{path}/{file}").body.size)

    needed = one_beat.size + idle.size
    room = each(needed - 1, needed)
    kill()
    start(["QUOTA_BYTES={used + room}"])
    expect upload(ann, "second", one_beat, idle).status() == if room < needed { 403 } else { 202 }
  })
}

test "an upload that's sent again, even at the same time, makes one audit" with scenarios {
  with_server(() => {
    ann = sign_up("ann")
    replies = simulate(only: [], () => tasks.map_index(3, _ => upload(ann, "a", one_beat, idle)))
    expect replies.map(reply => reply.status()).sorted() == [200, 200, 202]
    expect replies.all(reply => path_of(reply) == path_of(replies[0]))
  })
}

test "an upload with another name, trace or engineer is a new audit" with scenarios {
  with_server(() => {
    (ann, bo) = (sign_up("ann"), sign_up("bo"))
    expect upload(ann, "a", one_beat, idle).status() == 202
    expect upload(ann, "b", one_beat, idle).status() == 202
    expect upload(ann, "a", idle, idle).status() == 202
    expect upload(ann, "a", one_beat, one_beat).status() == 202
    expect upload(bo, "a", one_beat, idle).status() == 202
  })
}

test "an idempotency key makes no difference to an upload" with scenarios {
  with_server(() => {
    ann = sign_up("ann")
    with_key = ann.with_header("idempotency-key", "k1")
    (a, b) = (upload(with_key, "a", one_beat, one_beat), upload(with_key, "b", one_beat, one_beat))
    expect a.status() == 202 and a.text_at("name") == "a"
    expect b.status() == 202 and b.text_at("name") == "b"

    again = upload(ann.with_header("idempotency-key", "k2"), "a", one_beat, one_beat)
    expect again.status() == 200 and path_of(again) == path_of(a)
  })
}

test "a full quota refuses uploads, but never an accepted audit's report" with scenarios {
  with_quota(12, () => {
    (ann, bo) = (sign_up("ann"), sign_up("bo"))
    expect upload(ann, "13 bytes", one_beat, "1,1,ab\n").status() == 403

    path = path_of(upload(ann, "12 bytes", one_beat, one_beat))
    expect gets_done(ann, path)
    expect upload(ann, "more", one_beat, idle).text_at("error") == "over_quota"
    expect upload(bo, "more", one_beat, idle).status() == 202

    expect ann.delete(path).status() == 204
    expect upload(ann, "more", one_beat, idle).status() == 202
  })
}

test "uploads that come together can't share the last of a quota" with scenarios {
  with_quota(12, () => {
    ann = sign_up("ann")
    statuses = simulate(only: [], () => {
      tasks.map_index(3, i => upload(ann, "run {i}", one_beat, one_beat).status())
    })

    expect statuses.sorted() == [202, 403, 403]
  })
}

// A page only fetches the list at an event, so the list that it fetches last must have them all.
test "however audits that finish together are ordered, a page ends up with them all"
    with scenarios {
  with_server(() => {
    ann = sign_up("ann")
    events = ann.stream("/events")
    (_, shown) = simulate(
      only: [],
      () => tasks.all(
        () => tasks.map_index(3, i => upload(ann, "run {i}", one_beat, one_beat)),
        () => {
          var list = ""
          loop {
            event = events.next(5s)
            if event.end is :gave_up { return list }
            if event.contains("changed") { list = ann.get("/audit-list").body }
          }
        },
      ),
    )

    expect shown.count("Clean.") == 3
  })
}

test "an engineer's streams hear of each change to their audits, and nobody else's do"
    with scenarios {
  with_server(() => {
    (ann, bo) = (sign_up("ann"), sign_up("bo"))
    (anns, bos) = ([ann.stream("/events"), ann.stream("/events")], bo.stream("/events"))
    expect anns.all(events => events.next(1s).contains("changed"))
    expect bos.next(1s).contains("changed")

    set_disk_fault(:slow(1s))  // So that the audit finishes well after the upload.
    path = path_of(upload(ann, "smoke", one_beat, one_beat))
    expect anns.all(events => events.next(1s).contains("changed"))
    expect ann.get(path).text_at("status") == "queued"

    expect anns.all(events => events.next(30s).contains("changed"))
    expect ann.get(path).text_at("status") == "done"

    _ = ann.delete(path)
    expect anns.all(events => events.next(1s).contains("changed"))
    expect not bos.read_for(1s).any(event => event.contains("changed"))
  })
}

test "a removed member leaves no rows behind" with scenarios {
  with_server(() => {
    joined = anonymous().post("/join", "name=ann&password=ann+password", :form)
    ann = as_user("ann").with_login(joined)
    _ = upload(ann, "smoke", one_beat, one_beat)
    expect count_files_containing(joined.text_at("id")) > 0
    expect ann.delete("/me").status() == 204
    wait(day * 2)
    expect count_files_containing(joined.text_at("id")) == 0
  })
}

test "audits are listed in pages, newest first" with scenarios {
  with_server(() => {
    ann = sign_up("ann")
    for name in ["a", "b", "c"] { _ = upload(ann, name, one_beat, one_beat) }
    first = ann.get("/audits?limit=2")
    expect first.text_at("audits.0.name") == "c" and first.text_at("audits.1.name") == "b"

    second = ann.get("/audits?limit=2&from={first.text_at("next")}")
    expect second.text_at("audits.0.name") == "a" and second.json_at("next") == "null"
  })
}

test "a page has 50 audits, unless it's given a limit from 1 to 200" with scenarios {
  with_server(() => {
    ann = sign_up("ann")
    for number in 0..51 {
      expect upload(ann, "{number}", one_beat, one_beat).status() == 202
    }

    (usual, largest) = (ann.get("/audits"), ann.get("/audits?limit=200"))
    expect usual.int_at("audits.size") == 50 and not usual.text_at("next").is_empty()
    expect largest.int_at("audits.size") == 51 and largest.json_at("next") == "null"
    for limit in [0, 201] { expect ann.get("/audits?limit={limit}").status() == 400 }
  })
}

test "deleting an audit, or its owner's account, erases its traces" with scenarios {
  with_server(() => {
    ann = sign_up("ann")
    id = upload(ann, "smoke", "1,1,5e4d\n", "1,1,5e4d\n").text_at("id")
    expect count_files_containing("1,1,5e4d") > 0
    expect ann.delete(each("/audits/{id}", "/me")).status() == 204
    wait(day + 1h)  // The store takes up to a day to erase the worker's copy.
    expect count_files_containing("1,1,5e4d") == 0
  })
}

test "when two requests delete the same audit, only one succeeds" with scenarios {
  with_server(() => {
    ann = sign_up("ann")
    path = path_of(upload(ann, "smoke", one_beat, one_beat))
    statuses = simulate(only: [], () => tasks.map_index(2, _ => ann.delete(path).status()))
    expect statuses.has(204) and statuses.has(404)
  })
}

test "an upload needs an engineer, both traces and a short name" with scenarios {
  with_server(() => {
    ann = sign_up("ann")
    expect upload(anonymous(), "smoke", one_beat, one_beat).status() == 401
    expect upload(ann, "n".repeat(201), one_beat, one_beat).status() == 400

    half = post_form(ann, [:file("sender", "tx.csv", "text/csv", one_beat)])
    expect half.status() == 400 and half.text_at("message") == "the receiver trace is missing"
    expect ann.get("/audits").int_at("audits.size") == 0
  })
}

test "an upload's faults are reported in order: name, make_room, sender, receiver" with scenarios {
  with_server(() => {
    ann = sign_up("ann")
    for (name_bytes, make_room, sender, message) in [
      (201, "yes", "", "name: is too long"),
      (200, "yes", "", "make_room must be true or false"),
      (200, "true", "", "the sender trace has no cycles"),
      (200, "true", "0,0,0", "line 1 of the receiver trace: the payload must be in hex"),
    ] {
      reply = upload(ann, "n".repeat(name_bytes), sender, "1,1,g", make_room)
      expect reply.status() == 400 and reply.text_at("message") == message
    }
  })
}

test "a trace that can't be read is refused, with its side and line" with scenarios {
  with_server(() => {
    ann = sign_up("ann")
    reply = upload(ann, "smoke", one_beat, "1,1,a\n1,1,oops\n")
    expect reply.status() == 400
    expect reply.text_at("message") == "line 2 of the receiver trace: the payload must be in hex"
    expect ann.get("/audits").int_at("audits.size") == 0
  })
}

test "a trace with no cycles is refused by name, and deletes nothing" with scenarios {
  with_three_audits((ann, _) => {
    asks = each(none, some("true"))
    no_bytes = upload(ann, "D", "", "", asks)
    expect no_bytes.status() == 400
    expect no_bytes.text_at("message") == "the sender trace has no cycles"

    // The long comment would have needed room.
    for comment in ["# crashed", "#".repeat(100_000)] {
      reply = upload(ann, "D", one_beat, "valid,ready,payload\n{comment}\n", asks)
      expect reply.status() == 400
      expect reply.text_at("message") == "the receiver trace has no cycles"
    }

    expect listed(ann) == "C B A"

    accepted = upload(ann, "idle", "0,0,0", "0,0,0", asks)
    expect accepted.status() == 202 and gets_done(ann, path_of(accepted))
    expect ann.get(path_of(accepted)).json_at("summary.is_clean") == "true"
  })
}

table Line | text: Str | is_cycle: Bool {
  blank    | ""        | false
  spaces   | " \t"     | false
  comment  | "# 1,1,a" | false
  idle     | "0,0,0"   | true
  stall    | "1,0,a"   | true
  beat     | "1,1,a"   | true
}

type Lines = List<Line> where it.size <= 3
data DrawnTrace { has_mark: Bool, has_header: Bool, has_cr: Bool, lines: Lines }

fn DrawnTrace.text(self) -> Text {
  line_end = if @has_cr { "\r\n" } else { "\n" }
  mark = if @has_mark { "\u{feff}" } else { "" }
  header = if @has_header { "valid,ready,payload{line_end}" } else { "" }
  "{mark}{header}{@lines.map(line => line.text).join(line_end)}"
}

fn DrawnTrace.has_cycle(self) -> Bool { @lines.any(line => line.is_cycle) }

test "a pair gets an audit exactly when both of its traces recorded a cycle" (
  sender: DrawnTrace,
  receiver: DrawnTrace,
) with scenarios {
  with_server(() => {
    ann = sign_up("ann")
    reply = upload(ann, "", sender.text(), receiver.text())
    if sender.has_cycle() and receiver.has_cycle() {
      expect reply.status() == 202 and gets_done(ann, path_of(reply))
    } else {
      side = if sender.has_cycle() { "receiver" } else { "sender" }
      expect reply.status() == 400 and reply.text_at("message") == "the {side} trace has no cycles"
      expect ann.get("/audits").int_at("audits.size") == 0
    }
  })
}

// Creates one engineer who has an audit. The next tests find each route by themselves.
fn set_up_customer(name: Str) -> Customer {
  (owner, spare) = (sign_up(name), log_in(name))
  sender = "# {name}\n1,1,{codec.hex(name.repeat(4))}\n"
  uploaded = upload(owner, "{name}'s run", sender, "# {name}\n{idle}")
  expect gets_done(owner, path_of(uploaded))
  Customer { people: [owner], leavers: [(spare, spare.new_request("POST", "/logout", ""))] }
}

test "each route keeps engineers apart" with scenarios {
  set_time_limit(5m)
  access_test.run(with_server, set_up_customer)
}

// This sends thousands of generated requests, and fails if one breaks a rule in state.stet, causes
// a panic or gets a 500.
test "no sequence of requests breaks a rule" (seed: request_search.Seed) with scenarios {
  request_search.run(with_server, seed, set_up_customer)
}

// This runs in two worlds, and Ann uploads her pair in only one. Then Bo and a guest try every
// route, and the test fails if they're sent anything different.
test "nobody else can tell that Ann has an audit" with scenarios {
  two_worlds.run(with_server, worlds => {
    (ann, bo) = (set_up_customer("ann").people[0], set_up_customer("bo").people[0])
    _ = worlds.secretly(
      owner: ann,
      outsiders: [bo, anonymous()],
      () => upload(ann, "secret", one_beat, one_beat),
    )
  })
}

test "an old session needs the password to delete the account" with scenarios {
  with_server(() => {
    ann = sign_up("ann")
    wait(day)
    expect ann.delete("/me").status() == 403
    expect ann.call("DELETE", "/me", `{"password":"ann password"}`).status() == 204
  })
}
