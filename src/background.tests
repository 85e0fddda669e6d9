// Scenes about the workers: their turns, and what they do when something fails.
import json
import random
import tasks
import server/scenarios {
  TestClient, becomes_true, checkpoint, count_files_containing, day, kill, set_disk_fault, start,
  wait,
}
import ./clients { gets_done, path_of, sign_up, upload, with_quota, with_server }

// The quota has room for one lossy pair and not a byte more, so another upload is only accepted if
// nothing at all counts against it.
fn with_room_for_one_pair(scenario: fn()) { with_quota(18, scenario) }

// A lossy pair's report has this text, and no trace or row does.
const report_text = `"status":"dropped"`

// And its findings file has this line.
const findings_text = "sender,1,dropped,trailing,b,,,\n"

fn count_reports_and_findings() -> Int {
  count_files_containing(report_text) + count_files_containing(findings_text)
}

// Uploads a pair in which one of two beats is dropped.
fn upload_lossy(client: TestClient, name: Str) -> scenarios.Reply {
  upload(client, name, "1,1,a\n1,1,b\n", "1,1,a\n")
}

fn count_with_status(client: TestClient, status: Str) -> Int {
  client.get("/audits?limit=200").body.count("\"status\":\"{status}\"")
}

test "one engineer's backlog doesn't hold up another, even after a restart" with scenarios {
  with_server(() => {
    (ann, bo) = (sign_up("ann"), sign_up("bo"))
    set_disk_fault(:slow(200ms))  // So that an audit takes time.
    _ = tasks.map_index(80, i => upload_lossy(ann, "run {i}"))
    path = path_of(upload_lossy(bo, "urgent"))
    if each(false, true) {
      kill()
      start([])
    }

    expect gets_done(bo, path)
    expect count_with_status(ann, "queued") >= 40

    set_disk_fault(:ok)
    expect becomes_true(1m, () => count_with_status(ann, "done") == 80)
  })
}

// This runs many times, each with a different crash, power loss or disk fault inside `simulate`.
test "whatever fails, an upload that was accepted gets its report" with scenarios {
  set_time_limit(5m)
  with_server(() => {
    engineers = [sign_up("ann"), sign_up("bo")]
    replies = simulate(() => {
      sent = tasks.map(engineers, engineer => upload_lossy(engineer, "smoke"))
      wait(1s)
      sent
    })

    for at, reply in replies {
      if reply.end is not :status(202) { continue }
      expect gets_done(engineers[at], path_of(reply))
      expect engineers[at].get("{path_of(reply)}/report").int_at("summary.dropped") == 1
      expect engineers[at].get("{path_of(reply)}/findings").body.ends_with(findings_text)
    }

    // A client that got no reply can't tell if its upload was saved, so it tries again.
    for engineer in engineers {
      expect gets_done(engineer, path_of(upload_lossy(engineer, "smoke")))
      expect engineer.get("/audits").int_at("audits.size") == 1
    }
  })
}

// A worker's copy of a trace is kept in pieces of this size.
const piece = 256 << 10

// Returns the payloads of a trace that has just this many bytes, with no line break at its end.
fn payloads_filling(size: Int, seed: Int) -> List<Text> {
  var rng = random.new(seed), payloads = List<Text>(), left = size + 1
  while left > 0 {
    line_size = if left < 60_000 { left } else { 50_000 }
    digits = List.filled_by(line_size - "1,1,\n".size, _ => u8('1' + rng.below(9)))
    payloads.push(digits.utf8_lossy())
    left -= line_size
  }

  payloads
}

fn trace_of(payloads: [Text]) -> Text { payloads.map(payload => "1,1,{payload}").join("\n") }

fn payloads_in(report: scenarios.Reply, side: Str) -> List<Text> {
  json.parse(report.body).at("beats").at(side).items().map(beat => beat.at("payload").text())
}

test "every byte of a trace is audited, on either side of a piece's edge" with scenarios {
  set_time_limit(120s)
  (sender_size, receiver_size) =
    each((piece - 1, piece + 1), (piece, piece), (2 * piece + 1, 5), (piece + 1, 2 * piece))
  (sent, received) = (payloads_filling(sender_size, 1), payloads_filling(receiver_size, 2))
  (sender, receiver) = (trace_of(sent), trace_of(received))
  expect sender.size == sender_size and receiver.size == receiver_size

  with_server(() => {
    ann = sign_up("ann")
    set_disk_fault(:slow(1s))
    path = path_of(upload(ann, "wide", sender, receiver))

    // The worker then has to read its copy from the disk.
    expect ann.get(path).text_at("status") == "queued"
    kill()
    set_disk_fault(:ok)
    start([])

    expect gets_done(ann, path)
    report = ann.get("{path}/report")
    expect payloads_in(report, "sent") == sent and payloads_in(report, "received") == received
  })
}

test "an audit waits out a full disk, and has no report meanwhile" with scenarios {
  with_server(() => {
    ann = sign_up("ann")
    set_disk_fault(:slow(1s))
    path = path_of(upload_lossy(ann, "smoke"))
    set_disk_fault(:full)
    wait(1m)
    expect ann.get(path).text_at("status") == "queued"
    for file in ["report", "findings"] {
      refusal = ann.get("{path}/{file}")
      expect refusal.status() == 409 and refusal.text_at("error") == "no_report"
    }

    set_disk_fault(:ok)
    expect gets_done(ann, path)
  })
}

test "an audit that's deleted while it runs doesn't come back, and leaves no report"
    with scenarios {
  with_room_for_one_pair(() => {
    ann = sign_up("ann")
    set_disk_fault(:slow(1s))
    path = path_of(upload_lossy(ann, "smoke"))

    // The worker has written the report, and perhaps the findings, and is waiting for the disk
    // before it saves the status.
    written = each(1, 2)
    expect becomes_true(10s, () => count_reports_and_findings() == written)
    expect ann.get(path).text_at("status") == "queued"
    expect ann.delete(path).status() == 204
    crashes = each(false, true)
    if crashes { kill() }
    set_disk_fault(:ok)
    if crashes { start([]) }

    wait(1m)
    expect ann.get(path).status() == 404
    expect ann.get("/audits").int_at("audits.size") == 0
    expect count_reports_and_findings() == 0
    expect upload_lossy(ann, "again").status() == 202
  })
}

test "an engineer who leaves while an audit runs leaves no report, and no work" with scenarios {
  with_server(() => {
    ann = sign_up("ann")
    set_disk_fault(:slow(1s))
    _ = upload_lossy(ann, "smoke")
    expect becomes_true(1s, () => count_files_containing(report_text) == 1)
    expect ann.delete("/me").status() == 204

    set_disk_fault(:ok)
    wait(1m)
    since = checkpoint()
    wait(1m)
    expect count_reports_and_findings() == 0
    expect not since.was_logged("will be tried again")
  })
}

test "an engineer who leaves with a backlog has all of it erased, even across a crash"
    with scenarios {
  with_server(() => {
    (ann, bo) = (sign_up("ann"), sign_up("bo"))
    bos = path_of(upload_lossy(bo, "smoke"))
    set_disk_fault(:slow(200ms))
    _ = tasks.map_index(20, i => upload(ann, "run {i}", "1,1,5e4d\n", "0,0,0\n"))
    expect count_with_status(ann, "queued") >= 10
    expect ann.delete("/me").status() == 204

    wait(1s)
    crashes = each(false, true)
    if crashes { kill() }
    set_disk_fault(:ok)
    if crashes { start([]) }

    wait(day + 1h)
    expect count_files_containing("1,1,5e4d") == 0 and count_files_containing(`"5e4d"`) == 0
    expect bo.get("{bos}/report").int_at("summary.dropped") == 1
  })
}

// The first delete may have been cut off, so the client sends it again.
fn finish_deleting(client: TestClient, path: Str) {
  set_disk_fault(:ok)
  expect becomes_true(1m, () => client.delete(path).end is :status(404))
  wait(15s)  // A worker tries again after ten seconds.
}

test "whatever fails as a running audit is deleted, all of the quota comes back" with scenarios {
  set_time_limit(5m)
  with_room_for_one_pair(() => {
    ann = sign_up("ann")
    set_disk_fault(:slow(1s))
    path = path_of(upload_lossy(ann, "smoke"))
    _ = simulate(() => ann.delete(path))
    finish_deleting(ann, path)
    expect upload_lossy(ann, "again").status() == 202
  })
}

// A torn power loss can keep a report that was being saved, and lose server/attachments' mark that
// it was unfinished. The library then never removes that file, though it's in nobody's quota.
test "short of a torn power loss, a deleted audit's report is erased by the next start"
    with scenarios {
  set_time_limit(5m)
  with_server(() => {
    ann = sign_up("ann")
    set_disk_fault(:slow(1s))
    path = path_of(upload_lossy(ann, "smoke"))
    _ = simulate(except: [:torn_power_loss], () => ann.delete(path))
    finish_deleting(ann, path)

    // A worker that's stopped as it saves, as when memory runs out, leaves its file until then.
    kill()
    start([])
    expect becomes_true(1m, () => count_reports_and_findings() == 0)
  })
}
