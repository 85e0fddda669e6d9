// Scenes about the page. They make the requests that its script would. test/page.sh runs the
// script.
import codec
import sha256
import server/scenarios { TestClient, anonymous, set_disk_fault }
import ./clients { gets_done, path_of, sign_up, upload, with_server }

test "a visitor gets the login form, and an engineer gets the upload form" with scenarios {
  with_server(() => {
    var browser = anonymous().with_cookies()
    expect browser.get("/").body.contains(`action="/login"`)
    expect browser.get("/audit-list").status() == 401

    expect browser.post("/join", "name=ann&password=ann+password").status() == 200
    expect browser.get("/").body.contains(`action="/audits"`)
    expect browser.get("/audit-list").body.contains("No audits yet.")

    expect browser.post_cross_site("/logout", "").status() == 403
    expect browser.post("/logout", "").status() == 204
    expect browser.get("/").body.contains(`action="/login"`)
  })
}

test "the upload form has a box for making room, which starts unticked" with scenarios {
  with_server(() => {
    home = sign_up("ann").get("/").body.words().list().join(" ")
    box = `<input name="make_room" type="checkbox" value="true" autocomplete="off">`
    expect home.contains("{box} Delete old audits if my storage is full </label>")
  })
}

test "the page's policy allows the script that it was sent with" with scenarios {
  with_server(() => {
    home = anonymous().get("/")
    script = (home.body.cut_text("<script>").1 else "").cut_text("</script>").0
    expect script.contains("EventSource")
    expect home.header("content-security-policy").contains(codec.base64(sha256.sha256(script)))
  })
}

test "the list shows an audit as queued, and then says where data went wrong" with scenarios {
  with_server(() => {
    ann = sign_up("ann")
    set_disk_fault(:slow(1s))
    path = path_of(upload(ann, "<i>run</i>", "1,0,a\n1,1,b\n1,1,c\n", "1,1,b\n"))
    expect ann.get("/audit-list").body.contains("Queued")

    expect gets_done(ann, path)
    list = ann.get("/audit-list").body
    expect list.contains("&lt;i&gt;run&lt;/i&gt;") and list.contains("Faults found.")
    expect list.contains("sender cycle 1: the payload changed during a stall")
    expect list.contains("sender cycle 2: <code>c</code> hadn't arrived")
    expect list.contains("{path}/report")
  })
}

// The list on one line, without the tags around payloads.
fn shown_list(client: TestClient) -> Text {
  client.get("/audit-list").body
    .words()
    .list()
    .join(" ")
    .replace("<code>", "")
    .replace("</code>", "")
}

const trailing_words =
  "hadn't arrived when the receiver's trace ended, and may still have been on its way"

// No two of the figures are equal, so one can't be shown in place of another.
test "the list shows each of a summary's figures and findings" with scenarios {
  with_server(() => {
    ann = sign_up("ann")
    sender = "1,0,e\n1,1,a\n1,1,b\n1,1,c\n1,1,d\n"
    receiver = "1,1,a\n".repeat(3) + "1,1,b\n1,1,c\n" + "1,0,e\n0,0,f\n".repeat(6)
    expect gets_done(ann, path_of(upload(ann, "smoke", sender, receiver)))

    list = shown_list(ann)
    expect list.contains("Sent 4, received 5, matched 3, dropped 1, duplicated 2.")
    expect list.contains("Payload changes: 7. Withdrawals: 6.")

    var findings: List<Text> = [
      "sender cycle 1: the payload changed during a stall, from e at cycle 0 to a (diff 4)",
      "sender cycle 4: d {trailing_words}",
      "receiver cycle 1: a is a repeat of a beat that arrived shortly before",
      "receiver cycle 2: a is a repeat of a beat that arrived shortly before",
    ]

    for cycle in [6, 8, 10, 12] {
      change = "from e at cycle {cycle - 1} to f (diff 1)"
      findings.push("receiver cycle {cycle}: the payload changed during a stall, {change}")
      findings.push(
        "receiver cycle {cycle}: valid was withdrawn before the beat was accepted, with e on offer"
      )
    }

    expect list.contains("<ul><li>{findings.join("</li><li>")}</li></ul>")
  })
}

// Audits two traces that accept these payloads, and returns the list.
fn list_after_auditing(sent: Str, received: Str) -> Text {
  ann = sign_up("ann")
  traces = [sent, received].map(side => side.words().map(payload => "1,1,{payload}").join("\n"))
  path = path_of(upload(ann, "", traces[0], traces[1]))
  expect gets_done(ann, path)
  list = shown_list(ann)
  expect list.contains("<a href='{path}/findings'>")
  list
}

test "the list names the worst bit first, and says what a corrupted beat arrived as"
    with scenarios {
  with_server(() => {
    list = list_after_auditing("a1 2 b3 104 c5 7f", "a1 12 b3 14 c5 7x")
    unknown = "bit 0 (unknown 1), bit 1 (unknown 1), bit 2 (unknown 1), bit 3 (unknown 1)"
    expect list.contains("<p>Causes: corrupted 3.</p>")
    expect list.contains("<p>Bad bits: bit 4 (rose 2), {unknown}, bit 8 (fell 1).</p>")
    expect list.contains(
      "sender cycle 1: 2 was corrupted, and arrived as 12 at receiver cycle 1 (diff 10)"
    )
    expect not list.contains("may still have been")
  })
}

test "the list says what happened to each kind of beat, and gives the other cycle" with scenarios {
  with_server(() => {
    list = list_after_auditing("d a 1 2 3 b 4 5 e", "1 2 a 3 f 4 9 5 5")
    findings: List<Text> = [
      "sender cycle 0: d was lost",
      "sender cycle 1: a arrived out of order, at receiver cycle 2",
      "sender cycle 5: b was corrupted, and arrived as f at receiver cycle 4 (diff 4)",
      "sender cycle 8: e {trailing_words}",
      "receiver cycle 2: a arrived out of order, and was sent at sender cycle 1",
      "receiver cycle 4: f arrived corrupted, and was sent as b at sender cycle 5 (diff 4)",
      "receiver cycle 6: 9 arrived unexpectedly, with no sent beat to account for it",
      "receiver cycle 8: 5 is a repeat of a beat that arrived shortly before",
    ]

    expect list.contains("<ul><li>{findings.join("</li><li>")}</li></ul>")
  })
}

test "the list shows where wide payloads differ, and gives the highest bit" with scenarios {
  with_server(() => {
    ann = sign_up("ann")
    wide = "5a".repeat(32)
    changed = "{wide[..13]}b{wide[14..]}"
    expect gets_done(ann, path_of(upload(ann, "", "1,0,{wide}\n1,1,{changed}", "1,1,{changed}")))
    expect gets_done(ann, path_of(upload(ann, "", "1,1,{wide}", "1,1,7{wide[1..]}")))

    list = shown_list(ann)
    (rest, zeros) = (wide[..31], "0".repeat(31))
    expect list.contains(
      "from …a{rest}… at cycle 0 to …b{rest}… (diff 1{zeros}…, highest bit 200)</li>"
    )

    (sent, arrived, diff) =
      ("{wide[..32]}…", "7{wide[1..32]}…", "(diff 2{zeros}…, highest bit 253)")
    expect list.contains(
      "{sent} was corrupted, and arrived as {arrived} at receiver cycle 0 {diff}"
    )
    expect list.contains(
      "{arrived} arrived corrupted, and was sent as {sent} at sender cycle 0 {diff}"
    )
  })
}

test "a wide beat that's reordered shows its last 32 digits, and no diff" with scenarios {
  with_server(() => {
    ann = sign_up("ann")
    (wide, cut) = ("5a".repeat(32), "…" + "5a".repeat(16))
    path = path_of(upload(ann, "", "1,1,{wide}\n1,1,1\n1,1,2", "1,1,1\n1,1,2\n1,1,{wide}"))
    expect gets_done(ann, path)

    findings = [
      `[{"side":"sender","cycle":0,"fault":"dropped","cause":"reordered","payload":"V",`,
      `"other_cycle":2,"other_payload":"V"},`,
      `{"side":"receiver","cycle":2,"fault":"duplicated","cause":"reordered","payload":"V",`,
      `"other_cycle":0,"other_payload":"V"}]`,
    ]
    expect ann.get(path).json_at("summary.first_findings") == findings.join("").replace("V", cut)
    expect shown_list(ann)
      .contains("<li>sender cycle 0: {cut} arrived out of order, at receiver cycle 2</li>")
  })
}

test "trailing beats may still have been on their way, but the audit isn't clean" with scenarios {
  with_server(() => {
    list = list_after_auditing("a b c", "a")
    expect list.contains("Faults found.") and not list.contains("Bad bits")
    expect list.contains("Causes: trailing 2 (they may still have been on their way).")
    expect list.contains("sender cycle 2: c {trailing_words}")
  })
}

test "a clean audit has a link to its file, and no causes" with scenarios {
  with_server(() => {
    list = list_after_auditing("a b", "a b")
    expect list.contains("Clean.") and not list.contains("Causes") and not list.contains("waiting")
  })
}

test "a link that hangs is clean, and its audit says how long it had waited" with scenarios {
  with_server(() => {
    ann = sign_up("ann")
    path = path_of(upload(ann, "", "1,1,a\n" + "1,0,b\n".repeat(5000), "1,1,a\n0,0,0\n"))
    expect gets_done(ann, path)

    words = "The sender had been waiting for 5,000 cycles, since cycle 1, when its trace ended."
    expect shown_list(ann).contains("Clean.</b> {words} Sent 1,")
    for reply in [ann.get(path), ann.get("{path}/report")] {
      expect reply.json_at("summary.is_clean") == "true"
      expect reply.json_at("summary.waiting") == `[{"side":"sender","since":1,"cycles":5000}]`
    }

    expect ann.get("{path}/findings").body
      == "side,cycle,fault,cause,payload,other_cycle,other_payload,diff\n"
  })
}

test "each side that was waiting is named after the verdict, the sender first" with scenarios {
  with_server(() => {
    ann = sign_up("ann")
    expect gets_done(ann, path_of(upload(ann, "", "1,0,a\n1,1,a\n1,0,b\n1,0,c", "1,1,a\n1,0,b")))
    sender = "The sender had been waiting for 2 cycles, since cycle 2, when its trace ended."
    receiver = "The receiver had been waiting for 1 cycle, since cycle 1, when its trace ended."
    expect shown_list(ann).contains("Faults found.</b> {sender} {receiver} Sent 1,")
  })
}

test "the list links to older audits" with scenarios {
  with_server(() => {
    ann = sign_up("ann")
    for name in ["first", "second"] {
      expect gets_done(ann, path_of(upload(ann, name, "0,0,0", "0,0,0")))
    }

    newest = ann.get("/audit-list?limit=1").body
    expect newest.contains("second") and newest.contains("Clean.") and not newest.contains("first")

    query = (newest.cut_text("href='/?").1 else "").cut('\'').0
    expect ann.get("/audit-list?{query}").body.contains("first")
  })
}

// The list that the link with this text leads to, if there's such a link.
fn list_behind(client: TestClient, list: Str, label: Str) -> Text? {
  (before, after) = list.cut_text("'>{label}</a>")
  if after is none { return none }
  address = try before.cut_last('\'').1
  client.get(address.replace("/", "/audit-list")).body
}

fn names_in(list: Str) -> List<Text> {
  list.split_text("<h2>").list()[1..].map(rest => rest.cut('<').0)
}

type Fates = List<Bool> where it.size <= 5

// The tab is opened on the audits that follow the newest `skipped`, and then some are deleted.
test "whatever is deleted, any page says what it has and leads to every audit" (
  are_kept: Fates,
  skipped: u8,
) with scenarios {
  with_server(() => {
    ann = sign_up("ann")
    paths = List.filled_by(are_kept.size, at => path_of(upload(ann, "{at}", "1,1,a", "1,1,a")))
    passed = Int(skipped) % max(paths.size, 1)
    from: Text = if passed > 0 { ann.get("/audits?limit={passed}").text_at("next") } else { "" }

    var kept = List<Text>(), on_page = List<Text>()
    for at, is_kept in reverse are_kept {
      if not is_kept {
        expect ann.delete(paths[at]).status() == 204
        continue
      }

      kept.push("{at}")
      if at < paths.size - passed { on_page.push("{at}") }
    }

    list = ann.get("/audit-list?from={from}").body
    expect names_in(list) == on_page
    expect list.contains("No audits yet.") == (passed == 0 and kept.is_empty())
    expect list.contains("No older audits.") == (passed > 0 and on_page.is_empty())

    newest = list_behind(ann, list, "Newest audits")
    expect (newest is not none) == (passed > 0)
    expect names_in(newest else list) == kept
  })
}
