// Scenes about the page. They make the requests that its script would. test/page.sh runs the
// script.
import codec
import sha256
import server/scenarios { anonymous, set_disk_fault }
import ./clients { gets_done, path_of, sign_up, upload }
import ./main

fn with_server(scenario: fn()) { scenarios.run(main.main, scenario) }

test "a visitor gets the login form, and an engineer gets the upload form" with scenarios {
  with_server(() => {
    var browser = anonymous().with_cookies()
    expect browser.get("/").body.contains(`action="/login"`)
    expect browser.get("/audit-list").status() == 401

    expect browser.post("/join", "name=ann&password=ann+password").status() == 200
    expect browser.get("/").body.contains(`action="/audits"`)
    expect browser.get("/audit-list").body.contains("No audits yet.")

    expect browser.post_cross_site("/logout", "").status() == 403
    expect browser.post("/logout", "").status() == 204
    expect browser.get("/").body.contains(`action="/login"`)
  })
}

test "the page's policy allows the script that it was sent with" with scenarios {
  with_server(() => {
    home = anonymous().get("/")
    script = (home.body.cut_text("<script>").1 else "").cut_text("</script>").0
    expect script.contains("EventSource")
    expect home.header("content-security-policy").contains(codec.base64(sha256.sha256(script)))
  })
}

test "the list shows an audit as queued, and then says where data went wrong" with scenarios {
  with_server(() => {
    ann = sign_up("ann")
    set_disk_fault(:slow(1s))
    path = path_of(upload(ann, "<i>run</i>", "1,0,a\n1,1,b\n1,1,c\n", "1,1,b\n"))
    expect ann.get("/audit-list").body.contains("Queued")

    expect gets_done(ann, path)
    list = ann.get("/audit-list").body
    expect list.contains("&lt;i&gt;run&lt;/i&gt;") and list.contains("Faults found.")
    expect list.contains("sender cycle 1: the payload changed during a stall")
    expect list.contains("sender cycle 2: this beat was dropped")
    expect list.contains("{path}/report")
  })
}

// No two of the figures are equal, so one can't be shown in place of another.
test "the list shows each of a summary's figures and findings" with scenarios {
  with_server(() => {
    ann = sign_up("ann")
    sender = "1,0,e\n1,1,a\n1,1,b\n1,1,c\n1,1,d\n"
    receiver = "1,1,a\n".repeat(3) + "1,1,b\n1,1,c\n" + "1,0,e\n0,0,f\n".repeat(6)
    expect gets_done(ann, path_of(upload(ann, "smoke", sender, receiver)))

    list = ann.get("/audit-list").body.words().list().join(" ")
    expect list.contains("Sent 4, received 5, matched 3, dropped 1, duplicated 2.")
    expect list.contains("Payload changes: 7. Withdrawals: 6.")

    var findings: List<Text> = [
      "sender cycle 1: the payload changed during a stall",
      "sender cycle 4: this beat was dropped",
      "receiver cycle 1: this beat is a duplicate",
      "receiver cycle 2: this beat is a duplicate",
    ]

    for cycle in [6, 8, 10, 12] {
      findings.push("receiver cycle {cycle}: the payload changed during a stall")
      findings.push("receiver cycle {cycle}: valid was withdrawn before the beat was accepted")
    }

    expect list.contains("<ul><li>{findings.join("</li><li>")}</li></ul>")
  })
}

test "the list links to older audits" with scenarios {
  with_server(() => {
    ann = sign_up("ann")
    for name in ["first", "second"] { expect gets_done(ann, path_of(upload(ann, name, "", ""))) }
    newest = ann.get("/audit-list?limit=1").body
    expect newest.contains("second") and newest.contains("Clean.") and not newest.contains("first")

    query = (newest.cut_text("href='/?").1 else "").cut('\'').0
    expect ann.get("/audit-list?{query}").body.contains("first")
  })
}
