// An engineer's page. Its script sends the forms to the JSON routes, and fetches the list of audits
// again at each event from /events, while its tab is in view.
import codec
import markup
import sha256
import server/http { IfSignedIn, Request, Response, SignedIn }
import server/page
import server/verbs { Verbs }
import ./audits { AuditView, Wanted }
import ./reports { Fault, Summary }

const style: Html = embed "dashboard_style.html"
const script: Str = embed "dashboard.js"

// The browser may run this one script, and no other.
const script_policy = "script-src 'sha256-{codec.base64(sha256.sha256(script))}'"

pub fn add_routes(edit router: http.Router<Text>) {
  router.read("GET /", home)
  router.read("GET /audit-list", audit_list)
}

fn home(visitor: IfSignedIn<Text>) -> Response {
  content = if visitor.caller is none { entrance() } else { workbench() }
  script_element = markup.any_html("<script>{script}</script>")
  whole: Html = """
    <!doctype html>
    <html lang="en">
    <meta charset="utf-8">
    <meta name="viewport" content="width=device-width, initial-scale=1">
    <title>Valid Ready Beat Auditor</title>
    {style}
    <h1>Valid Ready Beat Auditor</h1>
    <p id="problem" role="alert"></p>
    {content}
    {script_element}
    </html>
    """
  page.html(200, whole).script_policy(http.any_script_policy(script_policy))
}

fn entrance() -> Html {
  """
    <form method="post" action="/login">
      <label>Name <input name="name" autocomplete="username" required></label>
      <label>Password <input name="password" type="password" required></label>
      <button>Log in</button>
      <button formaction="/join">Sign up</button>
    </form>
    """
}

fn workbench() -> Html {
  """
    <form method="post" action="/logout"><button>Log out</button></form>
    <p>A trace has a line for each cycle, such as <code>1,0,3fa</code>: valid, ready, and the
    payload in hex.</p>
    <form method="post" action="/audits" enctype="multipart/form-data">
      <label>Name <input name="name"></label>
      <label>Sender trace <input name="sender" type="file" required></label>
      <label>Receiver trace <input name="receiver" type="file" required></label>
      <button>Audit</button>
    </form>
    <div id="audits"></div>
    """
}

fn audit_list(caller: SignedIn<Text>, request: Request, wanted: Wanted) -> Response {
  listed = audits.list(caller, request, wanted)
  var parts: List<Html> = listed.audits.map(audit => card(audit))
  if parts.is_empty() { parts.push("<p>No audits yet.</p>") }
  if listed.next is some(next) {
    parts.push("<p><a href='/?from={next}'>Older audits</a></p>")
  }

  page.html(200, Html.join(parts))
}

fn card(audit: AuditView) -> Html {
  title = if audit.name.is_empty() { "Unnamed" } else { audit.name[..] }
  uploaded: Text = "{audit.uploaded_at}"
  outcome: Html = if audit.summary is some(summary) {
    results(audit.id, summary)
  } else if audit.status is :failed {
    "<p class='bad'>The server couldn't finish this audit. Please upload the traces again.</p>"
  } else {
    "<p>Queued</p>"
  }

  """
    <article>
      <h2>{title}</h2>
      {outcome}
      <form method="post" action="/audits/{audit.id}" class="delete">
        <span>Uploaded {uploaded}</span>
        <a href="/audits/{audit.id}/sender">Sender trace</a>
        <a href="/audits/{audit.id}/receiver">Receiver trace</a>
        <button>Delete</button>
      </form>
    </article>
    """
}

fn results(id: Str, summary: Summary) -> Html {
  verdict: Html = if summary.is_clean {
    "<b class='good'>Clean.</b>"
  } else {
    "<b class='bad'>Faults found.</b>"
  }

  var findings = List<Html>()
  for finding in summary.first_findings {
    findings.push("<li>{finding.side.name} cycle {finding.cycle}: {wording(finding.fault)}</li>")
  }

  """
    <p>{verdict} Sent {summary.sent}, received {summary.received}, matched {summary.matched},
    dropped {summary.dropped}, duplicated {summary.duplicated}.
    Payload changes: {summary.payload_changes}. Withdrawals: {summary.withdrawals}.</p>
    <ul>{findings}</ul>
    <p><a href="/audits/{id}/report">Full report, with every beat and finding</a></p>
    """
}

table wording(fault: Fault) -> Str {
  :payload_changed => "the payload changed during a stall"
  :valid_withdrawn => "valid was withdrawn before the beat was accepted"
  :dropped         => "this beat was dropped"
  :duplicated      => "this beat is a duplicate"
}
