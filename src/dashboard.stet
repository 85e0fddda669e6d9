// An engineer's page. Its script sends the forms to the JSON routes, and fetches the list of audits
// again at each event from /events, while its tab is in view.
import codec
import markup
import sha256
import server/http { IfSignedIn, Request, Response, SignedIn }
import server/page
import server/verbs { Verbs }
import ./audits { AuditView, Wanted }
import ./bad_bits { BadBit }
import ./causes { CauseCounts }
import ./reports { Fault, Finding, Summary, Waiting }

const style: Html = embed "dashboard_style.html"
const script: Str = embed "dashboard.js"

// The browser may run this one script, and no other.
const script_policy = "script-src 'sha256-{codec.base64(sha256.sha256(script))}'"

const changed_words = "the payload changed during a stall"
const withdrawn_words = "valid was withdrawn before the beat was accepted"

pub fn add_routes(edit router: http.Router<Text>) {
  router.read("GET /", home)
  router.read("GET /audit-list", audit_list)
}

fn home(visitor: IfSignedIn<Text>) -> Response {
  content = if visitor.caller is none { entrance() } else { workbench() }
  script_element = markup.any_html("<script>{script}</script>")
  whole: Html = """
    <!doctype html>
    <html lang="en">
    <meta charset="utf-8">
    <meta name="viewport" content="width=device-width, initial-scale=1">
    <title>Valid Ready Beat Auditor</title>
    {style}
    <h1>Valid Ready Beat Auditor</h1>
    <p id="problem" role="alert"></p>
    <p id="notice" role="status"></p>
    {content}
    {script_element}
    </html>
    """
  page.html(200, whole).script_policy(http.any_script_policy(script_policy))
}

fn entrance() -> Html {
  """
    <form method="post" action="/login">
      <label>Name <input name="name" autocomplete="username" required></label>
      <label>Password <input name="password" type="password" required></label>
      <button>Log in</button>
      <button formaction="/join">Sign up</button>
    </form>
    """
}

fn workbench() -> Html {
  """
    <form method="post" action="/logout"><button>Log out</button></form>
    <p>A trace has a line for each cycle, such as <code>1,0,3fa</code>: valid, ready, and the
    payload in hex.</p>
    <form method="post" action="/audits" enctype="multipart/form-data">
      <label>Name <input name="name"></label>
      <label>Sender trace <input name="sender" type="file" required></label>
      <label>Receiver trace <input name="receiver" type="file" required></label>
      <label class="option">
        <input name="make_room" type="checkbox" value="true" autocomplete="off">
        Delete old audits if my storage is full
      </label>
      <button>Audit</button>
    </form>
    <div id="audits"></div>
    """
}

fn audit_list(caller: SignedIn<Text>, request: Request, wanted: Wanted) -> Response {
  listed = audits.list(caller, request, wanted)
  var parts: List<Html> = listed.audits.map(audit => card(audit))
  is_older = not wanted.from.is_empty()
  if parts.is_empty() {
    parts.push(if is_older { "<p>No older audits.</p>" } else { "<p>No audits yet.</p>" })
  }

  if is_older { parts.push("<p><a href='/'>Newest audits</a></p>") }
  if listed.next is some(next) {
    parts.push("<p><a href='/?from={next}'>Older audits</a></p>")
  }

  page.html(200, Html.join(parts))
}

fn card(audit: AuditView) -> Html {
  title = if audit.name.is_empty() { "Unnamed" } else { audit.name[..] }
  uploaded: Text = "{audit.uploaded_at}"
  outcome: Html = if audit.summary is some(summary) {
    results(audit.id, summary)
  } else if audit.status is :failed {
    "<p class='bad'>The server couldn't finish this audit. Please upload the traces again.</p>"
  } else {
    "<p>Queued</p>"
  }

  """
    <article>
      <h2>{title}</h2>
      {outcome}
      <form method="post" action="/audits/{audit.id}" class="delete">
        <span>Uploaded {uploaded}</span>
        <a href="/audits/{audit.id}/sender">Sender trace</a>
        <a href="/audits/{audit.id}/receiver">Receiver trace</a>
        <button>Delete</button>
      </form>
    </article>
    """
}

fn results(id: Str, summary: Summary) -> Html {
  verdict: Html = if summary.is_clean {
    "<b class='good'>Clean.</b>"
  } else {
    "<b class='bad'>Faults found.</b>"
  }

  waits = (summary.waiting else []).map(it => " {waiting_in_words(it)}").join("")
  details = match (summary.causes, summary.bad_bits) {
    (some(counts), some(bits)) => details_of(id, summary.first_findings, counts, bits)
    else => details_before_causes(summary.first_findings)
  }

  """
    <p>{verdict}{waits} Sent {summary.sent}, received {summary.received}, matched {summary.matched},
    dropped {summary.dropped}, duplicated {summary.duplicated}.
    Payload changes: {summary.payload_changes}. Withdrawals: {summary.withdrawals}.</p>
    {details.diagnosis}
    <ul>{details.findings}</ul>
    <p><a href='/audits/{id}/report'>Full report, with every beat and finding</a></p>{details.link}
    """
}

// The parts of a done audit's card that depend on its age. `link` is to its findings file.
data Details { diagnosis: List<Html> = [], findings: List<Html>, link: Html = "" }

fn details_of(id: Str, findings: [Finding], counts: CauseCounts, bits: [BadBit]) -> Details {
  Details {
    diagnosis: [
      listing("Causes", causes_in_words(counts)),
      listing("Bad bits", bits.map(bit => bit_in_words(bit))),
    ],
    findings: findings.map(it => list_item(it, what_happened(it))),
    link: "<p><a href='/audits/{id}/findings'>Every finding, as CSV</a></p>",
  }
}

// An audit that finished before there were causes has only each finding's side, cycle and fault.
fn details_before_causes(findings: [Finding]) -> Details {
  Details { findings: findings.map(it => list_item(it, "{wording_before_causes(it.fault)}")) }
}

table wording_before_causes(fault: Fault) -> Str {
  :payload_changed => changed_words
  :valid_withdrawn => withdrawn_words
  :dropped         => "this beat was dropped"
  :duplicated      => "this beat is a duplicate"
}

fn list_item(finding: Finding, words: Html) -> Html {
  "<li>{finding.side.name} cycle {finding.cycle}: {words}</li>"
}

fn waiting_in_words(it: Waiting) -> Text {
  how_long = "for {it.cycles.with_noun("cycle")}, since cycle {it.since}"
  "The {it.side.name} had been waiting {how_long}, when its trace ended."
}

fn listing(title: Str, items: [Text]) -> Html {
  if items.is_empty() { "" } else { "<p>{title}: {items.join(", ")}.</p>" }
}

// Such as "rose 2". Counts of zero are left out.
fn counted(counts: [(Str, Int)]) -> List<Text> {
  counts.filter_map(((name, count)) => if count > 0 { "{name} {count}" } else { none })
}

fn causes_in_words(counts: CauseCounts) -> List<Text> {
  CauseCounts { reordered, repeated, corrupted, lost, trailing, unexpected } = counts
  var words = counted([
    ("reordered", reordered),
    ("repeated", repeated),
    ("corrupted", corrupted),
    ("lost", lost),
    ("unexpected", unexpected),
  ])

  if trailing == 1 { words.push("trailing 1 (it may still have been on its way)") }
  if trailing > 1 {
    words.push("trailing {trailing} (they may still have been on their way)")
  }

  words
}

fn bit_in_words(it: BadBit) -> Text {
  ways = counted([("rose", it.rose), ("fell", it.fell), ("unknown", it.unknown)])
  "bit {it.bit} ({ways.join(", ")})"
}

fn what_happened(finding: Finding) -> Html {
  payload = code(finding.payload else panic("an audit with causes has its payloads"))
  match finding.fault {
    :payload_changed => {
      (cycle, before) = other_of(finding)
      "{changed_words}, from {before} at cycle {cycle} to {payload} ({diff_in_words(finding)})"
    }
    :valid_withdrawn => "{withdrawn_words}, with {payload} on offer"
    :dropped | :duplicated => "{payload} {cause_in_words(finding)}"
  }
}

fn cause_in_words(finding: Finding) -> Html {
  cause = finding.cause else panic("an unmatched beat has a cause")
  match cause {
    :reordered => {
      (cycle, _) = other_of(finding)
      match finding.side {
        :sender => "arrived out of order, at receiver cycle {cycle}"
        :receiver => "arrived out of order, and was sent at sender cycle {cycle}"
      }
    }
    :corrupted => {
      ((cycle, other), diff) = (other_of(finding), diff_in_words(finding))
      match finding.side {
        :sender => "was corrupted, and arrived as {other} at receiver cycle {cycle} ({diff})"
        :receiver => "arrived corrupted, and was sent as {other} at sender cycle {cycle} ({diff})"
      }
    }
    :repeated => "is a repeat of a beat that arrived shortly before"
    :lost => "was lost"
    :trailing =>
      "hadn't arrived when the receiver's trace ended, and may still have been on its way"
    :unexpected => "arrived unexpectedly, with no sent beat to account for it"
  }
}

// The other cycle, and its payload.
fn other_of(finding: Finding) -> (Size, Html) {
  (some(cycle), some(payload)) = (finding.other_cycle, finding.other_payload)
    else panic("a payload change or a paired beat has an other")
  (cycle, code(payload))
}

fn diff_in_words(finding: Finding) -> Html {
  diff = code(finding.diff else panic("a payload change or a corrupted beat has a diff"))
  bit = finding.highest_bit else return "diff {diff}"
  "diff {diff}, highest bit {bit}"
}

fn code(digits: Str) -> Html { "<code>{digits}</code>" }
