# Valid Ready Beat Auditor

This HTTP service helps verification engineers find where data went wrong on a valid/ready link. You
upload a sender's trace and a receiver's, and it audits them in the background. The audit lists
every accepted beat, every payload that changed during a stall and every valid that was withdrawn.
It also lists each beat that was dropped or duplicated, with its likely cause.

## Auditing a pair

Build and start the server:

    stet build
    tmp/main

Then open http://127.0.0.1:8080, sign up and choose two traces. The page updates itself as your
audits finish.

Or run this in another terminal. Each line of a trace is one cycle's `valid,ready,payload`, and
cycles count from 0.

```sh
printf '1,0,a\n1,1,b\n1,1,c\n' > sender.csv
printf '0,1,x\n1,1,b\n1,1,b\n' > receiver.csv

url=http://127.0.0.1:8080
curl -fsS -c cookies -o /dev/null $url/join -d 'name=ann&password=a+long+password'
id=$(curl -fsS -b cookies $url/audits -F name=smoke -F sender=@sender.csv -F receiver=@receiver.csv |
  sed 's/.*"id":"\([^"]*\)".*/\1/')

while curl -fsS -b cookies $url/audits/$id | grep -q '"status":"queued"'; do sleep 1; done
curl -fsS -b cookies $url/audits/$id
```

It prints this on one line, with its own id and time:

```json
{
  "id": "06647c0bd199c16dc7d82b837437b9b2", "name": "smoke",
  "uploaded_at": "2027-01-07T14:56:37.272Z", "status": "done",
  "summary": {
    "is_clean": false, "sent": 2, "received": 2, "matched": 1, "dropped": 1, "duplicated": 1,
    "payload_changes": 1, "withdrawals": 0,
    "first_findings": [
      {"side": "sender", "cycle": 1, "fault": "payload_changed", "payload": "b",
       "other_cycle": 0, "other_payload": "a", "diff": "1"},
      {"side": "sender", "cycle": 2, "fault": "dropped", "cause": "trailing", "payload": "c"},
      {"side": "receiver", "cycle": 2, "fault": "duplicated", "cause": "repeated", "payload": "b"}
    ],
    "causes": {"reordered": 0, "repeated": 1, "corrupted": 0, "lost": 0, "trailing": 1, "unexpected": 0},
    "bad_bits": []
  }
}
```

So the sender changed `a` to `b` while it was stalled, its `c` hadn't arrived when the receiver's
trace ended, and the receiver got `b` twice. To run the example again, use `/login` for `/join`.

## Reference

NOTES.md has the finer rules.

### Routes

| Route | What it does |
|-|-|
| `POST /join`, `POST /login` | Take a `name` and a `password`, and set a session cookie |
| `POST /logout`, `DELETE /me` | End the session, or delete the account and its audits |
| `POST /audits` | Takes a multipart form with the files `sender` and `receiver`, an optional `name` of up to 200 bytes and an optional `make_room`. Answers 202 with the audit, or 400 with the field or the line that's bad |
| `GET /audits?limit=&from=` | Lists your audits, newest first, in pages of 50 or of a `limit` from 1 to 200. Pass a page's `next` as `from` |
| `GET /audits/:id` | Gives its `status` (`queued`, `done` or `failed`), and once it's done a `summary`, with each side's first ten findings |
| `GET /audits/:id/report`, `…/findings` | Send the whole report as JSON or every finding as CSV, or 409 unless it's done |
| `GET /audits/:id/sender`, `…/receiver` | Send a trace, as it was uploaded |
| `DELETE /audits/:id` | Deletes the audit and its files |
| `GET /events` | Sends the server-sent event `changed` at once, and whenever one of your audits changes |

- It's safe to send an upload again. If you have an audit with the same name and traces, and it
  didn't fail, you get 200 and that audit.
- An account keeps 20 sessions, so a script should reuse one or log out. Otherwise it can sign you
  out elsewhere.
- Deleting a queued audit may get 422 or 413 while traces of millions of blank lines are queued. It
  works once the audit is done.

### Traces

Valid and ready are 0 or 1. The payload is hex of any width, and may have `x` or `z` for a digit.
Lines end with LF or CR LF. Blank lines, lines that start with `#` and a `valid,ready,payload` header
are skipped. A trace may have 250,000 cycles and 16 MiB. It needs at least one cycle, which may be
idle. Otherwise the upload gets 400, which names that trace, or the sender's if it's both.

Payloads are compared without regard to case or leading zeros, and an `x` or a `z` equals only
itself. So **payloads that are all `x` on both sides match, and are clean.**

What `0x` means is settled for each trace by itself. A trace is *prefixed* if every cycle's payload,
idle or not, either is a lone `0` or begins with `0x` and has more after it. There `0x5` is 5, and
`0x0x5` is `x5`. Any other trace is *plain*, and nothing in it is a prefix, so `0x5` is a zero, an
unknown digit and a five, and is listed as `x5`. That rule has two limits:
- A plain trace in which every payload happens to begin with `0x` (or is a lone `0`) is read as
  prefixed. So `005` that arrives as `0x5` is called clean if that's the receiver's only line. One
  idle line such as `0,0,000` prevents it.
- A trace that mixes the two styles isn't refused, but is read as plain, so each of its prefixes
  becomes an unknown digit. One idle `x` in an otherwise prefixed trace is enough.

### Causes and bad bits

Every dropped or duplicated beat has a `cause`, which is the first of these that fits.

| Cause | What it means |
|-|-|
| `reordered` | It arrived, but ahead of or behind up to 8 matched beats |
| `repeated` | A duplicated beat has the payload of one of the 8 received just before it |
| `corrupted` | A dropped beat and a duplicated one are between the same matched beats |
| `trailing` | No matched beat follows a dropped one, so it may still have been on its way. The audit still isn't clean |
| `lost` | It's any other dropped beat |
| `unexpected` | It's any other duplicated beat |

A reordered or corrupted beat is one of a pair, a dropped beat and a duplicated one. A corrupted pair
has a `diff`, which is the exclusive or of its payloads, with an `x` wherever they differ and either
has an `x` or a `z`. The summary's `causes` count a pair once. Its `bad_bits` are the eight or fewer
that were wrong in the most corrupted pairs, with how often each `rose`, `fell` or was `unknown`.
Bit 0 is the least significant.

**Causes and bad bits are only hints,** and can mislead in these cases:
- Past the limit of 8 beats, a replayed or early beat is called unexpected, lost or trailing.
- A narrow payload that's corrupted often equals another beat's, and is then matched with that, or
  called reordered or repeated.
- So does one that counts upward. If `0 1 2 3 4 5` is sent with bit 0 stuck high, `1 1 3 3 5 5`
  arrives. That's called three lost and three repeated beats, with no bad bits.
- If one beat is lost and the next is corrupted, it's the lost one that's paired with what arrived,
  so the diff names the wrong bits.

**Where payloads repeat, the counts are the lowest possible, but the cycles may not be the faulty
ones.** With `c c c b c` sent and `c c b c c` received, `b` is reported as dropped and as
duplicated, though one lost `c` and one repeated `c` would explain it as well.

### A link that hangs

**A script must look at `waiting` to notice a hang.** A trace can't tell a hang from a recording that
stopped, so a beat that's still waiting at the end makes no difference to `is_clean`, the counts or
the findings. If either side's last cycle is a stall, and only then, the summary has an entry for
each such side, the sender first:

    "waiting": [{"side": "sender", "since": 1, "cycles": 5000}]

`since` is the first cycle of that unbroken run of stalls, and `cycles` is its length. The page says
so right after the verdict.

### Reports and findings

A report has the `summary`, each side's `payload_changes` and `withdrawals` in `sender_flags` and
`receiver_flags`, and every beat in `beats.sent` and `beats.received`. A beat has its `cycle`,
`payload` and `status`, and if it's matched, its `partner`'s index in the other list. Otherwise it has
its `cause`, the index of the `other` beat if it's paired, and the `diff` if it's corrupted.

The findings file has a line for each flag and each unmatched beat, the sender's first, under this
header:

    side,cycle,fault,cause,payload,other_cycle,other_payload,diff

A paired beat's other is its counterpart, on the other side. A payload change has the new payload
and a diff, and its other is the cycle before. A withdrawal has the payload that was withdrawn. Fields
that don't apply are empty. The summary's `first_findings` have the same order, and the same fields
where they aren't empty, but show at most 32 digits of each:
- If the diff has over 32 digits, they show the 32 places that begin at its first digit, and the same
  places of both payloads, padded with zeros. There's a `…` at each end where digits are left out.
  Such a finding also has `highest_bit`, the highest bit that differs, where an `x` in the diff stands
  for all four of its bits.
- In any other finding, a payload of over 32 digits is cut to `…` and its last 32.

### Quotas and making room

You may keep 10,000 audits. Their traces, reports and findings files count toward your quota, and an
upload that would pass it gets 403 `over_quota`. Add `-F make_room=true`, or tick "Delete old audits
if my storage is full" on the page, and it deletes your done or failed audits instead, oldest upload
first, until its traces fit. Any value but `true` or `false`, even an empty one, gets 400.

With `true`, and only then, a 200 or a 202 also has `deleted`, the ids of the audits that this upload
deleted, oldest first. The page says how many there were.
- **A queued audit is never deleted.** So a burst that fills your storage with queued audits still
  gets 403. Send it again once some have finished. An audit may go as soon as it has ended, whether
  or not you've read it.
- An upload deletes nothing if it can't make enough room, is refused for another reason, or repeats
  an audit. So if its answer is lost and you send it again, `deleted` is empty the second time.
- Room is made for the traces alone, and not for their report or for the limit of 10,000 audits.
- Other engineers' uploads wait while it deletes, which took about 1.5 seconds for 10,000 audits.
  Your own next upload then waits for their files to be removed, which took about 4 more.

### Several tabs

Leave as many tabs open as you like. One that's out of view holds no connection, and catches up when
you return to it, with any upload that you were choosing or sending still there. A browser allows
six connections to a server, so these limits remain:
- Up to four tabs in view hear of a change immediately. With more in view, some or all of them check
  every two seconds instead. A window that's behind another may count as in view.
- Uploads and downloads share the other connections, of which there are at least two. A request
  waits its turn while they're all in use.
- In a browser with no `BroadcastChannel`, such as Safari before 15.4, keep at most five tabs in
  view, or the page hangs until one is put away.

### Running a server

Anyone who can reach the server may sign up. It reads these environment variables:

| Variable | What it sets |
|-|-|
| `HOST`, `PORT` | Where it listens, by default 127.0.0.1 and 8080 |
| `HOSTS` | The names that it answers to. It needs `STET_BEHIND_PROXY` too |
| `STET_BEHIND_PROXY` | `https` behind a proxy that handles TLS. With `http` (another proxy) or `none` (no proxy), sessions aren't encrypted |
| `DATA` | Its folder, by default `data`, where it reserves up to 350 MB |
| `QUOTA_BYTES` | Each engineer's quota, by default 1 GiB |

**Give the server 4 GB of memory.** Audits run on four workers, where engineers take turns. The
largest pair takes up to about 10 seconds, and from about 300 MB if it's clean to 800 MB if every
beat is corrupted. An audit that's too large for the server's memory stays queued. If memory runs
short, as it may when many such pairs are sent at once, some uploads get 413, 500 or 503, and can be
sent again.

**A burst of uploads can take an engineer to about 25 times their quota.** A report and its findings
file only count once they're saved, and are never refused. The worst case is long traces with
one-digit payloads that are all corrupted, and a burst of those was measured at 24.9 times. If they
all match, it's about 12. So allow each engineer 25 times the quota, and 4 KB more for each audit
(40 MB at most). The store also has a second copy of each queued pair, which counts toward no quota
and may stay for a day.

### Data from earlier versions

An earlier version's data opens as it is. That version may not open it again once this one has
finished an audit, so take a backup if you may want to go back.

An audit that was still queued is finished as a new one would be. A finished audit is never redone,
even if its version read the traces differently, and the same upload gets that same audit. To audit
the pair afresh, delete its audit or give it another name.
- An audit that finished before there were causes has no causes or bad bits, and its findings have
  only a side, a cycle and a fault. Its findings file gets 409.
- One that finished before there was `waiting` has none, however its traces end.
- One that finished before there was `highest_bit` cuts every long payload and diff to `…` and its
  last 32 digits, which may hide the difference.
- One of a trace with no cycles is kept, and finishes if it was queued, but the same upload now
  gets 400.

## What's proved

Once a trace has been split into fields and put in lower case, its payloads lose only leading zeros,
and a leading `0x` exactly when the trace is prefixed. Then, for any two traces:
- A beat is listed exactly when valid and ready are both high, once and in order. A cycle is flagged
  exactly when it follows a stall and has another payload, or has valid low. The summary's counts of
  beats and flags are right.
- Every sent beat is either matched or dropped, and every received beat is either matched or
  duplicated. Matches are one to one, in order, and between equal payloads.
- As many beats are matched as can be in order, and no unmatched beat could simply take the place of
  a later, equal one.
- An audit is clean exactly when both sides accepted the same payloads in the same order, and held
  every stalled beat. `waiting` is just as described above.
- Every unmatched beat has one cause, of a kind that its side can have, and causes change no match.
  A matched beat follows a lost beat, and none follows a trailing one. A repeated beat has the
  payload of one of the 8 before it.
- Reordered and corrupted beats, and no others, come in pairs that name each other. A reordered pair
  has equal payloads. A beat has a diff exactly when it's corrupted, and every digit of it is right.
- The list that the findings file is written from has each of a side's findings once, in order of
  cycle and with a payload change first within a cycle, and nothing else. The summary shows each
  side's earliest ten, once each. In both, only a finding's side, cycle and fault are proved.
- If two payloads differ at their diff's first digit, they still differ once they're cut to 32.
  It's only tested that a first finding gives that step the right payloads and diff.

The proofs don't show that an audit ends in time or without a panic, and they stop before its report
becomes JSON, CSV or a page.

These are proved too, trusting sign-in and the store:
- An audit is only added, changed or deleted on its owner's behalf, and never edited once it's
  finished.
- An audit can only be opened for its owner, apart from the traces that a worker reads, and the
  store's indexes of names, hashes and queued audits. The proof doesn't follow what's done with any
  of that afterward.
- The pieces in which a worker's copy is stored add up to both traces.
- The step that makes room deletes nothing unless it's told that you asked and are over the quota,
  and nothing if it gives up. It deletes just the audits that it names, which were yours and had ended.
- Given a list of audits and a number of bytes, the rule for choosing takes those that have ended
  from the front, and stops as soon as it has enough. It gives up exactly when they're too little.

These aren't proved, but are checked as the server runs:
- An audit is only marked done if what was audited has the same SHA-256 hashes as the upload.
- An audit has pieces exactly while it's queued, and they don't change meanwhile.
- An engineer has at most 10,000 audits.
- No change touches more than one audit, apart from ended ones that an upload deletes. So nobody
  waits for a whole backlog's pieces to be removed.

## What's only tested

- Slow, plain models check which beats get paired or called repeated, the counts of causes, the bad
  bits, each finding's other fields and which digits a first finding shows.
- A model also checks that an upload deletes oldest first and just enough, that `deleted` says so, and
  that a refused or repeated upload deletes nothing.
- Simulations check that an accepted upload is audited despite crashes and disk faults, that
  engineers take turns, and that no route shows one engineer another's data.
- Other tests cover reading forms and traces, storing traces and pieces, quotas, the contents and
  sizes of reports, downloads, events, the page's HTML and old data.
- test/page.sh runs the page's script in a small stand-in for a browser, with many tabs and failed
  requests. It's skipped unless `nodejs` (20 or later) is on the PATH.
- slow/leaving.sh times other engineers' uploads while an account with a large backlog is deleted.
  The gate doesn't run it.

Nothing tests the page in a real browser, or how it looks.
