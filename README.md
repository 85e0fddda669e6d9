# Valid Ready Beat Auditor

An HTTP service that audits traces of a valid/ready handshake. Upload a sender's trace and a
receiver's, and it lists every accepted beat, every payload that changed during a stall, every valid
that was withdrawn, and every beat that was dropped or duplicated between the two, with what happened
to it and which bits went wrong. Audits run in the background on four workers, where engineers take
turns. The page at `/` updates itself as they finish.

## Running it

    stet build
    tmp/main

It serves http://127.0.0.1:8080, where anyone who can reach it may sign up. It reads these
environment variables: `HOST`, `PORT`, `HOSTS` (the names that it answers to), `DATA` (its folder,
by default `data`, where it reserves up to 350 MB) and `QUOTA_BYTES` (each engineer's storage, by
default 1 GiB).

**A burst of uploads can take an engineer to about 25 times `QUOTA_BYTES`.** A report and its
findings file only count once they're saved, and are never refused. The worst case is long traces
with one-digit payloads that are all corrupted, and a burst of those was measured at 24.9 times. If
they all match, it's about 12. So allow each engineer 25 times the quota, and 4 KB more for each
audit (40 MB at most). The store also has a second copy of each queued pair, which counts toward no
quota and may stay for a day.

Data from an earlier version opens as it is. That version may not open it again once this one has
finished an audit, so take a backup if you may want to go back.

Use the page, or:

    printf '1,0,a\n1,1,b\n1,1,c\n' > sender.csv
    printf '0,1,x\n1,1,b\n1,1,b\n' > receiver.csv
    curl -c cookies 127.0.0.1:8080/join --json '{"name": "ann", "password": "a long password"}'
    curl -b cookies 127.0.0.1:8080/audits -F name=smoke -F sender=@sender.csv -F receiver=@receiver.csv
    curl -b cookies 127.0.0.1:8080/audits

That finds a payload change at the sender's cycle 1, a drop at its cycle 2, which is `trailing`, and
a duplicate at the receiver's cycle 2, which is `repeated`.

## Making room

An upload that would pass your quota gets 403 `over_quota`. Add `-F make_room=true`, or tick "Delete
old audits if my storage is full" on the page, and it deletes your audits instead, oldest upload
first, until its traces fit. The field is `true` or `false`, and anything else gets 400.

With `true`, a 200 or a 202 also has `deleted`, the ids of the audits that this upload deleted, oldest
first. The page says how many there were.
- **A queued audit is never deleted,** since every accepted upload gets its audit. So a burst that
  fills your storage with queued audits still gets 403. Send it again once some have finished. An
  audit may go as soon as it has ended, whether or not you've read it.
- An upload deletes nothing if it can't make enough room, is refused for another reason, or repeats
  an audit. So if its answer is lost and you send it again, `deleted` is empty the second time.
- Room is made for the traces alone, and not for their report or for the limit of 10,000 audits.
- Other engineers' uploads wait while it deletes, which took about 1.5 seconds for 10,000 audits.
  Your own next upload then waits for their files to be removed, which took about 4 more.

## Several tabs

Leave as many tabs open as you like. One that's in view updates itself. One that's out of view
holds no connection, and catches up when you return to it, with any upload that you were choosing or
sending still there. A browser allows six connections to a server, so these limits remain:
- Up to four tabs in view hear of a change immediately. With more in view, some or all of them check
  every two seconds instead. A window that's behind another may count as in view.
- Uploads and downloads share the other connections, of which there are at least two. A request
  waits its turn while they're all in use.
- In a browser with no `BroadcastChannel`, such as Safari before 15.4, keep at most five tabs in
  view, or the page hangs until one is put away.

## Traces

A trace has a line for each cycle, `valid,ready,payload`, and cycles count from 0. Valid and ready
are 0 or 1. The payload is hex of any width and in either case, and may have `x` or `z` for a digit.
Blank lines, lines that start with `#` and a `valid,ready,payload` header are skipped. Lines end
with LF or CR LF. A trace may have 250,000 cycles and 16 MiB. A pair that large takes up to about 10
seconds to audit, and from about 300 MB if it's clean to 800 MB if every beat is corrupted. Four run
at once, so give the server 4 GB. If it runs short of memory, as it may when many such pairs are
sent at once, some uploads get 413, 500 or 503. It's safe to send them again.

A trace needs at least one cycle, which may be idle. Otherwise the upload gets 400, which names that
trace, or the sender's if it's both. That's so even if an earlier version audited the same pair.

What `0x` means is settled for each trace by itself. A trace is *prefixed* if every cycle's payload,
idle or not, either is a lone `0` or begins with `0x` and has more after it. There `0x5` is 5, and
`0x0x5` is `x5`. Any other trace is *plain*, and nothing in it is a prefix, so `0x5` is a zero, an
unknown digit and a five, and is listed as `x5`. That rule has two limits:
- A plain trace in which every payload happens to begin with `0x` (or is a lone `0`) is read as
  prefixed. So `005` that arrives as `0x5` is called clean if that's the receiver's only line. One
  idle line such as `0,0,000` prevents it.
- A trace that mixes the two styles is read as plain, so each of its prefixes becomes an unknown
  digit. One idle `x` in an otherwise prefixed trace is enough.

A finished audit is never redone, even if an earlier version read its traces differently, and the
same upload gets that same audit. To audit a pair afresh, delete its audit or give it another name.

## A link that hangs

**A script must look at `waiting` to notice a hang.** A trace can't tell a hang from a recording that
stopped, so a beat that's still waiting at the end isn't a finding. It makes no difference to
`is_clean`, the counts or the findings file.

If either side's last cycle is a stall, the summary has `waiting`, with an entry for each such side,
the sender first:

    "waiting": [{"side": "sender", "since": 1, "cycles": 5000}]

`since` is the first cycle of that unbroken run of stalls, and `cycles` is its length. The page says
so right after the verdict. Otherwise there's no `waiting`. Nor is there in an audit that finished
before `waiting` was added, however its traces end.

## Causes and bad bits

Every dropped or duplicated beat has a `cause`, which is the first of these that fits. NOTES.md has
the exact steps.

| Cause | What it means |
|-|-|
| `reordered` | It arrived, but ahead of or behind up to 8 matched beats |
| `repeated` | A duplicated beat has the payload of one of the 8 received just before it |
| `corrupted` | A dropped beat and a duplicated one are between the same matched beats |
| `trailing` | No matched beat follows a dropped one, so it may still have been on its way. The audit still isn't clean |
| `lost` | Any other dropped beat |
| `unexpected` | Any other duplicated beat |

A reordered or corrupted beat is one of a pair, a dropped beat and a duplicated one. A corrupted pair
has a `diff`, which is the exclusive or of its payloads, with an `x` wherever they differ and either
has an `x` or a `z`. The *bad bits* are the eight or fewer that were wrong in the most such pairs,
with how often each `rose`, `fell` or was `unknown`. Bit 0 is the least significant.

**Causes are only hints where payloads are narrow or count upward, or where faults are adjacent.**
So are the bad bits that follow from them.
- A narrow payload that's corrupted often equals another beat's, and is then matched with that, or
  called reordered or repeated.
- If `0 1 2 3 4 5` is sent with bit 0 stuck high, `1 1 3 3 5 5` arrives. That's called three lost and
  three repeated beats, with no bad bits.
- If one beat is lost and the next is corrupted, it's the lost one that's paired with what arrived,
  so the diff names the wrong bits.

An audit that finished before there were causes has none, and no bad bits or findings file.

## Routes

| Route | What it does |
|-|-|
| `POST /join`, `POST /login` | Take a `name` and a `password`, and set a session cookie |
| `POST /logout`, `DELETE /me` | End the session, or delete the account and its audits |
| `POST /audits` | Takes a multipart form with the files `sender` and `receiver`, and an optional `name` and `make_room`, whose parts may have a file name too. Answers 202 with the audit, or 400 with the trace or the line that's bad |
| `GET /audits?limit=&from=` | Your audits, newest first. Pass a page's `next` as `from` |
| `GET /audits/:id` | Its `status` (`queued`, `done` or `failed`), and once it's done a `summary` with counts, `causes`, `bad_bits`, any `waiting` and each side's first ten findings |
| `GET /audits/:id/report` | The whole report, or 409 unless it's done |
| `GET /audits/:id/findings` | Every finding as CSV, or 409 unless it's done and has causes |
| `GET /audits/:id/sender`, `…/receiver` | A trace, as it was uploaded |
| `DELETE /audits/:id` | Deletes the audit and its files |
| `GET /events` | Server-sent events: `changed` at once, and whenever one of your audits changes |

A report has the `summary`, each side's `payload_changes` and `withdrawals` in `sender_flags` and
`receiver_flags`, and every beat in `beats.sent` and `beats.received`. A beat has its `cycle`,
`payload` and `status`, and if it's matched, its `partner`'s index in the other list. Otherwise it has
its `cause`, the index of the `other` beat if it's paired, and the `diff` if it's corrupted. The
summary's `causes` count a pair once.

The findings file has a line for each flag and each unmatched beat, under this header:

    side,cycle,fault,cause,payload,other_cycle,other_payload,diff

A paired beat's other is its counterpart, on the other side. A payload change has the new payload
and a diff, and its other is the cycle before. A withdrawal has the payload that was withdrawn. Fields
that don't apply are empty. The summary's `first_findings` have the same fields where they aren't
empty, but show at most 32 digits of each:
- If the diff has over 32 digits, they show the 32 places that begin at its first digit, and the same
  places of both payloads, padded with zeros. There's a `…` at each end where digits are left out.
  Such a finding also has `highest_bit`, the highest bit that differs, where an `x` in the diff stands
  for all four of its bits.
- In any other finding, a payload of over 32 digits is cut to `…` and its last 32. So is every long
  payload and diff in an audit that finished before `highest_bit` was added.

**Where payloads repeat, the counts are the lowest possible, but the cycles may not be the faulty
ones.** With `c c c b c` sent and `c c b c c` received, `b` is reported as dropped and as
duplicated, though one lost `c` and one repeated `c` would explain it as well.

## What's proved

For any trace, once its lines have been split into fields and put in lower case:
- A payload loses a leading `0x` as a prefix exactly when the trace is prefixed. Otherwise it loses
  only leading zeros, so a plain trace keeps every `x`.

For any two traces, once they've been read:
- A beat is listed exactly when valid and ready are both high, once and in order. The counts of sent
  and received beats equal the number of such cycles.
- A payload change is flagged exactly when a cycle follows a stall and has another payload. A
  withdrawal is flagged exactly when a cycle follows a stall and has valid low. The summary's count
  of each is the number of such cycles on both sides together.
- Every sent beat is either matched or dropped, and every received beat is either matched or
  duplicated. Matches are one to one, in order, and between equal payloads, and the summary's counts
  of matched, dropped and duplicated beats add up.
- As many beats are matched as can be in order, so a link is never blamed for more drops and
  duplicates than it takes.
- No dropped or duplicated beat could take the place of a later, equal beat that's matched, with the
  other matches left as they are.
- Nothing is dropped or duplicated exactly when both sides accepted the same payloads in the same
  order. An audit is called clean exactly when that's so and both sides held every stalled beat.
- The summary's `waiting` has just the sides whose last cycle is a stall, the sender first, each with
  the start and the length of its last run of stalls. It's absent exactly when there are none.
- Giving causes changes no beat's cycle, payload, status or match.
- Every dropped or duplicated beat has exactly one cause, of a kind that its side can have. No
  matched beat follows a trailing beat, and one does follow a lost beat.
- Reordered and corrupted beats, and no others, come in pairs that name each other and have the same
  cause. A reordered pair has equal payloads, and a repeated beat has the payload of one of the 8
  before it. Which beats get paired or called repeated is only tested.
- Both beats of a corrupted pair have the same diff, and no other beat has one. It's right in every
  digit, so it marks exactly what differs, and it has no leading zeros.
- The list that the findings file is written from has each of a side's flags and unmatched beats
  once, and nothing else, in order of cycle and with a payload change first within a cycle.
- The summary's first findings are the sender's and then the receiver's, each in order of cycle.
  All are in the report, and none is repeated. A side shows them all, or its earliest ten.

In those last two, only a finding's side, cycle and fault are proved. The cause, payloads, other
cycle and diff that it shows are only tested, as is `highest_bit`.

For the step that cuts a first finding to 32 digits:
- If its payloads differ at the place of its diff's first digit, the digits that it shows of them
  differ too. It's only tested that this step is given such a finding, and which places it shows.

The proofs don't show that an audit ends in time or without a panic, and they stop before its report
becomes JSON, CSV or a page.

For every route and worker, trusting sign-in and the store:
- An audit is only added, changed or deleted on its owner's behalf, and the only edit is to finish
  it. So a finished audit never changes.
- A stored audit can only be opened for its owner, apart from the traces that a worker reads, and
  the store's own indexes, which hold names, hashes and which audits are queued. The proof doesn't
  follow what's done with any of that afterward.

For the step of an upload that makes room:
- It deletes nothing unless it's told that you asked and that you're over the quota, and nothing if
  it gives up.
- It deletes just the audits whose ids it returns. Each was yours, and had ended.

**That an upload deletes oldest first, and just enough to fit, is only partly proved.** The rule for
choosing is proved: given a list of audits and a number of bytes to free, it takes from the front,
passes over queued ones, and stops as soon as it has enough. It gives up exactly when those that have
ended are too little. It's only tested that an upload gives that rule the right list, sizes and
number, and deletes what it chose. So are reading `make_room`, writing `deleted`, and that a refused
or repeated upload deletes nothing.

A worker audits a copy of the pair, which is stored in pieces. It's proved that the pieces add up to
both traces. Storing them and reading them back are only tested.

**Checked as the server runs:**
- An audit is only marked done if the bytes that were audited have the same SHA-256 hashes as the
  uploaded traces.
- At every change, an audit has pieces exactly while it's queued. They're added with it, and none is
  changed or removed until it ends. An engineer has at most 10,000 audits.
- No change touches more than one audit, apart from ended ones that an upload deletes. So other
  writers never wait for a whole backlog's pieces to be removed.

**Only tested:** reading an upload's fields, and refusing a trace with no cycles; storing traces,
and splitting them into cycles and fields; writing reports, and the page's HTML and links; that an
accepted upload is audited despite crashes and disk faults; turns between engineers; quotas, how
large a report and a findings file can be, and that a deleted audit gives all of its share back;
events; and that no route shows one engineer another's data. The four steps that give causes, the
counts of causes, the bad bits and the findings file are compared with slow, plain models on random
traces. test/before_causes.sh and test/before_waiting.sh open data that earlier versions wrote. Making
room is compared with a plain list on random uploads, and tried in bursts and under crashes and disk
faults. test/most_audits.sh has one upload delete 10,000 audits.

The page's script, src/dashboard.js, is tested by test/page.sh, against the built server: its forms,
that one doesn't cut off another, that the list updates itself despite slow or failed requests and a
restart, and that all of it works with many tabs, in view or not. That uses a small stand-in for a
browser, with six connections, and is skipped unless `nodejs` (20 or later) is on the PATH.

slow/leaving.sh times other engineers' uploads while an account with a large backlog is deleted. The
gate doesn't run it.

**Not tested:** the page in a real browser, and so how it looks.
