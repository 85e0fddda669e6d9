# Valid Ready Beat Auditor

An HTTP service that audits traces of a valid/ready handshake. Upload a sender's trace and a
receiver's, and it lists every accepted beat, every payload that changed during a stall, every valid
that was withdrawn, and every beat that was dropped or duplicated between the two. Audits run in the
background on four workers, where engineers take turns. The page at `/` updates itself as they
finish.

## Running it

    stet build
    tmp/main

It serves http://127.0.0.1:8080, where anyone who can reach it may sign up. It reads these
environment variables: `HOST`, `PORT`, `HOSTS` (the names that it answers to), `DATA` (its folder,
by default `data`, where it reserves up to 350 MB) and `QUOTA_BYTES` (each engineer's storage, by
default 1 GiB).

Use the page, or:

    printf '1,0,a\n1,1,b\n1,1,c\n' > sender.csv
    printf '0,1,x\n1,1,b\n1,1,b\n' > receiver.csv
    curl -c cookies 127.0.0.1:8080/join --json '{"name": "ann", "password": "a long password"}'
    curl -b cookies 127.0.0.1:8080/audits -F name=smoke -F sender=@sender.csv -F receiver=@receiver.csv
    curl -b cookies 127.0.0.1:8080/audits

That finds a payload change at the sender's cycle 1, a drop at its cycle 2, and a duplicate at the
receiver's cycle 2.

## Traces

A trace has a line for each cycle, `valid,ready,payload`, and cycles count from 0. Valid and ready
are 0 or 1. The payload is hex of any width, and may have `0x` before it, and `x` or `z` for a
digit. Blank lines, lines that start with `#` and a `valid,ready,payload` header are skipped. A
trace may have 250,000 cycles and 16 MiB. A pair that large takes up to about 7 seconds and 400 MB
to audit, so give the server 2 GB.

## Routes

| Route | What it does |
|-|-|
| `POST /join`, `POST /login` | Take a `name` and a `password`, and set a session cookie |
| `POST /logout`, `DELETE /me` | End the session, or delete the account and its audits |
| `POST /audits` | Takes a multipart form with the files `sender` and `receiver`, and an optional `name`. Answers 202 with the audit, or 400 with the line that's bad |
| `GET /audits?limit=&from=` | Your audits, newest first. Pass a page's `next` as `from` |
| `GET /audits/:id` | Its `status` (`queued`, `done` or `failed`), and once it's done a `summary` with counts and each side's first ten findings |
| `GET /audits/:id/report` | The whole report, or 409 unless it's done |
| `GET /audits/:id/sender`, `…/receiver` | A trace, as it was uploaded |
| `DELETE /audits/:id` | Deletes the audit and its files |
| `GET /events` | Server-sent events: `changed` at once, and whenever one of your audits changes |

A report has the `summary`, each side's `payload_changes` and `withdrawals` in `sender_flags` and
`receiver_flags`, and every beat in `beats.sent` and `beats.received`. A beat has its `cycle`,
`payload` and `status`, and if it's matched, its `partner`'s index in the other list.

## What's proved

For any two traces, once they've been read:
- A beat is listed exactly when valid and ready are both high, once and in order. The counts of sent
  and received beats equal the number of such cycles.
- A payload change is flagged exactly when a cycle follows a stall and has another payload. A
  withdrawal is flagged exactly when a cycle follows a stall and has valid low.
- Every sent beat is either matched or dropped, and every received beat is either matched or
  duplicated. Matches are one to one, in order, and between equal payloads, and the summary's counts
  of matched, dropped and duplicated beats add up.
- Nothing is dropped or duplicated exactly when both sides accepted the same payloads in the same
  order. An audit is called clean exactly when that's so and both sides held every stalled beat.

It's also proved that a stored audit can only be opened for its owner, apart from the traces that a
worker reads. That trusts sign-in and the store, and doesn't follow what's done with it afterward.

**Checked on every change to an audit's row:** only its owner makes it, the only edit is to finish
it, it's only queued along with traces for its worker, and an engineer has at most 10,000.

**Only tested:** storing and reading traces, and writing reports; that as many beats are matched as
can be; the summary's counts of flags and its first findings; that an accepted upload is audited
despite crashes and disk faults; turns between engineers; quotas; events; the page's HTML; and that
no route shows one engineer another's data.

**Not tested:** the page's script, src/dashboard.js, has never been run in a browser. Only the
requests that it makes are tested.
