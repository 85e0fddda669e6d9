# Reviews

## 2027-01-07, at d009ae2
One small bug, on the page. No other wrong answer, lost data or panic was found.

### Bug: an "Older audits" page says "No audits yet." to an engineer who has 51
- **Input:** with `QUOTA_BYTES=350000`, upload a clean pair of 300,000 bytes, and then 50 one-beat
  pairs with different names. Follow "Older audits", which shows the first one. Then upload a pair of
  100,000 bytes with `make_room=true`, as a script would. It deletes that first audit.
- **Right answer:** the tab shows her audits, or says that there are no older ones and leads back to
  the rest. She has 51, and by rule 7 any tab comes to show her finished audits without a reload.
- **What it did:** the list became just "No audits yet.", and the page has no link to the others. A
  reload gives the same. It reads as if making room had deleted everything.

### For the owner to decide
README.md or NOTES.md names each of these, or the rule behind it. Each was seen, and could hurt.
1. **A script with `make_room=true` still misses uploads if it outruns the workers.** At the default
   quota, it sent 100 pairs one after another, in 48 s. Each had 250,000 beats of 128 bits, with one in
   1,000 lost. 18 got 403, since queued audits filled the quota. Should it have to retry?
2. **Making room can delete tonight's results, unread.** That same run deleted 24 of its own audits.
   The reports of the other 58 then took the engineer to about 3.6 times the quota, so the next upload,
   of 10 bytes, deleted 42 of them. Should a recent or unread audit be spared?
3. **Sending a pair again doesn't make its audit any newer.** With the ticket's A, B and C stored, A
   again got 200, and D then deleted A. A script whose pair is the same as last night's loses that
   result first.
4. **Making room doesn't help at 10,000 audits.** A small pair with `make_room=true` got 409. A script
   whose audits average under about 107 KB reaches that limit before the default quota, and then
   fails until someone deletes audits by hand.
5. **If an answer is lost, nobody is told what was deleted.** On the page, an upload deleted an audit
   and its answer was cut off. Sending it again worked, and said nothing of the deletion. Rule 13 has
   no such exception.
6. **One payload can change how a whole trace is read.** Sent `0,0,x` and `1,1,0x5`, with `1,1,0x5`
   received, is called corrupted. So is a trace whose zero is `000000`, as C's `%#06x` prints it, beside
   one that has no zero. The other way about, `005` that arrives as `0x5`, in a trace of one line, is
   called clean. Nothing in an audit says how each trace was read.
7. **Causes, bad bits and cycles can mislead, and the audit doesn't say that they're hints.** Sent
   `11 a0 5c 22` and received `11 5d 22`, where one beat was lost and one bit rose, names seven bad
   bits. README.md's stuck bit names none, and its `c c c b c` is called reordered.

### What was tried, on the built server
- 2,500 random pairs, against a separate model written from NOTES.md: beats, the number matched,
  causes, bad bits, first findings and the findings file. All agreed.
- Odd traces (empty, cut short, BOM, CR, UTF-16, stray headers), names, cursors and `make_room` values.
- Eleven shapes of very large pair. The slowest took 7.5 s. Then 24 of the largest at once, with a stop
  and a kill while they ran. None failed or stayed queued, and the last run of the server took 1.7 GB.
- About 4,000 uploads with `make_room`, by two engineers on 16 connections, half of them repeats, across
  16 stops and kills. The quota stayed right to the byte, and no file was left over. 120 large pairs
  through a small quota didn't make the data folder keep growing.
- Strangers, other engineers and other sites; a newcomer behind one, four and five backlogs; deleting
  an account with a backlog, and taking its name after a kill.
- A slow upload, a slow download of an audit that was deleted meanwhile, and a stored trace cut short,
  which gets 503.
- The page's script in the tests' stand-in: several tabs, a double click and overlapping uploads.

Not tried: a real browser, a full disk, or a machine that's short of memory.

## 2027-01-07, at 2e542d3
A second review, of what the first didn't try. It found two small bugs, and no wrong audit, lost data
or panic. The code hasn't changed since the first, so that one's bug and questions are still open.

### Bug: `make_room` and `name` are silently ignored if their parts have a file name
- **Input:** with the ticket's A, B and C stored, send D from Python's `requests`, which gives every
  entry in `files` a file name:

      requests.post(url, headers=cookie,
                    files={"sender": s, "receiver": r, "name": "nightly", "make_room": "true"})

- **Right answer:** 202 with A in `deleted`, or else a 400 that says what's wrong with the field. By
  the ticket, any value but `true` or `false` gets 400.
- **What it did:** 403 "Your storage is full", which is what the script was trying to avoid. A pair
  that fit got 202, with an empty name and no `deleted`, so nothing fails until the quota fills. That
  pair again, with another name and a `make_room` of `yes`, got 200 and the same audit.

### Bug: deleting a large queued audit can get 422, time after time
- **Input:** to keep the workers busy, upload 50 pairs of 250,000 random one-digit beats. Then upload
  8 pairs with different names, whose traces are each 16 MiB of line feeds, as in test/run.sh. Delete
  those 8 while they're queued, newest first.
- **Right answer:** 204 for each. They were accepted, and NOTES.md says that a deleted audit is gone at
  once, even if it was running.
- **What it did:** in four runs of five, from one to four of them got 422 `over_cpu`, "ask for less at
  once", some on five tries in a row. They stayed queued, and could be deleted once they were done. In
  another run, it happened to an ordinary pair of 248-bit beats that was queued beside two such pairs.
- **How likely it is:** it was only seen with such odd traces in the queue, and it depends on the
  machine's speed. But ordinary ones may be close. About 200 deletes of wide, mostly idle traces all
  got 204, and the slowest took from 1 to 2 s, where the refused ones took from 1.1 to 1.7 s.

### For the owner to decide
Each was seen, and could hurt. The numbers go on from the first review's.

8. **A link that hangs is called clean.** The sender passed one beat, and then held valid high for
   5,000 cycles with ready low, until its trace ended. The page says "Clean. Sent 1, received 1".
   Should an audit mention a beat that was still waiting?
9. **So is a recording with nothing in it.** Two files of no bytes, as a crashed simulation might
   leave, are clean. So is a pair whose only beats are `xx` and `zz` on both sides. A script that
   looks only at `is_clean` passes both.
10. **On a bus of over 128 bits, the page can show a corrupted beat as unchanged.** With bit 253
    flipped, it says that `…5a5a7` "was corrupted, and arrived as" the same 32 digits, with a diff of
    32 zeros. The bad bits were right, but they name only eight.
11. **Past the limit of 8 beats, the page's words are untrue.** When a link sent nine beats over
    again, each "arrived unexpectedly, with no sent beat to account for it", and none was repeated. A
    last beat that arrived 11 places early "hadn't arrived when the receiver's trace ended".
12. **A false "Clean" from an old version is still given out.** The version at ad2329d called `005`
    that arrived as `0x5` clean, with `0,0,000` before it on each side. After an upgrade, the same
    upload got 200 and clean, while under another name it got its fault. Should old audits be marked?
13. **On the page, repeating an older audit seems to do nothing.** With 50 newer audits, the form
    cleared, the list stayed the same, and there was no message or link to the audit.
14. **Of two uploads that overlap on the page, only the last one's deletions stay in view.** One
    deleted two audits and the next deleted one. The first notice lasted about 0.2 s, and the page was
    left saying "Deleted 1 old audit".
15. **A script that logs in for each upload signs its engineer out.** An account keeps 20 sessions,
    which README.md doesn't say. After 20 such uploads, a tab that had been out of view went to the
    login form, and lost the pair that was chosen in it. Of 40 jobs that logged in together and
    uploaded 2 s later, 20 got 401.
16. **An audit that's too large for the server's memory says "Queued" for good.** With `STET_MEMORY`
    at 600 MB, far below README.md's 4 GB, eight of the largest were tried 28 times in 100 s. Another
    engineer's one-beat audits took up to 17 s, and two of their connections were reset. Only the log
    says why. All eight finished after a restart with more memory.
17. **README.md's settings aren't enough to share the server.** With `HOSTS=auditor.lab` it refuses to
    start until `STET_BEHIND_PROXY` is set too. Its message says so, and `https` and `none` both work.

### What was tried, on the built server
- The largest pairs with memory limits from 400 MB to 4 GB, and on one core. From 800 MB up, all
  finished. None was ever marked as failed.
- Writes that fail, by a limit on file size, during audits and an upload with `make_room`. Uploads got
  507 and deleted nothing, the audits finished once it was lifted, and no file was left over.
- Deleting queued audits one by one, 16 at once, after a stop or a kill, and with their account.
- An upgrade from ad2329d with a backlog, and making room, to the byte, from an audit with no causes.
- A stored trace with one byte changed and a missing report, which both get 503. `DATA` through a
  link, a second server on the same `DATA`, and odd values of `QUOTA_BYTES`.
- A newcomer behind 8 and 12 backlogs, who waited a second at most, and behind 60 stalled uploads.
- Logging out or deleting the account in mid-upload, fields sent twice, `HEAD`, a resumed download,
  one that took 52 s, and changing accounts in another tab of the tests' stand-in for a browser.

Not tried: a real browser, a disk that's really full, backups, or a clock that's set back.
