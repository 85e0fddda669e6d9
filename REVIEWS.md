# Reviews

## 2027-01-07, at d009ae2
One small bug, on the page. No other wrong answer, lost data or panic was found.

### Bug: an "Older audits" page says "No audits yet." to an engineer who has 51
- **Input:** with `QUOTA_BYTES=350000`, upload a clean pair of 300,000 bytes, and then 50 one-beat
  pairs with different names. Follow "Older audits", which shows the first one. Then upload a pair of
  100,000 bytes with `make_room=true`, as a script would. It deletes that first audit.
- **Right answer:** the tab shows her audits, or says that there are no older ones and leads back to
  the rest. She has 51, and by rule 7 any tab comes to show her finished audits without a reload.
- **What it did:** the list became just "No audits yet.", and the page has no link to the others. A
  reload gives the same. It reads as if making room had deleted everything.

### For the owner to decide
README.md or NOTES.md names each of these, or the rule behind it. Each was seen, and could hurt.
1. **A script with `make_room=true` still misses uploads if it outruns the workers.** At the default
   quota, it sent 100 pairs one after another, in 48 s. Each had 250,000 beats of 128 bits, with one in
   1,000 lost. 18 got 403, since queued audits filled the quota. Should it have to retry?
2. **Making room can delete tonight's results, unread.** That same run deleted 24 of its own audits.
   The reports of the other 58 then took the engineer to about 3.6 times the quota, so the next upload,
   of 10 bytes, deleted 42 of them. Should a recent or unread audit be spared?
3. **Sending a pair again doesn't make its audit any newer.** With the ticket's A, B and C stored, A
   again got 200, and D then deleted A. A script whose pair is the same as last night's loses that
   result first.
4. **Making room doesn't help at 10,000 audits.** A small pair with `make_room=true` got 409. A script
   whose audits average under about 107 KB reaches that limit before the default quota, and then
   fails until someone deletes audits by hand.
5. **If an answer is lost, nobody is told what was deleted.** On the page, an upload deleted an audit
   and its answer was cut off. Sending it again worked, and said nothing of the deletion. Rule 13 has
   no such exception.
6. **One payload can change how a whole trace is read.** Sent `0,0,x` and `1,1,0x5`, with `1,1,0x5`
   received, is called corrupted. So is a trace whose zero is `000000`, as C's `%#06x` prints it, beside
   one that has no zero. The other way about, `005` that arrives as `0x5`, in a trace of one line, is
   called clean. Nothing in an audit says how each trace was read.
7. **Causes, bad bits and cycles can mislead, and the audit doesn't say that they're hints.** Sent
   `11 a0 5c 22` and received `11 5d 22`, where one beat was lost and one bit rose, names seven bad
   bits. README.md's stuck bit names none, and its `c c c b c` is called reordered.

### What was tried, on the built server
- 2,500 random pairs, against a separate model written from NOTES.md: beats, the number matched,
  causes, bad bits, first findings and the findings file. All agreed.
- Odd traces (empty, cut short, BOM, CR, UTF-16, stray headers), names, cursors and `make_room` values.
- Eleven shapes of very large pair. The slowest took 7.5 s. Then 24 of the largest at once, with a stop
  and a kill while they ran. None failed or stayed queued, and the last run of the server took 1.7 GB.
- About 4,000 uploads with `make_room`, by two engineers on 16 connections, half of them repeats, across
  16 stops and kills. The quota stayed right to the byte, and no file was left over. 120 large pairs
  through a small quota didn't make the data folder keep growing.
- Strangers, other engineers and other sites; a newcomer behind one, four and five backlogs; deleting
  an account with a backlog, and taking its name after a kill.
- A slow upload, a slow download of an audit that was deleted meanwhile, and a stored trace cut short,
  which gets 503.
- The page's script in the tests' stand-in: several tabs, a double click and overlapping uploads.

Not tried: a real browser, a full disk, or a machine that's short of memory.
