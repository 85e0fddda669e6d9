# Notes

## Open questions about the spec
None.

## Rules that must always hold
1. A beat is listed exactly when valid and ready were both high on one cycle, and it's listed once.
2. A payload change is flagged exactly when a cycle follows a stall (valid high, ready low) and its
   payload differs. A withdrawal is flagged exactly when valid is low after a stall.
3. Every sent beat is matched or dropped, and every received beat is matched or duplicated, never
   both. A match joins one sent beat to one received beat with the same payload.
4. If what was received isn't what was sent, I'm told. My link is never blamed for more drops and
   duplicates than it takes to explain the traces.
5. An upload that was accepted gets its audit, even if the server crashes. What's audited is byte
   for byte what was uploaded, and a finished audit never changes.
6. Nobody else can see or change my traces and audits, and my audit never waits for their whole
   backlog.
7. Whichever tab I look at comes to show every audit of mine that has finished, without my reloading
   it, and my other open tabs never block an upload. A tab never drops an upload that I'm choosing
   or sending because something else finished, or because I looked away.
8. If any payload in a trace shows that it's plain hex, no `x` in that trace is ever discarded as a
   prefix.
9. Every unmatched beat has exactly one cause, paired beats name each other, and a diff marks exactly
   what differs.
10. The findings file has every finding once, and nothing else.
11. Causes never change a match, a status, an existing count or whether an audit is clean.
12. An upload deletes nothing unless I asked it to, and never touches another engineer's audits. It
    never deletes a queued audit, even though a burst may then get 403.
13. An upload that makes room stops deleting as soon as it fits, and tells me what it deleted. It
    does so only in its own answer, so if that's lost, I'm not told again.
14. An audit tells me whenever a trace ends with a beat still waiting, and never otherwise. Only
    those that finished before there was `waiting` don't.
15. A first finding that has a diff shows digits that differ. Only in an audit that finished before
    there was `highest_bit` may it not.

## Other rules
- The link delivers in order, so two beats that swap places are one dropped and one duplicated.
- A received beat that was never sent is duplicated, and the beat that was sent in its place is
  dropped.
- A withdrawal with a new payload gets both flags.
- The two sides aren't assumed to share a clock. Beats are matched by payload and order, and a cycle
  number on one side is never compared with one on the other.
- The fewest faults are reported, and a duplicate needn't repeat anything.
- Both sides are checked for payload changes and withdrawals, and each flag names its side.
- A trace that ends during a stall isn't flagged for it, but its side is in `waiting`, however short
  the stall. A payload change doesn't break a run of stalls.
- A beat that's still on its way when the receiver's trace ends is reported as dropped.
- If either of two equal beats could be matched, with the other matches left as they are, the
  earlier one is. So it's the later copy that's dropped or duplicated.
- A beat's gap is the number of matched beats before it on its side. Causes are given in these steps,
  each to the beats that have none yet:
  1. `reordered`: each dropped beat, in order, is paired with the earliest duplicated beat that has
     its payload, and whose gap differs from its own by at most 8.
  2. `repeated`: a duplicated beat with the payload of any of the 8 beats received just before it,
     whatever their status or cause.
  3. `corrupted`: within each gap, dropped and duplicated beats are paired first with first, until
     either runs out.
  4. Any other dropped beat is `trailing` if no matched beat follows it, and otherwise `lost`. Any
     other duplicated beat is `unexpected`.
- A diff aligns two payloads at the right, padded with zeros. Equal digits give 0. Unequal ones give
  `x` if either is `x` or `z`, and otherwise their exclusive or. It has no leading zeros.
- Bad bits are ranked by how many corrupted pairs they rose, fell or were unknown in, and then lowest
  first. An `x` in a diff makes all four of its bits unknown. A payload change adds no bad bits.
- The findings file has the sender's findings and then the receiver's, each in order of cycle. Within
  a cycle, a payload change comes first. The summary's first findings are in the same order.
- An audit that finished before there were causes has no causes, bad bits or details of findings, and
  its findings file gets 409. One that was still queued gets them all.
- A trace is prefixed if every cycle's payload, idle or not, is a lone `0` or begins with `0x` and
  has more after it. In any other trace, nothing is a prefix. No trace is refused for its style.
- Payloads are compared without regard to case or leading zeros. An `x` or a `z` equals only itself.
- An upload gets 400 if either trace has no cycles, even if it repeats an audit from when that was
  allowed. Such an audit is kept, and finishes if it was queued.
- An audit's name may be empty, and has at most 200 bytes.
- `name` and `make_room` are read alike whether or not their parts have a file name. Either gets 400
  if it's sent twice, or isn't UTF-8 and isn't labeled as Latin-1. A part with an empty file name
  and no bytes is what a browser sends when no file is chosen, and counts as not sent.
- An upload with the same name and traces as one of the engineer's audits gets 200 and that audit,
  unless it failed. An `idempotency-key` header makes no difference to an upload.
- An audit fails only if it panics, takes over two minutes of CPU time, or was run on a copy of the
  traces that differs from the upload. Anything else, such as a full or unreadable disk, leaves it
  queued to be tried again.
- Traces, reports and findings files all count toward the quota, and an upload that would pass it
  gets 403 unless it makes room. No room is set aside for a report or a findings file, so a burst
  isn't refused for those that don't exist yet. They're always saved, so those of queued audits can
  take an engineer past their quota.
- An upload makes room if its `make_room` is `true` and the quota would refuse it. It deletes the
  engineer's audits that have ended, whether done or failed, oldest upload first, until its traces
  fit. A `make_room` that's anything but `true` or `false`, even empty, gets 400.
- The deletions and the new audit are saved together or not at all. So an upload deletes nothing if
  it can't make enough room, is refused for another reason, or repeats an existing audit.
- Only the 200 or 202 for an upload with `make_room=true` has `deleted`. `make_room` plays no part in
  whether two uploads are the same.
- Room is only made for bytes. An engineer with 10,000 audits gets 409 for an upload that fits the
  quota, but one that has to make room is accepted, since it leaves no more than 10,000.
- The page's box for making room is unticked whenever its form is fresh, as it is after an upload.
  The page says how many audits an upload deleted.
- Every page of older audits links to "Newest audits", and says "No older audits." if it's empty.
  Only the first page says "No audits yet."
- A deleted audit is gone at once, and so is all that it counted toward the quota, even if it was
  running. Its traces may stay in the store's files for a day.
- A deleted account is gone at once, and its audits are then removed one at a time.
- A report or a findings file whose saving was cut off counts toward no quota, and is removed by the
  next start. After a power cut at that moment, it may be left in DATA/blobs for good.
- Someone else's audit gets 404, as if it didn't exist.
