# Notes

## Open questions about the spec
None.

## Rules that must always hold
1. A beat is listed exactly when valid and ready were both high on one cycle, and it's listed once.
2. A payload change is flagged exactly when a cycle follows a stall (valid high, ready low) and its
   payload differs. A withdrawal is flagged exactly when valid is low after a stall.
3. Every sent beat is matched or dropped, and every received beat is matched or duplicated, never
   both. A match joins one sent beat to one received beat with the same payload.
4. If what was received isn't what was sent, I'm told. My link is never blamed for more drops and
   duplicates than it takes to explain the traces.
5. An upload that was accepted gets its audit, even if the server crashes. What's audited is byte
   for byte what was uploaded, and a finished audit never changes.
6. Nobody else can see or change my traces and audits, and my audit never waits for their whole
   backlog.
7. Whichever tab I look at comes to show every audit of mine that has finished, without my reloading
   it, and my other open tabs never block an upload. A tab never drops an upload that I'm choosing
   or sending because something else finished, or because I looked away.
8. If any payload in a trace shows that it's plain hex, no `x` in that trace is ever discarded as a
   prefix.
9. Every unmatched beat has exactly one cause, paired beats name each other, and a diff marks exactly
   what differs. Causes never change a match, a status, another count or whether an audit is clean.
10. The findings file has every finding once, and nothing else.
11. An audit tells me whenever a trace ends with a beat still waiting, and never otherwise.
12. A first finding that has a diff shows digits that differ.
13. An upload deletes nothing unless I asked it to, and stops as soon as it fits. It never deletes
    another engineer's audit or a queued one, even though a burst may then get 403. It tells me what
    it deleted, but only in its own answer, so if that's lost, I'm not told again.

By rule 5, an audit that finished before one of rules 9 to 12 was added isn't brought up to it.
README.md says what such an audit lacks.

## Other rules
### Auditing
- Beats are matched by payload and order. The two sides aren't assumed to share a clock, so a cycle
  number on one is never compared with one on the other.
- The link delivers in order, so two beats that swap places are one dropped and one duplicated.
- A duplicate needn't repeat anything. A received beat that was never sent is duplicated, and the
  beat that was sent in its place is dropped.
- A withdrawal with a new payload gets both flags.
- A payload change doesn't break the run of stalls in `waiting`.
- A beat's gap is the number of matched beats before it on its side. Causes are given in these steps,
  each to the beats that have none yet:
  1. `reordered`: each dropped beat, in order, is paired with the earliest duplicated beat that has
     its payload, and whose gap differs from its own by at most 8.
  2. `repeated`: a duplicated beat with the payload of any of the 8 beats received just before it,
     whatever their status or cause.
  3. `corrupted`: within each gap, dropped and duplicated beats are paired first with first, until
     either runs out.
  4. Any other dropped beat is `trailing` if no matched beat follows it, and otherwise `lost`. Any
     other duplicated beat is `unexpected`.
- A diff aligns two payloads at the right, padded with zeros. Equal digits give 0, even `x` or `z`.
  It has no leading zeros.
- The worst bad bit comes first, and of equally bad ones, the lowest. An `x` in a diff makes all four
  of its bits unknown. A payload change adds no bad bits.
- An audit fails only if it panics, takes over two minutes of CPU time, or was run on a copy of the
  traces that differs from the upload. Anything else, such as a full or unreadable disk, leaves it
  queued to be tried again.

### Requests
- `name` and `make_room` are read alike whether or not their parts have a file name. Either gets 400
  if it's sent twice, or isn't UTF-8 and isn't labeled as Latin-1. A part with an empty file name
  and no bytes is what a browser sends when no file is chosen, and counts as not sent.
- An audit's name may be empty, as it is if none is sent.
- Neither `make_room` nor an `idempotency-key` header plays any part in whether two uploads are the
  same.
- An upload's deletions and its new audit are saved together or not at all. So an engineer with
  10,000 audits gets 409 for an upload that fits the quota, but one that has to make room is accepted.
- Someone else's audit gets 404, as if it didn't exist.

### Deleting
- A deleted audit is gone at once, and so is all that it counted toward the quota, even if it was
  running. Its traces may stay in the store's files for a day.
- A deleted account is gone at once, and its audits are then removed one at a time.
- A report or a findings file whose saving was cut off counts toward no quota, and is removed by the
  next start. After a power cut at that moment, it may be left in DATA/blobs for good.

### The page
- The box for making room is unticked whenever its form is fresh, as it is after an upload.
- Every page of older audits links to "Newest audits", and says "No older audits." if it's empty.
  Only the first page says "No audits yet."
