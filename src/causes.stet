// Says what happened to each beat that wasn't matched.
//
// A beat's gap is the number of matched beats before it on its side. Gaps say how far apart a sent
// and a received beat are, since the two sides' cycles can't be compared.
import ./diffs
import ./matching { Cause, Fate, Matching, Received, Sent, Unmatched, have_same_fates }

part causes_rules

// How many matched beats a reordered one may have passed.
const max_reorder_gaps = 8

// How many beats back a repeated one's payload may have come.
const repeat_window = 8

// An unmatched beat's index in its side's list, and its gap.
data Stray { index: Size, gap: Size }

// Each step only looks at the beats that have no cause yet.
pub fn explain(edit beats: Matching) {
  proved require beats.has_no_causes()
  claim have_same_fates(beats, old beats)
  claim explains_every_beat(beats)

  (drops, duplicates) = (strays(beats.sent), strays(beats.received))
  pair_reordered(edit beats, drops, duplicates)
  mark_repeated(edit beats)
  pair_off(edit beats, drops, duplicates, :corrupted, reach: 0)
  mark_the_rest(edit beats)
}

fn strays(fates: [any Fate]) -> List<Stray> {
  var found = List<Stray>()
  for index, fate in fates {
    if fate.view() is :unmatched(_) { found.push(Stray { index, gap: index - found.size }) }
  }

  found
}

// Beats with different payloads can't take each other's places, so each payload is done by itself.
fn pair_reordered(edit beats: Matching, drops: [Stray], duplicates: [Stray]) {
  proved require is_consistent(beats)
  claim is_consistent(beats) and have_same_fates(beats, old beats)

  sent = drops.group_by(it => copy beats.sent[it.index].payload())
  received = duplicates.group_by(it => copy beats.received[it.index].payload())
  for payload, its_drops in sent {
    invariant is_consistent(beats) and have_same_fates(beats, old beats)

    its_duplicates = received.get(payload) else continue
    pair_off(edit beats, its_drops, its_duplicates, :reordered, reach: max_reorder_gaps)
  }
}

// Pairs each drop, in order, with the earliest duplicate whose gap is within `reach` of its own.
// Gaps only grow, so a duplicate that's too early for one drop is too early for the rest.
fn pair_off(edit beats: Matching, drops: [Stray], duplicates: [Stray], cause: Cause, reach: Size) {
  proved require is_consistent(beats)
  proved require cause is :corrupted
    or (cause is :reordered and share_one_payload(beats, drops, duplicates))
  claim is_consistent(beats) and have_same_fates(beats, old beats)

  var next_drop = 0, next_duplicate = 0
  while next_drop < drops.size and next_duplicate < duplicates.size {
    (drop, duplicate) = (drops[next_drop], duplicates[next_duplicate])
    if not lacks_cause(beats.sent[drop.index]) or drop.gap + reach < duplicate.gap {
      next_drop += 1
    } else if not lacks_cause(beats.received[duplicate.index]) or duplicate.gap + reach < drop.gap {
      next_duplicate += 1
    } else {
      pair(edit beats, drop.index, duplicate.index, cause)
      next_drop += 1
      next_duplicate += 1
    }
  }
}

fn lacks_cause(fate: any Fate) -> Bool { fate.view() is :unmatched(it) and it.cause is none }

fn pair(edit beats: Matching, s: Size, r: Size, cause: Cause) {
  proved require s < beats.sent.size and lacks_cause(beats.sent[s])
  proved require r < beats.received.size and lacks_cause(beats.received[r])
  proved require is_consistent(beats)
  proved require cause is :corrupted
    or (cause is :reordered and beats.sent[s].payload() == beats.received[r].payload())
  claim is_consistent(beats) and have_same_fates(beats, old beats)

  diff = if cause is :corrupted {
    diffs.between(beats.sent[s].payload(), beats.received[r].payload())
  } else {
    none
  }

  if edit beats.sent[s] is :dropped(it) { (it.cause, it.other, it.diff) = (cause, r, diff) }
  if edit beats.received[r] is :duplicated(it) { (it.cause, it.other, it.diff) = (cause, s, diff) }
}

fn mark_repeated(edit beats: Matching) {
  proved require is_consistent(beats)
  claim is_consistent(beats) and have_same_fates(beats, old beats)

  for r in 0..beats.received.size {
    if lacks_cause(beats.received[r]) and is_repeat(beats.received, r) {
      if edit beats.received[r] is :duplicated(it) { it.cause = :repeated }
    }
  }
}

fn is_repeat(received: [Received], r: Size) -> Bool {
  received[..r].last_items(repeat_window).any(earlier => earlier.payload() == received[r].payload())
}

fn mark_the_rest(edit beats: Matching) {
  proved require is_consistent(beats)
  claim explains_every_beat(beats) and have_same_fates(beats, old beats)

  last_match = beats.sent.find_last_where(fate => fate is :matched(_))
  for s, edit fate in beats.sent {
    if edit fate is :dropped(it) and it.cause is none {
      it.cause = if last_match is some(last) and s < last { :lost } else { :trailing }
    }
  }

  for edit fate in beats.received {
    if edit fate is :duplicated(it) and it.cause is none { it.cause = :unexpected }
  }
}

// A pair counts once.
pub data CauseCounts {
  reordered: Size,
  repeated: Size,
  corrupted: Size,
  lost: Size,
  trailing: Size,
  unexpected: Size,
}

pub fn count(beats: Matching) -> CauseCounts {
  CauseCounts {
    reordered: count_with(beats.sent, :reordered),
    repeated: count_with(beats.received, :repeated),
    corrupted: count_with(beats.sent, :corrupted),
    lost: count_with(beats.sent, :lost),
    trailing: count_with(beats.sent, :trailing),
    unexpected: count_with(beats.received, :unexpected),
  }
}

fn count_with(fates: [any Fate], cause: Cause) -> Size {
  fates.count(fate => fate.view() is :unmatched(it) and it.cause == cause)
}
