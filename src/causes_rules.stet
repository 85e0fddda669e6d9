// What's claimed of causes. Which beats get paired is left to the model in src/models.tests.
part of causes

// Whether every unmatched beat has a cause that fits it.
pub spec fn explains_every_beat(beats: Matching) -> Bool {
  is_consistent(beats) and have_causes(beats.sent) and have_causes(beats.received)
}

spec fn have_causes(fates: [any Fate]) -> Bool {
  every fate in fates {
    if fate.view() is :unmatched(it) { it.cause is not none }
  }
}

// Whether the causes that have been given so far fit their beats. The two sides can have different
// causes, so each has its own test.
spec fn is_consistent(beats: Matching) -> Bool {
  (every s in 0..beats.sent.size {
    if beats.sent[s] is :dropped(it) { fits_drop(it, s, beats) }
  })
    and (every r in 0..beats.received.size {
      if beats.received[r] is :duplicated(it) { fits_duplicate(it, r, beats) }
    })
}

spec fn fits_drop(it: Unmatched, s: Int, beats: Matching) -> Bool {
  match it.cause {
    none => is_alone(it)
    some(:reordered | :corrupted) => it.other is some(r)
      and r < beats.received.size
      and beats.received[r] is :duplicated(other)
      and other.other == s
      and are_a_pair(it, other)
    some(:lost) => is_alone(it) and has_later_match(beats.sent, s)

    // A beat isn't excused as still on its way if one that was sent after it got through.
    some(:trailing) => is_alone(it) and not has_later_match(beats.sent, s)
    some(:repeated | :unexpected) => false
  }
}

spec fn fits_duplicate(it: Unmatched, r: Int, beats: Matching) -> Bool {
  match it.cause {
    none | some(:unexpected) => is_alone(it)
    some(:reordered | :corrupted) => it.other is some(s)
      and s < beats.sent.size
      and beats.sent[s] is :dropped(other)
      and other.other == r
      and other.cause == it.cause
    some(:repeated) => is_alone(it) and is_among_last_eight(it.payload, beats.received, r)
    some(:lost | :trailing) => false
  }
}

spec fn is_alone(it: Unmatched) -> Bool { it.other is none and it.diff is none }

spec fn are_a_pair(sent: Unmatched, received: Unmatched) -> Bool {
  sent.cause == received.cause
    and sent.diff == received.diff
    and if sent.cause is some(:corrupted) {
      sent.diff is some(diff) and diffs.is_diff(diff, sent.payload, received.payload)
    } else {
      sent.diff is none and sent.payload == received.payload
    }
}

spec fn has_later_match(sent: [Sent], s: Int) -> Bool {
  any later in 0..sent.size { later > s and sent[later] is :matched(_) }
}

spec fn is_among_last_eight(payload: Text, received: [Received], r: Int) -> Bool {
  any earlier in 0..received.size {
    r - 8 <= earlier < r and match received[earlier] {
      :matched(it) => it.payload == payload
      :duplicated(it) => it.payload == payload
    }
  }
}

spec fn share_one_payload(beats: Matching, drops: [Stray], duplicates: [Stray]) -> Bool {
  every a in drops {
    every b in duplicates {
      if a.index < beats.sent.size and b.index < beats.received.size {
        beats.sent[a.index].payload() == beats.received[b.index].payload()
      }
    }
  }
}
