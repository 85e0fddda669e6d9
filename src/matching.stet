// Matches the beats that were sent with those that were received.
//
// A search finds which payloads got through, and `follow_guide` does the matching.
import json { Json }
import ./handshake { Beat }
import ./subsequence
import ./textbook { is_common, is_subsequence }

// `partner` is the index of the matching beat in the other side's list.
pub data Match { cycle: Size, payload: Text, partner: Size }

pub type Cause = reordered | repeated | corrupted | lost | trailing | unexpected

// The last three fields are left for src/causes.stet to fill in. `other` is the index of the beat
// that this one is paired with, in the other side's list.
pub data Unmatched {
  cycle: Size,
  payload: Text,
  cause: Cause? = none,
  other: Size? = none,
  diff: Text? = none,
}

// A report's JSON takes a beat's `status` from the name of its case, so each side needs a type of
// its own. Code and claims that treat the sides alike take any Fate, and are written once.
pub type Sent = matched(Match) | dropped(Unmatched)
pub type Received = matched(Match) | duplicated(Unmatched)
pub Sent is Json { tag = :member("status") }
pub Received is Json { tag = :member("status") }

pub data Matching { sent: List<Sent>, received: List<Received> }

// What became of a beat, on either side. Claims rely on `view` as the code does, so it has its own.
pub trait Fate { view(self) -> FateView }

pub type FateView = matched(read Match) | unmatched(read Unmatched)

pub Sent is Fate {
  fn view(self) -> FateView {
    claim if self is :matched(it) { result is :matched(seen) and seen == it }
    claim if self is :dropped(it) { result is :unmatched(seen) and seen == it }

    match self {
      :matched(it) => :matched(it)
      :dropped(it) => :unmatched(it)
    }
  }
}

pub Received is Fate {
  fn view(self) -> FateView {
    claim if self is :matched(it) { result is :matched(seen) and seen == it }
    claim if self is :duplicated(it) { result is :unmatched(seen) and seen == it }

    match self {
      :matched(it) => :matched(it)
      :duplicated(it) => :unmatched(it)
    }
  }
}

pub fn Fate.cycle(self) -> Size {
  match @view() {
    :matched(it) => it.cycle
    :unmatched(it) => it.cycle
  }
}

pub fn Fate.payload(self) -> Str {
  match @view() {
    :matched(it) => it.payload
    :unmatched(it) => it.payload
  }
}

// Whether each beat of each side has one fate, in order.
pub spec fn Matching.accounts_for(self, sent: [Beat], received: [Beat]) -> Bool {
  are_fates_of(@sent, sent) and are_fates_of(@received, received)
}

spec fn are_fates_of(fates: [any Fate], beats: [Beat]) -> Bool {
  fates.size == beats.size and every i in 0..beats.size { is_fate_of(fates[i], beats[i]) }
}

spec fn is_fate_of(fate: any Fate, beat: Beat) -> Bool {
  match fate.view() {
    :matched(it) => it.cycle == beat.cycle and it.payload == beat.payload
    :unmatched(it) => it.cycle == beat.cycle and it.payload == beat.payload
  }
}

pub spec fn Matching.is_in_cycle_order(self) -> Bool {
  cycles_rise(@sent) and cycles_rise(@received)
}

spec fn cycles_rise(fates: [any Fate]) -> Bool {
  every j in 0..fates.size {
    every i in 0..j { fates[i].cycle() < fates[j].cycle() }
  }
}

// Whether matched beats come in couples, which name each other and have the same payload.
pub spec fn Matching.is_one_to_one(self) -> Bool {
  (every i in 0..@sent.size {
    if @sent[i] is :matched(it) {
      it.partner < @received.size
        and @received[it.partner] is :matched(other)
        and other.partner == i
        and other.payload == it.payload
    }
  })
    and @sent.count(fate => fate is :matched(_)) == @received.count(fate => fate is :matched(_))
    and (every i in 0..@received.size {
      if @received[i] is :matched(it) {
        it.partner < @sent.size and @sent[it.partner] is :matched(other) and other.partner == i
      }
    })
}

// Whether matched beats were received in the order that they were sent.
pub spec fn Matching.keeps_order(self) -> Bool {
  every later in 0..@sent.size {
    every earlier in 0..later {
      if @sent[earlier] is :matched(a) and @sent[later] is :matched(b) { a.partner < b.partner }
    }
  }
}

// Whether no unmatched beat could take the place of a later, equal beat that's matched. It couldn't
// if there's another match between the two, since matches keep their order.
pub spec fn Matching.matches_earliest(self) -> Bool {
  earliest_are_matched(@sent) and earliest_are_matched(@received)
}

spec fn earliest_are_matched(fates: [any Fate]) -> Bool {
  every later in 0..fates.size {
    every earlier in 0..later {
      if fates[earlier].view() is :unmatched(a)
          and fates[later].view() is :matched(b)
          and a.payload == b.payload {
        any between in earlier..later { fates[between].view() is :matched(_) }
      }
    }
  }
}

pub spec fn Matching.is_lossless(self) -> Bool {
  (every fate in @sent { fate is :matched(_) })
    and (every fate in @received { fate is :matched(_) })
}

pub spec fn same_payloads(sent: [Beat], received: [Beat]) -> Bool {
  sent.size == received.size and every i in 0..sent.size { sent[i].payload == received[i].payload }
}

pub spec fn payloads(beats: [Beat]) -> [Text] { beats.map(it => it.payload) }

pub spec fn Matching.matched(self) -> Int { @sent.count(fate => fate is :matched(_)) }

pub spec fn Matching.has_no_causes(self) -> Bool { are_blank(@sent) and are_blank(@received) }

spec fn are_blank(fates: [any Fate]) -> Bool {
  every fate in fates {
    if fate.view() is :unmatched(it) { it.cause is none and it.other is none and it.diff is none }
  }
}

// Whether two matchings differ in nothing but their causes, others and diffs.
pub spec fn have_same_fates(now: Matching, was: Matching) -> Bool {
  are_same_fates(now.sent, was.sent) and are_same_fates(now.received, was.received)
}

spec fn are_same_fates<F: Fate + Equal>(now: [F], was: [F]) -> Bool {
  now.size == was.size and every i in 0..now.size {
    match (now[i].view(), was[i].view()) {
      (:unmatched(a), :unmatched(b)) => a.cycle == b.cycle and a.payload == b.payload
      else => now[i] == was[i]
    }
  }
}

// Giving causes keeps all that's known of a matching.
pub proof fn same_fates_keep_claims(now: Matching, was: Matching, sent: [Beat], received: [Beat]) {
  require have_same_fates(now, was)
  require was.accounts_for(sent, received) and was.is_one_to_one() and was.keeps_order()
  require was.matches_earliest()
  claim now.accounts_for(sent, received)
  claim now.matched() == was.matched()
  claim if was.is_in_cycle_order() { now.is_in_cycle_order() }
  claim now.is_one_to_one()
  claim now.keeps_order()
  claim now.matches_earliest()
  claim now.is_lossless() == was.is_lossless()
}

pub fn match_beats(sent: [Beat], received: [Beat]) -> Matching {
  claim result.accounts_for(sent, received)
  claim result.is_one_to_one() and result.keeps_order()
  claim result.matches_earliest()
  claim result.has_no_causes()

  // A good link is never blamed, and a bad one never passes.
  claim result.is_lossless() == same_payloads(sent, received)

  // Nor is a link blamed for more than it takes: no longer run of payloads could have got through.
  claim textbook.share_at_most(result.matched(), payloads(sent), payloads(received))

  guide = subsequence.longest_common(sent.map(it => it.payload), received.map(it => it.payload))
  follow_guide(sent, received, guide)
}

// Walks both sides, and matches beats whenever their payloads are equal. Where they differ, it
// keeps whichever has the guide's next payload. So of several equal beats, it matches the earliest.
fn follow_guide(sent: [Beat], received: [Beat], guide: [Text]) -> Matching {
  claim result.accounts_for(sent, received)
  claim result.is_one_to_one() and result.keeps_order()
  claim result.matches_earliest()
  claim result.has_no_causes()
  claim result.is_lossless() == same_payloads(sent, received)
  claim if is_common(guide, payloads(sent), payloads(received)) { result.matched() >= guide.size }

  var done = Matching { sent: [], received: [] }, matches = 0

  // Where each side's beats since the latest match begin.
  spec var sent_from = 0
  spec var received_from = 0
  while done.sent.size < sent.size or done.received.size < received.size {
    invariant done.accounts_for(sent[..done.sent.size], received[..done.received.size])
    invariant if done.is_lossless() {
      same_payloads(sent[..done.sent.size], received[..done.received.size])
    }

    // If the sides are the same they stay in step, so the guide is never asked.
    invariant if same_payloads(sent, received) { done.is_lossless() }

    invariant sent_from == 0 or done.sent[sent_from - 1] is :matched(_)
    invariant received_from == 0 or done.received[received_from - 1] is :matched(_)

    // No beat since the latest match has the next match's payload.
    invariant if done.sent.size < sent.size and done.received.size < received.size {
      (offered, arrived) = (sent[done.sent.size].payload, received[done.received.size].payload)
      is_awaited = guide.get(matches) == offered
      (every beat in sent[sent_from..done.sent.size] {
        guide.get(matches) != beat.payload and (is_awaited or beat.payload != arrived)
      })
        and (every beat in received[received_from..done.received.size] {
          is_awaited and beat.payload != offered
        })
    }

    // The rest of the guide can still be matched.
    invariant matches == done.matched()
    invariant if is_common(guide, payloads(sent), payloads(received)) and matches < guide.size {
      is_common(
        guide[matches..],
        payloads(sent)[done.sent.size..],
        payloads(received)[done.received.size..],
      )
    }

    (s, r) = (done.sent.size, done.received.size)
    proof guide_goes_on(guide, matches, payloads(sent), s)
    proof guide_goes_on(guide, matches, payloads(received), r)
    if s < sent.size and r < received.size and sent[s].payload == received[r].payload {
      payload = sent[s].payload
      done.sent.push(:matched(Match { cycle: sent[s].cycle, payload, partner: r }))
      done.received.push(:matched(Match { cycle: received[r].cycle, payload, partner: s }))
      matches += 1
      spec sent_from = s + 1
      spec received_from = r + 1
    } else if s < sent.size and (r == received.size or guide.get(matches) != sent[s].payload) {
      Beat { cycle, payload } = sent[s]
      done.sent.push(:dropped(Unmatched { cycle, payload }))
    } else {
      Beat { cycle, payload } = received[r]
      done.received.push(:duplicated(Unmatched { cycle, payload }))
    }
  }

  done
}

proof fn guide_goes_on(guide: [Text], matches: Int, side: [Text], at: Int) {
  require 0 <= matches, 0 <= at <= side.size
  claim if matches < guide.size and is_subsequence(guide[matches..], side[at..]) {
    at < side.size
      and is_subsequence(guide[matches + 1..], side[at + 1..])
      and (guide[matches] == side[at] or is_subsequence(guide[matches..], side[at + 1..]))
  }

  if matches < guide.size and is_subsequence(guide[matches..], side[at..]) {
    textbook.without_first(guide[matches..], side[at..])
  }
}
