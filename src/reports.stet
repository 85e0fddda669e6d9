// The audit of a trace pair: everything that was found, and a summary that's small enough to keep
// in a row. These types are sent to clients as they are.
import json { Json }
import ./bad_bits { BadBit }
import ./causes { CauseCounts }
import ./diffs
import ./handshake { PayloadChange, Withdrawal }
import ./matching { Cause, Fate, Matching }
import ./textbook
import ./traces { Cycle }

part findings, findings_file, first_findings, waiting

pub data Report is Json {
  summary: Summary,
  sender_flags: Flags,
  receiver_flags: Flags,
  beats: Matching,
}

pub data Flags { payload_changes: List<PayloadChange>, withdrawals: List<Withdrawal> }

pub data Summary is Json {
  is_clean: Bool,
  sent: Size,
  received: Size,
  matched: Size,
  dropped: Size,
  duplicated: Size,
  payload_changes: Int,
  withdrawals: Int,
  first_findings: List<Finding>,

  // These are none only in an audit that finished before there were causes.
  causes: CauseCounts? = none,
  bad_bits: List<BadBit>? = none,

  // This is none if neither trace ends in a stall, or if the audit finished before it was added.
  waiting: List<Waiting>? = none,
}

pub type Side = sender | receiver
pub type Fault = payload_changed | valid_withdrawn | dropped | duplicated

// The other cycle and payload are those of the beat that this one is paired with, or for a payload
// change, of the cycle before. An audit that finished before there were causes has only the first
// three fields.
pub data Finding {
  side: Side,
  cycle: Size,
  fault: Fault,
  cause: Cause? = none,
  payload: Text? = none,
  other_cycle: Size? = none,
  other_payload: Text? = none,
  diff: Text? = none,

  // Only a first finding has this, and only if its diff is too long to show.
  highest_bit: Int? = none,
}

spec fn Flags.describes(self, trace: [Cycle]) -> Bool {
  handshake.lists_payload_changes(@payload_changes, trace)
    and handshake.lists_withdrawals(@withdrawals, trace)
}

pub fn audit(sender: [Cycle], receiver: [Cycle]) -> Report {
  spec sent = handshake.accepted_beats(sender)
  spec received = handshake.accepted_beats(receiver)
  spec summary = result.summary

  claim result.sender_flags.describes(sender) and result.receiver_flags.describes(receiver)
  claim result.beats.accounts_for(sent, received)
  claim result.beats.is_one_to_one() and result.beats.keeps_order()
  claim result.beats.matches_earliest()
  claim result.beats.is_lossless() == matching.same_payloads(sent, received)
  claim causes.explains_every_beat(result.beats)

  claim summary.sent == sender.count(it => it.valid and it.ready)
  claim summary.received == receiver.count(it => it.valid and it.ready)
  claim summary.matched + summary.dropped == summary.sent
  claim summary.matched + summary.duplicated == summary.received
  claim textbook.share_at_most(
    summary.matched,
    matching.payloads(sent),
    matching.payloads(received),
  )
  claim summary.dropped == result.beats.sent.count(fate => fate is :dropped(_))
  claim summary.duplicated == result.beats.received.count(fate => fate is :duplicated(_))
  claim summary.payload_changes
    == handshake.count_payload_changes(sender) + handshake.count_payload_changes(receiver)
  claim summary.withdrawals
    == handshake.count_withdrawals(sender) + handshake.count_withdrawals(receiver)
  claim shows_first_findings(
    summary.first_findings, result.beats, result.sender_flags, result.receiver_flags,
  )
  claim lists_waiting(summary.waiting, sender, receiver)

  // An engineer who sees "clean" looks no further.
  claim summary.is_clean
    == (matching.same_payloads(sent, received)
      and holds_every_stall(sender)
      and holds_every_stall(receiver))

  var beats =
    matching.match_beats(handshake.accepted_beats(sender), handshake.accepted_beats(receiver))
  spec unexplained = beats
  prove beats.is_in_cycle_order()
  causes.explain(edit beats)
  proof matching.same_fates_keep_claims(beats, unexplained, sent, received)
  (sender_flags, receiver_flags) = (flags_in(sender), flags_in(receiver))
  Report {
    summary: summarize(beats, sender_flags, receiver_flags, waiting_in(sender, receiver)),
    sender_flags,
    receiver_flags,
    beats,
  }
}

// Whether every beat that's offered and not taken is offered again, unchanged, on the next cycle.
spec fn holds_every_stall(trace: [Cycle]) -> Bool {
  every at in 1..trace.size {
    if trace[at - 1].valid and not trace[at - 1].ready {
      trace[at].valid and trace[at].payload == trace[at - 1].payload
    }
  }
}

fn flags_in(trace: [Cycle]) -> Flags {
  claim result.describes(trace)
  claim result.payload_changes.size == handshake.count_payload_changes(trace)
  claim result.withdrawals.size == handshake.count_withdrawals(trace)
  claim (result.payload_changes.is_empty() and result.withdrawals.is_empty())
    == holds_every_stall(trace)

  Flags {
    payload_changes: handshake.payload_changes(trace),
    withdrawals: handshake.withdrawals(trace),
  }
}

fn summarize(beats: Matching, sender: Flags, receiver: Flags, waiting: List<Waiting>?) -> Summary {
  proved require beats.is_in_cycle_order()
    and sender.is_in_cycle_order()
    and receiver.is_in_cycle_order()
  claim shows_first_findings(result.first_findings, beats, sender, receiver)
  claim result.matched == beats.matched()
  claim result.received - result.duplicated == beats.received.count(fate => fate is :matched(_))
  claim (result.dropped == 0 and result.duplicated == 0) == beats.is_lossless()

  dropped = beats.sent.count(fate => fate is :dropped(_))
  duplicated = beats.received.count(fate => fate is :duplicated(_))
  payload_changes = sender.payload_changes.size + receiver.payload_changes.size
  withdrawals = sender.withdrawals.size + receiver.withdrawals.size
  Summary {
    is_clean: dropped + duplicated + payload_changes + withdrawals == 0,
    sent: beats.sent.size,
    received: beats.received.size,
    matched: beats.sent.size - dropped,
    dropped,
    duplicated,
    payload_changes,
    withdrawals,
    first_findings: first_findings(beats, sender, receiver),
    causes: causes.count(beats),
    bad_bits: bad_bits.worst(beats.received),
    waiting,
  }
}
