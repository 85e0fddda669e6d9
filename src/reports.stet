// The audit of a trace pair: everything that was found, and a summary that's small enough to keep
// in a row. These types are sent to clients as they are.
import json { Json }
import ./handshake { PayloadChange, Withdrawal }
import ./matching { Matching }
import ./traces { Cycle }

const findings_per_side = 10

pub data Report is Json {
  summary: Summary,
  sender_flags: Flags,
  receiver_flags: Flags,
  beats: Matching,
}

pub data Flags { payload_changes: List<PayloadChange>, withdrawals: List<Withdrawal> }

pub data Summary is Json {
  is_clean: Bool,
  sent: Size,
  received: Size,
  matched: Size,
  dropped: Size,
  duplicated: Size,
  payload_changes: Int,
  withdrawals: Int,
  first_findings: List<Finding>,
}

pub type Side = sender | receiver
pub type Fault = payload_changed | valid_withdrawn | dropped | duplicated
pub data Finding { side: Side, cycle: Size, fault: Fault }

spec fn Flags.describes(self, trace: [Cycle]) -> Bool {
  handshake.lists_payload_changes(@payload_changes, trace)
    and handshake.lists_withdrawals(@withdrawals, trace)
}

pub fn audit(sender: [Cycle], receiver: [Cycle]) -> Report {
  spec sent = handshake.accepted_beats(sender)
  spec received = handshake.accepted_beats(receiver)
  spec summary = result.summary

  claim result.sender_flags.describes(sender) and result.receiver_flags.describes(receiver)
  claim result.beats.accounts_for(sent, received)
  claim result.beats.is_one_to_one() and result.beats.keeps_order()
  claim result.beats.is_lossless() == matching.same_payloads(sent, received)

  claim summary.sent == sender.count(it => it.valid and it.ready)
  claim summary.received == receiver.count(it => it.valid and it.ready)
  claim summary.matched + summary.dropped == summary.sent
  claim summary.matched + summary.duplicated == summary.received
  claim summary.dropped == result.beats.sent.count(fate => fate is :dropped(_))
  claim summary.duplicated == result.beats.received.count(fate => fate is :duplicated(_))

  // An engineer who sees "clean" looks no further.
  claim summary.is_clean
    == (matching.same_payloads(sent, received)
      and holds_every_stall(sender)
      and holds_every_stall(receiver))

  beats = matching.match_beats(handshake.accepted_beats(sender), handshake.accepted_beats(receiver))
  (sender_flags, receiver_flags) = (flags_in(sender), flags_in(receiver))
  Report {
    summary: summarize(beats, sender_flags, receiver_flags),
    sender_flags,
    receiver_flags,
    beats,
  }
}

// Whether every beat that's offered and not taken is offered again, unchanged, on the next cycle.
spec fn holds_every_stall(trace: [Cycle]) -> Bool {
  every at in 1..trace.size {
    if trace[at - 1].valid and not trace[at - 1].ready {
      trace[at].valid and trace[at].payload == trace[at - 1].payload
    }
  }
}

fn flags_in(trace: [Cycle]) -> Flags {
  claim result.describes(trace)
  claim (result.payload_changes.is_empty() and result.withdrawals.is_empty())
    == holds_every_stall(trace)

  Flags {
    payload_changes: handshake.payload_changes(trace),
    withdrawals: handshake.withdrawals(trace),
  }
}

fn summarize(beats: Matching, sender: Flags, receiver: Flags) -> Summary {
  claim (result.dropped == 0 and result.duplicated == 0) == beats.is_lossless()

  dropped = beats.sent.count(fate => fate is :dropped(_))
  duplicated = beats.received.count(fate => fate is :duplicated(_))
  payload_changes = sender.payload_changes.size + receiver.payload_changes.size
  withdrawals = sender.withdrawals.size + receiver.withdrawals.size
  Summary {
    is_clean: dropped + duplicated + payload_changes + withdrawals == 0,
    sent: beats.sent.size,
    received: beats.received.size,
    matched: beats.sent.size - dropped,
    dropped,
    duplicated,
    payload_changes,
    withdrawals,
    first_findings: first_findings(beats, sender, receiver),
  }
}

fn first_findings(beats: Matching, sender: Flags, receiver: Flags) -> List<Finding> {
  var at_sender = sender.findings(:sender), at_receiver = receiver.findings(:receiver)
  for fate in beats.sent {
    if fate is :dropped(beat) {
      at_sender.push(Finding { side: :sender, cycle: beat.cycle, fault: :dropped })
    }
  }

  for fate in beats.received {
    if fate is :duplicated(beat) {
      at_receiver.push(Finding { side: :receiver, cycle: beat.cycle, fault: :duplicated })
    }
  }

  earliest(at_sender) + earliest(at_receiver)
}

fn Flags.findings(self, side: Side) -> List<Finding> {
  @payload_changes.map(flag => Finding { side, cycle: flag.cycle, fault: :payload_changed })
    + @withdrawals.map(flag => Finding { side, cycle: flag.cycle, fault: :valid_withdrawn })
}

fn earliest(take findings: List<Finding>) -> List<Finding> {
  findings.sort_by_int(finding => finding.cycle)
  findings.truncate(findings_per_side)
  findings
}
