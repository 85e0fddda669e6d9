// The findings that a summary shows, which are each side's first ten.
part of reports

const findings_per_side = 10

spec fn Flags.has(self, cycle: Int, fault: Fault) -> Bool {
  (fault is :payload_changed and any flag in @payload_changes { flag.cycle == cycle })
    or (fault is :valid_withdrawn and any flag in @withdrawals { flag.cycle == cycle })
}

// Whether a report with these beats and flags has this finding.
spec fn is_found(it: Finding, beats: Matching, sender: Flags, receiver: Flags) -> Bool {
  match it.side {
    :sender => sender.has(it.cycle, it.fault)
      or (it.fault is :dropped
        and any fate in beats.sent { fate is :dropped(beat) and beat.cycle == it.cycle })
    :receiver => receiver.has(it.cycle, it.fault)
      or (it.fault is :duplicated
        and any fate in beats.received { fate is :duplicated(beat) and beat.cycle == it.cycle })
  }
}

spec fn has_no_repeats(findings: [Finding]) -> Bool {
  every later in 0..findings.size {
    every earlier in 0..later { findings[earlier] != findings[later] }
  }
}

// Whether `shown` has one side's findings, once each and in order of cycle, and nothing else. It
// may only leave one out if it has ten that are no later.
spec fn shows_first_ten(
  shown: [Finding],
  side: Side,
  beats: Matching,
  sender: Flags,
  receiver: Flags,
) -> Bool {
  shown.size <= 10
    and has_no_repeats(shown)
    and (every i in 1..shown.size { shown[i - 1].cycle <= shown[i].cycle })
    and (every it in shown { it.side == side and is_found(it, beats, sender, receiver) })
    and (every it: Finding {
      if it.side == side and is_found(it, beats, sender, receiver) {
        shown.has(it) or (shown.size == 10 and shown[9].cycle <= it.cycle)
      }
    })
}

spec fn shows_first_findings(
  shown: [Finding],
  beats: Matching,
  sender: Flags,
  receiver: Flags,
) -> Bool {
  at_sender = shown.filter(it => it.side is :sender)
  at_receiver = shown.filter(it => it.side is :receiver)
  shown == at_sender + at_receiver
    and shows_first_ten(at_sender, :sender, beats, sender, receiver)
    and shows_first_ten(at_receiver, :receiver, beats, sender, receiver)
}

fn first_findings(beats: Matching, sender: Flags, receiver: Flags) -> List<Finding> {
  proved require beats.is_in_cycle_order()
    and sender.is_in_cycle_order()
    and receiver.is_in_cycle_order()
  claim shows_first_findings(result, beats, sender, receiver)

  at_sender = earliest(sender.findings(:sender) + drops(beats.sent))
  at_receiver = earliest(receiver.findings(:receiver) + duplicates(beats.received))
  prove shows_first_ten(at_sender, :sender, beats, sender, receiver)
  prove shows_first_ten(at_receiver, :receiver, beats, sender, receiver)
  proof sides_come_apart(at_sender, at_receiver)
  at_sender + at_receiver
}

proof fn sides_come_apart(first: [Finding], second: [Finding]) {
  require first.all(it => it.side is :sender), second.all(it => it.side is :receiver)
  claim (first + second).filter(it => it.side is :sender) == first
  claim (first + second).filter(it => it.side is :receiver) == second
}

spec fn Flags.is_in_cycle_order(self) -> Bool {
  (every j in 0..@payload_changes.size {
    every i in 0..j { @payload_changes[i].cycle < @payload_changes[j].cycle }
  })
    and (every j in 0..@withdrawals.size {
      every i in 0..j { @withdrawals[i].cycle < @withdrawals[j].cycle }
    })
}

fn Flags.findings(self, side: Side) -> List<Finding> {
  proved require @is_in_cycle_order()
  claim has_no_repeats(result)
  claim every it in result { it.side == side and @has(it.cycle, it.fault) }
  claim every it: Finding {
    if it.side == side and @has(it.cycle, it.fault) { result.has(it) }
  }

  @payload_changes.map(flag => Finding { side, cycle: flag.cycle, fault: :payload_changed })
    + @withdrawals.map(flag => Finding { side, cycle: flag.cycle, fault: :valid_withdrawn })
}

fn drops(sent: [Sent]) -> List<Finding> {
  proved require every j in 0..sent.size {
    every i in 0..j { sent[i].cycle() < sent[j].cycle() }
  }

  claim has_no_repeats(result)
  claim every it in result {
    it.side is :sender
      and it.fault is :dropped
      and any fate in sent { fate is :dropped(beat) and beat.cycle == it.cycle }
  }

  claim every fate in sent {
    if fate is :dropped(beat) {
      result.has(Finding { side: :sender, cycle: beat.cycle, fault: :dropped })
    }
  }

  sent.filter_map(fate => {
    :dropped(beat) = fate else return none
    Finding { side: :sender, cycle: beat.cycle, fault: :dropped }
  })
}

fn duplicates(received: [Received]) -> List<Finding> {
  proved require every j in 0..received.size {
    every i in 0..j { received[i].cycle() < received[j].cycle() }
  }

  claim has_no_repeats(result)
  claim every it in result {
    it.side is :receiver
      and it.fault is :duplicated
      and any fate in received { fate is :duplicated(beat) and beat.cycle == it.cycle }
  }

  claim every fate in received {
    if fate is :duplicated(beat) {
      result.has(Finding { side: :receiver, cycle: beat.cycle, fault: :duplicated })
    }
  }

  received.filter_map(fate => {
    :duplicated(beat) = fate else return none
    Finding { side: :receiver, cycle: beat.cycle, fault: :duplicated }
  })
}

fn earliest(take findings: List<Finding>) -> List<Finding> {
  claim result.size <= 10
  claim if has_no_repeats(old findings) { has_no_repeats(result) }
  claim every i in 1..result.size { result[i - 1].cycle <= result[i].cycle }
  claim every it in result { (old findings).has(it) }
  claim every it in old findings {
    result.has(it) or (result.size == 10 and result[9].cycle <= it.cycle)
  }

  findings.sort_by_int(finding => finding.cycle)
  findings.truncate(findings_per_side)
  findings
}
