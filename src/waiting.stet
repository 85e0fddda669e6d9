// The beats that were still waiting when their traces ended. A trace can't tell a hang from a
// recording that stopped, so these aren't findings.
part of reports

// The run of stalls that a side's trace ends with: its first cycle, and its length.
pub data Waiting { side: Side, since: Size, cycles: Size }

spec fn stalls_at(trace: [Cycle], at: Int) -> Bool {
  0 <= at < trace.size and trace[at].valid and not trace[at].ready
}

// Whether this is the whole of the unbroken run of stalls at the end of that side's trace.
spec fn Waiting.describes(self, side: Side, trace: [Cycle]) -> Bool {
  @side == side
    and @since + @cycles == trace.size
    and (every at in @since..trace.size { stalls_at(trace, at) })
    and not stalls_at(trace, @since - 1)
}

// Whether `waiting` has just the sides whose last cycle is a stall, with the sender first.
spec fn lists_waiting(waiting: List<Waiting>?, sender: [Cycle], receiver: [Cycle]) -> Bool {
  match (stalls_at(sender, sender.size - 1), stalls_at(receiver, receiver.size - 1)) {
    (false, false) => waiting is none
    (true, false) => waiting is some([only]) and only.describes(:sender, sender)
    (false, true) => waiting is some([only]) and only.describes(:receiver, receiver)
    (true, true) => waiting is some([first, second])
      and first.describes(:sender, sender)
      and second.describes(:receiver, receiver)
  }
}

fn waiting_in(sender: [Cycle], receiver: [Cycle]) -> List<Waiting>? {
  claim lists_waiting(result, sender, receiver)

  var waiting = List<Waiting>()
  if last_stalls(:sender, sender) is some(it) { waiting.push(it) }
  if last_stalls(:receiver, receiver) is some(it) { waiting.push(it) }
  if waiting.is_empty() { none } else { waiting }
}

fn last_stalls(side: Side, trace: [Cycle]) -> Waiting? {
  var since = trace.size
  while since > 0 and handshake.is_stalled(trace[since - 1]) { since -= 1 }
  if since == trace.size { none } else { Waiting { side, since, cycles: trace.size - since } }
}
