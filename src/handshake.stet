// What one side's trace shows by itself: the beats that were accepted, and the cycles on which a
// stalled beat wasn't held.
import ./traces { Cycle }

pub data Beat { cycle: Size, payload: Text }

pub data PayloadChange { cycle: Size, before: Text, after: Text }

// `payload` is the one that had been on offer.
pub data Withdrawal { cycle: Size, payload: Text }

// Whether `beats` has every cycle on which valid and ready are both high, once each and in order,
// and nothing else.
pub spec fn lists_beats(beats: [Beat], trace: [Cycle]) -> Bool {
  beats.size == trace.count(it => it.valid and it.ready)
    and (every beat in beats {
      beat.cycle < trace.size
        and trace[beat.cycle].valid
        and trace[beat.cycle].ready
        and trace[beat.cycle].payload == beat.payload
    })
    and (every at in 0..trace.size {
      if trace[at].valid and trace[at].ready {
        any beat in beats { beat.cycle == at }
      }
    })
    and (every i in 1..beats.size { beats[i - 1].cycle < beats[i].cycle })
}

pub fn accepted_beats(trace: [Cycle]) -> List<Beat> {
  claim lists_beats(result, trace)

  var beats = List<Beat>()
  for cycle, signals in trace {
    if signals.valid and signals.ready { beats.push(Beat { cycle, payload: signals.payload }) }
  }

  beats
}

pub fn is_stalled(signals: Cycle) -> Bool { signals.valid and not signals.ready }

spec fn follows_stall(trace: [Cycle], at: Int) -> Bool {
  1 <= at < trace.size and trace[at - 1].valid and not trace[at - 1].ready
}

// Whether `flags` has every cycle that follows a stall and has another payload, once each and in
// order, and nothing else.
pub spec fn lists_payload_changes(flags: [PayloadChange], trace: [Cycle]) -> Bool {
  (every flag in flags {
    follows_stall(trace, flag.cycle)
      and flag.before == trace[flag.cycle - 1].payload
      and flag.after == trace[flag.cycle].payload
      and flag.before != flag.after
  })
    and (every at in 0..trace.size {
      if follows_stall(trace, at) and trace[at].payload != trace[at - 1].payload {
        any flag in flags { flag.cycle == at }
      }
    })
    and (every i in 1..flags.size { flags[i - 1].cycle < flags[i].cycle })
}

pub spec fn count_payload_changes(trace: [Cycle]) -> Int {
  range_list(1, trace.size)
    .count(at => follows_stall(trace, at) and trace[at].payload != trace[at - 1].payload)
}

pub fn payload_changes(trace: [Cycle]) -> List<PayloadChange> {
  claim lists_payload_changes(result, trace)
  claim result.size == count_payload_changes(trace)

  var flags = List<PayloadChange>()
  for cycle in 1..trace.size {
    (previous, current) = (trace[cycle - 1], trace[cycle])
    if is_stalled(previous) and current.payload != previous.payload {
      flags.push(PayloadChange { cycle, before: previous.payload, after: current.payload })
    }
  }

  flags
}

// Whether `flags` has every cycle that follows a stall and has valid low, once each and in order,
// and nothing else.
pub spec fn lists_withdrawals(flags: [Withdrawal], trace: [Cycle]) -> Bool {
  (every flag in flags {
    follows_stall(trace, flag.cycle)
      and not trace[flag.cycle].valid
      and flag.payload == trace[flag.cycle - 1].payload
  })
    and (every at in 0..trace.size {
      if follows_stall(trace, at) and not trace[at].valid {
        any flag in flags { flag.cycle == at }
      }
    })
    and (every i in 1..flags.size { flags[i - 1].cycle < flags[i].cycle })
}

pub spec fn count_withdrawals(trace: [Cycle]) -> Int {
  range_list(1, trace.size).count(at => follows_stall(trace, at) and not trace[at].valid)
}

pub fn withdrawals(trace: [Cycle]) -> List<Withdrawal> {
  claim lists_withdrawals(result, trace)
  claim result.size == count_withdrawals(trace)

  var flags = List<Withdrawal>()
  for cycle in 1..trace.size {
    previous = trace[cycle - 1]
    if is_stalled(previous) and not trace[cycle].valid {
      flags.push(Withdrawal { cycle, payload: previous.payload })
    }
  }

  flags
}
