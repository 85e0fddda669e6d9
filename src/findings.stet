// A report's findings, which are its flags and its unmatched beats.
part of reports

// Where a finding is. `index` is that of its flag or its beat, in their own list. A report may have
// a million findings, so they're put in order like this, and only then given their payloads.
data Place { cycle: Size, fault: Fault, index: Size }

// Whether a side with these flags has this finding.
spec fn is_found(side: Side, cycle: Int, fault: Fault, beats: Matching, flags: Flags) -> Bool {
  match fault {
    :payload_changed => any flag in flags.payload_changes { flag.cycle == cycle }
    :valid_withdrawn => any flag in flags.withdrawals { flag.cycle == cycle }
    :dropped => side is :sender
      and any fate in beats.sent { fate is :dropped(beat) and beat.cycle == cycle }
    :duplicated => side is :receiver
      and any fate in beats.received { fate is :duplicated(beat) and beat.cycle == cycle }
  }
}

// Whether a side has this finding, at this very index.
spec fn Place.is_real(self, side: Side, beats: Matching, flags: Flags) -> Bool {
  match @fault {
    :payload_changed =>
      @index < flags.payload_changes.size and flags.payload_changes[@index].cycle == @cycle
    :valid_withdrawn =>
      @index < flags.withdrawals.size and flags.withdrawals[@index].cycle == @cycle
    :dropped => side is :sender
      and @index < beats.sent.size
      and beats.sent[@index] is :dropped(beat)
      and beat.cycle == @cycle
    :duplicated => side is :receiver
      and @index < beats.received.size
      and beats.received[@index] is :duplicated(beat)
      and beat.cycle == @cycle
  }
}

// Whether `places` has each of a side's findings once, and nothing else. They're in order of cycle,
// and within a cycle a payload change comes first.
spec fn lists_findings(places: [Place], side: Side, beats: Matching, flags: Flags) -> Bool {
  (every it in places { it.is_real(side, beats, flags) })
    and (every it: Place {
      if it.is_real(side, beats, flags) { places.has(it) }
    })
    and (every later in 0..places.size {
      every earlier in 0..later {
        (a, b) = (places[earlier], places[later])
        a.cycle < b.cycle
          or (a.cycle == b.cycle and a.fault != b.fault and b.fault is not :payload_changed)
      }
    })
}

// Every flag and every unmatched beat has a place, and so is listed.
proof fn none_is_missed(
  places: [Place],
  side: Side,
  cycle: Size,
  fault: Fault,
  beats: Matching,
  flags: Flags,
) {
  require lists_findings(places, side, beats, flags), is_found(side, cycle, fault, beats, flags)
  claim any it in places { it.cycle == cycle and it.fault == fault }

  index = match fault {
    :payload_changed => flags.payload_changes.find_where(flag => flag.cycle == cycle)
    :valid_withdrawn => flags.withdrawals.find_where(flag => flag.cycle == cycle)
    :dropped => beats.sent.find_where(fate => fate is :dropped(beat) and beat.cycle == cycle)
    :duplicated =>
      beats.received.find_where(fate => fate is :duplicated(beat) and beat.cycle == cycle)
  }

  prove index is some(at) and Place { cycle, fault, index: at }.is_real(side, beats, flags)
}

spec fn Flags.is_in_cycle_order(self) -> Bool {
  (every j in 0..@payload_changes.size {
    every i in 0..j { @payload_changes[i].cycle < @payload_changes[j].cycle }
  })
    and (every j in 0..@withdrawals.size {
      every i in 0..j { @withdrawals[i].cycle < @withdrawals[j].cycle }
    })
}

fn places_of_findings(side: Side, beats: Matching, flags: Flags) -> List<Place> {
  proved require beats.is_in_cycle_order() and flags.is_in_cycle_order()
  claim lists_findings(result, side, beats, flags)

  unmatched = match side {
    :sender => unmatched_places(beats.sent, :dropped)
    :receiver => unmatched_places(beats.received, :duplicated)
  }

  var places = flags.places() + unmatched

  // The sort is stable, so findings of one cycle stay in this order, with a payload change first.
  prove every later in 0..places.size {
    every earlier in 0..later {
      (a, b) = (places[earlier], places[later])
      if a.cycle == b.cycle { a.fault != b.fault and b.fault is not :payload_changed }
    }
  }

  places.sort_by_int(place => place.cycle)
  places
}

fn Flags.places(self) -> List<Place> {
  claim result.size == @payload_changes.size + @withdrawals.size
  claim every index, flag in @payload_changes {
    result[index] == Place { cycle: flag.cycle, fault: :payload_changed, index }
  }

  claim every index, flag in @withdrawals {
    result[@payload_changes.size + index]
      == Place { cycle: flag.cycle, fault: :valid_withdrawn, index }
  }

  List.filled_by(@payload_changes.size, index => Place {
    cycle: @payload_changes[index].cycle,
    fault: :payload_changed,
    index,
  })
    + List.filled_by(@withdrawals.size, index => Place {
      cycle: @withdrawals[index].cycle,
      fault: :valid_withdrawn,
      index,
    })
}

// `fault` is what this side calls an unmatched beat.
fn unmatched_places(fates: [any Fate], fault: Fault) -> List<Place> {
  claim every it in result {
    it.fault == fault
      and it.index < fates.size
      and fates[it.index].view() is :unmatched(beat)
      and beat.cycle == it.cycle
  }

  claim every index, fate in fates {
    if fate.view() is :unmatched(beat) { result.has(Place { cycle: beat.cycle, fault, index }) }
  }

  claim every j in 0..result.size {
    every i in 0..j { result[i].index < result[j].index }
  }

  var places = List<Place>()
  for index, fate in fates {
    if fate.view() is :unmatched(beat) { places.push(Place { cycle: beat.cycle, fault, index }) }
  }

  places
}

fn finding_at(place: Place, side: Side, beats: Matching, flags: Flags) -> Finding {
  claim result.side == side and result.cycle == place.cycle and result.fault == place.fault

  bare = Finding { side, cycle: place.cycle, fault: place.fault }
  match place.fault {
    :payload_changed => {
      PayloadChange { cycle, before, after } = flags.payload_changes[place.index]
      diff = diffs.between(before, after)
      Finding { ..bare, payload: after, other_cycle: cycle - 1, other_payload: before, diff }
    }
    :valid_withdrawn => Finding { ..bare, payload: flags.withdrawals[place.index].payload }
    :dropped => with_beat(bare, beats.sent[place.index], other_side: beats.received)
    :duplicated => with_beat(bare, beats.received[place.index], other_side: beats.sent)
  }
}

fn with_beat(bare: Finding, fate: any Fate, other_side: [any Fate]) -> Finding {
  :unmatched(beat) = fate.view() else panic("only an unmatched beat has a place")
  alone = Finding { ..bare, cause: beat.cause, payload: beat.payload }
  other = other_side[beat.other else return alone]
  Finding { ..alone, other_cycle: other.cycle(), other_payload: other.payload(), diff: beat.diff }
}
