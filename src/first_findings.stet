// The findings that a summary shows, which are each side's first ten.
part of reports

const findings_per_side = 10

// A summary is kept in a row, and a payload may have millions of digits.
const max_shown_digits = 32

spec fn has_no_repeats(findings: [Finding]) -> Bool {
  every later in 0..findings.size {
    every earlier in 0..later {
      findings[earlier].cycle != findings[later].cycle
        or findings[earlier].fault != findings[later].fault
    }
  }
}

// Whether `shown` has one side's findings, once each and in order of cycle, and nothing else. It
// may only leave one out if it has ten that are no later.
spec fn shows_first_ten(shown: [Finding], side: Side, beats: Matching, flags: Flags) -> Bool {
  shown.size <= 10
    and has_no_repeats(shown)
    and (every i in 1..shown.size { shown[i - 1].cycle <= shown[i].cycle })
    and (every it in shown {
      it.side == side and is_found(side, it.cycle, it.fault, beats, flags)
    })
    and (every cycle: Size {
      every fault: Fault {
        if is_found(side, cycle, fault, beats, flags) {
          (any it in shown { it.cycle == cycle and it.fault == fault })
            or (shown.size == 10 and shown[9].cycle <= cycle)
        }
      }
    })
}

spec fn shows_first_findings(
  shown: [Finding],
  beats: Matching,
  sender: Flags,
  receiver: Flags,
) -> Bool {
  at_sender = shown.filter(it => it.side is :sender)
  at_receiver = shown.filter(it => it.side is :receiver)
  shown == at_sender + at_receiver
    and shows_first_ten(at_sender, :sender, beats, sender)
    and shows_first_ten(at_receiver, :receiver, beats, receiver)
}

fn first_findings(beats: Matching, sender: Flags, receiver: Flags) -> List<Finding> {
  proved require beats.is_in_cycle_order()
    and sender.is_in_cycle_order()
    and receiver.is_in_cycle_order()
  claim shows_first_findings(result, beats, sender, receiver)

  at_sender = first_ten(:sender, beats, sender)
  at_receiver = first_ten(:receiver, beats, receiver)
  proof sides_come_apart(at_sender, at_receiver)
  at_sender + at_receiver
}

proof fn sides_come_apart(first: [Finding], second: [Finding]) {
  require first.all(it => it.side is :sender), second.all(it => it.side is :receiver)
  claim (first + second).filter(it => it.side is :sender) == first
  claim (first + second).filter(it => it.side is :receiver) == second
}

fn first_ten(side: Side, beats: Matching, flags: Flags) -> List<Finding> {
  proved require beats.is_in_cycle_order() and flags.is_in_cycle_order()
  claim shows_first_ten(result, side, beats, flags)

  places = places_of_findings(side, beats, flags)
  prove every cycle: Size {
    every fault: Fault {
      if is_found(side, cycle, fault, beats, flags) {
        any it in places { it.cycle == cycle and it.fault == fault }
      }
    }
  } by {
    if is_found(side, cycle, fault, beats, flags) {
      // The list is complete by index, and this asks for a finding by its cycle.
      none_is_missed(places, side, cycle, fault, beats, flags)
    }
  }

  places.first_items(findings_per_side)
    .map(place => shortened(finding_at(place, side, beats, flags)))
}

// Whether the payloads differ in one of the 32 places that they show.
spec fn shows_a_difference(it: Finding) -> Bool {
  (some(a), some(b)) = (it.payload, it.other_payload) else return false
  if it.highest_bit is none { return differ_in_last_32(a, b) }

  // A finding with a highest bit has a `…` after those places.
  a.bytes.strip_suffix("…") is some(a_digits)
    and b.bytes.strip_suffix("…") is some(b_digits)
    and differ_in_last_32(a_digits, b_digits)
}

spec fn differ_in_last_32(a: [u8], b: [u8]) -> Bool {
  any place in 0..32 { diffs.padded(a, place) != diffs.padded(b, place) }
}

// Shows the same places of both payloads and of their diff. They're the last ones, unless the diff
// is too wide for those, and then they begin at its first digit.
fn shortened(whole: Finding) -> Finding {
  // However wide they are, payloads that differ are never shown as the same.
  claim if whole.payload is some(a)
      and whole.other_payload is some(b)
      and whole.diff is some(marks)
      and diffs.marks_a_difference(marks, a, b) {
    shows_a_difference(result)
  }

  diff = whole.diff else ""
  if diff.size <= max_shown_digits {
    Finding { ..with_digits_cut(whole, digits => last_digits(digits)), highest_bit: none }
  } else {
    lowest = diff.size - max_shown_digits
    shown = with_digits_cut(whole, digits => excerpt(digits, lowest) + "…")
    Finding { ..shown, highest_bit: diffs.highest_bit(diff) }
  }
}

fn with_digits_cut(whole: Finding, cut: fn(Str) -> Text) -> Finding {
  Finding {
    ..whole,
    payload: whole.payload.map(it => cut(it)),
    other_payload: whole.other_payload.map(it => cut(it)),
    diff: whole.diff.map(it => cut(it)),
  }
}

fn last_digits(digits: Str) -> Text {
  if digits.size <= max_shown_digits { digits } else { excerpt(digits, 0) }
}

// The 32 digits from place `lowest` up, padded with zeros, after a `…` if there are higher ones.
fn excerpt(digits: Str, lowest: Size) -> Text {
  claim every place in 0..32 {
    diffs.padded(result, place) == diffs.padded(digits, lowest + place)
  }

  end = lowest + max_shown_digits
  var shown: Text = if digits.size > end { "…" } else { "" }
  for place in reverse lowest..end { shown.push(diffs.digit_at(digits, place)) }
  shown
}
