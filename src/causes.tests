import random
import ./handshake { Beat }
import ./matching { Unmatched }
import ./models { ModelBeat }

fn matched(sent: Str, received: Str) -> Matching {
  beats = [sent, received].map(side => {
    payloads = side.words().list()
    List.filled_by(payloads.size, cycle => Beat { cycle, payload: payloads[cycle] })
  })

  matching.match_beats(beats[0], beats[1])
}

fn explained(sent: Str, received: Str) -> Matching {
  var beats = matched(sent, received)
  explain(edit beats)
  beats
}

// Each side's unmatched beats, such as "1 corrupted with 2 by 10": the cycle, the cause, and any
// other beat and diff.
fn shown(sent: Str, received: Str) -> (Text, Text) {
  beats = explained(sent, received)
  (shown_side(beats.sent), shown_side(beats.received))
}

fn shown_side(fates: [any Fate]) -> Text {
  fates
    .filter_map(fate => if fate.view() is :unmatched(it) { words_for(it) } else { none })
    .join(", ")
}

fn words_for(beat: Unmatched) -> Text {
  var words: Text = "{beat.cycle} {beat.cause?.name else "none"}"
  if beat.other is some(other) { words += " with {other}" }
  if beat.diff is some(diff) { words += " by {diff}" }
  words
}

test "a beat that arrives as another is corrupted, and has a diff" {
  each_side = "1 corrupted with 1 by 10, 3 corrupted with 3 by 110, 5 corrupted with 5 by x"
  expect shown("a1 2 b3 104 c5 7f", "a1 12 b3 14 c5 7x") == (each_side, each_side)
}

test "repeated, lost and trailing beats have no other beat" {
  expect shown("a b c d e f", "a b a b c e") == ("3 lost, 5 trailing", "2 repeated, 3 repeated")
}

test "a repeat isn't taken for the corruption of a beat that was lost beside it" {
  expect shown("a b c", "a a c") == ("1 lost", "1 repeated")
}

test "a beat is reordered if it passes at most eight matched beats, either way" {
  (first, last) = ("a 1 2 3 4 5 6 7 8", "1 2 3 4 5 6 7 8 a")
  expect shown(first, last) == ("0 reordered with 8", "8 reordered with 0")
  expect shown(last, first) == ("8 reordered with 0", "0 reordered with 8")

  (far_first, far_last) = ("a 1 2 3 4 5 6 7 8 9", "1 2 3 4 5 6 7 8 9 a")
  expect shown(far_first, far_last) == ("0 lost", "9 unexpected")
  expect shown(far_last, far_first) == ("9 trailing", "0 unexpected")
}

test "a reordered beat is paired with the earliest copy, and a later one is repeated" {
  expect shown("a 1 2 3", "1 2 a 3 a") == ("0 reordered with 2", "2 reordered with 0, 4 repeated")
}

test "a beat is repeated if it's among the eight that were received just before it" {
  nine = "1 2 3 4 5 6 7 8 9"
  expect shown(nine, "{nine} 2") == ("", "9 repeated")
  expect shown(nine, "{nine} 1") == ("", "9 unexpected")
  expect shown("", "f f") == ("", "0 unexpected, 1 repeated")
}

test "a gap's beats are paired first with first, and those left at the end are trailing" {
  pairs = "0 corrupted with 0 by 1, 1 corrupted with 1 by 1"
  expect shown("10 20 30 40", "11 21") == ("{pairs}, 2 trailing, 3 trailing", pairs)
  expect shown("a b c", "a") == ("1 trailing, 2 trailing", "")
  expect shown("a", "") == ("0 trailing", "") and shown("", "") == ("", "")
}

fn model_beat(beat: Unmatched) -> ModelBeat {
  Unmatched { cycle: _, payload, cause, other, diff } = beat
  ModelBeat {
    payload,
    is_matched: false,
    cause: cause?.name else "",
    other: other.map(it => Int(it)),
    diff,
  }
}

fn as_model(beats: Matching) -> (List<ModelBeat>, List<ModelBeat>) {
  (model_side(beats.sent), model_side(beats.received))
}

fn model_side(fates: [any Fate]) -> List<ModelBeat> {
  fates.map(fate => match fate.view() {
    :matched(it) => ModelBeat { payload: it.payload, is_matched: true }
    :unmatched(it) => model_beat(it)
  })
}

// The traces are long enough, and beats move far enough, to be on either side of both limits.
test "causes agree with the model, on a link that has every kind of fault" (seed: u32) {
  var rng = random.new(u64(seed))
  values = [2, 5, 16, 300][rng.below(4)]
  sent = List.filled_by(1 + rng.below(50), _ => rng.below(values).hex(1))
  var received = copy sent
  for _ in 0..rng.below(20) {
    if received.is_empty() { break }
    at = rng.below(received.size)
    payload = received.remove(at)
    nearby = (at - 11 + rng.below(23)).clamp(0, received.size)
    match rng.below(4) {
      0 => {}
      1 => received.insert(nearby, payload)
      2 => received.insert(at, rng.below(values).hex(1))
      else => for place in [at, nearby] { received.insert(place, payload) }
    }
  }

  var (model_sent, model_received) = as_model(matched(sent.join(" "), received.join(" ")))
  models.give_causes(edit model_sent, edit model_received)
  expect as_model(explained(sent.join(" "), received.join(" "))) == (model_sent, model_received)
}

// README.md warns of this.
test "a lost beat takes the blame for the corruption of the next" {
  expect shown("1 a0 55 2", "1 54 2")
    == ("1 corrupted with 1 by f4, 2 lost", "1 corrupted with 1 by f4")
}
