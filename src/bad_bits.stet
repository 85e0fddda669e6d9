// Finds the bits that were wrong in the most corrupted beats.
import ./diffs { digit_at }
import ./matching { Received }

const max_bad_bits = 8

// Bit 0 is the least significant. Each count is a number of corrupted pairs.
pub data BadBit { bit: Int, rose: Int, fell: Int, unknown: Int }

fn BadBit.times_wrong(self) -> Int { @rose + @fell + @unknown }

data Corruption { arrived: Str, diff: Str }

// The worst bit comes first, and of equally bad ones, the lowest.
//
// A payload may have 64 million bits, which is too many to keep counts for. So this takes one digit
// at a time, across just the diffs that are wide enough to have it.
pub fn worst(received: [Received]) -> List<BadBit> {
  var corruptions = List<Corruption>()
  for fate in received {
    if fate is :duplicated(it) and it.diff is some(diff) {
      corruptions.push(Corruption { arrived: it.payload, diff })
    }
  }

  var ranking = List<BadBit>(), place: Size = 0
  while not corruptions.is_empty() {
    for bit in bits_at(corruptions, place) { rank(edit ranking, bit) }
    place += 1
    corruptions.retain(it => it.diff.size > place)
  }

  ranking
}

// Returns the four bits of one digit, lowest first.
fn bits_at(corruptions: [Corruption], place: Size) -> [BadBit; 4] {
  var bits = [BadBit { bit: 4 * place, rose: 0, fell: 0, unknown: 0 }; 4]
  for at, edit it in bits { it.bit += at }

  for it in corruptions {
    mark = digit_at(it.diff, place)
    if mark == 'x' {
      for edit bit in bits { bit.unknown += 1 }
    } else if mark != '0' {
      (flipped, arrived) = (value_of(mark), value_of(digit_at(it.arrived, place)))
      for at, edit bit in bits {
        bit.rose += ((flipped & arrived) >> at) & 1
        bit.fell += ((flipped & ~arrived) >> at) & 1
      }
    }
  }

  bits
}

fn value_of(digit: u8) -> Int {
  digit.to_digit(16) else panic("a diff has an x wherever an unknown digit differs")
}

// Bits are ranked from the lowest up, so this one goes after any that are as bad.
fn rank(edit ranking: List<BadBit>, bit: BadBit) {
  position = ranking.count(it => it.times_wrong() >= bit.times_wrong())
  if bit.times_wrong() > 0 and position < max_bad_bits {
    ranking.insert(position, bit)
    ranking.truncate(max_bad_bits)
  }
}
