// Finds a longest common subsequence of two lists of payloads.
//
// The library's diff gives up on being exact after 500 differences, and a link that loses every
// tenth beat has far more. This is Hirschberg's method with 64 items to a word, which is always
// exact, and takes at most about left.size * right.size / 32 steps.

// A number that stands for a payload.
type Symbol = u32

pub fn longest_common(left: [Text], right: [Text]) -> List<Text> {
  var symbols = Map<Text, Symbol>()
  for payload in left {
    if not symbols.has(payload) { symbols.put(payload, Symbol(symbols.size)) }
  }

  // A payload that's only on the right can't be in the answer.
  left_symbols = left.filter_map(payload => symbols.get(payload))
  right_symbols = right.filter_map(payload => symbols.get(payload))
  var search = Search { masks: List.filled(symbols.size, u64(0)) }
  search.add_longest_common(left_symbols, right_symbols)

  payloads = symbols.keys()
  search.found.map(symbol => payloads[symbol])
}

// `masks` has a word for each symbol, which is zero except while `prefix_lengths` is using it.
type Search { masks: List<u64>, found: List<Symbol> = [] }

fn Search.add_longest_common(edit self, whole_left: [Symbol], whole_right: [Symbol]) {
  claim terminates
  decreases whole_right.size

  start = whole_left.common_prefix(whole_right)
  @found.extend(start)
  (left, right) = (whole_left[start.size..], whole_right[start.size..])
  if left.is_empty() or right.is_empty() { return }
  if right is [only] {
    if left.has(only) { @found.push(only) }
    return
  }

  half = right.size / 2
  cut = @best_cut(left, right[..half], right[half..])

  // allow(deep-input): each level halves `right`, so the longest trace takes 18 levels.
  @add_longest_common(left[..cut], right[..half])
  @add_longest_common(left[cut..], right[half..])
}

// Returns where to cut `left`, so that its two parts have the most in common with `front` and
// `back`.
fn Search.best_cut(edit self, left: [Symbol], front: [Symbol], back: [Symbol]) -> Int {
  with_front = @prefix_lengths(left, front)
  with_back = @prefix_lengths(left.reversed(), back.reversed())
  var best = 0
  for cut in 1..=left.size {
    total = with_front[cut] + with_back[left.size - cut]
    if total > with_front[best] + with_back[left.size - best] { best = cut }
  }

  best
}

// Returns, for each i up to left.size, the length of the longest subsequence that left[..i] shares
// with `right`.
//
// A bit of `flat` is 1 if its item of `left` doesn't add to that length. For each item of `right`,
// one long addition moves every 0 down to the earliest match since the 0 before it (Crochemore,
// Iliopoulos, Pinzon and Reid, 2001). It's done a word at a time, so `carries` links the words.
fn Search.prefix_lengths(edit self, left: [Symbol], right: [Symbol]) -> List<Int> {
  var lengths: List<Int> = [0], length = 0, carries = List.filled(right.size, u8(0))
  for block in left.chunks(64) {
    for bit, symbol in block { @masks[symbol] |= u64(1) << bit }

    var flat = u64.max_value()
    for at, symbol in right {
      mask = @masks[symbol]
      matches = flat & mask
      sum = flat +% u64(carries[at]) +% matches
      carries[at] = u8((matches | (flat & ~sum)) >> 63)
      flat = sum | (flat & ~mask)
    }

    for bit, symbol in block {
      @masks[symbol] = 0
      if ((flat >> bit) & 1) == 0 { length += 1 }
      lengths.push(length)
    }
  }

  lengths
}
