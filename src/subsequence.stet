// Finds a longest common subsequence of two lists of payloads.
//
// The library's diff gives up on being exact after 500 differences, and a link that loses every
// tenth beat has far more. This is Hirschberg's method with 64 items to a word, which is always
// exact, and takes at most about left.size * right.size / 32 steps.
import ./textbook { is_common, is_subsequence, most_in_common, most_with_cut }

part subsequence_halves, subsequence_symbols, subsequence_words

// A number that stands for a payload.
type Symbol = u32

pub fn longest_common(left: [Text], right: [Text]) -> List<Text> {
  claim is_common(result, left, right)
  claim textbook.share_at_most(result.size, left, right)

  symbols = symbols_for(left)

  // A payload that's only on the right can't be in the answer.
  left_symbols = left.filter_map(payload => symbols.get(payload))
  right_symbols = right.filter_map(payload => symbols.get(payload))
  var search = Search { masks: List.filled(symbols.size, u64(0)) }
  search.add_longest_common(left_symbols, right_symbols)

  payloads = symbols.keys()
  longest = search.found.map(symbol => payloads[symbol])
  proof from_symbols(search.found, longest, left, symbols, payloads)
  proof from_symbols(search.found, longest, right, symbols, payloads)
  prove every part: List<Text> {
    if is_common(part, left, right) { part.size <= longest.size }
  } by {
    to_symbols(part, left, symbols)
    to_symbols(part, right, symbols)
    textbook.none_is_longer(as_symbols(part, symbols), left_symbols, right_symbols)
  }

  longest
}

fn symbols_for(payloads: [Text]) -> Map<Text, Symbol> {
  claim payloads.all(payload => result.has(payload))
  claim every at, entry in result.entry_list() { entry.value == at }

  var symbols = Map<Text, Symbol>()
  for payload in payloads {
    if not symbols.has(payload) { symbols.put(payload, Symbol(symbols.size)) }
  }

  symbols
}

// `masks` has a word for each symbol, which is zero except while `prefix_lengths` is using it.
type Search { masks: List<u64>, found: List<Symbol> = [] }

fn Search.add_longest_common(edit self, whole_left: [Symbol], whole_right: [Symbol]) {
  proved require is_clear(@masks)
  claim is_clear(@masks)
  claim adds_longest(old @found, @found, whole_left, whole_right)
  claim terminates
  decreases whole_right.size

  spec at_first = @found
  start = whole_left.common_prefix(whole_right)
  @found.extend(start)
  (left, right) = (whole_left[start.size..], whole_right[start.size..])

  spec after_start = @found
  if right is [only] {
    if left.has(only) { @found.push(only) }
    proof textbook.has_item(only, left)
  } else if not left.is_empty() and not right.is_empty() {
    half = right.size / 2
    cut = @best_cut(left, right[..half], right[half..])

    // allow(deep-input): each level halves `right`, so the longest trace takes 18 levels.
    @add_longest_common(left[..cut], right[..half])
    spec midway = @found
    @add_longest_common(left[cut..], right[half..])
    proof halves_add_up(after_start, midway, @found, left, right[..half], right[half..], cut)
  }

  proof start_adds_up(at_first, start, @found, left, right)
}

// Returns where to cut `left`, so that its two parts have the most in common with `front` and
// `back`.
fn Search.best_cut(edit self, left: [Symbol], front: [Symbol], back: [Symbol]) -> Int {
  proved require is_clear(@masks)
  claim is_clear(@masks) and @found == old @found
  claim 0 <= result <= left.size
  claim most_with_cut(left, front, back, result) >= most_in_common(left, front + back)

  with_front = @prefix_lengths(left, front)
  with_back = @prefix_lengths(left.reversed(), back.reversed())
  prove every cut in 0..=left.size {
    with_front[cut] + with_back[left.size - cut] == most_with_cut(left, front, back, cut)
  } by {
    cells_add_up(left, front, back, cut)
  }

  var best = 0
  for cut in 1..left.size + 1 {
    total = with_front[cut] + with_back[left.size - cut]
    if total > with_front[best] + with_back[left.size - best] { best = cut }
  }

  proof textbook.some_cut_loses_nothing(left, front, back, most_with_cut(left, front, back, best))
  best
}

// Returns, for each i up to left.size, the length of the longest subsequence that left[..i] shares
// with `right`. That's the last column of the textbook's table, which this works out 64 rows at a
// time.
fn Search.prefix_lengths(edit self, left: [Symbol], right: [Symbol]) -> List<Int> {
  proved require is_clear(@masks)
  claim is_clear(@masks) and @found == old @found
  claim result.size == left.size + 1
  claim every row in 0..=left.size { result[row] == cell(left, right, row, right.size) }

  var lengths: List<Int> = [0], carries = List.filled(right.size, u8(0))
  while lengths.size <= left.size {
    invariant every row in 0..lengths.size { lengths[row] == cell(left, right, row, right.size) }
    invariant if lengths.size <= left.size { are_gains(carries, left, right, lengths.size - 1) }
    decreases left.size + 1 - lengths.size

    top = lengths.size - 1
    block = left[top..min(top + 64, left.size)]
    set_masks(edit @masks, block)
    flat = last_column(left, right, top, block.size, @masks, edit carries)
    clear_masks(edit @masks, block)

    for bit in 0..block.size {
      invariant lengths.size == top + bit + 1

      proof next_row(left, right, top + bit, right.size)
      lengths.push(lengths[top + bit] + if ((flat >> bit) & 1) == 0 { 1 } else { 0 })
    }
  }

  lengths
}

// Gives each symbol a word that says where it is in the block.
fn set_masks(edit masks: [u64], block: [Symbol]) {
  proved require is_clear(masks) and block.size <= 64
  claim are_masks(masks, block)
  claim every symbol in 0..masks.size { masks[symbol] == 0 or block.has(Symbol(symbol)) }

  for bit, symbol in block { masks[symbol] |= u64(1) << bit }
}

fn clear_masks(edit masks: [u64], block: [Symbol]) {
  proved require every symbol in 0..masks.size { masks[symbol] == 0 or block.has(Symbol(symbol)) }
  claim is_clear(masks)

  for symbol in block { masks[symbol] = 0 }
}

// Takes up to 64 rows, from `top` on, across the whole table. A bit of the result is 1 if its item
// of `left` doesn't add to the length. `carries` links these rows to those above and below them.
fn last_column(
  left: [Symbol],
  right: [Symbol],
  top: Int,
  rows: Int,
  masks: [u64],
  edit carries: [u8],
) -> u64 {
  proved require 0 <= top and 0 <= rows <= 64 and top + rows <= left.size
  proved require are_masks(masks, left[top..top + rows]) and are_gains(carries, left, right, top)
  claim is_column(result, left, right, top, rows, right.size)
  claim if rows == 64 { are_gains(carries, left, right, top + 64) }

  var flat = u64.max_value()
  for at, symbol in right {
    // `flat` is this column, and the carries that are left are the gains along the row above it.
    invariant is_column(flat, left, right, top, rows, at)
      and every column in at..right.size { carries[column] == gain(left, right, top, column) }

    proof next_column(left, right, top, at)
    (next, carry) = next_word(flat, masks[symbol], carries[at])
    proof word_moves_on(left, right, top, rows, at, flat, masks[symbol], carries[at], next)
    (flat, carries[at]) = (next, carry)
  }

  flat
}

// One long addition moves every 0 down to the earliest match since the 0 before it (Crochemore,
// Iliopoulos, Pinzon and Reid, 2001). This does one word of it, and returns that with its carry.
inline fn next_word(flat: u64, mask: u64, carry: u8) -> (u64, u8) {
  proved require carry <= 1
  claim is_next_word(result.0, flat, mask, carry)
  claim result.1 == if carry_into(64, flat, mask, carry) { 1 } else { 0 }

  matches = flat & mask
  sum = flat +% u64(carry) +% matches
  carried_out = matches | (flat & ~sum)

  // The sum's bits are those that a carry would give as it ran along them one at a time.
  spec carried_in = sum ^ flat ^ matches

  // A bit is carried into just when the one below it carries out.
  prove every bit in 1..64 { has_bit(carried_in, bit) == has_bit(carried_out, bit - 1) } by bits

  // It carries out if it's set in `flat`, and it matches or is carried into.
  prove every bit in 0..64 {
    has_bit(carried_out, bit)
      == (has_bit(flat, bit) and (has_bit(mask, bit) or has_bit(carried_in, bit)))
  } by bits

  prove every bit in 0..64 {
    has_bit(carried_in, bit) == carry_into(bit, flat, mask, carry)
  }

  (sum | (flat & ~mask), u8(carried_out >> 63))
}
