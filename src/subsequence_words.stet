// Why one addition moves 64 rows of the textbook's table on by a column.
part of subsequence

// The table has a row for each prefix of `left`, and a column for each prefix of `right`.
spec fn cell(left: [Symbol], right: [Symbol], row: Int, column: Int) -> Int {
  opaque
  most_in_common(left[..row.clamp(0, left.size)], right[..column.clamp(0, right.size)])
}

// How much more a cell has than the one before it in its row.
spec fn gain(left: [Symbol], right: [Symbol], row: Int, column: Int) -> Int {
  cell(left, right, row, column + 1) - cell(left, right, row, column)
}

// Whether the cell below this one is no larger.
spec fn is_flat(left: [Symbol], right: [Symbol], row: Int, column: Int) -> Bool {
  cell(left, right, row + 1, column) == cell(left, right, row, column)
}

// The carry that comes into a bit when `flat & mask` and `carry` are added to `flat`.
spec fn carry_into(bit: Int, flat: u64, mask: u64, carry: u8) -> Bool {
  decreases bit

  if bit <= 0 { return carry == 1 }
  has_bit(flat, bit - 1) and (has_bit(mask, bit - 1) or carry_into(bit - 1, flat, mask, carry))
}

spec fn is_next_word(next: u64, flat: u64, mask: u64, carry: u8) -> Bool {
  every bit in 0..64 {
    has_bit(next, bit)
      == (carry_into(bit, flat, mask, carry) or (has_bit(flat, bit) and not has_bit(mask, bit)))
  }
}

spec fn are_gains(carries: [u8], left: [Symbol], right: [Symbol], row: Int) -> Bool {
  carries.size == right.size
    and every column in 0..right.size { carries[column] == gain(left, right, row, column) }
}

// Whether `flat` describes `rows` rows of a column, from row `top` on.
spec fn is_column(
  flat: u64,
  left: [Symbol],
  right: [Symbol],
  top: Int,
  rows: Int,
  column: Int,
) -> Bool {
  every bit in 0..rows {
    has_bit(flat, bit) == is_flat(left, right, top + bit, column)
  }
}

// Whether `mask` has a bit for each item of `block` that's this symbol, and no other.
spec fn is_mask(mask: u64, block: [Symbol], symbol: Int) -> Bool {
  every bit in 0..64 {
    has_bit(mask, bit) == (bit < block.size and block[bit] == symbol)
  }
}

spec fn are_masks(masks: [u64], block: [Symbol]) -> Bool {
  every symbol in 0..masks.size { is_mask(masks[symbol], block, symbol) }
}

spec fn is_clear(masks: [u64]) -> Bool {
  every mask in masks { mask == 0 }
}

proof fn next_row(left: [Symbol], right: [Symbol], row: Int, column: Int) {
  require 0 <= row < left.size, 0 <= column <= right.size
  claim 0 <= cell(left, right, row + 1, column) - cell(left, right, row, column) <= 1

  textbook.last_item_adds_at_most_one(left[..row + 1], right[..column])
}

proof fn next_column(left: [Symbol], right: [Symbol], row: Int, column: Int) {
  require 0 <= row <= left.size, 0 <= column < right.size
  claim 0 <= gain(left, right, row, column) <= 1

  textbook.last_item_adds_at_most_one(left[..row], right[..column + 1])
}

// The textbook's rule, in terms of the differences between cells. A gain runs down a column just as
// a carry runs along a word.
proof fn next_cell(left: [Symbol], right: [Symbol], row: Int, column: Int) {
  require 0 <= row < left.size, 0 <= column < right.size

  spec was_flat = is_flat(left, right, row, column)
  spec is_match = left[row] == right[column]
  spec carry = gain(left, right, row, column) == 1
  claim gain(left, right, row + 1, column) == if was_flat and (is_match or carry) { 1 } else { 0 }
  claim is_flat(left, right, row, column + 1) == (carry or (was_flat and not is_match))

  next_row(left, right, row, column)
  next_column(left, right, row, column)
}

proof fn carries_are_gains(
  left: [Symbol],
  right: [Symbol],
  top: Int,
  rows: Int,
  column: Int,
  flat: u64,
  mask: u64,
  carry: u8,
  bit: Int,
) {
  require 0 <= top, 0 <= bit <= rows <= 64, top + rows <= left.size, 0 <= column < right.size
  require is_column(flat, left, right, top, rows, column)
  require is_mask(mask, left[top..top + rows], right[column])
  require carry == gain(left, right, top, column)
  claim gain(left, right, top + bit, column)
    == if carry_into(bit, flat, mask, carry) { 1 } else { 0 }
  decreases bit

  if bit == 0 {
    next_column(left, right, top, column)
  } else {
    carries_are_gains(left, right, top, rows, column, flat, mask, carry, bit - 1)
    next_cell(left, right, top + bit - 1, column)
  }
}

proof fn word_moves_on(
  left: [Symbol],
  right: [Symbol],
  top: Int,
  rows: Int,
  column: Int,
  flat: u64,
  mask: u64,
  carry: u8,
  next: u64,
) {
  require 0 <= top, 0 <= rows <= 64, top + rows <= left.size, 0 <= column < right.size
  require is_column(flat, left, right, top, rows, column)
  require is_mask(mask, left[top..top + rows], right[column])
  require carry == gain(left, right, top, column)
  require is_next_word(next, flat, mask, carry)
  claim is_column(next, left, right, top, rows, column + 1)
  claim gain(left, right, top + rows, column)
    == if carry_into(rows, flat, mask, carry) { 1 } else { 0 }

  prove every bit in 0..rows {
    has_bit(next, bit) == is_flat(left, right, top + bit, column + 1)
  } by {
    carries_are_gains(left, right, top, rows, column, flat, mask, carry, bit)
    next_cell(left, right, top + bit, column)
  }
}
