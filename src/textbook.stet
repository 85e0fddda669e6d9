// The textbook's account of a longest common subsequence, which the fast search is proved against.
// None of this is compiled.

pub spec fn all_but_last<T: Exact>(items: [T]) -> [T] { items[..max(items.size - 1, 0)] }

// The length of a longest subsequence that two lists share.
pub spec fn most_in_common(left: [u32], right: [u32]) -> Int {
  claim 0 <= result <= min(left.size, right.size)
  decreases left.size + right.size

  if left.size == 0 or right.size == 0 { return 0 }
  if left[left.size - 1] == right[right.size - 1] {
    return most_in_common(all_but_last(left), all_but_last(right)) + 1
  }

  max(most_in_common(all_but_last(left), right), most_in_common(left, all_but_last(right)))
}

pub proof fn last_item_adds_at_most_one(left: [u32], right: [u32]) {
  claim 0 <= most_in_common(left, right) - most_in_common(all_but_last(left), right) <= 1
  claim 0 <= most_in_common(left, right) - most_in_common(left, all_but_last(right)) <= 1
  decreases left.size + right.size

  if left.size > 0 and right.size > 0 {
    last_item_adds_at_most_one(all_but_last(left), right)
    last_item_adds_at_most_one(left, all_but_last(right))
  }
}
