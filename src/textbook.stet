// The textbook's account of a longest common subsequence, which the fast search is proved against.
// None of this is compiled.

pub spec fn all_but_last<T: Exact>(items: [T]) -> [T] { items[..max(items.size - 1, 0)] }

// The length of a longest subsequence that two lists share.
pub spec fn most_in_common(left: [u32], right: [u32]) -> Int {
  claim 0 <= result <= min(left.size, right.size)
  decreases left.size + right.size

  if left.size == 0 or right.size == 0 { return 0 }
  if left[left.size - 1] == right[right.size - 1] {
    return most_in_common(all_but_last(left), all_but_last(right)) + 1
  }

  max(most_in_common(all_but_last(left), right), most_in_common(left, all_but_last(right)))
}

pub proof fn last_item_adds_at_most_one(left: [u32], right: [u32]) {
  claim 0 <= most_in_common(left, right) - most_in_common(all_but_last(left), right) <= 1
  claim 0 <= most_in_common(left, right) - most_in_common(left, all_but_last(right)) <= 1
  decreases left.size + right.size

  if left.size > 0 and right.size > 0 {
    last_item_adds_at_most_one(all_but_last(left), right)
    last_item_adds_at_most_one(left, all_but_last(right))
  }
}

// Whether `part` is what's left of `whole` once some of its items are taken out.
pub spec fn is_subsequence<T: Exact + Equal>(part: [T], whole: [T]) -> Bool {
  claim if result { part.size <= whole.size }
  decreases whole.size

  if part.size == 0 { return true }
  if whole.size == 0 { return false }
  is_subsequence(part, all_but_last(whole))
    or (part[part.size - 1] == whole[whole.size - 1]
      and is_subsequence(all_but_last(part), all_but_last(whole)))
}

pub spec fn is_common<T: Exact + Equal>(part: [T], left: [T], right: [T]) -> Bool {
  is_subsequence(part, left) and is_subsequence(part, right)
}

pub proof fn has_itself(whole: [u32]) { claim is_subsequence(whole, whole) }

pub proof fn has_item(item: u32, whole: [u32]) {
  claim if whole.has(item) { is_subsequence([item], whole) }
  claim if not whole.has(item) { most_in_common(whole, [item]) == 0 }
}

pub proof fn join_subsequences(a: [u32], whole_a: [u32], b: [u32], whole_b: [u32]) {
  require is_subsequence(a, whole_a), is_subsequence(b, whole_b)
  claim is_subsequence(a + b, whole_a + whole_b)
}

pub proof fn shared_start_adds_its_size(start: [u32], left: [u32], right: [u32]) {
  claim most_in_common(start + left, start + right) <= start.size + most_in_common(left, right)
  decreases left.size + right.size

  if left.size > 0 and right.size > 0 {
    shared_start_adds_its_size(start, all_but_last(left), all_but_last(right))
    shared_start_adds_its_size(start, all_but_last(left), right)
    shared_start_adds_its_size(start, left, all_but_last(right))
  }
}

proof fn joining_loses_nothing(a: [u32], b: [u32], after_a: [u32], after_b: [u32]) {
  claim most_in_common(a + after_a, b + after_b)
    >= most_in_common(a, b) + most_in_common(after_a, after_b)
  decreases after_a.size + after_b.size

  last_item_adds_at_most_one(a + after_a, b + after_b)
  if after_a.size > 0 { joining_loses_nothing(a, b, all_but_last(after_a), after_b) }

  if after_b.size > 0 {
    joining_loses_nothing(a, b, after_a, all_but_last(after_b))
    joining_loses_nothing(a, b, all_but_last(after_a), all_but_last(after_b))
  }
}

proof fn reversing_loses_nothing(left: [u32], right: [u32]) {
  claim most_in_common(left.reversed(), right.reversed()) >= most_in_common(left, right)
  decreases left.size + right.size

  if left.size > 0 and right.size > 0 {
    (a, x) = (all_but_last(left), left[left.size - 1..])
    (b, y) = (all_but_last(right), right[right.size - 1..])
    prove left.reversed() == x + a.reversed() and right.reversed() == y + b.reversed()
    reversing_loses_nothing(a, b)
    reversing_loses_nothing(a, right)
    reversing_loses_nothing(left, b)
    joining_loses_nothing(x, y, a.reversed(), b.reversed())
    joining_loses_nothing(x, [], a.reversed(), right.reversed())
    joining_loses_nothing([], y, left.reversed(), b.reversed())
  }
}

pub proof fn reversing_changes_nothing(left: [u32], right: [u32]) {
  claim most_in_common(left.reversed(), right.reversed()) == most_in_common(left, right)

  reversing_loses_nothing(left.reversed(), right.reversed())
}

// How much two lists share if `left` is cut at `cut`, and its parts go with `front` and `back`.
pub spec fn most_with_cut(left: [u32], front: [u32], back: [u32], cut: Int) -> Int {
  require 0 <= cut <= left.size

  most_in_common(left[..cut], front) + most_in_common(left[cut..], back)
}

// This is what Hirschberg's method rests on.
pub proof fn some_cut_loses_nothing(left: [u32], front: [u32], back: [u32], best: Int) {
  require every cut in 0..=left.size { most_with_cut(left, front, back, cut) <= best }
  claim most_in_common(left, front + back) <= best
  decreases left.size + back.size

  if left.size > 0 and back.size > 0 {
    (shorter_left, shorter_back) = (all_but_last(left), all_but_last(back))
    is_match = left[left.size - 1] == back[back.size - 1]

    // Without the last item of `left`, no cut does better. If that item was a match, each does
    // worse.
    prove every cut in 0..=shorter_left.size {
      most_with_cut(shorter_left, front, back, cut) <= best
        and (not is_match or most_with_cut(shorter_left, front, shorter_back, cut) <= best - 1)
    } by {
      last_item_adds_at_most_one(left[cut..], back)
    }

    if is_match {
      some_cut_loses_nothing(shorter_left, front, shorter_back, best - 1)
    } else {
      some_cut_loses_nothing(shorter_left, front, back, best)
      some_cut_loses_nothing(left, front, shorter_back, best)
    }
  }
}

proof fn without_last<T: Exact + Equal>(part: [T], whole: [T]) {
  require is_subsequence(part, whole)
  claim is_subsequence(all_but_last(part), all_but_last(whole))
  decreases whole.size

  if part.size > 0 and is_subsequence(part, all_but_last(whole)) {
    without_last(part, all_but_last(whole))
  }
}

pub proof fn none_is_longer(part: [u32], left: [u32], right: [u32]) {
  require is_common(part, left, right)
  claim part.size <= most_in_common(left, right)
  decreases left.size + right.size

  if part.size == 0 { return }
  if left[left.size - 1] == right[right.size - 1] {
    without_last(part, left)
    none_is_longer(all_but_last(part), all_but_last(left), all_but_last(right))
  } else if is_subsequence(part, all_but_last(left)) {
    none_is_longer(part, all_but_last(left), right)
  } else {
    none_is_longer(part, left, all_but_last(right))
  }
}

pub proof fn without_first(part: [Text], whole: [Text]) {
  require is_subsequence(part, whole), part.size > 0
  claim is_subsequence(part[1..], whole[1..])
  claim part[0] == whole[0] or is_subsequence(part, whole[1..])
  decreases whole.size

  shorter = all_but_last(whole)
  if whole.size == 1 { return }
  if is_subsequence(part, shorter) {
    without_first(part, shorter)
  } else if part.size > 1 {
    without_first(all_but_last(part), shorter)
  }
}

// Whether no list that's a subsequence of both sides has more than `size` items.
pub spec fn share_at_most(size: Int, left: [Text], right: [Text]) -> Bool {
  every part: List<Text> {
    if is_common(part, left, right) { part.size <= size }
  }
}
