// Says how alike two lists of tokens are, for the claims, with the facts that the search relies on.

// The fewest tokens that have to be added, removed or replaced to turn `a` into `b`.
pub spec fn distance<T: Exact + Equal>(a: [T], b: [T]) -> Int {
  decreases a.size + b.size
  claim a.size - b.size <= result and b.size - a.size <= result <= max(a.size, b.size)

  if a.size == 0 or b.size == 0 { return a.size + b.size }
  (i, j) = (a.size - 1, b.size - 1)
  replaced = distance(a[..i], b[..j]) + Int(a[i] != b[j])
  min(replaced, min(distance(a[..i], b), distance(a, b[..j])) + 1)
}

// The share of the longer list that needs no edit, rounded down. 100 is kept for identical texts.
pub spec fn percent<T: Exact + Equal>(a: [T], b: [T]) -> Int {
  claim 0 <= result <= 99

  longer = max(a.size, b.size)
  if longer == 0 { 0 } else { min(100 * (longer - distance(a, b)) / longer, 99) }
}

proof fn last_token_saves_one_edit_at_most<T: Exact + Equal>(a: [T], b: [T]) {
  decreases a.size + b.size
  claim if a.size > 0 { distance(a[..a.size - 1], b) <= distance(a, b) + 1 }
  claim if b.size > 0 { distance(a, b[..b.size - 1]) <= distance(a, b) + 1 }

  if a.size > 0 and b.size > 0 {
    last_token_saves_one_edit_at_most(a[..a.size - 1], b)
    last_token_saves_one_edit_at_most(a, b[..b.size - 1])
  }
}

pub proof fn same_end_is_free<T: Exact + Equal>(a: [T], b: [T], tail: Int) {
  require 0 <= tail <= min(a.size, b.size)
  require every at in a.size - tail..a.size { a[at] == b[at + b.size - a.size] }
  decreases tail
  claim distance(a, b) == distance(a[..a.size - tail], b[..b.size - tail])

  if tail > 0 {
    last_token_saves_one_edit_at_most(a[..a.size - 1], b)
    last_token_saves_one_edit_at_most(a, b[..b.size - 1])
    same_end_is_free(a[..a.size - 1], b[..b.size - 1], tail - 1)
  }
}

pub proof fn same_start_is_free<T: Exact + Equal>(a: [T], b: [T], head: Int) {
  require 0 <= head <= min(a.size, b.size), every at in 0..head { a[at] == b[at] }
  decreases a.size + b.size
  claim distance(a, b) == distance(a[head..], b[head..])

  if head > 0 {
    same_start_is_free(a[..a.size - 1], b, min(head, a.size - 1))
    same_start_is_free(a, b[..b.size - 1], min(head, b.size - 1))
    same_start_is_free(a[..a.size - 1], b[..b.size - 1], min(head, min(a.size, b.size) - 1))
  }
}
