// The facts about the edit distance that let the search skip work.

part of likeness

proof fn last_token_saves_one_edit_at_most<T: Exact + Equal>(a: [T], b: [T]) {
  decreases a.size + b.size
  claim if a.size > 0 { distance(a[..a.size - 1], b) <= distance(a, b) + 1 }
  claim if b.size > 0 { distance(a, b[..b.size - 1]) <= distance(a, b) + 1 }

  if a.size > 0 and b.size > 0 {
    last_token_saves_one_edit_at_most(a[..a.size - 1], b)
    last_token_saves_one_edit_at_most(a, b[..b.size - 1])
  }
}

pub proof fn same_end_is_free<T: Exact + Equal>(a: [T], b: [T], tail: Int) {
  require 0 <= tail <= min(a.size, b.size)
  require every at in a.size - tail..a.size { a[at] == b[at + b.size - a.size] }
  decreases tail
  claim distance(a, b) == distance(a[..a.size - tail], b[..b.size - tail])

  if tail > 0 {
    last_token_saves_one_edit_at_most(a[..a.size - 1], b)
    last_token_saves_one_edit_at_most(a, b[..b.size - 1])
    same_end_is_free(a[..a.size - 1], b[..b.size - 1], tail - 1)
  }
}

pub proof fn same_start_is_free<T: Exact + Equal>(a: [T], b: [T], head: Int) {
  require 0 <= head <= min(a.size, b.size), every at in 0..head { a[at] == b[at] }
  decreases a.size + b.size
  claim distance(a, b) == distance(a[head..], b[head..])

  if head > 0 {
    same_start_is_free(a[..a.size - 1], b, min(head, a.size - 1))
    same_start_is_free(a, b[..b.size - 1], min(head, b.size - 1))
    same_start_is_free(a[..a.size - 1], b[..b.size - 1], min(head, min(a.size, b.size) - 1))
  }
}

// Tokens can be replaced by ids, as long as the same pairs are equal.
pub proof fn only_equality_matters<T: Exact + Equal, Id: Exact + Equal>(
  a: [T],
  b: [T],
  a_ids: [Id],
  b_ids: [Id],
) {
  require a.size == a_ids.size and b.size == b_ids.size
  require every i in 0..a.size {
    every j in 0..b.size { (a[i] == b[j]) == (a_ids[i] == b_ids[j]) }
  }

  decreases a.size + b.size
  claim distance(a, b) == distance(a_ids, b_ids)

  if a.size > 0 and b.size > 0 {
    (i, j) = (a.size - 1, b.size - 1)
    only_equality_matters(a[..i], b, a_ids[..i], b_ids)
    only_equality_matters(a, b[..j], a_ids, b_ids[..j])
    only_equality_matters(a[..i], b[..j], a_ids[..i], b_ids[..j])
  }
}

pub proof fn is_symmetric<T: Exact + Equal>(a: [T], b: [T]) {
  decreases a.size + b.size
  claim distance(a, b) == distance(b, a)

  if a.size > 0 and b.size > 0 {
    (i, j) = (a.size - 1, b.size - 1)
    is_symmetric(a[..i], b)
    is_symmetric(a, b[..j])
    is_symmetric(a[..i], b[..j])
  }
}

pub proof fn only_shared_tokens_are_kept<T: Exact + Equal>(a: [T], b: [T], known: [T]) {
  require every token in b { known.has(token) }
  decreases a.size + b.size
  claim max(a.size, b.size) - distance(a, b) <= a.count(token => known.has(token))

  if a.size > 0 and b.size > 0 {
    (i, j) = (a.size - 1, b.size - 1)
    only_shared_tokens_are_kept(a[..i], b, known)
    only_shared_tokens_are_kept(a, b[..j], known)
    only_shared_tokens_are_kept(a[..i], b[..j], known)
  }
}

// However a line's tokens are ordered, a near line has one of the first quarter, or the next one.
pub proof fn near_lines_share_a_token<T: Exact + Equal>(a: [T], b: [T], ordered: [T], tried: Int) {
  require is_permutation(ordered, a) and min(a.size / 4 + 1, a.size) <= tried <= a.size
  claim if percent(a, b) >= 75 {
    any at in 0..tried { b.has(ordered[at]) }
  }

  // A near line has three quarters of the tokens, which is more than all those that weren't tried.
  only_shared_tokens_are_kept(a, b, b)
  count_join(ordered[..tried], ordered[tried..], token => b.has(token))
  prove if percent(a, b) >= 75 {
    a.size > 0 and 4 * a.count(token => b.has(token)) >= 3 * a.size
  }
}

// It takes at least this many edits to turn `a` into `b`, or into any beginning of it.
pub spec fn needs_edits<T: Exact + Equal>(a: [T], b: [T], edits: Int) -> Bool {
  every end in 0..b.size + 1 { distance(a, b[..end]) >= edits }
}

// If the part before `start` uses up all of the edits, `b` has to end with the rest as it is.
pub proof fn rest_is_kept_or_edited<T: Exact + Equal>(a: [T], b: [T], start: Int, edits: Int) {
  require 0 <= start <= a.size and needs_edits(a[..start], b, edits)
  decreases a.size + b.size
  claim distance(a, b) >= edits
  claim if distance(a, b) == edits {
    a.size - start <= b.size and every at in start..a.size { a[at] == b[at + b.size - a.size] }
  }

  if start < a.size and b.size > 0 {
    (i, j) = (a.size - 1, b.size - 1)
    rest_is_kept_or_edited(a[..i], b, start, edits)
    rest_is_kept_or_edited(a, b[..j], start, edits)
    rest_is_kept_or_edited(a[..i], b[..j], start, edits)
  }
}

// The phrase is a[from..].
pub proof fn missing_phrase_needs_an_edit<T: Exact + Equal>(
  a: [T],
  b: [T],
  start: Int,
  from: Int,
  edits: Int,
) {
  require 0 <= start <= from < a.size and needs_edits(a[..start], b, edits)
  require every end in a.size - from..b.size + 1 { b[end - (a.size - from)..end] != a[from..] }
  claim needs_edits(a, b, edits + 1)

  prove every end in 0..b.size + 1 { distance(a, b[..end]) > edits } by {
    rest_is_kept_or_edited(a, b[..end], start, edits)
  }
}
