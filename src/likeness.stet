// Says how alike two lines are, for the claims.

part proofs/likeness

import ./markup { TagList }
import ./words

pub spec fn score(line: Str, source: Str, tags: TagList) -> Int {
  if line == source {
    100
  } else {
    percent(words.tokens(line, tags), words.tokens(source, tags))
  }
}

// The fewest tokens that have to be added, removed or replaced to turn `a` into `b`.
pub spec fn distance<T: Exact + Equal>(a: [T], b: [T]) -> Int {
  decreases a.size + b.size
  claim a.size - b.size <= result and b.size - a.size <= result <= max(a.size, b.size)

  if a.size == 0 or b.size == 0 { return a.size + b.size }
  (i, j) = (a.size - 1, b.size - 1)
  replaced = distance(a[..i], b[..j]) + Int(a[i] != b[j])
  min(replaced, min(distance(a[..i], b), distance(a, b[..j])) + 1)
}

// The share of the longer list that needs no edit, rounded down. 100 is kept for identical texts.
pub spec fn percent<T: Exact + Equal>(a: [T], b: [T]) -> Int {
  claim 0 <= result <= 99

  longer = max(a.size, b.size)
  if longer == 0 { 0 } else { min(100 * (longer - distance(a, b)) / longer, 99) }
}
