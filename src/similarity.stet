// Grades how alike two lines are, word by word.

import ./likeness
import ./phrases

// Stands for a word or a placeholder. Equal tokens have equal ids.
pub type TokenId = Size

// Below this percentage, an earlier translation is no help.
pub const min_score = 75

// The percentage of a near match. Only identical texts would be worth 100.
pub type Score = Int where min_score <= it <= 99

// Returns how many of a line's tokens a near match may lack.
pub fn max_edits(token_count: Size) -> Size { token_count * (100 - min_score) / 100 }

// Grades two texts that aren't identical, by the share of the longer one's tokens that need no
// edit, rounded down. Returns none if they aren't near.
pub fn grade(a: [TokenId], b: [TokenId]) -> Score? {
  claim if result is some(score) { score == likeness.percent(a, b) }
  claim (result is none) == (likeness.percent(a, b) < 75)

  longer = max(a.size, b.size)
  if longer == 0 or (a.size - b.size).abs() > max_edits(longer) { return none }
  edits = try edit_distance(a, b, max_edits(longer))
  Score.of(min(100 * (longer - edits) / longer, 99))
}

// From this many tokens on, comparing phrases takes next to no time beside `levenshtein`.
const long_text = 200

// Counts the tokens that have to be added, removed or replaced to turn `a` into `b`. It may give up
// if that's more than `limit`.
fn edit_distance(a: [TokenId], b: [TokenId], limit: Int) -> Int? {
  claim if result is some(edits) { edits == likeness.distance(a, b) }
  claim if result is none { likeness.distance(a, b) > limit }

  // Most edits leave the start and the end of a line alone, so those are skipped.
  shorter = min(a.size, b.size)
  var head = 0, tail = 0
  while head < shorter and a[head] == b[head] { head += 1 }
  while head + tail < shorter and a[a.size - 1 - tail] == b[b.size - 1 - tail] { tail += 1 }

  proof likeness.same_end_is_free(a, b, tail)
  proof likeness.same_start_is_free(a[..a.size - tail], b[..b.size - tail], head)
  (a_rest, b_rest) = (a[head..a.size - tail], b[head..b.size - tail])
  if shorter - head - tail >= long_text and phrases.least_edits(a_rest, b_rest) > limit {
    return none
  }

  levenshtein(a_rest, b_rest)
}

fn levenshtein(a: [TokenId], b: [TokenId]) -> Int {
  claim result == likeness.distance(a, b)

  // row[j] is the distance from the part of `a` that's done to b[..j].
  var row = List.filled_by(b.size + 1, j => Int(j))
  for i, token in a {
    var diagonal = replace(edit row[0], i + 1)
    for j, other in b {
      invariant diagonal == likeness.distance(a[..i], b[..j])

      // The row is new up to j, and the rest is still the last one.
      invariant every k in 0..j + 1 { row[k] == likeness.distance(a[..i + 1], b[..k]) }
      invariant every k in j + 1..row.size { row[k] == likeness.distance(a[..i], b[..k]) }

      cheapest = min(diagonal + Int(token != other), min(row[j], row[j + 1]) + 1)
      diagonal = replace(edit row[j + 1], cheapest)
    }
  }

  row[b.size]
}
