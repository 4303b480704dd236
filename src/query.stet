// Grades many texts against the one that's searched for.

import ./likeness
import ./similarity { Score, TokenId }

pub type Query {
  pub readonly tokens: List<TokenId>,
  // For each token id, whether it's among the tokens.
  has_token: List<Bool>,
}
  claim every token in @tokens { @has_token.get(token) == true }

// These tokens, and those of the texts that are graded, all have ids below `id_count`.
pub fn Query.new(take tokens: List<TokenId>, id_count: Size) -> Query {
  claim result.tokens == old tokens

  var has_token = List.filled(id_count, false)
  for token in tokens { has_token[token] = true }
  Query { tokens, has_token }
}

// Returns the score of a text that isn't identical, or none if it isn't near.
pub fn Query.grade(self, other: [TokenId]) -> Score? {
  claim if result is some(score) { score == likeness.percent(@tokens, other) }
  claim (result is none) == (likeness.percent(@tokens, other) < 75)

  if @shares_too_few(other) { none } else { similarity.grade(@tokens, other) }
}

// Most long texts have a rare token in common. This rules them out far more cheaply than grading.
fn Query.shares_too_few(self, other: [TokenId]) -> Bool {
  claim if result { likeness.percent(@tokens, other) < 75 }

  longer = max(@tokens.size, other.size)
  shared = other.count(token => @has_token[token])
  proof likeness.only_shared_tokens_are_kept(other, @tokens, @tokens)
  proof likeness.is_symmetric(@tokens, other)
  prove other.count(token => @tokens.has(token)) <= shared
  longer - shared > similarity.max_edits(longer)
}
