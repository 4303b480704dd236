// Finds the texts that are near a given one, without comparing it with them all.

import ./coverage { Coverage }
import ./grammar
import ./likeness
import ./markup { TagList }
import ./similarity { Score, TokenId }
import ./words { Token }

// Texts are numbered from 0, in the order that they were first added.
pub type TextId = Size

pub data Hit { text: TextId, score: Score }

pub type Index {
  pub readonly tags: TagList,
  // Each id's text, for the claims.
  pub readonly texts: ProofOnly<List<Text>> = proof_only([]),
  pub readonly word_counts: List<Size> = [],
  text_ids: Map<Text, TextId> = Map(),
  token_ids: Map<Token, TokenId> = Map(),
  tokens_of_text: List<List<TokenId>> = [],
  texts_with_token: List<List<TextId>> = [],
}
  claim @tokens_of_text.size == @texts.size and @texts_with_token.size == @token_ids.size
  claim @word_counts.size == @texts.size
    and every id, text in @texts { @word_counts[id] == grammar.word_count(text, @tags.entries) }
  claim every id, text in @texts { @text_ids.get(text) == id }
  claim every text, id in @text_ids { id < @texts.size and @texts[id] == text }
  claim are_numbered(@token_ids)
  claim every id, text in @texts {
    id < @tokens_of_text.size
      and stand_for(@tokens_of_text[id], words.tokens(text, @tags), @token_ids)
  }
  claim every id, tokens in @tokens_of_text { is_listed(id, tokens, @texts_with_token) }
  claim are_below(@texts.size, @texts_with_token)

spec fn are_below(count: Int, texts_with_token: [List<TextId>]) -> Bool {
  every ids in texts_with_token {
    every id in ids { id < count }
  }
}

// No two tokens share an id, and the next id is free.
spec fn are_numbered(token_ids: Map<Token, TokenId>) -> Bool {
  every token, id in token_ids {
    id < token_ids.size and every other, other_id in token_ids {
      if id == other_id { token == other }
    }
  }
}

spec fn stand_for(ids: [TokenId], tokens: [Token], token_ids: Map<Token, TokenId>) -> Bool {
  ids.size == tokens.size and every at, token in tokens { token_ids.get(token) == ids[at] }
}

// The text can be found from each of its tokens.
spec fn is_listed(text: Int, tokens: [TokenId], texts_with_token: [List<TextId>]) -> Bool {
  every token in tokens {
    token < texts_with_token.size and any id in texts_with_token[token] { id == text }
  }
}

pub fn Index.new(take tags: TagList) -> Index {
  claim result.texts.is_empty() and identical(result.tags, old tags)

  Index { tags }
}

// Adds a text, unless it's there already, and returns its id.
pub fn Index.add(edit self, text: Str) -> TextId {
  claim @texts == if (old @texts).has(text) { old @texts } else { old @texts + [text] }
  claim result < @texts.size and @texts[result] == text
  claim identical(@tags, old @tags)

  if @find(text) is some(known) { return known }

  id = @tokens_of_text.size
  var tokens = List<TokenId>()
  spelled = words.tokens(text, @tags)
  for at, token in spelled {
    invariant @texts_with_token.size == @token_ids.size and are_numbered(@token_ids)
    invariant every other, ids in @tokens_of_text { is_listed(other, ids, @texts_with_token) }
    invariant every key, known in old @token_ids { @token_ids.get(key) == known }
    invariant stand_for(tokens, spelled[..at], @token_ids)
    invariant is_listed(id, tokens, @texts_with_token) and are_below(id + 1, @texts_with_token)

    unused_id = @token_ids.size
    token_id = @token_ids.get_or_insert(token, unused_id)
    if token_id == unused_id { @texts_with_token.push([]) }
    if @texts_with_token[token_id].last() != id { @texts_with_token[token_id].push(id) }
    tokens.push(token_id)
  }

  @texts = proof_only(@texts + [text])
  @word_counts.push(spelled.count(token => token is :word(_)))
  @text_ids[text] = id
  @tokens_of_text.push(tokens)
  id
}

// Returns the id of exactly this text.
pub fn Index.find(self, text: Str) -> TextId? {
  claim if result is some(id) { id < @texts.size }
  claim every id, other in @texts { (other == text) == (result == id) }

  @text_ids.get(text)
}

// Readies the index for `near`, once all of its texts have been added.
pub fn Index.sort(edit self, coverage: Coverage) {
  proved require coverage.languages_of_text.size == @texts.size
  claim @is_sorted(coverage)
  claim @texts == old @texts and identical(@tags, old @tags)

  for edit ids in @texts_with_token { coverage.sort(edit ids) }
}

pub spec fn Index.is_sorted(self, coverage: Coverage) -> Bool {
  every ids in @texts_with_token { coverage.is_sorted(ids) }
}

// Returns all the other texts that are near this one and have a wanted language, in no particular
// order.
pub fn Index.near(self, text: Str, coverage: Coverage, is_wanted: [Bool]) -> List<Hit> {
  proved require @is_sorted(coverage)
  claim every hit in result { @is_graded(hit, text) }
  claim every id in 0..@texts.size {
    if coverage.serves(id, is_wanted) { @is_covered(id, text, result) }
  }

  // Words that no text has can share an id, since they're only compared with words that one has.
  spelled = words.tokens(text, @tags)
  tokens: List<TokenId> = spelled.map(token => @token_ids.get(token) else @token_ids.size)
  prove every id, other in @texts {
    other == text
      or likeness.score(text, other, @tags) == likeness.percent(tokens, @tokens_of_text[id])
  } by {
    likeness.only_equality_matters(spelled, words.tokens(other, @tags), tokens, @tokens_of_text[id])
  }

  var hits = List<Hit>(), is_seen = List.filled(@tokens_of_text.size, false)
  if @find(text) is some(itself) { is_seen[itself] = true }

  is_in_text = marks_for(tokens, @token_ids.size + 1)  // The last id is for unknown words.

  // A near text lacks at most `max_edits` of the tokens, so it has one of any group that's larger.
  // The rarest tokens make the group that leads to the fewest texts.
  by_rarity = tokens.sorted_by(token => @texts_with(token).size)
  rarest = by_rarity.first_items(similarity.max_edits(tokens.size) + 1)
  for done, token in rarest {
    candidates = coverage.wanted_among(@texts_with(token), is_wanted)
    for candidate in candidates {
      invariant @has_graded(is_seen, text, hits)
      invariant @has_seen_all_with(rarest[..done], is_seen, coverage, is_wanted)

      if replace(edit is_seen[candidate], true) { continue }
      if shares_too_few(tokens, is_in_text, @tokens_of_text[candidate]) { continue }
      score = similarity.grade(tokens, @tokens_of_text[candidate]) else continue
      hits.push(Hit { text: candidate, score })
    }
  }

  prove every id in 0..@texts.size {
    is_seen[id]
      or not coverage.serves(id, is_wanted)
      or likeness.percent(tokens, @tokens_of_text[id]) < 75
  } by {
    likeness.near_lines_share_a_token(tokens, @tokens_of_text[id], by_rarity, rarest.size)
  }

  hits
}

// Returns, for each of the first `id_count` ids, whether it's among the tokens.
fn marks_for(tokens: [TokenId], id_count: Size) -> List<Bool> {
  claim every token in tokens { result.get(token) == true }

  var marks = List.filled(id_count, false)
  for token in tokens { marks[token] = true }
  marks
}

// Most long texts have a rare token in common. This rules them out far more cheaply than grading.
fn shares_too_few(text: [TokenId], is_in_text: [Bool], other: [TokenId]) -> Bool {
  proved require every token in text { is_in_text.get(token) == true }
  claim if result { likeness.percent(text, other) < 75 }

  longer = max(text.size, other.size)
  shared = other.count(token => is_in_text[token])
  proof likeness.only_shared_tokens_are_kept(other, text, text)
  proof likeness.is_symmetric(text, other)
  prove other.count(token => text.has(token)) <= shared
  longer - shared > similarity.max_edits(longer)
}

pub spec fn Index.is_graded(self, hit: Hit, text: Str) -> Bool {
  hit.text < @texts.size and hit.score == likeness.score(text, @texts[hit.text], @tags)
}

// The text with this id is among the hits, if it's near.
pub spec fn Index.is_covered(self, id: Int, text: Str, hits: [Hit]) -> Bool {
  require 0 <= id < @texts.size

  not 75 <= likeness.score(text, @texts[id], @tags) <= 99 or any hit in hits { hit.text == id }
}

spec fn Index.has_graded(self, is_seen: [Bool], text: Str, hits: [Hit]) -> Bool {
  is_seen.size == @texts.size
    and (every hit in hits { @is_graded(hit, text) })
    and every id, other in @texts {
      if is_seen[id] { @is_covered(id, text, hits) } else { other != text }
    }
}

spec fn Index.has_seen_all_with(
  self,
  tokens: [TokenId],
  is_seen: [Bool],
  coverage: Coverage,
  is_wanted: [Bool],
) -> Bool {
  every id, ids in @tokens_of_text {
    is_seen.get(id) == true
      or not coverage.serves(id, is_wanted)
      or every token in tokens { not ids.has(token) }
  }
}

fn Index.texts_with(self, token: TokenId) -> [TextId] {
  if token < @texts_with_token.size { @texts_with_token[token][..] } else { [] }
}
