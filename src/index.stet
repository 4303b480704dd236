// Finds the texts that are near a given one, without comparing it with them all.

part proofs/index

import ./corpus { Corpus, TextId }
import ./coverage { Coverage }
import ./likeness
import ./query { Query }
import ./similarity { Score, TokenId }

pub data Hit { text: TextId, score: Score }

pub type Index {
  pub readonly corpus: Corpus,
  pub readonly coverage: Coverage,
  texts_with_token: List<List<TextId>>,
}
  claim @coverage.languages_of_text.size == @corpus.texts.size
  claim are_listed(@corpus.tokens_of_text, @texts_with_token)
  claim every texts in @texts_with_token { @coverage.is_grouped(texts) }

// Indexes texts that are translated into these languages, which are known by their positions.
pub fn Index.new(take corpus: Corpus, take languages_of_text: List<List<Size>>) -> Index {
  proved require languages_of_text.size == corpus.texts.size
  claim identical(result.corpus, old corpus)
  claim result.coverage.languages_of_text == old languages_of_text

  coverage = Coverage(languages_of_text)
  var texts_with_token = list_by_token(corpus.tokens_of_text, corpus.token_id_count())
  for edit texts in texts_with_token { coverage.group(edit texts) }
  Index { corpus, coverage, texts_with_token }
}

// Returns, for each token, the texts that have it.
fn list_by_token(tokens_of_text: [List<TokenId>], id_count: Size) -> List<List<TextId>> {
  claim are_listed(tokens_of_text, result) and are_below(tokens_of_text.size, result)

  var texts_with_token = List.filled(id_count, List<TextId>())
  for text, tokens in tokens_of_text {
    for token in tokens {
      edit texts = texts_with_token[token]
      if texts.last() != text { texts.push(text) }
    }
  }

  texts_with_token
}

// Returns all the other texts that are near this one and have a wanted language, in no particular
// order.
pub fn Index.near(self, text: Str, is_wanted: [Bool]) -> List<Hit> {
  claim every hit in result { @is_graded(hit, text) }
  claim every id in 0..@corpus.texts.size {
    if @coverage.serves(id, is_wanted) { @is_covered(id, text, result) }
  }

  query = Query(@corpus.tokens_of(text), @corpus.token_id_count())
  rarest = @rarest_of(query.tokens)

  var hits = List<Hit>(), is_seen = List.filled(@corpus.tokens_of_text.size, false)
  if @corpus.find(text) is some(itself) { is_seen[itself] = true }
  for done, token in rarest {
    for candidate in @coverage.wanted_among(@texts_with_token[token], is_wanted) {
      invariant @has_graded(is_seen, text, hits)
      invariant @has_seen_all_with(rarest[..done], is_seen, is_wanted)

      if replace(edit is_seen[candidate], true) { continue }
      score = query.grade(@corpus.tokens_of_text[candidate]) else continue
      hits.push(Hit { text: candidate, score })
    }
  }

  hits
}

pub spec fn Index.is_graded(self, hit: Hit, text: Str) -> Bool {
  hit.text < @corpus.texts.size
    and hit.score == likeness.score(text, @corpus.texts[hit.text], @corpus.tags)
}

// The text with this id is among the hits, if it's near.
pub spec fn Index.is_covered(self, id: Int, text: Str, hits: [Hit]) -> Bool {
  require 0 <= id < @corpus.texts.size

  not 75 <= likeness.score(text, @corpus.texts[id], @corpus.tags) <= 99
    or any hit in hits { hit.text == id }
}

// Returns the tokens to search by. A near text lacks at most `max_edits` of the tokens, so it has
// one of any set that's larger, and the rarest make the set that leads to the fewest texts.
fn Index.rarest_of(self, tokens: [TokenId]) -> List<TokenId> {
  claim every other in @corpus.tokens_of_text {
    likeness.percent(tokens, other) < 75 or any token in result { other.has(token) }
  }

  var rarest = tokens.sorted_by(token => @texts_with_token[token].size)
  spec by_rarity = rarest
  rarest.truncate(similarity.max_edits(tokens.size) + 1)
  prove every other in @corpus.tokens_of_text {
    likeness.percent(tokens, other) < 75 or any token in rarest { other.has(token) }
  } by {
    likeness.near_lines_share_a_token(tokens, other, by_rarity, rarest.size)
  }

  rarest
}
