// Numbers the distinct source texts, and the distinct words and placeholders in them.

part proofs/corpus

import ./grammar
import ./likeness
import ./markup { TagList }
import ./similarity { TokenId }
import ./words { Token }

// Texts are numbered from 0, in the order that they were first added.
pub type TextId = Size

pub type Corpus {
  pub readonly tags: TagList,
  // Each id's text, for the claims.
  pub readonly texts: ProofOnly<List<Text>> = proof_only([]),
  pub readonly word_counts: List<Size> = [],
  pub readonly tokens_of_text: List<List<TokenId>> = [],
  text_ids: Map<Text, TextId> = Map(),
  token_ids: Map<Token, TokenId> = Map(),
}
  claim @tokens_of_text.size == @texts.size
  claim @word_counts.size == @texts.size
    and every id, text in @texts { @word_counts[id] == grammar.word_count(text, @tags.entries) }
  claim every id, text in @texts { @text_ids.get(text) == id }
  claim every text, id in @text_ids { id < @texts.size and @texts[id] == text }
  claim are_numbered(@token_ids)
  claim every id, text in @texts {
    id < @tokens_of_text.size
      and stand_for(@tokens_of_text[id], words.tokens(text, @tags), @token_ids)
  }

pub fn Corpus.new(take tags: TagList) -> Corpus {
  claim result.texts.is_empty() and identical(result.tags, old tags)

  Corpus { tags }
}

// Adds a text, unless it's there already, and returns its id.
pub fn Corpus.add(edit self, text: Str) -> TextId {
  claim @texts == if (old @texts).has(text) { old @texts } else { old @texts + [text] }
  claim result < @texts.size and @texts[result] == text
  claim identical(@tags, old @tags)

  if @find(text) is some(known) { return known }

  var tokens = List<TokenId>()
  spelled = words.tokens(text, @tags)
  for at, token in spelled {
    invariant are_numbered(@token_ids) and stand_for(tokens, spelled[..at], @token_ids)
    invariant every key, known in old @token_ids { @token_ids.get(key) == known }

    unused_id = @token_ids.size
    tokens.push(@token_ids.get_or_insert(token, unused_id))
  }

  id = @tokens_of_text.size
  @texts = proof_only(@texts + [text])
  @word_counts.push(spelled.count(token => token is :word(_)))
  @text_ids[text] = id
  @tokens_of_text.push(tokens)
  id
}

// Returns the id of exactly this text.
pub fn Corpus.find(self, text: Str) -> TextId? {
  claim if result is some(id) { id < @texts.size }
  claim every id, other in @texts { (other == text) == (result == id) }

  @text_ids.get(text)
}

// Returns how many ids `tokens_of` can give. The last is for words that no text has.
pub fn Corpus.token_id_count(self) -> Size { @token_ids.size + 1 }

// Returns the tokens of any text, ready to be compared with those of the texts that were added.
pub fn Corpus.tokens_of(self, text: Str) -> List<TokenId> {
  claim every id, other in @texts {
    other == text
      or likeness.score(text, other, @tags) == likeness.percent(result, @tokens_of_text[id])
  } by {
    likeness.only_equality_matters(
      words.tokens(text, @tags),
      words.tokens(other, @tags),
      result,
      @tokens_of_text[id],
    )
  }

  // Words that no text has can share an id, since they're only compared with words that one has.
  words.tokens(text, @tags).map(token => @token_ids.get(token) else @token_ids.size)
}
