// Numbers the distinct source texts, and the distinct words and placeholders in them.

part proofs/corpus

import ./grammar
import ./likeness
import ./markup { TagList }
import ./similarity { TokenId }
import ./words { Token }

// Texts are numbered from 0, in the order that they were first added.
pub type TextId = Size

// Every other id is a word's.
const placeholder_id: TokenId = 0

pub type Corpus {
  pub readonly tags: TagList,
  // Each id's text, for the claims.
  pub readonly texts: ProofOnly<List<Text>> = proof_only([]),
  pub readonly tokens_of_text: List<List<TokenId>> = [],
  text_ids: Map<Text, TextId> = Map(),
  token_ids: Map<Token, TokenId> = Map.of_pairs([(:placeholder, placeholder_id)]),
}
  claim @tokens_of_text.size == @texts.size
  claim every id, text in @texts { @text_ids.get(text) == id }
  claim every text, id in @text_ids { id < @texts.size and @texts[id] == text }
  claim are_numbered(@token_ids) and @token_ids.get(:placeholder) == placeholder_id
  claim every id, text in @texts {
    id < @tokens_of_text.size
      and stand_for(@tokens_of_text[id], words.tokens(text, @tags), @token_ids)
  }
  claim every id, text in @texts {
    id < @tokens_of_text.size and tell_of_words(@tokens_of_text[id], text, @tags)
  }

pub fn Corpus.new(take tags: TagList) -> Corpus {
  claim result.texts.is_empty() and identical(result.tags, old tags)

  Corpus { tags }
}

// Adds a text, unless it's there already, and returns its id.
pub fn Corpus.add(edit self, text: Str) -> TextId {
  claim @texts == if (old @texts).has(text) { old @texts } else { old @texts + [text] }
  claim result < @texts.size and @texts[result] == text
  claim identical(@tags, old @tags)

  if @find(text) is some(known) { return known }

  var tokens = List<TokenId>()
  spelled = words.tokens(text, @tags)
  for at, token in spelled {
    invariant are_numbered(@token_ids) and stand_for(tokens, spelled[..at], @token_ids)
    invariant every key, known in old @token_ids { @token_ids.get(key) == known }

    unused_id = @token_ids.size
    tokens.push(@token_ids.get_or_insert(token, unused_id))
  }

  prove tell_of_words(tokens, text, @tags)
  id = @tokens_of_text.size
  @texts = proof_only(@texts + [text])
  @text_ids[text] = id
  @tokens_of_text.push(tokens)
  id
}

// Returns the id of exactly this text.
pub fn Corpus.find(self, text: Str) -> TextId? {
  claim if result is some(id) { id < @texts.size }
  claim every id, other in @texts { (other == text) == (result == id) }

  @text_ids.get(text)
}

pub fn Corpus.has_word(self, text: TextId) -> Bool {
  proved require text < @texts.size
  claim result == (grammar.word_count(@texts[text], @tags.entries) != 0)

  @tokens_of_text[text].any(token => token != placeholder_id)
}

// Returns how many ids `tokens_of` can give. The last is for words that no text has.
pub fn Corpus.token_id_count(self) -> Size { @token_ids.size + 1 }

// Returns the tokens of any text, ready to be compared with those of the texts that were added.
pub fn Corpus.tokens_of(self, text: Str) -> List<TokenId> {
  claim every id, other in @texts {
    other == text
      or likeness.score(text, other, @tags) == likeness.percent(result, @tokens_of_text[id])
  } by {
    likeness.only_equality_matters(
      words.tokens(text, @tags),
      words.tokens(other, @tags),
      result,
      @tokens_of_text[id],
    )
  }

  // Words that no text has can share an id, since they're only compared with words that one has.
  words.tokens(text, @tags).map(token => @token_ids.get(token) else @token_ids.size)
}
