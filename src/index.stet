// Finds the texts that are near a given one, without comparing it with them all.

import ./similarity { Score, TokenId }
import ./words { Token }

// Texts are numbered from 0, in the order that they were first added.
pub type TextId = Size

pub data Hit { text: TextId, score: Score }

pub type Index {
  text_ids: Map<Text, TextId> = Map(),
  token_ids: Map<Token, TokenId> = Map(),
  tokens_of_text: List<List<TokenId>> = [],
  texts_with_token: List<List<TextId>> = [],
}

pub fn Index.new() -> Index { Index {} }

// Adds a text, unless it's there already, and returns its id.
pub fn Index.add(edit self, text: Str) -> TextId {
  if @find(text) is some(known) { return known }

  id = @tokens_of_text.size
  var tokens = List<TokenId>()
  for token in words.tokens(text) {
    unused_id = @token_ids.size
    token_id = @token_ids.get_or_insert(token, unused_id)
    if token_id == unused_id { @texts_with_token.push([]) }
    if @texts_with_token[token_id].last() != id { @texts_with_token[token_id].push(id) }
    tokens.push(token_id)
  }

  @text_ids[text] = id
  @tokens_of_text.push(tokens)
  id
}

// Returns the id of exactly this text.
pub fn Index.find(self, text: Str) -> TextId? { @text_ids.get(text) }

// Returns all the other texts that are near this one, in no particular order.
pub fn Index.near(self, text: Str) -> List<Hit> {
  // Words that no text has can share an id, since they're only compared with words that one has.
  tokens: List<TokenId> =
    words.tokens(text).map(token => @token_ids.get(token) else @token_ids.size)

  var hits = List<Hit>(), is_seen = List.filled(@tokens_of_text.size, false)
  if @find(text) is some(itself) { is_seen[itself] = true }

  // A near text lacks at most `max_edits` of the tokens, so it has one of any group that's larger.
  // The rarest tokens make the group that leads to the fewest texts.
  by_rarity = tokens.sorted_by(token => @texts_with(token).size)
  for token in by_rarity.first_items(similarity.max_edits(tokens.size) + 1) {
    for candidate in @texts_with(token) {
      if replace(edit is_seen[candidate], true) { continue }
      score = similarity.grade(tokens, @tokens_of_text[candidate]) else continue
      hits.push(Hit { text: candidate, score })
    }
  }

  hits
}

fn Index.texts_with(self, token: TokenId) -> [TextId] {
  if token < @texts_with_token.size { @texts_with_token[token][..] } else { [] }
}
