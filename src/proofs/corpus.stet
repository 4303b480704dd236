// What a Corpus knows about the ids of its tokens.

part of corpus

// No two tokens share an id, and the next id is free.
spec fn are_numbered(token_ids: Map<Token, TokenId>) -> Bool {
  every token, id in token_ids {
    id < token_ids.size and every other, other_id in token_ids {
      if id == other_id { token == other }
    }
  }
}

spec fn stand_for(ids: [TokenId], tokens: [Token], token_ids: Map<Token, TokenId>) -> Bool {
  ids.size == tokens.size and every at, token in tokens { token_ids.get(token) == ids[at] }
}

// The ids show whether the text has a word.
spec fn tell_of_words(ids: [TokenId], text: Str, tags: TagList) -> Bool {
  (any id in ids { id != placeholder_id }) == (grammar.word_count(text, tags.entries) != 0)
}
