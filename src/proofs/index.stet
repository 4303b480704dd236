// What an Index knows about its lists of texts, and the stages of its search.

part of index

spec fn are_listed(tokens_of_text: [List<TokenId>], texts_with_token: [List<TextId>]) -> Bool {
  every text, tokens in tokens_of_text { is_listed(text, tokens, texts_with_token) }
}

// The text can be found from each of its tokens.
spec fn is_listed(text: Int, tokens: [TokenId], texts_with_token: [List<TextId>]) -> Bool {
  every token in tokens {
    token < texts_with_token.size and any id in texts_with_token[token] { id == text }
  }
}

spec fn are_below(count: Int, texts_with_token: [List<TextId>]) -> Bool {
  every ids in texts_with_token {
    every id in ids { id < count }
  }
}

spec fn Index.has_graded(self, is_seen: [Bool], text: Str, hits: [Hit]) -> Bool {
  is_seen.size == @corpus.texts.size
    and (every hit in hits { @is_graded(hit, text) })
    and every id, other in @corpus.texts {
      if is_seen[id] { @is_covered(id, text, hits) } else { other != text }
    }
}

spec fn Index.has_seen_all_with(
  self,
  tokens: [TokenId],
  is_seen: [Bool],
  is_wanted: [Bool],
) -> Bool {
  every id, ids in @corpus.tokens_of_text {
    is_seen.get(id) == true
      or not @coverage.serves(id, is_wanted)
      or every token in tokens { not ids.has(token) }
  }
}
