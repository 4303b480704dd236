// Splits a line into the words that are counted and compared.

import unicode
import extra/ucd/breaks
import ./placeholders

// A word is kept without its case and with its accents composed, so that only its spelling counts.
// A placeholder is opaque: the letters inside it are never counted, nor compared with a word.
pub type Token = word(Text) | placeholder

// Returns a text's words and placeholders in order, without its spaces and punctuation.
pub fn tokens(text: Str) -> List<Token> {
  var found = List<Token>()
  for piece in placeholders.split(text) {
    match piece {
      :placeholder(_) => found.push(:placeholder)
      :prose(prose) => {
        for word in words_in(prose) { found.push(:word(unicode.fold_simple(unicode.nfc(word)))) }
      }
    }
  }

  found
}

// Returns how many words a translator is paid for.
pub fn count(text: Str) -> Size { tokens(text).count(token => token is :word(_)) }

// Unicode's rules break "e-post" at its hyphen, but translators count it as one word.
fn words_in(prose: Str) -> List<Str> {
  var found = List<Str>(), start = 0, end = 0
  for part in breaks.words(prose) {
    is_continued = not found.is_empty() and is_hyphen(prose[end..part.offset])
    if is_continued { _ = found.pop() } else { start = part.offset }
    end = part.offset + part.text.size
    found.push(prose[start..end])
  }

  found
}

fn is_hyphen(gap: Str) -> Bool { gap is "-" | "\u{2010}" | "\u{2011}" }
