// Splits a line into the words that are counted and compared.

import unicode
import ./placeholders

// A word is kept without its case and with its accents composed, so that only its spelling counts.
// A placeholder is opaque: the letters inside it are never counted, nor compared with a word.
pub type Token = word(Text) | placeholder

// Returns a source text's words and placeholders in order, without its spaces and punctuation.
pub fn tokens(text: Str) -> List<Token> {
  var found = List<Token>()
  for piece in placeholders.split(text, placeholders.formatting_of(text)) {
    match piece {
      :placeholder(_) => found.push(:placeholder)
      :prose(prose) => {
        for word in words_in(prose) { found.push(:word(unicode.fold_simple(unicode.nfc(word)))) }
      }
    }
  }

  found
}

// Returns how many words a translator is paid for.
pub fn count(text: Str) -> Size { tokens(text).count(token => token is :word(_)) }

// A word is a run of letters and digits, or several that are joined by single marks.
fn words_in(prose: Str) -> List<Str> {
  var found = List<Str>(), start = 0, end = 0
  for (at, c) in unicode.char_indices(prose) {
    is_in_word = start < end and end == at
    if not (unicode.is_letter(c) or unicode.is_digit(c) or (is_in_word and is_accent(c))) {
      continue
    }

    if start == end {
      start = at
    } else if not is_in_word and not is_joint(prose, end, at) {
      found.push(prose[start..end])
      start = at
    }

    end = at + c.utf8_size()
  }

  if start < end { found.push(prose[start..end]) }
  found
}

fn is_accent(c: Char) -> Bool { unicode.category(c) is :nonspacing_mark | :spacing_mark }

// Returns true if the gap between two runs leaves them one word, as in "e-post", "EU:s" and "3,5".
fn is_joint(prose: Str, gap_start: Size, gap_end: Size) -> Bool {
  match prose[gap_start..gap_end] {
    "-" | "\u{ad}" | "\u{2010}" | "\u{2011}" | "'" | "’" | ":" | "." | "_" => true
    "," => prose[gap_start - 1].is_digit() and prose[gap_end].is_digit()
    else => false
  }
}
