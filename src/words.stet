// Splits a line into the words that are counted and compared.

import unicode
import ./grammar
import ./markup { TagList }
import ./placeholders { Piece }

// A word is kept without its case, with its accents composed and with its marks made plain, so that
// only its spelling counts.
// A placeholder is opaque: the letters inside it are never counted, nor compared with a word.
pub type Token = word(Text) | placeholder

// Returns a source text's words and placeholders in order, without its spaces and punctuation.
pub fn tokens(text: Str, tags: TagList) -> List<Token> {
  spec parts = grammar.parts_read(text, tags.entries)
  claim result.count(token => token is :word(_)) == grammar.word_count(text, tags.entries)
  claim result.count(token => token is :placeholder) == grammar.placeholders_among(parts).size

  // A word can go on past a style tag, so prose is gathered up to the next placeholder.
  var found = List<Token>(), prose = ""
  for at, piece in pieces_read(text, tags) {
    invariant found.count(token => token is :word(_)) + grammar.words_from(prose, parts[at..])
      == grammar.word_count(text, tags.entries)
    invariant found.count(token => token is :placeholder)
      == grammar.placeholders_among(parts[..at]).size

    match piece {
      :prose(more) => prose.add(more)
      :placeholder(_) => {
        add_words(edit found, prose)
        prose.clear()
        found.push(:placeholder)
      }
    }
  }

  add_words(edit found, prose)
  found
}

// The game fills in placeholders first. So the whole text decides what a % is, and what stands on
// the two sides of a tag never joins into a placeholder.
fn pieces_read(text: Str, tags: TagList) -> List<Piece> {
  claim result.map(piece => piece.part()) == grammar.parts_read(text, tags.entries)

  formatting = placeholders.formatting_of(text)
  var pieces = List<Piece>()
  for span in markup.split(text, tags) {
    match span.kind {
      none => pieces.append(placeholders.split(span.text, formatting))
      some(:style) => {}
      some(:icon) => pieces.push(:placeholder(span.text))
      some(:break) => pieces.push(:prose(" "))
    }
  }

  pieces
}

fn add_words(edit found: List<Token>, prose: Str) {
  claim found.count(token => token is :word(_))
    == (old found).count(token => token is :word(_)) + grammar.words_in(prose)
  claim found.count(token => token is :placeholder)
    == (old found).count(token => token is :placeholder)

  for done, word in words_in(prose) {
    invariant found.count(token => token is :word(_))
      == (old found).count(token => token is :word(_)) + done

    found.push(:word(unicode.fold_simple(unicode.nfc(with_plain_marks(word)))))
  }
}

// Drops soft hyphens, and writes the marks that a reader can hardly tell apart in one way.
fn with_plain_marks(word: Str) -> Text {
  var plain = ""
  for c in word.chars {
    match c {
      '\u{ad}' => {}
      '\u{2010}' | '\u{2011}' => plain.push('-')
      '’' => plain.push('\'')
      else => plain.push_char(c)
    }
  }

  plain
}

// Returns how many words a translator is paid for.
pub fn count(text: Str, tags: TagList) -> Size {
  claim result == grammar.word_count(text, tags.entries)

  tokens(text, tags).count(token => token is :word(_))
}

// A word is a run of letters and digits, or several that are joined by single marks.
fn words_in(prose: Str) -> List<Str> {
  claim result.size == grammar.words_in(prose)

  spec chars = prose.char_list()
  prove grammar.chars_of(prose) == chars
  spec var done = 0
  var found = List<Str>(), start = 0, end = 0, at = 0
  var second_last: Char = ' ', last: Char = ' '
  for c in prose.chars {
    invariant 0 <= done <= chars.size and _rest.chars.remaining() == chars[done..]
    invariant 0 <= start <= end <= at and done <= at and (start < end or end == 0)
    invariant if done >= 1 { last == chars[done - 1] }
    invariant if done >= 2 { second_last == chars[done - 2] }
    invariant grammar.is_in_word(chars, done - 1) == (start < end and end == at)
    invariant (grammar.is_in_word(chars, done - 2) and end != at)
      == (start < end and end + last.utf8_size() == at)
    invariant found.size + Int(start < end)
      == range_list(0, done).count(i => grammar.starts_word(chars, i))

    is_in_word = start < end and end == at
    if unicode.is_letter(c) or unicode.is_digit(c) or (is_in_word and is_accent(c)) {
      if start == end {
        start = at
      } else if not is_in_word
          and not (end + last.utf8_size() == at and is_joint(second_last, last, c)) {
        found.push(prose[start..end])
        start = at
      }

      end = at + c.utf8_size()
    }

    (second_last, last) = (last, c)
    at += c.utf8_size()
    spec done += 1
  }

  if start < end { found.push(prose[start..end]) }
  found
}

fn is_accent(c: Char) -> Bool { unicode.category(c) is :nonspacing_mark | :spacing_mark }

// Returns true if a mark between two runs leaves them one word, as in "e-post", "EU:s" and "3,5".
fn is_joint(left: Char, mark: Char, right: Char) -> Bool {
  match mark {
    '-' | '\u{ad}' | '\u{2010}' | '\u{2011}' | '\'' | '’' | ':' | '.' | '_' => true
    ',' => left.is_digit() and right.is_digit()
    else => false
  }
}
