// Tells whether a text gives the player anything to read. Every earlier translation comes here, so
// this stops at the first thing that it finds, where `words.tokens` would read the whole text.

part proofs/reading

import unicode
import ./grammar
import ./markup { Tag, TagList }
import ./placeholders

// Returns true if a text has a word or a placeholder outside its tags.
pub fn has_something_to_read(text: Str, tags: TagList) -> Bool {
  claim result == grammar.has_something_to_read(text, tags.entries)

  proof stretches_are_read_in_turn(text, tags.entries, 0, 0)
  var at = 0
  while at < text.size {
    invariant 0 <= at <= text.size and not grammar.is_within_braces(text, at)
    invariant is_readable_from(text, tags.entries, at) == is_readable_from(text, tags.entries, 0)

    // printf's placeholders all end in a letter, so they're found as words are.
    if is_letter_or_digit(text, at) { return true }
    if text[at] == '{' and placeholders.braces_end(text, at) is not none { return true }
    at = if text[at] == '<' and markup.tag_end(text, at, tags) is some(end) { end } else { at + 1 }
  }

  false
}

fn is_letter_or_digit(text: [u8], at: Size) -> Bool {
  text.decode_char(at) is some((c, _)) and (unicode.is_letter(c) or unicode.is_digit(c))
}
