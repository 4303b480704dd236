// The stages of the proof that a text has something to read just if a letter, a digit or a
// placeholder in braces stands outside its tags.

part of reading

spec fn is_readable_from(text: [u8], tags: [Tag], at: Int) -> Bool {
  decreases text.size - at

  if not 0 <= at < text.size { return false }
  if grammar.tag_end(text, at, tags) is some(end) { return is_readable_from(text, tags, end) }
  is_readable_at(text, at) or is_readable_from(text, tags, at + 1)
}

spec fn is_readable_at(text: [u8], at: Int) -> Bool {
  has_letter_or_digit_at(text, at) or has_braces_at(text, at)
}

spec fn has_letter_or_digit_at(text: [u8], at: Int) -> Bool {
  text.decode_char(at) is some((c, _)) and grammar.is_letter_or_digit(c)
}

spec fn has_braces_at(text: [u8], at: Int) -> Bool {
  text.get(at) == '{' and grammar.placeholder_end(text, at) is not none
}

proof fn stretches_are_read_in_turn(text: [u8], tags: [Tag], start: Int, at: Int) {
  require is_utf8(text) and 0 <= start <= at <= text.size and markup.is_edge(text, start)
  decreases text.size - at
  claim (any stretch in grammar.stretches_from(text, tags, start, at) {
    stretch.has_something_to_read()
  }) == (is_readable_from(text, tags, at) or any i in start..at { is_readable_at(text, i) })

  if at == text.size {
    stretch_is_read_in_place(text, start, at)
  } else if grammar.tag_end(text, at, tags) is some(end) {
    stretch_is_read_in_place(text, start, at)
    stretches_are_read_in_turn(text, tags, end, end)
  } else {
    stretches_are_read_in_turn(text, tags, start, at + 1)
  }
}

proof fn stretch_is_read_in_place(text: [u8], from: Int, to: Int) {
  require is_utf8(text)
    and 0 <= from <= to <= text.size
    and markup.is_edge(text, from)
    and markup.is_edge(text, to)
  claim grammar.Stretch { text: text[from..to], kind: none }.has_something_to_read()
    == any at in from..to { is_readable_at(text, at) }

  alone = text[from..to]
  prove every at in from..to { is_readable_at(text, at) == is_readable_at(alone, at - from) } by {
    markup.no_placeholder_crosses_an_edge(text, from, at, to)
  }

  first_letter_starts_a_word(grammar.chars_of(alone), grammar.chars_of(alone).size)
  letters_are_found_by_byte(alone)
  placeholders_are_found_by_byte(alone, 0, 0)
}

proof fn first_letter_starts_a_word(chars: [Char], done: Int) {
  require 0 <= done <= chars.size
  decreases done
  claim (any at in 0..done { grammar.starts_word(chars, at) })
    == any at in 0..done { grammar.is_letter_or_digit(chars[at]) }
  claim if grammar.is_in_word(chars, done - 1) or grammar.is_in_word(chars, done - 2) {
    any at in 0..done { grammar.is_letter_or_digit(chars[at]) }
  }

  if done > 0 { first_letter_starts_a_word(chars, done - 1) }
}

proof fn letters_are_found_by_byte(text: [u8]) {
  require is_utf8(text)
  decreases text.size
  claim (any c in grammar.chars_of(text) { grammar.is_letter_or_digit(c) })
    == any at in 0..text.size { has_letter_or_digit_at(text, at) }

  if text.size > 0 {
    utf8_rest(text)
    width = utf8_width(text[0])
    rest = text[width..]
    letters_are_found_by_byte(rest)
    prove text.decode_char(0) is some((c, _)) and Int(c) == utf8_point(text, 0)
    prove every at in width..text.size {
      has_letter_or_digit_at(text, at) == has_letter_or_digit_at(rest, at - width)
    }
  }
}

proof fn placeholders_are_found_by_byte(text: [u8], start: Int, at: Int) {
  require 0 <= start <= at <= text.size
  decreases text.size - at
  claim if markup.placeholders_from(text, true, start, at).size > 0 {
    any i in at..text.size { is_readable_at(text, i) }
  } else {
    every i in at..text.size { not has_braces_at(text, i) }
  }

  if grammar.placeholder_end(text, at) is some(end) {
    prove has_braces_at(text, at) or has_letter_or_digit_at(text, end - 1)
  } else if at < text.size {
    is_doubled = text[at] == '%' and text.get(at + 1) == '%'
    placeholders_are_found_by_byte(text, start, if is_doubled { at + 2 } else { at + 1 })
  }
}
