// Says what placeholders, tags and words are, for the claims. It calls none of the code that finds
// them.

import unicode
import ./markup { Tag, TagKind }

pub spec type Part = prose(List<u8>) | placeholder(List<u8>)

// text[start..end] is a pair of braces, with no other braces or whitespace inside.
pub spec fn is_in_braces(text: [u8], start: Int, end: Int) -> Bool {
  0 <= start < end - 1 < text.size
    and text[start] == '{'
    and text[end - 1] == '}'
    and every at in start + 1..end - 1 { not ends_braces(text, at) }
}

spec fn ends_braces(text: [u8], at: Int) -> Bool {
  require 0 <= at < text.size

  text[at] is '{' | '}' or (utf8_whole(text, at) and char_of(utf8_point(text, at)).is_space())
}

spec fn is_option(byte: u8) -> Bool { byte is '0'..='9' | '$' | '-' | '+' | '#' | '.' | '*' }
spec fn is_length(byte: u8) -> Bool { byte is 'h' | 'l' | 'L' | 'j' | 'z' | 't' }

spec fn is_conversion(byte: u8) -> Bool {
  byte is 'c'..='g' | 'E'..='G' | 'i' | 'o' | 's' | 'u' | 'x' | 'X'
}

// text[start..end] is a %, any options, any lengths and a conversion, as in %-5ld.
pub spec fn is_for_printf(text: [u8], start: Int, end: Int) -> Bool {
  0 <= start < end - 1 < text.size
    and text[start] == '%'
    and is_conversion(text[end - 1])
    and every at in start + 1..end - 1 {
      is_length(text[at]) or (is_option(text[at]) and not is_length(text[at - 1]))
    }
}

pub spec fn is_placeholder(text: [u8], start: Int, end: Int) -> Bool {
  is_in_braces(text, start, end) or is_for_printf(text, start, end)
}

pub spec fn placeholder_end(text: [u8], start: Int) -> Int? {
  claim if result is some(end) { is_placeholder(text, start, end) }
  claim if result is none {
    every end in 0..text.size + 1 { not is_placeholder(text, start, end) }
  }

  range_list(0, text.size + 1).find_where(end => is_placeholder(text, start, end))
}

// A text's placeholders and the prose between them, read from left to right.
pub spec fn parts_of(text: [u8], is_printf: Bool) -> [Part] { parts_from(text, is_printf, 0, 0) }

// The parts that follow a placeholder which ended at `start`, if there's only prose up to `at`.
pub spec fn parts_from(text: [u8], is_printf: Bool, start: Int, at: Int) -> [Part] {
  require 0 <= start <= at <= text.size
  decreases text.size - at
  claim every part in result {
    if part is :placeholder(found) {
      found.size > 0 and every byte in found { text.has(byte) }
    }
  }

  prose: [Part] = if start < at { [:prose(text[start..at])] } else { [] }
  if at == text.size { return prose }

  follows_number = at > 0 and (text[at - 1] is '0'..='9' or (at == start and text[at - 1] == '}'))
  is_percent_sign = text[at] == '%' and follows_number and not is_printf
  if not is_percent_sign and placeholder_end(text, at) is some(end) {
    return prose + [:placeholder(text[at..end])] + parts_from(text, is_printf, end, end)
  }

  is_doubled = text[at] == '%' and text.get(at + 1) == '%'
  parts_from(text, is_printf, start, if is_doubled { at + 2 } else { at + 1 })
}

pub spec fn placeholders_in(text: [u8], is_printf: Bool) -> [[u8]] {
  placeholders_among(parts_of(text, is_printf))
}

pub spec fn placeholders_among(parts: [Part]) -> [[u8]] {
  parts.filter_map(part => if part is :placeholder(found) { some(found) } else { none })
}

// How many times a text has this brace where it isn't part of a placeholder.
pub spec fn loose_count(brace: u8, text: [u8], is_printf: Bool) -> Int {
  parts_of(text, is_printf).sum(part => part.loose_count(brace))
}

pub spec fn Part.loose_count(self, brace: u8) -> Int {
  if self is :prose(prose) { prose.count(byte => byte == brace) } else { 0 }
}

// A source is formatted with printf if it has %%, or a placeholder that can't be a percent sign.
pub spec fn uses_printf(source: [u8]) -> Bool {
  source.contains("%%") or any found in placeholders_in(source, false) {
    found.starts_with("%") or holds_one_for_printf(found)
  }
}

// There's a printf placeholder in it with no colon before it, as in {color=%s} but not {start:%F}.
pub spec fn holds_one_for_printf(braces: [u8]) -> Bool {
  any start in 0..braces.size {
    braces[start] == '%'
      and not braces[..start].has(':')
      and placeholder_end(braces, start) is not none
  }
}

// Reading on from `at`, there's a % that's neither half of a %% nor part of a placeholder.
pub spec fn has_stray_percent(text: [u8], at: Int) -> Bool {
  decreases text.size - at

  if not 0 <= at < text.size { return false }
  if placeholder_end(text, at) is some(end) { return has_stray_percent(text, end) }
  if text[at] != '%' { return has_stray_percent(text, at + 1) }
  text.get(at + 1) != '%' or has_stray_percent(text, at + 2)
}

// printf knows nothing of braces, and tries to fill in a value at every % that isn't doubled.
// From `at` on, it finds one of these placeholders each time.
pub spec fn printf_fills_only(known: [[u8]], text: [u8], at: Int) -> Bool {
  decreases text.size - at

  if not 0 <= at < text.size { return true }
  if text[at] != '%' { return printf_fills_only(known, text, at + 1) }
  if text.get(at + 1) == '%' { return printf_fills_only(known, text, at + 2) }
  placeholder_end(text, at) is some(end)
    and known.has(text[at..end])
    and printf_fills_only(known, text, end)
}

// The unnamed placeholders that printf finds from `at` on, in order, inside braces or outside.
pub spec fn filled_in_turn(text: [u8], at: Int) -> [[u8]] {
  decreases text.size - at

  if not 0 <= at < text.size { return [] }
  if text[at] != '%' { return filled_in_turn(text, at + 1) }
  if text.get(at + 1) == '%' { return filled_in_turn(text, at + 2) }
  end = placeholder_end(text, at) else return filled_in_turn(text, at + 1)
  if text[at..end].has('$') { return filled_in_turn(text, end) }
  [text[at..end]] + filled_in_turn(text, end)
}

// It has no name or number, as in %d, {} and {:>3}, or printf finds such a one in it, as in {%d}.
pub spec fn is_unnamed(placeholder: [u8], is_printf: Bool) -> Bool {
  (placeholder.starts_with("%") and not placeholder.has('$'))
    or placeholder == `{}`
    or placeholder.starts_with(`{:`)
    or (is_printf
      and placeholder.strip_prefix(`{`) is some(inside)
      and any found in placeholders_in(inside, true) { not found.has('$') })
}

pub spec fn is_tag_name(name: [u8]) -> Bool {
  name.size > 0 and every byte in name { byte is 'a'..='z' | 'A'..='Z' | '0'..='9' | '-' | '_' }
}

pub spec fn kind_named(name: [u8], tags: [Tag]) -> TagKind? {
  tags[try tags.find_where(tag => tag.name.bytes == name)].kind
}

// It's a < or a > that doesn't belong to a placeholder. Only one in braces can hold those.
pub spec fn is_bracket(text: [u8], at: Int) -> Bool {
  0 <= at < text.size and text[at] is '<' | '>' and not is_within_braces(text, at)
}

pub spec fn is_within_braces(text: [u8], at: Int) -> Bool {
  any start in 0..at {
    any end in at + 1..text.size + 1 { is_in_braces(text, start, end) }
  }
}

// text[start..end] goes from a < to a >, with no other bracket between them.
pub spec fn is_in_brackets(text: [u8], start: Int, end: Int) -> Bool {
  start < end
    and is_bracket(text, start)
    and text[start] == '<'
    and is_bracket(text, end - 1)
    and text[end - 1] == '>'
    and every at in start + 1..end - 1 { not is_bracket(text, at) }
}

// What follows the < or </, up to a >, a space, a = or a /.
pub spec fn name_in(tag: [u8]) -> [u8] {
  rest = tag.strip_prefix("</") else tag.strip_prefix("<") else tag
  rest[..rest.find_where(byte => byte is '>' | ' ' | '=' | '/') else rest.size]
}

// A tag is a pair of brackets with a listed name.
pub spec fn tag_end(text: [u8], start: Int, tags: [Tag]) -> Int? {
  claim if result is some(end) { start < end <= text.size }

  end = try range_list(0, text.size + 1).find_where(end => is_in_brackets(text, start, end))
  if kind_named(name_in(text[start..end]), tags) is none { none } else { end }
}

// One whole tag, or if it has no kind, the ordinary text between tags.
pub spec data Stretch { text: List<u8>, kind: TagKind? }

pub spec fn stretches_of(text: [u8], tags: [Tag]) -> [Stretch] { stretches_from(text, tags, 0, 0) }

// The stretches that follow a tag which ended at `start`, if no other begins before `at`.
pub spec fn stretches_from(text: [u8], tags: [Tag], start: Int, at: Int) -> [Stretch] {
  require 0 <= start <= at <= text.size
  decreases text.size - at

  ordinary = Stretch { text: text[start..at], kind: none }
  if at == text.size { return [ordinary] }
  end = tag_end(text, at, tags) else return stretches_from(text, tags, start, at + 1)
  tag = Stretch { text: text[at..end], kind: kind_named(name_in(text[at..end]), tags) }
  [ordinary, tag] + stretches_from(text, tags, end, end)
}

pub spec fn tags_in(text: [u8], kind: TagKind, tags: [Tag]) -> [[u8]] {
  tags_among(stretches_of(text, tags), kind)
}

pub spec fn tags_among(stretches: [Stretch], kind: TagKind) -> [[u8]] {
  stretches.filter_map(stretch => if stretch.kind == kind { some(stretch.text) } else { none })
}

// Outside its tags, a text has a word or a placeholder. Whether it's formatted with printf makes no
// difference, since a percent sign follows a word or a placeholder.
pub spec fn has_something_to_read(text: [u8], tags: [Tag]) -> Bool {
  opaque

  any stretch in stretches_of(text, tags) { stretch.has_something_to_read() }
}

pub spec fn Stretch.has_something_to_read(self) -> Bool {
  @kind is none and (words_in(@text) > 0 or placeholders_in(@text, true).size > 0)
}

// With these names open, each closing tag has the name of the latest, and none is left open.
pub spec fn nest_within(open: [[u8]], styles: [[u8]]) -> Bool {
  decreases styles.size

  first = styles.first() else return open.is_empty()
  if not first.starts_with("</") { return nest_within(open + [name_in(first)], styles[1..]) }
  open.last() == name_in(first) and nest_within(open[..open.size - 1], styles[1..])
}

// How a source is read for its words and its score.
pub spec fn parts_read(source: [u8], tags: [Tag]) -> [Part] {
  stretches_of(source, tags).flat_map(stretch => stretch.parts(uses_printf(source)))
}

pub spec fn Stretch.parts(self, is_printf: Bool) -> [Part] {
  match @kind {
    none => parts_of(@text, is_printf)
    some(:style) => []
    some(:icon) => [:placeholder(@text)]
    some(:break) => [:prose([' '])]
  }
}

pub spec fn word_count(source: [u8], tags: [Tag]) -> Int {
  words_from([], parts_read(source, tags))
}

// The words in some prose and the parts after it. Prose runs on up to the next placeholder.
pub spec fn words_from(prose: [u8], parts: [Part]) -> Int {
  decreases parts.size

  first = parts.first() else return words_in(prose)
  match first {
    :prose(more) => words_from(prose + more, parts[1..])
    :placeholder(_) => words_in(prose) + words_from([], parts[1..])
  }
}

pub spec fn words_in(prose: [u8]) -> Int {
  chars = chars_of(prose)
  range_list(0, chars.size).count(at => starts_word(chars, at))
}

// A letter or a digit starts a word, unless it follows one, directly or after a mark that joins.
pub spec fn starts_word(chars: [Char], at: Int) -> Bool {
  0 <= at < chars.size
    and is_letter_or_digit(chars[at])
    and not is_in_word(chars, at - 1)
    and not (at >= 2
      and is_in_word(chars, at - 2)
      and joins(chars[at - 2], chars[at - 1], chars[at]))
}

// It's a letter or a digit, or an accent on one.
pub spec fn is_in_word(chars: [Char], at: Int) -> Bool {
  if not 0 <= at < chars.size { return false }
  is_letter_or_digit(chars[at])
    or (unicode.category(chars[at]) is :nonspacing_mark | :spacing_mark
      and is_in_word(chars, at - 1))
}

pub spec fn is_letter_or_digit(c: Char) -> Bool { unicode.is_letter(c) or unicode.is_digit(c) }

spec fn joins(left: Char, mark: Char, right: Char) -> Bool {
  is_hyphen = mark is '-' | '\u{ad}' | '\u{2010}' | '\u{2011}'
  is_apostrophe = mark is '\'' | '’'
  is_decimal_comma = mark == ',' and left is '0'..='9' and right is '0'..='9'
  is_hyphen or is_apostrophe or is_decimal_comma or mark is ':' | '.' | '_'
}

pub spec fn chars_of(text: [u8]) -> [Char] { utf8_chars(text).map(point => char_of(point)) }

spec fn char_of(point: Int) -> Char {
  if 0 <= point < 0x11_0000 { Char.of(u32(point)) else ' ' } else { ' ' }
}
