// Finds the placeholders that the game replaces with names and numbers, such as {name} and %d.

part proofs/placeholders

import ./grammar

// A stretch of a line, which is either text for a translator or one whole placeholder.
pub type Piece = prose(Str) | placeholder(Str)

pub spec fn Piece.part(self) -> grammar.Part {
  match self {
    :prose(text) => :prose(text.bytes)
    :placeholder(text) => :placeholder(text.bytes)
  }
}

// Whether the game formats a line with printf. In a plain line, a % directly after a digit or a
// placeholder in braces is a percent sign, as in "10%ige". Any other % is read alike in both.
pub type Formatting = plain | printf

// printf also has a space as a flag, but that would find a placeholder in "50% skada".
const printf_options = ascii_set("0123456789$-+#.*")
const printf_lengths = ascii_set("hlLjzt")
const printf_conversions = ascii_set("diuoxXfFeEgGcs")

// A source decides this for its translations too, since a damaged one can't be trusted to.
pub fn formatting_of(source: Str) -> Formatting {
  claim (result == :printf) == grammar.uses_printf(source)

  if not source.has('%') { return :plain }
  is_printf = source.contains("%%") or list(source, :plain).any(found => marks_printf(found))
  if is_printf { :printf } else { :plain }
}

// Returns true for %s and {color=%s}. After a colon, a % is the braces' own, as in {start:%F}.
fn marks_printf(placeholder: Str) -> Bool {
  claim result == (placeholder.starts_with("%") or grammar.holds_one_for_printf(placeholder))

  if placeholder.starts_with("%") { return true }
  for at in 0..placeholder.find_or_end(':') {
    if placeholder[at] == '%' and placeholder_end(placeholder, at) is not none { return true }
  }

  false
}

// Splits a text into its placeholders and the prose between them.
pub fn split(text: Str, formatting: Formatting) -> List<Piece> {
  spec is_printf = formatting == :printf
  claim result.map(piece => piece.part()) == grammar.parts_of(text, is_printf)

  var pieces = List<Piece>(), prose_start = 0, at = 0
  while at < text.size {
    invariant pieces.map(piece => piece.part())
        + grammar.parts_from(text, is_printf, prose_start, at)
      == grammar.parts_of(text, is_printf)

    if text[at] is not '{' | '%' {
      at += 1
    } else if placeholder_end(text, at) is some(end)
        and not (formatting == :plain and is_percent_sign(text, at, prose_start)) {
      if prose_start < at { pieces.push(:prose(text[prose_start..at])) }
      pieces.push(:placeholder(text[at..end]))
      (prose_start, at) = (end, end)
    } else {
      at += if text[at] == '%' and text.get(at + 1) == '%' { 2 } else { 1 }
    }
  }

  if prose_start < text.size { pieces.push(:prose(text[prose_start..])) }
  pieces
}

// `prose_start` is where the last placeholder ended, which tells its brace from a loose one.
fn is_percent_sign(text: [u8], at: Size, prose_start: Size) -> Bool {
  if at == 0 or text[at] != '%' { return false }
  text[at - 1].is_digit() or (text[at - 1] == '}' and at == prose_start)
}

fn placeholder_end(text: [u8], start: Size) -> Size? {
  claim result == grammar.placeholder_end(text, start)

  match text[start] {
    '{' => braces_end(text, start)
    '%' => printf_end(text, start)
    else => none
  }
}

// Returns where the placeholder ends, if the { at `start` begins one.
pub fn braces_end(text: [u8], start: Size) -> Size? {
  proved require text.get(start) == '{'
  claim if result is some(end) { grammar.is_in_braces(text, start, end) }
  claim if result is none {
    every end in 0..text.size + 1 { not grammar.is_in_braces(text, start, end) }
  }

  for at in start + 1..text.size {
    if text[at] is '!'..='z' { continue }  // Names are mostly ASCII, which needs no decoding.
    if text[at] == '}' { return at + 1 }
    if text.decode_char(at) is some((c, _)) and (c == '{' or c.is_space()) { return none }
  }

  none
}

fn printf_end(text: [u8], start: Size) -> Size? {
  last = text.skip(text.skip(start + 1, printf_options), printf_lengths)
  if printf_conversions.has(try text.get(last)) { last + 1 } else { none }
}

// Returns true if a % in a printf line is neither half of a %% nor part of a placeholder. printf
// would still try to fill it in, as with the "% d" in "10% damage".
fn has_stray_percent(text: [u8]) -> Bool {
  claim result == grammar.has_stray_percent(text, 0)

  var at = 0
  while at < text.size {
    if placeholder_end(text, at) is some(end) {
      at = end
    } else if text[at] != '%' {
      at += 1
    } else if text.get(at + 1) == '%' {
      at += 2
    } else {
      return true
    }
  }

  false
}

// Returns a text's placeholders, in order.
pub fn list(text: Str, formatting: Formatting) -> List<Str> {
  claim result == grammar.placeholders_in(text, formatting == :printf)

  pieces = split(text, formatting)
  proof keeps_placeholders(pieces)
  pieces.filter_map(piece => if piece is :placeholder(found) { some(found) } else { none })
}

// Returns true for a placeholder with no name or number, which takes whichever value comes next.
pub fn is_unnamed(placeholder: Str, formatting: Formatting) -> Bool {
  claim result == grammar.is_unnamed(placeholder, formatting == :printf)

  if placeholder.starts_with("%") { return not placeholder.has('$') }
  if placeholder == `{}` or placeholder.starts_with(`{:`) { return true }

  // printf knows nothing of braces, so it takes the next value for {color=%s} too.
  formatting == :printf
    and placeholder.strip_prefix(`{`) is some(inside)
    and list(inside, :printf).any(found => not found.has('$'))
}

fn unnamed_among(placeholders: [Str], formatting: Formatting) -> List<Str> {
  spec bytes = placeholders.map(found => found.bytes)
  claim result == bytes.filter(found => grammar.is_unnamed(found, formatting == :printf))

  var unnamed = List<Str>()
  for placeholder in placeholders {
    if is_unnamed(placeholder, formatting) { unnamed.push(placeholder) }
  }

  unnamed
}

// Counts the braces of one kind that aren't part of any of the text's placeholders.
fn loose_count(brace: u8, text: [u8], placeholders: [Str]) -> Int {
  spec bytes = placeholders.map(found => found.bytes)
  claim every is_printf: Bool {
    if bytes == grammar.placeholders_in(text, is_printf) {
      result == grammar.loose_count(brace, text, is_printf)
    }
  } by {
    is_loose_or_in_a_placeholder(brace, text, is_printf, 0, 0)
  }

  var loose = text.count(byte => byte == brace)
  for at, placeholder in placeholders {
    invariant loose + bytes[..at].sum(found => found.count(byte => byte == brace))
      == text.count(byte => byte == brace)

    loose -= placeholder.bytes.count(byte => byte == brace)
  }

  loose
}

// Returns true if the game would fill in the same values in both texts. Grammar may call for a
// named placeholder to move or to be said twice, but unnamed ones have to keep their order.
pub fn agree(source: Str, target: Str) -> Bool {
  claim result == are_intact(source, target)

  formatting = formatting_of(source)
  if formatting == :printf and (has_stray_percent(source) or has_stray_percent(target)) {
    return false
  }

  (wanted, given) = (list(source, formatting), list(target, formatting))
  prove wanted.map(found => found.bytes) == grammar.placeholders_in(source, formatting == :printf)
  prove given.map(found => found.bytes) == grammar.placeholders_in(target, formatting == :printf)
  wanted.all(found => given.has(found))
    and given.all(found => wanted.has(found))
    and unnamed_among(wanted, formatting) == unnamed_among(given, formatting)
    and loose_count('{', source, wanted) == loose_count('{', target, given)
    and loose_count('}', source, wanted) == loose_count('}', target, given)
}

// No placeholder or loose brace is lost or made up, and the unnamed placeholders come in the same
// order. If the line is formatted with printf, neither text has a stray %.
pub spec fn are_intact(source: [u8], target: [u8]) -> Bool {
  is_printf = grammar.uses_printf(source)
  wanted = grammar.placeholders_in(source, is_printf)
  given = grammar.placeholders_in(target, is_printf)
  (every found in wanted { given.has(found) })
    and (every found in given { wanted.has(found) })
    and wanted.filter(found => grammar.is_unnamed(found, is_printf))
      == given.filter(found => grammar.is_unnamed(found, is_printf))
    and grammar.loose_count('{', source, is_printf) == grammar.loose_count('{', target, is_printf)
    and grammar.loose_count('}', source, is_printf) == grammar.loose_count('}', target, is_printf)
    and (if is_printf {
      not grammar.has_stray_percent(source, 0) and not grammar.has_stray_percent(target, 0)
    })
}

// printf finds the same unnamed placeholders in both texts, in the same order. It also finds
// nothing to fill in but the source's placeholders, unless one has a % in its braces.
pub spec fn is_safe_for_printf(source: [u8], target: [u8]) -> Bool {
  wanted = grammar.placeholders_in(source, true)
  grammar.filled_in_turn(source, 0) == grammar.filled_in_turn(target, 0)
    and ((any found in wanted { found.starts_with(`{`) and found.has('%') })
      or grammar.printf_fills_only(wanted, target, 0))
}
