// The stages of the proofs that placeholders are listed and loose braces counted rightly, and that
// printf, which knows nothing of braces, can fill in an intact text.

part of placeholders

proof fn is_loose_or_in_a_placeholder(brace: u8, text: [u8], is_printf: Bool, start: Int, at: Int) {
  require 0 <= start <= at <= text.size
  decreases text.size - at

  spec parts = grammar.parts_from(text, is_printf, start, at)
  claim text[start..].count(byte => byte == brace)
    == parts.sum(part => part.loose_count(brace))
      + grammar.placeholders_among(parts).sum(found => found.count(byte => byte == brace))

  if at < text.size {
    is_loose_or_in_a_placeholder(brace, text, is_printf, start, at + 1)
  }

  if at + 1 < text.size {
    is_loose_or_in_a_placeholder(brace, text, is_printf, start, at + 2)
  }

  if grammar.placeholder_end(text, at) is some(end) {
    is_loose_or_in_a_placeholder(brace, text, is_printf, end, end)
    prove text[start..] == text[start..at] + text[at..end] + text[end..]
  }
}

// The two readings keep in step, since printf passes over braces that have no % in them.
proof fn printf_reads_alike(known: [[u8]], text: [u8], start: Int, at: Int) {
  require 0 <= start <= at <= text.size and not grammar.has_stray_percent(text, at)
  require every part in grammar.parts_from(text, true, start, at) {
    if part is :placeholder(found) {
      known.has(found) and not (found.starts_with(`{`) and found.has('%'))
    }
  }

  decreases text.size - at
  claim grammar.printf_fills_only(known, text, at)

  if grammar.placeholder_end(text, at) is some(end) {
    printf_reads_alike(known, text, end, end)
    if text[at] == '{' { printf_skips(known, text, at, end) }
  } else if at < text.size {
    printf_reads_alike(known, text, start, if text[at] == '%' { at + 2 } else { at + 1 })
  }
}

proof fn printf_skips(known: [[u8]], text: [u8], at: Int, end: Int) {
  require 0 <= at <= end <= text.size and every i in at..end { text[i] != '%' }
  decreases end - at
  claim grammar.printf_fills_only(known, text, at) == grammar.printf_fills_only(known, text, end)

  if at < end { printf_skips(known, text, at + 1, end) }
}

spec fn filled_in_each(placeholders: [[u8]]) -> [[u8]] {
  placeholders.flat_map(found => grammar.filled_in_turn(found, 0))
}

// printf takes its values for the unnamed placeholders, one after another, and for nothing else.
proof fn only_unnamed_are_filled_in_turn(text: [u8]) {
  claim grammar.filled_in_turn(text, 0) == filled_in_each(
    grammar.placeholders_in(text, true).filter(found => grammar.is_unnamed(found, true))
  )

  all = grammar.placeholders_in(text, true)
  prose_fills_nothing(text, 0, 0)
  prove every found in all {
    if not grammar.is_unnamed(found, true) { grammar.filled_in_turn(found, 0).is_empty() }
  } by {
    named_fills_nothing(found)
  }

  filter_flat_map(
    all,
    found => grammar.is_unnamed(found, true),
    found => grammar.filled_in_turn(found, 0),
  )
}

proof fn prose_fills_nothing(text: [u8], start: Int, at: Int) {
  require 0 <= start <= at <= text.size
  decreases text.size - at
  claim grammar.filled_in_turn(text, at)
    == filled_in_each(grammar.placeholders_among(grammar.parts_from(text, true, start, at)))
  claim every found in grammar.placeholders_among(grammar.parts_from(text, true, start, at)) {
    grammar.is_placeholder(found, 0, found.size)
  }

  if grammar.placeholder_end(text, at) is some(end) {
    prose_fills_nothing(text, end, end)
    reads_alike_by_itself(text, at, at, end)
    rest = grammar.placeholders_among(grammar.parts_from(text, true, end, end))
    prove grammar.placeholders_among(grammar.parts_from(text, true, start, at))
      == [text[at..end]] + rest
  } else if at < text.size {
    is_doubled = text[at] == '%' and text.get(at + 1) == '%'
    prose_fills_nothing(text, start, if is_doubled { at + 2 } else { at + 1 })
  }
}

// Nothing that printf reads runs on past a closing brace, or past its own placeholder.
proof fn reads_alike_by_itself(text: [u8], start: Int, at: Int, end: Int) {
  require 0 <= start <= at <= end <= text.size and start < end
  require text[end - 1] == '}' or grammar.is_for_printf(text, at, end)
  decreases end - at
  claim grammar.filled_in_turn(text, at)
    == grammar.filled_in_turn(text[start..end], at - start) + grammar.filled_in_turn(text, end)

  alone = text[start..end]
  if at == end { return }
  if text[at] != '%' {
    reads_alike_by_itself(text, start, at + 1, end)
  } else if text.get(at + 1) == '%' {
    reads_alike_by_itself(text, start, at + 2, end)
  } else if grammar.placeholder_end(text, at) is some(stop) {
    prove stop <= end
    prove grammar.is_for_printf(alone, at - start, stop - start)
    prove grammar.placeholder_end(alone, at - start) == stop - start
    if stop < end { reads_alike_by_itself(text, start, stop, end) }
  } else {
    if grammar.placeholder_end(alone, at - start) is some(stop) {
      prove grammar.is_for_printf(text, at, start + stop)
    }

    reads_alike_by_itself(text, start, at + 1, end)
  }
}

proof fn named_fills_nothing(found: [u8]) {
  require grammar.is_placeholder(found, 0, found.size) and not grammar.is_unnamed(found, true)
  claim grammar.filled_in_turn(found, 0).is_empty()

  if found[0] == '{' {
    inside = found[1..]
    reads_alike_by_itself(found, 1, 1, found.size)
    numbered_fill_nothing(inside, 0, 0)
  }
}

proof fn numbered_fill_nothing(inside: [u8], start: Int, at: Int) {
  require 0 <= start <= at <= inside.size and not inside.has('{')
  require every part in grammar.parts_from(inside, true, start, at) {
    if part is :placeholder(found) { found.has('$') }
  }

  decreases inside.size - at
  claim grammar.filled_in_turn(inside, at).is_empty()

  if grammar.placeholder_end(inside, at) is some(end) {
    numbered_fill_nothing(inside, end, end)
  } else if at < inside.size {
    is_doubled = inside[at] == '%' and inside.get(at + 1) == '%'
    numbered_fill_nothing(inside, start, if is_doubled { at + 2 } else { at + 1 })
  }
}

proof fn keeps_placeholders(pieces: [Piece]) {
  claim pieces.filter_map(piece => if piece is :placeholder(found) { some(found) } else { none })
    == grammar.placeholders_among(pieces.map(piece => piece.part()))
}

pub proof fn intact_is_safe(source: [u8], target: [u8]) {
  require grammar.uses_printf(source) and are_intact(source, target)
  claim is_safe_for_printf(source, target)

  only_unnamed_are_filled_in_turn(source)
  only_unnamed_are_filled_in_turn(target)
  wanted = grammar.placeholders_in(source, true)
  if not any found in wanted { found.starts_with(`{`) and found.has('%') } {
    printf_reads_alike(wanted, target, 0, 0)
  }
}
