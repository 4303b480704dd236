// The stages of the proofs about tags.

part of markup

proof fn unlisted_is_ordinary(text: [u8], tags: [Tag], at: Int) {
  require tags.is_empty() and 0 <= at <= text.size
  decreases text.size - at
  claim grammar.stretches_from(text, tags, 0, at) == [grammar.Stretch { text, kind: none }]

  if at < text.size { unlisted_is_ordinary(text, tags, at + 1) }
}

proof fn only_a_bracket_begins_a_tag(text: [u8], tags: [Tag], start: Int, at: Int, end: Int) {
  require 0 <= start <= at <= end <= text.size
  require every i in at..end { not grammar.is_bracket(text, i) }
  decreases end - at
  claim grammar.stretches_from(text, tags, start, at)
    == grammar.stretches_from(text, tags, start, end)

  if at < end { only_a_bracket_begins_a_tag(text, tags, start, at + 1, end) }
}

proof fn only_the_next_bracket_ends_a_tag(text: [u8], tags: [Tag], at: Int, next: Int) {
  require grammar.is_bracket(text, at) and is_next_bracket(text, at + 1, next)
  claim grammar.tag_end(text, at, tags)
    == if text[at] == '<'
        and text.get(next) == '>'
        and grammar.kind_named(grammar.name_in(text[at..next + 1]), tags) is not none {
          some(next + 1)
        } else {
          none
        }

  prove next == text.size or range_list(0, text.size + 1)[next + 1] == next + 1
}

spec fn is_next_bracket(text: [u8], from: Int, next: Int) -> Bool {
  from <= next
    and (next == text.size or grammar.is_bracket(text, next))
    and every at in from..next { not grammar.is_bracket(text, at) }
}

spec fn bytes_of(tags: [Str]) -> [[u8]] { tags.map(tag => tag.bytes) }

proof fn nested_are_closed(name: [u8], open: [[u8]], styles: [[u8]]) {
  require grammar.nest_within(open, styles)
  decreases styles.size
  claim open.count(other => other == name) + left_open(name, styles) == 0

  first = styles.first() else return
  if first.starts_with("</") {
    nested_are_closed(name, open[..open.size - 1], styles[1..])
  } else {
    nested_are_closed(name, open + [grammar.name_in(first)], styles[1..])
  }
}

pub spec fn placeholders_from(text: [u8], is_printf: Bool, start: Int, at: Int) -> [[u8]] {
  require 0 <= start <= at <= text.size

  grammar.placeholders_among(grammar.parts_from(text, is_printf, start, at))
}

// A stretch could begin or end here.
pub spec fn is_edge(text: [u8], at: Int) -> Bool {
  at == 0 or at == text.size or grammar.is_bracket(text, at) or grammar.is_bracket(text, at - 1)
}

proof fn later_stretches_read_alike(text: [u8], is_printf: Bool, tags: [Tag], start: Int, at: Int) {
  require 0 <= start <= at <= text.size and is_edge(text, start)
  decreases text.size - at
  claim grammar.stretches_from(text, tags, start, at)
      .flat_map(stretch => grammar.placeholders_in(stretch.text, is_printf))
    == placeholders_from(text, is_printf, start, start)

  if at == text.size {
    stretch_reads_alike(text, is_printf, start, start, start, at)
  } else if grammar.tag_end(text, at, tags) is some(end) {
    stretch_reads_alike(text, is_printf, start, start, start, at)
    stretch_reads_alike(text, is_printf, at, at, at, end)
    later_stretches_read_alike(text, is_printf, tags, end, end)
  } else {
    later_stretches_read_alike(text, is_printf, tags, start, at + 1)
  }
}

// The stretch is text[from..to], and `start` and `at` are as in `grammar.parts_from`.
proof fn stretch_reads_alike(text: [u8], is_printf: Bool, from: Int, start: Int, at: Int, to: Int) {
  require 0 <= from <= start <= at <= to <= text.size and is_edge(text, from) and is_edge(text, to)
  decreases to - at
  claim placeholders_from(text, is_printf, start, at)
    == placeholders_from(text[from..to], is_printf, start - from, at - from)
      + placeholders_from(text, is_printf, to, to)

  if at == to {
    earlier_prose_is_ignored(text, is_printf, start, to, to)
    return
  }

  no_placeholder_crosses_an_edge(text, from, at, to)
  if grammar.placeholder_end(text, at) is some(end) {
    stretch_reads_alike(text, is_printf, from, end, end, to)
  }

  stretch_reads_alike(text, is_printf, from, start, at + 1, to)
  if at + 1 < to {
    stretch_reads_alike(text, is_printf, from, start, at + 2, to)
  }
}

pub proof fn no_placeholder_crosses_an_edge(text: [u8], from: Int, at: Int, to: Int) {
  require 0 <= from <= at < to <= text.size and is_edge(text, to)
  claim match grammar.placeholder_end(text, at) {
    some(end) => end <= to and grammar.placeholder_end(text[from..to], at - from) == end - from
    none => grammar.placeholder_end(text[from..to], at - from) is none
  }
}

// Where the prose began only matters to a % that directly follows a closing brace.
proof fn earlier_prose_is_ignored(text: [u8], is_printf: Bool, start: Int, other: Int, at: Int) {
  require 0 <= start <= other <= at <= text.size and (other < at or is_edge(text, at))
  decreases text.size - at
  claim placeholders_from(text, is_printf, start, at)
    == placeholders_from(text, is_printf, other, at)

  if at < text.size {
    earlier_prose_is_ignored(text, is_printf, start, other, at + 1)
  }

  if at + 1 < text.size {
    earlier_prose_is_ignored(text, is_printf, start, other, at + 2)
  }
}

pub proof fn intact_is_safe(source: [u8], target: [u8], tags: [Tag]) {
  require is_intact(source, target, tags)
  claim is_safe_to_draw(source, target, tags)

  styles = grammar.tags_in(target, :style, tags)
  if grammar.nest_within([], styles) {
    prove every tag in tags { left_open(tag.name, styles) == 0 } by {
      nested_are_closed(tag.name, [], styles)
    }
  }
}
