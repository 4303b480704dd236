// The stages of the proofs about tags.

part of markup

proof fn unlisted_is_ordinary(text: [u8], tags: [Tag], at: Int) {
  require tags.is_empty() and 0 <= at <= text.size
  decreases text.size - at
  claim grammar.stretches_from(text, tags, 0, at) == [grammar.Stretch { text, kind: none }]

  if at < text.size { unlisted_is_ordinary(text, tags, at + 1) }
}

proof fn only_a_bracket_begins_a_tag(text: [u8], tags: [Tag], start: Int, at: Int, end: Int) {
  require 0 <= start <= at <= end <= text.size
  require every i in at..end { not grammar.is_bracket(text, i) }
  decreases end - at
  claim grammar.stretches_from(text, tags, start, at)
    == grammar.stretches_from(text, tags, start, end)

  if at < end { only_a_bracket_begins_a_tag(text, tags, start, at + 1, end) }
}

proof fn only_the_next_bracket_ends_a_tag(text: [u8], tags: [Tag], at: Int, next: Int) {
  require grammar.is_bracket(text, at) and is_next_bracket(text, at + 1, next)
  claim grammar.tag_end(text, at, tags)
    == if text[at] == '<'
        and text.get(next) == '>'
        and grammar.kind_named(grammar.name_in(text[at..next + 1]), tags) is not none {
          some(next + 1)
        } else {
          none
        }

  prove next == text.size or range_list(0, text.size + 1)[next + 1] == next + 1
  prove every end in 0..text.size + 1 {
    grammar.is_in_brackets(text, at, end)
      == (end == next + 1 and text[at] == '<' and text.get(next) == '>')
  }
}

spec fn is_next_bracket(text: [u8], from: Int, next: Int) -> Bool {
  from <= next
    and (next == text.size or grammar.is_bracket(text, next))
    and every at in from..next { not grammar.is_bracket(text, at) }
}

spec fn bytes_of(tags: [Str]) -> [[u8]] { tags.map(tag => tag.bytes) }

proof fn nested_are_closed(name: [u8], open: [[u8]], styles: [[u8]]) {
  require grammar.nest_within(open, styles)
  decreases styles.size
  claim open.count(other => other == name) + left_open(name, styles) == 0

  first = styles.first() else return
  prove styles == [first] + styles[1..]
  if first.starts_with("</") {
    nested_are_closed(name, open[..open.size - 1], styles[1..])
  } else {
    nested_are_closed(name, open + [grammar.name_in(first)], styles[1..])
  }
}
