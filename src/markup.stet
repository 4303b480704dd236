// Knows the game's markup tags, such as <b> and <sprite=1>.

import ./grammar
import ./placeholders
import ./problem { Problem }

// A style changes how the text after it is drawn, an icon is a picture, and a break ends a row.
pub type TagKind = style | icon | break

// An entry in the list of the game's tags. The name `b` stands for both <b> and </b>.
pub data Tag { name: Text, kind: TagKind }

// The game's tags, which can be looked up by name.
pub type TagList {
  // The list as it was given, for the claims.
  pub readonly entries: ProofOnly<List<Tag>>,
  kinds: Map<Text, TagKind>,
}
  claim every name: Text { @kinds.get(name) == grammar.kind_named(name, @entries) }

const name_bytes = ascii_set_where(c => c.is_letter() or c.is_digit() or c is '-' | '_')
const name_ends = ascii_set("> =/")

pub spec fn has_a_bad_name(at: Int, tags: [Tag]) -> Bool {
  0 <= at < tags.size and not grammar.is_tag_name(tags[at].name)
}

pub spec fn repeats_a_name(at: Int, tags: [Tag]) -> Bool {
  0 <= at < tags.size and any other in tags[..at] { other.name == tags[at].name }
}

pub spec fn are_valid(tags: [Tag]) -> Bool {
  every at in 0..tags.size {
    not has_a_bad_name(at, tags) and not repeats_a_name(at, tags)
  }
}

pub fn TagList.new(tags: [Tag]) -> TagList fails Problem {
  claim succeeds == are_valid(tags)
  claim if succeeds { result.entries == tags }
  claim if fails {
    (fails :bad_tag_name(at) and has_a_bad_name(at, tags))
      or (fails :repeated_tag(at) and repeats_a_name(at, tags))
  }

  var kinds = Map<Text, TagKind>()
  for at, tag in tags {
    if tag.name.is_empty() or not tag.name.bytes.all(byte => name_bytes.has(byte)) {
      fail :bad_tag_name(at)
    }

    if kinds.has(tag.name) { fail :repeated_tag(at) }
    kinds[tag.name] = tag.kind
  }

  TagList { entries: proof_only(tags), kinds }
}

// One whole tag, or if it has no kind, the ordinary text between tags.
pub data Span { text: Str, kind: TagKind? }

pub spec fn Span.stretch(self) -> grammar.Stretch {
  grammar.Stretch { text: @text.bytes, kind: @kind }
}

// Splits a text into its tags and the ordinary text around them, which may be empty.
pub fn split(text: Str, tags: TagList) -> List<Span> {
  claim result.map(span => span.stretch()) == grammar.stretches_of(text, tags.entries)

  if tags.kinds.is_empty() { return [Span { text, kind: none }] }

  var spans = List<Span>(), ordinary_start = 0, at = next_bracket(text, 0)
  while at < text.size {
    next = next_bracket(text, at + 1)
    if text[at] == '<'
        and text.get(next) == '>'
        and tags.kinds.get(name_of(text[at..next + 1])) is some(kind) {
      spans.push(Span { text: text[ordinary_start..at], kind: none })
      spans.push(Span { text: text[at..next + 1], kind })
      ordinary_start = next + 1
    }

    at = next
  }

  spans.push(Span { text: text[ordinary_start..], kind: none })
  spans
}

// Returns where the next < or > outside a placeholder is, or else the text's size.
fn next_bracket(text: [u8], from: Size) -> Size {
  var at = from
  while at < text.size and text[at] is not '<' | '>' {
    at = if text[at] == '{' and placeholders.braces_end(text, at) is some(end) {
      end
    } else {
      at + 1
    }
  }

  at
}

fn name_of(tag: Str) -> Str {
  claim result.bytes == grammar.name_in(tag)

  rest = tag.strip_prefix("</") else tag.trim_prefix("<")
  rest[..rest.find_in(name_ends) else rest.size]
}
