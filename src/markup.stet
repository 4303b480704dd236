// Finds the game's markup tags, such as <b> and <sprite=1>, and checks that translations keep them.

part proofs/markup

import ./grammar
import ./placeholders
import ./problem { Problem }

// A style changes how the text after it is drawn, an icon is a picture, and a break ends a row.
pub type TagKind = style | icon | break

// An entry in the list of the game's tags. The name `b` stands for both <b> and </b>.
pub data Tag { name: Text, kind: TagKind }

// The game's tags, which can be looked up by name.
pub type TagList {
  // The list as it was given, for the claims.
  pub readonly entries: ProofOnly<List<Tag>>,
  kinds: Map<Text, TagKind>,
}
  claim @kinds.size == @entries.size
  claim every name: Text { @kinds.get(name) == grammar.kind_named(name, @entries) }

const name_bytes = ascii_set_where(c => c.is_letter() or c.is_digit() or c is '-' | '_')
const name_ends = ascii_set("> =/")

pub spec fn has_a_bad_name(at: Int, tags: [Tag]) -> Bool {
  0 <= at < tags.size and not grammar.is_tag_name(tags[at].name)
}

pub spec fn repeats_a_name(at: Int, tags: [Tag]) -> Bool {
  0 <= at < tags.size and any other in tags[..at] { other.name == tags[at].name }
}

pub spec fn are_valid(tags: [Tag]) -> Bool {
  every at in 0..tags.size {
    not has_a_bad_name(at, tags) and not repeats_a_name(at, tags)
  }
}

pub fn TagList.new(tags: [Tag]) -> TagList fails Problem {
  claim succeeds == are_valid(tags)
  claim if succeeds { result.entries == tags }
  claim if fails {
    (fails :bad_tag_name(at) and has_a_bad_name(at, tags))
      or (fails :repeated_tag(at) and repeats_a_name(at, tags))
  }

  var kinds = Map<Text, TagKind>()
  for at, tag in tags {
    if tag.name.is_empty() or not tag.name.bytes.all(byte => name_bytes.has(byte)) {
      fail :bad_tag_name(at)
    }

    if kinds.has(tag.name) { fail :repeated_tag(at) }
    kinds[tag.name] = tag.kind
  }

  TagList { entries: proof_only(tags), kinds }
}

// One whole tag, or if it has no kind, the ordinary text between tags.
pub data Span { text: Str, kind: TagKind? }

pub spec fn Span.stretch(self) -> grammar.Stretch {
  grammar.Stretch { text: @text.bytes, kind: @kind }
}

// Splits a text into its tags and the ordinary text around them, which may be empty.
pub fn split(text: Str, tags: TagList) -> List<Span> {
  claim result.map(span => span.stretch()) == grammar.stretches_of(text, tags.entries)

  if tags.kinds.is_empty() {
    proof unlisted_is_ordinary(text, tags.entries, 0)
    return [Span { text, kind: none }]
  }

  var spans = List<Span>(), ordinary_start = 0, at = next_bracket(text, 0)
  proof only_a_bracket_begins_a_tag(text, tags.entries, 0, 0, at)
  while at < text.size {
    invariant at == text.size or grammar.is_bracket(text, at)
    invariant 0 <= ordinary_start <= at
    invariant spans.map(span => span.stretch())
        + grammar.stretches_from(text, tags.entries, ordinary_start, at)
      == grammar.stretches_of(text, tags.entries)

    next = next_bracket(text, at + 1)
    proof only_the_next_bracket_ends_a_tag(text, tags.entries, at, next)
    if kind_between(text, at, next, tags) is some(kind) {
      spans.push(Span { text: text[ordinary_start..at], kind: none })
      spans.push(Span { text: text[at..next + 1], kind })
      ordinary_start = next + 1
      at = next_bracket(text, ordinary_start)
      proof only_a_bracket_begins_a_tag(text, tags.entries, ordinary_start, ordinary_start, at)
    } else {
      proof only_a_bracket_begins_a_tag(text, tags.entries, ordinary_start, at + 1, next)
      at = next
    }
  }

  spans.push(Span { text: text[ordinary_start..], kind: none })
  spans
}

// Returns where the tag ends, if the < at `start` begins one.
pub inline fn tag_end(text: Str, start: Size, tags: TagList) -> Size? {
  proved require grammar.is_bracket(text, start)
  claim result == grammar.tag_end(text, start, tags.entries)

  next = next_bracket(text, start + 1)
  proof only_the_next_bracket_ends_a_tag(text, tags.entries, start, next)
  if kind_between(text, start, next, tags) is none { none } else { next + 1 }
}

// Returns where the next < or > outside a placeholder is, or else the text's size.
fn next_bracket(text: [u8], from: Size) -> Size {
  proved require from <= text.size and (from == 0 or grammar.is_bracket(text, from - 1))
  claim is_next_bracket(text, from, result)

  var at = from
  while at < text.size and text[at] is not '<' | '>' {
    at = if text[at] == '{' and placeholders.braces_end(text, at) is some(end) {
      end
    } else {
      at + 1
    }
  }

  at
}

// Returns the kind of the tag that goes from one bracket to the next, if there is one.
fn kind_between(text: Str, at: Int, next: Int, tags: TagList) -> TagKind? {
  if text[at] != '<' or text.get(next) != '>' { return none }
  tags.kinds.get(name_of(text[at..next + 1]))
}

fn name_of(tag: Str) -> Str {
  claim result.bytes == grammar.name_in(tag)

  rest = tag.strip_prefix("</") else tag.trim_prefix("<")
  rest[..rest.find_in(name_ends) else rest.size]
}

// Returns true if a translation keeps its source's markup. Grammar may call for a tag to move, or
// for a bold phrase to be split in two, and breaks are free.
pub fn agree(source: Str, target: Str, tags: TagList) -> Bool {
  claim result == is_intact(source, target, tags.entries)

  if tags.kinds.is_empty() {
    proof unlisted_is_ordinary(source, tags.entries, 0)
    proof unlisted_is_ordinary(target, tags.entries, 0)  // So neither text has a tag.
    return true
  }

  (wanted, given) = (split(source, tags), split(target, tags))
  icons_agree(tags_among(wanted, :icon), tags_among(given, :icon))
    and styles_agree(tags_among(wanted, :style), tags_among(given, :style))
}

fn tags_among(spans: [Span], kind: TagKind) -> List<Str> {
  claim bytes_of(result) == grammar.tags_among(spans.map(span => span.stretch()), kind)

  spans.filter_map(span => if span.kind == kind { some(span.text) } else { none })
}

fn icons_agree(wanted: [Str], given: [Str]) -> Bool {
  claim result == keeps_icons(bytes_of(wanted), bytes_of(given))

  tally(wanted) == tally(given)
}

fn styles_agree(wanted: [Str], given: [Str]) -> Bool {
  claim result == keeps_styles(bytes_of(wanted), bytes_of(given))

  // Tags that don't nest have to stay just as they are.
  if wanted == given { return true }
  if not nest(wanted) or not nest(given) { return false }

  (times_wanted, times_given) = (tally(wanted), tally(given))
  wanted.all(tag => (times_given.get(tag) else 0) >= times_wanted[tag])
    and given.all(tag => times_wanted.has(tag))
}

fn tally(tags: [Str]) -> Map<Text, Int> {
  claim every tag: Text {
    (result.get(tag) else 0) == bytes_of(tags).count_of(tag.bytes)
  }

  claim every _, times in result { times > 0 }

  var times = Map<Text, Int>()
  for tag in tags { times.increment(tag) }
  times
}

fn nest(styles: [Str]) -> Bool {
  claim result == grammar.nest_within([], bytes_of(styles))

  var open = List<Str>()
  for at, tag in styles {
    invariant grammar.nest_within(bytes_of(open), bytes_of(styles)[at..])
      == grammar.nest_within([], bytes_of(styles))

    if not tag.starts_with("</") {
      open.push(name_of(tag))
    } else if open.pop() != name_of(tag) {
      return false
    }
  }

  open.is_empty()
}

pub spec fn is_intact(source: [u8], target: [u8], tags: [Tag]) -> Bool {
  keeps_icons(grammar.tags_in(source, :icon, tags), grammar.tags_in(target, :icon, tags))
    and keeps_styles(grammar.tags_in(source, :style, tags), grammar.tags_in(target, :style, tags))
}

spec fn keeps_icons(wanted: [[u8]], given: [[u8]]) -> Bool {
  (every icon in wanted { given.count_of(icon) == wanted.count_of(icon) })
    and (every icon in given { wanted.has(icon) })
}

spec fn keeps_styles(wanted: [[u8]], given: [[u8]]) -> Bool {
  (every style in wanted { given.count_of(style) >= wanted.count_of(style) })
    and (every style in given { wanted.has(style) })
    and (if grammar.nest_within([], wanted) {
      grammar.nest_within([], given)
    } else {
      given == wanted
    })
}

// The player sees no icon more or less, and if the source closes each style that it opens, no style
// of the translation's runs on into the text that's drawn next.
pub spec fn is_safe_to_draw(source: [u8], target: [u8], tags: [Tag]) -> Bool {
  styles = grammar.tags_in(target, :style, tags)
  is_permutation(grammar.tags_in(source, :icon, tags), grammar.tags_in(target, :icon, tags))
    and (if grammar.nest_within([], grammar.tags_in(source, :style, tags)) {
      every tag in tags { left_open(tag.name, styles) == 0 }
    })
}

// How many more times these tags open a style than close it.
spec fn left_open(name: [u8], styles: [[u8]]) -> Int {
  styles.count(style => grammar.name_in(style) == name and not style.starts_with("</"))
    - styles.count(style => grammar.name_in(style) == name and style.starts_with("</"))
}

// With no tags listed, a text is just its placeholders and its prose, and no markup is broken.
pub proof fn no_tags_change_nothing(source: [u8], target: [u8]) {
  claim grammar.parts_read(source, []) == grammar.parts_of(source, grammar.uses_printf(source))
  claim is_intact(source, target, [])

  unlisted_is_ordinary(source, [], 0)
  unlisted_is_ordinary(target, [], 0)  // So neither text has a tag.
}

// Reading each tag and each stretch of ordinary text by itself finds the whole text's placeholders.
pub proof fn tags_change_no_placeholder(text: [u8], is_printf: Bool, tags: [Tag]) {
  claim grammar.stretches_of(text, tags)
      .flat_map(stretch => grammar.placeholders_in(stretch.text, is_printf))
    == grammar.placeholders_in(text, is_printf)

  later_stretches_read_alike(text, is_printf, tags, 0, 0)
}
