// Knows the game's markup tags, such as <b> and <sprite=1>.

import ./grammar
import ./problem { Problem }

// A style changes how the text after it is drawn, an icon is a picture, and a break ends a row.
pub type TagKind = style | icon | break

// An entry in the list of the game's tags. The name `b` stands for both <b> and </b>.
pub data Tag { name: Text, kind: TagKind }

// The game's tags, which can be looked up by name.
pub type TagList {
  // The list as it was given, for the claims.
  pub readonly entries: ProofOnly<List<Tag>>,
  kinds: Map<Text, TagKind>,
}
  claim every name: Text { @kinds.get(name) == grammar.kind_named(name, @entries) }

const name_bytes = ascii_set_where(c => c.is_letter() or c.is_digit() or c is '-' | '_')

pub spec fn has_a_bad_name(at: Int, tags: [Tag]) -> Bool {
  0 <= at < tags.size and not grammar.is_tag_name(tags[at].name)
}

pub spec fn repeats_a_name(at: Int, tags: [Tag]) -> Bool {
  0 <= at < tags.size and any other in tags[..at] { other.name == tags[at].name }
}

pub spec fn are_valid(tags: [Tag]) -> Bool {
  every at in 0..tags.size {
    not has_a_bad_name(at, tags) and not repeats_a_name(at, tags)
  }
}

pub fn TagList.new(tags: [Tag]) -> TagList fails Problem {
  claim succeeds == are_valid(tags)
  claim if succeeds { result.entries == tags }
  claim if fails {
    (fails :bad_tag_name(at) and has_a_bad_name(at, tags))
      or (fails :repeated_tag(at) and repeats_a_name(at, tags))
  }

  var kinds = Map<Text, TagKind>()
  for at, tag in tags {
    if tag.name.is_empty() or not tag.name.bytes.all(byte => name_bytes.has(byte)) {
      fail :bad_tag_name(at)
    }

    if kinds.has(tag.name) { fail :repeated_tag(at) }
    kinds[tag.name] = tag.kind
  }

  TagList { entries: proof_only(tags), kinds }
}
