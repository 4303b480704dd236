// Knows which languages each source text is translated into, so that a search for some languages
// can pass over the other texts, a whole group at a time.

import ./corpus { TextId }

// Languages are known by their positions. Texts with the same languages form a group.
pub type Coverage {
  pub readonly languages_of_text: List<List<Size>>,
  // A group is known by its first text.
  group_of_text: List<TextId>,
}
  claim groups_share_languages(@group_of_text, @languages_of_text)

spec fn groups_share_languages(group_of_text: [TextId], languages_of_text: [List<Size>]) -> Bool {
  group_of_text.size == languages_of_text.size and every text, first in group_of_text {
    first <= text and languages_of_text[first] == languages_of_text[text]
  }
}

pub fn Coverage.new(take languages_of_text: List<List<Size>>) -> Coverage {
  claim result.languages_of_text == old languages_of_text

  var groups = Map<List<Size>, TextId>(), group_of_text = List<TextId>()
  for text, languages in languages_of_text {
    invariant every key, first in groups { first < text and languages_of_text[first] == key }

    group_of_text.push(groups.get_or_insert(languages, text))
  }

  Coverage { languages_of_text, group_of_text }
}

// The text is translated into a language that's wanted.
pub spec fn Coverage.serves(self, text: Int, is_wanted: [Bool]) -> Bool {
  0 <= text < @languages_of_text.size
    and any language in @languages_of_text[text] { is_wanted.get(language) == true }
}

// The texts of each group stand together.
pub spec fn Coverage.is_grouped(self, texts: [TextId]) -> Bool {
  (every text in texts { text < @group_of_text.size })
    and texts.sorted((a, b) => @group_of_text[a] < @group_of_text[b])
}

// Brings the texts of each group together.
pub fn Coverage.group(self, edit texts: [TextId]) {
  proved require every text in texts { text < @languages_of_text.size }
  claim @is_grouped(texts) and every text in old texts { texts.has(text) }

  texts.sort_by_int(text => @group_of_text[text])
}

// Returns those of the texts that are translated into a language that's wanted.
pub fn Coverage.wanted_among(self, texts: [TextId], is_wanted: [Bool]) -> List<TextId> {
  proved require @is_grouped(texts)
  claim every text in texts {
    if @serves(text, is_wanted) { result.has(text) }
  }

  var wanted = List<TextId>(), start = 0
  while start < texts.size {
    group = @group_of_text[texts[start]]
    end = start + texts[start..].partition_point(text => @group_of_text[text] == group)
    if @languages_of_text[group].any(language => is_wanted[language]) {
      wanted.extend(texts[start..end])
    }

    start = end
  }

  wanted
}
