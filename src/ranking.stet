// Says which earlier translations count for a line, and which is closest, for the claims. It calls
// none of the code that searches for them.

import unicode
import ./grammar
import ./likeness
import ./markup { TagList }
import ./script { Utterance }
import ./translation { Translation }

// It's in this language, and isn't ignored. So it's blank only if its source is, and it has a word
// or a placeholder outside its tags unless its source has no word.
pub spec fn counts_for(done: Translation, language: Str, tags: TagList) -> Bool {
  done.language == language
    and (unicode.trim(done.target) != "" or unicode.trim(done.source) == "")
    and (grammar.has_something_to_read(done.target, tags.entries)
      or grammar.word_count(done.source, tags.entries) == 0)
}

// It was made for this very text, speaker and note.
pub spec fn is_of(done: Translation, line: Utterance) -> Bool {
  done.source == line.text and done.speaker == line.speaker and done.note == line.note
}

// Translations are ranked by their score, then by having the line's context, and then by position.
pub spec fn outranks(
  a: Int,
  b: Int,
  line: Utterance,
  earlier: [Translation],
  tags: TagList,
) -> Bool {
  require 0 <= a < earlier.size and 0 <= b < earlier.size

  a_score = likeness.score(line.text, earlier[a].source, tags)
  b_score = likeness.score(line.text, earlier[b].source, tags)
  a_fits = earlier[a].speaker == line.speaker and earlier[a].note == line.note
  b_fits = earlier[b].speaker == line.speaker and earlier[b].note == line.note
  a_score > b_score
    or (a_score == b_score and ((a_fits and not b_fits) or (a_fits == b_fits and a > b)))
}

pub spec fn is_closest(
  at: Int,
  line: Utterance,
  language: Str,
  earlier: [Translation],
  tags: TagList,
) -> Bool {
  0 <= at < earlier.size
    and counts_for(earlier[at], language, tags)
    and every other, translation in earlier {
      if counts_for(translation, language, tags) { not outranks(other, at, line, earlier, tags) }
    }
}

pub spec fn is_new(text: Str, language: Str, earlier: [Translation], tags: TagList) -> Bool {
  every translation in earlier {
    if counts_for(translation, language, tags) {
      likeness.score(text, translation.source, tags) < 75
    }
  }
}

pub spec fn has_other_wording(
  target: Str,
  line: Utterance,
  language: Str,
  earlier: [Translation],
  tags: TagList,
) -> Bool {
  any rival in earlier {
    counts_for(rival, language, tags) and is_of(rival, line) and rival.target != target
  }
}
