// The stages of the proof that `Memory.closest` finds each language's best match.

part of memory

// Each match is in its own language's place, with its true score.
spec fn Memory.are_graded(self, matches: [Match?], line: Utterance) -> Bool {
  matches.size == @languages.size and every at, found in matches {
    if found is some(best) {
      best.translation < @earlier.size
        and ranking.counts_for(@earlier[best.translation], @languages[at], @tags())
        and best.score == likeness.score(line.text, @earlier[best.translation].source, @tags())
    }
  }
}

// The entry's language has a match that's at least as good.
spec fn Memory.is_matched(self, entry: Entry, matches: [Match?], line: Utterance) -> Bool {
  entry.language < matches.size
    and entry.translation < @earlier.size
    and matches[entry.language] is some(best)
    and best.translation < @earlier.size
    and not ranking.outranks(entry.translation, best.translation, line, @earlier, @tags())
}

// Each match is as it was, or has given way to a better one with this score.
spec fn Memory.are_improved(
  self,
  matches: [Match?],
  before: [Match?],
  score: Int,
  line: Utterance,
) -> Bool {
  @are_graded(matches, line) and @are_graded(before, line) and every at, found in matches {
    found == before[at]
      or (found is some(best)
        and best.score == score
        and not best.is_disputed
        and (if before[at] is some(leader) {
          ranking.outranks(best.translation, leader.translation, line, @earlier, @tags())
        }))
  }
}

spec fn Memory.was_offered(self, source: Int, matches: [Match?], line: Utterance) -> Bool {
  0 <= source < @entries_of_source.size
    and every entry in @entries_of_source[source] { @is_matched(entry, matches, line) }
}

// Each near source text that has a translation in this language was offered.
spec fn Memory.were_near_offered(self, language: Int, matches: [Match?], line: Utterance) -> Bool {
  every source, text in @index.corpus.texts {
    if 75 <= likeness.score(line.text, text, @tags()) <= 99
        and @index.coverage.languages_of_text[source].has(language) {
      @was_offered(source, matches, line)
    }
  }
}

// The matches are as they were, except for marking those that one of these entries disputes.
spec fn Memory.are_marked(
  self,
  matches: [Match?],
  before: [Match?],
  entries: [Entry],
  line: Utterance,
) -> Bool {
  matches.size == before.size and every at, found in matches {
    if before[at] is some(leader) {
      found is some(best)
        and best.translation == leader.translation
        and best.score == leader.score
        and best.is_disputed
          == (leader.is_disputed or any entry in entries {
            entry.language == at and @disputes(entry.translation, leader.translation, line)
          })
    } else {
      found is none
    }
  }
}

spec fn Memory.disputes(self, rival: Size, leader: Size, line: Utterance) -> Bool {
  rival < @earlier.size
    and leader < @earlier.size
    and ranking.is_of(@earlier[rival], line)
    and @earlier[rival].target != @earlier[leader].target
}

spec fn Memory.lacks_text(self, language: Str, line: Utterance) -> Bool {
  every translation in @earlier {
    if ranking.counts_for(translation, language, @tags()) { translation.source != line.text }
  }
}

// Each language has its best match if it has the very same text, and otherwise none.
spec fn Memory.are_exact_matches(self, matches: [Match?], line: Utterance) -> Bool {
  @are_graded(matches, line) and every at, found in matches {
    if found is some(best) {
      best.score == 100 and is_best_match(found, line, @languages[at], @earlier, @tags())
    } else {
      @lacks_text(@languages[at], line)
    }
  }
}

proof fn nothing_is_exact(known: Memory, matches: [Match?], line: Utterance) {
  require every text in known.index.corpus.texts { text != line.text }
  require matches.size == known.languages.size, every found in matches { found is none }
  claim known.are_exact_matches(matches, line)
}

proof fn exact_matches_are_best(
  known: Memory,
  matches: [Match?],
  offered: [Match?],
  source: Int,
  line: Utterance,
) {
  require known.are_graded(offered, line) and known.was_offered(source, offered, line)
  require every id, text in known.index.corpus.texts { (text == line.text) == (id == source) }
  require every found in offered {
    if found is some(best) { best.score == 100 and not best.is_disputed }
  }

  require known.are_marked(matches, offered, known.entries_of_source[source], line)
  claim known.are_exact_matches(matches, line)

  prove every at, translation in known.earlier {
    every language, name in known.languages {
      if ranking.counts_for(translation, name, known.tags()) and translation.source == line.text {
        any entry in known.entries_of_source[source] {
          entry.translation == at and entry.language == language
        }
      }
    }
  }
}

proof fn near_match_is_best(known: Memory, matches: [Match?], language: Int, line: Utterance) {
  require known.are_graded(matches, line) and 0 <= language < matches.size
  require known.lacks_text(known.languages[language], line)
    and matches[language]?.is_disputed != true
  require known.were_near_offered(language, matches, line)
  claim is_best_match(
    matches[language],
    line,
    known.languages[language],
    known.earlier,
    known.tags(),
  )

  prove every at, translation in known.earlier {
    if ranking.counts_for(translation, known.languages[language], known.tags())
        and likeness.score(line.text, translation.source, known.tags()) >= 75 {
      matches[language] is some(best)
        and not ranking.outranks(at, best.translation, line, known.earlier, known.tags())
    }
  }
}
