// The translation memory, which finds a line's closest earlier translation in each language.

import unicode
import ./index { Index, TextId }
import ./script { Utterance }
import ./similarity

// An earlier translation, with the speaker and the speaker's note as they were when it was made.
pub data Translation { language: Text, source: Text, target: Text, speaker: Text, note: Text }

// Text files often hold an empty target for a line that nobody has translated yet.
fn Translation.is_missing(self) -> Bool {
  unicode.trim(@target).is_empty() and not unicode.trim(@source).is_empty()
}

pub fn Translation.has_context_of(self, utterance: Utterance) -> Bool {
  @speaker == utterance.speaker and @note == utterance.note
}

const identical_score = 100

pub data Match {
  translation: Size,
  score: Int where similarity.min_score <= it <= identical_score,
  // The same text in the same context has also been translated another way.
  is_disputed: Bool = false,
}

pub spec fn is_in_language(found: Match?, earlier: [Translation], language: Str) -> Bool {
  if found is some(best) {
    best.translation < earlier.size and earlier[best.translation].language == language
  } else {
    true
  }
}

// The positions of a translation and of its language.
type Entry { translation: Size, language: Size }

// The languages share one index, since they mostly have the same source texts.
pub type Memory {
  pub readonly earlier: [Translation],
  pub readonly languages: [Text],
  sources: Index,
  entries_of_source: List<List<Entry>>,
}
  claim are_filed_by_language(@entries_of_source, @earlier, @languages)

spec fn are_filed_by_language(
  entries_of_source: [List<Entry>],
  earlier: [Translation],
  languages: [Text],
) -> Bool {
  every entries in entries_of_source {
    every entry in entries {
      entry.translation < earlier.size
        and entry.language < languages.size
        and earlier[entry.translation].language == languages[entry.language]
    }
  }
}

// There's a place for each language, and a match is never in another language's place.
pub spec fn Memory.is_by_language(self, matches: [Match?]) -> Bool {
  matches.size == @languages.size
    and every at, found in matches { is_in_language(found, @earlier, @languages[at]) }
}

pub fn Memory.new(earlier: [Translation], languages: [Text]) -> Memory {
  claim result.earlier == earlier and result.languages == languages

  var sources = Index(), entries_of_source = List<List<Entry>>()
  for at, translation in earlier {
    language = languages.find(translation.language) else continue
    if translation.is_missing() { continue }

    source = sources.add(translation.source)
    if source == entries_of_source.size { entries_of_source.push([]) }
    entries_of_source[source].push(Entry { translation: at, language })
  }

  Memory { earlier, languages, sources, entries_of_source }
}

// Returns the closest match in each language, or none where nothing is near.
pub fn Memory.closest(self, utterance: Utterance) -> List<Match?> {
  claim @is_by_language(result)

  var best = List<Match?>.filled(@languages.size, none)
  if @sources.find(utterance.text) is some(source) {
    @offer(edit best, source, identical_score, utterance)
    @mark_disputes(edit best, source, utterance)
  }

  if best.any(found => found is none) {
    for hit in @sources.near(utterance.text) { @offer(edit best, hit.text, hit.score, utterance) }
  }

  best
}

// Lets each translation of a source text replace its language's best match, if it's better.
fn Memory.offer(self, edit best: [Match?], source: TextId, score: Int, utterance: Utterance) {
  proved require @is_by_language(best)
  claim @is_by_language(best)

  for entry in @entries_of_source[source] {
    candidate = Match { translation: entry.translation, score }
    if best[entry.language] is some(leader) and not @is_better(candidate, leader, utterance) {
      continue
    }

    best[entry.language] = candidate
  }
}

// A tie goes to the translation with the same context, and then to the later one.
fn Memory.is_better(self, a: Match, b: Match, utterance: Utterance) -> Bool {
  if a.score != b.score { return a.score > b.score }
  a_fits = @earlier[a.translation].has_context_of(utterance)
  b_fits = @earlier[b.translation].has_context_of(utterance)
  if a_fits != b_fits { a_fits } else { a.translation > b.translation }
}

fn Memory.mark_disputes(self, edit best: [Match?], source: TextId, utterance: Utterance) {
  proved require @is_by_language(best)
  claim @is_by_language(best)

  for entry in @entries_of_source[source] {
    rival = @earlier[entry.translation]
    if edit best[entry.language] is some(leader) {
      if rival.has_context_of(utterance) and rival.target != @earlier[leader.translation].target {
        leader.is_disputed = true
      }
    }
  }
}
