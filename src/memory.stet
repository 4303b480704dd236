// The translation memory, which finds a line's closest earlier translation in each language.

part proofs/filing, proofs/memory

import unicode
import ./corpus { Corpus, TextId }
import ./index { Index }
import ./likeness
import ./markup { TagList }
import ./ranking
import ./reading
import ./script { Utterance }
import ./similarity
import ./translation { Translation }

const identical_score = 100

pub data Match {
  translation: Size,
  score: Int where similarity.min_score <= it <= identical_score,
  // The same text in the same context has also been translated another way.
  is_disputed: Bool = false,
}

// It's what holding the line against every translation would find.
pub spec fn is_best_match(
  found: Match?,
  line: Utterance,
  language: Str,
  earlier: [Translation],
  tags: TagList,
) -> Bool {
  best = found else return ranking.is_new(line.text, language, earlier, tags)
  ranking.is_closest(best.translation, line, language, earlier, tags)
    and best.score == likeness.score(line.text, earlier[best.translation].source, tags)
    and best.is_disputed
      == ranking.has_other_wording(earlier[best.translation].target, line, language, earlier, tags)
}

// The positions of a translation and of its language.
type Entry { translation: Size, language: Size }

// The languages share one index, since they mostly have the same source texts.
pub type Memory {
  pub readonly earlier: [Translation],
  pub readonly languages: [Text],
  index: Index,
  entries_of_source: List<List<Entry>>,
}
  claim are_covered(@entries_of_source, @index.coverage.languages_of_text)
  claim are_filed_rightly(
    @entries_of_source, @index.corpus.texts, @earlier, @languages, @index.corpus.tags,
  )
  claim are_all_filed(@entries_of_source, @earlier, @languages, @index.corpus.tags)

pub spec fn Memory.tags(self) -> TagList { @index.corpus.tags }

pub spec fn Memory.are_best_matches(self, matches: [Match?], line: Utterance) -> Bool {
  matches.size == @languages.size and every at, found in matches {
    is_best_match(found, line, @languages[at], @earlier, @tags())
  }
}

pub fn Memory.new(earlier: [Translation], languages: [Text], tags: TagList) -> Memory {
  proved require every at, language in languages { not languages[..at].has(language) }
  claim result.earlier == earlier and result.languages == languages
  claim identical(result.tags(), tags)

  var sources = Corpus(tags), entries_of_source = List<List<Entry>>()
  for at, translation in earlier {
    invariant are_filed_rightly(entries_of_source, sources.texts, earlier, languages, tags)
    invariant are_all_filed(entries_of_source, earlier[..at], languages, tags)

    language = languages.find(translation.language) else continue
    spec before = entries_of_source
    source = add_source_unless_ignored(edit sources, translation)
    if entries_of_source.size < sources.tokens_of_text.size { entries_of_source.push([]) }
    if source is some(id) {
      entries_of_source[id].push(Entry { translation: at, language })
    }

    prove if source is not none { is_filed(at, language, entries_of_source) }
    prove every i in 0..at {
      every j in 0..languages.size {
        if is_filed(i, j, before) { is_filed(i, j, entries_of_source) }
      }
    }
  }

  index = Index(sources, entries_of_source.map(entries => languages_of(entries)))
  Memory { earlier, languages, index, entries_of_source }
}

// Returns the id of a translation's source, or none if the translation is ignored. Exports often
// hold an empty cell, a dash or just the tags for a line that nobody has translated.
fn add_source_unless_ignored(edit sources: Corpus, done: Translation) -> TextId? {
  claim (result is not none) == ranking.counts_for(done, done.language, sources.tags)
  claim if result is some(id) { id < sources.texts.size and sources.texts[id] == done.source }

  // A blank is ignored whatever its source says, so that needn't be split into words.
  if unicode.trim(done.target).is_empty() and not unicode.trim(done.source).is_empty() {
    return none
  }

  // Marks and tags can only translate a source without words. The corpus is asked about that, since
  // it splits each source just once, however many languages have a dash for it.
  source = sources.add(done.source)
  is_readable = reading.has_something_to_read(done.target, sources.tags)
  if is_readable or not sources.has_word(source) { source } else { none }
}

// Each language comes once and in order, so that the same languages always make the same list.
fn languages_of(entries: [Entry]) -> List<Size> {
  claim every entry in entries { result.has(entry.language) }

  var languages = entries.map(entry => entry.language)
  languages.sort()
  languages.dedup()
  languages
}

// Returns the closest match in each language, or none where nothing is near.
pub fn Memory.closest(self, utterance: Utterance) -> List<Match?> {
  claim @are_best_matches(result, utterance)

  var best = List<Match?>.filled(@languages.size, none)
  if @index.corpus.find(utterance.text) is some(source) {
    @offer(edit best, source, identical_score, utterance)
    spec offered = best
    @mark_disputes(edit best, source, utterance)
    proof exact_matches_are_best(self, best, offered, source, utterance)
  } else {
    proof nothing_is_exact(self, best, utterance)
  }

  // A near match scores under 100, so it never displaces one of these or loses its dispute.
  spec exact = best
  prove @are_exact_matches(exact, utterance)
  if best.any(found => found is none) {
    is_wanted = best.map(found => found is none)
    hits = @index.near(utterance.text, is_wanted)
    for done, hit in hits {
      invariant @are_graded(best, utterance)
      invariant every at, found in best {
        if exact[at] is none { found?.is_disputed != true } else { found == exact[at] }
      }

      invariant every tried in hits[..done] { @was_offered(tried.text, best, utterance) }

      @offer(edit best, hit.text, hit.score, utterance)
    }

    prove every source, text in @index.corpus.texts {
      if 75 <= likeness.score(utterance.text, text, @tags()) <= 99
          and @index.coverage.serves(source, is_wanted) {
        @was_offered(source, best, utterance)
      }
    }

    prove every at, found in exact {
      if found is none { @were_near_offered(at, best, utterance) }
    }
  }

  prove every at, found in best {
    is_best_match(found, utterance, @languages[at], @earlier, @tags())
  } by {
    if exact[at] is none { near_match_is_best(self, best, at, utterance) }
  }

  best
}

// Lets each translation of a source text replace its language's best match, if it's better.
fn Memory.offer(self, edit best: [Match?], source: TextId, score: Int, utterance: Utterance) {
  proved require @are_graded(best, utterance) and source < @index.corpus.texts.size
  proved require score == likeness.score(utterance.text, @index.corpus.texts[source], @tags())
  claim @are_improved(best, old best, score, utterance)
  claim @was_offered(source, best, utterance)
  claim every other in 0..@index.corpus.texts.size {
    if @was_offered(other, old best, utterance) { @was_offered(other, best, utterance) }
  }

  for done, entry in @entries_of_source[source] {
    invariant @are_improved(best, old best, score, utterance)
    invariant every tried in @entries_of_source[source][..done] {
      @is_matched(tried, best, utterance)
    }

    candidate = Match { translation: entry.translation, score }
    if best[entry.language] is some(leader) and not @is_better(candidate, leader, utterance) {
      continue
    }

    best[entry.language] = candidate
  }
}

// A tie goes to the translation with the same context, and then to the later one.
fn Memory.is_better(self, a: Match, b: Match, utterance: Utterance) -> Bool {
  if a.score != b.score { return a.score > b.score }
  a_fits = @earlier[a.translation].has_context_of(utterance)
  b_fits = @earlier[b.translation].has_context_of(utterance)
  if a_fits != b_fits { a_fits } else { a.translation > b.translation }
}

fn Memory.mark_disputes(self, edit best: [Match?], source: TextId, utterance: Utterance) {
  proved require @are_graded(best, utterance) and source < @index.corpus.texts.size
  proved require @index.corpus.texts[source] == utterance.text
  claim @are_marked(best, old best, @entries_of_source[source], utterance)

  for entry in @entries_of_source[source] {
    rival = @earlier[entry.translation]
    if edit best[entry.language] is some(leader) {
      if rival.has_context_of(utterance) and rival.target != @earlier[leader.translation].target {
        leader.is_disputed = true
      }
    }
  }
}
