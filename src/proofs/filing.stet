// What a Memory knows about how its translations are filed.

part of memory

// Each entry is under its own source text, and has its own language.
spec fn are_filed_rightly(
  entries_of_source: [List<Entry>],
  sources: [Text],
  earlier: [Translation],
  languages: [Text],
  tags: TagList,
) -> Bool {
  entries_of_source.size == sources.size and every source, entries in entries_of_source {
    every entry in entries {
      entry.translation < earlier.size
        and entry.language < languages.size
        and ranking.counts_for(earlier[entry.translation], languages[entry.language], tags)
        and earlier[entry.translation].source == sources[source]
    }
  }
}

spec fn are_all_filed(
  entries_of_source: [List<Entry>],
  earlier: [Translation],
  languages: [Text],
  tags: TagList,
) -> Bool {
  every at, translation in earlier {
    every language, name in languages {
      if ranking.counts_for(translation, name, tags) { is_filed(at, language, entries_of_source) }
    }
  }
}

spec fn is_filed(translation: Int, language: Int, entries_of_source: [List<Entry>]) -> Bool {
  any entries in entries_of_source {
    any entry in entries {
      entry.translation == translation and entry.language == language
    }
  }
}

spec fn are_covered(entries_of_source: [List<Entry>], languages_of_source: [List<Size>]) -> Bool {
  languages_of_source.size == entries_of_source.size
    and every source, entries in entries_of_source {
      every entry in entries { languages_of_source[source].has(entry.language) }
    }
}
