// The rules that every quote keeps, in terms of just what the caller passes in and gets back.

import ./grammar
import ./memory { Translation }
import ./placeholders
import ./script { Line, SpeakerNote }
import ./work { WorkItem }

// Each line has one item, with all of the line's words, in the band that its task belongs to.
pub spec fn lists_every_line(items: [WorkItem], lines: [Line]) -> Bool {
  items.size == lines.size and every at, item in items {
    item.words == grammar.word_count(lines[at].text) and item.band.covers(item.task)
  }
}

pub spec fn reuses_only_full_matches(
  items: [WorkItem],
  language: Str,
  lines: [Line],
  earlier: [Translation],
  notes: [SpeakerNote],
) -> Bool {
  every at, item in items {
    if item.task is :reuse(used) {
      used < earlier.size
        and earlier[used].language == language
        and earlier[used].source == lines[at].text
        and earlier[used].speaker == lines[at].speaker
        and earlier[used].note == script.note_of(lines[at].speaker, notes)
        and placeholders.are_intact(lines[at].text, earlier[used].target)
    }
  }
}

// Of identical lines, only the first can be new, and then all the others are its repeats.
pub spec fn charges_new_text_once(items: [WorkItem], lines: [Line]) -> Bool {
  every later, item in items {
    every at in 0..later {
      if lines[at] == lines[later] {
        item.band is :repeated | :reused
          and (if items[at].band == :new_text { item.task == :repeat(at) })
      }
    }
  }
}

// A repeat copies an identical line that somebody is paid to work on, so it can't go untranslated.
pub spec fn repeats_only_paid_work(items: [WorkItem], lines: [Line]) -> Bool {
  every at, item in items {
    if item.task is :repeat(first) {
      first < at and lines[first] == lines[at] and items[first].band is not :repeated | :reused
    }
  }
}

// A line that isn't a repeat is new, unless it comes with an earlier translation in this language.
pub spec fn discounts_only_with_a_match(
  items: [WorkItem],
  language: Str,
  earlier: [Translation],
) -> Bool {
  every item in items {
    match item.task.translation() {
      some(used) => used < earlier.size and earlier[used].language == language
      none => item.band is :new_text | :repeated
    }
  }
}
