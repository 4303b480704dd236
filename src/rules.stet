// The rules that every quote keeps, in terms of just what the caller passes in and gets back.

part proofs/rules

import ./grammar
import ./markup { TagList }
import ./placeholders
import ./ranking
import ./script { Line, SpeakerNote }
import ./translation { Translation }
import ./work { WorkItem }

// Each line has one item, with all of the line's words, in the band that its task belongs to.
pub spec fn lists_every_line(items: [WorkItem], lines: [Line], tags: TagList) -> Bool {
  items.size == lines.size and every at, item in items {
    item.words == grammar.word_count(lines[at].text, tags.entries) and item.band.covers(item.task)
  }
}

// Nobody works on a line that's marked, and no other line is held back.
pub spec fn holds_just_marked_lines(items: [WorkItem], lines: [Line]) -> Bool {
  every at, item in items { (item.task is :on_hold) == lines[at].is_on_hold }
}

pub spec fn reuses_only_full_matches(
  items: [WorkItem],
  language: Str,
  lines: [Line],
  earlier: [Translation],
  notes: [SpeakerNote],
  tags: TagList,
) -> Bool {
  every at, item in items {
    if item.task is :reuse(used) {
      used < earlier.size
        and earlier[used].language == language
        and earlier[used].source == lines[at].text
        and earlier[used].speaker == lines[at].speaker
        and earlier[used].note == script.note_of(lines[at].speaker, notes)
        and placeholders.are_intact(lines[at].text, earlier[used].target)
        and markup.is_intact(lines[at].text, earlier[used].target, tags.entries)
        and ranking.counts_for(earlier[used], language, tags)
        and not ranking.has_other_wording(
          earlier[used].target,
          lines[at].with_note(notes),
          language,
          earlier,
          tags,
        )
    }
  }
}

// A translation that nobody looks at never hands printf a placeholder that the game doesn't expect.
pub spec fn reuses_only_what_printf_can_fill(
  items: [WorkItem],
  lines: [Line],
  earlier: [Translation],
) -> Bool {
  every at, item in items {
    if item.task is :reuse(used) and grammar.uses_printf(lines[at].text) {
      used < earlier.size and placeholders.is_safe_for_printf(lines[at].text, earlier[used].target)
    }
  }
}

// Nor does it lose a button's icon, or leave a style open that its source closes.
pub spec fn reuses_only_what_is_safe_to_draw(
  items: [WorkItem],
  lines: [Line],
  earlier: [Translation],
  tags: TagList,
) -> Bool {
  every at, item in items {
    if item.task is :reuse(used) {
      used < earlier.size
        and markup.is_safe_to_draw(lines[at].text, earlier[used].target, tags.entries)
    }
  }
}

// Nor does it leave the player with nothing to read, in place of a line that has words.
pub spec fn reuses_only_what_can_be_read(
  items: [WorkItem],
  earlier: [Translation],
  tags: TagList,
) -> Bool {
  every item in items {
    if item.task is :reuse(used) and item.words > 0 {
      used < earlier.size and grammar.has_something_to_read(earlier[used].target, tags.entries)
    }
  }
}

// Of identical lines that aren't on hold, only the first can be new, and then the others repeat it.
pub spec fn charges_new_text_once(items: [WorkItem], lines: [Line]) -> Bool {
  every later, item in items {
    every at in 0..later {
      if lines[at] == lines[later] and not lines[at].is_on_hold {
        item.band is :repeated | :reused
          and (if items[at].band == :new_text { item.task == :repeat(at) })
      }
    }
  }
}

// A repeat copies an identical line that somebody is paid to work on, so it can't go untranslated.
pub spec fn repeats_only_paid_work(items: [WorkItem], lines: [Line]) -> Bool {
  every at, item in items {
    if item.task is :repeat(first) {
      first < at
        and lines[first] == lines[at]
        and items[first].band is not :repeated | :reused | :on_hold
    }
  }
}

// A line that's said for the first time is priced by its closest translation, or is new.
pub spec fn prices_by_closest_match(
  items: [WorkItem],
  language: Str,
  lines: [Line],
  earlier: [Translation],
  notes: [SpeakerNote],
  tags: TagList,
) -> Bool {
  every at, item in items {
    if not lines[..at].has(lines[at]) {
      item.task.suits(lines[at].with_note(notes), language, earlier, tags)
    }
  }
}

// The studio never pays again for a sound translation that it has.
pub spec fn reuses_every_full_match(
  items: [WorkItem],
  language: Str,
  lines: [Line],
  earlier: [Translation],
  notes: [SpeakerNote],
  tags: TagList,
) -> Bool {
  every at, item in items {
    line = lines[at].with_note(notes)
    every done in earlier {
      if not line.is_on_hold
          and ranking.counts_for(done, language, tags)
          and ranking.is_of(done, line)
          and placeholders.are_intact(line.text, done.target)
          and markup.is_intact(line.text, done.target, tags.entries)
          and not ranking.has_other_wording(done.target, line, language, earlier, tags) {
        item.task is :reuse(used) and used < earlier.size and earlier[used].target == done.target
      }
    }
  }
}

// A translator is paid in full exactly once for a line that isn't on hold and that nothing is near,
// and never otherwise.
pub spec fn charges_just_new_text_as_new(
  items: [WorkItem],
  language: Str,
  lines: [Line],
  earlier: [Translation],
  tags: TagList,
) -> Bool {
  every line in lines {
    times_charged_as_new(line, items, lines)
      == Int(not line.is_on_hold and ranking.is_new(line.text, language, earlier, tags))
  }
}

pub spec fn times_charged_as_new(line: Line, items: [WorkItem], lines: [Line]) -> Int {
  range_list(0, lines.size).count(at => lines.get(at) == line and items.get(at)?.band == :new_text)
}

// All of the rules about a work list.
pub spec fn are_kept(
  items: [WorkItem],
  language: Str,
  lines: [Line],
  earlier: [Translation],
  notes: [SpeakerNote],
  tags: TagList,
) -> Bool {
  opaque

  lists_every_line(items, lines, tags)
    and holds_just_marked_lines(items, lines)
    and reuses_only_full_matches(items, language, lines, earlier, notes, tags)
    and reuses_only_what_printf_can_fill(items, lines, earlier)
    and reuses_only_what_is_safe_to_draw(items, lines, earlier, tags)
    and reuses_only_what_can_be_read(items, earlier, tags)
    and reuses_every_full_match(items, language, lines, earlier, notes, tags)
    and charges_new_text_once(items, lines)
    and charges_just_new_text_as_new(items, language, lines, earlier, tags)
    and repeats_only_paid_work(items, lines)
    and prices_by_closest_match(items, language, lines, earlier, notes, tags)
}
