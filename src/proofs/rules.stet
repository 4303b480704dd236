// The stages of the proof that a work list keeps the rules.

part of rules

// The rules are kept if each first occurrence has the task that suits it, and the others follow it.
pub proof fn follow_from_plan(
  items: [WorkItem],
  language: Str,
  lines: [Line],
  earlier: [Translation],
  notes: [SpeakerNote],
  firsts: [Size],
  tags: TagList,
) {
  require lists_every_line(items, lines, tags)
  require script.are_first_occurrences(firsts, lines.map(line => line.with_note(notes)))
  require every at, item in items {
    work.follows_first(item.task, at, firsts[at], items[firsts[at]].task)
      and (if firsts[at] == at {
        item.task.suits(lines[at].with_note(notes), language, earlier, tags)
      })
  }

  claim are_kept(items, language, lines, earlier, notes, tags)

  prove every at, first in firsts {
    first <= at and firsts[first] == first and lines[first] == lines[at]
  }

  prove every at, first in firsts {
    items[first].task.suits(lines[at].with_note(notes), language, earlier, tags)
  }

  prove every i in 0..lines.size {
    every j in 0..lines.size {
      if lines[i] == lines[j] { firsts[i] == firsts[j] }
    }
  }

  prove reuses_only_full_matches(items, language, lines, earlier, notes, tags)
  prove every at, item in items {
    if item.task is :reuse(used) and grammar.uses_printf(lines[at].text) {
      placeholders.is_safe_for_printf(lines[at].text, earlier[used].target)
    }
  } by {
    if item.task is :reuse(used) {
      placeholders.intact_is_safe(lines[at].text, earlier[used].target)
    }
  }

  prove every at, item in items {
    if item.task is :reuse(used) {
      markup.is_safe_to_draw(lines[at].text, earlier[used].target, tags.entries)
    }
  } by {
    if item.task is :reuse(used) {
      markup.intact_is_safe(lines[at].text, earlier[used].target, tags.entries)
    }
  }

  prove reuses_only_what_can_be_read(items, earlier, tags)
  prove reuses_every_full_match(items, language, lines, earlier, notes, tags)
  prove charges_new_text_once(items, lines)
  prove repeats_only_paid_work(items, lines)
  prove prices_by_closest_match(items, language, lines, earlier, notes, tags)
  prove every at, first in firsts {
    (items[first].band == :new_text)
      == (not lines[at].is_on_hold and ranking.is_new(lines[at].text, language, earlier, tags))
  }

  prove every at, first in firsts {
    times_charged_as_new(lines[at], items, lines) == Int(items[first].band == :new_text)
  } by {
    only_the_first_counts(items, lines, first)
  }

  prove charges_just_new_text_as_new(items, language, lines, earlier, tags)
}

proof fn only_the_first_counts(items: [WorkItem], lines: [Line], first: Int) {
  require items.size == lines.size and 0 <= first < lines.size
  require every at, item in items {
    if lines[at] == lines[first] and item.band == :new_text { at == first }
  }

  claim times_charged_as_new(lines[first], items, lines) == Int(items[first].band == :new_text)

  count_differs_at(
    range_list(0, lines.size),
    first,
    at => lines.get(at) == lines[first] and items.get(at)?.band == :new_text,
    _ => false,
  )
}
