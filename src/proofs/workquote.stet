// The stages of the proof that a quote keeps the rules.

part of workquote

// What the work list adds up to is what the lines do, both in all and on hold.
proof fn sums_are_those_of_lines(items: [WorkItem], lines: [Line], tags: TagList) {
  require rules.lists_every_line(items, lines, tags) and rules.holds_just_marked_lines(items, lines)
  claim items.sum(item => item.words)
    == lines.sum(line => grammar.word_count(line.text, tags.entries))
  claim items.count(item => item.band == :on_hold) == lines.count(line => line.is_on_hold)
  claim pricing.words_in(:on_hold, items) == lines.sum(line => words_on_hold(line, tags.entries))
}
