# Notes

## Open questions
None.

## Rules that must always hold
1. Every source word is counted in exactly one price band per language.
2. A translation is reused without review only when its text, placeholders and speaker context all
   match, and it's in the language that I asked for.
3. Among identical new lines with the same context, exactly one is charged as new. A line on hold
   isn't one of them, wherever it stands.
4. No line is left untranslated unless it's on hold: a repeat always points to an identical line
   that somebody works on, and so never to one on hold.
5. A line that isn't on hold is priced by its closest earlier translation in that language.
6. A quote adds up: each charge is its words times its rate, and the total is the sum of the charges.
7. A percentage in a line that isn't formatted with printf never sends a sound translation to
   review. README.md says which `%` is a percent sign, and which lines are formatted with printf. It
   also gives the limit: `10 %ige`, `10 %-chans`, `%10dan` and `<b>10</b>%ige` are read as having
   placeholders.
8. A translation that loses or adds a real placeholder is never reused without review. README.md
   gives the limits, such as the sources `Spelare1%s` and `%S vann`.
9. A line that's formatted with printf is never reused when it or its translation has a stray `%`.
10. A reused translation of a printf line keeps the order and number of its unnamed printf
    placeholders, inside braces or outside.
11. A translation that has more or fewer loose braces of either kind than its source is never reused
    without review.
12. Two lines score 99% if they differ only, between the letters of a word, in soft hyphens, in `’`
    for `'`, or in U+2010 or U+2011 for `-`.
13. A translation whose markup isn't intact is never reused without review. README.md says what a
    tag is, and when markup is intact.
14. Nothing inside a tag is charged as a word, and every word outside the tags is counted in exactly
    one band.
15. With no tags listed, markup is ordinary text, and looking for it takes next to no time.
16. A line on hold costs nothing in any language, and the quote shows all of its words.
17. Only a line that's marked is on hold. The others get the tasks and prices that they'd get if
    the lines on hold weren't in the update.
18. A line that has words is never reused with a translation that has neither a word nor a
    placeholder outside its listed tags.
19. Braces that hold whitespace of any kind are never a placeholder, so their words are counted.

## Other rules
- Braces (`{name}`) and printf (`%d`) are the two styles of placeholder. Tags that aren't listed and
  ICU's plurals aren't recognized, so their keywords count as words.
- The space that may follow a tag's name is U+0020. With a tab or a no-break space there, it's
  ordinary text.
- A slash never changes a tag's kind. So `</br>` is a break, `</sprite>` is an icon, and `<b/>`
  opens a style.
- The context is the speaker together with the note. So any edit to a note sends all of that
  speaker's translated lines to review.
- The near bands begin at 95, 85 and 75%, and anything less is new. So a line of three words with
  one changed is new.
- A word is a run of letters and digits. A single hyphen, apostrophe, colon, full stop or underscore
  inside it doesn't end it, nor does a comma between digits. So `e-post`, `EU:s` and `3,5` are one
  word each. The source language has to put spaces between its words.
- Placeholders and punctuation aren't words, but the ending in `{name}s` is. A line without words
  is still on the work list, and costs nothing.
- `%%` and `50% skada` have no placeholder.
- A `%%` anywhere in a source marks it as formatted with printf, even inside braces.
- Inside a placeholder in braces, a `%` after a digit isn't a percent sign. So `{slot1%d}` marks its
  source as formatted with printf, as `{slot%d}` does.
- When a line is graded against an earlier source, each decides for itself what its `%` is.
- Texts, speakers, notes and languages are compared byte for byte, so `de` isn't `DE`.
- A speaker without a note has an empty one. The same note may be given twice.
- Among equally close matches, one with the same context wins, and then the latest in the list.
- An earlier translation is also ignored if its language has no rate card.
- Whitespace is what Unicode calls White_Space. A zero-width space isn't, so it may stand in a
  placeholder, and counts as a translation of a source without words.
- Lines are only graded against earlier translations, so two new lines that are nearly the same are
  both new.
- Each band's amount is rounded once, half up, to a hundredth of whatever the currency is.
- A table with no bytes at all has no last row to name, so the caller refuses it for its headings.
