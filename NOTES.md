# Notes

## Open questions
None.

## Rules that must always hold
README.md defines the terms, and gives the limits of the rules on placeholders and markup.

1. Every source word is counted in exactly one price band per language. Nothing inside a tag is a
   word, and braces that hold whitespace of any kind are never a placeholder, so their words count.
2. A quote adds up: each charge is its words times its rate, and the total is the sum of the charges.
3. A line that isn't on hold is priced by its closest earlier translation in that language.
4. A translation is reused without review only when its text, placeholders and speaker context all
   match, its markup is intact, and it's in the quote's language.
5. A translation is never reused without review if it loses or adds a placeholder, or has more or
   fewer loose braces of either kind than its source. In a line that's formatted with printf, it also
   has to keep the order and number of the unnamed printf placeholders, inside braces or outside,
   and neither text may have a stray `%`.
6. A line that has words is never reused with a translation that has neither a word nor a
   placeholder outside its listed tags.
7. A percentage in a line that isn't formatted with printf never sends a sound translation to review.
8. Two lines score 99% if they differ only, between the letters of a word, in soft hyphens, in `’`
   for `'`, or in U+2010 or U+2011 for `-`.
9. Among identical new lines with the same context that aren't on hold, exactly one is charged as
   new. A repeat always points to an identical line that somebody works on, so no line is left
   untranslated unless it's on hold.
10. Only a line that's marked is on hold. It costs nothing in any language, and the quote shows all
    of its words. The other lines get the tasks and prices that they'd get if it weren't there.

## Other rules
Words:
- A word is a run of letters and digits. A single hyphen, apostrophe, colon, full stop or underscore
  inside it doesn't end it, nor does a comma between digits. So `e-post`, `EU:s` and `3,5` are one
  word each. The source language has to put spaces between its words.
- The ending in `{name}s` is a word, and so are the keywords of a plural in ICU's style.
- A line without words is still on the work list, and costs nothing.
- Whitespace is what Unicode calls White_Space. A zero-width space isn't, so it may stand in a
  placeholder, and counts as a translation of a source without words.

Percent signs:
- `%%` and `50% skada` have no placeholder.
- A `%%` marks its source as formatted with printf even inside braces. Inside a placeholder in
  braces, a `%` after a digit isn't a percent sign, so `{slot1%d}` marks it as `{slot%d}` does.
- When a line is graded against an earlier source, each decides for itself what its `%` is.

Tags:
- The space that may follow a tag's name is U+0020. With a tab or a no-break space there, it's
  ordinary text.
- A slash never changes a tag's kind. So `</br>` is a break, `</sprite>` is an icon, and `<b/>`
  opens a style.

Matches:
- Speakers and notes are compared byte for byte. A speaker without a note has an empty one, and the
  same note may be given twice.
- Among equally close matches, one with the same context wins, and then the latest in the list.
- An earlier translation is ignored if its language has no rate card.
- Lines are only graded against earlier translations, so two new lines that are nearly the same are
  both new.

The caller:
- A table with no bytes at all has no last row to name, so it's refused for its headings.
