# Reviews

The three bugs below have since been mended. So have two of the points for the owner: a table that's
cut short is refused, and a translation of words that has nothing to read is ignored. The others
stand.

## 2027-01-08, at 9cbbe60
I found two bugs, and both need unusual text. Neither gives a line on hold a wrong task or price.
The prices below are 0 for a reused word, 0.40 for review and 1.45 for a new one.

### What I tried
- 6,000 random updates through the caller, with holds, tags, placeholders, twins, ties and two
  languages. Every work list and quote matched a separate model, in Python, of README.md's rules.
- Some 90 odd texts by hand, including the limits that README.md and NOTES.md name.
- Tables that are cut short, doubled, joined, linked or in another encoding, huge rates, and a full
  disk for the output.
- Eight threads at once, with good and refused updates.
- Up to 20,000 lines from one template, 10,000 speakers of one line, and a line of 50,000 words.

### Bugs
1. **Braces with a no-break space inside are read as a placeholder.** Below, `~` is U+00A0 or U+202F.
   README.md and NOTES.md say that braces which hold whitespace aren't a placeholder, and the
   program does take both characters as whitespace in a blank translation.
   - **Input:** the new line `{n, plural, one {#~dag} other {#~dagar}}`.
     **Right:** 6 words for 8.70, as with plain spaces. **Got:** 4 words for 5.80, so `dag` and
     `dagar` are in no band.
   - **Input:** the line `{n, plural, one {# dag} other {# dagar}}`, with the same speaker's
     translation `{n, plural, one {#~jour} other {#~jours}}`.
     **Right:** reused for 0.00, as with plain spaces. **Got:** review for broken placeholders, 2.40.
2. **Adding a language with no translations can turn a call of half a second into minutes.**
   - **Input:** 20,000 lines, each translated into 12 languages, and a 13th rate card. Line 7 is
     `Sak7 är ett sällsynt föremål som du kan sälja hos smeden för 7 mynt.`, and line i has the
     numbers i and i mod 500.
   - **Right:** about a second. Every line is reused in 12 languages, and the 13th has nothing to
     compare with. The 12 cards alone take 0.5 s, and the 13th alone takes 0.2 s.
   - **Got:** the same totals after 185 s. With 6,000 look-alike lines of 40 words, it's 137 s,
     against 0.2 s and 0.1 s. README.md warns that look-alike lines are slow, but no line here has
     changed.

### For the owner to decide
These could hurt a user, though they look deliberate. README.md or NOTES.md names all but the last
two.
- **Reused, but could crash printf:** `{color:%s} {size:%d}` for `{size:%d} {color:%s}`, and
  `Spieler1%s 2%s` for `Spelare1%s`.
- **Reused, with a value lost or wrong:**
  - `Du hast Münzen` for `Du har %'d mynt`, and likewise with `%I64d`, `%S`, `%1` or `$name`
  - `{m: >5}` for `{n: >5}`, `{lp:>{w}}` for `{hp:>{w}}`, and `}{name}{` for `{{name}}`
  - `{} s für {:.{}f} m` for `{:.{}f} m på {} s`
  - `{a} schlug {b}, und {b} gewann` for `{a} slog {b}, och {a} vann`
  - a plural in ICU's style whose keywords have been translated
- **Reused, with nothing to read or a damaged tag:** a zero-width space for `Hej`, `<b></b>` for
  `<b>…</b>`, and `<b>Hallo</b></b` for `<b>Hej</b>`.
- **Sound, but paid for as a review in every update:** any translation of `<size=120%>%s` or
  `%s har %'d mynt`, `10 %ige Ermäßigung` for `Ger 10 % rabatt`, and `{g, select, male {Er} other
  {Sie}}` for `{g, select, male {Han} other {Hon}}`. If that last one is left in Swedish, it's reused.
- **Paid for again, with no warning:** a line whose translation is filed under `DE`, with a card
  for `de`.
- **Slow, in 12 languages:** 10,000 edited lines like those of bug 2 take 40 s even if all are on
  hold. One translated line that 10,000 speakers say takes 29 s.
- **A table that's cut short in its last column is accepted,** since its last row needs no newline.
  Without its last four bytes, the sample's rates.tsv has the rate `1` for `1.45`, and the total is
  19.45 SEK for 27.10. A translation that's cut to `Save g` is reused.
- **`ß` and `SS` count as different spellings,** and not as a change of case. So `HERR STRAUSS
  VÄNTAR` is new beside `Herr Strauß väntar`, where a change of just case would score 99%.

## 2027-01-08, at 4653710
I looked where the review above didn't, and found one more bug, which is about time. I found no new
answer that the rules forbid. The code hasn't changed, so both bugs above are still open.

### What I tried
- The C++ header directly, in a release build: 3,000 allocations made to fail in turn, 180,000 good
  and refused calls in one process, 6,000 short-lived threads, a stack of 32 KB, a call before
  `main`, NUL and newlines in a text, bad UTF-8, an unknown kind of tag, and the extreme rates.
  Each gave a quote or an exception. Memory didn't grow, and valgrind found nothing.
- Every letter of Unicode 14 against its other cases and its decomposed form. All but 153 of the
  17,388 pairs score 99%. Those are `ß`, `İ`, `ı`, ligatures and rare accented letters.
- Some 90 more texts by hand, with escapes, symbols, and other engines' tags and placeholders, and
  tables as a spreadsheet saves them.
- Up to 200,000 varied lines, 200 languages, long notes, 50,000 translations of one line, very long
  runs of `%`, `{`, `<` and accents, and book-length texts, both generated and real.

### Bugs
1. **A few dozen long texts, such as a game's books, take minutes even if they aren't alike.**
   README.md warns only of lines that are all near each other. Here each is near just its own
   earlier version.
   - **Input:** 60 texts of 5,000 words, each with one translation by the same speaker, and one rate
     card. Each line is its earlier text with ` igen` added. In Python, after `random.seed(1)`, each
     word is `f"ord{int(5000 ** random.random())}"`, so a few are common and most are rare.
   - **Right:** 60 lines at 99%, in a second or so. Quoting each line with its own translation takes
     0.6 s for all 60, and the same 300,000 words take 0.3 s as 150 texts of 2,000.
   - **Got:** the right quote after 250 s. One new text beside 59 of the others takes 4 s.
   - Real prose does it too. 180,000 words of English manuals, edited in the same way, take 0.4 s as
     texts of 200 words, 3 s as texts of 1,000, and 83 s as 45 texts of 4,000.

### For the owner to decide
These follow the rules as they're written, but could hurt a user, and aren't in the list above.
- **Reused, with a style left open or lost:** `<Bold>Gefahr voraus` for `<Bold>Fara</> framför dig`,
  with `Bold` listed, and `Gefahr</color>` for `<#ff0000>Fara</color>`. Neither Unreal's `</>` nor
  the short form of a color can be listed as a tag.
- **Reused, though nobody has translated it:** `Spara spelet`, `-`, `#N/A` or `""` for `Spara
  spelet`. Exports often fill an empty cell with one of those.
- **Reused, with a value lost or swapped:** `Hallo` for `Hej %player%`, `Hej %(name)s`, `Hej %@` or
  `Hej [name]`, and `{!s} von {!r}` for `{!r} slog {!s}`. But `Hej %spelare%` is read as printf's,
  so its sound translation is paid for as a review in every update.
- **Escapes are charged as words.** The caller's tables can't hold a newline, so a game would write
  `\n`. `Rad ett\n\nRad två` and `Salt&nbsp;&amp;&nbsp;peppar` are then 5 words each, and
  `Spelet\nsparas nu` is new beside `Spelet sparas nu`.
- **A zero-width space, joiner or word joiner splits a word,** though a soft hyphen doesn't. With
  one inside `Spara`, `Spara spelet` is 3 new words for 4.35, where a soft hyphen makes it 2 at 99%.
- **Signs and symbols count as punctuation.** So `+5 styrka i strid` scores 99% against `-5 styrka i
  strid`, as do `½ liter mjölk` against `¼ liter mjölk` and `Tryck ←` against `Tryck →`.
- **Slow, in 12 languages:** lines that are just a placeholder, such as `{item_7}`, are all near
  each other. 10,000 take 9 s if half have no translation, and 25 s if all have been edited.
- **The caller knows nothing of a spreadsheet's quoting,** so `"Er sagte ""hallo"""` is reused with
  all of its quotes. And if rates.tsv has just its headings, it prints nothing and exits with 0.
