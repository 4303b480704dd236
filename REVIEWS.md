# Reviews

## 2027-01-08, at 9cbbe60
I found two bugs, and both need unusual text. Neither gives a line on hold a wrong task or price.
The prices below are 0 for a reused word, 0.40 for review and 1.45 for a new one.

### What I tried
- 6,000 random updates through the caller, with holds, tags, placeholders, twins, ties and two
  languages. Every work list and quote matched a separate model, in Python, of README.md's rules.
- Some 90 odd texts by hand, including the limits that README.md and NOTES.md name.
- Tables that are cut short, doubled, joined, linked or in another encoding, huge rates, and a full
  disk for the output.
- Eight threads at once, with good and refused updates.
- Up to 20,000 lines from one template, 10,000 speakers of one line, and a line of 50,000 words.

### Bugs
1. **Braces with a no-break space inside are read as a placeholder.** Below, `~` is U+00A0 or U+202F.
   README.md and NOTES.md say that braces which hold whitespace aren't a placeholder, and the
   program does take both characters as whitespace in a blank translation.
   - **Input:** the new line `{n, plural, one {#~dag} other {#~dagar}}`.
     **Right:** 6 words for 8.70, as with plain spaces. **Got:** 4 words for 5.80, so `dag` and
     `dagar` are in no band.
   - **Input:** the line `{n, plural, one {# dag} other {# dagar}}`, with the same speaker's
     translation `{n, plural, one {#~jour} other {#~jours}}`.
     **Right:** reused for 0.00, as with plain spaces. **Got:** review for broken placeholders, 2.40.
2. **Adding a language with no translations can turn a call of half a second into minutes.**
   - **Input:** 20,000 lines, each translated into 12 languages, and a 13th rate card. Line 7 is
     `Sak7 är ett sällsynt föremål som du kan sälja hos smeden för 7 mynt.`, and line i has the
     numbers i and i mod 500.
   - **Right:** about a second. Every line is reused in 12 languages, and the 13th has nothing to
     compare with. The 12 cards alone take 0.5 s, and the 13th alone takes 0.2 s.
   - **Got:** the same totals after 185 s. With 6,000 look-alike lines of 40 words, it's 137 s,
     against 0.2 s and 0.1 s. README.md warns that look-alike lines are slow, but no line here has
     changed.

### For the owner to decide
These could hurt a user, though they look deliberate. README.md or NOTES.md names all but the last
two.
- **Reused, but could crash printf:** `{color:%s} {size:%d}` for `{size:%d} {color:%s}`, and
  `Spieler1%s 2%s` for `Spelare1%s`.
- **Reused, with a value lost or wrong:**
  - `Du hast Münzen` for `Du har %'d mynt`, and likewise with `%I64d`, `%S`, `%1` or `$name`
  - `{m: >5}` for `{n: >5}`, `{lp:>{w}}` for `{hp:>{w}}`, and `}{name}{` for `{{name}}`
  - `{} s für {:.{}f} m` for `{:.{}f} m på {} s`
  - `{a} schlug {b}, und {b} gewann` for `{a} slog {b}, och {a} vann`
  - a plural in ICU's style whose keywords have been translated
- **Reused, with nothing to read or a damaged tag:** a zero-width space for `Hej`, `<b></b>` for
  `<b>…</b>`, and `<b>Hallo</b></b` for `<b>Hej</b>`.
- **Sound, but paid for as a review in every update:** any translation of `<size=120%>%s` or
  `%s har %'d mynt`, `10 %ige Ermäßigung` for `Ger 10 % rabatt`, and `{g, select, male {Er} other
  {Sie}}` for `{g, select, male {Han} other {Hon}}`. If that last one is left in Swedish, it's reused.
- **Paid for again, with no warning:** a line whose translation is filed under `DE`, with a card
  for `de`.
- **Slow, in 12 languages:** 10,000 edited lines like those of bug 2 take 40 s even if all are on
  hold. One translated line that 10,000 speakers say takes 29 s.
- **A table that's cut short in its last column is accepted,** since its last row needs no newline.
  Without its last four bytes, the sample's rates.tsv has the rate `1` for `1.45`, and the total is
  19.45 SEK for 27.10. A translation that's cut to `Save g` is reused.
- **`ß` and `SS` count as different spellings,** and not as a change of case. So `HERR STRAUSS
  VÄNTAR` is new beside `Herr Strauß väntar`, where a change of just case would score 99%.
