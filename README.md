# workquote

workquote is a library that tells a game studio what it will cost to translate an update. Most of an
update's lines have been translated before, or differ only a little from lines that have. The
library finds each line's closest earlier translation, and decides whether the line can be reused,
needs a review or a revision, or is new.

Your C++ build tool passes in the current lines, the earlier translations, the notes on the speakers
and the translators' rates. It gets back a work list and an itemized quote for each language. The
library reads no files and keeps no state. It comes with a small program, *the caller*, which quotes
a folder of tables.

## Quote an update

Run these commands in this folder. They build the library and the caller, and quote the sample,
whose lines are in Swedish.

```sh
stet release --lib c workquote.stet -o dist
(cd dist && cc -O2 -c workquote_rt.c workquote_try.c && ar rs libworkquote.a workquote_rt.o workquote_try.o)
c++ -std=c++17 -O2 -Idist -Ihosts/cpp hosts/cpp/quote_update.cpp dist/libworkquote.a -pthread -o dist/quote_update
dist/quote_update hosts/cpp/sample
```
```text
Work for de
  gate.1   reuse: Willkommen in Birka, {name}!
  gate.2   review (other context): Willkommen in Birka, {name}!
  shop.1   review (broken placeholders): Ihr habt noch Münzen.
  quest.1  revise (87%): Holt das alte Schwert aus der südlichen Höhle.
  fight.1  translate
  fight.2  copy from fight.1
  menu.1   translate
Quote for de
  reused         3 words x 0.0000 =      0.00
  repeated       3 words x 0.0125 =      0.04
  review         7 words x 0.0400 =      0.28
  85-94%         8 words x 0.0900 =      0.72
  new            5 words x 0.1500 =      0.75
  total                                  1.79 EUR
…
```

The work list says what to do with each line, and shows the earlier translation to start from. The
quote charges the words in each [price band](#the-price-bands) at that band's rate. The English work
list and quote follow the German ones.

## Write your own tables

Put these tables in a folder, and give the caller that folder. Each is a UTF-8 file with tabs
between its columns. Its first row has the headings below, in that order.

| Table | Headings | Each row is |
|-|-|-|
| lines.tsv | `id`, `speaker`, `text`, and optionally [`hold`](#lines-on-hold) | a line of the game as it is now |
| translations.tsv | `language`, `speaker`, `note`, `source`, `target` | an earlier translation, with the speaker and the note as they were when it was made |
| notes.tsv | `speaker`, `note` | what translators are told about a speaker, such as gender and tone |
| rates.tsv | `language`, `currency`, `reused`, `repeated`, `review`, `95-99%`, `85-94%`, `75-84%`, `new` | a *rate card*, which names a language to quote for and the price of one word in each band |
| tags.tsv, which is optional | `name`, `kind` | one of the game's [markup tags](#markup-tags) |

A rate is written as 1 to 14 digits, which may be followed by a point or a comma and 1 to 4
decimals. So `0`, `1.45` and `0,0125` are rates, and `-1`, `1.`, `.5` and an empty cell aren't.

Each line needs its own id, and ids are compared byte for byte. Every table must end with a newline,
even if it has only headings, since it may otherwise have been cut short. A cut exactly between two
rows can't be seen. Blank rows are skipped, and a byte order mark and CR LF are accepted.

If a table is missing or breaks one of these rules, the caller says what's wrong, prints no quote
and exits with 1. It names the first row that repeats an id, and the last row of a table that lacks
its newline. Unless it's given exactly one folder, it prints its usage and exits with 2.

## Call the library from C++

Save this program as dist/example.cpp. It has a translation of its first line, which is reused for
free, and its second line is two new words.

```cpp
#include <iostream>

#include "workquote.hpp"

int main() {
  workquote::Update update;
  update.lines = {{"Hej {name}!", "Astrid"}, {"Spara spelet", "menu"}};
  update.notes = {{"Astrid", "Formal"}};
  // The language, source and target, and then the speaker and the note as they were at the time.
  update.earlier = {{"de", "Hej {name}!", "Hallo {name}!", "Astrid", "Formal"}};
  // A word's price in each band, in ten-thousandths, so a new word costs 1.45.
  update.cards = {{"de", "SEK", {0, 1500, 4000, 5000, 9000, 1'1000, 1'4500}}};

  for (const workquote::Quote& quote : workquote::quote(update)) {
    std::cout << quote.language << ": " << quote.total << " öre\n";
  }
}
```
```sh
c++ -std=c++17 -O2 -Idist -Ihosts/cpp dist/example.cpp dist/libworkquote.a -pthread -o dist/example
dist/example
```
```text
de: 290 öre
```

`quote.work[i]` says what to do with `update.lines[i]`, and refers to other lines and to earlier
translations by their positions. When a translation comes back, save it with its speaker and note,
in place of any that it corrects, so that the next update can reuse it.

`quote` throws `workquote::Error` for text that isn't UTF-8, two different notes for one speaker,
two rate cards for one language, a negative rate, a tag with a bad or repeated name, or a price that
doesn't fit in 64 bits.

## The price bands

A line that isn't on hold goes in the first band that fits. Its *context* is its speaker and that
speaker's note, so any edit to a note sends that speaker's translated lines to review.

| Band | The line |
|-|-|
| `reused` | has been translated with the same text and context, in only one way, and with its placeholders and markup intact |
| `repeated` | has the same text and context as a line before it that isn't on hold |
| `review` | has been translated with the same text |
| `near_95`, `near_85`, `near_75` | scores 95–99%, 85–94% or 75–84% against its closest translated text |
| `new_text` | has no such match |
| `on_hold` | is marked as on hold, whatever else fits |

Each band's amount is rounded once, half up, to a hundredth of whatever the currency is.

The score is 100% less the words and placeholders that have to be added, removed or replaced, as a
share of the longer line. A change of just case, the punctuation between words or a placeholder's
name scores 99%. So does an edit inside a word that a reader can hardly see: soft hyphens (U+00AD)
are ignored, `’` is taken as `'`, and U+2010 and U+2011 as `-`. Any other difference in a word's
marks is spelling, so `e-post` isn't `epost`, and `3,5` isn't `3.5`. Two marks in a row end a word,
even if they're soft hyphens. Reuse and repeats need the same text, byte for byte.

Placeholders look like `{name}`, `{0:>3}`, `{}`, `%d` or `%1$s`. They're never charged, and never
match a word. A translation keeps them intact if it has the same ones as its source, with the
unnamed ones in the same order. A named one may be said more or fewer times.
[Percent signs and braces](#percent-signs-and-braces) has the fine points.

## Translations that are ignored

An earlier translation is ignored if it's blank and its source isn't. It's also ignored if its
source has a word, and it has neither a word nor a placeholder outside its listed tags. So
`Spara spelet` is new if its only translation is `-`, `""` or a zero-width space. One that's ignored
is nobody's closest match, and disputes no other.

This rule has limits:
- A sound translation without words, such as `……` for `Öh…`, is ignored too.
- `#N/A` and a copy of the source are still reused, since `OK` is right for `OK`.

## Lines on hold

Mark a line that the writers haven't finished, and it's on hold in every language.

```cpp
update.lines[1].is_on_hold = true;
```

It keeps its place on the work list, with the task `workquote_Task_on_hold`. Its words are counted
as usual, in the last band, `workquote_Band_on_hold`. That band's rate is always 0, and isn't on the
rate card.

The other lines are quoted as if it weren't there. So no line is copied from one on hold: the first
identical line that isn't on hold is reused, or is worked on and charged for.

For the caller, lines.tsv may have a fourth column, headed `hold`, with `yes` or `no` in each row.
For any other value, or none, the caller names the row, prints no quote and exits with 1. This puts
two of the sample's lines on hold:

```sh
mkdir -p dist/held && cp hosts/cpp/sample/*.tsv dist/held
awk '{ print $0 "\t" (NR == 1 ? "hold" : /^(quest|menu)/ ? "yes" : "no") }' \
  hosts/cpp/sample/lines.tsv > dist/held/lines.tsv
dist/quote_update dist/held
```
```text
Work for de
  gate.1   reuse: Willkommen in Birka, {name}!
  gate.2   review (other context): Willkommen in Birka, {name}!
  shop.1   review (broken placeholders): Ihr habt noch Münzen.
  quest.1  on hold
  fight.1  translate
  fight.2  copy from fight.1
  menu.1   on hold
Quote for de
  reused         3 words x 0.0000 =      0.00
  repeated       3 words x 0.0125 =      0.04
  review         7 words x 0.0400 =      0.28
  new            3 words x 0.1500 =      0.45
  on hold       10 words x 0.0000 =      0.00
  total                                  0.77 EUR
…
```

## Markup tags

Markup is ordinary text unless the update lists the game's tags. The list applies to the lines and
the earlier translations alike.

```cpp
update.tags = {{"b", workquote_TagKind_style},
               {"color", workquote_TagKind_style},
               {"sprite", workquote_TagKind_icon},
               {"br", workquote_TagKind_break}};
```

The caller reads the list from tags.tsv, where a kind is `style`, `icon` or `break`. For any other
kind, it names the row, prints no quote and exits with 1. hosts/cpp/markup has the four tags above,
and these lines:

```text
lift     <b>Lyft</b> den nu
danger   <color=#ff0000>Fara</color> framför dig
jump     Tryck <sprite=1> för att hoppa
saving   <b>Varning!</b><br>Spelet sparas
save     <b>S</b>para
```
```sh
dist/quote_update hosts/cpp/markup
```
```text
Work for de
  lift     reuse: <b>Heb</b> es jetzt<br><b>auf</b>
  danger   review (broken markup): <color=#ff0000>Gefahr voraus
  jump     review (broken markup): Zum Springen drücken
  saving   revise (99%): Achtung! Das Spiel wird gespeichert
  save     translate
Quote for de
  reused         3 words x 0.0000 =      0.00
  review         7 words x 0.4000 =      2.80
  95-99%         3 words x 0.5000 =      1.50
  new            1 words x 1.4500 =      1.45
  total                                  5.75 SEK
```

A name is one or more ASCII letters, digits, hyphens or underscores, and is compared byte for byte.
An update with any other name, or with one that's listed twice, is refused. The error says which
entry, counting from 1.

A *tag* is `<`, an optional `/` and a listed name. Then comes either `>`, or a space, `=` or `/` and
everything up to the next `>`, with no other `<` in it. Anything else is ordinary text, such as
`<skrattar>` or `3 < 5`.

The game fills in placeholders before it draws markup. So placeholders, [loose braces and each
`%`](#percent-signs-and-braces) are read and checked in the whole text, inside tags too. A `<` or
`>` within a placeholder neither begins nor ends a tag, so `<size={n:>3}>` is one tag.

| Kind | For words and scores, the whole tag is | A translation's markup is *intact* if it has |
|-|-|-|
| `style` | nothing, so `<b>S</b>para` is one word | each of the source's at least as often, and no others |
| `icon` | one placeholder | each of the source's exactly as often, in any order, and no others |
| `break` | a space | any number, anywhere |

Tags are compared whole, byte for byte. If the source's style tags nest, the translation's have to
nest too, in any order. If they don't, it needs exactly the source's, in the same order. A style tag
that begins with `</` closes, and any other opens. They *nest* if each closing tag has the name of
the latest one that's still open, and none is left open.

An earlier translation of the same text goes to review if its markup isn't intact. The reason that's
given is the first that applies of broken placeholders, broken markup, other context and disputed.
Whether markup is intact never affects which match is closest. Reuse and repeats need the same text,
tags included.

Tags give the player [nothing to read](#translations-that-are-ignored). So `<b>Hej</b>` is new if
its only translation is `<b></b>`, but `<sprite=1>` is reused for `<sprite=1>`, which has no word.

These rules have limits:
- Punctuation isn't a word, so `<b></b>` can be reused for `<b>…</b>`.
- Text inside a tag is never charged and can't be translated. A translation that has `<link=Karte>`
  for `<link=karta>` goes to review.
- A `>` ends a tag even within quotes, so `<sprite name="a>b">` is followed by the word `b`.
- A damaged tag is ordinary text. So the `b` of `<b Hej` is charged as a word, and a translation
  that adds such a tag can be reused.
- The rules for placeholders know nothing of tags. So `<size=120%>` has a stray `%` in a line that's
  formatted with printf, `<b>10</b>%ige` has the placeholder `%i`, and a translation that splits a
  phrase in `<color=%s>` has a placeholder too many.

## What's proved, and what's tested

The rules that follow are proved of every quote that the library returns. They're stated in
workquote.stet and src/rules.stet. Loose braces, a stray `%` and printf lines are explained
[further down](#percent-signs-and-braces).

These are proved of counts and prices:
- Each line is on the work list once, with all of its words in the band that the table gives. Its
  words are those outside its placeholders and tags, and braces that hold whitespace of any kind are
  never a placeholder.
- The charges count each line and each word exactly once. A band without lines costs nothing.
- Each charge is its words times the card's rate for its band, rounded half up to a hundredth, and
  the total is the sum of the charges.
- Just the lines that are marked are on hold. Their band has all of their words and no others, and
  its rate and its amount are 0.

These are proved of matches and repeats:
- A translation is ignored if it's blank and its source isn't, or if its source has a word and it
  has neither a word nor a placeholder outside its tags. The rules below are about the other
  translations.
- A line that's reused, reviewed or revised comes with its closest translation in that language, as
  if it had been compared with them all. Its score, or the reason for its review, is as defined
  above.
- Of identical lines with the same context that aren't on hold, exactly one is charged as new if no
  translation in that language scores 75% or more, and the others are its repeats. Otherwise none of
  them is new.
- A repeat always points to an identical line that's translated, revised or reviewed, and so never
  to one on hold.

A line that isn't on hold is reused if, and only if, it has a translation that meets all of these:
- It was made for the line's text, speaker and note, in the quote's language, and no other such
  translation is worded differently.
- It has the source's placeholders and no others, with the unnamed ones in the same order. A named
  one may be said more or fewer times.
- It has as many loose braces of each kind as the source, and its markup is intact.
- If the line is formatted with printf, neither text has a stray `%`.

A reused translation is proved to be safe for the game in these ways:
- If the line has words, it has a word or a placeholder outside its tags.
- It has just its source's icons. If the source's styles nest, it closes each style as often as it
  opens it.
- In a printf line, it has its source's unnamed printf placeholders, in the same order and number,
  inside braces or outside.
- In a printf line, each `%` that printf would try to fill in begins one of the source's
  placeholders. That leaves out a source with a `%` inside a placeholder in braces.

It's also proved that an update is refused if it has clashing notes, a repeated language, a negative
rate or a tag with a bad or repeated name, and that the note, card or tag that's named has that
fault. If its text is UTF-8, the only other refusal is a price that's too large, and then the
update's words would cost over 9 × 10¹⁶ at one of that card's rates.

src/markup.stet proves that splitting a text at its tags changes none of its placeholders, and that
with no tags listed, nothing is a tag and no markup is broken.

The proofs stop here:
- **They go by definitions,** which are written apart from the code: src/grammar.stet for words,
  placeholders, loose braces, percent signs and tags, src/likeness.stet for the score, and
  src/ranking.stet for which translations count and which is closest. They have the limits that this
  page gives, and nothing checks them against how the game formats and draws its text. So the rules
  on printf protect only the lines that the library recognizes as printf's.
- **Picking out the words that a score compares is only tested,** and scores, closest matches and
  what counts as new all rest on that. How many words and placeholders a line has is proved. Their
  order and spelling aren't, nor that case, the encoding of accents and the edits that a reader can
  hardly see are ignored. Stet's Unicode tables are taken as right.
- **They're about calls that end normally.** Indexes and sums are checked at run time where they
  aren't proved, and a failed check throws `workquote::Error`.
- **The C++ header and caller are only tested** (by the scripts in test/), as are the check for
  UTF-8, the wording of errors, calls from several threads, and speed.

Three slow models in tests/ check whole quotes without those definitions. One draws updates of
sentences that are a few edits apart, with some on hold, one draws texts with percent signs and
braces, and one draws texts with tags.

To check all of this, run `stet prove --thorough` and then `stet test --thorough --scripts`.

## Speed

In the tests, 50,000 lines with 600,000 earlier translations are quoted for 13 languages in a
second or two and under 400 MB. 60 unrelated books of 5,000 words, each edited in one place, take
about a second.

A line is only compared with the texts of the languages that lack it. So a call with a language
that's just been added takes about as long as quoting that language and the others apart. With no
tags listed, looking for markup takes next to no time.

These kinds of update are still slow. Their time grows with the square of the numbers given.
- **Many look-alike lines that need work,** in a language that has translations of many like them.
  3,000 that are all near each other take a second or two at 5 words each, and half a minute at 40.
  Putting them on hold saves no time.
- **One line that thousands of speakers say,** with a translation for each. 10,000 take half a
  minute in 12 languages.
- **A long text that's edited in places far apart,** since all that's between them is compared word
  by word. That takes a tenth of a second for 5,000 words, and 6 s for 50,000.
- **Long texts that share half of their phrases or more,** or that are made of just a few dozen
  words. Each pair can take as long as such an edited text.
- **Hundreds of edited or new books,** even if they're unrelated. 300 of 5,000 words take 20 s.

## Percent signs and braces

A brace is *loose* if it isn't part of a placeholder. In every line, the placeholders are intact
only if the translation has as many loose `{` as its source, and as many loose `}`, in any order.
That changes no word count, score or choice of closest match.

A `%` directly after a digit 0–9, or directly after a placeholder in braces, is a percent sign, as
in `10%ige` and `{n}%-os`. It begins no placeholder, and what follows it is ordinary text. The
exception is a source text that has `%%`, or a printf placeholder in any other position. The game
formats that line with printf, so there `1%d` has a placeholder, both in the source and in its
translations. The source decides this, and never the translation.

A source is also formatted with printf if one of its placeholders in braces holds a printf
placeholder with no colon before it in those braces. So `{%s}` and `{color=%s}` mark a source as
printf's, and `{start:%F}` and `{n:.0%}` don't.

In a line that's formatted with printf, a `%` is *stray* if, reading from left to right, it's
neither half of a `%%` nor part of a placeholder, as in `%s deals 10% damage`. If the translation or
its source has a stray `%`, the placeholders aren't intact, so an earlier translation of that same
text goes to review for broken placeholders. That changes no word count, score or choice of closest
match.

printf knows nothing of braces. So in such a line, braces that hold an unnamed printf placeholder,
as `{color=%s}` does, count as unnamed too, and have to keep their order.

These rules have limits:
- The library doesn't know printf's rarer forms, such as `% d`, `%'d`, `%a`, `%n`, `%p`, `%S` or
  `%I64d`, so their `%` is stray. A printf source with a stray `%`, such as `%s har %'d mynt`, is
  never reused until the studio rewrites it.
- A source isn't seen as formatted with printf if it has only unknown forms, as `%S vann` does, or
  only placeholders that stand where a percent sign would, as `Spelare1%s` does. So a translation
  that loses or adds one of those, or has a lone `%`, can be reused.
- Nor is a source whose printf placeholders all follow a colon in braces, since they can't be told
  from a date's format. So `{size:%d} {color:%s}` can be reused for `{color:%s} {size:%d}`, which
  would crash printf.
- `10 %ige`, `10 %-chans` and `%10dan` are read as having the placeholders `%i`, `%-c` and `%10d`,
  and a source with one of them as formatted with printf. So a sound translation can go to review,
  which is the smaller harm.
- Doubled braces escape nothing, so `{{name}}` has the placeholder `{name}` and two loose braces.
- A `%` inside a placeholder in braces, as in `{n:.0%}`, is never stray.
- `%2$d for %1$s` goes to review for `%s har %d`, since not every printf knows that form. If the
  game's does, the studio can number the source's placeholders, as in `%1$s har %2$d`.
- Braces aren't a placeholder if they're unpaired, or hold other braces or any whitespace, such as a
  no-break space. What stands between loose braces is ordinary text. So the `n` and the `5` of
  `{n: >5}` are charged as words, and a translation that changes them can be reused.
- A plural in ICU's style that gains or loses a branch goes to review, even if the language needs
  that. A branch without spaces, such as `{#}`, is read as a named placeholder, so it may be said
  more or fewer times.

## Other limits

- Other engines' placeholders, such as `%player%`, `%(name)s`, `%@`, `$name` and `[name]`, aren't
  protected, and nor is the order of `{!r}` and `{!s}`. A translation that loses one can be reused.
- `</>` and `<#ff0000>` can't be listed as tags, so they're ordinary text.
- Escapes such as `\n` and `&nbsp;` are charged as words, and a zero-width character splits a word.
- Signs count as punctuation, so `+5 styrka` scores 99% against `-5 styrka`.
- `ß` and `SS` are different spellings, and not just a change of case.
- Languages are compared byte for byte, so a translation under `DE` isn't used for `de`.
- The caller knows nothing of a spreadsheet's quoting, so quotation marks are part of the text. It
  prints nothing if there's no rate card.
