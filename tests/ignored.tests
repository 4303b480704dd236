// Tests that whole quotes ignore a translation that gives the player nothing to read.

import unicode
import ../workquote { RateCard }
import ../src/translation { Translation }
import ./helpers {
  against, basic_tags, broken_placeholders, german, line_of, one_line, outcome, review_of,
  revision_of, style, translated, unchanged,
}

const tags = basic_tags + [style("color")]
const hej = "<b>Hej</b>"

test "a translation with neither a word nor a placeholder is ignored" {
  filler = each("-", `""`, "\u{200b}")
  expect unchanged("Spara spelet", filler, tags) == (:translate, 2, 2.9)
  expect against("Spara spelet!", "Spara spelet", filler, tags) == (:translate, 2, 2.9)
  expect unchanged(hej, "<b>{filler}</b>", tags) == (:translate, 1, 1.45)
}

test "it neither displaces nor disputes a real one" {
  earlier = [translated("Spara spelet", "Spiel speichern"), translated("Spara spelet", "-")]
  expect one_line("Spara spelet", earlier, tags).0 == :reuse(0)
}

test "in one call, each language goes by the translations that count in it" {
  (old_door, new_door) = ("Öppna den gamla dörren", "Öppna den nya dörren")
  earlier = [
    translated(old_door, "Öffne die alte Tür"),
    translated(new_door, "Öffne die neue Tür"),
    Translation { ..translated(old_door, "-"), language: "fr" },
    Translation { ..translated(new_door, "Ouvre la nouvelle porte"), language: "fr" },
    Translation { ..translated("{old_door}!", "-"), language: "ja" },
  ]

  cards = ["de", "fr", "ja"].map(language => RateCard { ..german, language })
  expect workquote.quote([line_of(old_door)], earlier, [], cards).map(outcome)
    == [([:reuse(0)], 0), ([revision_of(3, 75)], 4.4), ([:translate], 5.8)]
}

test "one word or placeholder is enough, and a source without words needs neither" {
  (line, target) = each(
    ("Spara spelet", "保存"),
    ("Tre", "3"),
    (`Hej {name}`, `{name}`),
    (`Hej {}`, `{}`),
    ("…", "-"),
    ("<sprite=1>", "<sprite=1>"),
  )
  expect unchanged(line, target, tags).0 == :reuse(0)
  expect unchanged(hej, "<b></b>").0 == :reuse(0)
}

test "a translation with nothing but tags and whitespace is ignored" {
  empty = each("<b></b>", "<b> </b><br>", "\u{a0}<b>\t</b>\u{3000}", "<sprite=1>", `<color={c}>`)
  expect unchanged(hej, empty, tags) == (:translate, 1, 1.45)
  expect against("{hej}!", hej, empty, tags) == (:translate, 1, 1.45)

  // It neither displaces nor disputes a real one.
  ignored = translated(hej, empty)
  expect one_line(hej, [translated(hej, "<b>Hallo</b>"), ignored], tags) == (:reuse(0), 1, 0)
  expect one_line(hej, [translated(hej, "<b>Hallo</b>", "Björn"), ignored], tags).0
    == review_of(0, :other_context)
}

test "nothing but tags is a translation if its source has no words" {
  expect unchanged("<sprite=1>", "<sprite=1>", tags) == (:reuse(0), 0, 0)
  expect unchanged("<b>…</b>", "<b></b>", tags) == (:reuse(0), 0, 0)
  expect unchanged(`<b>{name}</b>`, "<b></b>", tags) == (broken_placeholders, 0, 0)
  expect unchanged("<sprite=1>", " ", tags) == (:translate, 0, 0)
}

test "a translation counts just if it has a word or a placeholder outside its listed tags" {
  expect unchanged(`Hej {name}`, `{name}`, tags) == (:reuse(0), 1, 0)
  expect unchanged(hej, "<b></b>") == (:reuse(0), 3, 0)
  expect unchanged(hej, "<b><lacht></b>", tags) == (:reuse(0), 1, 0)
  for target in ["<b>…</b>", "<b></b>!", "<b>\u{200b}</b>"] {
    expect unchanged(hej, target, tags) == (:translate, 1, 1.45)
  }
}

test "any text without tags or braces counts just if it has a letter or a digit" (drawn: Text) {
  target = drawn.replace("<", "").replace(`{`, "")
  is_readable = target.chars.any(c => unicode.is_letter(c) or unicode.is_digit(c))
  expect (unchanged("Spara spelet", target, tags).0 != :translate) == is_readable
}

test "the limits are as README.md gives them" {
  expect unchanged("Öh…", "……", tags) == (:translate, 1, 1.45)
  expect unchanged("Spara spelet", each("#N/A", "Spara spelet"), tags) == (:reuse(0), 2, 0)
  expect unchanged("OK", "OK", tags) == (:reuse(0), 1, 0)
}
