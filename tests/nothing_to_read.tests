// Tests that whole quotes ignore a translation that gives the player nothing to read.

import unicode
import ./helpers { against, basic_tags, one_line, translated, unchanged }

test "a translation with neither a word nor a placeholder is ignored" {
  filler = each("-", `""`, "\u{200b}")
  expect unchanged("Spara spelet", filler, basic_tags) == (:translate, 2, 2.9)
  expect against("Spara spelet!", "Spara spelet", filler, basic_tags) == (:translate, 2, 2.9)
  expect unchanged("<b>Hej</b>", "<b>{filler}</b>", basic_tags) == (:translate, 1, 1.45)
}

test "it neither displaces nor disputes a real one" {
  earlier = [translated("Spara spelet", "Spiel speichern"), translated("Spara spelet", "-")]
  expect one_line("Spara spelet", earlier, basic_tags).0 == :reuse(0)
}

test "one word or placeholder is enough, and a source without words needs neither" {
  (line, target) = each(
    ("Spara spelet", "保存"),
    ("Tre", "3"),
    (`Hej {name}`, `{name}`),
    (`Hej {}`, `{}`),
    ("…", "-"),
    ("<sprite=1>", "<sprite=1>"),
  )
  expect unchanged(line, target, basic_tags).0 == :reuse(0)
  expect unchanged("<b>Hej</b>", "<b></b>").0 == :reuse(0)
}

test "any text without tags or braces counts just if it has a letter or a digit" (drawn: Text) {
  target = drawn.replace("<", "").replace(`{`, "")
  is_readable = target.chars.any(c => unicode.is_letter(c) or unicode.is_digit(c))
  expect (unchanged("Spara spelet", target, basic_tags).0 != :translate) == is_readable
}

test "the limits are as README.md gives them" {
  expect unchanged("Öh…", "……", basic_tags) == (:translate, 1, 1.45)
  expect unchanged("Spara spelet", each("#N/A", "Spara spelet"), basic_tags) == (:reuse(0), 2, 0)
  expect unchanged("OK", "OK", basic_tags) == (:reuse(0), 1, 0)
}
