// Tests the answers that README.md gives as limits of what the library recognizes.

import ../src/translation { Translation }
import ./helpers { against, nearly_same, one_line, style, translated, unchanged }

test "other engines' placeholders aren't protected" {
  line = each("Hej %player%", "Hej %(name)s", "Hej %@", "Hej $name", "Hej [name]")
  expect unchanged(line, "Hallo").0 == :reuse(0)
}

test "placeholders with just a conversion may change places" {
  expect unchanged(`{!r} slog {!s}`, `{!s} von {!r}`).0 == :reuse(0)
}

test "a closing tag without a name is ordinary text" {
  expect unchanged("<b>Fara</> framför dig", "<b>Gefahr voraus", [style("b")]).0 == :reuse(0)
}

test "escapes are charged as words" {
  expect one_line(each(`Rad ett\n\nRad två`, "Salt&nbsp;&amp;&nbsp;peppar"))
    == (:translate, 5, 7.25)
}

test "a zero-width space splits a word" {
  expect against("Spa\u{200b}ra spelet", "Spara spelet", "Spiel speichern") == (:translate, 3, 4.35)
}

test "a sign counts as punctuation" {
  expect against("+5 styrka i strid", "-5 styrka i strid", "-5 Stärke im Kampf")
    == (nearly_same, 4, 2)
}

test "ß isn't SS" {
  expect against("HERR STRAUSS VÄNTAR", "Herr Strauß väntar", "Herr Strauß wartet")
    == (:translate, 3, 4.35)
}

test "DE isn't de" {
  misfiled = Translation { ..translated("Spara spelet", "Spiel speichern"), language: "DE" }
  expect one_line("Spara spelet", [misfiled]) == (:translate, 2, 2.9)
}
