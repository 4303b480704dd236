// Tests that whole quotes ignore a translation that gives the player nothing to read.

import unicode
import ../workquote
import ../src/markup { Tag }
import ../src/memory { Translation }
import ../src/script { Line }
import ./one_line { against, german, unchanged }

const tags: List<Tag> = [
  Tag { name: "b", kind: :style },
  Tag { name: "sprite", kind: :icon },
  Tag { name: "br", kind: :break },
]

test "a translation with neither a word nor a placeholder is ignored" {
  filler = each("-", `""`, "\u{200b}")
  expect unchanged("Spara spelet", filler, tags) == (:translate, 2, 2.9)
  expect against("Spara spelet!", "Spara spelet", filler, tags) == (:translate, 2, 2.9)
  expect unchanged("<b>Hej</b>", "<b>{filler}</b>", tags) == (:translate, 1, 1.45)
}

test "it neither displaces nor disputes a real one" {
  line = Line { text: "Spara spelet", speaker: "item" }
  earlier = ["Spiel speichern", "-"].map(target => Translation {
    language: "de",
    source: line.text,
    target,
    speaker: line.speaker,
    note: "",
  })

  expect workquote.quote([line], earlier, [], [german], tags)[0].work[0].task == :reuse(0)
}

test "one word or placeholder is enough, and a source without words needs neither" {
  (line, target) = each(
    ("Spara spelet", "保存"),
    ("Tre", "3"),
    (`Hej {name}`, `{name}`),
    (`Hej {}`, `{}`),
    ("…", "-"),
    ("<sprite=1>", "<sprite=1>"),
  )
  expect unchanged(line, target, tags).0 == :reuse(0)
  expect unchanged("<b>Hej</b>", "<b></b>").0 == :reuse(0)
}

test "any text without tags or braces counts just if it has a letter or a digit" (drawn: Text) {
  target = drawn.replace("<", "").replace(`{`, "")
  is_readable = target.chars.any(c => unicode.is_letter(c) or unicode.is_digit(c))
  expect (unchanged("Spara spelet", target, tags).0 != :translate) == is_readable
}

test "the limits are as README.md gives them" {
  expect unchanged("Öh…", "……", tags) == (:translate, 1, 1.45)
  expect unchanged("Spara spelet", each("#N/A", "Spara spelet"), tags) == (:reuse(0), 2, 0)
  expect unchanged("OK", "OK", tags) == (:reuse(0), 1, 0)
}
