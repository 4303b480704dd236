// Tests that whole quotes tell loose braces from placeholders, and notice one that's lost or added.

import ./helpers { against, broken_placeholders, unchanged }

test "a translation with extra braces is reviewed" {
  target = each(`Hallo {name}}!`, `Hallo {{name}}!`, `Hallo {name}, { name }!`)
  expect unchanged(`Hej {name}!`, target) == (broken_placeholders, 1, 0.4)
}

test "a translation that loses loose braces is reviewed" {
  expect unchanged(`Poäng: {n: >5}`, "Punkte:") == (broken_placeholders, 3, 1.2)
  expect unchanged(`Poäng: {n:>{width}}`, `Punkte: {width}`) == (broken_placeholders, 2, 0.8)
  expect unchanged(`Hej {{name}}!`, `Hallo {name}!`) == (broken_placeholders, 1, 0.4)
}

test "a translation that keeps its source's loose braces is reused, wherever it has them" {
  expect unchanged(`Poäng: {n: >5}`, `Punkte: {n: >5}`) == (:reuse(0), 3, 0)
  expect unchanged(`Tryck {{ nu`, `Drück jetzt {{`) == (:reuse(0), 2, 0)
  expect unchanged(`Hej {{name}}!`, `Hallo {{name}}!`) == (:reuse(0), 1, 0)
  expect unchanged(`Tryck { och }`, `Drück } und {`) == (:reuse(0), 2, 0)
}

const fragments: List<Text> = [`{`, `}`, `{n}`, `{}`, `{%s}`, "%d", "%%", "n", ":", " "]

test "no text is reused with one brace more or less" (before: List<u8>, after: List<u8>) {
  // The word keeps the target from being ignored.
  head = "ja." + before.map(pick => fragments[pick % fragments.size]).join("")
  tail = after.map(pick => fragments[pick % fragments.size]).join("")
  (fewer, more) = (head + tail, head + each(`{`, `}`) + tail)
  expect unchanged(fewer, more).0 == broken_placeholders
  expect unchanged(more, fewer).0 == broken_placeholders
}

const unusual_spaces: List<Text> = ["\u{a0}", "\u{202f}", "\u{2009}", "\u{3000}"]

test "the words in braces are charged, whichever space stands between them" {
  space = each(unusual_spaces)
  plural = `{n, plural, one {#~dag} other {#~dagar}}`.replace("~", space)
  expect against(plural, "Hej", "Hallo") == (:translate, 6, 8.7)
  expect against(`{spelarens~namn}`.replace("~", space), "Hej", "Hallo") == (:translate, 2, 2.9)
}

test "a translation may have another kind of space in its braces, but none in a placeholder" {
  space = each(unusual_spaces)
  french = `{n, plural, one {#~jour} other {#~jours}}`.replace("~", space)
  expect unchanged(`{n, plural, one {# dag} other {# dagar}}`, french) == (:reuse(0), 6, 0)
  expect unchanged(`Hej {name}`, `Bonjour~{name}~!`.replace("~", space)) == (:reuse(0), 1, 0)
  expect unchanged(`Hej {name}`, `Bonjour {~name}`.replace("~", space))
    == (broken_placeholders, 1, 0.4)
}

test "braces are a placeholder just if they hold nothing that a blank translation may have" {
  // No whitespace comes after U+3000.
  for code in 0..0x3100 {
    c = Char.of(u32(code)) else panic("the surrogates come later")
    if c is '{' | '}' { continue }

    is_whitespace = unchanged("…", "{c}").0 == :translate
    for inside in ["{c}ab", "a{c}b", "ab{c}"] {
      line = "\{{inside}}"
      expect (unchanged(line, line).1 > 0) == is_whitespace
    }
  }
}
