test "placeholders are found in braces and in printf's style" {
  expect list(`Hej {name}, du har {0} av {mål:>3} och {}`) == [`{name}`, `{0}`, `{mål:>3}`, `{}`]
  expect list("%s fick %05.1f, %lld och %2$s") == ["%s", "%05.1f", "%lld", "%2$s"]
  expect list(`{{name}}{a}%d%%`) == [`{name}`, `{a}`, "%d"]
}

test "percentages and stray braces are prose" {
  text = each("50% skada", "100%", "5%%s", `{`, `} {öppen`, `{två ord}`, "%å")
  expect split(text) == [:prose(text)]
}

test agree {
  `{a} slår {b}`, `{b} is hit by {a}` => true
  `{a}, {a}!`, `{a}!`                 => true
  "%1$s har %2$d", "%2$d for %1$s"    => true
  "%s har %d", "%s has %d"            => true
  "Hej", "Hello"                      => true
  `Hej {name}`, "Hello"               => false
  "Hej", `Hello {name}`               => false
  `Hej {name}`, `Hallo {Name}`        => false
  "%s har %d", "%d for %s"            => false
  `{} av {}`, `{}`                    => false
  `{} av {:.1f}`, `{:.1f} of {}`      => false
}

const fragments: List<Text> = [`{`, `}`, "%", "s", "1", "$", " ", "å"]

test "splitting loses nothing" (picks: List<u8>, tail: Text) {
  text = picks.map(pick => fragments[pick % 8]).join("") + tail
  var joined = ""
  for piece in split(text) {
    match piece {
      :prose(part) | :placeholder(part) => joined.add(part)
    }
  }

  expect joined == text
}
