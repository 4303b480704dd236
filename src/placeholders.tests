test "placeholders are found in braces and in printf's style" {
  formatting = each(Formatting.all)
  expect list(`Hej {name}, du har {0} av {mål:>3} och {}`, formatting)
    == [`{name}`, `{0}`, `{mål:>3}`, `{}`]
  expect list("%s fick %05.1f, %lld och %2$s", formatting) == ["%s", "%05.1f", "%lld", "%2$s"]
  expect list(`{{name}}{a}%d%%`, :printf) == [`{name}`, `{a}`, "%d"]
}

test "percentages and stray braces are prose" {
  text = each("50% skada", "100%", "5%%s", `{`, `} {öppen`, `{två ord}`, "%å")
  expect split(text, each(Formatting.all)) == [:prose(text)]
}

test formatting_of {
  "Hej"            => :plain
  "50 % skada"     => :plain
  `{n}%-os, 5%ige` => :plain
  "Spelare1%s"     => :plain
  `{%d}`           => :plain
  "%d"             => :printf
  "10%% chans"     => :printf
  `{a%%}`          => :printf
  "1%d%s"          => :printf
  "1%d av %d"      => :printf
  `{{n}}%d`        => :printf
  `{två ord}%d`    => :printf
  "\u{ff11}%d"     => :printf
}

test agree {
  `{a} slår {b}`, `{b} is hit by {a}` => true
  `{a}, {a}!`, `{a}!`                 => true
  "%1$s har %2$d", "%2$d for %1$s"    => true
  "%s har %d", "%s has %d"            => true
  "Hej", "Hello"                      => true
  `Hej {name}`, "Hello"               => false
  "Hej", `Hello {name}`               => false
  `Hej {name}`, `Hallo {Name}`        => false
  "%s har %d", "%d for %s"            => false
  `{} av {}`, `{}`                    => false
  `{} av {:.1f}`, `{:.1f} of {}`      => false
  "10% chans", "10%%ige Chance"       => true
  "10% chans", "10 %ige Chance"       => false
  "Spelare1%s", "Spieler1"            => true
  "%s har 5", "%s hat 5%ige"          => false
}

// These are the limits that README.md gives, and that NOTES.md asks the owner about.
test "a space flag, a rare conversion and doubled braces go unnoticed" {
  expect agree("%s ger 10%% skada", "%s deals 10% damage")
  expect agree("%s har " + each("%'d", "%a", "%n", "%p", "%S"), "%s has")
  expect agree(`Hej {name}`, `Hallo {{name}}`)
}

const fragments: List<Text> = [`{`, `}`, "%", "s", "1", "$", " ", "å"]

test "splitting loses nothing" (picks: List<u8>, tail: Text, formatting: Formatting) {
  text = picks.map(pick => fragments[pick % 8]).join("") + tail
  var joined = ""
  for piece in split(text, formatting) {
    match piece {
      :prose(part) | :placeholder(part) => joined.add(part)
    }
  }

  expect joined == text
}
