test "placeholders are found in braces and in printf's style" {
  formatting = each(Formatting.all)
  expect list(`Hej {name}, du har {0} av {mål:>3} och {}`, formatting)
    == [`{name}`, `{0}`, `{mål:>3}`, `{}`]
  expect list("%s fick %05.1f, %lld och %2$s", formatting) == ["%s", "%05.1f", "%lld", "%2$s"]
  expect list(`{{name}}{a}%d%%`, :printf) == [`{name}`, `{a}`, "%d"]
}

test "percentages and loose braces are prose" {
  text = each("50% skada", "100%", "5%%s", `{`, `} {öppen`, `{två ord}`, "%å")
  expect split(text, each(Formatting.all)) == [:prose(text)]
}

test formatting_of {
  "Hej"            => :plain
  "50 % skada"     => :plain
  `{n}%-os, 5%ige` => :plain
  "Spelare1%s"     => :plain
  `{t:%F}`         => :plain
  `{n:.0%}`        => :plain
  `{a:b:%s}`       => :plain
  `{n%}s`          => :plain
  `{%S}`           => :plain
  `{%d}`           => :printf
  `{color=%s}`     => :printf
  `{%1$d:>3}`      => :printf
  `{slot1%d}`      => :printf
  `a: {t:%F} {%s}` => :printf
  "%d"             => :printf
  "10%% chans"     => :printf
  `{a%%}`          => :printf
  "1%d%s"          => :printf
  "1%d av %d"      => :printf
  `{{n}}%d`        => :printf
  `{två ord}%d`    => :printf
  "\u{ff11}%d"     => :printf
}

test agree {
  `{a} slår {b}`, `{b} is hit by {a}` => true
  `{a}, {a}!`, `{a}!`                 => true
  "%1$s har %2$d", "%2$d for %1$s"    => true
  "%s har %d", "%s has %d"            => true
  "Hej", "Hello"                      => true
  `Hej {name}`, "Hello"               => false
  "Hej", `Hello {name}`               => false
  `Hej {name}`, `Hallo {Name}`        => false
  "%s har %d", "%d for %s"            => false
  `{} av {}`, `{}`                    => false
  `{} av {:.1f}`, `{:.1f} of {}`      => false
  "10% chans", "10%%ige Chance"       => true
  "10% chans", "10 %ige Chance"       => false
  "Spelare1%s", "Spieler1"            => true
  "%s har 5", "%s hat 5%ige"          => false
}

test "in a printf line, percent signs that begin no placeholder have to pair up" {
  signs = each(0..6)
  after = each("", " damage", "'d", "a", "n", "p", "S", "5", "l", "å", `{n}`, `{n}%%`)
  (text, sound) = ("%s" + "%".repeat(signs) + after, "%s" + after)
  is_paired = signs % 2 == 0
  expect agree(sound, text) == is_paired
  expect agree(text, sound) == is_paired
  expect agree(text, text) == is_paired
}

test "two percent signs with something between them aren't a pair" {
  expect not agree(`%s {n}`, each(`%s %{n}%`, `%s {n}% %`, `%s {n}%5%`))
}

// These six are the limits that README.md gives.
test "a source with only unknown forms isn't formatted with printf" {
  expect agree(each("% d", "%'d", "%a", "%n", "%p", "%S", "%I64d") + " vann", "won 10% damage")
}

test "braces escape nothing, and a percent sign in a placeholder's braces isn't stray" {
  expect not agree(`Hej {{name}}`, `Hallo {{Name}}`)
  expect agree(`%s ger {n:.0%}`, `{n:.0%} from %s`)
}

test "a percent sign that doesn't follow its number can be read as a placeholder" {
  expect not agree("10% chans", each("10 %ige", "10 %-chans", "%10dan"))
}

test "a source whose printf placeholders all follow a colon in braces isn't formatted with printf" {
  expect agree(`{color:%s} slår {size:%d}`, `{size:%d} hit by {color:%s}`)
}

test "loose braces are counted, and what stands between them is ordinary text" {
  expect not agree(`Poäng {n: >5}`, "Score")
  expect not agree(`Poäng {n:>{width}}`, `Score {width}`)
  expect not agree(`Hej {name}`, `Hallo {name} {titel`)
  expect agree(`Poäng {n: >5}`, `Score {m: >5}`)
  expect agree(`Poäng {n:>{width}}`, `Score {{width}}`)
}

test "a plural that gains or loses a branch isn't intact, unless that repeats a placeholder" {
  two = `{n, plural, one {# mynt} other {# mynt}}`
  three = `{n, plural, one {# moneta} few {# monety} other {# monet}}`
  expect agree(two, `{n, plural, one {# Münze} other {# Münzen}}`)
  expect not agree(two, three) and not agree(three, two)
  expect agree(`{n, plural, other {#}}`, `{n, plural, one {#} other {#}}`)
}

const fragments: List<Text> = [`{`, `}`, "%", "s", "1", "$", " ", "å"]

test "splitting loses nothing" (picks: List<u8>, tail: Text, formatting: Formatting) {
  text = picks.map(pick => fragments[pick % 8]).join("") + tail
  var joined = ""
  for piece in split(text, formatting) {
    match piece {
      :prose(part) | :placeholder(part) => joined.add(part)
    }
  }

  expect joined == text
}
