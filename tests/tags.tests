// Tests whole quotes of lines that have markup tags.

import ../workquote { Quote }
import ../src/markup { Tag }
import ../src/script { Line }
import ../src/work { NearMatch }
import ./one_line { against, german, nearly_same }

const tags: List<Tag> = [
  Tag { name: "b", kind: :style },
  Tag { name: "i", kind: :style },
  Tag { name: "color", kind: :style },
  Tag { name: "size", kind: :style },
  Tag { name: "sprite", kind: :icon },
  Tag { name: "br", kind: :break },
]

fn untranslated(texts: [Str], listed: [Tag]) -> Quote {
  workquote.quote(texts.map(text => Line { text, speaker: "item" }), [], [], [german], listed)[0]
}

test "a tag is charged as words only if it isn't listed" {
  line = "<color=#ff0000>Fara</color> framför dig"
  (listed, unlisted) = (untranslated([line], tags), untranslated([line], []))
  expect listed.work[0].words == 3 and listed.total == 4.35
  expect unlisted.work[0].words == 6 and unlisted.total == 8.7
}

fn words_in(line: Str) -> Size { untranslated([line], tags).work[0].words }

test words_in {
  "<b>S</b>para"             => 1
  "Ja<br/>Nej"               => 2
  `Tryck<sprite name="a">nu` => 2
  "<skrattar> Hej"           => 2
  "<B>Hej</B>"               => 3
  "<bold>Hej"                => 2
  "<b Hej <i>du</i>"         => 3
  "<b>e</b>-<i>post</i>"     => 1
  "e-<br>post"               => 2
  "<b></b><br><sprite=1>"    => 0
}

test "placeholders are read before the tags are taken out" {
  expect words_in(`{a<color x>b} %<b>d`) == 2
  expect words_in("1<b>%d") == 1 and words_in("%<b>%d") == 0

  // A placeholder inside a tag marks the whole line as formatted with printf.
  expect words_in("<color=red>1%d") == 2 and words_in("<color=%s>1%d") == 1
}

test "a repeat needs the same tags" {
  quoted = untranslated(["<b>Spara</b>", "Spara", "<b>Spara</b>"], tags)
  expect quoted.work.map(item => item.task) == [:translate, :translate, :repeat(0)]
  expect quoted.total == 3.05
}

test "a style is scored as nothing, and a break as a space" {
  (tagged, bare) = ("<b>Varning!</b><br>Spelet sparas", "Varning! Spelet sparas")
  expect against(tagged, bare, "Achtung", tags) == (nearly_same, 3, 1.5)
  expect against(bare, tagged, "Achtung", tags) == (nearly_same, 3, 1.5)
  expect against(`<color={c}>Fara</color>`, "Fara", "Gefahr", tags) == (nearly_same, 1, 0.5)
  expect against("<b>Ga</b>\u{30a}", "Gå", "Geh", tags) == (nearly_same, 1, 0.5)
}

test "an icon is scored as one placeholder" {
  line = each("Tryck <sprite=1> för att hoppa", `Tryck <sprite={a}{b}> för att hoppa`)
  expect against(line, `Tryck {knapp} för att hoppa`, "Spring", tags) == (nearly_same, 4, 2)
  expect against(line, "Tryck för att hoppa", "Spring", tags)
    == (:revise(NearMatch { translation: 0, score: 80 }), 4, 4.4)
}
