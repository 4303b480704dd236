const door = "Öppna den röda dörren"
const languages: List<Text> = ["de", "fr"]

fn german(source: Str, speaker: Str = "Astrid", target: Str = "Tür") -> Translation {
  Translation { language: "de", source, target, speaker, note: "" }
}

fn closest_to_door(earlier: [Translation]) -> List<Match?> {
  Memory(earlier, languages, TagList([]))
    .closest(Utterance { text: door, speaker: "Astrid", note: "" })
}

test "each language has its own closest match" {
  found = closest_to_door([
    german(door),
    german("{door}!"),
    Translation { ..german("Öppna den blå dörren"), language: "fr" },
    Translation { ..german(door), language: "ja" },
  ])

  expect found[0] == Match { translation: 0, score: 100 }
  expect found[1] == Match { translation: 2, score: 75 }
}

test "the score comes first, then the context, and then the later translation" {
  (close, far) = ("{door}!", "Öppna den blå dörren")
  expect closest_to_door([german(close, "Björn"), german(far)])[0]?.translation == 0
  expect closest_to_door([german(close), german(close, "Björn")])[0]?.translation == 0
  expect closest_to_door([german(close), german("{door}?")])[0]?.translation == 1
}

test "a blank target isn't a translation" {
  expect closest_to_door([german(door, target: each("", " \u{a0}"))])[0] is none
}

test "a match is disputed only by another wording in the same context" {
  other = german(door, target: "Tor")
  expect closest_to_door([other, german(door), german(door)])[0]?.is_disputed == true
  expect closest_to_door([german(door), german(door)])[0]?.is_disputed == false
  expect closest_to_door([german(door), Translation { ..other, speaker: "Björn" }])[0]?.is_disputed
    == false
  expect closest_to_door([german(door), Translation { ..other, language: "fr" }])[0]?.is_disputed
    == false
}
