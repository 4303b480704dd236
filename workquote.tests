import ./src/pricing { Rate }
import ./src/work { NearMatch, Review }

const rates = Rates {
  reused: 0,
  repeated: 0.1,
  review: 0.3,
  near_95: 0.4,
  near_85: 0.6,
  near_75: 0.8,
  new_text: 1.5,
}

const german = RateCard { language: "de", currency: "SEK", per_word: rates }
const french = RateCard { language: "fr", currency: "EUR", per_word: rates }

fn astrid(text: Str) -> Line { Line { text, speaker: "Astrid" } }

const door = Translation {
  language: "de",
  source: "Öppna den röda dörren",
  target: "Öffnen Sie die rote Tür",
  speaker: "Astrid",
  note: "formal",
}

const formal = SpeakerNote { speaker: "Astrid", note: "formal" }

test "an update is sorted and priced for each language" {
  lines = [
    astrid(door.source),
    Line { text: door.source, speaker: "Björn" },
    astrid("Öppna den blå dörren"),
    astrid(`Spring, {name}!`),
    astrid(`Spring, {name}!`),
  ]

  [de, fr] = quote(lines, [door], [formal], [german, french]) else panic("there are two cards")
  expect de.work.map(item => item.task) == [
    :reuse(0),
    :review(Review { translation: 0, doubt: :other_context }),
    :revise(NearMatch { translation: 0, score: 75 }),
    :translate,
    :repeat(3),
  ]
  expect de.charges.map(charge => charge.words) == [4, 1, 4, 0, 0, 4, 1, 0]
  expect de.total == 6 and de.currency == "SEK"
  expect fr.charges.map(charge => charge.words) == [0, 1, 0, 0, 0, 0, 13, 0]
  expect fr.total == 19.6 and fr.currency == "EUR"
}

test "changing or removing a speaker's note sends their lines to review" {
  rude = SpeakerNote { ..formal, note: "rude" }
  expect quote([astrid(door.source)], [door], [rude], [german])[0].work[0].band == :review
  expect quote([astrid(door.source)], [door], [], [german])[0].work[0].band == :review
}

test "a change of case, spacing or punctuation is never reused" {
  text = each("öppna den röda dörren", "Öppna den röda dörren ", "Öppna den röda dörren?")
  expect quote([astrid(text)], [door], [formal], [german])[0].work[0].band == :near_95
}

test "a mark inside a word is part of its spelling" {
  (source, text) = each(("Sa'n", "San"), ("e-post", "e_post"), ("Liv: 100", "Liv:100"))
  before = Translation { ..door, source }
  expect quote([astrid(text)], [before], [formal], [german])[0].work[0].band == :new_text
}

test "unnamed placeholders that change places are never reused" {
  (source, target) =
    each(("%s har %d", "%d for %s"), (`{} av {:.1f}`, `{:.1f} of {}`), (`{} har %d`, `%d for {}`))
  swapped = Translation { ..door, source, target }
  expect quote([astrid(source)], [swapped], [formal], [german])[0].work[0].task
    == :review(Review { translation: 0, doubt: :broken_placeholders })
}

test "an update without words costs nothing" {
  expect quote([], [door], [], [german])[0].total == 0
  expect quote([astrid(""), astrid("…"), astrid("%d")], [door], [], [german])[0].total == 0
  expect quote([astrid("Hej")], [door], [], []).is_empty()
}

test "bad rate cards are refused" {
  negative = RateCard { ..french, per_word: Rates { ..rates, near_85: -0.0001 } }
  dear = RateCard { ..french, per_word: Rates { ..rates, new_text: Rate.units(Int.max_value()) } }
  expect quote([], [], [], [german, french, german]) fails :repeated_language(2)
  expect quote([], [], [], [german, negative]) fails :negative_rate(1)
  expect quote([astrid("ja ".repeat(101))], [], [], [german, dear]) fails :price_too_large(1)
}

test "a bad list of tags is refused, even if there's nothing to quote" {
  bold = Tag { name: "b", kind: :style }
  expect quote([], [], [], [], [bold, bold]) fails :repeated_tag(1)
  expect quote([], [], [], [], [Tag { ..bold, name: "<b>" }]) fails :bad_tag_name(0)
}

test describe {
  :conflicting_note(0)  => "speaker note 1 contradicts an earlier one for its speaker"
  :repeated_language(2) => "rate card 3 is for a language that already has one"
  :negative_rate(1)     => "rate card 2 has a negative rate"
  :price_too_large(3)   => "rate card 4 leads to a price that's too large to hold"
  :bad_tag_name(0)      => "tag 1 needs a name of ASCII letters, digits, hyphens or underscores"
  :repeated_tag(2)      => "tag 3 has the name of an earlier one"
}

test "Latin-1 isn't taken for UTF-8" { expect is_utf8("Öl") and not is_utf8([0xd6, 0x6c]) }
