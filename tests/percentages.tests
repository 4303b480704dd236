// Tests that whole quotes tell a percent sign from the start of a printf placeholder.

import ../workquote { RateCard }
import ../src/memory { Translation }
import ../src/pricing { Money, Rates }
import ../src/script { Line }
import ../src/work { NearMatch, Review, Task }

const rates = Rates {
  reused: 0,
  repeated: 0.1,
  review: 0.4,
  near_95: 0.5,
  near_85: 0.9,
  near_75: 1.1,
  new_text: 1.45,
}

const broken: Task = :review(Review { translation: 0, doubt: :broken_placeholders })
const nearly_same: Task = :revise(NearMatch { translation: 0, score: 99 })

// Quotes one line against one earlier translation, and returns its task, its words and its price.
fn against(line: Str, source: Str, target: Str) -> (Task, Size, Money) {
  quotes = workquote.quote(
    [Line { text: line, speaker: "item" }],
    [Translation { language: "de", source, target, speaker: "item", note: "" }],
    [],
    [RateCard { language: "de", currency: "SEK", per_word: rates }],
  )

  (quotes[0].work[0].task, quotes[0].work[0].words, quotes[0].total)
}

fn unchanged(line: Str, target: Str) -> (Task, Size, Money) { against(line, line, target) }

test "a sound translation of a percentage is reused" {
  expect unchanged("10% chans att träffa", "10%ige Chance zu treffen") == (:reuse(0), 4, 0)
  expect unchanged(`{n}% chans att träffa`, `{n}%-os találati esély`) == (:reuse(0), 3, 0)
  expect unchanged(`{n}% chans att träffa`, `{n}%ige Chance`) == (:reuse(0), 3, 0)
  expect unchanged("En 50%-chans att träffa", "A 50% chance to hit") == (:reuse(0), 5, 0)
}

test "what follows a percent sign is graded as ordinary text" {
  (joined, apart) = ("En 50%-chans att träffa", "En 50% chans att träffa")
  expect against(joined, apart, "A 50% chance to hit") == (nearly_same, 5, 2.5)
  expect against(apart, joined, "A 50% chance to hit") == (nearly_same, 5, 2.5)
}

test "in a line that's formatted with printf, a placeholder may follow a digit" {
  expect unchanged("10%% chans", "10%ige Chance") == (broken, 2, 0.8)
  expect unchanged("%s når nivå 1%d", "%s erreicht Stufe 1") == (broken, 3, 1.2)
}

test "a percentage doesn't hide a placeholder that's added or lost" {
  expect unchanged("10% chans att träffa", "%d Prozent Chance") == (broken, 4, 1.6)
  expect unchanged(`{n}% chans att träffa`, "10%ige Chance zu treffen") == (broken, 3, 1.2)
}
