// Helpers for tests that quote one line against one earlier translation.

import ../workquote { RateCard }
import ../src/markup { Tag }
import ../src/memory { Translation }
import ../src/pricing { Money, Rates }
import ../src/script { Line }
import ../src/work { NearMatch, Review, Task }

const rates = Rates {
  reused: 0,
  repeated: 0.15,
  review: 0.4,
  near_95: 0.5,
  near_85: 0.9,
  near_75: 1.1,
  new_text: 1.45,
}

pub const broken: Task = :review(Review { translation: 0, doubt: :broken_placeholders })
pub const nearly_same: Task = :revise(NearMatch { translation: 0, score: 99 })

pub const german = RateCard { language: "de", currency: "SEK", per_word: rates }

// Quotes one line against one earlier translation, and returns its task, its words and its price.
pub fn against(line: Str, source: Str, target: Str, tags: [Tag] = []) -> (Task, Size, Money) {
  quotes = workquote.quote(
    [Line { text: line, speaker: "item" }],
    [Translation { language: "de", source, target, speaker: "item", note: "" }],
    [],
    [german],
    tags,
  )

  item = quotes[0].work[0]
  expect quotes[0].charges.all(charge => charge.lines == Int(charge.band == item.band))
  (item.task, item.words, quotes[0].total)
}

pub fn unchanged(line: Str, target: Str, tags: [Tag] = []) -> (Task, Size, Money) {
  against(line, line, target, tags)
}
