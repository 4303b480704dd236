// What the tests of whole quotes share. Unless a test says otherwise, Astrid says every line, and
// it's quoted for German with no tags listed.

import ../workquote { Quote, RateCard }
import ../src/markup { Tag }
import ../src/pricing { Money, Rates }
import ../src/script { Line }
import ../src/translation { Translation }
import ../src/work { Doubt, NearMatch, Review, Task }

const rates = Rates {
  reused: 0,
  repeated: 0.15,
  review: 0.4,
  near_95: 0.5,
  near_85: 0.9,
  near_75: 1.1,
  new_text: 1.45,
}

pub const german = RateCard { language: "de", currency: "SEK", per_word: rates }

pub fn style(name: Str) -> Tag { Tag { name, kind: :style } }

// One tag of each kind.
pub const basic_tags: List<Tag> = [
  style("b"),
  Tag { name: "sprite", kind: :icon },
  Tag { name: "br", kind: :break },
]

pub fn line_of(text: Str) -> Line { Line { text, speaker: "Astrid" } }

pub fn translated(source: Str, target: Str, speaker: Str = "Astrid") -> Translation {
  Translation { language: "de", source, target, speaker, note: "" }
}

pub fn review_of(translation: Size, doubt: Doubt) -> Task { :review(Review { translation, doubt }) }

pub fn revision_of(translation: Size, score: Int) -> Task {
  :revise(NearMatch { translation, score })
}

pub const broken_placeholders = review_of(0, :broken_placeholders)
pub const broken_markup = review_of(0, :broken_markup)
pub const nearly_same = revision_of(0, 99)

pub fn quoted(
  lines: [Line],
  earlier: [Translation] = [],
  tags: [Tag] = [],
  card: RateCard = german,
) -> Quote {
  workquote.quote(lines, earlier, [], [card], tags)[0]
}

// Returns each line's task, and the total.
pub fn outcome(made: Quote) -> (List<Task>, Money) {
  (made.work.map(item => item.task), made.total)
}

// Quotes one line, and returns its task, its words and its price.
pub fn one_line(text: Str, earlier: [Translation] = [], tags: [Tag] = []) -> (Task, Size, Money) {
  made = quoted([line_of(text)], earlier, tags)
  item = made.work[0]
  expect made.charges.all(charge => charge.lines == Int(charge.band == item.band))
  (item.task, item.words, made.total)
}

// Quotes one line against one earlier translation.
pub fn against(text: Str, source: Str, target: Str, tags: [Tag] = []) -> (Task, Size, Money) {
  one_line(text, [translated(source, target)], tags)
}

// Quotes one line against one translation of that same text.
pub fn unchanged(text: Str, target: Str, tags: [Tag] = []) -> (Task, Size, Money) {
  against(text, text, target, tags)
}
