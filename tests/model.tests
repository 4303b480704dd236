// Compares whole quotes with a slow model, which holds each line against every translation.

import ../workquote { RateCard }
import ../src/memory { Translation }
import ../src/pricing { Charge, Money, Rate, Rates }
import ../src/script { Line, SpeakerNote }
import ../src/work { Band, Doubt, NearMatch, Review, Task, WorkItem }

// Each letter stands for a word, N and M for placeholders, and ! for itself.
table Sentence   | letters: Str {
  short          | "abcd"
  shouted        | "abcd!"
  cut            | "abc"
  named          | "abcN"
  renamed        | "abcM"
  medium         | "abcdabc"
  medium_cut     | "acdabc"
  medium_changed | "abcdeabe"
  long           | "abcdefghijabcdefghij"
  long_changed   | "abcdefghijzbcdefghij"
  wordless       | "!"
}

type Speaker = astrid | narrator
type Language = de | fr
type Wording = usual | other | with_percentage | without_placeholders | blank

data Said { sentence: Sentence, speaker: Speaker }
data Done { said: Said, language: Language, wording: Wording, has_old_note: Bool }

fn spell(sentence: Sentence) -> Text {
  sentence.letters.char_list().map(c => if c is 'N' | 'M' { "\{{c}}" } else { "{c}" }).join(" ")
}

fn target_of(done: Done) -> Text {
  match done.wording {
    :usual => spell(done.said.sentence)
    :other => "{spell(done.said.sentence)} ja"
    :with_percentage => "{spell(done.said.sentence)} 10%ig"
    :without_placeholders => "ja"
    :blank => ""
  }
}

fn translation_of(done: Done) -> Translation {
  note = if done.has_old_note {
    "old"
  } else if done.said.speaker == :astrid {
    "formal"
  } else {
    ""
  }

  Translation {
    language: done.language.name,
    source: spell(done.said.sentence),
    target: target_of(done),
    speaker: done.said.speaker.name,
    note,
  }
}

fn distance(a: [u8], b: [u8]) -> Int {
  var cost = Map<(Int, Int), Int>()
  for i in 0..=a.size {
    for j in 0..=b.size {
      cost[(i, j)] = if i == 0 or j == 0 {
        i + j
      } else {
        replaced = cost[(i - 1, j - 1)] + Int(a[i - 1] != b[j - 1])
        min(replaced, min(cost[(i - 1, j)], cost[(i, j - 1)]) + 1)
      }
    }
  }

  cost[(a.size, b.size)]
}

// Grading ignores punctuation, and what a placeholder is called.
fn compared(sentence: Sentence) -> Text { sentence.letters.trim_suffix("!").replace("M", "N") }

fn score_of(one: Sentence, other: Sentence) -> Int {
  if one == other { return 100 }
  (a, b) = (compared(one), compared(other))
  longer = max(a.size, b.size)
  min(99, (longer - distance(a, b)) * 100 / longer)
}

const scores: List<List<Int>> =
  Sentence.all.map(one => Sentence.all.map(other => score_of(one, other)))

fn task_alone(said: Said, history: [Done], language: Language) -> Task {
  var ranks = List<(Int, Bool, Size)>(), wordings = Set<Wording>()
  for at, done in history {
    if done.language != language or done.wording == :blank { continue }
    fits = done.said.speaker == said.speaker and not done.has_old_note
    ranks.push((scores[Int(said.sentence)][Int(done.said.sentence)], fits, at))
    if fits and done.said == said { _ = wordings.add(done.wording) }
  }

  (score, fits, translation) = ranks.max() else return :translate
  if score < 75 { return :translate }
  if score < 100 { return :revise(NearMatch { translation, score }) }

  is_broken =
    history[translation].wording == :without_placeholders and said.sentence is :named | :renamed
  if not is_broken and fits and wordings.size == 1 { return :reuse(translation) }
  doubt: Doubt = if is_broken {
    :broken_placeholders
  } else if fits {
    :disputed
  } else {
    :other_context
  }

  :review(Review { translation, doubt })
}

const rates = Rates {
  reused: 1,
  repeated: 2,
  review: 3,
  near_95: 5,
  near_85: 7,
  near_75: 11,
  new_text: 13,
}

table rate_of(band: Band) -> Int {
  :reused   => 1
  :repeated => 2
  :review   => 3
  :near_95  => 5
  :near_85  => 7
  :near_75  => 11
  :new_text => 13
}

fn band_of(task: Task) -> Band {
  match task {
    :reuse(_) => :reused
    :repeat(_) => :repeated
    :review(_) => :review
    :revise(near) if near.score < 85 => :near_75
    :revise(near) if near.score < 95 => :near_85
    :revise(_) => :near_95
    :translate => :new_text
  }
}

fn charges_for(items: [WorkItem]) -> List<Charge> {
  var charges =
    Band.all.map(band => Charge { band, lines: 0, words: 0, rate: Rate(rate_of(band)), amount: 0 })
  for item in items {
    edit charge = charges[Int(item.band)]
    charge.lines += 1
    charge.words += item.words
    charge.amount += Money(item.words * rate_of(item.band))
  }

  charges
}

fn expect_agreement(update: [Said], history: [Done]) {
  quotes = workquote.quote(
    update.map(said => Line { text: spell(said.sentence), speaker: said.speaker.name }),
    history.map(translation_of),
    [SpeakerNote { speaker: "astrid", note: "formal" }],
    Language.all.map(language => RateCard {
      language: language.name,
      currency: "SEK",
      per_word: rates,
    }),
  )

  for position, language in Language.all {
    var items = List<WorkItem>()
    for at, said in update {
      var task = task_alone(said, history, language)
      if task is not :reuse(_) and update[..at].find(said) is some(first) { task = :repeat(first) }
      words = said.sentence.letters.bytes.count(letter => letter is 'a'..='z')
      items.push(WorkItem { task, band: band_of(task), words })
    }

    expect quotes[position].work == items
    expect quotes[position].charges == charges_for(items)
    expect quotes[position].total == Money(items.sum(item => item.words * rate_of(item.band)))
  }
}

test "any update is quoted as the model does" (update: List<Said>, history: List<Done>) {
  // Half of the history is said again, so that exact matches are common.
  expect_agreement(update + history[..history.size / 2].map(done => done.said), history)
}

test "every pair of sentences is quoted as the model does" {
  said = Said { sentence: each(Sentence.all), speaker: :astrid }
  before = Said { sentence: each(Sentence.all), speaker: each(Speaker.all) }
  expect_agreement(
    [said, said],
    [Done { said: before, language: :de, wording: each(Wording.all), has_old_note: false }],
  )
}
