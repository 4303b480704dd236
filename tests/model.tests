// Compares whole quotes with a slow model, which holds each line against every translation.

import random
import ../workquote { RateCard }
import ../src/markup { Tag }
import ../src/pricing { Charge, Money, Rate, Rates }
import ../src/script { Line, SpeakerNote }
import ../src/translation { Translation }
import ../src/work { Band, Doubt, NearMatch, Review, Task, WorkItem }
import ./helpers { basic_tags }

// Each letter stands for a word, N and M for placeholders, and ! for itself.
table Sentence   | letters: Str {
  short          | "abcd"
  shouted        | "abcd!"
  cut            | "abc"
  named          | "abcN"
  renamed        | "abcM"
  medium         | "abcdabc"
  medium_cut     | "acdabc"
  medium_changed | "abcdeabe"
  long           | "abcdefghijabcdefghij"
  long_changed   | "abcdefghijzbcdefghij"
  wordless       | "!"
}

type Speaker = astrid | narrator
type Language = de | fr
type Wording = usual | other | with_percentage | without_placeholders | blank | just_tags | dash

data Said { letters: Text, speaker: Speaker, is_on_hold: Bool = false }
data Done { said: Said, language: Language, wording: Wording, has_old_note: Bool }

// Sentences that are drawn with tags also have S and E for a style, I for an icon and B for a
// break.
fn spell(letters: Str) -> Text { letters.char_list().map(spell_letter).join(" ") }

fn spell_letter(c: Char) -> Text {
  match c {
    'N' | 'M' => "\{{c}}"
    'S' => "<b>"
    'E' => "</b>"
    'I' => "<sprite=a>"
    'B' => "<br/>"
    else => "{c}"
  }
}

fn target_of(done: Done) -> Text {
  match done.wording {
    :usual => spell(done.said.letters)
    :other => "{spell(done.said.letters)} ja"
    :with_percentage => "{spell(done.said.letters)} 10%ig"
    :without_placeholders => "ja"
    :blank => ""
    :dash => "-"
    :just_tags =>
      done.said.letters.chars.filter(c => c is 'S' | 'E' | 'I' | 'B').map(spell_letter).join(" ")
  }
}

fn translation_of(done: Done) -> Translation {
  note = if done.has_old_note {
    "old"
  } else if done.said.speaker == :astrid {
    "formal"
  } else {
    ""
  }

  Translation {
    language: done.language.name,
    source: spell(done.said.letters),
    target: target_of(done),
    speaker: done.said.speaker.name,
    note,
  }
}

fn distance(a: [u8], b: [u8]) -> Int {
  var cost = List.filled(a.size + 1, List.filled(b.size + 1, 0))
  for i in 0..=a.size {
    for j in 0..=b.size {
      cost[i][j] = if i == 0 or j == 0 {
        i + j
      } else {
        replaced = cost[i - 1][j - 1] + Int(a[i - 1] != b[j - 1])
        min(replaced, min(cost[i - 1][j], cost[i][j - 1]) + 1)
      }
    }
  }

  cost[a.size][b.size]
}

// Grading ignores punctuation, styles and breaks, and takes every placeholder and icon as the same.
fn compared(letters: Str) -> Text {
  letters.split_in(ascii_set("!SEB")).list().join("").replace("M", "N").replace("I", "N")
}

fn score_of(one: Str, other: Str) -> Int {
  if one == other { return 100 }
  (a, b) = (compared(one), compared(other))
  longer = max(a.size, b.size)
  if longer == 0 { 0 } else { min(99, (longer - distance(a, b)) * 100 / longer) }
}

fn word_count(said: Said) -> Size { said.letters.bytes.count(letter => letter is 'a'..='z') }

fn is_ignored(done: Done) -> Bool {
  if target_of(done) == "" { return done.said.letters != "" }
  done.wording is :just_tags | :dash and word_count(done.said) > 0
}

fn task_alone(said: Said, history: [Done], language: Language) -> Task {
  var ranks = List<(Int, Bool, Size)>(), wordings = Set<Text>()
  for at, done in history {
    if done.language != language or is_ignored(done) { continue }

    fits = done.said.speaker == said.speaker and not done.has_old_note
    ranks.push((score_of(said.letters, done.said.letters), fits, at))
    if fits and done.said == said { _ = wordings.add(target_of(done)) }
  }

  (score, fits, translation) = ranks.max() else return :translate
  if score < 75 { return :translate }
  if score < 100 { return :revise(NearMatch { translation, score }) }

  wording = history[translation].wording
  lost = if wording is :without_placeholders | :just_tags | :dash { said.letters[..] } else { "" }
  lacks_placeholder = lost.bytes.any(letter => letter is 'N' | 'M')
  lacks_markup = wording != :just_tags and lost.bytes.any(letter => letter is 'S' | 'E' | 'I')
  if not lacks_placeholder and not lacks_markup and fits and wordings.size == 1 {
    return :reuse(translation)
  }

  doubt: Doubt = if lacks_placeholder {
    :broken_placeholders
  } else if lacks_markup {
    :broken_markup
  } else if fits {
    :disputed
  } else {
    :other_context
  }

  :review(Review { translation, doubt })
}

const rates = Rates {
  reused: 1,
  repeated: 2,
  review: 3,
  near_95: 5,
  near_85: 7,
  near_75: 11,
  new_text: 13,
}

table rate_of(band: Band) -> Int {
  :reused   => 1
  :repeated => 2
  :review   => 3
  :near_95  => 5
  :near_85  => 7
  :near_75  => 11
  :new_text => 13
  :on_hold  => 0
}

fn band_of(task: Task) -> Band {
  match task {
    :reuse(_) => :reused
    :repeat(_) => :repeated
    :review(_) => :review
    :revise(near) if near.score < 85 => :near_75
    :revise(near) if near.score < 95 => :near_85
    :revise(_) => :near_95
    :translate => :new_text
    :on_hold => :on_hold
  }
}

fn charges_for(items: [WorkItem]) -> List<Charge> {
  var charges =
    Band.all.map(band => Charge { band, lines: 0, words: 0, rate: Rate(rate_of(band)), amount: 0 })
  for item in items {
    edit charge = charges[Int(item.band)]
    charge.lines += 1
    charge.words += item.words
    charge.amount += Money(item.words * rate_of(item.band))
  }

  charges
}

fn expect_agreement(update: [Said], history: [Done], tags: [Tag] = []) {
  quotes = workquote.quote(
    update.map(said => Line {
      text: spell(said.letters),
      speaker: said.speaker.name,
      is_on_hold: said.is_on_hold,
    }),
    history.map(translation_of),
    [SpeakerNote { speaker: "astrid", note: "formal" }],
    Language.all.map(language => RateCard {
      language: language.name,
      currency: "SEK",
      per_word: rates,
    }),
    tags,
  )

  for position, language in Language.all {
    var items = List<WorkItem>()
    for at, said in update {
      var task = task_alone(said, history, language)
      sent_out = update[..at].find_where(other => {
        not other.is_on_hold and other.letters == said.letters and other.speaker == said.speaker
      })

      if task is not :reuse(_) and sent_out is some(first) { task = :repeat(first) }
      if said.is_on_hold { task = :on_hold }
      items.push(WorkItem { task, band: band_of(task), words: word_count(said) })
    }

    expect quotes[position].work == items
    expect quotes[position].charges == charges_for(items)
    expect quotes[position].total == Money(items.sum(item => item.words * rate_of(item.band)))
  }
}

data Pick { sentence: Sentence, speaker: Speaker }

fn Pick.said(self) -> Said { Said { letters: @sentence.letters, speaker: @speaker } }

test "any update of those sentences is quoted as the model does" (
  picks: List<Pick>,
  translated: List<(Pick, Language, Wording, Bool)>,
) {
  history = translated.map(((pick, language, wording, has_old_note)) => Done {
    said: pick.said(),
    language,
    wording,
    has_old_note,
  })

  // Half of the history is said again, so that exact matches are common.
  said_again = history[..history.size / 2].map(done => done.said)
  expect_agreement(picks.map(pick => pick.said()) + said_again, history)
}

test "every pair of sentences is quoted as the model does" {
  said = Said { letters: each(Sentence.all).letters, speaker: :astrid }
  before = Said { letters: each(Sentence.all).letters, speaker: each(Speaker.all) }
  expect_agreement(
    [said, said],
    [Done { said: before, language: :de, wording: each(Wording.all), has_old_note: false }],
  )
}

fn draw<T: Copy>(edit rng: random.Rng, choices: [T]) -> T { choices[rng.below(choices.size)] }

// Each sentence but the first is a few edits away from one before it. So a line has several near
// matches to choose from, with ties and with scores on both sides of each band's limit.
fn draw_sentences(edit rng: random.Rng, has_tags: Bool) -> List<Text> {
  // With few words, every word is common. With many, the search has rare ones to go by.
  var alphabet = "abN!cdMefghijklmnopqrstuvwxyz"[..2 + rng.below(28)].char_list()
  if has_tags { alphabet.append("SEIB".char_list()) }
  var first = ""
  for _ in 0..rng.below(28) { first.push_char(draw(edit rng, alphabet)) }

  var sentences: List<Text> = [first]
  for _ in 0..24 {
    var letters = draw(edit rng, sentences)
    for _ in 0..=rng.below(4) {
      start = rng.below(letters.size + 1)
      end = min(start + rng.below(2), letters.size)
      added = "{draw(edit rng, alphabet)}".repeat(rng.below(2))
      letters = "{letters[..start]}{added}{letters[end..]}"
    }

    sentences.push(letters)
  }

  sentences
}

fn draw_said(edit rng: random.Rng, sentences: [Text]) -> Said {
  Said { letters: draw(edit rng, sentences), speaker: draw(edit rng, Speaker.all) }
}

// Returns an update and its history.
fn draw_game(seed: u32, has_tags: Bool = false) -> (List<Said>, List<Done>) {
  var rng = random.new(seed), update = List<Said>(), history = List<Done>()
  sentences = draw_sentences(edit rng, has_tags)
  for _ in 0..20 { update.push(draw_said(edit rng, sentences)) }
  for _ in 0..rng.below(50) {
    history.push(Done {
      said: draw_said(edit rng, sentences),
      language: draw(edit rng, Language.all),
      wording: draw(edit rng, Wording.all),
      has_old_note: rng.below(4) == 0,
    })
  }

  (update, history)
}

test "any update of drawn sentences is quoted as the model does" (seed: u32) {
  (update, history) = draw_game(seed)
  expect_agreement(update, history)
}

test "any update of drawn sentences with tags is quoted as the model does" (seed: u32) {
  (update, history) = draw_game(seed, has_tags: true)
  expect_agreement(update, history, basic_tags)
}

test "any update with some lines on hold is quoted as the model does" (
  seed: u32,
  marks: [Bool; 40],
  has_tags: Bool,
) {
  // Each line is said twice, so that one on hold often has a twin that isn't.
  (drawn, history) = draw_game(seed, has_tags)
  var update = drawn + drawn
  for at, mark in marks { update[at].is_on_hold = mark }
  expect_agreement(update, history, if has_tags { basic_tags } else { [] })
}

test "the drawn updates reach every doubt, and both ends of every near band" {
  has_tags = each(false, true)
  var doubts = Set<Doubt>(), scores = Set<Int>()
  for seed in 0..40 {
    (update, history) = draw_game(u32(seed), has_tags)
    for said in update {
      task = task_alone(said, history, :de)
      if task is :review(review) { _ = doubts.add(review.doubt) }
      if task is :revise(near) { _ = scores.add(near.score) }
    }
  }

  expect doubts == Set.of(Doubt.all.filter(doubt => has_tags or doubt != :broken_markup))
  expect [75, 84, 85, 94, 95, 99].all(score => scores.has(score))
}
