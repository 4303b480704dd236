// Sorts a game's text into reused, repeated, nearly translated and new lines, and prices the work
// for each language.

import ./src/memory { Match, Memory, Translation }
import ./src/pricing { Charge, Money, Rates }
import ./src/problem { Problem }
import ./src/script { Line, SpeakerNote, Utterance }
import ./src/words
import ./src/work { Band, WorkItem }

// A language to quote for, and what its translator charges.
pub data RateCard { language: Text, currency: Text, per_word: Rates }

// The work for one language, and its price.
pub data Quote {
  language: Text,
  currency: Text,
  // An item for each line, in the order of the lines.
  work: List<WorkItem>,
  // A charge for each band, in the order of the bands.
  charges: List<Charge>,
  total: Money,
}

// Returns a quote for each rate card, in the same order.
export fn quote(
  lines: [Line],
  earlier: [Translation],
  notes: [SpeakerNote],
  cards: [RateCard],
) -> List<Quote> fails Problem {
  check_cards(cards)
  utterances = script.in_context(lines, notes)
  firsts = script.first_occurrences(utterances)
  word_counts: List<Size> = lines.map(line => words.count(line.text))

  // A repeat follows its first occurrence, so only that one is looked up.
  languages = cards.map(card => card.language)
  known = Memory(earlier, languages)
  closest = List.filled_by(lines.size, at => if firsts[at] == at {
    known.closest(utterances[at])
  } else {
    []
  })

  var quotes = List<Quote>()
  for at, card in cards {
    tasks = work.plan(utterances, firsts, firsts.map(first => closest[first][at]), earlier)
    items = List.filled_by(lines.size, i => WorkItem {
      task: tasks[i],
      band: tasks[i].band(),
      words: word_counts[i],
    })

    quotes.push(priced(items, card) else fail :price_too_large(at))
  }

  quotes
}

// Returns a sentence that says what's wrong, counting notes and rate cards from 1.
export fn describe(refusal: Problem) -> Text { "{refusal}" }

// Text that isn't UTF-8 stops a call of `quote` without saying where it is, so test it with this.
export fn is_utf8(text: [u8]) -> Bool { text.utf8() is not none }

fn check_cards(cards: [RateCard]) fails Problem {
  for at, card in cards {
    if cards[..at].any(other => other.language == card.language) { fail :repeated_language(at) }
    if Band.all.any(band => card.per_word.of(band) < 0) { fail :negative_rate(at) }
  }
}

// Returns none if a price is too large to hold.
fn priced(take items: List<WorkItem>, card: RateCard) -> Quote? {
  charges = try pricing.itemize(items, card.per_word)
  total = try pricing.total(charges)
  Quote { language: card.language, currency: card.currency, work: items, charges, total }
}
