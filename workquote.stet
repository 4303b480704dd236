// Sorts a game's text into reused, repeated, nearly translated and new lines, and prices the work
// for each language.

part src/proofs/workquote

import ./src/grammar
import ./src/markup { Tag, TagList }
import ./src/memory { Match, Memory }
import ./src/pricing { Charge, Money, Rates }
import ./src/problem { Problem }
import ./src/rules
import ./src/script { Line, SpeakerNote, Utterance }
import ./src/translation { Translation }
import ./src/words
import ./src/work { Band, WorkItem }

// A language to quote for, and what its translator charges.
pub data RateCard { language: Text, currency: Text, per_word: Rates }

// The work for one language, and its price.
pub data Quote {
  language: Text,
  currency: Text,
  // An item for each line, in the order of the lines.
  work: List<WorkItem>,
  // A charge for each band, in the order of the bands.
  charges: List<Charge>,
  total: Money,
}

// Returns a quote for each rate card, in the same order.
export fn quote(
  lines: [Line],
  earlier: [Translation],
  notes: [SpeakerNote],
  cards: [RateCard],
  tags: [Tag] = [],
) -> List<Quote> fails Problem {
  claim if succeeds {
    result.size == cards.size and every at, card in cards {
      keeps_rules(result[at], card, lines, earlier, notes, TagList(tags))
    }
  }

  // An update is refused if it has a fault, and only for one that it has.
  claim if succeeds {
    are_valid(cards)
      and markup.are_valid(tags)
      and every at in 0..notes.size { not script.is_contradiction(at, notes) }
  }

  claim if fails :conflicting_note(at) { script.is_contradiction(at, notes) }
  claim if fails :repeated_language(at) { repeats_a_language(at, cards) }
  claim if fails :negative_rate(at) { has_a_negative_rate(at, cards) }
  claim if fails :bad_tag_name(at) { markup.has_a_bad_name(at, tags) }
  claim if fails :repeated_tag(at) { markup.repeats_a_name(at, tags) }
  claim if fails :price_too_large(at) {
    at < cards.size
      and pricing.is_too_dear(
        lines.sum(line => grammar.word_count(line.text, tags)),
        cards[at].per_word,
      )
  }

  check_cards(cards)
  tag_list = TagList(tags)
  utterances = script.in_context(lines, notes)
  firsts = script.first_occurrences(utterances)
  word_counts: List<Size> = lines.map(line => words.count(line.text, tag_list))
  languages = cards.map(card => card.language)
  closest = look_up(Memory(earlier, languages, tag_list), utterances, firsts)

  var quotes = List<Quote>()
  for at, card in cards {
    invariant quotes.size == at
    invariant every i, done in quotes {
      keeps_rules(done, cards[i], lines, earlier, notes, tag_list)
    }

    matches = closest.map(by_language => by_language[at])
    items = work.list(work.plan(utterances, firsts, matches, earlier, tag_list), word_counts)
    proof rules.follow_from_plan(items, card.language, lines, earlier, notes, firsts, tag_list)
    proof sums_are_those_of_lines(items, lines, tag_list)
    quotes.push(priced(items, card) else fail :price_too_large(at))
  }

  quotes
}

spec fn keeps_rules(
  made: Quote,
  card: RateCard,
  lines: [Line],
  earlier: [Translation],
  notes: [SpeakerNote],
  tags: TagList,
) -> Bool {
  rules.are_kept(made.work, card.language, lines, earlier, notes, tags)
    and adds_up(made, card)
    and shows_lines_on_hold_for_free(made.charges, lines, tags)
}

// The last charge has just the lines on hold, with all of their words.
spec fn shows_lines_on_hold_for_free(charges: [Charge], lines: [Line], tags: TagList) -> Bool {
  charges.last() is some(held)
    and held.band == :on_hold
    and held.lines == lines.count(line => line.is_on_hold)
    and held.words == lines.sum(line => words_on_hold(line, tags.entries))
    and held.rate == 0
    and held.amount == 0
}

spec fn words_on_hold(line: Line, tags: [Tag]) -> Int {
  if line.is_on_hold { grammar.word_count(line.text, tags) } else { 0 }
}

spec fn adds_up(made: Quote, card: RateCard) -> Bool {
  made.language == card.language
    and made.currency == card.currency
    and pricing.is_itemized(made.charges, made.work, card.per_word)
    and made.charges.sum(charge => charge.words) == made.work.sum(item => item.words)
    and made.charges.sum(charge => charge.lines) == made.work.size
    and (every charge in made.charges {
      if charge.lines == 0 { charge.words == 0 and charge.amount == 0 }
    })
    and made.total == made.charges.sum(charge => charge.amount)
}

// Returns a sentence that says what's wrong, counting notes, rate cards and tags from 1.
export fn describe(refusal: Problem) -> Text { "{refusal}" }

// Text that isn't UTF-8 stops a call of `quote` without saying where it is, so test it with this.
export fn is_utf8(text: [u8]) -> Bool { text.utf8() is not none }

spec fn are_valid(cards: [RateCard]) -> Bool {
  every at in 0..cards.size {
    not repeats_a_language(at, cards) and not has_a_negative_rate(at, cards)
  }
}

spec fn repeats_a_language(at: Int, cards: [RateCard]) -> Bool {
  0 <= at < cards.size and any other in cards[..at] { other.language == cards[at].language }
}

spec fn has_a_negative_rate(at: Int, cards: [RateCard]) -> Bool {
  0 <= at < cards.size and any rate in cards[at].per_word.listed() { rate < 0 }
}

fn check_cards(cards: [RateCard]) fails Problem {
  claim succeeds == are_valid(cards)
  claim if fails {
    (fails :repeated_language(at) and repeats_a_language(at, cards))
      or (fails :negative_rate(at) and has_a_negative_rate(at, cards))
  }

  for at, card in cards {
    if cards[..at].any(other => other.language == card.language) { fail :repeated_language(at) }
    if Band.all.any(band => card.per_word.of(band) < 0) { fail :negative_rate(at) }
  }
}

// Returns each line's closest match in each language, searching only once for identical lines.
fn look_up(known: Memory, utterances: [Utterance], firsts: [Size]) -> List<List<Match?>> {
  proved require script.are_first_occurrences(firsts, utterances)
  claim result.size == utterances.size
  claim every at, matches in result { known.are_best_matches(matches, utterances[at]) }

  var closest = List<List<Match?>>()
  for at, utterance in utterances {
    closest.push(if firsts[at] == at { known.closest(utterance) } else { closest[firsts[at]] })
  }

  closest
}

// Returns none if a price is too large to hold.
fn priced(take items: List<WorkItem>, card: RateCard) -> Quote? {
  proved require every rate in card.per_word.listed() { rate >= 0 }
  claim if result is some(made) { made.work == old items and adds_up(made, card) }
  claim if result is none {
    pricing.is_too_dear(items.sum(item => item.words), card.per_word)
  }

  charges = try pricing.itemize(items, card.per_word)
  proof pricing.charges_every_word_once(charges, items, card.per_word)
  proof pricing.counts_every_line_once(charges, items, card.per_word)
  proof pricing.total_fits(charges, items, card.per_word)
  total = try pricing.total(charges)
  Quote { language: card.language, currency: card.currency, work: items, charges, total }
}
