// The library for C++17, with standard strings, vectors and exceptions in place of its C interface.
#pragma once

#include <new>
#include <stdexcept>
#include <string>
#include <vector>

// The C types are hidden by default, and g++ then warns of every class that holds one.
#ifndef STET_HIDES_NOTHING
#define STET_HIDES_NOTHING
#endif
#include "workquote.h"

namespace workquote {

// These own no memory, so they're used as they are. workquote.h describes their fields.
using Rate = workquote_Decimal4;   // 1'5000 is 1.50 for each word.
using Money = workquote_Decimal2;  // 1'50 is 1.50.
using Rates = workquote_Rates;
using TagKind = workquote_TagKind;
using WorkItem = workquote_WorkItem;
using Charge = workquote_Charge;

struct Line {
  std::string text, speaker;
  bool is_on_hold = false;  // If so, its words are counted, but nobody works on it or is paid.
};

// `speaker` and `note` are as they were when the translation was made.
struct Translation {
  std::string language, source, target, speaker, note;
};

struct SpeakerNote {
  std::string speaker, note;
};

struct RateCard {
  std::string language, currency;
  Rates per_word;
};

// One of the game's markup tags. The name "b" stands for both <b> and </b>.
struct Tag {
  std::string name;
  TagKind kind;
};

struct Update {
  std::vector<Line> lines;
  std::vector<Translation> earlier;
  std::vector<SpeakerNote> notes;
  std::vector<RateCard> cards;
  std::vector<Tag> tags = {};  // With none, markup is ordinary text.
};

struct Quote {
  std::string language, currency;
  std::vector<WorkItem> work;   // One for each line.
  std::vector<Charge> charges;  // One for each band, so a workquote_Band is an index.
  Money total;
};

struct Error : std::runtime_error {
  using std::runtime_error::runtime_error;
};

namespace detail {

// Owns all that the library allocates for one quote, and frees it however the call ends.
struct Heap : workquote_Heap {
  Heap() : workquote_Heap{} {}
  Heap(const Heap&) = delete;
  Heap& operator=(const Heap&) = delete;
  ~Heap() { workquote_free_heap(this); }
};

struct NotUtf8 {};

inline workquote_Text lend(const std::string& text) {
  const auto* bytes = reinterpret_cast<const uint8_t*>(text.data());
  if (!workquote_is_utf8({bytes, text.size()})) throw NotUtf8{};
  return {text.data(), text.size(), 0};  // With a capacity of 0, the bytes stay the caller's.
}

inline workquote_Line lend(const Line& line) {
  return {lend(line.text), lend(line.speaker), line.is_on_hold};
}

inline workquote_Translation lend(const Translation& done) {
  return {lend(done.language), lend(done.source), lend(done.target), lend(done.speaker),
          lend(done.note)};
}

inline workquote_SpeakerNote lend(const SpeakerNote& note) {
  return {lend(note.speaker), lend(note.note)};
}

inline workquote_RateCard lend(const RateCard& card) {
  return {lend(card.language), lend(card.currency), card.per_word};
}

inline workquote_Tag lend(const Tag& tag) { return {lend(tag.name), tag.kind}; }

template <class T>
auto lend_all(const std::vector<T>& items, const std::string& noun) {
  std::vector<decltype(lend(items[0]))> lent;
  lent.reserve(items.size());
  try {
    for (const T& item : items) lent.push_back(lend(item));
  } catch (NotUtf8) {
    throw Error(noun + " " + std::to_string(lent.size() + 1) + " isn't UTF-8");
  }
  return lent;
}

inline std::string to_string(workquote_Text text) { return {text.data, text.data + text.size}; }

inline void check(workquote_TryStatus status) {
  if (status == workquote_OUT_OF_MEMORY) throw std::bad_alloc();
  if (status != workquote_RETURNED) throw Error(workquote_stopped());
}

}  // namespace detail

// Returns a quote for each rate card. Throws Error if the update is refused, or isn't all UTF-8.
// It keeps no state, so several threads may call it at once.
inline std::vector<Quote> quote(const Update& update) {
  using namespace detail;
  const auto lines = lend_all(update.lines, "line");
  const auto earlier = lend_all(update.earlier, "earlier translation");
  const auto notes = lend_all(update.notes, "speaker note");
  const auto cards = lend_all(update.cards, "rate card");
  const auto tags = lend_all(update.tags, "tag");

  Heap heap;
  workquote_QuoteListOrProblem result;
  check(workquote_try_quote(&heap, {lines.data(), lines.size()}, {earlier.data(), earlier.size()},
                            {notes.data(), notes.size()}, {cards.data(), cards.size()},
                            {tags.data(), tags.size()}, &result));
  if (result.kind == workquote_QuoteListOrProblem_failed) {
    workquote_Text message;
    check(workquote_try_describe(&heap, &result.failed, &message));
    throw Error(to_string(message));
  }

  std::vector<Quote> quotes;
  for (size_t at = 0; at < result.ok.size; at++) {
    const workquote_Quote& made = result.ok.data[at];
    quotes.push_back({to_string(made.language),
                      to_string(made.currency),
                      {made.work.data, made.work.data + made.work.size},
                      {made.charges.data, made.charges.data + made.charges.size},
                      made.total});
  }
  return quotes;
}

}  // namespace workquote
