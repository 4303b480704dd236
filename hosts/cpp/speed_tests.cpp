// Tests the built library on large updates. A limit on time is always a multiple of another call's,
// so that a slow machine passes too.
#undef NDEBUG
#include <algorithm>
#include <cassert>
#include <cmath>
#include <ctime>
#include <iostream>
#include <random>

#include "workquote.hpp"

using namespace workquote;

namespace {

const Rates rates = {0, 1000, 3000, 4000, 6000, 8000, 1'5000};
const Rates studio_rates = {0, 1500, 4000, 5000, 9000, 1'1000, 1'4500};

struct Timed {
  std::vector<Quote> quotes;
  double seconds;
};

// Quotes an update, and prints the processor time that it took.
Timed timed_quote(const std::string& name, const Update& update) {
  const std::clock_t start = std::clock();
  std::vector<Quote> quotes = quote(update);
  const double seconds = double(std::clock() - start) / CLOCKS_PER_SEC;
  std::cout << name << ", " << update.lines.size() << " lines: " << seconds << " s" << std::endl;
  return {std::move(quotes), seconds};
}

void translate(Update& update, const Line& line, int card, const char* target = "done") {
  update.earlier.push_back({update.cards[card].language, line.text, target, line.speaker, ""});
}

// A game whose `count` lines are translated into twelve languages, with a thirteenth to come.
template <class MakeText>
Update translated_game(int count, MakeText make_text) {
  Update update;
  for (int i = 0; i < 13; i++) update.cards.push_back({"l" + std::to_string(i), "SEK", rates});
  for (int at = 0; at < count; at++) {
    const Line line = {make_text(at), "speaker" + std::to_string(at % 50)};
    update.lines.push_back(line);
    for (int i = 0; i < 12; i++) translate(update, line, i);
  }
  return update;
}

Update varied_game(int count, int words_per_line) {
  std::mt19937 random(1);
  return translated_game(count, [&](int at) {
    // As in real text, a few words are very common and most are rare.
    std::string text = "rad" + std::to_string(at);
    for (int i = 1; i < words_per_line; i++) {
      text += " åh" + std::to_string(int(std::pow(20'000, random() % 10'000 / 10'000.0)));
    }
    return text;
  });
}

void a_large_game_is_quoted() {
  Update update = varied_game(50'000, 12);
  for (int at = 0; at < 10'000; at++) update.lines[at].text += " igen";

  const auto quotes = timed_quote("varied", update).quotes;
  assert(quotes[0].charges[workquote_Band_reused].words == 40'000 * 12);
  assert(quotes[0].charges[workquote_Band_near_85].words == 10'000 * 13);
  assert(quotes[12].charges[workquote_Band_new_text].words == 610'000);
}

// Returns the processor time for 200,000 words, when each line is near just one earlier line.
double seconds_for_lines_of(int words) {
  Update update = varied_game(200'000 / words, words);
  for (Line& line : update.lines) line.text += " igen";

  const auto [quotes, seconds] = timed_quote(std::to_string(words) + " words each", update);
  const auto& work = quotes[0].work;
  for (size_t at = 0; at < work.size(); at++) {
    const workquote_Task& task = work[at].task;
    assert(task.kind == workquote_Task_revise);
    assert(update.earlier[task.revise.translation].source + " igen" == update.lines[at].text);
  }
  return seconds;
}

void paragraphs_take_little_longer_than_sentences() {
  const double limit = 10 * seconds_for_lines_of(10);
  for (int words = 25; words <= 1'600; words *= 2) assert(seconds_for_lines_of(words) < limit);
}

// The search's hardest case: every line is near every earlier one.
void lines_from_one_template_are_quoted() {
  const auto found = [](int at) { return "Du hittade sak" + std::to_string(at) + " i kistan"; };
  Update update = translated_game(3'000, found);
  for (int at = 0; at < 3'000; at++) update.lines[at].text = found(3'000 + at);

  const auto quotes = timed_quote("look-alike", update).quotes;
  assert(quotes[0].charges[workquote_Band_near_75].lines == 3'000);
}

// Holds one call to the time and the totals of two: one for twelve languages, and one for the rest.
std::vector<Quote> quote_with_added_languages(Update update) {
  const std::vector<RateCard> cards = update.cards;
  const Timed together = timed_quote("all languages", update);
  update.cards.assign(cards.begin(), cards.begin() + 12);
  const Timed twelve = timed_quote("the first twelve", update);
  update.cards.assign(cards.begin() + 12, cards.end());
  const Timed added = timed_quote("the added ones", update);

  assert(together.seconds < 3 * (twelve.seconds + added.seconds));
  for (size_t at = 0; at < cards.size(); at++) {
    const Quote& apart = at < 12 ? twelve.quotes[at] : added.quotes[at - 12];
    assert(together.quotes[at].total == apart.total);
  }
  return together.quotes;
}

std::string item_description(int at) {
  return "Sak" + std::to_string(at) + " är ett sällsynt föremål som du kan sälja hos smeden för " +
         std::to_string(at % 500) + " mynt.";
}

void a_thirteenth_language_is_added() {
  Update update = translated_game(20'000, item_description);
  for (RateCard& card : update.cards) card.per_word = studio_rates;

  auto quotes = quote_with_added_languages(update);
  for (int i = 0; i < 12; i++) assert(quotes[i].charges[workquote_Band_reused].lines == 20'000);
  assert(quotes[12].charges[workquote_Band_new_text].words == 280'000);
  assert(quotes[12].total == 406'000'00);

  for (int at = 0; at < 10; at++) translate(update, update.lines[at], 12);
  quotes = quote_with_added_languages(update);
  assert(quotes[12].charges[workquote_Band_reused].lines == 10);
  assert(quotes[12].charges[workquote_Band_near_85].words == 279'860);
  assert(quotes[12].total == 251'874'00);
}

// Each added language has a few of the lines, wherever they stand. It may also have a dash for the
// others, and many texts of its own, which have some of their words and are in other languages too.
void added_languages_take_no_longer_together_whatever_they_have() {
  std::mt19937 random(1);
  for (int kind = 0; kind < 8; kind++) {
    const bool is_one_of_several = kind & 1, has_dashes = kind & 2, has_other_texts = kind & 4;
    Update update = translated_game(4'000, item_description);
    if (is_one_of_several) update.cards.push_back({"l13", "SEK", rates});

    for (size_t card = 12; card < update.cards.size(); card++) {
      for (const Line& line : update.lines) {
        if (random() % 500 == 0) translate(update, line, card);
        else if (has_dashes) translate(update, line, card, "-");
        if (!has_other_texts) continue;

        const Line other = {"Vapen" + std::to_string(random()) + " är ett svärd som du kan ta", ""};
        translate(update, other, card);
        for (int i = 0; i < 3; i++) translate(update, other, random() % 12);
      }
    }
    std::shuffle(update.earlier.begin(), update.earlier.end(), random);
    quote_with_added_languages(update);
  }
}

// Returns the processor time for unrelated texts, of words that are drawn from this many. Each text
// has had a word added since it was translated.
double seconds_for_texts(int count, int words, int vocabulary) {
  std::mt19937 random(1);
  Update update;
  update.cards = {{"de", "SEK", studio_rates}};
  for (int at = 0; at < count; at++) {
    Line line;
    for (int i = 0; i < words; i++) {
      line.text += " ord" + std::to_string(int(std::pow(vocabulary, random() / 0x1p32)));
    }
    translate(update, line, 0);
    update.lines.push_back({line.text + " igen", ""});
  }

  const auto [quotes, seconds] = timed_quote(std::to_string(words) + " words each", update);
  for (int at = 0; at < count; at++) {
    const workquote_Task& task = quotes[0].work[at].task;
    assert(task.kind == workquote_Task_revise);
    assert(int(task.revise.translation) == at && task.revise.score == 99);
  }
  assert(quotes[0].total == count * (words + 1) * 50);
  return seconds;
}

void books_take_little_longer_than_chapters() {
  const double limit = 20 * seconds_for_texts(150, 2'000, 5'000);
  assert(seconds_for_texts(60, 5'000, 5'000) < limit);
}

// The longer the texts and the smaller their vocabulary, the more of their words they all share.
void unrelated_texts_take_little_longer_than_reading_them() {
  for (int vocabulary : {100, 1'000, 20'000}) {
    const double limit = 40 * seconds_for_texts(1, 120'000, vocabulary);
    for (int count : {120, 30, 8, 2}) {
      assert(seconds_for_texts(count, 120'000 / count, vocabulary) < limit);
    }
  }
}

void a_very_long_line_is_quoted() {
  std::string credits;
  for (int i = 0; i < 10'000; i++) credits += " namn" + std::to_string(i);
  Update update = translated_game(1, [&](int) { return credits; });
  update.lines[0].text = "Tack" + credits + " slut";

  const auto quotes = timed_quote("very long", update).quotes;
  assert(quotes[0].charges[workquote_Band_near_95].words == 10'002);
}

void a_large_game_with_tags_is_quoted() {
  Update update = varied_game(50'000, 12);
  update.tags = {{"color", workquote_TagKind_style}};
  for (int i = 0; i < 10'000; i++) {
    update.tags.push_back({"icon" + std::to_string(i), workquote_TagKind_icon});
  }

  const auto mark_up = [](std::string& text) {
    text = "<color=red>" + text + "</color><icon9999>";
  };
  for (Line& line : update.lines) mark_up(line.text);
  for (Translation& done : update.earlier) {
    mark_up(done.source);
    if (done.language != "l1") mark_up(done.target);
  }

  const auto quotes = timed_quote("tagged", update).quotes;
  assert(quotes[0].charges[workquote_Band_reused].words == 600'000);
  assert(quotes[1].charges[workquote_Band_review].words == 600'000);
  assert(quotes[1].work[0].task.review.doubt == workquote_Doubt_broken_markup);
}

// Returns the processor time for 50,000 styles, nested this deep and reversed by the translator.
double seconds_for_styles_nested(int depth) {
  Update update;
  update.cards = {{"de", "SEK", rates}};
  update.tags = {{"size", workquote_TagKind_style}};
  for (int at = 0; at < 50'000 / depth; at++) {
    std::string source = "rad" + std::to_string(at), target, ends;
    for (int i = 0; i < depth; i++) {
      source += "<size=" + std::to_string(i) + "><size {";
      target += "<size=" + std::to_string(depth - 1 - i) + ">{ ";
      ends += "</size>";
    }
    update.lines.push_back({source + ends, ""});
    update.earlier.push_back({"de", source + ends, target + ends + "ja", "", ""});
  }

  const auto [quotes, seconds] = timed_quote("nested " + std::to_string(depth) + " deep", update);
  assert(quotes[0].charges[workquote_Band_reused].lines == 50'000 / depth);
  return seconds;
}

void tags_in_one_line_take_little_longer_than_in_many() {
  assert(seconds_for_styles_nested(50'000) < 10 * seconds_for_styles_nested(5));
}

}  // namespace

int main() {
  a_large_game_is_quoted();
  paragraphs_take_little_longer_than_sentences();
  lines_from_one_template_are_quoted();
  a_thirteenth_language_is_added();
  added_languages_take_no_longer_together_whatever_they_have();
  books_take_little_longer_than_chapters();
  unrelated_texts_take_little_longer_than_reading_them();
  a_very_long_line_is_quoted();
  a_large_game_with_tags_is_quoted();
  tags_in_one_line_take_little_longer_than_in_many();
}
