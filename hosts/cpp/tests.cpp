// Tests the built library, as a C++ program sees it.
#undef NDEBUG
#include <algorithm>
#include <cassert>
#include <chrono>
#include <cmath>
#include <ctime>
#include <iostream>
#include <random>
#include <thread>

#include "workquote.hpp"

using namespace workquote;

namespace {

const Rates rates = {0, 1000, 3000, 4000, 6000, 8000, 1'5000};

Update small_update() {
  Update update;
  update.lines = {{"Öppna den röda dörren", "Astrid"},
                  {"Öppna den röda dörren", "Björn"},
                  {"Öppna den blå dörren", "Astrid"},
                  {"Spring, {name}!", ""},
                  {"Spring, {name}!", ""}};
  update.earlier = {{"fr", "Hej", "Salut", "", ""},
                    {"de", "Öppna den röda dörren", "Öffnen Sie die rote Tür", "Astrid", "formal"}};
  update.notes = {{"Astrid", "formal"}};
  update.cards = {{"de", "SEK", rates}, {"fr", "EUR", rates}};
  return update;
}

std::string refusal(const Update& update) {
  try {
    quote(update);
  } catch (const Error& error) {
    return error.what();
  }
  return "";
}

void every_kind_of_task_comes_across() {
  const auto quotes = quote(small_update());
  assert(quotes.size() == 2 && quotes[0].total == 6'00 && quotes[1].total == 19'60);
  assert(quotes[1].language == "fr" && quotes[1].currency == "EUR");

  const auto& work = quotes[0].work;
  assert(work.size() == 5);
  assert(work[0].task.kind == workquote_Task_reuse && work[0].task.reuse == 1);
  assert(work[1].task.kind == workquote_Task_review);
  assert(work[1].task.review.doubt == workquote_Doubt_other_context);
  assert(work[2].task.kind == workquote_Task_revise && work[2].task.revise.score == 75);
  assert(work[3].task.kind == workquote_Task_translate && work[3].words == 1);
  assert(work[4].task.kind == workquote_Task_repeat && work[4].task.repeat == 3);

  const Charge& charge = quotes[0].charges.at(workquote_Band_near_75);
  assert(charge.lines == 1 && charge.words == 4 && charge.rate == 8000 && charge.amount == 3'20);
}

void a_line_can_be_put_on_hold() {
  Update update = small_update();
  update.lines.insert(update.lines.begin(), {"Spring, {name}!", "", true});
  const auto quotes = quote(update);
  assert(quotes.size() == 2 && quotes[0].total == 6'00 && quotes[1].total == 19'60);

  for (const Quote& made : quotes) {
    assert(made.work[0].task.kind == workquote_Task_on_hold);
    assert(made.work[5].task.kind == workquote_Task_repeat && made.work[5].task.repeat == 4);

    const Charge& charge = made.charges.at(7);
    assert(charge.band == workquote_Band_on_hold);
    assert(charge.lines == 1 && charge.words == 1 && charge.rate == 0 && charge.amount == 0);
  }
}

void empty_lists_are_accepted() {
  Update update;
  assert(quote(update).empty());
  update.cards = {{"de", "", rates}};
  assert(quote(update).at(0).total == 0);
}

void bad_input_throws_and_the_next_call_works() {
  Update negative = small_update();
  negative.cards[1].per_word.review = -1;
  assert(refusal(negative) == "rate card 2 has a negative rate");

  Update latin1 = small_update();
  latin1.lines[2].text = "\xd6ppna";
  assert(refusal(latin1) == "line 3 isn't UTF-8");

  Update tagged = small_update();
  tagged.tags = {{"b", workquote_TagKind_style}, {"b", workquote_TagKind_icon}};
  assert(refusal(tagged) == "tag 2 has the name of an earlier one");
  tagged.tags = {{"b", TagKind(3)}};
  assert(!refusal(tagged).empty());

  assert(refusal(small_update()).empty());
}

void every_text_is_checked_for_utf8() {
  Update update = small_update();
  const auto expect_checked = [&](const std::string& place, std::vector<std::string*> texts) {
    for (std::string* text : texts) {
      text->push_back('\xd6');
      assert(refusal(update) == place + " isn't UTF-8");
      text->pop_back();
    }
  };

  update.tags = {{"b", workquote_TagKind_style}};
  Translation& done = update.earlier[1];
  expect_checked("line 1", {&update.lines[0].text, &update.lines[0].speaker});
  expect_checked("earlier translation 2",
                 {&done.language, &done.source, &done.target, &done.speaker, &done.note});
  expect_checked("speaker note 1", {&update.notes[0].speaker, &update.notes[0].note});
  expect_checked("rate card 2", {&update.cards[1].language, &update.cards[1].currency});
  expect_checked("tag 1", {&update.tags[0].name});
}

void threads_can_quote_at_once() {
  std::vector<std::thread> threads;
  for (int i = 0; i < 4; i++) {
    threads.emplace_back([] {
      for (int run = 0; run < 200; run++) every_kind_of_task_comes_across();
    });
  }
  for (auto& thread : threads) thread.join();
}

// A game whose `count` lines are translated into twelve languages, with a thirteenth to come.
template <class MakeText>
Update translated_game(int count, MakeText make_text) {
  Update update;
  for (int i = 0; i < 13; i++) update.cards.push_back({"l" + std::to_string(i), "SEK", rates});
  for (int at = 0; at < count; at++) {
    const Line line = {make_text(at), "speaker" + std::to_string(at % 50)};
    update.lines.push_back(line);
    for (int i = 0; i < 12; i++) {
      update.earlier.push_back({update.cards[i].language, line.text, "done", line.speaker, ""});
    }
  }
  return update;
}

std::vector<Quote> timed_quote(const char* name, const Update& update) {
  const auto start = std::chrono::steady_clock::now();
  auto quotes = quote(update);
  const std::chrono::duration<double> taken = std::chrono::steady_clock::now() - start;
  std::cout << update.lines.size() << ' ' << name << " lines: " << taken.count() << " s\n";
  return quotes;
}

Update varied_game(int count, int words_per_line) {
  std::mt19937 random(1);
  return translated_game(count, [&](int at) {
    // As in real text, a few words are very common and most are rare.
    std::string text = "rad" + std::to_string(at);
    for (int i = 1; i < words_per_line; i++) {
      text += " åh" + std::to_string(int(std::pow(20'000, random() % 10'000 / 10'000.0)));
    }
    return text;
  });
}

void a_large_game_is_quoted() {
  Update update = varied_game(50'000, 12);
  for (int at = 0; at < 10'000; at++) update.lines[at].text += " igen";

  const auto quotes = timed_quote("varied", update);
  assert(quotes[0].charges[workquote_Band_reused].words == 40'000 * 12);
  assert(quotes[0].charges[workquote_Band_near_85].words == 10'000 * 13);
  assert(quotes[12].charges[workquote_Band_new_text].words == 610'000);
}

// Returns the processor time for 200,000 words, when each line is near just one earlier line.
double seconds_for_lines_of(int words) {
  Update update = varied_game(200'000 / words, words);
  for (Line& line : update.lines) line.text += " igen";

  const std::clock_t start = std::clock();
  const auto work = quote(update)[0].work;
  const double seconds = double(std::clock() - start) / CLOCKS_PER_SEC;
  std::cout << work.size() << " lines of " << words << " words: " << seconds << " s" << std::endl;

  for (size_t at = 0; at < work.size(); at++) {
    const workquote_Task& task = work[at].task;
    assert(task.kind == workquote_Task_revise);
    assert(update.earlier[task.revise.translation].source + " igen" == update.lines[at].text);
  }
  return seconds;
}

// It goes by a ratio, so that a slow machine passes too.
void paragraphs_take_little_longer_than_sentences() {
  const double limit = 10 * seconds_for_lines_of(10);
  for (int words = 25; words <= 1'600; words *= 2) assert(seconds_for_lines_of(words) < limit);
}

// The search's hardest case: every line is near every earlier one.
void lines_from_one_template_are_quoted() {
  const auto found = [](int at) { return "Du hittade sak" + std::to_string(at) + " i kistan"; };
  Update update = translated_game(3'000, found);
  for (int at = 0; at < 3'000; at++) update.lines[at].text = found(3'000 + at);
  assert(timed_quote("look-alike", update)[0].charges[workquote_Band_near_75].lines == 3'000);
}

const Rates studio_rates = {0, 1500, 4000, 5000, 9000, 1'1000, 1'4500};

// Returns the processor time, and adds the quotes to `quotes`.
double seconds_to_quote(const Update& update, std::vector<Quote>& quotes) {
  const std::clock_t start = std::clock();
  for (Quote& made : quote(update)) quotes.push_back(std::move(made));
  return double(std::clock() - start) / CLOCKS_PER_SEC;
}

// Holds one call to the time and the totals of two: one for twelve languages, and one for the rest.
std::vector<Quote> quote_with_added_languages(Update update) {
  std::vector<Quote> together, apart;
  const std::vector<RateCard> cards = update.cards;
  const double seconds_together = seconds_to_quote(update, together);
  update.cards.assign(cards.begin(), cards.begin() + 12);
  double seconds_apart = seconds_to_quote(update, apart);
  update.cards.assign(cards.begin() + 12, cards.end());
  seconds_apart += seconds_to_quote(update, apart);

  std::cout << "added languages: " << seconds_together << " s together, " << seconds_apart
            << " s apart" << std::endl;
  assert(seconds_together < 3 * seconds_apart);
  for (size_t at = 0; at < cards.size(); at++) assert(together[at].total == apart[at].total);
  return together;
}

std::string item_description(int at) {
  return "Sak" + std::to_string(at) + " är ett sällsynt föremål som du kan sälja hos smeden för " +
         std::to_string(at % 500) + " mynt.";
}

void translate(Update& update, const Line& line, int card, const char* target = "done") {
  update.earlier.push_back({update.cards[card].language, line.text, target, line.speaker, ""});
}

void a_thirteenth_language_is_added() {
  Update update = translated_game(20'000, item_description);
  for (RateCard& card : update.cards) card.per_word = studio_rates;

  auto quotes = quote_with_added_languages(update);
  for (int i = 0; i < 12; i++) assert(quotes[i].charges[workquote_Band_reused].lines == 20'000);
  assert(quotes[12].charges[workquote_Band_new_text].words == 280'000);
  assert(quotes[12].total == 406'000'00);

  for (int at = 0; at < 10; at++) translate(update, update.lines[at], 12);
  quotes = quote_with_added_languages(update);
  assert(quotes[12].charges[workquote_Band_reused].lines == 10);
  assert(quotes[12].charges[workquote_Band_near_85].words == 279'860);
  assert(quotes[12].total == 251'874'00);
}

// Each added language has a few of the lines, wherever they stand. It may also have a dash for the
// others, and many texts of its own, which have some of their words and are in other languages too.
void added_languages_take_no_longer_together_whatever_they_have() {
  std::mt19937 random(1);
  for (int kind = 0; kind < 8; kind++) {
    const bool is_one_of_several = kind & 1, has_dashes = kind & 2, has_other_texts = kind & 4;
    Update update = translated_game(4'000, item_description);
    if (is_one_of_several) update.cards.push_back({"l13", "SEK", rates});

    for (size_t card = 12; card < update.cards.size(); card++) {
      for (const Line& line : update.lines) {
        if (random() % 500 == 0) translate(update, line, card);
        else if (has_dashes) translate(update, line, card, "-");
        if (!has_other_texts) continue;

        const Line other = {"Vapen" + std::to_string(random()) + " är ett svärd som du kan ta", ""};
        translate(update, other, card);
        for (int i = 0; i < 3; i++) translate(update, other, random() % 12);
      }
    }
    std::shuffle(update.earlier.begin(), update.earlier.end(), random);
    quote_with_added_languages(update);
  }
}

// Returns the processor time for unrelated texts, of words that are drawn from this many. Each text
// has had a word added since it was translated.
double seconds_for_texts(int count, int words, int vocabulary) {
  std::mt19937 random(1);
  Update update;
  update.cards = {{"de", "SEK", studio_rates}};
  for (int at = 0; at < count; at++) {
    Line line;
    for (int i = 0; i < words; i++) {
      line.text += " ord" + std::to_string(int(std::pow(vocabulary, random() / 0x1p32)));
    }
    translate(update, line, 0);
    update.lines.push_back({line.text + " igen", ""});
  }

  std::vector<Quote> quotes;
  const double seconds = seconds_to_quote(update, quotes);
  std::cout << count << " texts of " << words << " words: " << seconds << " s" << std::endl;

  for (int at = 0; at < count; at++) {
    const workquote_Task& task = quotes[0].work[at].task;
    assert(task.kind == workquote_Task_revise);
    assert(int(task.revise.translation) == at && task.revise.score == 99);
  }
  assert(quotes[0].total == count * (words + 1) * 50);
  return seconds;
}

void books_take_little_longer_than_chapters() {
  const double limit = 20 * seconds_for_texts(150, 2'000, 5'000);
  assert(seconds_for_texts(60, 5'000, 5'000) < limit);
}

// The longer the texts and the smaller their vocabulary, the more of their words they all share.
void unrelated_texts_take_little_longer_than_reading_them() {
  for (int vocabulary : {100, 1'000, 20'000}) {
    const double limit = 40 * seconds_for_texts(1, 120'000, vocabulary);
    for (int count : {120, 30, 8, 2}) {
      assert(seconds_for_texts(count, 120'000 / count, vocabulary) < limit);
    }
  }
}

void a_very_long_line_is_quoted() {
  std::string credits;
  for (int i = 0; i < 10'000; i++) credits += " namn" + std::to_string(i);
  Update update = translated_game(1, [&](int) { return credits; });
  update.lines[0].text = "Tack" + credits + " slut";
  assert(timed_quote("very long", update)[0].charges[workquote_Band_near_95].words == 10'002);
}

void a_large_game_with_tags_is_quoted() {
  Update update = varied_game(50'000, 12);
  update.tags = {{"color", workquote_TagKind_style}};
  for (int i = 0; i < 10'000; i++) {
    update.tags.push_back({"icon" + std::to_string(i), workquote_TagKind_icon});
  }

  const auto mark_up = [](std::string& text) {
    text = "<color=red>" + text + "</color><icon9999>";
  };
  for (Line& line : update.lines) mark_up(line.text);
  for (Translation& done : update.earlier) {
    mark_up(done.source);
    if (done.language != "l1") mark_up(done.target);
  }

  const auto quotes = timed_quote("tagged", update);
  assert(quotes[0].charges[workquote_Band_reused].words == 600'000);
  assert(quotes[1].charges[workquote_Band_review].words == 600'000);
  assert(quotes[1].work[0].task.review.doubt == workquote_Doubt_broken_markup);
}

// Returns the processor time for 50,000 styles, nested this deep and reversed by the translator.
double seconds_for_styles_nested(int depth) {
  Update update;
  update.cards = {{"de", "SEK", rates}};
  update.tags = {{"size", workquote_TagKind_style}};
  for (int at = 0; at < 50'000 / depth; at++) {
    std::string source = "rad" + std::to_string(at), target, ends;
    for (int i = 0; i < depth; i++) {
      source += "<size=" + std::to_string(i) + "><size {";
      target += "<size=" + std::to_string(depth - 1 - i) + ">{ ";
      ends += "</size>";
    }
    update.lines.push_back({source + ends, ""});
    update.earlier.push_back({"de", source + ends, target + ends + "ja", "", ""});
  }

  const std::clock_t start = std::clock();
  assert(quote(update)[0].charges[workquote_Band_reused].lines == 50'000 / depth);
  return double(std::clock() - start) / CLOCKS_PER_SEC;
}

void tags_in_one_line_take_little_longer_than_in_many() {
  assert(seconds_for_styles_nested(50'000) < 10 * seconds_for_styles_nested(5));
}

}  // namespace

int main() {
  every_kind_of_task_comes_across();
  a_line_can_be_put_on_hold();
  empty_lists_are_accepted();
  bad_input_throws_and_the_next_call_works();
  every_text_is_checked_for_utf8();
  threads_can_quote_at_once();
  a_large_game_is_quoted();
  paragraphs_take_little_longer_than_sentences();
  lines_from_one_template_are_quoted();
  a_thirteenth_language_is_added();
  added_languages_take_no_longer_together_whatever_they_have();
  books_take_little_longer_than_chapters();
  unrelated_texts_take_little_longer_than_reading_them();
  a_very_long_line_is_quoted();
  a_large_game_with_tags_is_quoted();
  tags_in_one_line_take_little_longer_than_in_many();
}
