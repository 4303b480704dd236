// Tests the built library's interface, as a C++ program sees it.
#undef NDEBUG
#include <cassert>
#include <thread>

#include "workquote.hpp"

using namespace workquote;

namespace {

const Rates rates = {0, 1000, 3000, 4000, 6000, 8000, 1'5000};

Update small_update() {
  Update update;
  update.lines = {{"Öppna den röda dörren", "Astrid"},
                  {"Öppna den röda dörren", "Björn"},
                  {"Öppna den blå dörren", "Astrid"},
                  {"Spring, {name}!", ""},
                  {"Spring, {name}!", ""}};
  update.earlier = {{"fr", "Hej", "Salut", "", ""},
                    {"de", "Öppna den röda dörren", "Öffnen Sie die rote Tür", "Astrid", "formal"}};
  update.notes = {{"Astrid", "formal"}};
  update.cards = {{"de", "SEK", rates}, {"fr", "EUR", rates}};
  return update;
}

std::string refusal(const Update& update) {
  try {
    quote(update);
  } catch (const Error& error) {
    return error.what();
  }
  return "";
}

void every_kind_of_task_comes_across() {
  const auto quotes = quote(small_update());
  assert(quotes.size() == 2 && quotes[0].total == 6'00 && quotes[1].total == 19'60);
  assert(quotes[1].language == "fr" && quotes[1].currency == "EUR");

  const auto& work = quotes[0].work;
  assert(work.size() == 5);
  assert(work[0].task.kind == workquote_Task_reuse && work[0].task.reuse == 1);
  assert(work[1].task.kind == workquote_Task_review);
  assert(work[1].task.review.doubt == workquote_Doubt_other_context);
  assert(work[2].task.kind == workquote_Task_revise && work[2].task.revise.score == 75);
  assert(work[3].task.kind == workquote_Task_translate && work[3].words == 1);
  assert(work[4].task.kind == workquote_Task_repeat && work[4].task.repeat == 3);

  const Charge& charge = quotes[0].charges.at(workquote_Band_near_75);
  assert(charge.lines == 1 && charge.words == 4 && charge.rate == 8000 && charge.amount == 3'20);
}

void a_line_can_be_put_on_hold() {
  Update update = small_update();
  update.lines.insert(update.lines.begin(), {"Spring, {name}!", "", true});
  const auto quotes = quote(update);
  assert(quotes.size() == 2 && quotes[0].total == 6'00 && quotes[1].total == 19'60);

  for (const Quote& made : quotes) {
    assert(made.work[0].task.kind == workquote_Task_on_hold);
    assert(made.work[5].task.kind == workquote_Task_repeat && made.work[5].task.repeat == 4);

    const Charge& charge = made.charges.at(7);
    assert(charge.band == workquote_Band_on_hold);
    assert(charge.lines == 1 && charge.words == 1 && charge.rate == 0 && charge.amount == 0);
  }
}

void empty_lists_are_accepted() {
  Update update;
  assert(quote(update).empty());
  update.cards = {{"de", "", rates}};
  assert(quote(update).at(0).total == 0);
}

void bad_input_throws_and_the_next_call_works() {
  Update negative = small_update();
  negative.cards[1].per_word.review = -1;
  assert(refusal(negative) == "rate card 2 has a negative rate");

  Update latin1 = small_update();
  latin1.lines[2].text = "\xd6ppna";
  assert(refusal(latin1) == "line 3 isn't UTF-8");

  Update tagged = small_update();
  tagged.tags = {{"b", workquote_TagKind_style}, {"b", workquote_TagKind_icon}};
  assert(refusal(tagged) == "tag 2 has the name of an earlier one");
  tagged.tags = {{"b", TagKind(3)}};
  assert(!refusal(tagged).empty());

  assert(refusal(small_update()).empty());
}

void every_text_is_checked_for_utf8() {
  Update update = small_update();
  const auto expect_checked = [&](const std::string& place, std::vector<std::string*> texts) {
    for (std::string* text : texts) {
      text->push_back('\xd6');
      assert(refusal(update) == place + " isn't UTF-8");
      text->pop_back();
    }
  };

  update.tags = {{"b", workquote_TagKind_style}};
  Translation& done = update.earlier[1];
  expect_checked("line 1", {&update.lines[0].text, &update.lines[0].speaker});
  expect_checked("earlier translation 2",
                 {&done.language, &done.source, &done.target, &done.speaker, &done.note});
  expect_checked("speaker note 1", {&update.notes[0].speaker, &update.notes[0].note});
  expect_checked("rate card 2", {&update.cards[1].language, &update.cards[1].currency});
  expect_checked("tag 1", {&update.tags[0].name});
}

void threads_can_quote_at_once() {
  std::vector<std::thread> threads;
  for (int i = 0; i < 4; i++) {
    threads.emplace_back([] {
      for (int run = 0; run < 200; run++) every_kind_of_task_comes_across();
    });
  }
  for (auto& thread : threads) thread.join();
}

}  // namespace

int main() {
  every_kind_of_task_comes_across();
  a_line_can_be_put_on_hold();
  empty_lists_are_accepted();
  bad_input_throws_and_the_next_call_works();
  every_text_is_checked_for_utf8();
  threads_can_quote_at_once();
}
