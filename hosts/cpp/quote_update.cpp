// A small build tool, which reads an update from a folder of tab-separated files, and prints each
// language's work list and quote. README.md describes the files.
#include <filesystem>
#include <iomanip>
#include <iostream>
#include <map>
#include <regex>
#include <set>

#include "table.hpp"
#include "workquote.hpp"

namespace {

// The library refers to a line by its position, so the ids stay here.
struct Files {
  std::vector<std::string> line_ids;
  workquote::Update update;
};

void read_lines(const std::string& path, Files& files) {
  Table table(path);
  const bool has_hold = table.column_count() == 4;
  if (has_hold) table.expect_headings({"id", "speaker", "text", "hold"});
  else table.expect_headings({"id", "speaker", "text"});

  std::set<std::string> ids;
  while (const auto row = table.next_row()) {
    const std::string& id = row->at("id");
    if (!ids.insert(id).second) table.refuse_row("an earlier row has the id " + id);

    const std::string hold = has_hold ? row->at("hold") : "no";
    if (hold != "yes" && hold != "no") {
      table.refuse_row("expected yes or no for hold, not \"" + hold + '"');
    }

    files.line_ids.push_back(id);
    files.update.lines.push_back({row->at("text"), row->at("speaker"), hold == "yes"});
  }
}

std::vector<workquote::Translation> read_translations(const std::string& path) {
  Table table(path);
  table.expect_headings({"language", "speaker", "note", "source", "target"});

  std::vector<workquote::Translation> earlier;
  while (const auto row = table.next_row()) {
    earlier.push_back({row->at("language"), row->at("source"), row->at("target"),
                       row->at("speaker"), row->at("note")});
  }
  return earlier;
}

std::vector<workquote::SpeakerNote> read_notes(const std::string& path) {
  Table table(path);
  table.expect_headings({"speaker", "note"});

  std::vector<workquote::SpeakerNote> notes;
  while (const auto row = table.next_row()) notes.push_back({row->at("speaker"), row->at("note")});
  return notes;
}

// Reads a rate exactly, with a decimal point or the Swedish comma. 14 + 4 digits always fit.
workquote::Rate parse_rate(const std::string& text) {
  std::smatch parts;
  if (!std::regex_match(text, parts, std::regex(R"((\d{1,14})(?:[.,](\d{1,4}))?)"))) {
    throw std::runtime_error("not a rate with at most four decimals: " + text);
  }
  return std::stoll(parts.str(1) + (parts.str(2) + "0000").substr(0, 4));
}

std::vector<workquote::RateCard> read_cards(const std::string& path) {
  Table table(path);
  table.expect_headings({"language", "currency", "reused", "repeated", "review", "95-99%", "85-94%",
                         "75-84%", "new"});

  // All rows are read first, so that a fault in the table's form is named before a bad rate.
  std::vector<Row> rows;
  while (const auto row = table.next_row()) rows.push_back(*row);

  std::vector<workquote::RateCard> cards;
  for (const Row& row : rows) {
    const auto rate = [&](const char* band) { return parse_rate(row.at(band)); };
    cards.push_back({row.at("language"),
                     row.at("currency"),
                     {rate("reused"), rate("repeated"), rate("review"), rate("95-99%"),
                      rate("85-94%"), rate("75-84%"), rate("new")}});
  }
  return cards;
}

const std::map<std::string, workquote::TagKind> tag_kinds = {{"style", workquote_TagKind_style},
                                                             {"icon", workquote_TagKind_icon},
                                                             {"break", workquote_TagKind_break}};

// The table is optional. But one that can't be read, even a broken link, isn't taken as absent,
// since tags would then be charged as words and go unchecked.
std::vector<workquote::Tag> read_tags(const std::string& path) {
  if (!std::filesystem::exists(std::filesystem::symlink_status(path))) return {};

  Table table(path);
  table.expect_headings({"name", "kind"});

  std::vector<workquote::Tag> tags;
  while (const auto row = table.next_row()) {
    const std::string& kind = row->at("kind");
    if (!tag_kinds.count(kind)) {
      table.refuse_row("expected the kind style, icon or break, not " + kind);
    }
    tags.push_back({row->at("name"), tag_kinds.at(kind)});
  }
  return tags;
}

Files read_files(const std::string& folder) {
  Files files;
  read_lines(folder + "/lines.tsv", files);
  files.update.earlier = read_translations(folder + "/translations.tsv");
  files.update.notes = read_notes(folder + "/notes.tsv");
  files.update.cards = read_cards(folder + "/rates.tsv");
  files.update.tags = read_tags(folder + "/tags.tsv");
  return files;
}

// These are in the order of workquote_Band and workquote_Doubt.
const char* const band_names[] = {"reused", "repeated", "review", "95-99%",
                                  "85-94%", "75-84%",   "new",    "on hold"};
const char* const doubts[] = {"other context", "broken placeholders", "disputed", "broken markup"};

std::string instruction(const workquote_Task& task, const Files& files) {
  const auto& earlier = files.update.earlier;
  switch (task.kind) {
    case workquote_Task_reuse:
      return "reuse: " + earlier[task.reuse].target;
    case workquote_Task_repeat:
      return "copy from " + files.line_ids[task.repeat];
    case workquote_Task_review:
      return std::string("review (") + doubts[task.review.doubt] +
             "): " + earlier[task.review.translation].target;
    case workquote_Task_revise:
      return "revise (" + std::to_string(task.revise.score) +
             "%): " + earlier[task.revise.translation].target;
    case workquote_Task_translate:
      return "translate";
    case workquote_Task_on_hold:
      return "on hold";
  }
  throw std::logic_error("unknown kind of task");
}

std::string decimal(int64_t units, size_t places) {
  std::string digits = std::to_string(units);
  if (digits.size() <= places) digits.insert(0, places + 1 - digits.size(), '0');
  return digits.insert(digits.size() - places, ".");
}

void print(const workquote::Quote& quote, const Files& files) {
  using std::cout, std::left, std::right, std::setw;
  cout << "Work for " << quote.language << '\n';
  for (size_t at = 0; at < quote.work.size(); at++) {
    cout << "  " << left << setw(8) << files.line_ids[at] << ' '
         << instruction(quote.work[at].task, files) << '\n';
  }

  cout << "Quote for " << quote.language << '\n';
  for (const workquote::Charge& charge : quote.charges) {
    if (charge.lines == 0) continue;
    cout << "  " << left << setw(8) << band_names[charge.band] << right << setw(8) << charge.words
         << " words x " << decimal(charge.rate, 4) << " = " << setw(9) << decimal(charge.amount, 2)
         << '\n';
  }
  cout << "  total " << setw(37) << decimal(quote.total, 2) << ' ' << quote.currency << '\n';
}

}  // namespace

int main(int argc, char** argv) {
  if (argc != 2) {
    std::cerr << "usage: quote_update FOLDER\n";
    return 2;
  }
  try {
    const Files files = read_files(argv[1]);
    for (const auto& quote : workquote::quote(files.update)) print(quote, files);
    if (!std::cout.flush()) throw std::runtime_error("can't write the quote");
  } catch (const std::exception& error) {
    std::cerr << "quote_update: " << error.what() << '\n';
    return 1;
  }
}
