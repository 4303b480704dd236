// A small build tool, which reads an update from a folder of tab-separated files, and prints each
// language's work list and quote. markup/ shows the files, and the headings that they must have.
#include <filesystem>
#include <fstream>
#include <functional>
#include <iomanip>
#include <iostream>
#include <map>
#include <regex>
#include <set>

#include "workquote.hpp"

namespace {

using Row = std::vector<std::string>;

Row split_row(std::string line) {
  if (!line.empty() && line.back() == '\r') line.pop_back();
  Row row(1);
  for (char c : line) {
    if (c == '\t') row.emplace_back();
    else row.back() += c;
  }
  return row;
}

// Any other first row may be data that would go unquoted, or name the columns in another order.
void check_headings(const std::string& path, std::string line, const Row& headings) {
  const std::string byte_order_mark = "\xef\xbb\xbf";
  if (line.rfind(byte_order_mark, 0) == 0) line.erase(0, byte_order_mark.size());
  if (split_row(line) == headings) return;

  std::string names;
  for (const std::string& name : headings) names += (names.empty() ? "" : ", ") + name;
  throw std::runtime_error(path + ":1: expected the headings " + names);
}

// Returns false at the end of the table. What's left of a row that's been cut can look sound, as
// the rate 1 does for 1.45, so a row only counts with its newline.
bool read_row(std::istream& file, const std::string& path, int number, std::string& line) {
  if (!std::getline(file, line)) {
    if (!file.eof()) throw std::runtime_error("can't read " + path);
    return false;
  }
  if (file.eof()) {
    throw std::runtime_error(path + ":" + std::to_string(number) +
                             ": the newline is missing after the last row, so the table may be "
                             "cut short");
  }
  return true;
}

// Returns what's wrong with a row, which is empty if nothing is.
using RowCheck = std::function<std::string(const Row&)>;

// The table may have the `optional` columns after the others, and then every row has them.
std::vector<Row> read_table(const std::string& path, Row headings, RowCheck check = {},
                            const Row& optional = {}) {
  std::ifstream file(path);
  std::string line;
  read_row(file, path, 1, line);
  if (split_row(line).size() == headings.size() + optional.size()) {
    headings.insert(headings.end(), optional.begin(), optional.end());
  }
  check_headings(path, line, headings);

  std::vector<Row> rows;
  for (int number = 2; read_row(file, path, number, line); number++) {
    const Row row = split_row(line);
    if (row == Row{""}) continue;
    if (row.size() != headings.size()) {
      throw std::runtime_error(path + ":" + std::to_string(number) + ": expected " +
                               std::to_string(headings.size()) + " columns");
    }
    if (const std::string fault = check ? check(row) : ""; !fault.empty()) {
      throw std::runtime_error(path + ":" + std::to_string(number) + ": " + fault);
    }
    rows.push_back(row);
  }
  return rows;
}

// Reads a rate exactly, with a decimal point or the Swedish comma. 14 + 4 digits always fit.
workquote::Rate parse_rate(const std::string& text) {
  std::smatch parts;
  if (!std::regex_match(text, parts, std::regex(R"((\d{1,14})(?:[.,](\d{1,4}))?)"))) {
    throw std::runtime_error("not a rate with at most four decimals: " + text);
  }
  return std::stoll(parts.str(1) + (parts.str(2) + "0000").substr(0, 4));
}

// The library refers to a line by its position, so the ids stay here.
struct Files {
  std::vector<std::string> line_ids;
  workquote::Update update;
};

const Row line_headings = {"id", "speaker", "text"};
const Row translation_headings = {"language", "speaker", "note", "source", "target"};
const Row note_headings = {"speaker", "note"};
const Row rate_headings = {"language", "currency", "reused", "repeated", "review",
                           "95-99%",   "85-94%",   "75-84%", "new"};
const Row tag_headings = {"name", "kind"};

const std::map<std::string, workquote::TagKind> tag_kinds = {{"style", workquote_TagKind_style},
                                                             {"icon", workquote_TagKind_icon},
                                                             {"break", workquote_TagKind_break}};

// The table is optional. But one that can't be read, even a broken link, isn't taken as absent,
// since tags would then be charged as words and go unchecked.
std::vector<workquote::Tag> read_tags(const std::string& path) {
  if (!std::filesystem::exists(std::filesystem::symlink_status(path))) return {};

  const auto check_kind = [](const Row& row) {
    return tag_kinds.count(row[1]) ? "" : "expected the kind style, icon or break, not " + row[1];
  };
  std::vector<workquote::Tag> tags;
  for (const Row& row : read_table(path, tag_headings, check_kind)) {
    tags.push_back({row[0], tag_kinds.at(row[1])});
  }
  return tags;
}

Files read_files(const std::string& folder) {
  std::set<std::string> ids;
  const auto hold_in = [](const Row& row) { return row.size() > 3 ? row[3] : "no"; };
  const auto check_line = [&](const Row& row) {
    if (!ids.insert(row[0]).second) return "an earlier row has the id " + row[0];
    const std::string hold = hold_in(row);
    return hold == "yes" || hold == "no" ? "" : "expected yes or no for hold, not \"" + hold + '"';
  };

  Files files;
  for (const Row& row : read_table(folder + "/lines.tsv", line_headings, check_line, {"hold"})) {
    files.line_ids.push_back(row[0]);
    files.update.lines.push_back({row[2], row[1], hold_in(row) == "yes"});
  }
  for (const Row& row : read_table(folder + "/translations.tsv", translation_headings)) {
    files.update.earlier.push_back({row[0], row[3], row[4], row[1], row[2]});
  }
  for (const Row& row : read_table(folder + "/notes.tsv", note_headings)) {
    files.update.notes.push_back({row[0], row[1]});
  }
  for (const Row& row : read_table(folder + "/rates.tsv", rate_headings)) {
    const auto rate = [&](int column) { return parse_rate(row[column]); };
    files.update.cards.push_back(
        {row[0], row[1], {rate(2), rate(3), rate(4), rate(5), rate(6), rate(7), rate(8)}});
  }
  files.update.tags = read_tags(folder + "/tags.tsv");
  return files;
}

// These are in the order of workquote_Band and workquote_Doubt.
const char* const band_names[] = {"reused", "repeated", "review", "95-99%",
                                  "85-94%", "75-84%",   "new",    "on hold"};
const char* const doubts[] = {"other context", "broken placeholders", "disputed", "broken markup"};

std::string instruction(const workquote_Task& task, const Files& files) {
  const auto& earlier = files.update.earlier;
  switch (task.kind) {
    case workquote_Task_reuse:
      return "reuse: " + earlier[task.reuse].target;
    case workquote_Task_repeat:
      return "copy from " + files.line_ids[task.repeat];
    case workquote_Task_review:
      return std::string("review (") + doubts[task.review.doubt] +
             "): " + earlier[task.review.translation].target;
    case workquote_Task_revise:
      return "revise (" + std::to_string(task.revise.score) +
             "%): " + earlier[task.revise.translation].target;
    case workquote_Task_translate:
      return "translate";
    case workquote_Task_on_hold:
      return "on hold";
  }
  throw std::logic_error("unknown kind of task");
}

std::string decimal(int64_t units, size_t places) {
  std::string digits = std::to_string(units);
  if (digits.size() <= places) digits.insert(0, places + 1 - digits.size(), '0');
  return digits.insert(digits.size() - places, ".");
}

void print(const workquote::Quote& quote, const Files& files) {
  using std::cout, std::left, std::right, std::setw;
  cout << "Work for " << quote.language << '\n';
  for (size_t at = 0; at < quote.work.size(); at++) {
    cout << "  " << left << setw(8) << files.line_ids[at] << ' '
         << instruction(quote.work[at].task, files) << '\n';
  }

  cout << "Quote for " << quote.language << '\n';
  for (const workquote::Charge& charge : quote.charges) {
    if (charge.lines == 0) continue;
    cout << "  " << left << setw(8) << band_names[charge.band] << right << setw(8) << charge.words
         << " words x " << decimal(charge.rate, 4) << " = " << setw(9) << decimal(charge.amount, 2)
         << '\n';
  }
  cout << "  total " << setw(37) << decimal(quote.total, 2) << ' ' << quote.currency << '\n';
}

}  // namespace

int main(int argc, char** argv) {
  if (argc != 2) {
    std::cerr << "usage: quote_update FOLDER\n";
    return 2;
  }
  try {
    const Files files = read_files(argv[1]);
    for (const auto& quote : workquote::quote(files.update)) print(quote, files);
    if (!std::cout.flush()) throw std::runtime_error("can't write the quote");
  } catch (const std::exception& error) {
    std::cerr << "quote_update: " << error.what() << '\n';
    return 1;
  }
}
