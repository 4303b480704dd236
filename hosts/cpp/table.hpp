// Reads the caller's tables, which are tab-separated files with a row of headings.
#pragma once

#include <algorithm>
#include <fstream>
#include <optional>
#include <stdexcept>
#include <string>
#include <string_view>
#include <vector>

using Cells = std::vector<std::string>;

// One row's cells, which are found by their headings. It mustn't outlive its table.
class Row {
 public:
  Row(const Cells& headings, Cells cells) : headings_(headings), cells_(std::move(cells)) {}

  const std::string& at(std::string_view heading) const {
    return cells_.at(std::find(headings_.begin(), headings_.end(), heading) - headings_.begin());
  }

 private:
  const Cells& headings_;
  Cells cells_;
};

class Table {
 public:
  // Opens a table and reads its first row, which `expect_headings` then has to check.
  explicit Table(const std::string& path) : path_(path), file_(path) {
    headings_ = read_cells().value_or(Cells{""});
    const std::string byte_order_mark = "\xef\xbb\xbf";
    if (headings_[0].rfind(byte_order_mark, 0) == 0) headings_[0].erase(0, byte_order_mark.size());
  }

  size_t column_count() const { return headings_.size(); }

  // Any other first row may be data that would go unquoted, or name the columns in another order.
  void expect_headings(const Cells& expected) const {
    if (headings_ == expected) return;

    std::string names;
    for (const std::string& name : expected) names += (names.empty() ? "" : ", ") + name;
    refuse_row("expected the headings " + names);
  }

  // Returns the next row that isn't blank, or nothing at the end of the table.
  std::optional<Row> next_row() {
    while (auto cells = read_cells()) {
      if (cells->size() == 1 && cells->front().empty()) continue;
      if (cells->size() != headings_.size()) {
        refuse_row("expected " + std::to_string(headings_.size()) + " columns");
      }
      return Row(headings_, std::move(*cells));
    }
    return std::nullopt;
  }

  // Throws an error that names the row that was read last.
  [[noreturn]] void refuse_row(const std::string& fault) const {
    throw std::runtime_error(path_ + ":" + std::to_string(row_number_) + ": " + fault);
  }

 private:
  std::optional<Cells> read_cells() {
    row_number_++;
    if (!std::getline(file_, line_)) {
      if (!file_.eof()) throw std::runtime_error("can't read " + path_);
      return std::nullopt;
    }

    // What's left of a row that's been cut can look sound, as the rate 1 does for 1.45, so a row
    // only counts with its newline.
    if (file_.eof()) {
      refuse_row("the newline is missing after the last row, so the table may be cut short");
    }

    if (!line_.empty() && line_.back() == '\r') line_.pop_back();
    Cells cells(1);
    for (char c : line_) {
      if (c == '\t') cells.emplace_back();
      else cells.back() += c;
    }
    return cells;
  }

  std::string path_;
  std::ifstream file_;
  Cells headings_;
  std::string line_;
  int row_number_ = 0;
};
