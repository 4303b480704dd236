#!/bin/sh
set -e
# Builds the library for C++, and runs its tests and its caller. It runs in the package's folder.

stet build --lib c workquote.stet -o dist/test
(cd dist/test && cc -O2 -c workquote_rt.c workquote_try.c && ar rs libworkquote.a workquote_rt.o workquote_try.o)

build() {
  c++ -std=c++17 -O2 -Wall -Wextra -Werror -Idist/test "hosts/cpp/$1.cpp" dist/test/libworkquote.a -pthread -o "dist/test/$1"
}

build interface_tests
dist/test/interface_tests

build speed_tests
dist/test/speed_tests

build quote_update
dist/test/quote_update hosts/cpp/sample > dist/test/quote.txt
diff hosts/cpp/sample/expected.txt dist/test/quote.txt

# This update has every band, and every doubt but broken markup. Its only repeat has no words, and
# is still on the quote.
dist/test/quote_update hosts/cpp/every_band > dist/test/quote.txt
diff hosts/cpp/every_band/expected.txt dist/test/quote.txt

# Copies the sample, and changes one of its files with a sed command.
sample=hosts/cpp/sample
damage() {
  rm -rf dist/test/damaged
  mkdir -p dist/test/damaged
  cp "$sample"/*.tsv dist/test/damaged
  sed "$2" "$sample/$1" > "dist/test/damaged/$1"
}

# Expects the damaged copy to get this message and no quote.
expect_message() {
  status=0
  output=$(dist/test/quote_update dist/test/damaged 2>&1) || status=$?
  test "$status $output" = "1 quote_update: $1" || { echo "got $status $output"; exit 1; }
}

expect_refusal() {
  damage "$1" "$2"
  expect_message "$3"
}

expect_refusal notes.tsv 's/Björn/Astrid/' "speaker note 2 contradicts an earlier one for its speaker"
expect_refusal rates.tsv 's/0.0125/0.01255/' "not a rate with at most four decimals: 0.01255"
expect_refusal lines.tsv 's/^menu.*/menu/' "dist/test/damaged/lines.tsv:8: expected 3 columns"

tab=$(printf '\t')

# Gives the line in this row this id, as a sed command.
set_id() { echo "$1s/^[^$tab]*/$2/"; }

expect_repeated_id() {
  expect_refusal lines.tsv "$1" "dist/test/damaged/lines.tsv:$2: an earlier row has the id $3"
}

# No two rows may share an id, even an empty one, or with the same speaker and text as in 6 and 7.
for later in 3 4 5 6 7 8; do
  for earlier in $(seq 2 $((later - 1))); do
    for id in a ''; do
      expect_repeated_id "$(set_id "$earlier" "$id"); $(set_id "$later" "$id")" "$later" "$id"
    done
  done
done

# It names the first row that repeats an id, and a blank row is counted too.
expect_repeated_id "$(set_id 2 a); $(set_id 3 b); $(set_id 5 b); $(set_id 6,8 a)" 5 b
expect_repeated_id "$(set_id 2,3 a); 2G" 4 a

# Ids that differ in any byte are distinct, and so is one that's spelled like the heading.
for id in A 'a ' aa id; do
  damage lines.tsv "$(set_id 2 a); $(set_id 3 b); $(set_id 4 "$id")"
  dist/test/quote_update dist/test/damaged > dist/test/quote.txt
  sed "s/gate.1/a     /; s/gate.2/b     /; s/shop.1/$(printf %-6s "$id")/" hosts/cpp/sample/expected.txt |
    diff - dist/test/quote.txt
done

cr=$(printf '\r')
byte_order_mark=$(printf '\357\273\277')
for file in lines.tsv translations.tsv notes.tsv rates.tsv; do
  headings=$(sed -n "1s/$tab/, /gp" "hosts/cpp/sample/$file")
  message="dist/test/damaged/$file:1: expected the headings $headings"

  # The file lacks its headings, is empty, has two columns swapped, or ends its rows with CR alone.
  expect_refusal "$file" 1d "$message"
  expect_refusal "$file" d "$message"
  expect_refusal "$file" "s/\([^$tab]*\)$tab\([^$tab]*\)\$/\2$tab\1/" "$message"
  expect_refusal "$file" "1h; 1!H; \$!d; x; s/\n/$cr/g" "$message"

  # A file that's saved as Windows does gives the same quote.
  damage "$file" "1s/^/$byte_order_mark/; s/\$/$cr/"
  dist/test/quote_update dist/test/damaged > dist/test/quote.txt
  diff hosts/cpp/sample/expected.txt dist/test/quote.txt
done

expect_quote() {
  dist/test/quote_update dist/test/damaged > dist/test/quote.txt
  diff "$sample/$1" dist/test/quote.txt
}

# Expects a refusal that names the last row, once one file of the sample has lost its last bytes.
expect_cut_short() {
  damage "$1" ''
  head -c "$(($(wc -c < "$sample/$1") - $2))" "$sample/$1" > "dist/test/damaged/$1"
  expect_message "dist/test/damaged/$1:$3: $no_newline"
}

no_newline="the newline is missing after the last row, so the table may be cut short"
expect_cut_short rates.tsv 4 3
expect_cut_short translations.tsv 4 6
expect_cut_short lines.tsv 1 8
expect_cut_short translations.tsv 1 6
expect_cut_short notes.tsv 1 3
expect_cut_short rates.tsv 1 3

# Adds the column hold, with no in every row, as a sed command.
add_hold="1s/\$/${tab}hold/; 1!s/\$/${tab}no/"

damage lines.tsv "$add_hold"
expect_quote expected.txt

for change in '' "1s/^/$byte_order_mark/; s/\$/$cr/"; do
  damage lines.tsv "$add_hold; /^quest.1/s/no\$/yes/; /^menu.1/s/no\$/yes/; $change"
  expect_quote expected_on_hold.txt
done

lines=dist/test/damaged/lines.tsv
for value in Yes ja '' 'no '; do
  expect_refusal lines.tsv "$add_hold; 2s/no\$/$value/" \
    "$lines:2: expected yes or no for hold, not \"$value\""
done

# A mark is never guessed, or passed over for lack of its heading. A line on hold needs its own id.
expect_refusal lines.tsv "$add_hold; 2s/${tab}no\$//" "$lines:2: expected 4 columns"
expect_refusal lines.tsv "2s/\$/${tab}yes/" "$lines:2: expected 3 columns"
expect_refusal lines.tsv "$add_hold; 1s/hold/Hold/" \
  "$lines:1: expected the headings id, speaker, text, hold"
expect_repeated_id "$add_hold; $(set_id 2,3 a); 2s/no\$/yes/" 3 a

# The rest is about an update that lists its tags.
sample=hosts/cpp/markup
tags=dist/test/damaged/tags.tsv

for change in '' "1s/^/$byte_order_mark/; s/\$/$cr/"; do
  damage tags.tsv "$change"
  expect_quote expected.txt
done

# The caller counts rows, with the headings and any blank ones. The library counts entries.
expect_refusal tags.tsv '2s/style/bold/' "$tags:2: expected the kind style, icon or break, not bold"
expect_refusal tags.tsv '2G; s/icon/Icon/' \
  "$tags:5: expected the kind style, icon or break, not Icon"
expect_refusal tags.tsv '2G; s/^sprite/b/' "tag 3 has the name of an earlier one"
for name in '<b>' färg ''; do
  expect_refusal tags.tsv "2s/^b/$name/" \
    "tag 1 needs a name of ASCII letters, digits, hyphens or underscores"
done
expect_cut_short tags.tsv 1 5
expect_refusal tags.tsv 1d "$tags:1: expected the headings name, kind"
expect_refusal tags.tsv d "$tags:1: expected the headings name, kind"

# A cut is seen anywhere but between two rows: in the headings, within a letter, in a blank row and
# between CR and LF.
for file in lines.tsv translations.tsv notes.tsv rates.tsv tags.tsv; do
  damage "$file" "s/\$/$cr/; 1s/^/$byte_order_mark/; 2{p; s/.*/$cr/;}"
  mv "dist/test/damaged/$file" dist/test/whole.tsv
  size=0 row=1
  for byte in $(od -An -v -tx1 dist/test/whole.tsv); do
    size=$((size + 1))
    if [ "$byte" = 0a ]; then
      row=$((row + 1))
    else
      head -c "$size" dist/test/whole.tsv > "dist/test/damaged/$file"
      expect_message "dist/test/damaged/$file:$row: $no_newline"
    fi
  done
done

# With just the headings, or without the table, markup is ordinary text.
damage tags.tsv '2,$d'
expect_quote expected_without_tags.txt
rm "$tags"
expect_quote expected_without_tags.txt

ln -s moved.tsv "$tags"
expect_message "can't read $tags"
rm "$tags"
