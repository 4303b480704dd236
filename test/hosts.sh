#!/bin/sh
set -e
# Builds the library for C++, and runs its tests and its caller. It runs in the package's folder.

stet build --lib c workquote.stet -o dist/test
(cd dist/test && cc -O2 -c workquote_rt.c workquote_try.c && ar rs libworkquote.a workquote_rt.o workquote_try.o)

build() {
  c++ -std=c++17 -O2 -Wall -Wextra -Werror -Idist/test "hosts/cpp/$1.cpp" dist/test/libworkquote.a -pthread -o "dist/test/$1"
}

build tests
dist/test/tests

build quote_update
dist/test/quote_update hosts/cpp/sample > dist/test/quote.txt
diff hosts/cpp/sample/expected.txt dist/test/quote.txt

# This update has every band and doubt. Its only repeat has no words, and is still on the quote.
dist/test/quote_update hosts/cpp/every_band > dist/test/quote.txt
diff hosts/cpp/every_band/expected.txt dist/test/quote.txt

# Copies the sample, and changes one of its files with a sed command.
damage() {
  mkdir -p dist/test/damaged
  cp hosts/cpp/sample/*.tsv dist/test/damaged
  sed "$2" "hosts/cpp/sample/$1" > "dist/test/damaged/$1"
}

# Damages a file in that way, and expects this message and no quote.
expect_refusal() {
  damage "$1" "$2"
  status=0
  output=$(dist/test/quote_update dist/test/damaged 2>&1) || status=$?
  test "$status $output" = "1 quote_update: $3" || { echo "got $status $output"; exit 1; }
}

expect_refusal notes.tsv 's/Björn/Astrid/' "speaker note 2 contradicts an earlier one for its speaker"
expect_refusal rates.tsv 's/0.0125/0.01255/' "not a rate with at most four decimals: 0.01255"
expect_refusal lines.tsv 's/^menu.*/menu/' "dist/test/damaged/lines.tsv:8: expected 3 columns"

tab=$(printf '\t')

# Gives the line in this row this id, as a sed command.
set_id() { echo "$1s/^[^$tab]*/$2/"; }

expect_repeated_id() {
  expect_refusal lines.tsv "$1" "dist/test/damaged/lines.tsv:$2: an earlier row has the id $3"
}

# No two rows may share an id, even an empty one, or with the same speaker and text as in 6 and 7.
for later in 3 4 5 6 7 8; do
  for earlier in $(seq 2 $((later - 1))); do
    for id in a ''; do
      expect_repeated_id "$(set_id "$earlier" "$id"); $(set_id "$later" "$id")" "$later" "$id"
    done
  done
done

# It names the first row that repeats an id, and a blank row is counted too.
expect_repeated_id "$(set_id 2 a); $(set_id 3 b); $(set_id 5 b); $(set_id 6,8 a)" 5 b
expect_repeated_id "$(set_id 2,3 a); 2G" 4 a

# Ids that differ in any byte are distinct, and so is one that's spelled like the heading.
for id in A 'a ' aa id; do
  damage lines.tsv "$(set_id 2 a); $(set_id 3 b); $(set_id 4 "$id")"
  dist/test/quote_update dist/test/damaged > dist/test/quote.txt
  sed "s/gate.1/a     /; s/gate.2/b     /; s/shop.1/$(printf %-6s "$id")/" hosts/cpp/sample/expected.txt |
    diff - dist/test/quote.txt
done

cr=$(printf '\r')
byte_order_mark=$(printf '\357\273\277')
for file in lines.tsv translations.tsv notes.tsv rates.tsv; do
  headings=$(sed -n "1s/$tab/, /gp" "hosts/cpp/sample/$file")
  message="dist/test/damaged/$file:1: expected the headings $headings"

  # The file lacks its headings, is empty, has two columns swapped, or ends its rows with CR alone.
  expect_refusal "$file" 1d "$message"
  expect_refusal "$file" d "$message"
  expect_refusal "$file" "s/\([^$tab]*\)$tab\([^$tab]*\)\$/\2$tab\1/" "$message"
  expect_refusal "$file" "1h; 1!H; \$!d; x; s/\n/$cr/g" "$message"

  # A file that's saved as Windows does gives the same quote.
  damage "$file" "1s/^/$byte_order_mark/; s/\$/$cr/"
  dist/test/quote_update dist/test/damaged > dist/test/quote.txt
  diff hosts/cpp/sample/expected.txt dist/test/quote.txt
done
