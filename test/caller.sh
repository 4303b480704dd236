#!/bin/sh
set -e
# Runs the caller, quote_update, on the samples in hosts/cpp and on changed copies of them.

hosts/cpp/build_for_test.sh quote_update

samples=hosts/cpp
out=dist/test/quote_update
update=$out/update

tab=$(printf '\t')
cr=$(printf '\r')
byte_order_mark=$(printf '\357\273\277')

# Helpers

# Makes $update a copy of a sample. Given a table and a sed command too, it changes that table.
copy() {
  rm -rf "$update"
  mkdir "$update"
  cp "$samples/$1"/*.tsv "$update"
  if [ $# -gt 1 ]; then sed "$3" "$samples/$1/$2" > "$update/$2"; fi
}

# Runs the caller with the arguments that follow an exit code and a message. Expects those two, and
# the quote that's on standard input.
expect_run() {
  expected="$1 $2"
  shift 2
  status=0
  message=$("$out/quote_update" "$@" 2>&1 > "$out/quote.txt") || status=$?
  test "$status $message" = "$expected" || { echo "got $status $message, not $expected"; exit 1; }
  diff - "$out/quote.txt"
}

# Expects $update to get the quote that's on standard input.
expect_quote() { expect_run 0 '' "$update"; }

# Expects $update to get this message and no quote.
expect_refusal() { expect_run 1 "quote_update: $1" "$update" < /dev/null; }

# The same, for a table, a row of it and what's wrong there.
expect_bad_row() { expect_refusal "$update/$1:$2: $3"; }

# Expects a sed command on the sample's lines.tsv to make a row repeat an id.
expect_repeated_id() {
  copy sample lines.tsv "$1"
  expect_bad_row lines.tsv "$2" "an earlier row has the id $3"
}

# Puts the first bytes of a file in place of a table, and expects the last row to be named.
expect_cut_short() {
  head -c "$2" "$1" > "$update/$3"
  expect_bad_row "$3" "$4" "the newline is missing after the last row, so the table may be cut short"
}

# The same, for a sample's table that has lost this many of its last bytes.
expect_end_missing() {
  copy "$1"
  expect_cut_short "$samples/$1/$2" "$(($(wc -c < "$samples/$1/$2") - $3))" "$2" "$4"
}

# These are sed commands. The first gives a row an id, and the second adds the column hold.
set_id() { echo "$1s/^[^$tab]*/$2/"; }
add_hold="1s/\$/${tab}hold/; 1!s/\$/${tab}no/"
save_as_windows="1s/^/$byte_order_mark/; s/\$/$cr/"

# Whole quotes

# every_band has every band, and every doubt but broken markup. Its only repeat has no words, and is
# still on the quote.
for sample in sample every_band markup; do
  copy "$sample"
  expect_quote < "$samples/$sample/expected.txt"
done

# The command line

expect_run 2 "usage: quote_update FOLDER" < /dev/null
expect_run 2 "usage: quote_update FOLDER" "$samples/sample" "$samples/sample" < /dev/null

# The form of a table

for table in lines.tsv translations.tsv notes.tsv rates.tsv; do
  headings=$(sed -n "1s/$tab/, /gp" "$samples/sample/$table")

  # The table lacks its headings, is empty, has two columns swapped, or ends its rows with CR alone.
  for change in 1d d "s/\([^$tab]*\)$tab\([^$tab]*\)\$/\2$tab\1/" "1h; 1!H; \$!d; x; s/\n/$cr/g"; do
    copy sample "$table" "$change"
    expect_bad_row "$table" 1 "expected the headings $headings"
  done

  copy sample "$table" "$save_as_windows"
  expect_quote < "$samples/sample/expected.txt"
done

copy sample lines.tsv 's/^menu.*/menu/'
expect_bad_row lines.tsv 8 "expected 3 columns"

# Quotation marks are part of the text, however a spreadsheet meant them.
quoting='s/Willkommen in Birka, {name}!/"Willkommen in ""Birka"", {name}!"/'
copy sample translations.tsv "$quoting"
sed "$quoting" "$samples/sample/expected.txt" | expect_quote

copy sample lines.tsv '2,$d'
expect_quote <<END
Work for de
Quote for de
  total                                  0.00 EUR
Work for en
Quote for en
  total                                  0.00 SEK
END

# Tables that are cut short

expect_end_missing sample rates.tsv 4 3
expect_end_missing sample translations.tsv 4 6
expect_end_missing sample lines.tsv 1 8
expect_end_missing sample translations.tsv 1 6
expect_end_missing sample notes.tsv 1 3
expect_end_missing sample rates.tsv 1 3
expect_end_missing markup tags.tsv 1 5

# A cut is seen anywhere but between two rows: in the headings, within a letter, in a blank row and
# between CR and LF.
for table in lines.tsv translations.tsv notes.tsv rates.tsv tags.tsv; do
  copy markup "$table" "$save_as_windows; 2{p; s/.*/$cr/;}"
  mv "$update/$table" "$out/whole.tsv"
  size=0 row=1
  for byte in $(od -An -v -tx1 "$out/whole.tsv"); do
    size=$((size + 1))
    if [ "$byte" = 0a ]; then
      row=$((row + 1))
    else
      expect_cut_short "$out/whole.tsv" "$size" "$table" "$row"
    fi
  done
done

# The ids in lines.tsv

# No two rows may share an id, even an empty one, or with the same speaker and text as in 6 and 7.
for later in 3 4 5 6 7 8; do
  for earlier in $(seq 2 $((later - 1))); do
    for id in a ''; do
      expect_repeated_id "$(set_id "$earlier" "$id"); $(set_id "$later" "$id")" "$later" "$id"
    done
  done
done

# It names the first row that repeats an id, and a blank row is counted too.
expect_repeated_id "$(set_id 2 a); $(set_id 3 b); $(set_id 5 b); $(set_id 6,8 a)" 5 b
expect_repeated_id "$(set_id 2,3 a); 2G" 4 a

# A line on hold needs its own id too.
expect_repeated_id "$add_hold; $(set_id 2,3 a); 2s/no\$/yes/" 3 a

# Ids that differ in any byte are distinct, and so is one that's spelled like the heading.
for id in A 'a ' aa id; do
  copy sample lines.tsv "$(set_id 2 a); $(set_id 3 b); $(set_id 4 "$id")"
  sed "s/gate.1/a     /; s/gate.2/b     /; s/shop.1/$(printf %-6s "$id")/" \
    "$samples/sample/expected.txt" | expect_quote
done

# The column hold in lines.tsv

copy sample lines.tsv "$add_hold"
expect_quote < "$samples/sample/expected.txt"

for change in '' "$save_as_windows"; do
  copy sample lines.tsv "$add_hold; /^quest.1/s/no\$/yes/; /^menu.1/s/no\$/yes/; $change"
  expect_quote < "$samples/sample/expected_on_hold.txt"
done

for value in Yes ja '' 'no '; do
  copy sample lines.tsv "$add_hold; 2s/no\$/$value/"
  expect_bad_row lines.tsv 2 "expected yes or no for hold, not \"$value\""
done

# A mark is never guessed, or passed over for lack of its heading.
copy sample lines.tsv "$add_hold; 2s/${tab}no\$//"
expect_bad_row lines.tsv 2 "expected 4 columns"
copy sample lines.tsv "2s/\$/${tab}yes/"
expect_bad_row lines.tsv 2 "expected 3 columns"
copy sample lines.tsv "$add_hold; 1s/hold/Hold/"
expect_bad_row lines.tsv 1 "expected the headings id, speaker, text, hold"

# notes.tsv

copy sample notes.tsv 's/Björn/Astrid/'
expect_refusal "speaker note 2 contradicts an earlier one for its speaker"

copy sample
rm "$update/notes.tsv"
expect_refusal "can't read $update/notes.tsv"

# rates.tsv

copy sample rates.tsv 's/0.0125/0.01255/'
expect_refusal "not a rate with at most four decimals: 0.01255"

for rate in -1 1. .5 ''; do
  copy sample rates.tsv "s/1\.45/$rate/"
  expect_refusal "not a rate with at most four decimals: $rate"
done

# A fault in the table's form is named first, even if a bad rate comes before it.
copy sample rates.tsv "2s/0.0125/x/; 3s/\$/${tab}1/"
expect_bad_row rates.tsv 3 "expected 9 columns"

copy sample rates.tsv '2,$d'
expect_quote < /dev/null

# tags.tsv

copy markup tags.tsv "$save_as_windows"
expect_quote < "$samples/markup/expected.txt"

for change in 1d d; do
  copy markup tags.tsv "$change"
  expect_bad_row tags.tsv 1 "expected the headings name, kind"
done

# The caller counts rows, with the headings and any blank ones. The library counts entries.
copy markup tags.tsv '2s/style/bold/'
expect_bad_row tags.tsv 2 "expected the kind style, icon or break, not bold"
copy markup tags.tsv '2G; s/icon/Icon/'
expect_bad_row tags.tsv 5 "expected the kind style, icon or break, not Icon"
copy markup tags.tsv '2G; s/^sprite/b/'
expect_refusal "tag 3 has the name of an earlier one"

for name in '<b>' färg ''; do
  copy markup tags.tsv "2s/^b/$name/"
  expect_refusal "tag 1 needs a name of ASCII letters, digits, hyphens or underscores"
done

# With just the headings, or without the table, markup is ordinary text. A broken link is refused.
copy markup tags.tsv '2,$d'
expect_quote < "$samples/markup/expected_without_tags.txt"
rm "$update/tags.tsv"
expect_quote < "$samples/markup/expected_without_tags.txt"
ln -s moved.tsv "$update/tags.tsv"
expect_refusal "can't read $update/tags.tsv"
