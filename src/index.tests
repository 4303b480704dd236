import ./markup { TagList }

fn corpus_of(texts: [Text]) -> Corpus {
  var corpus = Corpus(TagList([]))
  for text in texts { _ = corpus.add(text) }
  corpus
}

// Every text is in the one language, which `near_any` wants.
fn index_of(texts: [Text]) -> Index { Index(corpus_of(texts), List.filled(texts.size, [0])) }

fn Index.near_any(self, text: Str) -> List<Hit> { @near(text, [true]) }

test "a text isn't near itself" {
  expect index_of(["Hej", "Hej!"]).near_any("Hej") == [Hit { text: 1, score: 99 }]
}

test "a near text is found although the rarest word is the one that changed" {
  index = index_of(["Öppna den röda dörren", "Stäng den gröna grinden"])
  expect index.near_any("Öppna den blå dörren") == [Hit { text: 0, score: 75 }]
  expect index.near_any("Öppna en blå dörr").is_empty() and index.near_any("…").is_empty()
}

test "a placeholder matches another placeholder, and never a word" {
  index = index_of([`Du har {guld} kvar`])
  expect index.near_any("Du har %d kvar") == [Hit { text: 0, score: 99 }]
  expect index.near_any("Du har guld kvar") == [Hit { text: 0, score: 75 }]
}

test "a near text is passed over if it has no language that's wanted" {
  index = Index(corpus_of(["Hej!", "Hej?", "Hej.", "Hej…"]), [[0], [0, 1], [0], []])
  expect index.near("Hej", [false, true]).map(hit => hit.text) == [1]
  expect index.near("Hej", [true, false]).map(hit => hit.text).sorted() == [0, 1, 2]
}

// Each number's digits in base 3 make a different short line.
fn digits(number: Int) -> List<TokenId> { number.to_radix(3, 1).bytes.map(digit => TokenId(digit)) }

fn spell(number: Int) -> Text { digits(number).map(digit => "ord{digit}").join(" ") }

test "the index finds what comparing with every text does" (numbers: List<u16>, query: u16) {
  // Neighboring numbers share most of their digits, so many of these are near.
  known = Set.of(numbers.flat_map(number => [
    Int(number),
    Int(query) + number % 99,
    Int(query) * 3 + number % 9,
  ])).keys()

  var expected = List<Hit>()
  for text, number in known {
    score = similarity.grade(digits(query), digits(number)) else continue
    if number != query { expected.push(Hit { text, score }) }
  }

  expect index_of(known.map(spell)).near_any(spell(query)).sorted_by(hit => hit.text) == expected
}
