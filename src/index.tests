fn index_of(texts: [Text]) -> Index {
  var index = Index(TagList([]))
  for text in texts { _ = index.add(text) }
  index
}

test "a text keeps its id, and isn't near itself" {
  var index = index_of(["Hej", "Hej!"])
  expect index.add("Hej") == 0 and index.find("Hej!") == 1 and index.find("hej") is none
  expect index.near("Hej") == [Hit { text: 1, score: 99 }]
}

test "a near text is found although the rarest word is the one that changed" {
  index = index_of(["Öppna den röda dörren", "Stäng den gröna grinden"])
  expect index.near("Öppna den blå dörren") == [Hit { text: 0, score: 75 }]
  expect index.near("Öppna en blå dörr").is_empty() and index.near("…").is_empty()
}

test "a placeholder matches another placeholder, and never a word" {
  index = index_of([`Du har {guld} kvar`])
  expect index.near("Du har %d kvar") == [Hit { text: 0, score: 99 }]
  expect index.near("Du har guld kvar") == [Hit { text: 0, score: 75 }]
}

// Each number's digits in base 3 make a different short line.
fn digits(number: Int) -> List<TokenId> { number.to_radix(3, 1).bytes.map(digit => TokenId(digit)) }

fn spell(number: Int) -> Text { digits(number).map(digit => "ord{digit}").join(" ") }

test "the index finds what comparing with every text does" (numbers: List<u16>, query: u16) {
  // Neighboring numbers share most of their digits, so many of these are near.
  known = Set.of(numbers.flat_map(number => [
    Int(number),
    Int(query) + number % 99,
    Int(query) * 3 + number % 9,
  ])).keys()

  var expected = List<Hit>()
  for text, number in known {
    score = similarity.grade(digits(query), digits(number)) else continue
    if number != query { expected.push(Hit { text, score }) }
  }

  expect index_of(known.map(spell)).near(spell(query)).sorted_by(hit => hit.text) == expected
}
