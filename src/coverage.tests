type Language = Int where 0 <= it < 3

test "just the texts that have a wanted language are picked" (
  drawn: List<(List<Language>, Bool)>,
  is_wanted: [Bool; 3],
) {
  coverage = Coverage(drawn.map(((languages, _)) => languages.first_items(2).map(at => Size(at))))
  var texts = List<TextId>()
  for text, (_, is_listed) in drawn {
    if is_listed { texts.push(text) }
  }

  expected = texts.filter(text => coverage.languages_of_text[text].any(at => is_wanted[at]))
  coverage.group(edit texts)
  expect coverage.wanted_among(texts, is_wanted).sorted() == expected
}
