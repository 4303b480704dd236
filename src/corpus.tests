test "a text keeps its id" {
  var corpus = Corpus(TagList([]))
  expect corpus.add("Hej") == 0 and corpus.add("Hej!") == 1
  expect corpus.add("Hej") == 0 and corpus.find("Hej!") == 1 and corpus.find("hej") is none
}

test "marks and placeholders aren't words" {
  var corpus = Corpus(TagList([]))
  for text in ["Hej", `{name}s`, `{name}: %d`, "…", ""] { _ = corpus.add(text) }
  expect List.filled_by(5, id => corpus.has_word(id)) == [true, true, false, false, false]
}
