test "a text keeps its id" {
  var corpus = Corpus(TagList([]))
  expect corpus.add("Hej") == 0 and corpus.add("Hej!") == 1
  expect corpus.add("Hej") == 0 and corpus.find("Hej!") == 1 and corpus.find("hej") is none
}
