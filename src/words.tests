const no_tags = TagList([])

fn untagged_count(text: Str) -> Size { count(text, no_tags) }

test untagged_count {
  "t.ex. 3:e, sa’n"               => 3
  "ja,nej 1, 2"                   => 4
  "\u{2764}\u{fe0f} hej"          => 1
  ""                              => 0
  " – … !"                        => 0
  "Välkommen till Åre, främling!" => 4
  "Ja...nej\nkanske"              => 3
  "EU:s e-post, 3,5 mil"          => 4
  "ett-två-tre"                   => 1
  "-hej - då"                     => 2
  "svärds- och sköldmästare"      => 3
  "tio\u{a0}mynt"                 => 2
  "50% skada"                     => 2
  `{player_name}`                 => 0
  `Hej {name}, du har %d mynt`    => 4
  `{n}%c`                         => 1
  `{name}s svärd`                 => 2
}

test "case, punctuation and how an accent is encoded make no difference" {
  expect tokens("Ga\u{30a} HEM!", no_tags) == [:word("gå"), :word("hem")]
  expect tokens("får", no_tags) != tokens("far", no_tags)
}

test "a placeholder is never taken for a word" {
  expect tokens(`guld {guld} %s`, no_tags) == [:word("guld"), :placeholder, :placeholder]
}

test "a placeholder adds no words to any text" (text: Text) {
  expect untagged_count(`{player_name} ` + text) == untagged_count(text)

  // A % that touches the placeholder is read as it would be after a number, which is one word.
  expected = if text.starts_with("%") {
    untagged_count("1" + text) - 1
  } else {
    untagged_count(text)
  }

  expect untagged_count(`{player_name}` + text) == expected
}

// The count is proved, but not how each word is spelled. So this builds texts whose words it knows.

table Run    | written: Str | compared: Str {
  lower      | "hem"        | "hem"
  upper      | "ÖL"         | "öl"
  decomposed | "Ga\u{30a}"  | "gå"
  greek      | "Σος"        | "σοσ"
  digits     | "35"         | "35"
}

table Gap     | written: Str | joins: Bool | compared: Str {
  nothing     | ""           | true        | ""
  hyphen      | "-"          | true        | "-"
  soft_hyphen | "\u{ad}"     | true        | ""
  wide_hyphen | "\u{2011}"   | true        | "-"
  apostrophe  | "’"          | true        | "'"
  colon       | ":"          | true        | ":"
  comma       | ","          | false       | ","
  space       | " "          | false       | ""
  dash        | "–"          | false       | ""
  two_hyphens | "--"         | false       | ""
  lone_accent | " \u{30a}"   | false       | ""
  braces      | `{n}`        | false       | ""
}

test "each word is spelled as it's written, apart from its case and the form of its marks" (
  first: Run,
  rest: List<(Gap, Run)>,
) {
  var text = Text(first.written), word = Text(first.compared), last = first
  var expected = List<Token>()
  for (gap, run) in rest {
    if gap.joins or (gap == :comma and last == :digits and run == :digits) {
      word.add(gap.compared)
    } else {
      expected.push(:word(replace(edit word, "")))
      if gap == :braces { expected.push(:placeholder) }
    }

    text.add(gap.written + run.written)
    word.add(run.compared)
    last = run
  }

  expected.push(:word(word))
  expect tokens(text, no_tags) == expected
}
