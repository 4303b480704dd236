// Tests that an edit inside a word which a reader can hardly see isn't charged as new.

import ./helpers { against, line_of, nearly_same, outcome, quoted }

test "a soft hyphen, or another form of apostrophe or hyphen, scores 99%" {
  expect against("Inställ\u{ad}ningar", "Inställningar", "Optionen") == (nearly_same, 1, 0.5)
  expect against("Vi ses se’n", "Vi ses se'n", "Bis dann") == (nearly_same, 3, 1.5)
  expect against("Skicka e\u{2011}post", "Skicka e-post", "E-Mail senden") == (nearly_same, 2, 1)
}

test "any other difference in a word's marks is spelling" {
  expect against("Skicka epost", "Skicka e-post", "E-Mail senden") == (:translate, 2, 2.9)
  expect against("Skicka e\u{ad}post", "Skicka e-post", "E-Mail senden") == (:translate, 2, 2.9)
  expect against("3,5 mil", "3.5 mil", "35 km") == (:translate, 2, 2.9)
}

test "lines that differ only in those marks aren't repeats" {
  lines = [line_of("Vi ses se’n"), line_of("Vi ses se'n")]
  expect outcome(quoted(lines)) == ([:translate, :translate], 8.7)
}

table Mark           | written: Str | seen: Str {
  nothing            | ""           | ""
  soft_hyphen        | "\u{ad}"     | ""
  hyphen_minus       | "-"          | "-"
  hyphen             | "\u{2010}"   | "-"
  nonbreaking_hyphen | "\u{2011}"   | "-"
  apostrophe         | "'"          | "'"
  curly_apostrophe   | "’"          | "'"
  colon              | ":"          | ":"
  full_stop          | "."          | "."
  underscore         | "_"          | "_"
  space              | " "          | " "
}

// The last two are Korean letters that compose into one when nothing stands between them.
const letters: List<Text> = ["s", "Ö", "a\u{30a}", "3", "\u{1100}", "\u{1161}"]

test "two marks between letters score 99% just if a reader sees the same" {
  (one, other) = (each(Mark.all), each(Mark.all))
  (left, right) = (each(letters), each(letters))
  task = against(left + one.written + right, left + other.written + right, "ja").0
  if one == other {
    expect task == :reuse(0)
  } else {
    expect task == if one.seen == other.seen { nearly_same } else { :translate }
  }
}

test "any number of marks that look the same score 99%" (steps: List<(Mark, u8, u8)>) {
  var line = "a", source = "a"
  for (mark, pick, letter) in steps {
    alike = Mark.all.filter(other => other.seen == mark.seen)
    line.add(mark.written + letters[letter % letters.size])
    source.add(alike[pick % alike.size].written + letters[letter % letters.size])
  }

  (task, words, _) = against(line, source, "ja")
  expect task == if line == source { :reuse(0) } else { nearly_same }
  expect words == line.count(" ") + 1
}
