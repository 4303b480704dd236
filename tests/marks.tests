// Tests that an edit inside a word which a reader can hardly see isn't charged as new.

import ../workquote
import ../src/script { Line }
import ./one_line { against, german, nearly_same }

test "a soft hyphen, or another form of apostrophe or hyphen, scores 99%" {
  expect against("Inställ\u{ad}ningar", "Inställningar", "Optionen") == (nearly_same, 1, 0.5)
  expect against("Vi ses se’n", "Vi ses se'n", "Bis dann") == (nearly_same, 3, 1.5)
  expect against("Skicka e\u{2011}post", "Skicka e-post", "E-Mail senden") == (nearly_same, 2, 1)
}

test "any other difference in a word's marks is spelling" {
  expect against("Skicka epost", "Skicka e-post", "E-Mail senden") == (:translate, 2, 2.9)
  expect against("Skicka e\u{ad}post", "Skicka e-post", "E-Mail senden") == (:translate, 2, 2.9)
  expect against("3,5 mil", "3.5 mil", "35 km") == (:translate, 2, 2.9)
}

test "lines that differ only in those marks aren't repeats" {
  lines = ["Vi ses se’n", "Vi ses se'n"].map(text => Line { text, speaker: "item" })
  quotes = workquote.quote(lines, [], [], [german])
  expect quotes[0].work.map(item => item.task) == [:translate, :translate]
  expect quotes[0].total == 8.7
}
