const formal = SpeakerNote { speaker: "Astrid", note: "formal" }

test "a line gets its speaker's note, or an empty one" {
  lines = [Line { text: "Hej", speaker: "Astrid" }, Line { text: "Hej", speaker: "Björn" }]
  expect in_context(lines, [formal]).map(each => each.note) == ["formal", ""]
}

test "a note may be given twice, but not contradicted" {
  expect in_context([], [formal, formal]).is_empty()
  expect in_context([], [formal, SpeakerNote { ..formal, note: "rude" }]) fails :conflicting_note(1)
}

test "a repeat has the same text, speaker and note" {
  hello = Utterance { text: "Hej", speaker: "Astrid", note: "formal" }
  shout = Utterance { ..hello, text: "Hej!" }
  other_speaker = Utterance { ..hello, speaker: "Björn" }
  other_note = Utterance { ..hello, note: "" }
  expect first_occurrences([hello, shout, other_speaker, other_note, shout, hello, hello])
    == [0, 1, 2, 3, 1, 0, 0]
}
