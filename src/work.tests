const hello = Utterance { text: `Hej {name}`, speaker: "Astrid", note: "formal" }

const hallo = Translation {
  language: "de",
  source: `Hej {name}`,
  target: `Hallo {name}`,
  speaker: "Astrid",
  note: "formal",
}

const no_tags = TagList([])
const exact = Match { translation: 0, score: 100 }

fn review_for(doubt: Doubt) -> Task { :review(Review { translation: 0, doubt }) }

test "a full match is reused on every line that has it" {
  expect plan([hello, hello], [0, 0], [exact, exact], [hallo], no_tags) == [:reuse(0), :reuse(0)]
}

test "the same text is reviewed if anything else is in doubt" {
  expect task_for(hello, exact, [Translation { ..hallo, speaker: "Björn" }], no_tags)
    == review_for(:other_context)
  expect task_for(hello, exact, [Translation { ..hallo, note: "rude" }], no_tags)
    == review_for(:other_context)
  expect task_for(hello, exact, [Translation { ..hallo, target: "Hallo" }], no_tags)
    == review_for(:broken_placeholders)
  expect task_for(hello, Match { ..exact, is_disputed: true }, [hallo], no_tags)
    == review_for(:disputed)
}

test "only the first of identical lines is worked on" {
  expect plan([hello, hello, hello], [0, 0, 0], [none, none, none], [], no_tags)
    == [:translate, :repeat(0), :repeat(0)]

  near = Match { translation: 0, score: 99 }
  shout = Translation { ..hallo, source: `Hej {name}!` }
  expect plan([hello, hello], [0, 0], [near, near], [shout], no_tags)
    == [:revise(NearMatch { translation: 0, score: 99 }), :repeat(0)]
}

test "the near bands meet at 85 and 95" {
  scores: List<Score> = [75, 84, 85, 94, 95, 99]
  bands = scores.map(score => Task.revise(NearMatch { translation: 0, score }).band())
  expect bands == [:near_75, :near_75, :near_85, :near_85, :near_95, :near_95]
}
