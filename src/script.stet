// The game's lines, and the context that each is spoken in.

import ./problem { Problem }

// A line of the game's current text. Text that nobody says can have an empty speaker, or one that
// tells where it's shown, such as "menu". A line on hold is counted, but nobody works on it yet.
pub data Line { text: Text, speaker: Text, is_on_hold: Bool = false }

// What translators are told about a speaker, such as gender and tone.
pub data SpeakerNote { speaker: Text, note: Text }

// A text with its whole context. Equal utterances can share a translation. One that's on hold won't
// have any to share, so it never equals one that isn't.
pub data Utterance { text: Text, speaker: Text, note: Text, is_on_hold: Bool = false }

pub spec fn note_of(speaker: Str, notes: [SpeakerNote]) -> Str {
  if notes.find_where(each => each.speaker == speaker) is some(at) { notes[at].note } else { "" }
}

pub spec fn Line.with_note(self, notes: [SpeakerNote]) -> Utterance {
  Utterance {
    text: @text,
    speaker: @speaker,
    note: note_of(@speaker, notes),
    is_on_hold: @is_on_hold,
  }
}

pub spec fn is_contradiction(at: Int, notes: [SpeakerNote]) -> Bool {
  0 <= at < notes.size and any other in notes[..at] {
    other.speaker == notes[at].speaker and other.note != notes[at].note
  }
}

// Gives each line its speaker's note, which is empty if the speaker has none.
pub fn in_context(lines: [Line], notes: [SpeakerNote]) -> List<Utterance> fails Problem {
  claim fails == any at in 0..notes.size { is_contradiction(at, notes) }
  claim if fails { fails :conflicting_note(at) and is_contradiction(at, notes) }
  claim if succeeds {
    result.size == lines.size and every at, line in lines { result[at] == line.with_note(notes) }
  }

  by_speaker = notes_by_speaker(notes)
  lines.map(line => Utterance {
    text: line.text,
    speaker: line.speaker,
    note: by_speaker.get(line.speaker) else "",
    is_on_hold: line.is_on_hold,
  })
}

fn notes_by_speaker(notes: [SpeakerNote]) -> Map<Text, Text> fails Problem {
  claim fails == any at in 0..notes.size { is_contradiction(at, notes) }
  claim if fails { fails :conflicting_note(at) and is_contradiction(at, notes) }
  claim if succeeds {
    every speaker: Text { (result.get(speaker) else "") == note_of(speaker, notes) }
  }

  var by_speaker = Map<Text, Text>()
  for at, each in notes {
    invariant every done in notes[..at] { by_speaker.get(done.speaker) == done.note }
    invariant every speaker, _ in by_speaker {
      any done in notes[..at] { done.speaker == speaker }
    }

    if by_speaker.get_or_insert(each.speaker, each.note) != each.note { fail :conflicting_note(at) }
  }

  by_speaker
}

// Returns, for each utterance, the position of the first that's equal to it, which may be its own.
pub fn first_occurrences(utterances: [Utterance]) -> List<Size> {
  claim are_first_occurrences(result, utterances)

  var seen = Map<Utterance, Size>(), firsts = List<Size>()
  for at, utterance in utterances {
    invariant firsts.size == at
    invariant every key, first in seen { first < at and utterances[first] == key }
    invariant every i in 0..at { firsts[i] <= i and seen.get(utterances[i]) == firsts[i] }

    firsts.push(seen.get_or_insert(utterance, at))
  }

  firsts
}

pub spec fn are_first_occurrences(firsts: [Size], utterances: [Utterance]) -> Bool {
  firsts.size == utterances.size
    and (every i, first in firsts { first <= i and utterances[first] == utterances[i] })
    and (every i in 0..firsts.size {
      every j in 0..firsts.size {
        if utterances[i] == utterances[j] { firsts[i] == firsts[j] }
      }
    })
}
