// The earlier translations that the caller passes in.

import unicode
import ./script { Utterance }

// An earlier translation, with the speaker and the speaker's note as they were when it was made.
pub data Translation { language: Text, source: Text, target: Text, speaker: Text, note: Text }

pub fn Translation.is_blank(self) -> Bool {
  unicode.trim(@target).is_empty() and not unicode.trim(@source).is_empty()
}

pub fn Translation.has_context_of(self, utterance: Utterance) -> Bool {
  @speaker == utterance.speaker and @note == utterance.note
}
