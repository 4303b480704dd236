// The earlier translations that the caller passes in.

import ./script { Utterance }

// An earlier translation, with the speaker and the speaker's note as they were when it was made.
pub data Translation { language: Text, source: Text, target: Text, speaker: Text, note: Text }

pub fn Translation.has_context_of(self, utterance: Utterance) -> Bool {
  @speaker == utterance.speaker and @note == utterance.note
}
