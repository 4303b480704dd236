// The reasons that an update can't be quoted.

// Each case holds the position, from 0, of the note or the rate card that's at fault.
pub type Problem = conflicting_note(Size)

pub Problem is Shown {
  fn text(self) -> Text {
    match self {
      :conflicting_note(at) => "speaker note {at + 1} contradicts an earlier one for its speaker"
    }
  }
}
