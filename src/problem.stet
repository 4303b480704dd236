// The reasons that an update can't be quoted.

// Each case holds the position, from 0, of the note, the rate card or the tag that's at fault.
pub type Problem =
  | conflicting_note(Size)
  | repeated_language(Size)
  | negative_rate(Size)
  | price_too_large(Size)
  | bad_tag_name(Size)
  | repeated_tag(Size)

pub Problem is Shown {
  fn text(self) -> Text {
    match self {
      :conflicting_note(at) => "speaker note {at + 1} contradicts an earlier one for its speaker"
      :repeated_language(at) => "rate card {at + 1} is for a language that already has one"
      :negative_rate(at) => "rate card {at + 1} has a negative rate"
      :price_too_large(at) => "rate card {at + 1} leads to a price that's too large to hold"
      :bad_tag_name(at) =>
        "tag {at + 1} needs a name of ASCII letters, digits, hyphens or underscores"
      :repeated_tag(at) => "tag {at + 1} has the name of an earlier one"
    }
  }
}
