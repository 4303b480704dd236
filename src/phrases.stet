// Tells long texts apart by their phrases. Any two books have most of their words in common, but
// few of their runs of two to four words.

import ./likeness
import ./similarity { TokenId }

const longest_phrase = 4

// With this many slots for each token, at most an eighth of them are marked.
const slots_per_token = 32

// Returns a number of edits that it takes at least to turn `a` into `b`, in linear time.
pub fn least_edits(a: [TokenId], b: [TokenId]) -> Int {
  claim result <= likeness.distance(a, b)

  // A phrase that `b` lacks needs an edit, and phrases that don't overlap need one each.
  marks = mark_phrases(b)
  var edits = 0, start = 0
  for at in 0..a.size {
    // The edits so far all lie before `start`, however the two texts are lined up.
    invariant 0 <= start <= at and likeness.needs_edits(a[..start], b, edits)

    from = max(start, at + 1 - longest_phrase)
    if not marks[slot_of(a[from..at + 1], marks.size)] {
      proof likeness.missing_phrase_needs_an_edit(a[..at + 1], b, start, from, edits)
      edits += 1
      start = at + 1
    }
  }

  proof likeness.rest_is_kept_or_edited(a, b, start, edits)
  edits
}

// Marks the slot of each phrase. Another phrase may have the same slot, which only hides an edit.
fn mark_phrases(text: [TokenId]) -> List<Bool> {
  claim result.size > 0 and are_marked(text, text.size, result)

  var marks = List.filled(slots_per_token * text.size + 1, false)
  for at in 0..text.size {
    for from in max(0, at + 1 - longest_phrase)..at + 1 {
      marks[slot_of(text[from..at + 1], marks.size)] = true
    }
  }

  marks
}

// Each phrase of the first `done` tokens has a mark.
spec fn are_marked(text: [TokenId], done: Int, marks: [Bool]) -> Bool {
  marks.size > 0 and done <= text.size and every end in 1..done + 1 {
    every from in max(0, end - longest_phrase)..end { marks[slot_of(text[from..end], marks.size)] }
  }
}

// Hashes a phrase to one of this many slots.
fn slot_of(phrase: [TokenId], slot_count: Size) -> Size {
  require slot_count > 0
  claim result < slot_count

  var hash: u64 = 0
  for token in phrase {
    hash = (hash.rotate_left(32) +% u64(token) +% 1) *% 0x9e37_79b9_7f4a_7c15
  }

  Size(hash.mul_high(u64(slot_count)))
}
