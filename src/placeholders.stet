// Finds the placeholders that the game replaces with names and numbers, such as {name} and %d.

// A stretch of a line, which is either text for a translator or one whole placeholder.
pub type Piece = prose(Str) | placeholder(Str)

// printf also has a space as a flag, but that would find a placeholder in "50% skada".
const printf_options = ascii_set("0123456789$-+#.*")
const printf_lengths = ascii_set("hlLjzt")
const printf_conversions = ascii_set("diuoxXfFeEgGcs")

// Splits a text into its placeholders and the prose between them.
pub fn split(text: Str) -> List<Piece> {
  var pieces = List<Piece>(), prose_start = 0, at = 0
  while at < text.size {
    if placeholder_end(text, at) is some(end) {
      if prose_start < at { pieces.push(:prose(text[prose_start..at])) }
      pieces.push(:placeholder(text[at..end]))
      (prose_start, at) = (end, end)
    } else {
      at += if text[at] == '%' and text.get(at + 1) == '%' { 2 } else { 1 }
    }
  }

  if prose_start < text.size { pieces.push(:prose(text[prose_start..])) }
  pieces
}

fn placeholder_end(text: [u8], start: Size) -> Size? {
  match text[start] {
    '{' => braces_end(text, start)
    '%' => printf_end(text, start)
    else => none
  }
}

fn braces_end(text: [u8], start: Size) -> Size? {
  inside = text[start + 1..]
  stop = try inside.find_where(byte => byte is '{' | '}' or byte.is_space())
  if inside[stop] == '}' { start + stop + 2 } else { none }
}

fn printf_end(text: [u8], start: Size) -> Size? {
  last = text.skip(text.skip(start + 1, printf_options), printf_lengths)
  if printf_conversions.has(try text.get(last)) { last + 1 } else { none }
}

// Returns a text's placeholders, in order.
pub fn list(text: Str) -> List<Str> {
  split(text).filter_map(piece => if piece is :placeholder(found) { some(found) } else { none })
}

// Returns true for a placeholder with no name or number, which takes whichever value comes next.
pub fn is_positional(placeholder: Str) -> Bool {
  if placeholder.starts_with("%") { return not placeholder.has('$') }
  placeholder == `{}` or placeholder.starts_with(`{:`)
}

// Returns true if the game would fill in the same values in both texts. Grammar may call for a
// named placeholder to move or to be said twice, but positional ones have to keep their order.
pub fn agree(source: Str, target: Str) -> Bool {
  // No placeholder is lost, and none is made up.
  claim if result {
    every found in list(source) { list(target).has(found) }
  }

  claim if result {
    every found in list(target) { list(source).has(found) }
  }

  (wanted, given) = (list(source), list(target))
  wanted.all(found => given.has(found))
    and given.all(found => wanted.has(found))
    and wanted.filter(is_positional) == given.filter(is_positional)
}
