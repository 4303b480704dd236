// Compares whole quotes with a slow model of percent signs and braces. It builds texts from parts,
// so it knows what's in them without parsing.

import ./helpers { against, broken_placeholders, nearly_same, unchanged }

// A part is spelled as its head and then its tail. Only a head can be a placeholder.
table Part      | head: Str | tail: Str {
  word          | ""        | "guld"
  number        | ""        | "10"
  space         | ""        | " "
  spaced_braces | ""        | `{a b}`
  loose_open    | ""        | `{ `
  loose_close   | ""        | ` }`
  lone_percent  | ""        | "% "
  unknown_form  | ""        | "%'d"
  two_percents  | ""        | "%%"
  named         | `{n}`     | ""
  colored       | `{c=%s}`  | ""
  date          | `{t:%F}`  | ""
  decimal       | "%d"      | ""
  numbered      | "%1$s"    | ""
  german        | "%i"      | "ge"
  hungarian     | "%-o"     | "s"
}

type Parts = List<Part> where it.size <= 6

fn spell(parts: [Part]) -> Text { parts.map(part => "{part.head}{part.tail}").join("") }

fn is_placeholder(parts: [Part], at: Size, is_printf: Bool) -> Bool {
  if not parts[at].head.starts_with("%") { return parts[at] is :named | :colored | :date }
  is_printf or parts[..at].last() is not some(:number | :named | :colored | :date)
}

fn uses_printf(source: [Part]) -> Bool {
  for at, part in source {
    if part == :two_percents or (part is not :named | :date and is_placeholder(source, at, false)) {
      return true
    }
  }

  false
}

fn placeholders_of(parts: [Part], is_printf: Bool) -> List<Part> {
  var found = List<Part>()
  for at, part in parts {
    if is_placeholder(parts, at, is_printf) { found.push(part) }
  }

  found
}

fn is_sound(source: [Part], target: [Part]) -> Bool {
  if uses_printf(source) and (source + target).any(part => part is :lone_percent | :unknown_form) {
    return false
  }

  if loose_braces(source) != loose_braces(target) { return false }

  wanted = placeholders_of(source, uses_printf(source))
  given = placeholders_of(target, uses_printf(source))
  Set.of(wanted) == Set.of(given)
    and in_order(wanted, uses_printf(source)) == in_order(given, uses_printf(source))
}

fn loose_braces(parts: [Part]) -> (Int, Int) {
  (parts.count(part => part.tail.has('{')), parts.count(part => part.tail.has('}')))
}

fn in_order(found: [Part], is_printf: Bool) -> List<Part> {
  found.filter(part => part is not :named | :numbered and (is_printf or part != :date))
}

// Returns a source's words, with `{}` for each placeholder.
fn tokens_of(source: [Part]) -> List<Text> {
  var spaced = ""
  for at, part in source {
    is_filled = is_placeholder(source, at, uses_printf(source))
    if is_filled { spaced.add(` {} `) }
    for byte in spell([part])[if is_filled { part.head.size } else { 0 }..].bytes {
      spaced.push_char(if byte.is_letter() or byte.is_digit() { Char(byte) } else { ' ' })
    }
  }

  spaced.words().map(token => Text(token))
}

fn expect_agreement(source: [Part], target: [Part]) {
  tokens = tokens_of(source)

  // The last word keeps the target from being ignored.
  (task, words, _) = unchanged(spell(source), "{spell(target)}. ja")
  expect task == if is_sound(source, target) { :reuse(0) } else { broken_placeholders }
  expect words == tokens.count(token => token != `{}`)

  if tokens.is_empty() { return }
  plainly = tokens.join(" ") + "!"
  expect against(spell(source), plainly, "ja").0 == nearly_same
  expect against(plainly, spell(source), "ja").0 == nearly_same
}

test "any text is read as the model does" (shared: Parts, source_end: Parts, target_end: Parts) {
  expect_agreement(source_end, target_end)

  // These two mostly have the same placeholders, so that sound translations are common.
  expect_agreement(shared + source_end.first_items(2), shared + target_end.first_items(2))
}

test "every two parts are read as the model does, in every kind of line" {
  start: List<Part> = [each(Part.word, :named, :colored, :date, :decimal, :two_percents), :space]
  pair = start + [each(Part.all), each(Part.all)]
  expect_agreement(pair, start)
  expect_agreement(start, pair)
  expect_agreement(pair, pair)
}
