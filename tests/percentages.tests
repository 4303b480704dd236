// Tests that whole quotes tell a percent sign from the start of a printf placeholder.

import ./helpers { against, broken_placeholders, nearly_same, unchanged }

test "a sound translation of a percentage is reused" {
  expect unchanged("10% chans att träffa", "10%ige Chance zu treffen") == (:reuse(0), 4, 0)
  expect unchanged(`{n}% chans att träffa`, `{n}%-os találati esély`) == (:reuse(0), 3, 0)
  expect unchanged(`{n}% chans att träffa`, `{n}%ige Chance`) == (:reuse(0), 3, 0)
  expect unchanged("En 50%-chans att träffa", "A 50% chance to hit") == (:reuse(0), 5, 0)
}

test "what follows a percent sign is graded as ordinary text" {
  (joined, apart) = ("En 50%-chans att träffa", "En 50% chans att träffa")
  expect against(joined, apart, "A 50% chance to hit") == (nearly_same, 5, 2.5)
  expect against(apart, joined, "A 50% chance to hit") == (nearly_same, 5, 2.5)
}

test "in a line that's formatted with printf, a placeholder may follow a digit" {
  expect unchanged("10%% chans", "10%ige Chance") == (broken_placeholders, 2, 0.8)
  expect unchanged("%s når nivå 1%d", "%s erreicht Stufe 1") == (broken_placeholders, 3, 1.2)
}

test "a percentage doesn't hide a placeholder that's added or lost" {
  expect unchanged("10% chans att träffa", "%d Prozent Chance") == (broken_placeholders, 4, 1.6)
  expect unchanged(`{n}% chans att träffa`, "10%ige Chance zu treffen")
    == (broken_placeholders, 3, 1.2)
}

test "a printf line is reviewed if it or its translation has a stray percent sign" {
  expect unchanged("%s ger 10%% skada", "%s deals 10% damage") == (broken_placeholders, 3, 1.2)
  expect unchanged("+%d%% fart", "+%d% speed") == (broken_placeholders, 1, 0.4)
  expect unchanged("Hälsa: %d%%", "Health: %d%") == (broken_placeholders, 1, 0.4)
  expect unchanged("%s har %'d mynt", "%s has coins") == (broken_placeholders, 3, 1.2)
}

test "a percent sign may be doubled or spelled out, and needn't be without printf" {
  expect unchanged("%d%% chans", "%%%d şans") == (:reuse(0), 1, 0)
  expect unchanged("%s ger 10%% skada", "%s deals 10 percent damage") == (:reuse(0), 3, 0)
  expect unchanged(`{name} ger 10% skada`, `{name} inflige 10 % de dégâts`) == (:reuse(0), 3, 0)
}

test "a stray percent sign doesn't change a near match" {
  expect against("%s ger 10%% skada!", "%s ger 10%% skada", "%s deals 10% damage")
    == (nearly_same, 3, 1.5)
}

test "in a printf line, braces don't let an unnamed placeholder move, double or go" {
  expect unchanged(`{%s} har %d mynt`, `%d coins for {%s}`) == (broken_placeholders, 2, 0.8)
  expect unchanged(`{color=%s} %s vann`, `%s {color=%s} won`) == (broken_placeholders, 1, 0.4)
  expect unchanged(`Ta %d {icon_%s}`, `Take %d {icon_%s} {icon_%s}`)
    == (broken_placeholders, 1, 0.4)
  expect unchanged(`{%d} av {%d} till %s`, `{%d} for %s`) == (broken_placeholders, 2, 0.8)
}

test "braces may stay, and may move if printf takes no value in turn for them" {
  expect unchanged(`{%s} har %d mynt`, `{%s} has %d coins`) == (:reuse(0), 2, 0)
  expect unchanged(`{%1$s} har %2$d mynt`, `%2$d coins for {%1$s}`) == (:reuse(0), 2, 0)
  expect unchanged(`{a%%s} har %d mynt`, `%d coins for {a%%s}`) == (:reuse(0), 2, 0)
  expect unchanged(`{start:%F} till {end:%F}`, `to {end:%F} from {start:%F}`) == (:reuse(0), 1, 0)
}

test "a printf placeholder in braces marks its source as formatted with printf" {
  source = `{%s} slår {%d}`
  expect unchanged(source, `{%d} hit by {%s}`) == (broken_placeholders, 1, 0.4)
  expect unchanged(source, `{%s} hits {%d} 10% harder`) == (broken_placeholders, 1, 0.4)
  expect unchanged(source, `{%s} hits {%d}`) == (:reuse(0), 1, 0)
}

test "a date's format after a colon in braces doesn't mark its source as printf's" {
  expect unchanged(`{start:%F} till {end:%F}`, `bis {end:%F} ab {start:%F}`) == (:reuse(0), 1, 0)
  expect unchanged(`{start:%F} ger 10%-chans`, `10%ige Chance am {start:%F}`) == (:reuse(0), 3, 0)
}

// Returns the conversions that printf takes a value for, in order. It knows nothing of braces.
fn values_taken(format: Str) -> List<u8> {
  format.replace("%%", "").split('%').list()[1..].map(rest => rest[0])
}

const fragments: List<Text> = [`{`, `}`, "%s", "%d", "%%", "s", " ", `{%s}`, `{icon:%d}`]

type Picks = List<u8> where 1 <= it.size <= 8

test "a reused printf line takes the same values as its source" (picks: Picks, from: u8, to: u8) {
  parts = picks.map(pick => fragments[pick % fragments.size])
  var changed = copy parts
  part = changed.remove(from % parts.size)

  // That part is lost, moved or doubled.
  for _ in 0..each(0..3) { changed.insert(to % parts.size, part) }

  // Each of these marks the line as formatted with printf.
  mark = each("%% ", "%s ", `{%s} `, `{color=%d} `, `{%1$s:>3} `, `{slot1%d} `)
  (source, target) = (mark + parts.join(""), mark + changed.join(""))
  task = unchanged(source, target).0
  if values_taken(source) != values_taken(target) { expect task == broken_placeholders }
  if source == target { expect task == :reuse(0) }
}

// The rest is a slow model. It builds texts from parts, so it knows what's in them without parsing.

// A part is spelled as its head and then its tail. Only a head can be a placeholder.
table Part      | head: Str | tail: Str {
  word          | ""        | "guld"
  number        | ""        | "10"
  space         | ""        | " "
  spaced_braces | ""        | `{a b}`
  loose_open    | ""        | `{ `
  loose_close   | ""        | ` }`
  lone_percent  | ""        | "% "
  unknown_form  | ""        | "%'d"
  two_percents  | ""        | "%%"
  named         | `{n}`     | ""
  colored       | `{c=%s}`  | ""
  date          | `{t:%F}`  | ""
  decimal       | "%d"      | ""
  numbered      | "%1$s"    | ""
  german        | "%i"      | "ge"
  hungarian     | "%-o"     | "s"
}

type Parts = List<Part> where it.size <= 6

fn spell(parts: [Part]) -> Text { parts.map(part => "{part.head}{part.tail}").join("") }

fn is_placeholder(parts: [Part], at: Size, is_printf: Bool) -> Bool {
  if not parts[at].head.starts_with("%") { return parts[at] is :named | :colored | :date }
  is_printf or parts[..at].last() is not some(:number | :named | :colored | :date)
}

fn uses_printf(source: [Part]) -> Bool {
  for at, part in source {
    if part == :two_percents or (part is not :named | :date and is_placeholder(source, at, false)) {
      return true
    }
  }

  false
}

fn placeholders_of(parts: [Part], is_printf: Bool) -> List<Part> {
  var found = List<Part>()
  for at, part in parts {
    if is_placeholder(parts, at, is_printf) { found.push(part) }
  }

  found
}

fn is_sound(source: [Part], target: [Part]) -> Bool {
  if uses_printf(source) and (source + target).any(part => part is :lone_percent | :unknown_form) {
    return false
  }

  if loose_braces(source) != loose_braces(target) { return false }

  wanted = placeholders_of(source, uses_printf(source))
  given = placeholders_of(target, uses_printf(source))
  Set.of(wanted) == Set.of(given)
    and in_order(wanted, uses_printf(source)) == in_order(given, uses_printf(source))
}

fn loose_braces(parts: [Part]) -> (Int, Int) {
  (parts.count(part => part.tail.has('{')), parts.count(part => part.tail.has('}')))
}

fn in_order(found: [Part], is_printf: Bool) -> List<Part> {
  found.filter(part => part is not :named | :numbered and (is_printf or part != :date))
}

// Returns a source's words, with `{}` for each placeholder.
fn tokens_of(source: [Part]) -> List<Text> {
  var spaced = ""
  for at, part in source {
    is_filled = is_placeholder(source, at, uses_printf(source))
    if is_filled { spaced.add(` {} `) }
    for byte in spell([part])[if is_filled { part.head.size } else { 0 }..].bytes {
      spaced.push_char(if byte.is_letter() or byte.is_digit() { Char(byte) } else { ' ' })
    }
  }

  spaced.words().map(token => Text(token))
}

fn expect_agreement(source: [Part], target: [Part]) {
  tokens = tokens_of(source)

  // The last word keeps the target from being ignored.
  (task, words, _) = unchanged(spell(source), "{spell(target)}. ja")
  expect task == if is_sound(source, target) { :reuse(0) } else { broken_placeholders }
  expect words == tokens.count(token => token != `{}`)

  if tokens.is_empty() { return }
  plainly = tokens.join(" ") + "!"
  expect against(spell(source), plainly, "ja").0 == nearly_same
  expect against(plainly, spell(source), "ja").0 == nearly_same
}

test "any text is read as the model does" (shared: Parts, source_end: Parts, target_end: Parts) {
  expect_agreement(source_end, target_end)

  // These two mostly have the same placeholders, so that sound translations are common.
  expect_agreement(shared + source_end.first_items(2), shared + target_end.first_items(2))
}

test "every two parts are read as the model does, in every kind of line" {
  start: List<Part> = [each(Part.word, :named, :colored, :date, :decimal, :two_percents), :space]
  pair = start + [each(Part.all), each(Part.all)]
  expect_agreement(pair, start)
  expect_agreement(start, pair)
  expect_agreement(pair, pair)
}
