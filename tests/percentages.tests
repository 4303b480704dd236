// Tests that whole quotes tell a percent sign from the start of a printf placeholder.

import ./helpers { against, broken_placeholders, nearly_same, unchanged }

test "a sound translation of a percentage is reused" {
  expect unchanged("10% chans att träffa", "10%ige Chance zu treffen") == (:reuse(0), 4, 0)
  expect unchanged(`{n}% chans att träffa`, `{n}%-os találati esély`) == (:reuse(0), 3, 0)
  expect unchanged(`{n}% chans att träffa`, `{n}%ige Chance`) == (:reuse(0), 3, 0)
  expect unchanged("En 50%-chans att träffa", "A 50% chance to hit") == (:reuse(0), 5, 0)
}

test "what follows a percent sign is graded as ordinary text" {
  (joined, apart) = ("En 50%-chans att träffa", "En 50% chans att träffa")
  expect against(joined, apart, "A 50% chance to hit") == (nearly_same, 5, 2.5)
  expect against(apart, joined, "A 50% chance to hit") == (nearly_same, 5, 2.5)
}

test "in a line that's formatted with printf, a placeholder may follow a digit" {
  expect unchanged("10%% chans", "10%ige Chance") == (broken_placeholders, 2, 0.8)
  expect unchanged("%s når nivå 1%d", "%s erreicht Stufe 1") == (broken_placeholders, 3, 1.2)
}

test "a percentage doesn't hide a placeholder that's added or lost" {
  expect unchanged("10% chans att träffa", "%d Prozent Chance") == (broken_placeholders, 4, 1.6)
  expect unchanged(`{n}% chans att träffa`, "10%ige Chance zu treffen")
    == (broken_placeholders, 3, 1.2)
}

test "a printf line is reviewed if it or its translation has a stray percent sign" {
  expect unchanged("%s ger 10%% skada", "%s deals 10% damage") == (broken_placeholders, 3, 1.2)
  expect unchanged("+%d%% fart", "+%d% speed") == (broken_placeholders, 1, 0.4)
  expect unchanged("Hälsa: %d%%", "Health: %d%") == (broken_placeholders, 1, 0.4)
  expect unchanged("%s har %'d mynt", "%s has coins") == (broken_placeholders, 3, 1.2)
}

test "a percent sign may be doubled or spelled out, and needn't be without printf" {
  expect unchanged("%d%% chans", "%%%d şans") == (:reuse(0), 1, 0)
  expect unchanged("%s ger 10%% skada", "%s deals 10 percent damage") == (:reuse(0), 3, 0)
  expect unchanged(`{name} ger 10% skada`, `{name} inflige 10 % de dégâts`) == (:reuse(0), 3, 0)
}

test "a stray percent sign doesn't change a near match" {
  expect against("%s ger 10%% skada!", "%s ger 10%% skada", "%s deals 10% damage")
    == (nearly_same, 3, 1.5)
}

test "in a printf line, braces don't let an unnamed placeholder move, double or go" {
  expect unchanged(`{%s} har %d mynt`, `%d coins for {%s}`) == (broken_placeholders, 2, 0.8)
  expect unchanged(`{color=%s} %s vann`, `%s {color=%s} won`) == (broken_placeholders, 1, 0.4)
  expect unchanged(`Ta %d {icon_%s}`, `Take %d {icon_%s} {icon_%s}`)
    == (broken_placeholders, 1, 0.4)
  expect unchanged(`{%d} av {%d} till %s`, `{%d} for %s`) == (broken_placeholders, 2, 0.8)
}

test "braces may stay, and may move if printf takes no value in turn for them" {
  expect unchanged(`{%s} har %d mynt`, `{%s} has %d coins`) == (:reuse(0), 2, 0)
  expect unchanged(`{%1$s} har %2$d mynt`, `%2$d coins for {%1$s}`) == (:reuse(0), 2, 0)
  expect unchanged(`{a%%s} har %d mynt`, `%d coins for {a%%s}`) == (:reuse(0), 2, 0)
  expect unchanged(`{start:%F} till {end:%F}`, `to {end:%F} from {start:%F}`) == (:reuse(0), 1, 0)
}

test "a printf placeholder in braces marks its source as formatted with printf" {
  source = `{%s} slår {%d}`
  expect unchanged(source, `{%d} hit by {%s}`) == (broken_placeholders, 1, 0.4)
  expect unchanged(source, `{%s} hits {%d} 10% harder`) == (broken_placeholders, 1, 0.4)
  expect unchanged(source, `{%s} hits {%d}`) == (:reuse(0), 1, 0)
}

test "a date's format after a colon in braces doesn't mark its source as printf's" {
  expect unchanged(`{start:%F} till {end:%F}`, `bis {end:%F} ab {start:%F}`) == (:reuse(0), 1, 0)
  expect unchanged(`{start:%F} ger 10%-chans`, `10%ige Chance am {start:%F}`) == (:reuse(0), 3, 0)
}

// Returns the conversions that printf takes a value for, in order. It knows nothing of braces.
fn values_taken(format: Str) -> List<u8> {
  format.replace("%%", "").split('%').list()[1..].map(rest => rest[0])
}

const fragments: List<Text> = [`{`, `}`, "%s", "%d", "%%", "s", " ", `{%s}`, `{icon:%d}`]

type Picks = List<u8> where 1 <= it.size <= 8

test "a reused printf line takes the same values as its source" (picks: Picks, from: u8, to: u8) {
  parts = picks.map(pick => fragments[pick % fragments.size])
  var changed = copy parts
  part = changed.remove(from % parts.size)

  // That part is lost, moved or doubled.
  for _ in 0..each(0..3) { changed.insert(to % parts.size, part) }

  // Each of these marks the line as formatted with printf.
  mark = each("%% ", "%s ", `{%s} `, `{color=%d} `, `{%1$s:>3} `, `{slot1%d} `)
  (source, target) = (mark + parts.join(""), mark + changed.join(""))
  task = unchanged(source, target).0
  if values_taken(source) != values_taken(target) { expect task == broken_placeholders }
  if source == target { expect task == :reuse(0) }
}
