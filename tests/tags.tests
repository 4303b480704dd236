// Tests whole quotes of lines that have markup tags.

import ./helpers {
  against, basic_tags, broken_markup, broken_placeholders, line_of, nearly_same, one_line, outcome,
  quoted, review_of, revision_of, style, translated, unchanged,
}

const tags = basic_tags + [style("i"), style("color"), style("size")]

test "a tag is charged as words only if it isn't listed" {
  line = "<color=#ff0000>Fara</color> framför dig"
  expect one_line(line, [], tags) == (:translate, 3, 4.35)
  expect one_line(line) == (:translate, 6, 8.7)
}

fn words_in(line: Str) -> Size { one_line(line, [], tags).1 }

test words_in {
  "<b>S</b>para"             => 1
  "Ja<br/>Nej"               => 2
  `Tryck<sprite name="a">nu` => 2
  "<skrattar> Hej"           => 2
  "<B>Hej</B>"               => 3
  "<bold>Hej"                => 2
  "<b Hej <i>du</i>"         => 3
  "<b>e</b>-<i>post</i>"     => 1
  "e-<br>post"               => 2
  "<b></b><br><sprite=1>"    => 0
}

test "placeholders are read before the tags are taken out" {
  expect words_in(`{a<color x>b} %<b>d`) == 2
  expect words_in("1<b>%d") == 1 and words_in("%<b>%d") == 0

  // A placeholder inside a tag marks the whole line as formatted with printf.
  expect words_in("<color=red>1%d") == 2 and words_in("<color=%s>1%d") == 1
}

test "a repeat needs the same tags" {
  lines = ["<b>Spara</b>", "Spara", "<b>Spara</b>"].map(text => line_of(text))
  expect outcome(quoted(lines, [], tags)) == ([:translate, :translate, :repeat(0)], 3.05)
}

test "a style is scored as nothing, and a break as a space" {
  (tagged, bare) = ("<b>Varning!</b><br>Spelet sparas", "Varning! Spelet sparas")
  expect against(tagged, bare, "Achtung", tags) == (nearly_same, 3, 1.5)
  expect against(bare, tagged, "Achtung", tags) == (nearly_same, 3, 1.5)
  expect against(`<color={c}>Fara</color>`, "Fara", "Gefahr", tags) == (nearly_same, 1, 0.5)
  expect against("<b>Ga</b>\u{30a}", "Gå", "Geh", tags) == (nearly_same, 1, 0.5)
}

test "an icon is scored as one placeholder" {
  line = each("Tryck <sprite=1> för att hoppa", `Tryck <sprite={a}{b}> för att hoppa`)
  expect against(line, `Tryck {knapp} för att hoppa`, "Spring", tags) == (nearly_same, 4, 2)
  expect against(line, "Tryck för att hoppa", "Spring", tags) == (revision_of(0, 80), 4, 4.4)
}

test "styles that nest may move or be split, and a break may be added" {
  target = each("<i>Jetzt</i> <b>anheben</b>", "<b>Heb</b> es<br><i>jetzt</i> <b>auf</b>")
  expect unchanged("<b>Lyft</b> den <i>nu</i>", target, tags) == (:reuse(0), 3, 0)
}

test "a translation that tangles, loses or adds a style is reviewed" {
  target = each(
    "<b>Heb es <i>jetzt</i>",
    "</b>Heb<b> es <i>jetzt</i>",
    "<b>Heb <i>es</b> jetzt</i>",
    "<b>Heb</b> es jetzt",
    "<b>Heb</b> <size=9>es</size> <i>jetzt</i>",
  )
  expect unchanged("<b>Lyft</b> den <i>nu</i>", target, tags) == (broken_markup, 3, 1.2)
}

test "a style has to be there at least as often, and written just the same" {
  expect unchanged("<b>Ja</b> eller <b>nej</b>", "<b>Ja</b> oder nein", tags)
    == (broken_markup, 3, 1.2)
  expect unchanged("<color=red>Ja</color>", "<color=rot>Ja</color>", tags).0 == broken_markup
}

const two_icons = "<sprite=1> eller<br><sprite=2>"

test "icons may move, and a break may be dropped" {
  expect unchanged(two_icons, "<sprite=2> oder <sprite=1>", tags) == (:reuse(0), 1, 0)
}

test "a translation that loses, changes or doubles an icon is reviewed" {
  target =
    each("<sprite=1> oder", "<sprite=1> oder <sprite=3>", "<sprite=1><sprite=1> oder <sprite=2>")
  expect unchanged(two_icons, target, tags) == (broken_markup, 1, 0.4)
}

test "styles that don't nest have to stay just as they are" {
  line = "<color=red>Fara <b>nu"
  expect unchanged(line, "<color=red>Gefahr <b>jetzt", tags) == (:reuse(0), 2, 0)
  expect unchanged(line, "<b>Jetzt <color=red>Gefahr", tags) == (broken_markup, 2, 0.8)
  expect unchanged(line, "<color=red>Gefahr <b>jetzt</b></color>", tags) == (broken_markup, 2, 0.8)
}

test "a placeholder inside a tag is checked, and that comes before the markup" {
  line = "<color=%s>Fara</color> om %d steg"
  expect unchanged(line, "<color=%s>Gefahr</color> in %d Schritten", tags) == (:reuse(0), 3, 0)
  expect unchanged(line, "In %d Schritten <color=%s>Gefahr</color>", tags)
    == (broken_placeholders, 3, 1.2)
  expect unchanged(line, "Gefahr in %d Schritten", tags) == (broken_placeholders, 3, 1.2)
}

test "braces and percent signs inside a tag are read as they are elsewhere" {
  expect unchanged(`<size={n:>3}>Hej</size>`, `<size={n:>3}>Hallo</size>`, tags)
    == (:reuse(0), 1, 0)
  expect unchanged("<size=120%>Hej</size>", "<size=120%>Hallo</size>", tags) == (:reuse(0), 1, 0)
  expect unchanged("<size=120%>Hej</size> %s", "<size=120%>Hallo</size> %s", tags).0
    == broken_placeholders
  expect unchanged("Hej", each(`Hallo<br {>`, `Hallo<br {n}>`), tags).0 == broken_placeholders
}

test "the limits are as README.md gives them" {
  expect words_in(`<sprite name="a>b">`) == 1 and words_in("<b Hej") == 2
  expect unchanged("Hej", "<b Hallo", tags).0 == :reuse(0)
  expect unchanged("<b>10</b>% chans", "<b>10</b>%ige Chance", tags).0 == broken_placeholders

  phrase = "<color=%s>ja</color>"
  expect unchanged(phrase, "{phrase} {phrase}", tags).0 == broken_placeholders
}

const hej = "<b>Hej</b>"

test "broken markup comes before another context and a dispute" {
  (sound, unclosed) = (translated(hej, "<b>Hallo</b>"), translated(hej, "<b>Hallo"))
  expect one_line(hej, [translated(hej, "<b>Hallo", "Björn")], tags) == (broken_markup, 1, 0.4)
  expect one_line(hej, [translated(hej, "<b>Hallo</b>", "Björn")], tags)
    == (review_of(0, :other_context), 1, 0.4)
  expect one_line(hej, [sound, unclosed], tags).0 == review_of(1, :broken_markup)
  expect one_line(hej, [unclosed, sound], tags).0 == review_of(1, :disputed)
}

test "broken markup doesn't change which match is closest" {
  earlier = [translated(hej, "<b>Hallo"), translated(hej, "<b>Hallo</b>", "Björn")]
  expect one_line(hej, earlier, tags).0 == broken_markup
  expect against("{hej}!", hej, "<b>Hallo", tags).0 == nearly_same
}

test "with no tags listed, markup isn't checked" {
  expect unchanged("<b>Hej</b>", "<b>Hallo") == (:reuse(0), 3, 0)
}
