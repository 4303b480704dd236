// Compares whole quotes with a slow model of markup. It builds texts from parts, so it knows where
// their tags are without parsing.

import ../src/work { Task }
import ./helpers {
  against, basic_tags, broken_markup, broken_placeholders, nearly_same, style, unchanged,
}

const tags = basic_tags + [style("size")]

// `plain` is what a part is read as, with {} for a placeholder. `shape` is a bracket for a style,
// and a star for an icon.
table Part  | written: Str        | plain: Str | shape: Str {
  bold      | "<b>"               | ""         | "("
  bold_end  | "</b>"              | ""         | ")"
  large     | "<size=9>"          | ""         | "["
  padded    | `<size={n:>3}>`     | ""         | "["
  size_end  | "</size>"           | ""         | "]"
  button    | `<sprite name="a">` | ` {} `     | "*"
  any_icon  | `<sprite={n:<3}>`   | ` {} `     | "*"
  new_row   | "<br/>"             | " "        | ""
  word      | "guld"              | "guld"     | ""
  accented  | "öl"                | "öl"       | ""
  space     | " "                 | " "        | ""
  decimal   | "%d"                | ` {} `     | ""
  in_braces | `{<b>}`             | ` {} `     | ""
  unlisted  | "<bold>"            | " bold "   | ""
  damaged   | "<b ja <>"          | " b ja "   | ""
  greater   | ">"                 | " "        | ""
}

type Parts = List<Part> where it.size <= 8

fn spell(parts: [Part]) -> Text { parts.map(part => part.written).join("") }

// Styles nest if nothing is left after taking out the innermost pairs, over and over.
fn nest(styles: [Part]) -> Bool {
  var shapes = styles.map(style => style.shape).join("")
  for _ in styles { shapes = shapes.replace("()", "").replace("[]", "") }
  shapes.is_empty()
}

fn styles_of(parts: [Part]) -> List<Part> { parts.filter(part => part.shape is not "" | "*") }

fn is_intact(source: [Part], target: [Part]) -> Bool {
  for tag in Part.all.filter(part => part.shape != "") {
    (wanted, given) = (source.count(part => part == tag), target.count(part => part == tag))
    if given < wanted or (given > wanted and (wanted == 0 or tag.shape == "*")) { return false }
  }

  if nest(styles_of(source)) {
    nest(styles_of(target))
  } else {
    styles_of(source) == styles_of(target)
  }
}

fn expect_agreement(source: [Part], target: [Part]) {
  // The last word keeps the target from being ignored.
  (line, translated) = (spell(source), "{spell(target)}. ja")

  // Placeholders are checked just as they are with no tags listed.
  expected: Task = if unchanged(line, translated).0 == broken_placeholders {
    broken_placeholders
  } else if is_intact(source, target) {
    :reuse(0)
  } else {
    broken_markup
  }

  expect unchanged(line, translated, tags).0 == expected
}

// A % directly after braces is a percent sign, unless the text has a %d somewhere else.
fn plainly(parts: [Part]) -> Text {
  var as_printf = "", with_percent_signs = "", is_printf = false
  for at, part in parts {
    as_printf.add(part.plain)
    with_percent_signs.add(if part == :decimal { " d" } else { part.plain })
    if part == :decimal and parts[..at].last() != :in_braces { is_printf = true }
  }

  if is_printf { as_printf } else { with_percent_signs }
}

test "any text is counted and scored as the model reads it" (parts: List<Part>) {
  plain = plainly(parts)
  (task, words, _) = against(spell(parts), "{plain}!", "ja", tags)
  expect words == plain.words().filter(token => token != `{}`).size
  expect task == if plain.is_blank() { :translate } else { nearly_same }
}

test "every translation of up to three parts is ignored just if the model sees nothing in it" {
  var target = List<Part>()
  for _ in 0..each(0..4) { target.push(each(Part.all)) }
  is_empty = target.all(part => part.shape != "" or part.plain.is_blank())
  expect (unchanged("guld", spell(target), tags).0 == :translate) == is_empty
}

test "a part that's lost, moved or doubled is judged as the model does" (
  parts: Parts,
  from: u8,
  to: u8,
) {
  source = each(parts + [:word], [Part.bold, :large] + parts + [:size_end, :bold_end])
  var target = copy source
  part = target.remove(from % source.size)
  for _ in 0..each(0..3) { target.insert(to % source.size, part) }
  expect_agreement(source, target)
  expect_agreement(target, source)
}

test "every row of up to five styles is judged as the model does" {
  sources: List<List<Part>> = [
    [],
    [:bold, :bold_end],
    [:bold, :large, :size_end, :bold_end],
    [:bold, :bold_end, :bold, :bold_end],
    [:large, :bold],
    [:bold_end, :bold],
  ]

  var styles = List<Part>()
  for _ in 0..each(0..6) { styles.push(each(Part.bold, :bold_end, :large, :size_end)) }
  for source in sources {
    expect_agreement(source, styles)
    expect_agreement(styles, source)
  }
}
