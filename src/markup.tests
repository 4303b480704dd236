fn style(name: Str) -> Tag { Tag { name, kind: :style } }

test "a name that's listed twice is refused, whatever its kinds" {
  again = Tag { name: "b", kind: each(TagKind.all) }
  expect TagList([style("b"), style("i"), again]) fails :repeated_tag(2)
}

test "names that differ in case are distinct" {
  expect TagList([style("b"), style("B")]).kinds.size == 2
}

test "a name is one or more ASCII letters, digits, hyphens or underscores" {
  expect TagList([style(each("<b>", "färg", ""))]) fails :bad_tag_name(0)

  allowed = "abcdefghijklmnopqrstuvwxyzABCDEFGHIJKLMNOPQRSTUVWXYZ0123456789-_"
  for code in 0..256 {
    c = Char(u8(code))
    tags = [style("br"), style("{c}"), style("a{c}")]
    if allowed.contains("{c}") {
      expect TagList(tags).kinds.size == 3
    } else {
      expect TagList(tags) fails :bad_tag_name(1)
      expect TagList(tags[2..]) fails :bad_tag_name(0)
    }
  }
}

fn game() -> TagList {
  TagList([
    style("b"),
    style("size"),
    Tag { name: "sprite", kind: :icon },
    Tag { name: "br", kind: :break },
  ])
}

// Puts each tag in square brackets, after its kind.
fn marked(text: Str) -> Text {
  split(text, game())
    .map(span => if span.kind is some(kind) {
      "[{kind.name} {span.text}]"
    } else {
      Text(span.text)
    })
    .join("")
}

test marked {
  "<b>Öl</b>!"                 => "[style <b>]Öl[style </b>]!"
  "Ja<br/><br /></br>"         => "Ja[break <br/>][break <br />][break </br>]"
  `<sprite name="å"></sprite>` => `[icon <sprite name="å">][icon </sprite>]`
  "<size=120%>"                => "[style <size=120%>]"
  "<b Hej <b>du"               => "<b Hej [style <b>]du"
  "<<b>>"                      => "<[style <b>]>"
  `<sprite name="a>b">`        => `[icon <sprite name="a>]b">`
  `<size={n:>3}>Hej`           => `[style <size={n:>3}>]Hej`
  `<size={n:<3}>Hej`           => `[style <size={n:<3}>]Hej`
  `<size={n: >3}>`             => `[style <size={n: >]3}>`
  `{a <b>}`                    => `{a [style <b>]}`
}

test "anything else is ordinary text" {
  unlisted = ["<skrattar>", "<B>", "<bold>", "<siz>", "<>", "</>"]
  damaged = ["<b", "<b ", "b>", "< b>", "</ b>", "<//b>", "<b\t>", "<b\u{a0}>", "<b:1>", "<b <>"]
  others = ["", "3 < 5 > 4", `{<b>}`, `<size={n:>3}`, `{<b=}>`, `<b{n}>`, "<b%s>"]
  text = each(each(unlisted[..], damaged[..], others[..]))
  expect split(text, game()) == [Span { text, kind: none }]
}
