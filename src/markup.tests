fn style(name: Str) -> Tag { Tag { name, kind: :style } }

test "a name that's listed twice is refused, whatever its kinds" {
  again = Tag { name: "b", kind: each(TagKind.all) }
  expect TagList([style("b"), style("i"), again]) fails :repeated_tag(2)
}

test "names that differ in case are distinct" {
  expect TagList([style("b"), style("B")]).kinds.size == 2
}

test "a name is one or more ASCII letters, digits, hyphens or underscores" {
  expect TagList([style(each("<b>", "färg", ""))]) fails :bad_tag_name(0)

  allowed = "abcdefghijklmnopqrstuvwxyzABCDEFGHIJKLMNOPQRSTUVWXYZ0123456789-_"
  for code in 0..256 {
    c = Char(u8(code))
    tags = [style("br"), style("{c}"), style("a{c}")]
    if allowed.contains("{c}") {
      expect TagList(tags).kinds.size == 3
    } else {
      expect TagList(tags) fails :bad_tag_name(1)
      expect TagList(tags[2..]) fails :bad_tag_name(0)
    }
  }
}
