test grade {
  [1, 2, 3, 4], [1, 2, 3, 4]                => some(99)
  [1, 2, 3, 4], [1, 9, 3, 4]                => some(75)
  [1, 2, 3], [1, 2, 9, 3]                   => some(75)
  [1, 2, 3, 4, 5, 6, 7], [2, 3, 4, 5, 6, 7] => some(85)
  [1, 2, 3], [1, 9, 3]                      => none
  [1, 2, 3, 4], [4, 3, 2, 1]                => none
  [], []                                    => none
}

fn distance_by_definition(a: [TokenId], b: [TokenId]) -> Int {
  if a.is_empty() or b.is_empty() { return a.size + b.size }
  replaced = distance_by_definition(a[1..], b[1..]) + Int(a[0] != b[0])
  min(replaced, min(distance_by_definition(a[1..], b), distance_by_definition(a, b[1..])) + 1)
}

test "the edit distance is the fewest edits" (left: List<u8>, right: List<u8>) {
  a = left.first_items(6).map(pick => TokenId(pick % 3))
  b = right.first_items(6).map(pick => TokenId(pick % 3))
  expect edit_distance(a, b, 6) == distance_by_definition(a, b)
}

test "long texts are near up to the last edit that's allowed, however the edits are spread" {
  text = List.filled_by(400, at => TokenId(at))
  (edits, gap) = (each(100, 101), each(1, 2, 3))
  var changed = copy text
  changed[399] = 400
  for done in 0..edits - 1 { changed[done * gap] = 400 }
  expect grade(text, changed) == if edits == 100 { some(75) } else { none }
  expect grade(changed, text) == grade(text, changed)
}
