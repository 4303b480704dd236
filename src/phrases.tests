test least_edits {
  [1, 2, 3, 4], [1, 2, 3, 4] => 0
  [1, 9, 3, 4], [1, 2, 3, 4] => 1
  [4, 3, 3, 2], [1, 2, 3, 4] => 2
  [1, 2, 4], [1, 2, 3, 2, 4] => 1
  [1, 2], []                 => 2
  [], [1, 2]                 => 0
}
