fn groups_of(total: Size, pairs: [(Size, Size)]) -> List<List<Size>> {
  var grouping = Grouping.new(total)
  for (a, b) in pairs { grouping.link(a, b) }
  grouping.groups()
}

expect groups_of(0, []) == []
expect groups_of(3, []) == [[0], [1], [2]]

test "a chain of pairs is one group, and larger groups come first" {
  expect groups_of(8, [(6, 7), (4, 5), (1, 3), (2, 5)]) == [[2, 4, 5], [1, 3], [6, 7], [0]]
}
