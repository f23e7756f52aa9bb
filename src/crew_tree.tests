test "crews that begin alike share those weeks" {
  tree = CrewTree(3, [[5, 7, 2], [4, 7, 2], [5, 7, 1], [5, 6, 2], [4, 7, 2]])
  expect tree.branches.map(it => (it.crew, it.first_week))
    == [(1, 0), (4, 3), (3, 0), (2, 1), (0, 2)]
}

test "crews share a roster only if the same jobs have been open for as long" {
  tree = CrewTree(3, [[5, 1, 2], [5, 6, 2], [9, 2, 2]])
  last_weeks = tree.branches.map(it => it.rosters.last())
  expect last_weeks[0] != last_weeks[1] and last_weeks[1] == last_weeks[2]
}
