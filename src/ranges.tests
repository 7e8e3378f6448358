fn paragraph(number: levels.Number, parent: levels.Id = 0) -> Designation {
  Designation { level: :paragraph, parent, number }
}

fn clause(number: levels.Number) -> Designation {
  Designation { level: :clause, parent: 0, number }
}

// Returns the length of each range.
fn counts(pairs: [(Designation?, Designation?)]) -> List<Int> {
  merge(pairs.map(((from, to)) => Change { from, to })).map(range => range.count)
}

test "consecutive changes are merged, in whatever order they come" {
  changes = [4, 3, 5].map(n => Change { from: paragraph(n), to: paragraph(n + 1) })
  expect merge(changes) == [Range { first: changes[1], count: 3 }]
}

test "both the old and the new designations have to be consecutive" {
  expect counts([(paragraph(1), paragraph(2)), (paragraph(2), paragraph(4))]) == [1, 1]
  expect counts([(paragraph(2), paragraph(1)), (paragraph(4), paragraph(2))]) == [1, 1]
  expect counts([(paragraph(1), paragraph(4)), (paragraph(2), paragraph(3))]) == [1, 1]
}

test "a range stays within one level and one parent" {
  expect counts([(paragraph(1), paragraph(2)), (clause(2), clause(3))]) == [1, 1]
  expect counts([(paragraph(1), paragraph(2)), (paragraph(2, 7), paragraph(3, 7))]) == [1, 1]
}

test "strikes and insertions are merged, but not with each other" {
  struck: List<(Designation?, Designation?)> = [(paragraph(1), none), (paragraph(2), none)]
  expect counts(struck + [(none, paragraph(3)), (none, paragraph(4))]) == [2, 2]
}

test "a provision that keeps its designation is in no range" {
  expect counts([(paragraph(1), paragraph(1)), (paragraph(2), paragraph(2))]).is_empty()
}
