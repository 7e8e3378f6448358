import ./levels { Designation, Level, Number }

// A number of 0 stands for no designation.
fn run(from: Int, to: Int, count: Int = 1, level: Level = :paragraph) -> Range {
  from_place = Number.of(from).map(number => Designation { level, parent: none, number })
  to_place = Number.of(to).map(number => Designation { level, parent: none, number })
  Range { first: ranges.Change { from: from_place, to: to_place }, count }
}

// Returns the positions in `all` of each instruction's ranges.
fn steps(all: [Range]) -> Text {
  "{arrange(all).map(step => step.ranges.filter_map(range => all.find(range)).sorted())}"
}

test "a range may overlap its own old designations" {
  expect steps([run(0, 3), run(3, 4, 3)]) == "[[1], [0]]"
}

test "ranges that go up start from the end, and those that go down from the start" {
  expect steps([run(1, 2, 2), run(3, 5, 2), run(5, 8)]) == "[[2], [1], [0]]"
  expect steps([run(8, 5), run(5, 3, 2), run(2, 1, 2)]) == "[[2], [1], [0]]"
}

test "a strike comes before the range that closes its gap" {
  expect steps([run(3, 2, 4), run(2, 0)]) == "[[1], [0]]"
}

test "a swap is one instruction, and two swaps are two" {
  expect steps([run(1, 2), run(2, 1), run(3, 4), run(4, 3)]) == "[[0, 1], [2, 3]]"
}

test "a move needs no joint instruction if its new designation is free" {
  expect steps([run(1, 5), run(2, 1, 3), run(0, 4)]) == "[[0], [1], [2]]"
}

test "a range that only waits for a swap isn't part of it" {
  expect steps([run(9, 1), run(1, 2, 2), run(3, 4), run(4, 3)]) == "[[2, 3], [1], [0]]"
}

test "lower levels come first, and don't wait for higher ones" {
  expect steps([run(1, 2, 1, :subsection), run(2, 1), run(1, 2, 1, :clause)]) == "[[2], [1], [0]]"
}
