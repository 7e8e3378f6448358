import ./helpers { draft_of, row }

const nested = "(a) A\n  (1) One\n(b) B\n  (1) Two\n  (2) Three\n(c) C"

fn affected_lines(amended: Draft) -> List<Text> {
  checked = Review(amended)
  checked.affected.map(at => {
    line = checked.lines[at]
    "{line.old_path else "-"} {line.new_path else "-"} {line.heading} {line.fate.name}"
  })
}

test "with no marks nothing is affected" { expect affected_lines(draft_of(nested)).is_empty() }

test "what's inside a struck or redesignated provision is listed too" {
  var amended = draft_of(nested)
  amended.toggle_struck(row(amended, "A"))
  _ = amended.insert("New", :before, row(amended, "C"))
  expect affected_lines(amended) == [
    "(a) - A struck",
    "(a)(1) - One struck",
    "(b) (a) B redesignated",
    "(b)(1) (a)(1) Two carried",
    "(b)(2) (a)(2) Three carried",
    "- (b) New inserted",
  ]
}

test "a transfer is listed even if its path comes out the same" {
  var amended = draft_of(nested)
  _ = amended.move(row(amended, "One"), :before, row(amended, "Two"))
  amended.toggle_struck(row(amended, "A"))
  expect affected_lines(amended).has("(a)(1) (a)(1) One moved")
}

test "a provision that's moved back isn't listed" {
  var amended = draft_of(nested)
  for side in [draft.Side.after, :before] {
    _ = amended.move(row(amended, "Two"), side, row(amended, "Three"))
  }

  expect affected_lines(amended).is_empty()
}
