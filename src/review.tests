import ./helpers { draft_of, marked }

const nested = "(a) A\n  (1) One\n(b) B\n  (1) Two\n  (2) Three\n(c) C"

fn affected_lines(amended: Draft) -> List<Text> {
  checked = Review(amended)
  checked.affected.map(at => {
    line = checked.lines[at]
    "{line.old_path else "-"} {line.new_path else "-"} {line.heading} {line.fate.name}"
  })
}

test "with no marks nothing is affected" { expect affected_lines(draft_of(nested)).is_empty() }

test "what's inside a struck or redesignated provision is listed too" {
  expect affected_lines(marked(nested, ["strike A", "insert New before C"])) == [
    "(a) - A struck",
    "(a)(1) - One struck",
    "(b) (a) B redesignated",
    "(b)(1) (a)(1) Two carried",
    "(b)(2) (a)(2) Three carried",
    "- (b) New inserted",
  ]
}

test "a transfer is listed even if its path comes out the same" {
  amended = marked(nested, ["move One before Two", "strike A"])
  expect affected_lines(amended).has("(a)(1) (a)(1) One moved")
}

test "a provision that's moved back isn't listed" {
  amended = marked(nested, ["move Two after Three", "move Two before Three"])
  expect affected_lines(amended).is_empty()
}
