import ./helpers { marked }
import ./plan

const five = "(1) A\n(2) B\n(3) C\n(4) D\n(5) E"

// Writes "-2" for a strike of (2), "+2..3" for an insertion and "4..5>3" for a redesignation.
fn brief(range: Range) -> Text {
  first = (range.first.from else range.first.place()).number
  span = if range.count == 1 { "{first}" } else { "{first}..{first + range.count - 1}" }
  match (range.first.from, range.first.to) {
    (none, _) => "+{span}"
    (_, some(to)) => "{span}>{to.number}"
    else => "-{span}"
  }
}

fn steps(marks: [Str], text: Str = five) -> Text {
  amended = marked(text, marks)
  plan.compose(amended.changes(), Page(amended))
    .map(step => step.ranges.map(brief).join(" "))
    .join(", ")
}

test "a replacement comes before the range that closes its gap" {
  expect steps(["strike B", "strike C", "insert N after C"]) == "-2..3 +2, 4..5>3"
}

test "a replacement comes after the range that makes room for it" {
  expect steps(["strike B", "insert M before B", "insert N after B"]) == "3..5>4, -2 +2..3"
}

test "a replacement may come between two ranges, and ahead of an insertion earlier in its list" {
  expect steps(["strike C", "insert N after C", "insert M before A"]) == "4..5>5, -3 +4, 1..2>2, +1"
}

test "one replacement may wait for another" {
  marks: List<Str> = [
    "strike A", "insert L after A", "insert M after L", "strike C", "insert N after C",
  ]
  expect steps(marks) == "4..5>5, -3 +4, 2>3, -1 +1..2"
  expect steps(marks + ["insert K after M"], "(1) A\n(2) B\n(3) C") == "-3 +5, 2>4, -1 +1..3"
}

test "an insertion between two strikes goes with the earlier, whichever was marked first" {
  marks: List<Str> = ["strike C", "insert N before C", "move B after E", "strike A"]
  expect steps(marks) == "-1 +1, -3, 4..5>2 2>4"
}

test "a strike between two insertions goes with the earlier" {
  marks: List<Str> = [
    "insert N after C", "insert M before B", "move E after B", "strike B", "strike C",
  ]
  expect steps(marks) == "-2..3 +2, 5>3, 4>5, +4"
}

test "a strike and an insertion stay apart if a range has to come between them" {
  expect steps(["strike B", "insert N after B", "move C before B"]) == "-2, 3>2, +3"
}

test "an insertion goes with the later of two strikes if it can't go with the earlier" {
  marks: List<Str> = [
    "strike A", "strike C", "insert N after A", "move B before A", "strike D", "strike E",
  ]
  expect steps(marks) == "-1, 2>1, -3..5 +2"
}

test "there's no replacement if it would stand out of order, and nothing would arrange its list" {
  marks: List<Str> = ["strike A", "insert N after A", "move B before A", "insert M before B"]
  expect steps(marks, "(1) A\n(2) B") == "-1, +1, +3"
}

test "there's no replacement if it would stand out of order, and its list is arranged too soon" {
  marks: List<Str> = ["strike A", "insert N after A", "move B before A", "insert M before B"]
  expect steps(marks, "(1) A\n(2) B\n(3) C") == "-1, 3>4, +1, +3"
}

test "a replacement is made if its list is arranged afterward, or it's in its place by then" {
  marks: List<Str> = [
    "strike B", "insert N after B", "move C before B", "insert L before A", "insert M before A",
  ]
  expect steps(marks, "(1) A\n(2) B\n(3) C") == "-2 +5, 3>4, 1>3, +1..2"
  expect steps(["strike A", "insert M after A", "insert N after M", "move E before D"])
    == "4>6, 2..3>3, -1 +1..2"
}

const two_lists = "(a) A\n  (1) P\n  (2) Q\n  (3) R\n(b) B\n  (1) S"
const passing: List<Str> = ["strike S", "insert N after S", "move P before S", "insert M before P"]

test "a replacement goes ahead of a transfer that would otherwise arrange its list too soon" {
  expect steps(passing, two_lists) == "-1 +3, 1>2, 2..3>1, +1"
}

test "a replacement goes ahead of a transfer, even one that a later replacement waits for" {
  marks = passing + ["move B before A", "strike R", "insert X after R", "insert Y after X"]
  expect steps(marks, two_lists).starts_with("-1 +3, 1>2, 2>1, -3 +2..3, +1, ")
}

test "if a list can't be arranged after both of two replacements, the earlier is made" {
  marks: List<Str> = ["strike A", "insert N after A", "move B before A", "insert M before B"]
  expect steps(marks + ["strike D", "insert O after D"]) == "-4, 3>4, -1 +3, 5>6, +1, +5"
}
