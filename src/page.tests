import ./helpers { marked }

const section = "(1) A\n(2) B\n  (A) Inner\n  (B) Last\n(3) C\n(7) D\n(8) E"

fn meetings(marks: [Str]) -> List<Text> {
  Page(marked(section, marks)).meetings.map(each => each.struck.label() + each.inserted.label())
}

test "a new provision meets a struck one on either side, whatever is inside that" {
  insertion = each("insert N after A", "insert N before B", "insert N after B", "insert N before C")
  expect meetings(["strike B", insertion]) == ["(2)(2)"]
  expect meetings([insertion, "strike B"]) == ["(2)(2)"]
}

test "meetings are in the list's order, and give the new provision's final designation" {
  expect meetings(["insert N after B", "strike C", "strike B", "insert M before A"])
    == ["(2)(3)", "(3)(3)"]
}

test "a strike meets no insertion past another provision, or across lists or blocks" {
  marks: List<Str> = each(
    ["strike A", "insert N after B"],
    ["strike Last", "insert N before C"],
    ["insert N before Inner", "strike B"],
    ["strike C", "insert N before D"],
    ["strike D", "insert N after C"],
  )
  expect meetings(marks).is_empty()
}

test "a strike meets no insertion inside a struck provision" {
  expect meetings(["strike Inner", "insert N after Inner", "strike B"]).is_empty()
}

test "a new provision may have been moved to a meeting, but a struck one may not" {
  expect meetings(["insert N after E", "move N after A", "strike A"]) == ["(1)(1)"]
  expect meetings(["insert N after C", "move A after N", "strike A"]).is_empty()
  expect meetings(["move A before B", "strike A", "insert N after A"]).is_empty()
}
