import ./helpers { draft_of, marked }
import ./review { Review }
import ./sections

const five = "(1) A\n(2) B\n(3) C\n(4) D\n(5) E"

const nested = """
  (a) A
    (1) One
    (2) Two
      (i) Deep
      (ii) Deeper
  (b) B
    (1) Three
    (2) Four
  (c) C
  """

fn text_of(amended: Draft) -> Text { instructions(amended).join("\n") }

test "with no marks there are no instructions" { expect instructions(draft_of(nested)).is_empty() }

test "an insertion makes room first" {
  expect text_of(marked(five, ["insert New before C"])) == """
    (1) by redesignating paragraphs (3) through (5) as paragraphs (4) through (6), respectively; and
    (2) by inserting after paragraph (2) the following:
        “(3) New”.
    """
}

test "insertions at the start cite the provision after them" {
  expect text_of(marked("(a) A", ["insert Second before A", "insert First before Second"])) == """
    (1) by redesignating subsection (a) as subsection (c); and
    (2) by inserting before subsection (c) (as so redesignated) the following:
        “(a) First
        “(b) Second”.
    """
}

test "an insertion into a list that was emptied has no neighbor to cite" {
  amended = marked("(a) A", ["insert New after A", "move A after New", "strike A"])
  expect text_of(amended) == """
    (1) by striking subsection (a); and
    (2) by adding at the end the following:
        “(a) New”.
    """
}

test "insertions on both sides of a gap cite only what's there by then" {
  // A and B are moved before they're struck, so that they aren't replaced.
  marks: List<Str> = [
    "insert M after A", "move A after M", "strike A", "insert N after B", "move B after N",
    "strike B",
  ]
  expect text_of(marked("(1) A\n(5) B\n(6) C", marks)) == """
    (1) by striking paragraph (1);
    (2) by striking paragraph (5);
    (3) by inserting before paragraph (6) the following:
        “(1) M”; and
    (4) by inserting after paragraph (1) (as so inserted) the following:
        “(5) N”.
    """
}

test "a replacement cites no neighbor, and needs none" {
  expect text_of(marked("(a) A", ["strike A", "insert New after A"])) == """
    (1) by striking subsection (a) and inserting the following:
        “(a) New”.
    """
}

test "there may be a replacement on each side of a gap" {
  marks: List<Str> = ["strike A", "insert M after A", "strike B", "insert N after B"]
  expect text_of(marked("(1) A\n(5) B\n(6) C", marks)) == """
    (1) by striking paragraph (1) and inserting the following:
        “(1) M”; and
    (2) by striking paragraph (5) and inserting the following:
        “(5) N”.
    """
}

test "an insertion at the start of a list goes before a replacement that's been made" {
  marks: List<Str> = ["insert M after A", "move A after C", "strike B", "insert N after B"]
  expect text_of(marked("(1) A\n(5) B\n(6) C", marks)) == """
    (1) by striking paragraph (5) and inserting the following:
        “(5) N”;
    (2) by redesignating paragraph (1) as paragraph (7), and arranging the paragraphs in order; and
    (3) by inserting before paragraph (5) (as so inserted) the following:
        “(1) M”.
    """
}

test "a list is arranged if a provision is moved past a replacement" {
  marks: List<Str> = [
    "strike B", "insert N after B", "move C before B", "insert L before A", "insert M before A",
  ]
  expect text_of(marked("(1) A\n(2) B\n(3) C", marks)) == """
    (1) by striking paragraph (2) and inserting the following:
        “(5) N”;
    (2) by redesignating paragraph (3) as paragraph (4);
    (3) by redesignating paragraph (1) as paragraph (3), and arranging the paragraphs in order; and
    (4) by inserting before paragraph (3) (as so redesignated) the following:
        “(1) L
        “(2) M”.
    """
}

const gapped = "(1) Alpha\n(2) Beta\n(7) Gamma\n(8) Delta"

test "an insertion before a gap leaves what's after it alone" {
  amended = marked(gapped, ["insert New after Beta"])
  shown = Review(amended)
  expect shown.affected.map(at => shown.lines[at].heading) == ["New"]
  expect text_of(amended) == """
    (1) by inserting after paragraph (2) the following:
        “(3) New”.
    """
}

test "an insertion after a gap takes the number of the provision that it displaces" {
  expect text_of(marked(gapped, ["insert New before Gamma"])) == """
    (1) by redesignating paragraphs (7) and (8) as paragraphs (8) and (9), respectively; and
    (2) by inserting after paragraph (2) the following:
        “(7) New”.
    """
}

test "a strike renumbers only as far as the next gap" {
  (mark, struck, next) = each(("strike Alpha", 1, 2), ("strike Gamma", 7, 8))
  expect text_of(marked(gapped, [mark])) == """
    (1) by striking paragraph ({struck}); and
    (2) by redesignating paragraph ({next}) as paragraph ({struck}).
    """
}

test "insertions that overfill a gap push only the provisions that they reach" {
  marks: List<Str> = ["insert First after Alpha", "insert Second after First"]
  expect text_of(marked("(1) Alpha\n(3) Beta\n(9) Gamma", marks)) == """
    (1) by redesignating paragraph (3) as paragraph (4); and
    (2) by inserting after paragraph (1) the following:
        “(2) First
        “(3) Second”.
    """
}

test "an excerpt starts where it did" {
  expect text_of(marked("(c) Alpha\n(d) Beta\n(e) Gamma", ["insert New before Alpha"])) == """
    (1) by redesignating subsections (c) through (e) as subsections (d) through (f), respectively; and
    (2) by inserting before subsection (d) (as so redesignated) the following:
        “(c) New”.
    """
}

test "a strike comes before its gap is closed" {
  expect text_of(marked(five, ["strike B", "strike C"])) == """
    (1) by striking paragraphs (2) and (3); and
    (2) by redesignating paragraphs (4) and (5) as paragraphs (2) and (3), respectively.
    """
}

test "a move within a list is one step" {
  expect text_of(marked(five, ["move A after D"]))
    == "(1) by simultaneously redesignating paragraph (1) as paragraph (4),"
      + " and paragraphs (2) through (4) as paragraphs (1) through (3), respectively,"
      + " and arranging the paragraphs in order."
}

test "a list is rearranged even if the provision that was moved keeps its designation" {
  expect text_of(marked("(1) A\n(2) B\n(3) C", ["strike A", "move B after C"])) == """
    (1) by striking paragraph (1); and
    (2) by redesignating paragraph (3) as paragraph (1), and arranging the paragraphs in order.
    """
}

test "a move to another parent is a transfer" {
  expect text_of(marked(nested, ["move One before Four"])).lines() == [
    "(1) in subsection (b), by redesignating paragraph (2) as paragraph (3);",
    "(2) by redesignating paragraph (1) of subsection (a) as paragraph (2) of subsection (b),"
      + " transferring it accordingly, and arranging the paragraphs of subsection (b) in order; and",
    "(3) in subsection (a), by redesignating paragraph (2) as paragraph (1).",
  ]
}

test "each level has its own instructions, and cites its parents as the law stands" {
  expect text_of(marked(nested, ["strike Deep", "strike One", "insert New before A"])) == """
    (1) in subsection (a)(2), by striking clause (i);
    (2) in subsection (a)(2), by redesignating clause (ii) as clause (i);
    (3) in subsection (a), by striking paragraph (1);
    (4) in subsection (a), by redesignating paragraph (2) as paragraph (1);
    (5) by redesignating subsections (a) through (c) as subsections (b) through (d), respectively; and
    (6) by inserting before subsection (b) (as so redesignated) the following:
        “(a) New”.
    """
}

test "an insertion can push a list past (z)" {
  law = sections.flat_law("subparagraph", List.filled_by(26, at => at + 1))
  expect instructions(marked(sections.outline_text(law), ["insert New after H24"]))[0]
    == "(1) by redesignating subparagraphs (Y) and (Z)"
      + " as subparagraphs (Z) and (AA), respectively; and"
}

test "each place has its ordinal" {
  expect [1, 3, 12, 19, 20, 21, 48, 80, 99, 100, 101, 112, 1023].map(ordinal).join(" ")
    == "first third twelfth nineteenth twentieth twenty-first forty-eighth eightieth ninety-ninth"
      + " 100th 101st 112th 1023rd"
}
