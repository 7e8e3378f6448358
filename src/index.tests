const section = """
  (a) A
    (1) A1
    (2) A2
      (i) A2i
    (3) A3
  (b) B
    (1) B1
      (A) B1A
        (i) B1Ai
  (c) C
    (1) C1
    (2) C2
    (7) C7
    (8) C8
  """

// Returns the headings of what these words name, with what's between in brackets.
fn named_by(words: Str, citing: Str) -> Text {
  existing = outline.parse(section)
  id = existing.provisions.find_where(each => each.heading == citing) else panic("no such heading")
  meaning = match Index.of(existing).read(references.find_all(words)[0], id) {
    :names(found) => found
    :not_in_outline => return "nothing"
    :backward => return "no range"
  }

  var headings = meaning.named.map(each => existing.provisions[each].heading)
  for ids in meaning.between {
    headings.push("[{ids.map(each => existing.provisions[each].heading).join(" ")}]")
  }

  headings.join(" ")
}

test "a path starts in a list that's under the citing provision, an ancestor or the section" {
  expect named_by("paragraph (1)", each("B", "B1", "B1Ai")) == "B1"
  expect named_by("subsections (a)(2)(i) and (b)", each("A", "B1Ai")) == "A2i B"
  expect named_by("clause (i)", "A2") == "A2i"
  expect named_by("clause (i)", each("A", "A1", "B1")) == "nothing"
}

test "a path that has a holder starts directly under it" {
  expect named_by("paragraphs (3) and (2)(i) of subsection (a)", "C1") == "A3 A2i"
  expect named_by("clause (i) of subparagraph (A) of subsection (b)(1)", "A") == "B1Ai"
  expect named_by("clause (i) of paragraph (1)", "B1A") == "nothing"
  expect named_by("subparagraph (i) of paragraph (2)", "A") == "nothing"
}

test "every path has to lead somewhere" {
  words = each(
    "paragraph (3)",
    "paragraph (9)",
    "paragraph (2A)",
    "paragraph (1)(A)",
    "paragraph (a)",
    "subsection (c)(1) or (2)",
    "paragraphs (2) through (1), and (9)",
  )
  expect named_by(words, "C") == "nothing"
}

test "\"through\" names what's there between its ends" {
  expect named_by("paragraphs (1) through (8)", "C") == "C1 C8 [C2 C7]"
  expect named_by("paragraphs (1), (2) through (7)", "C") == "C1 C2 C7 []"
  expect named_by("subsections (a)(2)(i) through (c)(2)", "C") == "A2i C2 [A3 B C1]"
}

test "a range has to run forward" {
  ends =
    each("(b) through (a)", "(a)(3) through (a)(1)", "(a) through (a)(2)", "(a)(2) through (a)")
  expect named_by("subsections {ends}", "C") == "no range"
}
