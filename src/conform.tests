import ./helpers { marked }
import ./sentences { Mention }

const section = """
  (a) A
    (1) A1
      (A) A1A
      (B) A1B
    (2) A2
    (3) A3
    (4) A4
  (b) B
    (1) B1
      (A) B1A
    (2) B2
  """

// Returns what the marks call for, when the provision that's headed `citing` has this text.
fn findings_for(citing: Str, text: Str, marks: [Str]) -> Findings {
  written = "{section}\n".replace(") {citing}\n", ") {citing}.—{text}\n")
  check(marked(written, marks, conforms: true))
}

// Returns the new words or the reason for the flag, for a text that has one reference.
fn outcome(citing: Str, text: Str, marks: [Str]) -> Text {
  summary(findings_for(citing, text, marks))
}

fn summary(found: Findings) -> Text {
  (found.edits.map(each => each.inserted) + found.flags.map(each => Text(each.reason.name))).join(
    "|"
  )
}

test "a reference that's still right is left alone" {
  expect outcome("A4", "paragraph (1)", ["insert M before A", "insert N after A1", "strike A1A"])
    == ""
  expect outcome("B", "paragraph (2) of section 5", ["strike B1"]) == ""

  // Both paths lead elsewhere now, but together they still lead to A1.
  marks: List<Str> = ["move A1 before B1", "move B before A"]
  expect outcome("B2", "paragraph (1) of subsection (a)", marks) == ""
}

test "only a reference's paths change, if that's enough" {
  expect outcome("B", "Paragraphs (1),(2)  OR (4) of subsection\u{a0}(a)", ["move A1 after A2"])
    == "Paragraphs (2),(1)  OR (4) of subsection\u{a0}(a)"
  expect outcome("B", "paragraph (1)(B) of subsection (a)", ["move A1 after A2", "strike A1A"])
    == "paragraph (2)(A) of subsection (a)"
  expect outcome("B", "subsection (a)(1)(B)", ["move A1B after B1A"]) == "subsection (b)(1)(B)"
}

test "a reference is read from where its provision ends up" {
  expect outcome("A4", "paragraph (1)", ["move A4 after B2"]) == "subsection (a)(1)"
  expect outcome("A4", "paragraph (1)", ["move A4 after B2", "move A1 after B2"]) == "paragraph (3)"
  expect outcome("A4", "paragraph (1) or (2)", ["move A4 after B2"]) == "no_words_fit"
}

test "a path after \"of\" keeps naming the same provision" {
  marks: List<Str> = ["move A1 after B2", "move A2 after A1"]
  expect outcome("B", "paragraph (2) of subsection (a)", marks) == "subsection (b)(4)"
  expect outcome("B", "paragraphs (1) and (2) of subsection (a)", marks) == "no_words_fit"
}

test "a full citation keeps the capitals, and replaces the whole phrase" {
  (words, new) = each(
    ("paragraphs (2) of this subsection", "subsection (b)(3)"),
    ("Paragraph (2) of subsection (a)", "Subsection (b)(3)"),
    ("PARAGRAPH (2)", "SUBSECTION (b)(3)"),
  )
  expect outcome("A", words, ["move A2 after B2"]) == new
}

test "a full citation doesn't fit if the words after it would be read as part of it" {
  text = "paragraph (2) of this subsection" + each(", and (1) the State", " of the Act")
  expect outcome("A", text, ["move A2 after B2"]) == "no_words_fit"
  expect outcome("A", text, ["strike A1"]) == "paragraph (1) of this subsection"
}

test "a full citation doesn't fit if the words after it would leave it unclear" {
  (words, rest) = each(
    ("paragraph (2)", " or subsection (b) of section 6"),
    ("paragraph (2) of subsection (a)", " or subsection (b) of section 6"),
    ("paragraph (2) of this subsection", " (relating to fees), and (1) the State"),
  )
  expect outcome("A", words + rest, ["move A2 after B2"]) == "no_words_fit"
  expect outcome("A", words + rest, ["strike A1"]) == words.replace("(2)", "(1)")
}

test "a provision that's moved out of a struck one can still be cited" {
  words = each("subsection (a)(2)", "paragraph (2) of subsection (a)")
  expect outcome("B", words, ["move A2 after B2", "strike A"]) == "subsection (a)(3)"
}

test "a range has to keep exactly its provisions" {
  (mark, expected) = each(
    ("move A2 after A3", ""),
    ("strike A1A", ""),
    ("insert N after A4", ""),
    ("insert N before A1", "paragraphs (2) through (5)"),
    ("insert N after A2", "no_words_fit"),
    ("move A2 after B2", "no_words_fit"),
    ("move A1 after A2", "no_words_fit"),
    ("strike A2", "struck"),
  )
  expect outcome("A", "paragraphs (1) through (4)", [mark]) == expected
}

test "a range that changes inside is flagged, even if its ends keep their designations" {
  words = "paragraphs (1) through (3)"
  expect outcome("A", words, ["move A2 after A4", "move A4 after A1"]) == "no_words_fit"
  expect outcome("A", words, ["strike A2", "insert N after A2"]) == "struck"
}

test "a range is never written backward" {
  expect outcome("A", "paragraphs (1) through (2)", ["move A1 after A2"]) == "no_words_fit"
  expect outcome("A", "paragraphs (2) through (1)", []) == "backward"
}

test "a range that repeats the level's name is amended or flagged as one, however many paths it has" {
  (words, mark, expected) = each(
    ("paragraph (1) to paragraph (2) to paragraph (4)", "insert N after A3", "no_words_fit"),
    (
      "paragraphs (1) and (2)–paragraph (4)",
      "insert N after A1",
      "paragraphs (1) and (3)|paragraph (5)",
    ),
    ("paragraph (1) through paragraphs (2) and (4)", "strike A4", "struck"),
    ("paragraph (2) through paragraph (9)", "insert N before A1", "not_in_outline"),
    ("subsection (a)(4) through subsection (b)(2)", "insert N before B1", "no_words_fit"),
    ("paragraph (2) through paragraph (4)", "move A4 before B1", "subsection (b)(1)"),
  )
  expect outcome("A", words, [mark]) == expected
}

test "two references aren't a range if other words part them, or their levels differ" {
  words = each(" and to paragraph (4)", " through such paragraph (4)", " to subsection (a)(4)")
  expect findings_for("A", "paragraph (2){words}", ["insert N after A2"]).flags.is_empty()
}

test "a reference is flagged if it names what's gone, or was never there" {
  expect outcome("B", "subsection (a)(1)(A)", [each("strike A1A", "strike A")]) == "struck"
  expect outcome("A", "paragraph (2)", ["move A2 after B1", "strike B"]) == "struck"
  expect outcome("B", "paragraph (2) or (3)", ["insert N before B1"]) == "not_in_outline"
}

test "\"this\" and a level's name are flagged as written, unless they're part of a reference" {
  text = "THIS\u{a0}PARAGRAPH's terms; subsection (b) of this subsection; this subsection (b);"
    + " this subsection (as amended); this section; this subparagraph; this clause; these paragraphs;"
    + " this, paragraph; Mathis paragraph; this subsectional plan; the rest of this Subsection"
  found = findings_for("A1A", text, ["move A1A after B1A"])
  expect found.edits.is_empty()
  expect found.flags.map(each => each.words)
    == ["THIS\u{a0}PARAGRAPH", "this subsection", "this Subsection"]
}

test "\"this subsection\" is flagged if a parent's move takes it to another" {
  expect outcome("A1A", "this subsection, this paragraph", ["move A1 after B1"]) == "displaced"
}

test "\"of this paragraph\" goes once there's no paragraph, even if the paths are still right" {
  (words, expected) = each(
    ("subparagraph (B) of this paragraph", "subsection (b)(B)"),
    ("subparagraphs (A) and (B) of this paragraph", "no_words_fit"),
    ("subparagraph (A) to subparagraphs (A) and (B) of this paragraph", "no_words_fit"),
    ("subparagraph (B) of this subsection", ""),
    ("subparagraph (B) of this clause", ""),
  )
  text = "(a) A\n (1) A1\n  (A) First.—{words}\n  (B) Second\n(b) B\n (A) Third"
  marks: List<Str> = ["move First before Third", "move Second before Third"]
  expect summary(check(marked(text, marks, conforms: true))) == expected
}

test "the references in a struck provision go with it" {
  text = "subsection (b) and paragraph (9)"
  expect outcome("A1A", text, ["insert N before B", each("strike A1A", "strike A")]) == ""
}

test "the places are counted as the earlier edits leave the line, and within longer words" {
  text = "subparagraph (1), paragraph (1)(A), paragraph (1), paragraph (2), Paragraph (1)"
  edits = findings_for("A", text, ["insert N before A1"]).edits
  expect edits.map(each => "{each.struck} {each.appearance else 0}")
    == ["paragraph (1)(A) 0", "paragraph (1) 2", "paragraph (2) 3", "Paragraph (1) 0"]
}

test "in any sentence, just the references that are clear get instructions" (
  mentions: List<Mention>,
  is_moved: Bool,
) {
  (edits, flags) = sentences.findings(mentions, is_moved)
  var marks: List<Str> = ["insert N before A1"]
  if is_moved { marks.extend(["insert M after A2", "move A2 after B2"]) }
  found = findings_for("A4", sentences.text_of(mentions), marks)
  expect found.edits.map(each => (each.struck, each.inserted)) == edits
  expect found.flags.map(each => (each.words, Text(each.reason.name))) == flags
}
