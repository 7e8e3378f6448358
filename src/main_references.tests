// What the program prints and flags with --conform.
import ./helpers { section_9, with_scope }
import ./main { edits_after, flags, printed_after }

with main

fn with_delta(text: Str) -> Text { "(1) Alpha\n(2) Beta\n(3) Gamma\n(4) Delta.—{text}\n" }

// The keys that insert a paragraph before Alpha.
const new_first = "alpha\rbNew\r"

const no_words_fit = "can't be reworded to name the same provisions"

// Marks that change what a reference names

test "without --conform, no reference is amended or flagged" {
  text = section_9() + each("", "(d) Other.—See paragraph (9).")
  expect printed_after("filing\raFees\r", text) == """
    (1) in subsection (b), by redesignating paragraphs (2) and (3) as paragraphs (3) and (4), respectively; and
    (2) in subsection (b), by inserting after paragraph (1) the following:
        “(2) Fees”.
    """
  expect flags().is_empty()
}

const flags_for_contents: List<Text> = [
  "in subsection (a), “subsection (b)(2)” names what is struck",
  "in subsection (b)(3), “Paragraph (2)” names what is struck",
  "in subsection (c)(1), “paragraph (2) of subsection (b)” names what is struck",
]

test "references to a struck provision are flagged on standard error" {
  expect printed_after("contents\rs\x1acontents\rs", section_9(), conforms: true) == """
    (1) in subsection (b), in the matter preceding paragraph (1), by striking “paragraph (3)” and inserting “paragraph (2)”;
    (2) in subsection (b), by striking paragraph (2); and
    (3) in subsection (b), by redesignating paragraph (3) as paragraph (2).
    """
  expect flags() == flags_for_contents
}

test "references to a replaced provision are flagged as naming what is struck" {
  expect printed_after("contents\rscontents\raMaps\r", section_9(), conforms: true) == """
    (1) in subsection (b), by striking paragraph (2) and inserting the following:
        “(2) Maps”.
    """
  expect flags() == flags_for_contents
}

test "references are conformed around a provision that's replaced by two" {
  keys = "contents\rscontents\raMaps\rmaps\raFees\r"
  expect printed_after(keys, section_9(), conforms: true) == """
    (1) in subsection (b), in the matter preceding paragraph (1), by striking “paragraph (3)” and inserting “paragraph (4)”;
    (2) in subsection (b), by redesignating paragraph (3) as paragraph (4); and
    (3) in subsection (b), by striking paragraph (2) and inserting the following:
        “(2) Maps
        “(3) Fees”.
    """
  expect flags() == flags_for_contents
}

test "references to and from a transferred provision become full citations" {
  expect printed_after("waiver\rmaudits\ra", section_9(), conforms: true) == """
    (1) in subsection (b), in the matter preceding paragraph (1), by striking “paragraph (3)” and inserting “subsection (c)(3)”;
    (2) in subsection (b)(3), by striking “Paragraph (2)” and inserting “Subsection (b)(2)”; and
    (3) by redesignating paragraph (3) of subsection (b) as paragraph (3) of subsection (c), transferring it accordingly, and arranging the paragraphs of subsection (c) in order.
    """
  expect flags().is_empty()
}

test "references that are struck or still right get no instruction" {
  expect printed_after("program\rs", section_9(), conforms: true) == """
    (1) in subsection (c)(1), by striking “paragraph (2) of subsection (b)” and inserting “paragraph (2) of subsection (a)”;
    (2) by striking subsection (a); and
    (3) by redesignating subsections (b) and (c) as subsections (a) and (b), respectively.
    """
  expect flags().is_empty()
}

// Words that appear more than once

test "words that appear more than once at that step are struck by their place" {
  text = with_delta("Apply paragraph (1), then paragraph (2), then paragraph (1) of this section.")
  expect printed_after(new_first, text, conforms: true) == """
    (1) in paragraph (4), by striking “paragraph (1)” the first place it appears and inserting “paragraph (2)”;
    (2) in paragraph (4), by striking “paragraph (2)” the second place it appears and inserting “paragraph (3)”;
    (3) in paragraph (4), by striking “paragraph (1) of this section” and inserting “paragraph (2) of this section”;
    (4) by redesignating paragraphs (1) through (4) as paragraphs (2) through (5), respectively; and
    (5) by inserting before paragraph (2) (as so redesignated) the following:
        “(1) New”.
    """
  expect flags().is_empty()
}

test "a place is counted whatever the kind or number of its spaces" {
  space = each("\u{a0}", "\u{2009}", "\u{202f}", "  ")
  text = "Despite paragraph{space}(2) of section 5 and paragraph (2) of section 6,"
    + " paragraph (2) applies."
  expect edits_after("filing\rbFees\r", with_scope(text)) == """
    (1) in subsection (a)(1), by striking “paragraph (2)” the third place it appears and inserting “paragraph (3)”;
    """
  expect flags().is_empty()
}

test "a place that an earlier edit made is counted, and words are quoted with their own spaces" {
  text = "Paragraph (1) yields to paragraph\u{a0}(2) and to paragraph (3)."
  expect edits_after("filing\rbFees\r", with_scope(text)) == """
    (1) in subsection (a)(1), by striking “paragraph\u{a0}(2)” and inserting “paragraph\u{a0}(3)”;
    (2) in subsection (a)(1), by striking “paragraph (3)” the second place it appears and inserting “paragraph (4)”;
    """
  expect flags().is_empty()
}

test "places are counted in the heading and the text together, but not where the space is missing" {
  text = with_scope("Despite paragraph(2), see paragraph (2).")
    .replace("Scope", "Exceptions to paragraph (2)")
  expect edits_after("filing\rbFees\r", text) == """
    (1) in subsection (a)(1), by striking “paragraph (2)” the first place it appears and inserting “paragraph (3)”;
    (2) in subsection (a)(1), by striking “paragraph (2)” and inserting “paragraph (3)”;
    """
  expect flags().is_empty()
}

// Lists and ranges of paths

const range_and_list = "See paragraphs (1) through (3), and paragraph (1), (2), or (3)."

test "a range and a list are each reworded whole" {
  expect edits_after(new_first, with_delta(range_and_list)) == """
    (1) in paragraph (4), by striking “paragraphs (1) through (3)” and inserting “paragraphs (2) through (4)”;
    (2) in paragraph (4), by striking “paragraph (1), (2), or (3)” and inserting “paragraph (2), (3), or (4)”;
    """
  expect flags().is_empty()
}

test "a range that would take in a new provision is flagged" {
  expect printed_after("alpha\raNew\r", with_delta(range_and_list), conforms: true) == """
    (1) in paragraph (4), by striking “paragraph (1), (2), or (3)” and inserting “paragraph (1), (3), or (4)”;
    (2) by redesignating paragraphs (2) through (4) as paragraphs (3) through (5), respectively; and
    (3) by inserting after paragraph (1) the following:
        “(2) New”.
    """
  expect flags() == [
    "in paragraph (4), “paragraphs (1) through (3)” can't be reworded to name the same provisions",
  ]
}

const other_links =
  "Neither paragraph (1) nor (2) limits paragraphs (1) to (3), inclusive, or paragraphs (2)–(3)."

test "paths that are joined by \"nor\", \"to\" or a dash are all renumbered" {
  expect edits_after(new_first, with_delta(other_links)) == """
    (1) in paragraph (4), by striking “paragraph (1) nor (2)” and inserting “paragraph (2) nor (3)”;
    (2) in paragraph (4), by striking “paragraphs (1) to (3)” and inserting “paragraphs (2) to (4)”;
    (3) in paragraph (4), by striking “paragraphs (2)–(3)” and inserting “paragraphs (3)–(4)”;
    """
  expect flags().is_empty()
}

test "a range with \"to\" is flagged if it would take in a new provision" {
  expect printed_after("alpha\raNew\r", with_delta(other_links), conforms: true) == """
    (1) in paragraph (4), by striking “paragraph (1) nor (2)” and inserting “paragraph (1) nor (3)”;
    (2) in paragraph (4), by striking “paragraphs (2)–(3)” and inserting “paragraphs (3)–(4)”;
    (3) by redesignating paragraphs (2) through (4) as paragraphs (3) through (5), respectively; and
    (4) by inserting after paragraph (1) the following:
        “(2) New”.
    """
  expect flags()
    == ["in paragraph (4), “paragraphs (1) to (3)” can't be reworded to name the same provisions"]
}

// Ranges that repeat the level's name

test "a range that repeats the level's name is flagged whole if it would name other provisions" {
  (keys, reason) = each(
    ("waiver\rmfiling\rb", no_words_fit),
    ("maps\raFees\r", no_words_fit),
    ("maps\rmaudits\ra", no_words_fit),
    ("waiver\rmaudits\ra", no_words_fit),
    ("maps\rs", "names what is struck"),
    ("filing\rs", "names what is struck"),
    ("maps\rsmaps\raFees\r", "names what is struck"),
  )
  text = "The rules in paragraph (2) through paragraph (4) apply."
  expect edits_after(keys, with_scope(text)).is_empty()
  expect flags() == ["in subsection (a)(1), “paragraph (2) through paragraph (4)” {reason}"]
}

test "a range that's backward or not in the outline is flagged as that, even if it names what's struck" {
  text =
    "See paragraph (4) through paragraph (2); and paragraph (3) to paragraph (2) to paragraph (9)."
  expect edits_after("filing\rs", with_scope(text)).is_empty()
  expect flags() == [
    "in subsection (a)(1), “paragraph (4) through paragraph (2)” has a \"through\" that doesn't run forward",
    "in subsection (a)(1), “paragraph (3) to paragraph (2) to paragraph (9)” names what is not in the outline",
  ]
}

test "a full citation may give the references on either side of \"to\" the same level" {
  text = "Amounts move from paragraph (4) to subsection (b)."
  expect edits_after("waiver\rmaudits\ra", with_scope(text)) == """
    (1) in subsection (a)(1), by striking “paragraph (4)” and inserting “subsection (b)(2)”; and
    """
  expect flags().is_empty()
}

const from_and_to = "The rules from paragraph (2) to paragraph (4) of this subsection apply."

test "each end of a range is amended if it would name the same provisions" {
  expect edits_after("filing\rbFees\r", with_scope(from_and_to)) == """
    (1) in subsection (a)(1), by striking “paragraph (2)” and inserting “paragraph (3)”;
    (2) in subsection (a)(1), by striking “paragraph (4) of this subsection” and inserting “paragraph (5) of this subsection”;
    """
  expect flags().is_empty()
}

test "a range's flag quotes its last end's \"of\"" {
  expect edits_after("maps\raFees\r", with_scope(from_and_to)).is_empty()
  expect flags()
    == ["in subsection (a)(1), “paragraph (2) to paragraph (4) of this subsection” {no_words_fit}"]
}

test "a range has to run forward, and an unclear reference isn't one of its ends" {
  text = "See paragraph (4) through paragraph (2)."
    + " See paragraph (2) through paragraph (4) of section 5."
  expect edits_after("", with_scope(text)).is_empty()
  expect flags() == [
    "in subsection (a)(1), “paragraph (4) through paragraph (2)” has a \"through\" that doesn't run forward",
    "in subsection (a)(1), “paragraph (2)” is followed by words that leave it unclear",
  ]
}

// Unclear references

// Returns the flags that these references get for what comes after them in Delta's text.
fn unclear(quoted: [Str]) -> List<Text> {
  quoted.map(words => "in paragraph (4), “{words}” is followed by words that leave it unclear")
}

test "a reference that can't be read is flagged, with or without marks" {
  text = with_delta("Give notice under paragraph (1) of the decision, subject to paragraph (9).")
  if each(false, true) {
    expect printed_after("", text, conforms: true).is_empty()
  } else {
    expect printed_after(new_first, text, conforms: true) == """
      (1) by redesignating paragraphs (1) through (4) as paragraphs (2) through (5), respectively; and
      (2) by inserting before paragraph (2) (as so redesignated) the following:
          “(1) New”.
      """
  }

  expect flags() == [
    "in paragraph (4), “paragraph (1)” is followed by an \"of\" that leaves it unclear",
    "in paragraph (4), “paragraph (9)” names what is not in the outline",
  ]
}

test "a paragraph that may be another section's is flagged and left alone" {
  (text, quoted) = each(
    ("Section 45(b) applies without regard to paragraph (2) thereof.", "paragraph (2)"),
    ("See paragraph (1) or paragraph (2) of section 5.", "paragraph (1)"),
    ("See paragraph (1) or (2), as applicable, of section 5.", "paragraph (1) or (2)"),
    ("See paragraph (1) (relating to fees) of section 5.", "paragraph (1)"),
  )
  expect edits_after(new_first, with_delta(text)).is_empty() and flags() == unclear([quoted])
}

test "\"thereof\" flags just its own reference, with or without marks" {
  text = "Section 45(b) applies without regard to paragraph (2) thereof, subject to paragraph (3)."
  if each(false, true) {
    expect printed_after("", with_delta(text), conforms: true).is_empty()
  } else {
    expect edits_after(new_first, with_delta(text))
      == "(1) in paragraph (4), by striking “paragraph (3)” and inserting “paragraph (4)”;"
  }

  expect flags() == unclear(["paragraph (2)"])
}

test "each reference of a series may share the last one's \"of\"" {
  text = "See paragraph (1), paragraph (2), or paragraph (3) of section 5(b)."
  expect edits_after(new_first, with_delta(text)).is_empty()
  expect flags() == unclear(["paragraph (1)", "paragraph (2)"])
}

test "a reference shares no later \"of\" if it has its own, or names another level" {
  text = "See paragraph (1) of this section or paragraph (2) of section 5,"
    + " and paragraph (3) or subsection (b) of section 6."
  expect edits_after(new_first, with_delta(text)) == """
    (1) in paragraph (4), by striking “paragraph (1) of this section” and inserting “paragraph (2) of this section”;
    (2) in paragraph (4), by striking “paragraph (3)” and inserting “paragraph (4)”;
    """
  expect flags().is_empty()
}

test "a reference is flagged if an aside parts it from an \"of\"" {
  text = "See paragraph (1) or (2), as applicable, of section 5,"
    + " and paragraph (3) (relating to section 7(a)) of such section."
  expect edits_after(new_first, with_delta(text)).is_empty()
  expect flags() == unclear(["paragraph (1) or (2)", "paragraph (3)"])
}

test "a reference is flagged if an aside parts it from a further path" {
  text = "See paragraphs (1) (relating to fees), (2) (relating to maps), and (3)."
  expect edits_after(new_first, with_delta(text)).is_empty()
  expect flags() == unclear(["paragraphs (1)"])
}

test "an aside is harmless if no \"of\" or path follows it" {
  text = "Under paragraph (1), the Secretary, after notice, shall apply paragraph (3) (relating to fees)."
  expect edits_after(new_first, with_delta(text)) == """
    (1) in paragraph (4), by striking “paragraph (1)” and inserting “paragraph (2)”;
    (2) in paragraph (4), by striking “paragraph (3)” and inserting “paragraph (4)”;
    """
  expect flags().is_empty()
}

// "This subsection" and the like

const purposes =
  "For purposes of this subsection, this paragraph and paragraph (3) of this subsection"
    + " apply under this section."

test "\"this subsection\" is flagged if its paragraph moves to another" {
  expect edits_after("scope\rmaudits\ra", with_scope(purposes)) == """
    (1) in subsection (a)(1), by striking “paragraph (3) of this subsection” and inserting “subsection (a)(2)”;
    """
  expect flags()
    == ["in subsection (a)(1), “this subsection” would no longer name the same provision"]
}

test "\"this subsection\" isn't flagged if its paragraph stays in the subsection, or is struck" {
  _ = edits_after(each("scope\rmwaiver\ra", "scope\rs", "grants\rbNew\r"), with_scope(purposes))
  expect flags().is_empty()
}

test "a reference doesn't keep \"of this paragraph\" where there's no paragraph" {
  text = """
    (a) Grants
        (1) Scope
            (A) General.—See subparagraph (B) of this paragraph. This paragraph expires in 2030.
            (B) Limit
    (b) Oversight
        (A) Audits
    """
  expect edits_after("general\rmaudits\ralimit\rmgeneral\ra", text) == """
    (1) in subsection (a)(1)(A), by striking “subparagraph (B) of this paragraph” and inserting “subsection (b)(C)”; and
    """
  expect flags()
    == ["in subsection (a)(1)(A), “This paragraph” would no longer name the same provision"]
}
