import random
import ./clerk { Law }
import ./drafter { Mark }
import ./helpers { draft_of, make, marked }
import ./proofreader { Section }
import ./review { Review }
import ./sections

const five = "(1) A\n(2) B\n(3) C\n(4) D\n(5) E"

const nested = """
  (a) A
    (1) One
    (2) Two
      (i) Deep
      (ii) Deeper
  (b) B
    (1) Three
    (2) Four
  (c) C
  """

fn text_of(amended: Draft) -> Text { instructions(amended).join("\n") }

test "with no marks there are no instructions" { expect instructions(draft_of(nested)).is_empty() }

test "an insertion makes room first" {
  expect text_of(marked(five, ["insert New before C"])) == """
    (1) by redesignating paragraphs (3) through (5) as paragraphs (4) through (6), respectively; and
    (2) by inserting after paragraph (2) the following:
        “(3) New”.
    """
}

test "insertions at the start cite the provision after them" {
  expect text_of(marked("(a) A", ["insert Second before A", "insert First before Second"])) == """
    (1) by redesignating subsection (a) as subsection (c); and
    (2) by inserting before subsection (c) (as so redesignated) the following:
        “(a) First
        “(b) Second”.
    """
}

test "an insertion into a list that was emptied has no neighbor to cite" {
  amended = marked("(a) A", ["insert New after A", "move A after New", "strike A"])
  expect text_of(amended) == """
    (1) by striking subsection (a); and
    (2) by adding at the end the following:
        “(a) New”.
    """
}

test "insertions on both sides of a gap cite only what's there by then" {
  // A and B are moved before they're struck, so that they aren't replaced.
  marks: List<Str> = [
    "insert M after A", "move A after M", "strike A", "insert N after B", "move B after N",
    "strike B",
  ]
  expect text_of(marked("(1) A\n(5) B\n(6) C", marks)) == """
    (1) by striking paragraph (1);
    (2) by striking paragraph (5);
    (3) by inserting before paragraph (6) the following:
        “(1) M”; and
    (4) by inserting after paragraph (1) (as so inserted) the following:
        “(5) N”.
    """
}

test "a replacement cites no neighbor, and needs none" {
  expect text_of(marked("(a) A", ["strike A", "insert New after A"])) == """
    (1) by striking subsection (a) and inserting the following:
        “(a) New”.
    """
}

test "there may be one on each side of a gap" {
  marks: List<Str> = ["strike A", "insert M after A", "strike B", "insert N after B"]
  expect text_of(marked("(1) A\n(5) B\n(6) C", marks)) == """
    (1) by striking paragraph (1) and inserting the following:
        “(1) M”; and
    (2) by striking paragraph (5) and inserting the following:
        “(5) N”.
    """
}

test "an insertion at the start of a list goes before a replacement that's been made" {
  marks: List<Str> = ["insert M after A", "move A after C", "strike B", "insert N after B"]
  expect text_of(marked("(1) A\n(5) B\n(6) C", marks)) == """
    (1) by striking paragraph (5) and inserting the following:
        “(5) N”;
    (2) by redesignating paragraph (1) as paragraph (7), and arranging the paragraphs in order; and
    (3) by inserting before paragraph (5) (as so inserted) the following:
        “(1) M”.
    """
}

test "a list is arranged if a provision is moved past a replacement" {
  marks: List<Str> = [
    "strike B", "insert N after B", "move C before B", "insert L before A", "insert M before A",
  ]
  expect text_of(marked("(1) A\n(2) B\n(3) C", marks)) == """
    (1) by striking paragraph (2) and inserting the following:
        “(5) N”;
    (2) by redesignating paragraph (3) as paragraph (4);
    (3) by redesignating paragraph (1) as paragraph (3), and arranging the paragraphs in order; and
    (4) by inserting before paragraph (3) (as so redesignated) the following:
        “(1) L
        “(2) M”.
    """
}

const gapped = "(1) Alpha\n(2) Beta\n(7) Gamma\n(8) Delta"

test "an insertion before a gap leaves what's after it alone" {
  amended = marked(gapped, ["insert New after Beta"])
  shown = Review(amended)
  expect shown.affected.map(at => shown.lines[at].heading) == ["New"]
  expect text_of(amended) == """
    (1) by inserting after paragraph (2) the following:
        “(3) New”.
    """
}

test "an insertion after a gap takes the number of the provision that it displaces" {
  expect text_of(marked(gapped, ["insert New before Gamma"])) == """
    (1) by redesignating paragraphs (7) and (8) as paragraphs (8) and (9), respectively; and
    (2) by inserting after paragraph (2) the following:
        “(7) New”.
    """
}

test "a strike renumbers only as far as the next gap" {
  (mark, struck, next) = each(("strike Alpha", 1, 2), ("strike Gamma", 7, 8))
  expect text_of(marked(gapped, [mark])) == """
    (1) by striking paragraph ({struck}); and
    (2) by redesignating paragraph ({next}) as paragraph ({struck}).
    """
}

test "insertions that overfill a gap push only the provisions that they reach" {
  marks: List<Str> = ["insert First after Alpha", "insert Second after First"]
  expect text_of(marked("(1) Alpha\n(3) Beta\n(9) Gamma", marks)) == """
    (1) by redesignating paragraph (3) as paragraph (4); and
    (2) by inserting after paragraph (1) the following:
        “(2) First
        “(3) Second”.
    """
}

test "an excerpt starts where it did" {
  expect text_of(marked("(c) Alpha\n(d) Beta\n(e) Gamma", ["insert New before Alpha"])) == """
    (1) by redesignating subsections (c) through (e) as subsections (d) through (f), respectively; and
    (2) by inserting before subsection (d) (as so redesignated) the following:
        “(c) New”.
    """
}

test "a strike comes before its gap is closed" {
  expect text_of(marked(five, ["strike B", "strike C"])) == """
    (1) by striking paragraphs (2) and (3); and
    (2) by redesignating paragraphs (4) and (5) as paragraphs (2) and (3), respectively.
    """
}

test "a move within a list is one step" {
  expect text_of(marked(five, ["move A after D"]))
    == "(1) by simultaneously redesignating paragraph (1) as paragraph (4),"
      + " and paragraphs (2) through (4) as paragraphs (1) through (3), respectively,"
      + " and arranging the paragraphs in order."
}

test "a list is rearranged even if the provision that was moved keeps its designation" {
  expect text_of(marked("(1) A\n(2) B\n(3) C", ["strike A", "move B after C"])) == """
    (1) by striking paragraph (1); and
    (2) by redesignating paragraph (3) as paragraph (1), and arranging the paragraphs in order.
    """
}

test "a move to another parent is a transfer" {
  expect text_of(marked(nested, ["move One before Four"])).lines() == [
    "(1) in subsection (b), by redesignating paragraph (2) as paragraph (3);",
    "(2) by redesignating paragraph (1) of subsection (a) as paragraph (2) of subsection (b),"
      + " transferring it accordingly, and arranging the paragraphs of subsection (b) in order; and",
    "(3) in subsection (a), by redesignating paragraph (2) as paragraph (1).",
  ]
}

test "each level has its own instructions, and cites its parents as the law stands" {
  expect text_of(marked(nested, ["strike Deep", "strike One", "insert New before A"])) == """
    (1) in subsection (a)(2), by striking clause (i);
    (2) in subsection (a)(2), by redesignating clause (ii) as clause (i);
    (3) in subsection (a), by striking paragraph (1);
    (4) in subsection (a), by redesignating paragraph (2) as paragraph (1);
    (5) by redesignating subsections (a) through (c) as subsections (b) through (d), respectively; and
    (6) by inserting before subsection (b) (as so redesignated) the following:
        “(a) New”.
    """
}

// Makes a mark on the draft and on the intended law, which have to agree on whether it's allowed.
fn mark_both(edit amended: Draft, edit intended: Law, mark: Mark) {
  if drafter.make(edit intended, mark) {
    make(edit amended, mark)
  } else {
    expect make(edit amended, mark) fails _
  }
}

// The review has the same paths and headings as the law has, before and after, and lists all that
// differ.
fn expect_shown(shown: Review, before: [(Text, Text)], after: [(Text, Text)]) {
  olds = shown.lines.filter_map(line => line.old_path.map(path => (path, line.heading)))
  expect olds.sorted() == before.sorted()
  expect shown.lines.filter_map(line => line.new_path.map(path => (path, line.heading))) == after
  for at, line in shown.lines {
    expect line.old_path == line.new_path or shown.affected.has(at)
  }
}

// Has the clerk carry out the draft's instructions on the law.
fn expect_carried_out(law: Law, amended: Draft, take intended: Law) {
  shown = Review(amended)
  var enacted = copy law
  enacted.carry_out(shown.instructions)
  expect_shown(shown, law.listing(), enacted.listing())
  drafter.expect_no_needless_change(law, intended, enacted)
  drafter.expect_replaced(law, intended, enacted)
  drafter.renumber(edit intended, law)
  expect enacted.listing() == intended.listing()
}

fn expect_amended(law: Law, marks: Int, edit rng: random.Rng) {
  var intended = copy law, amended = draft_of(sections.outline_text(law))
  for _ in 0..marks {
    mark = drafter.random_mark(intended, edit rng)
    mark_both(edit amended, edit intended, mark)
  }

  expect_carried_out(law, amended, intended)
}

// Tries every series of up to `marks` more marks.
fn expect_all_amended(law: Law, amended: Draft, intended: Law, marks: Int) {
  expect_carried_out(law, amended, intended)
  if marks == 0 { return }
  for mark in drafter.all_marks(intended) {
    var next_draft = copy amended, next_law = copy intended
    mark_both(edit next_draft, edit next_law, mark)
    expect_all_amended(law, next_draft, next_law, marks - 1)
  }
}

type MarkCount = Int where 1 <= it <= 16

test "a clerk who follows the words ends with the intended section" (
  seed: u64,
  marks: MarkCount,
  has_gaps: Bool,
) {
  var rng = random.new(seed)
  expect_amended(sections.sample_law(if has_gaps { 2 } else { 1 }), marks, edit rng)
}

test "so does one whose section has any levels, in any shape" (
  seed: u64,
  marks: MarkCount,
  has_gaps: Bool,
) {
  var rng = random.new(seed)
  expect_amended(sections.random_law(has_gaps, edit rng), marks, edit rng)
}

test "so does one whose section starts at each level, and has all that are below it" {
  top = each(0..7)
  var rng = random.new(u64(top))
  for _ in 0..5 { expect_amended(sections.ladder(top), 12, edit rng) }
}

test "so does one whose list runs past (z), or past (zz)" {
  level = each(clerk.level_names)
  size = each(26, 27, 53)
  var rng = random.new(u64(size))
  expect_amended(sections.flat_law(level, List.filled_by(size, at => at + 1)), 8, edit rng)
}

test "so does one who's given any two marks on a small section" {
  law = each(
    sections.ladder(5),
    sections.flat_law("subsection", [3, 4, 5]),
    sections.flat_law("paragraph", [1, 2, 7, 8, 10]),
  )
  expect_all_amended(law, draft_of(sections.outline_text(law)), law, 2)
}

test "so does one who's given replacements, among other marks that get in their way" (
  seed: u64,
  marks: MarkCount,
) {
  var rng = random.new(seed)
  for law in [
    sections.sample_law(1),
    sections.flat_law("paragraph", [1, 2, 3, 4, 5, 6]),
    sections.flat_law("paragraph", [2, 3, 5, 6, 7, 11]),
    sections.random_law(true, edit rng),
  ] {
    var intended = copy law, amended = draft_of(sections.outline_text(law))
    for _ in 0..marks {
      mark_both(edit amended, edit intended, drafter.replacing_mark(intended, edit rng))
      expect_carried_out(law, amended, intended)
    }
  }
}

test "so does one who's given a replacement and any two more marks" {
  law = sections.flat_law("paragraph", each([1, 2, 3], [1, 3, 4]))
  heading = each("H1", "H2", "H3")
  var intended = copy law, amended = draft_of(sections.outline_text(law))
  for mark in [Mark.strike(heading), :insert("New", true, heading)] {
    mark_both(edit amended, edit intended, mark)
  }

  expect_all_amended(law, amended, intended, 2)
}

test "an insertion can push a list past (z)" {
  law = sections.flat_law("subparagraph", List.filled_by(26, at => at + 1))
  expect instructions(marked(sections.outline_text(law), ["insert New after H24"]))[0]
    == "(1) by redesignating subparagraphs (Y) and (Z)"
      + " as subparagraphs (Z) and (AA), respectively; and"
}

test "each place has its ordinal" {
  expect [1, 3, 12, 19, 20, 21, 48, 80, 99, 100, 101, 112, 1023].map(ordinal).join(" ")
    == "first third twelfth nineteenth twentieth twenty-first forty-eighth eightieth ninety-ninth"
      + " 100th 101st 112th 1023rd"
}

// Returns the instructions without their numbers and their final punctuation, which it checks.
fn sentences_of(worded: [Text]) -> List<Text> {
  List.filled_by(worded.size, at => {
    ending = match worded.size - at {
      1 => "."
      2 => "; and"
      else => ";"
    }

    expect worded[at].starts_with("({at + 1}) ") and worded[at].ends_with(ending)
    Text(worded[at].trim_prefix("({at + 1}) ").trim_suffix(ending))
  })
}

// Returns up to this many marks, each of which makes sense after those before it.
fn random_marks(law: Law, count: Int, edit rng: random.Rng) -> List<Mark> {
  var intended = copy law, marks = List<Mark>()
  for _ in 0..count {
    mark = drafter.random_mark(intended, edit rng)
    if drafter.make(edit intended, mark) { marks.push(mark) }
  }

  marks
}

fn expect_conformed(law: Law, marks: [Mark], edit rng: random.Rng) {
  before = Section(law)
  texts = before.random_texts(edit rng)
  var plain = draft_of(sections.outline_text(law))
  var amended = draft_of(before.outline_text(texts, edit rng), conforms: true)
  for mark in marks {
    make(edit plain, mark)
    make(edit amended, mark)
  }

  // The other instructions come last, just as they are without --conform.
  shown = Review(amended)
  (sentences, others) = (sentences_of(shown.instructions), instructions(plain))
  edit_count = sentences.size - others.size
  expect sentences[edit_count..] == sentences_of(others)

  var new_texts = copy texts, enacted = copy law
  edited = sentences[..edit_count].map(sentence => before.follow(sentence, edit new_texts))
  enacted.carry_out(others)
  after = Section(enacted)

  var flags = List<Text>(), changed = List<Size>()
  for id, phrases in texts {
    new_phrases = new_texts.get(id) else panic("each has a text")
    expect new_phrases.size == phrases.size and (after.has(id) or new_phrases == phrases)
    if not after.has(id) { continue }
    for at, phrase in phrases {
      expected = proofreader.conformed(phrase, id, before, after)
      expect new_phrases[at] == (expected else phrase)
      new_ends = proofreader.ends_of(new_phrases[at])
      for position, end in proofreader.ends_of(phrase) {
        if new_ends[position] != end { changed.push(id) }
      }

      if expected is none {
        flags.push("in {before.citation(id)}, “{phrase.trim_suffix(" of the plan")}")
      } else if not phrase.ends_with(" of section 5") {
        expect after.meaning(new_phrases[at], id) == before.meaning(phrase, id)
        expect not proofreader.is_stranded(new_phrases[at], id, before, after)
      }
    }
  }

  expect edited == changed
  expect shown.flags.map(flag => proofreader.as_seen(flag.cut_text("”").0)) == flags
}

type FewMarks = Int where 0 <= it <= 6

test "once the words are followed, each reference names what it did or is flagged" (
  seed: u64,
  marks: FewMarks,
  has_gaps: Bool,
  is_sample: Bool,
) {
  var rng = random.new(seed)
  law = if is_sample {
    sections.sample_law(if has_gaps { 2 } else { 1 })
  } else {
    sections.random_law(has_gaps, edit rng)
  }

  drawn = random_marks(law, marks, edit rng)
  expect_conformed(law, drawn, edit rng)
}

test "so does each in a section that starts at any level, and has all that are below it" {
  top = each(0..7)
  var rng = random.new(u64(top))
  law = sections.ladder(top)
  for marks in 1..=4 {
    drawn = random_marks(law, marks, edit rng)
    expect_conformed(law, drawn, edit rng)
  }
}

test "and each in a list that's moved whole, to where other levels are above it" (
  seed: u64,
  is_after: Bool,
) {
  var rng = random.new(seed)
  (law, lists) = sections.forked_law(edit rng)
  marks = lists[0].map(heading => Mark.move(heading, is_after, lists[1][0]))
  expect_conformed(law, marks, edit rng)
}
