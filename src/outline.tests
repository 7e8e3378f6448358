import random
import ./clerk
import ./sections

// Returns each provision's level and path.
fn read_as(text: Str) -> Text {
  outline = parse(text)
  outline.provisions
    .map(each => "{each.designation.level.name} {outline.path(each.designation)}")
    .join(", ")
}

test "indentation gives each provision its parent" {
  expect read_as("(a) A\n  (1) B\n    (A) C\n  (2) D\n(b) E")
    == "subsection (a), paragraph (a)(1), subparagraph (a)(1)(A), paragraph (a)(2), subsection (b)"
}

test "a level may be skipped" {
  expect read_as("(1) A\n  (i) B") == "paragraph (1), clause (1)(i)"
}

test "(i) is a subsection after (h), and a clause at the start of a list" {
  expect read_as("(h) A\n(i) B\n  (i) C") == "subsection (h), subsection (i), clause (i)(i)"
  expect read_as("(c) A\n(d) B") == "subsection (c), subsection (d)"
  expect read_as("(i) A\n(ii) B") == "clause (i), clause (ii)"
}

test "any section reads back with its levels, paths and headings" (seed: u64, has_gaps: Bool) {
  var rng = random.new(seed)
  law = sections.random_law(has_gaps, edit rng)
  outline = parse(sections.outline_text(law))
  expect outline.provisions.map(each => (outline.path(each.designation), each.heading))
    == law.listing()
  for provision in outline.provisions {
    (parent, _) = law.locate(provision.heading)
    expect provision.designation.level.name == law.nodes[parent].inner_level
  }
}

test "a tab goes on to a multiple of 8" {
  expect read_as("(a) A\n   \t(1) B\n        (2) C")
    == "subsection (a), paragraph (a)(1), paragraph (a)(2)"
}

test "the gaps in a list divide it into blocks" {
  expect parse("(2) A\n  (A) B\n(3) C\n(7) D").provisions.map(each => each.block) == [2, 1, 2, 7]
}

test "a file from a word processor is read" {
  outline =
    parse("\u{feff}SEC. 4. GRANTS.\r\n\r\n(a)\tIn\tgeneral \r\n\t(1) B\r\n        (2)\u{a0}C\r\n")
  expect outline.title == "SEC. 4. GRANTS."
  expect outline.provisions.map(each => each.heading).join("|") == "In general|B|C"
}

test "a page break isn't indentation, and a word processor's line break ends a line" {
  text = each("(h) A\n\x0c(i) B", "(h) A\x0b(i) B", "(h) A\r(i) B\r")
  expect read_as(text) == "subsection (h), subsection (i)"
}

// All that Unicode counts as the end of a line, and a new page after the usual ones.
const endings: List<Text> = [
  "\n",
  "\r\n",
  "\r",
  "\x0b",
  "\x0c",
  "\u{85}",
  "\u{2028}",
  "\u{2029}",
  "\n\x0c",
  "\r\n\x0c",
]

test "any section reads the same however its lines end, and they're counted the same" (seed: u64) {
  var rng = random.new(seed), text = ""
  plain = sections.outline_text(sections.random_law(true, edit rng))
  for line in plain.lines() { text.add(line + endings[rng.below(endings.size)]) }
  expect parse(text).provisions == parse(plain).provisions
  last = plain.lines().size + 1
  expect parse(text + "more text") fails InvalidLine { line_number: last, problem: :no_designation }
}

test "a heading can't send escapes to the terminal" {
  expect parse("(a) A\x1b[2J").provisions[0].heading == "A\u{fffd}[2J"
}

test "a mistake is reported with its line" {
  (text, problem) = each(
    ("(a) A\n\nmore text", Problem.no_designation),
    ("Title\n\nAnother title", Problem.no_designation),
    ("(a) A\n\n(b", Problem.no_designation),
    ("(a) A\n\n(b)", Problem.no_heading),
    ("(a) A\n\n(b)(1) B", Problem.two_provisions),
    ("(a) A\n\n(b) to (d)", Problem.shared_line),
    ("(a) A\n(b) B.—(1) C\n  (2) D", Problem.run_in_above),
    ("(a) A\n(b), follow (1)\n  (4) D", Problem.run_in_above),
    ("(a) A\n    (1) B\n  (2) C", Problem.misaligned),
    ("(a) A\n  (1) B\n    (1) C", Problem.no_level),
    ("(a) A\n\n(1) B", Problem.mixed_levels),
    ("(1) A\n(2) B\n(2A) C", Problem.no_sequence),
    ("(a) A\n(b) B\n(b) C", Problem.out_of_order),
    ("(a) A\n(c) B\n(b) C", Problem.out_of_order),
  )
  expect parse(text) fails InvalidLine { line_number: 3, problem }
}

test "a provision that's run into the line above isn't overlooked" {
  text = each(
    "(a)(1) Authority\n    (2) Limits",
    "(a) (1) Authority\n    (A) Grants",
    "(a) IN GENERAL.—(1) Authority\n    (2) Limits",
    "SEC. 204. (a) Definitions\n(b) Grants",
    "\u{200b}(a) Definitions\n(b) Grants",
  )
  expect parse(text) fails InvalidLine { .. }
}

test "any list's first provision is refused if it's run into the line above, in any way" {
  law = sections.ladder(each(0..7))
  lines = ("SEC. 2. GRANTS\n" + sections.outline_text(law)).lines().map(line => Text(line))
  first = each(law.nodes.filter_map(node => node.children.first().map(id => law.nodes[id].heading)))
  at = lines.find_where(line => line.ends_with(" {first}")) else panic("it has a line")
  above = if each(false, true) { lines[at - 1] } else { lines[at - 1].cut_last(' ').0 }
  joined = above + each("", " ", ".—") + lines[at].trim()
  expect parse((lines[..at - 1] + [joined] + lines[at + 1..]).join("\n")) fails InvalidLine { .. }
}

const links: List<Text> = [
  ",",
  "and",
  ", and",
  "or",
  "nor",
  "and/or",
  "through",
  ", through",
  "To",
  "–",
  "-",
  "\u{2010}",
  "\u{2011}",
]

test "any line that joins another designation to its own is refused, and no other is" (seed: u64) {
  var rng = random.new(seed)
  law = sections.random_law(true, edit rng)
  lines = sections.outline_text(law).lines()
  at = rng.below(lines.size)
  (label, some(heading)) = lines[at].cut_last(' ') else panic("it has a heading")
  (before, after) = (["", " ", "\u{a0} "][rng.below(3)], [" ", "\t"][rng.below(2)])
  other = clerk.label(clerk.level_names[rng.below(7)], 1 + rng.below(60))

  // A heading with the first designation that its own list lacks is refused on the next line.
  node = law.nodes.first_where(each => each.heading == heading) else panic("it's in the section")
  is_run_in = node.children.first() is some(id)
    and law.nodes[id].number > 1
    and other == clerk.label(node.inner_level, 1)
  cases: List<(Text, Int?)> = [
    (other, at + 1),
    ("{other}(1)", at + 1),
    ("(2A)", at + 1),
    ("(reserved)", none),
    ("follow {other}", if is_run_in { at + 2 } else { none }),
  ]
  for link in links {
    for (joined, refused) in cases {
      line = "{label}{before}{link}{after}{joined} {heading}"
      text = (lines[..at] + [line[..]] + lines[at + 1..]).join("\n")
      expect refused_line(text, conforms: rng.below(2) == 0) == refused
    }
  }
}

fn refused_line(text: Str, conforms: Bool) -> Int? {
  _ = parse(text, conforms) catch InvalidLine(line) { return line.line_number }
  none
}

test "a heading or a title may cite a provision, or start with a parenthesis" {
  expect read_as("SEC. 3. GRANTS UNDER SUBSECTION (a)\n(a) Section 501(c)(1)\n  (1) (Repealed)")
    == "subsection (a), paragraph (a)(1)"
  expect read_as("Section 204\n(b) Exceptions to subsection (a)(2)\n  (3) Loans")
    == "subsection (b), paragraph (b)(3)"
}

test "a stray indent doesn't turn a provision into one of a lower level" {
  text = each("(a) A\n(b) B\n (c) C\n(d) D", "(A) A\n    (i) B\n\t(ii) C\n    (iii) D")
  expect parse(text) fails InvalidLine { line_number: 3, .. }
}

fn expect_stray_at(line_number: Int, text: Str) {
  _ = parse(text) catch InvalidLine(line) {
    expect line.line_number == line_number
    expect "{line.problem.message}".contains("check the indentation")
    return
  }

  panic("it loads")
}

test "a stray indent is refused before any designation, whatever is inside that provision" {
  level = each(clerk.level_names)
  inside = each("", "\n\n    (1) Inner", "\n    (AA) Inner\n    (BB) Last")
  law = sections.flat_law(level, List.filled_by(60, at => at + 1))
  lines = sections.outline_text(law).lines().map(line => Text(line))
  for number in 2..=lines.size {
    var slipped = copy lines
    slipped[number - 1] = " {lines[number - 1]}{inside}"
    expect_stray_at(number, slipped.join("\n"))
  }
}

test "a lower list is refused just if it has only the designation that's missing after its parent" {
  depth = each(0..6)
  level = clerk.level_names[depth]
  lower = each(clerk.level_names[depth + 1..])
  (first, count) = (each(1, 2, 5), each(1, 2))
  inner = List.filled_by(count, at => "  {clerk.label(lower, first + at)} Inner\n\n").join("")

  // The parent's list ends there, goes straight on, or skips one.
  step = each(0..3)
  for number in 2..36 {
    next = if step == 0 { "" } else { "{clerk.label(level, number + step)} Next" }
    text = "{clerk.label(level, 1)} First\n{clerk.label(level, number)} Parent\n{inner}{next}"
    if count == 1 and step != 1 and clerk.label(lower, first) == clerk.label(level, number + 1) {
      expect_stray_at(3, text)
    } else {
      expect parse(text).provisions[2].designation.level.name == lower
    }
  }
}

test "(i) is a clause of (h) if another clause follows it, or there's a subsection (i) too" {
  start = "(g) Alpha\n(h) Beta\n (i) Gamma\n"
  expect read_as(start + " (ii) More\n(j) Delta")
    == "subsection (g), subsection (h), clause (h)(i), clause (h)(ii), subsection (j)"
  expect read_as(start + "(i) Delta")
    == "subsection (g), subsection (h), clause (h)(i), subsection (i)"
}

test "an outline needs a provision" {
  expect parse(each("", "SEC. 1. SHORT TITLE.\n")) fails NoProvisions {}
}

test "no text makes the reader panic" (lines: List<(Bool, Text, Text)>) {
  text = lines.map(((is_indented, label, heading)) => {
    "{if is_indented { " " } else { "" }}({label}){heading}"
  })

  _ = parse(text.join("\n")) catch _ { return }
}

test "when conforming, a heading ends where its text begins" {
  text = "SEC. 1.—GRANTS\n(a) U.S. rules .— One.—Two\x1b\n(b) Plain\n(c) Empty.—"
  outline = parse(text, conforms: true)
  expect outline.title == "SEC. 1.—GRANTS"
  expect outline.provisions.map(each => "{each.heading}|{each.text}")
    == ["U.S. rules|One.—Two\u{fffd}", "Plain|", "Empty|"]
  expect parse(text).provisions[2].heading == "Empty.—"
}

test "text doesn't stand in for a heading, or hide a provision that's run into it" {
  (text, problem) = each(
    ("(a) A\n(b) .—Text", Problem.no_heading),
    ("(a) IN GENERAL.—(1) Authority\n  (2) Limits", Problem.run_in_above),
    ("(a) A.—The Secretary shall—(1) report; and\n  (2) Limits", Problem.run_in_above),
  )
  expect parse(text, conforms: true) fails InvalidLine { line_number: 2, problem }
}

test "text may cite the designation that an excerpt's list lacks" {
  cited = each("paragraph (1)", "paragraphs (3) and (1) of section 5", "section 5(1) or 6(a)(1)")
  outline = parse("(a) A.—Except under {cited}:\n  (2) Limits", conforms: true)
  expect outline.provisions.size == 2
}

test "a title, a heading or text may cite any designation that a list lacks, but not run it in" {
  depth = each(0..7)
  level = clerk.level_names[depth]
  (first, later) = (clerk.label(level, 1), clerk.label(level, 3))
  cited = each(
    "{level} {first}",
    "{level.upper_ascii()}S\u{a0}{later} AND {first} OF SECTION 5",
    "SECTION 501{first}.",
    "(42 U.S.C. 1396a{first})",
    "§1.401(k)-1{first}(2){first}",
    "title IV{first}",
    "sections 5(b)(2) and (c){first}",
  )
  above = if depth == 0 { "SEC. 2. " } else { each("SEC. 2. ", "(a) ", "(a) Limits.—") }
  conforms = each(false, true)
  expect refused_line("{above}Rules under {cited}\n  {later} Alpha", conforms) is none
  run_in = each(" ", ".—", "; ") + first
  expect refused_line("{above}Rules under {cited}{run_in} One\n  {later} Alpha", conforms) == 2
}

test "in a title or a heading, a label that's only stuck to a word or another label isn't cited" {
  text = each(
    "(a) Limits(1) One\n  (2) Two",
    "SEC. 2. (a)(1) One\n(2) Two",
    "(a) A.—(1)(A) One\n  (B) Two",
  )
  expect parse(text) fails InvalidLine { line_number: 2, problem: :run_in_above }
}

const label_parts: List<Text> = ["2", "0", "a", "A", "i", "I", "v", "-"]

test "wherever it stands, a designation is said to be in no sequence just if no level writes it" {
  written = Set.of(
    clerk.level_names.flat_map(level => List.filled_by(99, at => clerk.label(level, at + 1)))
  )
  above = each("", "(a) A\n", "(1) A\n", "(i) A\n", "(a) A\n  ", "(a) A\n    (1) B\n  ")
  for first in label_parts {
    for second in label_parts + [""] {
      label = "({first}{second})"
      var message = ""
      _ = parse("{above}{label} Last") catch InvalidLine(line) {
        message = "{line.problem.message}"
      }

      expect message.contains("no level's sequence") == not written.has(label)
    }
  }
}
